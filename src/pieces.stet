// Decides what each solid is: a piece of some lumber, or something else.
import parallel
import ./cuts { Cuts, can_turn_into }
import ./inches { sixteenth }
import ./links { Linked }
import ./lumber { Stock }
import ./measure { Reading }
import ./rough
import ./sawing
import ./surface { Damage, Face }

// All that's needed to saw a board, so boards are identical when their pieces are equal.
pub type Piece {
  pub readonly stock: Size,   // This is a position in the lumber list.
  pub readonly length: Size,  // This is in 64ths of an inch.
  pub readonly cuts: Cuts,
  // This is the width in 64ths that the lumber is ripped to, if it is.
  pub readonly ripped_to: Size?,
}
  // No piece remembers which way its board was lying.
  claim @cuts == @cuts.standard()

pub fn Piece.new(stock: Size, length: Size, cuts: Cuts, ripped_to: Size? = none) -> Piece {
  claim result.stock == stock and result.length == length and can_turn_into(cuts, result.cuts)
  claim result.ripped_to == ripped_to

  Piece { stock, length, cuts: cuts.standard(), ripped_to }
}

pub spec fn is_same_board(a: Piece, b: Piece) -> Bool {
  a.stock == b.stock
    and a.ripped_to == b.ripped_to
    and a.length == b.length
    and can_turn_into(a.cuts, b.cuts)
}

pub proof fn equal_just_if_same_board(a: Piece, b: Piece) { claim (a == b) == is_same_board(a, b) }

pub type Finding = piece(Piece) | unrecognized(Reason)

pub type Reason =
  | damaged(Damage)
  | not_a_board
  | no_lumber(thickness: Size, width: Size)
  | lost_in_rounding

pub Reason is Shown {
  fn text(self) -> Text {
    match self {
      :damaged(damage) => "damaged: {damage}"
      :not_a_board => "not a plain board with one straight cut at each end"
      :no_lumber(thickness, width) =>
        "no lumber in the list is {inches.format(thickness)} x {inches.format(width)}"
      :lost_in_rounding => "sawing to the nearest 1/16\" and 0.1° wouldn't give this shape"
    }
  }
}

// Returns one finding for each solid, in the model's order.
pub fn identify_all(linked: Linked, stocks: [Stock]) -> List<Finding> {
  claim result.size == linked.geometry.solids.size
  claim every solid, finding in result { finding == identify(linked, solid, stocks) }

  parallel.filled_by(linked.geometry.solids.size, solid => identify(linked, solid, stocks))
}

fn identify(linked: Linked, solid: Size, stocks: [Stock]) -> Finding {
  // Broken links are never passed off as a board.
  claim if result is :piece(_) {
    surface.is_closed(linked.geometry, linked.geometry.solids[solid])
  }

  // A sound, single shell is judged by its shape, and any other solid is unrecognized.
  claim if surface.faces_of(linked, solid) returns sound {
    if surface.shell_count(linked, solid) == 1 {
      result == identify_shell(sound, stocks)
    } else {
      result == :unrecognized(:not_a_board)
    }
  } else {
    result is :unrecognized(:damaged(_))
  }

  faces = surface.faces_of(linked, solid) catch damage { return :unrecognized(:damaged(damage)) }
  if surface.shell_count(linked, solid) != 1 { return :unrecognized(:not_a_board) }
  identify_shell(faces, stocks)
}

// The claims are the rules at the end of this file.
fn identify_shell(faces: [Face], stocks: [Stock]) -> Finding {
  spec measured = measure.readings_of(faces)
  spec may_be_full_width = rough.may_be_full_width(faces, stocks)
  claim is_listed_if_it_saws_true(result, measured, stocks)
  claim is_the_best_piece_that_saws_true(result, measured, stocks)
  claim is_ripped_only_if_needed(result, measured, stocks, may_be_full_width)
  claim is_ripped_from_the_best_lumber(result, measured, stocks)
  claim misses_no_rip(result, measured, stocks, may_be_full_width)

  readings = measure.readings_of(faces)
  if crosscut(readings, stocks) is some(piece) { return :piece(piece) }

  // If it has some lumber's size, then it failed at the saw, and it isn't ripped instead.
  if readings.any(reading => stock_for(reading, stocks) is not none) {
    return :unrecognized(:lost_in_rounding)
  }

  natural = natural_reading(readings) else return :unrecognized(:not_a_board)
  ripped =
    rip_and_crosscut(natural, readings, stocks) else return :unrecognized(reason_for(natural))

  // Rounded corners can hide a full-width piece. That's slow to rule out, so it comes last.
  if rough.may_be_full_width(faces, stocks) { return :unrecognized(reason_for(natural)) }
  :piece(ripped)
}

// Why a solid that has no lumber's size is unrecognized. The sizes of one that's wider than it's
// long may mean nothing, as across a tapered board.
fn reason_for(natural: Reading) -> Reason {
  if is_lengthwise(natural) { :no_lumber(natural.thickness, natural.width) } else { :not_a_board }
}

// ## Crosscutting

// A board that comes to a point may not saw true at its nearest length, as the cuts cross if that's
// too short. So as a last resort, it's tried 1/16" longer.
fn crosscut(readings: [Reading], stocks: [Stock]) -> Piece? {
  claim if result is some(piece) { is_best_crosscut(piece, readings, stocks) }

  best_piece(readings, stocks, 0) else best_piece(readings, stocks, sixteenth)
}

// The longest reading that matches some lumber wins. A square post has a reading for each side that
// it could lie on, and the rank of the cuts picks the same one however the post was turned.
fn best_piece(readings: [Reading], stocks: [Stock], extra: Size) -> Piece? {
  candidates = readings.filter_map(reading => piece_for(reading, stocks, extra))
  candidates.min_by(piece => (-piece.length, piece.stock, piece.cuts.rank()))
}

// Whether it's a slice goes by the reading's own length, before `extra` 64ths are added.
fn piece_for(reading: Reading, stocks: [Stock], extra: Size) -> Piece? {
  claim if result is some(piece) { is_sawn_from(piece, reading, stocks, extra) }

  // Only a slice, or a reading that doesn't saw true, is refused once its lumber is found.
  claim (result is not none) == can_saw(reading, stocks, extra)

  stock = try stock_for(reading, stocks)
  length = reading.length + extra
  if not sawing.gives(reading.drawn, stocks[stock], length, reading.cuts) { return none }
  Piece(stock, length, reading.cuts)
}

fn stock_for(reading: Reading, stocks: [Stock]) -> Size? {
  stock = try lumber.find_as_laid(stocks, reading.thickness, reading.width)
  if lumber.is_slice(reading.length, stocks[stock].thickness) { none } else { stock }
}

// ## Ripping

// Rips wider lumber to the natural reading's width, and then crosscuts that strip as if it were the
// only lumber.
fn rip_and_crosscut(natural: Reading, readings: [Reading], stocks: [Stock]) -> Piece? {
  claim if result is some(piece) { is_ripped_from(piece, readings, stocks) }
  claim if result is some(piece) { has_best_lumber_to_rip(piece, natural, stocks) }
  claim (result is not none) == can_rip_and_saw(natural, readings, stocks)

  width = natural.width_to_16th
  if width == 0 { return none }

  stock = try lumber.find_wider(stocks, natural.thickness, max(natural.width, width))
  piece = try crosscut(readings, [Stock { ..stocks[stock], width }])
  Piece(stock, piece.length, piece.cuts, ripped_to: width)
}

// How a carpenter would measure a solid that has no lumber's size: on a wide face, and along its
// length. It's the longest such reading, and is only wider than it's long if they all are.
fn natural_reading(readings: [Reading]) -> Reading? {
  claim (result is none) == every reading in readings { not lies_flat(reading) }
  claim if result is some(chosen) {
    every other in readings {
      if lies_flat(other) and (is_lengthwise(other) or not is_lengthwise(chosen)) {
        is_lengthwise(other) == is_lengthwise(chosen) and other.length <= chosen.length
      }
    }
  }

  // Two sides may be the same in 64ths but not in 16ths, and then the larger is still the width.
  readings.filter(each => lies_flat(each)).min_by(each => {
    (not is_lengthwise(each), -each.length, each.thickness, each.width, -each.width_to_16th)
  })
}

fn lies_flat(reading: Reading) -> Bool { 0 < reading.thickness <= reading.width }

fn is_lengthwise(reading: Reading) -> Bool { reading.width <= reading.length + lumber.slack }

// ## What a shell's finding has to be, apart from the code above
// Sizes are written out in 64ths, so 2 is 1/32" and 4 is 1/16".

// No board is left off the list, or is ripped, if it saws true at full width: at its nearest
// length, or at the next 16th up.
spec fn is_listed_if_it_saws_true(found: Finding, readings: [Reading], stocks: [Stock]) -> Bool {
  every reading in readings {
    if can_saw(reading, stocks, 0) or can_saw(reading, stocks, 4) {
      found is :piece(piece) and piece.ripped_to is none
    }
  }
}

// A piece always comes from a reading that saws true, and no other reading gives a better one. It's
// 1/16" longer than its reading only if none saws true at its nearest length.
spec fn is_the_best_piece_that_saws_true(
  found: Finding,
  readings: [Reading],
  stocks: [Stock],
) -> Bool {
  :piece(piece) = found else return true
  if piece.ripped_to is none {
    is_best_crosscut(piece, readings, stocks)
  } else {
    is_ripped_from(piece, readings, stocks)
  }
}

// A solid isn't ripped if it has some lumber's size, or may have had before its corners were
// rounded.
spec fn is_ripped_only_if_needed(
  found: Finding,
  readings: [Reading],
  stocks: [Stock],
  may_be_full_width: Bool,
) -> Bool {
  if found is :piece(piece) and piece.ripped_to is not none {
    not may_be_full_width and every reading in readings { not is_lumber(reading, stocks) }
  }
}

// A rip's lumber is the best of those that are wider than both the solid and the rip.
spec fn is_ripped_from_the_best_lumber(
  found: Finding,
  readings: [Reading],
  stocks: [Stock],
) -> Bool {
  if found is :piece(piece) and piece.ripped_to is not none {
    natural_reading(readings) is some(natural) and has_best_lumber_to_rip(piece, natural, stocks)
  }
}

// A solid is only left with no lumber, or as no board, if it may be a rounded full-width piece, if
// there's no lumber to rip it from, or if its rip doesn't saw true.
spec fn misses_no_rip(
  found: Finding,
  readings: [Reading],
  stocks: [Stock],
  may_be_full_width: Bool,
) -> Bool {
  if found is :unrecognized(:no_lumber(_, _) | :not_a_board)
      and natural_reading(readings) is some(natural) {
    may_be_full_width or not can_rip_and_saw(natural, readings, stocks)
  }
}

// ## The terms of those rules

// The reading has some lumber's cross section, and is no slice of it.
spec fn is_lumber(reading: Reading, stocks: [Stock]) -> Bool {
  lumber.find_as_laid(stocks, reading.thickness, reading.width) is some(at)
    and reading.length >= max(1, stocks[at].thickness - 2)
}

// The reading is lumber, and it saws true with `extra` 64ths on its length.
spec fn can_saw(reading: Reading, stocks: [Stock], extra: Size) -> Bool {
  is_lumber(reading, stocks)
    and lumber.find_as_laid(stocks, reading.thickness, reading.width) is some(at)
    and Size.of(reading.length + extra) is some(length)
    and sawing.gives(reading.drawn, stocks[at], length, reading.cuts)
}

spec fn extra_needed(readings: [Reading], stocks: [Stock]) -> Size {
  if readings.any(reading => can_saw(reading, stocks, 0)) { 0 } else { 4 }
}

spec fn is_best_crosscut(piece: Piece, readings: [Reading], stocks: [Stock]) -> Bool {
  extra = extra_needed(readings, stocks)
  (any reading in readings { is_sawn_from(piece, reading, stocks, extra) })
    and every reading in readings {
      if piece_for(reading, stocks, extra) is some(option) { is_as_good(piece, option) }
    }
}

spec fn is_sawn_from(piece: Piece, reading: Reading, stocks: [Stock], extra: Size) -> Bool {
  can_saw(reading, stocks, extra)
    and lumber.find_as_laid(stocks, reading.thickness, reading.width) == piece.stock
    and not lumber.has_closer(stocks, stocks[piece.stock], reading.thickness, reading.width)
    and piece.length == reading.length + extra
    and can_turn_into(reading.cuts, piece.cuts)
    and piece.ripped_to is none
}

// Its lumber is wider than the rip. Once that's ripped, it has a reading's sizes and saws true, and
// no longer reading does.
spec fn is_ripped_from(piece: Piece, readings: [Reading], stocks: [Stock]) -> Bool {
  width = piece.ripped_to else return false
  stock = stocks.get(piece.stock) else return false
  strip = Stock { ..stock, width }
  extra = extra_needed(readings, [strip])
  0 < width < stock.width
    and any reading in readings {
      -2 <= stock.thickness - reading.thickness <= 2
        and -2 <= width - reading.width <= 2
        and can_saw(reading, [strip], extra)
        and piece.length == reading.length + extra
        and can_turn_into(reading.cuts, piece.cuts)
    }
    and every other in readings {
      if can_saw(other, [strip], extra) { other.length + extra <= piece.length }
    }
}

spec fn has_best_lumber_to_rip(piece: Piece, natural: Reading, stocks: [Stock]) -> Bool {
  piece.ripped_to is some(width)
    and lumber.is_best_to_rip(stocks, piece.stock, natural.thickness, max(natural.width, width))
}

// Some lumber can be ripped to the natural reading's width, and that strip saws true.
spec fn can_rip_and_saw(natural: Reading, readings: [Reading], stocks: [Stock]) -> Bool {
  width = natural.width_to_16th
  width > 0
    and lumber.find_wider(stocks, natural.thickness, max(natural.width, width)) is some(at)
    and any reading in readings {
      strip = Stock { ..stocks[at], width }
      can_saw(reading, [strip], 0) or can_saw(reading, [strip], 4)
    }
}

// The longer piece is better, then the earlier lumber, and then the easier cuts.
spec fn is_as_good(piece: Piece, other: Piece) -> Bool {
  if piece.length != other.length { return piece.length > other.length }
  if piece.stock != other.stock { return piece.stock < other.stock }
  piece.cuts.rank() <= other.cuts.rank()
}
