// Decides what each solid is: a piece of lumber from the list, or something else.
import parallel
import ./cuts { Cuts, can_turn_into }
import ./inches
import ./links { Linked }
import ./lumber { Stock }
import ./measure { Reading }
import ./sawing
import ./surface { Damage, Face }

// Lengths are listed in 16ths of an inch, and held in 64ths.
const sixteenth = 4

// All that's needed to saw a board, so boards are identical when their pieces are equal.
pub type Piece {
  pub readonly stock: Size,   // This is a position in the lumber list.
  pub readonly length: Size,  // This is in 64ths of an inch.
  pub readonly cuts: Cuts,
  // This is the width in 64ths that the lumber is ripped to, if it is.
  pub readonly ripped_to: Size?,
}
  // No piece remembers which way its board was lying.
  claim @cuts == @cuts.standard()

pub fn Piece.new(stock: Size, length: Size, cuts: Cuts, ripped_to: Size? = none) -> Piece {
  claim result.stock == stock and result.length == length and can_turn_into(cuts, result.cuts)
  claim result.ripped_to == ripped_to

  Piece { stock, length, cuts: cuts.standard(), ripped_to }
}

pub spec fn is_same_board(a: Piece, b: Piece) -> Bool {
  a.stock == b.stock
    and a.ripped_to == b.ripped_to
    and a.length == b.length
    and can_turn_into(a.cuts, b.cuts)
}

pub proof fn equal_just_if_same_board(a: Piece, b: Piece) { claim (a == b) == is_same_board(a, b) }

pub type Finding = piece(Piece) | unrecognized(Reason)

pub type Reason =
  | damaged(Damage)
  | not_a_board
  | no_lumber(thickness: Size, width: Size)
  | lost_in_rounding

pub Reason is Shown {
  fn text(self) -> Text {
    match self {
      :damaged(damage) => "damaged: {damage}"
      :not_a_board => "not a plain board with one straight cut at each end"
      :no_lumber(thickness, width) =>
        "no lumber in the list is {inches.format(thickness)} x {inches.format(width)}"
      :lost_in_rounding => "sawing to the nearest 1/16\" and 0.1° wouldn't give this shape"
    }
  }
}

// Returns one finding for each solid, in the model's order.
pub fn identify_all(linked: Linked, list: [Stock]) -> List<Finding> {
  claim result.size == linked.geometry.solids.size
  claim every solid, finding in result { finding == identify(linked, solid, list) }

  parallel.filled_by(linked.geometry.solids.size, solid => identify(linked, solid, list))
}

fn identify(linked: Linked, solid: Size, list: [Stock]) -> Finding {
  // A piece always comes from a sound, single surface, and from a reading of it that saws true.
  // It's 1/16" longer than that reading only if none saws true at its nearest length.
  claim if result is :piece(piece) {
    readings = measure.readings_of(surface.faces_of(linked, solid))
    surface.is_closed(linked.geometry, linked.geometry.solids[solid])
      and surface.shell_count(linked, solid) == 1
      and if piece.ripped_to is none {
        any reading in readings {
          is_sawn_from(piece, reading, list, extra_needed(readings, list))
        }
      } else {
        is_ripped_from(piece, readings, list)
      }
  }

  // No reading gives a better piece, of those that need no more added to their length.
  claim if result is :piece(piece) {
    readings = measure.readings_of(surface.faces_of(linked, solid))
    every reading in readings {
      if piece_for(reading, list, extra_needed(readings, list)) is some(option) {
        is_as_good(piece, option)
      }
    }
  }

  // No board is left off the list, or is ripped, if its nearest length saws true at full width, or
  // the next 16th up does.
  claim if surface.faces_of(linked, solid) returns sound {
    every reading in measure.readings_of(sound) {
      if surface.shell_count(linked, solid) == 1
          and (can_saw(reading, list, 0) or can_saw(reading, list, 4)) {
        result is :piece(piece) and piece.ripped_to is none
      }
    }
  }

  // A solid is only ripped if its reason would be no lumber, or if it's wider than it's long. It's
  // ripped from the best lumber for its sizes.
  claim if result is :piece(piece) and piece.ripped_to is some(ripped) {
    readings = measure.readings_of(surface.faces_of(linked, solid))
    match why_unmatched(readings, list) {
      :no_lumber(thickness, width) =>
        lumber.is_best_to_rip(list, piece.stock, thickness, max(width, ripped))
      :not_a_board => natural_reading(readings) is some(section)
        and section.width > section.length
        and lumber.is_best_to_rip(list, piece.stock, section.thickness, max(section.width, ripped))
      else => false
    }
  }

  // Nor is a solid ripped if it may be a full-width piece whose corners were rounded.
  claim if result is :piece(piece) and piece.ripped_to is not none {
    not may_be_full_width(surface.faces_of(linked, solid), list)
  }

  // Any other single shell that's left with no lumber, or as no board, has none to be ripped from,
  // or its rip doesn't saw true.
  claim if result is :unrecognized(reason)
      and (reason is :no_lumber(_, _)
        or (reason is :not_a_board and surface.shell_count(linked, solid) == 1)) {
    may_be_full_width(surface.faces_of(linked, solid), list)
      or not can_rip_and_saw(measure.readings_of(surface.faces_of(linked, solid)), list)
  }

  faces = surface.faces_of(linked, solid) catch damage { return :unrecognized(:damaged(damage)) }
  if surface.shell_count(linked, solid) != 1 { return :unrecognized(:not_a_board) }

  readings = measure.readings_of(faces)
  if crosscut(readings, list) is some(piece) { return :piece(piece) }

  reason = why_unmatched(readings, list)
  if reason is not :lost_in_rounding and rip_and_crosscut(readings, list) is some(piece) {
    if not may_be_full_width(faces, list) { return :piece(piece) }
  }

  :unrecognized(reason)
}

// The reading is some lumber's and is no slice, and it saws true with `extra` 64ths on its length.
spec fn can_saw(reading: Reading, list: [Stock], extra: Size) -> Bool {
  lumber.find_as_laid(list, reading.thickness, reading.width) is some(at)
    and reading.length >= max(1, list[at].thickness - 2)
    and Size.of(reading.length + extra) is some(length)
    and sawing.gives(reading.drawn, list[at], length, reading.cuts)
}

spec fn extra_needed(readings: [Reading], list: [Stock]) -> Size {
  if readings.any(reading => can_saw(reading, list, 0)) { 0 } else { 4 }
}

spec fn is_sawn_from(piece: Piece, reading: Reading, list: [Stock], extra: Size) -> Bool {
  can_saw(reading, list, extra)
    and lumber.find_as_laid(list, reading.thickness, reading.width) == piece.stock
    and not lumber.has_closer(list, list[piece.stock], reading.thickness, reading.width)
    and piece.length == reading.length + extra
    and can_turn_into(reading.cuts, piece.cuts)
    and piece.ripped_to is none
}

// Its lumber is wider than the rip. Once that's ripped, it has a reading's sizes and saws true, and
// no longer reading does.
spec fn is_ripped_from(piece: Piece, readings: [Reading], list: [Stock]) -> Bool {
  width = piece.ripped_to else return false
  stock = list.get(piece.stock) else return false
  strip = Stock { ..stock, width }
  extra = extra_needed(readings, [strip])
  0 < width < stock.width
    and any reading in readings {
      -2 <= stock.thickness - reading.thickness <= 2
        and -2 <= width - reading.width <= 2
        and can_saw(reading, [strip], extra)
        and piece.length == reading.length + extra
        and can_turn_into(reading.cuts, piece.cuts)
    }
    and every other in readings {
      if can_saw(other, [strip], extra) { other.length + extra <= piece.length }
    }
}

spec fn can_rip_and_saw(readings: [Reading], list: [Stock]) -> Bool {
  natural_reading(readings) is some(section)
    and section.width_to_16th > 0
    and lumber.find_wider(list, section.thickness, max(section.width, section.width_to_16th))
      is some(at)
    and any reading in readings {
      strip = Stock { ..list[at], width: section.width_to_16th }
      can_saw(reading, [strip], 0) or can_saw(reading, [strip], 4)
    }
}

// The longer piece is better, then the earlier lumber, and then the easier cuts.
spec fn is_as_good(piece: Piece, other: Piece) -> Bool {
  if piece.length != other.length { return piece.length > other.length }
  if piece.stock != other.stock { return piece.stock < other.stock }
  piece.cuts.rank() <= other.cuts.rank()
}

// A board that comes to a point may not saw true at its nearest length, as the cuts cross if that's
// too short. So as a last resort, it's tried 1/16" longer.
fn crosscut(readings: [Reading], list: [Stock]) -> Piece? {
  best_piece(readings, list, 0) else best_piece(readings, list, sixteenth)
}

// Rips wider lumber to the solid's width, and then crosscuts that strip as if it were in the list.
fn rip_and_crosscut(readings: [Reading], list: [Stock]) -> Piece? {
  claim if result is some(piece) { is_ripped_from(piece, readings, list) }
  claim (result is not none) == can_rip_and_saw(readings, list)

  section = try natural_reading(readings)
  if section.width_to_16th == 0 { return none }

  stock = try lumber.find_wider(list, section.thickness, max(section.width, section.width_to_16th))
  piece = try crosscut(readings, [Stock { ..list[stock], width: section.width_to_16th }])
  Piece(stock, piece.length, piece.cuts, section.width_to_16th)
}

// Returns true if a piece of some lumber could look like this, once its corners were rounded.
fn may_be_full_width(faces: [Face], list: [Stock]) -> Bool {
  // Most of the ways to lay a solid could be no lumber at all, and needn't search the list.
  plausible = measure.rough_readings_of(faces).filter(rough => {
    rough.thinnest <= rough.widest and rough.thinnest <= rough.longest + lumber.slack
  })

  plausible.any(rough => list.any(stock => {
    rough.thinnest <= stock.thickness <= rough.thickest
      and rough.narrowest <= stock.width <= rough.widest
      and not is_slice(rough.longest, stock.thickness)
  }))
}

// The longest reading that matches the list wins. A square post has a reading for each side that it
// could lie on, and the rank of the cuts picks the same one however the post was turned.
fn best_piece(readings: [Reading], list: [Stock], extra: Size) -> Piece? {
  candidates = readings.filter_map(reading => piece_for(reading, list, extra))
  candidates.min_by(piece => (-piece.length, piece.stock, piece.cuts.rank()))
}

// Whether it's a slice goes by the reading's own length, before `extra` 64ths are added.
fn piece_for(reading: Reading, list: [Stock], extra: Size) -> Piece? {
  claim if result is some(piece) { is_sawn_from(piece, reading, list, extra) }

  // Only a slice, or a reading that doesn't saw true, is refused once its lumber is found.
  claim (result is not none) == can_saw(reading, list, extra)

  stock = try stock_for(reading, list)
  length = reading.length + extra
  if not sawing.gives(reading.drawn, list[stock], length, reading.cuts) { return none }
  Piece(stock, length, reading.cuts)
}

fn stock_for(reading: Reading, list: [Stock]) -> Size? {
  stock = try lumber.find_as_laid(list, reading.thickness, reading.width)
  if is_slice(reading.length, list[stock].thickness) { none } else { stock }
}

// A steel plate under a post has the post's cross section, but nobody should saw it.
fn is_slice(length: Size, thickness: Size) -> Bool {
  length == 0 or length + lumber.slack < thickness
}

fn why_unmatched(readings: [Reading], list: [Stock]) -> Reason {
  if readings.any(reading => stock_for(reading, list) is not none) { return :lost_in_rounding }

  // The sizes of one that's wider than it's long may mean nothing, as across a tapered board.
  longest = natural_reading(readings) else return :not_a_board
  if is_lengthwise(longest) { :no_lumber(longest.thickness, longest.width) } else { :not_a_board }
}

// A solid that's no lumber is measured along its long direction, lying on a wide face. It's only
// wider than it's long if it can't be read any other way. Two sides may be the same in 64ths but
// not in 16ths, and then the larger is still its width.
fn natural_reading(readings: [Reading]) -> Reading? {
  claim (result is none) == every reading in readings { not lies_flat(reading) }
  claim if result is some(chosen) {
    every other in readings {
      if lies_flat(other) and (is_lengthwise(other) or not is_lengthwise(chosen)) {
        is_lengthwise(other) == is_lengthwise(chosen) and other.length <= chosen.length
      }
    }
  }

  readings.filter(each => lies_flat(each)).min_by(each => {
    (not is_lengthwise(each), -each.length, each.thickness, each.width, -each.width_to_16th)
  })
}

fn lies_flat(reading: Reading) -> Bool { 0 < reading.thickness <= reading.width }

fn is_lengthwise(reading: Reading) -> Bool { reading.width <= reading.length + lumber.slack }
