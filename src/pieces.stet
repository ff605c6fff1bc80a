// Decides what each solid is: a piece of lumber from the list, or something else.
import ./cuts { Cuts, can_turn_into }
import ./inches
import ./links { Linked }
import ./lumber { Stock }
import ./measure { Reading }
import ./sawing
import ./surface { Damage }

// All that's needed to saw a board, so boards are identical when their pieces are equal.
pub type Piece {
  pub readonly stock: Size,   // This is a position in the lumber list.
  pub readonly length: Size,  // This is in 64ths of an inch.
  pub readonly cuts: Cuts,
}
  // No piece remembers which way its board was lying.
  claim @cuts == @cuts.standard()

pub fn Piece.new(stock: Size, length: Size, cuts: Cuts) -> Piece {
  claim result.stock == stock and result.length == length and can_turn_into(cuts, result.cuts)

  Piece { stock, length, cuts: cuts.standard() }
}

pub spec fn is_same_board(a: Piece, b: Piece) -> Bool {
  a.stock == b.stock and a.length == b.length and can_turn_into(a.cuts, b.cuts)
}

pub proof fn equal_just_if_same_board(a: Piece, b: Piece) { claim (a == b) == is_same_board(a, b) }

pub type Finding = piece(Piece) | unrecognized(Reason)

pub type Reason =
  | damaged(Damage)
  | not_a_board
  | no_lumber(thickness: Size, width: Size)
  | lost_in_rounding

pub Reason is Shown {
  fn text(self) -> Text {
    match self {
      :damaged(damage) => "damaged: {damage}"
      :not_a_board => "not a plain board with one straight cut at each end"
      :no_lumber(thickness, width) =>
        "no lumber in the list is {inches.format(thickness)} x {inches.format(width)}"
      :lost_in_rounding => "sawing to the nearest 1/16\" and 0.1° wouldn't give this shape"
    }
  }
}

// Returns one finding for each solid, in the model's order.
pub fn identify_all(linked: Linked, list: [Stock]) -> List<Finding> {
  claim result.size == linked.geometry.solids.size
  claim every solid, finding in result { finding == identify(linked, solid, list) }

  List.filled_by(linked.geometry.solids.size, solid => identify(linked, solid, list))
}

// The longest reading that matches the list wins. A square post has a reading for each side that it
// could lie on, and the rank of the cuts picks the same one however the post was turned.
fn identify(linked: Linked, solid: Size, list: [Stock]) -> Finding {
  // A piece always comes from a sound, single surface, and from a reading of it that saws true.
  claim if result is :piece(piece) {
    surface.is_closed(linked.geometry, linked.geometry.solids[solid])
      and surface.shell_count(linked, solid) == 1
      and any reading in measure.readings_of(surface.faces_of(linked, solid)) {
        is_sawn_from(piece, reading, list)
      }
  }

  // If such a surface has any reading that gives a piece, it's listed, and no reading is longer.
  claim if surface.faces_of(linked, solid) returns sound {
    every reading in measure.readings_of(sound) {
      if surface.shell_count(linked, solid) == 1 and piece_for(reading, list) is some(option) {
        result is :piece(piece) and piece.length >= option.length
      }
    }
  }

  // No board is left off the list if its nearest length saws true, or the next 16th up does.
  claim if surface.faces_of(linked, solid) returns sound {
    every reading in measure.readings_of(sound) {
      if surface.shell_count(linked, solid) == 1
          and (can_saw(reading, list, 0) or can_saw(reading, list, 4)) {
        result is :piece(_)
      }
    }
  }

  faces = surface.faces_of(linked, solid) catch damage { return :unrecognized(:damaged(damage)) }
  if surface.shell_count(linked, solid) != 1 { return :unrecognized(:not_a_board) }

  readings = measure.readings_of(faces)
  candidates = readings.filter_map(reading => piece_for(reading, list))
  match candidates.min_by(piece => (-piece.length, piece.stock, piece.cuts.rank())) {
    some(piece) => :piece(piece)
    none => :unrecognized(why_unmatched(readings, list))
  }
}

// The reading is some lumber's and is no slice, and it saws true with `extra` 64ths on its length.
spec fn can_saw(reading: Reading, list: [Stock], extra: Size) -> Bool {
  lumber.find_as_laid(list, reading.thickness, reading.width) is some(at)
    and reading.length >= max(1, list[at].thickness - 2)
    and Size.of(reading.length + extra) is some(length)
    and sawing.gives(reading.drawn, list[at], length, reading.cuts)
}

spec fn is_sawn_from(piece: Piece, reading: Reading, list: [Stock]) -> Bool {
  lumber.find_as_laid(list, reading.thickness, reading.width) == piece.stock
    and not lumber.has_closer(list, list[piece.stock], reading.thickness, reading.width)
    and piece.length == reading.length
    and can_turn_into(reading.cuts, piece.cuts)
    and sawing.gives(reading.drawn, list[piece.stock], reading.length, reading.cuts)
}

fn piece_for(reading: Reading, list: [Stock]) -> Piece? {
  claim if result is some(piece) { is_sawn_from(piece, reading, list) }

  // Only a slice, or a reading that doesn't saw true, is refused once its lumber is found.
  claim if lumber.find_as_laid(list, reading.thickness, reading.width) is some(at) {
    (result is not none)
      == (reading.length >= max(1, list[at].thickness - 2)
        and sawing.gives(reading.drawn, list[at], reading.length, reading.cuts))
  }

  stock = try stock_for(reading, list)
  if not sawing.gives(reading.drawn, list[stock], reading.length, reading.cuts) { return none }
  Piece(stock, reading.length, reading.cuts)
}

fn stock_for(reading: Reading, list: [Stock]) -> Size? {
  stock = try lumber.find_as_laid(list, reading.thickness, reading.width)
  if is_slice(reading.length, list[stock].thickness) { none } else { stock }
}

// A steel plate under a post has the post's cross section, but nobody should saw it.
fn is_slice(length: Size, thickness: Size) -> Bool {
  length == 0 or length + lumber.slack < thickness
}

fn why_unmatched(readings: [Reading], list: [Stock]) -> Reason {
  if readings.any(reading => stock_for(reading, list) is not none) { return :lost_in_rounding }

  lengthwise =
    readings.filter(each => 0 < each.thickness <= each.width <= each.length + lumber.slack)
  longest =
    lengthwise.min_by(each => (-each.length, each.thickness, each.width)) else return :not_a_board
  :no_lumber(longest.thickness, longest.width)
}
