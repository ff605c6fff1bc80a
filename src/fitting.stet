// Which pieces fit on a board, and what's left of it. Sizes are in 64ths of an inch.
import ./cuts { Cuts, End }
import ./inches { Allowance, sixteenth }
import ./lumber { Feet, max_feet }

const foot = 12 * 64
const longest_board = max_feet * foot

// The blade's width, and what comes off each end of every board.
pub data Saw { kerf: Allowance = 8, trim: Allowance = 0 }

// How much of a board's length is eaten between two pieces.
pub type Gap = Int where 0 <= it <= longest_board

// The gap that a piece with these ends needs.
pub fn Saw.gap_for(self, cuts: Cuts) -> Gap { max(@eaten_by(cuts.left), @eaten_by(cuts.right)) }

fn Saw.eaten_by(self, end: End) -> Gap {
  eaten = F64(@kerf) / (cosine(end.miter) * cosine(end.bevel))

  // Cosines are inexact, and that mustn't round up a cut that eats a whole number of 64ths, as one
  // at 60° does. At any saw setting, every other cut is at least 5e-13 of itself past a 64th.
  rounded_up = (eaten * (1.0 - 1e-14)).ceil()

  // A cut that eats the longest board leaves nothing of any, so more than that makes no difference.
  rounded_up.to_int_clamped(0, longest_board)
}

fn cosine(angle: cuts.Angle) -> F64 { (F64(angle) / 10.0).to_radians().cos() }

// The pieces on one board: how many, their total length and the widest gap that any of them needs.
pub data Load { pieces: Size = 0, length: Size = 0, gap: Gap = 0 }

pub fn Load.plus(self, other: Load) -> Load {
  Load { pieces: @pieces + other.pieces, length: @length + other.length, gap: max(@gap, other.gap) }
}

pub fn Saw.fits(self, load: Load, feet: Feet) -> Bool { @spare(load, feet) >= 0 }

pub fn Saw.offcut(self, load: Load, feet: Feet) -> Size {
  // It's whole 16ths, it never promises wood that isn't there, and it's less than 1/16" short. The
  // claim writes its sizes out, so that it doesn't rely on the code's constants.
  spec remaining = feet * 12 * 64 - 2 * @trim - load.length - load.pieces * load.gap
  claim result % 4 == 0 and (result == 0 or result <= remaining) and remaining < result + 4

  max(@spare(load, feet) - load.gap, 0) / sixteenth * sixteenth
}

fn Saw.spare(self, load: Load, feet: Feet) -> Int {
  feet * foot - 2 * @trim - load.length - (load.pieces - 1) * load.gap
}

// Returns the shortest of the lengths that holds the load. They have to be shortest first.
pub fn Saw.shortest_for(self, load: Load, lengths: [Feet]) -> Feet? {
  lengths.get(lengths.partition_point(feet => not @fits(load, feet)))
}

// The pieces of one group, whose id is its position in the cut list.
pub data Part { group_id: Size, count: Size, length: Size, gap: Gap }

pub fn Part.one_piece(self) -> Load { Load { pieces: 1, length: @length, gap: @gap } }

// A board to buy, with the group of each piece that's sawn from it, in order.
pub data Board { feet: Feet, group_ids: List<Size> }
