// How exactly a model is measured.
//
// Moving or rotating a solid changes the last digits of its coordinates. So every threshold here is
// placed where no round dimension falls, and that noise can't carry a real design across one.

// How far a corner may be from a plane that it lies on, in inches.
pub const tolerance = 1.0 / 300.0

// Rounding goes up from here, and not from a half. A length such as 12 1/32" is exactly halfway
// between two sixteenths, and noise would send it to one or the other.
const round_up_from = 0.4683

// Rounds to a whole number. A negative number rounds as its opposite does, so that a cut measures
// the same from either side of the board.
pub fn rounded(value: F64) -> F64 {
  size = (value.abs() + (1.0 - round_up_from)).floor()
  if value < 0.0 { -size } else { size }
}

pub fn nearest(value: F64) -> Int {
  rounded(value).to_int() else panic("a model's coordinates are limited")
}

expect [2.4, 2.49, 2.5, -2.5, -2.4].map(nearest) == [2, 3, 3, -3, -2]
