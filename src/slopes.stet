// How a board's end leans, whether it's drawn, measured or sawn on paper.

// How much longer an end makes the board for each inch toward the back, and toward the top.
pub data Slope { back: F64 = 0.0, top: F64 = 0.0 }

// The end that a saw makes, given its settings in degrees.
pub fn sawn(miter: F64, bevel: F64) -> Slope {
  Slope { back: miter.to_radians().tan(), top: bevel.to_radians().tan() / miter.to_radians().cos() }
}
