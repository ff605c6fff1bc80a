// Finds each way to see a solid as a length of rectangular stock with one straight cut at each end.
//
// Every direction comes from the solid's own faces and none from the model's axes. That's why
// moving or rotating a solid doesn't change what's found.
import ./cuts { Angle, Cuts, End }
import ./drafting { Slope }
import ./model { Point }
import ./planes { Hull, Plane, hull_of }
import ./precision { nearest, rounding_error, tolerance }
import ./sawing { Block, Tip }
import ./spans { Span, span_of }
import ./surface { Face }

// Sizes are in 64ths of an inch. The length is from long point to long point, to the nearest 16th.
pub data Reading {
  thickness: Size,
  width: Size,
  // This is the width to the nearest 16th, taken from the shape and not from the 64ths.
  width_to_16th: Size,
  length: Size,
  cuts: Cuts,
  drawn: Block,  // This is the shape before any rounding.
}

// Right-handed axes for a board on the saw.
data Axes { rightward: Point, backward: Point, upward: Point }

// Tries each plane as the top, with each other as the back edge. Returns nothing if it's no board.
pub fn readings_of(faces: [Face]) -> List<Reading> {
  Hull { planes, corners } = hull_of(faces) else return []
  volume = volume_within(faces)
  var readings = List<Reading>()
  for top in planes {
    for back in planes {
      if read_as(planes, corners, volume, top, back) is some(reading) { readings.push(reading) }
    }
  }

  readings
}

fn read_as(planes: [Plane], corners: [Point], volume: F64, top: Plane, back: Plane) -> Reading? {
  axes = try axes_of(top, back)
  (width, thickness) = (span_of(corners, axes.backward), span_of(corners, axes.upward))
  if not back.is_side(width) or not top.is_side(thickness) { return none }

  // A side can be missing, as it is where two miters meet in a point, but an end can't.
  rightward = axes.rightward
  ends = planes.filter(plane => not plane.is_side(width) and not plane.is_side(thickness))
  [left, right] = ends.sorted_by(plane => plane.normal.dot(rightward)) else return none
  if not (left.normal.dot(rightward) < 0.0 < right.normal.dot(rightward)) { return none }

  length = span_of(corners, rightward)
  middle = length.centered(width.centered(thickness.centered(corners[0])))
  drawn = Block {
    thickness: thickness.size(),
    width: width.size(),
    length: length.size(),
    left: tip_of(left, axes, middle),
    right: tip_of(right, axes, middle),
  }

  // Ends that meet inside the board have cut off one of its long edges, and maybe a long point.
  // Rounding can make those of a sharp point seem to, but then each edge still has a corner.
  has_edges = drawn.ends_stay_apart(tolerance)
    or (drawn.center_line() > tolerance and has_corner_on_each_edge(corners, width, thickness))
  if not has_edges { return none }

  // A surface that stays on these planes wraps the block a whole number of times. A paper-thin
  // sleeve wraps it none, and two boards in one place wrap it twice.
  if (volume / drawn.volume()).round() != 1.0 { return none }

  Reading {
    thickness: nearest(thickness.size() * 64.0),
    width: nearest(width.size() * 64.0),
    width_to_16th: nearest(width.size() * 16.0) * 4,
    length: nearest(length.size() * 16.0) * 4,
    cuts: Cuts { left: saw_settings(left, axes), right: saw_settings(right, axes) },
    drawn,
  }
}

fn axes_of(top: Plane, back: Plane) -> Axes? {
  // This rules out planes that are parallel, and so meet in no line. `is_side` is the exact test.
  if top.normal.dot(back.normal).abs() > 0.5 { return none }

  rightward = try back.normal.cross(top.normal).normalize()
  Axes { rightward, backward: top.normal.cross(rightward), upward: top.normal }
}

fn has_corner_on_each_edge(corners: [Point], width: Span, thickness: Span) -> Bool {
  [width.low, width.high].all(side => {
    on_side = corners.filter(corner => (corner - side).dot(width.direction).abs() <= tolerance)
    [thickness.low, thickness.high].all(face => {
      on_side.any(corner => (corner - face).dot(thickness.direction).abs() <= tolerance)
    })
  })
}

// Adds up the pyramids from one corner to each face, whichever way those are wound.
fn volume_within(faces: [Face]) -> F64 {
  var volume = 0.0
  for face in faces {
    volume += face.area.dot(face.corners[0] - faces[0].corners[0]) / 3.0
  }

  volume.abs()
}

fn tip_of(end: Plane, axes: Axes, middle: Point) -> Tip {
  normal = end.normal / end.normal.dot(axes.rightward).abs()
  Tip {
    reach: normal.dot(end.anchor() - middle),
    slope: Slope { back: -normal.dot(axes.backward), top: -normal.dot(axes.upward) },
  }
}

// The miter is the swing of the saw's table, and the bevel is the tilt of its blade. An end's
// normal leans away from its long point.
fn saw_settings(end: Plane, axes: Axes) -> End {
  along = end.normal.dot(axes.rightward).abs()
  across = end.normal.dot(axes.backward)
  level = (along * along + across * across).sqrt()
  End { miter: angle_of(-across, along), bevel: angle_of(-end.normal.dot(axes.upward), level) }
}

fn angle_of(rise: F64, run: F64) -> Angle { nearest(rise.atan2(run).to_degrees() * 10.0) }

// ## What a solid may have been, before its corners were rounded to 0.001"

// The limits of a board's sizes, in 64ths. They're rounded as a reading's are.
pub data RoughReading { thinnest: Int, thickest: Int, narrowest: Int, widest: Int, longest: Int }

// Rounding tilts a small side, which can hide a reading or put its sizes out. These allow for that.
pub fn rough_readings_of(faces: [Face]) -> List<RoughReading> {
  Hull { planes, corners } = hull_of(faces) else return []

  // Of two opposite sides, the larger is tilted less, so the smaller has nothing to add.
  guides = planes.filter(plane => not planes.any(other => {
    other.area() > plane.area() and plane.is_side(span_of(corners, other.normal))
  }))

  var readings = List<RoughReading>()
  for top in guides {
    for back in guides {
      if read_roughly(planes, corners, top, back) is some(reading) { readings.push_unique(reading) }
    }
  }

  readings
}

fn read_roughly(planes: [Plane], corners: [Point], top: Plane, back: Plane) -> RoughReading? {
  axes = try axes_of(top, back)
  (across, upright) = (span_of(corners, axes.backward), span_of(corners, axes.upward))
  (length, width, thickness) =
    (span_of(corners, axes.rightward).size(), across.size(), upright.size())

  // How far the axes may be turned about the thickness, the width and the length, in radians.
  yaw = rounding_error * thickness / back.area()
  pitch = rounding_error * width / top.area()
  roll = rounding_error * length / top.area()

  ends = planes.count(plane => {
    not plane.is_side(across, tolerance + roll * thickness)
      and not plane.is_side(upright, tolerance + pitch * length)
  })

  if ends > 2 { return none }

  thickness_error = rounding_error + pitch * length
  width_error = rounding_error + yaw * length + roll * thickness
  length_error = rounding_error + yaw * width + pitch * thickness
  RoughReading {
    thinnest: nearest((thickness - thickness_error) * 64.0),
    thickest: nearest((thickness + thickness_error) * 64.0),
    narrowest: nearest((width - width_error) * 64.0),
    widest: nearest((width + width_error) * 64.0),
    longest: nearest((length + length_error) * 16.0) * 4,
  }
}
