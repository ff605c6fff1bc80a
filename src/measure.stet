// Finds each way to see a solid as a length of rectangular stock with one straight cut at each end.
//
// Every direction comes from the solid's own faces and none from the model's axes. That's why
// moving or rotating a solid doesn't change what's found.
import ./cuts { Angle, Cuts, End }
import ./drafting { Slope }
import ./model { Point }
import ./precision { nearest, rounded, tolerance }
import ./sawing { Block, Tip }
import ./surface { Face }

// Four sides and two ends.
const max_planes = 6

// Sizes are in 64ths of an inch. The length is from long point to long point, to the nearest 16th.
pub data Reading {
  thickness: Size,
  width: Size,
  length: Size,
  cuts: Cuts,
  drawn: Block,  // This is the shape before any rounding.
}

// All of a solid's faces that lie in one plane, taken as one.
data Plane { face: Face, normal: Point }

fn Plane.anchor(self) -> Point { @face.corners[0] }

// Right-handed axes for a board on the saw.
data Axes { rightward: Point, backward: Point, upward: Point }

// Where a solid begins and ends in one direction.
data Span { direction: Point, low: Point, high: Point }

// Tries each plane as the top, with each other as the back edge. Returns nothing if it's no board.
pub fn readings_of(faces: [Face]) -> List<Reading> {
  corners = faces.flat_map(face => face.corners)
  planes = outward_planes(faces, corners) else return []
  var readings = List<Reading>()
  for top in planes {
    for back in planes {
      if read_as(planes, corners, top, back) is some(reading) { readings.push(reading) }
    }
  }

  readings
}

// Returns the solid's planes, facing outward, or none if it has a hollow or too many for a board.
fn outward_planes(faces: [Face], corners: [Point]) -> List<Plane>? {
  var planes = try join_coplanar(faces)
  for edit plane in planes {
    normal = try plane.face.normal()  // The joined faces give a truer one than the first did.
    heights = corners.map(corner => (corner - plane.anchor()).dot(normal))
    is_outward = heights.all(height => height <= tolerance)
    if not is_outward and heights.any(height => height < -tolerance) { return none }
    plane.normal = if is_outward { normal } else { -normal }
  }

  planes
}

// A design may split one side into many faces, such as triangles. The largest face of a side goes
// first, since it gives the truest plane. Areas are rounded so that noise doesn't break their ties.
fn join_coplanar(faces: [Face]) -> List<Plane>? {
  var planes = List<Plane>()
  for face in faces.sorted_by(face => -rounded(face.area.length() * 64.0)) {
    if planes.find_where(plane => face.lies_on(plane.anchor(), plane.normal)) is some(at) {
      planes[at].face.corners.extend(face.corners)
      planes[at].face.area += face.area
    } else {
      if planes.size == max_planes { return none }
      planes.push(Plane { face, normal: try face.normal() })
    }
  }

  planes
}

fn read_as(planes: [Plane], corners: [Point], top: Plane, back: Plane) -> Reading? {
  // This rules out planes that are parallel, and so meet in no line. `is_side` is the exact test.
  if top.normal.dot(back.normal).abs() > 0.5 { return none }

  rightward = try back.normal.cross(top.normal).normalize()
  axes = Axes { rightward, backward: top.normal.cross(rightward), upward: top.normal }
  (width, thickness) = (span_of(corners, axes.backward), span_of(corners, axes.upward))
  if not is_side(back, width) or not is_side(top, thickness) { return none }

  // A side can be missing, as it is where two miters meet in a point, but an end can't.
  ends = planes.filter(plane => not is_side(plane, width) and not is_side(plane, thickness))
  [left, right] = ends.sorted_by(plane => plane.normal.dot(rightward)) else return none
  if not (left.normal.dot(rightward) < 0.0 < right.normal.dot(rightward)) { return none }

  length = span_of(corners, rightward)
  middle = length.centered(width.centered(thickness.centered(corners[0])))
  drawn = Block {
    thickness: thickness.size(),
    width: width.size(),
    left: tip_of(left, axes, middle),
    right: tip_of(right, axes, middle),
  }

  // Ends that meet inside the board have cut off one of its long edges, and maybe a long point.
  if not drawn.ends_stay_apart(tolerance) { return none }

  // A surface that stays on these planes wraps the block a whole number of times. A paper-thin
  // sleeve wraps it none, and two boards in one place wrap it twice.
  if (volume_within(planes, middle) / drawn.volume()).round() != 1.0 { return none }

  Reading {
    thickness: nearest(thickness.size() * 64.0),
    width: nearest(width.size() * 64.0),
    length: nearest(length.size() * 16.0) * 4,
    cuts: Cuts { left: saw_settings(left, axes), right: saw_settings(right, axes) },
    drawn,
  }
}

// Adds up the pyramids from `apex` to each plane's faces, whichever way those are wound.
fn volume_within(planes: [Plane], apex: Point) -> F64 {
  var volume = 0.0
  for plane in planes { volume += plane.face.area.dot(plane.anchor() - apex) / 3.0 }
  volume.abs()
}

fn span_of(corners: [Point], direction: Point) -> Span {
  var span = Span { direction, low: corners[0], high: corners[0] }, least = 0.0, most = 0.0
  for corner in corners {
    height = (corner - corners[0]).dot(direction)
    if height < least { (span.low, least) = (corner, height) }
    if height > most { (span.high, most) = (corner, height) }
  }

  span
}

fn Span.size(self) -> F64 { (@high - @low).dot(@direction) }

// Slides a point along the span, to halfway between its ends.
fn Span.centered(self, point: Point) -> Point {
  point + @direction * ((@low - point).dot(@direction) + @size() / 2.0)
}

fn is_side(plane: Plane, span: Span) -> Bool {
  plane.face.lies_on(span.low, span.direction) or plane.face.lies_on(span.high, span.direction)
}

fn tip_of(end: Plane, axes: Axes, middle: Point) -> Tip {
  normal = end.normal / end.normal.dot(axes.rightward).abs()
  Tip {
    reach: normal.dot(end.anchor() - middle),
    slope: Slope { back: -normal.dot(axes.backward), top: -normal.dot(axes.upward) },
  }
}

// The miter is the swing of the saw's table, and the bevel is the tilt of its blade. An end's
// normal leans away from its long point.
fn saw_settings(end: Plane, axes: Axes) -> End {
  along = end.normal.dot(axes.rightward).abs()
  across = end.normal.dot(axes.backward)
  level = (along * along + across * across).sqrt()
  End { miter: angle_of(-across, along), bevel: angle_of(-end.normal.dot(axes.upward), level) }
}

fn angle_of(rise: F64, run: F64) -> Angle { nearest(rise.atan2(run).to_degrees() * 10.0) }
