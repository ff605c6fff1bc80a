// Finds each way to see a solid as a length of rectangular stock with one straight cut at each end.
import ./cuts { Angle, Cuts, End }
import ./inches { nearest_16th, nearest_64th }
import ./model { Point }
import ./planes { Plane, hull_of }
import ./poses { Axes, Pose, for_each_pose }
import ./precision { nearest, tolerance }
import ./sawing { Block, Tip }
import ./slopes { Slope }
import ./surface { Face }

// Sizes are in 64ths of an inch. The length is from long point to long point, to the nearest 16th.
pub data Reading {
  thickness: Size,
  width: Size,
  // This is the width to the nearest 16th, taken from the shape and not from the 64ths.
  width_to_16th: Size,
  length: Size,
  cuts: Cuts,
  drawn: Block,  // This is the shape before any rounding.
}

// Returns a reading for each pose in which the solid is a board, and so nothing if it's no board.
pub fn readings_of(faces: [Face]) -> List<Reading> {
  hull = hull_of(faces) else return []
  volume = volume_within(faces)
  var readings = List<Reading>()
  for_each_pose(hull, hull.planes, pose => {
    if read_board(pose, volume) is some(reading) { readings.push(reading) }
  })

  readings
}

fn read_board(pose: Pose, volume: F64) -> Reading? {
  if not pose.back.is_side(pose.width) or not pose.top.is_side(pose.thickness) { return none }

  // A side can be missing, as it is where two miters meet in a point, but an end can't.
  rightward = pose.axes.rightward
  ends = pose.hull.planes.filter(plane => pose.is_end(plane))
  [left, right] = ends.sorted_by(plane => plane.normal.dot(rightward)) else return none
  if not (left.normal.dot(rightward) < 0.0 < right.normal.dot(rightward)) { return none }

  drawn = block_between(left, right, pose)
  if not keeps_its_long_edges(drawn, pose) { return none }

  // A surface that stays on these planes wraps the block a whole number of times. A paper-thin
  // sleeve wraps it none, and two boards in one place wrap it twice.
  if (volume / drawn.volume()).round() != 1.0 { return none }

  Reading {
    thickness: nearest_64th(drawn.thickness),
    width: nearest_64th(drawn.width),
    width_to_16th: nearest_16th(drawn.width),
    length: nearest_16th(drawn.length),
    cuts: Cuts { left: saw_settings(left, pose.axes), right: saw_settings(right, pose.axes) },
    drawn,
  }
}

fn block_between(left: Plane, right: Plane, pose: Pose) -> Block {
  length = pose.length()
  middle = length.centered(pose.width.centered(pose.thickness.centered(pose.hull.corners[0])))
  Block {
    thickness: pose.thickness.size(),
    width: pose.width.size(),
    length: length.size(),
    left: tip_of(left, pose.axes, middle),
    right: tip_of(right, pose.axes, middle),
  }
}

// Ends that meet inside the board have cut off one of its long edges, and maybe a long point.
fn keeps_its_long_edges(drawn: Block, pose: Pose) -> Bool {
  if not drawn.has_wood_at_center() { return false }

  // The ends' planes show that, except at a sharp point, where rounding can tilt them until they
  // seem to cross. The solid's own corners then still reach each edge.
  drawn.ends_spare_each_edge(tolerance) or corners_reach_each_edge(pose)
}

fn corners_reach_each_edge(pose: Pose) -> Bool {
  (corners, width, thickness) = (pose.hull.corners[..], pose.width, pose.thickness)
  [width.low, width.high].all(side => {
    on_side = corners.filter(corner => (corner - side).dot(width.direction).abs() <= tolerance)
    [thickness.low, thickness.high].all(face => {
      on_side.any(corner => (corner - face).dot(thickness.direction).abs() <= tolerance)
    })
  })
}

// Adds up the pyramids from one corner to each face, whichever way those are wound.
fn volume_within(faces: [Face]) -> F64 {
  var volume = 0.0
  for face in faces {
    volume += face.area.dot(face.corners[0] - faces[0].corners[0]) / 3.0
  }

  volume.abs()
}

fn tip_of(end: Plane, axes: Axes, middle: Point) -> Tip {
  normal = end.normal / end.normal.dot(axes.rightward).abs()
  Tip {
    reach: normal.dot(end.anchor() - middle),
    slope: Slope { back: -normal.dot(axes.backward), top: -normal.dot(axes.upward) },
  }
}

// The miter is the swing of the saw's table, and the bevel is the tilt of its blade. An end's
// normal leans away from its long point.
fn saw_settings(end: Plane, axes: Axes) -> End {
  along = end.normal.dot(axes.rightward).abs()
  across = end.normal.dot(axes.backward)
  level = (along * along + across * across).sqrt()
  End { miter: angle_of(-across, along), bevel: angle_of(-end.normal.dot(axes.upward), level) }
}

fn angle_of(rise: F64, run: F64) -> Angle { nearest(rise.atan2(run).to_degrees() * 10.0) }
