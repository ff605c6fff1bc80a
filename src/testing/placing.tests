// Moves solids, and rounds their corners as some programs do when they export a design.
import random
import vectors { vec3 }
import extra/space
import ../drafting { Shape, geometry_of }
import ../model { Geometry, Point }

// A rotation and then a move, which a test can take as a parameter.
pub data Motion { axis: [i8; 3], hundredths: u16, offset: [i32; 3] }

// This makes most offsets inexact, and lets them reach half a billion inches.
const steps_per_inch = 4.3

// This is for a test that needs many motions.
pub fn random_motion(edit rng: random.Rng) -> Motion {
  var motion = Motion { axis: [0; 3], hundredths: u16(rng.below(36_000)), offset: [0; 3] }
  for edit part in motion.axis { part = i8(rng.below(256) - 128) }
  for edit part in motion.offset { part = i32(rng.below(1 << 32) - (1 << 31)) }
  motion
}

// The same rotation, with a move of less than this many inches along each axis.
pub fn Motion.within(self, inches: F64) -> Motion {
  steps = (inches * steps_per_inch).to_int() else panic("it's a distance")
  var near = copy self
  for edit part in near.offset { part = i32(part % steps) }
  near
}

pub fn Motion.apply(self, shape: Shape) -> Shape {
  Shape { faces: shape.faces.map(corners => @apply_to_points(corners)) }
}

fn Motion.apply_to_points(self, points: [Point]) -> List<Point> {
  axis = vec3(F64(@axis[0]) + 0.5, F64(@axis[1]), F64(@axis[2]))
  offset = vec3(F64(@offset[0]), F64(@offset[1]), F64(@offset[2])) / steps_per_inch
  turn = rotation(axis, F64(@hundredths) / 100.0)
  points.map(point => turn.rotate(point) + offset)
}

pub fn rotation(axis: Point, degrees: F64) -> space.Quat<F64> {
  space.Quat.from_axis_angle(axis, degrees.to_radians()) else panic("an axis has a length")
}

// Corners that are a hair apart may merge when they're moved, so this links the shape first.
pub fn linked_and_moved(shape: Shape, motion: Motion) -> Geometry {
  geometry = geometry_of([shape])
  Geometry { ..geometry, points: motion.apply_to_points(geometry.points) }
}

// Links and moves a shape, and then rounds its corners to 0.001".
pub fn exported(shape: Shape, motion: Motion) -> Geometry {
  geometry = linked_and_moved(shape, motion)
  Geometry { ..geometry, points: geometry.points.map(point => rounded(point, parts: 1000.0)) }
}

pub fn to_thousandths(shape: Shape) -> Shape {
  shape.map_corners(corner => rounded(corner, parts: 1000.0))
}

// Rounds a point to this many parts of an inch.
pub fn rounded(point: Point, parts: F64) -> Point {
  point.map(inches => (inches * parts).round() / parts)
}
