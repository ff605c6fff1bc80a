// Draws solids from their corners, and links them into a model's tables.
import vectors { vec3 }
import extra/space
import ./model { Edge, Geometry, Link, Point, Step }
import ./slopes { Slope }

// A solid, as the corners of each face in order.
pub data Shape { faces: List<List<Point>> }

// Joins two outlines corner to corner. Where they share a corner, the solid comes to a point.
pub fn prism(near: [Point], far: [Point]) -> Shape {
  require near.size == far.size

  var faces: List<List<Point>> = [near.reversed(), copy far]
  for i in 0..near.size {
    next = (i + 1) % near.size
    var side = List<Point>()
    for corner in [near[i], near[next], far[next], far[i]] { side.push_unique(corner) }
    if side.size >= 3 { faces.push(side) }
  }

  Shape { faces }
}

// A board that lies flat. Its center line runs along the x axis from 0 to `length`.
pub fn board(
  thickness: F64,
  width: F64,
  length: F64,
  left: Slope = Slope {},
  right: Slope = Slope {},
) -> Shape {
  (back, top) = (width / 2.0, thickness / 2.0)
  section = [(-back, -top), (back, -top), (back, top), (-back, top)]
  prism(
    section.map(((y, z)) => vec3(-(y * left.back + z * left.top), y, z)),
    section.map(((y, z)) => vec3(length + y * right.back + z * right.top, y, z)),
  )
}

// A flat outline of (x, y) corners, raised from z = 0.
pub fn slab(outline: [(F64, F64)], height: F64) -> Shape {
  prism(outline.map(((x, y)) => vec3(x, y, 0.0)), outline.map(((x, y)) => vec3(x, y, height)))
}

pub fn Shape.map_corners(self, f: fn(Point) -> Point) -> Shape {
  Shape { faces: @faces.map(corners => corners.map(f)) }
}

pub fn Shape.moved(self, offset: Point) -> Shape { @map_corners(corner => corner + offset) }

// Rotates about an axis through the origin, counterclockwise as seen from the axis's tip.
pub fn Shape.rotated(self, axis: Point, degrees: F64) -> Shape {
  turn = space.Quat.from_axis_angle(axis, degrees.to_radians()) else panic("an axis has a length")
  @map_corners(corner => turn.rotate(corner))
}

pub fn geometry_of(shapes: [Shape]) -> Geometry {
  var geometry = Geometry {}
  for shape in shapes { add_solid(edit geometry, shape) }
  geometry
}

fn add_solid(edit geometry: Geometry, shape: Shape) {
  (first_point, first_edge) = (geometry.points.size, geometry.edges.size)
  var faces = List<Link>()
  for corners in shape.faces {
    points = corners.map(corner => find_or_add(edit geometry.points, first_point, corner))
    var steps = List<Step>()
    for i, from in points {
      to = points[(i + 1) % points.size]
      edge = Edge { start: min(from, to), end: max(from, to) }
      steps.push(Step {
        edge: find_or_add(edit geometry.edges, first_edge, edge),
        is_backward: from > to,
      })
    }

    faces.push(geometry.faces.size)
    geometry.faces.push([geometry.loops.size])
    geometry.loops.push(steps)
  }

  geometry.solids.push(faces)
}

// Looks only at the records from `first` on, which are those of the solid that's being added.
fn find_or_add<T: Equal + Copy>(edit records: List<T>, first: Size, take record: T) -> Link {
  if records[first..].find(record) is some(at) { return first + at }
  records.push(record)
  records.size - 1
}
