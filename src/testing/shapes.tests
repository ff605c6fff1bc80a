// Draws the solids that several tests need and the sample deck doesn't.
import random
import ../cuts { End }
import ../drafting { Shape, board, geometry_of, prism }
import ../model { Geometry, Point }
import ../slopes { Slope, sawn }

// A saw's settings for one end, which a test can take as a parameter. They're in tenths of a
// degree.
pub data Setting { miter: Tenths, bevel: Tenths }
pub type Tenths = Int where -600 <= it <= 600

pub fn Setting.slope(self) -> Slope { sawn(F64(@miter) / 10.0, F64(@bevel) / 10.0) }

pub fn Setting.end(self) -> End { End { miter: @miter, bevel: @bevel } }

// Chooses among the four cross sections that a test lists.
pub type Section = Int where 0 <= it < 4

// Half of these sizes are whole 64ths. The others are rounded when the lumber list is read.
pub fn random_size(edit rng: random.Rng, least: F64, most: F64) -> F64 {
  size = least + rng.float() * (most - least)
  if rng.below(2) == 0 { size } else { (size * 64.0).ceil() / 64.0 }
}

// How much longer a board's longest edge is than its shortest.
pub fn taper(thickness: F64, width: F64, left: Slope, right: Slope) -> F64 {
  (left.back + right.back).abs() * width + (left.top + right.top).abs() * thickness
}

// A board that's measured by its shortest edge, and not by its center line.
pub fn board_by_edge(
  thickness: F64,
  width: F64,
  shortest_edge: F64,
  left: Slope,
  right: Slope,
) -> Shape {
  board(thickness, width, shortest_edge + taper(thickness, width, left, right) / 2.0, left, right)
}

// Splits a board's sides by a seam at each of `around`, where its long edges are at 0, 1, 2 and 3,
// and by one at each of `along`, where its ends are at 0 and 1.
pub fn with_seams(shape: Shape, around: [F64], along: [F64]) -> Shape {
  (near, far) = (shape.faces[0].reversed(), shape.faces[1])
  places = (around + [0.0, 1.0, 2.0, 3.0]).sorted_by(place => place)
  rings = (along + [0.0, 1.0])
    .sorted_by(share => share)
    .map(share => places.map(place => point_on(near, place).mix(point_on(far, place), share)))

  var faces: List<List<Point>> = [rings[0].reversed(), rings[rings.size - 1]]
  for i in 1..rings.size { faces.extend(prism(rings[i - 1], rings[i]).faces[2..]) }
  Shape { faces }
}

fn point_on(outline: [Point], place: F64) -> Point {
  side = place.floor().to_int() else panic("it's from 0 to 4")
  outline[side].mix(outline[(side + 1) % 4], place - place.floor())
}

pub fn in_triangles(shape: Shape) -> Shape {
  var faces = List<List<Point>>()
  for face in shape.faces {
    for i in 2..face.size { faces.push([face[0], face[i - 1], face[i]]) }
  }

  Shape { faces }
}

// One solid whose faces may have holes. Each face is given as its loops.
pub fn solid_with_loops(faces: [List<List<Point>>]) -> Geometry {
  var geometry = geometry_of([Shape { faces: faces.flatten() }]), next = 0
  geometry.faces.clear()
  for loops in faces {
    geometry.faces.push(List.filled_by(loops.size, at => next + at))
    next += loops.size
  }

  geometry.solids[0].truncate(faces.size)
  geometry
}
