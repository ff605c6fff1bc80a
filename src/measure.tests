import vectors { vec3 }
import ./drafting { Shape, board, geometry_of, prism, slab }
import ./links
import ./slopes { Slope, sawn }
import ./surface
import ./testing/shapes { in_triangles }

fn all_readings(shape: Shape) -> List<Reading> {
  readings_of(surface.faces_of(links.check(geometry_of([shape])), 0))
}

// The lengths, in inches, and the cuts with which a shape can be read as a 2x6.
fn as_2x6(shape: Shape) -> List<(F64, Cuts)> {
  var found = List<(F64, Cuts)>()
  for reading in all_readings(shape) {
    if reading.thickness == 96 and reading.width == 352 {
      found.push_unique((F64(reading.length) / 64.0, reading.cuts.standard()))
    }
  }

  found
}

test "a square-cut block can be read in each direction" {
  lengths = Set.of(all_readings(board(1.5, 5.5, 96.0)).map(reading => reading.length))
  expect lengths == Set.of([96, 352, 96 * 64])
}

test "the length runs from long point to long point" {
  expect as_2x6(board(1.5, 5.5, 96.0)) == [(96.0, Cuts {})]
  expect as_2x6(board(1.5, 5.5, 96.0, right: sawn(45.0, 0.0)))
    == [(98.75, Cuts { right: End { miter: 450 } })]
  expect as_2x6(board(1.5, 5.5, 96.0, sawn(0.0, 45.0), sawn(0.0, -45.0)))
    == [(97.5, Cuts { left: End { bevel: 450 }, right: End { bevel: -450 } })]
}

// The corners are worked by hand. The back top corner reaches farthest, and a blade that's tilted
// 30° and swung 45° leans by tan 30° / cos 45° = 0.8165 along the board.
test "a compound cut gives the saw's settings, and the side of its long point" {
  section = [(0.0, 0.0), (5.5, 0.0), (5.5, 1.5), (0.0, 1.5)]
  shape = prism(
    section.map(((y, z)) => vec3(0.0, y, z)),
    section.map(((y, z)) => vec3(40.0 + y + 0.8165 * z, y, z)),
  )

  expect as_2x6(shape) == [(46.75, Cuts { right: End { miter: 450, bevel: 300 } })]
}

test "two miters may meet in a point" {
  shape = slab([(0.0, 0.0), (11.0, 0.0), (5.5, 5.5)], 1.5)
  expect as_2x6(shape) == [(11.0, Cuts { left: End { miter: 450 }, right: End { miter: 450 } })]
}

test "split faces and split edges don't change a board's readings" {
  expect as_2x6(in_triangles(board(1.5, 5.5, 96.0))) == [(96.0, Cuts {})]
  split = slab([(0.0, 0.0), (30.0, 0.0), (96.0, 0.0), (96.0, 5.5), (0.0, 5.5)], 1.5)
  expect as_2x6(split) == [(96.0, Cuts {})]
}

test "a board that's wound inside out measures the same" {
  shape = board(1.5, 5.5, 96.0, right: sawn(30.0, 20.0))
  expect as_2x6(Shape { faces: shape.faces.map(face => face.reversed()) }) == as_2x6(shape)
}

test "a notch, a second cut on an end or a hollow end is no board" {
  outline: List<(F64, F64)> = match each(0..3) {
    0 => [(0.0, 0.0), (96.0, 0.0), (96.0, 2.0), (92.0, 2.0), (92.0, 5.5), (0.0, 5.5)]
    1 => [(0.0, 0.0), (94.0, 0.0), (96.0, 2.0), (96.0, 5.5), (0.0, 5.5)]
    else => [(0.0, 0.0), (96.0, 0.0), (20.0, 2.0), (0.0, 5.5)]
  }

  expect all_readings(slab(outline, 1.5)).is_empty()
}

test "a taper or a bevel along the length is no 2x6" {
  expect as_2x6(slab([(0.0, 0.0), (96.0, 0.0), (96.0, 5.48), (0.0, 5.5)], 1.5)).is_empty()
  expect as_2x6(slab([(0.0, 0.0), (5.5, 0.0), (5.0, 1.5), (0.0, 1.5)], 96.0)).is_empty()
}

test "two ends that cross are no board" {
  expect all_readings(board(1.5, 5.5, 1.0, right: Slope { back: 1.0 })).is_empty()
}

// The ends meet along a line that runs from the front edge to the bottom, so no side is missing.
test "two ends that cut off one long edge between them are no board" {
  (a, b) = (vec3(0.0, 0.0, 0.5), vec3(0.0, 0.5, 0.0))
  (c, d, e) = (vec3(0.0, 5.5, 0.0), vec3(0.0, 5.5, 1.5), vec3(0.0, 0.0, 1.5))
  (far_c, far_d, far_e) = (vec3(5.0, 5.5, 0.0), vec3(6.5, 5.5, 1.5), vec3(1.0, 0.0, 1.5))
  shape = Shape {
    faces: [
      [a, e, d, c, b],
      [a, b, far_c, far_d, far_e],
      [b, c, far_c],
      [c, d, far_d, far_c],
      [d, e, far_e, far_d],
      [e, a, far_e],
    ],
  }

  expect as_2x6(shape).is_empty()
}

test "a sheet with no thickness is no board" {
  face = board(1.5, 5.5, 96.0).faces[2]
  expect all_readings(Shape { faces: [face, face.reversed()] }).is_empty()
}
