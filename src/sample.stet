// A 12 by 10 foot deck to try the program on. The house runs along the x axis, and z is up.
import vectors { vec3 }
import ./drafting { Shape, board, slab }
import ./model { Point }
import ./slopes { sawn }

const x_axis: Point = vec3(1.0, 0.0, 0.0)
const y_axis: Point = vec3(0.0, 1.0, 0.0)
const z_axis: Point = vec3(0.0, 0.0, 1.0)

pub fn deck() -> List<Shape> { supports() + frame() + decking() + stairs() }

fn supports() -> List<Shape> {
  octagon = List.filled_by(8, i => {
    angle = (45.0 * F64(i)).to_radians()
    (6.0 * angle.cos(), 6.0 * angle.sin())
  })

  footing = slab(octagon, 24.0)
  post = board(3.5, 3.5, 30.0).rotated(y_axis, -90.0)
  beam = board(1.5, 9.25, 144.0).rotated(x_axis, 90.0)
  brace = board(3.5, 3.5, 20.0, sawn(0.0, -45.0), sawn(0.0, -45.0)).rotated(y_axis, -45.0)
  [12.0, 132.0].map(x => footing.moved(vec3(x, 102.0, -24.0)))
    + [12.0, 132.0].map(x => post.moved(vec3(x, 102.0, 0.0)))
    + [101.25, 102.75].map(y => beam.moved(vec3(0.0, y, 34.625)))
    + [
      brace.moved(vec3(13.75, 102.0, 15.86)),
      brace.rotated(z_axis, 180.0).moved(vec3(130.25, 102.0, 15.86)),
    ]
}

fn frame() -> List<Shape> {
  rim = board(1.5, 7.25, 144.0).rotated(x_axis, 90.0)
  joist = board(1.5, 7.25, 117.0).rotated(x_axis, 90.0).rotated(z_axis, 90.0)
  var shapes = [0.75, 119.25].map(y => rim.moved(vec3(0.0, y, 42.875)))
  centers = List.filled_by(9, i => 0.75 + 16.0 * F64(i)) + [143.25]
  for x in centers { shapes.push(joist.moved(vec3(x, 1.5, 42.875))) }
  for i in 1..centers.size {
    blocking = board(1.5, 7.25, centers[i] - centers[i - 1] - 1.5).rotated(x_axis, 90.0)
    shapes.push(blocking.moved(vec3(centers[i - 1] + 0.75, 60.0, 42.875)))
  }

  shapes
}

// Straight boards inside a mitered border.
fn decking() -> List<Shape> {
  miter = sawn(-45.0, 0.0)
  long = board(1.0, 5.5, 138.5, miter, miter)
  short = board(1.0, 5.5, 114.5, miter, miter)
  border: List<Shape> = [
    long.moved(vec3(2.75, 2.75, 47.0)),
    long.rotated(z_axis, 180.0).moved(vec3(141.25, 117.25, 47.0)),
    short.rotated(z_axis, 90.0).moved(vec3(141.25, 2.75, 47.0)),
    short.rotated(z_axis, 270.0).moved(vec3(2.75, 117.25, 47.0)),
  ]

  border
    + List.filled_by(19, i => board(1.0, 5.5, 133.0).moved(vec3(5.5, 8.25 + 5.75 * F64(i), 47.0)))
}

// Two notched stringers, their treads, and a left and a right handrail that flare out.
fn stairs() -> List<Shape> {
  var outline: List<(F64, F64)> = [(50.0, 0.0), (38.0, 0.0), (0.0, 30.0)]
  for step in 0..5 {
    (run, height) = (10.0 * F64(step), 38.5 - 7.9 * F64(step))
    outline.extend([(run, height), (run + 10.0, height)])
  }

  stringer = slab(outline, 1.5).rotated(x_axis, 90.0).rotated(z_axis, 90.0)
  var shapes = [54.0, 88.5].map(x => stringer.moved(vec3(x, 120.0, 0.0)))
  for tread in 0..10 {
    y = 122.75 + 10.0 * F64(tread / 2) + 5.5 * F64(tread % 2)
    shapes.push(board(1.0, 5.5, 36.0).moved(vec3(54.0, y, 39.0 - 7.9 * F64(tread / 2))))
  }

  for side in [1.0, -1.0] {
    rail = board(1.5, 3.5, 60.0, left: sawn(10.0 * side, 38.3)).rotated(y_axis, 38.3)
    shapes.push(
      rail.rotated(z_axis, 90.0 - 10.0 * side).moved(vec3(72.0 + 18.0 * side, 120.0, 82.0))
    )
  }

  shapes
}
