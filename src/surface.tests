import random
import vectors { vec3 }
import ./drafting { Shape, board, geometry_of }
import ./links
import ./testing/shapes { solid_with_loops }

fn stud() -> Shape { board(1.5, 3.5, 96.0) }

fn verdict(geometry: Geometry) -> Text {
  linked = links.check(geometry)
  _ = faces_of(linked, 0) catch e { return "{e}" }
  "ok"
}

test "a board has six faces, whose areas point outward" {
  faces = faces_of(links.check(geometry_of([stud()])), 0)
  expect faces.map(face => face.area) == [
    vec3(-5.25, 0.0, 0.0),
    vec3(5.25, 0.0, 0.0),
    vec3(0.0, 0.0, -336.0),
    vec3(0.0, 144.0, 0.0),
    vec3(0.0, 0.0, 336.0),
    vec3(0.0, -144.0, 0.0),
  ]
}

test "a solid needs faces, and a face needs a loop" {
  expect verdict(Geometry { solids: [[]] }) == "it has no faces"
  expect verdict(Geometry { faces: [[]], solids: [[0]] }) == "face 1 has no loops"
}

test "a loop that doesn't join up is damage" {
  var geometry = geometry_of([stud()])
  edit steps = geometry.loops[2]
  match each(0..4) {
    0 => steps.swap(0, 1)
    1 => steps[3].is_backward = not steps[3].is_backward
    2 => steps.truncate(3)
    else => steps.clear()
  }

  expect verdict(geometry) == "loop 3 isn't a closed ring of three or more edges"
}

test "a face that's missing, doubled or turned around is damage" {
  var shape = stud()
  match each(0..3) {
    0 => _ = shape.faces.remove(0)
    1 => shape.faces.push(shape.faces[0])
    else => shape.faces[0].reverse()
  }

  expect verdict(geometry_of([shape])).ends_with("isn't walked exactly once in each direction")
}

test "a face may be bent by a hair, and no more" {
  var geometry = geometry_of([stud()])
  geometry.points[0].x += 0.001
  expect verdict(geometry) == "ok"
  geometry.points[0].x += 0.02
  expect verdict(geometry) == "face 1 isn't flat"
}

test "shells that share only a corner are still separate" {
  neighbor = stud().moved(vec3(96.0, 3.5, 1.5))
  geometry = geometry_of([stud(), Shape { faces: stud().faces + neighbor.faces }])
  expect geometry.points.size == 8 + 15
  expect [0, 1].map(solid => shell_count(links.check(geometry), solid)) == [1, 2]
}

test "a face whose loops are in two planes is bent, even if their areas cancel" {
  [left, right, bottom, back, top, front] = stud().faces else panic("it has six faces")
  geometry = solid_with_loops([[left], [right], [bottom, top], [back], [front]])
  expect verdict(geometry) == "face 3 isn't flat"
}

test "a wavy end is bent, whichever corner its loop starts at" {
  section = [(0.0, 0.0), (2.0, 0.0), (4.0, 0.0), (4.0, 1.5), (2.0, 1.5), (0.0, 1.5)]
  waves = [0.0, 0.002, -0.002, 0.0, 0.002, -0.002]
  near = List.filled_by(6, i => vec3(waves[i], section[i].0, section[i].1))
  var shape = drafting.prism(near, section.map(((y, z)) => vec3(96.0, y, z)))
  start = each(0..6)
  shape.faces[0] = shape.faces[0][start..] + shape.faces[0][..start]
  expect verdict(geometry_of([shape])) == "face 1 isn't flat"
}

// ## Flatness, for any face

// Each ring is a loop of one face.
fn is_bent(rings: [List<Point>]) -> Bool {
  tilted = Shape { faces: rings }.rotated(vec3(1.0, 2.0, 3.0), 77.0)
  verdict(solid_with_loops([tilted.faces])) == "face 1 isn't flat"
}

// This is exact for whole numbers.
fn holds_a_volume(corners: [Point]) -> Bool {
  spokes = corners.map(corner => corner - corners[0])
  spokes.any(a => spokes.any(b => spokes.any(c => a.cross(b).dot(c) != 0.0)))
}

// On so small a grid, rings often cross themselves or have no area.
test "a face on a grid of inches is bent just if its corners hold a volume" (seed: u32) {
  var rng = random.new(u64(seed))
  for size in 3..7 {
    ring = List.filled_by(size, _ => vec3(F64(rng.below(3)), F64(rng.below(3)), F64(rng.below(2))))
    offset = vec3(F64(rng.below(2)), 0.0, F64(rng.below(2)))
    opposite = ring.reversed().map(corner => corner + offset)
    expect is_bent([ring]) == holds_a_volume(ring)
    expect is_bent([ring, opposite]) == holds_a_volume(ring + opposite)
  }
}

test "whether a face is bent never depends on where its loop starts, or which way it runs" (
  seed: u32,
) {
  var rng = random.new(u64(seed))
  size = 4 + rng.below(5)
  ring = List.filled_by(size, i => {
    angle = (360.0 * F64(i) / F64(size)).to_radians()
    vec3(9.0 * angle.cos(), 3.0 * angle.sin(), rng.float() * 0.008)
  })

  for start in 0..size {
    restarted = ring[start..] + ring[..start]
    expect is_bent([restarted]) == is_bent([ring])
    expect is_bent([restarted.reversed()]) == is_bent([ring])
  }
}

// The least gap between two parallel planes that hold the corners. Those planes rest on a triangle
// and a corner, or on two edges, so they're parallel to two lines between corners.
fn least_gap(corners: [Point]) -> F64 {
  var lines = List<Point>(), least = F64.infinity()
  for at, corner in corners { lines.extend(corners[..at].map(other => corner - other)) }
  for at, line in lines {
    for other in lines[..at] {
      normal = line.cross(other).normalize() else continue
      heights = corners.map(corner => corner.dot(normal)).sorted_by(height => height)
      least = min(least, heights[heights.size - 1] - heights[0])
    }
  }

  least
}

// A ring may be any size, down to a speck or a sliver, and may cross itself.
fn random_ring(edit rng: random.Rng, size: Size, height: F64) -> List<Point> {
  reaches = [0.005, 0.02, 1.5, 96.0]
  (length, width) = (reaches[rng.below(4)], reaches[rng.below(4)])
  List.filled_by(size, _ => vec3(length * rng.float(), width * rng.float(), height * rng.float()))
}

test "a face is bent just if no two planes 1/300\" apart hold its corners" (seed: u32) {
  var rng = random.new(u64(seed))
  for size in 3..8 {
    var rings: List<List<Point>> = [random_ring(edit rng, size, 0.007)]
    if rng.below(2) == 0 { rings.push(random_ring(edit rng, 3, 0.007)) }
    gap = least_gap(rings.flatten())
    expect is_bent(rings) == (gap > 1.0 / 300.0)
    if size == 3 { continue }

    // Scaling brings it to within a millionth of the limit, on either side.
    for share in [0.999_999, 1.000_001] {
      scaled = rings.map(ring => ring.map(corner => corner * (share / 300.0 / gap)))
      expect is_bent(scaled) == (share > 1.0)
    }
  }
}
