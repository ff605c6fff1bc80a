// These tests saw what the printed line says, and lay the result on the design. They use nothing
// from this module, so they would notice a mistake in its check.
import random
import extra/space
import ./cut_list
import ./drafting { Shape, board, slab }
import ./report
import ./testing/findings { finding_for, stocks_of }
import ./testing/placing { rotation }
import ./testing/printout { Line, Settings }
import ./testing/shapes { board_by_edge }

const lumber_sizes: List<(Text, F64, F64)> = [
  ("2x6", 1.5, 5.5),
  ("4x4", 3.5, 3.5),
  ("6x6", 5.5, 5.5),
  ("2x2", 1.5, 1.5),
  ("2x4", 1.5, 3.5),
  ("2x12", 1.5, 11.25),
  ("5/4x6", 1.0, 5.5),
]

fn printed_for(design: Shape) -> Text {
  stocks = stocks_of(
    lumber_sizes.map(((name, thickness, width)) => "{name},{thickness},{width}").join("\n")
  )
  placed = design.rotated(vec3(1.0, 2.0, 3.0), 77.0).moved(vec3(100.0, -200.0, 50.0))
  report.cut_list(cut_list.build([finding_for(placed, stocks)]), stocks)
}

fn line_for(design: Shape) -> Line? { printout.lines_of(printed_for(design)).first() }

fn sizes_of(line: Line) -> (F64, F64) {
  (_, thickness, width) =
    lumber_sizes.first_where(row => row.0 == line.lumber) else panic("it's in stock")
  expect line.ripped_to is none or line.ripped_to is some(ripped) and 0.0 < ripped < width
  (thickness, line.ripped_to else width)
}

// How far behind its long point a cut is, at each of these (y, z) places in the lumber's section.
fn setbacks(settings: Settings, section: [(F64, F64)]) -> List<F64> {
  tilted = rotation(vec3(0.0, 1.0, 0.0), settings.bevel).rotate(vec3(1.0, 0.0, 0.0))
  normal = rotation(vec3(0.0, 0.0, 1.0), -settings.miter).rotate(tilted)
  reaches = section.map(((y, z)) => -(normal.y * y + normal.z * z) / normal.x)
  reaches.map(reach => largest(reaches) - reach)
}

fn largest(values: [F64]) -> F64 { values.max_by(value => value) else panic("there are some") }

// Saws lumber that's been shaved by `inset` all round, and returns the two ends of each long edge.
fn long_edges(line: Line, inset: F64 = 0.0) -> List<(Point, Point)> {
  (thickness, width) = sizes_of(line)
  box = [(-1.0, -1.0), (1.0, -1.0), (1.0, 1.0), (-1.0, 1.0)]
  outside = box.map(((y, z)) => (y * width / 2.0, z * thickness / 2.0))
  section =
    outside + box.map(((y, z)) => (y * (width / 2.0 - inset), z * (thickness / 2.0 - inset)))
  (left, right) = (setbacks(line.left, section), setbacks(line.right, section))
  List.filled_by(4, i => {
    (y, z) = section[4 + i]
    (vec3(left[4 + i] - line.length / 2.0, y, z), vec3(line.length / 2.0 - right[4 + i], y, z))
  })
}

fn cuts_cross(line: Line) -> Bool {
  long_edges(line, inset: 1.0 / 32.0).any(((left, right)) => left.x > right.x)
}

// Measures what's left after both cuts. From each long edge that's left, it searches across the
// two faces beside it for the last of the wood.
fn sawn_length(line: Line) -> F64 {
  edges = long_edges(line)
  var reaches = List<F64>()
  for i, edge in edges {
    if edge.0.x > edge.1.x { continue }
    for neighbor in [edges[(i + 1) % 4], edges[(i + 3) % 4]] {
      var wood = edge, beyond = neighbor
      for _ in 0..40 {
        between = (wood.0.mix(beyond.0, 0.5), wood.1.mix(beyond.1, 0.5))
        if between.0.x <= between.1.x { wood = between } else { beyond = between }
      }

      reaches.extend([edge.0.x, edge.1.x, wood.0.x, wood.1.x])
    }
  }

  largest(reaches) + largest(reaches.map(reach => -reach))
}

// The distance to the worst corner, when the design is laid on the sawn piece in the best way.
fn miss(design: Shape, line: Line) -> F64 {
  sawn = long_edges(line).flat_map(((left, right)) => [left, right])
  normals =
    design.faces.filter_map(face => (face[1] - face[0]).cross(face[2] - face[0]).normalize())
  directions = normals.flat_map(normal => [normal, -normal])
  corners = design.faces[0] + design.faces[1]
  var best = F64.infinity()
  for z in directions {
    for back in directions.filter(back => back.dot(z).abs() < 0.1) {
      x = back.cross(z).normalize_or_zero()
      turned = corners.map(p => vec3(p.dot(x), p.dot(z.cross(x)), p.dot(z)))
      center = space.Bounds.from_points(turned).center()
      laid = turned.map(corner => corner - center)
      best = min(best, max(farthest(laid, sawn), farthest(sawn, laid)))
    }
  }

  best
}

fn farthest(these: [Point], those: [Point]) -> F64 {
  largest(these.map(this => -largest(those.map(that => -(this - that).length()))))
}

// A board of one of the lumber sizes, with settings up to `steepest`. Its shortest edge is given.
fn random_board(
  edit rng: random.Rng,
  steepest: F64,
  shortest_edge: F64,
  off_size: F64 = 0.0,
) -> Shape {
  (_, thickness, width) = lumber_sizes[rng.below(lumber_sizes.size)]
  (t, w) = (thickness + spread(edit rng, off_size), width + spread(edit rng, off_size))
  with_random_ends(edit rng, t, w, steepest, shortest_edge)
}

// The same, but of any width from its lumber's thickness to the full one.
fn random_strip(edit rng: random.Rng, steepest: F64, shortest_edge: F64) -> Shape {
  (_, thickness, width) = lumber_sizes[rng.below(lumber_sizes.size)]
  ripped = thickness + rng.float() * (width - thickness)
  with_random_ends(edit rng, thickness, ripped, steepest, shortest_edge)
}

fn with_random_ends(
  edit rng: random.Rng,
  t: F64,
  w: F64,
  steepest: F64,
  shortest_edge: F64,
) -> Shape {
  (left, right) = (random_slope(edit rng, steepest), random_slope(edit rng, steepest))
  board_by_edge(t, w, shortest_edge, left, right)
}

fn spread(edit rng: random.Rng, limit: F64) -> F64 { (rng.float() * 2.0 - 1.0) * limit }

fn random_slope(edit rng: random.Rng, steepest: F64) -> Slope {
  miter = if rng.below(3) == 0 { 0.0 } else { spread(edit rng, steepest) }
  bevel = if rng.below(3) == 0 { 0.0 } else { spread(edit rng, steepest) }
  slopes.sawn(miter, bevel)
}

test "boards, posts and short blocks that a saw can cut are listed, and come out right" (
  seed: u32,
) {
  var rng = random.new(u64(seed))
  for (steepest, allowed) in [(45.0, 1.0 / 16.0), (60.0, 1.0 / 8.0)] {
    for longest in [3.0, 240.0] {
      design = random_board(edit rng, steepest, 5.5 + rng.float() * longest)
      line = line_for(design) else panic("it's a plain board")
      expect miss(design, line) <= allowed and not cuts_cross(line)
    }
  }
}

test "boards drawn up to 1/32\" off size are listed up to 40°, and come out right" (seed: u32) {
  var rng = random.new(u64(seed))
  design = random_board(edit rng, 40.0, 5.6 + rng.float() * 240.0, off_size: 1.0 / 32.0)
  line = line_for(design) else panic("it's a plain board")
  expect miss(design, line) <= 1.0 / 8.0
}

test "a steep cut, a wedge or a sliver comes out right if it's listed" (seed: u32) {
  var rng = random.new(u64(seed))
  for steepest in [30.0, 75.0, 89.9] {
    for shortest_edge in [0.0, rng.float() * 0.1, rng.float() * 40.0] {
      design = random_board(edit rng, steepest, shortest_edge, off_size: F64(rng.below(2)) / 32.0)
      if line_for(design) is some(line) {
        expect miss(design, line) <= 1.0 / 8.0 and not cuts_cross(line)
      }
    }
  }
}

test "a strip of any width is listed up to 60°, and comes out right once it's ripped" (seed: u32) {
  var rng = random.new(u64(seed))
  for steepest in [0.0, 45.0, 60.0] {
    design = random_strip(edit rng, steepest, 11.5 + rng.float() * 240.0)
    line = line_for(design) else panic("it's a plain board")
    expect miss(design, line) <= 1.0 / 8.0 and not cuts_cross(line)
  }
}

// Its shortest edge is as long as it's thick, so it's no slice.
test "a short strip is listed up to 45°, even if it's wider than it's long" (seed: u32) {
  var rng = random.new(u64(seed))
  for steepest in [10.0, 30.0, 45.0] {
    (_, thickness, width) = lumber_sizes[rng.below(lumber_sizes.size)]
    ripped = thickness + rng.float() * (width - thickness)
    shortest_edge = thickness + rng.float() * ripped
    design = with_random_ends(edit rng, thickness, ripped, steepest, shortest_edge)
    line = line_for(design) else panic("it's a plain board")
    expect miss(design, line) <= 1.0 / 8.0 and not cuts_cross(line)
  }
}

test "a strip that's steep, short or pointed comes out right if it's listed" (seed: u32) {
  var rng = random.new(u64(seed))
  for steepest in [30.0, 75.0, 89.9] {
    for shortest_edge in [0.0, rng.float() * 4.0, rng.float() * 40.0] {
      design = random_strip(edit rng, steepest, shortest_edge)
      if line_for(design) is some(line) {
        expect miss(design, line) <= 1.0 / 8.0 and not cuts_cross(line)
      }
    }
  }
}

// Its long side is 5.657", and its width rounds down from 2.828".
test "a triangle is ripped along its longest side" {
  line = line_for(right_triangle(4.0, 4.0)) else panic("it's listed")
  expect (line.lumber, line.ripped_to, line.length) == ("2x4", 2.8125, 5.6875)
  expect (line.left, line.right) == (Settings { miter: 45.0 }, Settings { miter: 45.0 })
}

// This obtuse wedge of 2x4 is also a longer wedge of 2x2, on a side that's a hair out of square.
test "a wedge may be read along one of its cuts" {
  design = board(1.5, 3.5, 0.958, Slope { back: -1.3125 }, Slope { back: 0.7653, top: -0.0003 })
  line = line_for(design) else panic("it's listed")
  expect line.lumber == "2x2" and miss(design, line) <= 1.0 / 8.0
}

fn right_triangle(length: F64, width: F64) -> Shape {
  slab([(0.0, 0.0), (length, 0.0), (0.0, width)], 1.5)
}

test "a right triangle comes out right if it's listed, and is listed up to a 70° miter" {
  width = each(1.5, 3.5, 5.5, 11.25)
  for inches in 6..=192 {
    design = right_triangle(F64(inches), width)
    match line_for(design) {
      some(line) => expect miss(design, line) <= 1.0 / 8.0 and not cuts_cross(line)
      none => expect F64(inches) > width * 2.75
    }
  }
}

test "a triangle at any setting up to 60° is listed, and comes out right" {
  (_, thickness, width) = each(lumber_sizes)
  for tenths in 1..=600 {
    length = width * (F64(tenths) / 10.0).to_radians().tan()
    if length < thickness { continue }
    design = slab([(0.0, 0.0), (length, 0.0), (0.0, width)], thickness)
    line = line_for(design) else panic("it's one cut")
    expect miss(design, line) <= 1.0 / 8.0 and not cuts_cross(line)
  }
}

// This was listed as 48 5/16" with miters of 6.5° and 83.5°, which cross inside the board.
test "a 48\" by 5 1/2\" triangle is too steep to list" {
  expect printed_for(right_triangle(48.0, 5.5)).lines()[1]
    == "  solid 1: sawing to the nearest 1/16\" and 0.1° wouldn't give this shape"
}

test "a steep cut is listed if a setting gives it" {
  line = line_for(right_triangle(36.0, 5.5)) else panic("it's listed")
  expect (line.length, line.left, line.right) == (36.0, Settings {}, Settings { miter: 81.3 })
}

// Its nearest length is 5 1/2", where the two cuts would be one.
test "a slanted sheet isn't listed as two cuts with nothing between them" {
  sheet = board(1.5, 5.5, 0.02, Slope { back: 1.0 }, Slope { back: -1.0 })
  line = line_for(sheet) else panic("it saws true when it's rounded up")
  expect line.length == 5.5625 and miss(sheet, line) <= 1.0 / 8.0
  expect long_edges(line).all(((left, right)) => right.x - left.x > 0.06)
}

// Each cut passes near the design's corners, but they'd meet 0.6" short of its tip.
test "a 91\" wedge isn't listed with cuts that would take off its long point" {
  expect line_for(slab([(0.0, 0.0), (14.0, 0.0), (-77.0, 3.5)], 1.5)) is none
}

// Both ends lean the same way and meet in a tip, which is a long point.
test "a wedge that's listed is as long as the design once both cuts are made" (seed: u32) {
  var rng = random.new(u64(seed))
  for _ in 0..10 {
    (name, thickness, width) = lumber_sizes[rng.below(lumber_sizes.size)]
    (lean, taper) = (1.0 + rng.float() * 25.0, 1.0 + rng.float() * 4.0)
    (back, top) = [(1.0, 0.0), (0.0, 1.0), (1.0, spread(edit rng, 1.0))][rng.below(3)]
    left = Slope { back: back * lean, top: top * lean }
    right = Slope { back: -back * (lean + taper), top: -top * (lean + taper) }
    across = back * width + top.abs() * thickness
    line = line_for(board(thickness, width, taper * across / 2.0, left, right)) else continue

    // As other lumber, it's been read in another direction, and has another length.
    if line.lumber != name { continue }
    expect (sawn_length(line) - (lean + taper) * across).abs() <= 1.0 / 8.0
  }
}

// Its back is a sliver that counts as part of one end, so its planes don't quite meet at its tip.
test "a wedge's length is judged by the design's corners" {
  (lean, taper, top) = (5.266277121921067, 3.092488444932849, -0.003857499362800665)
  left = Slope { back: lean, top: top * lean }
  right = Slope { back: -(lean + taper), top: -top * (lean + taper) }
  design = board(1.5, 1.5, taper * (1.5 - top * 1.5) / 2.0, left, right)
  drawn_length = (lean + taper) * (1.5 - top * 1.5)

  // At its nearest length, 12 9/16", it would come out 0.129" short.
  line = line_for(design) else panic("it saws true when it's rounded up")
  expect line.length == 12.625 and miss(design, line) <= 1.0 / 8.0 and not cuts_cross(line)
  expect (sawn_length(line) - drawn_length).abs() <= 1.0 / 8.0
}
