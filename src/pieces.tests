import random
import vectors { vec3 }
import ./drafting { Shape, Slope, board, sawn, slab }
import ./model { Geometry, Point }
import ./spans
import ./testing/findings { finding_for, finding_in, stocks_of, summary, usual_stocks }
import ./testing/placing { Motion, exported, random_motion, rounded, to_thousandths }
import ./testing/shapes {
  Section, Setting, board_by_edge, in_triangles, random_size, solid_with_loops, with_seams,
}

test "the long direction is the length, if the list allows it" {
  expect summary(board(1.5, 5.5, 96.0)) == "2x6 96\""
  expect summary(board(5.5, 96.0, 1.5)) == "2x6 96\""
  expect summary(board(1.5, 5.5, 3.5)) == "2x4 5 1/2\""
  expect summary(board(1.5, 9.25, 6.0)) == "2x10 6\""
  expect summary(board(3.5, 3.5, 3.5)) == "4x4 3 1/2\""
}

test "a shape that isn't in the list says why" {
  expect summary(board(1.5, 10.0, 96.0)) == "no lumber in the list is 1 1/2\" x 10\""
  expect summary(board(3.5, 3.5, 0.25)) == "no lumber in the list is 1/4\" x 3 1/2\""
  expect summary(Shape { faces: [] }) == "damaged: it has no faces"
  bevel_ripped = slab([(0.0, 0.0), (5.5, 0.0), (5.0, 1.5), (0.0, 1.5)], 96.0)
  expect finding_for(bevel_ripped) == :unrecognized(:not_a_board)
}

test "a post that's drawn a little off square is the same piece either way" {
  mitered = board(3.5, 3.52, 48.0, right: sawn(10.0, 0.0))
  beveled = board(3.5, 3.52, 48.0, right: sawn(0.0, 10.0))
  expect finding_for(mitered) == finding_for(beveled)
}

test "lumber of just the drawn size wins over an earlier line that's 1/32\" off" {
  stocks = stocks_of("dry,3.5,3.5\nwet,3.5,3 17/32")
  expect finding_for(board(3.5, 3.53125, 96.0), stocks) == :piece(Piece(1, 96 * 64, Cuts {}))
}

// Makes one solid of a 96" 2x6 and another slab, whose caps become loops of its bottom and top.
fn board_and_slab(outline: [(F64, F64)]) -> Geometry {
  outside = slab([(0.0, 0.0), (96.0, 0.0), (96.0, 5.5), (0.0, 5.5)], 1.5).faces
  inside = slab(outline, 1.5).faces
  caps: List<List<List<Point>>> = [[outside[0], inside[0]], [outside[1], inside[1]]]
  solid_with_loops(caps + (outside[2..] + inside[2..]).map(side => List.filled(1, side)))
}

test "a board with a hole through it is sound, but it's no plain board" {
  expect finding_in(board_and_slab([(10.0, 2.0), (10.0, 3.0), (11.0, 3.0), (11.0, 2.0)]))
    == :unrecognized(:not_a_board)
}

// Each of these is one shell, and all of its faces lie on a board's six planes.
test "a paper-thin sleeve, or two boards that share their wide faces, is no plain board" {
  expect finding_in(board_and_slab([
    (0.002, 0.002),
    (0.002, 5.498),
    (95.998, 5.498),
    (95.998, 0.002),
  ])) == :unrecognized(:not_a_board)
  expect finding_in(board_and_slab([(0.0001, 0.0), (96.0001, 0.0), (96.0001, 5.5), (0.0001, 5.5)]))
    == :unrecognized(:not_a_board)
}

test "two boards that were joined into one solid aren't taken for one board" {
  stud = board(1.5, 3.5, 48.0)
  other = stud.moved(each(vec3(49.0, 0.0, 0.0), vec3(24.0, 0.0, 0.0), vec3(0.0, 2.0, 0.0)))
  expect finding_for(Shape { faces: stud.faces + other.faces }) == :unrecognized(:not_a_board)
}

// Each copy is within the tolerance of the board's own planes, so only the links tell them apart.
test "copies of a board that lie on top of each other aren't taken for one board" {
  stud = board(1.5, 5.5, 96.0)
  twin = stud.moved(each(vec3(0.0001, 0.0, 0.0), vec3(0.0, 0.003, 0.0), vec3(0.0, 0.0, -1e-9)))
  inside_out = stud.moved(vec3(0.0002, 0.0, 0.0)).faces.map(face => face.reversed())
  expect finding_for(Shape { faces: stud.faces + twin.faces }) == :unrecognized(:not_a_board)
  expect finding_for(Shape { faces: stud.faces + twin.faces + inside_out })
    == :unrecognized(:not_a_board)
}

test "a board with a loose film on it is no plain board" {
  film = board(0.001, 1.0, 1.0).moved(vec3(10.0, 0.0, 0.75))
  expect finding_for(Shape { faces: board(1.5, 5.5, 96.0).faces + film.faces })
    == :unrecognized(:not_a_board)
}

// ## Sawing what the list says

test "a sawn board gives back its length and settings" (left: Setting, right: Setting, extra: u8) {
  shape = board(1.5, 5.5, 20.0 + F64(extra) / 7.0, left.slope(), right.slope())
  xs = shape.faces.flat_map(face => face.map(corner => corner.x)).sorted_by(x => x)
  :piece(piece) = finding_for(shape) else panic("it's a 2x6")
  expect piece.stock == 1
  expect piece.cuts == Cuts { left: left.end(), right: right.end() }.standard()
  expect (F64(piece.length) / 64.0 - (xs[xs.size - 1] - xs[0])).abs() < 0.0333
}

test "coordinates that went through single precision still give the same piece" (degrees: u16) {
  shape = board(1.5, 5.5, 96.0, sawn(22.5, 0.0), sawn(45.0, 30.0))
  placed = shape.rotated(vec3(1.0, 2.0, 3.0), F64(degrees)).moved(vec3(100.0, 200.0, 50.0))
  expect finding_for(placed.map_corners(corner => corner.to_f32().to_f64())) == finding_for(shape)
}

fn even_shares(count: Size) -> List<F64> { List.filled_by(count - 1, i => F64(i + 1) / F64(count)) }

test "a deck board with a seam at each joist is listed at any angle" {
  shape = with_seams(board(1.5, 5.5, 192.0), [], even_shares(12))
  placed = shape.rotated(vec3(1.0, 2.0, 3.0), each(0.0, 30.0, 45.0, 77.0))
  expect summary(to_thousandths(placed)) == "2x6 192\""
}

type Slices = Int where 1 <= it <= 100

// So few digits can put a tenth of a degree on an end, so the angles aren't compared.
test "a board in many slices keeps its lumber and length when it's rotated and rounded" (
  slices: Slices,
  motion: Motion,
) {
  split = with_seams(board(1.5, 5.5, 192.0), [], even_shares(slices))
  placed = to_thousandths(motion.apply(split))
  for shape in [placed, in_triangles(placed)] { expect summary(shape) == "2x6 192\"" }
}

// ## Faces of any outline

test "a hanger or flashing is no plain board, however it's rotated and rounded" (motion: Motion) {
  hanger = [
    (0.0, 0.0),
    (1.5, 0.0),
    (1.5, 7.0),
    (1.45, 7.0),
    (1.45, 0.05),
    (0.05, 0.05),
    (0.05, 7.0),
    (0.0, 7.0),
  ]
  flashing = [(0.0, 0.0), (4.0, 0.0), (4.0, 0.02), (0.02, 0.02), (0.02, 2.0), (0.0, 2.0)]
  for shape in [slab(hanger, 2.0), slab(flashing, 120.0)] {
    placed = motion.within(3000.0).apply(shape)
    for coarse in [
      to_thousandths(placed),
      placed.map_corners(corner => rounded(corner, parts: 1e4)),
      placed.map_corners(corner => corner.to_f32().to_f64()),
    ] {
      expect finding_for(coarse) == :unrecognized(:not_a_board)
    }
  }
}

// Its outline wanders anywhere, and then comes back beside itself, as bent sheet metal does.
test "rotating and rounding a solid with flat faces never damages it" (seed: u32, motion: Motion) {
  var rng = random.new(u64(seed))
  (reach, gauge) = (F64(10).pow(3.0 * rng.float() - 1.0), F64(10).pow(-2.0 * rng.float()))
  path = List.filled_by(2 + rng.below(12), _ => (reach * rng.float(), reach * rng.float()))
  outline = path + path.reversed().map(((x, y)) => (x + gauge, y + gauge))
  shape = slab(outline, 0.02 + reach * rng.float())
  expect finding_in(exported(shape, motion)) is not :unrecognized(:damaged(_))
}

table Band | runs: List<(Size, Size)> {
  frame    | []
  two_ls   | [(0, 2), (2, 4)]
  u_and_i  | [(0, 3), (3, 4)]
}

// Splits a side into bands around an inlay, each of which reaches `share` of the way to its middle.
// Returns each face's loops, with their corners rounded to 0.001".
fn in_rounded_bands(side: [Point], bands: [Band], share: F64) -> List<List<List<Point>>> {
  middle = side[0].mix(side[2], 0.5)
  var faces = List<List<List<Point>>>(), outer = copy side
  for at, band in bands {
    inner = side.map(corner => corner.mix(middle, share * F64(at + 1)))
    if band is :frame { faces.push([outer, inner.reversed()]) }
    for (first, last) in band.runs {
      faces.push([(outer + outer)[first..=last] + (inner + inner)[first..=last].reversed()])
    }

    outer = inner
  }

  faces.push([outer])
  faces.map(loops => loops.map(ring => ring.map(corner => rounded(corner, parts: 1000.0))))
}

// So few digits can put a tenth of a degree on an end, so the angles aren't compared.
test "a rounded board keeps its lumber and length whatever the outlines of its faces" (
  section: Section,
  seed: u32,
  motion: Motion,
) {
  var rng = random.new(u64(seed)), faces = List<List<List<Point>>>()
  (thickness, width) = [(1.5, 3.5), (1.5, 5.5), (1.5, 9.25), (3.5, 3.5)][section]
  for side in motion.apply(board(thickness, width, 96.0)).faces {
    bands = List.filled_by([0, 1, 3, 8][rng.below(4)], _ => Band.all[rng.below(3)])
    faces.extend(in_rounded_bands(side, bands, [0.2, 0.6, 1.0][rng.below(3)] / F64(bands.size + 1)))
  }

  expect finding_in(solid_with_loops(faces)) is :piece(piece)
    and (piece.stock, piece.length, piece.ripped_to) == (section, 96 * 64, none)
}

test "a rounded board keeps its lumber and length if its largest faces are thin frames or Ls" {
  bands = List.filled(20, each(Band.all))
  for degrees in 0..90 by 3 {
    placed = board(1.5, 5.5, 96.0).rotated(vec3(1.0, 2.0, 3.0), F64(degrees))
    faces = placed.faces.flat_map(side => in_rounded_bands(side, bands, 1.0 / 21.0))
    expect finding_in(solid_with_loops(faces)) is :piece(piece)
      and (piece.stock, piece.length, piece.ripped_to) == (1, 96 * 64, none)
  }
}

// ## Rounded corners never make a rip

// Thin lumber gives a short piece more ways to be ripped.
const mixed_lumber = """
  4x4,3.5,3.5
  4x6,3.5,5.5
  2x12,1.5,11.25
  2x10,1.5,9.25
  2x4,1.5,3.5
  5/4x6,1,5.5
  1x12,0.75,11.25
  lattice,0.25,5.5
  """

fn findings_when_exported(shape: Shape, stocks: [Stock], edit rng: random.Rng) -> List<Finding> {
  List.filled_by(
    10,
    _ => finding_in(exported(shape, random_motion(edit rng).within(500.0)), stocks),
  )
}

fn random_angle(edit rng: random.Rng) -> F64 {
  [0.0, 15.0, 75.0][rng.below(3)] * (2.0 * rng.float() - 1.0)
}

// Its ends often meet or are parallel, and its shortest edge is anything from nothing to 10".
fn random_short_board(edit rng: random.Rng, thickness: F64, width: F64) -> Shape {
  bevels = F64(rng.below(2))
  left = sawn(random_angle(edit rng), bevels * random_angle(edit rng))
  edge = F64(10).pow(3.0 * rng.float() - 2.0)
  match rng.below(3) {
    0 => {
      base = 0.2 + rng.float() * width
      slab([(0.0, 0.0), (base, 0.0), (left.back * width, width)], thickness)
    }
    1 => board(thickness, width, edge, left, Slope { back: -left.back, top: -left.top })
    else => {
      right = sawn(random_angle(edit rng), bevels * random_angle(edit rng))
      board_by_edge(thickness, width, edge * F64(rng.below(2)) + 0.001, left, right)
    }
  }
}

test "a full-width piece is never ripped once it's rotated and rounded" (seed: u32) {
  var rng = random.new(u64(seed))
  stocks = stocks_of(mixed_lumber)
  for at, stock in stocks {
    (thickness, width) = (F64(stock.thickness) / 64.0, F64(stock.width) / 64.0)
    shape = random_short_board(edit rng, thickness, width)
    :piece(drawn) = finding_for(shape, stocks) else continue

    // A slice may happen to pass for thinner lumber, but it isn't drawn at that lumber's size.
    length = spans.span_of(shape.faces.flatten(), vec3(1.0, 0.0, 0.0)).size()
    if drawn.ripped_to is not none or (drawn.stock != at and length < thickness) { continue }
    for found in findings_when_exported(shape, stocks, edit rng) {
      expect not (found is :piece(piece) and piece.ripped_to is not none)
    }
  }
}

// Their sides are so small that rounding may put the first one's width out by an inch, and may
// leave the second with only its other reading, as a rip of lattice.
test "a slanted sheet, or a thin slant of a post, is never ripped once it's rotated and rounded" {
  var rng = random.new(1)
  (thickness, width, edge) = each((1.5, 9.25, 0.011), (3.5, 5.5, 0.45))
  shape = board(thickness, width, edge, sawn(56.0, 0.0), sawn(-56.0, 0.0))
  for _ in 0..30 {
    for found in findings_when_exported(shape, stocks_of(mixed_lumber), edit rng) {
      expect not (found is :piece(piece) and piece.ripped_to is not none)
    }
  }
}

test "a rip that's only nearly a full-width piece is still ripped" {
  var rng = random.new(1)
  shape = each(
    board(1.5, 4.0, 9.25, right: sawn(0.3, 0.0)),
    slab([(0.0, 0.0), (10.0, 0.0), (0.02, 9.1875), (0.0, 9.1875)], 1.5),
    board(1.5, 9.1875, 2.0, sawn(45.0, 10.0), sawn(-45.0, -10.0)),
  )

  for found in [finding_for(shape)] + findings_when_exported(shape, usual_stocks, edit rng) {
    expect found is :piece(piece) and piece.ripped_to is not none
  }
}

test "a triangle with a miter of up to 60° keeps its lumber once it's rotated and rounded" (
  seed: u32,
) {
  var rng = random.new(u64(seed))
  width = [3.5, 5.5, 9.25, 11.25][rng.below(4)]
  stocks = stocks_of("any,1.5,{width}")
  for longest in [2.5, width * 1.73] {
    shape = slab([(0.0, 0.0), (random_size(edit rng, 1.5, longest), 0.0), (0.0, width)], 1.5)
    for found in findings_when_exported(shape, stocks, edit rng) {
      expect found is :piece(piece) and piece.ripped_to is none
    }
  }
}

// ## A model of "the same board", which knows only corners

// Centers the corners, tries all 24 rotations that keep the axes on the axes, and takes the least.
fn fingerprint(shape: Shape) -> List<(Int, Int, Int)> {
  var corners = shape.faces[0] + shape.faces[1], center = Point.zero()
  for corner in corners { center += corner / 8.0 }
  var prints = List<List<(Int, Int, Int)>>()
  for x in directions() {
    for y in directions().filter(y => y.dot(x) == 0.0) {
      z = x.cross(y)
      offsets = corners.map(corner => corner - center)
      prints.push(offsets.map(p => (exact(p.dot(x)), exact(p.dot(y)), exact(p.dot(z)))).sorted())
    }
  }

  prints.sorted()[0]
}

fn directions() -> List<Point> {
  [vec3(1.0, 0.0, 0.0), vec3(0.0, 1.0, 0.0), vec3(0.0, 0.0, 1.0)].flat_map(axis => [axis, -axis])
}

fn exact(size: F64) -> Int { (size * 1024.0).to_int() else panic("it's a small board") }

// Each 625 boards include each one's mirror images. A short one can be read in several directions.
test "two boards are the same piece just if a rotation lays one on the other" {
  // The last two sections have to be ripped.
  (thickness, width) = each((1.5, 3.5), (3.5, 3.5), (1.5, 2.5), (1.5, 1.5))
  length = each(24.0, 3.75)
  leans = [-0.5, -0.25, 0.0, 0.25, 0.5]
  slopes = leans.flat_map(back => leans.map(top => Slope { back, top }))
  var piece_of = Map<List<(Int, Int, Int)>, Piece>()
  for left in slopes {
    for right in slopes {
      shape = board(thickness, width, length, left, right)
      :piece(piece) = finding_for(shape) else panic("it's in the list")
      expect piece_of.get_or_insert(fingerprint(shape), piece) == piece
    }
  }

  expect Set.of(piece_of.values()).size == piece_of.size
}
