// Solids whose corners were rounded, mostly to 0.001", after they were rotated.
import random
import vectors { vec3 }
import server/scenarios { CommandResult, run_command, write_file }
import ../drafting { Shape, board, slab }
import ../lumber { Stock }
import ../main { with_tool }
import ../model { Point }
import ../pieces { Finding }
import ../slopes { Slope, sawn }
import ../spans
import ../testing/commands { model_of, sample_lumber_for_sale }
import ../testing/findings { finding_for, finding_in, stocks_of, summary, usual_stocks }
import ../testing/placing { Motion, exported, random_motion, rounded, to_thousandths }
import ../testing/printout
import ../testing/shapes {
  Section, board_by_edge, in_triangles, random_size, solid_with_loops, with_seams,
}

fn turned_and_rounded(shape: Shape, about_z: F64, about_x: F64) -> Shape {
  to_thousandths(shape.rotated(vec3(0.0, 0.0, 1.0), about_z).rotated(vec3(1.0, 0.0, 0.0), about_x))
}

// ## A board keeps its lumber and length

test "coordinates that went through single precision still give the same piece" (degrees: u16) {
  shape = board(1.5, 5.5, 96.0, sawn(22.5, 0.0), sawn(45.0, 30.0))
  placed = shape.rotated(vec3(1.0, 2.0, 3.0), F64(degrees)).moved(vec3(100.0, 200.0, 50.0))
  expect finding_for(placed.map_corners(corner => corner.to_f32().to_f64())) == finding_for(shape)
}

fn even_shares(count: Size) -> List<F64> { List.filled_by(count - 1, i => F64(i + 1) / F64(count)) }

test "a deck board with a seam at each joist is listed at any angle" {
  shape = with_seams(board(1.5, 5.5, 192.0), [], even_shares(12))
  placed = shape.rotated(vec3(1.0, 2.0, 3.0), each(0.0, 30.0, 45.0, 77.0))
  expect summary(to_thousandths(placed)) == "2x6 192\""
}

type Slices = Int where 1 <= it <= 100

// So few digits can put a tenth of a degree on an end, so the angles aren't compared.
test "a board in many slices keeps its lumber and length when it's rotated and rounded" (
  slices: Slices,
  motion: Motion,
) {
  split = with_seams(board(1.5, 5.5, 192.0), [], even_shares(slices))
  placed = to_thousandths(motion.apply(split))
  for shape in [placed, in_triangles(placed)] { expect summary(shape) == "2x6 192\"" }
}

table Band | runs: List<(Size, Size)> {
  frame    | []
  two_ls   | [(0, 2), (2, 4)]
  u_and_i  | [(0, 3), (3, 4)]
}

// Splits a side into bands around an inlay, each of which reaches `share` of the way to its middle.
// Returns each face's loops, with their corners rounded to 0.001".
fn in_rounded_bands(side: [Point], bands: [Band], share: F64) -> List<List<List<Point>>> {
  middle = side[0].mix(side[2], 0.5)
  var faces = List<List<List<Point>>>(), outer = copy side
  for at, band in bands {
    inner = side.map(corner => corner.mix(middle, share * F64(at + 1)))
    if band is :frame { faces.push([outer, inner.reversed()]) }
    for (first, last) in band.runs {
      faces.push([(outer + outer)[first..=last] + (inner + inner)[first..=last].reversed()])
    }

    outer = inner
  }

  faces.push([outer])
  faces.map(loops => loops.map(ring => ring.map(corner => rounded(corner, parts: 1000.0))))
}

// So few digits can put a tenth of a degree on an end, so the angles aren't compared.
test "a rounded board keeps its lumber and length whatever the outlines of its faces" (
  section: Section,
  seed: u32,
  motion: Motion,
) {
  var rng = random.new(u64(seed)), faces = List<List<List<Point>>>()
  (thickness, width) = [(1.5, 3.5), (1.5, 5.5), (1.5, 9.25), (3.5, 3.5)][section]
  for side in motion.apply(board(thickness, width, 96.0)).faces {
    bands = List.filled_by([0, 1, 3, 8][rng.below(4)], _ => Band.all[rng.below(3)])
    faces.extend(in_rounded_bands(side, bands, [0.2, 0.6, 1.0][rng.below(3)] / F64(bands.size + 1)))
  }

  expect finding_in(solid_with_loops(faces)) is :piece(piece)
    and (piece.stock, piece.length, piece.ripped_to) == (section, 96 * 64, none)
}

test "a rounded board keeps its lumber and length if its largest faces are thin frames or Ls" {
  bands = List.filled(20, each(Band.all))
  for degrees in 0..90 by 3 {
    placed = board(1.5, 5.5, 96.0).rotated(vec3(1.0, 2.0, 3.0), F64(degrees))
    faces = placed.faces.flat_map(side => in_rounded_bands(side, bands, 1.0 / 21.0))
    expect finding_in(solid_with_loops(faces)) is :piece(piece)
      and (piece.stock, piece.length, piece.ripped_to) == (1, 96 * 64, none)
  }
}

// ## A sound solid is never damaged

test "a hanger or flashing is no plain board, however it's rotated and rounded" (motion: Motion) {
  hanger = [
    (0.0, 0.0),
    (1.5, 0.0),
    (1.5, 7.0),
    (1.45, 7.0),
    (1.45, 0.05),
    (0.05, 0.05),
    (0.05, 7.0),
    (0.0, 7.0),
  ]
  flashing = [(0.0, 0.0), (4.0, 0.0), (4.0, 0.02), (0.02, 0.02), (0.02, 2.0), (0.0, 2.0)]
  for shape in [slab(hanger, 2.0), slab(flashing, 120.0)] {
    placed = motion.within(3000.0).apply(shape)
    for coarse in [
      to_thousandths(placed),
      placed.map_corners(corner => rounded(corner, parts: 1e4)),
      placed.map_corners(corner => corner.to_f32().to_f64()),
    ] {
      expect finding_for(coarse) == :unrecognized(:not_a_board)
    }
  }
}

// Its outline wanders anywhere, and then comes back beside itself, as bent sheet metal does.
test "rotating and rounding a solid with flat faces never damages it" (seed: u32, motion: Motion) {
  var rng = random.new(u64(seed))
  (reach, gauge) = (F64(10).pow(3.0 * rng.float() - 1.0), F64(10).pow(-2.0 * rng.float()))
  path = List.filled_by(2 + rng.below(12), _ => (reach * rng.float(), reach * rng.float()))
  outline = path + path.reversed().map(((x, y)) => (x + gauge, y + gauge))
  shape = slab(outline, 0.02 + reach * rng.float())
  expect finding_in(exported(shape, motion)) is not :unrecognized(:damaged(_))
}

// A 96" 2x12, whose top is a rectangle and an L. The L's inner corner is raised by `lift`.
fn seamed_board(lift: F64) -> Shape {
  box = slab([(0.0, 0.0), (96.0, 0.0), (96.0, 11.25), (0.0, 11.25)], 1.5)
  seam = [vec3(96.0, 1.5, 1.5), vec3(1.5, 1.5, 1.5 + lift), vec3(1.5, 11.25, 1.5)]
  corners = box.faces[0].reversed() + box.faces[1] + seam
  faces: List<List<Size>> = [
    [3, 2, 1, 0],
    [4, 5, 8, 9, 10, 7],
    [9, 8, 6, 10],
    [0, 1, 5, 4],
    [1, 2, 6, 8, 5],
    [2, 3, 7, 10, 6],
    [3, 0, 4, 7],
  ]

  Shape { faces: faces.map(face => face.map(at => corners[at])) }
}

test "a rotated board or steel angle with an L-shaped face isn't damaged" with scenarios {
  section = [(0.0, 0.0), (3.0, 0.0), (3.0, 0.25), (0.25, 0.25), (0.25, 3.0), (0.0, 3.0)]
  (seamed, angle) = (seamed_board(0.0), slab(section, 6.0).map_corners(p => vec3(p.z, p.x, p.y)))
  stdout = """
    Label  Qty  Lumber  Length  Left end  Right end  Solids
    A        2  2x12    96"     square    square     1-2

    Unrecognized shapes
      solid 3: not a plain board with one straight cut at each end
      solid 4: not a plain board with one straight cut at each end

    4 solids: 2 pieces in 1 group, 2 unrecognized

    """
  with_tool(() => {
    write_file("lumber", sample_lumber_for_sale)
    write_file("deck", model_of([
      seamed,
      turned_and_rounded(seamed, 30.0, 20.0),
      angle,
      turned_and_rounded(angle, 45.0, 0.0),
    ]))
    expect run_command("cut deck lumber") == CommandResult { stdout }
  })
}

test "a board is damaged if a corner of its L-shaped face is raised 1/16\"" with scenarios {
  with_tool(() => {
    write_file("deck", model_of([
      seamed_board(0.0625),
      turned_and_rounded(seamed_board(0.0625), 30.0, 20.0),
    ]))
    ran = run_command("cut deck lumber")
    expect ran.exit_code == 1
    expect printout.unrecognized_of(ran.stdout)
      == [(1, "damaged: face 2 isn't flat"), (2, "damaged: face 9 isn't flat")]
  })
}

// ## A full-width piece is never ripped

// Thin lumber gives a short piece more ways to be ripped.
const mixed_lumber = """
  4x4,3.5,3.5
  4x6,3.5,5.5
  2x12,1.5,11.25
  2x10,1.5,9.25
  2x4,1.5,3.5
  5/4x6,1,5.5
  1x12,0.75,11.25
  lattice,0.25,5.5
  """

fn findings_when_exported(shape: Shape, stocks: [Stock], edit rng: random.Rng) -> List<Finding> {
  List.filled_by(
    10,
    _ => finding_in(exported(shape, random_motion(edit rng).within(500.0)), stocks),
  )
}

fn random_angle(edit rng: random.Rng) -> F64 {
  [0.0, 15.0, 75.0][rng.below(3)] * (2.0 * rng.float() - 1.0)
}

// Its ends often meet or are parallel, and its shortest edge is anything from nothing to 10".
fn random_short_board(edit rng: random.Rng, thickness: F64, width: F64) -> Shape {
  bevels = F64(rng.below(2))
  left = sawn(random_angle(edit rng), bevels * random_angle(edit rng))
  edge = F64(10).pow(3.0 * rng.float() - 2.0)
  match rng.below(3) {
    0 => {
      base = 0.2 + rng.float() * width
      slab([(0.0, 0.0), (base, 0.0), (left.back * width, width)], thickness)
    }
    1 => board(thickness, width, edge, left, Slope { back: -left.back, top: -left.top })
    else => {
      right = sawn(random_angle(edit rng), bevels * random_angle(edit rng))
      board_by_edge(thickness, width, edge * F64(rng.below(2)) + 0.001, left, right)
    }
  }
}

test "a full-width piece is never ripped once it's rotated and rounded" (seed: u32) {
  var rng = random.new(u64(seed))
  stocks = stocks_of(mixed_lumber)
  for at, stock in stocks {
    (thickness, width) = (F64(stock.thickness) / 64.0, F64(stock.width) / 64.0)
    shape = random_short_board(edit rng, thickness, width)
    :piece(drawn) = finding_for(shape, stocks) else continue

    // A slice may happen to pass for thinner lumber, but it isn't drawn at that lumber's size.
    length = spans.span_of(shape.faces.flatten(), vec3(1.0, 0.0, 0.0)).size()
    if drawn.ripped_to is not none or (drawn.stock != at and length < thickness) { continue }
    for found in findings_when_exported(shape, stocks, edit rng) {
      expect not (found is :piece(piece) and piece.ripped_to is not none)
    }
  }
}

// Their sides are so small that rounding may put the first one's width out by an inch, and may
// leave the second with only its other reading, as a rip of lattice.
test "a slanted sheet, or a thin slant of a post, is never ripped once it's rotated and rounded" {
  var rng = random.new(1)
  (thickness, width, edge) = each((1.5, 9.25, 0.011), (3.5, 5.5, 0.45))
  shape = board(thickness, width, edge, sawn(56.0, 0.0), sawn(-56.0, 0.0))
  for _ in 0..30 {
    for found in findings_when_exported(shape, stocks_of(mixed_lumber), edit rng) {
      expect not (found is :piece(piece) and piece.ripped_to is not none)
    }
  }
}

test "a rip that's only nearly a full-width piece is still ripped" {
  var rng = random.new(1)
  shape = each(
    board(1.5, 4.0, 9.25, right: sawn(0.3, 0.0)),
    slab([(0.0, 0.0), (10.0, 0.0), (0.02, 9.1875), (0.0, 9.1875)], 1.5),
    board(1.5, 9.1875, 2.0, sawn(45.0, 10.0), sawn(-45.0, -10.0)),
  )

  for found in [finding_for(shape)] + findings_when_exported(shape, usual_stocks, edit rng) {
    expect found is :piece(piece) and piece.ripped_to is not none
  }
}

test "a triangle with a miter of up to 60° keeps its lumber once it's rotated and rounded" (
  seed: u32,
) {
  var rng = random.new(u64(seed))
  width = [3.5, 5.5, 9.25, 11.25][rng.below(4)]
  stocks = stocks_of("any,1.5,{width}")
  for longest in [2.5, width * 1.73] {
    shape = slab([(0.0, 0.0), (random_size(edit rng, 1.5, longest), 0.0), (0.0, width)], 1.5)
    for found in findings_when_exported(shape, stocks, edit rng) {
      expect found is :piece(piece) and piece.ripped_to is none
    }
  }
}

test "a rotated triangle of 2x12 shares its twin's line, and isn't a rip of 2x4" with scenarios {
  triangle = slab([(0.0, 0.0), (2.0, 0.0), (0.0, 11.25)], 1.5)
  with_tool(() => {
    write_file("lumber", sample_lumber_for_sale)
    write_file("deck", model_of([triangle, turned_and_rounded(triangle, 50.0, 35.0)]))
    ran = run_command("cut deck lumber --plan")
    expect ran.exit_code == 0
    expect ran.stdout.lines()[1] == "A        2  2x12    2\"      square    miter 10.1° back  1-2"
    expect ran.stdout.contains("\n\nLumber  Buy  Length\n2x12      1  12'\n\n")
  })
}
