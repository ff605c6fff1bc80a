// What plain boards, and solids that aren't, are found to be. features/ has the other subjects.
import vectors { vec3 }
import ./drafting { Shape, board, slab }
import ./model { Geometry, Point }
import ./slopes { Slope, sawn }
import ./testing/findings { finding_for, finding_in, stocks_of, summary }
import ./testing/shapes { Setting, solid_with_loops }

// ## Plain boards

test "the long direction is the length, if the list allows it" {
  expect summary(board(1.5, 5.5, 96.0)) == "2x6 96\""
  expect summary(board(5.5, 96.0, 1.5)) == "2x6 96\""
  expect summary(board(1.5, 5.5, 3.5)) == "2x4 5 1/2\""
  expect summary(board(1.5, 9.25, 6.0)) == "2x10 6\""
  expect summary(board(3.5, 3.5, 3.5)) == "4x4 3 1/2\""
}

test "a shape that isn't in the list says why" {
  expect summary(board(1.5, 10.0, 96.0)) == "no lumber in the list is 1 1/2\" x 10\""
  expect summary(board(3.5, 3.5, 0.25)) == "no lumber in the list is 1/4\" x 3 1/2\""
  expect summary(Shape { faces: [] }) == "damaged: it has no faces"
  bevel_ripped = slab([(0.0, 0.0), (5.5, 0.0), (5.0, 1.5), (0.0, 1.5)], 96.0)
  expect finding_for(bevel_ripped) == :unrecognized(:not_a_board)
}

test "a post that's drawn a little off square is the same piece either way" {
  mitered = board(3.5, 3.52, 48.0, right: sawn(10.0, 0.0))
  beveled = board(3.5, 3.52, 48.0, right: sawn(0.0, 10.0))
  expect finding_for(mitered) == finding_for(beveled)
}

test "lumber of just the drawn size wins over an earlier line that's 1/32\" off" {
  stocks = stocks_of("dry,3.5,3.5\nwet,3.5,3 17/32")
  expect finding_for(board(3.5, 3.53125, 96.0), stocks) == :piece(Piece(1, 96 * 64, Cuts {}))
}

test "a sawn board gives back its length and settings" (left: Setting, right: Setting, extra: u8) {
  shape = board(1.5, 5.5, 20.0 + F64(extra) / 7.0, left.slope(), right.slope())
  xs = shape.faces.flat_map(face => face.map(corner => corner.x)).sorted_by(x => x)
  :piece(piece) = finding_for(shape) else panic("it's a 2x6")
  expect piece.stock == 1
  expect piece.cuts == Cuts { left: left.end(), right: right.end() }.standard()
  expect (F64(piece.length) / 64.0 - (xs[xs.size - 1] - xs[0])).abs() < 0.0333
}

// ## Solids that only look like boards

// Makes one solid of a 96" 2x6 and another slab, whose caps become loops of its bottom and top.
fn board_and_slab(outline: [(F64, F64)]) -> Geometry {
  outside = slab([(0.0, 0.0), (96.0, 0.0), (96.0, 5.5), (0.0, 5.5)], 1.5).faces
  inside = slab(outline, 1.5).faces
  caps: List<List<List<Point>>> = [[outside[0], inside[0]], [outside[1], inside[1]]]
  solid_with_loops(caps + (outside[2..] + inside[2..]).map(side => List.filled(1, side)))
}

test "a board with a hole through it is sound, but it's no plain board" {
  expect finding_in(board_and_slab([(10.0, 2.0), (10.0, 3.0), (11.0, 3.0), (11.0, 2.0)]))
    == :unrecognized(:not_a_board)
}

// Each of these is one shell, and all of its faces lie on a board's six planes.
test "a paper-thin sleeve, or two boards that share their wide faces, is no plain board" {
  expect finding_in(board_and_slab([
    (0.002, 0.002),
    (0.002, 5.498),
    (95.998, 5.498),
    (95.998, 0.002),
  ])) == :unrecognized(:not_a_board)
  expect finding_in(board_and_slab([(0.0001, 0.0), (96.0001, 0.0), (96.0001, 5.5), (0.0001, 5.5)]))
    == :unrecognized(:not_a_board)
}

test "two boards that were joined into one solid aren't taken for one board" {
  stud = board(1.5, 3.5, 48.0)
  other = stud.moved(each(vec3(49.0, 0.0, 0.0), vec3(24.0, 0.0, 0.0), vec3(0.0, 2.0, 0.0)))
  expect finding_for(Shape { faces: stud.faces + other.faces }) == :unrecognized(:not_a_board)
}

// Each copy is within the tolerance of the board's own planes, so only the links tell them apart.
test "copies of a board that lie on top of each other aren't taken for one board" {
  stud = board(1.5, 5.5, 96.0)
  twin = stud.moved(each(vec3(0.0001, 0.0, 0.0), vec3(0.0, 0.003, 0.0), vec3(0.0, 0.0, -1e-9)))
  inside_out = stud.moved(vec3(0.0002, 0.0, 0.0)).faces.map(face => face.reversed())
  expect finding_for(Shape { faces: stud.faces + twin.faces }) == :unrecognized(:not_a_board)
  expect finding_for(Shape { faces: stud.faces + twin.faces + inside_out })
    == :unrecognized(:not_a_board)
}

test "a board with a loose film on it is no plain board" {
  film = board(0.001, 1.0, 1.0).moved(vec3(10.0, 0.0, 0.75))
  expect finding_for(Shape { faces: board(1.5, 5.5, 96.0).faces + film.faces })
    == :unrecognized(:not_a_board)
}

// ## A model of "the same board", which knows only corners

// Centers the corners, tries all 24 rotations that keep the axes on the axes, and takes the least.
fn fingerprint(shape: Shape) -> List<(Int, Int, Int)> {
  var corners = shape.faces[0] + shape.faces[1], center = Point.zero()
  for corner in corners { center += corner / 8.0 }
  var prints = List<List<(Int, Int, Int)>>()
  for x in directions() {
    for y in directions().filter(y => y.dot(x) == 0.0) {
      z = x.cross(y)
      offsets = corners.map(corner => corner - center)
      prints.push(offsets.map(p => (exact(p.dot(x)), exact(p.dot(y)), exact(p.dot(z)))).sorted())
    }
  }

  prints.sorted()[0]
}

fn directions() -> List<Point> {
  [vec3(1.0, 0.0, 0.0), vec3(0.0, 1.0, 0.0), vec3(0.0, 0.0, 1.0)].flat_map(axis => [axis, -axis])
}

fn exact(size: F64) -> Int { (size * 1024.0).to_int() else panic("it's a small board") }

// Each 625 boards include each one's mirror images. A short one can be read in several directions.
test "two boards are the same piece just if a rotation lays one on the other" {
  // The last two sections have to be ripped.
  (thickness, width) = each((1.5, 3.5), (3.5, 3.5), (1.5, 2.5), (1.5, 1.5))
  length = each(24.0, 3.75)
  leans = [-0.5, -0.25, 0.0, 0.25, 0.5]
  slopes = leans.flat_map(back => leans.map(top => Slope { back, top }))
  var piece_of = Map<List<(Int, Int, Int)>, Piece>()
  for left in slopes {
    for right in slopes {
      shape = board(thickness, width, length, left, right)
      :piece(piece) = finding_for(shape) else panic("it's in the list")
      expect piece_of.get_or_insert(fingerprint(shape), piece) == piece
    }
  }

  expect Set.of(piece_of.values()).size == piece_of.size
}
