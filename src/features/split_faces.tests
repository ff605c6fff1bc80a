// A design may split a board's sides into many faces, and it's still the same piece.
import random
import ../cuts { Cuts, End }
import ../drafting { board }
import ../slopes { sawn }
import ../testing/findings { finding_for, summary }
import ../testing/shapes { Section, Setting, in_triangles, with_seams }

test "a stud with seams beside its edges is still listed" {
  expect summary(with_seams(board(1.5, 3.5, 36.0), [1.002, 1.998], [])) == "2x4 36\""
}

test "splitting a wedge into triangles doesn't change its angles" {
  shape = in_triangles(board(1.5, 5.5, 3.546, sawn(15.0, 0.0), sawn(0.0, -75.0)))
  :piece(piece) = finding_for(shape) else panic("it's a 2x6")
  expect piece.cuts == Cuts { left: End { miter: 150 }, right: End { bevel: -750 } }
}

// Shares of a side, from 0 to 1. Those near its edges leave strips that may be a hair wide.
fn random_shares(edit rng: random.Rng) -> List<F64> {
  gaps = List.filled_by(2, _ => F64(10).pow(-2.0 - 3.0 * rng.float()))
  [gaps[0], 0.1 + 0.8 * rng.float(), 1.0 - gaps[1]].filter(_ => rng.below(3) > 0)
}

test "however a board's sides are split, it's the same piece" (
  section: Section,
  extra: u8,
  left: Setting,
  right: Setting,
  seed: u32,
) {
  var rng = random.new(u64(seed))
  (thickness, width) = [(1.5, 3.5), (1.5, 5.5), (1.5, 9.25), (3.5, 3.5)][section]
  whole = board(thickness, width, 22.0 + F64(extra), left.slope(), right.slope())
  var around = List<F64>()
  for side in 0..4 {
    around.extend(random_shares(edit rng).map(share => F64(side) + share))
  }

  var split = with_seams(whole, around, random_shares(edit rng))
  rng.shuffle(edit split.faces)

  expect finding_for(whole) is :piece(_)
  expect finding_for(split) == finding_for(whole)
  expect finding_for(in_triangles(split)) == finding_for(whole)
}
