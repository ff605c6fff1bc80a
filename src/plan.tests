import random
import ./cuts { Cuts, End }
import ./pieces { Piece }
import ./testing/by_hand { Job }

// The plan doesn't look at which solids they are.
fn group(
  count: Size,
  stock: Size,
  inches: Size,
  miter: cuts.Angle = 0,
  ripped_to: Size? = none,
) -> Group {
  piece = Piece(stock, inches * 64, Cuts { right: End { miter } }, ripped_to)
  Group { piece, solids: List.filled(count, 0) }
}

// Takes each lumber's lengths, since the plan doesn't look at its name or its sizes.
pub fn selling(sold: [List<Feet>], saw: Saw = Saw {}) -> Supplies {
  stock = lumber.Stock { name: "any", thickness: 96, width: 352 }
  Supplies { listings: sold.map(lengths => Listing { stock, lengths }), saw }
}

test "a piece comes from its own lumber, and is left out if that's too short" {
  groups = [group(2, 0, 97), group(3, 0, 96), group(1, 1, 10), group(2, 3, 97, 450)]
  supplies = selling([[8], [], [20], [8, 10, 12]])
  expect make(groups, supplies) == Plan {
    rows: [
      Row { stock: 0, boards: 3, feet: 8, offcut: 0, group_ids: [1] },
      Row { stock: 3, boards: 2, feet: 10, offcut: 22 * 64 + 52, group_ids: [3] },
    ],
    left_out: [0, 2],
  }
}

// All five would fit on one 16' board, if it could be ripped after it was crosscut.
test "only pieces of one width share a board, and a lumber's boards still go longest first" {
  groups = [
    group(1, 0, 20),
    group(2, 0, 50, ripped_to: 208),
    group(1, 0, 10, ripped_to: 208),
    group(1, 0, 30, ripped_to: 64),
  ]
  expect make(groups, selling([[8, 10, 16]], Saw { kerf: 0 })).rows == [
    Row { stock: 0, boards: 1, feet: 10, offcut: 10 * 64, group_ids: [1, 1, 2] },
    Row { stock: 0, boards: 1, feet: 8, offcut: 76 * 64, group_ids: [0] },
    Row { stock: 0, boards: 1, feet: 8, offcut: 66 * 64, group_ids: [3] },
  ]
}

test "rows go longest first, and then by who has more of the first group where they differ" {
  ordered = [
    Board { feet: 12, group_ids: [2] },
    Board { feet: 8, group_ids: [0, 0] },
    Board { feet: 8, group_ids: [0, 1, 1] },
    Board { feet: 8, group_ids: [0, 1, 2] },
    Board { feet: 8, group_ids: [0, 1] },
    Board { feet: 8, group_ids: [0] },
    Board { feet: 8, group_ids: [1, 1, 1] },
  ]

  rows = rows_for(0, ordered.reversed() + [ordered[2]], List.filled(3, group(9, 0, 10)), Saw {})
  expect rows.map(row => Board { feet: row.feet, group_ids: row.group_ids }) == ordered
  expect rows.map(row => row.boards) == [1, 1, 2, 1, 1, 1, 1]
}

test "the plan's check refuses a plan that wouldn't give each piece once" {
  groups = [group(2, 0, 48), group(1, 1, 48), group(1, 1, 200)]
  supplies = selling([[8, 10], [8, 10]])
  pair = Row { stock: 0, boards: 1, feet: 10, offcut: 0, group_ids: [0, 0] }
  single = Row { stock: 1, boards: 1, feet: 8, offcut: 0, group_ids: [1] }
  expect gives_every_piece([pair, single], groups, supplies)
  expect gives_every_piece([Row { ..pair, boards: 2, group_ids: [0] }, single], groups, supplies)

  wrong = each(
    Row { ..pair, group_ids: [0] },
    Row { ..pair, group_ids: [0, 0, 3] },
    Row { ..pair, boards: 2 },
    Row { ..pair, feet: 8 },
    Row { ..pair, feet: 9 },
    Row { ..pair, stock: 1 },
  )

  expect not gives_every_piece([wrong, single], groups, supplies)
  expect not gives_every_piece([pair], groups, supplies)
}

test "the plan's check refuses a board that would have two widths" {
  groups = [group(1, 0, 10, ripped_to: each(none, some(212))), group(1, 0, 10, ripped_to: 208)]
  supplies = selling([[8]])
  shared = Row { stock: 0, boards: 1, feet: 8, offcut: 0, group_ids: [0, 1] }
  expect not gives_every_piece([shared], groups, supplies)
  expect gives_every_piece(
    [Row { ..shared, group_ids: [0] }, Row { ..shared, group_ids: [1] }],
    groups,
    supplies,
  )
}

// By hand, three of these would go on each 16' board, and a foot of it would be wasted.
test "pieces that are left out don't count toward the limits on buying the least" {
  supplies = selling([[10, 16]], Saw { kerf: 0 })
  too_long = List.filled_by(5, i => group(9, 0, 300 - i))
  planned = make(too_long + [group(40, 0, 60)], supplies)
  expect planned.rows == [Row { stock: 0, boards: 20, feet: 10, offcut: 0, group_ids: [5, 5] }]
}

// With a 1/8" blade, these miters eat 8, 12 and 16 64ths.
const miters: List<(cuts.Angle, Size)> = [(0, 8), (450, 12), (-600, 16)]

const rips: List<Size?> = [none, some(212), some(208)]

test "each width of a lumber gets the least possible, or no more than the owner would buy" (
  seed: u32,
) {
  var rng = random.new(u64(seed))
  saw = Saw { trim: [0, 32, 768][rng.below(3)] }
  sold = List.filled_by(3, _ => [Feet(6), 8, 12, 16].filter(_ => rng.below(3) > 0))
  var groups = List<Group>(), jobs = Map<(Size, Size?), Job>()
  for stock, lengths in sold {
    for ripped_to in rips {
      var job = Job { parts: [], lengths, saw }
      for _ in 0..rng.below(7) {
        (count, inches, (miter, gap)) =
          (1 + rng.below(4), 6 + 6 * rng.below(33), miters[rng.below(3)])
        groups.push(group(count, stock, inches, miter, ripped_to))
        if lengths.any(feet => inches * 64 + 2 * saw.trim <= feet * 768) {
          job.parts.push(Part { group_id: job.parts.size, count, length: inches * 64, gap })
        }
      }

      jobs[(stock, ripped_to)] = job
    }
  }

  planned = make(groups, selling(sold, saw))
  expect planned.left_out.size == groups.size - jobs.values().sum(job => job.parts.size)
  for (stock, ripped_to), job in jobs {
    rows = planned.rows.filter(
      row => row.stock == stock and row.group_ids.any(id => groups[id].piece.ripped_to == ripped_to)
    )
    bought = rows.flat_map(row => List.filled(row.boards, Int(row.feet)))
    if job.pieces().size <= 12 or job.parts.size <= 4 {
      expect bought == job.least_possible()
    } else {
      expect bought.sum() <= job.as_the_owner_would().sum(board => board.feet)
    }
  }
}
