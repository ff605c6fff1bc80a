import ./cuts { Cuts, End }
import ./pieces { Piece }

// The plan doesn't look at which solids they are.
fn group(count: Size, stock: Size, inches: Size, miter: cuts.Angle = 0) -> Group {
  piece = Piece(stock, inches * 64, Cuts { right: End { miter } })
  Group { piece, solids: List.filled(count, 0) }
}

test "a piece comes from its own lumber, and is left out if that's too short" {
  groups = [group(2, 0, 97), group(3, 0, 96), group(1, 1, 10), group(2, 3, 97, 450)]
  supplies = Supplies { lengths: [[8], [], [20], [8, 10, 12]], saw: Saw {} }
  expect make(groups, supplies) == Plan {
    rows: [
      Row { stock: 0, boards: 3, feet: 8, offcut: 0, labels: [1] },
      Row { stock: 3, boards: 2, feet: 10, offcut: 22 * 64 + 52, labels: [3] },
    ],
    left_out: [0, 2],
  }
}

test "rows go longest first, and then by who has more of the first label where they differ" {
  ordered = [
    Board { feet: 12, labels: [2] },
    Board { feet: 8, labels: [0, 0] },
    Board { feet: 8, labels: [0, 1, 1] },
    Board { feet: 8, labels: [0, 1, 2] },
    Board { feet: 8, labels: [0, 1] },
    Board { feet: 8, labels: [0] },
    Board { feet: 8, labels: [1, 1, 1] },
  ]

  rows = rows_for(0, ordered.reversed() + [ordered[2]], List.filled(3, group(9, 0, 10)), Saw {})
  expect rows.map(row => Board { feet: row.feet, labels: row.labels }) == ordered
  expect rows.map(row => row.boards) == [1, 1, 2, 1, 1, 1, 1]
}

test "the check refuses a plan that wouldn't give each piece once" {
  groups = [group(2, 0, 48), group(1, 1, 48), group(1, 1, 200)]
  supplies = Supplies { lengths: [[8, 10], [8, 10]], saw: Saw {} }
  pair = Row { stock: 0, boards: 1, feet: 10, offcut: 0, labels: [0, 0] }
  single = Row { stock: 1, boards: 1, feet: 8, offcut: 0, labels: [1] }
  expect gives_every_piece([pair, single], groups, supplies)
  expect gives_every_piece([Row { ..pair, boards: 2, labels: [0] }, single], groups, supplies)

  wrong = each(
    Row { ..pair, labels: [0] },
    Row { ..pair, labels: [0, 0, 3] },
    Row { ..pair, boards: 2 },
    Row { ..pair, feet: 8 },
    Row { ..pair, feet: 9 },
    Row { ..pair, stock: 1 },
  )

  expect not gives_every_piece([wrong, single], groups, supplies)
  expect not gives_every_piece([pair], groups, supplies)
}
