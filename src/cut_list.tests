import ./cuts { Cuts, End }

fn piece(stock: Size, length: Size, miter: cuts.Angle = 0) -> Piece {
  Piece(stock, length, Cuts { right: End { miter } })
}

test "groups are ordered by lumber, then longest first, and then by their cuts" {
  list = build([
    :piece(piece(1, 900)),
    :piece(piece(0, 100)),
    :unrecognized(:not_a_board),
    :piece(piece(0, 500)),
    :piece(piece(0, 100, 450)),
    :piece(piece(0, 100)),
  ])

  expect list.groups == [
    Group { piece: piece(0, 500), solids: [3] },
    Group { piece: piece(0, 100, 450), solids: [4] },
    Group { piece: piece(0, 100), solids: [1, 5] },
    Group { piece: piece(1, 900), solids: [0] },
  ]

  expect list.unrecognized == [Unrecognized { solid: 2, reason: :not_a_board }]
}

test "within a lumber, full width comes first, and then the rips from widest to narrowest" {
  ordered = [
    piece(0, 100),
    Piece(0, 500, Cuts {}, ripped_to: 212),
    Piece(0, 100, Cuts {}, ripped_to: 212),
    Piece(0, 900, Cuts {}, ripped_to: 208),
    Piece(0, 100, Cuts {}, ripped_to: 208),
    piece(1, 900),
  ]

  list = build(ordered.reversed().map(each => Finding.piece(each)))
  expect list.groups.map(group => group.piece) == ordered
}

test "the order of the solids doesn't change the order of the groups" (findings: List<Finding>) {
  expect build(findings).groups.map(group => group.piece)
    == build(findings.reversed()).groups.map(group => group.piece)
}
