fn gap_at(kerf: Allowance, miter: cuts.Angle, bevel: cuts.Angle) -> Gap {
  Saw { kerf }.gap_for(Cuts { right: End { miter, bevel } })
}

test gap_at {
  8, 0, 0       => 8
  8, 1, 0       => 9
  8, 450, 0     => 12
  8, 0, -450    => 12
  8, 600, 0     => 16
  8, 601, 0     => 17
  8, 100, 383   => 11
  0, 900, 900   => 0
  8, 900, 900   => 76_800

  // Of all kerfs and saw settings, these two come nearest to a 64th, from above and from below.
  565, 886, 257 => 25_665
  479, 753, 442 => 2_633
}

test "a cut that eats a whole number of 64ths isn't rounded up" {
  // These are all the settings whose cosines multiply to a fraction, here given in quarters.
  (a, b, quarters) = each(
    (0, 0, 4),
    (300, 300, 3),
    (450, 450, 2),
    (600, 0, 2),
    (600, 600, 1),
    (720, 360, 1),
    (750, 150, 1),
  )

  for kerf in 0..=768 {
    expect gap_at(kerf, a, -b) == (4 * kerf).ceil_div(quarters)
    expect gap_at(kerf, -b, a) == (4 * kerf).ceil_div(quarters)
  }
}

test "the end that eats more sets the gap" {
  (slight, steep) = (End { miter: 450 }, End { bevel: 600 })
  cuts = each(Cuts { left: slight, right: steep }, Cuts { left: steep, right: slight })
  expect Saw {}.gap_for(cuts) == 16
}

fn load_of(length: Size, gap: Gap) -> Load { Load { pieces: 1, length, gap } }

test "144\" fits 12', unless the board is trimmed" {
  lengths: List<Feet> = [8, 12, 16]
  expect Saw {}.shortest_for(load_of(144 * 64, 8), lengths) == 12
  expect Saw { trim: 1 }.shortest_for(load_of(144 * 64, 8), lengths) == 16
  expect Saw {}.shortest_for(load_of(192 * 64 + 4, 8), lengths) is none
  expect Saw {}.shortest_for(load_of(64, 8), []) is none
}

test "the widest gap comes between all neighbors, and a trim off each end" {
  // This is 93 1/2" of pieces, and two gaps of 1/4".
  load = load_of(30 * 64, 8).plus(load_of(31 * 64, 16)).plus(load_of(32 * 64 + 32, 8))
  expect Saw { trim: 64 }.fits(load, 8)
  expect not Saw { trim: 65 }.fits(load, 8)
}

test "the offcut loses one more gap, goes down to 1/16\" and is never negative" {
  expect Saw {}.offcut(load_of(90 * 64, 8), 8) == 5 * 64 + 56
  expect Saw {}.offcut(load_of(90 * 64, 9), 8) == 5 * 64 + 52
  expect Saw { trim: 32 }.offcut(load_of(90 * 64, 8), 8) == 4 * 64 + 56
  expect Saw {}.offcut(load_of(96 * 64 - each(0, 4, 8), 8), 8) == 0
}
