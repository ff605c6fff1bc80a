test "a single cut goes on the right, with its long point at the back or on top" {
  angle: Angle = each(300, -300)
  mitered = Cuts { right: End { miter: 300 } }
  expect Cuts { left: End { miter: angle } }.standard() == mitered
  expect Cuts { right: End { miter: angle } }.standard() == mitered
  expect Cuts { left: End { bevel: angle } }.standard() == Cuts { right: End { bevel: 300 } }
}

test "a trapezoid isn't a parallelogram" {
  trapezoid = Cuts { left: End { miter: 450 }, right: End { miter: 450 } }
  parallelogram = Cuts { left: End { miter: 450 }, right: End { miter: -450 } }
  expect trapezoid.standard() != parallelogram.standard()
}

test "a compound cut has a left hand and a right hand" {
  left_hand = Cuts { right: End { miter: 300, bevel: 200 } }
  right_hand = Cuts { right: End { miter: -300, bevel: 200 } }
  expect left_hand.standard() != right_hand.standard()
}
