// A board's end cuts, and what turning the board over does to them.
//
// The board lies on a wide face and runs from left to right, as it does on a miter saw.

// An angle from square, in tenths of a degree.
pub type Angle = Int where -900 <= it <= 900

// The saw's two settings for one end.
pub data End {
  miter: Angle = 0,  // This is positive if the long point is at the back.
  bevel: Angle = 0,  // This is positive if the long point is on top.
}

pub data Cuts { left: End = End {}, right: End = End {} }

// Every way to put a board back down on a wide face.
type Turn =
  | as_it_lies
  | rolled   // about its length
  | spun     // end for end, with the same face up
  | flipped  // end over end

fn Cuts.turned(self, turn: Turn) -> Cuts {
  match turn {
    :as_it_lies => self
    :rolled => Cuts { left: @left.mirrored().upside_down(), right: @right.mirrored().upside_down() }
    :spun => Cuts { left: @right.mirrored(), right: @left.mirrored() }
    :flipped => Cuts { left: @right.upside_down(), right: @left.upside_down() }
  }
}

fn End.mirrored(self) -> End { End { miter: -@miter, bevel: @bevel } }

fn End.upside_down(self) -> End { End { miter: @miter, bevel: -@bevel } }

// Orders cuts by how easy they are to saw and to read: the least bevel, then the squarer end on the
// left, and then long points at the back and on top. No two have the same rank.
pub fn Cuts.rank(self) -> (Int, Int, Int, Int, Int, Int) {
  (
    @left.bevel.abs() + @right.bevel.abs(),
    @left.miter.abs() + @left.bevel.abs(),
    -@left.miter,
    -@right.miter,
    -@left.bevel,
    -@right.bevel,
  )
}

// Returns the one description that a board has, whichever way it was lying.
pub fn Cuts.standard(self) -> Cuts {
  claim can_turn_into(self, result)

  easier(easier(self, @turned(:rolled)), easier(@turned(:spun), @turned(:flipped)))
}

fn easier(a: Cuts, b: Cuts) -> Cuts {
  if a.rank() <= b.rank() { a } else { b }
}

// ## What turning means, apart from the code above
// A turn reverses some of the axes left-right, front-back and bottom-top. Reversing none or two of
// them is a rotation. Reversing one or all three is a reflection, which no carpenter can do.

spec fn reverses_into(a: Cuts, b: Cuts, x: Int, y: Int, z: Int) -> Bool {
  (left, right) = if x == 1 { (a.left, a.right) } else { (a.right, a.left) }
  b.left.miter == y * left.miter
    and b.left.bevel == z * left.bevel
    and b.right.miter == y * right.miter
    and b.right.bevel == z * right.bevel
}

pub spec fn can_turn_into(a: Cuts, b: Cuts) -> Bool {
  reverses_into(a, b, 1, 1, 1)
    or reverses_into(a, b, 1, -1, -1)
    or reverses_into(a, b, -1, 1, -1)
    or reverses_into(a, b, -1, -1, 1)
}

pub proof fn described_alike_just_if_turned(a: Cuts, b: Cuts) {
  claim (a.standard() == b.standard()) == can_turn_into(a, b)
}

// The harm would be to saw two left-hand pieces for a left and a right. A board can stand in for
// its mirror image only if it has no miter, no bevel, matching ends or parallel ends.
pub proof fn hands_are_kept_apart(board: Cuts, image: Cuts) {
  require reverses_into(board, image, 1, -1, 1)

  claim (board.standard() == image.standard())
    == ((board.left.miter == 0 and board.right.miter == 0)
      or (board.left.bevel == 0 and board.right.bevel == 0)
      or board.left == board.right
      or (board.left.miter == -board.right.miter and board.left.bevel == -board.right.bevel))
}
