// Triangles and wedges, whose two cuts meet. They may be listed 1/16" longer.
import random
import server/scenarios { CommandResult, run_command, write_file }
import ../drafting { Shape, board, slab }
import ../main { with_tool }
import ../model
import ../slopes { sawn }
import ../testing/commands { model_of, sample_lumber, saved_deck }
import ../testing/findings { finding_for, finding_in, stocks_of, summary }
import ../testing/placing { Motion, linked_and_moved }
import ../testing/shapes { Section, Setting, board_by_edge, random_size, taper }

test "a triangle with a square end and a miter of up to 60° is listed, however it lies" (
  seed: u32,
  motion: Motion,
) {
  var rng = random.new(u64(seed))
  for _ in 0..20 {
    width = random_size(edit rng, 1.0 / 32.0, 12.0)
    thickness = random_size(edit rng, 1.0 / 32.0, width)
    longest = width * F64(60).to_radians().tan()
    stocks = stocks_of("any,{thickness},{width}")
    for length in [thickness, random_size(edit rng, thickness, longest), longest] {
      shape = slab([(0.0, 0.0), (length, 0.0), (0.0, width)], thickness)
      found = finding_for(shape, stocks)
      expect found is :piece(_) and finding_for(motion.apply(shape), stocks) == found
    }
  }
}

// The two ends meet in a corner, or along an edge if they have no bevel.
test "moving or rotating a board whose two cuts meet never changes its piece" (
  section: Section,
  left: Setting,
  right: Setting,
  motion: Motion,
) {
  (thickness, width) = [(1.5, 3.5), (1.5, 5.53125), (1.5, 9.25), (3.5, 3.5)][section]
  for (near, far) in [
    (left, right),
    (Setting { ..left, bevel: 0 }, Setting { ..right, bevel: 0 }),
  ] {
    (a, b) = (near.slope(), far.slope())

    // Parallel ends would leave no solid between them.
    if taper(thickness, width, a, b) == 0.0 { continue }
    shape = board_by_edge(thickness, width, 0.0, a, b)
    expect finding_in(linked_and_moved(shape, motion)) == finding_for(shape)
  }
}

// With 1/16" more, it would also saw true as a longer piece of 2x4.
test "a length isn't rounded up if the solid can be sawn some other way" {
  expect summary(slab([(0.0, 0.0), (3.5, 0.0), (1.25, 9.25)], 1.5)) == "2x10 3 1/2\""
}

test "a slice isn't rounded up into a board" {
  triangle = slab([(0.0, 0.0), (1.45, 0.0), (0.0, 9.25)], 1.5)
  expect finding_for(each(triangle, board(1.5, 9.25, 1.45))) is :unrecognized(:no_lumber(_, _))
}

// A triangle of two-by lumber, whose two miters meet at its front edge.
fn pointed(width: F64, left_miter: F64, right_miter: F64) -> Shape {
  (left, right) = (sawn(left_miter, 0.0), sawn(right_miter, 0.0))
  slab([(0.0, 0.0), (width * right.back, width), (-width * left.back, width)], 1.5)
}

test "boards that come to a point are listed, grouped and labeled by their lines" with scenarios {
  with_tool(() => {
    write_file("lumber", sample_lumber)
    write_file("deck", model_of([
      slab([(0.0, 0.0), (2.2782, 0.0), (0.0, 5.5)], 1.5),
      pointed(5.5, 0.0, 22.5),    // This is 2.278" long.
      pointed(3.5, 0.0, 30.0),    // 2.021"
      pointed(7.25, 18.0, 18.0),  // 4.711"
      pointed(5.5, 0.0, 20.0),    // 2.002"
      slab([(0.0, 0.0), (48.0, 0.0), (0.0, 5.5)], 1.5),

      // Neither of these has a point. One is drawn as line B says, and one is longer than solid 1.
      slab([(0.0, 0.0), (2.3125, 0.0), (0.0343, 5.5), (0.0, 5.5)], 1.5),
      board(1.5, 5.5, 2.279),
    ]))

    stdout = """
      Label  Qty  Lumber  Length   Left end        Right end         Solids
      A        1  2x8     4 3/4"   miter 18° back  miter 18° back    4
      B        3  2x6     2 5/16"  square          miter 22.5° back  1-2, 7
      C        1  2x6     2 1/4"   square          square            8
      D        1  2x6     2"       square          miter 20° back    5
      E        1  2x4     2 1/16"  square          miter 30° back    3

      Lay each board on a wide face. Lengths run from long point to long point, and angles are
      saw settings. Front, back, top and bottom say where the long point of the cut is.

      Unrecognized shapes
        solid 6: sawing to the nearest 1/16" and 0.1° wouldn't give this shape

      8 solids: 7 pieces in 5 groups, 1 unrecognized

      """
    expect run_command("cut deck lumber") == CommandResult { stdout }
    expect model.decode(saved_deck()).labels == ["B", "B", "E", "A", "D", "", "B", "C"]
  })
}
