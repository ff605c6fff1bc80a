// Moving, rotating or reordering solids changes nothing. The tests of rips and of pointed boards
// move those too.
import random
import vectors { vec3 }
import server/scenarios { CommandResult, run_command, write_file }
import ../drafting { Shape, board, slab }
import ../main { with_tool }
import ../sample
import ../slopes { sawn }
import ../testing/commands {
  model_of, sample_list, sample_lumber, sample_lumber_for_sale, sample_plan,
}
import ../testing/findings { finding_for }
import ../testing/placing { Motion, random_motion }
import ../testing/shapes { Section, Setting, in_triangles }

// Lengths in 64ths and angles in 20ths of a degree often fall exactly halfway between two marks.
test "moving or rotating a board never changes its piece" (
  section: Section,
  extra: u8,
  left: Setting,
  halves: Setting,
  motion: Motion,
) {
  (thickness, width) = [(1.5, 5.5), (3.5, 3.5), (1.5, 5.53125), (1.5, 5.5390625)][section]
  right = sawn(F64(halves.miter) / 20.0, F64(halves.bevel) / 20.0)
  shape = board(thickness, width, 20.0 + F64(extra) / 64.0, left.slope(), right)
  expect finding_for(motion.apply(shape)) == finding_for(shape)
}

test "moving or rotating never changes a tie, a cube, a wedge or a warped board" (motion: Motion) {
  warped = in_triangles(board(1.5, 5.5, 48.0))
    .map_corners(p => if p == vec3(48.0, 2.75, 0.75) { vec3(48.002, p.y, p.z) } else { p })

  for shape in [
    board(1.5, 5.5, 96.03125),
    board(1.5, 5.5, 96.0, right: sawn(11.25, 22.55)),
    board(3.5, 3.5, 3.5),
    slab([(0.0, 0.0), (5.5, 0.0), (0.0, 5.5)], 1.5),
    slab([(0.0, 0.0), (3.5, 0.0), (0.0, 3.5)], 3.5),
    warped,
  ] {
    expect finding_for(shape) is :piece(_)
    expect finding_for(motion.apply(shape)) == finding_for(shape)
  }
}

// Some of these are listed and some are too steep, and they have to stay on their side of that
// line.
test "moving or rotating never changes what becomes of a short block or a long taper" (
  section: Section,
  sixteenths: u16,
  motion: Motion,
) {
  (thickness, width) = [(1.5, 5.5), (3.5, 3.5), (1.5, 3.53125), (1.5, 9.25)][section]
  length = 1.0 + F64(sixteenths % 1600) / 16.0
  for shape in [
    slab([(0.0, 0.0), (length, 0.0), (0.0, width)], thickness),
    slab([(0.0, 0.0), (length, 0.0), (length / 2.0, width)], thickness),
    slab([(0.0, 0.0), (length + 2.0, 0.0), (2.0, width), (0.0, width)], thickness),
    board(thickness, width, 1.0 + length / 16.0, right: sawn(0.0, 15.0)),
  ] {
    expect finding_for(motion.apply(shape)) == finding_for(shape)
  }
}

fn scattered(shapes: [Shape], edit rng: random.Rng) -> List<Shape> {
  shapes.map(shape => random_motion(edit rng).within(5000.0).apply(shape))
}

test "scattering the sample deck's solids changes nothing in its list" (seed: u32) with scenarios {
  var rng = random.new(u64(seed))
  with_tool(() => {
    write_file("lumber", sample_lumber)
    write_file("deck", model_of(scattered(sample.deck(), edit rng)))
    expect run_command("cut -n deck lumber") == CommandResult { stdout: sample_list.utf8_lossy() }
  })
}

test "scattering and shuffling the sample deck's solids changes nothing in its plan" (seed: u32)
    with scenarios {
  var rng = random.new(u64(seed)), shapes = scattered(sample.deck(), edit rng)
  rng.shuffle(edit shapes)

  with_tool(() => {
    write_file("lumber", sample_lumber_for_sale)
    write_file("deck", model_of(shapes))
    ran = run_command("cut -n --plan deck lumber")

    // Shuffling renumbers the solids in the cut list, so only what follows that is compared.
    expect ran.exit_code == 0
    expect ran.stdout.cut_text(" unrecognized\n\n").1 == sample_plan.utf8_lossy()
  })
}
