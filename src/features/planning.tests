// What `cut --plan` prints, saves and refuses.
import server/scenarios { CommandResult, run_command, write_file }
import ../drafting { Shape, board }
import ../main { with_tool }
import ../model
import ../testing/commands {
  after_sample_list, cut_sample, model_of, refusal, sample_list, sample_lumber_for_sale,
  sample_plan, saved_deck, small_deck, small_list,
}

const small_lumber_for_sale = "name,thickness,width,lengths\n2x4,1.5,3.5,8\n2x6,1 1/2,5 1/2,12 16\n"

const small_plan = """
  Lumber  Buy  Length
  2x4       1  8'
  2x6       1  12'

  Lumber  Boards  Length  Offcut    Pieces from each
  2x4          1  8'      33 1/16"  1 A, 1 B
  2x6          1  12'     18 1/8"   2 C

  Plan: 4 pieces from 2 boards, 0 left out, 1 unrecognized

  """

test "a plan follows the same list, and the same labels are saved" with scenarios {
  with_tool(() => {
    write_file("lumber", small_lumber_for_sale)
    planned = CommandResult { stdout: "{small_list}\n{small_plan}" }
    expect run_command("cut deck lumber --plan --dry-run") == planned
    expect saved_deck() == small_deck()
    expect run_command("cut deck lumber --plan") == planned
    expect saved_deck() == model.with_labels(small_deck(), ["C", "A", "", "C", "B"])
  })
}

test "a plan that can't be made is refused, and nothing is written" with scenarios {
  with_tool(() => {
    expect run_command("cut deck lumber --plan")
      == refusal("lumber: the first line has no column called lengths")
    write_file("lumber", "{small_lumber_for_sale}6x6,5.5,5.5,101\n")
    expect run_command("cut deck lumber --plan")
      == refusal("lumber: line 4: lengths have to be whole feet from 1 to 100, such as 8 12 16")

    write_file("lumber", small_lumber_for_sale)
    for option in ["--kerf", "--trim"] {
      for value in ["0", "wide"] {
        expect run_command("cut deck lumber {option} {value}")
          == refusal("--kerf and --trim are only for use with --plan")
      }

      for value in ["-1", "12.001", "4/4", "''", "wide"] {
        expect run_command("cut deck lumber --plan {option} {value}")
          == refusal("{option} has to be from 0 to 12 inches, such as 0.125 or 1/8")
      }
    }

    expect saved_deck() == small_deck()
  })
}

test "if pieces are left out, the labels are still saved and the exit code is 1" with scenarios {
  with_tool(() => {
    write_file("lumber", small_lumber_for_sale)
    (stud, long) = (board(1.5, 3.5, 72.0), board(1.5, 3.5, 72.0625))
    write_file("deck", model_of([stud, long, long, Shape { faces: stud.faces[1..] }]))
    ran = run_command("cut deck lumber --plan --trim 12 --kerf '1 1/2'")
    expect ran.exit_code == 1
    expect ran.stdout.ends_with("\nPlan: 1 piece from 1 board, 2 left out, 1 unrecognized\n")
    expect ran.stderr
      == "cutlist: the model has 1 damaged solid, and the plan leaves out 2 pieces\n"
    expect model.decode(saved_deck()).labels == ["B", "A", "A", ""]
  })
}

test "no plan is printed if the labels can't be saved" with scenarios {
  with_tool(() => {
    write_file("lumber", small_lumber_for_sale)
    scenarios.main_host().edit_disk((edit disk) => { disk.free_bytes = 0 })
    ran = run_command("cut deck lumber --plan")
    expect (ran.exit_code, ran.stdout) == (3, "")
    expect saved_deck() == small_deck()
  })
}

test "the sample deck has the plan in examples/" with scenarios {
  with_tool(() => {
    expect cut_sample("--plan", sample_lumber_for_sale)
      == CommandResult { stdout: after_sample_list(sample_plan.utf8_lossy()) }
  })
}

test "the sample's long pieces are left out if boards are trimmed or not sold" with scenarios {
  short = """
    name,thickness,width,lengths
    4x4,3 1/2,3 1/2,8 9 10
    6x6,5 1/2,5 1/2,
    2x12,1 1/2,11 1/4,
    2x10,1 1/2,9 1/4,8 10 12
    2x8,1 1/2,7 1/4,
    2x6,1 1/2,5 1/2,
    2x4,1 1/2,3 1/2,8 10 12
    2x2,1 1/2,1 1/2,
    5/4x6,1,5 1/2,12 16

    """
  expected = """
    Lumber  Buy  Length
    4x4       1  10'
    2x4       1  12'
    5/4x6     3  16'
    5/4x6    22  12'

    Lumber  Boards  Length  Offcut     Pieces from each
    4x4          1  10'     11 1/4"    2 A, 2 B
    2x4          1  12'     20 3/4"    1 H, 1 I
    5/4x6        2  16'     10 5/8"    1 J, 1 M
    5/4x6        1  16'     10 3/8"    5 M
    5/4x6       19  12'     9 7/8"     1 K
    5/4x6        2  12'     22 13/16"  1 L
    5/4x6        1  12'     34 5/8"    3 M

    Left out of the plan
      C: no listed length of 2x10 is long enough
      D: no listed length of 2x8 is long enough
      E: no listed length of 2x8 is long enough
      F: no listed length of 2x8 is long enough
      G: no listed length of 2x8 is long enough

    Plan: 39 pieces from 27 boards, 23 left out, 4 unrecognized

    """
  stderr = "cutlist: the plan leaves out 23 pieces\n"
  with_tool(() => {
    expect cut_sample("--plan --trim 1/2 -n", short)
      == CommandResult { exit_code: 1, stdout: after_sample_list(expected), stderr }
  })
}

const tied_lumber = """
  name,thickness,width,lengths
  4x4,3 1/2,3 1/2,9 10
  6x6,5 1/2,5 1/2,
  2x12,1 1/2,11 1/4,
  2x10,1 1/2,9 1/4,12 25
  2x8,1 1/2,7 1/4,12
  2x6,1 1/2,5 1/2,
  2x4,1 1/2,3 1/2,6 12
  2x2,1 1/2,1 1/2,
  5/4x6,1,5 1/2,9 12

  """

test "the sample's ties go to shorter boards, with a wide blade" with scenarios {
  expected = """
    Lumber  Buy  Length
    4x4       1  10'
    2x10      2  12'
    2x8      12  12'
    2x4       2  6'
    5/4x6    25  12'
    5/4x6     2  9'

    Lumber  Boards  Length  Offcut     Pieces from each
    4x4          1  10'     11 9/16"   2 A, 2 B
    2x10         2  12'     0"         1 C
    2x8          2  12'     0"         1 D
    2x8          8  12'     12"        1 E, 1 F
    2x8          1  12'     13 1/2"    1 E, 1 G
    2x8          1  12'     26 3/4"    1 E
    2x4          1  6'      10 11/16"  1 H
    2x4          1  6'      10 11/16"  1 I
    5/4x6        2  12'     0"         1 J
    5/4x6       19  12'     10 3/4"    1 K
    5/4x6        2  12'     23 5/8"    1 L
    5/4x6        2  12'     35 1/4"    3 M
    5/4x6        2  9'      35 1/2"    2 M

    Plan: 62 pieces from 44 boards, 0 left out, 4 unrecognized

    """
  with_tool(() => {
    expect cut_sample("--plan --kerf 1/4", tied_lumber)
      == CommandResult { stdout: after_sample_list(expected) }
  })
}

test "with no kerf, the sample's pieces fill some boards exactly" with scenarios {
  expected = """
    Lumber  Buy  Length
    4x4       1  9'
    2x10      2  12'
    2x8      12  12'
    2x4       2  6'
    5/4x6    24  12'
    5/4x6     2  9'

    Lumber  Boards  Length  Offcut    Pieces from each
    4x4          1  9'      1"        2 A, 2 B
    2x10         2  12'     0"        1 C
    2x8          2  12'     0"        1 D
    2x8          8  12'     12 1/2"   1 E, 1 F
    2x8          1  12'     14"       1 E, 1 G
    2x8          1  12'     27"       1 E
    2x4          1  6'      11 1/16"  1 H
    2x4          1  6'      11 1/16"  1 I
    5/4x6        2  12'     0"        1 J
    5/4x6       19  12'     11"       1 K
    5/4x6        2  12'     24"       1 L
    5/4x6        1  12'     0"        4 M
    5/4x6        2  9'      0"        3 M

    Plan: 62 pieces from 43 boards, 0 left out, 4 unrecognized

    """
  with_tool(() => {
    expect cut_sample("--plan --kerf 0", tied_lumber)
      == CommandResult { stdout: after_sample_list(expected) }
  })
}

test "a bad length of lumber that the sample doesn't use only stops a plan" with scenarios {
  bad = sample_lumber_for_sale.replace("2x2,1 1/2,1 1/2,8", "2x2,1 1/2,1 1/2,8 10.5")
  with_tool(() => {
    expect cut_sample("--plan", bad)
      == refusal("lumber: line 9: lengths have to be whole feet from 1 to 100, such as 8 12 16")
    expect cut_sample("", bad) == CommandResult { stdout: sample_list.utf8_lossy() }
    expect cut_sample("--kerf 1/8", sample_lumber_for_sale)
      == refusal("--kerf and --trim are only for use with --plan")
  })
}
