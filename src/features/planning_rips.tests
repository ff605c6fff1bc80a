// How a plan orders and names the boards that are ripped.
import server/scenarios { CommandResult, run_command, write_file }
import ../drafting { board }
import ../main { with_tool }
import ../testing/commands { cut_sample, model_of, sample_list_with, sample_lumber_for_sale }

const ripped_rows = """
  Label  Qty  Lumber                  Length     Left end        Right end                           Solids
  A        2  4x4                     30"        square          square                              3-4
  B        2  4x4                     23 1/2"    miter 45° back  miter 45° back                      7-8
  C        2  2x10                    144"       square          square                              5-6
  D        2  2x8                     144"       square          square                              9-10
  E       10  2x8                     117"       square          square                              11-20
  F        8  2x8                     14 1/2"    square          square                              21-28
  G        1  2x8                     13"        square          square                              29
  H        1  2x6 ripped to 3 1/2"    60 15/16"  square          miter 10° back, bevel 38.3° top     66
  I        1  2x6 ripped to 3 1/2"    60 15/16"  square          miter 10° back, bevel 38.3° bottom  65
  J        2  5/4x8 ripped to 5 1/2"  144"       miter 45° back  miter 45° back                      30-31
  K       19  5/4x8 ripped to 5 1/2"  133"       square          square                              34-52
  L        2  5/4x8 ripped to 5 1/2"  120"       miter 45° back  miter 45° back                      32-33
  M       10  5/4x8 ripped to 5 1/2"  36"        square          square                              55-64
  """

test "a plan orders lumber by its plain name, and says which boards to rip" with scenarios {
  lumber_text = """
    name,thickness,width,lengths
    4x4,3 1/2,3 1/2,8 10 12
    2x10,1 1/2,9 1/4,12 16
    2x8,1 1/2,7 1/4,8 12 16
    2x6,1 1/2,5 1/2,8 12
    5/4x8,1,7 1/4,8 10 12 16
    """
  expected = """
    Lumber  Buy  Length
    4x4       1  10'
    2x10      2  12'
    2x8      12  12'
    2x6       1  12'
    5/4x8     2  16'
    5/4x8    21  12'
    5/4x8     2  10'

    Lumber                  Boards  Length  Offcut   Pieces from each
    4x4                          1  10'     12 1/4"  2 A, 2 B
    2x10                         2  12'     0"       1 C
    2x8                          2  12'     0"       1 D
    2x8                          8  12'     12 1/4"  1 E, 1 F
    2x8                          1  12'     13 3/4"  1 E, 1 G
    2x8                          1  12'     26 7/8"  1 E
    2x6 ripped to 3 1/2"         1  12'     21 3/4"  1 H, 1 I
    5/4x8 ripped to 5 1/2"       2  16'     11 3/8"  5 M
    5/4x8 ripped to 5 1/2"       2  12'     0"       1 J
    5/4x8 ripped to 5 1/2"      19  12'     10 7/8"  1 K
    5/4x8 ripped to 5 1/2"       2  10'     0"       1 L

    Plan: 62 pieces from 41 boards, 0 left out, 4 unrecognized

    """
  with_tool(() => {
    expect cut_sample("--plan", lumber_text)
      == CommandResult { stdout: "{sample_list_with(ripped_rows)}\n{expected}" }
  })
}

test "a lumber's widths are ordered together, and are told apart at the saw" with scenarios {
  lumber_text = """
    name,thickness,width,lengths,notes
    4x4,3 1/2,3 1/2,8 10 12,
    2x10,1 1/2,9 1/4,8 12 16,
    5/4x6,1,5 1/2,8 10 12 16,
    """
  expected = """
    Lumber  Buy  Length
    4x4       1  10'
    2x10     15  12'
    5/4x6     2  16'
    5/4x6    21  12'
    5/4x6     2  10'

    Lumber                 Boards  Length  Offcut   Pieces from each
    4x4                         1  10'     12 1/4"  2 A, 2 B
    2x10                        2  12'     0"       1 C
    2x10 ripped to 7 1/4"       2  12'     0"       1 D
    2x10 ripped to 7 1/4"       8  12'     12 1/4"  1 E, 1 F
    2x10 ripped to 7 1/4"       1  12'     13 3/4"  1 E, 1 G
    2x10 ripped to 7 1/4"       1  12'     26 7/8"  1 E
    2x10 ripped to 3 1/2"       1  12'     21 3/4"  1 H, 1 I
    5/4x6                       2  16'     11 3/8"  5 M
    5/4x6                       2  12'     0"       1 J
    5/4x6                      19  12'     10 7/8"  1 K
    5/4x6                       2  10'     0"       1 L

    Plan: 62 pieces from 41 boards, 0 left out, 4 unrecognized

    """
  with_tool(() => {
    ran = cut_sample("--plan", lumber_text)
    expect ran == CommandResult { stdout: "{cut_sample("", lumber_text).stdout}\n{expected}" }
  })
}

test "a ripped piece is left out if its own lumber is too short, though wider lumber isn't"
    with scenarios {
  lumber_text = """
    name,thickness,width,lengths
    4x4,3 1/2,3 1/2,8 10 12
    2x10,1 1/2,9 1/4,12 16
    2x8,1 1/2,7 1/4,8 12 16
    2x6,1 1/2,5 1/2,
    5/4x10,1,9 1/4,12 16
    5/4x8,1,7 1/4,8 10
    """
  expected = """
    Lumber  Buy  Length
    4x4       1  10'
    2x10      2  12'
    2x8      12  12'
    5/4x8     4  10'
    5/4x8     2  8'

    Lumber                  Boards  Length  Offcut   Pieces from each
    4x4                          1  10'     12 1/4"  2 A, 2 B
    2x10                         2  12'     0"       1 C
    2x8                          2  12'     0"       1 D
    2x8                          8  12'     12 1/4"  1 E, 1 F
    2x8                          1  12'     13 3/4"  1 E, 1 G
    2x8                          1  12'     26 7/8"  1 E
    5/4x8 ripped to 5 1/2"       2  10'     0"       1 L
    5/4x8 ripped to 5 1/2"       2  10'     11 5/8"  3 M
    5/4x8 ripped to 5 1/2"       2  8'      23 3/4"  2 M

    Left out of the plan
      H: no listed length of 2x6 is long enough
      I: no listed length of 2x6 is long enough
      J: no listed length of 5/4x8 is long enough
      K: no listed length of 5/4x8 is long enough

    Plan: 39 pieces from 21 boards, 23 left out, 4 unrecognized

    """
  stdout = "{sample_list_with(ripped_rows)}\n{expected}"
  stderr = "cutlist: the plan leaves out 23 pieces\n"
  with_tool(() => {
    expect cut_sample("--plan", lumber_text) == CommandResult { exit_code: 1, stdout, stderr }
  })
}

test "a plan buys a board for each width, even where one would be long enough" with scenarios {
  stdout = """
    Label  Qty  Lumber                  Length  Left end  Right end  Solids
    A        1  5/4x6                   12"     square    square     4
    B        2  5/4x6 ripped to 3 1/4"  24"     square    square     2-3
    C        1  5/4x6 ripped to 2"      30"     square    square     1

    4 solids: 4 pieces in 3 groups, 0 unrecognized

    Lumber  Buy  Length
    5/4x6     3  8'

    Lumber                  Boards  Length  Offcut   Pieces from each
    5/4x6                        1  8'      83 7/8"  1 A
    5/4x6 ripped to 3 1/4"       1  8'      47 3/4"  2 B
    5/4x6 ripped to 2"           1  8'      65 7/8"  1 C

    Plan: 4 pieces from 3 boards, 0 left out, 0 unrecognized

    """
  sizes = [(2.0, 30.0), (3.24, 24.0), (3.26, 24.0), (5.5, 12.0)]
  with_tool(() => {
    write_file("lumber", sample_lumber_for_sale)
    write_file("deck", model_of(sizes.map(((width, length)) => board(1.0, width, length))))
    expect run_command("cut deck lumber --plan") == CommandResult { stdout }
  })
}
