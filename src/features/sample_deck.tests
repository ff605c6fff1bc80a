// What each command does with the sample deck.
import server/scenarios { CommandResult, run_command, write_file }
import ../main { with_tool }
import ../testing/commands { refusal, sample_list, sample_lumber, saved_deck, small_deck }

test "the sample deck has the cut list in examples/" with scenarios {
  with_tool(() => {
    write_file("lumber", sample_lumber)
    expect run_command("sample new") == CommandResult {}
    expect run_command("cut new lumber") == CommandResult { stdout: sample_list.utf8_lossy() }
  })
}

test "the sample never replaces a file" with scenarios {
  with_tool(() => {
    expect run_command("sample deck")
      == CommandResult { exit_code: 3, stderr: "cutlist: \"deck\": it already exists\n" }
    expect saved_deck() == small_deck()
  })
}

// ## Several runs on one model

const spreadsheet = """
  Width,price, Name ,THICKNESS
  1,14.50,decking,5 1/2

  7.25,22,joist,1.5
  3 1/2,18, post ,3.5

  """

const spreadsheet_list = """
  Label  Qty  Lumber                  Length     Left end        Right end                           Solids
  A        2  decking                 144"       miter 45° back  miter 45° back                      30-31
  B       19  decking                 133"       square          square                              34-52
  C        2  decking                 120"       miter 45° back  miter 45° back                      32-33
  D       10  decking                 36"        square          square                              55-64
  E        2  joist                   144"       square          square                              9-10
  F       10  joist                   117"       square          square                              11-20
  G        8  joist                   14 1/2"    square          square                              21-28
  H        1  joist                   13"        square          square                              29
  I        1  joist ripped to 3 1/2"  60 15/16"  square          miter 10° back, bevel 38.3° top     66
  J        1  joist ripped to 3 1/2"  60 15/16"  square          miter 10° back, bevel 38.3° bottom  65
  K        2  post                    30"        square          square                              3-4
  L        2  post                    23 1/2"    miter 45° back  miter 45° back                      7-8

  Lay each board on a wide face. Lengths run from long point to long point, and angles are
  saw settings. Front, back, top and bottom say where the long point of the cut is.

  Unrecognized shapes
    solid 1: not a plain board with one straight cut at each end
    solid 2: not a plain board with one straight cut at each end
    solid 5: no lumber in the list is 1 1/2" x 9 1/4"
    solid 6: no lumber in the list is 1 1/2" x 9 1/4"
    solid 53: not a plain board with one straight cut at each end
    solid 54: not a plain board with one straight cut at each end

  66 solids: 60 pieces in 12 groups, 6 unrecognized

  """

const spreadsheet_labels = """
  Solid  Label       X       Y       Z
      1  -       12.00  102.00  -12.00
      2  -      132.00  102.00  -12.00
      3  K       12.00  102.00   15.00
      4  K      132.00  102.00   15.00
      5  -       72.00  101.25   34.63
      6  -       72.00  102.75   34.63
      7  L       22.06  102.00   21.69
      8  L      121.94  102.00   21.69
      9  E       72.00    0.75   42.88
     10  E       72.00  119.25   42.88
     11  F        0.75   60.00   42.88
     12  F       16.75   60.00   42.88
     13  F       32.75   60.00   42.88
     14  F       48.75   60.00   42.88
     15  F       64.75   60.00   42.88
     16  F       80.75   60.00   42.88
     17  F       96.75   60.00   42.88
     18  F      112.75   60.00   42.88
     19  F      128.75   60.00   42.88
     20  F      143.25   60.00   42.88
     21  G        8.75   60.00   42.88
     22  G       24.75   60.00   42.88
     23  G       40.75   60.00   42.88
     24  G       56.75   60.00   42.88
     25  G       72.75   60.00   42.88
     26  G       88.75   60.00   42.88
     27  G      104.75   60.00   42.88
     28  G      120.75   60.00   42.88
     29  H      136.00   60.00   42.88
     30  A       72.00    2.75   47.00
     31  A       72.00  117.25   47.00
     32  C      141.25   60.00   47.00
     33  C        2.75   60.00   47.00
     34  B       72.00    8.25   47.00
     35  B       72.00   14.00   47.00
     36  B       72.00   19.75   47.00
     37  B       72.00   25.50   47.00
     38  B       72.00   31.25   47.00
     39  B       72.00   37.00   47.00
     40  B       72.00   42.75   47.00
     41  B       72.00   48.50   47.00
     42  B       72.00   54.25   47.00
     43  B       72.00   60.00   47.00
     44  B       72.00   65.75   47.00
     45  B       72.00   71.50   47.00
     46  B       72.00   77.25   47.00
     47  B       72.00   83.00   47.00
     48  B       72.00   88.75   47.00
     49  B       72.00   94.50   47.00
     50  B       72.00  100.25   47.00
     51  B       72.00  106.00   47.00
     52  B       72.00  111.75   47.00
     53  -       54.75  145.00   19.25
     54  -       89.25  145.00   19.25
     55  D       72.00  122.75   39.00
     56  D       72.00  128.25   39.00
     57  D       72.00  132.75   31.10
     58  D       72.00  138.25   31.10
     59  D       72.00  142.75   23.20
     60  D       72.00  148.25   23.20
     61  D       72.00  152.75   15.30
     62  D       72.00  158.25   15.30
     63  D       72.00  162.75    7.40
     64  D       72.00  168.25    7.40
     65  J       94.11  143.53   63.69
     66  I       49.89  143.53   63.69

  """

const lattice_list_and_plan = """
  Unrecognized shapes
    solid 1: not a plain board with one straight cut at each end
    solid 2: not a plain board with one straight cut at each end
    solid 3: no lumber in the list is 3 1/2" x 3 1/2"
    solid 4: no lumber in the list is 3 1/2" x 3 1/2"
    solid 5: no lumber in the list is 1 1/2" x 9 1/4"
    solid 6: no lumber in the list is 1 1/2" x 9 1/4"
    solid 7: no lumber in the list is 3 1/2" x 3 1/2"
    solid 8: no lumber in the list is 3 1/2" x 3 1/2"
    solid 9: no lumber in the list is 1 1/2" x 7 1/4"
    solid 10: no lumber in the list is 1 1/2" x 7 1/4"
    solid 11: no lumber in the list is 1 1/2" x 7 1/4"
    solid 12: no lumber in the list is 1 1/2" x 7 1/4"
    solid 13: no lumber in the list is 1 1/2" x 7 1/4"
    solid 14: no lumber in the list is 1 1/2" x 7 1/4"
    solid 15: no lumber in the list is 1 1/2" x 7 1/4"
    solid 16: no lumber in the list is 1 1/2" x 7 1/4"
    solid 17: no lumber in the list is 1 1/2" x 7 1/4"
    solid 18: no lumber in the list is 1 1/2" x 7 1/4"
    solid 19: no lumber in the list is 1 1/2" x 7 1/4"
    solid 20: no lumber in the list is 1 1/2" x 7 1/4"
    solid 21: no lumber in the list is 1 1/2" x 7 1/4"
    solid 22: no lumber in the list is 1 1/2" x 7 1/4"
    solid 23: no lumber in the list is 1 1/2" x 7 1/4"
    solid 24: no lumber in the list is 1 1/2" x 7 1/4"
    solid 25: no lumber in the list is 1 1/2" x 7 1/4"
    solid 26: no lumber in the list is 1 1/2" x 7 1/4"
    solid 27: no lumber in the list is 1 1/2" x 7 1/4"
    solid 28: no lumber in the list is 1 1/2" x 7 1/4"
    solid 29: no lumber in the list is 1 1/2" x 7 1/4"
    solid 30: no lumber in the list is 1" x 5 1/2"
    solid 31: no lumber in the list is 1" x 5 1/2"
    solid 32: no lumber in the list is 1" x 5 1/2"
    solid 33: no lumber in the list is 1" x 5 1/2"
    solid 34: no lumber in the list is 1" x 5 1/2"
    solid 35: no lumber in the list is 1" x 5 1/2"
    solid 36: no lumber in the list is 1" x 5 1/2"
    solid 37: no lumber in the list is 1" x 5 1/2"
    solid 38: no lumber in the list is 1" x 5 1/2"
    solid 39: no lumber in the list is 1" x 5 1/2"
    solid 40: no lumber in the list is 1" x 5 1/2"
    solid 41: no lumber in the list is 1" x 5 1/2"
    solid 42: no lumber in the list is 1" x 5 1/2"
    solid 43: no lumber in the list is 1" x 5 1/2"
    solid 44: no lumber in the list is 1" x 5 1/2"
    solid 45: no lumber in the list is 1" x 5 1/2"
    solid 46: no lumber in the list is 1" x 5 1/2"
    solid 47: no lumber in the list is 1" x 5 1/2"
    solid 48: no lumber in the list is 1" x 5 1/2"
    solid 49: no lumber in the list is 1" x 5 1/2"
    solid 50: no lumber in the list is 1" x 5 1/2"
    solid 51: no lumber in the list is 1" x 5 1/2"
    solid 52: no lumber in the list is 1" x 5 1/2"
    solid 53: not a plain board with one straight cut at each end
    solid 54: not a plain board with one straight cut at each end
    solid 55: no lumber in the list is 1" x 5 1/2"
    solid 56: no lumber in the list is 1" x 5 1/2"
    solid 57: no lumber in the list is 1" x 5 1/2"
    solid 58: no lumber in the list is 1" x 5 1/2"
    solid 59: no lumber in the list is 1" x 5 1/2"
    solid 60: no lumber in the list is 1" x 5 1/2"
    solid 61: no lumber in the list is 1" x 5 1/2"
    solid 62: no lumber in the list is 1" x 5 1/2"
    solid 63: no lumber in the list is 1" x 5 1/2"
    solid 64: no lumber in the list is 1" x 5 1/2"
    solid 65: no lumber in the list is 1 1/2" x 3 1/2"
    solid 66: no lumber in the list is 1 1/2" x 3 1/2"

  66 solids: 0 pieces in 0 groups, 66 unrecognized

  Plan: 0 pieces from 0 boards, 0 left out, 66 unrecognized

  """

test "the sample keeps its labels through a dry run and through runs that are refused"
    with scenarios {
  with_tool(() => {
    write_file("sheet.csv", spreadsheet)
    expect run_command("sample deck.model") == CommandResult {}
    expect run_command("cut deck.model sheet.csv") == CommandResult { stdout: spreadsheet_list }

    write_file("lattice.csv", "name,thickness,width,lengths\nlattice,1/4,1 1/2,8\n")
    expect run_command("cut --dry-run --plan deck.model lattice.csv")
      == CommandResult { stdout: lattice_list_and_plan }

    expect run_command("sample deck.model")
      == CommandResult { exit_code: 3, stderr: "cutlist: \"deck.model\": it already exists\n" }

    write_file(
      "twice.csv",
      "name,thickness,width\n2x4,1 1/2,3 1/2\n2x8,1 1/2,7 1/4\ncedar,3.5,1.5\n",
    )
    expect run_command("cut deck.model twice.csv") == refusal(
      "twice.csv: line 4: an earlier line has the same size, so a shape can't tell them apart"
    )

    write_file(
      "commas.csv",
      "name,thickness,width,lengths\n2x4,1 1/2,3 1/2,8\n2x8,1 1/2,7 1/4,8,12,16\n",
    )
    expect run_command("cut --plan deck.model commas.csv") == refusal(
      "commas.csv: line 3: it needs one cell for each column, with spaces between its lengths"
    )

    expect run_command("cut sheet.csv sheet.csv") == refusal("sheet.csv: this isn't a deck model")
    expect run_command("show deck.model") == CommandResult { stdout: spreadsheet_labels }
  })
}
