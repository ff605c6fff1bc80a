import ./cuts { Cuts }
import ./pieces { Finding, Piece }
import ./testing/printout { table_with }

const stocks: List<Stock> = [
  Stock { name: "2x4", thickness: 96, width: 224 },
  Stock { name: "cèdre\n5/4x6", thickness: 64, width: 352 },
]

fn found(count: Size, stock: Size, length: Size) -> List<Finding> {
  List.filled(count, Finding.piece(Piece(stock, length * 64, Cuts {})))
}

fn printed(findings: [Finding]) -> Text {
  list = cut_list.build(findings)
  text(plan.make(list.groups, plan.selling([[6, 8], []])), list, stocks)
}

test "a plan has four parts, and only its totals have commas" {
  shapes = List.filled(1_003, Finding.unrecognized(:not_a_board))
  expect printed(found(1_002, 0, 70) + found(3, 0, 12) + found(1_001, 1, 50) + shapes) == """
    Lumber   Buy  Length
    2x4        2  8'
    2x4     1000  6'

    Lumber  Boards  Length  Offcut   Pieces from each
    2x4          1  8'      1 5/8"   1 A, 2 B
    2x4          1  8'      13 3/4"  1 A, 1 B
    2x4       1000  6'      1 7/8"   1 A

    Left out of the plan
      C: no listed length of cèdre\u{fffd}5/4x6 is long enough

    Plan: 1,005 pieces from 1,002 boards, 1,001 left out, 1,003 unrecognized

    """
}

test "an empty part of a plan is omitted" {
  expect printed([]) == "Plan: 0 pieces from 0 boards, 0 left out, 0 unrecognized\n"
  expect printed(found(1, 0, 97)) == """
    Left out of the plan
      A: no listed length of 2x4 is long enough

    Plan: 0 pieces from 0 boards, 1 left out, 0 unrecognized

    """
  expect printed(found(1, 0, 96)) == """
    Lumber  Buy  Length
    2x4       1  8'

    Lumber  Boards  Length  Offcut  Pieces from each
    2x4          1  8'      0"      1 A

    Plan: 1 piece from 1 board, 0 left out, 0 unrecognized

    """
}

test "each board to saw is called what the cut list calls its pieces" (picks: List<(u8, u8, u8)>) {
  list = cut_list.build(picks.map(((stock, width, length)) => {
    ripped_to: Size? = if width % 3 == 0 { none } else { 100 + 4 * Int(width % 3) }
    Finding.piece(Piece(stock % 2, 64 + Int(length % 4) * 2000, Cuts {}, ripped_to))
  }))

  supplies = plan.selling([[6, 8], [8]])
  output = text(plan.make(list.groups, supplies), list, stocks)
  lumber_of = Map.of(table_with("Label", report.cut_list(list, stocks)), row => (row[0], row[2]))
  for row in table_with("Offcut", output) {
    for run in row[4].split_text(", ") { expect lumber_of[run.words().list()[1]] == row[0] }
  }

  expect table_with("Buy", output).all(row => not row[0].contains("ripped"))
}
