import ./pieces { Finding }
import ./testing/printout { Settings }

const stocks: List<Stock> = [
  Stock { name: "2x4", thickness: 96, width: 224 },
  Stock { name: "cèdre 5/4x6", thickness: 64, width: 352 },
]

fn settings_of(end: End) -> Settings {
  Settings { miter: F64(end.miter) / 10.0, bevel: F64(end.bevel) / 10.0 }
}

// Prints the findings' list, reads it back, and expects to learn just what the findings say.
fn expect_true_list(findings: [Finding]) {
  printed = cut_list(cut_list.build(findings), stocks)
  (lines, shapes) = (printout.lines_of(printed), printout.unrecognized_of(printed))
  listed = lines.flat_map(line => line.solids)
  expect (listed + shapes.map(shape => shape.0)).sorted()
    == List.filled_by(findings.size, i => i + 1)

  var distinct = Set<Piece>()
  for line in lines {
    expect line.quantity == line.solids.size
    for number in line.solids {
      :piece(piece) = findings[number - 1] else panic("only pieces are in the table")
      expect line.lumber == stocks[piece.stock].name and line.length * 64.0 == F64(piece.length)
      expect line.ripped_to == piece.ripped_to.map(width => F64(width) / 64.0)
      expect (line.left, line.right)
        == (settings_of(piece.cuts.left), settings_of(piece.cuts.right))
      distinct.add(piece)
    }
  }

  for (number, text) in shapes {
    expect findings[number - 1] is :unrecognized(reason) and text == "{reason}"
  }

  expect Set.of(lines.map(line => line.label)).size == distinct.size
  expect printout.totals_of(printed) == [findings.size, listed.size, distinct.size, shapes.size]
}

// Each pick chooses among a few kinds of finding, so that groups have runs and gaps.
test "a printed list reads back as what was found" (
  kinds: [(Bool, u16, Cuts, u16?); 3],
  reason: pieces.Reason,
  picks: List<u8>,
) {
  expect_true_list(picks.map(pick => match kinds.get(pick % 4) {
    some((is_cedar, length, cuts, ripped_to)) => Finding.piece(
      Piece(if is_cedar { 1 } else { 0 }, length, cuts, ripped_to.map(width => Size(width)))
    )
    none => Finding.unrecognized(reason)
  }))
}

test "a printed list reads back with three-letter labels, and totals in the thousands" {
  expect_true_list(List.filled_by(4_000, i => match i % 3 {
    0 => Finding.unrecognized(:not_a_board)
    else => Finding.piece(Piece(0, 64 + i / 3 % 1_100 * 4, Cuts {}))
  }))
}
