// Lays out the plan for a person.
import unicode
import ./cut_list { CutList }
import ./inches
import ./labels
import ./lumber { Stock }
import ./plan { Plan, Row }
import ./report

pub fn text(planned: Plan, list: CutList, stocks: [Stock]) -> Text {
  var sections = List<Text>()
  if not planned.rows.is_empty() {
    sections.push(order_table(planned.rows, stocks))
    sections.push(sawing_table(planned.rows, list, stocks))
  }

  if not planned.left_out.is_empty() { sections.push(left_out(planned.left_out, list, stocks)) }
  sections.push(totals(planned, list))
  sections.join("\n")
}

fn order_table(rows: [Row], stocks: [Stock]) -> Text {
  var lines: List<List<Text>> = [["Lumber", "Buy", "Length"]]
  for alike in rows.chunks_by(row => (row.stock, row.feet)) {
    lines.push([stocks[alike[0].stock].name, "{alike.sum(row => row.boards)}", "{alike[0].feet}'"])
  }

  unicode.format_table(lines, [:left, :right])
}

fn sawing_table(rows: [Row], list: CutList, stocks: [Stock]) -> Text {
  var lines: List<List<Text>> = [["Lumber", "Boards", "Length", "Offcut", "Pieces from each"]]
  for row in rows {
    // All of a board's pieces have one lumber and one width, so any of them can name it.
    lines.push([
      report.describe_lumber(list.groups[row.group_ids[0]].piece, stocks),
      "{row.boards}",
      "{row.feet}'",
      inches.format(row.offcut),
      describe_pieces(row.group_ids),
    ])
  }

  unicode.format_table(lines, [:left, :right])
}

fn describe_pieces(pieces: [Size]) -> Text {
  pieces.chunks_by(id => id).map(run => "{run.size} {labels.for_group(run[0])}").join(", ")
}

fn left_out(omitted: [Size], list: CutList, stocks: [Stock]) -> Text {
  var lines: List<List<Text>> = [["Left out of the plan"]]
  for id in omitted {
    name = stocks[list.groups[id].piece.stock].name
    lines.push(["  {labels.for_group(id)}: no listed length of {name} is long enough"])
  }

  // As a table, so that a name with a control character in it is shown as it is everywhere else.
  unicode.format_table(lines, [])
}

fn totals(planned: Plan, list: CutList) -> Text {
  pieces = planned.rows.sum(row => row.boards * row.group_ids.size).with_noun("piece", "pieces")
  boards = planned.rows.sum(row => row.boards).with_noun("board", "boards")
  omitted = planned.pieces_left_out(list.groups).with_commas()
  unrecognized = list.unrecognized.size.with_commas()
  "Plan: {pieces} from {boards}, {omitted} left out, {unrecognized} unrecognized\n"
}
