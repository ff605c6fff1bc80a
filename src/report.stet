// Lays out the cut list for a person. Solids are numbered from 1, as they are in the file.
import unicode
import ./cut_list { CutList, Group }
import ./cuts { Angle, Cuts, End }
import ./inches
import ./labels
import ./links { Linked }
import ./lumber { Stock }
import ./pieces { Piece }
import ./surface

const legend = """
  Lay each board on a wide face. Lengths run from long point to long point, and angles are
  saw settings. Front, back, top and bottom say where the long point of the cut is.
  """

pub fn cut_list(list: CutList, stocks: [Stock]) -> Text {
  var sections = List<Text>()
  if not list.groups.is_empty() { sections.push(group_table(list.groups, stocks)) }
  if list.groups.any(group => group.piece.cuts != Cuts {}) { sections.push("{legend}\n") }
  if not list.unrecognized.is_empty() {
    lines = list.unrecognized.map(shape => "  solid {shape.solid + 1}: {shape.reason}\n")
    sections.push("Unrecognized shapes\n{lines.join("")}")
  }

  sections.push(totals(list))
  sections.join("\n")
}

fn group_table(groups: [Group], stocks: [Stock]) -> Text {
  unicode.format_table(group_rows(groups, stocks), [:left, :right])
}

fn group_rows(groups: [Group], stocks: [Stock]) -> List<List<Text>> {
  // Under the heading, each group has one row, with its label, its count, its piece and its solids.
  claim result.size == groups.size + 1
  claim every index, group in groups {
    result[index + 1] is [label, quantity, name, length, left, right, solids]
      and label == labels.for_group(index)
      and quantity == "{group.solids.size}"
      and name == describe_lumber(group.piece, stocks)
      and length == inches.format(group.piece.length)
      and left == describe_end(group.piece.cuts.left)
      and right == describe_end(group.piece.cuts.right)
      and solids == number_ranges(group.solids)
  }

  var rows = List<List<Text>>()
  rows.push(["Label", "Qty", "Lumber", "Length", "Left end", "Right end", "Solids"])
  for index, group in groups {
    rows.push([
      labels.for_group(index),
      "{group.solids.size}",
      describe_lumber(group.piece, stocks),
      inches.format(group.piece.length),
      describe_end(group.piece.cuts.left),
      describe_end(group.piece.cuts.right),
      number_ranges(group.solids),
    ])
  }

  rows
}

pub fn describe_lumber(piece: Piece, stocks: [Stock]) -> Text {
  // It's the lumber's own name, and only a ripped piece has more after that.
  claim result.starts_with(stocks[piece.stock].name)
  claim (result == stocks[piece.stock].name) == (piece.ripped_to is none)

  name = stocks[piece.stock].name
  if piece.ripped_to is some(width) { "{name} ripped to {inches.format(width)}" } else { name }
}

fn describe_end(end: End) -> Text {
  var parts = List<Text>()
  if end.miter != 0 {
    parts.push("miter {degrees(end.miter)} {if end.miter > 0 { "back" } else { "front" }}")
  }

  if end.bevel != 0 {
    parts.push("bevel {degrees(end.bevel)} {if end.bevel > 0 { "top" } else { "bottom" }}")
  }

  if parts.is_empty() { "square" } else { parts.join(", ") }
}

fn degrees(angle: Angle) -> Text {
  (whole, tenths) = (angle.abs() / 10, angle.abs() % 10)
  if tenths == 0 { "{whole}°" } else { "{whole}.{tenths}°" }
}

// Shortens each run of solids, as in "1-8, 12".
fn number_ranges(solids: [Size]) -> Text {
  ranges = runs_of(solids)
    .map(((first, last)) => if first == last { "{first + 1}" } else { "{first + 1}-{last + 1}" })
  ranges.join(", ")
}

// Returns the first and last solid of each run.
fn runs_of(solids: [Size]) -> List<(Size, Size)> {
  // The runs cover the solids, and nothing else.
  claim covered_by(result) == solids

  var runs = List<(Size, Size)>(), start = 0
  for at, solid in solids {
    invariant 0 <= start <= at and covered_by(runs) == solids[..start]
    invariant every i in start..min(at + 1, solids.size) { solids[i] == solids[start] + i - start }

    if solids.get(at + 1) == solid + 1 { continue }
    runs.push((solids[start], solid))
    start = at + 1
  }

  runs
}

spec fn covered_by(runs: [(Size, Size)]) -> [Int] {
  runs.flat_map(((first, last)) => range_list(first, last + 1))
}

fn totals(list: CutList) -> Text {
  unrecognized = list.unrecognized.size
  solids = (list.piece_count() + unrecognized).with_noun("solid", "solids")
  pieces = list.piece_count().with_noun("piece", "pieces")
  groups = list.groups.size.with_noun("group", "groups")
  "{solids}: {pieces} in {groups}, {unrecognized.with_commas()} unrecognized\n"
}

// Lists each solid with the label that's saved for it and its middle, to find it in the design.
pub fn solid_table(linked: Linked, saved_labels: [Text]) -> Text {
  var rows = List<List<Text>>()
  rows.push(["Solid", "Label", "X", "Y", "Z"])
  for solid, label in saved_labels {
    var row: List<Text> = ["{solid + 1}", if label.is_empty() { "-" } else { label }]
    if surface.center_of(linked, solid) is some(center) {
      for coordinate in [center.x, center.y, center.z] { row.push(coordinate.to_fixed(2)) }
    }

    rows.push(row)
  }

  unicode.format_table(rows, [:right, :left, :right, :right, :right])
}

expect number_ranges([0, 1, 2, 4, 6, 7]) == "1-3, 5, 7-8"
expect describe_end(End {}) == "square"
expect describe_end(End { miter: -225 }) == "miter 22.5° front"
expect describe_end(End { miter: 450, bevel: -5 }) == "miter 45° back, bevel 0.5° bottom"
