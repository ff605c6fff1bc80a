// Reads a printed cut list or plan back as a person would, with none of the code that wrote it.

// One line of the table. The rip and the length are in inches, and the solids are numbered from 1.
pub data Line {
  label: Text,
  quantity: Int,
  lumber: Text,
  ripped_to: F64?,
  length: F64,
  left: Settings,
  right: Settings,
  solids: List<Int>,
}

// These are in degrees, and are positive if the long point is at the back or on top.
pub data Settings { miter: F64 = 0.0, bevel: F64 = 0.0 }

pub fn lines_of(printed: Str) -> List<Line> {
  if not printed.starts_with("Label ") { return [] }
  table_with("Label", printed).map(cells => read_line(cells))
}

// The cells of each row, in the first table that has this word in it.
pub fn table_with(word: Str, printed: Str) -> List<List<Text>> {
  section = printed.split_text("\n\n").first_where(part => part.contains(word)) else return []
  section.lines()[1..].map(line => {
    line.split_text("  ").filter(cell => not cell.is_blank()).map(cell => copy cell.trim())
  })
}

// Each unrecognized solid's number, and the reason that's given for it.
pub fn unrecognized_of(printed: Str) -> List<(Int, Text)> {
  section = printed.cut_text("Unrecognized shapes\n").1 else return []
  section.cut_text("\n\n").0.lines().map(text => {
    (number, reason) = text.trim_prefix("  solid ").cut_text(": ")
    (read_number(number), copy reason else panic("it has a reason"))
  })
}

// The numbers on the last line: solids, pieces, groups and unrecognized shapes.
pub fn totals_of(printed: Str) -> List<Int> {
  last = printed.lines().last() else panic("it has totals")
  last.words().filter_map(word => word.replace(",", "").to_int())
}

fn read_line(cells: [Text]) -> Line {
  [label, quantity, lumber, length, left, right, solids] = cells else panic("it has seven columns")
  (name, width) = lumber.cut_text(" ripped to ")
  Line {
    label,
    quantity: read_number(quantity),
    lumber: name,
    ripped_to: width.map(size => read_inches(size)),
    length: read_inches(length),
    left: read_settings(left),
    right: read_settings(right),
    solids: solids.split_text(", ").list().flat_map(range => read_range(range)),
  }
}

fn read_number(text: Str) -> Int { text.to_int() else panic("it's a number") }

fn read_range(text: Str) -> List<Int> {
  (first, last) = text.cut('-')
  List.filled_by(read_number(last else first) - read_number(first) + 1, i => read_number(first) + i)
}

fn read_inches(text: Str) -> F64 {
  var inches = 0.0
  for word in (text.strip_suffix("\"") else panic("it's in inches")).words() {
    (above, below) = word.cut('/')
    inches += F64(read_number(above)) / F64(read_number(below else "1"))
  }

  inches
}

fn read_settings(text: Str) -> Settings {
  var settings = Settings {}
  for part in text.split_text(", ") {
    match part.words().list() {
      ["square"] => {}
      ["miter", angle, "back"] => settings.miter = read_degrees(angle)
      ["miter", angle, "front"] => settings.miter = -read_degrees(angle)
      ["bevel", angle, "top"] => settings.bevel = read_degrees(angle)
      ["bevel", angle, "bottom"] => settings.bevel = -read_degrees(angle)
      else => panic("it's a saw setting")
    }
  }

  settings
}

fn read_degrees(text: Str) -> F64 {
  text.strip_suffix("°")?.to_float() else panic("it's an angle")
}
