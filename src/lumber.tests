fn complaint(text: Str) -> Text {
  _ = parse(text) catch e { return "{e}" }
  "none"
}

test "a list from a spreadsheet is read" {
  expect parse("\u{feff}Width, Name ,price,thickness\r\n5 1/2, 5/4x6 ,9,1\r\n\r\n1.5,2x4,4,3.5\r\n")
    == [
      Stock { name: "5/4x6", thickness: 64, width: 352 },
      Stock { name: "2x4", thickness: 96, width: 224 },
    ]
}

test "a mistake in the list is named" {
  head = "name,thickness,width\n2x4,1.5,3.5\n"
  expect complaint(each("", "name,thickness,width\n")) == "the list has no lumber in it"
  expect complaint("name,width\n2x4,3.5\n") == "the first line has no column called thickness"
  expect complaint("{head} ,1,2\n") == "line 3: the name is blank"
  expect complaint("{head}2x6,1.5,wide\n")
    == "line 3: a size has to be in inches, such as 1.5 or 1 1/2"
  expect complaint("{head}2x4,2,4\n") == "line 3: an earlier line has the same name"
  expect complaint("{head}cedar,3 1/2,1 1/2\n")
    == "line 3: an earlier line has the same size, so a shape can't tell them apart"
  expect parse("{head}2x6,1.5\n") fails csv.ParseError { line: 3, kind: :wrong_cell_count }
}

test "the closest lumber wins, and then the first" {
  list = parse("name,thickness,width\ndry,1.5,5.5\nwet,1.5,5 17/32\n")
  expect [349, 350, 352, 353, 354, 356, 357].map(width => find(list, 96, width))
    == [none, 0, 0, 0, 1, 1, none]
  expect find(list, 99, 352) is none
}

test "lumber that's off in one size is closer than lumber that's as far off in both" {
  list = parse("name,thickness,width\ndry,1.5,5.5\nwet,1.5,5 17/32\n")
  expect find(list, 98, 354) == 1
}

test "a rip comes from the narrowest lumber that's wider, and within 1/32\" of its thickness" {
  list = parse("name,thickness,width\n2x8,1.5,7.25\n2x4,1.5,3.5\n2x6,1.5,5.5\n4x4,3.5,3.5\n")
  expect [96, 223, 224, 351, 352, 463, 464].map(width => find_wider(list, 96, width))
    == [1, 1, 2, 2, 0, 0, none]
  expect [93, 94, 98, 99].map(thickness => find_wider(list, thickness, 200)) == [none, 1, 1, none]
}

test "of lumber that's equally narrow, the closest thickness wins, and then the first" {
  list = parse("name,thickness,width\ntrue,1,9\nthick,1 1/32,7\nover,1 1/64,7\nunder,63/64,7\n")
  expect [63, 64, 65, 66].map(thickness => find_wider(list, thickness, 200)) == [3, 2, 2, 1]
}

const sold_head = "name,thickness,width, Lengths\n2x4,1.5,3.5,8\n"

fn lengths_complaint(text: Str) -> Text {
  _ = parse_lengths(text) catch e { return "{e}" }
  "none"
}

test "lengths may be in any order, repeated or blank" {
  expect parse_lengths("{sold_head}2x6,1.5,5.5, 16  1 100 8 16\n\n2x8,1.5,7.25, \n")
    == [[8], [1, 8, 16, 100], []]
}

test "a mistake in the lengths is named, but only if they're asked for" {
  bad = each("0", "101", "10.5", "8.0", "-8", "+8", "8'", "8;12", "1e1", "99999999999999999999")
  text = "{sold_head}2x6,1.5,5.5,12 {bad}\n"
  expect lengths_complaint(text)
    == "line 3: lengths have to be whole feet from 1 to 100, such as 8 12 16"
  expect parse(text).size == 2
}

test "a missing column or cell for the lengths is named" {
  expect lengths_complaint(each("", "name,thickness,width\n2x4,1.5,3.5\n"))
    == "the first line has no column called lengths"
  expect lengths_complaint(sold_head + each("2x6,1.5,5.5\n", "2x6,1.5,5.5,8,12\n"))
    == "line 3: it needs one cell for each column, with spaces between its lengths"
}

// ## No line is skipped

// What somebody might type in a column that's ignored.
table Note   | text: Str {
  blank      | ""
  word       | "cedar"
  ditto      | "\""
  inch_mark  | "16\""
  opening    | "\"see below"
  quoted     | "\"no. 2, 16\"\" apart\""
  two_quotes | "\"\""
}

// The heading and three lumbers each have a note before their sizes, and one after.
test "a list that's accepted gives the lumber on every one of its lines" (
  notes: [(Note, Note); 4],
  endings: [u8; 4],
) {
  var text = ""
  for at, (before, after) in notes {
    (name, sizes) = if at == 0 {
      ("name", "thickness,width,lengths")
    } else {
      ("{at}", "1,{at},{at}")
    }

    ending = ["\n", "\r\n", "\n\n", "\r"][endings[at] % 4]
    text.add("{name},{before.text},{sizes},{after.text}{ending}")
  }

  if complaint(text) == "none" {
    expect parse(text).map(stock => (stock.name, stock.width))
      == [("1", 64), ("2", 128), ("3", 192)]
  }

  if lengths_complaint(text) == "none" { expect parse_lengths(text) == [[1], [2], [3]] }
}

// Whatever the rest of the list then seems to say, that's the line to mend.
test "the first cell with a line break is the one that's named" (
  blank_lines: u8,
  column: u8,
  is_heading: Bool,
  later: (Note, Note),
) {
  var cells: List<Text> = ["2x6", "1.5", "5.5", "8", ""]
  cells[column % 5] = "\"a{each("\n", "\r\n", "\r")}b\""
  above = "\n".repeat(blank_lines % 3)
    + if is_heading { "" } else { "name,thickness,width,lengths,\n" }
  text = "{above}{cells.join(",")}\n2x8,1.5,7.25,8,{later.0.text}\n2x4,1.5,3.5,8,{later.1.text}\n"
  start = "line {above.count("\n") + 1}: a cell can't hold a line break"
  expect complaint(text).starts_with(start) and lengths_complaint(text).starts_with(start)
}
