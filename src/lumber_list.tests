import server/scenarios { CommandResult }
import ./main { with_tool }
import ./sample
import ./testing/commands {
  after_sample_list, cut_sample, model_of, refusal, sample_list, sample_lumber, sample_plan,
  saved_deck,
}
import ./testing/printout

fn stocks_in(text: Str) -> List<Stock> {
  parse(text, needs_lengths: false).map(listing => listing.stock)
}

fn lengths_in(text: Str) -> List<List<Feet>> {
  parse(text, needs_lengths: true).map(listing => listing.lengths)
}

fn complaint(text: Str, needs_lengths: Bool = false) -> Text {
  _ = parse(text, needs_lengths) catch e { return "{e}" }
  "none"
}

fn lengths_complaint(text: Str) -> Text { complaint(text, needs_lengths: true) }

// ## Names and sizes

test "a list from a spreadsheet is read" {
  expect stocks_in(
    "\u{feff}Width, Name ,price,thickness\r\n5 1/2, 5/4x6 ,9,1\r\n\r\n1.5,2x4,4,3.5\r\n"
  )
    == [
      Stock { name: "5/4x6", thickness: 64, width: 352 },
      Stock { name: "2x4", thickness: 96, width: 224 },
    ]
}

test "a mistake in the list is named" {
  head = "name,thickness,width\n2x4,1.5,3.5\n"
  expect complaint(each("", "name,thickness,width\n")) == "the list has no lumber in it"
  expect complaint("name,width\n2x4,3.5\n") == "the first line has no column called thickness"
  expect complaint("{head} ,1,2\n") == "line 3: the name is blank"
  expect complaint("{head}2x6,1.5,wide\n")
    == "line 3: a size has to be in inches, such as 1.5 or 1 1/2"
  expect complaint("{head}2x4,2,4\n") == "line 3: an earlier line has the same name"
  expect complaint("{head}cedar,3 1/2,1 1/2\n")
    == "line 3: an earlier line has the same size, so a shape can't tell them apart"
  expect stocks_in("{head}2x6,1.5\n") fails csv.ParseError { line: 3, kind: :wrong_cell_count }
}

// The sample's lumber list, with this thickness and width for its decking.
fn with_decking(sizes: Str) -> List<u8> { sample_lumber.replace("5/4x6,1,5 1/2", "5/4x6,{sizes}") }

test "a lumber list with a fraction that's a whole inch is refused" with scenarios {
  with_tool(() => {
    expect cut_sample("", with_decking(each("4/4,5 1/2", "1,4 2/2")))
      == refusal("lumber: line 10: a size has to be in inches, such as 1.5 or 1 1/2")
  })
}

test "decking that's listed as 5.465\" wide matches the sample's" with scenarios {
  with_tool(() => {
    expect cut_sample("", with_decking("1,5.465"))
      == CommandResult { stdout: sample_list.utf8_lossy() }
  })
}

test "decking that's listed as 5.455\" wide doesn't match the sample's" with scenarios {
  with_tool(() => {
    ran = cut_sample("", with_decking("1,5.455"))
    expect ran.exit_code == 0
    expect printout.lines_of(ran.stdout)
      == printout.lines_of(sample_list.utf8_lossy()).filter(line => line.lumber != "5/4x6")

    var unrecognized = List<(Int, Text)>()
    for solid in 1..=64 {
      if solid is 1 | 2 | 53 | 54 {
        unrecognized.push((solid, "not a plain board with one straight cut at each end"))
      } else if solid >= 30 {
        unrecognized.push((solid, "no lumber in the list is 1\" x 5 1/2\""))
      }
    }

    expect printout.unrecognized_of(ran.stdout) == unrecognized
    expect printout.totals_of(ran.stdout) == [66, 29, 9, 37]
  })
}

// ## Lengths

const sold_head = "name,thickness,width, Lengths\n2x4,1.5,3.5,8\n"

test "lengths may be in any order, repeated or blank" {
  expect lengths_in("{sold_head}2x6,1.5,5.5, 16  1 100 8 16\n\n2x8,1.5,7.25, \n")
    == [[8], [1, 8, 16, 100], []]
}

test "a mistake in the lengths is named, but only if they're asked for" {
  bad = each("0", "101", "10.5", "8.0", "-8", "+8", "8'", "8;12", "1e1", "99999999999999999999")
  text = "{sold_head}2x6,1.5,5.5,12 {bad}\n"
  expect lengths_complaint(text)
    == "line 3: lengths have to be whole feet from 1 to 100, such as 8 12 16"
  expect stocks_in(text).size == 2
}

test "a missing column or cell for the lengths is named" {
  expect lengths_complaint(each("", "name,thickness,width\n2x4,1.5,3.5\n"))
    == "the first line has no column called lengths"
  expect lengths_complaint(sold_head + each("2x6,1.5,5.5\n", "2x6,1.5,5.5,8,12\n"))
    == "line 3: it needs one cell for each column, with spaces between its lengths"
}

test "a plan names a mistake in the lengths before an earlier one in a name or a size"
    with scenarios {
  (earlier, without_plan) = each(
    (",1.5,5.5,8", "the name is blank"),
    ("2x6,1.5,wide,8", "a size has to be in inches, such as 1.5 or 1 1/2"),
    ("2x4,1.5,5.5,8", "an earlier line has the same name"),
  )

  (later, with_plan) = each(
    ("2x8,1.5,7.25,8,12", "it needs one cell for each column, with spaces between its lengths"),
    ("2x8,1.5,7.25,101", "lengths have to be whole feet from 1 to 100, such as 8 12 16"),
  )

  with_tool(() => {
    text = "{sold_head}{earlier}\n{later}\n"
    expect cut_sample("--plan", text) == refusal("lumber: line 4: {with_plan}")
    expect cut_sample("", text) == refusal("lumber: line 3: {without_plan}")

    // With sound lengths, a plan names the first of the other mistakes.
    expect cut_sample("--plan", "{sold_head}{earlier}\n,1.5,7.25,8\n")
      == refusal("lumber: line 3: {without_plan}")
  })
}

// ## No line is skipped

// What somebody might type in a column that's ignored.
table Note   | text: Str {
  blank      | ""
  word       | "cedar"
  ditto      | "\""
  inch_mark  | "16\""
  opening    | "\"see below"
  quoted     | "\"no. 2, 16\"\" apart\""
  two_quotes | "\"\""
}

// The heading and three lumbers each have a note before their sizes, and one after.
test "a list that's accepted gives the lumber on every one of its lines" (
  notes: [(Note, Note); 4],
  endings: [u8; 4],
) {
  var text = ""
  for at, (before, after) in notes {
    (name, sizes) = if at == 0 {
      ("name", "thickness,width,lengths")
    } else {
      ("{at}", "1,{at},{at}")
    }

    ending = ["\n", "\r\n", "\n\n", "\r"][endings[at] % 4]
    text.add("{name},{before.text},{sizes},{after.text}{ending}")
  }

  if complaint(text) == "none" {
    expect stocks_in(text).map(stock => (stock.name, stock.width))
      == [("1", 64), ("2", 128), ("3", 192)]
  }

  if lengths_complaint(text) == "none" { expect lengths_in(text) == [[1], [2], [3]] }
}

// Whatever the rest of the list then seems to say, that's the line to mend.
test "the first cell with a line break is the one that's named" (
  blank_lines: u8,
  column: u8,
  is_heading: Bool,
  later: (Note, Note),
) {
  var cells: List<Text> = ["2x6", "1.5", "5.5", "8", ""]
  cells[column % 5] = "\"a{each("\n", "\r\n", "\r")}b\""
  above = "\n".repeat(blank_lines % 3)
    + if is_heading { "" } else { "name,thickness,width,lengths,\n" }
  text = "{above}{cells.join(",")}\n2x8,1.5,7.25,8,{later.0.text}\n2x4,1.5,3.5,8,{later.1.text}\n"
  start = "line {above.count("\n") + 1}: a cell can't hold a line break"
  expect complaint(text).starts_with(start) and lengths_complaint(text).starts_with(start)
}

const noted_lumber = """
  name,thickness,width,lengths,notes
  4x4,3 1/2,3 1/2,8 10 12,treated
  2x10,1 1/2,9 1/4,12 16,ditto
  2x8,1 1/2,7 1/4,8 12 16,ditto
  2x4,1 1/2,3 1/2,8 10 12,cedar
  5/4x6,1,5 1/2,8 10 12 16,

  """

const notes_first = """
  name,notes,thickness,width,lengths
  4x4,treated,3 1/2,3 1/2,8 10 12
  2x10,",1 1/2,9 1/4,12 16
  2x8,",1 1/2,7 1/4,8 12 16
  2x4,cedar,1 1/2,3 1/2,8 10 12
  5/4x6,cedar,1,5 1/2,8 10 12 16

  """

test "ditto marks, or a note or heading of two lines, are refused" with scenarios {
  (line, text) = each(
    (3, noted_lumber.replace("ditto", "\"")),
    (3, copy notes_first),
    (5, noted_lumber.replace("cedar", "\"cedar,\nspecial order\"")),
    (1, noted_lumber.replace("notes", "\"yard\nnotes\"").replace("\n", "\r\n")),
  )

  options = each("", "--plan")
  problem = "a cell can't hold a line break, so each quote has to be closed on the same line"
  with_tool(() => {
    expect cut_sample(options, text) == refusal("lumber: line {line}: {problem}")
    expect saved_deck() == model_of(sample.deck())
  })
}

test "quoted cells without a line break are read" with scenarios {
  quoted = noted_lumber
    .replace("treated", `"treated, no. 2"`)
    .replace("ditto", "\"\"\"\"")
    .replace("cedar", `"16"" on center"`)
    .replace(",\n", ",\"\"\n")
    .replace("\n", "\r\n")
  with_tool(() => {
    expect cut_sample("--plan", quoted)
      == CommandResult { stdout: after_sample_list(sample_plan.utf8_lossy()) }
  })
}
