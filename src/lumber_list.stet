// Reads the lumber list, which is CSV.
import csv
import ./inches
import ./lumber { Feet, Listing, Stock, max_feet }

pub type ListError = no_lumber | missing_column(Text) | bad_line(Int, Problem)

pub table Problem | message: Text {
  no_name         | "the name is blank"
  bad_size        | "a size has to be in inches, such as 1.5 or 1 1/2"
  same_name       | "an earlier line has the same name"
  same_size       | "an earlier line has the same size, so a shape can't tell them apart"
  bad_lengths     | "lengths have to be whole feet from 1 to {max_feet}, such as 8 12 16"
  misaligned      | "it needs one cell for each column, with spaces between its lengths"
  line_break      | "a cell can't hold a line break, so each quote has to be closed on the same line"
}

pub ListError is Shown {
  fn text(self) -> Text {
    match self {
      :no_lumber => "the list has no lumber in it"
      :missing_column(name) => "the first line has no column called {name}"
      :bad_line(line, problem) => "line {line}: {problem.message}"
    }
  }
}

// Reads the columns name, thickness and width. Only a plan needs the column `lengths`, so otherwise
// that's ignored like any other, and no listing has a length.
pub fn parse(text: Str, needs_lengths: Bool) -> List<Listing> {
  var reader = open_list(text)
  if needs_lengths and not reader.names.has("lengths") { fail ListError.missing_column("lengths") }

  var listings = List<Listing>(), seen = Seen {}, first_mistake: ListError? = none
  while next_line(edit reader, needs_lengths) {
    lengths = if needs_lengths { read_lengths(reader) } else { List<Feet>() }
    stock = read_new_stock(reader, edit seen) catch mistake {
      if not needs_lengths { fail mistake }

      // A mistake in any line's lengths is named first, so this one waits until they're all read.
      if first_mistake is none { first_mistake = mistake }
      continue
    }

    listings.push(Listing { stock, lengths })
  }

  if first_mistake is some(mistake) { fail mistake }
  if listings.is_empty() { fail ListError.no_lumber }
  listings
}

fn open_list(text: Str) -> csv.Reader {
  for index, line in text.lines() {
    if starts_broken_cell(line) { fail ListError.bad_line(index + 1, :line_break) }
  }

  var reader = csv.named_reader(text, ',')
  reader.rename_columns(name => name.trim().lower_ascii())
  reader
}

// CSV lets a quoted cell run over several lines, so two ditto marks would hide a line between them.
// A line's other mistakes are left for the reader to name.
fn starts_broken_cell(line: Str) -> Bool {
  rows = csv.rows(line, ',') catch e { return e.kind is :unclosed_quote }
  rows.any(row => row.any(cell => cell.has('\r')))
}

fn next_line(edit reader: csv.Reader, needs_lengths: Bool) -> Bool {
  if not needs_lengths { return reader.next() }

  // Lengths that are separated by commas spill out of their cell, so the message explains them.
  reader.next() catch csv.ParseError { line, kind: :wrong_cell_count } {
    fail ListError.bad_line(line, :misaligned)
  }
}

fn read_lengths(reader: csv.Reader) -> List<Feet> {
  var lengths = List<Feet>()
  for word in read_cell(reader, "lengths").words() {
    lengths.push(parse_feet(word) else fail ListError.bad_line(reader.line, :bad_lengths))
  }

  lengths.sort()
  lengths.dedup()
  lengths
}

fn parse_feet(word: Str) -> Feet? { Feet.of(try word.parse_digits(10)) }

// The names and sizes of the earlier lines.
data Seen { names: Set<Text> = Set(), sizes: Set<(Size, Size)> = Set() }

fn read_new_stock(reader: csv.Reader, edit seen: Seen) -> Stock {
  stock = read_stock(reader)
  if not seen.names.add(stock.name) { fail ListError.bad_line(reader.line, :same_name) }
  if not seen.sizes.add((stock.thickness, stock.width)) {
    fail ListError.bad_line(reader.line, :same_size)
  }

  stock
}

fn read_stock(reader: csv.Reader) -> Stock {
  name = read_cell(reader, "name")
  if name.is_empty() { fail ListError.bad_line(reader.line, :no_name) }
  (a, b) = (read_size(reader, "thickness"), read_size(reader, "width"))
  Stock { name, thickness: min(a, b), width: max(a, b) }
}

fn read_cell(reader: csv.Reader, column: Str) -> Text {
  (reader.get(column) else fail ListError.missing_column(column)).trim()
}

fn read_size(reader: csv.Reader, column: Str) -> Size {
  inches.parse(read_cell(reader, column)) else fail ListError.bad_line(reader.line, :bad_size)
}
