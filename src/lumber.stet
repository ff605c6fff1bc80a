// The lumber list, and which of its sizes a cross section is or can be ripped from.
import csv
import ./inches

// How far a drawing may be from the list in each direction: 1/32".
pub const slack = 2

// Sizes are in 64ths of an inch, and the thickness is the smaller one.
pub data Stock { name: Text, thickness: Size, width: Size }

// A length that lumber is sold in.
pub type Feet = Int where 1 <= it <= 100

pub type ListError = no_lumber | missing_column(Text) | bad_line(Int, Problem)

pub table Problem | message: Str {
  no_name         | "the name is blank"
  bad_size        | "a size has to be in inches, such as 1.5 or 1 1/2"
  same_name       | "an earlier line has the same name"
  same_size       | "an earlier line has the same size, so a shape can't tell them apart"
  bad_lengths     | "lengths have to be whole feet from 1 to 100, such as 8 12 16"
  misaligned      | "it needs one cell for each column, with spaces between its lengths"
  line_break      | "a cell can't hold a line break, so each quote has to be closed on the same line"
}

pub ListError is Shown {
  fn text(self) -> Text {
    match self {
      :no_lumber => "the list has no lumber in it"
      :missing_column(name) => "the first line has no column called {name}"
      :bad_line(line, problem) => "line {line}: {problem.message}"
    }
  }
}

// Reads CSV with the columns name, thickness and width. Any others are ignored.
pub fn parse(text: Str) -> List<Stock> {
  var reader = open_list(text)
  var list = List<Stock>(), names = Set<Text>(), sizes = Set<(Size, Size)>()
  while reader.next() {
    stock = read_stock(reader)
    if not names.add(stock.name) { fail ListError.bad_line(reader.line, :same_name) }
    if not sizes.add((stock.thickness, stock.width)) {
      fail ListError.bad_line(reader.line, :same_size)
    }

    list.push(stock)
  }

  if list.is_empty() { fail ListError.no_lumber }
  list
}

// Reads the column `lengths`, which only a plan needs. Returns each lumber's, shortest first.
pub fn parse_lengths(text: Str) -> List<List<Feet>> {
  var reader = open_list(text), sold = List<List<Feet>>()
  if not reader.names.has("lengths") { fail ListError.missing_column("lengths") }

  loop {
    // Lengths that are separated by commas spill out of their cell.
    has_line = reader.next() catch csv.ParseError { line, kind: :wrong_cell_count } {
      fail ListError.bad_line(line, :misaligned)
    }

    if not has_line { return sold }
    sold.push(read_lengths(reader))
  }
}

fn open_list(text: Str) -> csv.Reader {
  for index, line in text.lines() {
    if starts_broken_cell(line) { fail ListError.bad_line(index + 1, :line_break) }
  }

  var reader = csv.named_reader(text, ',')
  reader.rename_columns(name => name.trim().lower_ascii())
  reader
}

// CSV lets a quoted cell run over several lines, so two ditto marks would hide a line between them.
// A line's other mistakes are left for the reader to name.
fn starts_broken_cell(line: Str) -> Bool {
  rows = csv.rows(line, ',') catch e { return e.kind is :unclosed_quote }
  rows.any(row => row.any(cell => cell.has('\r')))
}

fn read_lengths(reader: csv.Reader) -> List<Feet> {
  var lengths = List<Feet>()
  for word in read_cell(reader, "lengths").words() {
    lengths.push(parse_feet(word) else fail ListError.bad_line(reader.line, :bad_lengths))
  }

  lengths.sort()
  lengths.dedup()
  lengths
}

fn parse_feet(word: Str) -> Feet? { Feet.of(try word.parse_digits(10)) }

fn read_stock(reader: csv.Reader) -> Stock {
  name = read_cell(reader, "name")
  if name.is_empty() { fail ListError.bad_line(reader.line, :no_name) }
  (a, b) = (read_size(reader, "thickness"), read_size(reader, "width"))
  Stock { name, thickness: min(a, b), width: max(a, b) }
}

fn read_cell(reader: csv.Reader, column: Str) -> Text {
  (reader.get(column) else fail ListError.missing_column(column)).trim()
}

fn read_size(reader: csv.Reader, column: Str) -> Size {
  inches.parse(read_cell(reader, column)) else fail ListError.bad_line(reader.line, :bad_size)
}

// Matches a board as it lies on the saw. On its edge it's still the same lumber, which fits that
// way up only if it's square, or nearly so.
pub fn find_as_laid(list: [Stock], height: Size, depth: Size) -> Size? {
  claim match find(list, min(height, depth), max(height, depth)) {
    some(at) if is_within_a_32nd(list[at], height, depth) => result == at
    else => result is none
  }

  claim if result is some(at) {
    at < list.size and not has_closer(list, list[at], height, depth)
  }

  at = try find(list, min(height, depth), max(height, depth))
  if misfit(list[at], height, depth) <= slack { at } else { none }
}

// Returns the position of the closest lumber that fits, and the first of them if there's a tie.
fn find(list: [Stock], thickness: Size, width: Size) -> Size? {
  claim (result is none) == every stock in list { not is_within_a_32nd(stock, thickness, width) }
  claim if result is some(at) {
    at < list.size and is_within_a_32nd(list[at], thickness, width)
  }

  claim if result is some(at) {
    every stock in list {
      misfit(list[at], thickness, width) <= misfit(stock, thickness, width)
    }
  }

  claim if thickness <= width and result is some(at) {
    not has_closer(list, list[at], thickness, width)
  }

  // Most readings of a solid fit nothing, and that's much quicker to tell than which is closest.
  if not list.any(
    stock => stock.has_thickness(thickness) and (stock.width - width).abs() <= slack
  ) {
    return none
  }

  list.find_min_by(stock => {
    total = (stock.thickness - thickness).abs() + (stock.width - width).abs()
    (misfit(stock, thickness, width), total)
  })
}

// Returns the position of the narrowest lumber that's wider than this, and has its thickness. On a
// tie the closest thickness wins, and then the first.
pub fn find_wider(list: [Stock], thickness: Size, width: Size) -> Size? {
  claim (result is none) == every stock in list { not can_rip(stock, thickness, width) }
  claim if result is some(at) { is_best_to_rip(list, at, thickness, width) }

  at = try list.find_min_by(stock => {
    (not stock.is_wider(thickness, width), stock.width, (stock.thickness - thickness).abs())
  })

  if list[at].is_wider(thickness, width) { at } else { none }
}

// A steel plate under a post has the post's cross section, but nobody should saw it.
pub fn is_slice(length: Size, thickness: Size) -> Bool { length == 0 or length + slack < thickness }

fn Stock.is_wider(self, thickness: Size, width: Size) -> Bool {
  @has_thickness(thickness) and @width > width
}

fn Stock.has_thickness(self, thickness: Size) -> Bool { (@thickness - thickness).abs() <= slack }

fn misfit(stock: Stock, thickness: Size, width: Size) -> Int {
  max((stock.thickness - thickness).abs(), (stock.width - width).abs())
}

spec fn is_within_a_32nd(stock: Stock, thickness: Int, width: Int) -> Bool {
  -2 <= stock.thickness - thickness <= 2 and -2 <= stock.width - width <= 2
}

// Some lumber is nearer than the chosen one to a cross section, whichever way up that was measured:
// it's nearer in one size, and no farther in the other.
pub spec fn has_closer(list: [Stock], chosen: Stock, a: Int, b: Int) -> Bool {
  any stock in list {
    thickness_gain = (chosen.thickness - min(a, b)).abs() - (stock.thickness - min(a, b)).abs()
    width_gain = (chosen.width - max(a, b)).abs() - (stock.width - max(a, b)).abs()
    thickness_gain >= 0 and width_gain >= 0 and thickness_gain + width_gain > 0
  }
}

pub spec fn can_rip(stock: Stock, thickness: Int, width: Int) -> Bool {
  stock.width > width and -2 <= stock.thickness - thickness <= 2
}

pub spec fn is_best_to_rip(list: [Stock], chosen: Size, thickness: Int, width: Int) -> Bool {
  list.get(chosen) is some(best) and can_rip(best, thickness, width) and every at, other in list {
    (best_miss, other_miss) =
      ((best.thickness - thickness).abs(), (other.thickness - thickness).abs())
    if can_rip(other, thickness, width) {
      best.width < other.width
        or (best.width == other.width
          and (best_miss < other_miss or (best_miss == other_miss and chosen <= at)))
    }
  }
}
