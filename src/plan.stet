// What to buy for a cut list, and what to saw from each board. A label is a position in the list.
import parallel
import ./cheapest
import ./cut_list { Group }
import ./first_fit
import ./fitting { Board, Load, Part, Saw }
import ./lumber { Feet }

// Some boards that are sawn alike. Each gives one piece for each of the labels, which are in order.
pub data Row { stock: Size, boards: Size, feet: Feet, offcut: Size, labels: List<Size> }

pub data Plan { rows: List<Row>, left_out: List<Size> }

pub fn Plan.pieces_left_out(self, groups: [Group]) -> Int {
  @left_out.sum(label => groups[label].solids.size)
}

// The lengths that each lumber is sold in, shortest first, and the saw that will cut them.
pub data Supplies { lengths: List<List<Feet>>, saw: Saw }

pub fn make(groups: [Group], supplies: Supplies) -> Plan {
  (lengths, saw) = (supplies.lengths, supplies.saw)
  var wanted: List<List<Part>> = List.filled(lengths.size, []), left_out = List<Size>()
  for label, group in groups {
    part = part_for(label, groups, saw)
    if lengths[group.piece.stock].any(feet => saw.fits(part.one_piece(), feet)) {
      wanted[group.piece.stock].push(part)
    } else {
      left_out.push(label)
    }
  }

  rows = parallel.filled_by(wanted.size, stock => {
    rows_for(stock, pack(wanted[stock], lengths[stock], saw), groups, saw)
  })

  Plan { rows: rows.flatten(), left_out }
}

fn part_for(label: Size, groups: [Group], saw: Saw) -> Part {
  Group { piece, solids } = groups[label]
  Part { label, count: solids.size, length: piece.length, gap: saw.gap_for(piece.cuts) }
}

fn pack(parts: [Part], lengths: [Feet], saw: Saw) -> List<Board> {
  if cheapest.is_small_enough(parts) {
    cheapest.pack(parts, lengths, saw)
  } else {
    first_fit.pack(parts, lengths, saw)
  }
}

// The longest boards come first, and then the one with more of the first label where they differ.
fn rows_for(stock: Size, take boards: List<Board>, groups: [Group], saw: Saw) -> List<Row> {
  // A board whose pieces have run out has fewer of the next label, so it ends with one past them
  // all.
  boards.sort_by(board => (-board.feet, board.labels + [groups.size]))
  boards.chunks_by(board => board).map(alike => {
    Board { feet, labels } = alike[0]
    offcut = saw.offcut(load_of(labels, groups, saw), feet)
    Row { stock, boards: alike.size, feet, offcut, labels }
  })
}

fn load_of(labels: [Size], groups: [Group], saw: Saw) -> Load {
  var load = Load {}
  for label in labels { load = load.plus(part_for(label, groups, saw).one_piece()) }
  load
}
