// What to buy for a cut list, and what to saw from each board.
//
// A group's id is its position in the cut list. The report turns that into its label.
import parallel
import ./cheapest
import ./cut_list { Group }
import ./first_fit
import ./fitting { Board, Load, Part, Saw }
import ./lumber { Feet, Listing }

// Some boards that are sawn alike. Each gives one piece for each of the ids, which are in order.
pub data Row { stock: Size, boards: Size, feet: Feet, offcut: Size, group_ids: List<Size> }

// `left_out` has the ids of the groups that fit no length.
pub data Plan { rows: List<Row>, left_out: List<Size> }

pub fn Plan.pieces_left_out(self, groups: [Group]) -> Int {
  @left_out.sum(id => groups[id].solids.size)
}

// The lumber that's on sale, and the saw that will cut it.
pub data Supplies { listings: List<Listing>, saw: Saw }

fn Supplies.lengths_of(self, stock: Size) -> [Feet] { @listings[stock].lengths }

// A board is ripped once, from end to end, or not at all. So only pieces of one width can share it.
data Strip { stock: Size, ripped_to: Size? }

pub fn make(groups: [Group], supplies: Supplies) -> Plan {
  // A group is left out just if its piece fits no length, and is then named once, in order.
  claim every id, group in groups {
    result.left_out.has(id) == not fits_some_length(group, supplies)
  }

  claim every id in result.left_out { id < groups.size }
  claim every i in 1..result.left_out.size { result.left_out[i - 1] < result.left_out[i] }

  // Sawing the rows gives every other piece exactly once. This is checked on every call.
  claim every row in result.rows { is_sawable(row, groups, supplies) }
  claim every id, group in groups {
    times_sawn(result.rows, id) == if result.left_out.has(id) { 0 } else { group.solids.size }
  }

  var wanted = Map<Strip, List<Part>>(), left_out = List<Size>()
  for id, group in groups {
    if is_too_long(group, supplies) {
      left_out.push(id)
    } else {
      strip = Strip { stock: group.piece.stock, ripped_to: group.piece.ripped_to }
      wanted.get_or_insert(strip, []).push(part_for(id, groups, supplies.saw))
    }
  }

  boards = boards_by_lumber(wanted, supplies)
  by_lumber =
    parallel.filled_by(boards.size, stock => rows_for(stock, boards[stock], groups, supplies.saw))
  rows = by_lumber.flatten()
  if not gives_every_piece(rows, groups, supplies) { panic("the plan gives just what's listed") }
  Plan { rows, left_out }
}

fn is_too_long(group: Group, supplies: Supplies) -> Bool {
  claim result == not fits_some_length(group, supplies)

  alone = Load { pieces: 1, length: group.piece.length }
  not supplies.lengths_of(group.piece.stock).any(feet => supplies.saw.fits(alone, feet))
}

fn part_for(id: Size, groups: [Group], saw: Saw) -> Part {
  Group { piece, solids } = groups[id]
  Part { group_id: id, count: solids.size, length: piece.length, gap: saw.gap_for(piece.cuts) }
}

fn boards_by_lumber(wanted: Map<Strip, List<Part>>, supplies: Supplies) -> List<List<Board>> {
  strips = wanted.keys()
  packed = parallel.filled_by(strips.size, at => {
    pack(wanted[strips[at]], supplies.lengths_of(strips[at].stock), supplies.saw)
  })

  var by_lumber: List<List<Board>> = List.filled(supplies.listings.size, [])
  for at, boards in take packed { by_lumber[strips[at].stock].append(boards) }
  by_lumber
}

fn pack(parts: [Part], lengths: [Feet], saw: Saw) -> List<Board> {
  if cheapest.is_small_enough(parts) {
    cheapest.pack(parts, lengths, saw)
  } else {
    first_fit.pack(parts, lengths, saw)
  }
}

// The longest boards come first, and then the one with more of the first group where they differ.
fn rows_for(stock: Size, take boards: List<Board>, groups: [Group], saw: Saw) -> List<Row> {
  // An id past all the others ends each key, so that a board with nothing more on it comes later.
  boards.sort_by(board => (-board.feet, board.group_ids + [groups.size]))
  boards.chunks_by(board => board).map(alike => {
    Board { feet, group_ids } = alike[0]
    offcut = saw.offcut(load_of(group_ids, groups, saw), feet)
    Row { stock, boards: alike.size, feet, offcut, group_ids }
  })
}

fn load_of(ids: [Size], groups: [Group], saw: Saw) -> Load {
  claim result.pieces == ids.size and result.length == total_length(ids, groups)
  claim every id in ids { saw.gap_for(groups[id].piece.cuts) <= result.gap }

  var load = Load {}
  for id in ids { load = load.plus(part_for(id, groups, saw).one_piece()) }
  load
}

// Saws the plan on paper, before anybody buys lumber for it.
fn gives_every_piece(rows: [Row], groups: [Group], supplies: Supplies) -> Bool {
  claim if result {
    every row in rows { is_sawable(row, groups, supplies) }
  }

  claim if result {
    every id, group in groups {
      times_sawn(rows, id) == if fits_some_length(group, supplies) { group.solids.size } else { 0 }
    }
  }

  var sawn = List.filled(groups.size, 0)
  for at, row in rows {
    invariant every id in 0..groups.size { sawn[id] == times_sawn(rows[..at], id) }

    if not can_saw(row, groups, supplies) { return false }
    add_pieces(edit sawn, row)
  }

  for id, group in groups {
    wanted = if is_too_long(group, supplies) { 0 } else { group.solids.size }
    if sawn[id] != wanted { return false }
  }

  true
}

fn can_saw(row: Row, groups: [Group], supplies: Supplies) -> Bool {
  claim if result { is_sawable(row, groups, supplies) }

  row.group_ids.all(id => groups.get(id)?.piece.stock == row.stock)
    and row.group_ids.all(
      id => groups[id].piece.ripped_to == groups[row.group_ids[0]].piece.ripped_to
    )
    and supplies.lengths_of(row.stock).has(row.feet)
    and supplies.saw.fits(load_of(row.group_ids, groups, supplies.saw), row.feet)
}

fn add_pieces(edit sawn: [Int], row: Row) {
  claim every id in 0..sawn.size { sawn[id] == (old sawn)[id] + pieces_from(row, id) }

  for id in row.group_ids { sawn[id] += row.boards }
}

// ## What a plan has to do, apart from the code above

spec fn fits_some_length(group: Group, supplies: Supplies) -> Bool {
  supplies.listings.get(group.piece.stock) is some(listing)
    and any feet in listing.lengths { group.piece.length + 2 * supplies.saw.trim <= feet * 12 * 64 }
}

// The board is on sale and is its pieces' own lumber, and they all have one width. It has room for
// them and both trims, even if the cut that eats most comes between all neighbors.
spec fn is_sawable(row: Row, groups: [Group], supplies: Supplies) -> Bool {
  supplies.listings.get(row.stock) is some(listing)
    and listing.lengths.has(row.feet)
    and every id in row.group_ids {
      groups.get(id) is some(group)
        and group.piece.stock == row.stock
        and row.group_ids.all(
          other => groups.get(other) is some(mate) and mate.piece.ripped_to == group.piece.ripped_to
        )
        and total_length(row.group_ids, groups)
            + 2 * supplies.saw.trim
            + (row.group_ids.size - 1) * supplies.saw.gap_for(group.piece.cuts)
          <= row.feet * 12 * 64
    }
}

spec fn total_length(ids: [Size], groups: [Group]) -> Int {
  ids.sum(id => groups.get(id)?.piece.length else 0)
}

spec fn times_sawn(rows: [Row], id: Int) -> Int { rows.sum(row => pieces_from(row, id)) }

spec fn pieces_from(row: Row, id: Int) -> Int {
  row.boards * row.group_ids.count(each => each == id)
}
