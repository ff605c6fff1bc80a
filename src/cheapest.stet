// Plans a few pieces, all of one width of one lumber, with the fewest feet possible.
//
// A selection is some of the pieces. It's held as a number with a digit for each group, which says
// how many of that group's pieces it has. So putting two selections together adds their numbers.
// The search finds the cheapest boards for every selection, by adding one board at a time.
import ./fitting { Board, Load, Part, Saw }
import ./lumber { Feet, max_feet }

const most_pieces = 40

// These have at most 14,641 selections. The work grows almost with the square of that number.
pub fn is_small_enough(parts: [Part]) -> Bool {
  pieces = parts.sum(part => part.count)
  pieces <= 12 or (pieces <= most_pieces and parts.size <= 4)
}

// On a tie, it buys the fewest of the longest length, then of the next, and so on. The lengths are
// shortest first, and each piece has to fit one of them.
pub fn pack(parts: [Part], lengths: [Feet], saw: Saw) -> List<Board> {
  require is_small_enough(parts)

  selections = Selections(parts, lengths, saw)
  var search = Search(selections.shortest.size)
  for feet, choices in selections.by_length() {
    if choices.is_empty() { continue }
    price = search.price_next_length(feet)
    for board in choices {
      // If shorter boards hold the same pieces for less, this one is never worth buying.
      if price < search.costs[board] { search.offer(board, price, selections) }
    }
  }

  var boards = List<Board>(), remaining = selections.shortest.size - 1
  while remaining > 0 {
    board = search.last_boards[remaining]
    feet = selections.shortest[board] else panic("each piece fits some length")
    boards.push(Board { feet, group_ids: selections.group_ids_in(board) })
    remaining -= board
  }

  boards
}

// One group's place in a selection's number.
data Digit { group_id: Size, count: Size, place: Size }

fn Digit.of(self, selection: Size) -> Size { selection / @place % (@count + 1) }

// Has the shortest board that holds each selection, if any does. The first selection is empty, and
// the last has every piece.
data Selections { digits: List<Digit>, shortest: List<Feet?> }

fn Selections.new(parts: [Part], lengths: [Feet], saw: Saw) -> Selections {
  var digits = List<Digit>(), loads: List<Load> = [Load {}]
  for part in parts {
    place = loads.size
    digits.push(Digit { group_id: part.group_id, count: part.count, place })
    for fewer in 0..place * part.count { loads.push(loads[fewer].plus(part.one_piece())) }
  }

  Selections { digits, shortest: loads.map(load => saw.shortest_for(load, lengths)) }
}

// For each number of feet, the selections whose shortest board is that long, in order.
fn Selections.by_length(self) -> List<List<Size>> {
  var lists: List<List<Size>> = List.filled(max_feet + 1, [])
  for selection in 1..@shortest.size {
    if @shortest[selection] is some(feet) { lists[feet].push(selection) }
  }

  lists
}

fn Selections.group_ids_in(self, selection: Size) -> List<Size> {
  @digits.flat_map(digit => List.filled(digit.of(selection), digit.group_id))
}

// The selections that only use these digits and are worth adding this board to, in order.
fn Selections.partners_of(self, board: Size, digits: [Digit]) -> List<Size> {
  var partners: List<Size> = [0]
  for digit in digits {
    others = digit.count - digit.of(board)

    // If the board has room for another of these, it may as well take one from its partner.
    if others == 0 or @shortest[board + digit.place] == @shortest[board] { continue }
    for fewer in 0..partners.size * others { partners.push(partners[fewer] + digit.place) }
  }

  partners
}

// A cost is the feet that are bought times this, plus a smaller number that breaks ties.
const per_foot = 1 << 50

// This is more than it costs to buy the longest board for every piece.
const unreached = (most_pieces * max_feet + 1) * per_foot

// Has the least cost so far of each selection, and the board that was added last to reach it.
data Search { costs: List<Int>, last_boards: List<Size> }

fn Search.new(selections: Size) -> Search {
  Search {
    costs: List.filled_by(selections, selection => if selection == 0 { 0 } else { unreached }),
    last_boards: List.filled(selections, 0),
  }
}

// Returns the cost of a board that's longer than any so far. In a tie, one of these outweighs all
// the shorter boards together.
fn Search.price_next_length(edit self, feet: Size) -> Int {
  // A cost's tie-breaker may come to have a board of this length for every piece.
  if @largest_tie() >= per_foot / (most_pieces + 1) { @renumber_ties() }
  feet * per_foot + @largest_tie() + 1
}

fn Search.largest_tie(self) -> Int {
  var largest = 0
  for cost in @costs { largest = max(largest, cost % per_foot) }
  largest
}

// Makes the tie-breakers small again, and keeps the costs in the same order.
fn Search.renumber_ties(edit self) {
  var distinct = copy @costs
  distinct.sort_by_int(cost => cost)
  distinct.dedup()
  for edit cost in @costs {
    if cost < unreached {
      cost = cost / per_foot * per_foot + distinct.partition_point(other => other < cost)
    }
  }
}

// Tries adding a board to each partner. They go in order, so that it can be added more than once.
fn Search.offer(edit self, board: Size, price: Int, selections: Selections) {
  // A partner is the sum of its high and low digits, which saves listing them all.
  middle = selections.digits.size / 2
  lows = selections.partners_of(board, selections.digits[..middle])
  for high in selections.partners_of(board, selections.digits[middle..]) {
    for low in lows {
      cost = @costs[high + low] + price
      if cost < @costs[high + low + board] {
        @costs[high + low + board] = cost
        @last_boards[high + low + board] = board
      }
    }
  }
}
