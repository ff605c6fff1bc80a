// Plans a lumber order slowly, from the owner's words and with none of the code that does it.
import ../fitting { Board, Part, Saw }
import ../lumber { Feet }

// The pieces of one width of a lumber, and what it's sold in. Each part's id is its position.
pub data Job { parts: List<Part>, lengths: List<Feet>, saw: Saw }

// Makes a job from generated numbers, with a count for each group. Pieces are a whole number of
// `grain` 64ths, so a coarse grain gives many exact fits and ties.
pub fn job_of(counts: [Int], grain: Int, pick: fn(Int) -> Int) -> Job {
  saw = Saw { trim: [0, 0, 32, 768][pick(4)] }
  most = [6, 16, 100][pick(3)]
  var lengths: List<Feet> = List.filled_by([1, 2, 3, 30][pick(4)], _ => 3 + pick(most - 2))
  lengths.sort()
  lengths.dedup()

  room = lengths[lengths.size - 1] * 768 - 2 * saw.trim
  gaps = [[0, 0, 0], [8, 8, 8], [8, 12, 16], [0, 192, 768]][pick(4)]
  parts = List.filled_by(counts.size, group_id => Part {
    group_id,
    count: counts[group_id],
    length: grain * (1 + pick(room / grain) / [1, 2, 5][pick(3)]),
    gap: gaps[pick(3)],
  })

  Job { parts, lengths, saw }
}

// The group of each piece, in order.
pub fn Job.pieces(self) -> List<Size> {
  @parts.flat_map(part => List.filled(part.count, part.group_id))
}

pub fn Job.holds(self, feet: Int, group_ids: [Size]) -> Bool {
  gap = group_ids.map(group_id => @parts[group_id].gap).max() else 0
  group_ids.sum(group_id => @parts[group_id].length) + 2 * @saw.trim + (group_ids.size - 1) * gap
    <= feet * 12 * 64
}

fn Job.shortest(self, group_ids: [Size]) -> Feet? {
  @lengths.filter(feet => @holds(feet, group_ids)).min()
}

pub fn Job.as_the_owner_would(self) -> List<Board> {
  longest = @lengths.max() else panic("it's sold")
  var boards = List<List<Size>>()
  for group_id in @pieces() {
    match boards.find_where(board => @holds(longest, board + [group_id])) {
      some(at) => boards[at].push(group_id)
      none => boards.push([group_id])
    }
  }

  boards.map(group_ids => Board { feet: @shortest(group_ids) else panic("it fits"), group_ids })
}

// The lengths to buy, longest first. It tries every first board, and then the best for what's left.
pub fn Job.least_possible(self) -> List<Int> {
  var known = Map<List<Size>, List<Int>>()
  @best_for(@pieces(), edit known)
}

fn Job.best_for(self, pieces: [Size], edit known: Map<List<Size>, List<Int>>) -> List<Int> {
  if pieces.is_empty() { return [] }
  if known.get(pieces) is some(order) { return order }

  var orders = List<List<Int>>()
  for (others, rest) in splits_of(pieces[1..]) {
    feet = @shortest(others + [pieces[0]]) else continue
    orders.push((@best_for(rest, edit known) + [feet]).sorted().reversed())
  }

  // Of two orders, the one with fewer of the longest length is the first to have a shorter board.
  best = orders.min_by(order => (order.sum(), order[..])) else panic("each piece fits alone")
  known[copy pieces] = best
  best
}

// Every way to take some of the pieces, with those that are left.
fn splits_of(pieces: [Size]) -> List<(List<Size>, List<Size>)> {
  var splits: List<(List<Size>, List<Size>)> = [([], [])]
  for run in pieces.chunks_by(group_id => group_id) {
    splits = splits.flat_map(((taken, left)) => {
      List.filled_by(run.size + 1, count => (taken + run[..count], left + run[count..]))
    })
  }

  splits
}
