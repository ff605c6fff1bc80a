import random
import ./testing/by_hand { Job }

fn expect_least_possible(job: Job) {
  boards = pack(job.parts, job.lengths, job.saw)
  expect boards.flat_map(board => board.group_ids).sorted() == job.pieces()
  expect boards.all(board => job.holds(board.feet, board.group_ids) and board.group_ids.is_sorted())
  expect boards.map(board => Int(board.feet)).sorted().reversed() == job.least_possible()
}

fn job_from(seed: u32, most_groups: Int, most_of_each: Int) -> Job {
  var rng = random.new(u64(seed))
  counts = List.filled_by(1 + rng.below(most_groups), _ => 1 + rng.below(most_of_each))
  by_hand.job_of(counts, [4, 192, 768][rng.below(3)], limit => rng.below(limit))
}

test "a small order buys the least possible, for few groups or many" (seed: u32) {
  (most_groups, most_of_each) = each((1, 40), (2, 10), (4, 3), (6, 2), (8, 1))
  expect_least_possible(job_from(seed, most_groups, most_of_each))
}

fn feet_for(count: Size, inches: Size, lengths: [Feet]) -> List<Feet> {
  boards = pack([Part { group_id: 0, count, length: inches * 64, gap: 0 }], lengths, Saw {})
  boards.map(board => board.feet).sorted()
}

test "on a tie, a small order buys the fewest of the longest length, and then of the next" {
  expect feet_for(2, 72, [6, 12]) == [6, 6]
  expect feet_for(13, 12, [5, 6, 7, 8]) == [6, 7]
  expect feet_for(25, 12, [7, 8, 9, 10]) == [8, 8, 9]

  // Fewer feet come first, though.
  expect feet_for(2, 60, [6, 11]) == [11]
}

test "ties are still told apart after a hundred lengths" (seed: u32) {
  var rng = random.new(u64(seed))
  parts = List.filled_by(3, group_id => Part {
    group_id,
    count: 4,
    length: (4 + rng.below(30)) * 768,
    gap: 0,
  })

  lengths: List<Feet> = List.filled_by(100, i => i + 1)
  expect_least_possible(Job { parts, lengths, saw: Saw { trim: 768 } })
}

fn is_small(counts: [Size]) -> Bool {
  is_small_enough(counts.map(count => Part { group_id: 0, count, length: 64, gap: 8 }))
}

test "an order is small up to 12 pieces, or 40 in four groups" {
  expect is_small([1; 12]) and is_small([8, 1, 1, 1, 1]) and is_small([10; 4]) and is_small([40])
  expect not (is_small([1; 13]) or is_small([9, 1, 1, 1, 1]) or is_small([11, 10, 10, 10]))
}

test "an order of 12 different pieces buys the least possible" {
  set_time_limit(120s)
  parts = List.filled_by(12, i => Part {
    group_id: i,
    count: 1,
    length: 5000 - 292 * i,
    gap: 8 + i % 3 * 4,
  })

  expect_least_possible(Job { parts, lengths: [8, 10, 14], saw: Saw { trim: 32 } })
}

// These come to just 200', so no plan buys less.
test "an order of 40 pieces in four groups buys the least possible" {
  sizes = [84, 66, 54, 36]
  parts = List.filled_by(4, group_id => Part {
    group_id,
    count: 10,
    length: sizes[group_id] * 64,
    gap: 0,
  })

  expect pack(parts, [10, 11, 20], Saw {}).map(board => board.feet) == List.filled(20, Feet(10))
}

// Every order here has the same feet, and most have all 40 boards of each length, so the
// tie-breakers grow as fast as they can and earlier lengths often decide.
test "renumbering a search's ties keeps their feet and their order" (seed: u32) {
  var rng = random.new(u64(seed))
  var search = Search { costs: List.filled(4, 7 * per_foot), last_boards: [] }
  var counts: List<List<Int>> = List.filled(4, [])
  for _ in 0..100 {
    price = search.price_next_length(0)
    for order in 0..4 {
      count = if rng.below(10) == 0 { rng.below(40) } else { 40 }
      search.costs[order] += count * price
      counts[order].insert(0, count)
    }

    for a in 0..4 {
      expect search.costs[a] / per_foot == 7
      for b in 0..4 {
        expect (search.costs[a] < search.costs[b]) == (counts[a] < counts[b])
      }
    }
  }
}
