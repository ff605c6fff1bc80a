import random
import ./testing/by_hand

test "a piece goes back to an earlier board, unless its gap would crowd that board's pieces" {
  parts = [
    Part { group_id: 0, count: 3, length: 60 * 64, gap: 8 },
    Part { group_id: 1, count: 1, length: 23 * 64 + 48, gap: 12 },
    Part { group_id: 2, count: 1, length: 23 * 64 + 48, gap: 8 },
  ]

  expect pack(parts, [6, 8, 12], Saw {})
    == [Board { feet: 12, group_ids: [0, 0, 2] }, Board { feet: 8, group_ids: [0, 1] }]
}

test "first fit buys what the owner would" (seed: u32) {
  var rng = random.new(u64(seed))
  counts = List.filled_by(1 + rng.below(20), _ => 1 + rng.below(6))
  job = by_hand.job_of(counts, [4, 192, 768][rng.below(3)], limit => rng.below(limit))
  expect pack(job.parts, job.lengths, job.saw) == job.as_the_owner_would()
}
