import random

// Deals items that are given as their count and length, in batches that cost at most 60.
fn dealt_costs(groups: [(Size, Int)], workers: Int) -> List<Int> {
  lengths = groups.flat_map(((count, length)) => List.filled(count, length))
  padded_lengths = Set.of(lengths).keys().sorted()
  positions = List.filled_by(lengths.size, position => Size(position))
  limits = filling.limits_of(60)
  batches = filling.fill(lengths, positions, padded_lengths, limits)
  deal(batches, lengths, padded_lengths, limits, workers).map(batch => batch.cost())
}

test "the last step is split, and not the costlier ones before it" {
  expect dealt_costs([(5, 5), (4, 15), (2, 30)], 2) == [60, 60, 15, 10]
}

test "an earlier batch is split if the last step has too few items" {
  expect dealt_costs([(1, 31), (4, 15), (2, 29)], 2) == [58, 31, 30, 30]
}

// How long it takes to run batches with these costs, in this order.
fn total_time(costs: [Int], workers: Int) -> Int {
  costs.chunks(workers).map(step => step.max() else 0).sum()
}

test "no other order of the batches is quicker" {
  var rng = random.new(each(0..200))
  groups = List.filled_by(rng.below(8), _ => (Size(rng.between(1, 6)), rng.below(20)))
  workers = rng.between(1, 5)
  var costs = dealt_costs(groups, workers)
  time = total_time(costs, workers)
  for _ in 0..100 {
    rng.shuffle(edit costs)
    expect time <= total_time(costs, workers)
  }
}
