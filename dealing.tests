import random

fn batch_of(count: Size, padded_length: Int) -> Batch {
  Batch { padded_length, positions: List.filled_by(count, position => Size(position)) }
}

fn dealt_costs(batches: [Batch], workers: Int) -> List<Int> {
  deal(batches, workers).map(batch => batch.cost())
}

test "the last step is split, and not the costlier ones before it" {
  expect dealt_costs([batch_of(5, 5), batch_of(4, 15), batch_of(2, 30)], 2) == [60, 60, 15, 10]
}

test "an earlier batch is split if the last step has too few items" {
  expect dealt_costs([batch_of(1, 31), batch_of(4, 15), batch_of(2, 29)], 2) == [60, 31, 29, 29]
}

// How long it takes to run batches with these costs, in this order.
fn total_time(costs: [Int], workers: Int) -> Int {
  costs.chunks(workers).map(step => step.max() else 0).sum()
}

test "no other order of the batches is quicker" {
  var rng = random.new(each(0..200))
  batches = List.filled_by(rng.below(8), _ => batch_of(rng.between(1, 6), rng.below(20)))
  workers = rng.between(1, 5)
  var costs = dealt_costs(batches, workers)
  time = total_time(costs, workers)
  for _ in 0..100 {
    rng.shuffle(edit costs)
    expect time <= total_time(costs, workers)
  }
}
