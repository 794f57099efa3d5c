// Shows that the rules on filling and balance still hold after some steps have run, and that they
// keep the workers' loads even.

part of dealing

pub proof fn sorted_steps_are_apart(batches: [Batch], workers: Int) {
  require workers >= 1, is_costliest_first(batches)
  claim are_steps_apart(batches, workers)
}

pub proof fn rest_is_balanced(batches: [Batch], workers: Int, steps: Int, done: Size) {
  require is_balanced(batches, workers), steps >= 0, done == min(steps * workers, batches.size)
  claim is_balanced(batches[done..], workers)

  if done < batches.size {
    rest = batches[done..]
    prove every at in 0..=rest.size { (done + at) / workers == steps + at / workers }
  }
}

// If the rest could take fewer steps, so could the whole.
pub proof fn rest_is_filled(
  batches: [Batch],
  lengths: [Int],
  padded_lengths: [Int],
  limits: Limits,
  workers: Int,
  steps: Int,
  done: Size,
) {
  require is_filled(batches, lengths, padded_lengths, limits, workers),
    batches.size <= max_list_size
  require are_within(batches, limits) and are_padded_right(batches, lengths, padded_lengths)
  require steps >= 0, done == min(steps * workers, batches.size)
  claim is_filled(batches[done..], lengths, padded_lengths, limits, workers)

  rest = batches[done..]
  prove every other: List<Batch> {
    if other.size < rest.size
        and are_within(other, limits)
        and are_padded_right(other, lengths, padded_lengths)
        and have_same_items(other, rest) {
      rest.size.ceil_div(workers) <= other.size.ceil_div(workers)
    }
  } by {
    whole = batches[..done] + other
    prove are_within(whole, limits) and are_padded_right(whole, lengths, padded_lengths)

    // The steps that ran, and then the other batches, are one way to batch the whole.
    prove have_same_items(whole, batches)
  }
}

// A worker's cost in a step. It's 0 if the worker is idle.
spec fn cost_in_step(costs: [Int], step: Int) -> Int { costs.get(step) else 0 }

// In each step where one worker's cost is above another's, the range between them is that step's
// alone.
pub spec fn are_gaps_apart(costs: [Int], others: [Int]) -> Bool {
  every later in 0..costs.size {
    every earlier in 0..later {
      costs[earlier] <= cost_in_step(others, later) or costs[later] <= cost_in_step(others, earlier)
    }
  }
}

pub proof fn gaps_are_apart(
  batches: [Batch],
  workers: Int,
  one: Int,
  other: Int,
  costs: [Int],
  others: [Int],
) {
  require are_steps_apart(batches, workers), 0 <= one < workers, 0 <= other < workers
  require others.size == (batches.size - other).ceil_div(workers)
  require are_costs_of(costs, batches, workers, one), are_costs_of(others, batches, workers, other)
  claim are_gaps_apart(costs, others)

  prove every later in 0..costs.size {
    every earlier in 0..later {
      costs[earlier] <= cost_in_step(others, later) or costs[later] <= cost_in_step(others, earlier)
    }
  } by {
    prove earlier < others.size
    prove (earlier * workers + one) / workers == earlier
    prove (later * workers + other) / workers == later
  }
}

spec fn are_costs_of(costs: [Int], batches: [Batch], workers: Int, worker: Int) -> Bool {
  every step, cost in costs {
    0 <= step * workers + worker < batches.size
      and cost == cost_of(batches[step * workers + worker])
  }
}

// The total of the gaps that lie between `low` and `high`.
spec fn gaps_within(costs: [Int], others: [Int], low: Int, high: Int) -> Int {
  cost = costs.last() else return 0
  other = cost_in_step(others, costs.size - 1)
  gaps_within(costs[..costs.size - 1], others, low, high)
    + if low <= other < cost <= high { cost - other } else { 0 }
}

// Gaps that don't overlap can't add up to more than the range that they lie in.
pub proof fn gaps_add_up(costs: [Int], others: [Int], top: Int) {
  require are_gaps_apart(costs, others), top >= 0
  require every cost in costs { cost <= top }, every other in others { other >= 0 }
  claim costs.sum() <= others.sum() + top

  lead_is_in_gaps(costs, others, top)
  gaps_fit(costs, others, 0, top)
}

proof fn lead_is_in_gaps(costs: [Int], others: [Int], top: Int) {
  require every cost in costs { cost <= top }, every other in others { other >= 0 }
  claim costs.sum()
    <= others[..min(costs.size, others.size)].sum() + gaps_within(costs, others, 0, top)

  if costs.size > 0 { lead_is_in_gaps(costs[..costs.size - 1], others, top) }
}

proof fn gaps_fit(costs: [Int], others: [Int], low: Int, high: Int) {
  require are_gaps_apart(costs, others), low <= high
  claim gaps_within(costs, others, low, high) <= high - low

  if costs.last() is some(cost) {
    earlier = costs[..costs.size - 1]
    other = cost_in_step(others, costs.size - 1)
    if low <= other < cost <= high {
      gaps_split(earlier, others, low, other, cost, high)
      gaps_fit(earlier, others, low, other)
      gaps_fit(earlier, others, cost, high)
    } else {
      gaps_fit(earlier, others, low, high)
    }
  }
}

proof fn gaps_split(costs: [Int], others: [Int], low: Int, from: Int, to: Int, high: Int) {
  require low <= from < to <= high
  require every step, cost in costs { cost <= from or to <= cost_in_step(others, step) }
  claim gaps_within(costs, others, low, high)
    == gaps_within(costs, others, low, from) + gaps_within(costs, others, to, high)

  if costs.size > 0 {
    gaps_split(costs[..costs.size - 1], others, low, from, to, high)
  }
}
