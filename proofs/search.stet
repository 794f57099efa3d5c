// Shows that the search ends at a penalty where a cheapest choice has the allowed number of
// classes.

part of classes

// What `cheapest_prefixes` works out, defined by trying every cut. This is the lowest cost of the
// items before cut `to`.
spec fn least_cost(histogram: Histogram, penalty: Int, to: Int) -> Int {
  require 0 <= to <= histogram.lengths.size
  decreases (to, to + 1, 0)

  if to == 0 {
    0
  } else {
    cost_via(histogram, penalty, best_start(histogram, penalty, to, to - 1), to)
  }
}

// The same, if the last class starts at cut `from`.
spec fn cost_via(histogram: Histogram, penalty: Int, from: Int, to: Int) -> Int {
  require 0 <= from < to <= histogram.lengths.size
  decreases (to, 0, 0)

  least_cost(histogram, penalty, from) + size_between(histogram, from, to) + penalty
}

// The earliest of the cheapest places to start the last class, among the cuts up to `last`.
spec fn best_start(histogram: Histogram, penalty: Int, to: Int, last: Int) -> Int {
  require 0 <= last < to <= histogram.lengths.size
  claim 0 <= result <= last
  decreases (to, last, 1)

  if last == 0 { return 0 }
  best = best_start(histogram, penalty, to, last - 1)
  if cost_via(histogram, penalty, best, to) <= cost_via(histogram, penalty, last, to) {
    best
  } else {
    last
  }
}

spec fn last_start(histogram: Histogram, penalty: Int, to: Int) -> Int {
  require 0 < to <= histogram.lengths.size

  best_start(histogram, penalty, to, to - 1)
}

// How many classes a choice has, if it always starts its last class at `last_start`.
spec fn fewest_classes(histogram: Histogram, penalty: Int, to: Int) -> Int {
  require 0 <= to <= histogram.lengths.size
  claim min(to, 1) <= result <= to
  decreases to

  if to == 0 {
    0
  } else {
    fewest_classes(histogram, penalty, last_start(histogram, penalty, to)) + 1
  }
}

// How much more than the least it costs to start the last class at `from`.
spec fn slack(histogram: Histogram, penalty: Int, from: Int, to: Int) -> Int {
  require 0 <= from < to <= histogram.lengths.size

  cost_via(histogram, penalty, from, to) - least_cost(histogram, penalty, to)
}

spec fn is_solved(
  histogram: Histogram,
  costs: [i128],
  class_counts: [Size],
  penalty: Int,
  last: Int,
) -> Bool {
  0 <= last <= histogram.lengths.size
    and costs.size == last + 1
    and class_counts.size == last + 1
    and every to in 0..=last {
      costs[to] == least_cost(histogram, penalty, to)
        and class_counts[to] == fewest_classes(histogram, penalty, to)
    }
}

proof fn best_start_is_best(histogram: Histogram, penalty: Int, to: Int, last: Int) {
  require 0 <= last < to <= histogram.lengths.size

  spec best = best_start(histogram, penalty, to, last)
  claim every from in 0..=last {
    cost_via(histogram, penalty, best, to) + Int(from < best)
      <= cost_via(histogram, penalty, from, to)
  }

  if last > 0 { best_start_is_best(histogram, penalty, to, last - 1) }
}

// The last start has no slack, no cut has less, and those before it have more.
proof fn last_start_is_best(histogram: Histogram, penalty: Int, from: Int, to: Int) {
  require 0 <= from < to <= histogram.lengths.size

  spec start = last_start(histogram, penalty, to)
  claim slack(histogram, penalty, start, to) == 0
  claim slack(histogram, penalty, from, to) >= Int(from < start)

  best_start_is_best(histogram, penalty, to, to - 1)
}
