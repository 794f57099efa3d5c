// The definitions that the claims in classes.stet are written in terms of. None of this is
// compiled.

part of classes

// Whether the items between each two neighboring cuts have the histogram's length.
spec fn describes(histogram: Histogram, sorted: [Int]) -> Bool {
  histogram.items_before[histogram.lengths.size] == sorted.size
    and every cut in 0..histogram.lengths.size {
      every at in histogram.items_before[cut]..histogram.items_before[cut + 1] {
        at < sorted.size and sorted[at] == histogram.lengths[cut]
      }
    }
}

// The padded size of the items between two cuts, if they make one class.
spec fn size_between(histogram: Histogram, from: Int, to: Int) -> Int {
  require 0 <= from < to <= histogram.lengths.size

  (histogram.items_before[to] - histogram.items_before[from]) * histogram.lengths[to - 1]
}

// Whether no class is cheaper than the difference between the costs at its ends, up to cut `last`.
spec fn has_no_shortcut(histogram: Histogram, costs: [i128], penalty: Int, last: Int) -> Bool {
  0 <= last <= histogram.lengths.size
    and costs.size == last + 1
    and costs[0] == 0
    and every to in 1..=last {
      every from in 0..to {
        costs[to] <= costs[from] + size_between(histogram, from, to) + penalty
      }
    }
}

// What `cheapest_prefixes` works out, defined by trying every cut. This is the lowest cost of the
// items before cut `to`.
spec fn least_cost(histogram: Histogram, penalty: Int, to: Int) -> Int {
  require 0 <= to <= histogram.lengths.size
  decreases (to, to + 1, 0)

  if to == 0 {
    0
  } else {
    cost_via(histogram, penalty, best_start(histogram, penalty, to, to - 1), to)
  }
}

// The same, if the last class starts at cut `from`.
spec fn cost_via(histogram: Histogram, penalty: Int, from: Int, to: Int) -> Int {
  require 0 <= from < to <= histogram.lengths.size
  decreases (to, 0, 0)

  least_cost(histogram, penalty, from) + size_between(histogram, from, to) + penalty
}

// The earliest of the cheapest places to start the last class, among the cuts up to `last`.
spec fn best_start(histogram: Histogram, penalty: Int, to: Int, last: Int) -> Int {
  require 0 <= last < to <= histogram.lengths.size
  claim 0 <= result <= last
  decreases (to, last, 1)

  if last == 0 { return 0 }
  best = best_start(histogram, penalty, to, last - 1)
  if cost_via(histogram, penalty, best, to) <= cost_via(histogram, penalty, last, to) {
    best
  } else {
    last
  }
}

// The same, among all the cuts before `to`.
spec fn last_start(histogram: Histogram, penalty: Int, to: Int) -> Int {
  require 0 < to <= histogram.lengths.size

  best_start(histogram, penalty, to, to - 1)
}

// How many classes a choice has, if it always starts its last class at `last_start`.
spec fn fewest_classes(histogram: Histogram, penalty: Int, to: Int) -> Int {
  require 0 <= to <= histogram.lengths.size
  claim min(to, 1) <= result <= to
  decreases to

  if to == 0 {
    0
  } else {
    fewest_classes(histogram, penalty, last_start(histogram, penalty, to)) + 1
  }
}

// How much more than the least it costs to start the last class at `from`.
spec fn slack(histogram: Histogram, penalty: Int, from: Int, to: Int) -> Int {
  require 0 <= from < to <= histogram.lengths.size

  cost_via(histogram, penalty, from, to) - least_cost(histogram, penalty, to)
}

// Whether a pass has found those costs and counts for each cut up to `last`.
spec fn is_solved(
  histogram: Histogram,
  costs: [i128],
  class_counts: [Size],
  penalty: Int,
  last: Int,
) -> Bool {
  0 <= last <= histogram.lengths.size
    and costs.size == last + 1
    and class_counts.size == last + 1
    and every to in 0..=last {
      costs[to] == least_cost(histogram, penalty, to)
        and class_counts[to] == fewest_classes(histogram, penalty, to)
    }
}

// Whether some cheapest choice for the items before cut `to` has exactly this many classes.
spec fn is_cheapest_count(histogram: Histogram, penalty: Int, to: Int, count: Int) -> Bool {
  require 0 <= to <= histogram.lengths.size
  decreases to

  if to == 0 { return count == 0 }
  any from in 0..to {
    slack(histogram, penalty, from, to) == 0
      and is_cheapest_count(histogram, penalty, from, count - 1)
  }
}
