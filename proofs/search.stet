// Shows that the search ends at a penalty where a cheapest choice has the allowed number of
// classes.

part of classes

proof fn best_start_is_best(histogram: Histogram, penalty: Int, to: Int, last: Int) {
  require 0 <= last < to <= histogram.lengths.size

  spec best = best_start(histogram, penalty, to, last)
  claim every from in 0..=last {
    cost_via(histogram, penalty, best, to) + Int(from < best)
      <= cost_via(histogram, penalty, from, to)
  }

  if last > 0 { best_start_is_best(histogram, penalty, to, last - 1) }
}

// The last start has no slack, no cut has less, and those before it have more.
proof fn last_start_is_best(histogram: Histogram, penalty: Int, from: Int, to: Int) {
  require 0 <= from < to <= histogram.lengths.size

  spec start = last_start(histogram, penalty, to)
  claim slack(histogram, penalty, start, to) == 0
  claim slack(histogram, penalty, from, to) >= Int(from < start)

  best_start_is_best(histogram, penalty, to, to - 1)
}

// Two classes that overlap are cheaper than one that lies inside the other. All the rest follows
// from this, which is often called the quadrangle inequality.
proof fn nesting_costs_more(
  histogram: Histogram,
  penalty: Int,
  from: Int,
  inner_from: Int,
  inner_to: Int,
  to: Int,
) {
  require 0 <= from < inner_from < inner_to < to <= histogram.lengths.size
  claim slack(histogram, penalty, from, inner_to) + slack(histogram, penalty, inner_from, to)
    < slack(histogram, penalty, from, to) + slack(histogram, penalty, inner_from, inner_to)
}

// So the last class of a longer prefix never starts earlier.
proof fn starts_rise(
  histogram: Histogram,
  penalty: Int,
  from: Int,
  to: Int,
  later_from: Int,
  later_to: Int,
) {
  require 0 <= from < to < later_to <= histogram.lengths.size, 0 <= later_from < later_to
  require slack(histogram, penalty, from, to) == 0,
    slack(histogram, penalty, later_from, later_to) == 0
  claim from <= later_from

  if later_from < from {
    nesting_costs_more(histogram, penalty, later_from, from, to, later_to)
    last_start_is_best(histogram, penalty, later_from, to)
    last_start_is_best(histogram, penalty, from, later_to)
  }
}

// And it never needs fewer classes.
proof fn counts_rise(histogram: Histogram, penalty: Int, to: Int, later: Int) {
  require 0 <= to <= later <= histogram.lengths.size
  claim fewest_classes(histogram, penalty, to) <= fewest_classes(histogram, penalty, later)
  decreases later

  if 0 < to < later {
    start = last_start(histogram, penalty, to)
    later_start = last_start(histogram, penalty, later)
    starts_rise(histogram, penalty, start, to, later_start, later)
    counts_rise(histogram, penalty, start, later_start)
  }
}

// Each class that's saved by starting the last one at `from` costs at least 1.
proof fn saving_a_class_costs_one(histogram: Histogram, penalty: Int, from: Int, to: Int) {
  require 0 <= from < to <= histogram.lengths.size
  claim slack(histogram, penalty, from, to)
    >= fewest_classes(histogram, penalty, to) - fewest_classes(histogram, penalty, from) - 1
  decreases to

  start = last_start(histogram, penalty, to)
  last_start_is_best(histogram, penalty, from, to)
  if from >= start {
    counts_rise(histogram, penalty, start, from)
    return
  }

  previous = last_start(histogram, penalty, start)
  if from >= previous {
    counts_rise(histogram, penalty, previous, from)
    return
  }

  saving_a_class_costs_one(histogram, penalty, from, start)
  nesting_costs_more(histogram, penalty, from, previous, start, to)
  last_start_is_best(histogram, penalty, previous, to)
}

// So if the penalty rises by 1, the cheapest choice with the fewest classes is still a cheapest
// one.
proof fn stays_cheapest(histogram: Histogram, penalty: Int, to: Int) {
  require 0 <= to <= histogram.lengths.size

  spec count = fewest_classes(histogram, penalty, to)
  claim least_cost(histogram, penalty + 1, to) == least_cost(histogram, penalty, to) + count
  claim is_cheapest_count(histogram, penalty + 1, to, count)

  decreases to

  if to == 0 { return }
  start = last_start(histogram, penalty, to)
  new_start = last_start(histogram, penalty + 1, to)
  stays_cheapest(histogram, penalty, start)
  stays_cheapest(histogram, penalty, new_start)
  last_start_is_best(histogram, penalty + 1, start, to)
  saving_a_class_costs_one(histogram, penalty, new_start, to)
}

proof fn fewest_is_cheapest(histogram: Histogram, penalty: Int, to: Int) {
  require 0 <= to <= histogram.lengths.size
  claim is_cheapest_count(histogram, penalty, to, fewest_classes(histogram, penalty, to))
  decreases to

  if to > 0 {
    start = last_start(histogram, penalty, to)
    fewest_is_cheapest(histogram, penalty, start)
  }
}

// A prefix has a cheapest choice with each number of classes from its fewest, up to the number in
// any cheapest choice for it or for a shorter prefix.
proof fn no_count_is_skipped(
  histogram: Histogram,
  penalty: Int,
  to: Int,
  most: Int,
  later: Int,
  count: Int,
) {
  require 0 <= to <= later <= histogram.lengths.size,
    is_cheapest_count(histogram, penalty, to, most)
  require fewest_classes(histogram, penalty, later) <= count <= most
  claim is_cheapest_count(histogram, penalty, later, count)
  decreases later

  if to == 0 { return }
  from = cheapest_start(histogram, penalty, to, most)
  if to == later {
    if count == fewest_classes(histogram, penalty, to) {
      fewest_is_cheapest(histogram, penalty, to)
    } else {
      counts_rise(histogram, penalty, from, to)
      no_count_is_skipped(histogram, penalty, from, most - 1, from, count - 1)
    }
  } else {
    start = last_start(histogram, penalty, later)
    starts_rise(histogram, penalty, from, to, start, later)
    no_count_is_skipped(histogram, penalty, from, most - 1, start, count - 1)
  }
}

// Where the last class starts, in a cheapest choice that has this many.
spec fn cheapest_start(histogram: Histogram, penalty: Int, to: Int, count: Int) -> Int {
  require 0 < to <= histogram.lengths.size, is_cheapest_count(histogram, penalty, to, count)
  claim 0 <= result < to and slack(histogram, penalty, result, to) == 0
  claim is_cheapest_count(histogram, penalty, result, count - 1)

  for from in 0..to {
    if slack(histogram, penalty, from, to) == 0
        and is_cheapest_count(histogram, penalty, from, count - 1) {
      return from
    }
  }

  0
}

// With no penalty, each length gets its own class.
proof fn free_classes_are_all_used(histogram: Histogram, to: Int) {
  require 0 <= to <= histogram.lengths.size
  claim fewest_classes(histogram, 0, to) == to
  decreases to

  if to == 0 { return }
  free_classes_are_all_used(histogram, to - 1)
  start = last_start(histogram, 0, to)
  if start < to - 1 {
    last_start_is_best(histogram, 0, start, to - 1)
    prove (histogram.items_before[to - 1] - histogram.items_before[start])
        * (histogram.lengths[to - 1] - histogram.lengths[to - 2])
      > 0
  }
}

// The least cost covers its classes' penalties, and is no more than that of a single class.
proof fn cost_is_bounded(histogram: Histogram, penalty: Int, to: Int) {
  require 0 < to <= histogram.lengths.size
  claim penalty * fewest_classes(histogram, penalty, to)
    <= least_cost(histogram, penalty, to)
    <= size_between(histogram, 0, to) + penalty
  decreases to

  start = last_start(histogram, penalty, to)
  last_start_is_best(histogram, penalty, 0, to)
  if start > 0 { cost_is_bounded(histogram, penalty, start) }
}

// No cheapest choice has fewer classes than `fewest_classes`.
proof fn no_cheapest_has_fewer_classes(histogram: Histogram, penalty: Int, to: Int, count: Int) {
  require 0 <= to <= histogram.lengths.size, is_cheapest_count(histogram, penalty, to, count)
  claim fewest_classes(histogram, penalty, to) <= count
  decreases to

  if to > 0 {
    from = cheapest_start(histogram, penalty, to, count)
    no_cheapest_has_fewer_classes(histogram, penalty, from, count - 1)
    saving_a_class_costs_one(histogram, penalty, from, to)
  }
}

// Costs are far too small to overflow an i128.
proof fn cost_is_in_range(histogram: Histogram, penalty: Int, from: Int, to: Int) {
  require 0 <= from < to <= histogram.lengths.size, 0 <= penalty <= max_size + 1
  claim 0 <= size_between(histogram, from, to) <= max_size
  claim 0 <= least_cost(histogram, penalty, from) <= 2 * max_size + 1

  if from > 0 { cost_is_bounded(histogram, penalty, from) }
}
