// Chooses the padded lengths that need the least padding.
//
// The items are sorted, so a choice cuts them into runs, and each run is padded to its last item.
// Trying every number of classes at every cut would take time and memory in proportion to the
// classes times the distinct lengths. Instead, the limit on classes is replaced by a penalty for
// each one, which takes a single pass to solve. A binary search then finds the penalty at which the
// cheapest choice has the allowed number of classes.

import ./envelope { Envelope, Line }

// The distinct lengths in rising order. Cut i lies just before lengths[i], and the last cut is
// after them all.
type Histogram { lengths: List<Int>, items_before: List<Size> }

// For each cut, the lowest cost of the items before it, and the fewest classes that achieve that. A
// cost is the items' padded size, plus the penalty for each class.
type Prefixes { penalty: i128, costs: List<i128>, class_counts: List<Size> }

// Returns at most `limit` padded lengths, in rising order.
pub fn choose(lengths: [Int], limit: Int) -> List<Int> {
  require limit >= 1

  sorted = lengths.sorted()
  histogram = Histogram.of_sorted(sorted)
  if histogram.lengths.size <= limit { return histogram.lengths }

  prefixes = histogram.cheapest_prefixes(histogram.penalty_for(limit))
  histogram.trace_back(prefixes, limit)
}

fn Histogram.of_sorted(sorted: [Int]) -> Histogram {
  var lengths = List<Int>(), items_before: List<Size> = [0]
  for at, length in sorted {
    if at + 1 == sorted.size or sorted[at + 1] != length {
      lengths.push(length)
      items_before.push(at + 1)
    }
  }

  Histogram { lengths, items_before }
}

// The padded size of the items between two cuts, if they make one class.
fn Histogram.class_size(self, from: Size, to: Size) -> i128 {
  i128(@items_before[to] - @items_before[from]) * @lengths[to - 1]
}

fn Histogram.cheapest_prefixes(self, penalty: i128) -> Prefixes {
  var costs: List<i128> = [0], class_counts: List<Size> = [0]

  // Each cut is a line. Its height at a length is the cost of starting a class of that length
  // there, less an amount that's the same for every cut. The earliest of equal cuts has the fewest
  // classes.
  var cuts = Envelope.new(Line { intercept: 0, descent: 0 })
  for at, length in @lengths {
    from = cuts.lowest_at(length)
    cost = costs[from] + @class_size(from, at + 1) + penalty
    costs.push(cost)
    class_counts.push(class_counts[from] + 1)
    cuts.add(Line { intercept: cost, descent: @items_before[at + 1] })
  }

  Prefixes { penalty, costs, class_counts }
}

// Returns a penalty at which one of the cheapest choices has exactly `limit` classes. There is one,
// since each added class saves a whole number, and no more than the class before it did.
fn Histogram.penalty_for(self, limit: Int) -> i128 {
  end = @lengths.size

  // For the same reason, the class after the last one allowed can't save as much as `enough`.
  var too_low: i128 = 0, enough = @class_size(0, end) / limit + 1
  while enough - too_low > 1 {
    penalty = too_low + (enough - too_low) / 2
    class_count = @cheapest_prefixes(penalty).class_counts[end]
    if class_count == limit { return penalty }
    if class_count < limit { enough = penalty } else { too_low = penalty }
  }

  enough
}

// Returns the lengths of a cheapest choice that has exactly `limit` classes, though others may tie
// with fewer or more. Going back from the end, it takes each time the nearest cut that keeps the
// cost lowest and doesn't need more classes than are left.
fn Histogram.trace_back(self, prefixes: Prefixes, limit: Int) -> List<Int> {
  var chosen = List<Int>(), to = @lengths.size
  for from in reverse 0..@lengths.size {
    cost = prefixes.costs[from] + @class_size(from, to) + prefixes.penalty
    if cost == prefixes.costs[to] and prefixes.class_counts[from] < limit - chosen.size {
      chosen.push(@lengths[to - 1])
      to = from
    }
  }

  chosen.reversed()
}
