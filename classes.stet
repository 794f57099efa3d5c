// Chooses the padded lengths that need the least padding.
//
// The items are sorted, so a choice cuts them into runs, and each run is padded to its last item.
// Trying every number of classes at every cut would take time and memory in proportion to the
// classes times the distinct lengths. Instead, the limit on classes is replaced by a penalty for
// each one, which takes a single pass to solve. A binary search then finds the penalty at which the
// cheapest choice has the allowed number of classes.

part classes/definitions, proofs/classes, proofs/search

import ./envelope { Envelope, Line }
import ./lists { is_rising }
import ./padding { holds_all, is_least, padded, padded_size, padding_with }

// The items' padded size is below this, since their number is a Size and each length is an Int.
const max_size: i128 = 1 << 119

// The distinct lengths in rising order. Cut i lies just before lengths[i], and the last cut is
// after them all.
type Histogram { lengths: List<Int>, items_before: List<Size> }
  claim is_rising(@lengths) and every length in @lengths { length >= 0 }
  claim @items_before.size == @lengths.size + 1 and @items_before[0] == 0
  claim every later in 0..@items_before.size {
    every earlier in 0..later { @items_before[earlier] < @items_before[later] }
  }

// For each cut, the lowest cost of the items before it, and the fewest classes that achieve that. A
// cost is the items' padded size, plus the penalty for each class.
type Prefixes { penalty: i128, costs: List<i128>, class_counts: List<Size> }

// Returns at most `limit` padded lengths, in rising order.
pub fn choose(lengths: [Int], limit: Int) -> List<Int> {
  require limit >= 1
  proved require every length in lengths { length >= 0 }
  claim never panics
  claim result.size <= limit and is_rising(result) and holds_all(result, lengths)
  claim every chosen in result { lengths.has(chosen) }
  claim result.size == limit or every length in lengths { result.has(length) }
  claim is_least(padding_with(result, lengths), lengths, limit)

  sorted = lengths.sorted()
  histogram = Histogram.of_sorted(sorted)
  if histogram.lengths.size <= limit {
    prove every length in lengths { padded(histogram.lengths, length) == length }
    return histogram.lengths
  }

  prefixes = histogram.cheapest_prefixes(histogram.penalty_for(limit))
  chosen = histogram.trace_back(prefixes, limit, proof_only(sorted))

  // No choice within the limit can go below this floor, and the chosen lengths meet it.
  spec floor = prefixes.costs[histogram.lengths.size] - prefixes.penalty * limit
  prove every choice: List<Int> {
    if choice.size <= limit and holds_all(choice, lengths) { floor <= padded_size(choice, sorted) }
  } by {
    none_is_below_floor(histogram, sorted, prefixes, choice)
  }

  chosen
}

fn Histogram.of_sorted(sorted: [Int]) -> Histogram {
  proved require sorted.is_sorted() and every length in sorted { length >= 0 }
  claim describes(result, sorted)
  claim every length in sorted { result.lengths.has(length) }
  claim every length in result.lengths { sorted.has(length) }

  var lengths = List<Int>(), items_before: List<Size> = [0]
  for at, length in sorted {
    spec start = items_before[lengths.size]

    invariant items_before.size == lengths.size + 1 and items_before[0] == 0 and start <= at
    invariant every item in 0..start { lengths.has(sorted[item]) }
    invariant if at == sorted.size {
      start == at
    } else {
      (every item in start..at { sorted[item] == sorted[at] })
        and every seen in lengths { seen < sorted[at] }
    }

    if at + 1 == sorted.size or sorted[at + 1] != length {
      lengths.push(length)
      items_before.push(at + 1)
    }
  }

  Histogram { lengths, items_before }
}

// The padded size of the items between two cuts, if they make one class.
fn Histogram.padded_total(self, from: Size, to: Size) -> i128 {
  i128(@items_before[to] - @items_before[from]) * @lengths[to - 1]
}

fn Histogram.cheapest_prefixes(self, penalty: i128) -> Prefixes {
  proved require 0 <= penalty <= max_size + 1
  claim never panics
  claim result.penalty == penalty and has_no_shortcut(self, result.costs, penalty, @lengths.size)
  claim is_solved(self, result.costs, result.class_counts, penalty, @lengths.size)

  var costs: List<i128> = [0], class_counts: List<Size> = [0]

  // Each cut is a line. Its height at a length is the cost of starting a class of that length
  // there, less an amount that's the same for every cut. The earliest of equal cuts has the fewest
  // classes.
  var cuts = Envelope.new(Line { intercept: 0, descent: 0 })
  for at, length in @lengths {
    invariant has_no_shortcut(self, costs, penalty, at)
    invariant is_solved(self, costs, class_counts, penalty, at)
    invariant cuts.reached == if at == 0 { 0 } else { @lengths[at - 1] }
    invariant cuts.lines.size == at + 1 and every cut in 0..=at {
      cuts.lines[cut].intercept == costs[cut] and cuts.lines[cut].descent == @items_before[cut]
    }

    from = cuts.lowest_at(length)
    proof cost_is_in_range(self, penalty, from, at + 1)
    cost = costs[from] + @padded_total(from, at + 1) + penalty

    // The lowest line is the cheapest place to start the last class.
    prove every cut in 0..=at {
      cost <= costs[cut] + size_between(self, cut, at + 1) + penalty
    }

    prove every cut in 0..from {
      cost < costs[cut] + size_between(self, cut, at + 1) + penalty
    }

    prove from == last_start(self, penalty, at + 1) by {
      last_start_is_best(self, penalty, from, at + 1)
    }

    costs.push(cost)
    class_counts.push(class_counts[from] + 1)
    cuts.add(Line { intercept: cost, descent: @items_before[at + 1] })
  }

  Prefixes { penalty, costs, class_counts }
}

// Returns a penalty at which one of the cheapest choices has exactly `limit` classes. There is one,
// since each added class saves a whole number, and no more than the class before it did.
fn Histogram.penalty_for(self, limit: Int) -> i128 {
  require limit >= 1
  proved require limit < @lengths.size
  claim never panics
  claim 0 <= result <= max_size + 1 and is_cheapest_count(self, result, @lengths.size, limit)

  end = @lengths.size

  // For the same reason, the class after the last one allowed can't save as much as `enough`.
  var too_low: i128 = 0, enough = @padded_total(0, end) / limit + 1
  proof free_classes_are_all_used(self, end)
  proof cost_is_bounded(self, enough, end)
  while enough - too_low > 1 {
    invariant 0 <= too_low < enough <= max_size + 1

    // The limit stays between the class counts at the two ends.
    invariant fewest_classes(self, enough, end) <= limit < fewest_classes(self, too_low, end)

    penalty = too_low + (enough - too_low) / 2
    class_count = @cheapest_prefixes(penalty).class_counts[end]
    proof fewest_is_cheapest(self, penalty, end)
    if class_count == limit { return penalty }
    if class_count < limit { enough = penalty } else { too_low = penalty }
  }

  proof stays_cheapest(self, too_low, end)
  proof no_count_is_skipped(self, enough, end, fewest_classes(self, too_low, end), end, limit)
  enough
}

// Returns the lengths of a cheapest choice that has exactly `limit` classes, though others may tie
// with fewer or more. Going back from the end, it takes each time the nearest cut that keeps the
// cost lowest and doesn't need more classes than are left.
fn Histogram.trace_back(
  self,
  prefixes: Prefixes,
  limit: Int,
  sorted: ProofOnly<[Int]>,
) -> List<Int> {
  spec penalty = prefixes.penalty
  spec end = @lengths.size

  proved require describes(self, sorted) and sorted.is_sorted()
  proved require is_solved(self, prefixes.costs, prefixes.class_counts, penalty, end)
  proved require 0 <= penalty <= max_size + 1 and is_cheapest_count(self, penalty, end, limit)
  claim never panics
  claim is_rising(result) and every length in result { @lengths.has(length) }
  claim result.size == limit and holds_all(result, sorted)
  claim padded_size(result, sorted) <= prefixes.costs[end] - penalty * limit

  var chosen = List<Int>(), to = @lengths.size
  for from in reverse 0..@lengths.size {
    spec left = limit - chosen.size
    spec size = prefixes.costs[end] - prefixes.costs[to] - penalty * chosen.size

    invariant from <= to <= @lengths.size and is_rising(chosen.reversed())
    invariant every length in chosen {
      @lengths.has(length) and to < @lengths.size and length >= @lengths[to]
    }

    // The classes that are left can be used exactly, and no cut that would do so has been passed.
    invariant is_cheapest_count(self, penalty, to, left)
    invariant to == 0 or cheapest_start(self, penalty, to, left) < from
    invariant pads_within(self, sorted, chosen, to, size)

    spec start = cheapest_start(self, penalty, to, left)
    proof no_cheapest_has_fewer_classes(self, penalty, start, left - 1)
    proof cost_is_in_range(self, penalty, from, to)

    cost = prefixes.costs[from] + @padded_total(from, to) + prefixes.penalty
    if cost == prefixes.costs[to] and prefixes.class_counts[from] < limit - chosen.size {
      proof no_count_is_skipped(self, penalty, start, left - 1, from, left - 1)
      proof class_pads_within(self, sorted, chosen, from, to, size)
      chosen.push(@lengths[to - 1])
      to = from
    }
  }

  chosen.reversed()
}
