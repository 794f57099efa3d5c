// Shows that the costs from one pass put a floor under the padded size of every choice.

part of classes

spec fn size_before(histogram: Histogram, sorted: [Int], choice: [Int], cut: Int) -> Int {
  require 0 <= cut <= histogram.lengths.size, histogram.items_before[cut] <= sorted.size

  padded_size(choice, sorted[..histogram.items_before[cut]])
}

proof fn none_is_below_floor(
  histogram: Histogram,
  sorted: [Int],
  prefixes: Prefixes,
  choice: [Int],
) {
  require describes(histogram, sorted), holds_all(choice, sorted), histogram.lengths.size > 0
  require has_no_shortcut(histogram, prefixes.costs, prefixes.penalty, histogram.lengths.size)
  require prefixes.penalty >= 0
  claim prefixes.costs[histogram.lengths.size]
    <= padded_size(choice, sorted) + prefixes.penalty * choice.size

  end = histogram.lengths.size
  one_length(histogram, sorted, choice, end - 1)
  class_is_above_floor(histogram, sorted, prefixes, choice, end - 1, end)
}

// The items from cut `from` to cut `to` are all padded to one length. The induction moves `from`
// back to where that class starts, and then goes on with the class before it.
proof fn class_is_above_floor(
  histogram: Histogram,
  sorted: [Int],
  prefixes: Prefixes,
  choice: [Int],
  from: Int,
  to: Int,
) {
  require describes(histogram, sorted), holds_all(choice, sorted), prefixes.penalty >= 0
  require has_no_shortcut(histogram, prefixes.costs, prefixes.penalty, histogram.lengths.size)
  require 0 <= from < to <= histogram.lengths.size

  spec length = padded(choice, histogram.lengths[to - 1])
  spec item_count = histogram.items_before[to] - histogram.items_before[from]

  require size_before(histogram, sorted, choice, to)
    == size_before(histogram, sorted, choice, from) + item_count * length
  require padded(choice, histogram.lengths[from]) == length

  claim prefixes.costs[to]
    <= size_before(histogram, sorted, choice, to)
      + prefixes.penalty * choice.count(chosen => chosen <= length)

  decreases from

  prove size_between(histogram, from, to) <= item_count * length
  if from == 0 { return }

  one_length(histogram, sorted, choice, from - 1)
  shorter = padded(choice, histogram.lengths[from - 1])
  if shorter == length {
    class_is_above_floor(histogram, sorted, prefixes, choice, from - 1, to)
  } else {
    class_is_above_floor(histogram, sorted, prefixes, choice, from - 1, from)
    one_more_class(choice, shorter, length, prefixes.penalty)
  }
}

proof fn one_more_class(choice: [Int], shorter: Int, length: Int, penalty: Int) {
  require shorter < length, choice.has(length), penalty >= 0
  claim penalty * choice.count(chosen => chosen <= shorter) + penalty
    <= penalty * choice.count(chosen => chosen <= length)
}

// The items just after a cut all have the same length, so they're padded alike.
proof fn one_length(histogram: Histogram, sorted: [Int], choice: [Int], cut: Int) {
  require describes(histogram, sorted), holds_all(choice, sorted), 0 <= cut < histogram.lengths.size

  spec start = histogram.items_before[cut]
  spec end = histogram.items_before[cut + 1]
  spec length = padded(choice, histogram.lengths[cut])
  claim choice.has(length)
  claim size_before(histogram, sorted, choice, cut + 1)
    == size_before(histogram, sorted, choice, cut) + (end - start) * length

  prove sorted[start] == histogram.lengths[cut]
  prove padded_size(choice, sorted[start..end]) == (end - start) * length
}

// Whether any choice that includes these lengths pads the items after a cut to at most this size.
spec fn pads_within(
  histogram: Histogram,
  sorted: [Int],
  chosen: [Int],
  cut: Int,
  size: Int,
) -> Bool {
  require 0 <= cut <= histogram.lengths.size, histogram.items_before[cut] <= sorted.size

  every choice: List<Int> {
    if every length in chosen { choice.has(length) } {
      holds_all(choice, sorted[histogram.items_before[cut]..])
        and padded_size(choice, sorted[histogram.items_before[cut]..]) <= size
    }
  }
}

proof fn class_pads_within(
  histogram: Histogram,
  sorted: [Int],
  chosen: [Int],
  from: Int,
  to: Int,
  size: Int,
) {
  require describes(histogram, sorted), sorted.is_sorted(), 0 <= from < to <= histogram.lengths.size
  require pads_within(histogram, sorted, chosen, to, size)

  spec length = histogram.lengths[to - 1]
  claim pads_within(
    histogram,
    sorted,
    chosen + [length],
    from,
    size + size_between(histogram, from, to),
  )

  start = histogram.items_before[from]
  end = histogram.items_before[to]
  prove sorted[end - 1] == length
  prove every choice: List<Int> {
    if choice.has(length) {
      holds_all(choice, sorted[start..end])
        and padded_size(choice, sorted[start..end]) <= (end - start) * length
    }
  }
}
