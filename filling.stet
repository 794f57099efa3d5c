// Sorts items into their classes, and splits each class into batches.

part proofs/filling

import ./lists { is_rising }
import ./padding { holds, padded }

pub data Batch {
  // The length that each of its items is padded to.
  padded_length: Int,
  // Where its items were in the caller's list, in rising order.
  positions: List<Size>,
}

// The number of items times their padded length.
pub fn Batch.cost(self) -> Int {
  claim result == cost_of(self)

  @positions.size * @padded_length
}

// The most that a batch may cost, and the most items that it may hold. Both start as the budget,
// and the count only matters for items of length 0, which cost nothing. They differ only when
// dealing refills the last step. That lowers the cost to the step's own, but not the count, or the
// empty items that had shared a batch might no longer fit in one.
pub data Limits { max_cost: Int, max_items: Int }

const no_limits = Limits { max_cost: Int.max_value(), max_items: Int.max_value() }

pub fn limits_of(budget: Int) -> Limits {
  claim result.max_cost == budget and result.max_items == budget

  Limits { max_cost: budget, max_items: budget }
}

// Puts each item at one of `positions` in the shortest class that holds it, and splits the classes
// evenly into the fewest batches that keep to the limits. If more are `wanted`, it makes that
// many, or one for each item.
pub fn fill(
  lengths: [Int],
  positions: [Size],
  padded_lengths: [Int],
  limits: Limits,
  wanted: Int = 0,
) -> List<Batch> {
  proved require is_rising(padded_lengths) and every length in padded_lengths { length >= 0 }
  proved require are_held(lengths, positions, padded_lengths) and wanted >= 0
  proved require limits.max_cost >= 0 and limits.max_items >= 1
  proved require every position in positions {
    padded(padded_lengths, lengths[position]) <= limits.max_cost
  }

  claim never panics
  claim are_within(result, limits) and are_at_chosen_lengths(result, lengths, padded_lengths)
  claim hold_exactly(result, positions)
  claim if is_rising(positions) { are_in_order(result) }
  claim are_even(result)
  claim result.size
    == max(batches_needed(lengths, positions, padded_lengths, limits), min(wanted, positions.size))
  claim items_in(result) == positions.size by { items_add_up(result, positions) }

  classes = group(lengths, positions, padded_lengths)
  proof items_add_up(classes, positions)
  prove every class in classes {
    class.positions.size == 0 or 0 <= class.padded_length <= limits.max_cost
  }

  fewest = classes.map(class => fewest_parts(class, limits))
  prove fewest == padded_lengths.map(
    length => parts_needed(
      items_in_class(lengths, positions, padded_lengths, length),
      length,
      limits,
    )
  )
  counts = part_counts(classes, fewest, wanted)
  prove every index, class in classes { can_split_within(class, counts[index], limits) } by {
    more_parts_stay_within(class, fewest[index], counts[index], limits)
  }

  parts = split_all(classes, counts)
  proof parts_are_within(parts, classes, counts, limits)
  proof parts_are_even(parts, classes, counts)
  parts
}

// Makes one batch for each class, however large.
fn group(lengths: [Int], positions: [Size], padded_lengths: [Int]) -> List<Batch> {
  proved require is_rising(padded_lengths) and are_held(lengths, positions, padded_lengths)
  claim never panics
  claim result.size == padded_lengths.size and every index, class in result {
    class.padded_length == padded_lengths[index] and is_padded_right(class, lengths, padded_lengths)
  }

  claim hold_exactly(result, positions)
  claim every index, class in result {
    class.positions.size
      == items_in_class(lengths, positions, padded_lengths, padded_lengths[index])
  }

  claim if is_rising(positions) { are_in_order(result) }

  var classes = padded_lengths.map(padded_length => Batch { padded_length, positions: [] })
  for at, position in positions {
    invariant if is_rising(positions) {
      are_in_order(classes) and every class in classes {
        every earlier in class.positions { at == positions.size or earlier < positions[at] }
      }
    }

    index = padded_lengths.partition_point(padded_length => padded_length < lengths[position])
    prove if index < classes.size {
      padded(padded_lengths, lengths[position]) == padded_lengths[index]
    }

    classes[index].positions.push(position)
  }

  classes
}

fn fewest_parts(class: Batch, limits: Limits) -> Size {
  proved require class.positions.size == 0 or 0 <= class.padded_length <= limits.max_cost
  proved require limits.max_items >= 1
  claim can_split_within(class, result, limits)
  claim result == parts_needed(class.positions.size, class.padded_length, limits)

  if class.positions.is_empty() { return 0 }

  // Items of length 0 cost nothing, so only their count limits them.
  if class.padded_length == 0 { return class.positions.size.ceil_div(limits.max_items) }
  class.positions.size.ceil_div(min(limits.max_cost / class.padded_length, limits.max_items))
}

// Returns how many parts to split each class into, starting from the fewest that it needs. Each
// further part goes to the class whose parts cost the most, unless every part is a single item.
fn part_counts(classes: [Batch], fewest: [Size], wanted: Int) -> List<Size> {
  proved require wanted >= 0 and fewest.size == classes.size
  proved require items_in(classes) <= Int.max_value()
  proved require every index, class in classes { can_split_within(class, fewest[index], no_limits) }

  claim never panics
  claim result.size == classes.size and every index, class in classes {
    fewest[index] <= result[index] and can_split(class, result[index])
  }

  claim result.sum() == max(fewest.sum(), min(wanted, items_in(classes)))

  proof counts_are_bounded(classes, fewest)
  prove every count in 0..=fewest.size { 0 <= fewest[..count].sum() <= fewest.sum() }
  var counts = copy fewest, candidates = Heap<Candidate>()
  for index, class in classes {
    invariant every other: Size {
      times_offered(candidates.items(), other)
        == Int(other < index and fewest[other] < classes[other].positions.size)
    }

    offer(edit candidates, index, class, fewest[index])
  }

  for total in fewest.sum()..wanted {
    invariant counts.size == classes.size and counts.sum() == total
    invariant every index, class in classes {
      fewest[index] <= counts[index] and can_split(class, counts[index])
    }

    invariant every other: Size {
      times_offered(candidates.items(), other)
        == Int(other < classes.size and counts[other] < classes[other].positions.size)
    }

    Candidate { index, .. } = candidates.pop(is_costlier) else break
    counts[index] += 1
    offer(edit candidates, index, classes[index], counts[index])
  }

  counts
}

// A class that can be split further, and the cost of its largest part.
type Candidate { index: Size, cost: Int }

fn offer(edit candidates: Heap<Candidate>, index: Size, class: Batch, part_count: Size) {
  if part_count < class.positions.size {
    cost = class.positions.size.ceil_div(part_count) * class.padded_length
    candidates.push(Candidate { index, cost }, is_costlier)
  }
}

// Ties go to the shorter class, so that the plan doesn't depend on how the heap breaks them.
fn is_costlier(a: Candidate, b: Candidate) -> Bool { (a.cost, b.index) > (b.cost, a.index) }

// Splits each batch into its number of parts.
fn split_all(batches: [Batch], part_counts: [Size]) -> List<Batch> {
  proved require part_counts.size == batches.size
  proved require every index, batch in batches { can_split(batch, part_counts[index]) }
  claim result.size == part_counts.sum()
  claim if are_in_order(batches) { are_in_order(result) }
  claim are_parts(result, batches, part_counts)
  claim have_same_items(result, batches)

  var parts = List<Batch>()
  for index, batch in batches { parts.append(split(batch, part_counts[index])) }
  parts
}

// Splits a batch into parts whose sizes differ by at most one. Filling each to the budget would
// leave a small last one, whose worker would have to wait for the others.
fn split(batch: Batch, part_count: Size) -> List<Batch> {
  proved require can_split(batch, part_count)
  claim result.size == part_count and every part in result { is_part(part, batch, part_count) }
  claim if is_rising(batch.positions) { are_in_order(result) }
  claim hold_exactly(result, batch.positions)

  var parts = List<Batch>(), start: Size = 0
  spec largest = if part_count == 0 { 0 } else { batch.positions.size.ceil_div(part_count) }
  spec smallest = if part_count == 0 { 0 } else { batch.positions.size / part_count }
  for done in 0..part_count {
    spec left = part_count - done

    invariant left * smallest <= batch.positions.size - start <= left * largest
    invariant hold_exactly(parts, batch.positions[..start])

    end = start + (batch.positions.size - start).ceil_div(part_count - done)
    positions = copy batch.positions[start..end]
    parts.push(Batch { padded_length: batch.padded_length, positions })
    start = end
  }

  parts
}

// The claims above are written in terms of these definitions.

// How many times the batches hold the item at this position.
pub spec fn times_in(batches: [Batch], position: Size) -> Int {
  batches.sum(batch => batch.positions.count_of(position))
}

// Whether the batches hold the items at these positions, each as often as it's listed, and no
// others.
pub spec fn hold_exactly(batches: [Batch], positions: [Size]) -> Bool {
  every position: Size { times_in(batches, position) == positions.count_of(position) }
}

pub spec fn have_same_items(batches: [Batch], others: [Batch]) -> Bool {
  every position: Size { times_in(batches, position) == times_in(others, position) }
}

pub spec fn items_in(batches: [Batch]) -> Int { batches.sum(batch => batch.positions.size) }

pub spec fn cost_of(batch: Batch) -> Int { batch.positions.size * batch.padded_length }

// Whether an Int can hold its cost, so that `cost` doesn't overflow. Any limits see to that.
pub spec fn has_int_cost(batch: Batch) -> Bool { 0 <= cost_of(batch) <= Int.max_value() }

// Whether it has at least one item, and keeps to both limits.
pub spec fn is_within(batch: Batch, limits: Limits) -> Bool {
  0 < batch.positions.size <= limits.max_items and 0 <= cost_of(batch) <= limits.max_cost
}

pub spec fn are_within(batches: [Batch], limits: Limits) -> Bool {
  every batch in batches { is_within(batch, limits) }
}

// Whether its padded length is the shortest of the chosen ones that holds each of its items.
pub spec fn is_padded_right(batch: Batch, lengths: [Int], padded_lengths: [Int]) -> Bool {
  every position in batch.positions {
    position < lengths.size and batch.padded_length == padded(padded_lengths, lengths[position])
  }
}

pub spec fn are_padded_right(batches: [Batch], lengths: [Int], padded_lengths: [Int]) -> Bool {
  every batch in batches { is_padded_right(batch, lengths, padded_lengths) }
}

// Whether they're padded right, and each padded length is a chosen one. That says more, since an
// item that no chosen length holds is padded right at its own.
pub spec fn are_at_chosen_lengths(batches: [Batch], lengths: [Int], padded_lengths: [Int]) -> Bool {
  every batch in batches {
    is_padded_right(batch, lengths, padded_lengths) and padded_lengths.has(batch.padded_length)
  }
}

// Whether there's an item at each position, and a padded length that holds it.
pub spec fn are_held(lengths: [Int], positions: [Size], padded_lengths: [Int]) -> Bool {
  every position in positions {
    position < lengths.size and holds(padded_lengths, lengths[position])
  }
}

// Whether each one's items are in the caller's order.
pub spec fn are_in_order(batches: [Batch]) -> Bool {
  every batch in batches { is_rising(batch.positions) }
}

// How many of the items at these positions are padded to this length.
pub spec fn items_in_class(lengths: [Int], positions: [Size], choice: [Int], length: Int) -> Int {
  positions.count(position => padded(choice, lengths.get(position) else 0) == length)
}

// How many batches the items take, if each class is split into as few as the limits allow.
spec fn batches_needed(lengths: [Int], positions: [Size], choice: [Int], limits: Limits) -> Int {
  choice.sum(
    length => parts_needed(items_in_class(lengths, positions, choice, length), length, limits)
  )
}

spec fn parts_needed(item_count: Int, length: Int, limits: Limits) -> Int {
  room = room_at(length, limits)
  if room > 0 { item_count.ceil_div(room) } else { min(item_count, 1) }
}

// How many items a batch can hold at this padded length.
spec fn room_at(length: Int, limits: Limits) -> Int {
  if length > 0 { min(limits.max_cost / length, limits.max_items) } else { limits.max_items }
}

// Whether that many parts can hold all of its items, with none left empty.
spec fn can_split(batch: Batch, part_count: Int) -> Bool {
  min(batch.positions.size, 1) <= part_count <= batch.positions.size
}

// Whether it can be split evenly into that many parts, each within the limits.
spec fn can_split_within(class: Batch, part_count: Int, limits: Limits) -> Bool {
  can_split(class, part_count)
    and (part_count == 0
      or (class.positions.size.ceil_div(part_count) <= limits.max_items
        and 0
          <= class.positions.size.ceil_div(part_count) * class.padded_length
          <= limits.max_cost))
}

// Whether those with the same padded length differ by at most one item.
pub spec fn are_even(batches: [Batch]) -> Bool {
  every one in batches {
    every other in batches {
      one.padded_length != other.padded_length or one.positions.size <= other.positions.size + 1
    }
  }
}

spec fn are_parts(parts: [Batch], wholes: [Batch], part_counts: [Size]) -> Bool {
  part_counts.size == wholes.size and every part in parts {
    any index, whole in wholes { is_part(part, whole, part_counts[index]) }
  }
}

spec fn is_part(part: Batch, whole: Batch, part_count: Int) -> Bool {
  part.padded_length == whole.padded_length
    and part_count > 0
    and 0 < whole.positions.size / part_count <= part.positions.size
    and part.positions.size <= whole.positions.size.ceil_div(part_count)
    and every position in part.positions { whole.positions.has(position) }
}

spec fn times_offered(candidates: [Candidate], index: Int) -> Int {
  candidates.count(candidate => candidate.index == index)
}
