// Sorts items into their classes, and splits each class into batches.

part proofs/filling

import ./padding { holds, is_rising, padded }

pub data Batch {
  // The length that each of its items is padded to.
  padded_length: Int,
  // Where its items were in the caller's list, in rising order.
  positions: List<Size>,
}

// The number of items times their padded length.
pub fn Batch.cost(self) -> Int {
  claim result == cost_of(self)

  @positions.size * @padded_length
}

// Puts each item at one of `positions` in the shortest class that holds it, and splits each class
// into the fewest batches that keep to the budget.
pub fn fill(lengths: [Int], positions: [Size], padded_lengths: [Int], budget: Int) -> List<Batch> {
  proved require is_rising(padded_lengths)
    and every length in padded_lengths { 0 <= length <= budget }
  proved require are_held(lengths, positions, padded_lengths)
  claim never panics
  claim every batch in result {
    fits(batch, budget) and is_padded_right(batch, lengths, padded_lengths)
  }

  claim every position: Size { times_in(result, position) == positions.count_of(position) }
  claim if is_rising(positions) { are_in_order(result) }
  claim result.size == batches_needed(lengths, positions, padded_lengths, budget)
  claim items_in(result) == positions.size by { items_add_up(result, positions) }

  classes = group(lengths, positions, padded_lengths)
  part_counts = classes.map(class => fewest_parts(class, budget))
  prove part_counts == padded_lengths.map(
    length => parts_needed(class_size(lengths, positions, padded_lengths, length), length, budget)
  )
  split_all(classes, part_counts)
}

// Makes one batch for each class, however large.
fn group(lengths: [Int], positions: [Size], padded_lengths: [Int]) -> List<Batch> {
  proved require is_rising(padded_lengths) and are_held(lengths, positions, padded_lengths)
  claim never panics
  claim result.size == padded_lengths.size and every index, class in result {
    class.padded_length == padded_lengths[index] and is_padded_right(class, lengths, padded_lengths)
  }

  claim every position: Size { times_in(result, position) == positions.count_of(position) }
  claim every index, class in result {
    class.positions.size == class_size(lengths, positions, padded_lengths, padded_lengths[index])
  }

  claim if is_rising(positions) { are_in_order(result) }

  var classes = padded_lengths.map(padded_length => Batch { padded_length, positions: [] })
  for at, position in positions {
    invariant if is_rising(positions) {
      are_in_order(classes) and every class in classes {
        every earlier in class.positions { at == positions.size or earlier < positions[at] }
      }
    }

    index = padded_lengths.partition_point(padded_length => padded_length < lengths[position])
    prove if index < classes.size {
      padded(padded_lengths, lengths[position]) == padded_lengths[index]
    }

    classes[index].positions.push(position)
  }

  classes
}

fn fewest_parts(class: Batch, budget: Int) -> Size {
  proved require 0 <= class.padded_length <= budget
  claim can_split(class, result)
  claim result == parts_needed(class.positions.size, class.padded_length, budget)
  claim result == 0 or class.positions.size.ceil_div(result) * class.padded_length <= budget

  // Items of length 0 cost nothing, so any number of them fit in one batch.
  if class.padded_length == 0 { return min(class.positions.size, 1) }
  class.positions.size.ceil_div(budget / class.padded_length)
}

// Splits each batch into its number of parts.
pub fn split_all(batches: [Batch], part_counts: [Size]) -> List<Batch> {
  proved require part_counts.size == batches.size
  proved require every index, batch in batches { can_split(batch, part_counts[index]) }
  claim result.size == part_counts.sum()
  claim if are_in_order(batches) { are_in_order(result) }
  claim every part in result {
    any index, batch in batches { is_part(part, batch, part_counts[index]) }
  }

  claim every position: Size { times_in(result, position) == times_in(batches, position) }

  var parts = List<Batch>()
  for index, batch in batches { parts.append(split(batch, part_counts[index])) }
  parts
}

// Splits a batch into parts whose sizes differ by at most one. Filling each to the budget would
// leave a small last one, whose worker would have to wait for the others.
fn split(batch: Batch, part_count: Size) -> List<Batch> {
  proved require can_split(batch, part_count)
  claim result.size == part_count and every part in result { is_part(part, batch, part_count) }
  claim if is_rising(batch.positions) { are_in_order(result) }
  claim every position: Size {
    times_in(result, position) == batch.positions.count_of(position)
  }

  var parts = List<Batch>(), start: Size = 0
  spec largest = if part_count == 0 { 0 } else { batch.positions.size.ceil_div(part_count) }
  for done in 0..part_count {
    invariant part_count - done <= batch.positions.size - start <= (part_count - done) * largest
    invariant parts.size == done and every part in parts { is_part(part, batch, part_count) }
    invariant every position: Size {
      times_in(parts, position) == batch.positions[..start].count_of(position)
    }

    end = start + (batch.positions.size - start).ceil_div(part_count - done)
    positions = copy batch.positions[start..end]
    parts.push(Batch { padded_length: batch.padded_length, positions })
    start = end
  }

  parts
}

// The claims above are written in terms of these definitions.

// How many times the batches hold the item at this position.
pub spec fn times_in(batches: [Batch], position: Size) -> Int {
  batches.sum(batch => batch.positions.count_of(position))
}

pub spec fn items_in(batches: [Batch]) -> Int { batches.sum(batch => batch.positions.size) }

pub spec fn cost_of(batch: Batch) -> Int { batch.positions.size * batch.padded_length }

pub spec fn fits(batch: Batch, budget: Int) -> Bool {
  batch.positions.size > 0 and 0 <= cost_of(batch) <= budget
}

// Whether its padded length is the shortest of the chosen ones that holds each of its items.
pub spec fn is_padded_right(batch: Batch, lengths: [Int], padded_lengths: [Int]) -> Bool {
  every position in batch.positions {
    position < lengths.size and batch.padded_length == padded(padded_lengths, lengths[position])
  }
}

// Whether there's an item at each position, and a padded length that holds it.
pub spec fn are_held(lengths: [Int], positions: [Size], padded_lengths: [Int]) -> Bool {
  every position in positions {
    position < lengths.size and holds(padded_lengths, lengths[position])
  }
}

// Whether each one's items are in the caller's order.
pub spec fn are_in_order(batches: [Batch]) -> Bool {
  every batch in batches { is_rising(batch.positions) }
}

// Whether that many parts can hold all of its items, with none left empty.
pub spec fn can_split(batch: Batch, part_count: Int) -> Bool {
  min(batch.positions.size, 1) <= part_count <= batch.positions.size
}

pub spec fn is_part(part: Batch, whole: Batch, part_count: Int) -> Bool {
  part.padded_length == whole.padded_length
    and part_count > 0
    and 0 < part.positions.size <= whole.positions.size.ceil_div(part_count)
    and every position in part.positions { whole.positions.has(position) }
}
