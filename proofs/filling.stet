// Shows that no way of batching the same classes has fewer batches than `fill` needs, and that its
// parts are even and keep to the limits.

part of filling

// However these items are batched within the limits, it takes at least `batches_needed`.
pub proof fn no_way_has_fewer_batches(
  batches: [Batch],
  lengths: [Int],
  positions: [Size],
  choice: [Int],
  limits: Limits,
) {
  require is_rising(choice)
  require are_within(batches, limits), are_padded_right(batches, lengths, choice)
  require hold_exactly(batches, positions)
  claim batches_needed(lengths, positions, choice, limits) <= batches.size

  joined = batches.flat_map(batch => batch.positions)
  joined_has_each(batches)
  prove is_permutation(joined, positions)
  prove every length in choice {
    parts_needed(items_in_class(lengths, positions, choice, length), length, limits)
      <= count_at(batches, length)
  } by {
    class_has_room(batches, lengths, choice, limits, length)
  }

  classes_are_apart(batches, choice)
}

// How many of the batches have this padded length.
spec fn count_at(batches: [Batch], length: Int) -> Int {
  batches.count(batch => batch.padded_length == length)
}

pub proof fn joined_has_each(batches: [Batch]) {
  claim hold_exactly(batches, batches.flat_map(batch => batch.positions))
  claim batches.flat_map(batch => batch.positions).size == items_in(batches)

  if batches.size > 0 { joined_has_each(batches[..batches.size - 1]) }
}

// Each batch of a class has room for only so many of its items.
proof fn class_has_room(
  batches: [Batch],
  lengths: [Int],
  choice: [Int],
  limits: Limits,
  length: Int,
) {
  require are_within(batches, limits), are_padded_right(batches, lengths, choice)

  spec item_count =
    items_in_class(lengths, batches.flat_map(batch => batch.positions), choice, length)
  claim item_count == 0 or count_at(batches, length) > 0
  claim item_count <= count_at(batches, length) * room_at(length, limits)

  if batches.last() is some(last) {
    class_has_room(batches[..batches.size - 1], lengths, choice, limits, length)
    prove items_in_class(lengths, last.positions, choice, length)
      == if last.padded_length == length { last.positions.size } else { 0 }

    // The last batch adds at most one batch's room. Without this step, the proof is slow.
    prove last.positions.size <= room_at(last.padded_length, limits)
  }
}

// How many items the batches hold at this padded length.
pub spec fn items_at(batches: [Batch], length: Int) -> Int {
  batches.sum(batch => if batch.padded_length == length { batch.positions.size } else { 0 })
}

pub proof fn class_adds_up(
  batches: [Batch],
  lengths: [Int],
  positions: [Size],
  choice: [Int],
  length: Int,
) {
  require are_padded_right(batches, lengths, choice)
  require hold_exactly(batches, positions)
  claim items_at(batches, length) == items_in_class(lengths, positions, choice, length)

  joined = batches.flat_map(batch => batch.positions)
  joined_has_each(batches)
  joined_has_class(batches, lengths, choice, length)
  prove is_permutation(joined, positions)
}

proof fn joined_has_class(batches: [Batch], lengths: [Int], choice: [Int], length: Int) {
  require are_padded_right(batches, lengths, choice)
  claim items_at(batches, length)
    == items_in_class(lengths, batches.flat_map(batch => batch.positions), choice, length)

  if batches.last() is some(last) {
    joined_has_class(batches[..batches.size - 1], lengths, choice, length)
  }
}

// No batch is counted for two classes.
proof fn classes_are_apart(batches: [Batch], choice: [Int]) {
  require is_rising(choice)
  claim choice.sum(length => count_at(batches, length))
    == batches.count(batch => choice.has(batch.padded_length))

  if choice.last() is some(last) {
    earlier = choice[..choice.size - 1]
    classes_are_apart(batches, earlier)
  }
}

pub proof fn items_add_up(batches: [Batch], positions: [Size]) {
  require hold_exactly(batches, positions)
  claim items_in(batches) == positions.size

  joined_has_each(batches)
  joined = batches.flat_map(batch => batch.positions)
  prove is_permutation(joined, positions)
}

proof fn counts_are_bounded(classes: [Batch], counts: [Size]) {
  require counts.size == classes.size
  require every index, class in classes { can_split(class, counts[index]) }
  claim counts.sum() <= items_in(classes)

  if classes.size > 0 {
    counts_are_bounded(classes[..classes.size - 1], counts[..counts.size - 1])
  }
}

proof fn more_parts_stay_within(class: Batch, fewer: Int, more: Int, limits: Limits) {
  require can_split_within(class, fewer, limits), fewer <= more, can_split(class, more)
  claim can_split_within(class, more, limits)
}

proof fn parts_are_within(parts: [Batch], classes: [Batch], counts: [Size], limits: Limits) {
  require are_parts(parts, classes, counts)
  require every index, class in classes { can_split_within(class, counts[index], limits) }
  claim are_within(parts, limits)
}

proof fn parts_are_even(parts: [Batch], classes: [Batch], counts: [Size]) {
  require are_parts(parts, classes, counts)
  require every later in 0..classes.size {
    every earlier in 0..later {
      classes[earlier].padded_length < classes[later].padded_length
    }
  }

  claim are_even(parts)
}
