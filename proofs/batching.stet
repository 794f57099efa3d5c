// Lemmas about the positions in a plan.

part of batching

spec fn holds_items(batch: Batch, lengths: [Int]) -> Bool {
  every position in batch.positions {
    position < lengths.size and 0 <= lengths[position] <= batch.padded_length
  }
}

spec fn are_placed<T: Exact>(slots: [T?], positions: [Size], values: [T]) -> Bool {
  values.size == positions.size and every at, position in positions {
    position < slots.size and identical(slots[position], some(values[at]))
  }
}

// The padding comes to the same whether it's added up batch by batch, or item by item.
proof fn padding_adds_up(batches: [Batch], lengths: [Int], positions: [Size], choice: [Int]) {
  require every batch in batches { is_padded_right(batch, lengths, choice) }
  require every position: Size { times_in(batches, position) == positions.count_of(position) }
  require every position in positions { position < lengths.size }
  claim padding_in(batches, lengths)
    == padding_with(choice, positions.map(position => lengths[position]))

  joined = batches.flat_map(batch => batch.positions)
  filling.joined_has_each(batches)
  joins(batches, lengths, choice)
  prove is_permutation(joined, positions)
}

spec fn padding_at(lengths: [Int], choice: [Int], position: Size) -> Int {
  length = lengths.get(position) else 0
  padded(choice, length) - length
}

proof fn joins(batches: [Batch], lengths: [Int], choice: [Int]) {
  require every batch in batches { is_padded_right(batch, lengths, choice) }

  spec joined = batches.flat_map(batch => batch.positions)
  claim padding_in(batches, lengths)
    == joined.sum(position => padding_at(lengths, choice, position))

  if batches.last() is some(last) { joins(batches[..batches.size - 1], lengths, choice) }
}

proof fn steps_are_full(batches: [Batch], workers: Int) {
  require 1 <= workers <= Int.max_value(), batches.size <= 1 << 48
  claim every number, step in batches.chunks(workers).remaining() {
    step.size == min(workers, batches.size - number * workers)
  }

  if batches.size > workers { steps_are_full(batches[workers..], workers) }
}

// Each of one worker's batches, after its first, costs no more than the other's of the step before.
proof fn load_is_a_step_behind(batches: [Batch], indexes: [Size], others: [Size]) {
  require is_costliest_first(batches), every batch in batches { cost_of(batch) >= 0 }
  require indexes.size <= others.size + 1
  require every step in 1..indexes.size { others[step - 1] < indexes[step] }
  claim load_of(batches, indexes) <= load_of(batches, others) + cost_at(batches, 0)

  if indexes.size > 1 {
    load_is_a_step_behind(batches, indexes[..indexes.size - 1], others[..indexes.size - 2])
  }
}
