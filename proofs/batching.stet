// Shows that a plan's totals only depend on its items, and that its steps and loads are even.

part of batching

// The padding comes to the same whether it's added up batch by batch, or item by item.
proof fn padding_adds_up(batches: [Batch], lengths: [Int], positions: [Size], choice: [Int]) {
  require are_padded_right(batches, lengths, choice)
  require hold_exactly(batches, positions)
  require every position in positions { position < lengths.size }
  claim padding_in(batches, lengths)
    == padding_with(choice, positions.map(position => lengths[position]))

  joined = batches.flat_map(batch => batch.positions)
  filling.joined_has_each(batches)
  padding_is_sum_over_items(batches, lengths, choice)
  prove is_permutation(joined, positions)
}

spec fn padding_at(lengths: [Int], choice: [Int], position: Size) -> Int {
  length = lengths.get(position) else 0
  padded(choice, length) - length
}

proof fn padding_is_sum_over_items(batches: [Batch], lengths: [Int], choice: [Int]) {
  require are_padded_right(batches, lengths, choice)

  spec joined = batches.flat_map(batch => batch.positions)
  claim padding_in(batches, lengths)
    == joined.sum(position => padding_at(lengths, choice, position))

  if batches.last() is some(last) {
    padding_is_sum_over_items(batches[..batches.size - 1], lengths, choice)
  }
}

// If an item is padded to a length, then its batch has that length.
proof fn classes_are_used(batches: [Batch], lengths: [Int], positions: [Size], choice: [Int]) {
  require are_padded_right(batches, lengths, choice)
  require hold_exactly(batches, positions)
  require every position in positions { position < lengths.size }
  require every chosen in choice {
    any length in positions.map(position => lengths[position]) { padded(choice, length) == chosen }
  }

  claim every chosen in choice {
    any batch in batches { batch.padded_length == chosen }
  }

  prove every position in positions {
    any batch in batches { batch.padded_length == padded(choice, lengths[position]) }
  }
}

proof fn steps_are_full(batches: [Batch], workers: Int) {
  require 1 <= workers <= Int.max_value(), batches.size <= max_list_size
  claim every number, step in batches.chunks(workers).remaining() {
    step.size == min(workers, batches.size - number * workers)
  }

  if batches.size > workers { steps_are_full(batches[workers..], workers) }
}

// Any two batchings of the same items have the same padding and the same cost.
proof fn totals_are_equal(batches: [Batch], others: [Batch], lengths: [Int], choice: [Int]) {
  require are_padded_right(batches, lengths, choice)
  require are_padded_right(others, lengths, choice)
  require have_same_items(batches, others)
  claim padding_in(batches, lengths) == padding_in(others, lengths)
  claim cost_in(batches) == cost_in(others)

  filling.joined_has_each(batches)
  filling.joined_has_each(others)
  padding_is_sum_over_items(batches, lengths, choice)
  cost_is_sum_over_items(batches, lengths, choice)

  // The other batches' padding is a sum over their items too.
  padding_is_sum_over_items(others, lengths, choice)

  // So is their cost, and they hold the same items in another order.
  cost_is_sum_over_items(others, lengths, choice)
  prove is_permutation(
    batches.flat_map(batch => batch.positions),
    others.flat_map(batch => batch.positions),
  )
}

proof fn cost_is_sum_over_items(batches: [Batch], lengths: [Int], choice: [Int]) {
  require are_padded_right(batches, lengths, choice)

  spec joined = batches.flat_map(batch => batch.positions)
  claim cost_in(batches) == joined.sum(position => padded(choice, lengths.get(position) else 0))

  if batches.last() is some(last) {
    cost_is_sum_over_items(batches[..batches.size - 1], lengths, choice)
  }
}

// Items that were batched once can be batched again.
proof fn items_are_held(
  batches: [Batch],
  lengths: [Int],
  positions: [Size],
  choice: [Int],
  limits: Limits,
) {
  require are_at_chosen_lengths(batches, lengths, choice), are_within(batches, limits)
  require hold_exactly(batches, positions)
  claim are_held(lengths, positions, choice)
  claim every position in positions { padded(choice, lengths[position]) <= limits.max_cost }
}

proof fn loads_are_close(
  batches: [Batch],
  finished: Size,
  workers: Int,
  one: Int,
  other: Int,
  indexes: [Size],
  others: [Size],
) {
  require finished <= batches.size, 0 <= one < workers, 0 <= other < workers
  require dealing.are_steps_apart(batches[finished..], workers)
  require every batch in batches { cost_of(batch) >= 0 }
  require indexes.size == (batches.size - finished - one).ceil_div(workers)
  require others.size == (batches.size - finished - other).ceil_div(workers)
  require every step, index in indexes { index == finished + step * workers + one }
  require every step, index in others { index == finished + step * workers + other }
  claim load_of(batches, indexes) <= load_of(batches, others) + top_cost(batches[finished..])

  left = batches[finished..]
  costs = indexes.map(index => cost_at(batches, index))
  other_costs = others.map(index => cost_at(batches, index))

  dealing.gaps_are_apart(left, workers, one, other, costs, other_costs)
  dealing.gaps_add_up(costs, other_costs, top_cost(left))
}
