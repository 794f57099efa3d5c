// Fills, deals and shuffles the batches, both for a new plan and for the rest of a resumed one.

part of batching

// Batches the items at these positions, and puts the batches in the order that they'll run, after
// `finished` others.
fn schedule(
  lengths: [Int],
  positions: [Size],
  padded_lengths: [Int],
  limits: Limits,
  workers: Int,
  shuffle: Shuffle?,
  finished: Size,
) -> List<Batch> {
  proved require workers >= 1 and limits.max_cost >= 0 and limits.max_items >= 1
  proved require is_rising(padded_lengths) and every length in padded_lengths { length >= 0 }
  proved require is_rising(positions) and are_held(lengths, positions, padded_lengths)
  proved require every position in positions {
    padded(padded_lengths, lengths[position]) <= limits.max_cost
  }

  claim never panics
  claim hold_exactly(result, positions)
  claim are_within(result, limits)
  claim are_at_chosen_lengths(result, lengths, padded_lengths) and are_in_order(result)
  claim is_filled(result, lengths, padded_lengths, limits, workers)
  claim is_balanced(result, workers) and (shuffle is not none or is_costliest_first(result))

  spec unshuffled = dealing.deal(
    filling.fill(lengths, positions, padded_lengths, limits),
    lengths,
    padded_lengths,
    limits,
    workers,
  )
  claim if shuffle is none {
    identical(result, unshuffled)
  } else {
    have_same_steps(result, unshuffled, workers)
  }

  filled = filling.fill(lengths, positions, padded_lengths, limits)
  spec filled_count = filled.size
  dealt = dealing.deal(filled, lengths, padded_lengths, limits, workers)

  prove every other: List<Batch> {
    if are_within(other, limits)
        and are_padded_right(other, lengths, padded_lengths)
        and have_same_items(other, dealt) {
      filled_count <= other.size
    }
  } by {
    filling.no_way_has_fewer_batches(other, lengths, positions, padded_lengths, limits)
  }

  prove is_filled(dealt, lengths, padded_lengths, limits, workers)

  // Going from the costliest down is what makes each step's batches neighbors in cost.
  proof dealing.sorted_steps_are_apart(dealt, workers)
  some(draw) = shuffle else return dealt
  var rng = draw.generator(finished)
  shuffled = shuffling.shuffled(dealt, lengths, positions, padded_lengths, workers, edit rng)
  proof shuffling.balance_is_kept(shuffled, dealt, workers, limits)
  shuffled
}
