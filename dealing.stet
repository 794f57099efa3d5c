// Orders batches so that they can be dealt to workers like cards. Each round of the deal is a step,
// whose batches run at the same time.

part proofs/dealing

import ./filling {
  Batch, Limits, are_at_chosen_lengths, are_even, are_in_order, are_padded_right, are_within,
  cost_of, has_int_cost, have_same_items, hold_exactly, items_in, times_in,
}
import ./lists { is_rising, max_list_size }

// A step lasts as long as its costliest batch, so going from the costliest down takes the least
// time. If the last step would leave workers idle, its items are shared out among all of them.
pub fn deal(
  take batches: List<Batch>,
  lengths: [Int],
  padded_lengths: [Int],
  limits: Limits,
  workers: Int,
) -> List<Batch> {
  require workers >= 1
  proved require are_within(batches, limits)
  proved require is_rising(padded_lengths) and every length in padded_lengths { length >= 0 }
  proved require are_at_chosen_lengths(batches, lengths, padded_lengths)
  proved require are_even(batches) and are_in_order(batches)
  proved require items_in(batches) <= Int.max_value()
  proved require every position: Size { times_in(batches, position) <= 1 }
  claim never panics
  claim is_costliest_first(result) and are_steps_even(result, workers)
  claim result.size.ceil_div(workers) == (old batches.size).ceil_div(workers)
  claim result.size % workers == 0 or every batch in result { batch.positions.size == 1 }
  claim are_at_chosen_lengths(result, lengths, padded_lengths) and are_in_order(result)
  claim are_within(result, limits)
  claim every batch in result {
    any earlier in old batches { cost_of(batch) <= cost_of(earlier) }
  }

  claim have_same_items(result, old batches)

  var dealt = costliest_first(batches)
  idle = (-dealt.size).floor_mod(workers)
  if idle == 0 { return dealt }

  last = dealt.split_off(first_to_refill(dealt, workers, idle))
  refilled = refill(last, lengths, padded_lengths, limits, idle)

  // Workers only stay idle if every batch was refilled. Without these steps, the proof is slow.
  prove (dealt.size + last.size + idle) % workers == 0
  prove dealt.size == 0 or spare_in(last) >= idle
  prove spare_in(last) == items_in(last) - last.size
  prove (dealt.size + refilled.size) % workers == 0
    or (dealt.size == 0 and every batch in refilled { batch.positions.size == 1 })

  dealt.append(costliest_first(refilled))
  dealt
}

// Only the last step is refilled. Splitting an earlier batch can push a costly one into a later
// step, and make the whole take longer, so that's only done if the last has too few items. Steps
// are taken whole, or one would have full batches beside small ones of the same class.
fn first_to_refill(batches: [Batch], workers: Int, idle: Int) -> Size {
  proved require workers >= 1 and every batch in batches { batch.positions.size > 0 }
  proved require items_in(batches) <= Int.max_value()
  claim never panics
  claim result % workers == 0 and result <= batches.size - batches.size % workers
  claim result == 0 or spare_in(batches[result..]) >= idle

  var first = batches.size - batches.size % workers
  prove every count in 0..=batches.size - first {
    0 <= batches[first..][..count].sum(batch => batch.positions.size - 1) <= Int.max_value()
  }

  var spare_items = batches[first..].sum(batch => batch.positions.size - 1)
  while spare_items < idle and first > 0 {
    invariant first <= batches.size and spare_items == spare_in(batches[first..])

    first -= 1
    prove spare_items + batches[first].positions.size - 1 <= items_in(batches)
    spare_items += batches[first].positions.size - 1
  }

  first - first % workers
}

// Puts the same items in `extra` more batches, or each in its own if there are too few. None costs
// more than the first of the old ones, so they can run in their place.
fn refill(
  batches: [Batch],
  lengths: [Int],
  padded_lengths: [Int],
  limits: Limits,
  extra: Int,
) -> List<Batch> {
  proved require are_within(batches, limits)
  proved require batches.size > 0 and is_costliest_first(batches) and extra >= 0
  proved require is_rising(padded_lengths) and every length in padded_lengths { length >= 0 }
  proved require are_at_chosen_lengths(batches, lengths, padded_lengths)
  proved require batches.size + extra <= Int.max_value()
  proved require every position: Size { times_in(batches, position) <= 1 }
  claim never panics
  claim result.size == min(batches.size + extra, items_in(batches))
  claim items_in(result) == items_in(batches)
  claim are_at_chosen_lengths(result, lengths, padded_lengths)
    and are_even(result)
    and are_in_order(result)
  claim are_within(result, limits)
    and every batch in result { cost_of(batch) <= cost_of(batches[0]) }
  claim have_same_items(result, batches)

  positions = positions_of(batches)
  prove has_int_cost(batches[0])
  lowered = Limits { ..limits, max_cost: batches[0].cost() }
  prove are_within(batches, lowered)
    and every batch in batches { batch.padded_length <= lowered.max_cost }

  proof filling.no_way_has_fewer_batches(batches, lengths, positions, padded_lengths, lowered)
  prove batches.size <= items_in(batches) == positions.size
  filling.fill(lengths, positions, padded_lengths, lowered, batches.size + extra)
}

// The positions of all their items, in rising order.
pub fn positions_of(batches: [Batch]) -> List<Size> {
  proved require every position: Size { times_in(batches, position) <= 1 }
  claim never panics
  claim is_rising(result) and result.size == items_in(batches)
  claim hold_exactly(batches, result)

  joined = batches.flat_map(batch => batch.positions)
  positions = joined.sorted()
  proof filling.joined_has_each(batches)
  proof sorted_rises(positions)
  positions
}

fn costliest_first(take batches: List<Batch>) -> List<Batch> {
  proved require every batch in batches { has_int_cost(batch) }
  claim is_costliest_first(result) and is_permutation(result, old batches)

  batches.sort_by_int(batch => -batch.cost())
  batches
}

pub spec fn is_costliest_first(batches: [Batch]) -> Bool {
  every later in 0..batches.size {
    every earlier in 0..later { cost_of(batches[earlier]) >= cost_of(batches[later]) }
  }
}

// Whether no other way of batching the same items, at the same padded lengths, takes fewer steps.
pub spec fn is_filled(
  batches: [Batch],
  lengths: [Int],
  padded_lengths: [Int],
  limits: Limits,
  workers: Int,
) -> Bool {
  workers >= 1 and every other: List<Batch> {
    if are_within(other, limits)
        and are_padded_right(other, lengths, padded_lengths)
        and have_same_items(other, batches) {
      batches.size.ceil_div(workers) <= other.size.ceil_div(workers)
    }
  }
}

// Whether the batches keep the rules on balance, which hold for their steps in any order.
pub spec fn is_balanced(batches: [Batch], workers: Int) -> Bool {
  are_steps_even(batches, workers)
    and are_steps_apart(batches, workers)
    and (batches.size % workers == 0 or every batch in batches { batch.positions.size == 1 })
}

// Whether batches that run together are neighbors in cost. Of any two steps, one has no batch that
// costs less than one of the other's, and a short step is always the cheaper.
pub spec fn are_steps_apart(batches: [Batch], workers: Int) -> Bool {
  workers >= 1 and every one in 0..batches.size {
    every other in 0..batches.size {
      if one / workers != other / workers and cost_of(batches[one]) > cost_of(batches[other]) {
        one / workers != batches.size / workers
          and is_step_above(batches, workers, one / workers, other / workers)
      }
    }
  }
}

spec fn is_step_above(batches: [Batch], workers: Int, upper: Int, lower: Int) -> Bool {
  workers >= 1 and every one in 0..batches.size {
    every other in 0..batches.size {
      if one / workers == upper and other / workers == lower {
        cost_of(batches[one]) >= cost_of(batches[other])
      }
    }
  }
}

// Whether batches that run in one step, at one padded length, differ by at most one item.
pub spec fn are_steps_even(batches: [Batch], workers: Int) -> Bool {
  workers >= 1 and every one in 0..batches.size {
    every other in 0..batches.size {
      if one / workers == other / workers
          and batches[one].padded_length == batches[other].padded_length {
        batches[one].positions.size <= batches[other].positions.size + 1
      }
    }
  }
}

// How many more batches these could be split into.
spec fn spare_in(batches: [Batch]) -> Int { batches.sum(batch => batch.positions.size - 1) }

proof fn sorted_rises(positions: [Size]) {
  require positions.is_sorted(), every position: Size { positions.count_of(position) <= 1 }
  claim is_rising(positions)

  if positions.size > 0 { sorted_rises(positions[..positions.size - 1]) }
}
