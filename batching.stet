// Groups items of different lengths into batches that need little padding.
//
// This file says what a plan is, and what's true of every one. The calls are in its parts.

pub module

part batching/planning, batching/scheduling, batching/reading
part batching/fingerprints, batching/resuming, batching/restoring
part proofs/batching

import sha256 { Sha256 }

import ./dealing { is_balanced, is_costliest_first, is_filled }
import ./filling {
  Limits, are_at_chosen_lengths, are_held, are_in_order, are_padded_right, are_within, cost_of,
  has_int_cost, have_same_items, hold_exactly, is_padded_right, limits_of, times_in,
}
import ./lists { is_rising, max_list_size }
import ./padding { is_least_among_multiples, padded, padded_size, padding_with }
import ./rounding
import ./shuffling { have_same_steps }

pub type Batch = filling.Batch
pub type Shuffle = shuffling.Shuffle

pub type Plan {
  // How many lengths the plan was given, including the oversized ones.
  pub readonly item_count: Size,
  // The lengths, the budget and the shuffle that it was given, which resuming needs.
  pub readonly lengths: List<Int>,
  pub readonly budget: Int,
  pub readonly shuffle: Shuffle?,
  // The lengths that were chosen, in rising order.
  pub readonly padded_lengths: List<Int>,
  // The batches in running order. Those after the finished ones are dealt like cards, so batch
  // finished + i goes to worker i % workers, and runs in step i / workers. They go from the
  // costliest down, unless they're shuffled.
  pub readonly batches: List<Batch>,
  // How many of the batches had already run when the plan was resumed. It's 0 for a new plan.
  pub readonly finished: Size,
  pub readonly workers: Int,
  // The positions of the items that are longer than the budget, in rising order. They're in no
  // batch, and have no say in the padded lengths.
  pub readonly oversized: List<Size>,
  // The padding of all the batches, in the same unit as the lengths.
  pub readonly padding: i128,
}
  claim @workers >= 1 and @budget >= 1 and @finished <= @batches.size
  claim @item_count == @lengths.size and every length in @lengths { length >= 0 }
  claim is_rising(@padded_lengths) and every length in @padded_lengths { length >= 0 }
  // However it was shuffled or resumed, it holds each item that fits once, within the budget.
  claim is_batching(@batches, @lengths, @padded_lengths, @budget)
  claim are_at_chosen_lengths(@batches, @lengths, @padded_lengths) and are_in_order(@batches)
  // Each of the other items is listed as oversized, once.
  claim every position: Size {
    times_in(@batches, position) + @oversized.count_of(position) == Int(position < @item_count)
  }
  claim is_rising(@oversized)
  // The reported padding is the batches' own.
  claim @padding == padding_in(@batches, @lengths) and 0 <= @padding <= cost_in(@batches)
  // The rules on filling and balance are about the batches that are still to run.
  claim is_filled(@batches[@finished..], @lengths, @padded_lengths, limits_of(@budget), @workers)
  claim is_balanced(@batches[@finished..], @workers)
  claim @shuffle is not none or is_costliest_first(@batches[@finished..])

// The claims above are written in terms of these definitions.

// Whether the batches keep to the budget, in cost and in count, and hold each item that can fit
// exactly once, at the shortest of the padded lengths that holds it.
pub spec fn is_batching(
  batches: [Batch],
  lengths: [Int],
  padded_lengths: [Int],
  budget: Int,
) -> Bool {
  (every batch in batches {
    0 < batch.positions.size <= budget
      and 0 <= cost_of(batch) <= budget
      and is_padded_right(batch, lengths, padded_lengths)
  })
    and every position: Size {
      times_in(batches, position) == Int(position < lengths.size and lengths[position] <= budget)
    }
}

pub spec fn padding_in(batches: [Batch], lengths: [Int]) -> Int {
  batches.sum(
    batch => batch.positions.sum(position => batch.padded_length - (lengths.get(position) else 0))
  )
}

pub spec fn cost_in(batches: [Batch]) -> Int { batches.sum(batch => cost_of(batch)) }
