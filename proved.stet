// The promises that every plan keeps, spelled out as a caller would state them.
//
// They follow from Plan's claims, and add no rule. Those are written with definitions that the
// package's other proofs share, so a slip in one could weaken them unnoticed, but would fail here.
//
// Stet looks for a file of this name. It ships it to the package's users, and proves it along with
// the modules that it imports.

import ./batching { Batch, Plan, is_batching }
import ./result_types

// No batch is empty, or over the budget in its cost or its count.
pub proof fn batches_keep_to_the_budget(plan: Plan) {
  claim every batch in plan.batches {
    0 < batch.positions.size <= plan.budget
      and batch.positions.size * batch.padded_length <= plan.budget
  }
}

// Each batch is padded to one of the chosen lengths, which holds all of its items.
pub proof fn no_item_is_cut_short(plan: Plan) {
  claim every batch in plan.batches {
    plan.padded_lengths.has(batch.padded_length)
      and every position in batch.positions { plan.lengths[position] <= batch.padded_length }
  }
}

// The oversized items are exactly those that are longer than the budget.
pub proof fn only_long_items_are_left_out(plan: Plan) {
  claim every position, length in plan.lengths {
    plan.oversized.has(position) == (length > plan.budget)
  }
}

// No other way of batching a new plan's items, at its padded lengths, takes fewer steps.
pub proof fn no_step_is_wasted(plan: Plan) {
  require plan.finished == 0
  claim every other: List<Batch> {
    if is_batching(other, plan.lengths, plan.padded_lengths, plan.budget) {
      plan.batches.size.ceil_div(plan.workers) <= other.size.ceil_div(plan.workers)
    }
  }
}

// Every worker gets as many of the remaining batches, unless none can be split.
pub proof fn workers_get_as_many_batches(plan: Plan) {
  spec left = plan.batches[plan.finished..]
  claim left.size % plan.workers == 0 or every batch in left { batch.positions.size == 1 }
}
