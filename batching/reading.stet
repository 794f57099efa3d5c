// Reads a plan's waste, its steps and each worker's batches.

part of batching

// The share of the batches' cost that's padding, from 0 to 1. It's 0 if they cost nothing.
pub fn Plan.waste(self) -> F64 {
  claim never panics
  claim if cost_in(@batches) == 0 {
    result == 0.0
  } else {
    identical(result, F64(@padding) / F64(cost_in(@batches)))
  }

  // The padding is at most the cost, but the prover can't follow that through an i128's rounding.
  tested claim 0.0 <= result <= 1.0

  prove every count in 0..=@batches.size {
    0 <= cost_in(@batches[..count]) <= count * Int.max_value()
  }

  cost = @batches.sum(batch => i128(batch.cost()))
  prove cost == cost_in(@batches)
  if cost == 0 { 0.0 } else { F64(@padding) / F64(cost) }
}

// The batches that run at the same time, step by step. Each step has them in the order of their
// workers. Finished batches are in no step.
pub fn Plan.steps(self) -> List<[Batch]> {
  spec left = @batches[@finished..]

  claim never panics

  // Each remaining batch is in exactly one step, and only the last step can be short.
  claim result.flat_map(step => step) == left
  claim result.size == left.size.ceil_div(@workers)
  claim every number, step in result {
    step.size == min(@workers, left.size - number * @workers)
      and every worker, batch in step { batch == left[number * @workers + worker] }
  }

  proof steps_are_full(left, @workers)
  @batches[@finished..].chunks(@workers).list()
}

// The indexes in `batches` of one worker's remaining batches, step by step. Workers are numbered
// from 0.
pub fn Plan.batch_indexes(self, worker: Int) -> List<Size> {
  require 0 <= worker < @workers

  claim never panics

  // Each remaining batch goes to exactly one worker, once, and there are no other indexes.
  claim every index: Size {
    result.count_of(index)
      == Int(@finished <= index < @batches.size and (index - @finished) % @workers == worker)
  }

  claim result.size == (@batches.size - @finished - worker).ceil_div(@workers)
  claim every step, index in result { index == @finished + step * @workers + worker }

  var indexes = List<Size>()
  for at in worker..@batches.size - @finished by @workers { indexes.push(@finished + at) }
  indexes
}

// No worker gets more than one remaining batch's worth of work more than another.
pub proof fn loads_are_even(planned: Plan, one: Int, other: Int) {
  require 0 <= one < planned.workers, 0 <= other < planned.workers
  claim load_of(planned.batches, planned.batch_indexes(one))
    <= load_of(planned.batches, planned.batch_indexes(other))
      + top_cost(planned.batches[planned.finished..])

  indexes = planned.batch_indexes(one)
  others = planned.batch_indexes(other)
  loads_are_close(planned.batches, planned.finished, planned.workers, one, other, indexes, others)
}

// The claims above are written in terms of these definitions.

// The total cost of the batches at these indexes.
pub spec fn load_of(batches: [Batch], indexes: [Size]) -> Int {
  indexes.sum(index => cost_at(batches, index))
}

pub spec fn cost_at(batches: [Batch], index: Size) -> Int {
  if index < batches.size { cost_of(batches[index]) } else { 0 }
}

// The cost of the costliest batch, or 0 if there are none.
pub spec fn top_cost(batches: [Batch]) -> Int {
  claim result >= 0 and every batch in batches { cost_of(batch) <= result }
  claim result == 0 or any batch in batches { cost_of(batch) == result }

  last = batches.last() else return 0
  max(top_cost(batches[..batches.size - 1]), cost_of(last))
}
