// Names the types of results that restoring is proved for, which are Int and Text.
//
// A generic function is proved for the types that it's called with, and users don't get the tests
// or the demos. So nothing runs these calls, but users couldn't confirm both proofs without them.

import ./batching { BatchResults, Plan }

pub fn restore_ints(
  plan: Plan,
  take results: List<List<Int>>,
  take oversized: List<Int>,
) -> List<Int> {
  plan.restore(results, oversized)
}

pub fn restore_texts(
  plan: Plan,
  take results: List<List<Text>>,
  take oversized: List<Text>,
) -> List<Text> {
  plan.restore(results, oversized)
}

pub fn restore_indexed_ints(
  plan: Plan,
  take indexed: List<BatchResults<Int>>,
  take oversized: List<Int>,
) -> List<Int> {
  plan.restore_indexed(indexed, oversized)
}

pub fn restore_indexed_texts(
  plan: Plan,
  take indexed: List<BatchResults<Text>>,
  take oversized: List<Text>,
) -> List<Text> {
  plan.restore_indexed(indexed, oversized)
}
