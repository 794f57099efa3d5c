// A generic function is proved for the types that it's called with, and users don't get the tests
// or the demos. So these calls are what lets them confirm the proofs for Int and Text results.
import ./batching { Plan }

pub fn restore_ints(
  plan: Plan,
  take results: List<List<Int>>,
  take oversized: List<Int>,
) -> List<Int> {
  plan.restore(results, oversized)
}

pub fn restore_texts(
  plan: Plan,
  take results: List<List<Text>>,
  take oversized: List<Text>,
) -> List<Text> {
  plan.restore(results, oversized)
}
