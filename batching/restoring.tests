import random

// The batches are at positions [0, 3] and [2], and position 1 is oversized.
fn plan_of_four() -> Plan { plan([5, 99, 1, 5], Settings { budget: 10, max_classes: 2 }) }

// Each of these batches gives its own positions as its results. An unknown one gives none.
fn results_of(planned: Plan, indexes: [Int]) -> List<BatchResults<Size>> {
  indexes.map(index => BatchResults {
    index,
    results: planned.batches.get(index)?.positions else [],
  })
}

// Each pair is a batch's index, and how many results it gives.
fn counted_results(counts: [(Int, Size)]) -> List<BatchResults<Int>> {
  counts.map(((index, count)) => BatchResults { index, results: List.filled(count, 0) })
}

test "results go back to their items' positions" {
  expect plan_of_four().restore<Text>([["a", "d"], ["c"]], ["b"]) == ["a", "b", "c", "d"]
}

test "skipped items can be restored as none" {
  expect plan_of_four().restore<Int?>([[1, 4], [3]], [none]) == [1, none, 3, 4]
}

unique type Receipt { number: Int }

test "results that can't be copied are moved" {
  planned = plan([1, 2], Settings { budget: 2, max_classes: 2 })
  restored = planned.restore<Receipt>([[Receipt { number: 2 }], [Receipt { number: 1 }]])
  expect restored.map(receipt => receipt.number) == [1, 2]
}

test "results that were gathered worker by worker go back to their own items" {
  planned = eight_fives()
  indexes = planned.batch_indexes(0) + planned.batch_indexes(1)
  expect indexes == [0, 2, 1, 3]
  expect planned.restore_indexed(results_of(planned, indexes)) == [0, 1, 2, 3, 4, 5, 6, 7]
}

test "indexed results can come in any order" {
  var indexes = List<Int>()
  for index in 0..4 { indexes.insert(each(0..=index), index) }
  expect eight_fives().restore_indexed(results_of(eight_fives(), indexes))
    == [0, 1, 2, 3, 4, 5, 6, 7]
}

test "a resumed plan takes indexed results for its finished batches too" {
  resumed = eight_fives().resume(1, 4)
  expect resumed.restore_indexed(results_of(resumed, [5, 4, 3, 2, 1, 0]))
    == [0, 1, 2, 3, 4, 5, 6, 7]
  expect resumed.restore_indexed(results_of(resumed, [2, 3, 4, 5])) fails BadIndex.missing(0)
}

test "a plan with no batches restores its oversized items, and knows no index" {
  planned = plan([11, 12], Settings { budget: 10, max_classes: 1 })
  expect planned.batches == [] and planned.item_count == 2
  expect planned.restore_indexed<Text>([], ["a", "b"]) == ["a", "b"]
  expect planned.restore_indexed(counted_results([(0, 0)]), [1, 2]) fails BadIndex.unknown(0)
}

test "any plan's indexed results are restored exactly, in whatever order they arrive" {
  var rng = random.new(each(0..200))
  lengths = List.filled_by(rng.below(40), _ => rng.below(12))
  first = plan(lengths, draw_settings(edit rng, budget: 30, max_classes: 4, workers: 4))
  planned = first.resume(rng.between(0, first.steps().size), rng.between(1, 4))
  var indexes = List.filled_by(planned.batches.size, index => Int(index))
  rng.shuffle(edit indexes)
  expect planned.restore_indexed(results_of(planned, indexes), planned.oversized)
    == List.filled_by(lengths.size, position => Size(position))
}

// Refusals.

test "results that don't match the plan are refused" {
  planned = plan_of_four()
  expect planned.restore<Int>([[1, 4]], [2]) fails :batch_count(Counts { expected: 2, found: 1 })
  expect planned.restore<Int>([[1], [4, 3]], [2]) fails :batch_size(0, Counts {
    expected: 2,
    found: 1,
  })

  expect planned.restore<Int>([[1, 4], [3]]) fails :oversized_count(Counts {
    expected: 1,
    found: 0,
  })

  expect "{Mismatch.batch_count(Counts { expected: 2, found: 1 })}"
    == "wrong number of lists of results, one for each batch: expected 2, found 1"
  expect "{Mismatch.oversized_count(Counts { expected: 1, found: 0 })}"
    == "wrong number of results for oversized items: expected 1, found 0"
  expect "{Mismatch.batch_size(7, Counts { expected: 2, found: 1 })}"
    == "wrong number of results for batch 7: expected 2, found 1"
}

test "an index that's unknown, repeated or missing is named" {
  planned = eight_fives()
  expect planned.restore_indexed(results_of(planned, [0, 1, 2])) fails BadIndex.missing(3)
  expect planned.restore_indexed(results_of(planned, [0, 1, 2, 3, 1])) fails BadIndex.repeated(1)
  index = each(4, -1, Int.min_value(), Int.max_value())
  expect planned.restore_indexed(results_of(planned, [0, 1, 2, 3, index])) fails BadIndex.unknown(
    index
  )

  // The first wrong one in the list comes before any that's missing.
  expect planned.restore_indexed(results_of(planned, [1, 1, 4])) fails BadIndex.repeated(1)
  expect planned.restore_indexed(results_of(planned, [1, 4, 1])) fails BadIndex.unknown(4)
  expect "{BadIndex.unknown(4)}" == "batch 4 is unknown to this plan"
  expect "{BadIndex.repeated(1)}" == "the results for batch 1 are repeated"
  expect "{BadIndex.missing(3)}" == "the results for batch 3 are missing"
}

test "the lowest missing index is named, before any wrong count" {
  expect eight_fives().restore_indexed(counted_results([(3, 1), (1, 2)])) fails BadIndex.missing(0)
}

test "a wrong number of results names the batch, and not its place in the list" {
  var indexed = results_of(eight_fives(), [2, 0, 1, 3])
  indexed[0].results.truncate(1)
  expect eight_fives().restore_indexed(indexed) fails Mismatch.batch_size(2, Counts {
    expected: 2,
    found: 1,
  })

  planned = plan_of_four()
  expect planned.restore_indexed(results_of(planned, [1, 0]), [1]) == [0, 1, 2, 3]
  expect planned.restore_indexed(results_of(planned, [1, 0])) fails Mismatch.oversized_count(
    Counts { expected: 1, found: 0 }
  )
}

// The message that restoring the eight fives fails with, if there's one oversized result as well.
fn refusal_of(counts: [(Int, Size)]) -> Text? {
  _ = eight_fives().restore_indexed(counted_results(counts), [0]) catch e { return "{e}" }
  none
}

test "the lowest batch with a wrong count is named, before the oversized items" {
  expect refusal_of([(3, 1), (2, 2), (1, 1), (0, 2)])
    == "wrong number of results for batch 1: expected 2, found 1"
  expect refusal_of([(3, 2), (2, 2), (1, 2), (0, 2)])
    == "wrong number of results for oversized items: expected 0, found 1"
}
