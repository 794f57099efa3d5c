// Orders batches so that they can be dealt to workers like cards. Each round of the deal is a step,
// whose batches run at the same time.

import ./filling { Batch, are_in_order, can_split, cost_of, fits, is_part, items_in, times_in }

// A step lasts as long as its costliest batch, so going from the costliest down takes the least
// time. If the last step would leave workers idle, batches are split to give each of them one.
pub fn deal(take batches: List<Batch>, workers: Int) -> List<Batch> {
  require workers >= 1
  proved require every batch in batches { fits(batch, Int.max_value()) }
  proved require items_in(batches) <= Int.max_value()
  claim never panics
  claim is_costliest_first(result)
  claim result.size.ceil_div(workers) == (old batches.size).ceil_div(workers)
  claim result.size % workers == 0 or every batch in result { batch.positions.size == 1 }
  claim if are_in_order(old batches) { are_in_order(result) }
  claim every part in result {
    any batch in old batches { is_part(part, batch, 1) }
  }

  claim every position: Size {
    times_in(result, position) == times_in(old batches, position)
  }

  var dealt = costliest_first(batches)
  idle = (-dealt.size).floor_mod(workers)
  to_split = dealt.split_off(first_to_split(dealt, workers, idle))
  dealt.append(filling.split_all(to_split, part_counts(to_split, idle)))
  costliest_first(dealt)
}

// The last step's batches are the ones to split. Splitting an earlier one can push a costly batch
// into a later step, and make the whole take longer, so that's only done if they have too few
// items.
fn first_to_split(batches: [Batch], workers: Int, idle: Int) -> Size {
  proved require workers >= 1 and every batch in batches { batch.positions.size > 0 }
  proved require items_in(batches) <= Int.max_value()
  claim never panics
  claim result == 0 or (result <= batches.size and spare_in(batches[result..]) >= idle)

  var first = batches.size - batches.size % workers
  prove every count in 0..=batches.size - first {
    0 <= batches[first..][..count].sum(batch => batch.positions.size - 1) <= Int.max_value()
  }

  var spare_items = batches[first..].sum(batch => batch.positions.size - 1)
  while spare_items < idle and first > 0 {
    invariant first <= batches.size and spare_items == spare_in(batches[first..])

    first -= 1
    prove spare_items + batches[first].positions.size - 1 <= items_in(batches)
    spare_items += batches[first].positions.size - 1
  }

  first
}

fn costliest_first(take batches: List<Batch>) -> List<Batch> {
  proved require every batch in batches { fits(batch, Int.max_value()) }
  claim is_costliest_first(result) and is_permutation(result, old batches)

  batches.sort_by_int(batch => -batch.cost())
  batches
}

// Returns how many workers share each batch. Each idle worker in turn joins the batch whose parts
// cost the most, unless every part is a single item.
fn part_counts(batches: [Batch], idle: Int) -> List<Size> {
  proved require idle >= 0 and every batch in batches { fits(batch, Int.max_value()) }
  claim never panics
  claim result.size == batches.size
    and every index, batch in batches { can_split(batch, result[index]) }
  claim result.sum() == batches.size + idle
    or (result.sum() < batches.size + idle
      and every index, batch in batches { result[index] == batch.positions.size })

  var counts = List.filled(batches.size, Size(1)), candidates = Heap<Candidate>()
  for index, batch in batches {
    invariant every other: Size {
      times_offered(candidates.items(), other)
        == Int(other < index and batches[other].positions.size > 1)
    }

    offer(edit candidates, index, batch, 1)
  }

  for added in 0..idle {
    invariant counts.size == batches.size and counts.sum() == batches.size + added
    invariant every other: Size {
      times_offered(candidates.items(), other)
        == Int(other < batches.size and counts[other] < batches[other].positions.size)
    }

    Candidate { index, .. } = candidates.pop(is_costlier) else break
    counts[index] += 1
    offer(edit candidates, index, batches[index], counts[index])
  }

  counts
}

// A batch that can be split further, and the cost of its largest part.
type Candidate { index: Size, cost: Int }

fn offer(edit candidates: Heap<Candidate>, index: Size, batch: Batch, part_count: Size) {
  if part_count < batch.positions.size {
    cost = batch.positions.size.ceil_div(part_count) * batch.padded_length
    candidates.push(Candidate { index, cost }, is_costlier)
  }
}

// Ties go to the earlier batch, so that the plan doesn't depend on how the heap breaks them.
fn is_costlier(a: Candidate, b: Candidate) -> Bool { (a.cost, b.index) > (b.cost, a.index) }

pub spec fn is_costliest_first(batches: [Batch]) -> Bool {
  every later in 0..batches.size {
    every earlier in 0..later { cost_of(batches[earlier]) >= cost_of(batches[later]) }
  }
}

// Whether batches that run in one step, at one padded length, differ by at most one item.
pub spec fn are_steps_even(batches: [Batch], workers: Int) -> Bool {
  workers >= 1 and every one in 0..batches.size {
    every other in 0..batches.size {
      if one / workers == other / workers
          and batches[one].padded_length == batches[other].padded_length {
        batches[one].positions.size <= batches[other].positions.size + 1
      }
    }
  }
}

// How many more batches these could be split into.
spec fn spare_in(batches: [Batch]) -> Int { batches.sum(batch => batch.positions.size - 1) }

spec fn times_offered(candidates: [Candidate], index: Int) -> Int {
  candidates.count(candidate => candidate.index == index)
}
