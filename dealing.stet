// Orders batches so that they can be dealt to workers like cards. Each round of the deal is a step,
// whose batches run at the same time.

import ./filling { Batch }

// A step lasts as long as its costliest batch, so going from the costliest down takes the least
// time. If the last step would leave workers idle, batches are split to give each of them one.
pub fn deal(take batches: List<Batch>, workers: Int) -> List<Batch> {
  var dealt = costliest_first(batches)
  idle = (-dealt.size).floor_mod(workers)
  to_split = dealt.split_off(first_to_split(dealt, workers, idle))
  dealt.append(filling.split_all(to_split, part_counts(to_split, idle)))
  costliest_first(dealt)
}

// The last step's batches are the ones to split. Splitting an earlier one can push a costly batch
// into a later step, and make the whole take longer, so that's only done if they have too few
// items.
fn first_to_split(batches: [Batch], workers: Int, idle: Int) -> Size {
  var first = batches.size - batches.size % workers
  var spare_items = batches[first..].sum(batch => batch.positions.size - 1)
  while spare_items < idle and first > 0 {
    first -= 1
    spare_items += batches[first].positions.size - 1
  }

  first
}

fn costliest_first(take batches: List<Batch>) -> List<Batch> {
  batches.sort_by_int(batch => -batch.cost())
  batches
}

// Returns how many workers share each batch. Each idle worker in turn joins the batch whose parts
// cost the most, unless every part is a single item.
fn part_counts(batches: [Batch], idle: Int) -> List<Size> {
  var counts = List.filled(batches.size, Size(1)), candidates = Heap<Candidate>()
  for index, batch in batches { offer(edit candidates, index, batch, 1) }
  for _ in 0..idle {
    Candidate { index, .. } = candidates.pop(is_costlier) else break
    counts[index] += 1
    offer(edit candidates, index, batches[index], counts[index])
  }

  counts
}

// A batch that can be split further, and the cost of its largest part.
type Candidate { index: Size, cost: Int }

fn offer(edit candidates: Heap<Candidate>, index: Size, batch: Batch, part_count: Size) {
  if part_count < batch.positions.size {
    cost = batch.positions.size.ceil_div(part_count) * batch.padded_length
    candidates.push(Candidate { index, cost }, is_costlier)
  }
}

// Ties go to the earlier batch, so that the plan doesn't depend on how the heap breaks them.
fn is_costlier(a: Candidate, b: Candidate) -> Bool { (a.cost, b.index) > (b.cost, a.index) }
