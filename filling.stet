// Sorts items into their classes, and splits each class into batches.

pub data Batch {
  // The length that each of its items is padded to.
  padded_length: Int,
  // Where its items were in the caller's list, in rising order.
  positions: List<Size>,
}

// The number of items times their padded length.
pub fn Batch.cost(self) -> Int { @positions.size * @padded_length }

// All the items that share a padded length.
pub data Class { padded_length: Int, positions: List<Size> }

// Puts each item at one of `positions` in the shortest class that holds it.
pub fn group(lengths: [Int], positions: [Size], padded_lengths: [Int]) -> List<Class> {
  var classes = padded_lengths.map(padded_length => Class { padded_length, positions: [] })
  for position in positions {
    index = padded_lengths.partition_point(padded_length => padded_length < lengths[position])
    classes[index].positions.push(position)
  }

  classes
}

// Returns how many batches to split each class into. That's the fewest that keep to the budget, and
// then enough more to give every worker a batch in the last step, as far as the items allow. The
// extra ones add no step and no padding, and they go to the classes with the costliest batches.
pub fn batch_counts(classes: [Class], budget: Int, workers: Int) -> List<Size> {
  var counts = classes.map(class => class.fewest_batches(budget))
  var candidates = Heap<Candidate>()
  for index, class in classes { offer(edit candidates, index, class, counts[index]) }

  idle_workers = (-counts.sum()).floor_mod(workers)
  for _ in 0..idle_workers {
    Candidate { index, .. } = candidates.pop(is_costlier) else break
    counts[index] += 1
    offer(edit candidates, index, classes[index], counts[index])
  }

  counts
}

// A class that can be split further, and the cost of its largest batch.
type Candidate { index: Size, cost: Int }

fn offer(edit candidates: Heap<Candidate>, index: Size, class: Class, batch_count: Size) {
  if batch_count < class.positions.size {
    cost = class.positions.size.ceil_div(batch_count) * class.padded_length
    candidates.push(Candidate { index, cost }, is_costlier)
  }
}

// Ties go to the longer class, so that the plan doesn't depend on how the heap breaks them.
fn is_costlier(a: Candidate, b: Candidate) -> Bool { (a.cost, a.index) > (b.cost, b.index) }

// The fewest batches that hold the class within the budget.
fn Class.fewest_batches(self, budget: Int) -> Size {
  // Items of length 0 cost nothing, so any number of them fit in one batch.
  if @padded_length == 0 { return min(@positions.size, 1) }
  @positions.size.ceil_div(budget / @padded_length)
}

// Splits each class into its number of batches.
pub fn split_all(classes: [Class], batch_counts: [Size]) -> List<Batch> {
  var batches = List<Batch>()
  for index, class in classes { batches.append(class.split(batch_counts[index])) }
  batches
}

// Splits the class into batches whose sizes differ by at most one. Filling each to the budget would
// leave a small last batch, whose worker would have to wait for the others.
fn Class.split(self, batch_count: Size) -> List<Batch> {
  var batches = List<Batch>(), start: Size = 0
  for done in 0..batch_count {
    end = start + (@positions.size - start).ceil_div(batch_count - done)
    batches.push(Batch { padded_length: @padded_length, positions: copy @positions[start..end] })
    start = end
  }

  batches
}
