// Sorts items into their classes, and splits each class into batches.

pub data Batch {
  // The length that each of its items is padded to.
  padded_length: Int,
  // Where its items were in the caller's list, in rising order.
  positions: List<Size>,
}

// The number of items times their padded length.
pub fn Batch.cost(self) -> Int { @positions.size * @padded_length }

// All the items that share a padded length.
pub data Class { padded_length: Int, positions: List<Size> }

// Puts each item at one of `positions` in the shortest class that holds it.
pub fn group(lengths: [Int], positions: [Size], padded_lengths: [Int]) -> List<Class> {
  var classes = padded_lengths.map(padded_length => Class { padded_length, positions: [] })
  for position in positions {
    index = padded_lengths.partition_point(padded_length => padded_length < lengths[position])
    classes[index].positions.push(position)
  }

  classes
}

// The fewest batches that hold the class within the budget.
pub fn Class.fewest_batches(self, budget: Int) -> Size {
  // Items of length 0 cost nothing, so any number of them fit in one batch.
  if @padded_length == 0 { return min(@positions.size, 1) }
  @positions.size.ceil_div(budget / @padded_length)
}

// Splits the class into batches whose sizes differ by at most one. Filling each to the budget would
// leave a small last batch, whose worker would have to wait for the others.
pub fn Class.split(self, batch_count: Size) -> List<Batch> {
  var batches = List<Batch>(), start: Size = 0
  for done in 0..batch_count {
    end = start + (@positions.size - start).ceil_div(batch_count - done)
    batches.push(Batch { padded_length: @padded_length, positions: copy @positions[start..end] })
    start = end
  }

  batches
}
