// Sorts items into their classes, and splits each class into batches.

pub data Batch {
  // The length that each of its items is padded to.
  padded_length: Int,
  // Where its items were in the caller's list, in rising order.
  positions: List<Size>,
}

// The number of items times their padded length.
pub fn Batch.cost(self) -> Int { @positions.size * @padded_length }

// Puts each item at one of `positions` in the shortest class that holds it, and splits each class
// into the fewest batches that keep to the budget.
pub fn fill(lengths: [Int], positions: [Size], padded_lengths: [Int], budget: Int) -> List<Batch> {
  classes = group(lengths, positions, padded_lengths)
  split_all(classes, classes.map(class => fewest_parts(class, budget)))
}

// Makes one batch for each class, however large.
fn group(lengths: [Int], positions: [Size], padded_lengths: [Int]) -> List<Batch> {
  var classes = padded_lengths.map(padded_length => Batch { padded_length, positions: [] })
  for position in positions {
    index = padded_lengths.partition_point(padded_length => padded_length < lengths[position])
    classes[index].positions.push(position)
  }

  classes
}

fn fewest_parts(class: Batch, budget: Int) -> Size {
  // Items of length 0 cost nothing, so any number of them fit in one batch.
  if class.padded_length == 0 { return min(class.positions.size, 1) }
  class.positions.size.ceil_div(budget / class.padded_length)
}

// Splits each batch into its number of parts.
pub fn split_all(batches: [Batch], part_counts: [Size]) -> List<Batch> {
  var parts = List<Batch>()
  for index, batch in batches { parts.append(split(batch, part_counts[index])) }
  parts
}

// Splits a batch into parts whose sizes differ by at most one. Filling each to the budget would
// leave a small last one, whose worker would have to wait for the others.
fn split(batch: Batch, part_count: Size) -> List<Batch> {
  var parts = List<Batch>(), start: Size = 0
  for done in 0..part_count {
    end = start + (batch.positions.size - start).ceil_div(part_count - done)
    positions = copy batch.positions[start..end]
    parts.push(Batch { padded_length: batch.padded_length, positions })
    start = end
  }

  parts
}
