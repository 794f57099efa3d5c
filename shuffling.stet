// Shuffles batches that have been dealt, and leaves each step's padded lengths and counts as they
// were.

import random
import ./filling { Batch }

// Names one of the ways to shuffle a plan. Both can be any number.
pub data Shuffle { seed: Int, epoch: Int }

// Returns the generator for what's left of an epoch after that many batches. A resumed plan needs
// one of its own, since the numbers that chose which items are left can't order them fairly.
pub fn Shuffle.generator(self, finished: Size) -> random.Rng {
  // Each number is scrambled before the next is mixed in, so that no change to one is undone by a
  // simple change to another. `random.stream` would repeat itself for epochs that are 2^62 apart.
  var key: u64 = 0
  for number in [@seed, @epoch, finished] {
    var scrambler = random.new(key ^ u64.wrap(number))
    key = scrambler.next()
  }

  random.new(key)
}

// What a shuffle keeps of a batch.
pub data Shape { padded_length: Int, count: Size }

pub fn shape_of(batch: Batch) -> Shape {
  Shape { padded_length: batch.padded_length, count: batch.positions.size }
}

// Draws the order of the steps, each step's workers, and which items of a class share a batch. The
// batches have to hold the items at `positions`.
pub fn shuffled(
  batches: [Batch],
  lengths: [Int],
  positions: [Size],
  padded_lengths: [Int],
  workers: Int,
  edit rng: random.Rng,
) -> List<Batch> {
  shapes = draw_order(batches.size, workers, edit rng).map(index => shape_of(batches[index]))
  var seats = list_seats(shapes, padded_lengths)
  for edit class_seats in seats { rng.shuffle(edit class_seats) }
  seat_items(shapes, seats, lengths, positions, padded_lengths)
}

// Returns the indexes of that many batches, in the order that they'll run. A short step stays last.
fn draw_order(count: Size, workers: Int, edit rng: random.Rng) -> List<Size> {
  var steps = List.filled_by(count / workers, step => Size(step))
  rng.shuffle(edit steps)
  if count % workers != 0 { steps.push(count / workers) }

  var order = List<Size>()
  for step in steps {
    first = step * workers
    var indexes = List.filled_by(min(workers, count - first), worker => Size(first + worker))
    rng.shuffle(edit indexes)
    order.append(indexes)
  }

  order
}

// A batch has a seat for each of its items. Returns each class's seats, as their batches' indexes.
fn list_seats(shapes: [Shape], padded_lengths: [Int]) -> List<List<Size>> {
  var seats = List.filled(padded_lengths.size, List<Size>())
  for index, shape in shapes {
    class = padded_lengths.partition_point(length => length < shape.padded_length)
    seats[class].grow_by(shape.count, index)
  }

  seats
}

// Gives each item the next seat of its class. Going through the items in order leaves each batch's
// positions in order too, which is much quicker than shuffling the items and sorting the batches.
fn seat_items(
  shapes: [Shape],
  take seats: List<List<Size>>,
  lengths: [Int],
  positions: [Size],
  padded_lengths: [Int],
) -> List<Batch> {
  var batches = shapes.map(shape => Batch { padded_length: shape.padded_length, positions: [] })
  for position in positions {
    class = padded_lengths.partition_point(length => length < lengths[position])
    index = seats[class].pop() else panic("a class has a seat for each of its items")
    batches[index].positions.push(position)
  }

  batches
}
