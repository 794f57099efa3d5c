// Shuffles batches that have been dealt, and leaves each step's padded lengths and counts as they
// were.

import random

part proofs/shuffling

import ./dealing
import ./filling {
  Batch, Limits, are_at_chosen_lengths, are_held, are_in_order, are_within, hold_exactly,
  is_padded_right, items_in_class,
}
import ./lists { is_rising, max_list_size }
import ./padding { padded }

// Names one of the ways to shuffle a plan. Both can be any number.
pub data Shuffle { seed: Int, epoch: Int }

// Returns the generator for what's left of an epoch after that many batches. A resumed plan needs
// one of its own, since the numbers that chose which items are left can't order them fairly.
pub fn Shuffle.generator(self, finished: Size) -> random.Rng {
  // Each number is scrambled before the next is mixed in, so that no change to one is undone by a
  // simple change to another. `random.stream` would repeat itself for epochs that are 2^62 apart.
  var key: u64 = 0
  for number in [@seed, @epoch, finished] {
    var scrambler = random.new(key ^ u64.wrap(number))
    key = scrambler.next()
  }

  random.new(key)
}

// What a shuffle keeps of a batch.
pub data Shape { padded_length: Int, count: Size }

pub fn shape_of(batch: Batch) -> Shape {
  Shape { padded_length: batch.padded_length, count: batch.positions.size }
}

// Draws the order of the steps, each step's workers, and which items of a class share a batch. The
// batches have to hold the items at `positions`.
pub fn shuffled(
  batches: [Batch],
  lengths: [Int],
  positions: [Size],
  padded_lengths: [Int],
  workers: Int,
  edit rng: random.Rng,
) -> List<Batch> {
  proved require workers >= 1 and is_rising(padded_lengths) and is_rising(positions)
  proved require are_at_chosen_lengths(batches, lengths, padded_lengths)
  proved require are_held(lengths, positions, padded_lengths)
  proved require hold_exactly(batches, positions)

  claim never panics
  claim have_same_steps(result, batches, workers)
  claim are_at_chosen_lengths(result, lengths, padded_lengths) and are_in_order(result)
  claim hold_exactly(result, positions)

  order = draw_order(batches.size, workers, edit rng)
  shapes = order.map(index => shape_of(batches[index]))
  prove every length in padded_lengths {
    seat_count(shapes, length) == items_in_class(lengths, positions, padded_lengths, length)
  } by {
    filling.class_adds_up(batches, lengths, positions, padded_lengths, length)
    order_keeps_seats(batches, shapes, order, length)
  }

  var seats = list_seats(shapes, padded_lengths)
  for edit class_seats in seats { rng.shuffle(edit class_seats) }
  seat_items(shapes, seats, lengths, positions, padded_lengths)
}

// Returns the indexes of that many batches, in the order that they'll run.
fn draw_order(count: Size, workers: Int, edit rng: random.Rng) -> List<Size> {
  proved require workers >= 1 and count <= max_list_size
  claim never panics
  claim result.size == count and keeps_steps(result, workers)

  steps = draw_steps(count, workers, edit rng)
  var order = List<Size>()
  for done, step in steps {
    invariant order.size == min(done * workers, count)

    // Each place in the order holds a batch of the step that was drawn for it.
    invariant every at, index in order { index < count and index / workers == steps[at / workers] }
    invariant every index: Size {
      order.count_of(index) == Int(index < count and steps[..done].has(index / workers))
    }

    order.append(draw_workers(step, count, workers, edit rng))
  }

  proof steps_stay_together(order, steps, count, workers)
  order
}

// Returns the numbers of the steps, in the order that they'll run. A short step stays last.
fn draw_steps(count: Size, workers: Int, edit rng: random.Rng) -> List<Size> {
  proved require workers >= 1 and count <= max_list_size
  claim never panics
  claim result.size == count.ceil_div(workers) and is_order(result)
  claim every at, step in result { (step == count / workers) == (at == count / workers) }

  var steps = draw_range(0, count / workers, edit rng)
  if count % workers != 0 { steps.push(count / workers) }
  steps
}

// Returns the indexes of one step's batches, in the order of the workers that will run them.
fn draw_workers(step: Size, count: Size, workers: Int, edit rng: random.Rng) -> List<Size> {
  proved require workers >= 1 and step * workers < count <= max_list_size
  claim never panics
  claim result.size == min(workers, count - step * workers)
  claim every index in result { index < count and index / workers == step }
  claim every index: Size {
    result.count_of(index) == Int(index < count and index / workers == step)
  }

  first = step * workers
  draw_range(first, min(workers, count - first), edit rng)
}

// Returns `count` numbers from `first` up, in a random order.
fn draw_range(first: Size, count: Size, edit rng: random.Rng) -> List<Size> {
  proved require first + count <= max_list_size
  claim never panics
  claim result.size == count and every number in result { first <= number < first + count }
  claim every number: Size {
    result.count_of(number) == Int(first <= number < first + count)
  }

  var numbers = List<Size>()
  for number in first..first + count { numbers.push(number) }
  rng.shuffle(edit numbers)
  numbers
}

// A batch has a seat for each of its items. Returns each class's seats, as their batches' indexes.
fn list_seats(shapes: [Shape], padded_lengths: [Int]) -> List<List<Size>> {
  proved require is_rising(padded_lengths)
  proved require every shape in shapes { padded_lengths.has(shape.padded_length) }
  claim never panics
  claim are_seats(result, shapes, padded_lengths)

  var seats = List.filled(padded_lengths.size, List<Size>())
  for index, shape in shapes {
    invariant are_seats(seats, shapes[..index], padded_lengths)

    class = padded_lengths.partition_point(length => length < shape.padded_length)
    seats[class].grow_by(shape.count, index)
  }

  seats
}

// Gives each item the next seat of its class. Going through the items in order leaves each batch's
// positions in order too, which is much quicker than shuffling the items and sorting the batches.
fn seat_items(
  shapes: [Shape],
  take seats: List<List<Size>>,
  lengths: [Int],
  positions: [Size],
  padded_lengths: [Int],
) -> List<Batch> {
  proved require is_rising(padded_lengths) and is_rising(positions)
  proved require are_held(lengths, positions, padded_lengths)
  proved require are_seats(seats, shapes, padded_lengths)
  proved require every shape in shapes { padded_lengths.has(shape.padded_length) }
  proved require every length in padded_lengths {
    seat_count(shapes, length) == items_in_class(lengths, positions, padded_lengths, length)
  }

  claim never panics
  claim result.size == shapes.size and every index, batch in result {
    shape_of(batch) == shapes[index] and is_padded_right(batch, lengths, padded_lengths)
  }

  claim hold_exactly(result, positions)
  claim are_in_order(result)

  var batches = shapes.map(shape => Batch { padded_length: shape.padded_length, positions: [] })
  for at, position in positions {
    invariant batches.size == shapes.size and every index, batch in batches {
      batch.padded_length == shapes[index].padded_length
        and is_padded_right(batch, lengths, padded_lengths)
    }

    // The free seats are enough for the items that are left, and will fill each batch exactly.
    invariant seats.size == padded_lengths.size and every class, length in padded_lengths {
      seats[class].size == items_in_class(lengths, positions[at..], padded_lengths, length)
    }

    invariant every class, length in padded_lengths {
      every index: Size {
        seats[class].count_of(index)
          == if is_at(shapes, index, length) {
            shapes[index].count - batches[index].positions.size
          } else {
            0
          }
      }
    }

    invariant hold_exactly(batches, positions[..at])
    invariant are_in_order(batches) and every batch in batches {
      every earlier in batch.positions { at == positions.size or earlier < positions[at] }
    }

    class = padded_lengths.partition_point(length => length < lengths[position])
    prove class < padded_lengths.size
    prove padded(padded_lengths, lengths[position]) == padded_lengths[class]
    spec free = seats[class]
    index = seats[class].pop() else panic("a class has a seat for each of its items")
    prove free.count_of(index) > 0
    prove is_at(shapes, index, padded_lengths[class])
    batches[index].positions.push(position)
  }

  batches
}

// The claims above are written in terms of these definitions.

// Whether they have the same steps in some order, where two steps are the same if their batches
// have the same padded lengths and counts, whichever workers run them.
pub spec fn have_same_steps(batches: [Batch], others: [Batch], workers: Int) -> Bool {
  any order: List<Size> {
    keeps_steps(order, workers) and are_shaped_like(batches, others, order)
  }
}

// Whether each batch has the padded length and the count of the other one that `order` names.
spec fn are_shaped_like(batches: [Batch], others: [Batch], order: [Size]) -> Bool {
  batches.size == order.size and others.size == order.size and every at, index in order {
    index < others.size
      and batches[at].padded_length == others[index].padded_length
      and batches[at].positions.size == others[index].positions.size
  }
}

// Whether this order of the batches keeps each step together, and leaves a short one last.
spec fn keeps_steps(order: [Size], workers: Int) -> Bool {
  workers >= 1 and is_order(order) and every one in 0..order.size {
    (order[one] / workers == order.size / workers) == (one / workers == order.size / workers)
      and every other in 0..order.size {
        (order[one] / workers == order[other] / workers) == (one / workers == other / workers)
      }
  }
}

// Whether it has each of its own indexes exactly once.
spec fn is_order(order: [Size]) -> Bool {
  every index: Size { order.count_of(index) == Int(index < order.size) }
}

// Whether each class has a seat for each item of each of its batches, and no others.
spec fn are_seats(seats: [List<Size>], shapes: [Shape], padded_lengths: [Int]) -> Bool {
  seats.size == padded_lengths.size and every class, length in padded_lengths {
    seats[class].size == seat_count(shapes, length) and every index: Size {
      seats[class].count_of(index)
        == if is_at(shapes, index, length) { shapes[index].count } else { 0 }
    }
  }
}

spec fn seat_count(shapes: [Shape], length: Int) -> Int {
  shapes.sum(shape => if shape.padded_length == length { shape.count } else { 0 })
}

spec fn is_at(shapes: [Shape], index: Size, length: Int) -> Bool {
  index < shapes.size and shapes[index].padded_length == length
}
