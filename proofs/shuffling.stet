// Shows that a class has as many seats as items, and that shuffled steps are as well balanced.

part of shuffling

proof fn steps_stay_together(order: [Size], steps: [Size], count: Size, workers: Int) {
  require workers >= 1, order.size == count, steps.size == count.ceil_div(workers), is_order(steps)
  require every at, step in steps { (step == count / workers) == (at == count / workers) }
  require every at, index in order { index < count and index / workers == steps[at / workers] }
  require every index: Size {
    order.count_of(index) == Int(index < count and steps.has(index / workers))
  }

  claim keeps_steps(order, workers)

  prove every one in 0..steps.size {
    every other in 0..steps.size { (steps[one] == steps[other]) == (one == other) }
  }
}

proof fn order_keeps_seats(batches: [Batch], shapes: [Shape], order: [Size], length: Int) {
  require is_order(order), batches.size == order.size, shapes.size == order.size
  require order.size <= max_list_size
  require every at, index in order {
    index < batches.size
      and shapes[at].padded_length == batches[index].padded_length
      and shapes[at].count == batches[index].positions.size
  }

  claim seat_count(shapes, length) == filling.items_at(batches, length)

  seats_follow(batches, shapes, order, length)
  all = indexes_below(order.size)
  prove is_permutation(order, all)
  indexes_add_up(batches, order.size, length)
}

spec fn seats_of(batches: [Batch], index: Size, length: Int) -> Int {
  if index < batches.size and batches[index].padded_length == length {
    batches[index].positions.size
  } else {
    0
  }
}

spec fn indexes_below(count: Size) -> [Size] {
  claim every index: Size { result.count_of(index) == Int(index < count) }

  if count == 0 { [] } else { indexes_below(count - 1) + [Size(count - 1)] }
}

proof fn seats_follow(batches: [Batch], shapes: [Shape], order: [Size], length: Int) {
  require shapes.size == order.size,
    every at, index in order {
      index < batches.size
        and shapes[at].padded_length == batches[index].padded_length
        and shapes[at].count == batches[index].positions.size
    }

  claim seat_count(shapes, length) == order.sum(index => seats_of(batches, index, length))

  if order.size > 0 {
    seats_follow(batches, shapes[..order.size - 1], order[..order.size - 1], length)
  }
}

proof fn indexes_add_up(batches: [Batch], count: Size, length: Int) {
  require count <= batches.size
  claim indexes_below(count).sum(index => seats_of(batches, index, length))
    == filling.items_at(batches[..count], length)

  if count > 0 { indexes_add_up(batches, count - 1, length) }
}

// The rules on balance only depend on the steps' padded lengths and counts.
pub proof fn balance_is_kept(batches: [Batch], others: [Batch], workers: Int, limits: Limits) {
  require have_same_steps(batches, others, workers), dealing.is_balanced(others, workers)
  require are_within(others, limits)
  claim batches.size == others.size and dealing.is_balanced(batches, workers)
  claim are_within(batches, limits)

  prove every order: List<Size> {
    if keeps_steps(order, workers) and are_shaped_like(batches, others, order) {
      dealing.is_balanced(batches, workers) and are_within(batches, limits)
    }
  } by {
    order_keeps_balance(batches, others, order, workers)
  }
}

proof fn order_keeps_balance(batches: [Batch], others: [Batch], order: [Size], workers: Int) {
  require keeps_steps(order, workers), are_shaped_like(batches, others, order)
  require dealing.is_balanced(others, workers)
  claim dealing.is_balanced(batches, workers)

  prove every at, index in order {
    filling.cost_of(batches[at]) == filling.cost_of(others[index])
  }

  prove dealing.are_steps_apart(batches, workers)
}
