import random

// How classes are split into batches, and shared among the workers.

test "a class is split evenly, with no small batch at the end" {
  planned = plan(List.filled(11, 2), Settings { budget: 10, max_classes: 1 })
  expect planned.batches.map(batch => batch.positions.size) == [4, 4, 3]
}

test "empty items share one batch, until there are more of them than the budget" {
  settings = Settings { budget: 4, max_classes: 1 }
  planned = plan([0, 0, 0, 0], settings)
  expect planned.batches == [Batch { padded_length: 0, positions: [0, 1, 2, 3] }]
  expect planned.waste() == 0.0
  expect positions_in(plan([0, 0, 0, 0, 0], settings).batches) == [[0, 1, 2], [3, 4]]
}

test "empty items are split to keep to the budget, and still cost nothing" {
  lengths: List<Int> = List.filled(10, 0) + [4]
  settings = Settings { budget: 4, max_classes: 2 }
  expect positions_in(plan(lengths, settings).batches) == [[10], [0, 1, 2, 3], [4, 5, 6], [7, 8, 9]]

  shuffle: Shuffle? = if each(false, true) { Shuffle { seed: each(0..20), epoch: 0 } } else { none }
  one = plan(lengths, Settings { ..settings, shuffle })
  two = plan(lengths, Settings { ..settings, shuffle, workers: 2 })
  three = each(one, two).resume(0, 3)
  expect two.steps().size == 2 and three.steps().size == 2 and three.batches.size == 6
  for planned in [one, two, three] {
    expect planned.padded_lengths == [0, 4] and planned.padding == 0
    expect planned.batches.all(batch => batch.positions.size <= 4)
  }
}

test "one batch's worth of items is shared among the workers" {
  planned = plan(List.filled(10, 1), Settings { budget: 100, max_classes: 1, workers: 4 })
  expect planned.batches.map(batch => batch.cost()) == [3, 3, 2, 2]
}

test "the costliest batches are the ones that are split for idle workers" {
  lengths = List.filled(6, 1) + List.filled(3, 5)
  planned = plan(lengths, Settings { budget: 100, max_classes: 2, workers: 4 })
  expect planned.batches.map(batch => batch.cost()) == [6, 5, 5, 5]
}

test "of two batches that cost the same, the shorter class runs first and is split first" {
  lengths: List<Int> = [3, 3, 2, 2, 2]
  settings = Settings { budget: 6, max_classes: 2 }
  expect positions_in(plan(lengths, settings).batches) == [[2, 3, 4], [0, 1]]

  on_three = plan(lengths, Settings { ..settings, workers: 3 })
  expect on_three.steps().map(step => positions_in(step)) == [[[0, 1], [2, 3], [4]]]
}

test "a class that fills several batches is shared evenly among more workers" {
  planned = plan(List.filled(160, 10), Settings { budget: 320, max_classes: 1, workers: 8 })
  expect planned.batches.map(batch => batch.cost()) == List.filled(8, 200)
}

test "a step that gives items to the last one stays even" {
  planned = plan(List.filled(33, 1), Settings { budget: 4, max_classes: 1, workers: 8 })
  expect planned.batches.map(batch => batch.cost()) == [3] + List.filled(15, 2)
}

// The items may not divide evenly in the last step, nor in one of those before it.
test "equal items take as long as a worker's fair share, or one item longer over several steps" {
  (count, room, workers) = (each(1..=60), each(1..=8), each(1..=9))
  planned = plan(List.filled(count, 1), Settings { budget: room, max_classes: 1, workers })
  steps = planned.steps()
  expect steps.sum(step => step[0].cost()) <= count.ceil_div(workers) + Int(steps.size > 1)
}

// This is the README's example of that limit.
test "no step is added for balance, so one more worker can be slower, and a smaller budget helps" {
  lengths: List<Int> = List.filled(1000, 8) + [16, 24, 32, 40, 48, 56, 64]
  (workers, budget, time) = each((7, 8000, 1208), (8, 8000, 8000), (8, 256, 1192))
  planned = plan(lengths, Settings { budget, max_classes: 8, workers })
  expect planned.steps().sum(step => step[0].cost()) == time
}

// The same, against a slow model.

// Some items of one padded length, which are a whole class or one of its batches.
data Group { count: Int, length: Int }

fn Group.cost(self) -> Int { @count * @length }

fn Group.is_over(self, budget: Int) -> Bool { @cost() > budget or @count > budget }

// Deals its items out one at a time, so the largest part comes first.
fn Group.parts(self, part_count: Size) -> List<Group> {
  var parts = List.filled(part_count, Group { count: 0, length: @length })
  for item in 0..@count { parts[item % part_count].count += 1 }
  parts
}

// A slow version of the rules in NOTES.md for splitting classes and filling the last step. It gives
// each batch's cost, from the costliest down.
fn plain_costs(lengths: [Int], padded_lengths: [Int], settings: Settings) -> List<Int> {
  var classes = List<Group>(), shorter = -1
  for length in padded_lengths {
    classes.push(Group { count: lengths.count(each => shorter < each <= length), length })
    shorter = length
  }

  var groups = plain_groups(classes, settings.budget, 0)
  groups.sort_by(group => -group.cost())
  var idle = 0
  while (groups.size + idle) % settings.workers != 0 { idle += 1 }

  // The last step is refilled, and as few of the steps before it as will do.
  var first = groups.size / settings.workers * settings.workers
  while first > 0 and groups[first..].sum(group => group.count) < groups.size - first + idle {
    first -= settings.workers
  }

  last = groups.split_off(first)
  pooled = padded_lengths.map(length => Group {
    count: last.filter(group => group.length == length).sum(group => group.count),
    length,
  })

  groups.append(
    plain_groups(pooled.filter(class => class.count > 0), settings.budget, last.size + idle)
  )
  groups.map(group => group.cost()).sorted().reversed()
}

// Splits the classes to fit the budget, and then the costliest until there are `wanted` parts.
fn plain_groups(classes: [Group], budget: Int, wanted: Int) -> List<Group> {
  var part_counts = List.filled(classes.size, 1)
  for index, class in classes {
    while class.parts(part_counts[index])[0].is_over(budget) { part_counts[index] += 1 }
  }

  for _ in part_counts.sum()..wanted {
    var chosen: Int? = none, highest = -1
    for index, class in classes {
      largest = class.parts(part_counts[index])[0]
      if largest.count > 1 and largest.cost() > highest {
        (chosen, highest) = (index, largest.cost())
      }
    }

    if chosen is some(index) { part_counts[index] += 1 }
  }

  var parts = List<Group>()
  for index, class in classes { parts.append(class.parts(part_counts[index])) }
  parts
}

fn expect_plain_costs(lengths: [Int], settings: Settings) {
  planned = plan(lengths, settings)
  expect planned.batches.map(batch => batch.cost())
    == plain_costs(lengths, planned.padded_lengths, settings)
}

test "batches are split as the plain version splits them" {
  var rng = random.new(each(0..1000))
  lengths = draw_lengths(edit rng, count: 60, limit: 20)
  expect_plain_costs(lengths, draw_unshuffled(edit rng, budget: 80, max_classes: 8, workers: 16))
}

test "mostly empty items are split as the plain version splits them" {
  var rng = random.new(each(0..300))
  lengths = draw_mostly_empty(edit rng)
  expect_plain_costs(lengths, draw_unshuffled(edit rng, budget: 12, max_classes: 4, workers: 9))
}

// How the batches are shuffled.

test "a plan with no seed isn't shuffled" {
  planned = plan_of_nine(2)
  expect_plan_of_nine(planned)
  expect planned.steps().map(step => positions_in(step)) == [[[1, 3], [5, 7]], [[0, 2], [4, 8]]]
}

test "each epoch has the same steps, and either can come first" {
  var first_lengths = Set<Int>()
  for epoch in 0..200 {
    planned = plan_of_nine(2, Shuffle { seed: 7, epoch })
    expect_plan_of_nine(planned)
    expect step_shapes(planned).sorted() == [[(3, 2), (3, 2)], [(10, 2), (10, 2)]]
    first_lengths.add(planned.batches[0].padded_length)
  }

  expect first_lengths.size == 2
}

test "a short step stays last" (shuffle: Shuffle) {
  planned = plan([9, 8, 7], Settings { budget: 9, max_classes: 3, workers: 2, shuffle })
  expect step_shapes(planned) == [[(8, 1), (9, 1)], [(7, 1)]]
  expect planned.batch_indexes(0) == [0, 2] and planned.batch_indexes(1) == [1]
}

test "each seed and epoch has its own plan" {
  top = Int.max_value()
  var shuffles: List<(Int, Int)> = [(1, 1), (1, 2), (2, 1), (0, 0), (-1, -1), (top, top)]

  // The highest bits count too.
  shuffles.extend([(1, 1 + (1 << 62)), (0, Int.min_value()), (Int.min_value(), 0)])

  var seen = Set<List<Batch>>()
  for (seed, epoch) in shuffles {
    settings = Settings { budget: 50, max_classes: 1, workers: 2, shuffle: Shuffle { seed, epoch } }
    planned = plan(List.filled(100, 5), settings)
    expect step_shapes(planned) == List.filled(5, [(5, 10), (5, 10)])
    expect plan(List.filled(100, 5), settings) == planned
    seen.add(planned.batches)
  }

  expect seen.size == shuffles.size
}

test "an item shares its batch with each of the others about as often" {
  plans = many_epochs([5, 5, 5, 5], Settings { budget: 10, max_classes: 1 })
  for other in 1..=3 {
    times = plans.count(planned => planned.batches.any(batch => batch.positions == [0, other]))
    expect 850 <= times <= 1150
  }
}

test "the order of the steps and their workers are drawn fairly" {
  plans = many_epochs([10, 9, 7, 6], Settings { budget: 10, max_classes: 4, workers: 2 })
  expect plans.all(planned => step_shapes(planned).has([(9, 1), (10, 1)]))

  indexes = plans.filter_map(planned => planned.batches.find_where(batch => batch.cost() == 10))
  expect 1350 <= indexes.count(index => index / 2 == 0) <= 1650
  expect 1350 <= indexes.count(index => index % 2 == 0) <= 1650
}

test "every shuffle that the rules allow is as likely" {
  settings = Settings { budget: 10, max_classes: 5 }

  // Two steps can swap, and so can the workers of each.
  expect_uniform(many_epochs([10, 9, 7, 6], Settings { ..settings, workers: 2 }), 2 * 2 * 2)

  // Any of a class's items can be in its smaller batch, wherever that runs.
  expect_uniform(many_epochs([5, 5, 5, 8], settings), 3 * 6)

  // A short step's workers are drawn too, and any of its class's items can be in it.
  expect_uniform(many_epochs([10, 9, 7, 7, 6], Settings { ..settings, workers: 3 }), 6 * 2 * 2)
}
