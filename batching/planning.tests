import random

test "a small plan in full" {
  planned = plan([3, 9, 2, 50, 10, 3, 8], Settings { budget: 20, max_classes: 2 })
  expect planned.padded_lengths == [3, 10]
  expect planned.batches == [
    Batch { padded_length: 10, positions: [1, 4] },
    Batch { padded_length: 10, positions: [6] },
    Batch { padded_length: 3, positions: [0, 2, 5] },
  ]
  expect planned.oversized == [3]
  expect planned.padding == 4
  expect planned.waste() == 4.0 / 39.0
}

test "of two choices with the least padding, the longer lengths are taken" {
  // Lengths of 1 and 3 would need as little.
  planned = plan([1, 2, 3], Settings { budget: 6, max_classes: 2 })
  expect planned.padded_lengths == [2, 3] and planned.padding == 1
  expect positions_in(planned.batches) == [[0, 1], [2]]
}

test "an item as long as the budget fits, and a longer one doesn't" {
  planned = plan([11, 10], Settings { budget: 10, max_classes: 1 })
  expect planned.batches == [Batch { padded_length: 10, positions: [1] }]
  expect planned.oversized == [0]
}

test "there are no batches if no item fits" {
  count = each(0, 2)
  planned = plan(List.filled(count, 11), Settings { budget: 10, max_classes: 3 })
  expect planned.batches == [] and planned.padded_lengths == [] and planned.oversized.size == count
  expect planned.padding == 0 and planned.waste() == 0.0
}

// Multiples.

test "the padded lengths are multiples, and the padding is from the items' own lengths" {
  planned = plan(nine_lengths, Settings { budget: 24, max_classes: 2, multiple: 4 })
  expect planned.padded_lengths == [4, 12] and planned.oversized == [6]
  expect planned.padding == 18 and planned.waste() == 18.0 / 64.0
  expect planned.batches == [
    Batch { padded_length: 12, positions: [1, 3] },
    Batch { padded_length: 12, positions: [5, 7] },
    Batch { padded_length: 4, positions: [0, 2, 4, 8] },
  ]
}

test "the best multiples aren't always the best lengths rounded up" {
  lengths: List<Int> = [1, 1, 16, 16, 16, 24]
  settings = Settings { budget: 48, max_classes: 2 }
  unrounded = plan(lengths, settings)
  expect unrounded.padded_lengths == [1, 24] and unrounded.padding == 24
  expect plan(lengths, Settings { ..settings, multiple: 1 }) == unrounded

  rounded = plan(lengths, Settings { ..settings, multiple: 8 })
  expect rounded.padded_lengths == [16, 24] and rounded.padding == 30
}

test "a multiple that no item would use isn't chosen" {
  eights = plan([5, 6, 7, 8], Settings { budget: 32, max_classes: 4, multiple: 8 })
  expect eights.padded_lengths == [8] and eights.padding == 6
  expect positions_in(eights.batches) == [[0, 1, 2, 3]]

  threes = plan([5, 6, 7, 8], Settings { budget: 36, max_classes: 4, multiple: 3 })
  expect threes.padded_lengths == [6, 9] and threes.padding == 4
}

test "zero is a multiple" {
  two = plan([0, 0, 5], Settings { budget: 16, max_classes: 2, multiple: 8 })
  expect two.padded_lengths == [0, 8] and two.padding == 3

  one = plan([0, 0, 5], Settings { budget: 16, max_classes: 1, multiple: 8 })
  expect one.padded_lengths == [8] and one.padding == 19 and one.batches.size == 2
}

test "batches are filled at the rounded length" {
  settings = Settings { budget: 20, max_classes: 1 }
  expect plan(List.filled(5, 5), settings).batches.size == 2

  planned = plan(List.filled(5, 5), Settings { ..settings, multiple: 8 })
  expect planned.batches.map(batch => batch.positions.size) == [2, 2, 1] and planned.padding == 15
}

test "no items need no multiples" {
  planned = plan([], Settings { budget: 64, max_classes: 1, multiple: 8 })
  expect planned.padded_lengths == [] and planned.batches == []
}

test "items that fit the budget still run when their next multiple doesn't" {
  lengths: List<Int> = [3, 17, 18, 21]
  settings = Settings { budget: 20, max_classes: each(2, 3), multiple: 8 }
  planned = plan(lengths, settings)
  expect planned.padded_lengths == [8, 18] and planned.padding == 6 and planned.oversized == [3]
  expect_restarts(lengths, settings, [(1, 2)])
  expect plan(lengths, Settings { ..settings, max_classes: 1 }).padded_lengths == [18]

  // A budget that's a multiple leaves them out instead.
  strict = plan(lengths, Settings { ..settings, budget: 16 })
  expect strict.padded_lengths == [8] and strict.oversized == [1, 2, 3]
}

test "the multiple may be above the budget" {
  multiple = each(64, Int.max_value())
  planned = plan([0, 2, 3], Settings { budget: 20, max_classes: 3, multiple })
  expect planned.padded_lengths == [0, 3] and planned.oversized == []
}

test "an item's next multiple may be too large for an Int" {
  top = Int.max_value()
  planned = plan([1, top - 8, top - 1], Settings { budget: top, max_classes: 3, multiple: 8 })
  expect planned.padded_lengths == [8, top - 7, top - 1] and planned.padding == 8
}

// Tries every set of the candidate lengths, and returns the least padding of those within the
// limit.
fn plain_least_padding(lengths: [Int], candidates: [Int], limit: Int) -> Int? {
  var paddings = List<Int>()
  for bits in 0..1 << candidates.size {
    var choice = List<Int>()
    for at, candidate in candidates {
      if (bits >> at) & 1 == 1 { choice.push(candidate) }
    }

    padded = lengths.filter_map(length => choice.filter(each => each >= length).min())
    if choice.size <= limit and padded.size == lengths.size {
      paddings.push(padded.sum() - lengths.sum())
    }
  }

  paddings.min()
}

test "no other choice of multiples has less padding" {
  var rng = random.new(each(0..500))
  multiple = rng.between(1, 9)
  budget = rng.between(1, 7 * multiple)
  lengths = List.filled_by(rng.below(20), _ => rng.below(budget + 3))
  settings = Settings { budget, max_classes: rng.between(1, 5), multiple }

  // The longest item's own length is a candidate only if no multiple within the budget holds it.
  fitting = lengths.filter(length => length <= budget)
  var candidates = List.filled_by(budget / multiple + 1, at => at * multiple)
  if fitting.max() is some(longest) and candidates.all(each => each < longest) {
    candidates.push(longest)
  }

  planned = plan(lengths, settings)
  expect planned.padded_lengths.all(length => candidates.has(length))
  expect Int(planned.padding) == plain_least_padding(fitting, candidates, settings.max_classes)
}

// Refusals.

test "bad input is refused" {
  expect plan([1], Settings { budget: each(0, -1), max_classes: 1 }) fails :budget_below_one
  expect plan([1], Settings { budget: 1, max_classes: each(0, -1) }) fails :max_classes_below_one
  expect plan([1], Settings {
    budget: 1,
    max_classes: 1,
    workers: each(0, -1),
  }) fails :workers_below_one

  expect plan([1, -1, -2], Settings { budget: 1, max_classes: 1 }) fails :negative_length(1)
  expect "{Problem.budget_below_one}" == "the budget has to be at least 1"
  expect "{Problem.max_classes_below_one}" == "max_classes has to be at least 1"
  expect "{Problem.workers_below_one}" == "there has to be at least 1 worker"
  expect "{Problem.negative_length(1)}" == "the item at position 1 has a negative length"
}

test "the budget is checked first, then the classes, and then the workers" {
  expect plan([-1], Settings { budget: 0, max_classes: 0, workers: 0 }) fails :budget_below_one
  expect plan([-1], Settings { budget: 1, max_classes: 0, workers: 0 }) fails :max_classes_below_one
  expect plan([-1], Settings { budget: 1, max_classes: 1, workers: 0 }) fails :workers_below_one
}

test "a bad multiple is refused after the other settings, and before the lengths" {
  lengths: List<Int> = [each(1, -1)]
  settings = Settings { budget: 64, max_classes: 1, multiple: each(0, -8) }
  expect plan(lengths, settings) fails :multiple_below_one
  expect plan(lengths, Settings { ..settings, workers: 0 }) fails :workers_below_one
  expect plan(lengths, Settings { ..settings, max_classes: 0 }) fails :max_classes_below_one
  expect plan(lengths, Settings { ..settings, budget: 0 }) fails :budget_below_one
  expect "{Problem.multiple_below_one}" == "the multiple has to be at least 1"
}
