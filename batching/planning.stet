// Makes a plan from the items' lengths and the caller's settings.

part of batching

pub data Settings {
  // The most that a batch may cost, which is its number of items times their padded length. It's
  // also the most items that a batch may hold, which only matters for those of length 0.
  budget: Int,
  // The most distinct padded lengths that the plan may use.
  max_classes: Int,
  // How many batches run at the same time.
  workers: Int = 1,
  // A seed and an epoch to shuffle the plan by.
  shuffle: Shuffle? = none,
  // The padded lengths are multiples of this. If an item is within the budget and its next multiple
  // isn't, the last padded length is instead that of the longest such item.
  multiple: Int = 1,
}

pub type Problem =
  | budget_below_one
  | max_classes_below_one
  | workers_below_one
  | multiple_below_one
  | negative_length(Size)

Problem is Shown {
  fn text(self) -> Text {
    match self {
      :budget_below_one => "the budget has to be at least 1"
      :max_classes_below_one => "max_classes has to be at least 1"
      :workers_below_one => "there has to be at least 1 worker"
      :multiple_below_one => "the multiple has to be at least 1"
      :negative_length(position) => "the item at position {position} has a negative length"
    }
  }
}

// Plans the batches for items with these lengths. The same arguments always give the same plan.
pub fn plan(lengths: [Int], settings: Settings) -> Plan fails Problem {
  // These add to Plan's own claims, which cover the budget, the items, filling and balance.

  // Only bad input is refused, and all other input gets a plan.
  claim never panics
  claim terminates
  claim fails
    == (settings.budget < 1
      or settings.max_classes < 1
      or settings.workers < 1
      or settings.multiple < 1
      or lengths.any(length => length < 0))

  // It's a new plan for what it was given.
  claim if succeeds {
    result.lengths == lengths
      and result.budget == settings.budget
      and result.workers == settings.workers
      and result.shuffle == settings.shuffle
      and result.finished == 0
  }

  // Each padded length is less than one multiple above an item, so by default it's an item's own.
  claim if succeeds {
    every chosen in result.padded_lengths {
      chosen <= settings.budget
        and any length in lengths { length <= chosen < length + settings.multiple }
    }
  }

  // It's a multiple, unless the longest item that fits has no multiple within the budget.
  claim if succeeds {
    every chosen in result.padded_lengths {
      chosen % settings.multiple == 0
        or (chosen > settings.budget - settings.budget % settings.multiple
          and lengths.has(chosen)
          and every length in lengths { length <= chosen or length > settings.budget })
    }
  }

  // Every padded length is used.
  claim if succeeds {
    every chosen in result.padded_lengths {
      any batch in result.batches { batch.padded_length == chosen }
    }
  }

  // There are no more of them than allowed, and no other allowed choice needs less padding.
  claim if succeeds { result.padded_lengths.size <= settings.max_classes }
  claim if succeeds {
    is_least_among_multiples(
      result.padding,
      lengths.filter(length => length <= settings.budget),
      settings.max_classes,
      settings.multiple,
      result.padded_lengths,
    )
  }

  budget = settings.budget
  if budget < 1 { fail :budget_below_one }
  if settings.max_classes < 1 { fail :max_classes_below_one }
  if settings.workers < 1 { fail :workers_below_one }
  if settings.multiple < 1 { fail :multiple_below_one }
  if lengths.find_where(length => length < 0) is some(position) { fail :negative_length(position) }

  (fitting, oversized) = separate(lengths, budget)
  fitting_lengths = fitting.map(position => lengths[position])
  padded_lengths = rounding.choose(fitting_lengths, settings.max_classes, settings.multiple, budget)
  limits = limits_of(budget)
  batches =
    schedule(lengths, fitting, padded_lengths, limits, settings.workers, settings.shuffle, 0)

  proof padding_adds_up(batches, lengths, fitting, padded_lengths)
  proof classes_are_used(batches, lengths, fitting, padded_lengths)
  padding = padding_of(batches, lengths)
  Plan {
    item_count: lengths.size,
    lengths,
    budget,
    shuffle: settings.shuffle,
    padded_lengths,
    batches,
    finished: 0,
    workers: settings.workers,
    oversized,
    padding,
  }
}

// A shuffled plan has the unshuffled plan's padding, and its steps in some order.
pub proof fn shuffling_costs_nothing(lengths: [Int], settings: Settings) {
  require settings.shuffle is not none
  claim if plan(lengths, settings) returns shuffled {
    if plan(lengths, Settings { ..settings, shuffle: none }) returns unshuffled {
      shuffled.padded_lengths == unshuffled.padded_lengths
        and shuffled.padding == unshuffled.padding
        and cost_in(shuffled.batches) == cost_in(unshuffled.batches)
        and shuffled.oversized == unshuffled.oversized
        and have_same_steps(shuffled.batches, unshuffled.batches, settings.workers)
    }
  }

  if plan(lengths, settings) returns shuffled {
    if plan(lengths, Settings { ..settings, shuffle: none }) returns unshuffled {
      totals_are_equal(shuffled.batches, unshuffled.batches, lengths, shuffled.padded_lengths)
    }
  }
}

// Returns the positions of the items that are within the budget, and those of the rest.
fn separate(lengths: [Int], budget: Int) -> (List<Size>, List<Size>) {
  claim every position: Size {
    result.0.count_of(position) == Int(position < lengths.size and lengths[position] <= budget)
      and result.1.count_of(position) == Int(position < lengths.size and lengths[position] > budget)
  }

  claim every position in result.0 { position < lengths.size and lengths[position] <= budget }
  claim is_rising(result.0) and is_rising(result.1)
  claim result.0.map(position => lengths[position]) == lengths.filter(length => length <= budget)

  var fitting = List<Size>(), oversized = List<Size>()
  for position, length in lengths {
    if length <= budget { fitting.push(position) } else { oversized.push(position) }
  }

  (fitting, oversized)
}

fn padding_of(batches: [Batch], lengths: [Int]) -> i128 {
  proved require every batch in batches { has_int_cost(batch) and holds_items(batch, lengths) }

  claim never panics
  claim result == padding_in(batches, lengths) and 0 <= result <= cost_in(batches)

  var padding: i128 = 0
  for index, batch in batches {
    invariant 0 <= padding <= cost_in(batches[..index]) <= index * Int.max_value()

    spec before = padding
    for at, position in batch.positions {
      invariant padding
        == before
          + batch.positions[..at].sum(item => batch.padded_length - (lengths.get(item) else 0))
      invariant before <= padding <= before + at * batch.padded_length

      padding += batch.padded_length - lengths[position]
    }
  }

  padding
}

// Whether each of its positions is that of an item which its padded length holds.
spec fn holds_items(batch: Batch, lengths: [Int]) -> Bool {
  every position in batch.positions {
    position < lengths.size and 0 <= lengths[position] <= batch.padded_length
  }
}
