// The helpers that the tests in batching/ share, and then the tests that check generated plans
// against every rule.

import random

// Sample plans, and ways to look at a plan.

const nine_lengths: List<Int> = [3, 10, 2, 10, 3, 9, 25, 8, 1]

fn plan_of_nine(workers: Int, shuffle: Shuffle? = none) -> Plan {
  plan(nine_lengths, Settings { budget: 20, max_classes: 2, workers, shuffle })
}

// Checks what every plan of the nine lengths has in common.
fn expect_plan_of_nine(planned: Plan) {
  expect planned.padded_lengths == [3, 10] and planned.padding == 6 and planned.oversized == [6]
  expect planned.restore(positions_in(planned.batches), [6]) == [0, 1, 2, 3, 4, 5, 6, 7, 8]
}

const fives_settings = Settings { budget: 10, max_classes: 1, workers: 2 }

// By default, its batches are at positions [0, 1], [2, 3], [4, 5] and [6, 7], in two steps.
fn eight_fives(settings: Settings = fives_settings) -> Plan { plan(List.filled(8, 5), settings) }

fn positions_in(batches: [Batch]) -> List<List<Size>> { batches.map(batch => batch.positions) }

// Each step's padded lengths and counts, whichever workers have them.
fn step_shapes(planned: Plan) -> List<List<(Int, Int)>> {
  planned.steps()
    .map(step => step.map(batch => (batch.padded_length, Int(batch.positions.size))).sorted())
}

// Generated inputs.

type Length = Int where it >= 0
type Positive = Int where it >= 1

// Fewer than `count` lengths, each below `limit`. The shorter ones are the more common.
fn draw_lengths(edit rng: random.Rng, count: Int, limit: Int) -> List<Int> {
  List.filled_by(rng.below(count), _ => rng.below(rng.between(1, limit)))
}

fn draw_mostly_empty(edit rng: random.Rng) -> List<Int> {
  List.filled_by(rng.below(50), _ => if rng.below(4) == 0 { rng.below(8) } else { 0 })
}

// Each setting is from 1 to the number that's given for it.
fn draw_unshuffled(edit rng: random.Rng, budget: Int, max_classes: Int, workers: Int) -> Settings {
  Settings {
    budget: rng.between(1, budget),
    max_classes: rng.between(1, max_classes),
    workers: rng.between(1, workers),
  }
}

// The same, but the test runs once without a shuffle and once with one.
fn draw_settings(edit rng: random.Rng, budget: Int, max_classes: Int, workers: Int) -> Settings {
  var settings = draw_unshuffled(edit rng, budget, max_classes, workers)
  if each(false, true) {
    settings.shuffle = Shuffle { seed: rng.below(100), epoch: 0 }
  }

  settings
}

fn draw_restarts(edit rng: random.Rng, count: Size, workers: Int) -> List<(Size, Positive)> {
  List.filled_by(count, _ => (Size(rng.below(6)), Positive(rng.between(1, workers))))
}

// The plans for epochs 0 to 2,999 of seed 1.
fn many_epochs(lengths: [Int], settings: Settings) -> List<Plan> {
  List.filled_by(3000, epoch => plan(lengths, Settings {
    ..settings,
    shuffle: Shuffle { seed: 1, epoch },
  }))
}

// Checks that there are that many different plans, and that each comes up about as often.
fn expect_uniform(plans: [Plan], count: Int) {
  var times = Map<List<Batch>, Int>()
  for planned in plans { times.increment(planned.batches) }
  expect times.size == count

  // That's four standard deviations or more.
  mean = plans.size / count
  expect times.values().all(each => (each - mean).abs() <= 4 * mean.isqrt())
}

// The rules, checked without the definitions that the claims use.

// Checks a plan against the rules in NOTES.md. Other tests check that the padding is the least.
fn expect_rules(lengths: [Int], settings: Settings) {
  planned = plan(lengths, settings)
  expect planned.finished == 0
  expect_epoch_rules(planned, lengths, settings)
  if settings.shuffle is not none {
    unshuffled = plan(lengths, Settings { ..settings, shuffle: none })
    expect_same_totals(planned, unshuffled)
    expect_same_steps(planned, unshuffled)
  }
}

// The rules that a plan keeps whether it's new or resumed.
fn expect_epoch_rules(planned: Plan, lengths: [Int], settings: Settings) {
  expect planned.workers == settings.workers
  expect planned.padded_lengths.size <= settings.max_classes
  expect_multiples(planned, lengths, settings)
  expect Set.of(planned.batches.map(batch => batch.padded_length)) == Set.of(planned.padded_lengths)

  var times_seen = List.filled(lengths.size, 0), padding: i128 = 0
  for batch in planned.batches {
    expect not batch.positions.is_empty() and batch.positions.is_sorted()
    expect i128(batch.positions.size) * batch.padded_length <= settings.budget
    expect batch.positions.size <= settings.budget
    for position in batch.positions {
      length = lengths[position]
      expect planned.padded_lengths.filter(each => each >= length).min() == batch.padded_length
      times_seen[position] += 1
      padding += batch.padded_length - length
    }
  }

  expect planned.padding == padding
  expect 0.0 <= planned.waste() <= 1.0
  expect planned.oversized.is_sorted()
  for position in planned.oversized {
    expect lengths[position] > settings.budget
    times_seen[position] += 1
  }

  expect times_seen.all(times => times == 1)

  names = List.filled_by(lengths.size, position => "item {position}")
  results = planned.batches.map(batch => batch.positions.map(position => names[position]))
  expect planned.restore(results, planned.oversized.map(position => names[position])) == names

  expect_even_deal(planned)
  left = planned.batches[planned.finished..]
  expect planned.steps().size
    == fewest_batches(left, settings.budget, settings.budget).ceil_div(settings.workers)
  if settings.shuffle is none {
    expect left.is_sorted_by(batch => -batch.cost())
    if planned.steps().last() is some(step) { expect_quickest(step, settings) }
  }
}

// Only the longest item that fits can have another length, and only if no multiple would do.
fn expect_multiples(planned: Plan, lengths: [Int], settings: Settings) {
  for length in planned.padded_lengths.filter(length => length % settings.multiple != 0) {
    expect lengths.filter(each => each <= settings.budget).max() == length
    expect i128(length / settings.multiple + 1) * settings.multiple > settings.budget
  }
}

fn expect_same_steps(shuffled: Plan, unshuffled: Plan) {
  expect step_shapes(shuffled).sorted() == step_shapes(unshuffled).sorted()
  expect shuffled.steps().map(step => step.size) == unshuffled.steps().map(step => step.size)
}

fn expect_same_totals(planned: Plan, other: Plan) {
  expect planned.padded_lengths == other.padded_lengths and planned.oversized == other.oversized
  expect planned.padding == other.padding and planned.waste() == other.waste()
}

// Checks that the workers couldn't finish this step sooner by sharing its items in another way.
fn expect_quickest(step: [Batch], settings: Settings) {
  shorter_time = step[0].cost() - 1
  expect step.any(batch => batch.padded_length > shorter_time)
    or fewest_batches(step, shorter_time, settings.budget) > settings.workers
}

// How many batches it takes to hold the same classes, if each is filled to one of the limits.
fn fewest_batches(batches: [Batch], max_cost: Int, max_items: Int) -> Int {
  var count = 0
  for padded_length in Set.of(batches.map(batch => batch.padded_length)) {
    var room = 0, seats = 0
    for batch in batches.filter(batch => batch.padded_length == padded_length) {
      for _ in batch.positions {
        if room < padded_length or seats == 0 {
          (count, room, seats) = (count + 1, max_cost, max_items)
        }

        room -= padded_length
        seats -= 1
      }
    }
  }

  count
}

fn expect_even_deal(planned: Plan) {
  steps = planned.steps()
  left = planned.batches[planned.finished..]
  expect steps.flat_map(step => step.list()) == left
  expect steps.all(step => step.size == planned.workers)
    or left.all(batch => batch.positions.size == 1)

  // Any workers after these have no batches, like the last of these.
  loads = List.filled_by(min(planned.workers, planned.batches.size + 1), worker => {
    own = planned.batch_indexes(worker).map(index => planned.batches[index])
    expect own == steps.filter(step => worker < step.size).map(step => step[worker])
    own.sum(batch => i128(batch.cost()))
  })

  costliest = left.map(batch => batch.cost()).max() else 0
  expect loads.all(load => loads.all(other => load - other <= costliest))
}

// Resumes a plan once for each restart, which gives its workers and picks how many steps finished.
fn expect_restarts(lengths: [Int], settings: Settings, restarts: [(Size, Positive)]) {
  var planned = plan(lengths, settings), ran = List<Batch>()
  for (pick, workers) in restarts {
    count = pick % (planned.steps().size + 1)
    for step in planned.steps()[..count] { ran.extend(step) }

    resumed = planned.resume(count, workers)
    expect resumed == planned.resume(count, workers)
    expect resumed.batches[..resumed.finished] == ran
    expect_epoch_rules(resumed, lengths, Settings { ..settings, workers })
    expect_same_totals(resumed, planned)
    if workers == planned.workers {
      expect resumed.steps() == planned.steps()[count..]
    } else {
      expect_dealt_afresh(resumed, settings)
    }

    planned = resumed
  }
}

// Checks the remaining steps against a new plan for just their items, already padded.
fn expect_dealt_afresh(resumed: Plan, settings: Settings) {
  lengths = resumed.batches[resumed.finished..].flat_map(
    batch => List.filled(batch.positions.size, batch.padded_length)
  )
  fresh = plan(lengths, Settings { ..settings, workers: resumed.workers, shuffle: none })
  expect_same_steps(resumed, fresh)
}

// Generated plans, against those rules.

test "any plan keeps the rules, with or without a shuffle and a multiple" (
  lengths: List<Length>,
  budget: Positive,
  max_classes: Positive,
  workers: Positive,
  shuffle: Shuffle,
  multiple: Positive,
) {
  settings = Settings { budget, max_classes, workers }
  expect_rules(lengths, settings)
  expect_rules(lengths, Settings { ..settings, shuffle })
  expect_rules(lengths, Settings { ..settings, multiple })
  expect_rules(lengths, Settings { ..settings, shuffle, multiple })
}

test "plans with many batches keep the rules" {
  var rng = random.new(each(0..200))
  lengths = draw_lengths(edit rng, count: 150, limit: 60)
  expect_rules(lengths, draw_settings(edit rng, budget: 200, max_classes: 8, workers: 9))
}

test "any plan keeps the rules through any restarts" (
  lengths: List<Length>,
  budget: Positive,
  max_classes: Positive,
  workers: Positive,
  shuffle: Shuffle?,
  restarts: List<(Size, Positive)>,
) {
  expect_restarts(lengths, Settings { budget, max_classes, workers, shuffle }, restarts)
}

test "plans with many batches keep the rules through restarts" {
  set_time_limit(120s)
  var rng = random.new(each(0..200))
  lengths = draw_lengths(edit rng, count: 150, limit: 60)
  settings = draw_settings(edit rng, budget: 200, max_classes: 8, workers: 5)
  expect_restarts(lengths, settings, draw_restarts(edit rng, count: 5, workers: 5))
}

test "plans of mostly empty items keep the rules through restarts" {
  set_time_limit(120s)
  var rng = random.new(each(0..300))
  lengths = draw_mostly_empty(edit rng)
  settings = draw_settings(edit rng, budget: 12, max_classes: 4, workers: 9)
  expect_rules(lengths, settings)
  expect_restarts(lengths, settings, draw_restarts(edit rng, count: 2, workers: 9))
}

test "plans with a multiple and many batches keep the rules through restarts" {
  set_time_limit(120s)
  var rng = random.new(each(0..100))
  lengths = draw_lengths(edit rng, count: 60, limit: 60)
  var settings = draw_settings(edit rng, budget: 100, max_classes: 8, workers: 5)
  settings.multiple = rng.between(2, 16)
  expect_rules(lengths, settings)
  expect_restarts(lengths, settings, draw_restarts(edit rng, count: 2, workers: 5))
}
