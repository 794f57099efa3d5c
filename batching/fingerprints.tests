import random

// The numbers were worked out with Python's hashlib. Saved checkpoints rely on them.
test "a plan has the same fingerprint in any process" {
  expect eight_fives().fingerprint() == 7_103_092_932_159_480

  shuffled =
    plan([3, 11], Settings { budget: 10, max_classes: 1, shuffle: Shuffle { seed: -1, epoch: 2 } })
  expect shuffled.resume(1, 1).fingerprint() == 2_341_923_013_372_608
}

test "a plan has the same fingerprint however it was reached" {
  planned = each(
    eight_fives(Settings { ..fives_settings, max_classes: 3, multiple: 5 }),
    eight_fives().resume(0, 2),
    eight_fives().resume(0, 4).resume(0, 2),
  )

  expect planned.fingerprint() == 7_103_092_932_159_480
}

test "another budget gives another fingerprint, even with the same batches" {
  planned = eight_fives(Settings { ..fives_settings, budget: 11 })
  expect planned.batches == eight_fives().batches
  expect planned.fingerprint() == 7_314_505_682_346_396
}

test "a resumed plan has another fingerprint, even with the same batches" {
  resumed = eight_fives().resume(1, 2)
  expect resumed.batches == eight_fives().batches
    and resumed.fingerprint() != eight_fives().fingerprint()
}

test "each epoch has its own fingerprint" {
  set_time_limit(120s)
  fingerprints = List.filled_by(
    200,
    epoch => plan(List.filled(1000, 5), Settings {
      ..fives_settings,
      shuffle: Shuffle { seed: 7, epoch },
    }).fingerprint(),
  )

  expect Set.of(fingerprints).size == 200
}

// Draws from so few plans that many are equal, or differ in just one way.
fn draw_small_plan(edit rng: random.Rng) -> Plan {
  planned = plan(List.filled_by(rng.below(4), _ => rng.below(5)), Settings {
    budget: rng.between(2, 4),
    max_classes: rng.between(1, 2),
    workers: rng.between(1, 2),
    shuffle: if rng.below(2) == 0 {
      Shuffle { seed: rng.below(2), epoch: rng.below(2) }
    } else {
      none
    },
    multiple: rng.between(1, 2),
  })

  planned.resume(rng.between(0, planned.steps().size), rng.between(1, 2))
}

test "plans have the same fingerprint exactly when they're equal" {
  set_time_limit(120s)
  var rng = random.new(1), by_plan = Map<Plan, Int>()
  for _ in 0..5000 {
    planned = draw_small_plan(edit rng)
    fingerprint = planned.fingerprint()
    expect by_plan.get_or_insert(planned, fingerprint) == fingerprint
  }

  expect by_plan.size > 1000 and Set.of(by_plan.values()).size == by_plan.size
}

test "whatever plan a restart rebuilds, it's refused or else no item is skipped or repeated" {
  set_time_limit(120s)
  var rng = random.new(1), times_resumed = 0
  first_plans = List.filled_by(200, _ => draw_small_plan(edit rng))
  rebuilt_plans = List.filled_by(200, _ => draw_small_plan(edit rng))
  for first in first_plans {
    count = rng.between(0, first.steps().size)
    ran = first.batches[..first.finished] + first.steps()[..count].flat_map(step => step.list())
    saved = first.fingerprint()
    for rebuilt in rebuilt_plans {
      resumed = rebuilt.resume(count, 3, saved) catch e {
        expect e == :wrong_fingerprint and rebuilt != first
        continue
      }

      all_run = ran + resumed.batches[resumed.finished..]
      expect (all_run.flat_map(batch => batch.positions) + first.oversized).sorted()
        == List.filled_by(first.item_count, position => Size(position))
      times_resumed += 1
    }
  }

  expect times_resumed > 20
}
