// Plans, shuffles and resumes a million items of several kinds, checks that they come back in
// order, and prints the times.
import batching { BatchResults, Plan, Settings, Shuffle }
import random

const item_count = 1_000_000

fn check(name: Str, lengths: [Int], settings: Settings) {
  plan = checked(name, settings, () => batching.plan(lengths, settings))
  shuffled = checked("  shuffled", settings, () => batching.plan(lengths, Settings {
    ..settings,
    shuffle: Shuffle { seed: 1, epoch: 2 },
  }))

  more = Settings { ..settings, workers: settings.workers + 1 }
  resumed = checked("  resumed", more, () => plan.resume(1, more.workers))
  saved = shuffled.fingerprint()
  both = checked(
    "  shuffled, and resumed with its fingerprint",
    more,
    () => shuffled.resume(1, more.workers, saved),
  )
  if [shuffled.waste(), resumed.waste(), both.waste()].any(waste => waste != plan.waste()) {
    panic("the waste changed")
  }
}

fn checked<E>(name: Str, settings: Settings, make: fn() -> Plan fails E) -> Plan {
  start = Clock.monotonic()
  plan = make()
  elapsed = Clock.monotonic() - start

  if plan.padded_lengths.size != settings.max_classes { panic("a class wasn't used") }
  if plan.padded_lengths.any(length => length % settings.multiple != 0) {
    panic("a length isn't a multiple")
  }

  if (plan.batches.size - plan.finished) % settings.workers != 0 { panic("a worker is idle") }
  if plan.batches.any(batch => batch.cost() > settings.budget) { panic("a batch is over budget") }
  if plan.batches.any(batch => batch.positions.size > settings.budget) {
    panic("a batch has too many items")
  }

  restored = plan.restore(plan.batches.map(batch => batch.positions), plan.oversized)
  if restored != List.filled_by(item_count, position => Size(position)) {
    panic("the order was lost")
  }

  indexed = List.filled_by(plan.batches.size, index => BatchResults {
    index,
    results: plan.batches[index].positions,
  })

  if plan.restore_indexed(indexed.reversed(), plan.oversized) != restored {
    panic("the order was lost by index")
  }

  var busy: i128 = 0, total: i128 = 0
  for step in plan.steps() {
    busy += step.sum(batch => i128(batch.cost()))
    total += i128(step.map(batch => batch.cost()).max() else 0) * settings.workers
  }

  waiting = (100.0 * F64(total - busy) / F64(total)).to_fixed(3)
  Console.print(
    "{name}: {elapsed.ms()} ms, {(100.0 * plan.waste()).to_fixed(2)}% padding, {waiting}% waiting"
  )
  plan
}

fn main() {
  var rng = random.new(1)

  // Clips of around 7 seconds with a long tail, counted in samples at 16 kHz.
  clips = List.filled_by(
    item_count,
    _ => (112_000.0 * (0.7 * rng.normal()).exp()).to_int() else panic("a clip's length is finite"),
  )
  check("clips, 30 classes", clips, Settings { budget: 3_200_000, max_classes: 30, workers: 8 })
  check("clips, 10,000 classes", clips, Settings {
    budget: 3_200_000,
    max_classes: 10_000,
    workers: 512,
  })

  check("clips, multiples of 64", clips, Settings {
    budget: 3_200_000,
    max_classes: 30,
    workers: 8,
    multiple: 64,
  })

  tokens = List.filled_by(item_count, _ => rng.between(1, 2048))
  check("tokens", tokens, Settings { budget: 65_536, max_classes: 16, workers: 64 })
  check("tokens, multiples of 8", tokens, Settings {
    budget: 65_536,
    max_classes: 16,
    workers: 64,
    multiple: 8,
  })

  half_empty =
    List.filled_by(item_count, position => if position % 2 == 0 { 0 } else { rng.between(1, 512) })
  check("half empty", half_empty, Settings {
    budget: 4096,
    max_classes: 16,
    workers: 8,
    multiple: 8,
  })

  // These are the slow cases: every length is different, and the penalties tie or are huge.
  spaced = List.filled_by(item_count, position => position)
  check("evenly spaced", spaced, Settings { budget: 1 << 30, max_classes: 400_001, workers: 8 })
  huge = List.filled_by(item_count, position => position << 43)
  check("huge", huge, Settings { budget: Int.max_value(), max_classes: 400_001, workers: 1 })
  check("huge, multiples of 1,000", huge, Settings {
    budget: Int.max_value(),
    max_classes: 400_001,
    multiple: 1000,
  })
}
