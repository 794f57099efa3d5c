// A caller for shipping.sh. It makes every call that the package has, and restores results of many
// types, since a release proves the package's generic code again for each.
import batching { BatchResults, Plan, Settings, Shuffle }

data Score { label: Text, weight: F64 }
type Outcome = skipped | scored(Score)
unique type Receipt { number: Int }

// Whether both ways of restoring give a result for each item.
fn restores<T: Owned>(plan: Plan, make: fn(Size) -> T) -> Bool {
  results = plan.batches.map(batch => batch.positions.map(make))
  indexed = List.filled_by(plan.batches.size, index => BatchResults {
    index,
    results: plan.batches[index].positions.map(make),
  })

  count_in(plan, results, plan.oversized.map(make)) == plan.item_count
    and count_in_indexed(plan, indexed, plan.oversized.map(make)) == plan.item_count
}

// A claim of the caller's own makes its release prove the package's claims that it rests on.
fn count_in<T: Owned>(plan: Plan, take results: List<List<T>>, take oversized: List<T>) -> Size {
  claim never panics
  claim if succeeds { result == plan.item_count }

  plan.restore(results, oversized).size
}

fn count_in_indexed<T: Owned>(
  plan: Plan,
  take indexed: List<BatchResults<T>>,
  take oversized: List<T>,
) -> Size {
  claim never panics
  claim if succeeds { result == plan.item_count }

  plan.restore_indexed(indexed, oversized).size
}

fn main() {
  plan = batching.plan([3, 10, 0, 10, 3, 9, 25, 8, 1], Settings {
    budget: 20,
    max_classes: 2,
    workers: 2,
    shuffle: Shuffle { seed: 7, epoch: 0 },
    multiple: 2,
  })

  resumed = plan.resume(1, 3, plan.fingerprint())
  checks = [
    restores(resumed, position => position),
    restores(resumed, position => "item {position}"),
    restores(resumed, position => F64(position)),
    restores(resumed, position => u8.of(position)),
    restores(resumed, position => List.filled(position, F32(0.5))),
    restores(resumed, position => Map.of_pairs([(position, true)])),
    restores(resumed, _ => Outcome.scored(Score { label: "a", weight: 1.0 })),
    restores(resumed, position => Receipt { number: position }),
  ]

  Console.print("{not checks.has(false)}")
  Console.print("{resumed.waste()} {resumed.steps().size} {resumed.batch_indexes(0)}")
}
