// A caller for shipping.sh. It makes every call that the package has, and restores results of many
// types, since a release proves the package's generic code again for each.
import batching { Plan, Settings, Shuffle }

data Score { label: Text, weight: F64 }
type Outcome = skipped | scored(Score)
unique type Receipt { number: Int }

fn restored_count<T: Owned>(plan: Plan, make: fn(Size) -> T) -> Size {
  results = plan.batches.map(batch => batch.positions.map(position => make(position)))
  count_in(plan, results, plan.oversized.map(position => make(position)))
}

// A claim of the caller's own makes its release prove the package's claims that it rests on.
fn count_in<T: Owned>(plan: Plan, take results: List<List<T>>, take oversized: List<T>) -> Size {
  claim never panics
  claim if succeeds { result == plan.item_count }

  plan.restore(results, oversized).size
}

fn main() {
  plan = batching.plan([3, 10, 0, 10, 3, 9, 25, 8, 1], Settings {
    budget: 20,
    max_classes: 2,
    workers: 2,
    shuffle: Shuffle { seed: 7, epoch: 0 },
    multiple: 2,
  })

  resumed = plan.resume(1, 3, plan.fingerprint())
  counts = [
    restored_count(resumed, position => position),
    restored_count(resumed, position => "item {position}"),
    restored_count(resumed, position => F64(position)),
    restored_count(resumed, position => u8.of(position)),
    restored_count(resumed, position => List.filled(position, F32(0.5))),
    restored_count(resumed, position => Map.of_pairs([(position, true)])),
    restored_count(resumed, _ => Outcome.scored(Score { label: "a", weight: 1.0 })),
    restored_count(resumed, position => Receipt { number: position }),
  ]

  Console.print("{counts.all(count => count == resumed.item_count)}")
  Console.print("{resumed.waste()} {resumed.steps().size} {resumed.batch_indexes(0)}")
}
