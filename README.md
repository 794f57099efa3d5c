# batching
Groups items of different lengths, such as audio clips or sentences, into batches that need little padding. You give it the lengths, a budget per batch, and how many distinct padded lengths you allow. It chooses the lengths that need the least padding, fills the batches, and deals them to your workers so that those of like cost run together.

Add it with `stet add PATH/TO/THIS/FOLDER local/batching`, and then:

```stet
import local/batching { Settings }

fn main() {
  words = ["fig", "pineapple", "ox", "a very long name indeed", "watermelon", "yam", "mandarin"]
  settings = Settings { budget: 20, max_classes: 2, workers: 3 }
  plan = batching.plan(words.map(word => word.size), settings)
  Console.print("{plan.padded_lengths}, padding {plan.padding}")  // [3, 10], padding 4

  // Work on each batch. Its positions say which items it holds.
  results = plan.batches.map(
    batch => batch.positions.map(position => words[position].pad_end(batch.padded_length, '.'))
  )

  // Items that are longer than the budget are in no batch, so you decide what they get.
  skipped: List<Text> = plan.oversized.map(_ => "(too long)")
  Console.print(plan.restore(results, skipped).join(" "))
  // fig pineapple. ox. (too long) watermelon yam mandarin..
}
```

demo/main.stet is a longer program, which runs the batches worker by worker.

## The plan
`plan(lengths, settings)` fails if a length is negative or a setting is below 1. Lengths can be in any unit, as long as the budget is in the same one. `workers` and `multiple` are 1 if you leave them out, and nothing is shuffled unless you give a `shuffle`.

| In a Plan | What it is |
|-|-|
| `padded_lengths` | The chosen lengths, in rising order. Each item is padded to the shortest that holds it. |
| `batches` | The batches in running order, which is from the costliest down in a new, unshuffled plan. Each has a `padded_length`, its items' `positions` in your list, and a `cost()`, which is its count times its padded length. |
| `finished` | How many of the batches had run before the plan was resumed. They come first, and are in no step and no worker's list. |
| `oversized` | The positions of the items that are longer than the budget. |
| `padding`, `waste()` | The total padding, and its share of the batches' cost, from 0 to 1. |
| `steps()` | For each step, the batches that run at the same time, one for each worker. |
| `batch_indexes(worker)` | The indexes in `batches` of that worker's batches. Workers are numbered from 0. |
| `restore(results, oversized_results)` | Takes a list of results for each batch, and a result for each oversized item, and returns them all in the original order. It fails if any count is wrong. |
| `restore_indexed(indexed, oversized_results)` | The same, but each list comes with its batch's index, so they can be in any order. |
| `resume(finished_steps, workers, fingerprint)` | A plan for the rest of the epoch, as described below. The fingerprint is optional. |
| `fingerprint()` | A whole number to save, which tells this plan from others. |
| `lengths`, `budget`, `workers`, `shuffle` | What it was given. |

The budget limits a batch's count as well as its cost, so items of length 0, which cost nothing, can't make a batch of any size.

The same input always gives the same plan, so workers in separate processes can each work it out.

Every worker gets the same number of batches. The exception is when each batch is down to a single item, and then the last step may be short.

A plan takes the fewest steps that its padded lengths allow, and never adds one for the sake of balance. So batches of different padded lengths that run together can differ a lot in cost, which matters most if there are few steps.

A million clips take about 0.3 s to plan with 30 classes, and 0.7 s with 10,000. The slowest million that we've tried, with distinct lengths that span all of Int's range, take about 4 s. Memory grows with the items, and not with the classes or the workers.

## Gathering results from workers
`restore` trusts that its lists are in the order of `batches`. If they arrive in any other, such as worker by worker, put each in a `BatchResults` with its batch's index, and call `restore_indexed`. With the plan above, and `BatchResults` imported:

```stet
var gathered = List<BatchResults<Text>>()
for worker in 0..plan.workers {
  for index in plan.batch_indexes(worker) {
    loud = plan.batches[index].positions.map(position => words[position].upper_ascii())
    gathered.push(BatchResults { index, results: loud })
  }
}

Console.print(plan.restore_indexed(gathered, skipped).join(" "))
// FIG PINEAPPLE OX (too long) WATERMELON YAM MANDARIN
```

It fails with a `BadIndex` if an index is `unknown`, `repeated` or `missing`, or else with `restore`'s `Mismatch` if a count is wrong. Either names the batch's index.

A resumed plan needs its finished batches' results too, and those keep their indexes. The others may not, so drop any results of a step that didn't finish.

## Multiples of 8 or 64
Accelerators run fastest when a padded length is a multiple of a number such as 8 or 64. Add `multiple: 8` to the settings, and the padded lengths are the multiples of 8 that need the least padding. Zero counts as one.

```stet
lengths: List<Int> = [1, 1, 16, 16, 16, 24]
plan = batching.plan(lengths, Settings { budget: 48, max_classes: 2, multiple: 8 })
Console.print("{plan.padded_lengths}, padding {plan.padding}")  // [16, 24], padding 30
```

That can beat rounding up afterward. With no multiple, these items get 1 and 24, and rounding those to 8 and 24 would need 38. Padding and waste are measured from the items' own lengths. Every padded length is used, so there may be fewer than `max_classes`. Planning takes about as long as without a multiple, or less.

**If every padded length has to be a multiple, make the budget one too.** Otherwise an item can be within the budget when its next multiple isn't. It still runs, so the last padded length is then that of the longest such item, and shorter items may share it. With two classes and a multiple of 8, lengths 3, 17 and 18 get 8 and 18 under a budget of 20. Under a budget of 16, the 17 and the 18 are oversized.

## Training
**To shuffle,** add `shuffle: Shuffle { seed, epoch }` to the settings. Both can be any Int. They decide which items of a class share a batch, the order of the steps, and which worker gets which batch of a step. The padding is the unshuffled plan's, and so are each step's padded lengths and counts. A short last step stays last, on the lowest-numbered workers.

**To resume,** call `plan.resume(finished_steps, workers, fingerprint)`, which leaves the old plan as it was. It fails if you give a fingerprint that isn't this plan's, or else if the count is negative or above the plan's steps, or else if `workers` is below 1.
- On as many workers, the remaining steps are exactly as they were. On another number, the unfinished items are batched and dealt again, and shuffled if the plan was. Each keeps its padded length.
- `batches` starts with the finished ones, in their old order, and `restore` takes results for those too. The padded lengths, padding, waste and oversized items are still the whole epoch's.
- A resumed plan can be resumed, and the count is then of its own steps.

A restarted process has to work out the old plan first, **with the workers that the epoch began on,** and then repeat each resume. If it works out another plan, items are skipped or run twice. So save `plan.fingerprint()` beside the count of steps, and give both to `resume`, which then refuses the wrong plan.
- Equal plans have the same fingerprint in any process or build. It's from 0 to 2^53 - 1, so it survives being saved as a float, as in JSON.
- Plans that differ in their lengths, batches, finished count, workers, budget or shuffle have different ones, except by a chance of 1 in 2^53 for each pair, or about 1 in 9 quadrillion. It's the first 53 bits of a SHA-256 hash.
- It only knows the items' lengths, so it can't tell if you swap two items of the same length.

This job saves and checks it (demo/training.stet):

```stet
import local/batching { Batch, Settings, Shuffle }

const lengths: List<Int> = [3, 10, 2, 10, 3, 9, 25, 8, 1]

// What the job saves after each step. It has a run for each start or restart within the epoch.
data Checkpoint { epoch: Int = 0, runs: List<Run> = [], results: List<List<Int>> = [] }
data Run { workers: Int, fingerprint: Int, steps: Int = 0 }

// Stands in for a model, which gives a result for each item.
fn learn_from(batch: Batch) -> List<Int> { batch.positions.map(position => lengths[position]) }

// Trains until two epochs are done, or the job has taken `step_limit` steps.
fn train(edit saved: Checkpoint, workers: Int, step_limit: Int) {
  var steps_taken = 0
  while saved.epoch < 2 {
    // Plan the epoch as it began, and then resume it once for each restart.
    var plan = batching.plan(lengths, Settings {
      budget: 20,
      max_classes: 2,
      workers: saved.runs.first()?.workers else workers,
      shuffle: Shuffle { seed: 7, epoch: saved.epoch },
    })

    // This fails if the plan isn't the one whose steps were counted.
    for at, run in saved.runs {
      next_workers = saved.runs.get(at + 1)?.workers else workers
      plan = plan.resume(run.steps, next_workers, run.fingerprint)
    }

    saved.runs.push(Run { workers, fingerprint: plan.fingerprint() })
    for step in plan.steps() {
      if steps_taken == step_limit { return }
      Console.print("epoch {saved.epoch}: {step.map(batch => batch.positions)}")
      for batch in step { saved.results.push(learn_from(batch)) }
      saved.runs[saved.runs.size - 1].steps += 1
      steps_taken += 1
    }

    results = plan.restore(copy saved.results, plan.oversized.map(_ => -1))
    Console.print("results: {results}")
    saved = Checkpoint { epoch: saved.epoch + 1 }
  }
}

fn main() {
  var saved = Checkpoint {}
  train(edit saved, workers: 2, step_limit: 1)
  train(edit saved, workers: 1, step_limit: 100)
}
```

Shuffling a million clips adds 0.1 to 0.2 s to their plan, and resuming them takes 0.1 to 0.3 s. They cost more if nearly every item has a batch of its own. With a million classes, a plan takes about 0.3 s, a shuffled one 0.8 s, and resuming that 1.1 s. The fingerprint of a million clips takes about 0.02 s, each time that it's asked for or checked.

## What's proved
The proofs take Stet's standard library on trust, and assume that memory doesn't run out. To confirm them, run `stet prove deps` in your own project. That confirms that `plan` and `resume` never panic, but your own `claim never panics` or `must not panic` on code that calls them isn't proved, since Stet works that out afresh.

Some mistakes can still give a wrong answer with no failure. If you resume without a fingerprint, nothing checks that you rebuilt the same plan. `restore` only checks its results' counts, and not that they're in the order of `batches`. And with either way of restoring, each batch's results have to be in the order of its `positions`.

**`plan`, shuffled or not**
- It always ends, and never panics or overflows. It fails exactly when a length is negative or a setting is below 1.
- No batch is empty, holds more items than the budget, or has a count times padded length that's over the budget.
- Each item is in exactly one batch, or else is listed once as oversized, which happens exactly when it's longer than the budget.
- Each item in a batch is padded to the shortest of `padded_lengths` that holds it. There are at most `max_classes` of those, and each has a batch.
- Each padded length is a multiple of `multiple`, with one exception. If the longest item that fits would be over the budget once rounded up, its own length is used.
- With a multiple of 1, each padded length is the length of an item.
- `padding` is the batches' real padding, and no other choice of at most `max_classes` multiples needs less. Where the exception applies, that item's length counts as one of the multiples.
- Batches are filled: no other way of batching the items, each at the same padded length, keeps to those two limits in fewer steps. Other lengths, or more padding, might take fewer.
- Unless they're shuffled, the batches go from the costliest down.
- Every worker gets the same number of batches, unless every batch holds a single item.
- Batches that run together are neighbors in cost: no batch of another step has a cost that lies between theirs. Neighbors can still differ a lot.
- Batches that run in the same step, at the same padded length, differ by at most one item.
- `padded_lengths`, `oversized` and each batch's `positions` are in rising order.

**Shuffling**
- A shuffled plan has the unshuffled plan's padded lengths, padding, total cost and oversized items.
- It has the same steps in some order, each with the same padded lengths and counts. A short last step stays last.

**`resume`, however often it's repeated**
- It always ends, and never panics or overflows. It fails exactly when it's given a fingerprint that isn't the plan's, or the count or the workers are out of range. A wrong fingerprint is always the failure that it names.
- The finished batches are the earlier finished ones and those of the finished steps, unchanged and in their old order. On as many workers, the other batches are unchanged too.
- Each item that fits is still in exactly one batch, finished or not, at its first padded length. Each batch is still within the budget, in cost and in count, and its positions still rise.
- The padded lengths, padding, total cost and oversized items don't change.
- The remaining batches keep `plan`'s rules on the fewest steps, their order, and how they're shared among the workers.

**A Plan's other methods, shuffled, resumed or not**
- `steps` gives each remaining batch out exactly once, and so does `batch_indexes` over all the workers. They agree on which worker runs it, and in which step.
- No worker's total cost is above another's by more than the costliest batch, counting only the remaining ones. That says little if there are few steps.
- `restore` puts each result at its own item's position, and fails only if a count is wrong.
- `restore_indexed` does the same, whatever order the lists come in. It fails exactly when an index is unknown, repeated or missing, or a count is wrong. The proofs of both are for Int and Text results, and the code is the same for any type.
- `fingerprint` is from 0 to 2^53 - 1. That it tells plans apart is only tested.
- `waste` is the padding divided by the batches' cost, or 0 if they cost nothing.
- None of them panics, except that `batch_indexes` checks on every call that the worker exists.

**Only tested**
- That a shuffle is fair, and that another seed or epoch gives another draw. The proofs would also hold if nothing moved. The tests count the outcomes of small plans over 3,000 epochs, for resumed plans too.
- That equal plans have the same fingerprint, and others don't. The proofs would also hold if it were always 0. The tests compare 5,000 small plans, and check two fingerprints that were worked out separately. The chance of 1 in 2^53 rests on SHA-256.
- That plans with a multiple of 1 are the same as before that setting was added. A test has a checksum of 100 of the earlier plans, shuffled and resumed ones too.
- How many batches each class gets, within those rules. Their costs are compared with a plain version's, and a resumed plan's steps with those of a new plan for the same items.
- That no other way of sharing an unshuffled plan's last step among the workers finishes sooner.
- That if all the items have the same length, the plan takes at most one item's time longer than an even split among the workers.
- That no other order of the same batches runs in less time.
- That `waste` is still from 0 to 1 after rounding.
- Which problem any other failure names, and each message.
- That programs which add the package can be released and can confirm its proofs, and that it can be published. slow/shipping.sh checks those in about three minutes, and `stet test` doesn't run it.

The times above were measured. test/large.stet prints them, and doesn't fail if they grow.
