# batching
This package groups items of different lengths, such as audio clips or sentences, into batches that need little padding. Items that are processed together all cost as much as the length that they're padded to, so the choice of those lengths decides how much work is wasted.

You give it the items' lengths, a budget for each batch, and how many distinct padded lengths you allow. It chooses the lengths that need the least padding, fills the batches, and deals them to your workers so that batches of like cost run together. Afterward it puts your results back in the items' original order.

## A first program
Make a project and add the package to it:

```sh
stet new my_program tool empty
cd my_program
stet add PATH/TO/THIS/FOLDER local/batching
```

Put this in src/main.stet:

```stet
import local/batching { Settings }

fn main() {
  words = ["fig", "pineapple", "ox", "a very long name indeed", "watermelon", "yam", "mandarin"]
  settings = Settings { budget: 20, max_classes: 2, workers: 3 }
  plan = batching.plan(words.map(word => word.size), settings)
  Console.print("{plan.padded_lengths}, padding {plan.padding}")

  // Work on each batch. Its positions say which items it holds.
  results = plan.batches.map(
    batch => batch.positions.map(position => words[position].pad_end(batch.padded_length, '.'))
  )

  // Items that are longer than the budget are in no batch, so you decide what they get.
  skipped: List<Text> = plan.oversized.map(_ => "(too long)")
  Console.print(plan.restore(results, skipped).join(" "))
}
```

`stet run` then prints:

```text
[3, 10], padding 4
fig pineapple. ox. (too long) watermelon yam mandarin..
```

demo/main.stet is a longer program, which runs the batches worker by worker.

## The plan
The items that share a padded length are a *class*. A batch's *cost* is its count of items times its padded length, and a *step* is the batches that run at the same time, one for each worker.

The budget limits a batch's count as well as its cost, which matters for items of length 0. Lengths can be in any unit, as long as the budget is in the same one. `workers` and `multiple` are 1 if you leave them out, and nothing is shuffled unless you give a `shuffle`. `plan(lengths, settings)` fails if a length is negative or a setting is below 1.

The same input always gives the same plan, so workers in separate processes can each work it out.

| In a Plan | What it is |
|-|-|
| `item_count` | How many items you gave, including the oversized ones. Restoring returns that many results. |
| `padded_lengths` | The chosen lengths, in rising order. Each item is padded to the shortest that holds it. |
| `batches` | The batches in running order, which is from the costliest down in a new, unshuffled plan. Each has a `padded_length`, a `cost()`, and its items' `positions` in your list, in rising order. |
| `oversized` | The positions of the items that are longer than the budget, which are in no batch. |
| `padding`, `waste()` | The total padding, and its share of the batches' cost, from 0 to 1. |
| `steps()` | The batches of each step, in the order of their workers. |
| `batch_indexes(worker)` | The indexes in `batches` of that worker's batches. Workers are numbered from 0, and it panics for one that doesn't exist. |
| `restore(results, oversized_results)` | Takes a list of results for each batch, and a result for each oversized item, and returns them all in the original order. It fails if any count is wrong. |
| `restore_indexed(indexed, oversized_results)` | The same, but each list comes with its batch's index, so they can be in any order. |
| `resume(finished_steps, workers, fingerprint)` | A plan for the rest of the epoch, as described below. The fingerprint is optional. |
| `finished` | How many of the batches had run before the plan was resumed. They come first, and are in no step and no worker's list. |
| `fingerprint()` | A whole number to save, which tells this plan from others. |
| `lengths`, `budget`, `workers`, `shuffle` | What it was given. |

## Gathering results from workers
If results don't arrive in the order of `batches`, put each batch's in a `BatchResults` with its index, and call `restore_indexed`. To try it, import `BatchResults` in the first program, and add this to the end of `main`:

```stet
var gathered = List<BatchResults<Text>>()
for worker in 0..plan.workers {
  for index in plan.batch_indexes(worker) {
    loud = plan.batches[index].positions.map(position => words[position].upper_ascii())
    gathered.push(BatchResults { index, results: loud })
  }
}

Console.print(plan.restore_indexed(gathered, skipped).join(" "))
// FIG PINEAPPLE OX (too long) WATERMELON YAM MANDARIN
```

It fails with a `BadIndex` if an index is `unknown`, `repeated` or `missing`, or else with `restore`'s `Mismatch` if a count is wrong. Either names the batch's index.

## Multiples of 8 or 64
Accelerators run fastest when a padded length is a multiple of a number such as 8 or 64. Add `multiple: 8` to the settings, and the padded lengths are the multiples of 8 that need the least padding. Zero counts as a multiple.

```stet
lengths: List<Int> = [1, 1, 16, 16, 16, 24]
plan = batching.plan(lengths, Settings { budget: 48, max_classes: 2, multiple: 8 })
Console.print("{plan.padded_lengths}, padding {plan.padding}")  // [16, 24], padding 30
```

That can beat rounding up afterward. With no multiple, these items get 1 and 24, and rounding those to 8 and 24 would need 38. Padding and waste are measured from the items' own lengths. Every padded length is used, so there may be fewer than `max_classes`.

## Training
**To shuffle,** add `shuffle: Shuffle { seed, epoch }` to the settings. Both can be any Int. They decide which items of a class share a batch, the order of the steps, and which worker gets which batch of a step. The padding is the unshuffled plan's, and so are each step's padded lengths and counts. A short last step stays last, on the lowest-numbered workers.

**To resume,** call `plan.resume(finished_steps, workers, fingerprint)`, which leaves the old plan as it was. It fails if you give a fingerprint that isn't this plan's, or else if the count is negative or above the plan's steps, or else if `workers` is below 1.
- On as many workers, the remaining steps are exactly as they were. On another number, the unfinished items are batched and dealt again, and shuffled if the plan was. Each keeps its padded length.
- `batches` starts with the finished ones, which keep their indexes, and restoring takes results for those too. The padded lengths, padding, waste and oversized items are still the whole epoch's.
- A resumed plan can be resumed, and the count is then of its own steps.

**A fingerprint** is the first 53 bits of a SHA-256 hash, so it survives being saved as a float, as in JSON. Equal plans have the same one in any process or build. Plans that differ in their lengths, batches, finished count, workers, budget or shuffle have different ones, except by a chance of 1 in 2^53 for each pair.

This job, which is demo/training.stet, does all three:

```stet
import local/batching { Batch, Settings, Shuffle }

const lengths: List<Int> = [3, 10, 2, 10, 3, 9, 25, 8, 1]

// What the job saves after each step. It has a run for each start or restart within the epoch.
data Checkpoint { epoch: Int = 0, runs: List<Run> = [], results: List<List<Int>> = [] }
data Run { workers: Int, fingerprint: Int, steps: Int = 0 }

// Stands in for a model, which gives a result for each item.
fn learn_from(batch: Batch) -> List<Int> { batch.positions.map(position => lengths[position]) }

// Trains until two epochs are done, or the job has taken `step_limit` steps.
fn train(edit saved: Checkpoint, workers: Int, step_limit: Int) {
  var steps_taken = 0
  while saved.epoch < 2 {
    // Plan the epoch as it began, and then resume it once for each restart.
    var plan = batching.plan(lengths, Settings {
      budget: 20,
      max_classes: 2,
      workers: saved.runs.first()?.workers else workers,
      shuffle: Shuffle { seed: 7, epoch: saved.epoch },
    })

    // This fails if the plan isn't the one whose steps were counted.
    for at, run in saved.runs {
      next_workers = saved.runs.get(at + 1)?.workers else workers
      plan = plan.resume(run.steps, next_workers, run.fingerprint)
    }

    saved.runs.push(Run { workers, fingerprint: plan.fingerprint() })
    for step in plan.steps() {
      if steps_taken == step_limit { return }
      Console.print("epoch {saved.epoch}: {step.map(batch => batch.positions)}")
      for batch in step { saved.results.push(learn_from(batch)) }
      saved.runs[saved.runs.size - 1].steps += 1
      steps_taken += 1
    }

    results = plan.restore(copy saved.results, plan.oversized.map(_ => -1))
    Console.print("results: {results}")
    saved = Checkpoint { epoch: saved.epoch + 1 }
  }
}

fn main() {
  var saved = Checkpoint {}
  train(edit saved, workers: 2, step_limit: 1)
  train(edit saved, workers: 1, step_limit: 100)
}
```

## Limits
- **No step is added for balance, so one more worker can be slower.** A step takes as long as its costliest batch, and batches of different padded lengths can differ a lot in cost, which matters most if there are few steps. A smaller budget helps. Take 1,000 items of length 8 and one each of 16, 24, 32, 40, 48, 56 and 64, in eight classes. With a budget of 8,000, their steps' costliest batches add up to 1,208 on seven workers, and to 8,000 on eight. With a budget of 256, they add up to 1,192 on eight.
- **The last step can be short, and workers in lockstep then have to sit it out.** That happens only when every remaining batch is down to a single item. Have each worker go through all of `steps()`, and take part in that step with no batch, so that the others don't wait for it forever.
- **A budget that isn't a multiple can leave the last padded length off the multiple.** An item can be within the budget when its next multiple isn't. It still runs, so the last padded length is that of the longest such item, and shorter items may share it. With two classes and a multiple of 8, lengths 3, 17 and 18 get 8 and 18 under a budget of 20. Make the budget a multiple too, such as 24, or 16 if those items should be oversized.
- **A multiple above the budget leaves one length for all the items that aren't empty,** however many classes you allow. Raise the budget, or use a smaller multiple.
- **A restart has to work out the same plan again,** with the workers that the epoch began on, and then repeat each resume. If it works out another, items are skipped or run twice. So save `plan.fingerprint()` beside the count of steps, and give both to `resume`, which then refuses the wrong plan. Without a fingerprint, nothing checks.
- **A fingerprint only knows the items' lengths,** so it can't tell if you swap two items of the same length. Keep your items in the same order from one start to the next.
- **Results in the wrong order can be restored to the wrong items, with no failure.** `restore` checks their counts, and trusts that the lists are in the order of `batches`, so use `restore_indexed` if they may not be. With either, keep each batch's results in the order of its `positions`. Resuming can change the indexes of unfinished batches, so drop any results of a step that didn't finish.
- **Your own `claim never panics` or `must not panic` isn't proved for code that calls `plan` or `resume`,** since Stet works that out afresh. Keep those calls outside the code that you claim it of, and confirm the package's own proof as the next section says.

## What's proved
The proofs take Stet's standard library on trust, and assume that memory doesn't run out. To confirm them, run `stet prove deps` in your own project. These are the main promises, and they hold whether or not a plan is shuffled or resumed.
1. **No batch is over the budget,** in its cost or in its count, and none is empty.
2. **No item is lost, repeated or cut short.** Each is in exactly one batch, at the shortest chosen length that holds it. If it's longer than the budget, it's listed once as oversized instead.
3. **The padding is the least possible.** There are at most `max_classes` padded lengths, and no other choice of that many multiples needs less. `padding` is the batches' real padding.
4. **Results go back in the original order.** Both ways of restoring put each result at its own item's position, and fail exactly when a count or an index is wrong. This is proved for Int and Text results, and the code is the same for any type.
5. **All valid input gets a plan.** `plan` and `resume` always end, never panic or overflow, and fail exactly when this page says that they do.

These finer points are proved too. In a resumed plan, those on steps and workers are about the remaining batches.
- **Padded lengths.** Each has a batch, and is a multiple. The exception is the last one described under Limits, which promise 3 then counts as a multiple. With a multiple of 1, each is an item's length.
- **Steps.** No other way of batching the items, at the same padded lengths and within the budget, takes fewer steps. A step's batches are neighbors in cost, and differ by at most one item if they have the same padded length.
- **Workers.** Each gets as many batches, unless every batch holds a single item. No worker's total cost is above another's by more than the costliest batch. `steps` and `batch_indexes` each give every batch out once, and agree on who runs it and when.
- **Shuffling** keeps the padded lengths, the padding, the total cost and the oversized items. It keeps the steps too, in some order, each with the same padded lengths and counts, and a short one last.
- **Resuming** keeps the same four things, and the batches that have run. On as many workers, it keeps the other batches too. A wrong fingerprint is always the failure that it names.
- **The rest of a Plan.** The padded lengths, the oversized items and each batch's positions rise, and unshuffled batches run from the costliest down. `waste` is the padding divided by the cost, or 0 if there's no cost. A fingerprint is from 0 to 2^53 - 1. No method panics, except that `batch_indexes` checks on every call that the worker exists.

## What's only tested
- A shuffle is fair, and another seed or epoch gives another draw. The proofs would also hold if nothing moved, so the tests count the outcomes of small plans over 3,000 epochs.
- Equal plans have the same fingerprint, and others don't. The proofs would also hold if it were always 0, so the tests compare 5,000 small plans, and check two fingerprints that were worked out separately.
- Saved checkpoints still get the same plans. A test has a checksum of 100 plans and their resumes.
- How many batches each class gets is compared with a slow model, and a resumed plan's steps with those of a new plan for the same items.
- In an unshuffled plan, no other order of the batches is quicker, and nor is any other way of sharing the last step. Items of one length take at most one item's time longer than an even split among the workers.
- `waste` is still from 0 to 1 after rounding.
- The tests check how ties are broken, which problem any other failure names, and each message.
- Programs that add the package can be released and can confirm its proofs, and the package can be published. slow/shipping.sh checks those, and `stet test` doesn't run it.

## Speed
These times are for a million items, and were measured on a machine with four cores. test/large.stet prints times like them, and doesn't fail if they grow.

| The items | Planning | Planning with a shuffle | Resuming the shuffled plan on other workers |
|-|-|-|-|
| Audio clips, in 30 classes | 0.1 s | 0.2 s | 0.1 s |
| The same, in 10,000 classes | 0.3 s | 0.4 s | 0.2 s |
| The same, with a class for every length | 0.3 s | 0.9 s | 0.9 s |
| The slowest that we've tried, with distinct lengths across all of Int's range | 1.5 s | 1.9 s | 0.6 s |

Planning with a multiple takes about as long, or less. The clips' fingerprint takes 0.02 to 0.07 s, each time that it's asked for or checked. Memory grows with the items, and not with the classes or the workers.
