# batching
Groups items of different lengths, such as audio clips or sentences, into batches that need little padding. You give it the lengths, a budget per batch, and how many distinct padded lengths you allow. It chooses the lengths that need the least padding, fills the batches, and deals them to your workers so that those of like cost run together.

Add it with `stet add PATH/TO/THIS/FOLDER local/batching`, and then:

```stet
import local/batching { Settings }

fn main() {
  words = ["fig", "pineapple", "ox", "a very long name indeed", "watermelon", "yam", "mandarin"]
  settings = Settings { budget: 20, max_classes: 2, workers: 3 }
  plan = batching.plan(words.map(word => word.size), settings)
  Console.print("{plan.padded_lengths}, padding {plan.padding}")  // [3, 10], padding 4

  // Work on each batch. Its positions say which items it holds.
  results = plan.batches.map(
    batch => batch.positions.map(position => words[position].pad_end(batch.padded_length, '.'))
  )

  // Items that are longer than the budget are in no batch, so you decide what they get.
  skipped: List<Text> = plan.oversized.map(_ => "(too long)")
  Console.print(plan.restore(results, skipped).join(" "))
  // fig pineapple. ox. (too long) watermelon yam mandarin..
}
```

demo/main.stet is a longer program, which runs the batches worker by worker.

## The plan
`plan(lengths, settings)` fails if a length is negative or a setting is below 1. Lengths can be in any unit, as long as the budget is in the same one. `workers` is 1 if you leave it out.

| In a Plan | What it is |
|-|-|
| `padded_lengths` | The chosen lengths, in rising order. Each item is padded to the shortest that holds it. |
| `batches` | The batches, from the costliest down. Each has a `padded_length`, its items' `positions` in your list, and a `cost()`, which is its count times its padded length. |
| `oversized` | The positions of the items that are longer than the budget. |
| `padding`, `waste()` | The total padding, and its share of the batches' cost, from 0 to 1. |
| `steps()` | For each step, the batches that run at the same time, one for each worker. |
| `batch_indexes(worker)` | The indexes in `batches` of that worker's batches. Workers are numbered from 0. |
| `restore(results, oversized_results)` | Takes a list of results for each batch, and a result for each oversized item, and returns them all in the original order. It fails if any count is wrong. |

The same input always gives the same plan, so workers in separate processes can each work it out. Nothing is shuffled: to vary the batches between training runs, shuffle your items first, and run the steps in any order.

Every worker gets the same number of batches. The exception is when each batch is down to a single item, and then the last step may be short.

A plan takes the fewest steps that its padded lengths allow, and never adds one for the sake of balance. So batches of different padded lengths that run together can differ a lot in cost, which matters most if there are few steps.

A million clips take about 0.3 s to plan with 30 classes, and 0.7 s with 10,000. The slowest million that we've tried, with distinct lengths that span all of Int's range, take about 4 s. Memory grows with the items, and not with the classes or the workers.

## What's proved
The proofs take Stet's standard library on trust, and assume that memory doesn't run out.

**`plan`**
- It always ends, and never panics or overflows. It fails only for the reasons above, so all valid input gets a plan.
- No batch is empty, or has a count times padded length that's over the budget.
- Each item is in exactly one batch, or else is listed once as oversized, which happens exactly when it's longer than the budget.
- Each item in a batch is padded to the shortest of `padded_lengths` that holds it. There are at most `max_classes` of those, and each is the length of an item.
- `padding` is the batches' real padding, and no other choice of at most `max_classes` lengths needs less.
- Batches are filled: no other way of batching the items, each at the same padded length, keeps to the budget in fewer steps. Other lengths, or more padding, might take fewer.
- The batches go from the costliest down. Their number is a multiple of the workers, unless each holds a single item.
- Batches that run in the same step, at the same padded length, differ by at most one item.
- `padded_lengths`, `oversized` and each batch's `positions` are in rising order.

**A Plan's methods**
- `steps` gives each batch out exactly once, and so does `batch_indexes` over all the workers. They agree on which worker runs it, and in which step.
- No worker's total cost is above another's by more than the costliest batch. That says little if there are few steps.
- `restore` puts each result at its own item's position, and fails only if a count is wrong. Its proofs are for Int and Text results, and the code is the same for any type.
- `waste` is the padding divided by the batches' cost, or 0 if they cost nothing.
- None of them panics, except that `batch_indexes` checks on every call that the worker exists.

**Only tested**
- How many batches each class gets, within those rules. Their costs are compared with a plain version's.
- That no other way of sharing the last step's items among the workers finishes sooner.
- That items of one length take at most one item's time longer than a worker's fair share of them.
- That no other order of the same batches runs in less time.
- That `waste` is still from 0 to 1 after rounding.
- Which problem a failure names, and its message.

The times above were measured. test/large.stet prints them, and doesn't fail if they grow.
