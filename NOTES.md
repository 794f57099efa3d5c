# Notes

## Open questions
None.

## Rules that always hold
1. No batch's count times its padded length is over the budget, and no batch holds more items than the budget, shuffled, resumed or not.
2. No item is cut short, and there are no more padded lengths than the caller allowed.
3. Every item is in exactly one batch, unless it's longer than the budget. Then it's reported as oversized.
4. No other choice of that many multiples has less padding, and the reported waste is the batches' real padding, measured from the items' own lengths.
5. Batches that run at the same time are neighbors in cost, and differ by at most one item if they have the same padded length. No worker gets more than one batch's worth of work more than another.
6. The recorded positions put the results back in exactly the original order. Results that come with their batches' indexes are restored exactly, whatever order they arrive in.
7. No other way of batching the items at the same padded lengths, within rule 1's limits, takes fewer steps.
8. All valid input gets a plan.
9. Shuffling costs nothing: a shuffled plan has the unshuffled plan's padding, and its steps cost the same, in another order.
10. However often an epoch is resumed, and on whatever workers, each item that fits runs exactly once, at its first padded length and within the budget, and the results go back in exactly the original order.
11. Every padded length is used by some item, and is a multiple of the caller's `multiple`. The one exception is for an item that's within the budget when its next multiple isn't. It still runs, and the last padded length is the longest such item's own.
12. A multiple of 1, which is the default, changes nothing in a plan, shuffled, resumed or not.
13. Equal plans have the same fingerprint in any process or build, and other plans have another, except by rare chance. Resuming with a fingerprint that isn't the plan's fails.
14. A program that only imports the package can be released, and can confirm all that README.md calls proved. The gate doesn't check this, so run slow/shipping.sh after changing code or a proof.

In a resumed plan, rules 5 and 7 are about the remaining batches, and the others are about the whole epoch.

## Other rules
The owner has decided the first four.
- **A batch is padded to its class's length,** and not to its own longest item, so that the limit on distinct lengths holds. The budget and the waste are measured that way. Nine items of length 1 and one of 10, with one class and a budget of 20, get 81 of padding and not 9.
- **Every worker gets the same number of batches,** since workers that run in lockstep can hang otherwise. That can take longer than leaving one idle. On two workers, batches that cost 100, 100 and 2 can become 100 beside 50 and then 50 beside 2, which takes 150 and not 102.
- **No step is added for balance.** On two workers with a budget of 1,000 and two classes, 1,000 items of length 1 run beside one of length 2 and take 1,000, where two steps would take about 500.
- **Steps are balanced, and workers' totals only to within one batch.** Unshuffled, worker 0 gets the costliest batch of every step, so batches of 10, 9, 7 and 6 give two workers 17 and 15.
- Oversized items have no say in the padded lengths, and don't count toward the waste.
- If the lengths round up to fewer distinct multiples than `max_classes`, each of those gets a class. With a multiple of 1, there's then no padding.
- A length may be 0, which counts as a multiple. If 0 is one of the padded lengths, its items cost nothing, and are limited only by their count.
- A class is split into the fewest batches that keep to the budget, with sizes that differ by at most one. Each batch's items keep the caller's order.
- If the last step would leave a worker idle, its items are batched again, with one batch for each worker. Each extra batch goes to the class whose batches cost the most. If that step has too few items, as few whole steps before it as will do are batched again with it.
- No other order of the batches is quicker, but their sizes aren't searched for the quickest plan.
- A shuffle draws three things, each fairly: which items of a class share a batch, the order of the steps, and which worker gets which batch of a step. A short last step stays last, and its batches are drawn among the lowest-numbered workers.
- The draw depends only on what the caller gave. Another seed or epoch gives an unrelated one.
- Resuming on as many workers leaves the remaining steps as they were. On another number, the unfinished items are batched and dealt afresh at their padded lengths, and shuffled by a new draw if the plan was.
- A resumed plan lists the finished batches first, unchanged. Its steps and its workers' lists leave them out, and the count for the next resume is of its own steps.
- Planning checks the budget, the classes, the workers, the multiple and then the lengths, and fails for the first that's bad.
- Restoring by index fails for the first unknown or repeated index in the list, or else the lowest missing one, or else the lowest whose count is wrong, or else the count of oversized results.
