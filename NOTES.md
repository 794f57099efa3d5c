# Notes

## Open questions
None.

## Rules that always hold
These hold whether or not a plan is shuffled, however often it's resumed, and on whatever workers. In a resumed plan, rules 5 and 6 are about the remaining batches, and the others are about the whole epoch.
1. Each item that's within the budget is in exactly one batch and runs exactly once. It's never cut short, and it keeps its first padded length. A longer item is reported as oversized.
2. No batch's count times its padded length is over the budget, and no batch holds more items than the budget.
3. There are no more padded lengths than the caller allowed. Each is used by some item, and is a multiple of the caller's `multiple`. The one exception is for an item that's within the budget when its next multiple isn't. It still runs, and the last padded length is the longest such item's own.
4. No other choice of that many multiples has less padding, and the reported waste is the batches' real padding, measured from the items' own lengths.
5. No other way of batching the items at the same padded lengths, within rule 2's limits, takes fewer steps.
6. Batches that run at the same time are neighbors in cost, and differ by at most one item if they have the same padded length. No worker gets more than one batch's worth of work more than another.
7. The recorded positions put the results back in exactly the original order. Results that come with their batches' indexes are restored exactly, whatever order they arrive in.
8. All valid input gets a plan.
9. Shuffling costs nothing: a shuffled plan has the unshuffled plan's padding, and its steps cost the same, in another order.
10. Equal plans have the same fingerprint in any process or build, and other plans have another, except by rare chance. Resuming with a fingerprint that isn't the plan's fails.
11. A program that only imports the package can be released, and can confirm all that README.md calls proved.

## Other rules
The owner has decided the first three, and also that no step is added for balance, which is among README.md's limits.
- **A batch is padded to its class's length,** and not to its own longest item, so that the limit on distinct lengths holds. The budget and the waste are measured that way. Nine items of length 1 and one of 10, with one class and a budget of 20, get 81 of padding and not 9.
- **Giving every worker as many batches comes before speed,** since workers that run in lockstep can hang otherwise. On two workers, batches that cost 100, 100 and 2 can become 100 beside 50 and then 50 beside 2, which takes 150 and not 102.
- **Steps are balanced, and workers' totals only to within one batch.** Unshuffled, worker 0 gets the costliest batch of every step, so batches of 10, 9, 7 and 6 give two workers 17 and 15.
- Oversized items have no say in the padded lengths, and don't count toward the waste.
- If the lengths round up to fewer distinct multiples than `max_classes`, each of those gets a class.
- A class is split into the fewest batches that keep to the budget, with sizes that differ by at most one.
- If the last step would leave a worker idle, its items are batched again, with one batch for each worker. Each extra batch goes to the class whose batches cost the most. If that step has too few items, as few whole steps before it as will do are batched again with it.
- The batches' sizes aren't searched for the quickest plan.
- Ties are always broken the same way. Lengths 1, 2 and 3 in two classes get 2 and 3, and not 1 and 3. Where two classes' batches cost the same, the shorter class's are sorted first and split first.
- A plan that's resumed on another number of workers is shuffled by a new draw, if it was shuffled before.
- Planning checks the budget, the classes, the workers, the multiple and then the lengths, and fails for the first that's bad.
- Restoring by index fails for the first unknown or repeated index in the list, or else the lowest missing one, or else the lowest whose count is wrong, or else the count of oversized results.
