# Notes

## Open questions
- **Is a batch padded to its own longest item, or to its class's length?** SPEC.md says "padded to the longest", but it also limits the number of distinct padded lengths, and the two can't both hold for a class that fills several batches. The limit wins: a batch is padded to the longest item of its class, which may be in another batch. The budget and the waste are measured that way. So nine items of length 1 and one of 10, with one class and a budget of 20, get 81 of padding, where padding each batch to its own longest would need 9.
- **Does "evenly" mean that every worker gets the same number of batches?** We take it to, since workers that run in lockstep can hang otherwise. If the last step has too few items to go round, the step before it is split too, and that can take much longer than leaving a worker idle. On two workers, batches that cost 100, 100 and 2 can become 100 beside 50 and then 50 beside 2, which takes 150 and not 102.
- **May a plan take extra steps to make each one more even?** SPEC.md asks both for filled batches and for simultaneous ones that cost about the same. Filling wins (rule 7), so batches of different classes can differ a lot in one step. On two workers with a budget of 1,000 and two classes, 1,000 items of length 1 run beside one of length 2 and take 1,000, where two steps would take about 500. It matters most in plans with few steps.
- **Should the workers' totals be even too?** We only balance each step, for workers that run in lockstep. Worker 0 gets the costliest batch of every step, so batches of 10, 9, 7 and 6 give two workers 17 and 15. Dealing back and forth would give 16 each, but batch i would no longer go to worker i % workers.

## Rules that always hold
1. No batch's count times its padded length is over the budget.
2. No item is cut short, and there are no more padded lengths than the caller allowed.
3. Every item is in exactly one batch, unless it's longer than the budget. Then it's reported as oversized.
4. No other choice of that many padded lengths has less padding, and the reported waste is the batches' real padding.
5. Batches that run at the same time are neighbors in cost, and differ by at most one item if they have the same padded length. No worker gets more than one batch's worth of work more than another.
6. The recorded positions put the results back in exactly the original order.
7. No other way of batching the items at the same padded lengths takes fewer steps.
8. All valid input gets a plan.

## Other rules
- Oversized items have no say in the padded lengths, and don't count toward the waste.
- If there are fewer distinct lengths than `max_classes`, each gets a class, and there's no padding.
- A length may be 0. If 0 is one of the padded lengths, any number of such items fit in one batch.
- A class is split into the fewest batches that keep to the budget, with sizes that differ by at most one. Each batch's items keep the caller's order.
- If the last step would leave a worker idle, its items are batched again, with one batch for each worker. Each extra batch goes to the class whose batches cost the most. If that step has too few items, as few whole steps before it as will do are batched again with it.
- No other order of the batches is quicker, but their sizes aren't searched for the quickest plan.
