# Notes

## Open questions
- **Is a batch padded to its own longest item, or to its class's length?** SPEC.md says "padded to the longest", but it also limits the number of distinct padded lengths, and the two can't both hold for a class that fills several batches. The limit wins: a batch is padded to the longest item of its class, which may be in another batch. The budget and the waste are measured that way.
- **Does "evenly" mean that every worker gets the same number of batches?** We take it to, since workers that run in lockstep can hang otherwise. If the last step has too few items to go round, an earlier batch is split, which can take a little longer than leaving a worker idle.

## Rules that always hold
1. No batch's count times its padded length is over the budget.
2. No item is cut short, and there are no more padded lengths than the caller allowed.
3. Every item is in exactly one batch, unless it's longer than the budget. Then it's reported as oversized.
4. No other choice of that many padded lengths has less padding, and the reported waste is the batches' real padding.
5. Batches that run at the same time are neighbors in cost, and differ by at most one item if they have the same padded length. No worker gets more than one batch's worth of work more than another.
6. The recorded positions put the results back in exactly the original order.
7. No other way of batching the items at the same padded lengths takes fewer steps.
8. All valid input gets a plan.

## Other rules
- Oversized items have no say in the padded lengths, and don't count toward the waste.
- If there are fewer distinct lengths than `max_classes`, each gets a class, and there's no padding.
- A length may be 0. If 0 is one of the padded lengths, any number of such items fit in one batch.
- A class is split into the fewest batches that keep to the budget, with sizes that differ by at most one. Each batch's items keep the caller's order.
- If the last step would leave a worker idle, its items are batched again, with one batch for each worker. Each extra batch goes to the class whose batches cost the most. If that step has too few items, as few whole steps before it as will do are batched again with it.
- The deal is as even as these batches allow, but their sizes aren't searched for the best balance. With only a few batches, those in one step can differ a lot in cost.
