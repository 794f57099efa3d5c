# Notes

## Open questions
- **Is a batch padded to its own longest item, or to its class's length?** SPEC.md says "padded to the longest", but it also limits the number of distinct padded lengths, and the two can't both hold for a class that fills several batches. The limit wins: a batch is padded to the longest item of its class, which may be in another batch. The budget and the waste are measured that way.

## Rules that always hold
1. No batch's count times its padded length is over the budget.
2. No item is cut short, and there are no more padded lengths than the caller allowed.
3. Every item is in exactly one batch, unless it's longer than the budget. Then it's reported as oversized.
4. No other choice of that many padded lengths has less padding, and the reported waste is the batches' real padding.
5. Batches that run at the same time are neighbors in cost, and no worker gets more than one batch's worth of work more than another.
6. The recorded positions put the results back in exactly the original order.
