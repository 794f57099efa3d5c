// Chooses the multiples of a number that need the least padding.
//
// A multiple holds an item exactly when it holds the item's length rounded up. So rounding the
// items first takes the same amount off the padding of every choice of multiples, and the best
// choice for the rounded items is the best for the real ones.

import ./classes

// Returns at most `limit` padded lengths, in rising order, and none over the budget.
pub fn choose(lengths: [Int], limit: Int, multiple: Int, budget: Int) -> List<Int> {
  require limit >= 1, multiple >= 1
  proved require every length in lengths { 0 <= length <= budget }

  // Items above the last multiple within the budget still have to run, so they share one length
  // that isn't a multiple.
  last_multiple = budget - budget % multiple
  longest = lengths.max() else return []
  rounded =
    lengths.map(length => if length <= last_multiple { length.round_up(multiple) } else { longest })

  classes.choose(rounded, limit)
}
