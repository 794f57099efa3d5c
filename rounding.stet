// Chooses the multiples of a number that need the least padding.
//
// A multiple holds an item exactly when it holds the item's length rounded up. So rounding the
// items first takes the same amount off the padding of every choice of multiples, and the best
// choice for the rounded items is the best for the real ones.

part proofs/rounding

import ./classes
import ./lists { is_rising }
import ./padding { holds_all, is_least_among_multiples, padded, padded_size, padding_with }

// Returns at most `limit` padded lengths, in rising order, and none over the budget.
pub fn choose(lengths: [Int], limit: Int, multiple: Int, budget: Int) -> List<Int> {
  require limit >= 1, multiple >= 1
  proved require every length in lengths { 0 <= length <= budget }
  claim never panics
  claim result.size <= limit and is_rising(result) and holds_all(result, lengths)
  claim every chosen in result {
    0 <= chosen <= budget and any length in lengths {
      padded(result, length) == chosen and chosen < length + multiple
    }
  }

  claim every chosen in result {
    chosen % multiple == 0
      or (chosen > budget - budget % multiple
        and lengths.has(chosen)
        and every length in lengths { length <= chosen })
  }

  claim is_least_among_multiples(padding_with(result, lengths), lengths, limit, multiple, result)
  claim if multiple == 1 { result == classes.choose(lengths, limit) }

  // Items above the last multiple within the budget still have to run, so they share one length
  // that isn't a multiple.
  last_multiple = budget - budget % multiple
  longest = lengths.max() else return []
  rounded =
    lengths.map(length => if length <= last_multiple { length.round_up(multiple) } else { longest })

  prove every at, length in lengths { is_rounded(rounded[at], length, multiple, budget, longest) }

  chosen = classes.choose(rounded, limit)
  proof pads_alike(chosen, lengths, rounded, multiple, budget, longest)
  prove every choice: List<Int> {
    if choice.size <= limit
        and holds_all(choice, lengths)
        and every length in choice { length % multiple == 0 or chosen.has(length) } {
      padded_size(chosen, lengths) <= padded_size(choice, lengths)
    }
  } by {
    pads_alike(choice, lengths, rounded, multiple, budget, longest)
  }

  chosen
}
