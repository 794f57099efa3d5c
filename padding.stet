// Defines what the least padding is, for the claims. None of this is compiled.

// The shortest of the chosen lengths that holds an item. It's the item's own length if none does.
pub spec fn padded(choice: [Int], length: Int) -> Int {
  claim result >= length and every chosen in choice { chosen < length or result <= chosen }
  claim if holds(choice, length) { choice.has(result) }

  last = choice.last() else return length
  earlier = choice[..choice.size - 1]
  if last < length { return padded(earlier, length) }
  if holds(earlier, length) { min(padded(earlier, length), last) } else { last }
}

pub spec fn holds(choice: [Int], length: Int) -> Bool {
  any chosen in choice { chosen >= length }
}

pub spec fn holds_all(choice: [Int], lengths: [Int]) -> Bool {
  every length in lengths { holds(choice, length) }
}

pub spec fn padded_size(choice: [Int], lengths: [Int]) -> Int {
  lengths.sum(length => padded(choice, length))
}

pub spec fn padding_with(choice: [Int], lengths: [Int]) -> Int {
  padded_size(choice, lengths) - lengths.sum()
}

// Whether no choice of at most `limit` lengths holds all the items with less padding than this.
pub spec fn is_least(padding: Int, lengths: [Int], limit: Int) -> Bool {
  every choice: List<Int> {
    if choice.size <= limit and holds_all(choice, lengths) {
      padding <= padding_with(choice, lengths)
    }
  }
}

// The same, of the choices whose lengths are each a multiple, or else one of `others`.
pub spec fn is_least_among_multiples(
  padding: Int,
  lengths: [Int],
  limit: Int,
  multiple: Int,
  others: [Int],
) -> Bool {
  multiple >= 1 and every choice: List<Int> {
    if choice.size <= limit
        and holds_all(choice, lengths)
        and every chosen in choice { chosen % multiple == 0 or others.has(chosen) } {
      padding <= padding_with(choice, lengths)
    }
  }
}
