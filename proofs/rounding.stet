// Shows that a choice of multiples pads the rounded items to the same lengths as the real ones.

part of rounding

// Whether it's a multiple, or the length of a longest item that has no multiple within the budget.
spec fn is_allowed(chosen: Int, multiple: Int, budget: Int, longest: Int) -> Bool {
  multiple >= 1
    and (chosen % multiple == 0 or (chosen == longest and longest > budget - budget % multiple))
}

// Whether `rounded` is the shortest allowed length that holds the item.
spec fn is_rounded(rounded: Int, length: Int, multiple: Int, budget: Int, longest: Int) -> Bool {
  is_allowed(rounded, multiple, budget, longest)
    and 0 <= length <= rounded <= budget
    and rounded < length + multiple
    and every other: Int {
      if other >= length and is_allowed(other, multiple, budget, longest) { other >= rounded }
    }
}

proof fn pads_alike(
  choice: [Int],
  lengths: [Int],
  rounded: [Int],
  multiple: Int,
  budget: Int,
  longest: Int,
) {
  // A lemma's Ints can be any size, and `is_rounded` only speaks of those that code can hold.
  require every chosen in choice {
    chosen <= Int.max_value() and is_allowed(chosen, multiple, budget, longest)
  }

  require rounded.size == lengths.size
    and every at, length in lengths { is_rounded(rounded[at], length, multiple, budget, longest) }

  require holds_all(choice, lengths) or holds_all(choice, rounded)
  claim holds_all(choice, lengths) and holds_all(choice, rounded)
  claim every at, length in lengths { padded(choice, length) == padded(choice, rounded[at]) }
  claim padded_size(choice, lengths) == padded_size(choice, rounded)

  // No chosen length lies between an item's own and its rounded one.
  prove every at, length in lengths {
    every chosen in choice { (chosen >= length) == (chosen >= rounded[at]) }
  }
}
