// Puts the batches' results back in the order of the items that they came from.

part of batching

// Says how the results that were given to `restore` differ in number from the plan.
pub type Mismatch = batch_count(Counts) | batch_size(Size, Counts) | oversized_count(Counts)

pub data Counts { expected: Size, found: Size }

Mismatch is Shown {
  fn text(self) -> Text {
    (what, counts) = match self {
      :batch_count(counts) => ("lists of results, one for each batch", counts)
      :batch_size(index, counts) => ("results for batch {index}", counts)
      :oversized_count(counts) => ("results for oversized items", counts)
    }

    "wrong number of {what}: expected {counts.expected}, found {counts.found}"
  }
}

// Puts results back in the order of the items that they came from. results[i] has one for each of
// batches[i].positions, and oversized_results has one for each of `oversized`. If you skipped the
// oversized items, give a placeholder for each, such as none.
pub fn Plan.restore<T: Owned>(
  self,
  take results: List<List<T>>,
  take oversized_results: List<T> = [],
) -> List<T> fails Mismatch {
  claim never panics
  claim succeeds == counts_match(self, old results, old oversized_results)
  claim if succeeds {
    is_restored(result, self, old results, old oversized_results)
  }

  @check_counts(results, oversized_results)
  @in_item_order(results, oversized_results)
}

// Fails for the first count that's wrong: of the lists, of a batch's results, or of the oversized
// items' results.
fn Plan.check_counts<T: Owned>(self, results: [List<T>], oversized_results: [T]) fails Mismatch {
  claim never panics
  claim succeeds == counts_match(self, results, oversized_results)

  if results.size != @batches.size {
    fail :batch_count(Counts { expected: @batches.size, found: results.size })
  }

  for index, batch in @batches {
    counts = Counts { expected: batch.positions.size, found: results[index].size }
    if counts.found != counts.expected { fail :batch_size(index, counts) }
  }

  if oversized_results.size != @oversized.size {
    fail :oversized_count(Counts { expected: @oversized.size, found: oversized_results.size })
  }
}

fn Plan.in_item_order<T: Owned>(
  self,
  take results: List<List<T>>,
  take oversized_results: List<T>,
) -> List<T> {
  proved require counts_match(self, results, oversized_results)
  claim never panics
  claim is_restored(result, self, old results, old oversized_results)

  var slots: List<T?> = List.filled_by(@item_count, _ => none)
  for index, values in take results {
    invariant every earlier in 0..index {
      are_placed(slots, @batches[earlier].positions, (old results)[earlier])
    }

    invariant slots.size == @item_count and every position in 0..slots.size {
      times_in(@batches[..index], position) == 0 or slots[position] is not none
    }

    prove every position in @batches[index].positions { times_in(@batches, position) > 0 }
    place(edit slots, @batches[index].positions, values)
  }

  place(edit slots, @oversized, oversized_results)

  prove every position in 0..slots.size { slots[position] is not none }

  var restored = List<T>()
  spec placed = slots
  for at, slot in take slots {
    invariant restored.size == at
      and every earlier in 0..at { identical(placed[earlier], some(restored[earlier])) }

    restored.push(slot else panic("a plan has every position"))
  }

  restored
}

fn place<T: Owned>(edit slots: [T?], positions: [Size], take values: List<T>) {
  proved require values.size == positions.size
    and every position in positions { position < slots.size and positions.count_of(position) == 1 }
  claim never panics
  claim are_placed(slots, positions, old values)
  claim every position in positions { slots[position] is not none }
  claim every other in 0..slots.size {
    positions.has(other) or identical(slots[other], (old slots)[other])
  }

  for at, value in take values { slots[positions[at]] = value }
}

// One batch's results, with that batch's index in `batches`.
pub data BatchResults<T: Owned> { index: Int, results: List<T> }

// Says which index was wrong among those that were given to `restore_indexed`.
pub type BadIndex = unknown(Int) | repeated(Size) | missing(Size)

BadIndex is Shown {
  fn text(self) -> Text {
    match self {
      :unknown(index) => "batch {index} is unknown to this plan"
      :repeated(index) => "the results for batch {index} are repeated"
      :missing(index) => "the results for batch {index} are missing"
    }
  }
}

// Like `restore`, but each batch's results come with its index, and so can be in any order. Every
// batch has to have them, including the finished ones.
pub fn Plan.restore_indexed<T: Owned>(
  self,
  take indexed: List<BatchResults<T>>,
  take oversized_results: List<T> = [],
) -> List<T> fails BadIndex | Mismatch {
  claim never panics
  claim succeeds
    == (has_each_index(old indexed, @batches.size)
      and (every entry in old indexed {
        entry.results.size == @batches[entry.index].positions.size
      })
      and old oversized_results.size == @oversized.size)

  // Each result ends up at its own item's position, wherever its batch came in the list.
  claim if succeeds {
    result.size == @item_count
      and (every entry in old indexed {
        are_at(result, @batches[entry.index].positions, entry.results)
      })
      and are_at(result, @oversized, old oversized_results)
  }

  @restore(in_index_order(indexed, @batches.size), oversized_results)
}

fn in_index_order<T: Owned>(take indexed: List<BatchResults<T>>, count: Size) -> List<List<T>>
    fails BadIndex {
  proved require count <= max_list_size
  claim never panics
  claim succeeds == has_each_index(old indexed, count)
  claim if succeeds {
    result.size == count
      and every entry in old indexed { identical(result[entry.index], entry.results) }
  }

  var ordered = List.filled_by(count, _ => List<T>()), is_given = List.filled(count, false)
  for at, entry in take indexed {
    invariant every earlier in (old indexed)[..at] {
      0 <= earlier.index < count
        and is_given[earlier.index]
        and identical(ordered[earlier.index], earlier.results)
    }

    invariant every other in 0..count {
      (old indexed)[..at].count(earlier => earlier.index == other) == Int(is_given[other])
    }

    index = entry.index
    if not 0 <= index < count { fail :unknown(index) }

    // If it's been given before, the whole list has it at least twice.
    prove (old indexed).count(other => other.index == index) >= Int(is_given[index]) + 1

    if is_given[index] { fail :repeated(index) }
    is_given[index] = true
    ordered[index] = take entry.results
  }

  if is_given.find(false) is some(index) { fail :missing(index) }
  ordered
}

// The claims above are written in terms of these definitions.

// Whether there's exactly one result for each item of each batch, and for each oversized item.
spec fn counts_match<T: Exact>(planned: Plan, results: [List<T>], oversized_results: [T]) -> Bool {
  results.size == planned.batches.size
    and (every index, batch in planned.batches { results[index].size == batch.positions.size })
    and oversized_results.size == planned.oversized.size
}

// Whether `restored` has each result at its own item's position, and nothing else.
spec fn is_restored<T: Exact>(
  restored: [T],
  planned: Plan,
  results: [List<T>],
  oversized_results: [T],
) -> Bool {
  restored.size == planned.item_count
    and results.size == planned.batches.size
    and (every index, batch in planned.batches {
      are_at(restored, batch.positions, results[index])
    })
    and are_at(restored, planned.oversized, oversized_results)
}

// Whether each index below `count` is given exactly once, and no other is.
pub spec fn has_each_index<T: Owned>(indexed: [BatchResults<T>], count: Size) -> Bool {
  (every entry in indexed { 0 <= entry.index < count })
    and every index in 0..count { indexed.count(entry => entry.index == index) == 1 }
}

// Whether `items` has each of the values at its position.
pub spec fn are_at<T: Exact>(items: [T], positions: [Size], values: [T]) -> Bool {
  values.size == positions.size and every at, position in positions {
    position < items.size and identical(items[position], values[at])
  }
}

// The same, of slots that may still be empty.
spec fn are_placed<T: Exact>(slots: [T?], positions: [Size], values: [T]) -> Bool {
  values.size == positions.size and every at, position in positions {
    position < slots.size and identical(slots[position], some(values[at]))
  }
}
