// Groups items of different lengths into batches that need little padding.

pub module

import ./classes
import ./dealing
import ./filling

pub type Batch = filling.Batch

pub data Settings {
  // The most that a batch may cost, which is its number of items times their padded length.
  budget: Int,
  // The most distinct padded lengths that the plan may use.
  max_classes: Int,
  // How many batches run at the same time.
  workers: Int = 1,
}

pub type Problem =
  | budget_below_one
  | max_classes_below_one
  | workers_below_one
  | negative_length(Size)

Problem is Shown {
  fn text(self) -> Text {
    match self {
      :budget_below_one => "the budget has to be at least 1"
      :max_classes_below_one => "max_classes has to be at least 1"
      :workers_below_one => "there has to be at least 1 worker"
      :negative_length(position) => "the item at position {position} has a negative length"
    }
  }
}

pub type Plan {
  // How many lengths the plan was given, including the oversized ones.
  pub readonly item_count: Size,
  // The lengths that were chosen, in rising order.
  pub readonly padded_lengths: List<Int>,
  // The batches from the costliest down. They're dealt like cards, so batch i goes to worker
  // i % workers, and runs in step i / workers.
  pub readonly batches: List<Batch>,
  pub readonly workers: Int,
  // The positions of the items that are longer than the budget, in rising order. They're in no
  // batch, and have no say in the padded lengths.
  pub readonly oversized: List<Size>,
  // The padding of all the batches, in the same unit as the lengths.
  pub readonly padding: i128,
}

// Plans the batches for items with these lengths. The same arguments always give the same plan.
pub fn plan(lengths: [Int], settings: Settings) -> Plan fails Problem {
  budget = settings.budget
  if budget < 1 { fail :budget_below_one }
  if settings.max_classes < 1 { fail :max_classes_below_one }
  if settings.workers < 1 { fail :workers_below_one }
  if lengths.find_where(length => length < 0) is some(position) { fail :negative_length(position) }

  var fitting = List<Size>(), oversized = List<Size>()
  for position, length in lengths {
    if length <= budget { fitting.push(position) } else { oversized.push(position) }
  }

  padded_lengths = classes.choose(fitting.map(position => lengths[position]), settings.max_classes)
  batches = dealing.deal(filling.fill(lengths, fitting, padded_lengths, budget), settings.workers)
  padding = padding_of(batches, lengths)
  Plan {
    item_count: lengths.size,
    padded_lengths,
    batches,
    workers: settings.workers,
    oversized,
    padding,
  }
}

fn padding_of(batches: [Batch], lengths: [Int]) -> i128 {
  batches.sum(
    batch => batch.positions.sum(position => i128(batch.padded_length - lengths[position]))
  )
}

// The share of the batches' cost that's padding, from 0 to 1. It's 0 if they cost nothing.
pub fn Plan.waste(self) -> F64 {
  cost = @batches.sum(batch => i128(batch.cost()))
  if cost == 0 { 0.0 } else { F64(@padding) / F64(cost) }
}

// The batches that run at the same time, step by step. Each step has them in the order of their
// workers.
pub fn Plan.steps(self) -> List<[Batch]> { @batches.chunks(@workers).list() }

// The indexes in `batches` of one worker's batches, step by step. Workers are numbered from 0.
pub fn Plan.batch_indexes(self, worker: Int) -> List<Size> {
  require 0 <= worker < @workers

  var indexes = List<Size>()
  for index in worker..@batches.size by @workers { indexes.push(index) }
  indexes
}

// Says how the results that were given to `restore` differ in number from the plan.
pub type Mismatch = batch_count(Counts) | batch_size(Size, Counts) | oversized_count(Counts)

pub data Counts { expected: Size, found: Size }

Mismatch is Shown {
  fn text(self) -> Text {
    (what, counts) = match self {
      :batch_count(counts) => ("lists of results, one for each batch", counts)
      :batch_size(index, counts) => ("results for batch {index}", counts)
      :oversized_count(counts) => ("results for oversized items", counts)
    }

    "wrong number of {what}: expected {counts.expected}, found {counts.found}"
  }
}

// Puts results back in the order of the items that they came from. results[i] has one for each of
// batches[i].positions, and oversized_results has one for each of `oversized`. If you skipped the
// oversized items, give a placeholder for each, such as none.
pub fn Plan.restore<T: Owned>(
  self,
  take results: List<List<T>>,
  take oversized_results: List<T> = [],
) -> List<T> fails Mismatch {
  if results.size != @batches.size {
    fail :batch_count(Counts { expected: @batches.size, found: results.size })
  }

  for index, batch in @batches {
    counts = Counts { expected: batch.positions.size, found: results[index].size }
    if counts.found != counts.expected { fail :batch_size(index, counts) }
  }

  if oversized_results.size != @oversized.size {
    fail :oversized_count(Counts { expected: @oversized.size, found: oversized_results.size })
  }

  var slots: List<T?> = List.filled_by(@item_count, _ => none)
  for index, values in take results { place(edit slots, @batches[index].positions, values) }
  place(edit slots, @oversized, oversized_results)

  var restored = List<T>()
  for slot in take slots { restored.push(slot else panic("a plan has every position")) }
  restored
}

fn place<T: Owned>(edit slots: [T?], positions: [Size], take values: List<T>) {
  for at, value in take values { slots[positions[at]] = value }
}
