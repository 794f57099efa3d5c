// Gives a plan a number that a checkpoint can save, so that a restart can't resume the wrong plan.

part of batching

// A number to save with a checkpoint, which tells this plan from others. It has 53 bits, so that it
// survives being saved as a float, as many JSON readers do. It reads the whole plan on each call.
pub fn Plan.fingerprint(self) -> Int {
  claim never panics
  claim 0 <= result < 1 << 53

  // Saved fingerprints rely on this layout. The budget and the shuffle are in it because they
  // decide how the plan is resumed, and the other fields follow from these.
  var hash = Sha256.new()
  add_numbers(edit hash, [@budget, @workers, @finished, @batches.size])
  add_numbers(edit hash, if @shuffle is some(draw) { [draw.seed, draw.epoch] } else { [] })
  add_numbers(edit hash, @lengths)
  for batch in @batches {
    add_numbers(edit hash, [batch.padded_length])
    add_numbers(edit hash, batch.positions)
  }

  Int((hash.digest().be64(0) else panic("a digest has 32 bytes")) >> 11)
}

// Their count comes first, so that the same numbers in other lists give another hash.
fn add_numbers(edit hash: Sha256, numbers: [Int]) {
  hash.add(u64(numbers.size).le_bytes())
  for number in numbers { hash.add(u64.wrap(number).le_bytes()) }
}
