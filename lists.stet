// What the claims need to say about any list.

// The most items that Stet lets a list hold. A Size can be larger, and so can a list in a proof, so
// this has to be stated wherever the code makes a list of that many, or is given a proof's list.
pub const max_list_size = 1 << 48

pub spec fn is_rising(numbers: [Int]) -> Bool {
  every later in 0..numbers.size {
    every earlier in 0..later { numbers[earlier] < numbers[later] }
  }
}
