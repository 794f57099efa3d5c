import random

expect choose([], 3) == []
expect choose([7, 2, 7], 5) == [2, 7]
expect choose([1, 2, 3, 10, 11, 50], 1) == [50]
expect choose([1, 2, 3, 10, 11, 50], 3) == [3, 11, 50]

test "a common length gets its own class" {
  expect choose([4, 9, 10], 2) == [4, 10]
  expect choose([4] + List.filled(20, 9) + [10], 2) == [9, 10]
}

test "lengths whose sum is too large for an Int" {
  top = Int.max_value()
  expect choose([0, 1, top - 5, top - 1, top, top], 3) == [1, top - 5, top]
}

// The padding that a choice needs, or none if an item is longer than all of its lengths.
fn plain_padding(chosen: [Int], lengths: [Int]) -> i128? {
  var padding: i128 = 0
  for length in lengths {
    padding += (try chosen.filter(each => each >= length).min()) - length
  }

  padding
}

fn expect_least_padding(lengths: [Int], limit: Int, least: i128?) {
  chosen = choose(lengths, limit)
  expect chosen.size == min(limit, Set.of(lengths).size)
  expect chosen.is_sorted() and Set.of(chosen).size == chosen.size
  expect plain_padding(chosen, lengths) == least
}

test "no choice at all beats it, for up to two items of each length below 6" {
  set_time_limit(120s)
  choices =
    List.filled_by(64, bits => [0, 1, 2, 3, 4, 5].filter(length => (bits >> length) & 1 == 1))
  for counts in 0..3.pow(6) {
    var lengths = List<Int>()
    for length in 0..6 { lengths.grow_by(counts / 3.pow(length) % 3, length) }
    for limit in 1..=6 {
      allowed = choices.filter(choice => choice.size <= limit)
      expect_least_padding(
        lengths,
        limit,
        allowed.filter_map(choice => plain_padding(choice, lengths)).min(),
      )
    }
  }
}

fn plain_least_padding(lengths: [Int], limit: Int) -> i128 {
  plain_least_paddings(lengths, limit)[limit - 1]
}

// The textbook method, which tries every place for the last class, one class at a time. It returns
// the least padding for each number of classes from 1 to `limit`.
fn plain_least_paddings(lengths: [Int], limit: Int) -> List<i128> {
  sorted = lengths.sorted()
  var least = List.filled_by(
    sorted.size + 1,
    end => sorted[..end].sum(length => i128(sorted[end - 1] - length)),
  )
  var paddings: List<i128> = [least[sorted.size]]
  for _ in 1..limit {
    for end in reverse 1..least.size {
      var last_class: i128 = 0
      for start in reverse 0..end {
        last_class += sorted[end - 1] - sorted[start]
        least[end] = min(least[end], least[start] + last_class)
      }
    }

    paddings.push(least[sorted.size])
  }

  paddings
}

type Length = Int where it >= 0
type Limit = Int where 1 <= it <= 12

test "it matches the textbook method" (lengths: List<Length>, limit: Limit) {
  expect_least_padding(lengths, limit, plain_least_padding(lengths, limit))
}

// Many numbers of classes then tie at one penalty, so the search can't land on the limit.
test "it matches the textbook method on evenly spaced lengths" {
  lengths = List.filled_by(each(12, 37, 60), at => 5 * at)
  for limit in 1..=lengths.size {
    expect_least_padding(lengths, limit, plain_least_padding(lengths, limit))
  }
}

test "it matches the textbook method on longer lists" {
  var rng = random.new(each(0..20))
  spread = each(30, 100, 1_000_000)
  lengths = List.filled_by(100, _ => rng.below(rng.between(1, spread)))
  limit = rng.between(1, 30)
  expect_least_padding(lengths, limit, plain_least_padding(lengths, limit))
}

// Gaps and counts of 1 or 2 make many choices tie.
test "it matches the textbook method at every limit" {
  set_time_limit(120s)
  var rng = random.new(each(0..300))
  var lengths = List<Int>(), length = rng.below(2)
  distinct_count = rng.between(2, 60)
  (widest_gap, most_copies) = (rng.between(1, 2), rng.between(1, 2))
  for _ in 0..distinct_count {
    lengths.grow_by(rng.between(1, most_copies), length)
    length += rng.between(1, widest_gap)
  }

  for at, least in plain_least_paddings(lengths, distinct_count) {
    expect_least_padding(lengths, at + 1, least)
  }
}
