// Adds up numbers of pairs. A list can be long enough to overflow these sums, though that takes
// billions of records.

// What's left of a limit that comes from a number of pairs, and so may not fit in an Int.
pub type Countdown = i128 where it >= 0

internal inline fn plus(count: Int, more: Int) -> Int {
  claim result == count + more

  count.checked_add(more) else panic("there are too many pairs to count in an Int")
}

internal fn total_of(counts: [Int]) -> Int {
  claim result == counts.sum()

  var total = 0
  for count in counts { total = plus(total, count) }
  total
}
