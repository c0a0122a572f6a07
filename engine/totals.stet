// Adds up numbers of pairs. These are the only sums that a list can be long enough to overflow, and
// that takes billions of records.

internal inline fn plus(count: Int, more: Int) -> Int {
  claim result == count + more

  count.checked_add(more) else panic("there are too many pairs to count in an Int")
}

internal fn total_of(counts: [Int]) -> Int {
  claim result == counts.sum()

  var total = 0
  for count in counts { total = plus(total, count) }
  total
}
