// Replaces values of any ordered type with integers that compare as they do.

// A value, and the place that its rank goes in.
pub data Entry<K> { value: read K, place: Int }

// Returns `entry_at(0)` to `entry_at(size - 1)` in order of their values. Ties keep their order.
pub inline fn sorted_entries<K: Ordered>(
  size: Size,
  entry_at: fn(Int) -> Entry<K>,
) -> List<Entry<K>> {
  var entries = List.filled_by(size, entry_at)
  entries.sort_with((a, b) => a.value < b.value)
  entries
}

// Gives each of some sorted entries the number of different values below it.
pub fn rank<K: Ordered>(entries: [Entry<K>], edit ranks: [Int]) {
  var below = 0
  for at, entry in entries {
    if at > 0 { below += Int(entries[at - 1].value < entry.value) }
    ranks[entry.place] = below
  }
}

// Ranks two sorted lists, so that a left rank is below a right rank just if its value is less, or
// is equal when a tie is allowed. Ranks on one side keep their order, but more of them may tie.
pub fn rank_together<K: Ordered>(
  lefts: [Entry<K>],
  rights: [Entry<K>],
  allows_tie: Bool,
  edit left_ranks: [Int],
  edit right_ranks: [Int],
) {
  // This merges the lists, and the rank goes up where a right follows a left. Each pass ranks both
  // of the next entries, to save a branch, and the one that stays is ranked again.
  var left = 0, right = 0, left_rank = 0, right_rank = 0
  while left < lefts.size and right < rights.size {
    left_ranks[lefts[left].place] = left_rank
    right_ranks[rights[right].place] = right_rank
    a = lefts[left].value
    b = rights[right].value
    step = if allows_tie { Int(a <= b) } else { Int(a < b) }
    (left, right) = (left + step, right + 1 - step)
    left_rank = max(left_rank, right_rank - step)
    right_rank = left_rank + step
  }

  for entry in lefts[left..] { left_ranks[entry.place] = left_rank }
  for entry in rights[right..] { right_ranks[entry.place] = right_rank }
}
