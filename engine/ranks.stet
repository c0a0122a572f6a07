// Replaces values of any ordered type with integers that compare as they do.
import ./runs { long_run }

// A value, and the place that its rank goes in.
pub data Entry<K> { value: K, place: Int }

// Returns `entry_at(0)` to `entry_at(size - 1)` in order of their values. Ties keep their order. If
// most are in order already, only the rest are sorted.
pub inline fn sorted_entries<K: Ordered + Copy>(
  size: Size,
  entry_at: fn(Int) -> Entry<K>,
) -> List<Entry<K>> {
  var entries = List.filled_by(size, entry_at)
  (run, rest) = long_run(size, size / 8, (a, b) => entries[a].value <= entries[b].value) else {
    entries.sort_by(entry => entry.value)
    return entries
  }

  if rest.is_empty() { entries } else { merged(entries, run, rest) }
}

// `run` and `rest` are positions in `entries`, and the run's are in order of their values.
fn merged<K: Ordered + Copy>(
  entries: [Entry<K>],
  run: [Int],
  take rest: List<Int>,
) -> List<Entry<K>> {
  rest.sort_with((a, b) => is_before(entries, a, b))
  var sorted = List<Entry<K>>(), left = run
  sorted.reserve(entries.size)
  for next in rest {
    count = left.partition_point(at => is_before(entries, at, next))
    for at in left[..count] { sorted.push(entries[at]) }
    sorted.push(entries[next])
    left = left[count..]
  }

  for at in left { sorted.push(entries[at]) }
  sorted
}

fn is_before<K: Ordered>(entries: [Entry<K>], a: Int, b: Int) -> Bool {
  if a < b { entries[a].value <= entries[b].value } else { entries[a].value < entries[b].value }
}

// Gives each of some sorted entries the number of different values below it.
pub fn rank<K: Ordered>(entries: [Entry<K>], edit ranks: [Int]) {
  var below = 0
  for at, entry in entries {
    if at > 0 { below += Int(entries[at - 1].value < entry.value) }
    ranks[entry.place] = below
  }
}

// Ranks two sorted lists, so that a left rank is below a right rank just if its value is less, or
// is equal when a tie is allowed. Ranks on one side keep their order, but more of them may tie.
pub fn rank_together<K: Ordered>(
  lefts: [Entry<K>],
  rights: [Entry<K>],
  allows_tie: Bool,
  edit left_ranks: [Int],
  edit right_ranks: [Int],
) {
  // This merges the lists, and the rank goes up where a right follows a left. Each pass ranks both
  // of the next entries, to save a branch, and the one that stays is ranked again.
  var left = 0, right = 0, left_rank = 0, right_rank = 0
  while left < lefts.size and right < rights.size {
    left_ranks[lefts[left].place] = left_rank
    right_ranks[rights[right].place] = right_rank
    a = lefts[left].value
    b = rights[right].value
    step = if allows_tie { Int(a <= b) } else { Int(a < b) }
    (left, right) = (left + step, right + 1 - step)
    left_rank = max(left_rank, right_rank - step)
    right_rank = left_rank + step
  }

  for entry in lefts[left..] { left_ranks[entry.place] = left_rank }
  for entry in rights[right..] { right_ranks[entry.place] = right_rank }
}
