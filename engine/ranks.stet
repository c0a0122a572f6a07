// Replaces values of any ordered type with integers that compare as they do.
import ./runs { Gap, find_gaps, outside }

// A value, and the place that its rank goes in.
pub data Entry<K> { value: K, place: Int }

// Returns `entry_at(0)` to `entry_at(size - 1)` in order of their values. Ties keep their order. If
// most are in order already, only the rest are sorted.
pub inline fn sorted_entries<K: Ordered + Copy>(
  size: Size,
  entry_at: fn(Int) -> Entry<K>,
) -> List<Entry<K>> {
  var entries = List.filled_by(size, entry_at)
  gaps = find_gaps(size, size / 8, (a, b) => entries[a].value <= entries[b].value) else {
    entries.sort_by(entry => entry.value)
    return entries
  }

  if gaps.is_empty() { entries } else { merged(entries, gaps) }
}

// Sorts entries that are in order outside some gaps.
fn merged<K: Ordered + Copy>(take entries: List<Entry<K>>, gaps: [Gap]) -> List<Entry<K>> {
  // Each of these has the number of the run's entries that came before it, to break ties with.
  var misfits = List<(Entry<K>, Int)>()
  for gap in gaps {
    earlier = gap.start - misfits.size
    for entry in entries[gap.start..gap.end] { misfits.push((entry, earlier)) }
  }

  misfits.sort_with((a, b) => a.0.value < b.0.value)
  run = outside(entries, gaps)
  entries.clear()

  var done = 0
  for (misfit, earlier) in take misfits {
    at = if run.get(earlier) is some(next) and next.value < misfit.value {
      run.partition_point(entry => entry.value < misfit.value)
    } else {
      run[..earlier].partition_point(entry => entry.value <= misfit.value)
    }

    entries.extend(run[done..at])
    entries.push(misfit)
    done = at
  }

  entries.extend(run[done..])
  entries
}

// Gives each of some sorted entries the number of different values below it.
pub fn rank<K: Ordered>(entries: [Entry<K>], edit ranks: [Int]) {
  var below = 0
  for at, entry in entries {
    if at > 0 { below += Int(entries[at - 1].value < entry.value) }
    ranks[entry.place] = below
  }
}

// Ranks two sorted lists, so that a left rank is below a right rank just if its value is less, or
// is equal when a tie is allowed. Ranks on one side keep their order, but more of them may tie.
pub fn rank_together<K: Ordered>(
  lefts: [Entry<K>],
  rights: [Entry<K>],
  allows_tie: Bool,
  edit left_ranks: [Int],
  edit right_ranks: [Int],
) {
  // This merges the lists, and the rank goes up where a right follows a left.
  var left = 0, next_rank = 0
  for right in rights {
    start = left
    while lefts.get(left) is some(entry)
        and if allows_tie { entry.value <= right.value } else { entry.value < right.value } {
      left_ranks[entry.place] = next_rank
      left += 1
    }

    next_rank += Int(left > start)
    right_ranks[right.place] = next_rank
  }

  for entry in lefts[left..] { left_ranks[entry.place] = next_rank }
}
