// Picks records whose removal leaves no conflict.
//
// It goes through the records from the fewest conflicts to the most, and keeps each one unless it
// conflicts with one that it has already kept. The others are the suspects.
import ./conflicts { Conflicts }

// With so few candidates, comparing each pair is quicker than a search.
const few = 32

// Returns the suspects, starting with those that have the most conflicts.
pub fn suspects(conflicts: Conflicts) -> List<Int> {
  counts = conflicts.counts()
  var candidates = List.filled_by(counts.size, at => at).filter(record => counts[record] > 0)
  candidates.sort_by_int(record => counts[record])

  var is_kept = List.filled(counts.size, false)
  for record in survivors(conflicts, candidates) { is_kept[record] = true }
  candidates.filter(record => not is_kept[record]).reversed()
}

// Returns the candidates that conflict with no earlier survivor. It settles the early half, and
// then uses one search to drop all that this rules out from the late half.
fn survivors(conflicts: Conflicts, candidates: [Int]) -> List<Int> {
  if candidates.size <= few { return survivors_one_by_one(conflicts, candidates) }

  // Most records only conflict with a few bad ones, so once those are apart this settles the rest.
  (clear, contested) = separate(candidates, conflicts.counts_among(candidates))
  half = contested.size / 2
  early = survivors(conflicts, contested[..half])
  (late, _) = separate(contested[half..], conflicts.counts_against(contested[half..], early))
  clear + early + survivors(conflicts, late)
}

fn survivors_one_by_one(conflicts: Conflicts, candidates: [Int]) -> List<Int> {
  var kept = List<Int>()
  for record in candidates {
    if not kept.any(other => conflicts.has(record, other)) { kept.push(record) }
  }

  kept
}

// Returns the records whose count is 0, and the others.
fn separate(records: [Int], counts: [Int]) -> (List<Int>, List<Int>) {
  var clear = List<Int>(), contested = List<Int>()
  for at, record in records {
    if counts[at] == 0 { clear.push(record) } else { contested.push(record) }
  }

  (clear, contested)
}
