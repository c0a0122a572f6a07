// Picks records whose removal leaves no conflict.
//
// It goes through the records from the lightest to the heaviest, and keeps each one unless it
// conflicts with one that it has already kept. The others are the suspects.

part proofs/picking

import ./blocks { are_positions }
import ./conflicts { Conflicts }
import ./ranks

// With so few candidates, comparing each pair is quicker than a search.
const few = 32

// Returns the suspects, starting with those that have the most conflicts.
pub fn suspects(conflicts: Conflicts) -> List<Int> {
  claim every a: Int, b: Int {
    if conflicts.clash(a, b) { result.has(a) or result.has(b) }
  }

  claim every suspect in result {
    any other in 0..conflicts.record_count {
      not result.has(other) and conflicts.clash(suspect, other)
    }
  }

  claim every later in 0..result.size {
    every earlier in 0..later {
      result[earlier] != result[later]
        and conflicts.count_for(result[earlier]) >= conflicts.count_for(result[later])
    }
  }

  candidates = involved(conflicts)
  turns = ranks.sorted_positions(weights(conflicts))
  kept = survivors(conflicts, turns)
  prove every record in kept { 0 <= record < conflicts.record_count }
  dropped = without(candidates, kept)
  prove is_lined_up(conflicts, dropped)

  prove every record in dropped {
    any other in 0..conflicts.record_count {
      not dropped.has(other) and conflicts.clash(record, other)
    }
  } by {
    prove turns.has(record) and clashes(conflicts, record, kept)
  }

  prove every record: Int { dropped.reversed().has(record) == dropped.has(record) }
  dropped.reversed()
}

// Returns the records that have conflicts, from the fewest to the most.
fn involved(conflicts: Conflicts) -> List<Int> {
  claim is_lined_up(conflicts, result)
  claim every a: Int, b: Int {
    if conflicts.clash(a, b) { result.has(a) }
  }

  counts = conflicts.counts()
  prove every a: Int, b: Int {
    if conflicts.clash(a, b) { 0 <= a < counts.size and counts[a] > 0 }
  }

  ranks.sorted_positions(counts).filter(record => counts[record] > 0)
}

// Sets records aside at each power of two, and weighs each by the conflicts that it had left.
fn weights(conflicts: Conflicts) -> List<Int> {
  claim result.size == conflicts.record_count

  var found = List.filled(conflicts.record_count, 0), left = involved(conflicts)
  while not left.is_empty() {
    invariant are_positions(left, conflicts.record_count)

    counts = conflicts.counts_among(left)
    for at, record in left { found[record] = counts[at] }
    widest = (counts.max() else 0).bit_width()
    left = left.filter(record => 0 < found[record].bit_width() < widest)
  }

  found
}

fn without(records: [Int], unwanted: [Int]) -> List<Int> {
  claim result == records.filter(record => not unwanted.has(record))

  unwanted_set = Set.of(unwanted)
  records.filter(record => not unwanted_set.has(record))
}

// Returns the candidates that conflict with no earlier survivor. It settles the early half, and
// then uses one search to drop all that this rules out from the late half.
fn survivors(conflicts: Conflicts, candidates: [Int]) -> List<Int> {
  proved require are_positions(candidates, conflicts.record_count)
  claim are_survivors(conflicts, candidates, result)

  if candidates.size <= few { return survivors_one_by_one(conflicts, candidates) }

  // Most records only conflict with a few bad ones, so once those are apart this settles the rest.
  (clear, contested) = separate(
    candidates,
    conflicts.counts_among(candidates),
    proof_only(conflicts),
    proof_only(candidates),
  )
  half = contested.size / 2
  (early, late) = (contested[..half], contested[half..])

  // allow(may-not-terminate): each call gets at most half of the candidates, rounded up.
  early_kept = survivors(conflicts, early)
  (still_open, _) = separate(
    late,
    conflicts.counts_against(late, early_kept),
    proof_only(conflicts),
    proof_only(early_kept),
  )
  late_kept = survivors(conflicts, still_open)

  proof clear_records_join(conflicts, candidates, clear, contested, early_kept + late_kept)
  clear + (early_kept + late_kept)
}

fn survivors_one_by_one(conflicts: Conflicts, candidates: [Int]) -> List<Int> {
  proved require are_positions(candidates, conflicts.record_count)
  claim are_survivors(conflicts, candidates, result)

  var kept = List<Int>()
  for record in candidates {
    if kept.all(other => not conflicts.has(record, other)) { kept.push(record) }
  }

  kept
}

// Returns the records that conflict with none of the others, going by their counts, and the rest.
fn separate(
  records: [Int],
  counts: [Int],
  conflicts: ProofOnly<Conflicts>,
  others: ProofOnly<List<Int>>,
) -> (List<Int>, List<Int>) {
  proved require are_positions(records, conflicts.record_count) and counts.size == records.size
  proved require every at, record in records {
    (counts[at] > 0) == clashes(conflicts, record, others)
  }

  claim result.0 == records.filter(record => not clashes(conflicts, record, others))
  claim result.1 == records.filter(record => clashes(conflicts, record, others))
  claim are_positions(result.0, conflicts.record_count)
    and are_positions(result.1, conflicts.record_count)

  var clear = List<Int>(), contested = List<Int>()
  for at, record in records {
    invariant clear == records[..at].filter(each => not clashes(conflicts, each, others))
    invariant contested == records[..at].filter(each => clashes(conflicts, each, others))

    if counts[at] > 0 { contested.push(record) } else { clear.push(record) }
  }

  (clear, contested)
}

spec fn clashes(conflicts: Conflicts, record: Int, others: [Int]) -> Bool {
  any other in others { conflicts.clash(record, other) }
}

// The records are all different, and go from the fewest conflicts to the most.
spec fn is_lined_up(conflicts: Conflicts, records: [Int]) -> Bool {
  (every record in records { 0 <= record < conflicts.record_count })
    and every later in 0..records.size {
      every earlier in 0..later {
        records[earlier] != records[later]
          and conflicts.count_for(records[earlier]) <= conflicts.count_for(records[later])
      }
    }
}

// No two of the kept candidates conflict, and each of the rest conflicts with one of them.
spec fn are_survivors(conflicts: Conflicts, candidates: [Int], kept: [Int]) -> Bool {
  (every record in kept {
    candidates.has(record) and not clashes(conflicts, record, kept)
  }) and every record in candidates { kept.has(record) or clashes(conflicts, record, kept) }
}
