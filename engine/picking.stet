// Picks records whose removal leaves no conflict.
//
// Records take turns, from the lightest to the heaviest (see weighing.stet), and each is kept
// unless it conflicts with one that was kept before it. The others are the suspects. halving.stet
// finds them by settling many records at once, and sparse.stet has a shortcut for few violations.

part proofs/picking

import ./clashes { clash }
import ./counting
import ./halving { are_losers }
import ./index as indexing { Index, borrow_all }
import ./lists { are_ascending, are_distinct, are_within, is_in, is_subset, pick, picked }
import ./sparse
import ./turns { in_turn, precedes }
import ./weighing

// Whether just those of some records lose that would if there were no others.
pub spec fn are_losers_among(
  indexes: [read Index],
  records: [Int],
  loses: fn(Int) -> Bool,
) -> Bool {
  weights = weighing.weights(weighing.table_among(indexes, records))
  every a in 0..records.size {
    loses(records[a]) == any b in 0..records.size {
      clash(indexes, records[a], records[b]) and precedes(weights, b, a) and not loses(records[b])
    }
  }
}

pub spec fn all_counts(indexes: [read Index], size: Int) -> [Int] {
  range_list(0, size).map(record => counting.total_degree(indexes, [], record))
}

// Returns the suspects, starting with those that have the most conflicts.
pub fn suspects(indexes: [read Index], record_count: Size) -> List<Int> {
  require indexes.size > 0, indexes.all(index => index.record_count() == record_count)
  spec all = all_counts(indexes, record_count)
  claim are_losers(indexes, weighing.weights(weighing.table_of(indexes, record_count)), result)
  claim every later in 0..result.size {
    every earlier in 0..later { precedes(all, result[later], result[earlier]) }
  }

  counts = counting.conflict_counts(indexes, record_count)
  weights = weighing.weigh(indexes, counts)
  is_sparse = sparse.has_few_violations(counts, indexes[0].tuning)
  found = if is_sparse { sparse.losers(indexes, weights) } else { halving.losers(indexes, weights) }
  worst_first(found, counts)
}

// Returns the suspects that there would be if the list only had some ascending records.
internal fn suspects_among(indexes: [read Index], records: [Int]) -> List<Int> {
  proved require indexes.size > 0 and are_ascending(records)
  proved require every index in indexes { are_within(records, 0, index.record_count()) }
  claim is_subset(result, records)
  claim are_losers_among(indexes, records, record => is_in(result, record))

  smaller = indexes.map(index => index.only(records))
  borrowed = borrow_all(smaller)
  found = suspects(borrowed, records.size)
  proof suspects_carry_over(indexes, records, borrowed, found)
  pick(records, found)
}

// Puts the records with the most conflicts first, and of two that tie, the later.
internal fn worst_first(take records: List<Int>, counts: [Int]) -> List<Int> {
  proved require are_distinct(records) and are_within(records, 0, counts.size)
  claim are_distinct(result) and is_subset(result, records) and is_subset(records, result)
  claim every later in 0..result.size {
    every earlier in 0..later { precedes(counts, result[later], result[earlier]) }
  }

  in_turn(records, counts).reversed()
}
