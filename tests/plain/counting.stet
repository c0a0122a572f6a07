// Counts a relation's pairs without listing them.

part proofs/counting

import ./blocks { Block, Blocks, are_positions }
import ./relation { Relation }
import ./sweep { Swept }

// Returns, for each first, the number of seconds that it matches.
pub fn matches(relation: Relation) -> List<Int> {
  claim result.size == relation.first_count
  claim every first, count in result { count == match_count(relation, first) }

  var counts = List.filled(relation.first_count, 0), pending = Blocks.of(relation)
  prove every first in 0..counts.size {
    left_in(pending, relation, first) == match_count(relation, first)
  }

  loop {
    invariant pending.is_valid(relation) and counts.size == relation.first_count
    invariant every first, count in counts {
      count + left_in(pending, relation, first) == match_count(relation, first)
    }

    spec before = pending
    block = pending.next(relation) else {
      prove every first in 0..counts.size { left_in(before, relation, first) == 0 }
      return counts
    }

    prove every first in 0..counts.size {
      left_in(before, relation, first)
        == left_in(pending, relation, first) + found_in(block, relation, first)
    } by {
      one_block_fewer(before, pending, block, relation, first)
    }

    add_matches(edit counts, Swept.of(block, relation), relation)
  }
}

// Does the same for a relation that has the same records on both sides, and leaves out each
// record's match with itself.
pub fn matches_with_others(relation: Relation) -> List<Int> {
  require relation.first_count == relation.second_count
  claim result.size == relation.first_count
  claim every record, count in result {
    count
      == range_list(0, result.size).count(other => record != other and relation.has(record, other))
  }

  var counts = matches(relation)
  for record in 0..counts.size {
    invariant every at, count in counts {
      count == match_count(relation, at) - Int(at < record and relation.has(at, at))
    }

    if relation.holds(record, record) { counts[record] -= 1 }
  }

  prove every record, count in counts {
    count
      == range_list(0, counts.size).count(other => record != other and relation.has(record, other))
  } by {
    count_differs_at(
      range_list(0, counts.size),
      record,
      other => relation.has(record, other),
      other => record != other and relation.has(record, other),
    )
  }

  counts
}

fn add_matches(edit counts: [Int], swept: Swept, relation: Relation) {
  proved require swept.is_valid(relation) and counts.size == relation.first_count
  claim every first, count in counts {
    count == (old counts)[first] + found_in(swept.block, relation, first)
  }

  for at, first in swept.block.firsts {
    invariant every other, count in counts {
      count
        == (old counts)[other]
          + if swept.block.firsts[..at].has(other) {
            found_in(swept.block, relation, other)
          } else {
            0
          }
    }

    counts[first] += swept.count(relation, at)
  }
}

pub spec fn match_count(relation: Relation, first: Int) -> Int {
  range_list(0, relation.second_count).count(second => relation.has(first, second))
}

spec fn left_in(pending: Blocks, relation: Relation, first: Int) -> Int {
  range_list(0, relation.second_count).sum(second => pending.times_left(relation, first, second))
}

spec fn found_in(block: Block, relation: Relation, first: Int) -> Int {
  if not block.firsts.has(first) { return 0 }
  block.seconds.count(second => relation.is_met_from(block.met, first, second))
}
