// To settle many records at once, picking puts each on a side, and then looks for the *contested*
// ones: those on one side that conflict with any on another.

part proofs/sides

import parallel
import ./clashes { are_linked, are_over, clash }
import ./counting { is_wanted, slot_degree }
import ./index as indexing { Index }
import ./lists { are_ascending, are_distinct, are_within, is_in, is_subset, place }
import ./search { Choice }
import ./shards { Shard }
import ./tuning { Tuning }

// An early record never conflicts with a late one whose turn comes before its own.
internal type Side = early | late | dropped

internal inline fn drop(records: [Int], edit sides: [Side]) {
  proved require are_within(records, 0, sides.size)
  claim count_on(sides, :late) <= count_on(old sides, :late)
  claim every record in 0..sides.size {
    sides[record] == if is_in(records, record) { :dropped } else { (old sides)[record] }
  }

  for done, record in records {
    invariant every each in 0..sides.size {
      sides[each] == if 0 <= place(records, each) < done { :dropped } else { (old sides)[each] }
    }

    sides[record] = :dropped
  }
}

// Returns the records on one side that conflict with any on another, in ascending order.
internal fn contested_records(
  indexes: [read Index],
  sides: [Side],
  side: Side,
  other_side: Side,
) -> List<Int> {
  proved require are_over(indexes, sides.size)
  claim are_ascending(result) and are_contested(result, indexes, sides, side, other_side)

  var records = List<Int>()
  for done, index in indexes {
    invariant are_contested(records, indexes[..done], sides, side, other_side)

    more = contested_under(index, sides, side, other_side)
    prove every a: Int, b: Int {
      clash(indexes[..done + 1], a, b)
        == (clash(indexes[..done], a, b) or index.pairs(a, b) or index.pairs(b, a))
    }

    records.append(more)
  }

  sort_and_dedup(edit records)
  records
}

inline fn sort_and_dedup(edit records: List<Int>) {
  claim are_ascending(records)
    and is_subset(records, old records)
    and is_subset(old records, records)

  records.sort_by_int(record => record)
  records.dedup()
}

inline fn contested_under(index: Index, sides: [Side], side: Side, other_side: Side) -> List<Int> {
  proved require index.record_count() == sides.size
  claim are_paired(result, sides, side, other_side, (a, b) => index.pairs(a, b))

  parts = parallel.filled_by(
    index.shards.size,
    number => contested_in(index.shards[number], index.tuning, sides, side, other_side),
  )

  records = parts.flatten()
  prove every record: Int {
    is_in(records, record) == any part in parts { is_in(part, record) }
  }

  proof shards_pair_up(index, parts, records, sides, side, other_side)
  records
}

fn contested_in(
  shard: Shard,
  tuning: Tuning,
  sides: [Side],
  side: Side,
  other_side: Side,
) -> List<Int> {
  proved require shard.is_valid() and are_within(shard.records.items(), 0, sides.size)
  claim are_paired(result, sides, side, other_side, (a, b) => shard.pairs(a, b))

  records = shard.records_by_slot()
  own = records.map(record => sides[record] == side)
  others = if side == other_side {
    copy own
  } else {
    records.map(record => sides[record] == other_side)
  }

  counts = counts_between(shard, tuning, own, others)
  proof shard.numbering()

  var found = List<Int>()
  for slot, count in counts {
    invariant found.size <= slot and every record: Int {
      is_in(found, record)
        == (0 <= shard.slot_for(record) < slot
          and counts[shard.slot_for(record)] > 0
          and own[shard.slot_for(record)])
    }

    if count > 0 and own[slot] { found.push(records[slot]) }
  }

  found
}

// Counts each slot's violations, of those between one of its `own` slots and one of the `others`.
inline fn counts_between(shard: Shard, tuning: Tuning, own: [Bool], others: [Bool]) -> List<Int> {
  proved require shard.is_valid() and own.size == shard.size() and others.size == shard.size()
  proved require own == others or every slot in 0..own.size { not (own[slot] and others[slot]) }
  claim result.size == own.size and every a in 0..own.size {
    not own[a] or (result[a] > 0) == any b in 0..own.size { others[b] and are_linked(shard, a, b) }
  }

  var counts = List.filled(own.size, 0)
  counting.tally(shard, tuning, :flagged(own), :flagged(others), edit counts)
  if own != others {
    counting.tally(shard, tuning, :flagged(others), :flagged(own), edit counts)
  }

  proof degree_is_positive(shard, :flagged(own), :flagged(others))
  proof degree_is_positive(shard, :flagged(others), :flagged(own))
  counts
}
