part of sides

internal spec fn count_on(sides: [Side], side: Side) -> Int {
  range_list(0, sides.size).count(record => sides.get(record) == side)
}

internal proof fn not_all_on_side(sides: [Side], side: Side, record: Int) {
  require 0 <= record < sides.size, sides[record] != side
  claim count_on(sides, side) < sides.size

  prove range_list(0, sides.size)[record] == record
}

internal proof fn fewer_on_side(records: [Int], sides: [Side], side: Side) {
  require are_distinct(records), every record in records { sides.get(record) == side }
  claim records.size <= count_on(sides, side)

  lists.members_count(records, sides.size)
}

internal spec fn are_contested(
  records: [Int],
  indexes: [read Index],
  sides: [Side],
  side: Side,
  other_side: Side,
) -> Bool {
  are_within(records, 0, sides.size) and every a in 0..sides.size {
    is_in(records, a)
      == (sides[a] == side
        and any b in 0..sides.size { sides[b] == other_side and clash(indexes, a, b) })
  }
}

// The same, for one rule or one shard.
spec fn are_paired(
  records: [Int],
  sides: [Side],
  side: Side,
  other_side: Side,
  pairs: fn(Int, Int) -> Bool,
) -> Bool {
  are_within(records, 0, sides.size) and every a in 0..sides.size {
    is_in(records, a)
      == (sides[a] == side
        and any b in 0..sides.size { sides[b] == other_side and (pairs(a, b) or pairs(b, a)) })
  }
}

proof fn shards_pair_up(
  index: Index,
  parts: [List<Int>],
  records: [Int],
  sides: [Side],
  side: Side,
  other_side: Side,
) {
  require parts.size == index.shards.size, sides.size == index.record_count()
  require every number, shard in index.shards {
    are_paired(parts[number], sides, side, other_side, (a, b) => shard.pairs(a, b))
  }

  require are_within(records, 0, sides.size)
  require every record in 0..sides.size {
    is_in(records, record) == any part in parts { is_in(part, record) }
  }

  claim are_paired(records, sides, side, other_side, (a, b) => index.pairs(a, b))
}

proof fn degree_is_positive(shard: Shard, firsts: Choice, seconds: Choice) {
  claim every a in 0..shard.size() {
    (slot_degree(shard, firsts, seconds, a) > 0) == any b in 0..shard.size() {
      is_wanted(shard, firsts, seconds, a, b) or is_wanted(shard, firsts, seconds, b, a)
    }
  }
}
