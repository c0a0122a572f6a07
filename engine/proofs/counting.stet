part of counting

// The number of pairs with a slot that a search has yet to give.
spec fn degree_left(search: Search, slot: Int) -> Int {
  opaque

  claim result >= 0 and (result == 0 or not search.is_done())

  upto(search.slot_count).sum(other => search.times(slot, other) + search.times(other, slot))
}

spec fn degrees_left(search: Search) -> Int {
  upto(search.slot_count).sum(slot => degree_left(search, slot))
}

spec fn degrees_below(shard: Shard, end: Int) -> Int {
  upto(shard.size()).sum(slot => degree_if_below(shard, end, slot))
}

spec fn degree_if_below(shard: Shard, end: Int, slot: Int) -> Int {
  if slot < end { slot_degree(shard, :all, :all, slot) } else { 0 }
}

spec fn group_degree(
  shard: Shard,
  group: Group,
  firsts: Choice,
  seconds: Choice,
  slot: Int,
) -> Int {
  if group.has(slot) { slot_degree(shard, firsts, seconds, slot) } else { 0 }
}

// Whether a search has just a group's violations to give, and some slots' pairs with themselves.
spec fn has_group(
  search: Search,
  shard: Shard,
  group: Group,
  firsts: Choice,
  seconds: Choice,
  own_matches: [Int],
) -> Bool {
  search.slot_count == shard.size()
    and are_distinct(own_matches)
    and are_within(own_matches, 0, shard.size())
    and every slot in 0..shard.size() {
      degree_left(search, slot)
        == group_degree(shard, group, firsts, seconds, slot) + 2 * Int(is_in(own_matches, slot))
    }
}

proof fn own_match_counts_twice(
  search: Search,
  shard: Shard,
  group: Group,
  firsts: Choice,
  seconds: Choice,
  slot: Int,
) {
  spec size = shard.size()

  require search.slot_count == size,
    0 <= slot < size,
    every a in 0..size {
      every b in 0..size {
        a == b
          or search.times(a, b) == Int(is_wanted(shard, firsts, seconds, a, b) and group.has(a))
      }
    }

  require every a in 0..size { not shard.links(a, slot) or group.has(a) == group.has(slot) }

  claim degree_left(search, slot)
    == group_degree(shard, group, firsts, seconds, slot) + 2 * search.times(slot, slot)

  if group.has(slot) {
    sum_differs_at(
      upto(size),
      slot,
      other => search.times(slot, other) + search.times(other, slot),
      other => Int(is_wanted(shard, firsts, seconds, slot, other))
        + Int(is_wanted(shard, firsts, seconds, other, slot)),
    )
  } else {
    sums.one_term(size, slot, other => search.times(slot, other) + search.times(other, slot))
  }
}

proof fn one_panel_fewer(before: Search, after: Search, found: Panel?) {
  spec size = before.slot_count

  require after.slot_count == size, found?.is_valid(size) else after.is_done()
  require every a: Int, b: Int {
    before.times(a, b) == after.times(a, b) + (found?.times(a, b) else 0)
  }

  claim every slot in 0..size {
    degree_left(before, slot) == degree_left(after, slot) + (found?.degree(size, slot) else 0)
  }

  claim degrees_left(before)
    == if found is some(panel) { degrees_left(after) + 2 * panel.match_count() } else { 0 }

  prove every slot in 0..size {
    degree_left(before, slot) == degree_left(after, slot) + (found?.degree(size, slot) else 0)
  } by {
    if found is some(panel) {
      sums.sum_splits(
        size,
        other => after.times(slot, other) + after.times(other, slot),
        other => panel.times(slot, other) + panel.times(other, slot),
        other => before.times(slot, other) + before.times(other, slot),
      )
    }
  }

  if found is some(panel) { panel.degrees_add_up(size) }
}

proof fn group_adds_up(
  search: Search,
  shard: Shard,
  number: Int,
  group: Group,
  own_matches: [Int],
) {
  require grouping.are_groups(shard.groups, shard.size()), 0 <= number < shard.groups.size
  require identical(shard.groups[number], group)

  spec size = shard.size()

  require has_group(search, shard, group, :all, :all, own_matches)

  claim degrees_below(shard, end_of(shard.groups, number)) + degrees_left(search)
    == degrees_below(shard, group.end) + 2 * own_matches.size

  grouping.next_group(shard.groups, size, number)
  lists.members_count(own_matches, size)
  prove upto(size).sum(slot => 2 * Int(is_in(own_matches, slot))) == 2 * own_matches.size
  sums.sum_splits(
    size,
    slot => group_degree(shard, group, :all, :all, slot),
    slot => 2 * Int(is_in(own_matches, slot)),
    slot => degree_left(search, slot),
  )
  sums.sum_splits(
    size,
    slot => degree_if_below(shard, group.start, slot),
    slot => group_degree(shard, group, :all, :all, slot),
    slot => degree_if_below(shard, group.end, slot),
  )
}

// A record's degree, if it's in one of the first `count` shards.
spec fn degree_in(index: Index, removed: [Bool], count: Int, record: Int) -> Int {
  if home(index.shards, record) < count { degree(index, removed, record) } else { 0 }
}

proof fn every_shard_counts(index: Index, removed: [Bool]) {
  claim every record: Int {
    degree_in(index, removed, index.shards.size, record) == degree(index, removed, record)
  }
}

spec fn records_by_slot(shard: Shard) -> [Int] {
  opaque

  require shard.is_numbered()
  claim result.size == shard.size() and are_distinct(result)
  claim every record in result { shard.has(record) }
  claim every record: Int { place(result, record) == shard.slot_for(record) }

  shard.numbering()
  records = upto(shard.size()).map(slot => shard.record_in(slot))
  prove every record: Int {
    not shard.has(record) or records[shard.slot_for(record)] == record
  }

  records
}

// Whether a choice has just the slots whose records haven't been removed.
spec fn are_left(left: Choice, shard: Shard, removed: [Bool]) -> Bool {
  left.is_for(shard)
    and every slot in 0..shard.size() { left.has(slot) == is_left(removed, shard.record_in(slot)) }
}

proof fn degree_by_slot(
  index: Index,
  removed: [Bool],
  number: Int,
  shard: Shard,
  left: Choice,
  record: Int,
) {
  require are_left(left, shard, removed)
  require 0 <= number < index.shards.size, identical(index.shards[number], shard), shard.has(record)

  spec slot = shard.slot_for(record)
  claim degree(index, removed, record) == slot_degree(shard, left, left, slot)

  prove every other in 0..index.record_count() {
    index.pairs(record, other) == shard.pairs(record, other)
      and index.pairs(other, record) == shard.pairs(other, record)
  } by {
    index.pairs_at_home(record, other)
    index.pairs_at_home(other, record)
  }

  sums.sum_by_place(
    records_by_slot(shard),
    index.record_count(),
    other => Int(is_wanted(shard, left, left, slot, other))
      + Int(is_wanted(shard, left, left, other, slot)),
    other => between(index, removed, record, other),
  )
}

proof fn shard_adds_up(index: Index, number: Int, shard: Shard) {
  require 0 <= number < index.shards.size, identical(index.shards[number], shard)

  spec size = index.record_count()
  claim upto(size).sum(record => degree_in(index, [], number + 1, record))
    == upto(size).sum(record => degree_in(index, [], number, record))
      + degrees_below(shard, shard.size())

  prove every record in 0..size {
    if shard.has(record) {
      degree(index, [], record) == slot_degree(shard, :all, :all, shard.slot_for(record))
    }
  } by {
    degree_by_slot(index, [], number, shard, :all, record)
  }

  sums.sum_by_place(
    records_by_slot(shard),
    size,
    slot => degree_if_below(shard, shard.size(), slot),
    record => if shard.has(record) { degree(index, [], record) } else { 0 },
  )
  sums.sum_splits(
    size,
    record => degree_in(index, [], number, record),
    record => if shard.has(record) { degree(index, [], record) } else { 0 },
    record => degree_in(index, [], number + 1, record),
  )
}

spec fn are_shard_totals(counts: [Int], index: Index) -> Bool {
  counts.size == index.shards.size and every number, shard in index.shards {
    2 * counts[number] == degrees_below(shard, shard.size())
  }
}

proof fn first_shards_add_up(index: Index, counts: [Int], count: Int) {
  require are_shard_totals(counts, index), 0 <= count <= counts.size
  claim 2 * counts[..count].sum()
    == upto(index.record_count()).sum(record => degree_in(index, [], count, record))

  if count > 0 {
    first_shards_add_up(index, counts, count - 1)
    shard_adds_up(index, count - 1, index.shards[count - 1])
  }
}

proof fn shards_add_up(index: Index, counts: [Int]) {
  require are_shard_totals(counts, index)

  spec size = index.record_count()
  claim counts.sum() == upto(size).sum(record => times_first(index, record))

  first_shards_add_up(index, counts, counts.size)
  every_shard_counts(index, [])

  sums.degrees_count_twice(
    size,
    (a, b) => Int(index.pairs(a, b)),
    a => times_first(index, a),
    a => degree(index, [], a),
  )
}

spec fn are_slot_counts(counts: [Int], index: Index, removed: [Bool], shard: Shard) -> Bool {
  counts.size == shard.size()
    and (every count in counts { count >= 0 })
    and every member in 0..shard.size() {
      item(counts, shard.slots.at(member)) == degree(index, removed, shard.records.items()[member])
    }
}

spec fn are_member_counts(counts: Packed, index: Index, removed: [Bool], shard: Shard) -> Bool {
  counts.size() == shard.size() and every member in 0..shard.size() {
    counts.items()[member] == degree(index, removed, shard.records.items()[member])
  }
}

spec fn are_counts(counts: [Packed], index: Index, removed: [Bool]) -> Bool {
  counts.size == index.shards.size and every number, shard in index.shards {
    are_member_counts(counts[number], index, removed, shard)
  }
}
