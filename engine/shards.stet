// A shard holds some of a rule's groups, usually few enough to fit in one core's cache.
//
// A shard numbers its records in two ways. *Members* are in the order of the caller's list, and
// *slots* go group by group.

part proofs/shards

import ./buckets { below, bucket_starts, numbers_in, seen, sorted_places }
import ./chains
import ./conditions as conditioning { Condition, all_met, are_taken_from }
import ./groups as grouping { Group, add_group, are_groups, are_together }
import ./lists {
  are_ascending, are_distinct, are_within, is_in, is_shuffle, is_subset, item, most_items, picked,
  place,
}
import ./packed { Packed }

pub data Shard {
  records: Packed,  // By member.
  slots: Packed,    // By member.
  groups: List<Group>,
  conditions: List<Condition> = [],
}

internal spec fn Shard.is_valid(self) -> Bool {
  @is_numbered() and @has_ranks() and are_groups(@groups, @size()) and @has_chains()
}

// Whether each record is one member, with a slot of its own.
internal spec fn Shard.is_numbered(self) -> Bool {
  are_records(@records.items()) and is_shuffle(@slots.items(), @size())
}

internal spec fn are_records(records: [Int]) -> Bool {
  are_ascending(records) and are_distinct(records) and are_within(records, 0, most_items)
}

internal spec fn Shard.has_ranks(self) -> Bool {
  every condition in @conditions { condition.is_valid(@size()) }
}

internal spec fn Shard.has_chains(self) -> Bool {
  every group in @groups { group.fits(@conditions, range_list(0, @size())) }
}

internal spec fn Shard.has(self, record: Int) -> Bool { is_in(@records.items(), record) }

// These three give -1 for what the shard doesn't have.
internal spec fn Shard.slot_for(self, record: Int) -> Int {
  @slots.at(place(@records.items(), record))
}

internal spec fn Shard.member_in(self, slot: Int) -> Int { place(@slots.items(), slot) }

internal spec fn Shard.record_in(self, slot: Int) -> Int { @records.at(@member_in(slot)) }

// Whether two slots are in the same group and meet every condition. They may be the same slot.
internal spec fn Shard.links(self, first: Int, second: Int) -> Bool {
  opaque
  are_together(@groups, first, second) and all_met(@conditions, first, second)
}

// Whether two records are a violation.
internal spec fn Shard.pairs(self, first: Int, second: Int) -> Bool {
  opaque
  first != second and @links(@slot_for(first), @slot_for(second))
}

// Whether its violations are just those of an earlier shard whose members there pass a test.
internal spec fn Shard.narrows(self, earlier: Shard, passes: fn(Int, Int) -> Bool) -> Bool {
  records = earlier.records.items()
  @is_part(earlier) and every a in 0..records.size {
    every b in 0..records.size {
      @pairs(records[a], records[b]) == (earlier.pairs(records[a], records[b]) and passes(a, b))
    }
  }
}

internal spec fn Shard.is_part(self, whole: Shard) -> Bool {
  opaque
  @is_valid() and is_subset(@records.items(), whole.records.items())
}

// Returns a shard with every record in one group.
internal fn Shard.whole(size: Size) -> Shard {
  proved require size <= most_items
  claim result.is_valid() and result.records.items() == range_list(0, size)
  claim every a in 0..size {
    every b in 0..size { result.pairs(a, b) == (a != b) }
  }

  Shard {
    records: :counting(size),
    slots: :counting(size),
    groups: [Group { start: 0, end: size }],
  }
}

// Groups some records by their labels, which are below `label_count`. A record that's alone in its
// group is left out.
internal fn Shard.grouped(records: [Int], labels: [u32], label_count: Size) -> Shard {
  proved require label_count <= 1 << 32 and every label in labels { label < label_count }
  proved require are_records(records) and labels.size == records.size
  claim result.is_grouped(records, labels)

  starts = bucket_starts(labels, label_count)
  if every label in 0..label_count { starts[label + 1] - starts[label] != 1 } {
    return Shard.sorted(records, labels, starts)
  }

  members = with_company(labels, starts)
  (kept_records, kept_labels) = (members.map(at => records[at]), members.map(at => labels[at]))
  shard = Shard.sorted(kept_records, kept_labels, bucket_starts(kept_labels, label_count))
  proof loners_are_no_loss(shard, records, labels, members, kept_records, kept_labels)
  shard
}

// Whether the shard pairs just those of some records that have the same label.
internal spec fn Shard.is_grouped(self, records: [Int], labels: [u32]) -> Bool {
  opaque
  @is_valid()
    and labels.size == records.size
    and is_subset(@records.items(), records)
    and every a in 0..records.size {
      every b in 0..records.size {
        @pairs(records[a], records[b]) == (a != b and labels[a] == labels[b])
      }
    }
}

spec fn are_starts(starts: [Int], labels: [u32]) -> Bool {
  starts.size > 0
    and are_within(numbers_in(labels), 0, starts.size - 1)
    and every label in 0..starts.size { starts[label] == below(numbers_in(labels), label) }
}

// Returns the positions of the labels that are used more than once.
fn with_company(labels: [u32], starts: [Int]) -> List<Int> {
  proved require are_starts(starts, labels)
  claim has_all_repeats(result, labels)

  var members = List<Int>()
  for at, label in labels {
    invariant every a in 0..at {
      every b in 0..labels.size { a == b or labels[a] != labels[b] or is_in(members, a) }
    }

    if starts[Int(label) + 1] - starts[label] >= 2 { members.push(at) }
  }

  members
}

fn Shard.sorted(records: [Int], labels: [u32], take starts: List<Int>) -> Shard {
  proved require are_records(records) and labels.size == records.size and are_starts(starts, labels)
  claim result.is_grouped(records, labels)

  spec keys = numbers_in(labels)
  groups = groups_between(starts, proof_only(labels))
  var slots = List.filled(labels.size, 0)
  for at, label in labels {
    invariant every each in 0..starts.size {
      starts[each] == below(keys, each) + seen(keys, each, at)
    }

    slots[at] = starts[label]
    starts[label] += 1
  }

  prove slots == sorted_places(keys)
  prove is_shuffle(slots, slots.size) by { buckets.sort_is_stable(keys) }
  shard = Shard { records: Packed.of(records), slots: Packed.of(slots), groups }
  prove shard.is_valid()
  prove every a in 0..records.size {
    every b in 0..records.size {
      shard.pairs(records[a], records[b]) == (a != b and labels[a] == labels[b])
    }
  }

  shard
}

// Returns a group for each label that's used.
inline fn groups_between(starts: [Int], labels: ProofOnly<List<u32>>) -> List<Group> {
  proved require labels.size <= most_items
  proved require are_starts(starts, labels)
  spec keys = numbers_in(labels)
  spec slots = sorted_places(keys)
  claim are_groups(result, keys.size) and every group in result { group.chain is none }
  claim every a in 0..keys.size {
    every b in 0..keys.size {
      are_together(result, slots[a], slots[b]) == (keys[a] == keys[b])
    }
  }

  var groups = List<Group>()
  for label in 0..starts.size - 1 {
    invariant are_groups(groups, starts[label]) and every group in groups { group.chain is none }
    invariant every a in 0..keys.size {
      every b in 0..keys.size {
        are_together(groups, slots[a], slots[b]) == (keys[a] == keys[b] and keys[a] < label)
      }
    }

    proof buckets.bucket_size(keys, label)
    proof buckets.fills_bucket(keys, label)
    (start, end) = (starts[label], starts[label + 1])
    if start < end { add_group(edit groups, Group { start, end }) }
  }

  groups
}

pub fn Shard.size(self) -> Size { @records.size() }

// Says whether two of the shard's records are in the same group, and meet every condition.
internal fn Shard.holds(self, first: Int, second: Int) -> Bool {
  proved require @is_valid() and @has(first) and @has(second)
  claim first == second or result == @pairs(first, second)

  (first_slot, second_slot) = (@slot_of(first), @slot_of(second))
  group = @groups[@group_at(first_slot)]
  group.start <= second_slot < group.end and @matches(first_slot, second_slot)
}

// Says whether two slots of one group meet every condition.
internal fn Shard.matches(self, first: Int, second: Int) -> Bool {
  proved require @has_ranks() and 0 <= first < @size() and 0 <= second < @size()
  claim result == all_met(@conditions, first, second)

  @conditions.all(condition => condition.holds(first, second))
}

fn Shard.slot_of(self, record: Int) -> Int {
  proved require @is_numbered() and @has(record)
  claim result == @slot_for(record) and 0 <= result < @size()

  member = @records.count_below(record)
  @slots.get(member)
}

fn Shard.group_at(self, slot: Int) -> Int {
  proved require are_groups(@groups, @size()) and 0 <= slot < @size()
  claim 0 <= result < @groups.size and @groups[result].has(slot)

  @groups.partition_point(group => group.end <= slot)
}

internal fn Shard.members_by_slot(self) -> List<Int> {
  proved require @is_numbered()
  claim result.size == @size() and are_within(result, 0, @size())
  claim every slot in 0..@size() { result[slot] == @member_in(slot) }

  @by_slot(0, member => member)
}

internal fn Shard.records_by_slot(self) -> List<Int> {
  proved require @is_numbered()
  claim result.size == @size() and every slot in 0..@size() { result[slot] == @record_in(slot) }

  // This is only for speed. Positions in a long list take 32 bits, so that width gets a loop that
  // doesn't test the width again for each member, as `get` does.
  if @records is :medium(records) { return @by_slot(0, member => Int(records[member])) }
  @by_slot(0, member => @records.get(member))
}

// Returns a value for each member, in order of their slots.
internal inline fn Shard.by_slot<V: Plain>(self, blank: V, value_of: fn(Int) -> V) -> List<V> {
  proved require is_shuffle(@slots.items(), @size())
  claim result.size == @size()
  claim every slot in 0..@size() { identical(result[slot], value_of(@member_in(slot))) }

  var values = List.filled(@size(), blank)
  @slots.for_each((member, slot) => {
    invariant every each in 0..@size() {
      @member_in(each) >= member or identical(values[each], value_of(@member_in(each)))
    }

    values[slot] = value_of(member)
  })

  values
}

// Reads the ranks into the cache, ahead of lookups in a new order.
internal fn Shard.prefetch(self) {
  for condition in @conditions {
    condition.first_ranks.prefetch()
    condition.own_second_ranks?.prefetch()
  }
}

// Calls `visit` with each member that's among `size` records from `start`, and its offset from
// there.
internal inline fn Shard.for_records_in(self, start: Size, size: Size, visit: fn(Int, Int)) {
  (first, end) = (@records.count_below(start), @records.count_below(start + size))
  @records.for_each_in(first, end, (member, record) => visit(member, record - start))
}

// Returns a shard with just some of the records, which get new numbers. Both lists are ascending.
internal fn Shard.only(self, records: [Int], new_numbers: [Int]) -> Shard {
  proved require @is_valid() and are_distinct(records) and is_subset(records, @records.items())
  proved require are_records(new_numbers) and new_numbers.size == records.size
  claim result.is_valid() and result.records.items() == new_numbers
  claim every a in 0..records.size {
    every b in 0..records.size {
      result.pairs(new_numbers[a], new_numbers[b]) == @pairs(records[a], records[b])
    }
  }

  old_slots = @slots_of(records)
  (order, slots) = sorted_with_places(old_slots)
  shard = Shard {
    records: Packed.of(new_numbers),
    slots: Packed.of(slots),
    groups: @groups_among(order),
    conditions: pick_all(@conditions, order),
  }

  proof picking_keeps_matches(shard, @conditions, order)
  prove every a in 0..records.size {
    every b in 0..records.size {
      shard.links(slots[a], slots[b]) == @links(old_slots[a], old_slots[b])
    }
  }

  shard
}

inline fn Shard.slots_of(self, records: [Int]) -> List<Int> {
  proved require @is_numbered() and are_distinct(records) and is_subset(records, @records.items())
  claim result.size == records.size
    and every at in 0..records.size { result[at] == @slot_for(records[at]) }
  claim are_distinct(result) and are_within(result, 0, @size())

  records.map(record => @slot_of(record))
}

// Returns some slots in ascending order, and the place that each has moved to.
fn sorted_with_places(slots: [Int]) -> (List<Int>, List<Int>) {
  proved require are_distinct(slots)
  claim result.0.size == slots.size and are_ascending(result.0) and is_subset(result.0, slots)
  claim is_shuffle(result.1, slots.size)
  claim every at in 0..slots.size { item(result.0, result.1[at]) == slots[at] }

  var sources = List.filled_by(slots.size, at => at)
  sources.sort_by_int(at => slots[at])

  var places = List.filled(slots.size, 0)
  for at, source in sources {
    invariant places.size == slots.size and every done in 0..at { places[sources[done]] == done }

    places[source] = at
  }

  prove every at in 0..slots.size { places[at] == place(sources, at) }
  (sources.map(at => slots[at]), places)
}

// Returns the groups for just some slots, numbered by their places in that ascending list.
fn Shard.groups_among(self, order: [Int]) -> List<Group> {
  proved require are_groups(@groups, @size()) and @has_chains()
  proved require are_ascending(order) and are_within(order, 0, @size())
  claim are_groups(result, order.size) and every group in result { group.fits(@conditions, order) }
  claim every a in 0..order.size {
    every b in 0..order.size {
      are_together(result, a, b) == are_together(@groups, order[a], order[b])
    }
  }

  var groups = List<Group>(), start = 0
  while start < order.size {
    decreases order.size - start
    invariant 0 <= start <= order.size and are_groups(groups, start)
    invariant every a in 0..start {
      every b in 0..order.size {
        are_together(groups, a, b) == are_together(@groups, order[a], order[b])
      }
    }

    group = @groups[@group_at(order[start])]
    part = part_of(group, order, start, proof_only(@conditions), proof_only(@size()))

    start = part.end
    add_group(edit groups, part)
  }

  groups
}

// Returns what's left of the group whose first slot in `order` is at `start`.
inline fn part_of(
  group: Group,
  order: [Int],
  start: Size,
  conditions: ProofOnly<List<Condition>>,
  size: ProofOnly<Size>,
) -> Group {
  proved require are_ascending(order) and group.fits(conditions, range_list(0, size))
  proved require start < order.size
    and group.has(order[start])
    and every at in 0..start { not group.has(order[at]) }
  claim result.start == start and start < result.end and result.fits(conditions, order)
  claim every at in 0..order.size { result.has(at) == group.has(order[at]) }

  end = start + 1 + order[start + 1..].partition_point(slot => slot < group.end)
  whole = group.chain else return Group { start, end }
  positions = order[start..end].map(slot => slot - group.start)
  chain = whole.only(positions)
  Group { start, end, chain }
}

inline fn pick_all(conditions: [Condition], slots: [Int]) -> List<Condition> {
  proved require conditioning.have_ranks(conditions, slots)
  claim are_taken_from(result, conditions, slots)

  conditions.map(condition => condition.pick(slots))
}

// Moves the record in slot `order[at]` to slot `at`, and drops those that aren't listed.
internal fn Shard.rearrange(edit self, order: [Int], take groups: List<Group>) {
  proved require @is_numbered()
    and @has_ranks()
    and are_distinct(order)
    and are_within(order, 0, @size())
  claim @is_numbered() and @size() == order.size and identical(@groups, old groups)
  claim are_taken_from(@conditions, old @conditions, order)
  claim is_subset(@records.items(), (old @records).items())
  claim every record in (old @records).items() {
    @slot_for(record) == place(order, (old self).slot_for(record))
  }

  @groups = groups
  pick_in_place(edit @conditions, order)

  (members, slots) = kept_members(@slots, order)
  if members.size < @size() { @records = @records.pick(members) }
  @slots = Packed.of(slots)

  proof if members.size >= old @size() { lists.ascending_fills(members, old @size()) }
  proof renumbered(self, old self, order, members)
}

// Each old list of ranks is freed before the next one is made.
inline fn pick_in_place(edit conditions: [Condition], slots: [Int]) {
  proved require conditioning.have_ranks(conditions, slots)
  claim are_taken_from(conditions, old conditions, slots)

  for edit condition in conditions { condition = condition.pick(slots) }
}

// Returns the members whose slots are in `order`, and their places there.
inline fn kept_members(old_slots: Packed, order: [Int]) -> (List<Int>, List<Int>) {
  spec all = old_slots.items()
  proved require is_shuffle(all, all.size)
    and are_distinct(order)
    and are_within(order, 0, all.size)
  claim are_kept(result.0, result.1, all, order, all.size)

  dropped = -1
  var new_slots = List.filled(old_slots.size(), dropped)
  for at, slot in order {
    invariant new_slots.size == all.size and every each in 0..all.size {
      new_slots[each] == if place(order, each) < at { place(order, each) } else { -1 }
    }

    new_slots[slot] = at
  }

  // Every member is written, to save a branch, and the next one overwrites it if it's dropped.
  var members = List.filled(order.size + 1, 0), slots = List.filled(order.size + 1, 0), kept = 0
  old_slots.for_each((member, slot) => {
    proof one_more_member(members[..kept], slots[..kept], all, order, member)
    (members[kept], slots[kept]) = (member, new_slots[slot])
    kept += Int(new_slots[slot] != dropped)
  })

  members.truncate(kept)
  slots.truncate(kept)
  (members, slots)
}
