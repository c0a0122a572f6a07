// A shard holds some of a rule's groups, usually few enough to fit in one core's cache.
//
// A *group* is the records that agree on every field that the rule wants to be the same. A shard
// numbers its records in two ways. *Members* are in the order of the caller's list, and *slots* go
// group by group.
import ./chains { Chain }
import ./conditions { Condition }
import ./packed { Packed }

// The slots from `start` up to `end`.
pub data Group { start: Size, end: Size, chain: Chain? = none }

pub data Shard {
  records: Packed,  // By member.
  slots: Packed,    // By member.
  groups: List<Group>,
  conditions: List<Condition> = [],
}

internal spec fn Shard.is_valid(self) -> Bool {
  size = @size()
  @slots.size() == size
    and (every member in 1..size { @records.get(member - 1) < @records.get(member) })
    and @slots.unpack(0, size).sorted() == range_list(0, size)
    and (@groups.last()?.end else 0) == size
    and (every at, group in @groups {
      group.start == (@groups.get(at - 1)?.end else 0) and group.start <= group.end
    })
    and (every condition in @conditions {
      are_ranks(condition.first_ranks, size) and are_ranks(condition.second_ranks(), size)
    })
    and every group in @groups {
      group.chain?.fits(@conditions, range_list(group.start, group.end)) else true
    }
}

spec fn are_ranks(ranks: Packed, size: Int) -> Bool {
  ranks.size() == size and every slot in 0..size { ranks.get(slot) >= 0 }
}

// Returns a shard with every record in one group.
internal fn Shard.whole(size: Size) -> Shard {
  Shard {
    records: :counting(size),
    slots: :counting(size),
    groups: [Group { start: 0, end: size }],
  }
}

// Groups some records by their labels, which are below `label_count`. A record that's alone in its
// group is left out.
internal fn Shard.grouped(
  take records: List<Int>,
  take labels: List<u32>,
  label_count: Size,
) -> Shard {
  var sizes = List.filled(label_count, 0)
  for label in labels { sizes[label] += 1 }

  var groups = List<Group>(), next_slots = List.filled(label_count, 0), total = 0
  for label, size in sizes {
    if size < 2 { continue }
    groups.push(Group { start: total, end: total + size })
    next_slots[label] = total
    total += size
  }

  if total < records.size {
    members = List.filled_by(records.size, at => at).into_filtered(at => sizes[labels[at]] >= 2)
    (records, labels) = (members.map(at => records[at]), members.map(at => labels[at]))
  }

  slots = labels.map(label => {
    edit next = next_slots[label]
    next += 1
    next - 1
  })

  Shard { records: Packed.of(records), slots: Packed.of(slots), groups }
}

pub fn Shard.size(self) -> Size { @records.size() }

// Says whether two of the shard's records are in the same group, and meet every condition.
internal fn Shard.holds(self, first: Int, second: Int) -> Bool {
  (first_slot, second_slot) = (@slot_of(first), @slot_of(second))
  group = @groups[@group_at(first_slot)]
  group.start <= second_slot < group.end and @matches(first_slot, second_slot)
}

// Says whether two slots of one group meet every condition.
internal fn Shard.matches(self, first: Int, second: Int) -> Bool {
  @conditions.all(condition => condition.holds(first, second))
}

fn Shard.slot_of(self, record: Int) -> Int { @slots.get(@records.count_below(record)) }

fn Shard.group_at(self, slot: Int) -> Int { @groups.partition_point(group => group.end <= slot) }

internal fn Shard.members_by_slot(self) -> List<Int> { @by_slot(0, member => member) }

internal fn Shard.records_by_slot(self) -> List<Int> {
  if @records is :medium(records) { return @by_slot(0, member => Int(records[member])) }
  @by_slot(0, member => @records.get(member))
}

// Returns a value for each member, in order of their slots.
internal inline fn Shard.by_slot<V: Plain>(self, blank: V, value_of: fn(Int) -> V) -> List<V> {
  var values = List.filled(@size(), blank)
  @slots.for_each((member, slot) => values[slot] = value_of(member))
  values
}

// Reads the ranks into the cache, ahead of lookups in a new order.
internal fn Shard.prefetch(self) {
  for condition in @conditions {
    condition.first_ranks.prefetch()
    condition.own_second_ranks?.prefetch()
  }
}

// Calls `visit` with each member that's among `size` records from `start`, and its offset from
// there.
internal inline fn Shard.for_records_in(self, start: Size, size: Size, visit: fn(Int, Int)) {
  (first, end) = (@records.count_below(start), @records.count_below(start + size))
  @records.for_each_in(first, end, (member, record) => visit(member, record - start))
}

// Returns a shard with just some of the records, which get new numbers. Both lists are ascending.
internal fn Shard.only(self, records: [Int], new_numbers: [Int]) -> Shard {
  old_slots = records.map(record => @slot_of(record))
  var members = List.filled_by(records.size, member => member)
  members.sort_by_int(member => old_slots[member])
  order = members.map(member => old_slots[member])

  var slots = List.filled(records.size, 0)
  for slot, member in members { slots[member] = slot }

  var groups = List<Group>(), start = 0
  while start < order.size {
    group = @groups[@group_at(order[start])]
    end = order.partition_point(slot => slot < group.end)
    chain = group.chain?.only(order[start..end].map(slot => slot - group.start))
    groups.push(Group { start, end, chain })
    start = end
  }

  conditions = @conditions.map(condition => condition.pick(order))
  Shard { records: Packed.of(new_numbers), slots: Packed.of(slots), groups, conditions }
}

// Moves the record in slot `order[at]` to slot `at`, and drops those that aren't listed.
internal fn Shard.rearrange(edit self, order: [Int], take groups: List<Group>) {
  @groups = groups
  for edit condition in @conditions { condition = condition.pick(order) }

  dropped = -1
  var new_slots = List.filled(@size(), dropped)
  for at, slot in order { new_slots[slot] = at }

  // Every member is written, to save a branch, and the next one overwrites it if it's dropped.
  var members = List.filled(order.size + 1, 0), slots = List.filled(order.size + 1, 0), kept = 0
  @slots.for_each((member, slot) => {
    (members[kept], slots[kept]) = (member, new_slots[slot])
    kept += Int(new_slots[slot] != dropped)
  })

  if kept < @size() { @records = @records.pick(members[..kept]) }
  @slots = Packed.of(slots[..kept])
}
