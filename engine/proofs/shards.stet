part of shards

// Slots and records name each other.
internal proof fn Shard.numbering(self) {
  require @is_numbered()
  claim every slot in 0..@size() {
    @has(@record_in(slot)) and @slot_for(@record_in(slot)) == slot
  }

  claim every record: Int {
    if @has(record) {
      0 <= @slot_for(record) < @size() and @record_in(@slot_for(record)) == record
    } else {
      @slot_for(record) == -1
    }
  }
}

proof fn pairs_its_own(shard: Shard, first: Int, second: Int) {
  about shard.pairs(first, second)
  claim if shard.pairs(first, second) { first != second and shard.has(first) and shard.has(second) }
}

spec fn has_all_repeats(members: [Int], labels: [u32]) -> Bool {
  are_ascending(members) and are_within(members, 0, labels.size) and every a in 0..labels.size {
    every b in 0..labels.size { a == b or labels[a] != labels[b] or is_in(members, a) }
  }
}

proof fn loners_are_no_loss(
  shard: Shard,
  records: [Int],
  labels: [u32],
  members: [Int],
  kept_records: [Int],
  kept_labels: [u32],
) {
  require are_distinct(records), labels.size == records.size, has_all_repeats(members, labels)
  require kept_records.size == members.size, kept_labels.size == members.size
  require every at in 0..members.size {
    kept_records[at] == records[members[at]] and kept_labels[at] == labels[members[at]]
  }

  require shard.is_grouped(kept_records, kept_labels)
  claim shard.is_grouped(records, labels)

  prove every at in 0..records.size { is_in(members, at) or not shard.has(records[at]) }
}

// A shard whose ranks were picked from others has the matches and the chains that those had.
internal proof fn picking_keeps_matches(shard: Shard, conditions: [Condition], order: [Int]) {
  require shard.size() == order.size, are_taken_from(shard.conditions, conditions, order)
  require every group in shard.groups { group.fits(conditions, order) }
  claim shard.has_ranks() and shard.has_chains()
  claim every a in 0..order.size {
    every b in 0..order.size {
      all_met(shard.conditions, a, b) == all_met(conditions, order[a], order[b])
    }
  }
}

// Whether `members` is those below `end` whose old slots are in `order`, at the places in `slots`.
spec fn are_kept(members: [Int], slots: [Int], old_slots: [Int], order: [Int], end: Int) -> Bool {
  opaque
  slots.size == members.size
    and are_ascending(members)
    and are_within(members, 0, end)
    and (every at in 0..slots.size {
      slots[at] >= 0 and slots[at] == place(order, item(old_slots, members[at]))
    })
    and every member in 0..end {
      is_in(members, member) or not is_in(order, item(old_slots, member))
    }
}

proof fn kept_slots_differ(members: [Int], slots: [Int], old_slots: [Int], order: [Int], end: Int) {
  require are_distinct(old_slots),
    end <= old_slots.size,
    are_kept(members, slots, old_slots, order, end)
  claim are_distinct(slots) and are_within(slots, 0, order.size) and slots.size <= order.size

  pigeonhole_in_range(slots, slot => slot, 0, order.size)
}

proof fn one_more_member(
  members: [Int],
  slots: [Int],
  old_slots: [Int],
  order: [Int],
  member: Int,
) {
  require are_distinct(old_slots), 0 <= member < old_slots.size
  require are_kept(members, slots, old_slots, order, member)

  spec slot = place(order, old_slots[member])
  claim if slot < 0 {
    are_kept(members, slots, old_slots, order, member + 1)
  } else {
    slots.size < order.size
      and are_kept(members + [member], slots + [slot], old_slots, order, member + 1)
  }

  if slot >= 0 {
    kept_slots_differ(members + [member], slots + [slot], old_slots, order, member + 1)
  }
}

proof fn renumbered(shard: Shard, earlier: Shard, order: [Int], members: [Int]) {
  spec (records, slots, old_records) =
    (shard.records.items(), shard.slots.items(), earlier.records.items())

  require earlier.is_numbered(), are_distinct(order), are_within(order, 0, earlier.size())
  require are_kept(members, slots, earlier.slots.items(), order, earlier.size())
  require records == picked(old_records, members)

  claim shard.is_numbered() and shard.size() == order.size and is_subset(records, old_records)
  claim every record in old_records {
    shard.slot_for(record) == place(order, earlier.slot_for(record))
  }

  kept_slots_differ(members, slots, earlier.slots.items(), order, earlier.size())
  prove every at in 0..order.size { slots.has(at) } by {
    prove is_in(members, earlier.member_in(order[at]))
  }

  pigeonhole(range_list(0, order.size), at => at, slots)
  prove are_records(records)
  prove every member in 0..old_records.size {
    place(records, old_records[member]) == place(members, member)
  }
}
