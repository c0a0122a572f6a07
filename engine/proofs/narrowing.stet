part of narrowing

spec fn are_shuffled(groups: [Group], count: Int, order: [Int]) -> Bool {
  count <= groups.size and every at in 0..count { groups[at].is_shuffled(order) }
}

spec fn differ_only_in(group: Group, numbers: [Int], before: [Int]) -> Bool {
  numbers.size == before.size
    and every at in 0..numbers.size { group.has(at) or numbers[at] == before[at] }
}

// No rank in a group is above the group's size.
spec fn are_low_in(group: Group, ranks: [Int]) -> Bool {
  group.start <= group.end <= ranks.size
    and every at in group.start..group.end { 0 <= ranks[at] <= group.end - group.start }
}

spec fn is_sorted_in(group: Group, order: [Int], keys: [Int]) -> Bool {
  group.end <= order.size and every b in group.start..group.end {
    every a in group.start..b { item(keys, order[a]) <= item(keys, order[b]) }
  }
}

proof fn same_groups(groups: [Group], order: [Int]) {
  require are_groups(groups, order.size), are_shuffled(groups, groups.size, order)
  claim is_shuffle(order, order.size)
  claim every a in 0..order.size {
    every b in 0..order.size {
      are_together(groups, place(order, a), place(order, b)) == are_together(groups, a, b)
    }
  }

  grouping.shuffling_keeps_groups(groups, order)
}

// Whether there's an entry for each of a group's slots, in order of their values.
spec fn are_entries<K: Ordered>(entries: [Entry<K>], group: Group) -> Bool {
  places = places_of(entries)
  is_in_order(entries)
    and entries.size == group.end - group.start
    and are_distinct(places)
    and (every entry in entries { group.has(entry.place) })
    and every slot in group.start..group.end { is_in(places, slot) }
}

spec fn have_values<K>(entries: [Entry<K>], values: [K], members: [Int]) -> Bool {
  every entry in entries {
    member = item(members, entry.place)
    0 <= member < values.size and identical(entry.value, values[member])
  }
}

proof fn sorting_keeps_entries<K: Ordered>(
  sorted: [Entry<K>],
  entries: [Entry<K>],
  group: Group,
  values: [K],
  members: [Int],
) {
  require is_in_order(sorted),
    is_permutation(sorted, entries),
    have_values(entries, values, members)
  require entries.size == group.end - group.start, entries.all_distinct(entry => entry.place)
  require every entry in entries { group.has(entry.place) }
  claim are_entries(sorted, group) and have_values(sorted, values, members)

  pigeonhole_in_range(places_of(sorted), slot => slot, group.start, group.end)
}

// An inequality that ranks have to stand for. The values are by member, and the members by slot.
spec data Goal<K> {
  direction: Direction,
  allows_tie: Bool,
  firsts: List<K>,
  seconds: List<K>,
  members: List<Int>,
}

spec fn Goal.holds<K: Ordered>(self, first: Int, second: Int) -> Bool {
  opaque
  (a, b) = (item(@members, first), item(@members, second))
  0 <= a < @firsts.size
    and 0 <= b < @seconds.size
    and @direction.leads(@firsts[a], @allows_tie, @seconds[b])
}

spec fn Goal.is_ranked<K: Ordered>(
  self,
  group: Group,
  first_ranks: [Int],
  second_ranks: [Int],
) -> Bool {
  every a in group.start..group.end {
    every b in group.start..group.end {
      @holds(a, b) == (item(first_ranks, a) < item(second_ranks, b))
    }
  }
}

proof fn goal_is_met<K: Ordered>(goal: Goal<K>, shard: Shard, condition: Condition) {
  require shard.is_numbered(), condition.wanted is :less
  require goal.firsts.size == shard.size(),
    goal.seconds.size == shard.size(),
    goal.members.size == shard.size()
  require every slot in 0..shard.size() { goal.members[slot] == shard.member_in(slot) }
  require every group in shard.groups {
    goal.is_ranked(group, condition.first_ranks.items(), condition.second_ranks().items())
  }

  spec records = shard.records.items()
  claim every a in 0..records.size {
    every b in 0..records.size {
      if shard.pairs(records[a], records[b]) {
        condition.is_met(shard.slots.at(a), shard.slots.at(b))
          == goal.direction.leads(goal.firsts[a], goal.allows_tie, goal.seconds[b])
      }
    }
  } by {
    prove condition.is_met(shard.slots.at(a), shard.slots.at(b))
      == goal.holds(shard.slots.at(a), shard.slots.at(b))
  }
}

// Where a counting sort puts each item, if it fills each bucket from the end.
spec fn reversed_places(keys: [Int]) -> [Int] {
  opaque

  claim is_shuffle(result, keys.size)
  claim every at in 0..keys.size {
    result[at] == below(keys, keys[at] + 1) - 1 - seen(keys, keys[at], at)
  }

  places =
    range_list(0, keys.size).map(at => below(keys, keys[at] + 1) - 1 - seen(keys, keys[at], at))
  buckets.sort_is_stable(keys)
  prove every at in 0..keys.size {
    buckets.is_in_bucket(keys, keys[at], places[at]) and places[at] < keys.size
  } by {
    buckets.bucket_size(keys, keys[at])
  }

  prove every b in 0..keys.size {
    every a in 0..b { places[a] != places[b] }
  } by {
    buckets.buckets_are_apart(keys, keys[a], keys[b])
    buckets.buckets_are_apart(keys, keys[b], keys[a])
    prove sorted_places(keys)[a] != sorted_places(keys)[b]
  }

  lists.fills_range(places, keys.size)
  places
}

spec fn are_placed(
  by_rank: [(Int, Int)],
  ends: [Int],
  keys: [Int],
  groups: [Group],
  done: Int,
) -> Bool {
  by_rank.size == keys.size
    and done <= keys.size
    and (every key in 1..ends.size { ends[key] == below(keys, key) - seen(keys, key - 1, done) })
    and every slot in 0..done {
      (own, number) = by_rank[reversed_places(keys)[slot]]
      own == slot and 0 <= number < groups.size and groups[number].has(slot)
    }
}

// Whether a group's part of `order`, up to `end`, has those of the first `done` slots that are its
// own.
spec fn is_filled_to(group: Group, end: Int, order: [Int], slots: [Int], done: Int) -> Bool {
  end == group.start + own_count(group, slots, done)
    and end <= group.end <= order.size
    and every at in group.start..end {
      group.has(order[at])
        and place(slots, order[at]) < done
        and every earlier in group.start..at { order[earlier] != order[at] }
    }
}

spec fn own_count(group: Group, slots: [Int], end: Int) -> Int {
  claim result >= 0

  if end <= 0 {
    0
  } else {
    own_count(group, slots, end - 1) + Int(group.has(item(slots, end - 1)))
  }
}

proof fn all_own(group: Group, slots: [Int]) {
  require is_shuffle(slots, slots.size), group.start <= group.end <= slots.size
  claim slots.count(slot => group.has(slot)) == group.end - group.start

  spec own = slots.filter(slot => group.has(slot))
  pigeonhole_in_range(own, slot => slot, group.start, group.end)
  prove every slot in group.start..group.end { own.has(slot) }

  pigeonhole(range_list(group.start, group.end), slot => slot, own)
}

proof fn has_room(group: Group, end: Int, order: [Int], slots: [Int], done: Int) {
  require is_shuffle(slots, order.size), is_filled_to(group, end, order, slots, done)
  require 0 <= done < slots.size, group.has(slots[done])
  claim end < group.end

  all_own(group, slots)
}

proof fn is_full(group: Group, end: Int, order: [Int], slots: [Int]) {
  require is_shuffle(slots, order.size), is_filled_to(group, end, order, slots, slots.size)
  claim end == group.end

  all_own(group, slots)
}

proof fn one_more_condition(shard: Shard, earlier: Shard, added: Condition) {
  require earlier.has_chains(),
    shard.size() == earlier.size(),
    identical(shard.groups, earlier.groups)
  require identical(shard.conditions, earlier.conditions + [added])
  claim shard.has_chains()
  claim every a: Int, b: Int {
    all_met(shard.conditions, a, b) == (all_met(earlier.conditions, a, b) and added.is_met(a, b))
  }
}

// A group that has a chain already has to keep its own slots.
spec fn keeps_chain(shard: Shard, group: Group, order: [Int]) -> Bool {
  group.chain is none
    or (group.is_shuffled(order) and group.fits(shard.conditions, range_list(0, shard.size())))
}

spec fn can_settle(shard: Shard, groups: [Group], order: [Int]) -> Bool {
  shard.has_ranks()
    and is_shuffle(order, shard.size())
    and are_apart(groups, order.size)
    and every group in groups { keeps_chain(shard, group, order) }
}

// Whether two slots are a violation, where `groups` refers to places in `order`.
spec fn are_linked(conditions: [Condition], groups: [Group], order: [Int], a: Int, b: Int) -> Bool {
  opaque
  a != b and are_together(groups, place(order, a), place(order, b)) and all_met(conditions, a, b)
}

spec fn is_layout(conditions: [Condition], groups: [Group], slots: [Int]) -> Bool {
  are_distinct(slots)
    and are_groups(groups, slots.size)
    and every group in groups { group.fits(conditions, slots) }
}

proof fn unshuffling_keeps_matches(conditions: [Condition], group: Group, order: [Int]) {
  require group.is_shuffled(order), group.start <= group.end
  claim keeps_matches(conditions, order[group.start..group.end], range_list(group.start, group.end))

  pigeonhole_in_range(order[group.start..group.end], slot => slot, group.start, group.end)
  lists.range_places(group.start, group.end)
}

proof fn one_more_group(
  conditions: [Condition],
  groups: [Group],
  done: Int,
  order: [Int],
  kept_groups: [Group],
  kept: [Int],
  part: Group,
  added: [Int],
) {
  require are_distinct(order), are_apart(groups, order.size), 0 <= done < groups.size

  spec group = groups[done]

  require is_layout(conditions, kept_groups, kept)
  require every slot in kept { 0 <= place(order, slot) < end_of(groups, done) }
  require every a: Int, b: Int {
    are_linked(conditions, kept_groups, kept, a, b)
      == are_linked(conditions, groups[..done], order, a, b)
  }

  require keeps_matches(conditions, order[group.start..group.end], added)
  require part.start == kept.size,
    part.end == kept.size + added.size,
    part.chain?.fits(conditions, added) else true

  spec (all, all_groups) =
    (kept + added, if added.size > 0 { kept_groups + [part] } else { kept_groups })
  claim is_layout(conditions, all_groups, all)
  claim every slot in all { 0 <= place(order, slot) < group.end }
  claim every a: Int, b: Int {
    are_linked(conditions, all_groups, all, a, b)
      == are_linked(conditions, groups[..done + 1], order, a, b)
  }

  prove every a: Int, b: Int {
    are_linked(conditions, all_groups, all, a, b)
      == are_linked(conditions, groups[..done + 1], order, a, b)
  } by {
    prove are_together(all_groups, place(all, a), place(all, b))
      == (are_together(kept_groups, place(kept, a), place(kept, b))
        or (is_in(added, a) and is_in(added, b)))
  }
}
