// Adds a condition to a shard. Each list of a field's values has one for each member.

part proofs/narrowing

import ./buckets { below, bucket_starts, numbers_in, seen, sorted_places }
import ./chains { Chain, Finder, keeps_matches }
import ./conditions as conditioning { Condition, Wanted, all_met, are_ranks }
import ./groups as grouping { Group, add_group, are_apart, are_groups, are_together, end_of }
import ./lists { are_distinct, are_within, is_in, is_shuffle, is_subset, item, place }
import ./packed { Packed, prefetch_all }
import ./ranks as ranking { Entry, is_below, is_in_order, places_of, sorted_entries }
import ./shards { Shard }

// A cache line holds eight Ints. A field may be of any type, so prefetching takes its values to be
// that wide. It's only a hint, so a wrong guess just asks for some lines twice, or skips some.
const values_per_line = 8

// Which way an inequality goes, from the first record's value to the second's.
pub type Direction = rising | falling

pub spec fn Direction.leads<K: Ordered + Exact>(
  self,
  first: K,
  allows_tie: Bool,
  second: K,
) -> Bool {
  if self is :rising {
    is_below(first, allows_tie, second)
  } else {
    is_below(second, allows_tie, first)
  }
}

// Splits each group into those of its records that have the same value.
internal fn by_same_label(edit shard: Shard, values: [u32]) {
  proved require shard.is_valid() and values.size == shard.size()
  claim shard.narrows(old shard, (a, b) => values[a] == values[b])

  labels = shard.members_by_slot().map(member => values[member])
  spec keys = numbers_in(labels)
  var order = List.filled(labels.size, 0), groups = List<Group>()
  for done, group in shard.groups {
    invariant every a in 0..end_of(shard.groups, done) {
      every b in 0..end_of(shard.groups, done) {
        a == b
          or are_together(groups, a, b)
            == (are_together(shard.groups, a, b)
              and item(keys, item(order, a)) == item(keys, item(order, b)))
      }
    }

    proof grouping.next_group(shard.groups, shard.size(), done)
    order_by_label(group, labels, edit order)
    add_runs(group, labels, order, edit groups)
  }

  proof same_groups(shard.groups, order)
  spec (records, slots) = (shard.records.items(), shard.slots.items())
  prove every a in 0..values.size { item(keys, item(order, place(order, slots[a]))) == values[a] }
  prove every a in 0..values.size {
    every b in 0..values.size {
      are_linked(shard.conditions, groups, order, slots[a], slots[b])
        == (shard.pairs(records[a], records[b]) and values[a] == values[b])
    }
  }

  settle(edit shard, groups, order)
}

inline fn order_by_label(group: Group, labels: [u32], edit order: [Int]) {
  proved require group.start <= group.end <= order.size and labels.size == order.size
  claim group.is_shuffled(order) and differ_only_in(group, order, old order)
  claim is_sorted_in(group, order, numbers_in(labels))

  var slots = List.filled_by(group.end - group.start, at => group.start + at)
  slots.sort_by_int(slot => labels[slot])
  order[group.start..group.end].copy_from(slots)
}

// Adds a group for each run of two or more equal labels, in a group's part of `order`.
inline fn add_runs(group: Group, labels: [u32], order: [Int], edit groups: List<Group>) {
  spec keys = numbers_in(labels)
  proved require group.start <= group.end <= labels.size and group.is_shuffled(order)
  proved require is_sorted_in(group, order, keys)
  proved require are_apart(groups, group.start) and every part in groups { part.chain is none }
  claim are_apart(groups, group.end) and every part in groups { part.chain is none }
  claim every a: Int, b: Int {
    a == b
      or are_together(groups, a, b)
        == (are_together(old groups, a, b)
          or (group.has(a) and group.has(b) and item(keys, order[a]) == item(keys, order[b])))
  }

  var start = group.start
  while start < group.end {
    invariant are_apart(groups, start) and every part in groups { part.chain is none }
    invariant every a in group.start..start {
      start == group.end or item(keys, order[a]) < item(keys, order[start])
    }

    invariant every a: Int, b: Int {
      a == b
        or are_together(groups, a, b)
          == (are_together(old groups, a, b)
            or (group.start <= a < start
              and group.start <= b < start
              and item(keys, order[a]) == item(keys, order[b])))
    }

    var end = start + 1
    while end < group.end and labels[order[end]] == labels[order[start]] {
      invariant every at in start..end { item(keys, order[at]) == item(keys, order[start]) }

      end += 1
    }

    if end - start >= 2 { add_group(edit groups, Group { start, end }) }
    start = end
  }
}

// Adds a condition on labels, which serve as their own ranks.
internal fn by_labels(edit shard: Shard, wanted: Wanted, firsts: [u32], own_seconds: [u32]?) {
  spec seconds = own_seconds else firsts
  proved require shard.is_valid() and firsts.size == shard.size() and seconds.size == shard.size()
  claim shard.narrows(old shard, (a, b) => wanted.is_met(firsts[a], seconds[b]))

  members = shard.members_by_slot()
  condition = Condition {
    wanted,
    first_ranks: ranks_by_slot(firsts, members),
    own_second_ranks: if own_seconds is some(values) {
      ranks_by_slot(values, members)
    } else {
      none
    },
  }

  prove every a in 0..members.size {
    every b in 0..members.size {
      condition.is_met(shard.slots.at(a), shard.slots.at(b)) == wanted.is_met(firsts[a], seconds[b])
    }
  }

  add_in_order(edit shard, condition, List.filled_by(members.size, slot => slot))
}

inline fn ranks_by_slot(values: [u32], members: [Int]) -> Packed {
  proved require are_within(members, 0, values.size)
  claim result.size() == members.size
  claim every slot in 0..members.size { result.items()[slot] == values[members[slot]] }

  prefetch_all(values, step: values_per_line)
  Packed.of(members.map(member => Int(values[member])))
}

// Adds a strict inequality on one field.
internal fn by_values<K: Ordered + Copy>(edit shard: Shard, direction: Direction, values: [K]) {
  proved require shard.is_valid() and values.size == shard.size()
  claim shard.narrows(old shard, (a, b) => direction.leads(values[a], false, values[b]))

  prefetch_all(values, step: values_per_line)
  members = shard.members_by_slot()
  spec goal = Goal { direction, allows_tie: false, firsts: values, seconds: values, members }
  var order = List.filled(members.size, 0), ranks = List.filled(members.size, 0)
  for done, group in shard.groups {
    invariant are_ranks(ranks, members.size)
    invariant every at in 0..done { goal.is_ranked(shard.groups[at], ranks, ranks) }

    entries = in_value_order(group, values, members, direction)
    write_order(group, entries, direction, edit order)
    spec before = ranks
    ranking.rank(entries, edit ranks)
    prove differ_only_in(group, ranks, before) and are_low_in(group, ranks)
    prove every a in group.start..group.end {
      every b in group.start..group.end {
        (ranks[a] < ranks[b]) == (values[members[a]] < values[members[b]])
      }
    }

    if direction is :falling { flip(group, edit ranks) }
  }

  condition = Condition { wanted: :less, first_ranks: Packed.of(ranks), own_second_ranks: none }
  proof goal_is_met(goal, shard, condition)
  add_in_order(edit shard, condition, order)
}

// Returns the rank of each of a field's different values.
internal fn ranks_of<K: Ordered + Key>(values: Map<K, ()>, direction: Direction) -> List<u16> {
  proved require values.size <= 1 << 16
  claim result.size == values.size and every rank in result { rank < result.size }
  claim every a in 0..values.size {
    every b in 0..values.size {
      (result[a] < result[b]) == direction.leads(values.key_at(a), false, values.key_at(b))
    }
  }

  var labels = List.filled_by(values.size, label => label), ranks = List.filled(values.size, u16(0))
  labels.sort_with((a, b) => values.key_at(a) < values.key_at(b))
  prove every b in 0..labels.size {
    every a in 0..b { values.key_at(labels[a]) < values.key_at(labels[b]) }
  }

  for at, label in labels {
    invariant ranks.size == labels.size and every done in 0..at {
      ranks[labels[done]] == if direction is :rising { done } else { labels.size - 1 - done }
    }

    ranks[label] = u16(if direction is :rising { at } else { labels.size - 1 - at })
  }

  ranks
}

// Whether each label has a rank, and the ranks are low enough to sort by counting.
internal fn are_ranked_by(labels: [u16], label_ranks: [u16]) -> Bool {
  label_ranks.size <= 1 << 16
    and (label_ranks.all(rank => rank < label_ranks.size))
    and labels.all(label => label < label_ranks.size)
}

// Does what `by_values` does, given a label for each member and a rank for each label.
internal fn by_ranked_labels(edit shard: Shard, labels: [u16], label_ranks: [u16]) {
  proved require shard.is_valid() and labels.size == shard.size()
  proved require are_ranked_by(labels, label_ranks)
  claim shard.narrows(old shard, (a, b) => label_ranks[labels[a]] < label_ranks[labels[b]])

  ranks = shard.by_slot(u16(0), member => label_ranks[labels[member]])
  order = order_by_counting(ranks, label_ranks.size, shard.groups)
  condition = Condition { wanted: :less, first_ranks: :short(ranks), own_second_ranks: none }
  prove every a in 0..labels.size {
    condition.first_rank(shard.slots.at(a)) == label_ranks[labels[a]]
  }

  add_in_order(edit shard, condition, order)
}

// Sorts the slots by rank, and then by group. Ties are reversed, as they are by `likely_slot`.
fn order_by_counting(ranks: [u16], rank_count: Size, groups: [Group]) -> List<Int> {
  proved require rank_count <= 1 << 16 and every rank in ranks { rank < rank_count }
  proved require are_groups(groups, ranks.size)
  claim result.size == ranks.size and are_shuffled(groups, groups.size, result)

  by_rank = slots_by_rank(ranks, rank_count, groups)
  spec slots = by_rank.map(each => each.0)
  var order = List.filled(ranks.size, 0), starts = groups.map(group => Int(group.start))
  for done, (slot, number) in by_rank {
    invariant every at, group in groups { is_filled_to(group, starts[at], order, slots, done) }

    proof has_room(groups[number], starts[number], order, slots, done)
    order[starts[number]] = slot
    starts[number] += 1
  }

  prove every at, group in groups { group.is_shuffled(order) } by {
    is_full(group, starts[at], order, slots)
  }

  order
}

// Returns each slot, with its group's number.
inline fn slots_by_rank(ranks: [u16], rank_count: Size, groups: [Group]) -> List<(Int, Int)> {
  proved require rank_count <= 1 << 16 and every rank in ranks { rank < rank_count }
  proved require are_groups(groups, ranks.size)
  claim is_shuffle(result.map(each => each.0), ranks.size)
  claim every each in result { 0 <= each.1 < groups.size and groups[each.1].has(each.0) }

  spec keys = numbers_in(ranks)
  spec places = reversed_places(keys)
  var ends = bucket_starts(ranks, rank_count), by_rank = List.filled(ranks.size, (0, 0))
  for number, group in groups {
    invariant ends.size == rank_count + 1
      and are_placed(by_rank, ends, keys, groups, end_of(groups, number))

    for slot in group.start..group.end {
      invariant ends.size == rank_count + 1 and are_placed(by_rank, ends, keys, groups, slot)

      edit end = ends[Int(ranks[slot]) + 1]
      end -= 1
      by_rank[end] = (slot, number)
    }
  }

  prove every at in 0..ranks.size { by_rank[at].0 == place(places, at) }
  proof lists.fills_range(by_rank.map(each => each.0), ranks.size)
  by_rank
}

// Adds an inequality between two fields.
internal fn by_value_pairs<K: Ordered + Copy>(
  edit shard: Shard,
  firsts: [K],
  direction: Direction,
  allows_tie: Bool,
  seconds: [K],
) {
  proved require shard.is_valid() and firsts.size == shard.size() and seconds.size == shard.size()
  claim shard.narrows(old shard, (a, b) => direction.leads(firsts[a], allows_tie, seconds[b]))

  prefetch_all(firsts, step: values_per_line)
  prefetch_all(seconds, step: values_per_line)
  members = shard.members_by_slot()
  spec goal = Goal { direction, allows_tie, firsts, seconds, members }
  var order = List.filled(members.size, 0)
  var first_ranks = List.filled(members.size, 0), second_ranks = List.filled(members.size, 0)
  for done, group in shard.groups {
    invariant every at in 0..done { goal.is_ranked(shard.groups[at], first_ranks, second_ranks) }

    lefts = in_value_order(group, firsts, members, direction)
    rights = resorted(group, lefts, seconds, members)
    write_order(group, lefts, direction, edit order)
    rank_group(group, lefts, direction, allows_tie, rights, edit first_ranks, edit second_ranks)
  }

  condition = Condition {
    wanted: :less,
    first_ranks: Packed.of(first_ranks),
    own_second_ranks: Packed.of(second_ranks),
  }

  proof goal_is_met(goal, shard, condition)
  add_in_order(edit shard, condition, order)
}

inline fn rank_group<K: Ordered>(
  group: Group,
  firsts: [Entry<K>],
  direction: Direction,
  allows_tie: Bool,
  seconds: [Entry<K>],
  edit first_ranks: [Int],
  edit second_ranks: [Int],
) {
  proved require are_entries(firsts, group) and are_entries(seconds, group)
  proved require group.end <= first_ranks.size and group.end <= second_ranks.size
  claim differ_only_in(group, first_ranks, old first_ranks) and are_low_in(group, first_ranks)
  claim differ_only_in(group, second_ranks, old second_ranks) and are_low_in(group, second_ranks)
  claim every a in firsts {
    every b in seconds {
      (item(first_ranks, a.place) < item(second_ranks, b.place))
        == direction.leads(a.value, allows_tie, b.value)
    }
  }

  if direction is :rising {
    ranking.rank_together(firsts, seconds, allows_tie, edit first_ranks, edit second_ranks)
  } else {
    ranking.rank_together(seconds, firsts, allows_tie, edit second_ranks, edit first_ranks)
    flip(group, edit first_ranks)
    flip(group, edit second_ranks)
  }
}

// Sorts a group's slots by their values, starting from a guess at the order.
inline fn in_value_order<K: Ordered + Copy>(
  group: Group,
  values: [K],
  members: [Int],
  direction: Direction,
) -> List<Entry<K>> {
  proved require group.start <= group.end <= members.size and are_within(members, 0, values.size)
  claim are_entries(result, group) and have_values(result, values, members)

  entries = List.filled_by(group.end - group.start, at => {
    slot = likely_slot(group, direction, at)
    Entry { value: values[members[slot]], place: slot }
  })

  spec unsorted = entries
  sorted = sorted_entries(entries)
  proof sorting_keeps_entries(sorted, unsorted, group, values, members)
  sorted
}

// Does the same, starting from the order of another field.
inline fn resorted<K: Ordered + Copy>(
  group: Group,
  others: [Entry<K>],
  values: [K],
  members: [Int],
) -> List<Entry<K>> {
  proved require are_entries(others, group)
    and group.end <= members.size
    and are_within(members, 0, values.size)
  claim are_entries(result, group) and have_values(result, values, members)

  entries = List.filled_by(group.end - group.start, at => {
    slot = others[at].place
    Entry { value: values[members[slot]], place: slot }
  })

  spec unsorted = entries
  sorted = sorted_entries(entries)
  proof sorting_keeps_entries(sorted, unsorted, group, values, members)
  sorted
}

// Guesses which slot has a group's lowest value but `at`. Slots are in order of the last
// inequality, and if few pairs meet both that and this one, the two must run opposite ways.
fn likely_slot(group: Group, direction: Direction, at: Int) -> Int {
  proved require 0 <= at < group.end - group.start

  if direction is :rising { group.end - 1 - at } else { group.start + at }
}

// Lists a group's slots from the lowest rank to the highest.
fn write_order<K: Ordered>(
  group: Group,
  entries: [Entry<K>],
  direction: Direction,
  edit order: [Int],
) {
  proved require are_entries(entries, group) and group.end <= order.size
  claim group.is_shuffled(order) and differ_only_in(group, order, old order)

  for at in group.start..group.end {
    order[at] =
      entries[if direction is :rising { at - group.start } else { group.end - 1 - at }].place
  }
}

// Turns one group's ranks upside down.
fn flip(group: Group, edit ranks: [Int]) {
  proved require are_low_in(group, ranks)
  claim differ_only_in(group, ranks, old ranks) and are_low_in(group, ranks)
  claim every at in group.start..group.end {
    ranks[at] == group.end - group.start - (old ranks)[at]
  }

  for edit rank in ranks[group.start..group.end] { rank = group.end - group.start - rank }
}

// `order` has each group's slots in order of their first ranks in the condition.
fn add_in_order(edit shard: Shard, take condition: Condition, order: [Int]) {
  proved require shard.is_valid() and condition.is_valid(shard.size())
  proved require order.size == shard.size() and are_shuffled(shard.groups, shard.groups.size, order)
  spec slots = old shard.slots
  claim shard.narrows(old shard, (a, b) => condition.is_met(slots.at(a), slots.at(b)))

  spec added = condition
  shard.conditions.push(condition)
  proof one_more_condition(shard, old shard, added)
  proof same_groups(shard.groups, order)
  settle(edit shard, shard.groups, order)
}

// Puts the slots in a new order, which `groups` refers to, and looks for a chain in each group that
// has none. Records that this shows to be in no violation are dropped.
fn settle(edit shard: Shard, groups: [Group], order: [Int]) {
  proved require shard.is_numbered() and can_settle(shard, groups, order)
  spec before = old shard
  spec records = before.records.items()
  spec slots = before.slots.items()
  claim shard.is_part(before)
  claim every a in 0..records.size {
    every b in 0..records.size {
      shard.pairs(records[a], records[b])
        == are_linked(before.conditions, groups, order, slots[a], slots[b])
    }
  }

  (kept, kept_groups) = lay_out(shard, groups, order)
  shard.rearrange(kept, kept_groups)
  proof shards.picking_keeps_matches(shard, before.conditions, kept)
  prove every a in 0..records.size {
    every b in 0..records.size {
      shard.pairs(records[a], records[b])
        == are_linked(before.conditions, shard.groups, kept, slots[a], slots[b])
    }
  }
}

// Returns the slots to keep, and their groups.
inline fn lay_out(shard: Shard, groups: [Group], order: [Int]) -> (List<Int>, List<Group>) {
  spec conditions = shard.conditions
  proved require can_settle(shard, groups, order)
  claim is_layout(conditions, result.1, result.0) and are_within(result.0, 0, shard.size())
  claim every a: Int, b: Int {
    are_linked(conditions, result.1, result.0, a, b) == are_linked(conditions, groups, order, a, b)
  }

  shard.prefetch()
  finder = Finder(shard.conditions, order)
  var kept = List<Int>(), kept_groups = List<Group>()
  kept.reserve(order.size)
  for done, group in groups {
    // What's been kept has just the violations of the groups that are done.
    invariant every a: Int, b: Int {
      are_linked(conditions, kept_groups, kept, a, b)
        == are_linked(conditions, groups[..done], order, a, b)
    }

    spec (earlier, earlier_groups) = (kept, kept_groups)
    start = kept.size
    chain = keep_group(shard, finder, group, order, edit kept)
    part = Group { start, end: kept.size, chain }
    proof one_more_group(
      conditions,
      groups,
      done,
      order,
      earlier_groups,
      earlier,
      part,
      kept[start..],
    )
    if kept.size > start { kept_groups.push(part) }
  }

  (kept, kept_groups)
}

// Adds those of a group's slots that may be in a violation to `kept`, and returns their chain.
inline fn keep_group(
  shard: Shard,
  finder: Finder,
  group: Group,
  order: [Int],
  edit kept: List<Int>,
) -> Chain? {
  proved require shard.has_ranks()
    and is_shuffle(order, shard.size())
    and group.start <= group.end <= order.size
  proved require finder.is_for(shard.conditions) and finder.slots() == order
  proved require keeps_chain(shard, group, order)
  spec start = old kept.size
  claim kept.size >= start and kept[..start] == old kept
  claim keeps_matches(shard.conditions, order[group.start..group.end], kept[start..])
  claim result?.fits(shard.conditions, kept[start..]) else true

  if group.chain is not none {
    // A further condition can't add a match, so the chain stays, and so does its order.
    for slot in group.start..group.end {
      invariant kept == old kept + range_list(group.start, slot)

      kept.push(slot)
    }

    proof unshuffling_keeps_matches(shard.conditions, group, order)
    return group.chain
  }

  if finder.find(group.start, group.end, proof_only(shard.conditions)) is some(found) {
    chain = found.lay_out(shard.conditions, edit kept)
    return chain
  }

  kept.extend(order[group.start..group.end])
  none
}
