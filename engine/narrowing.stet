// Adds a condition to a shard. In each call, `values` has one or two fields for each member in
// turn.
import ./chains { Finder }
import ./conditions { Condition, Wanted }
import ./packed { Packed, prefetch_all }
import ./ranks as ranking { Entry, sorted_entries }
import ./shards { Shard }
import ./groups as grouping { Group }

// Which way an inequality goes, from the first record's value to the second's.
pub type Direction = rising | falling

// Splits each group into those of its records that have the same value.
internal fn split(edit shard: Shard, values: [u32]) {
  labels = shard.members_by_slot().map(member => values[member])
  var order = List<Int>(), groups = List<Group>()
  for group in shard.groups {
    var slots = List.filled_by(group.end - group.start, at => group.start + at)
    slots.sort_by_int(slot => labels[slot])
    for part in slots.chunks_by(slot => labels[slot]) {
      if part.size < 2 { continue }
      groups.push(Group { start: order.size, end: order.size + part.size })
      order.extend(part)
    }
  }

  settle(edit shard, groups, order)
}

// Adds a condition whose values are ranks already.
internal fn add_ranked(edit shard: Shard, wanted: Wanted, values: [u32], field_count: Int) {
  prefetch_all(values, step: 8)
  members = shard.members_by_slot()
  first_ranks = Packed.of(members.map(member => Int(values[member * field_count])))
  own_second_ranks: Packed? = if field_count == 1 {
    none
  } else {
    Packed.of(members.map(member => Int(values[member * 2 + 1])))
  }

  shard.conditions.push(Condition { wanted, first_ranks, own_second_ranks })
  settle(edit shard, shard.groups, List.filled_by(members.size, slot => slot))
}

// Adds a strict inequality on one field.
internal fn add_one_field<K: Ordered + Copy>(edit shard: Shard, direction: Direction, values: [K]) {
  prefetch_all(values, step: 8)
  members = shard.members_by_slot()
  var order = List.filled(members.size, 0), ranks = List.filled(members.size, 0)
  for group in shard.groups {
    entries = sorted_entries(group.end - group.start, at => {
      slot = likely_slot(group, direction, at)
      Entry { value: values[members[slot]], place: slot }
    })

    ranking.rank(entries, edit ranks)
    write_order(entries, direction, edit order[group.start..group.end])
    if direction is :falling { flip(edit ranks[group.start..group.end]) }
  }

  add_in_order(
    edit shard,
    Condition { wanted: :less, first_ranks: Packed.of(ranks), own_second_ranks: none },
    order,
  )
}

// Returns the rank of each of a field's different values.
internal fn ranks_of<K: Ordered + Key>(values: Map<K, ()>, direction: Direction) -> List<u16> {
  var labels = List.filled_by(values.size, label => label), ranks = List.filled(values.size, u16(0))
  labels.sort_with((a, b) => values.key_at(a) < values.key_at(b))
  if direction is :falling { labels.reverse() }
  for rank, label in labels { ranks[label] = u16(rank) }
  ranks
}

// Does what `add_one_field` does, given a label for each member and a rank for each label.
internal fn add_labeled(edit shard: Shard, labels: [u16], label_ranks: [u16]) {
  var ranks = List.filled(labels.size, u16(0))
  shard.slots.for_each((member, slot) => ranks[slot] = label_ranks[labels[member]])
  order = order_by_counting(ranks, label_ranks.size, shard.groups)
  add_in_order(
    edit shard,
    Condition { wanted: :less, first_ranks: :short(ranks), own_second_ranks: none },
    order,
  )
}

// Sorts the slots by rank, and then by group. Ties are reversed, as they are by `likely_slot`.
fn order_by_counting(ranks: [u16], rank_count: Size, groups: [Group]) -> List<Int> {
  var ends = List.filled(rank_count, 0)
  for rank in ranks { ends[rank] += 1 }
  for rank in 1..rank_count { ends[rank] += ends[rank - 1] }

  var by_rank = List.filled(ranks.size, (0, 0))
  for number, group in groups {
    for slot in group.start..group.end {
      edit end = ends[ranks[slot]]
      end -= 1
      by_rank[end] = (slot, number)
    }
  }

  var order = List.filled(ranks.size, 0), starts = groups.map(group => Int(group.start))
  for (slot, number) in by_rank {
    edit start = starts[number]
    order[start] = slot
    start += 1
  }

  order
}

// Adds an inequality between two fields.
internal fn add_two_fields<K: Ordered + Copy>(
  edit shard: Shard,
  direction: Direction,
  allows_tie: Bool,
  values: [K],
) {
  prefetch_all(values, step: 8)
  members = shard.members_by_slot()
  var order = List.filled(members.size, 0)
  var first_ranks = List.filled(members.size, 0), second_ranks = List.filled(members.size, 0)
  for group in shard.groups {
    firsts = sorted_entries(group.end - group.start, at => {
      slot = likely_slot(group, direction, at)
      Entry { value: values[members[slot] * 2], place: slot }
    })

    seconds = sorted_entries(firsts.size, at => {
      slot = firsts[at].place
      Entry { value: values[members[slot] * 2 + 1], place: slot }
    })

    write_order(firsts, direction, edit order[group.start..group.end])
    if direction is :rising {
      ranking.rank_together(firsts, seconds, allows_tie, edit first_ranks, edit second_ranks)
    } else {
      ranking.rank_together(seconds, firsts, allows_tie, edit second_ranks, edit first_ranks)
      flip(edit first_ranks[group.start..group.end])
      flip(edit second_ranks[group.start..group.end])
    }
  }

  condition = Condition {
    wanted: :less,
    first_ranks: Packed.of(first_ranks),
    own_second_ranks: Packed.of(second_ranks),
  }

  add_in_order(edit shard, condition, order)
}

// Guesses which slot has a group's lowest value but `at`. Slots are in order of the last
// inequality, and if few pairs meet both that and this one, the two must run opposite ways.
fn likely_slot(group: Group, direction: Direction, at: Int) -> Int {
  if direction is :rising { group.end - 1 - at } else { group.start + at }
}

// Lists the entries' slots from the lowest rank to the highest.
fn write_order<K>(entries: [Entry<K>], direction: Direction, edit order: [Int]) {
  for at, entry in entries { order[at] = entry.place }
  if direction is :falling { order.reverse() }
}

// Turns one group's ranks upside down. None is above the group's size.
fn flip(edit ranks: [Int]) {
  highest = ranks.size
  for edit rank in ranks { rank = highest - rank }
}

// `order` has each group's slots in order of their first ranks in the condition.
fn add_in_order(edit shard: Shard, take condition: Condition, order: [Int]) {
  shard.conditions.push(condition)
  settle(edit shard, shard.groups, order)
}

// Puts the slots in a new order, which `groups` refers to, and looks for a chain in each group that
// has none. Records that this shows to be in no violation are dropped.
fn settle(edit shard: Shard, groups: [Group], order: [Int]) {
  shard.prefetch()
  finder = Finder(shard.conditions, order)
  var kept = List<Int>(), kept_groups = List<Group>()
  kept.reserve(order.size)
  for group in groups {
    start = kept.size
    var chain = group.chain
    if chain is not none {
      // A further condition can't add a match, so the chain stays, and so does its order.
      for slot in group.start..group.end { kept.push(slot) }
    } else if finder.find(group.start, group.end, proof_only(shard.conditions)) is some(found) {
      chain = found.lay_out(shard.conditions, edit kept)
    } else {
      kept.extend(order[group.start..group.end])
    }

    if kept.size > start { kept_groups.push(Group { start, end: kept.size, chain }) }
  }

  shard.rearrange(kept, kept_groups)
}
