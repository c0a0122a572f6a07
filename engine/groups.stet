// A *group* is the records that agree on every field that the rule wants to be the same.
import ./chains { Chain }
import ./conditions { Condition }
import ./lists { are_distinct, are_within, is_shuffle, item, picked, place }

// The slots from `start` up to `end`.
pub data Group { start: Size, end: Size, chain: Chain? = none }

internal spec fn Group.has(self, slot: Int) -> Bool { @start <= slot < @end }

// Whether its chain, if it has one, is right for its part of a list of slots.
internal spec fn Group.fits(self, conditions: [Condition], slots: [Int]) -> Bool {
  @start <= @end <= slots.size and (@chain?.fits(conditions, slots[@start..@end]) else true)
}

// Whether its part of `order` has its own slots, each once.
internal spec fn Group.is_shuffled(self, order: [Int]) -> Bool {
  @end <= order.size and every at in @start..@end {
    @has(order[at]) and every earlier in @start..at { order[earlier] != order[at] }
  }
}

// Whether the groups are in order, don't overlap, and end by `size`.
internal spec fn are_apart(groups: [Group], size: Int) -> Bool {
  every later in 0..groups.size {
    groups[later].start <= groups[later].end <= size
      and every earlier in 0..later { groups[earlier].end <= groups[later].start }
  }
}

// Where the first `count` groups end.
internal spec fn end_of(groups: [Group], count: Int) -> Int {
  if 0 < count <= groups.size { groups[count - 1].end } else { 0 }
}

// Whether each slot below `size` is in just one of the groups.
internal spec fn are_groups(groups: [Group], size: Int) -> Bool {
  are_apart(groups, size)
    and end_of(groups, groups.size) == size
    and every later in 0..groups.size {
      (later > 0 or groups[later].start == 0) and every earlier in 0..later {
        earlier + 1 < later or groups[earlier].end == groups[later].start
      }
    }
}

internal spec fn are_together(groups: [Group], a: Int, b: Int) -> Bool {
  opaque
  any group in groups { group.has(a) and group.has(b) }
}

internal inline fn add_group(edit groups: List<Group>, take group: Group) {
  claim identical(groups, old groups + [group])
  claim if are_groups(old groups, group.start) and group.start <= group.end {
    are_groups(groups, group.end)
  }

  claim every a: Int, b: Int {
    are_together(groups, a, b)
      == (are_together(old groups, a, b) or (group.has(a) and group.has(b)))
  }

  groups.push(group)
}

// The position of the first group that ends after a slot.
internal spec fn group_of(groups: [Group], slot: Int) -> Int {
  opaque

  claim 0 <= result <= groups.size and (result == groups.size or slot < groups[result].end)
  claim every at in 0..result { groups[at].end <= slot }

  groups.find_where(group => slot < group.end) else groups.size
}

internal proof fn shuffling_keeps_groups(groups: [Group], order: [Int]) {
  require are_groups(groups, order.size), every group in groups { group.is_shuffled(order) }
  claim is_shuffle(order, order.size)
  claim every group in groups {
    every at in 0..order.size { group.has(order[at]) == group.has(at) }
  }

  prove every at in 0..order.size {
    group = groups[group_of(groups, at)]
    group.has(at) and group.has(order[at])
  }

  lists.fills_range(order, order.size)
}

internal proof fn next_group(groups: [Group], size: Int, at: Int) {
  require are_groups(groups, size), 0 <= at < groups.size
  claim end_of(groups, at) == groups[at].start
  claim every a: Int, b: Int {
    if groups[at].has(a) or groups[at].has(b) {
      are_together(groups, a, b) == (groups[at].has(a) and groups[at].has(b))
    }
  }
}
