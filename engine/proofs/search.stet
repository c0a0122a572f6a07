part of search

// The most steps that a block can take, which shows that a search ends. It takes far fewer.
spec fn work_for(pivots: Int, others: Int, tests: Int) -> Int {
  opaque

  claim if pivots >= 0 and others >= 0 and tests >= 0 { result >= Int(pivots > 0 and others > 0) }

  pivots * others * (pivots + others + tests)
}

spec fn Block.work(self) -> Int { work_for(@pivots.size, @others.size, @tests.size) }

spec fn work_in(blocks: [Block], panels: [Panel]) -> Int {
  claim result >= panels.size

  blocks.sum(block => block.work()) + panels.size
}

spec fn Search.work(self) -> Int { work_in(@pending, @ready) }

proof fn fewer_tests_are_less_work(pivots: Int, others: Int, tests: Int) {
  require pivots > 0, others > 0
  claim work_for(pivots, others, tests - 1) < work_for(pivots, others, tests)
}

// The four blocks share out the pairs, and each has fewer slots or fewer tests than the whole.
proof fn halves_are_less_work(
  low_pivots: Int,
  high_pivots: Int,
  low_others: Int,
  high_others: Int,
  tests: Int,
) {
  spec (pivots, others) = (low_pivots + high_pivots, low_others + high_others)

  require low_pivots >= 0, high_pivots >= 0, low_others >= 0, high_others >= 0
  require pivots > 0, others > 0, low_pivots + low_others > 0, high_pivots + high_others > 0

  claim work_for(low_pivots, low_others, tests)
      + work_for(high_pivots, high_others, tests)
      + work_for(low_pivots, high_others, tests - 1)
      + work_for(high_pivots, low_others, tests - 1)
    < work_for(pivots, others, tests)
}

spec fn is_in_chain(group: Group, chain: Chain, slot: Int) -> Bool {
  group.start <= slot < group.start + chain.size
}

// What a chain's fit means in terms of the shard's slots.
proof fn chain_in_shard(shard: Shard, group: Group, chain: Chain) {
  require group.fits(shard.conditions, range_list(0, shard.size())),
    identical(group.chain, some(chain))
  claim group.start + chain.size <= group.end and chain.shape.is_within(shard.conditions)
  claim chains.are_spans(chain.spans, chain.size, chain.size, group.end - group.start)
  claim every role: Role, pivot: Int, other: Int {
    if group.has(pivot) and is_in_chain(group, chain, other) {
      spanned(group, chain, role, pivot, other)
        == Int(pivot != other and chain.shape.is_met_as(shard.conditions, role, pivot, other))
    } else {
      spanned(group, chain, role, pivot, other) == 0
    }
  }

  claim every a: Int, b: Int {
    if a != b and is_in_chain(group, chain, a) and is_in_chain(group, chain, b) {
      not all_met(shard.conditions, a, b)
    }
  } by {
    prove spanned(group, chain, :first, a, b) == 0
  }
}

spec fn spanned(group: Group, chain: Chain, role: Role, pivot: Int, other: Int) -> Int {
  opaque
  times_spanned(chain.spans, role, pivot - group.start, other - group.start)
}

spec fn all_met_as(shard: Shard, role: Role, pivot: Int, other: Int) -> Bool {
  if role is :first {
    all_met(shard.conditions, pivot, other)
  } else {
    all_met(shard.conditions, other, pivot)
  }
}

proof fn covered_alike(spans: [Span], whole: [Span], pivot: Int, at: Int, whole_at: Int) {
  require spans.size == whole.size
  require every each in 0..spans.size {
    spans[each].has(pivot, at) == whole[each].has(pivot, whole_at)
  }

  claim times_covered(spans, pivot, at) == times_covered(whole, pivot, whole_at)

  if spans.size > 0 {
    covered_alike(spans[..spans.size - 1], whole[..spans.size - 1], pivot, at, whole_at)
  }
}

spec fn half_of(slots: [Int], ranks: Packed, middle: Int, is_low: Bool) -> [Int] {
  opaque
  slots.filter(slot => (ranks.at(slot) <= middle) == is_low)
}

proof fn halves_stay_sorted(
  slots: [Int],
  ranks: Packed,
  middle: Int,
  last_ranks: Packed,
  low: [Int],
  high: [Int],
) {
  require are_slots(slots, ranks.size()), is_by_rank(slots, last_ranks)
  require low == half_of(slots, ranks, middle, true), high == half_of(slots, ranks, middle, false)
  claim low.size + high.size == slots.size
  claim are_slots(low, ranks.size()) and is_by_rank(low, last_ranks)
  claim are_slots(high, ranks.size()) and is_by_rank(high, last_ranks)
  claim every slot: Int {
    is_in(low, slot) == (is_in(slots, slot) and ranks.at(slot) <= middle)
  }

  claim every slot: Int {
    is_in(high, slot) == (is_in(slots, slot) and ranks.at(slot) > middle)
  }

  unfold half_of(slots, ranks, middle, true)
  unfold half_of(slots, ranks, middle, false)
}
