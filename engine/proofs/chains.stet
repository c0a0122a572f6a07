part of chains

spec fn is_covered(span: Span, positions: [Int]) -> Bool {
  every position in span.start..span.end { is_in(positions, position) }
}

spec fn are_moved(spans: [(Role, Span)], before: [(Role, Span)], distance: Int) -> Bool {
  spans.size == before.size and every at in 0..spans.size {
    spans[at].0 == before[at].0
      and spans[at].1.pivot == before[at].1.pivot + distance
      and spans[at].1.start == before[at].1.start
      and spans[at].1.end == before[at].1.end
  }
}

// Each span is what's left of the one at its source, with its pivot renumbered too.
spec fn are_cut_from(
  spans: [(Role, Span)],
  whole: [(Role, Span)],
  sources: [Int],
  positions: [Int],
) -> Bool {
  sources.size == spans.size and are_ascending(sources) and every at in 0..spans.size {
    0 <= sources[at] < whole.size
      and 0 <= spans[at].1.pivot < positions.size
      and positions[spans[at].1.pivot] == whole[sources[at]].1.pivot
      and lists.counts_below(spans[at].1.start, positions, whole[sources[at]].1.start)
      and lists.counts_below(spans[at].1.end, positions, whole[sources[at]].1.end)
  }
}

spec fn span_the_same(spans: [(Role, Span)], whole: [(Role, Span)], positions: [Int]) -> Bool {
  every role: Role {
    every pivot in 0..positions.size {
      every other in 0..positions.size {
        times_spanned(spans, role, pivot, other)
          == times_spanned(whole, role, positions[pivot], positions[other])
      }
    }
  }
}

proof fn chain_has_no_match(shape: Shape, conditions: [Condition], slots: [Int]) {
  require shape.lines_up(conditions, slots)
  claim every a in 0..slots.size {
    every b in 0..slots.size {
      a == b
        or not (shape.is_met(conditions, slots[a], slots[b])
          or all_met(conditions, slots[a], slots[b]))
    }
  }
}

proof fn spanned_alike(
  spans: [(Role, Span)],
  others: [(Role, Span)],
  role: Role,
  pivot: Int,
  at: Int,
  other_pivot: Int,
  other_at: Int,
) {
  require spans.size == others.size,
    every each in 0..spans.size {
      spans[each].0 == others[each].0
        and spans[each].1.has(pivot, at) == others[each].1.has(other_pivot, other_at)
    }

  claim times_spanned(spans, role, pivot, at) == times_spanned(others, role, other_pivot, other_at)

  if spans.size > 0 {
    spanned_alike(
      spans[..spans.size - 1],
      others[..spans.size - 1],
      role,
      pivot,
      at,
      other_pivot,
      other_at,
    )
  }
}

proof fn laid_out_fits(
  found: Found,
  conditions: [Condition],
  whole: [(Role, Span)],
  closed: [(Role, Span)],
  positions: [Int],
  chain: Chain,
) {
  require found.shape.lines_up(conditions, found.chain), found.has_spans(conditions, whole)
  require are_ascending(positions), are_within(positions, 0, found.chain.size)
  require closed.size == whole.size,
    every at in 0..closed.size {
      closed[at].0 == whole[at].0 and closed[at].1.is_among(whole[at].1, positions)
    }

  require chain.shape == found.shape,
    chain.size == positions.size,
    are_moved(chain.spans, closed, chain.size)

  spec slots = picked(found.chain, positions) + found.strays
  claim chain.fits(conditions, slots)

  prove every role: Role, pivot: Int, other: Int {
    if chain.size <= pivot < slots.size and 0 <= other < chain.size {
      times_spanned(chain.spans, role, pivot, other)
        == Int(chain.shape.is_met_as(conditions, role, slots[pivot], slots[other]))
    }
  } by {
    spanned_alike(chain.spans, whole, role, pivot, other, pivot - chain.size, positions[other])
  }

  prove every a in 0..chain.size {
    every b in 0..chain.size {
      a == b or not chain.shape.is_met(conditions, slots[a], slots[b])
    }
  }
}

proof fn laid_out_keeps_matches(
  found: Found,
  conditions: [Condition],
  whole: [(Role, Span)],
  positions: [Int],
) {
  require found.is_valid(conditions), found.has_spans(conditions, whole)
  require are_ascending(positions), are_within(positions, 0, found.chain.size)
  require every each in whole { is_covered(each.1, positions) }

  spec (chain, strays, slots) = (found.chain, found.strays, found.slots())
  spec kept = picked(chain, positions) + strays
  claim keeps_matches(conditions, slots, kept)

  spec sources = positions + range_list(chain.size, slots.size)
  prove kept == picked(slots, sources)
  prove every role: Role, pivot: Int, other: Int {
    if 0 <= pivot < strays.size
        and 0 <= other < chain.size
        and found.shape.is_met_as(conditions, role, strays[pivot], chain[other]) {
      is_in(kept, chain[other])
    }
  } by {
    prove times_spanned(whole, role, pivot, other) > 0
    prove is_in(positions, other)
  }

  chain_has_no_match(found.shape, conditions, chain)
}
