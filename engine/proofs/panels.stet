part of panels

spec fn Check.stands_for(self, test: Test, others: [Int]) -> Bool {
  @wanted == test.wanted
    and identical(@pivot_ranks, test.pivot_ranks)
    and @ranks.size() == others.size
    and every at in 0..others.size { @ranks.items()[at] == test.other_ranks.at(others[at]) }
}

spec fn Panel.matches_in(self, span: Span) -> Int {
  opaque
  range_list(span.start, span.end).count(at => @passes(span.pivot, at))
}

internal spec fn Panel.match_count(self) -> Int { @spans.sum(span => @matches_in(span)) }

// These three are about the first `count` spans.
spec fn Panel.as_pivot(self, slot: Int, count: Int) -> Int {
  decreases max(count, 0)

  span = @spans.get(count - 1) else return 0
  @as_pivot(slot, count - 1) + if span.pivot == slot { @matches_in(span) } else { 0 }
}

spec fn Panel.as_other(self, at: Int, count: Int) -> Int {
  decreases max(count, 0)
  claim 0 <= result <= max(count, 0) and (at >= 0 or result == 0)

  span = @spans.get(count - 1) else return 0
  @as_other(at, count - 1) + Int(span.start <= at < span.end and @passes(span.pivot, at))
}

spec fn Panel.step_at(self, at: Int, count: Int) -> Int {
  @as_other(at, count) - @as_other(at - 1, count)
}

spec fn Panel.are_tallied(self, counts: [Int], before: [Int], by_other: [Int], done: Int) -> Bool {
  counts.size == before.size
    and by_other.size == @others.size
    and (every slot in 0..counts.size { counts[slot] == before[slot] + @as_pivot(slot, done) })
    and every at in 0..by_other.size { by_other[at] == @as_other(at, done) }
}

proof fn flags_count(panel: Panel, span: Span, flags: [u8]) {
  require panel.are_flags(flags, span)
  claim flags.count(flag => flag == 1) == panel.matches_in(span)
}

// How often the first `count` spans give a pair.
spec fn Panel.met_by(self, pivot: Int, other: Int, count: Int) -> Int {
  decreases max(count, 0)

  spec at = place(@others, other)
  claim if 0 <= count <= @spans.size {
    result
      == if @passes(pivot, at) { @spans[..count].count(span => span.has(pivot, at)) } else { 0 }
  }

  span = @spans.get(count - 1) else return 0
  @met_by(pivot, other, count - 1) + @gives(span, pivot, place(@others, other))
}

spec fn Panel.gives(self, span: Span, pivot: Int, at: Int) -> Int {
  Int(span.has(pivot, at) and @passes(pivot, at))
}

proof fn spans_add_up(panel: Panel, size: Int, slot: Int, count: Int) {
  require are_slots(panel.others, size),
    are_spans_of(panel.spans, panel.others, size),
    0 <= count <= panel.spans.size

  spec at = place(panel.others, slot)
  claim upto(size).sum(other => panel.met_by(slot, other, count)) == panel.as_pivot(slot, count)
  claim upto(size).sum(pivot => panel.met_by(pivot, slot, count)) == panel.as_other(at, count)

  if count > 0 {
    span = panel.spans[count - 1]
    spans_add_up(panel, size, slot, count - 1)
    span_adds_up(panel, size, span, slot)
    sums.one_term(size, span.pivot, pivot => panel.gives(span, pivot, at))
    sums.sum_splits(
      size,
      pivot => panel.met_by(pivot, slot, count - 1),
      pivot => panel.gives(span, pivot, at),
      pivot => panel.met_by(pivot, slot, count),
    )
  }
}

proof fn span_adds_up(panel: Panel, size: Int, span: Span, pivot: Int) {
  require are_slots(panel.others, size), span.start <= span.end <= panel.others.size
  claim upto(size).sum(other => panel.gives(span, pivot, place(panel.others, other)))
    == if span.pivot == pivot { panel.matches_in(span) } else { 0 }

  sums.sum_by_place(
    panel.others,
    size,
    at => panel.gives(span, pivot, at),
    other => panel.gives(span, pivot, place(panel.others, other)),
  )
  range_list_join(0, span.end, panel.others.size)
  prove range_list(span.end, panel.others.size).sum(at => panel.gives(span, pivot, at)) == 0
  prove range_list(span.start, span.end).sum(at => panel.gives(span, pivot, at))
    == if span.pivot == pivot { panel.matches_in(span) } else { 0 }
}

proof fn degree_by_role(panel: Panel, size: Int, slot: Int) {
  require panel.is_valid(size)

  spec all = panel.spans.size
  claim upto(size).sum(other => panel.meetings(slot, other)) == panel.as_pivot(slot, all)
  claim panel.degree(size, slot)
    == panel.as_pivot(slot, all) + panel.as_other(place(panel.others, slot), all)

  spans_add_up(panel, size, slot, all)
  sum_same(
    upto(size),
    other => panel.meetings(slot, other),
    other => panel.met_by(slot, other, all),
  )
  sum_same(
    upto(size),
    pivot => panel.meetings(pivot, slot),
    pivot => panel.met_by(pivot, slot, all),
  )
}

proof fn pivots_add_up(panel: Panel, size: Int, count: Int) {
  require are_spans_of(panel.spans, panel.others, size), 0 <= count <= panel.spans.size
  claim upto(size).sum(slot => panel.as_pivot(slot, count))
    == panel.spans[..count].sum(span => panel.matches_in(span))

  if count > 0 {
    pivots_add_up(panel, size, count - 1)
    sum_differs_at(
      upto(size),
      panel.spans[count - 1].pivot,
      slot => panel.as_pivot(slot, count),
      slot => panel.as_pivot(slot, count - 1),
    )
  }
}

internal proof fn Panel.degrees_add_up(self, size: Int) {
  require @is_valid(size)
  claim upto(size).sum(slot => @degree(size, slot)) == 2 * @match_count()

  pivots_add_up(self, size, @spans.size)
  prove every slot in 0..size {
    upto(size).sum(other => @meetings(slot, other)) == @as_pivot(slot, @spans.size)
  } by {
    degree_by_role(self, size, slot)
  }

  prove every a in 0..size {
    @degree(size, a) == upto(size).sum(b => @meetings(a, b) + @meetings(b, a))
  }

  sums.degrees_count_twice(
    size,
    (a, b) => @meetings(a, b),
    a => @as_pivot(a, @spans.size),
    a => @degree(size, a),
  )
}

proof fn span_joins(panel: Panel, size: Int, number: Int) {
  require panel.is_valid(size), 0 <= number < panel.spans.size

  spec span = panel.spans[number]
  claim every at in span.start..span.end {
    if panel.passes(span.pivot, at) {
      panel.joins(span.pivot, panel.others[at]) and panel.joins(panel.others[at], span.pivot)
    }
  } by {
    prove times_covered(panel.spans, span.pivot, at) > 0
  }
}

// Whether `now` is what a slot's least key was, or else a lower one of a slot that it matches.
internal spec fn Panel.is_lowered(self, keys: [Int], slot: Int, was: Int, now: Int) -> Bool {
  now == was
    or (now < was and any other in 0..keys.size { @joins(slot, other) and keys[other] == now })
}

// Whether each pivot has the least key that it meets in `least`, and each other in `by_other`.
spec fn Panel.are_traded(self, keys: [Int], least: [Int], before: [Int], by_other: [Int]) -> Bool {
  least.size == keys.size
    and before.size == keys.size
    and by_other.size == @others.size
    and (every slot in 0..keys.size { @is_lowered(keys, slot, before[slot], least[slot]) })
    and (every at in 0..@others.size {
      @is_lowered(keys, @others[at], Int.max_value(), by_other[at])
    })
    and every span in @spans {
      every at in 0..@others.size {
        not (span.start <= at < span.end and @passes(span.pivot, at))
          or (item(least, span.pivot) <= item(keys, @others[at])
            and by_other[at] <= item(keys, span.pivot))
      }
    }
}

spec fn is_flagged(span: Span, flags: [u8], at: Int) -> Bool { flags.get(at - span.start) == 1 }
