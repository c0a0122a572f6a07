// When few records are wrong, most of a group can be lined up in a *chain*, no two of whose slots
// match. Every violation then involves one of the rest, its *strays*, and the part of the chain
// that a stray can match is a single span.

part proofs/chains

import ./conditions as conditioning { Condition, Role, Test, Wanted, all_met, have_ranks }
import ./lists {
  are_ascending, are_distinct, are_within, is_in, is_subset, item, most_items, picked, place,
}
import ./panels { Span }
import ./runs { Gap, are_gaps, find_gaps, inside, is_uncut, outside }

// Why a chain has no matches, with the positions of the conditions that rule them out.
// - `level`: all of its ranks tie in a condition that wants them to differ.
// - `slope`: its ranks never fall in the first inequality, and never rise in the second. One fails
//   if a pair's first slot is the later in the chain, and the other if it's the earlier.
pub type Shape = level(Size) | slope(Size, Size)

// Slots here are counted from the start of the group. The chain has the first `size`, and the
// strays come after. A stray's spans have just the slots with which it meets the shape's
// conditions.
pub data Chain { shape: Shape, size: Size, spans: List<(Role, Span)> }

internal fn Shape.settles(self, condition: Int) -> Bool {
  match self {
    :level(at) => condition == at
    :slope(up, down) => condition == up or condition == down
  }
}

// Whether this is a chain for a group that has these slots, in this order.
internal spec fn Chain.fits(self, conditions: [Condition], slots: [Int]) -> Bool {
  opaque
  @size <= slots.size
    and @shape.is_within(conditions)
    and are_spans(@spans, @size, @size, slots.size)
    and every role: Role {
      every pivot in 0..slots.size {
        every other in 0..@size {
          times_spanned(@spans, role, pivot, other) == Int(
            pivot != other and @shape.is_met_as(conditions, role, slots[pivot], slots[other])
          )
        }
      }
    }
}

// Whether the spans end by `size`, have their pivots in a range, and are in order of their starts.
internal spec fn are_spans(spans: [(Role, Span)], size: Int, low: Int, high: Int) -> Bool {
  every at in 0..spans.size {
    spans[at].1.start <= spans[at].1.end <= size
      and low <= spans[at].1.pivot < high
      and every earlier in 0..at { spans[earlier].1.start <= spans[at].1.start }
  }
}

internal spec fn times_spanned(spans: [(Role, Span)], role: Role, pivot: Int, other: Int) -> Int {
  opaque
  spans.count(each => each.0 == role and each.1.has(pivot, other))
}

internal spec fn Shape.is_within(self, conditions: [Condition]) -> Bool {
  match self {
    :level(at) => at < conditions.size
    :slope(up, down) => up < conditions.size and down < conditions.size
  }
}

// Whether a pair meets the conditions that the shape settles.
internal spec fn Shape.is_met(self, conditions: [Condition], first: Int, second: Int) -> Bool {
  opaque
  @is_within(conditions) and match self {
    :level(at) => conditions[at].is_met(first, second)
    :slope(up, down) =>
      conditions[up].is_met(first, second) and conditions[down].is_met(first, second)
  }
}

internal spec fn Shape.is_met_as(
  self,
  conditions: [Condition],
  role: Role,
  pivot: Int,
  other: Int,
) -> Bool {
  if role is :first { @is_met(conditions, pivot, other) } else { @is_met(conditions, other, pivot) }
}

// Whether slot `b` may come after slot `a` in a chain.
spec fn Shape.allows(self, conditions: [Condition], a: Int, b: Int) -> Bool {
  opaque
  @is_within(conditions) and match self {
    :level(at) => conditions[at].wanted is :not_equal and ties(conditions[at], a, b)
    :slope(up, down) => conditions[up].wanted is :less
      and conditions[down].wanted is :less
      and rises(conditions[up], a, b)
      and rises(conditions[down], b, a)
  }
}

spec fn ties(condition: Condition, a: Int, b: Int) -> Bool {
  rank = condition.first_rank(a)
  condition.first_rank(b) == rank
    and condition.second_rank(a) == rank
    and condition.second_rank(b) == rank
}

spec fn rises(condition: Condition, a: Int, b: Int) -> Bool {
  condition.first_rank(a) <= condition.first_rank(b)
    and condition.second_rank(a) <= min(condition.first_rank(b), condition.second_rank(b))
}

spec fn Shape.lines_up(self, conditions: [Condition], slots: [Int]) -> Bool {
  @is_within(conditions) and every b in 0..slots.size {
    every a in 0..b { @allows(conditions, slots[a], slots[b]) }
  }
}

// Whether `kept` is some of a group's slots, including all that match another of them.
internal spec fn keeps_matches(conditions: [Condition], slots: [Int], kept: [Int]) -> Bool {
  opaque
  are_distinct(kept) and is_subset(kept, slots) and every a in slots {
    every b in slots {
      if a != b and all_met(conditions, a, b) { is_in(kept, a) and is_in(kept, b) }
    }
  }
}

// Returns the chain for just some of the group's slots, which are in ascending order.
internal fn Chain.only(self, slots: [Int]) -> Chain {
  proved require are_ascending(slots)
  claim result.is_part(self, slots)

  var spans = List<(Role, Span)>()
  spec var sources = List<Int>()
  for done, (role, span) in @spans {
    invariant are_cut_from(spans, @spans, sources, slots) and are_within(sources, 0, done)
    invariant span_the_same(spans, @spans[..done], slots)

    pivot = slots.partition_point(slot => slot < span.pivot)
    prove every at in 0..slots.size { slots[at] != span.pivot or at == pivot }
    if slots.get(pivot) == span.pivot {
      spans.push((role, Span { ..span.among(slots), pivot }))
      spec sources = sources + [done]
    }
  }

  size = slots.partition_point(slot => slot < @size)

  Chain { shape: @shape, size, spans }
}

// Whether this is what's left of a chain when only the slots at some positions are kept.
internal spec fn Chain.is_part(self, whole: Chain, positions: [Int]) -> Bool {
  opaque
  @shape == whole.shape
    and lists.counts_below(@size, positions, whole.size)
    and span_the_same(@spans, whole.spans, positions)
    and every count: Int {
      if are_spans(whole.spans, whole.size, whole.size, count) {
        are_spans(@spans, @size, @size, positions.size)
      }
    }
}

// A group's slots, divided into a chain and its strays.
pub type Found { shape: Shape, chain: List<Int>, strays: List<Int> }

internal spec fn Found.slots(self) -> [Int] { @chain + @strays }

internal spec fn Found.is_valid(self, conditions: [Condition]) -> Bool {
  @shape.lines_up(conditions, @chain)
    and are_distinct(@slots())
    and have_ranks(conditions, @chain)
    and have_ranks(conditions, @strays)
}

// Looks for the chains that a shard's newest condition has made.
pub type Finder { order: [Int], newest: Column?, earlier: List<Column> = [] }

internal spec fn Finder.slots(self) -> [Int] { @order }

internal spec fn Finder.is_for(self, conditions: [Condition]) -> Bool {
  opaque
  (every column in @earlier { column.is_for(conditions, @order) and column.wanted is :less })
    and if @newest is some(column) {
      column.is_for(conditions, @order) and column.wanted is :less | :not_equal
    } else {
      true
    }
}

// A condition's position, and its ranks for the slots in the finder's order.
data Column { at: Size, wanted: Wanted, first: List<Int>, own_second: List<Int>? }

spec fn Column.is_for(self, conditions: [Condition], order: [Int]) -> Bool {
  @at < conditions.size
    and @wanted == conditions[@at].wanted
    and are_ranks_of(@first, @own_second else @first, conditions[@at], order)
}

spec fn are_ranks_of(first: [Int], second: [Int], condition: Condition, slots: [Int]) -> Bool {
  first.size == slots.size and second.size == slots.size and every at in 0..slots.size {
    first[at] == condition.first_rank(slots[at]) and second[at] == condition.second_rank(slots[at])
  }
}

// `order` lists the slots group by group. If the newest condition is an inequality, each group's
// should be in order of their ranks in it.
internal fn Finder.new(conditions: [Condition], order: [Int]) -> Finder {
  from order
  proved require have_ranks(conditions, order)
  claim result.is_for(conditions) and result.order == order

  var finder = Finder { order, newest: none }
  wanted = conditions.last()?.wanted else return finder
  last = conditions.size - 1
  for at in reverse 0..last {
    invariant wanted is :less or finder.earlier.is_empty()

    if wanted is :less and conditions[at].wanted is :less {
      finder.earlier.push(Column.of(conditions, at, order))
    }
  }

  if wanted is :not_equal or not finder.earlier.is_empty() {
    finder.newest = Column.of(conditions, last, order)
  }

  finder
}

fn Column.of(conditions: [Condition], at: Size, order: [Int]) -> Column {
  proved require at < conditions.size and have_ranks(conditions, order)
  claim result.is_for(conditions, order) and result.at == at

  Column {
    at,
    wanted: conditions[at].wanted,
    first: conditions[at].first_ranks.gather(order),
    own_second: conditions[at].own_second_ranks.map(ranks => ranks.gather(order)),
  }
}

// Looks for a chain that has most of the slots from `start` up to `end` in the order.
internal fn Finder.find(
  self,
  start: Size,
  end: Size,
  conditions: ProofOnly<List<Condition>>,
) -> Found? {
  proved require @is_for(conditions) and have_ranks(conditions, @order)
  proved require start <= end <= @order.size and are_distinct(@order[start..end])
  claim if result is some(found) {
    found.is_valid(conditions) and keeps_matches(conditions, @order[start..end], found.slots())
  }

  newest = try @newest
  (slots, up) = (@order[start..end], newest.part(start, end))

  // Strays still have to be searched against each other, and their spans take memory, so a chain
  // only pays while they're few. A quarter is a rule of thumb, which allows for an eighth of the
  // records being wrong, since each can take a sound one out of the chain with it. Another limit
  // would give the same violations, but maybe in another order.
  most_strays = slots.size / 4
  if newest.wanted is :not_equal {
    gaps = try level_gaps(up, most_strays)
    return Found.of(:level(newest.at), slots, gaps, conditions)
  }

  for column in @earlier {
    down = column.part(start, end)
    if slope_gaps(up, down, most_strays) is some(gaps) {
      return Found.of(:slope(newest.at, column.at), slots, gaps, conditions)
    }
  }

  none
}

data Ranks { first: [Int], second: [Int] }

inline fn Column.part(self, start: Size, end: Size) -> Ranks {
  second = if @own_second is some(own) { own[start..end] } else { @first[start..end] }
  Ranks { first: @first[start..end], second }
}

inline fn Ranks.is_level(self, a: Int, b: Int) -> Bool {
  (@first[a] == @first[b]) & (@second[a] == @second[b]) & (@second[a] == @first[b])
}

// Whether neither rank falls from `a` to `b`, and the pair (b, a) fails the inequality.
inline fn Ranks.steps_up(self, a: Int, b: Int) -> Bool {
  (@first[a] <= @first[b]) & (@second[a] <= @second[b]) & (@second[a] <= @first[b])
}

fn level_gaps(ranks: Ranks, most_cut: Int) -> List<Gap>? {
  proved require ranks.second.size == ranks.first.size
  claim if result is some(gaps) {
    runs.leaves_run(gaps, ranks.first.size, (a, b) => ranks.is_level(a, b))
  }

  find_gaps(ranks.first.size, most_cut, (a, b) => ranks.is_level(a, b))
}

fn slope_gaps(up: Ranks, down: Ranks, most_cut: Int) -> List<Gap>? {
  spec size = up.first.size
  proved require up.second.size == size and down.first.size == size and down.second.size == size
  claim if result is some(gaps) {
    runs.leaves_run(gaps, size, (a, b) => up.steps_up(a, b) and down.steps_up(b, a))
  }

  find_gaps(up.first.size, most_cut, (a, b) => up.steps_up(a, b) & down.steps_up(b, a))
}

fn Found.of(
  shape: Shape,
  slots: [Int],
  gaps: [Gap],
  conditions: ProofOnly<List<Condition>>,
) -> Found {
  proved require shape.is_within(conditions)
    and are_distinct(slots)
    and have_ranks(conditions, slots)
  proved require runs.leaves_run(
    gaps,
    slots.size,
    (a, b) => shape.allows(conditions, item(slots, a), item(slots, b)),
  )
  claim result.is_valid(conditions) and keeps_matches(conditions, slots, result.slots())

  // With no strays, none of the chain will be kept.
  if gaps.is_empty() {
    proof chain_has_no_match(shape, conditions, slots)
    return Found { shape, chain: [], strays: [] }
  }

  var strays = List<Int>()
  for done, gap in gaps {
    invariant strays == inside(slots, gaps[..done])

    strays.extend(slots[gap.start..gap.end])
  }

  chain = outside(slots, gaps)
  proof lists.same_numbers(chain + strays, slots)
  prove shape.lines_up(conditions, chain)
  Found { shape, chain, strays }
}

// Adds the group's slots to `order`, apart from those of the chain that no stray can match.
internal fn Found.lay_out(self, conditions: [Condition], edit order: List<Int>) -> Chain {
  proved require @is_valid(conditions)
  claim order.size >= old order.size and order[..old order.size] == old order
  claim result.fits(conditions, order[old order.size..])
  claim keeps_matches(conditions, @slots(), order[old order.size..])

  start = order.size
  var spans = @spans(conditions)
  spec whole = spans
  positions = close_up(@chain, edit spans, edit order)
  spec closed = spans
  size = order.size - start
  move_pivots(edit spans, size)
  order.extend(@strays)

  chain = Chain { shape: @shape, size, spans }
  proof laid_out_fits(self, conditions, whole, closed, positions, chain)
  proof laid_out_keeps_matches(self, conditions, whole, positions)
  chain
}

// Whether these are the strays' spans in the whole chain, with the strays numbered from 0.
spec fn Found.has_spans(self, conditions: [Condition], spans: [(Role, Span)]) -> Bool {
  are_spans(spans, @chain.size, 0, @strays.size) and every role: Role {
    every pivot in 0..@strays.size {
      every other in 0..@chain.size {
        times_spanned(spans, role, pivot, other)
          == Int(@shape.is_met_as(conditions, role, @strays[pivot], @chain[other]))
      }
    }
  }
}

fn Found.spans(self, conditions: [Condition]) -> List<(Role, Span)> {
  proved require @is_valid(conditions)
  claim @has_spans(conditions, result)

  var spans = List<(Role, Span)>()
  for at in 0..@strays.size {
    invariant every each in spans {
      each.1.start <= each.1.end <= @chain.size and 0 <= each.1.pivot < at
    }

    invariant every role: Role {
      every pivot in 0..@strays.size {
        every other in 0..@chain.size {
          times_spanned(spans, role, pivot, other)
            == Int(pivot < at and @shape.is_met_as(conditions, role, @strays[pivot], @chain[other]))
        }
      }
    }

    add_span(edit spans, :first, @span_of(at, :first, conditions))
    add_span(edit spans, :second, @span_of(at, :second, conditions))
  }

  spec unsorted = spans
  spans.sort_by_int(((_, span)) => span.start)
  prove every role: Role, pivot: Int, other: Int {
    times_spanned(spans, role, pivot, other) == times_spanned(unsorted, role, pivot, other)
  }

  spans
}

inline fn add_span(edit spans: List<(Role, Span)>, role: Role, span: Span) {
  claim spans == old spans or spans == old spans + [(role, span)]
  claim every each: Role, pivot: Int, other: Int {
    times_spanned(spans, each, pivot, other)
      == times_spanned(old spans, each, pivot, other) + Int(each == role and span.has(pivot, other))
  }

  if span.start < span.end { spans.push((role, span)) }
}

// Adds the slots of a chain that are in any span to `order`, and closes up the spans to match.
// Returns the positions that those slots had.
fn close_up(
  chain: [Int],
  edit spans: [(Role, Span)],
  edit order: List<Int>,
) -> ProofOnly<List<Int>> {
  spec whole = old spans
  proved require every at in 0..whole.size {
    whole[at].1.start <= whole[at].1.end <= chain.size
      and (at == 0 or whole[at - 1].1.start <= whole[at].1.start)
  }

  claim are_ascending(result) and are_within(result, 0, chain.size)
  claim order == old order + picked(chain, result)
  claim every at in 0..spans.size {
    spans[at].0 == whole[at].0 and spans[at].1.is_among(whole[at].1, result)
  }

  claim every each in whole { is_covered(each.1, result) }

  var done = 0, skipped = 0
  spec var positions = List<Int>()
  for at in 0..spans.size {
    spec latest = if at == 0 { 0 } else { whole[at - 1].1.start }

    invariant 0 <= skipped <= latest <= done <= chain.size and positions.size == done - skipped
    invariant every kept in latest - skipped..positions.size { positions[kept] == kept + skipped }
    invariant every kept in 0..latest - skipped { positions[kept] < latest }
    invariant every each in 0..at {
      spans[each].0 == whole[each].0
        and whole[each].1.end <= done
        and spans[each].1.is_among(whole[each].1, positions)
    }

    invariant every each in 0..at { is_covered(whole[each].1, positions) }

    span = spans[at].1
    if span.end > done {
      skipped += max(span.start - done, 0)
      order.extend(chain[max(span.start, done)..span.end])
      spec positions = positions + range_list(max(span.start, done), span.end)
      done = span.end
    }

    spans[at].1 = Span { ..span, start: span.start - skipped, end: span.end - skipped }
    prove every position in span.start..span.end { is_in(positions, position) } by {
      prove positions[position - skipped] == position
    }
  }

  proof_only(positions)
}

inline fn move_pivots(edit spans: [(Role, Span)], distance: Int) {
  proved require 0 <= distance <= most_items
    and every each in spans { 0 <= each.1.pivot <= most_items }
  claim are_moved(spans, old spans, distance)

  for edit (_, span) in spans { span.pivot += distance }
}

// Returns the part of the chain with which the stray at a position meets the shape's conditions.
fn Found.span_of(self, at: Size, role: Role, conditions: [Condition]) -> Span {
  proved require @is_valid(conditions) and at < @strays.size
  claim result.pivot == at and result.start <= result.end <= @chain.size
  claim every other in 0..@chain.size {
    result.has(at, other) == @shape.is_met_as(conditions, role, @strays[at], @chain[other])
  }

  stray = @strays[at]
  match @shape {
    :level(level) => {
      differs = @chain.first() is some(other) and conditions[level].test(role).passes(stray, other)
      Span { pivot: at, start: 0, end: if differs { @chain.size } else { 0 } }
    }
    :slope(up, down) => {
      // Along the chain, one test begins to pass, and the other stops.
      opening = conditions[if role is :first { up } else { down }].test(role)
      closing = conditions[if role is :first { down } else { up }].test(role)

      (start, end) = passing_both(@chain, stray, opening, closing)
      Span { pivot: at, start, end }
    }
  }
}

inline fn passing_both(chain: [Int], stray: Int, opening: Test, closing: Test) -> (Int, Int) {
  spec size = opening.pivot_ranks.size()
  proved require opening.is_valid(size) and closing.is_valid(size)
  proved require are_within(chain, 0, size) and 0 <= stray < size
  proved require chain.is_partitioned(other => not opening.is_passed(stray, other))
  proved require chain.is_partitioned(other => closing.is_passed(stray, other))
  claim 0 <= result.0 <= result.1 <= chain.size
  claim every at, other in chain {
    (result.0 <= at < result.1)
      == (opening.is_passed(stray, other) and closing.is_passed(stray, other))
  }

  start = chain.partition_point(other => not opening.passes(stray, other))
  if start == chain.size or not closing.passes(stray, chain[start]) { return (start, start) }
  rest = chain[start..]
  length = rest.partition_point(other => closing.passes(stray, other))
  prove every at in start..chain.size {
    closing.is_passed(stray, chain[at]) == (at < start + length)
  } by {
    prove chain[at] == rest[at - start]
  }

  (start, start + length)
}
