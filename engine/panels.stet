// A search gives its answer in panels, each of which stands for many pairs.

part proofs/panels

import ./conditions { Role, Test, Wanted, all_passed, are_ranks }
import ./lists { are_ascending, are_distinct, are_within, counts_below, is_in, item, pick, place }
import ./packed { Packed }
import ./sums { upto }
import ./totals { plus }
import ./windows

// Pairs a pivot with the panel's others from `start` up to `end`.
pub data Span { pivot: Int, start: Size, end: Size }

internal spec fn Span.has(self, pivot: Int, at: Int) -> Bool {
  pivot == @pivot and @start <= at < @end
}

// Whether this is what's left of a span when only the others at some positions are kept.
internal spec fn Span.is_among(self, whole: Span, positions: [Int]) -> Bool {
  @pivot == whole.pivot
    and counts_below(@start, positions, whole.start)
    and counts_below(@end, positions, whole.end)
}

// Returns the span for just some of the others, whose positions are in ascending order.
internal fn Span.among(self, positions: [Int]) -> Span {
  proved require are_ascending(positions)
  claim result.is_among(self, positions)
  claim if @start <= @end { result.start <= result.end }

  Span {
    pivot: @pivot,
    start: positions.partition_point(at => at < @start),
    end: positions.partition_point(at => at < @end),
  }
}

// A test that the pairs still have to pass, with a rank for each of the panel's others.
data Check { wanted: Wanted, pivot_ranks: read Packed, ranks: Packed }

pub type Panel {
  pub readonly role: Role,
  pub readonly others: List<Int>,
  pub readonly spans: List<Span>,
  checks: List<Check>,
}

// Whether it only names slots below `size`, and no other twice.
internal spec fn Panel.is_valid(self, size: Int) -> Bool {
  opaque
  are_slots(@others, size) and are_spans_of(@spans, @others, size) and every check in @checks {
    are_ranks(check.pivot_ranks.items(), size) and are_ranks(check.ranks.items(), @others.size)
  }
}

internal spec fn are_slots(slots: [Int], size: Int) -> Bool {
  are_distinct(slots) and are_within(slots, 0, size)
}

internal spec fn are_spans_of(spans: [Span], others: [Int], size: Int) -> Bool {
  every span in spans {
    0 <= span.pivot < size and span.start <= span.end <= others.size
  }
}

// The number of times that the panel gives a pair of slots.
internal spec fn Panel.times(self, first: Int, second: Int) -> Int {
  opaque

  claim result >= 0

  if @role is :first { @meetings(first, second) } else { @meetings(second, first) }
}

internal spec fn Panel.meetings(self, pivot: Int, other: Int) -> Int {
  opaque

  claim result >= 0

  at = place(@others, other)
  if @passes(pivot, at) { times_covered(@spans, pivot, at) } else { 0 }
}

internal spec fn times_covered(spans: [Span], pivot: Int, at: Int) -> Int {
  opaque

  claim result >= 0 and (at >= 0 or result == 0)

  spans.count(span => span.has(pivot, at))
}

// Whether a pivot passes every check with the other at a position.
internal spec fn Panel.passes(self, pivot: Int, at: Int) -> Bool {
  opaque
  every check in @checks { check.is_passed(pivot, at) }
}

spec fn Check.is_passed(self, pivot: Int, at: Int) -> Bool {
  @wanted.is_met(@pivot_ranks.at(pivot), @ranks.at(at))
}

// The number of the panel's pairs that a slot is in. One with itself counts twice.
internal spec fn Panel.degree(self, size: Int, slot: Int) -> Int {
  upto(size).sum(other => @times(slot, other) + @times(other, slot))
}

// Returns the panel for those of the spans' pairs that pass some tests.
internal fn Panel.new(
  role: Role,
  take others: List<Int>,
  take spans: List<Span>,
  take tests: List<Test>,
) -> Panel {
  proved require every test in tests { are_within(others, 0, test.other_ranks.size()) }
  claim result.role == role and result.spans == spans
  claim every size: Int {
    if are_slots(others, size)
        and are_spans_of(spans, others, size)
        and (every test in tests { test.is_valid(size) }) {
      result.is_valid(size)
    }
  }

  claim every pivot: Int, other: Int {
    result.meetings(pivot, other)
      == if all_passed(tests, pivot, other) {
        times_covered(spans, pivot, place(others, other))
      } else {
        0
      }
  }

  var checks = List<Check>()
  for done, test in take tests {
    invariant checks.size == done
      and every at in 0..done { checks[at].stands_for((old tests)[at], others) }

    checks.push(Check {
      wanted: test.wanted,
      pivot_ranks: test.pivot_ranks,
      ranks: test.other_ranks.pick(others),
    })
  }

  Panel { role, others, spans, checks }
}

// Whether every pair of every span is a match.
internal fn Panel.is_exact(self) -> Bool {
  claim if result {
    every pivot: Int, at: Int { @passes(pivot, at) }
  }

  @checks.is_empty()
}

internal fn Panel.pairs_to_check(self) -> Int {
  if @is_exact() { 0 } else { @pair_count() }
}

fn Panel.pair_count(self) -> Int {
  claim result == @spans.sum(span => span.end - span.start)

  var total = 0
  for span in @spans { total = plus(total, span.end - span.start) }
  total
}

// Leaves a flag for each pair of a span, which is 1 for a match and otherwise 0.
internal simd fn Panel.flag_matches(self, span: Span, edit flags: List<u8>) {
  proved require span.start <= span.end <= @others.size and @has_pivot(span.pivot)
  claim @are_flags(flags, span)

  flags.clear()
  flags.grow_by(span.end - span.start, 1)
  for check in @checks { check.apply(span, edit flags) }
}

internal spec fn Panel.has_pivot(self, pivot: Int) -> Bool {
  every check in @checks {
    check.pivot_ranks.at(pivot) >= 0 and check.ranks.size() == @others.size
  }
}

internal spec fn Panel.are_flags(self, flags: [u8], span: Span) -> Bool {
  flags.size == span.end - span.start
    and every at in 0..flags.size { flags[at] == Int(@passes(span.pivot, span.start + at)) }
}

inline fn Check.apply(self, span: Span, edit flags: [u8]) {
  proved require span.end <= @ranks.size() and flags.size == span.end - span.start
  proved require @pivot_ranks.at(span.pivot) >= 0 and every flag in flags { flag <= 1 }
  claim every at in 0..flags.size {
    flags[at] == Int((old flags)[at] == 1 and @is_passed(span.pivot, span.start + at))
  }

  rank = @pivot_ranks.get(span.pivot)
  match @ranks {
    :short(ranks) => clear_misses(@wanted, u16.of(rank), ranks[span.start..span.end], edit flags)
    :medium(ranks) => clear_misses(@wanted, u32.of(rank), ranks[span.start..span.end], edit flags)
    else => clear_misses(@wanted, some(rank), @ranks.unpack(span.start, span.end), edit flags)
  }
}

// `pivot_rank` is none if it's too large for the type of the other ranks.
inline fn clear_misses<N: Number>(wanted: Wanted, pivot_rank: N?, ranks: [N], edit flags: [u8]) {
  require flags.size == ranks.size

  rank = pivot_rank else {
    if not wanted.allows_greater { flags.fill(0) }
    return
  }

  (less, tie, greater) = (u8(wanted.allows_less), u8(wanted.allows_tie), u8(wanted.allows_greater))
  for at, other in ranks {
    flags[at] &= if rank < other { less } else if rank == other { tie } else { greater }
  }
}

internal simd fn Panel.count(self) -> Int {
  proved require every span in @spans {
    span.start <= span.end <= @others.size and @has_pivot(span.pivot)
  }

  claim result == @match_count()

  if @is_exact() { return @pair_count() }

  var total = 0, flags = List<u8>()
  for span in @spans {
    @flag_matches(span, edit flags)
    total = plus(total, flags.count(flag => flag == 1))
  }

  total
}

// Adds to each slot's count the number of matches that it's in.
internal fn Panel.tally(self, edit counts: [Int]) {
  proved require @is_valid(counts.size)
  claim every slot in 0..counts.size {
    counts[slot] == (old counts)[slot] + @degree(counts.size, slot)
  }

  by_other = if @is_exact() { @tally_spans(edit counts) } else { @tally_flags(edit counts) }
  spec before = counts
  for at, other in @others {
    invariant every slot in 0..counts.size {
      counts[slot]
        == before[slot]
          + if 0 <= place(@others, slot) < at { by_other[place(@others, slot)] } else { 0 }
    }

    counts[other] = plus(counts[other], by_other[at])
  }

  prove every slot in 0..counts.size {
    counts[slot] == (old counts)[slot] + @degree(counts.size, slot)
  } by {
    degree_by_role(self, counts.size, slot)
  }
}

// These two add the pivots' matches to their counts, and return those of the others.
fn Panel.tally_spans(self, edit counts: [Int]) -> List<Int> {
  proved require @checks.is_empty() and are_spans_of(@spans, @others, counts.size)
  claim @are_tallied(counts, old counts, result, @spans.size)

  // At first, each of these is how many more spans have this other than the one before.
  var by_other = List.filled(@others.size + 1, 0)
  for done, span in @spans {
    invariant every at in 0..by_other.size { by_other[at] == @step_at(at, done) }

    counts[span.pivot] = plus(counts[span.pivot], span.end - span.start)
    by_other[span.start] += 1
    by_other[span.end] -= 1
  }

  by_other.pop()
  var open_spans = 0
  for at in 0..by_other.size {
    invariant by_other.size == @others.size and open_spans == @as_other(at - 1, @spans.size)
    invariant every each in 0..by_other.size {
      by_other[each]
        == if each < at { @as_other(each, @spans.size) } else { @step_at(each, @spans.size) }
    }

    open_spans += by_other[at]
    by_other[at] = open_spans
  }

  by_other
}

simd fn Panel.tally_flags(self, edit counts: [Int]) -> List<Int> {
  proved require are_spans_of(@spans, @others, counts.size)
    and every span in @spans { @has_pivot(span.pivot) }
  claim @are_tallied(counts, old counts, result, @spans.size)

  var by_other = List.filled(@others.size, 0), flags = List<u8>()
  for span in @spans {
    @flag_matches(span, edit flags)
    proof flags_count(self, span, flags)
    counts[span.pivot] = plus(counts[span.pivot], flags.count(flag => flag == 1))
    add_flags(flags, edit by_other[span.start..span.end])
  }

  by_other
}

inline fn add_flags(flags: [u8], edit counts: [Int]) {
  require counts.size == flags.size
  claim every at in 0..counts.size { counts[at] == (old counts)[at] + flags[at] }

  for at, flag in flags { counts[at] += flag }
}

internal spec fn Panel.joins(self, a: Int, b: Int) -> Bool {
  opaque
  @times(a, b) > 0 or @times(b, a) > 0
}

// Lowers each slot's `least` to the key of any slot that it matches.
internal fn Panel.take_least(self, keys: [Int], edit least: [Int]) {
  proved require @is_valid(keys.size) and least.size == keys.size
  claim every slot in 0..keys.size { @is_lowered(keys, slot, (old least)[slot], least[slot]) }
  claim every a in 0..keys.size {
    every b in 0..keys.size { not @joins(a, b) or least[a] <= keys[b] }
  }

  by_other = if @suits_windows() {
    @trade_by_windows(keys, edit least)
  } else {
    @trade_by_flags(keys, edit least)
  }

  spec before = least
  for at, other in @others {
    invariant every slot in 0..keys.size {
      least[slot]
        == if 0 <= place(@others, slot) < at {
          min(before[slot], by_other[place(@others, slot)])
        } else {
          before[slot]
        }
    }

    least[other] = min(least[other], by_other[at])
  }

  prove every a in 0..keys.size {
    every b in 0..keys.size {
      @meetings(a, b) == 0 or (least[a] <= keys[b] and least[b] <= keys[a])
    }
  }
}

// Whether every pair is a match, and there are enough for windows to beat looking at each.
fn Panel.suits_windows(self) -> Bool {
  claim if result { @checks.is_empty() }

  @is_exact() and @pair_count() > (@spans.size + @others.size) * @others.size.bit_width()
}

// These two lower the pivots' `least`, and return the least key that each other meets.
fn Panel.trade_by_windows(self, keys: [Int], edit least: [Int]) -> List<Int> {
  proved require @is_valid(keys.size) and least.size == keys.size and @checks.is_empty()
  claim @are_traded(keys, least, old least, result)

  by_span = windows.least_within(@spans, pick(keys, @others))
  prove every number in 0..@spans.size {
    span = @spans[number]
    every at in span.start..span.end {
      @joins(span.pivot, @others[at]) and @joins(@others[at], span.pivot)
    }
  } by {
    span_joins(self, keys.size, number)
  }

  for done, span in @spans {
    invariant every slot in 0..keys.size { @is_lowered(keys, slot, (old least)[slot], least[slot]) }
    invariant every number in 0..done { least[@spans[number].pivot] <= by_span[number] }

    least[span.pivot] = min(least[span.pivot], by_span[done])
  }

  windows.least_covering(@spans, keys, @others.size)
}

simd fn Panel.trade_by_flags(self, keys: [Int], edit least: [Int]) -> List<Int> {
  proved require @is_valid(keys.size) and least.size == keys.size
  claim @are_traded(keys, least, old least, result)

  other_keys = pick(keys, @others)
  var by_other = List.filled(@others.size, Int.max_value()), flags = List<u8>()
  for done, span in @spans {
    invariant every at in 0..@others.size {
      @is_lowered(keys, @others[at], Int.max_value(), by_other[at])
    }

    @flag_matches(span, edit flags)
    proof span_joins(self, keys.size, done)
    least[span.pivot] =
      trade_keys(span, flags, keys[span.pivot], least[span.pivot], other_keys, edit by_other)
  }

  by_other
}

// Lowers each flagged other's `least` to the pivot's key. Returns the least of their keys and
// `most`.
inline fn trade_keys(
  span: Span,
  flags: [u8],
  key: Int,
  most: Int,
  keys: [Int],
  edit least: [Int],
) -> Int {
  proved require flags.size == span.end - span.start
    and span.end <= keys.size
    and least.size == keys.size
  claim every at in 0..least.size {
    least[at]
      == if is_flagged(span, flags, at) { min((old least)[at], key) } else { (old least)[at] }
  }

  claim result <= most
    and every at in 0..keys.size { not is_flagged(span, flags, at) or result <= keys[at] }
  claim result == most
    or any at in 0..keys.size { is_flagged(span, flags, at) and result == keys[at] }

  span_keys = keys[span.start..span.start + flags.size]
  edit span_least = least[span.start..span.start + flags.size]
  var lowest = most
  for at, flag in flags {
    span_least[at] = min(span_least[at], if flag == 1 { key } else { Int.max_value() })
    lowest = min(lowest, if flag == 1 { span_keys[at] } else { Int.max_value() })
  }

  lowest
}
