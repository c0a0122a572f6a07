// Finds the matching pairs in a group, without looking at each pair.
//
// A chain's matches are read off its strays' spans. For the other pairs, halving a block of pairs
// at a rank settles one test for all the pairs across the cut. The last test is left for a sweep.

part proofs/search

import ./chains { Chain, times_spanned }
import ./conditions { Role, Test, all_met, all_passed }
import ./groups { Group }
import ./lists { are_ascending, are_distinct, are_within, is_in, is_subset, item, place }
import ./packed { Packed }
import ./panels as paneling { Panel, Span, are_slots, are_spans_of, times_covered }
import ./shards { Shard }
import ./totals { Countdown }
import ./tuning { Tuning }

// Some of a shard's slots, with a flag for each of them.
pub type Choice = all | flagged([Bool])

internal spec fn Choice.has(self, slot: Int) -> Bool {
  if self is :flagged(flags) { flags.get(slot) == true } else { true }
}

internal spec fn Choice.is_for(self, shard: Shard) -> Bool {
  if self is :flagged(flags) { flags.size == shard.size() } else { true }
}

// Returns the chosen slots from `start` up to `end`.
fn Choice.slots(self, start: Size, end: Size) -> List<Int> {
  proved require start <= end and if self is :flagged(flags) { end <= flags.size } else { true }
  claim are_ascending(result) and are_within(result, start, end)
  claim every slot: Int { is_in(result, slot) == (start <= slot < end and @has(slot)) }

  var slots = List.filled_by(end - start, at => start + at)
  if self is :flagged(flags) { slots.retain(slot => flags[slot]) }
  slots
}

// The pairs of a pivot and an other that pass some tests. Both lists are in order of their ranks in
// the last test.
data Block { pivots: List<Int>, others: List<Int>, tests: List<Test> }

spec fn Block.is_valid(self, size: Int) -> Bool {
  are_slots(@pivots, size)
    and are_slots(@others, size)
    and every test in @tests { test.is_valid(size) }
}

spec fn Block.has_pairs(self) -> Bool { @pivots.size > 0 and @others.size > 0 }

spec fn Block.is_sorted(self) -> Bool {
  @tests.last() is some(last)
    and is_by_rank(@pivots, last.pivot_ranks)
    and is_by_rank(@others, last.other_ranks)
}

spec fn is_by_rank(slots: [Int], ranks: Packed) -> Bool {
  every b in 0..slots.size {
    every a in 0..b { ranks.at(slots[a]) <= ranks.at(slots[b]) }
  }
}

spec fn Block.finds(self, first: Int, second: Int) -> Bool {
  is_in(@pivots, first) and is_in(@others, second) and all_passed(@tests, first, second)
}

// Each pair that's still to be given is in just one block or panel.
pub type Search {
  tuning: Tuning,
  pending: List<Block> = [],
  ready: List<Panel> = [],
  // The most blocks and panels that it can still take. An importer's `must terminate` can't use
  // this package's longer claims, but it can see this fall.
  pub readonly steps_left: Countdown = 0,
  pub readonly slot_count: ProofOnly<Size> = proof_only(0),
}
  claim every block in @pending {
    block.is_valid(@slot_count) and block.is_sorted() and block.has_pairs()
  }
  claim every panel in @ready { panel.is_valid(@slot_count) }
  claim work_in(@pending, @ready) <= @steps_left

// The number of times that it has yet to give a pair of slots.
internal spec fn Search.times(self, first: Int, second: Int) -> Int {
  opaque

  claim result >= 0 and (result == 0 or not @is_done())

  @pending.count(block => block.finds(first, second)) + times_in(@ready, first, second)
}

spec fn times_in(panels: [Panel], first: Int, second: Int) -> Int {
  panels.sum(panel => panel.times(first, second))
}

internal spec fn Search.is_done(self) -> Bool { @pending.is_empty() and @ready.is_empty() }

internal fn Search.new(tuning: Tuning) -> Search {
  claim result.is_done()

  Search { tuning }
}

// Whether two slots are chosen as a first and a second, and meet every condition.
internal spec fn is_match(
  shard: Shard,
  firsts: Choice,
  seconds: Choice,
  first: Int,
  second: Int,
) -> Bool {
  firsts.has(first) and seconds.has(second) and all_met(shard.conditions, first, second)
}

internal spec fn can_search(shard: Shard, group: Group, firsts: Choice, seconds: Choice) -> Bool {
  shard.has_ranks()
    and group.fits(shard.conditions, range_list(0, shard.size()))
    and firsts.is_for(shard)
    and seconds.is_for(shard)
}

// Adds a group's matching pairs, among the slots that may be first and second. Returns the slots
// that it will pair with themselves, which the caller has to discount.
internal fn Search.add_group(
  edit self,
  shard: Shard,
  group: Group,
  firsts: Choice,
  seconds: Choice,
) -> List<Int> {
  from shard
  proved require @is_done() and can_search(shard, group, firsts, seconds)
  claim @slot_count == shard.size()
    and are_distinct(result)
    and are_within(result, group.start, group.end)
  claim every a: Int, b: Int {
    @times(a, b) == Int(
      if a == b {
        is_in(result, a)
      } else {
        group.has(a) and group.has(b) and is_match(shard, firsts, seconds, a, b)
      }
    )
  }

  @slot_count = proof_only(shard.size())
  start = @add_chain(shard, group, firsts, seconds)
  (pivots, others) = (firsts.slots(start, group.end), seconds.slots(start, group.end))
  own_matches = own_matches_among(shard, pivots, seconds)
  @add_pairs(shard, pivots, others)
  own_matches
}

inline fn own_matches_among(shard: Shard, firsts: [Int], seconds: Choice) -> List<Int> {
  proved require shard.has_ranks() and seconds.is_for(shard) and are_slots(firsts, shard.size())
  claim are_distinct(result)
  claim every slot: Int {
    is_in(result, slot) == (is_in(firsts, slot) and is_match(shard, :all, seconds, slot, slot))
  }

  var found = List<Int>()
  for done, slot in firsts {
    invariant are_distinct(found) and every each: Int {
      is_in(found, each)
        == (0 <= place(firsts, each) < done and is_match(shard, :all, seconds, each, each))
    }

    if seconds is :flagged(flags) and not flags[slot] { continue }
    if shard.matches(slot, slot) { found.push(slot) }
  }

  found
}

// Adds the matches that involve a group's chain, and returns where the rest of the group begins.
inline fn Search.add_chain(
  edit self,
  shard: Shard,
  group: Group,
  firsts: Choice,
  seconds: Choice,
) -> Size {
  from shard
  proved require @is_done()
    and @slot_count == shard.size()
    and can_search(shard, group, firsts, seconds)
  claim @slot_count == shard.size() and group.start <= result <= group.end
  claim every a: Int, b: Int {
    @times(a, b) == Int(
      a != b
        and min(a, b) < result
        and group.has(a)
        and group.has(b)
        and is_match(shard, firsts, seconds, a, b)
    )
  }

  chain = group.chain else return group.start
  proof chain_in_shard(shard, group, chain)
  var panels = List<Panel>()
  add_chain_panel(shard, group, chain, :first, firsts, seconds, edit panels)
  add_chain_panel(shard, group, chain, :second, seconds, firsts, edit panels)

  // With too many pairs left to check, it's quicker to search the group as if it had no chain.
  most_checks = i128(group.end - group.start) * @tuning.checks_per_record
  if panels.sum(panel => i128(panel.pairs_to_check())) > most_checks { return group.start }
  @steps_left = panels.size
  @ready.append(panels)
  group.start + chain.size
}

// Adds a panel for a chain's matches with the strays in one role, unless it's known to have none.
fn add_chain_panel(
  shard: Shard,
  group: Group,
  chain: Chain,
  role: Role,
  pivots: Choice,
  others: Choice,
  edit panels: List<Panel>,
) {
  from shard
  proved require can_search(shard, group, pivots, others) and identical(group.chain, some(chain))
  proved require panels.size < 2 and every panel in panels { panel.is_valid(shard.size()) }
  claim panels.size <= old panels.size + 1
    and every panel in panels { panel.is_valid(shard.size()) }
  claim every a: Int, b: Int {
    (pivot, other) = if role is :first { (a, b) } else { (b, a) }
    times_in(panels, a, b)
      == times_in(old panels, a, b) + Int(
        a != b
          and group.has(pivot)
          and is_in_chain(group, chain, other)
          and pivots.has(pivot)
          and others.has(other)
          and all_met(shard.conditions, a, b)
      )
  }

  proof chain_in_shard(shard, group, chain)
  var spans = chosen_spans(group, chain, role, pivots)
  if spans.is_empty() {
    prove every pivot: Int, other: Int {
      not pivots.has(pivot) or spanned(group, chain, role, pivot, other) == 0
    }

    return
  }

  slots = chosen_others(edit spans, others, proof_only(shard.size()))
  panel = Panel(role, slots, spans, tests_beyond(shard, chain, role))
  prove every pivot: Int, other: Int {
    panel.meetings(pivot, other) == Int(
      pivot != other
        and group.has(pivot)
        and is_in_chain(group, chain, other)
        and pivots.has(pivot)
        and others.has(other)
        and all_met_as(shard, role, pivot, other)
    )
  }

  panels.push(panel)
}

// Returns the spans of the chosen strays in one role, in terms of the shard's slots.
inline fn chosen_spans(group: Group, chain: Chain, role: Role, pivots: Choice) -> List<Span> {
  proved require chains.are_spans(chain.spans, chain.size, chain.size, group.end - group.start)
  proved require if pivots is :flagged(flags) { group.end <= flags.size }
  claim every span in result {
    group.has(span.pivot) and span.start <= span.end <= group.end
  }

  claim every pivot: Int, other: Int {
    times_covered(result, pivot, other)
      == if pivots.has(pivot) { spanned(group, chain, role, pivot, other) } else { 0 }
  }

  var spans = List<Span>()
  for done, (own_role, span) in chain.spans {
    invariant every slot: Int, other: Int {
      times_covered(spans, slot, other)
        == if pivots.has(slot) {
          times_spanned(chain.spans[..done], role, slot - group.start, other - group.start)
        } else {
          0
        }
    }

    pivot = group.start + span.pivot
    if own_role != role or (pivots is :flagged(flags) and not flags[pivot]) { continue }
    spans.push(Span { pivot, start: group.start + span.start, end: group.start + span.end })
  }

  spans
}

// Returns the chosen slots that some spans reach, and has the spans refer to places in that list.
inline fn chosen_others(edit spans: [Span], choice: Choice, size: ProofOnly<Size>) -> List<Int> {
  proved require spans.size > 0
    and every span in spans { 0 <= span.pivot < size and span.start <= span.end <= size }
  proved require if choice is :flagged(flags) { flags.size == size }
  claim are_slots(result, size) and are_spans_of(spans, result, size)
  claim every pivot: Int, other: Int {
    times_covered(spans, pivot, place(result, other))
      == if choice.has(other) { times_covered(old spans, pivot, other) } else { 0 }
  }

  var start = spans[0].start, end = spans[0].end
  for done, span in spans {
    invariant start <= end <= size
      and every at in 0..done { start <= spans[at].start and spans[at].end <= end }

    (start, end) = (min(start, span.start), max(end, span.end))
  }

  others = choice.slots(start, end)
  has_all = others.size >= end - start

  for at in 0..spans.size {
    invariant every each in at..spans.size { spans[each] == (old spans)[each] }
    invariant every each in 0..at { spans[each].is_among((old spans)[each], others) }

    span = spans[at]
    spans[at] = if has_all {
      Span { ..span, start: span.start - start, end: span.end - start }
    } else {
      span.among(others)
    }
  }

  prove every pivot: Int, other: Int {
    if is_in(others, other) {
      times_covered(spans, pivot, place(others, other)) == times_covered(old spans, pivot, other)
    }
  } by {
    covered_alike(spans, old spans, pivot, place(others, other), other)
  }

  others
}

// Returns a test for each condition that a chain's spans don't settle.
inline fn tests_beyond(shard: Shard, chain: Chain, role: Role) -> List<Test> {
  from shard
  proved require shard.has_ranks() and chain.shape.is_within(shard.conditions)
  claim every test in result { test.is_valid(shard.size()) }
  claim every pivot: Int, other: Int {
    all_met_as(shard, role, pivot, other)
      == (chain.shape.is_met_as(shard.conditions, role, pivot, other)
        and all_passed(result, pivot, other))
  }

  var tests = List<Test>()
  for at, condition in shard.conditions {
    invariant every pivot: Int, other: Int {
      all_passed(tests, pivot, other) == every done in 0..at {
        chain.shape.settles(done) or shard.conditions[done].is_met_as(role, pivot, other)
      }
    }

    if not chain.shape.settles(at) { add_test(edit tests, condition.test(role)) }
  }

  tests
}

inline fn add_test(edit tests: List<Test>, take test: Test) {
  claim identical(tests, old tests + [test])
  claim every pivot: Int, other: Int {
    all_passed(tests, pivot, other)
      == (all_passed(old tests, pivot, other) and test.is_passed(pivot, other))
  }

  tests.push(test)
}

fn Search.add_pairs(edit self, shard: Shard, take firsts: List<Int>, take seconds: List<Int>) {
  from shard
  proved require shard.has_ranks() and @slot_count == shard.size()
  proved require are_slots(firsts, shard.size()) and are_slots(seconds, shard.size())
  claim @slot_count == shard.size() and every a: Int, b: Int {
    @times(a, b)
      == (old self).times(a, b)
        + Int(is_in(firsts, a) and is_in(seconds, b) and all_met(shard.conditions, a, b))
  }

  tests = all_tests(shard)
  if not @is_small(firsts, seconds) and tests.last() is some(last) {
    sort_by_rank(edit firsts, last.pivot_ranks)
    sort_by_rank(edit seconds, last.other_ranks)
  }

  block = Block { pivots: firsts, others: seconds, tests }
  @steps_left = plus_work(@steps_left, block) else panic("there are too many pairs to search")
  @add_block(block)
}

// This only overflows with trillions of records.
inline fn plus_work(steps: Countdown, block: Block) -> i128? {
  claim if result is some(total) { total == steps + block.work() }

  pairs = i128(block.pivots.size) * block.others.size
  steps.checked_add(try pairs.checked_mul(block.pivots.size + block.others.size + block.tests.size))
}

inline fn all_tests(shard: Shard) -> List<Test> {
  proved require shard.has_ranks()
  claim every test in result { test.is_valid(shard.size()) }
  claim every a: Int, b: Int { all_passed(result, a, b) == all_met(shard.conditions, a, b) }

  var tests = shard.conditions.map(condition => condition.test(:first))

  // Equalities go first, since they rule out the most for the least work.
  tests.sort_by(test => test.wanted is not :equal)
  tests
}

fn sort_by_rank(edit slots: [Int], ranks: Packed) {
  proved require are_slots(slots, ranks.size())
  claim are_slots(slots, ranks.size()) and is_by_rank(slots, ranks)
  claim every slot: Int { is_in(slots, slot) == is_in(old slots, slot) }

  if ranks.gather(slots).is_sorted() { return }
  slots.sort_by_int(slot => ranks.get(slot))
  proof lists.same_numbers(slots, old slots)
}

fn Search.is_small(self, pivots: [Int], others: [Int]) -> Bool {
  min(pivots.size, others.size) <= @tuning.few
}

fn Search.add_block(edit self, take block: Block) {
  proved require block.is_valid(@slot_count)
  proved require block.tests.is_empty()
    or @is_small(block.pivots, block.others)
    or block.is_sorted()
  proved require @work() + block.work() <= @steps_left
  claim @slot_count == old @slot_count and @steps_left == old @steps_left
  claim @work() <= (old self).work() + block.work()
  claim every a: Int, b: Int {
    @times(a, b) == (old self).times(a, b) + Int(block.finds(a, b))
  }

  if block.pivots.is_empty() or block.others.is_empty() { return }

  if block.tests.is_empty() or @is_small(block.pivots, block.others) {
    @ready.push(every_pair(block, @slot_count))
  } else {
    @pending.push(block)
  }
}

inline fn every_pair(take block: Block, size: ProofOnly<Size>) -> Panel {
  proved require block.is_valid(size)
  claim result.is_valid(size)
    and every a: Int, b: Int { result.times(a, b) == Int(block.finds(a, b)) }

  spans = block.pivots.map(pivot => Span { pivot, start: 0, end: block.others.size })
  prove every pivot: Int, at: Int {
    times_covered(spans, pivot, at)
      == Int(is_in(block.pivots, pivot) and 0 <= at < block.others.size)
  }

  Panel(:first, take block.others, spans, take block.tests)
}

internal fn Search.next(edit self) -> Panel? {
  claim @steps_left <= old @steps_left and (result is none or @steps_left < old @steps_left)
  claim @slot_count == old @slot_count
  claim if result is some(panel) {
    panel.is_valid(@slot_count) and not (old self).is_done()
  } else {
    @is_done()
  }

  claim every a: Int, b: Int {
    (old self).times(a, b) == @times(a, b) + (result?.times(a, b) else 0)
  }

  while @ready.is_empty() {
    decreases @steps_left
    invariant @steps_left <= old @steps_left
    invariant @slot_count == old @slot_count and (@is_done() or not (old self).is_done())
    invariant every a: Int, b: Int { @times(a, b) == (old self).times(a, b) }

    block = try @pending.pop()
    @steps_left -= 1
    if block.tests.size == 1 { return sweep(block, @slot_count) }
    @halve(block)
  }

  @steps_left -= 1
  @ready.pop()
}

// Cuts both sides at the middle rank of the first test. Ranks that tie stay on the same side, until
// they're all that a block has.
fn Search.halve(edit self, take block: Block) {
  proved require block.is_valid(@slot_count)
    and block.is_sorted()
    and block.tests.size > 1
    and block.has_pairs()
  proved require @work() + block.work() - 1 <= @steps_left
  claim @slot_count == old @slot_count and @steps_left == old @steps_left
  claim @work() < (old self).work() + block.work()
  claim every a: Int, b: Int {
    @times(a, b) == (old self).times(a, b) + Int(block.finds(a, b))
  }

  (tests, test, rest) = (block.tests[..], block.tests[0], block.tests[1..])
  prove every a: Int, b: Int {
    all_passed(tests, a, b)
      == (test.wanted.is_met(test.pivot_ranks.at(a), test.other_ranks.at(b))
        and all_passed(rest, a, b))
  }

  proof fewer_tests_are_less_work(block.pivots.size, block.others.size, tests.size)
  (pivot_ranks, other_ranks) =
    (test.pivot_ranks.gather(block.pivots), test.other_ranks.gather(block.others))
  (lowest, highest) = range_of(pivot_ranks, other_ranks)
  if lowest == highest {
    if test.wanted.allows_tie {
      @add_block(Block { pivots: block.pivots, others: block.others, tests: rest })
    }

    return
  }

  middle = lowest + (highest - lowest) / 2
  (low_pivots, high_pivots) = cut(block.pivots, pivot_ranks, middle, proof_only(test.pivot_ranks))
  (low_others, high_others) = cut(block.others, other_ranks, middle, proof_only(test.other_ranks))
  spec last = tests[tests.size - 1]
  proof halves_stay_sorted(
    block.pivots, test.pivot_ranks, middle, last.pivot_ranks, low_pivots, high_pivots,
  )
  proof halves_stay_sorted(
    block.others, test.other_ranks, middle, last.other_ranks, low_others, high_others,
  )

  proof halves_are_less_work(
    low_pivots.size, high_pivots.size, low_others.size, high_others.size, tests.size,
  )

  @add_block(Block { pivots: low_pivots, others: low_others, tests })
  @add_block(Block { pivots: high_pivots, others: high_others, tests })
  if test.wanted.allows_less {
    @add_block(Block { pivots: low_pivots, others: high_others, tests: rest })
  }

  if test.wanted.allows_greater {
    @add_block(Block { pivots: high_pivots, others: low_others, tests: rest })
  }
}

simd fn range_of(pivot_ranks: [Int], other_ranks: [Int]) -> (Int, Int) {
  proved require pivot_ranks.size > 0
  claim are_within(pivot_ranks, result.0, result.1 + 1)
    and are_within(other_ranks, result.0, result.1 + 1)

  claim pivot_ranks.has(result.0) or other_ranks.has(result.0)
  claim pivot_ranks.has(result.1) or other_ranks.has(result.1)

  first = pivot_ranks[0]
  widened(widened((first, first), pivot_ranks), other_ranks)
}

inline fn widened(range: (Int, Int), ranks: [Int]) -> (Int, Int) {
  claim result.0 <= range.0 and result.1 >= range.1 and are_within(ranks, result.0, result.1 + 1)
  claim (result.0 == range.0 or ranks.has(result.0))
    and (result.1 == range.1 or ranks.has(result.1))

  var lowest = range.0, highest = range.1
  for rank in ranks { (lowest, highest) = (min(lowest, rank), max(highest, rank)) }
  (lowest, highest)
}

// Returns the slots whose rank is at most `middle`, and the rest, each in their old order.
fn cut(
  slots: [Int],
  ranks: [Int],
  middle: Int,
  all_ranks: ProofOnly<Packed>,
) -> (List<Int>, List<Int>) {
  proved require ranks.size == slots.size
    and every at in 0..slots.size { ranks[at] == all_ranks.at(slots[at]) }
  claim result.0 == half_of(slots, all_ranks, middle, true)
    and result.1 == half_of(slots, all_ranks, middle, false)

  // Each slot is written to both lists, to save a branch, so they need a spare place.
  low_count = ranks.count(rank => rank <= middle)
  var low = List.filled(low_count + 1, 0)
  var high = List.filled(slots.size - low_count + 1, 0)
  var lows = 0
  for at, slot in slots {
    invariant lows == ranks[..at].count(rank => rank <= middle)
      and 0 <= lows < low.size
      and 0 <= at - lows < high.size
    invariant low[..lows] == half_of(slots[..at], all_ranks, middle, true)
    invariant high[..at - lows] == half_of(slots[..at], all_ranks, middle, false)

    (low[lows], high[at - lows]) = (slot, slot)
    lows += Int(ranks[at] <= middle)
  }

  low.pop()
  high.pop()
  (low, high)
}

// Settles a block's only test. Both sides are sorted, so the run of others that tie with the pivot
// only ever moves forward.
fn sweep(take block: Block, size: ProofOnly<Size>) -> Panel {
  proved require block.is_valid(size) and block.is_sorted() and block.tests.size == 1
  claim result.is_valid(size)
    and every a: Int, b: Int { result.times(a, b) == Int(block.finds(a, b)) }

  test = block.tests[0]
  ranks = test.other_ranks.gather(block.others)
  var spans = List<Span>(), start = 0, end = 0
  spans.reserve(block.pivots.size)
  for done, pivot in block.pivots {
    spec previous = test.pivot_ranks.at(item(block.pivots, done - 1))

    invariant 0 <= start <= end <= ranks.size
      and (done > 0 or end == 0)
      and are_spans_of(spans, block.others, size)
    invariant (start == 0 or ranks[start - 1] < previous)
      and (end == 0 or ranks[end - 1] <= previous)
    invariant every slot: Int {
      every at in 0..ranks.size {
        times_covered(spans, slot, at) == Int(
          0 <= place(block.pivots, slot) < done
            and test.wanted.is_met(test.pivot_ranks.at(slot), ranks[at])
        )
      }
    }

    rank = test.pivot_ranks.get(pivot)
    while end < ranks.size and ranks[end] <= rank {
      invariant start <= end <= ranks.size and (end == 0 or ranks[end - 1] <= rank)

      end += 1
    }

    if test.wanted.allows_less {
      add_span(edit spans, Span { pivot, start: end, end: ranks.size })
    }

    if test.wanted is :less { continue }

    while start < end and ranks[start] < rank {
      invariant 0 <= start <= end and (start == 0 or ranks[start - 1] < rank)

      start += 1
    }

    if test.wanted.allows_tie { add_span(edit spans, Span { pivot, start, end }) }
    if test.wanted.allows_greater { add_span(edit spans, Span { pivot, start: 0, end: start }) }
  }

  Panel(:first, block.others, spans, [])
}

inline fn add_span(edit spans: List<Span>, span: Span) {
  claim spans == old spans + [span]
  claim every pivot: Int, at: Int {
    times_covered(spans, pivot, at)
      == times_covered(old spans, pivot, at) + Int(span.has(pivot, at))
  }

  spans.push(span)
}
