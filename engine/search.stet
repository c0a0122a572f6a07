// Finds the matching pairs in a group, without looking at each pair.
//
// A chain's matches are read off its strays' spans. For the other pairs, halving a block of pairs
// at a rank settles one test for all the pairs across the cut. The last test is left for a sweep.
import ./chains { Chain }
import ./conditions { Role, Test }
import ./groups { Group }
import ./packed { Packed }
import ./panels { Panel, Span }
import ./shards { Shard }
import ./tuning { Tuning }

// The pairs of a pivot and an other that pass some tests. Both lists are in order of their ranks in
// the last test.
data Block { pivots: List<Int>, others: List<Int>, tests: List<Test> }

// Each pair that's still to be given is in just one block or panel.
pub type Search { tuning: Tuning, pending: List<Block> = [], ready: List<Panel> = [] }

internal fn Search.new(tuning: Tuning) -> Search { Search { tuning } }

// Adds a group's matching pairs, among the slots that may be first and second. Returns the slots
// that it will pair with themselves, which the caller has to discount.
internal inline fn Search.add_group(
  edit self,
  shard: Shard,
  group: Group,
  may_be_first: fn(Int) -> Bool,
  may_be_second: fn(Int) -> Bool,
) -> List<Int> {
  from shard

  var start = group.start
  if group.chain is some(chain) {
    var panels = List<Panel>()
    add_chain_panel(shard, group, chain, :first, may_be_first, may_be_second, edit panels)
    add_chain_panel(shard, group, chain, :second, may_be_second, may_be_first, edit panels)

    // With too many pairs left to check, it's quicker to search the group as if it had no chain.
    most_checks = (group.end - group.start) * @tuning.checks_per_record
    if panels.sum(panel => panel.pairs_to_check()) <= most_checks {
      @ready.append(panels)
      start += chain.size
    }
  }

  firsts = slots_where(start, group.end, may_be_first)
  own_matches = firsts.filter(slot => may_be_second(slot) and shard.matches(slot, slot))
  @add_pairs(shard, firsts, slots_where(start, group.end, may_be_second))
  own_matches
}

// Adds a panel for a chain's matches with the strays in one role, unless it's known to have none.
inline fn add_chain_panel(
  shard: Shard,
  group: Group,
  chain: Chain,
  role: Role,
  may_be_pivot: fn(Int) -> Bool,
  may_be_other: fn(Int) -> Bool,
  edit panels: List<Panel>,
) {
  from shard

  var spans = List<Span>()
  for (own_role, span) in chain.spans {
    pivot = group.start + span.pivot
    if own_role == role and may_be_pivot(pivot) { spans.push(Span { ..span, pivot }) }
  }

  if spans.is_empty() { return }

  // The spans are in order of their starts.
  var start = spans[0].start, end = 0
  for edit span in spans {
    end = max(end, span.end)
    (span.start, span.end) = (span.start - start, span.end - start)
  }

  others = slots_where(group.start + start, group.start + end, may_be_other)
  if others.size < end - start {
    positions = others.map(slot => slot - group.start - start)
    for edit span in spans { span = span.among(positions) }
  }

  var tests = List<Test>()
  for at, condition in shard.conditions {
    if not chain.shape.settles(at) { tests.push(condition.test(role)) }
  }

  panels.push(Panel(role, others, spans, tests))
}

inline fn slots_where(start: Size, end: Size, is_wanted: fn(Int) -> Bool) -> List<Int> {
  var slots = List.filled_by(end - start, at => start + at)
  slots.retain(is_wanted)
  slots
}

fn Search.add_pairs(edit self, shard: Shard, take firsts: List<Int>, take seconds: List<Int>) {
  from shard

  // Equalities go first, since they rule out the most for the least work.
  var tests = shard.conditions.map(condition => condition.test(:first))
  tests.sort_by(test => test.wanted is not :equal)
  if not @is_small(firsts, seconds) and tests.last() is some(last) {
    sort_by_rank(edit firsts, last.pivot_ranks)
    sort_by_rank(edit seconds, last.other_ranks)
  }

  @add_block(firsts, seconds, tests)
}

fn sort_by_rank(edit slots: [Int], ranks: Packed) {
  if not ranks.gather(slots).is_sorted() { slots.sort_by_int(slot => ranks.get(slot)) }
}

fn Search.is_small(self, pivots: [Int], others: [Int]) -> Bool {
  min(pivots.size, others.size) <= @tuning.few
}

fn Search.add_block(
  edit self,
  take pivots: List<Int>,
  take others: List<Int>,
  take tests: List<Test>,
) {
  if pivots.is_empty() or others.is_empty() { return }

  if tests.is_empty() or @is_small(pivots, others) {
    spans = pivots.map(pivot => Span { pivot, start: 0, end: others.size })
    @ready.push(Panel(:first, others, spans, tests))
  } else {
    @pending.push(Block { pivots, others, tests })
  }
}

internal fn Search.next(edit self) -> Panel? {
  while @ready.is_empty() {
    block = try @pending.pop()
    if block.tests.size == 1 { return sweep(block) }
    @halve(block)
  }

  @ready.pop()
}

// Cuts both sides at the middle rank of the first test. Ranks that tie stay on the same side, until
// they're all that a block has.
fn Search.halve(edit self, take block: Block) {
  (test, rest) = (block.tests[0], block.tests[1..])
  (pivot_ranks, other_ranks) =
    (test.pivot_ranks.gather(block.pivots), test.other_ranks.gather(block.others))
  (lowest, highest) = range_of(pivot_ranks, other_ranks)
  if lowest == highest {
    if test.wanted.allows_tie { @add_block(block.pivots, block.others, rest) }
    return
  }

  middle = lowest + (highest - lowest) / 2
  (low_pivots, high_pivots) = cut(block.pivots, pivot_ranks, middle)
  (low_others, high_others) = cut(block.others, other_ranks, middle)
  @add_block(low_pivots, low_others, block.tests)
  @add_block(high_pivots, high_others, block.tests)
  if test.wanted.allows_less { @add_block(low_pivots, high_others, rest) }
  if test.wanted.allows_greater { @add_block(high_pivots, low_others, rest) }
}

simd fn range_of(pivot_ranks: [Int], other_ranks: [Int]) -> (Int, Int) {
  var lowest = Int.max_value(), highest = Int.min_value()
  for ranks in [pivot_ranks, other_ranks] {
    for rank in ranks { (lowest, highest) = (min(lowest, rank), max(highest, rank)) }
  }

  (lowest, highest)
}

// Returns the slots whose rank is at most `middle`, and the rest, each in their old order.
fn cut(slots: [Int], ranks: [Int], middle: Int) -> (List<Int>, List<Int>) {
  // Each slot is written to both lists, to save a branch, so they need a spare place.
  low_count = ranks.count(rank => rank <= middle)
  var low = List.filled(low_count + 1, 0)
  var high = List.filled(slots.size - low_count + 1, 0)
  var lows = 0
  for at, slot in slots {
    (low[lows], high[at - lows]) = (slot, slot)
    lows += Int(ranks[at] <= middle)
  }

  low.pop()
  high.pop()
  (low, high)
}

// Settles a block's only test. Both sides are sorted, so the run of others that tie with the pivot
// only ever moves forward.
fn sweep(take block: Block) -> Panel {
  test = block.tests[0]
  ranks = test.other_ranks.gather(block.others)
  var spans = List<Span>(), start = 0, end = 0
  spans.reserve(block.pivots.size)
  for pivot in block.pivots {
    rank = test.pivot_ranks.get(pivot)
    while end < ranks.size and ranks[end] <= rank { end += 1 }
    if test.wanted.allows_less { spans.push(Span { pivot, start: end, end: ranks.size }) }
    if test.wanted is :less { continue }

    while start < end and ranks[start] < rank { start += 1 }
    if test.wanted.allows_tie { spans.push(Span { pivot, start, end }) }
    if test.wanted.allows_greater { spans.push(Span { pivot, start: 0, end: start }) }
  }

  Panel(:first, block.others, spans, [])
}
