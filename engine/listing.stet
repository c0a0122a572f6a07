// Lists a rule's violations as they're asked for.

part proofs/listing

import ./groups as grouping { end_of }
import ./index as indexes { Index, home }
import ./lists { are_distinct, item, place }
import ./panels { Panel, Span, times_covered }
import ./search as searching { Search }
import ./shards { Shard }
import ./totals { Countdown }

// The positions of two different records, in the order in which they violate a rule.
pub data Pair { first: Int, second: Int }

Pair is Ordered

// An iterator over a rule's violations. It only ever holds one record's pairs, so its memory
// doesn't grow with the number of violations.
//
// `countdown` lets an importer prove that a loop over the violations ends. It falls by one for each
// span that has a violation, since a step for each pair would slow that loop. There can't be more
// such spans than pairs, so it starts at the number of records squared.
pub type Violations { cursor: Cursor, countdown: Countdown, record_count: ProofOnly<Size> }
  claim @cursor.is_within(@record_count)
  claim @cursor.pairs_left(@record_count) <= @countdown

// The number of times that the iterator has yet to return a pair.
pub spec fn Violations.times_left(self, first: Int, second: Int) -> Int {
  @cursor.times_left(first, second)
}

// Goes through the spans of each of a walk's panels.
type Cursor {
  walk: Walk,
  panel: Panel,
  spans_done: Size = 0,
  // The records that the panel's others stand for, and after them any that have been selected.
  partners: List<Int> = [],
  // The record whose pairs are being given, and the part of `partners` that it has yet to meet.
  pivot: Int = 0,
  start: Size = 0,
  end: Size = 0,
}
  claim @start == @end or 0 <= @start < @end <= @partners.size
  claim @spans_done <= @panel.spans.size
  claim @spans_done == @panel.spans.size
    or (@walk.gave(@panel) and are_named(@partners, @panel, @walk.records))

spec fn are_named(partners: [Int], panel: Panel, records: [Int]) -> Bool {
  partners.size >= panel.others.size
    and every at in 0..panel.others.size { partners[at] == item(records, panel.others[at]) }
}

spec fn Cursor.times_left(self, first: Int, second: Int) -> Int {
  claim result >= 0

  (pivot, partner) = if @panel.role is :first { (first, second) } else { (second, first) }
  in_hand = if pivot == @pivot { times_between(@partners, @start, @end, partner) } else { 0 }
  in_hand
    + times_from(@panel, @spans_done, @walk.records, pivot, partner)
    + @walk.times_left(first, second)
}

spec fn times_between(records: [Int], start: Int, end: Int, record: Int) -> Int {
  decreases max(end - start, 0)
  claim result >= 0

  if end <= start {
    0
  } else {
    times_between(records, start, end - 1, record) + Int(item(records, end - 1) == record)
  }
}

// The number of a panel's spans, from `start` on, that give two records.
spec fn times_from(panel: Panel, start: Int, records: [Int], pivot: Int, partner: Int) -> Int {
  decreases max(panel.spans.size - start, 0)
  claim result >= 0

  span = panel.spans.get(start) else return 0
  Int(gives(panel, span, records, pivot, partner))
    + times_from(panel, start + 1, records, pivot, partner)
}

spec fn gives(panel: Panel, span: Span, records: [Int], pivot: Int, partner: Int) -> Bool {
  (slot, at) = (place(records, pivot), place(panel.others, place(records, partner)))
  pivot != partner and span.has(slot, at) and panel.passes(slot, at)
}

pub fn violations(index: Index) -> Violations {
  claim every first: Int, second: Int {
    result.times_left(first, second) == Int(index.pairs(first, second))
  }

  size = index.record_count()
  cursor = Cursor { walk: Walk(index), panel: Panel(:first, [], [], []) }
  proof at_most_left(cursor, size, 1)
  Violations { cursor, countdown: i128(size) * size, record_count: proof_only(size) }
}

pub Violations is Iterator {
  inline fn next(edit self) -> Pair? {
    // Each step gives up just the pair that it returns, and it only stops when none is left.
    claim every first: Int, second: Int {
      (old self).times_left(first, second)
        == @times_left(first, second)
          + Int(result is some(pair) and pair.first == first and pair.second == second)
    }

    claim result is not none or every first: Int, second: Int { @times_left(first, second) == 0 }

    if not @advance() { return none }
    @cursor.pair_at(@cursor.end)
  }
}

// Gives up one pair, which is then the one at the cursor's `end`, or returns false if none is left.
fn Violations.advance(edit self) -> Bool {
  claim if result {
    @cursor.end < @cursor.partners.size and every a: Int, b: Int {
      pair = @cursor.pair_at(@cursor.end)
      (old self).times_left(a, b) == @times_left(a, b) + Int(pair.first == a and pair.second == b)
    }
  } else {
    every a: Int, b: Int { (old self).times_left(a, b) == 0 and @times_left(a, b) == 0 }
  }

  // This shows that a caller's loop ends, so long as the function isn't `inline`.
  claim not result
    or @countdown < old @countdown
    or (@countdown == old @countdown and @cursor.end < old @cursor.end)

  spec (before, size) = (@cursor, @record_count)
  if @cursor.start >= @cursor.end {
    if not @cursor.find_partners() {
      proof at_most_left(@cursor, size, 0)
      return false
    }

    proof some_left(before, size, @cursor.pair_at(@cursor.end - 1))
    @countdown -= 1
  }

  spec pair = @cursor.pair_at(@cursor.end - 1)
  @cursor.end -= 1
  proof one_fewer_left(before, @cursor, size, pair)
  true
}

inline fn Cursor.pair_at(self, at: Int) -> Pair {
  proved require 0 <= at < @partners.size
  claim if @start <= at < @end { @times_left(result.first, result.second) > 0 }

  partner = @partners[at]
  match @panel.role {
    :first => Pair { first: @pivot, second: partner }
    :second => Pair { first: partner, second: @pivot }
  }
}

// Moves on to the next span that has a violation, or returns false if there's none. A `simd`
// function isn't inlined, which keeps `advance` small enough to go into a caller's loop.
simd fn Cursor.find_partners(edit self) -> Bool {
  claim every a: Int, b: Int { @times_left(a, b) == (old self).times_left(a, b) }
  claim not result or @start < @end
  claim result or every a: Int, b: Int { @times_left(a, b) == 0 }

  while @start >= @end {
    decreases (
      @walk.shards_left(),
      @walk.groups_left(),
      @walk.search.steps_left,
      @panel.spans.size - @spans_done,
    )

    // Pairs only move from the walk to the panel, and from there to the partners.
    invariant every a: Int, b: Int { @times_left(a, b) == (old self).times_left(a, b) }

    if @spans_done < @panel.spans.size {
      @next_span()
    } else if not @next_panel() and not @walk.move_on() {
      return false
    }
  }

  true
}

inline fn Cursor.next_panel(edit self) -> Bool {
  proved require @start == @end and @spans_done == @panel.spans.size
  claim every a: Int, b: Int { @times_left(a, b) == (old self).times_left(a, b) }
  claim result or @walk.search.is_done()

  @panel = @walk.next_panel() else return false
  @partners = @panel.others.map(slot => @walk.records[slot])
  @spans_done = 0

  spec records = @walk.records
  prove every a: Int, b: Int {
    times_from(@panel, 0, records, a, b)
      == if a == b { 0 } else { @panel.meetings(place(records, a), place(records, b)) }
  } by {
    times_from_is_coverage(@panel, 0, records, a, b)
  }

  true
}

inline fn Cursor.next_span(edit self) {
  proved require @start == @end and @spans_done < @panel.spans.size
  claim identical(@walk, old @walk)
    and identical(@panel, old @panel)
    and @spans_done == old @spans_done + 1
  claim every a: Int, b: Int { @times_left(a, b) == (old self).times_left(a, b) }

  spec (records, others) = (@walk.records, @panel.others)
  span = @panel.spans[@spans_done]
  pivot = @walk.records[span.pivot]

  if @panel.is_exact() and not @walk.has_own_matches {
    (@start, @end) = (span.start, span.end)
    prove @panel.times(span.pivot, span.pivot) == 0
    prove not span.has(span.pivot, place(others, span.pivot))
    prove every partner: Int {
      times_between(@partners, @start, @end, partner)
        == Int(gives(@panel, span, records, pivot, partner))
    } by {
      found_once(@partners, @start, @end, partner, place(others, place(records, partner)))
    }
  } else {
    (@start, @end) =
      (@panel.others.size, select(@panel, span, pivot, edit @partners, proof_only(records)))
  }

  (@pivot, @spans_done) = (pivot, @spans_done + 1)
}

// Copies the partners that match in a span to just after the panel's own, and returns where they
// end.
fn select(
  panel: Panel,
  span: Span,
  pivot: Int,
  edit all_partners: List<Int>,
  records: ProofOnly<List<Int>>,
) -> Int {
  spec others = panel.others
  proved require span.start <= span.end <= others.size and panel.has_pivot(span.pivot)
  proved require place(records, pivot) == span.pivot and are_named(all_partners, panel, records)
  proved require every partner: Int {
    every at in 0..others.size {
      (all_partners[at] == partner) == (at == place(others, place(records, partner)))
    }
  }

  claim others.size <= result <= all_partners.size and are_named(all_partners, panel, records)
  claim every partner: Int {
    times_between(all_partners, others.size, result, partner)
      == Int(gives(panel, span, records, pivot, partner))
  }

  var flags = List<u8>()
  panel.flag_matches(span, edit flags)

  start = panel.others.size
  all_partners.grow_to(start + flags.size, 0)
  edit partners = all_partners[..]
  var end = start
  for at, flag in flags {
    invariant start <= end <= start + at
      and every each in 0..start { partners[each] == (old all_partners)[each] }
    invariant every record: Int {
      times_between(partners, start, end, record) == Int(
        gives(panel, span, records, pivot, record)
          and place(others, place(records, record)) < span.start + at
      )
    }

    partner = partners[span.start + at]
    partners[end] = partner
    end += flag & u8(partner != pivot)
  }

  end
}

// Goes through the panels of every group of every shard.
type Walk {
  index: read Index,
  search: Search,
  shard: Size = 0,
  groups_begun: Size = 0,
  // The record in each of the shard's slots.
  records: List<Int> = [],
  // Whether the current group's panels pair any slot with itself.
  has_own_matches: Bool = false,
}
  claim if @groups_begun == 0 {
    @search.is_done()
  } else {
    @index.shards.get(@shard) is some(shard)
      and @groups_begun <= shard.groups.size
      and @search.slot_count == shard.size()
      and are_by_slot(@records, shard)
  }
  claim @has_own_matches or every slot: Int { @search.times(slot, slot) == 0 }

spec fn are_by_slot(records: [Int], shard: Shard) -> Bool {
  records.size == shard.size()
    and are_distinct(records)
    and every record: Int { place(records, record) == shard.slot_for(record) }
}

spec fn Walk.times_left(self, first: Int, second: Int) -> Int {
  opaque

  claim result >= 0

  if first == second { return 0 }
  @search.times(place(@records, first), place(@records, second))
    + Int(@index.pairs(first, second) and is_ahead(@index, @shard, @groups_begun, first))
}

// Whether a record is in a group that comes after the first `groups` of a shard.
spec fn is_ahead(index: Index, number: Int, groups: Int, record: Int) -> Bool {
  shard = index.shards.get(number) else return false
  own = home(index.shards, record)
  own > number
    or (own == number and (groups == 0 or shard.slot_for(record) >= end_of(shard.groups, groups)))
}

// Whether a panel could be the last one that the walk returned.
spec fn Walk.gave(self, panel: Panel) -> Bool {
  are_distinct(@records)
    and panel.is_valid(@records.size)
    and (@has_own_matches or every slot: Int { panel.times(slot, slot) == 0 })
}

fn Walk.new(index: Index) -> Walk {
  claim every a: Int, b: Int { result.times_left(a, b) == Int(index.pairs(a, b)) }

  Walk { index, search: Search(index.tuning) }
}

fn Walk.shards_left(self) -> Int { max(@index.shards.size - @shard, 0) }

fn Walk.groups_left(self) -> Int {
  (@index.shards.get(@shard)?.groups.size else 0) - @groups_begun
}

// Returns the current group's next panel.
inline fn Walk.next_panel(edit self) -> Panel? {
  claim if result is some(panel) { @gave(panel) } else { @search.is_done() }
  claim every a: Int, b: Int {
    given = if a == b { 0 } else { result?.times(place(@records, a), place(@records, b)) else 0 }
    (old self).times_left(a, b) == @times_left(a, b) + given
  }

  @search.next()
}

// Moves on to the next group or shard, or returns false if there's none.
inline fn Walk.move_on(edit self) -> Bool {
  proved require @search.is_done()
  claim every a: Int, b: Int { @times_left(a, b) == (old self).times_left(a, b) }
  claim result or every a: Int, b: Int { @times_left(a, b) == 0 }

  shard = @index.shards.get(@shard) else return false
  if @groups_begun < shard.groups.size { @begin_group() } else { @end_shard() }
  true
}

inline fn Walk.end_shard(edit self) {
  proved require @search.is_done() and @index.shards.get(@shard)?.groups.size == @groups_begun
  claim every a: Int, b: Int { @times_left(a, b) == (old self).times_left(a, b) }

  (@shard, @groups_begun) = (@shard + 1, 0)
}

inline fn Walk.begin_group(edit self) {
  proved require @search.is_done()
    and @shard < @index.shards.size
    and @groups_begun < @index.shards[@shard].groups.size
  claim every a: Int, b: Int { @times_left(a, b) == (old self).times_left(a, b) }

  shard = @index.shards[@shard]
  group = shard.groups[@groups_begun]
  proof shard.numbering()
  proof grouping.next_group(shard.groups, shard.size(), @groups_begun)
  if @groups_begun == 0 { @records = shard.records_by_slot() }
  prove are_by_slot(@records, shard)

  own_matches = @search.add_group(shard, group, :all, :all)
  prove every a: Int, b: Int {
    a == b
      or @search.times(place(@records, a), place(@records, b)) == Int(
        @index.pairs(a, b) and home(@index.shards, a) == @shard and group.has(shard.slot_for(a))
      )
  } by {
    @index.pairs_at_home(a, b)
    prove @search.times(shard.slot_for(a), shard.slot_for(b))
      == Int(shard.pairs(a, b) and group.has(shard.slot_for(a)))
  }

  @has_own_matches = not own_matches.is_empty()
  @groups_begun += 1
}
