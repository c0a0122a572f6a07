// Lists a rule's violations as they're asked for.
import ./index as indexes { Index }
import ./panels { Panel, Span }
import ./search as searching { Search }

// The positions of two different records, in the order in which they violate a rule.
pub data Pair { first: Int, second: Int }

Pair is Ordered

// An iterator over a rule's violations. It only ever holds one record's pairs, so its memory
// doesn't grow with the number of violations.
pub type Violations {
  walk: Walk,
  panel: Panel,
  spans_done: Size = 0,
  // The records that the panel's others stand for, and after them any that have been selected.
  partners: List<Int> = [],
  // The record whose pairs are being given, and the part of `partners` that it has yet to meet.
  pivot: Int = 0,
  start: Int = 0,
  end: Int = 0,
}

// The number of times that the iterator has yet to return a pair.
pub spec fn Violations.times_left(self, first: Int, second: Int) -> Int {
  @list().count(pair => pair.first == first and pair.second == second)
}

pub fn violations(index: Index) -> Violations {
  Violations {
    walk: Walk { index, search: Search(index.tuning) },
    panel: Panel(:first, [], [], []),
  }
}

pub Violations is Iterator {
  inline fn next(edit self) -> Pair? {
    if @start == @end and not @find_partners() { return none }
    @end -= 1
    partner = @partners[@end]
    match @panel.role {
      :first => Pair { first: @pivot, second: partner }
      :second => Pair { first: partner, second: @pivot }
    }
  }
}

// Moves on to the next span that has a violation, or returns false if there's none.
fn Violations.find_partners(edit self) -> Bool {
  while @start == @end {
    if @spans_done == @panel.spans.size {
      @panel = @walk.next_panel() else return false
      @partners = @panel.others.map(slot => @walk.records[slot])
      @spans_done = 0
      continue
    }

    span = @panel.spans[@spans_done]
    @spans_done += 1
    @pivot = @walk.records[span.pivot]
    if @panel.is_exact() and not @walk.has_own_matches {
      (@start, @end) = (span.start, span.end)
    } else {
      @select(span)
    }
  }

  true
}

// Copies the partners that match in a span to the end of their list.
fn Violations.select(edit self, span: Span) {
  var flags = List<u8>()
  @panel.flag_matches(span, edit flags)

  (start, pivot) = (@panel.others.size, @pivot)
  @partners.grow_to(start + flags.size, 0)
  edit partners = @partners[..]
  var end = start
  for at, flag in flags {
    partner = partners[span.start + at]
    partners[end] = partner
    end += flag & u8(partner != pivot)
  }

  (@start, @end) = (start, end)
}

// Goes through the panels of every group of every shard.
type Walk {
  index: read Index,
  search: Search,
  shard: Size = 0,
  groups_begun: Size = 0,
  // The record in each of the shard's slots.
  records: List<Int> = [],
  // Whether the current group's panels pair any slot with itself.
  has_own_matches: Bool = false,
}

fn Walk.next_panel(edit self) -> Panel? {
  loop {
    if take @search.next() is some(panel) { return panel }

    shard = try @index.shards.get(@shard)
    if @groups_begun == shard.groups.size {
      (@shard, @groups_begun) = (@shard + 1, 0)
      continue
    }

    if @groups_begun == 0 { @records = shard.records_by_slot() }
    own_matches = @search.add_group(shard, shard.groups[@groups_begun], :all, :all)
    @has_own_matches = not own_matches.is_empty()
    @groups_begun += 1
  }
}
