// When few records are wrong, most of a group can be lined up in a *chain*, no two of whose slots
// match. Every violation then involves one of the rest, its *strays*, and the part of the chain
// that a stray can match is a single span.
import ./conditions as conditioning { Condition, Role, Wanted }
import ./panels { Span }
import ./runs { Gap, find_gaps, outside }

// Why a chain has no matches, with the positions of the conditions that rule them out.
// - `level`: all of its ranks tie in a condition that wants them to differ.
// - `slope`: its ranks never fall in the first inequality, and never rise in the second. One fails
//   if a pair's first slot is the later in the chain, and the other if it's the earlier.
pub type Shape = level(Size) | slope(Size, Size)

// Slots here are counted from the start of the group. The chain has the first `size`, and the
// strays come after. A stray's spans have just the slots with which it meets the shape's
// conditions.
pub data Chain { shape: Shape, size: Size, spans: List<(Role, Span)> }

internal fn Shape.settles(self, condition: Int) -> Bool {
  match self {
    :level(at) => condition == at
    :slope(up, down) => condition == up or condition == down
  }
}

// Whether this is a chain for the group of slots from `start` up to `end`.
internal spec fn Chain.is_valid(self, conditions: [Condition], start: Int, end: Int) -> Bool {
  start + @size <= end
    and @spans.is_sorted_by(((_, span)) => span.start)
    and @spans.all(((_, span)) => span.start <= span.end <= @size <= span.pivot < end - start)
    and every pivot in 0..end - start {
      every other in 0..@size {
        other == pivot
          or (@times_spanned(:first, pivot, other)
              == Int(@shape.is_met(conditions, start + pivot, start + other))
            and @times_spanned(:second, pivot, other)
              == Int(@shape.is_met(conditions, start + other, start + pivot)))
      }
    }
}

spec fn Chain.times_spanned(self, role: Role, pivot: Int, other: Int) -> Int {
  @spans.count(
    ((own_role, span)) => own_role == role
      and span.pivot == pivot
      and span.start <= other < span.end
  )
}

spec fn Shape.is_met(self, conditions: [Condition], first: Int, second: Int) -> Bool {
  every at, condition in conditions { not @settles(at) or condition.holds(first, second) }
}

// Returns the chain for just some of the group's slots, which are in ascending order.
internal fn Chain.only(self, slots: [Int]) -> Chain {
  spans = @spans.filter_map(((role, span)) => {
    pivot = slots.partition_point(slot => slot < span.pivot)
    if slots.get(pivot) == span.pivot { (role, Span { ..span.among(slots), pivot }) } else { none }
  })

  Chain { shape: @shape, size: slots.partition_point(slot => slot < @size), spans }
}

// A group's slots, divided into a chain and its strays.
pub type Found { shape: Shape, chain: List<Int>, strays: List<Int> }

// Looks for the chains that a shard's newest condition has made.
pub type Finder { order: [Int], newest: Column?, earlier: List<Column> = [] }

// A condition's position, and its ranks for the slots in the finder's order.
data Column { at: Size, wanted: Wanted, first: List<Int>, own_second: List<Int>? }

// `order` lists the slots group by group. If the newest condition is an inequality, each group's
// should be in order of their ranks in it.
internal fn Finder.new(conditions: [Condition], order: [Int]) -> Finder {
  from order

  var finder = Finder { order, newest: none }
  wanted = conditions.last()?.wanted else return finder
  last = conditions.size - 1
  for at in reverse 0..last {
    if wanted is :less and conditions[at].wanted is :less {
      finder.earlier.push(Column.of(conditions, at, order))
    }
  }

  if wanted is :not_equal or not finder.earlier.is_empty() {
    finder.newest = Column.of(conditions, last, order)
  }

  finder
}

fn Column.of(conditions: [Condition], at: Size, order: [Int]) -> Column {
  Column {
    at,
    wanted: conditions[at].wanted,
    first: conditions[at].first_ranks.gather(order),
    own_second: conditions[at].own_second_ranks.map(ranks => ranks.gather(order)),
  }
}

// Looks for a chain that has most of the slots from `start` up to `end` in the order.
internal fn Finder.find(self, start: Size, end: Size) -> Found? {
  newest = try @newest
  (slots, up) = (@order[start..end], newest.part(start, end))
  most_strays = slots.size / 4
  if newest.wanted is :not_equal {
    gaps = try find_gaps(slots.size, most_strays, (a, b) => up.is_level(a, b))
    return Found.of(:level(newest.at), slots, gaps)
  }

  for column in @earlier {
    down = column.part(start, end)
    found = find_gaps(slots.size, most_strays, (a, b) => up.steps_up(a, b) & down.steps_up(b, a))
    if found is some(gaps) { return Found.of(:slope(newest.at, column.at), slots, gaps) }
  }

  none
}

data Ranks { first: [Int], second: [Int] }

inline fn Column.part(self, start: Size, end: Size) -> Ranks {
  second = if @own_second is some(own) { own[start..end] } else { @first[start..end] }
  Ranks { first: @first[start..end], second }
}

inline fn Ranks.is_level(self, a: Int, b: Int) -> Bool {
  (@first[a] == @first[b]) & (@second[a] == @second[b]) & (@second[a] == @first[b])
}

// Whether neither rank falls from `a` to `b`, and the pair (b, a) fails the inequality.
inline fn Ranks.steps_up(self, a: Int, b: Int) -> Bool {
  (@first[a] <= @first[b]) & (@second[a] <= @second[b]) & (@second[a] <= @first[b])
}

fn Found.of(shape: Shape, slots: [Int], gaps: [Gap]) -> Found {
  var strays = List<Int>()
  for gap in gaps { strays.extend(slots[gap.start..gap.end]) }

  // With no strays, none of the chain will be kept.
  Found { shape, chain: if gaps.is_empty() { [] } else { outside(slots, gaps) }, strays }
}

// Adds the group's slots to `order`, apart from those of the chain that no stray can match.
internal fn Found.lay_out(self, conditions: [Condition], edit order: List<Int>) -> Chain {
  var spans = List<(Role, Span)>()
  for at in 0..@strays.size {
    for role in Role.all {
      span = @span_of(at, role, conditions)
      if span.start < span.end { spans.push((role, span)) }
    }
  }

  spans.sort_by_int(((_, span)) => span.start)
  var done = 0, skipped = 0
  for edit (_, span) in spans {
    if span.end > done {
      skipped += max(span.start - done, 0)
      order.extend(@chain[max(span.start, done)..span.end])
      done = span.end
    }

    (span.start, span.end) = (span.start - skipped, span.end - skipped)
  }

  size = done - skipped
  for edit (_, span) in spans { span.pivot += size }
  order.extend(@strays)
  Chain { shape: @shape, size, spans }
}

// Returns the part of the chain with which the stray at a position meets the shape's conditions.
fn Found.span_of(self, at: Size, role: Role, conditions: [Condition]) -> Span {
  stray = @strays[at]
  match @shape {
    :level(level) => {
      differs = conditions[level].test(role).passes(stray, @chain[0])
      Span { pivot: at, start: 0, end: if differs { @chain.size } else { 0 } }
    }
    :slope(up, down) => {
      // Along the chain, one test begins to pass, and the other stops.
      opening = conditions[if role is :first { up } else { down }].test(role)
      closing = conditions[if role is :first { down } else { up }].test(role)
      start = @chain.partition_point(other => not opening.passes(stray, other))
      is_empty = start == @chain.size or not closing.passes(stray, @chain[start])
      size = if is_empty {
        0
      } else {
        @chain[start..].partition_point(other => closing.passes(stray, other))
      }

      Span { pivot: at, start, end: start + size }
    }
  }
}
