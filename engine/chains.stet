// When few records are wrong, most of a group can be lined up in a *chain*, no two of whose slots
// match. Every violation then involves one of the rest, its *strays*, and the part of the chain
// that a stray can match is a single span.
import ./conditions as conditioning { Condition, Role, Test, Wanted }
import ./panels { Span }
import ./runs { Gap, find_gaps, outside }

// Why a chain has no matches, with the positions of the conditions that rule them out.
// - `level`: all of its ranks tie in a condition that wants them to differ.
// - `slope`: its ranks never fall in the first inequality, and never rise in the second. One fails
//   if a pair's first slot is the later in the chain, and the other if it's the earlier.
pub type Shape = level(Size) | slope(Size, Size)

// Whether the slots from `start` up to `end` are a chain of this shape.
pub spec fn Shape.describes(self, conditions: [Condition], start: Int, end: Int) -> Bool {
  match self {
    :level(at) => conditions.get(at) is some(level)
      and level.wanted is :not_equal
      and every slot in start + 1..end {
        is_step_up(level, slot - 1, slot) and is_step_up(level, slot, slot - 1)
      }
    :slope(up, down) => conditions.get(up) is some(rising)
      and conditions.get(down) is some(falling)
      and rising.wanted is :less
      and falling.wanted is :less
      and every slot in start + 1..end {
        is_step_up(rising, slot - 1, slot) and is_step_up(falling, slot, slot - 1)
      }
  }
}

spec fn is_step_up(condition: Condition, from: Int, to: Int) -> Bool {
  condition.first_ranks.get(from) <= condition.first_ranks.get(to)
    and condition.second_ranks().get(from) <= condition.second_ranks().get(to)
    and not condition.holds(to, from)
}

pub data Found { shape: Shape, chain: List<Int>, strays: List<Int> }

// Looks for the chains that a shard's newest condition has made.
pub type Finder { order: [Int], newest: Column?, earlier: List<Column> = [] }

// A condition's position, and its ranks for the slots in the finder's order.
data Column { at: Size, wanted: Wanted, first: List<Int>, own_second: List<Int>? }

// `order` lists the slots group by group. If the newest condition is an inequality, each group's
// should be in order of their ranks in it.
pub fn Finder.new(conditions: [Condition], order: [Int]) -> Finder {
  from order

  var finder = Finder { order, newest: none }
  wanted = conditions.last()?.wanted else return finder
  last = conditions.size - 1
  for at in reverse 0..last {
    if wanted is :less and conditions[at].wanted is :less {
      finder.earlier.push(Column.of(conditions, at, order))
    }
  }

  if wanted is :not_equal or not finder.earlier.is_empty() {
    finder.newest = Column.of(conditions, last, order)
  }

  finder
}

fn Column.of(conditions: [Condition], at: Size, order: [Int]) -> Column {
  Column {
    at,
    wanted: conditions[at].wanted,
    first: conditions[at].first_ranks.gather(order),
    own_second: conditions[at].own_second_ranks.map(ranks => ranks.gather(order)),
  }
}

// Looks for a chain that has most of the slots from `start` up to `end` in the order.
pub fn Finder.find(self, start: Size, end: Size) -> Found? {
  newest = try @newest
  (slots, up) = (@order[start..end], newest.part(start, end))
  most_strays = slots.size / 4
  if newest.wanted is :not_equal {
    gaps = try find_gaps(slots.size, most_strays, (a, b) => up.is_level(a, b))
    return Found.of(:level(newest.at), slots, gaps)
  }

  for column in @earlier {
    down = column.part(start, end)
    found = find_gaps(slots.size, most_strays, (a, b) => up.steps_up(a, b) & down.steps_up(b, a))
    if found is some(gaps) { return Found.of(:slope(newest.at, column.at), slots, gaps) }
  }

  none
}

data Ranks { first: [Int], second: [Int] }

inline fn Column.part(self, start: Size, end: Size) -> Ranks {
  second = if @own_second is some(own) { own[start..end] } else { @first[start..end] }
  Ranks { first: @first[start..end], second }
}

inline fn Ranks.is_level(self, a: Int, b: Int) -> Bool {
  (@first[a] == @first[b]) & (@second[a] == @second[b]) & (@second[a] == @first[b])
}

// Whether neither rank falls from `a` to `b`, and the pair (b, a) fails the inequality.
inline fn Ranks.steps_up(self, a: Int, b: Int) -> Bool {
  (@first[a] <= @first[b]) & (@second[a] <= @second[b]) & (@second[a] <= @first[b])
}

fn Found.of(shape: Shape, slots: [Int], gaps: [Gap]) -> Found {
  var strays = List<Int>()
  for gap in gaps { strays.extend(slots[gap.start..gap.end]) }
  Found { shape, chain: outside(slots, gaps), strays }
}

// Returns each pivot's span of a chain, or of what's left of one. Its pairs are those that meet the
// shape's conditions.
pub fn Shape.spans(
  self,
  conditions: [Condition],
  role: Role,
  pivots: [Int],
  chain: [Int],
) -> List<Span> {
  if pivots.is_empty() { return [] }

  // Along the chain, one test may begin to pass, and another stop.
  (opening, closing): (Test?, Test) = match self {
    :level(at) => (none, conditions[at].test(role))
    :slope(up, down) if role is :first => (conditions[up].test(role), conditions[down].test(role))
    :slope(up, down) => (conditions[down].test(role), conditions[up].test(role))
  }

  pivots.filter_map(pivot => {
    start = opening?.leading_count(pivot, chain, passing: false) else 0
    end = closing.leading_count(pivot, chain, passing: true)
    if start < end { Span { pivot, start, end } } else { none }
  })
}

// Whether the pairs in a span are known to meet a condition.
pub fn Shape.settles(self, condition: Int) -> Bool {
  match self {
    :level(at) => condition == at
    :slope(rising, falling) => condition == rising or condition == falling
  }
}

// Adds to `kept` the slots of the chain that are in some stray's span. The rest match nothing.
pub fn Found.keep_reached(self, conditions: [Condition], edit kept: List<Int>) {
  var spans = Role.all.flat_map(role => @shape.spans(conditions, role, @strays, @chain)), done = 0
  spans.sort_by_int(span => span.start)
  for span in spans {
    if span.end > done {
      kept.extend(@chain[max(span.start, done)..span.end])
      done = span.end
    }
  }
}
