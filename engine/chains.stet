// When few records are wrong, most of a group can be lined up in a *chain*, no two of whose slots
// match. Every violation then involves one of the rest, its *strays*, and the part of the chain
// that a stray can match is a single span.
import ./conditions as conditioning { Condition, Role, Test }
import ./panels { Span }
import ./runs { long_run }

// Why a chain has no matches, with the positions of the conditions that rule them out.
// - `level`: all of its ranks tie in a condition that wants them to differ.
// - `slope`: its ranks never fall in the first inequality, and never rise in the second. One fails
//   if a pair's first slot is the later in the chain, and the other if it's the earlier.
pub type Shape = level(Size) | slope(Size, Size)

// Whether the slots from `start` up to `end` are a chain of this shape.
pub spec fn Shape.describes(self, conditions: [Condition], start: Int, end: Int) -> Bool {
  match self {
    :level(at) => conditions.get(at) is some(level)
      and level.wanted is :not_equal
      and every slot in start + 1..end {
        is_step_up(level, slot - 1, slot) and is_step_up(level, slot, slot - 1)
      }
    :slope(up, down) => conditions.get(up) is some(rising)
      and conditions.get(down) is some(falling)
      and rising.wanted is :less
      and falling.wanted is :less
      and every slot in start + 1..end {
        is_step_up(rising, slot - 1, slot) and is_step_up(falling, slot, slot - 1)
      }
  }
}

spec fn is_step_up(condition: Condition, from: Int, to: Int) -> Bool {
  condition.first_ranks.get(from) <= condition.first_ranks.get(to)
    and condition.second_ranks().get(from) <= condition.second_ranks().get(to)
    and not condition.holds(to, from)
}

pub data Found { shape: Shape, chain: List<Int>, strays: List<Int> }

// Looks for a chain that the newest condition has made, and that has most of a group's slots. If
// that's an inequality, the slots should be in order of their ranks in it.
pub fn find(conditions: [Condition], slots: [Int]) -> Found? {
  (newest, last) = (try conditions.last(), conditions.size - 1)
  if newest.wanted is :not_equal {
    return with_ranks(newest, slots, (first, second) => {
      line_up(
        :level(last),
        slots,
        (a, b) => (first[a] == first[b]) & (first[a] == second[b]) & (first[b] == second[a]),
      )
    })
  }

  for at, earlier in reverse conditions[..last] {
    if newest.wanted is :less and earlier.wanted is :less {
      if take find_slope(:slope(last, at), newest, earlier, slots) is some(found) { return found }
    }
  }

  none
}

fn find_slope(shape: Shape, rising: Condition, falling: Condition, slots: [Int]) -> Found? {
  with_ranks(rising, slots, (up_first, up_second) => {
    with_ranks(falling, slots, (down_first, down_second) => {
      line_up(shape, slots, (a, b) => {
        never_falls(up_first, up_second, a, b) & never_falls(down_first, down_second, b, a)
      })
    })
  })
}

// Whether neither rank falls from `a` to `b`, and the pair (b, a) fails the inequality.
inline fn never_falls(first: [Int], second: [Int], a: Int, b: Int) -> Bool {
  (first[a] <= first[b]) & (second[a] <= second[b]) & (second[a] <= first[b])
}

// Passes `f` the slots' ranks as firsts and as seconds.
inline fn with_ranks(condition: Condition, slots: [Int], f: fn([Int], [Int]) -> Found?) -> Found? {
  first = condition.first_ranks.gather(slots)
  match condition.own_second_ranks {
    some(ranks) => f(first, ranks.gather(slots))
    none => f(first, first)
  }
}

// Chains the slots, in their order. `may_follow` takes two positions in `slots`, and is transitive.
inline fn line_up(shape: Shape, slots: [Int], may_follow: fn(Int, Int) -> Bool) -> Found? {
  (chain, strays) = try long_run(slots.size, slots.size / 4, may_follow)
  Found { shape, chain: chain.map(at => slots[at]), strays: strays.map(at => slots[at]) }
}

// Returns each pivot's span of a chain, or of what's left of one. Its pairs are those that meet the
// shape's conditions.
pub fn Shape.spans(
  self,
  conditions: [Condition],
  role: Role,
  pivots: [Int],
  chain: [Int],
) -> List<Span> {
  pivots.filter_map(pivot => {
    (start, end) = match self {
      :level(at) => (0, passing_prefix(conditions[at].test(role), pivot, chain))
      :slope(rising, falling) => {
        (opens, closes) = if role is :first { (rising, falling) } else { (falling, rising) }
        opening = conditions[opens].test(role)
        (
          chain.partition_point(other => not opening.passes(pivot, other)),
          passing_prefix(conditions[closes].test(role), pivot, chain),
        )
      }
    }

    if start < end { Span { pivot, start, end } } else { none }
  })
}

fn passing_prefix(test: Test, pivot: Int, chain: [Int]) -> Int {
  chain.partition_point(other => test.passes(pivot, other))
}

// Whether the pairs in a span are known to meet a condition.
pub fn Shape.settles(self, condition: Int) -> Bool {
  match self {
    :level(at) => condition == at
    :slope(rising, falling) => condition == rising or condition == falling
  }
}

// Adds to `kept` the slots of the chain that are in some stray's span. The rest match nothing.
pub fn Found.keep_reached(self, conditions: [Condition], edit kept: List<Int>) {
  var spans = Role.all.flat_map(role => @shape.spans(conditions, role, @strays, @chain)), done = 0
  spans.sort_by_int(span => span.start)
  for span in spans {
    if span.end > done {
      kept.extend(@chain[max(span.start, done)..span.end])
      done = span.end
    }
  }
}
