// Lists a relation's pairs as they're asked for.
import ./blocks { Block, Blocks }
import ./relation { Relation }
import ./sweep { Swept }

// The positions of two different records, in the order in which they violate a rule.
pub data Pair { first: Int, second: Int }

Pair is Ordered

// An iterator over a rule's violations. It only ever holds one record's pairs, so its memory
// doesn't grow with the number of violations.
pub type Violations {
  relation: read Relation,
  pending: Blocks,
  current: Swept,
  firsts_done: Size = 0,
  ready: List<Pair> = [],
}
  claim @pending.is_valid(@relation) and @current.is_valid(@relation)
  claim @firsts_done <= @current.block.firsts.size

// The number of times that the iterator has yet to return a pair.
pub spec fn Violations.times_left(self, first: Int, second: Int) -> Int {
  is_in_current = @current.block.finds(@relation, first, second)
    and @current.block.firsts[@firsts_done..].has(first)
  unsearched = @pending.times_left(@relation, first, second) + Int(is_in_current)
  times_in(@ready, first, second) + if first == second { 0 } else { unsearched }
}

spec fn times_in(pairs: [Pair], first: Int, second: Int) -> Int {
  pairs.count(pair => pair.first == first and pair.second == second)
}

pub fn violations(relation: Relation) -> Violations {
  claim every first: Int, second: Int {
    result.times_left(first, second) == Int(first != second and relation.has(first, second))
  }

  current = Swept.of(Block { firsts: [], seconds: [], met: 0 }, relation)
  Violations { relation, pending: Blocks.of(relation), current }
}

pub Violations is Iterator {
  fn next(edit self) -> Pair? {
    claim every first: Int, second: Int {
      (old self).times_left(first, second) == match result {
        some(pair) =>
          @times_left(first, second) + Int(pair.first == first and pair.second == second)
        none => 0
      }
    }

    while @ready.is_empty() {
      invariant every first: Int, second: Int {
        @times_left(first, second) == (old self).times_left(first, second)
      }

      if @firsts_done < @current.block.firsts.size {
        @ready = pairs_of(@current, @relation, @firsts_done)
        @firsts_done += 1
      } else {
        @current = Swept.of(try @pending.next(@relation), @relation)
        @firsts_done = 0
      }
    }

    @ready.pop()
  }
}

// Returns the pairs of the first at `at` in a block, apart from the one with itself.
fn pairs_of(swept: Swept, relation: Relation, at: Size) -> List<Pair> {
  proved require swept.is_valid(relation) and at < swept.block.firsts.size
  claim every a: Int, b: Int {
    times_in(result, a, b)
      == Int(a == swept.block.firsts[at] and a != b and swept.block.finds(relation, a, b))
  }

  first = swept.block.firsts[at]
  seconds = swept.matches(relation, at)

  var pairs = List<Pair>()
  for done, second in seconds {
    invariant every a: Int, b: Int {
      times_in(pairs, a, b) == Int(a == first and a != b and seconds[..done].has(b))
    }

    if second != first { pairs.push(Pair { first, second }) }
  }

  pairs
}
