// Lists a relation's pairs as they're asked for.
import ./blocks { Block, Blocks }
import ./relation { Relation }
import ./sweep { Swept }

// The positions of two different records, in the order in which they violate a rule.
pub data Pair { first: Int, second: Int }

Pair is Ordered

// An iterator over a rule's violations. It only ever holds one record's pairs, so its memory
// doesn't grow with the number of violations.
pub type Violations {
  relation: read Relation,
  pending: Blocks,
  current: Swept,
  firsts_done: Size = 0,
  ready: List<Pair> = [],
}

pub fn violations(relation: Relation) -> Violations {
  current = Swept.of(Block { firsts: [], seconds: [], met: 0 }, relation)
  Violations { relation, pending: Blocks.of(relation), current }
}

pub Violations is Iterator {
  fn next(edit self) -> Pair? {
    while @ready.is_empty() {
      if @firsts_done < @current.block.firsts.size {
        @ready = pairs_of(@current, @relation, @firsts_done)
        @firsts_done += 1
      } else {
        @current = Swept.of(try @pending.next(@relation), @relation)
        @firsts_done = 0
      }
    }

    @ready.pop()
  }
}

// Returns the pairs of the first at `at` in a block, apart from the one with itself.
fn pairs_of(swept: Swept, relation: Relation, at: Size) -> List<Pair> {
  first = swept.block.firsts[at]
  swept.matches(relation, at)
    .filter(second => second != first)
    .map(second => Pair { first, second })
}
