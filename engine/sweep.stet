// Finds the matches inside a block that needs no more dividing.
import ./blocks { Block }
import ./relation { Condition, Relation }

// The run of a block's seconds that tie with one first. Those before it rank lower, and those after
// it rank higher.
data Tie { start: Size, end: Size }

// A block that's ready to be read. If just the last condition is left, it has a Tie for each first.
// Otherwise it's narrow or has no condition left, and its pairs are taken one by one.
pub type Swept { pub readonly block: Block, ties: List<Tie>? }

pub fn Swept.of(take block: Block, relation: Relation) -> Swept {
  if block.met + 1 != relation.conditions.size { return Swept { block, ties: none } }
  ties = find_ties(block, relation.conditions[block.met])
  Swept { block, ties }
}

// Counts the seconds that match the first at `at` in the block.
pub fn Swept.count(self, relation: Relation, at: Size) -> Int {
  (first, seconds) = (@block.firsts[at], @block.seconds[..])
  if @block.met == relation.conditions.size { return seconds.size }
  ties = @ties else return seconds.count(second => relation.holds_from(@block.met, first, second))

  (tie, comparison) = (ties[at], relation.conditions[@block.met].comparison)
  var count = 0
  if comparison.allows_greater { count += tie.start }
  if comparison.allows_tie { count += tie.end - tie.start }
  if comparison.allows_less { count += seconds.size - tie.end }
  count
}

// Returns the seconds that match the first at `at` in the block.
pub fn Swept.matches(self, relation: Relation, at: Size) -> List<Int> {
  (first, seconds) = (@block.firsts[at], @block.seconds[..])
  ties = @ties else return seconds.filter(second => relation.holds_from(@block.met, first, second))

  (tie, comparison) = (ties[at], relation.conditions[@block.met].comparison)
  var found = List<Int>()
  if comparison.allows_greater { found.extend(seconds[..tie.start]) }
  if comparison.allows_tie { found.extend(seconds[tie.start..tie.end]) }
  if comparison.allows_less { found.extend(seconds[tie.end..]) }
  found
}

// Both sides are sorted, so the run only ever moves forward.
fn find_ties(block: Block, condition: Condition) -> List<Tie> {
  (seconds, ranks) = (block.seconds[..], condition.second_ranks[..])
  var ties = List<Tie>(), start = 0, end = 0
  for first in block.firsts {
    rank = condition.first_ranks[first]
    while start < seconds.size and ranks[seconds[start]] < rank { start += 1 }
    while end < seconds.size and ranks[seconds[end]] <= rank { end += 1 }
    ties.push(Tie { start, end })
  }

  ties
}
