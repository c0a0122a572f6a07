// Finds the matches inside a block that needs no more dividing.

part proofs/sweep

import ./blocks { Block }
import ./ranks as ranking { is_in_order }
import ./relation { Condition, Relation }

// The run of a block's seconds that tie with one first. Those before it rank lower, and those after
// it rank higher.
data Tie { start: Size, end: Size }

spec fn are_ties(ties: [Tie], block: Block, condition: Condition) -> Bool {
  ties.size <= block.firsts.size and every at, tie in ties {
    condition.first_ranks.get(block.firsts[at]) is some(rank)
      and is_run_of(tie, rank, block.seconds, condition.second_ranks)
  }
}

spec fn is_run_of(tie: Tie, rank: Int, seconds: [Int], ranks: [Int]) -> Bool {
  tie.start <= tie.end <= seconds.size and every at, second in seconds {
    0 <= second < ranks.size
      and (at < tie.start) == (ranks[second] < rank)
      and (at < tie.end) == (ranks[second] <= rank)
  }
}

// A block that's ready to be read. If just the last condition is left, it has a Tie for each first.
// Otherwise it's narrow or has no condition left, and its pairs are taken one by one.
pub type Swept { pub readonly block: Block, ties: List<Tie>? }

pub spec fn Swept.is_valid(self, relation: Relation) -> Bool {
  @block.is_valid(relation) and match @ties {
    some(ties) => @block.met + 1 == relation.conditions.size
      and ties.size == @block.firsts.size
      and are_ties(ties, @block, relation.conditions[@block.met])
    none => true
  }
}

pub fn Swept.of(take block: Block, relation: Relation) -> Swept {
  proved require block.is_valid(relation)
  claim result.is_valid(relation) and result.block == old block

  if block.met + 1 != relation.conditions.size { return Swept { block, ties: none } }
  ties = find_ties(block, relation.conditions[block.met])
  Swept { block, ties }
}

// Counts the seconds that match the first at `at` in the block.
pub fn Swept.count(self, relation: Relation, at: Size) -> Int {
  proved require @is_valid(relation) and at < @block.firsts.size
  claim result
    == @block.seconds.count(second => relation.is_met_from(@block.met, @block.firsts[at], second))

  (first, seconds) = (@block.firsts[at], @block.seconds[..])
  if @block.met == relation.conditions.size { return seconds.size }
  ties = @ties else return seconds.count(second => relation.holds_from(@block.met, first, second))

  (tie, comparison) = (ties[at], relation.conditions[@block.met].comparison)
  proof three_runs(self, relation, at, tie)
  var count = 0
  if comparison.allows_greater { count += tie.start }
  if comparison.allows_tie { count += tie.end - tie.start }
  if comparison.allows_less { count += seconds.size - tie.end }
  count
}

// Returns the seconds that match the first at `at` in the block.
pub fn Swept.matches(self, relation: Relation, at: Size) -> List<Int> {
  proved require @is_valid(relation) and at < @block.firsts.size
  claim result
    == @block.seconds.filter(second => relation.is_met_from(@block.met, @block.firsts[at], second))

  (first, seconds) = (@block.firsts[at], @block.seconds[..])
  ties = @ties else return seconds.filter(second => relation.holds_from(@block.met, first, second))

  (tie, comparison) = (ties[at], relation.conditions[@block.met].comparison)
  proof three_runs(self, relation, at, tie)
  var found = List<Int>()
  if comparison.allows_greater { found.extend(seconds[..tie.start]) }
  if comparison.allows_tie { found.extend(seconds[tie.start..tie.end]) }
  if comparison.allows_less { found.extend(seconds[tie.end..]) }
  found
}

// Both sides are sorted, so the run only ever moves forward.
fn find_ties(block: Block, condition: Condition) -> List<Tie> {
  proved require is_in_order(block.firsts, condition.first_ranks)
  proved require is_in_order(block.seconds, condition.second_ranks)
  claim result.size == block.firsts.size and are_ties(result, block, condition)

  (seconds, ranks) = (block.seconds[..], condition.second_ranks[..])
  var ties = List<Tie>(), start = 0, end = 0
  for at, first in block.firsts {
    invariant ties.size == at and are_ties(ties, block, condition)
    invariant if at == 0 {
      start == 0 and end == 0
    } else {
      start == ties[at - 1].start and end == ties[at - 1].end
    }

    rank = condition.first_ranks[first]
    while start < seconds.size and ranks[seconds[start]] < rank {
      invariant start <= seconds.size and every passed in 0..start { ranks[seconds[passed]] < rank }

      start += 1
    }

    while end < seconds.size and ranks[seconds[end]] <= rank { end += 1 }
    ties.push(Tie { start, end })
  }

  ties
}
