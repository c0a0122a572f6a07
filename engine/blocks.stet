// Divides a relation's pairs into blocks that are quick to search, without looking at each pair.
//
// Each step settles one condition for many pairs at once. An equality groups a block by rank, and
// any other comparison halves it. The last condition is left for a sweep.
import ./relation { Condition, Relation }

// With so few positions on one side, comparing each pair is quicker than dividing the block again.
const few = 4

// Every pair of a first and a second here meets the relation's first `met` conditions. Both lists
// are in order of their ranks in the last condition.
pub data Block { firsts: List<Int>, seconds: List<Int>, met: Size }

// The blocks that are still to be searched. Each pair that's left is in exactly one of them.
pub type Blocks { pending: List<Block> }

pub fn Blocks.of(relation: Relation) -> Blocks {
  var firsts = List.filled_by(relation.first_count, at => at)
  var seconds = List.filled_by(relation.second_count, at => at)

  // This is the only sort, since dividing a block keeps its order.
  if relation.conditions.last() is some(last) {
    firsts.sort_by_int(first => last.first_ranks[first])
    seconds.sort_by_int(second => last.second_ranks[second])
  }

  Blocks { pending: [Block { firsts, seconds, met: 0 }] }
}

// Returns a block that has at most one condition left, or few positions on one side.
pub fn Blocks.next(edit self, relation: Relation) -> Block? {
  while @pending.pop() is some(block) {
    is_narrow = min(block.firsts.size, block.seconds.size) <= few
    if is_narrow or block.met + 1 >= relation.conditions.size { return block }

    condition = relation.conditions[block.met]
    parts = if condition.comparison is :equal {
      groups(block, condition)
    } else {
      halves(block, condition)
    }

    @pending.append(parts)
  }

  none
}

// Settles an equality, with a block for each rank that both sides have.
fn groups(block: Block, condition: Condition) -> List<Block> {
  first_groups = block.firsts.group_by(first => condition.first_ranks[first])
  second_groups = block.seconds.group_by(second => condition.second_ranks[second])

  var parts = List<Block>()
  for rank, firsts in first_groups {
    if second_groups.get(rank) is some(seconds) {
      parts.push(Block { firsts, seconds, met: block.met + 1 })
    }
  }

  parts
}

// Cuts both sides at the middle rank, which settles the condition for the pairs across the cut.
// Ranks that tie stay on the same side, until they're all that a block has.
fn halves(block: Block, condition: Condition) -> List<Block> {
  (lowest, highest) = rank_range(block, condition)
  (comparison, met) = (condition.comparison, block.met)
  if lowest == highest {
    return if comparison.allows_tie { [Block { ..block, met: met + 1 }] } else { [] }
  }

  middle = lowest + (highest - lowest) / 2
  (low_firsts, high_firsts) = cut(block.firsts, condition.first_ranks, middle)
  (low_seconds, high_seconds) = cut(block.seconds, condition.second_ranks, middle)

  var parts: List<Block> = [
    Block { firsts: low_firsts, seconds: low_seconds, met },
    Block { firsts: high_firsts, seconds: high_seconds, met },
  ]

  if comparison.allows_less {
    parts.push(Block { firsts: low_firsts, seconds: high_seconds, met: met + 1 })
  }

  if comparison.allows_greater {
    parts.push(Block { firsts: high_firsts, seconds: low_seconds, met: met + 1 })
  }

  parts
}

// Returns the lowest and the highest rank on either side.
fn rank_range(block: Block, condition: Condition) -> (Int, Int) {
  var lowest = Int.max_value(), highest = Int.min_value()
  for first in block.firsts {
    rank = condition.first_ranks[first]
    (lowest, highest) = (min(lowest, rank), max(highest, rank))
  }

  for second in block.seconds {
    rank = condition.second_ranks[second]
    (lowest, highest) = (min(lowest, rank), max(highest, rank))
  }

  (lowest, highest)
}

// Returns the positions whose rank is at most `middle`, and the others, each in their old order.
fn cut(positions: [Int], ranks: [Int], middle: Int) -> (List<Int>, List<Int>) {
  var low = List<Int>(), high = List<Int>()
  for position in positions {
    if ranks[position] <= middle { low.push(position) } else { high.push(position) }
  }

  (low, high)
}
