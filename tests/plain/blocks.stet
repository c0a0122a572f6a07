// Divides a relation's pairs into blocks that are quick to search, without looking at each pair.
//
// Each step settles one condition for many pairs at once. An equality groups a block by rank, and
// any other comparison halves it. The last condition is left for a sweep.
import ./ranks as ranking { is_in_order, sorted_positions }
import ./relation { Condition, Relation }

// With so few positions on one side, comparing each pair is quicker than dividing the block again.
const few = 4

// Every pair of a first and a second here meets the relation's first `met` conditions. Both lists
// are in order of their ranks in the last condition.
pub data Block { firsts: List<Int>, seconds: List<Int>, met: Size }

pub spec fn Block.is_valid(self, relation: Relation) -> Bool {
  @met <= relation.conditions.size and match relation.conditions.last() {
    some(last) =>
      is_in_order(@firsts, last.first_ranks) and is_in_order(@seconds, last.second_ranks)
    none => are_positions(@firsts, relation.first_count)
      and are_positions(@seconds, relation.second_count)
  }
}

pub spec fn are_positions(positions: [Int], count: Int) -> Bool {
  positions.all_distinct(at => at) and every at in positions { 0 <= at < count }
}

// Whether a search of the block would find a pair.
pub spec fn Block.finds(self, relation: Relation, first: Int, second: Int) -> Bool {
  @firsts.has(first) and @seconds.has(second) and relation.is_met_from(@met, first, second)
}

spec fn times_found(blocks: [Block], relation: Relation, first: Int, second: Int) -> Int {
  blocks.count(block => block.finds(relation, first, second))
}

// Between them, the parts find each of the block's pairs once, and no other pair.
spec fn Block.divides_into(self, parts: [Block], relation: Relation) -> Bool {
  (every part in parts { part.is_valid(relation) }) and every first: Int, second: Int {
    times_found(parts, relation, first, second) == Int(@finds(relation, first, second))
  }
}

// The blocks that are still to be searched. Each pair that's left is in exactly one of them.
pub type Blocks { pending: List<Block> }

pub spec fn Blocks.is_valid(self, relation: Relation) -> Bool {
  every block in @pending { block.is_valid(relation) }
}

pub spec fn Blocks.times_left(self, relation: Relation, first: Int, second: Int) -> Int {
  times_found(@pending, relation, first, second)
}

pub fn Blocks.of(relation: Relation) -> Blocks {
  claim result.is_valid(relation)
  claim every first: Int, second: Int {
    result.times_left(relation, first, second) == Int(relation.has(first, second))
  }

  // This is the only sort, since dividing a block keeps its order.
  (firsts, seconds) = match relation.conditions.last() {
    some(last) => (sorted_positions(last.first_ranks), sorted_positions(last.second_ranks))
    none => (ranking.positions(relation.first_count), ranking.positions(relation.second_count))
  }

  Blocks { pending: [Block { firsts, seconds, met: 0 }] }
}

// Returns a block that has at most one condition left, or few positions on one side.
pub fn Blocks.next(edit self, relation: Relation) -> Block? {
  proved require @is_valid(relation)
  claim @is_valid(relation)
  claim if result is some(block) { block.is_valid(relation) } else { @pending.is_empty() }
  claim every first: Int, second: Int {
    (old self).times_left(relation, first, second)
      == @times_left(relation, first, second)
        + Int(result is some(block) and block.finds(relation, first, second))
  }

  while @pending.pop() is some(block) {
    invariant every first: Int, second: Int {
      @times_left(relation, first, second) == (old self).times_left(relation, first, second)
    }

    is_narrow = min(block.firsts.size, block.seconds.size) <= few
    if is_narrow or block.met + 1 >= relation.conditions.size { return block }

    parts = if relation.conditions[block.met].comparison is :equal {
      groups(block, relation)
    } else {
      halves(block, relation)
    }

    @pending.append(parts)
  }

  none
}

// Settles an equality, with a block for each rank that both sides have.
fn groups(block: Block, relation: Relation) -> List<Block> {
  proved require block.is_valid(relation) and block.met < relation.conditions.size
  proved require relation.conditions[block.met].comparison is :equal
  claim block.divides_into(result, relation)

  condition = relation.conditions[block.met]
  first_groups = group(block.firsts, condition.first_ranks)
  second_groups = group(block.seconds, condition.second_ranks)

  var parts = List<Block>()
  for rank, firsts in first_groups {
    invariant every first: Int, second: Int {
      times_found(parts, relation, first, second)
        == Int(block.finds(relation, first, second) and not _rest.has(condition.first_ranks[first]))
    }

    if second_groups.get(rank) is some(seconds) {
      part = Block { firsts, seconds, met: block.met + 1 }
      prove firsts == block.firsts.filter(at => condition.first_ranks[at] == rank)
      prove seconds == block.seconds.filter(at => condition.second_ranks[at] == rank)
      prove part.is_valid(relation)

      parts.push(part)
    }
  }

  parts
}

// Returns the positions that have each rank, in their old order.
fn group(positions: [Int], ranks: [Int]) -> Map<Int, List<Int>> {
  proved require every at in positions { 0 <= at < ranks.size }
  claim every at in positions { result.has(ranks[at]) }
  claim every rank, members in result { members == positions.filter(at => ranks[at] == rank) }

  positions.group_by(at => ranks[at])
}

// Cuts both sides at the middle rank, which settles the condition for the pairs across the cut.
// Ranks that tie stay on the same side, until they're all that a block has.
fn halves(block: Block, relation: Relation) -> List<Block> {
  proved require block.is_valid(relation) and block.met < relation.conditions.size
  proved require block.firsts.size > 0
  claim block.divides_into(result, relation)

  condition = relation.conditions[block.met]
  (lowest, highest) = rank_range(block, condition)
  (comparison, met) = (condition.comparison, block.met)
  if lowest == highest {
    return if comparison.allows_tie { [Block { ..block, met: met + 1 }] } else { [] }
  }

  middle = lowest + (highest - lowest) / 2
  (low_firsts, high_firsts) = cut(block.firsts, condition.first_ranks, middle)
  (low_seconds, high_seconds) = cut(block.seconds, condition.second_ranks, middle)

  var parts: List<Block> = [
    Block { firsts: low_firsts, seconds: low_seconds, met },
    Block { firsts: high_firsts, seconds: high_seconds, met },
  ]

  if comparison.allows_less {
    parts.push(Block { firsts: low_firsts, seconds: high_seconds, met: met + 1 })
  }

  if comparison.allows_greater {
    parts.push(Block { firsts: high_firsts, seconds: low_seconds, met: met + 1 })
  }

  parts
}

// Returns the lowest and the highest rank on either side.
fn rank_range(block: Block, condition: Condition) -> (Int, Int) {
  claim every first in block.firsts { result.0 <= condition.first_ranks[first] <= result.1 }
  claim every second in block.seconds { result.0 <= condition.second_ranks[second] <= result.1 }

  var lowest = Int.max_value(), highest = Int.min_value()
  for first in block.firsts {
    rank = condition.first_ranks[first]
    (lowest, highest) = (min(lowest, rank), max(highest, rank))
  }

  for second in block.seconds {
    rank = condition.second_ranks[second]
    (lowest, highest) = (min(lowest, rank), max(highest, rank))
  }

  (lowest, highest)
}

// Returns the positions whose rank is at most `middle`, and the others, each in their old order.
fn cut(positions: [Int], ranks: [Int], middle: Int) -> (List<Int>, List<Int>) {
  proved require every at in positions { 0 <= at < ranks.size }
  claim result.0 == positions.filter(at => ranks[at] <= middle)
  claim result.1 == positions.filter(at => ranks[at] > middle)

  var low = List<Int>(), high = List<Int>()
  for position in positions {
    if ranks[position] <= middle { low.push(position) } else { high.push(position) }
  }

  (low, high)
}
