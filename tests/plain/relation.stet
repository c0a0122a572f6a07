// A rule with its records' values replaced by ranks, so that the searches only deal in integers.

// How the first record's value has to compare with the second's.
pub table Comparison | allows_less: Bool | allows_tie: Bool | allows_greater: Bool {
  equal              | false             | true             | false
  not_equal          | true              | false            | true
  less               | true              | false            | false
  at_most            | true              | true             | false
  greater            | false             | false            | true
  at_least           | false             | true             | true
}

// What a comparison means, in the language's own operators.
pub spec fn compares<K: Ordered + Exact>(a: K, comparison: Comparison, b: K) -> Bool {
  match comparison {
    :equal => a == b
    :not_equal => a != b
    :less => a < b
    :at_most => a <= b
    :greater => a > b
    :at_least => a >= b
  }
}

// The same comparison, seen from the other record.
table flipped(comparison: Comparison) -> Comparison {
  :equal     => :equal
  :not_equal => :not_equal
  :less      => :greater
  :at_most   => :at_least
  :greater   => :less
  :at_least  => :at_most
}

// One comparison, with each record's rank as the first of a pair and as the second.
pub data Condition { comparison: Comparison, first_ranks: List<Int>, second_ranks: List<Int> }

pub spec fn Condition.is_met(self, first: Int, second: Int) -> Bool {
  0 <= first < @first_ranks.size
    and 0 <= second < @second_ranks.size
    and compares(@first_ranks[first], @comparison, @second_ranks[second])
}

fn Condition.holds(self, first: Int, second: Int) -> Bool {
  claim result == @is_met(first, second)

  (first_rank, second_rank) = (@first_ranks[first], @second_ranks[second])
  if first_rank < second_rank { return @comparison.allows_less }
  if first_rank > second_rank { return @comparison.allows_greater }
  @comparison.allows_tie
}

// The pairs of positions that meet all of some conditions. A position may match itself here.
pub type Relation {
  pub readonly first_count: Size,
  pub readonly second_count: Size,
  pub readonly conditions: List<Condition>,
}
  claim every condition in @conditions {
    condition.first_ranks.size == @first_count and condition.second_ranks.size == @second_count
  }

pub spec fn Relation.has(self, first: Int, second: Int) -> Bool {
  0 <= first < @first_count and 0 <= second < @second_count and @is_met_from(0, first, second)
}

pub spec fn Relation.is_met_from(self, met: Int, first: Int, second: Int) -> Bool {
  every at, condition in @conditions { at < met or condition.is_met(first, second) }
}

// Returns the relation that holds for every pair.
pub fn Relation.new(size: Size) -> Relation {
  claim result.first_count == size and result.second_count == size and result.conditions.is_empty()

  Relation { first_count: size, second_count: size, conditions: [] }
}

pub fn Relation.add(edit self, take condition: Condition) {
  require condition.first_ranks.size == @first_count, condition.second_ranks.size == @second_count
  claim @first_count == old @first_count and @second_count == old @second_count
  claim every first: Int, second: Int {
    @has(first, second) == ((old self).has(first, second) and (old condition).is_met(first, second))
  }

  // A search takes the conditions in order, and equalities rule out the most for the least work.
  at = if condition.comparison is :equal { 0 } else { @conditions.size }
  @conditions.insert(at, condition)
}

pub fn Relation.holds(self, first: Int, second: Int) -> Bool {
  require 0 <= first < @first_count, 0 <= second < @second_count
  claim result == @has(first, second)

  @holds_from(0, first, second)
}

// Says whether a pair meets the conditions that come after the first `met`.
pub fn Relation.holds_from(self, met: Size, first: Int, second: Int) -> Bool {
  claim result == @is_met_from(met, first, second)

  every at in met..@conditions.size { @conditions[at].holds(first, second) }
}

// Returns the relation with each pair the other way round.
pub fn Relation.mirrored(self) -> Relation {
  claim result.first_count == @second_count and result.second_count == @first_count
  claim every first: Int, second: Int { result.has(first, second) == @has(second, first) }

  conditions = @conditions.map(condition => Condition {
    comparison: flipped(condition.comparison),
    first_ranks: condition.second_ranks,
    second_ranks: condition.first_ranks,
  })

  Relation { first_count: @second_count, second_count: @first_count, conditions }
}

// Returns the relation for just some firsts and seconds, numbered by their places in those lists.
pub fn Relation.between(self, firsts: [Int], seconds: [Int]) -> Relation {
  require firsts.all(first => 0 <= first < @first_count)
  require seconds.all(second => 0 <= second < @second_count)
  claim result.first_count == firsts.size and result.second_count == seconds.size
  claim every a, first in firsts {
    every b, second in seconds { result.has(a, b) == @has(first, second) }
  }

  conditions = @conditions.map(condition => Condition {
    comparison: condition.comparison,
    first_ranks: firsts.map(first => condition.first_ranks[first]),
    second_ranks: seconds.map(second => condition.second_ranks[second]),
  })

  Relation { first_count: firsts.size, second_count: seconds.size, conditions }
}
