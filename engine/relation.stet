// A rule with its records' values replaced by ranks, so that the searches only deal in integers.

// How the first record's value has to compare with the second's.
pub table Comparison | allows_less: Bool | allows_tie: Bool | allows_greater: Bool {
  equal              | false             | true             | false
  not_equal          | true              | false            | true
  less               | true              | false            | false
  at_most            | true              | true             | false
  greater            | false             | false            | true
  at_least           | false             | true             | true
}

// The same comparison, seen from the other record.
table flipped(comparison: Comparison) -> Comparison {
  :equal     => :equal
  :not_equal => :not_equal
  :less      => :greater
  :at_most   => :at_least
  :greater   => :less
  :at_least  => :at_most
}

// One comparison, with each record's rank as the first of a pair and as the second.
pub data Condition { comparison: Comparison, first_ranks: List<Int>, second_ranks: List<Int> }

pub fn Condition.holds(self, first: Int, second: Int) -> Bool {
  (first_rank, second_rank) = (@first_ranks[first], @second_ranks[second])
  if first_rank < second_rank { return @comparison.allows_less }
  if first_rank > second_rank { return @comparison.allows_greater }
  @comparison.allows_tie
}

// The pairs of positions that meet all of some conditions. A position may match itself here.
pub type Relation {
  pub readonly first_count: Size,
  pub readonly second_count: Size,
  pub readonly conditions: List<Condition>,
}

// Returns the relation that holds for every pair.
pub fn Relation.new(size: Size) -> Relation {
  Relation { first_count: size, second_count: size, conditions: [] }
}

pub fn Relation.add(edit self, take condition: Condition) {
  require condition.first_ranks.size == @first_count, condition.second_ranks.size == @second_count

  // A search takes the conditions in order, and equalities rule out the most for the least work.
  at = if condition.comparison is :equal { 0 } else { @conditions.size }
  @conditions.insert(at, condition)
}

pub fn Relation.holds(self, first: Int, second: Int) -> Bool { @holds_from(0, first, second) }

// Says whether a pair meets the conditions that come after the first `met`.
pub fn Relation.holds_from(self, met: Size, first: Int, second: Int) -> Bool {
  every at in met..@conditions.size { @conditions[at].holds(first, second) }
}

// Returns the relation with each pair the other way round.
pub fn Relation.mirrored(self) -> Relation {
  conditions = @conditions.map(condition => Condition {
    comparison: flipped(condition.comparison),
    first_ranks: condition.second_ranks,
    second_ranks: condition.first_ranks,
  })

  Relation { first_count: @second_count, second_count: @first_count, conditions }
}

// Returns the relation for just some firsts and seconds, numbered by their places in those lists.
pub fn Relation.between(self, firsts: [Int], seconds: [Int]) -> Relation {
  conditions = @conditions.map(condition => Condition {
    comparison: condition.comparison,
    first_ranks: firsts.map(first => condition.first_ranks[first]),
    second_ranks: seconds.map(second => condition.second_ranks[second]),
  })

  Relation { first_count: firsts.size, second_count: seconds.size, conditions }
}
