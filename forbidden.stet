// Checks rules that forbid combinations of two records, such as a larger order costing less.
//
//     rule = Rule.over(orders)
//       .same(order => order.product)
//       .greater(order => order.quantity)
//       .less(order => order.cents)
//
// A record is named by its position in the list that the rule is over.

pub module

import ./engine/ranks
import ./engine/relation as relations { Condition, Relation }

// One of :equal, :not_equal, :less, :at_most, :greater and :at_least.
pub type Comparison = relations.Comparison

// A forbidden combination of a first and a second record. Two different records violate the rule if
// they meet all of its conditions.
pub type Rule<T> { records: [T], relation: Relation }

// Starts a rule with no conditions, which forbids every pair. Each condition then narrows it.
pub fn Rule.over(records: [T]) -> Rule<T> { Rule { records, relation: Relation(records.size) } }

// Adds the condition that the two records have the same value in a field.
pub fn Rule.same<T, K: Key + Copy>(take self, field: fn(T) -> K) -> Rule<T> {
  @with_one_field(:equal, ranks.by_equality(@records.map(field)))
}

// Adds the condition that the two records have different values in a field.
pub fn Rule.different<T, K: Key + Copy>(take self, field: fn(T) -> K) -> Rule<T> {
  @with_one_field(:not_equal, ranks.by_equality(@records.map(field)))
}

// Adds the condition that a field is less in the first record than in the second.
pub fn Rule.less<T, K: Ordered + Key + Copy>(take self, field: fn(T) -> K) -> Rule<T> {
  @with_one_field(:less, ranks.by_order(@records.map(field)))
}

// Adds the condition that a field is greater in the first record than in the second.
pub fn Rule.greater<T, K: Ordered + Key + Copy>(take self, field: fn(T) -> K) -> Rule<T> {
  @with_one_field(:greater, ranks.by_order(@records.map(field)))
}

// Says whether the records at two positions violate the rule, in that order.
pub fn Rule.forbids(self, first: Int, second: Int) -> Bool {
  require 0 <= first < @records.size, 0 <= second < @records.size

  first != second and @relation.holds(first, second)
}

fn Rule.with_one_field(take self, comparison: Comparison, take ranked: List<Int>) -> Rule<T> {
  @relation.add(Condition { comparison, first_ranks: ranked, second_ranks: ranked })
  self
}
