// A plain version of the package, with its own proofs and none of the engine's code. It counts and
// lists violations, and weighs and picks suspects, but has no trust, doubt or reasons. Tests
// compare the two on lists that are too long to try every pair of.

import ./conflicts { Conflicts }
import ./counting
import ./listing
import ./picking
import ./ranks
import ./relation as relations { Condition, Relation, compares }

// One of :equal, :not_equal, :less, :at_most, :greater and :at_least.
pub type Comparison = relations.Comparison

// The positions of the `first` and the `second` record of a violation.
pub type Pair = listing.Pair

// An iterator over Pairs.
pub type Violations = listing.Violations

// A forbidden combination of a first and a second record. Two different records violate the rule if
// they meet all of its conditions.
pub type Rule<T> { records: [T], relation: Relation }
  claim @relation.first_count == @records.size and @relation.second_count == @records.size

// What the claims below mean by a violation. Each call that adds a condition says how it changes.
pub spec fn Rule.is_violation(self, first: Int, second: Int) -> Bool {
  first != second and @relation.has(first, second)
}

// This rule's violations are just those of an earlier one whose records pass a test.
pub spec fn Rule.narrows(self, earlier: Rule<T>, passes: fn(T, T) -> Bool) -> Bool {
  identical(@records, earlier.records) and every first, a in @records {
    every second, b in @records {
      @is_violation(first, second) == (earlier.is_violation(first, second) and passes(a, b))
    }
  }
}

// Starts a rule with no conditions, which forbids every pair. Each condition then narrows it.
pub fn Rule.over(records: [T]) -> Rule<T> {
  claim identical(result.records, records)
  claim every first: Int, second: Int {
    result.is_violation(first, second)
      == (first != second and 0 <= first < records.size and 0 <= second < records.size)
  }

  Rule { records, relation: Relation(records.size) }
}

// Adds the condition that the two records have the same value in a field.
pub fn Rule.same<T, K: Key + Copy>(take self, field: fn(T) -> K) -> Rule<T> {
  claim result.narrows(old self, (a, b) => field(a) == field(b))

  @with_one_field(:equal, ranks.by_equality(@records.map(field)))
}

// Adds the condition that the two records have different values in a field.
pub fn Rule.different<T, K: Key + Copy>(take self, field: fn(T) -> K) -> Rule<T> {
  claim result.narrows(old self, (a, b) => field(a) != field(b))

  @with_one_field(:not_equal, ranks.by_equality(@records.map(field)))
}

// Adds the condition that a field is less in the first record than in the second.
pub fn Rule.less<T, K: Ordered + Key + Copy>(take self, field: fn(T) -> K) -> Rule<T> {
  claim result.narrows(old self, (a, b) => field(a) < field(b))

  @with_one_field(:less, ranks.by_order(@records.map(field)))
}

// Adds the condition that a field is greater in the first record than in the second.
pub fn Rule.greater<T, K: Ordered + Key + Copy>(take self, field: fn(T) -> K) -> Rule<T> {
  claim result.narrows(old self, (a, b) => field(a) > field(b))

  @with_one_field(:greater, ranks.by_order(@records.map(field)))
}

// Adds the condition that a field of the first record equals another field of the second.
pub fn Rule.equal<T, K: Key + Copy>(take self, first: fn(T) -> K, second: fn(T) -> K) -> Rule<T> {
  claim result.narrows(old self, (a, b) => first(a) == second(b))

  @with_two_fields(:equal, ranks.by_equality(@records.map(first) + @records.map(second)))
}

// Adds the condition that a field of the first record differs from another field of the second.
pub fn Rule.not_equal<T, K: Key + Copy>(
  take self,
  first: fn(T) -> K,
  second: fn(T) -> K,
) -> Rule<T> {
  claim result.narrows(old self, (a, b) => first(a) != second(b))

  @with_two_fields(:not_equal, ranks.by_equality(@records.map(first) + @records.map(second)))
}

// Adds any comparison between a field of the first record and a field of the second.
pub fn Rule.compare<T, K: Ordered + Key + Copy>(
  take self,
  first: fn(T) -> K,
  comparison: Comparison,
  second: fn(T) -> K,
) -> Rule<T> {
  claim result.narrows(old self, (a, b) => compares(first(a), comparison, second(b)))

  @with_two_fields(comparison, ranks.by_order(@records.map(first) + @records.map(second)))
}

// Does what `compare` does, for floats. As usual, a NaN meets only :not_equal, and -0.0 equals 0.0.
// The other calls ask for a Key to keep floats out, since no rank can stand for a tuple with a NaN.
pub fn Rule.compare_floats(
  take self,
  first: fn(T) -> F64,
  comparison: Comparison,
  second: fn(T) -> F64,
) -> Rule<T> {
  claim result.narrows(old self, (a, b) => compares(first(a), comparison, second(b)))

  values = @records.map(first) + @records.map(second)
  var ranked = ranks.by_order(values.map(value => if value.is_nan() { 0.0 } else { value }))

  // A NaN goes beyond all the other ranks, at the end where an inequality can't hold.
  (low, high) = (-1, values.size)
  (first_nan, second_nan) = if comparison.allows_less { (high, low) } else { (low, high) }
  for at, value in values {
    if value.is_nan() {
      ranked[at] = if at < @records.size { first_nan } else { second_nan }
    }
  }

  @with_two_fields(comparison, ranked)
}

// Says whether the records at two positions violate the rule, in that order.
pub fn Rule.forbids(self, first: Int, second: Int) -> Bool {
  require 0 <= first < @records.size, 0 <= second < @records.size
  claim result == @is_violation(first, second)

  first != second and @relation.holds(first, second)
}

// Counts the violations, without listing them. If two records violate the rule in both orders, that
// counts as two.
pub fn Rule.count(self) -> Int {
  spec all = range_list(0, @records.size)
  claim result == all.sum(first => all.count(second => @is_violation(first, second)))

  counts = counting.matches_with_others(@relation)
  prove every first, count in counts { count == all.count(second => @is_violation(first, second)) }
  counts.sum()
}

// Returns an iterator that finds the violations as they're asked for, so a loop can stop early.
// They come in no useful order, but it's the same on every run.
pub fn Rule.violations(self) -> Violations {
  claim every first: Int, second: Int {
    result.times_left(first, second) == Int(@is_violation(first, second))
  }

  listing.violations(@relation)
}

// Returns the number of violations that each record is in, as the first or the second, under all of
// the rules. There has to be a rule, and they all have to be over the same records.
pub fn conflict_counts<T>(rules: [Rule<T>]) -> List<Int> {
  require rules.size > 0, rules.all(rule => rule.records.size == rules[0].records.size)
  claim result.size == rules[0].records.size
  claim every record, count in result { count == conflict_count(rules, record) }

  conflicts_of(rules).counts()
}

// Returns the positions of some records whose removal leaves no violation of any of the rules. None
// of them could be put back, and those in the most violations come first. The rules all have to be
// over the same records.
pub fn suspects<T>(rules: [Rule<T>]) -> List<Int> {
  require rules.all(rule => rule.records.size == rules[0].records.size)

  // Removing the suspects leaves no violation.
  claim every a: Int, b: Int {
    if in_conflict(rules, a, b) { result.has(a) or result.has(b) }
  }

  // Each suspect conflicts with a record that stays.
  claim every suspect in result {
    any other: Int { not result.has(other) and in_conflict(rules, suspect, other) }
  }

  // Each is named once, and those in the most violations come first.
  claim every later in 0..result.size {
    every earlier in 0..later {
      result[earlier] != result[later]
        and conflict_count(rules, result[earlier]) >= conflict_count(rules, result[later])
    }
  }

  picking.suspects(conflicts_of(rules))
}

fn conflicts_of<T>(rules: [Rule<T>]) -> Conflicts {
  claim rules.is_empty() or result.record_count == rules[0].records.size
  claim every a: Int, b: Int { result.clash(a, b) == in_conflict(rules, a, b) }
  claim every record: Int { result.count_for(record) == conflict_count(rules, record) }

  var all = Conflicts(if rules.is_empty() { 0 } else { rules[0].records.size })
  for done, rule in rules {
    invariant every a: Int, b: Int { all.clash(a, b) == in_conflict(rules[..done], a, b) }
    invariant every record: Int {
      all.count_for(record) == conflict_count(rules[..done], record)
    }

    spec before = all
    all.add(rule.relation)
    prove every record: Int {
      all.count_for(record) == before.count_for(record) + rule.violations_with(record)
    }
  }

  all
}

// Whether two records violate any of the rules, in either order.
pub spec fn in_conflict<T>(rules: [Rule<T>], a: Int, b: Int) -> Bool {
  any rule in rules { rule.is_violation(a, b) or rule.is_violation(b, a) }
}

pub spec fn conflict_count<T>(rules: [Rule<T>], record: Int) -> Int {
  rules.sum(rule => rule.violations_with(record))
}

pub spec fn Rule.violations_with(self, record: Int) -> Int {
  all = range_list(0, @records.size)
  all.count(other => @is_violation(record, other))
    + all.count(other => @is_violation(other, record))
}

fn Rule.with_one_field(take self, comparison: Comparison, take ranked: List<Int>) -> Rule<T> {
  @relation.add(Condition { comparison, first_ranks: ranked, second_ranks: ranked })
  self
}

// The two fields were ranked together, so `ranked` has all of the first and then all of the second.
fn Rule.with_two_fields(take self, comparison: Comparison, take ranked: List<Int>) -> Rule<T> {
  second_ranks = ranked.split_off(@records.size)
  @relation.add(Condition { comparison, first_ranks: ranked, second_ranks })
  self
}
