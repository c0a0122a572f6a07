// Checks rules that forbid combinations of two records, such as a larger order costing less.
//
//     rule = Rule.over(orders)
//       .same(order => order.product)
//       .greater(order => order.quantity)
//       .less(order => order.cents)
//
// A record is named by its position in the list that the rule is over. The terms that the claims
// use, such as `in_conflict`, are defined in terms.stet.

pub module

part terms, proofs/forbidden

import ./engine/clashes
import ./engine/comparisons { compares }
import ./engine/counting
import ./engine/halving
import ./engine/index as indexes { Index }
import ./engine/listing
import ./engine/narrowing { Direction }
import ./engine/picking
import ./engine/tuning { Tuning }
import ./engine/turns
import ./engine/verdicts
import ./engine/weighing

// One of :equal, :not_equal, :less, :at_most, :greater and :at_least.
pub type Comparison = comparisons.Comparison

// The positions of the `first` and the `second` record of a violation.
pub type Pair = listing.Pair

// An iterator over Pairs.
pub type Violations = listing.Violations

// Either :suspects, with a Reason for each, or :refused, with a Refusal.
pub type Verdict = verdicts.Verdict

// A `suspect`, its `witness` and `is_witness_trusted`, with the first `rule` that the two violate
// and their `violation` of it.
pub type Reason = verdicts.Reason

// An `earlier` and a `later` trusted record, with the first `rule` that the two violate and their
// `violation` of it.
pub type Refusal = verdicts.Refusal

// A forbidden combination of a first and a second record. Two different records violate the rule if
// they meet all of its conditions.
pub type Rule<T> { records: [T], index: Index } where index.record_count() == records.size

// Starts a rule with no conditions, which forbids every pair. Each condition then narrows it.
pub fn Rule.over(records: [T]) -> Rule<T> {
  claim identical(result.records, records)
  claim every first: Int, second: Int {
    result.is_violation(first, second)
      == (first != second and 0 <= first < records.size and 0 <= second < records.size)
  }

  Rule { records, index: Index(records.size, Tuning {}) }
}

// Adds the condition that the two records have the same value in a field.
pub fn Rule.same<T, K: Key + Copy>(take self, field: fn(T) -> K) -> Rule<T> {
  claim result.narrows(old self, (a, b) => field(a) == field(b))

  @index.add_same(@records, field)
  self
}

// Adds the condition that the two records have different values in a field.
pub fn Rule.different<T, K: Key + Copy>(take self, field: fn(T) -> K) -> Rule<T> {
  claim result.narrows(old self, (a, b) => field(a) != field(b))

  @index.add_different(@records, field)
  self
}

// Adds the condition that a field is less in the first record than in the second.
pub fn Rule.less<T, K: Ordered + Key + Copy>(take self, field: fn(T) -> K) -> Rule<T> {
  claim result.narrows(old self, (a, b) => field(a) < field(b))

  @index.add_one_field(@records, field, :rising)
  self
}

// Adds the condition that a field is greater in the first record than in the second.
pub fn Rule.greater<T, K: Ordered + Key + Copy>(take self, field: fn(T) -> K) -> Rule<T> {
  claim result.narrows(old self, (a, b) => field(a) > field(b))

  @index.add_one_field(@records, field, :falling)
  self
}

// Adds the condition that a field of the first record equals another field of the second.
pub fn Rule.equal<T, K: Key + Copy>(take self, first: fn(T) -> K, second: fn(T) -> K) -> Rule<T> {
  claim result.narrows(old self, (a, b) => first(a) == second(b))

  @index.add_equality(@records, first, second, is_equal: true)
  self
}

// Adds the condition that a field of the first record differs from another field of the second.
pub fn Rule.not_equal<T, K: Key + Copy>(
  take self,
  first: fn(T) -> K,
  second: fn(T) -> K,
) -> Rule<T> {
  claim result.narrows(old self, (a, b) => first(a) != second(b))

  @index.add_equality(@records, first, second, is_equal: false)
  self
}

// Adds any comparison between a field of the first record and a field of the second.
pub fn Rule.compare<T, K: Ordered + Key + Copy>(
  take self,
  first: fn(T) -> K,
  comparison: Comparison,
  second: fn(T) -> K,
) -> Rule<T> {
  claim result.narrows(old self, (a, b) => compares(first(a), comparison, second(b)))

  add_comparison(edit @index, @records, first, comparison, second)
  self
}

// Does what `compare` does, for floats. As usual, a NaN meets only :not_equal, and -0.0 equals 0.0.
// The other calls ask for a Key to keep floats out, since no rank can stand for a tuple with a NaN.
pub fn Rule.compare_floats(
  take self,
  first: fn(T) -> F64,
  comparison: Comparison,
  second: fn(T) -> F64,
) -> Rule<T> {
  claim result.narrows(old self, (a, b) => compares(first(a), comparison, second(b)))

  // A NaN goes beyond all the other values, at the end where an inequality can't hold.
  nan = if comparison.allows_less { Int.max_value() } else { -Int.max_value() }
  add_comparison(
    edit @index,
    @records,
    record => float_key(first(record)) else nan,
    comparison,
    record => float_key(second(record)) else -nan,
  )

  self
}

// Says whether the records at two positions violate the rule, in that order.
pub fn Rule.forbids(self, first: Int, second: Int) -> Bool {
  require 0 <= first < @records.size, 0 <= second < @records.size
  claim result == @is_violation(first, second)

  first != second and @index.holds(first, second)
}

// Counts the violations, without listing them. If two records violate the rule in both orders, that
// counts as two.
pub fn Rule.count(self) -> Int {
  spec all = range_list(0, @records.size)
  claim result == all.sum(first => all.count(second => @is_violation(first, second)))

  prove every first in all {
    counting.times_first(@index, first) == all.count(second => @is_violation(first, second))
  }

  counting.count(@index)
}

// Returns an iterator that finds the violations as they're asked for, so a loop can stop early.
// They come in no useful order, but it's the same on every run.
pub fn Rule.violations(self) -> Violations {
  claim every first: Int, second: Int {
    result.times_left(first, second) == Int(@is_violation(first, second))
  }

  listing.violations(@index)
}

// Returns the number of violations that each record is in, as the first or the second, under all of
// the rules. There has to be a rule, and they all have to be over the same records.
pub fn conflict_counts<T>(rules: [Rule<T>]) -> List<Int> {
  require rules.size > 0, rules.all(rule => rule.records.size == rules[0].records.size)
  claim result.size == rules[0].records.size
  claim every record, count in result { count == conflict_count(rules, record) }

  counting.conflict_counts(indexes_of(rules), rules[0].records.size)
}

// Returns the positions of some records whose removal leaves no violation of any of the rules. None
// of them could be put back, and those in the most violations come first. The rules all have to be
// over the same records.
pub fn suspects<T>(rules: [Rule<T>]) -> List<Int> {
  require rules.all(rule => rule.records.size == rules[0].records.size)

  // Removing the suspects leaves no violation.
  claim every a: Int, b: Int {
    if in_conflict(rules, a, b) { result.has(a) or result.has(b) }
  }

  // A record is a suspect just if it conflicts with one that stays and has a better claim to.
  claim every record: Int {
    result.has(record) == any other: Int {
      not result.has(other)
        and in_conflict(rules, record, other)
        and is_preferred(rules, other, record)
    }
  }

  // Each is named once. Those in the most violations come first, and of two that tie, the later.
  claim every later in 0..result.size {
    every earlier in 0..later { is_named_before(rules, result[earlier], result[later]) }
  }

  // If removing a few records would do, the suspects can't be many.
  claim every wrong: [Int], bits: Int {
    if would_do(rules, wrong) and counts_fit_in(rules, bits) {
      result.size <= wrong.size * (1 + 2 * bits)
    }
  }

  if rules.is_empty() { return [] }
  all = indexes_of(rules)
  found = picking.suspects(all, rules[0].records.size)
  proof losers_are_suspects(rules, all, found)
  proof suspects_are_few(rules, all, found)
  found
}

// Picks suspects without blaming the records at some trusted positions, and gives a reason for
// each. Any record that conflicts with a trusted one is a suspect, and the rest are picked as
// `suspects` would if they were the whole list. It refuses if two trusted records conflict.
//
// Records that are doubted, and not trusted, have no say in any of that. Those that conflict with
// an undoubted record that stays are suspects, and the rest are picked last, on their own.
pub fn suspects_with_reasons<T>(rules: [Rule<T>], trusted: [Int], doubted: [Int] = []) -> Verdict {
  require rules.all(rule => rule.records.size == rules[0].records.size)
  require rules.is_empty() or trusted.all(record => 0 <= record < rules[0].records.size)
  require rules.is_empty() or doubted.all(record => 0 <= record < rules[0].records.size)

  // It refuses just if two trusted records conflict, and names the earliest that do.
  claim (result is :refused(_))
    == any record in trusted { conflicts_with_any(rules, record, trusted) }
  claim if result is :refused(refusal) { is_earliest_dispute(rules, trusted, refusal) }

  // A trusted record is never a suspect, and removing the suspects leaves no violation. So any
  // record that conflicts with a trusted one is a suspect.
  claim every record in trusted { not result.blames(record) }
  claim result is :refused(_) or every a: Int, b: Int {
    result.blames(a) or result.blames(b) or not in_conflict(rules, a, b)
  }

  // The remaining records that aren't doubted are picked as if they were the whole list.
  claim result is :refused(_)
    or is_picked_among(rules, remaining_undoubted(rules, trusted, doubted), result)

  // A doubted record that conflicts with an undoubted one that stays is a suspect.
  claim result is :refused(_) or every record in doubted {
    result.blames(record) or not is_outranked(rules, trusted, doubted, result, record)
  }

  // All the other doubted records are picked as if they were the whole list.
  claim result is :refused(_)
    or is_picked_among(rules, remaining_doubted(rules, trusted, doubted, result), result)

  // Each reason is a violation between its suspect and a record that stays.
  claim every reason in result.reasons() {
    has_earliest_witness(rules, trusted, result, reason)
      and is_first_violation(rules, reason.suspect, reason.witness, reason.rule, reason.violation)
  }

  // Each suspect is named once, in the same order as `suspects` uses.
  claim every later, reason in result.reasons() {
    every earlier in 0..later {
      is_named_before(rules, result.reasons()[earlier].suspect, reason.suspect)
    }
  }

  if rules.is_empty() { return :suspects([]) }
  (all, size) = (indexes_of(rules), rules[0].records.size)
  verdict = verdicts.verdict(all, size, trusted, doubted)
  proof verdict_carries_over(rules, all, trusted, doubted, verdict)
  verdict
}

// Does what `Rule.over` does with other sizes, for the tests.
internal fn Rule.tuned(records: [T], tuning: Tuning) -> Rule<T> {
  Rule { records, index: Index(records.size, tuning) }
}

internal fn Rule.record_count(self) -> Size { @records.size }

fn indexes_of<T>(rules: [Rule<T>]) -> List<read Index> {
  claim are_indexes_of(rules, result) and are_alike(rules, result)

  var all = List<read Index>()
  for rule in rules { all.push(rule.index) }
  proof indexes_are_alike(rules, all)
  all
}

inline fn add_comparison<T, K: Ordered + Key + Copy>(
  edit index: Index,
  records: [T],
  first: fn(T) -> K,
  comparison: Comparison,
  second: fn(T) -> K,
) {
  require records.size == index.record_count()
  claim index.narrows(
    old index,
    (a, b) => compares(first(records[a]), comparison, second(records[b])),
  )

  if comparison is :equal | :not_equal {
    index.add_equality(records, first, second, is_equal: comparison is :equal)
  } else {
    direction: Direction = if comparison.allows_less { :rising } else { :falling }
    index.add_two_fields(records, first, direction, comparison.allows_tie, second)
  }
}

// Returns an integer that compares as a float does, or none for a NaN.
fn float_key(value: F64) -> Int? {
  if value.is_nan() { return none }
  magnitude = Int(value.abs().bits())
  if value < 0.0 { -magnitude } else { magnitude }
}
