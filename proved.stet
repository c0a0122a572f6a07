// This file is only here for its claims, and the package's users can't import it.

// These cover the whole package: each index, sum and conversion is in range, however narrow its
// type, and each loop and recursion ends. In forbidden.stet, they'd have each importer prove that
// again.
must only panic explicitly
must terminate

part proofs/proved

import ./engine/turns { precedes }
import ./engine/weighing
import ./forbidden {
  Comparison, Pair, Rule, Verdict, Violations, conflicts_with_any, in_conflict, is_doubted,
  is_named_before, is_outranked, remaining_records,
}

// A loop over a rule's violations meets each of them once, and nothing else.
pub fn all_violations(rule: Rule<Int>) -> List<Pair> {
  claim every first: Int, second: Int {
    result.count(pair => pair.first == first and pair.second == second)
      == Int(rule.is_violation(first, second))
  }

  // A record is never paired with itself.
  claim every pair in result { pair.first != pair.second }

  var found = List<Pair>()
  for next in rule.violations() {
    invariant every first: Int, second: Int {
      found.count(pair => pair.first == first and pair.second == second)
          + _rest.times_left(first, second)
        == Int(rule.is_violation(first, second))
    }

    found.push(next)
  }

  found
}

// A generic call is proved for the fields that it's given, so this gives each call several kinds.
pub data Sample { a: Int, b: Int, name: Text, other_name: Text, x: F64, y: F64 }

pub type Call = same | different | less | greater | equal | not_equal | compare(Comparison)
pub type Condition = on_ints(Call) | on_texts(Call) | on_floats(Comparison)

// A Map holds fewer than 2^32 keys, and a record may add two.
const most_records = (1 << 31) - 1

// Adding any condition to any rule never panics, even in std's code.
pub fn with_condition(take rule: Rule<Sample>, condition: Condition) -> Rule<Sample> {
  require rule.record_count() <= most_records
  claim never panics

  match condition {
    :on_ints(:same) => rule.same(row => row.a)
    :on_ints(:different) => rule.different(row => row.a)
    :on_ints(:less) => rule.less(row => row.a)
    :on_ints(:greater) => rule.greater(row => row.a)
    :on_ints(:equal) => rule.equal(row => row.a, row => row.b)
    :on_ints(:not_equal) => rule.not_equal(row => row.a, row => row.b)
    :on_ints(:compare(how)) => rule.compare(row => row.a, how, row => row.b)
    :on_texts(:same) => rule.same(row => row.name)
    :on_texts(:different) => rule.different(row => row.name)
    :on_texts(:less) => rule.less(row => row.name)
    :on_texts(:greater) => rule.greater(row => row.name)
    :on_texts(:equal) => rule.equal(row => row.name, row => row.other_name)
    :on_texts(:not_equal) => rule.not_equal(row => row.name, row => row.other_name)
    :on_texts(:compare(how)) => rule.compare(row => row.name, how, row => row.other_name)
    :on_floats(how) => rule.compare_floats(row => row.x, how, row => row.y)
  }
}

// The same, for the other kinds of field that the README names.
pub type Usd = Decimal(2)
pub type Status = open | shipped
pub data Invoice { number: (Text, Int), sent: Moment, total: Usd, status: Status? }
pub type InvoiceField = number | sent | total | status

pub fn with_invoice_field(
  take rule: Rule<Invoice>,
  field: InvoiceField,
  call: Call,
) -> Rule<Invoice> {
  require rule.record_count() <= most_records
  claim never panics

  match field {
    :number => with_call(rule, call, row => row.number)
    :sent => with_call(rule, call, row => row.sent)
    :total => with_call(rule, call, row => row.total)
    :status => match call {
      :same => rule.same(row => row.status)
      :different => rule.different(row => row.status)
      :equal => rule.equal(row => row.status, row => row.status)
      else => rule.not_equal(row => row.status, row => row.status)
    }
  }
}

inline fn with_call<K: Ordered + Key + Copy>(
  take rule: Rule<Invoice>,
  call: Call,
  field: pure fn(Invoice) -> K,
) -> Rule<Invoice> {
  match call {
    :same => rule.same(field)
    :different => rule.different(field)
    :less => rule.less(field)
    :greater => rule.greater(field)
    :equal => rule.equal(field, field)
    :not_equal => rule.not_equal(field, field)
    :compare(how) => rule.compare(field, how, field)
  }
}

// This brings the other calls under the `must` lines above.
pub fn other_calls(
  samples: [Sample],
  rules: [Rule<Sample>],
  pair: Pair,
  edit violations: Violations,
) {
  require rules.size > 0, rules.all(rule => rule.record_count() == samples.size)
  require 0 <= pair.first < samples.size, 0 <= pair.second < samples.size

  _ = Rule.over(samples)
  _ = rules[0].forbids(pair.first, pair.second)
  _ = rules[0].count()
  _ = rules[0].violations()
  _ = violations.next()
  _ = forbidden.conflict_counts(rules)
  _ = forbidden.suspects(rules)
  _ = forbidden.suspects_with_reasons(rules, [pair.first, pair.second], [pair.second])
}

// The records that trust doesn't settle get the suspects that they would in a list of their own.
pub fn with_and_without_trusted(
  rules: [Rule<Sample>],
  trusted: [Int],
  alone: [Rule<Sample>],
) -> (Verdict, List<Int>) {
  spec remaining = remaining_records(rules, trusted)

  require rules.all(rule => rule.record_count() == rules[0].record_count())
  require alone.all(rule => rule.record_count() == alone[0].record_count())
  require rules.is_empty() or trusted.all(record => 0 <= record < rules[0].record_count())
  claim if result.0 is :suspects(_) and are_just_for(alone, rules, remaining) {
    every at, record in remaining { result.0.blames(record) == result.1.has(at) }
  }

  (verdict, suspects) = (forbidden.suspects_with_reasons(rules, trusted), forbidden.suspects(alone))
  proof if verdict is :suspects(_) and are_just_for(alone, rules, remaining) {
    picked_alike(rules, remaining, verdict, alone, suspects)
  }

  (verdict, suspects)
}

// Doubted records never change which of the others are suspects, or whether there's a refusal.
pub fn with_and_without_doubted(
  rules: [Rule<Sample>],
  trusted: [Int],
  doubted: [Int],
  alone: [Rule<Sample>],
  trusted_alone: [Int],
) -> (Verdict, Verdict) {
  spec undoubted = undoubted_records(rules, trusted, doubted)
  spec is_same_list = are_just_for(alone, rules, undoubted)
    and every at, record in undoubted { trusted_alone.has(at) == trusted.has(record) }

  require rules.size > 0, rules.all(rule => rule.record_count() == rules[0].record_count())
  require alone.size > 0, alone.all(rule => rule.record_count() == alone[0].record_count())
  require trusted.all(record => 0 <= record < rules[0].record_count())
  require doubted.all(record => 0 <= record < rules[0].record_count())
  require trusted_alone.all(record => 0 <= record < alone[0].record_count())
  claim if is_same_list { (result.0 is :refused(_)) == (result.1 is :refused(_)) }
  claim if is_same_list {
    every at, record in undoubted { result.0.blames(record) == result.1.blames(at) }
  }

  verdict = forbidden.suspects_with_reasons(rules, trusted, doubted)
  verdict_alone = forbidden.suspects_with_reasons(alone, trusted_alone)
  proof if is_same_list {
    trust_carries_over(rules, trusted, doubted, alone, trusted_alone)
    prove (verdict is :refused(_)) == (verdict_alone is :refused(_))
    if verdict is :suspects(_) {
      blamed_alike(
        rules,
        undoubted,
        verdict,
        alone,
        remaining_records(alone, trusted_alone),
        verdict_alone,
      )
    }
  }

  (verdict, verdict_alone)
}

pub spec fn undoubted_records(rules: [Rule<Sample>], trusted: [Int], doubted: [Int]) -> [Int] {
  all = range_list(0, if rules.is_empty() { 0 } else { rules[0].record_count() })
  all.filter(record => trusted.has(record) or not doubted.has(record))
}

// No doubted record is blamed on account of an undoubted suspect: in a list without those, the same
// records are blamed.
pub fn with_and_without_undoubted_suspects(
  rules: [Rule<Sample>],
  trusted: [Int],
  doubted: [Int],
  mended: [Rule<Sample>],
  doubted_mended: [Int],
) -> (Verdict, Verdict) {
  require rules.size > 0, rules.all(rule => rule.record_count() == rules[0].record_count())
  require mended.size > 0, mended.all(rule => rule.record_count() == mended[0].record_count())
  require trusted.all(record => 0 <= record < rules[0].record_count())
  require doubted.all(record => 0 <= record < rules[0].record_count())
  require doubted_mended.all(record => 0 <= record < mended[0].record_count())
  claim if result.0 is :suspects(_) {
    rest = without_undoubted_suspects(rules, trusted, doubted, result.0)
    if are_just_for(mended, rules, rest) and doubts_alike(doubted_mended, rest, trusted, doubted) {
      every at, record in rest { result.0.blames(record) == result.1.blames(at) }
    }
  }

  verdict = forbidden.suspects_with_reasons(rules, trusted, doubted)
  verdict_mended = forbidden.suspects_with_reasons(mended, [], doubted_mended)

  spec rest = without_undoubted_suspects(rules, trusted, doubted, verdict)
  proof if verdict is :suspects(_)
      and are_just_for(mended, rules, rest)
      and doubts_alike(doubted_mended, rest, trusted, doubted) {
    undoubted_all_stay(mended, doubted_mended, verdict_mended)
    doubt_carries_over(rules, trusted, doubted, verdict, mended, doubted_mended, verdict_mended)
    spec places = forbidden.remaining_doubted(mended, [], doubted_mended, verdict_mended)
    blamed_alike(rules, rest, verdict, mended, places, verdict_mended)
  }

  (verdict, verdict_mended)
}

pub spec fn without_undoubted_suspects(
  rules: [Rule<Sample>],
  trusted: [Int],
  doubted: [Int],
  verdict: Verdict,
) -> [Int] {
  all = range_list(0, if rules.is_empty() { 0 } else { rules[0].record_count() })
  all.filter(record => is_doubted(trusted, doubted, record) or not verdict.blames(record))
}

// Whether these are the places of the doubted ones among some records.
pub spec fn doubts_alike(places: [Int], records: [Int], trusted: [Int], doubted: [Int]) -> Bool {
  every at, record in records { places.has(at) == is_doubted(trusted, doubted, record) }
}

// With nothing trusted, the suspects are the usual ones, in the usual order.
pub fn agrees_without_trust(rules: [Rule<Sample>]) -> Bool {
  require rules.all(rule => rule.record_count() == rules[0].record_count())
  claim result

  (verdict, suspects) = (forbidden.suspects_with_reasons(rules, []), forbidden.suspects(rules))
  :suspects(reasons) = verdict else return false
  blamed = reasons.map(reason => reason.suspect)

  spec all = range_list(0, if rules.is_empty() { 0 } else { rules[0].record_count() })
  prove remaining_records(rules, []) == all
  proof picked_alike(rules, all, verdict, rules, suspects)
  prove every record: Int { blamed.has(record) == verdict.blames(record) }
  proof named_alike(blamed, suspects, (a, b) => is_named_before(rules, a, b))
  blamed == suspects
}

// Whether these are the same rules as some others, over a list of just some of their records.
pub spec fn are_just_for(alone: [Rule<Sample>], rules: [Rule<Sample>], records: [Int]) -> Bool {
  alone.size == rules.size and every number, rule in alone {
    rule.record_count() == records.size and every a in 0..records.size {
      every b in 0..records.size {
        rule.is_violation(a, b) == rules[number].is_violation(records[a], records[b])
      }
    }
  }
}
