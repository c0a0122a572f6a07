// The terms that the claims in forbidden.stet use. A program's own claims can use the `pub` ones
// too, as in `forbidden.in_conflict(rules, a, b)`. None of this is built.

part of forbidden

// What the claims mean by a violation. Each call that adds a condition says how it changes.
pub spec fn Rule.is_violation(self, first: Int, second: Int) -> Bool {
  0 <= first < @records.size
    and 0 <= second < @records.size
    and first != second
    and @index.pairs(first, second)
}

// This rule's violations are just those of an earlier one whose records pass a test.
pub spec fn Rule.narrows(self, earlier: Rule<T>, passes: fn(T, T) -> Bool) -> Bool {
  identical(@records, earlier.records) and every first, a in @records {
    every second, b in @records {
      @is_violation(first, second) == (earlier.is_violation(first, second) and passes(a, b))
    }
  }
}

// Whether two records violate any of the rules, in either order.
pub spec fn in_conflict<T>(rules: [Rule<T>], a: Int, b: Int) -> Bool {
  any rule in rules { rule.is_violation(a, b) or rule.is_violation(b, a) }
}

pub spec fn conflicts_with_any<T>(rules: [Rule<T>], record: Int, others: [Int]) -> Bool {
  any other in others { in_conflict(rules, record, other) }
}

pub spec fn conflict_count<T>(rules: [Rule<T>], record: Int) -> Int {
  rules.sum(rule => rule.violations_with(record))
}

pub spec fn Rule.violations_with(self, record: Int) -> Int {
  all = range_list(0, @records.size)
  all.count(other => @is_violation(record, other))
    + all.count(other => @is_violation(other, record))
}

// These are for `suspects`.

// Whether one record has a better claim to stay than another: it weighs less, or it weighs the same
// and is earlier in the list.
pub spec fn is_preferred<T>(rules: [Rule<T>], record: Int, other: Int) -> Bool {
  (own, others) = (weight(rules, record), weight(rules, other))
  own < others or (own == others and record < other)
}

// The violations that a record is in, apart from those that a far worse record accounts for.
pub spec fn weight<T>(rules: [Rule<T>], record: Int) -> Int {
  weighing.weights(violation_table(rules)).get(record) else 0
}

internal spec fn violation_table<T>(rules: [Rule<T>]) -> weighing.Table {
  all = range_list(0, if rules.is_empty() { 0 } else { rules[0].records.size })
  all.map(a => all.map(b => violations_between(rules, a, b)))
}

internal spec fn violation_table_among<T>(rules: [Rule<T>], records: [Int]) -> weighing.Table {
  records.map(a => records.map(b => violations_between(rules, a, b)))
}

internal spec fn violations_between<T>(rules: [Rule<T>], a: Int, b: Int) -> Int {
  rules.sum(rule => Int(rule.is_violation(a, b)) + Int(rule.is_violation(b, a)))
}

// Whether one suspect is listed before another: it's in more violations, or it's in as many and is
// later in the list.
pub spec fn is_named_before<T>(rules: [Rule<T>], record: Int, other: Int) -> Bool {
  (own, others) = (conflict_count(rules, record), conflict_count(rules, other))
  own > others or (own == others and record > other)
}

// Whether these are different records, whose removal leaves no violation.
pub spec fn would_do<T>(rules: [Rule<T>], records: [Int]) -> Bool {
  records.all_distinct(record => record)
    and (every rule in rules {
      every record in records { 0 <= record < rule.records.size }
    })
    and every a: Int, b: Int {
      if in_conflict(rules, a, b) { records.has(a) or records.has(b) } else { true }
    }
}

pub spec fn counts_fit_in<T>(rules: [Rule<T>], bits: Int) -> Bool {
  0 <= bits < 64 and every record: Int { conflict_count(rules, record) < 1 << bits }
}

// The rest are for `suspects_with_reasons`.

// The records that neither are trusted nor conflict with one that is, in their order.
pub spec fn remaining_records<T>(rules: [Rule<T>], trusted: [Int]) -> [Int] {
  all = range_list(0, if rules.is_empty() { 0 } else { rules[0].records.size })
  all.filter(record => not trusted.has(record) and not conflicts_with_any(rules, record, trusted))
}

pub spec fn remaining_undoubted<T>(rules: [Rule<T>], trusted: [Int], doubted: [Int]) -> [Int] {
  // A caller who doubts nothing can leave doubt out of their own claims.
  claim if doubted.is_empty() { result == remaining_records(rules, trusted) }

  remaining_records(rules, trusted).filter(record => not doubted.has(record))
}

pub spec fn is_doubted(trusted: [Int], doubted: [Int], record: Int) -> Bool {
  doubted.has(record) and not trusted.has(record)
}

// Whether a record is doubted, and conflicts with an undoubted one that stays.
pub spec fn is_outranked<T>(
  rules: [Rule<T>],
  trusted: [Int],
  doubted: [Int],
  verdict: Verdict,
  record: Int,
) -> Bool {
  is_doubted(trusted, doubted, record) and any other: Int {
    in_conflict(rules, record, other)
      and not is_doubted(trusted, doubted, other)
      and not verdict.blames(other)
  }
}

pub spec fn remaining_doubted<T>(
  rules: [Rule<T>],
  trusted: [Int],
  doubted: [Int],
  verdict: Verdict,
) -> [Int] {
  all = range_list(0, if rules.is_empty() { 0 } else { rules[0].records.size })
  all.filter(record => {
    is_doubted(trusted, doubted, record)
      and not is_outranked(rules, trusted, doubted, verdict, record)
  })
}

// Whether each of some records is blamed just if it conflicts with one of them that stays and has a
// better claim to, going by the weights that they'd have on their own.
pub spec fn is_picked_among<T>(rules: [Rule<T>], records: [Int], verdict: Verdict) -> Bool {
  weights = weighing.weights(violation_table_among(rules, records))
  every a in 0..records.size {
    verdict.blames(records[a]) == any b in 0..records.size {
      in_conflict(rules, records[a], records[b])
        and turns.precedes(weights, b, a)
        and not verdict.blames(records[b])
    }
  }
}

// Whether a reason's witness stays and conflicts with its suspect. Of such records, it has to be
// the earliest trusted one, or the earliest if none is trusted.
pub spec fn has_earliest_witness<T>(
  rules: [Rule<T>],
  trusted: [Int],
  verdict: Verdict,
  reason: Reason,
) -> Bool {
  Reason { suspect, witness, is_witness_trusted, .. } = reason
  not verdict.blames(witness)
    and in_conflict(rules, suspect, witness)
    and is_witness_trusted == trusted.has(witness)
    and every other: Int {
      verdict.blames(other)
        or not in_conflict(rules, suspect, other)
        or if trusted.has(other) {
          is_witness_trusted and witness <= other
        } else {
          is_witness_trusted or witness <= other
        }
    }
}

// Whether this is the first rule that two records violate, and their violation of it, with `a`
// first if it can be.
pub spec fn is_first_violation<T>(rules: [Rule<T>], a: Int, b: Int, rule: Int, pair: Pair) -> Bool {
  0 <= rule < rules.size
    and rules[rule].is_violation(pair.first, pair.second)
    and (pair.first, pair.second) == (if rules[rule].is_violation(a, b) { (a, b) } else { (b, a) })
    and every before in 0..rule {
      not rules[before].is_violation(a, b) and not rules[before].is_violation(b, a)
    }
}

// Whether a refusal names the earliest trusted record that conflicts with another, the earliest of
// those others, and their first violation.
pub spec fn is_earliest_dispute<T>(rules: [Rule<T>], trusted: [Int], refusal: Refusal) -> Bool {
  Refusal { earlier, later, rule, violation } = refusal
  trusted.has(earlier)
    and trusted.has(later)
    and is_first_violation(rules, earlier, later, rule, violation)
    and every a in trusted {
      every b in trusted {
        not in_conflict(rules, a, b) or earlier < a or (earlier == a and later <= b)
      }
    }
}
