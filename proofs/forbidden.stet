// Restates the engine's claims, which are about indexes, in terms of rules.

part of forbidden

spec fn are_indexes_of<T>(rules: [Rule<T>], all: [read Index]) -> Bool {
  all.size == rules.size and every at, rule in rules { identical(all[at], rule.index) }
}

// Whether the engine's terms mean the same as the claims' do.
spec fn are_alike<T>(rules: [Rule<T>], all: [read Index]) -> Bool {
  (every record: Int {
    counting.total_degree(all, [], record) == conflict_count(rules, record)
  })
    and every a: Int, b: Int {
      clashes.clash(all, a, b) == in_conflict(rules, a, b)
        and weighing.total_between(all, a, b) == violations_between(rules, a, b)
    }
}

spec fn have_one_size<T>(rules: [Rule<T>]) -> Bool {
  rules.size > 0 and every rule in rules { rule.records.size == rules[0].records.size }
}

proof fn indexes_are_alike<T>(rules: [Rule<T>], all: [read Index]) {
  require are_indexes_of(rules, all)
  claim are_alike(rules, all)

  prove every record: Int {
    counting.total_degree(all, [], record) == conflict_count(rules, record)
  } by {
    prove every at, rule in rules {
      counting.degree(all[at], [], record) == rule.violations_with(record)
    } by {
      degree_is_count(rule, record)
    }
  }
}

proof fn degree_is_count<T>(rule: Rule<T>, record: Int) {
  claim counting.degree(rule.index, [], record) == rule.violations_with(record)

  sum_same(
    range_list(0, rule.records.size),
    other => counting.between(rule.index, [], record, other),
    other => Int(rule.is_violation(record, other)) + Int(rule.is_violation(other, record)),
  )
}

// The engine's losers are the suspects that the claims describe, in the same order.
proof fn losers_are_suspects<T>(rules: [Rule<T>], all: [read Index], found: [Int]) {
  require have_one_size(rules), are_alike(rules, all)

  spec size = rules[0].records.size
  spec weights = weighing.weights(weighing.table_of(all, size))

  require halving.are_losers(all, weights, found)

  claim weighing.table_of(all, size) == violation_table(rules)
  claim every a: Int, b: Int {
    if in_conflict(rules, a, b) { found.has(a) or found.has(b) }
  }

  claim every record: Int {
    found.has(record) == any other: Int {
      not found.has(other)
        and in_conflict(rules, record, other)
        and is_preferred(rules, other, record)
    }
  }

  claim every suspect in found {
    picking.all_counts(all, size).get(suspect) == conflict_count(rules, suspect)
  }
}

proof fn suspects_are_few<T>(rules: [Rule<T>], all: [read Index], found: [Int]) {
  require have_one_size(rules), are_indexes_of(rules, all), are_alike(rules, all)

  spec (size, table) = (rules[0].records.size, violation_table(rules))

  require weighing.table_of(all, size) == table
  require halving.are_losers(all, weighing.weights(table), found)

  claim every wrong: [Int], bits: Int {
    if would_do(rules, wrong) and counts_fit_in(rules, bits) {
      found.size <= wrong.size * (1 + 2 * bits)
    }
  } by {
    weighing.few_outweigh(table, wrong, bits, found)
  }

  table_has_conflicts(rules)
  weighing.rows_are_degrees(all, size, [])
  prove weighing.are_outweighing(table, found)
}

proof fn table_has_conflicts<T>(rules: [Rule<T>]) {
  require have_one_size(rules)

  spec (size, table) = (rules[0].records.size, violation_table(rules))
  claim every a: Int, b: Int {
    if in_conflict(rules, a, b) {
      a != b and 0 <= a < size and 0 <= b < size and in_conflict(rules, b, a)
    }
  }

  claim every a in 0..size {
    every b in 0..size {
      weighing.cell(table, a, b) >= 0
        and weighing.cell(table, a, b) == weighing.cell(table, b, a)
        and (weighing.cell(table, a, b) > 0) == in_conflict(rules, a, b)
    }
  }
}

// What it takes to read the engine's claims about a verdict as claims about the rules.
proof fn verdict_carries_over<T>(
  rules: [Rule<T>],
  all: [read Index],
  trusted: [Int],
  doubted: [Int],
  verdict: Verdict,
) {
  require have_one_size(rules), are_indexes_of(rules, all), are_alike(rules, all)

  spec size = rules[0].records.size

  require verdict is :refused(_)
    or verdicts.are_picked(all, size, trusted, doubted, record => verdict.blames(record))

  claim every at, rule in rules {
    every a: Int, b: Int { all[at].pairs(a, b) == rule.is_violation(a, b) }
  }

  claim every a: Int, b: Int {
    if in_conflict(rules, a, b) { 0 <= a < size and 0 <= b < size }
  }

  claim every record in 0..size {
    picking.all_counts(all, size).get(record) == conflict_count(rules, record)
  }

  claim if verdict is :suspects(_) {
    is_picked_among(rules, remaining_undoubted(rules, trusted, doubted), verdict)
      and is_picked_among(rules, remaining_doubted(rules, trusted, doubted, verdict), verdict)
  }

  if verdict is :suspects(_) { picks_carry_over(rules, all, trusted, doubted, verdict) }
}

// The engine picks among the same two groups as the claims name.
proof fn picks_carry_over<T>(
  rules: [Rule<T>],
  all: [read Index],
  trusted: [Int],
  doubted: [Int],
  verdict: Verdict,
) {
  require rules.size > 0, are_alike(rules, all)

  spec size = rules[0].records.size

  require every a: Int, b: Int {
    if in_conflict(rules, a, b) { 0 <= a < size and 0 <= b < size }
  }

  require verdicts.are_picked(all, size, trusted, doubted, record => verdict.blames(record))

  claim is_picked_among(rules, remaining_undoubted(rules, trusted, doubted), verdict)
  claim is_picked_among(rules, remaining_doubted(rules, trusted, doubted, verdict), verdict)

  prove every record in 0..size {
    conflicts_with_any(rules, record, trusted) == verdicts.is_ruled_out(all, trusted, record)
  }

  spec remaining = remaining_undoubted(rules, trusted, doubted)
  prove remaining_records(rules, trusted) == verdicts.remaining_records(all, size, trusted)
  prove remaining == verdicts.without(remaining_records(rules, trusted), doubted)
  pick_carries_over(rules, all, remaining, verdict)

  spec undoubted = verdicts.undoubted_flags(size, trusted, doubted)
  prove every record in 0..size {
    undoubted[record] == not is_doubted(trusted, doubted, record)
  }

  spec kept = verdicts.staying_among(undoubted, record => verdict.blames(record))
  prove every record in 0..size {
    kept[record] == not (verdict.blames(record) or is_doubted(trusted, doubted, record))
  }

  prove every record in 0..size {
    verdicts.is_clear(all, kept, record)
      == (is_doubted(trusted, doubted, record)
        and not is_outranked(rules, trusted, doubted, verdict, record))
  }

  prove remaining_doubted(rules, trusted, doubted, verdict) == verdicts.clear_records(all, kept)
  pick_carries_over(rules, all, remaining_doubted(rules, trusted, doubted, verdict), verdict)
}

proof fn pick_carries_over<T>(
  rules: [Rule<T>],
  all: [read Index],
  records: [Int],
  verdict: Verdict,
) {
  require are_alike(rules, all)
  require picking.are_losers_among(all, records, record => verdict.blames(record))
  claim is_picked_among(rules, records, verdict)

  prove violation_table_among(rules, records) == weighing.table_among(all, records)
}
