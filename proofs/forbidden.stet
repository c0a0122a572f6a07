// Restates the engine's claims, which are about indexes, in terms of rules.

part of forbidden

proof fn degree_is_count<T>(rule: Rule<T>, record: Int) {
  claim counting.degree(rule.index, [], record) == rule.violations_with(record)

  sum_same(
    range_list(0, rule.records.size),
    other => counting.between(rule.index, [], record, other),
    other => Int(rule.is_violation(record, other)) + Int(rule.is_violation(other, record)),
  )
}

// The engine picks among the same two groups as the claims name.
proof fn picks_carry_over<T>(
  rules: [Rule<T>],
  all: [read Index],
  trusted: [Int],
  doubted: [Int],
  verdict: Verdict,
) {
  require rules.size > 0, are_alike(rules, all)

  spec size = rules[0].records.size

  require every a: Int, b: Int {
    if in_conflict(rules, a, b) { 0 <= a < size and 0 <= b < size }
  }

  require verdicts.are_picked(all, size, trusted, doubted, record => verdict.blames(record))

  claim is_picked_among(rules, remaining_undoubted(rules, trusted, doubted), verdict)
  claim doubted.size > 0 or is_picked_among(rules, remaining_records(rules, trusted), verdict)
  claim is_picked_among(rules, remaining_doubted(rules, trusted, doubted, verdict), verdict)

  prove every record in 0..size {
    conflicts_with_any(rules, record, trusted) == verdicts.is_ruled_out(all, trusted, record)
  }

  spec remaining = remaining_undoubted(rules, trusted, doubted)
  prove remaining_records(rules, trusted) == verdicts.remaining_records(all, size, trusted)
  prove remaining == verdicts.without(remaining_records(rules, trusted), doubted)
  prove doubted.size > 0 or remaining == remaining_records(rules, trusted)
  pick_carries_over(rules, all, remaining, verdict)

  spec undoubted = verdicts.undoubted_flags(size, trusted, doubted)
  prove every record in 0..size {
    undoubted[record] == not is_doubted(trusted, doubted, record)
  }

  spec kept = verdicts.staying_among(undoubted, record => verdict.blames(record))
  prove every record in 0..size {
    kept[record] == not (verdict.blames(record) or is_doubted(trusted, doubted, record))
  }

  prove every record in 0..size {
    verdicts.is_clear(all, kept, record)
      == (is_doubted(trusted, doubted, record)
        and not is_outranked(rules, trusted, doubted, verdict, record))
  }

  prove remaining_doubted(rules, trusted, doubted, verdict) == verdicts.clear_records(all, kept)
  pick_carries_over(rules, all, remaining_doubted(rules, trusted, doubted, verdict), verdict)
}

proof fn pick_carries_over<T>(
  rules: [Rule<T>],
  all: [read Index],
  records: [Int],
  verdict: Verdict,
) {
  require are_alike(rules, all)
  require picking.are_losers_among(all, records, record => verdict.blames(record))
  claim is_picked_among(rules, records, verdict)

  prove violation_table_among(rules, records) == weighing.table_among(all, records)
}

spec fn are_alike<T>(rules: [Rule<T>], all: [read Index]) -> Bool {
  every a: Int, b: Int {
    picking.clash(all, a, b) == in_conflict(rules, a, b)
      and weighing.total_between(all, a, b) == violations_between(rules, a, b)
  }
}
