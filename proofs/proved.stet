part of proved

proof fn picked_alike(
  rules: [Rule<Sample>],
  records: [Int],
  verdict: Verdict,
  alone: [Rule<Sample>],
  suspects: [Int],
) {
  require are_just_for(alone, rules, records), forbidden.is_picked_among(rules, records, verdict)
  require every record: Int {
    suspects.has(record) == any other: Int {
      not suspects.has(other)
        and in_conflict(alone, record, other)
        and forbidden.is_preferred(alone, other, record)
    }
  }

  require rules.size > 0 or records.is_empty()
  claim every at, record in records { verdict.blames(record) == suspects.has(at) }

  conflicts_carry_over(rules, records, alone)
  prove forbidden.violation_table(alone) == forbidden.violation_table_among(rules, records)

  spec weights = weighing.weights(forbidden.violation_table(alone))
  prove every a: Int, b: Int {
    if in_conflict(alone, a, b) {
      0 <= b < records.size and forbidden.is_preferred(alone, b, a) == precedes(weights, b, a)
    }
  }

  spec blamed = records.map(record => verdict.blames(record))
  spec suspected = range_list(0, records.size).map(at => suspects.has(at))
  prove weights.size == records.size

  // Both answers follow one rule, and only one answer can.
  prove are_fates(blamed, rules, records, weights)
  prove are_fates(suspected, rules, records, weights)
  prove every at in 0..records.size { blamed[at] == suspected[at] } by {
    one_fate(blamed, suspected, rules, records, weights, at)
  }
}

proof fn conflicts_carry_over(rules: [Rule<Sample>], records: [Int], alone: [Rule<Sample>]) {
  require are_just_for(alone, rules, records)
  claim every a in 0..records.size {
    every b in 0..records.size {
      forbidden.violations_between(alone, a, b)
        == forbidden.violations_between(rules, records[a], records[b])
    }
  }

  claim every a in 0..records.size {
    every b in 0..records.size {
      in_conflict(alone, a, b) == in_conflict(rules, records[a], records[b])
    }
  }
}

spec fn records_at(records: [Int], places: [Int]) -> [Int] {
  places.map(at => records.get(at) else -1)
}

// Trust rules out the same undoubted records, and leaves the same ones, without the doubted.
proof fn trust_carries_over(
  rules: [Rule<Sample>],
  trusted: [Int],
  doubted: [Int],
  alone: [Rule<Sample>],
  trusted_alone: [Int],
) {
  spec undoubted = undoubted_records(rules, trusted, doubted)

  require rules.size > 0, are_just_for(alone, rules, undoubted)
  require every record in trusted { 0 <= record < rules[0].record_count() }
  require every at in trusted_alone { 0 <= at < undoubted.size }
  require every at, record in undoubted { trusted_alone.has(at) == trusted.has(record) }

  spec remaining = forbidden.remaining_undoubted(rules, trusted, doubted)
  spec places = remaining_records(alone, trusted_alone)
  claim every record in trusted { undoubted.has(record) }
  claim every at, record in undoubted {
    conflicts_with_any(alone, at, trusted_alone) == conflicts_with_any(rules, record, trusted)
  }

  claim records_at(undoubted, places) == remaining

  spec size = rules[0].record_count()
  filter_members(size, record => trusted.has(record) or not doubted.has(record))
  filter_members(
    size,
    record => not trusted.has(record) and not conflicts_with_any(rules, record, trusted),
  )
  filter_members(
    undoubted.size,
    at => not trusted_alone.has(at) and not conflicts_with_any(alone, at, trusted_alone),
  )
  prove every record in trusted { undoubted.has(record) }
  prove every at, record in undoubted {
    conflicts_with_any(alone, at, trusted_alone) == conflicts_with_any(rules, record, trusted)
  } by {
    ruled_out_alike(rules, undoubted, trusted, alone, trusted_alone, at)
  }

  prove are_in_order(remaining, (a, b) => a < b)
  prove every record in remaining { undoubted.has(record) }
  prove every at, record in undoubted { places.has(at) == remaining.has(record) }
  placed_alike(undoubted, places, remaining)
}

// Undoubted records that don't conflict with one another aren't blamed.
proof fn undoubted_all_stay(rules: [Rule<Sample>], doubted: [Int], verdict: Verdict) {
  spec undoubted = forbidden.remaining_undoubted(rules, [], doubted)

  require rules.size > 0, forbidden.is_picked_among(rules, undoubted, verdict)

  spec size = rules[0].record_count()

  require every a in 0..size {
    every b in 0..size {
      doubted.has(a) or doubted.has(b) or not in_conflict(rules, a, b)
    }
  }

  claim every record in 0..size { doubted.has(record) or not verdict.blames(record) }

  prove remaining_records(rules, []) == range_list(0, size)
  prove every record in undoubted { not verdict.blames(record) }
}

// The same doubted records are outranked, and the same are left, without the undoubted suspects.
proof fn doubt_carries_over(
  rules: [Rule<Sample>],
  trusted: [Int],
  doubted: [Int],
  verdict: Verdict,
  mended: [Rule<Sample>],
  doubted_mended: [Int],
  verdict_mended: Verdict,
) {
  spec rest = without_undoubted_suspects(rules, trusted, doubted, verdict)

  require rules.size > 0, every rule in rules { rule.record_count() == rules[0].record_count() }
  require are_just_for(mended, rules, rest), doubts_alike(doubted_mended, rest, trusted, doubted)
  require every at in 0..rest.size { doubted_mended.has(at) or not verdict_mended.blames(at) }

  spec remaining = forbidden.remaining_doubted(rules, trusted, doubted, verdict)
  spec places = forbidden.remaining_doubted(mended, [], doubted_mended, verdict_mended)
  claim every at, record in rest {
    is_outranked(mended, [], doubted_mended, verdict_mended, at)
      == is_outranked(rules, trusted, doubted, verdict, record)
  }

  claim records_at(rest, places) == remaining

  spec size = rules[0].record_count()
  conflicts_carry_over(rules, rest, mended)
  filter_members(size, record => is_doubted(trusted, doubted, record) or not verdict.blames(record))
  prove every at, record in rest {
    is_outranked(mended, [], doubted_mended, verdict_mended, at)
      == is_outranked(rules, trusted, doubted, verdict, record)
  }

  filter_members(size, record => {
    is_doubted(trusted, doubted, record)
      and not is_outranked(rules, trusted, doubted, verdict, record)
  })

  filter_members(
    rest.size,
    at => is_doubted([], doubted_mended, at)
      and not is_outranked(mended, [], doubted_mended, verdict_mended, at),
  )
  prove are_in_order(remaining, (a, b) => a < b)
  prove every record in remaining { rest.has(record) }
  prove every at, record in rest { places.has(at) == remaining.has(record) }
  placed_alike(rest, places, remaining)
}

proof fn filter_members(size: Int, passes: fn(Int) -> Bool) {
  spec found = range_list(0, size).filter(record => passes(record))
  claim are_in_order(found, (a, b) => a < b)
  claim every record: Int { found.has(record) == (0 <= record < size and passes(record)) }
}

proof fn ruled_out_alike(
  rules: [Rule<Sample>],
  undoubted: [Int],
  trusted: [Int],
  alone: [Rule<Sample>],
  trusted_alone: [Int],
  place: Int,
) {
  require are_just_for(alone, rules, undoubted), 0 <= place < undoubted.size
  require every record in trusted { undoubted.has(record) }
  require every at in trusted_alone { 0 <= at < undoubted.size }
  require every at, record in undoubted { trusted_alone.has(at) == trusted.has(record) }
  claim conflicts_with_any(alone, place, trusted_alone)
    == conflicts_with_any(rules, undoubted[place], trusted)
}

proof fn placed_alike(sublist: [Int], places: [Int], records: [Int]) {
  require are_in_order(sublist, (a, b) => a < b), are_in_order(places, (a, b) => a < b)
  require are_in_order(records, (a, b) => a < b), every record in records { sublist.has(record) }
  require every at in places { 0 <= at < sublist.size }
  require every at, record in sublist { places.has(at) == records.has(record) }
  claim records_at(sublist, places) == records

  named_alike(records_at(sublist, places), records, (a, b) => a < b)
}

// Records are picked alike from the whole list, and from their places in a part of it.
proof fn blamed_alike(
  rules: [Rule<Sample>],
  sublist: [Int],
  verdict: Verdict,
  alone: [Rule<Sample>],
  places: [Int],
  verdict_alone: Verdict,
) {
  spec records = records_at(sublist, places)

  require are_just_for(alone, rules, sublist), every at in places { 0 <= at < sublist.size }
  require forbidden.is_picked_among(rules, records, verdict)
  require forbidden.is_picked_among(alone, places, verdict_alone)

  claim every at in places { verdict.blames(sublist[at]) == verdict_alone.blames(at) }

  conflicts_carry_over(rules, sublist, alone)

  spec table = forbidden.violation_table_among(rules, records)
  prove forbidden.violation_table_among(alone, places) == table

  spec weights = weighing.weights(table)
  spec these = records.map(record => verdict.blames(record))
  spec those = places.map(at => verdict_alone.blames(at))

  // Both answers follow one rule, and only one answer can.
  prove are_fates(these, rules, records, weights)
  prove are_fates(those, rules, records, weights)
  prove every at in 0..records.size { these[at] == those[at] } by {
    one_fate(these, those, rules, records, weights, at)
  }
}

// Whether each record loses just if it conflicts with one whose turn is earlier, and that doesn't.
spec fn are_fates(loses: [Bool], rules: [Rule<Sample>], records: [Int], weights: [Int]) -> Bool {
  opaque
  loses.size == weights.size and loses.size == records.size and every a in 0..loses.size {
    loses[a] == any b in 0..loses.size {
      in_conflict(rules, records[a], records[b]) and precedes(weights, b, a) and not loses[b]
    }
  }
}

// A record's fate follows from those of the records whose turns come before its own.
proof fn one_fate(
  these: [Bool],
  those: [Bool],
  rules: [Rule<Sample>],
  records: [Int],
  weights: [Int],
  record: Int,
) {
  decreases range_list(0, weights.size).count(other => precedes(weights, other, record))
  require are_fates(these, rules, records, weights), are_fates(those, rules, records, weights)
  require 0 <= record < weights.size
  claim these[record] == those[record]

  prove every other in 0..weights.size {
    if precedes(weights, other, record) { these[other] == those[other] }
  } by {
    one_fate(these, those, rules, records, weights, other)
  }
}

// Some records can only be put in order in one way.
proof fn named_alike(these: [Int], those: [Int], is_before: fn(Int, Int) -> Bool) {
  require every record in these { those.has(record) }, every record in those { these.has(record) }
  require every a: Int, b: Int { not (is_before(a, b) and is_before(b, a)) }
  require are_in_order(these, is_before), are_in_order(those, is_before)
  claim these == those

  if these.size > 0 and those.size > 0 { named_alike(these[1..], those[1..], is_before) }
}

spec fn are_in_order(records: [Int], is_before: fn(Int, Int) -> Bool) -> Bool {
  every later in 0..records.size {
    every earlier in 0..later { is_before(records[earlier], records[later]) }
  }
}
