part of proved

proof fn picked_alike(
  rules: [Rule<Sample>],
  records: [Int],
  verdict: Verdict,
  alone: [Rule<Sample>],
  suspects: [Int],
) {
  require are_just_for(alone, rules, records), forbidden.is_picked_among(rules, records, verdict)
  require every record: Int {
    suspects.has(record) == any other: Int {
      not suspects.has(other)
        and in_conflict(alone, record, other)
        and forbidden.is_preferred(alone, other, record)
    }
  }

  require rules.size > 0 or records.is_empty()
  claim every at, record in records { verdict.blames(record) == suspects.has(at) }

  prove every a in 0..records.size {
    every b in 0..records.size {
      forbidden.violations_between(alone, a, b)
        == forbidden.violations_between(rules, records[a], records[b])
    }
  }

  prove every a in 0..records.size {
    every b in 0..records.size {
      in_conflict(alone, a, b) == in_conflict(rules, records[a], records[b])
    }
  }

  prove forbidden.violation_table(alone) == forbidden.violation_table_among(rules, records)

  spec weights = weighing.weights(forbidden.violation_table(alone))
  prove every a: Int, b: Int {
    if in_conflict(alone, a, b) {
      0 <= b < records.size and forbidden.is_preferred(alone, b, a) == precedes(weights, b, a)
    }
  }

  spec blamed = records.map(record => verdict.blames(record))
  spec suspected = range_list(0, records.size).map(at => suspects.has(at))
  prove weights.size == records.size
  prove are_fates(blamed, alone, weights)
  prove are_fates(suspected, alone, weights)
  prove every at in 0..records.size { blamed[at] == suspected[at] } by {
    one_fate(blamed, suspected, alone, weights, at)
  }
}

// Whether each record loses just if it conflicts with one whose turn is earlier, and that doesn't.
spec fn are_fates(loses: [Bool], rules: [Rule<Sample>], weights: [Int]) -> Bool {
  opaque
  loses.size == weights.size and every a in 0..loses.size {
    loses[a] == any b in 0..loses.size {
      in_conflict(rules, a, b) and precedes(weights, b, a) and not loses[b]
    }
  }
}

// A record's fate follows from those of the records whose turns come before its own.
proof fn one_fate(
  these: [Bool],
  those: [Bool],
  rules: [Rule<Sample>],
  weights: [Int],
  record: Int,
) {
  decreases range_list(0, weights.size).count(other => precedes(weights, other, record))
  require are_fates(these, rules, weights), are_fates(those, rules, weights)
  require 0 <= record < weights.size
  claim these[record] == those[record]

  prove every other in 0..weights.size {
    if precedes(weights, other, record) { these[other] == those[other] }
  } by {
    one_fate(these, those, rules, weights, other)
  }
}

// Some records can only be put in order in one way.
proof fn named_alike(these: [Int], those: [Int], is_before: fn(Int, Int) -> Bool) {
  require every record in these { those.has(record) }, every record in those { these.has(record) }
  require every a: Int, b: Int { not (is_before(a, b) and is_before(b, a)) }
  require are_in_order(these, is_before), are_in_order(those, is_before)
  claim these == those

  if these.size > 0 and those.size > 0 { named_alike(these[1..], those[1..], is_before) }
}

spec fn are_in_order(records: [Int], is_before: fn(Int, Int) -> Bool) -> Bool {
  every later in 0..records.size {
    every earlier in 0..later { is_before(records[earlier], records[later]) }
  }
}
