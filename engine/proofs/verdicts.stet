part of verdicts

pub spec fn is_ruled_out(indexes: [read Index], trusted: [Int], record: Int) -> Bool {
  opaque
  any other in trusted { clash(indexes, record, other) }
}

spec fn are_at_peace(indexes: [read Index], trusted: [Int]) -> Bool {
  every a in trusted {
    every b in trusted { not clash(indexes, a, b) }
  }
}

// What `witnesses.earliest` finds, in terms of the trusted positions.
spec fn are_earliest_trusted(found: [Int], indexes: [read Index], trusted: [Int]) -> Bool {
  are_over(indexes, found.size)
    and are_within(trusted, 0, found.size)
    and every record, earliest in found {
      (earliest == nobody
          or (is_in(trusted, earliest)
            and (earliest == record or clash(indexes, record, earliest))))
        and every other in trusted {
          earliest <= other or not (other == record or clash(indexes, record, other))
        }
    }
}

spec fn is_first_violation(indexes: [read Index], a: Int, b: Int, rule: Int, pair: Pair) -> Bool {
  opaque
  0 <= rule < indexes.size
    and indexes[rule].pairs(pair.first, pair.second)
    and (pair.first, pair.second) == (if indexes[rule].pairs(a, b) { (a, b) } else { (b, a) })
    and every before in 0..rule {
      not indexes[before].pairs(a, b) and not indexes[before].pairs(b, a)
    }
}

spec fn is_first_dispute(indexes: [read Index], trusted: [Int], refusal: Refusal) -> Bool {
  Refusal { earlier, later, rule, violation } = refusal
  is_in(trusted, earlier)
    and is_in(trusted, later)
    and earlier < later
    and clash(indexes, earlier, later)
    and is_first_violation(indexes, earlier, later, rule, violation)
    and every a in trusted {
      every b in trusted {
        not clash(indexes, a, b) or earlier < a or (earlier == a and later <= b)
      }
    }
}

pub spec fn remaining_records(indexes: [read Index], size: Int, trusted: [Int]) -> [Int] {
  range_list(0, size)
    .filter(record => not is_in(trusted, record) and not is_ruled_out(indexes, trusted, record))
}

pub spec fn without(records: [Int], others: [Int]) -> [Int] {
  records.filter(record => not is_in(others, record))
}

pub spec fn undoubted_flags(size: Int, trusted: [Int], doubted: [Int]) -> [Bool] {
  range_list(0, size).map(record => is_in(trusted, record) or not is_in(doubted, record))
}

// Whether a record neither is chosen nor conflicts with one that is.
pub spec fn is_clear(indexes: [read Index], chosen: [Bool], record: Int) -> Bool {
  opaque
  every other in 0..chosen.size {
    not (chosen[other] and (other == record or clash(indexes, record, other)))
  }
}

pub spec fn clear_records(indexes: [read Index], chosen: [Bool]) -> [Int] {
  range_list(0, chosen.size).filter(record => is_clear(indexes, chosen, record))
}

pub spec fn staying_among(chosen: [Bool], is_blamed: fn(Int) -> Bool) -> [Bool] {
  range_list(0, chosen.size).map(record => chosen.get(record) == true and not is_blamed(record))
}

// What `Verdict.blames` will say, given which records stay.
spec fn blames(stays: [Bool], record: Int) -> Bool {
  0 <= record < stays.size and not stays[record]
}

// Two groups are each picked on their own. The second only has doubted records.
pub spec fn are_picked(
  indexes: [read Index],
  size: Int,
  trusted: [Int],
  doubted: [Int],
  is_blamed: fn(Int) -> Bool,
) -> Bool {
  undoubted = undoubted_flags(size, trusted, doubted)
  kept = staying_among(undoubted, is_blamed)
  are_losers_among(indexes, without(remaining_records(indexes, size, trusted), doubted), is_blamed)
    and are_losers_among(indexes, clear_records(indexes, kept), is_blamed)
    and every record in clear_records(indexes, kept) { undoubted.get(record) == false }
}

// Trust is respected, no conflict is left, and no record is blamed for nothing.
spec fn blames_fairly(
  indexes: [read Index],
  size: Int,
  trusted: [Int],
  is_blamed: fn(Int) -> Bool,
) -> Bool {
  (every record in trusted { not is_blamed(record) })
    and (every record in 0..size {
      is_blamed(record) or not is_ruled_out(indexes, trusted, record)
    })
    and (every a in 0..size {
      every b in 0..size { is_blamed(a) or is_blamed(b) or not clash(indexes, a, b) }
    })
    and every a in 0..size {
      not is_blamed(a) or any b in 0..size { clash(indexes, a, b) and not is_blamed(b) }
    }
}

// Whether no two of the records that stay conflict.
spec fn can_all_stay(indexes: [read Index], stays: [Bool]) -> Bool {
  every a in 0..stays.size {
    every b in 0..stays.size { not (stays[a] and stays[b] and clash(indexes, a, b)) }
  }
}

spec fn has_witness(
  indexes: [read Index],
  size: Int,
  trusted: [Int],
  all: [Reason],
  reason: Reason,
) -> Bool {
  (suspect, witness) = (reason.suspect, reason.witness)
  not any_blames(all, witness)
    and clash(indexes, suspect, witness)
    and reason.is_witness_trusted == is_in(trusted, witness)
    and (every other in trusted {
      not clash(indexes, suspect, other) or (reason.is_witness_trusted and witness <= other)
    })
    and every other in 0..size {
      reason.is_witness_trusted
        or witness <= other
        or any_blames(all, other)
        or not clash(indexes, suspect, other)
    }
}

spec fn are_reasons(indexes: [read Index], size: Int, trusted: [Int], all: [Reason]) -> Bool {
  (every reason in all {
    0 <= reason.suspect < size
      and has_witness(indexes, size, trusted, all, reason)
      and is_first_violation(indexes, reason.suspect, reason.witness, reason.rule, reason.violation)
  })
    and every later in 0..all.size {
      every earlier in 0..later {
        precedes(picking.all_counts(indexes, size), all[later].suspect, all[earlier].suspect)
      }
    }
}
