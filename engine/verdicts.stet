// Picks suspects around some trusted and doubted records, and says what's wrong with each.

part proofs/verdicts

import ./clashes { are_over, clash }
import ./counting
import ./index as indexing { Index }
import ./listing { Pair }
import ./lists { are_ascending, are_distinct, are_within, is_in }
import ./picking { are_losers_among }
import ./turns { precedes }
import ./witnesses { are_earliest, nobody }

pub type Verdict = suspects(List<Reason>) | refused(Refusal)

// A suspect and its witness, a record that stays. `rule` is the position of the first rule that
// they violate. If they do so in both orders, `violation` has the suspect first.
pub data Reason { suspect: Int, witness: Int, is_witness_trusted: Bool, rule: Int, violation: Pair }

// Two trusted records that conflict. `rule` is the position of the first rule that they violate. If
// they do so in both orders, `violation` has the earlier one first.
pub data Refusal { earlier: Int, later: Int, rule: Int, violation: Pair }

// A refusal has none.
pub spec fn Verdict.reasons(self) -> [Reason] {
  if self is :suspects(all) { all } else { [] }
}

// To *blame* a record is to make it a suspect.
pub spec fn Verdict.blames(self, record: Int) -> Bool { any_blames(@reasons(), record) }

spec fn any_blames(given: [Reason], record: Int) -> Bool {
  opaque
  any reason in given { reason.suspect == record }
}

pub fn verdict(
  indexes: [read Index],
  record_count: Size,
  trusted: [Int],
  doubted: [Int],
) -> Verdict {
  require indexes.size > 0, indexes.all(index => index.record_count() == record_count)
  require trusted.all(record => 0 <= record < record_count)
  require doubted.all(record => 0 <= record < record_count)
  claim if result is :refused(refusal) {
    is_first_dispute(indexes, trusted, refusal)
  } else {
    are_at_peace(indexes, trusted)
      and blames_fairly(indexes, record_count, trusted, record => result.blames(record))
      and are_picked(indexes, record_count, trusted, doubted, record => result.blames(record))
      and are_reasons(indexes, record_count, trusted, result.reasons())
  }

  var is_trusted = List.filled(record_count, false)
  set_flags(edit is_trusted, trusted, true)
  earliest_trusted = witnesses.earliest(indexes, is_trusted)
  if refusal_of(indexes, trusted, earliest_trusted) is some(refusal) { return :refused(refusal) }

  stays = who_stays(indexes, trusted, doubted, earliest_trusted)
  counts = counting.conflict_counts(indexes, record_count)
  :suspects(all_reasons(indexes, proof_only(trusted), earliest_trusted, stays, counts))
}

fn set_flags(edit flags: [Bool], records: [Int], value: Bool) {
  proved require are_within(records, 0, flags.size)
  claim every at, flag in flags {
    flag == if is_in(records, at) { value } else { (old flags)[at] }
  }

  for record in records { flags[record] = value }
}

// The earliest trusted record that's in such a conflict comes before all that it conflicts with, so
// each of those names it in `earliest_trusted`.
fn refusal_of(indexes: [read Index], trusted: [Int], earliest_trusted: [Int]) -> Refusal? {
  proved require are_earliest_trusted(earliest_trusted, indexes, trusted)
  claim if result is some(refusal) {
    is_first_dispute(indexes, trusted, refusal)
  } else {
    are_at_peace(indexes, trusted)
  }

  disputed = trusted.filter(record => earliest_trusted[record] < record)
  later = try disputed.min_by(record => (earliest_trusted[record], record))
  earlier = earliest_trusted[later]
  (rule, violation) = first_violation(indexes, earlier, later)
  Refusal { earlier, later, rule, violation }
}

// Follows the three steps in README.md, under "Doubted records".
fn who_stays(
  indexes: [read Index],
  trusted: [Int],
  doubted: [Int],
  earliest_trusted: [Int],
) -> List<Bool> {
  proved require indexes.size > 0 and are_earliest_trusted(earliest_trusted, indexes, trusted)
  proved require are_at_peace(indexes, trusted) and are_within(doubted, 0, earliest_trusted.size)
  claim result.size == earliest_trusted.size
  claim blames_fairly(indexes, result.size, trusted, record => blames(result, record))
  claim are_picked(indexes, result.size, trusted, doubted, record => blames(result, record))

  size = earliest_trusted.size
  var is_undoubted = List.filled(size, true), stays = List.filled(size, false)
  set_flags(edit is_undoubted, doubted, false)
  set_flags(edit is_undoubted, trusted, true)
  prove is_undoubted == undoubted_flags(size, trusted, doubted)

  // 1. The undoubted records are settled as if they were the whole list. The trusted ones stay, and
  // those that don't conflict with them are picked together.
  set_flags(edit stays, trusted, true)
  remaining_undoubted = candidates(earliest_trusted, record => is_undoubted[record])
  prove records_with(earliest_trusted, nobody) == remaining_records(indexes, size, trusted)
  prove remaining_undoubted == without(remaining_records(indexes, size, trusted), doubted)
  keep_among(indexes, remaining_undoubted, edit stays)
  prove every record in 0..size {
    if is_undoubted[record] { not is_clear(indexes, stays, record) } else { not stays[record] }
  }

  if doubted.is_empty() {
    prove clear_records(indexes, stays).is_empty()
    return stays
  }

  // 2. A doubted record that conflicts with an undoubted one that stays is a suspect.
  spec kept = stays
  earliest_staying = witnesses.earliest(indexes, stays)
  remaining_doubted = candidates(earliest_staying, record => not is_undoubted[record])
  prove every record in 0..size {
    (earliest_staying[record] == nobody) == is_clear(indexes, stays, record)
  }

  prove remaining_doubted == clear_records(indexes, stays)

  // 3. All the other doubted records are picked together.
  keep_among(indexes, remaining_doubted, edit stays)
  prove staying_among(is_undoubted, record => blames(stays, record)) == kept
  prove every record in 0..size { not is_clear(indexes, stays, record) }
  stays
}

// Returns those of a group's records that could be kept next, since they neither stay already nor
// conflict with one that does.
inline fn candidates(earliest_staying: [Int], is_in_group: pure fn(Int) -> Bool) -> List<Int> {
  var records = records_with(earliest_staying, nobody)
  records.retain(record => is_in_group(record))
  records
}

// Keeps those of some records that the usual picking would, if they were the whole list.
fn keep_among(indexes: [read Index], records: [Int], edit stays: [Bool]) {
  proved require indexes.size > 0 and are_over(indexes, stays.size) and can_all_stay(indexes, stays)
  proved require are_ascending(records) and are_within(records, 0, stays.size)
  proved require every record in records { is_clear(indexes, stays, record) }
  claim every record, now in stays { is_in(records, record) or now == (old stays)[record] }
  claim are_losers_among(indexes, records, record => blames(stays, record))
  claim can_all_stay(indexes, stays)
  claim every record in records { not is_clear(indexes, stays, record) }

  set_flags(edit stays, records, true)
  set_flags(edit stays, picking.suspects_among(indexes, records), false)
}

fn all_reasons(
  indexes: [read Index],
  trusted: ProofOnly<List<Int>>,
  earliest_trusted: [Int],
  stays: [Bool],
  counts: [Int],
) -> List<Reason> {
  proved require indexes.size > 0 and are_earliest_trusted(earliest_trusted, indexes, trusted)
  proved require stays.size == earliest_trusted.size
    and counts == picking.all_counts(indexes, stays.size)
  proved require blames_fairly(indexes, stays.size, trusted, record => blames(stays, record))
  claim every record: Int { any_blames(result, record) == blames(stays, record) }
  claim are_reasons(indexes, stays.size, trusted, result)

  suspects = picking.worst_first(records_with(stays, false), counts)
  earliest_staying = witnesses.earliest(indexes, stays)
  prove every record: Int { is_in(suspects, record) == blames(stays, record) }
  prove every suspect in suspects { earliest_staying[suspect] != nobody }

  reasons = suspects.map(suspect => {
    is_witness_trusted = earliest_trusted[suspect] != nobody
    witness = if is_witness_trusted { earliest_trusted[suspect] } else { earliest_staying[suspect] }
    (rule, violation) = first_violation(indexes, suspect, witness)
    Reason { suspect, witness, is_witness_trusted, rule, violation }
  })

  prove reasons.size == suspects.size
    and every at, suspect in suspects { reasons[at].suspect == suspect }
  reasons
}

// Returns the first rule that two conflicting records violate, and their violation of it.
fn first_violation(indexes: [read Index], a: Int, b: Int) -> (Int, Pair) {
  proved require clash(indexes, a, b)
  proved require every index in indexes {
    0 <= a < index.record_count() and 0 <= b < index.record_count()
  }

  claim is_first_violation(indexes, a, b, result.0, result.1)
  claim never panics

  for rule, index in indexes {
    if index.holds(a, b) { return (rule, Pair { first: a, second: b }) }
    if index.holds(b, a) { return (rule, Pair { first: b, second: a }) }
  }

  panic("records that conflict violate some rule")
}

fn records_with<V: Plain + Equal>(values: [V], wanted: V) -> List<Int> {
  claim result == range_list(0, values.size).filter(record => values.get(record) == wanted)
  claim are_ascending(result) and are_distinct(result) and are_within(result, 0, values.size)
  claim every record, value in values { is_in(result, record) == (value == wanted) }

  var records = List<Int>()
  for record, value in values {
    if value == wanted { records.push(record) }
  }

  records
}
