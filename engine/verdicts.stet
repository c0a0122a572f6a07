// Picks suspects around some trusted records, and says what's wrong with each.
import ./counting
import ./index as indexing { Index }
import ./listing { Pair }
import ./picking
import ./witnesses { nobody }

pub type Verdict = suspects(List<Reason>) | refused(Refusal)

// A suspect and its witness, a record that stays. `rule` is the position of the first rule that
// they violate. If they do so in both orders, `violation` has the suspect first.
pub data Reason { suspect: Int, witness: Int, is_witness_trusted: Bool, rule: Int, violation: Pair }

// Two trusted records that conflict. `rule` is the position of the first rule that they violate. If
// they do so in both orders, `violation` has the earlier one first.
pub data Refusal { earlier: Int, later: Int, rule: Int, violation: Pair }

pub fn verdict(indexes: [read Index], record_count: Size, trusted: [Int]) -> Verdict {
  require indexes.size > 0, indexes.all(index => index.record_count() == record_count)
  require trusted.all(record => 0 <= record < record_count)

  var is_trusted = List.filled(record_count, false)
  set_flags(edit is_trusted, trusted, true)
  earliest_trusted = witnesses.earliest(indexes, is_trusted)
  if refusal_of(indexes, trusted, earliest_trusted) is some(refusal) { return :refused(refusal) }

  stays = who_stays(indexes, is_trusted, earliest_trusted)
  :suspects(reasons(indexes, stays, earliest_trusted))
}

fn set_flags(edit flags: [Bool], records: [Int], value: Bool) {
  for record in records { flags[record] = value }
}

// The earliest trusted record that's in such a conflict comes before all that it conflicts with, so
// each of those names it in `earliest_trusted`.
fn refusal_of(indexes: [read Index], trusted: [Int], earliest_trusted: [Int]) -> Refusal? {
  disputed = trusted.filter(record => earliest_trusted[record] < record)
  later = try disputed.min_by(record => (earliest_trusted[record], record))
  earlier = earliest_trusted[later]
  (rule, violation) = first_violation(indexes, earlier, later)
  Refusal { earlier, later, rule, violation }
}

// Keeps the trusted records, and those of the remaining ones that the usual picking would.
fn who_stays(indexes: [read Index], is_trusted: [Bool], earliest_trusted: [Int]) -> List<Bool> {
  remaining = records_where(is_trusted.size, record => earliest_trusted[record] == nobody)
  var stays = copy is_trusted
  set_flags(edit stays, remaining, true)
  set_flags(edit stays, picking.suspects_among(indexes, remaining), false)
  stays
}

fn reasons(indexes: [read Index], stays: [Bool], earliest_trusted: [Int]) -> List<Reason> {
  suspects = picking.worst_first(
    records_where(stays.size, record => not stays[record]),
    counting.conflict_counts(indexes, stays.size),
  )

  earliest_staying = witnesses.earliest(indexes, stays)
  suspects.map(suspect => {
    is_witness_trusted = earliest_trusted[suspect] != nobody
    witness = if is_witness_trusted { earliest_trusted[suspect] } else { earliest_staying[suspect] }
    (rule, violation) = first_violation(indexes, suspect, witness)
    Reason { suspect, witness, is_witness_trusted, rule, violation }
  })
}

// Returns the first rule that two conflicting records violate, and their violation of it.
fn first_violation(indexes: [read Index], a: Int, b: Int) -> (Int, Pair) {
  for rule, index in indexes {
    if index.holds(a, b) { return (rule, Pair { first: a, second: b }) }
    if index.holds(b, a) { return (rule, Pair { first: b, second: a }) }
  }

  panic("records that conflict violate some rule")
}

inline fn records_where(size: Size, is_wanted: pure fn(Int) -> Bool) -> List<Int> {
  var records = List<Int>()
  for record in 0..size {
    if is_wanted(record) { records.push(record) }
  }

  records
}
