// The slow, obvious checker that the package is tested against. It calls nothing of the package's.
import forbidden { Comparison, Pair, Reason, Refusal, Verdict }

// A record is three numbers, and a clause compares a column of one with a column of another.
pub type Row = [Int; 3]
pub type Column = Int where 0 <= it < 3
pub data Clause { first: Column, comparison: Comparison, second: Column }

pub fn compares<K: Ordered>(a: K, comparison: Comparison, b: K) -> Bool {
  match comparison {
    :equal => a == b
    :not_equal => a != b
    :less => a < b
    :at_most => a <= b
    :greater => a > b
    :at_least => a >= b
  }
}

pub fn violations(rows: [Row], clauses: [Clause]) -> List<(Int, Int)> {
  var found = List<(Int, Int)>()
  for first, a in rows {
    for second, b in rows {
      meets_all =
        clauses.all(clause => compares(a[clause.first], clause.comparison, b[clause.second]))
      if first != second and meets_all { found.push((first, second)) }
    }
  }

  found
}

pub fn conflict_counts(pairs: [(Int, Int)], size: Size) -> List<Int> {
  var counts = List.filled(size, 0)
  for (first, second) in pairs {
    counts[first] += 1
    counts[second] += 1
  }

  counts
}

// Takes the records from the lightest to the heaviest, and keeps each one that it can.
pub fn suspects(pairs: [(Int, Int)], counts: [Int]) -> List<Int> {
  (violated, weights) = (Set.of(pairs), weights_of(pairs, counts.size))
  var kept = List<Int>(), dropped = List<Int>()
  for record in List.filled_by(counts.size, at => at).sorted_by(at => (weights[at], at)) {
    clashes = kept.any(other => violated.has((record, other)) or violated.has((other, record)))
    if clashes { dropped.push(record) } else { kept.push(record) }
  }

  dropped.sorted_by(at => (counts[at], at)).reversed()
}

// As the limit falls, a record that's in that many pairs gets its weight, and its pairs go.
fn weights_of(take pairs: List<(Int, Int)>, size: Size) -> List<Int> {
  var weights = List.filled(size, 0)
  for level in reverse 0..pairs.size.bit_width() {
    limit = 1 << level
    counts = conflict_counts(pairs, size)
    for record, count in counts {
      if count >= limit { weights[record] = count }
    }

    pairs.retain(((first, second)) => counts[first] < limit and counts[second] < limit)
  }

  weights
}

// Each rule is given as its violations.
pub fn verdict(
  rules: [Set<(Int, Int)>],
  size: Size,
  given_trusted: [Int],
  given_doubted: [Int],
) -> Verdict {
  // The given records may come in any order, may repeat, and may be both trusted and doubted.
  all = List.filled_by(size, at => at)
  trusted = all.filter(record => given_trusted.has(record))
  doubted = all.filter(record => given_doubted.has(record) and not trusted.has(record))
  undoubted = all.filter(record => not doubted.has(record))
  for earlier in trusted {
    if first_partner(rules, earlier, trusted) is some((later, rule, violation)) {
      return :refused(Refusal { earlier, later, rule, violation })
    }
  }

  blamed_undoubted =
    blamed_beside(rules, trusted, undoubted.filter(record => not trusted.has(record)))
  staying_undoubted = undoubted.filter(record => not blamed_undoubted.has(record))
  blamed = blamed_undoubted + blamed_beside(rules, staying_undoubted, doubted)
  pairs = rules.flat_map(rule => rule.keys())
  (staying, counts) = (all.filter(record => not blamed.has(record)), conflict_counts(pairs, size))

  :suspects(blamed.sorted_by(at => (counts[at], at)).reversed().map(suspect => {
    (witness, rule, violation) = first_partner(rules, suspect, trusted + staying)
      else panic("a suspect conflicts with a record that stays")
    Reason { suspect, witness, is_witness_trusted: trusted.has(witness), rule, violation }
  }))
}

// Blames those of some records that conflict with a better one, and picks among the rest.
fn blamed_beside(rules: [Set<(Int, Int)>], better: [Int], records: [Int]) -> List<Int> {
  ruled_out = records.filter(record => first_partner(rules, record, better) is not none)
  remaining = records.filter(record => not ruled_out.has(record))
  ruled_out + suspects_among(rules.flat_map(rule => rule.keys()), remaining)
}

// Returns the first of some others that a record conflicts with, their rule and their violation.
pub fn first_partner(rules: [Set<(Int, Int)>], record: Int, others: [Int]) -> (Int, Int, Pair)? {
  for other in others {
    for number, rule in rules {
      for (first, second) in [(record, other), (other, record)] {
        if rule.has((first, second)) { return (other, number, Pair { first, second }) }
      }
    }
  }

  none
}

// Picks suspects as if the list only had some records.
fn suspects_among(pairs: [(Int, Int)], records: [Int]) -> List<Int> {
  places = Map.of_pairs(List.filled_by(records.size, at => (records[at], at)))
  pairs_among = pairs.filter_map(((a, b)) => some((try places.get(a), try places.get(b))))
  suspects(pairs_among, conflict_counts(pairs_among, records.size)).map(at => records[at])
}
