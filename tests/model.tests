// The slow, obvious checker that the package is tested against. It calls nothing of the package's.
import forbidden { Comparison }

// A record is three numbers, and a clause compares a column of one with a column of another.
pub type Row = [Int; 3]
pub type Column = Int where 0 <= it < 3
pub data Clause { first: Column, comparison: Comparison, second: Column }

pub fn compares<K: Ordered>(a: K, comparison: Comparison, b: K) -> Bool {
  match comparison {
    :equal => a == b
    :not_equal => a != b
    :less => a < b
    :at_most => a <= b
    :greater => a > b
    :at_least => a >= b
  }
}

pub fn violations(rows: [Row], clauses: [Clause]) -> List<(Int, Int)> {
  var found = List<(Int, Int)>()
  for first, a in rows {
    for second, b in rows {
      meets_all =
        clauses.all(clause => compares(a[clause.first], clause.comparison, b[clause.second]))
      if first != second and meets_all { found.push((first, second)) }
    }
  }

  found
}

// Takes the records from the fewest violations to the most, and keeps each one that it can.
pub fn suspects(pairs: [(Int, Int)], counts: [Int]) -> List<Int> {
  violated = Set.of(pairs)
  var kept = List<Int>(), dropped = List<Int>()
  for record in List.filled_by(counts.size, at => at).sorted_by(at => (counts[at], at)) {
    clashes = kept.any(other => violated.has((record, other)) or violated.has((other, record)))
    if clashes { dropped.push(record) } else { kept.push(record) }
  }

  dropped.reversed()
}
