// The slow, obvious checker that the package is tested against. It calls nothing of the package's.
import forbidden { Comparison }

// A record is three numbers, and a clause compares a column of one with a column of another.
pub type Row = [Int; 3]
pub type Column = Int where 0 <= it < 3
pub data Clause { first: Column, comparison: Comparison, second: Column }

pub fn compares<K: Ordered>(a: K, comparison: Comparison, b: K) -> Bool {
  match comparison {
    :equal => a == b
    :not_equal => a != b
    :less => a < b
    :at_most => a <= b
    :greater => a > b
    :at_least => a >= b
  }
}

pub fn violations(rows: [Row], clauses: [Clause]) -> List<(Int, Int)> {
  var found = List<(Int, Int)>()
  for first, a in rows {
    for second, b in rows {
      meets_all =
        clauses.all(clause => compares(a[clause.first], clause.comparison, b[clause.second]))
      if first != second and meets_all { found.push((first, second)) }
    }
  }

  found
}

// Takes the records from the lightest to the heaviest, and keeps each one that it can.
pub fn suspects(pairs: [(Int, Int)], counts: [Int]) -> List<Int> {
  (violated, weights) = (Set.of(pairs), weights_of(pairs, counts.size))
  var kept = List<Int>(), dropped = List<Int>()
  for record in List.filled_by(counts.size, at => at).sorted_by(at => (weights[at], at)) {
    clashes = kept.any(other => violated.has((record, other)) or violated.has((other, record)))
    if clashes { dropped.push(record) } else { kept.push(record) }
  }

  dropped.sorted_by(at => (counts[at], at)).reversed()
}

// As the limit falls, a record that's in that many pairs gets its weight, and its pairs go.
fn weights_of(take pairs: List<(Int, Int)>, size: Size) -> List<Int> {
  var weights = List.filled(size, 0)
  for level in reverse 0..pairs.size.bit_width() {
    limit = 1 << level
    var counts = List.filled(size, 0)
    for (first, second) in pairs {
      counts[first] += 1
      counts[second] += 1
    }

    for record, count in counts {
      if count >= limit { weights[record] = count }
    }

    pairs.retain(((first, second)) => counts[first] < limit and counts[second] < limit)
  }

  weights
}
