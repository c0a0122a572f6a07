// Replaces values of any type with integers that compare as they do.

// Returns a number for each value. Two values get the same number only if they're equal.
pub fn by_equality<K: Key + Copy>(values: [K]) -> List<Int> {
  claim result.size == values.size
  claim every a, left in values {
    every b, right in values { (result[a] == result[b]) == (left == right) }
  }

  var first_seen = Map<K, Int>(), ranks = List<Int>()
  for at, value in values {
    invariant ranks.size == at
    invariant every done in 0..at { first_seen.get(values[done]) == ranks[done] }
    invariant every seen, place in first_seen { 0 <= place < at and values[place] == seen }

    ranks.push(first_seen.get_or_insert(value, at))
  }

  ranks
}

// Returns, for each value, the number of different values below it. No value may be a NaN.
pub fn by_order<K: Ordered + Copy>(values: [K]) -> List<Int> {
  proved require every value in values { value == value }
  claim result.size == values.size and every rank in result { 0 <= rank < values.size }
  claim every a, left in values {
    every b, right in values { (result[a] < result[b]) == (left < right) }
  }

  order = sorted_positions(values)
  var ranks = List.filled(values.size, 0), rank = 0
  for place, at in order {
    invariant if place == 0 { rank == 0 } else { rank < place and ranks[order[place - 1]] == rank }
    invariant every a in 0..place {
      every b in 0..place {
        (ranks[order[a]] < ranks[order[b]]) == (values[order[a]] < values[order[b]])
      }
    }

    if place > 0 and values[order[place - 1]] < values[at] { rank += 1 }
    ranks[at] = rank
  }

  ranks
}

// Returns the values' positions, from the least value to the greatest. Ties keep their order.
pub fn sorted_positions<K: Ordered + Copy>(values: [K]) -> List<Int> {
  proved require every value in values { value == value }
  claim result.size == values.size and is_in_order(result, values)
  claim every at in 0..values.size { result.has(at) }

  var order = positions(values.size)
  order.sort_by(at => values[at])
  order
}

// Returns the positions of a list of this size.
pub fn positions(size: Size) -> List<Int> {
  claim result.size == size and every at in 0..size { result[at] == at and result.has(at) }

  List.filled_by(size, at => at)
}

// Each position has a value and appears once, and their values never go down.
pub spec fn is_in_order<K: Ordered + Exact>(order: [Int], values: [K]) -> Bool {
  (every at in order { 0 <= at < values.size }) and every later in 0..order.size {
    every earlier in 0..later {
      order[earlier] != order[later] and values[order[earlier]] <= values[order[later]]
    }
  }
}
