// Replaces values of any type with integers that compare as they do.

// Returns a number for each value. Two values get the same number only if they're equal.
pub fn by_equality<K: Key + Copy>(values: [K]) -> List<Int> {
  var first_seen = Map<K, Int>(), ranks = List<Int>()
  for at, value in values { ranks.push(first_seen.get_or_insert(value, at)) }
  ranks
}

// Returns, for each value, the number of different values below it. No value may be a NaN.
pub fn by_order<K: Ordered + Copy>(values: [K]) -> List<Int> {
  var order = List.filled_by(values.size, at => at)
  order.sort_by(at => values[at])

  var ranks = List.filled(values.size, 0), rank = 0
  for place, at in order {
    if place > 0 and values[order[place - 1]] < values[at] { rank += 1 }
    ranks[at] = rank
  }

  ranks
}
