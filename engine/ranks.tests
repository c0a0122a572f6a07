fn in_order<K: Ordered + Copy>(values: [K]) -> List<Entry<K>> {
  sorted_entries(List.filled_by(values.size, place => Entry<K> { value: values[place], place }))
}

test "ranks compare as their values do" (values: List<Text>) {
  var ranks = List.filled(values.size, 0)
  rank(in_order(values), edit ranks)
  for a, left in values {
    for b, right in values { expect (ranks[a] < ranks[b]) == (left < right) }
  }
}

type Digit = Int where 0 <= it <= 9

test "two lists are ranked against each other" (
  lefts: List<Digit>,
  rights: List<Digit>,
  allows_tie: Bool,
) {
  var left_ranks = List.filled(lefts.size, 0), right_ranks = List.filled(rights.size, 0)
  rank_together(in_order(lefts), in_order(rights), allows_tie, edit left_ranks, edit right_ranks)

  for a, left in lefts {
    for b, right in rights {
      expect (left_ranks[a] < right_ranks[b]) == (left < right or (allows_tie and left == right))
    }
  }
}

test "values that are nearly in order are sorted, and ties keep their order" (
  changes: [(u8, Digit); 4],
) {
  var values = List.filled_by(100, at => at / 10)
  for (at, value) in changes { values[at % 100] = value }
  expect in_order(values).map(entry => entry.place)
    == List.filled_by(100, at => at).sorted_by(at => values[at])
}
