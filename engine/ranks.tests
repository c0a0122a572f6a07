fn in_order<K: Ordered>(values: [K]) -> List<Entry<K>> {
  sorted_entries(values.size, place => Entry<K> { value: values[place], place })
}

test "ranks compare as their values do" (values: List<Text>) {
  var ranks = List.filled(values.size, 0)
  rank(in_order(values), edit ranks)
  for a, left in values {
    for b, right in values { expect (ranks[a] < ranks[b]) == (left < right) }
  }
}

type Digit = Int where 0 <= it <= 9

test "two lists are ranked against each other" (
  lefts: List<Digit>,
  rights: List<Digit>,
  allows_tie: Bool,
) {
  var left_ranks = List.filled(lefts.size, 0), right_ranks = List.filled(rights.size, 0)
  rank_together(in_order(lefts), in_order(rights), allows_tie, edit left_ranks, edit right_ranks)

  for a, left in lefts {
    for b, right in rights {
      expect (left_ranks[a] < right_ranks[b]) == (left < right or (allows_tie and left == right))
    }
  }
}
