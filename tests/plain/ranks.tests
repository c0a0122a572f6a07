expect by_order([30, -5, 30, Int.max_value(), Int.min_value()]) == [2, 1, 2, 3, 0]

test "ranks compare as their values do" (values: List<Text>) {
  (ordered, numbered) = (by_order(values), by_equality(values))
  for a, left in values {
    for b, right in values {
      expect (ordered[a] < ordered[b]) == (left < right)
      expect (numbered[a] == numbered[b]) == (left == right)
    }
  }
}
