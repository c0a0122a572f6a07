test "a loop meets every violation" (numbers: [Int; 8]) {
  rule = Rule.over(numbers).less(number => number)
  expect all_violations(rule).size == rule.count()
}

test "conditions that contradict each other forbid nothing" (
  samples: [Sample; 4],
  comparison: Comparison,
) {
  var rule = Rule.over(samples)
  for call in [Call.same, :different, :less, :greater, :equal, :not_equal, :compare(comparison)] {
    rule = with_condition(with_condition(rule, :on_ints(call)), :on_texts(call))
  }

  expect with_condition(rule, :on_floats(comparison)).count() == 0
}
