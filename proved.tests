test "a loop meets every violation" (numbers: [Int; 8]) {
  rule = Rule.over(numbers).less(number => number)
  expect all_violations(rule).size == rule.count()
}

test "conditions that contradict each other forbid nothing" (
  samples: [Sample; 4],
  comparison: Comparison,
) {
  expect every_condition(samples, comparison).count() == 0
}
