test "a loop meets every violation" (numbers: [Int; 8]) {
  rule = Rule.over(numbers).less(number => number)
  expect all_violations(rule).size == rule.count()
}
