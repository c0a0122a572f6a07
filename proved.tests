test "a loop meets every violation" (numbers: [Int; 8]) {
  rule = Rule.over(numbers).less(number => number)
  expect all_violations(rule).size == rule.count()
}

test "conditions that contradict each other forbid nothing" (
  samples: [Sample; 4],
  comparison: Comparison,
) {
  var rule = Rule.over(samples)
  for call in [Call.same, :different, :less, :greater, :equal, :not_equal, :compare(comparison)] {
    rule = with_condition(with_condition(rule, :on_ints(call)), :on_texts(call))
  }

  expect with_condition(rule, :on_floats(comparison)).count() == 0
}

fn one_value_each(samples: [Sample]) -> List<Rule<Sample>> {
  [Rule.over(samples).same(row => row.a).different(row => row.b)]
}

fn five_samples() -> List<Sample> {
  [(1, 5), (1, 6), (2, 5), (2, 6), (2, 6)].map(((a, b)) => Sample {
    a,
    b,
    name: "",
    other_name: "",
    x: 0.0,
    y: 0.0,
  })
}

test "the records that trust doesn't settle are picked as if they were alone" {
  samples = five_samples()
  (verdict, alone) =
    with_and_without_trusted(one_value_each(samples), [0], one_value_each(samples[2..]))
  expect verdict is :suspects(reasons) and reasons.map(reason => reason.suspect) == [2, 1]
  expect alone == [0]
  expect agrees_without_trust(one_value_each(samples))
}

test "a doubted record doesn't tip the balance between two others" {
  samples = five_samples()
  (rules, undoubted) = (one_value_each(samples), one_value_each(samples[..4]))
  (verdict, alone) = with_and_without_doubted(rules, [1], [4], undoubted, [1])
  expect verdict is :suspects(reasons) and reasons.map(reason => reason.suspect) == [4, 3, 0]
  expect alone is :suspects(others) and others.map(reason => reason.suspect) == [3, 0]
}

test "an undoubted suspect changes nothing for the doubted records" {
  samples = five_samples()
  (rules, mended) = (one_value_each(samples), one_value_each(samples[..2] + samples[3..]))
  (verdict, without) = with_and_without_undoubted_suspects(rules, [3], [0, 4], mended, [0, 3])
  expect verdict is :suspects(reasons) and reasons.map(reason => reason.suspect) == [2, 0]
  expect without is :suspects(others) and others.map(reason => reason.suspect) == [0]
}
