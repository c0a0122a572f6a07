// This file is only here for its claims, and the package's users can't import it.
import ./forbidden { Comparison, Pair, Rule }

// A loop over a rule's violations meets each of them once, and nothing else.
pub fn all_violations(rule: Rule<Int>) -> List<Pair> {
  claim every first: Int, second: Int {
    result.count(pair => pair.first == first and pair.second == second)
      == Int(rule.is_violation(first, second))
  }

  // A record is never paired with itself.
  claim every pair in result { pair.first != pair.second }

  var found = List<Pair>()
  for next in rule.violations() {
    invariant every first: Int, second: Int {
      found.count(pair => pair.first == first and pair.second == second)
          + _rest.times_left(first, second)
        == Int(rule.is_violation(first, second))
    }

    found.push(next)
  }

  prove every listed in found {
    found.count(pair => pair.first == listed.first and pair.second == listed.second) > 0
  }

  found
}

// A generic call is checked for the fields that it's given, so this gives each call several kinds.
pub data Sample { a: Int, b: Int, name: Text, other_name: Text, x: F64, y: F64 }

pub fn every_condition(samples: [Sample], comparison: Comparison) -> Rule<Sample> {
  Rule.over(samples)
    .same(sample => sample.a)
    .same(sample => sample.name)
    .different(sample => sample.a)
    .different(sample => sample.name)
    .less(sample => sample.a)
    .less(sample => sample.name)
    .greater(sample => sample.a)
    .greater(sample => sample.name)
    .equal(sample => sample.a, sample => sample.b)
    .equal(sample => sample.name, sample => sample.other_name)
    .not_equal(sample => sample.a, sample => sample.b)
    .not_equal(sample => sample.name, sample => sample.other_name)
    .compare(sample => sample.a, comparison, sample => sample.b)
    .compare(sample => sample.name, comparison, sample => sample.other_name)
    .compare_floats(sample => sample.x, comparison, sample => sample.y)
}
