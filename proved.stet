// This file is only here for its claims, and the package's users can't import it.

// Every index and conversion is proved to be in range, however narrow its type. In forbidden.stet,
// this line would have each importer prove that again.
must only panic explicitly

import ./forbidden { Comparison, Pair, Rule }

// A loop over a rule's violations meets each of them once, and nothing else.
pub fn all_violations(rule: Rule<Int>) -> List<Pair> {
  claim every first: Int, second: Int {
    result.count(pair => pair.first == first and pair.second == second)
      == Int(rule.is_violation(first, second))
  }

  // A record is never paired with itself.
  claim every pair in result { pair.first != pair.second }

  var found = List<Pair>()
  for next in rule.violations() {
    invariant every first: Int, second: Int {
      found.count(pair => pair.first == first and pair.second == second)
          + _rest.times_left(first, second)
        == Int(rule.is_violation(first, second))
    }

    found.push(next)
  }

  prove every listed in found {
    found.count(pair => pair.first == listed.first and pair.second == listed.second) > 0
  }

  found
}

// A generic call is checked for the fields that it's given, so this gives each call several kinds.
pub data Sample { a: Int, b: Int, name: Text, other_name: Text, x: F64, y: F64 }

pub type Call = same | different | less | greater | equal | not_equal | compare(Comparison)
pub type Condition = on_ints(Call) | on_texts(Call) | on_floats(Comparison)

// A Map holds fewer than 2^32 keys, and a record may add two.
const most_records = (1 << 31) - 1

// Adding any condition to any rule comes to an end, without a panic.
pub fn with_condition(take rule: Rule<Sample>, condition: Condition) -> Rule<Sample> {
  require rule.record_count() <= most_records
  claim never panics

  match condition {
    :on_ints(:same) => rule.same(row => row.a)
    :on_ints(:different) => rule.different(row => row.a)
    :on_ints(:less) => rule.less(row => row.a)
    :on_ints(:greater) => rule.greater(row => row.a)
    :on_ints(:equal) => rule.equal(row => row.a, row => row.b)
    :on_ints(:not_equal) => rule.not_equal(row => row.a, row => row.b)
    :on_ints(:compare(how)) => rule.compare(row => row.a, how, row => row.b)
    :on_texts(:same) => rule.same(row => row.name)
    :on_texts(:different) => rule.different(row => row.name)
    :on_texts(:less) => rule.less(row => row.name)
    :on_texts(:greater) => rule.greater(row => row.name)
    :on_texts(:equal) => rule.equal(row => row.name, row => row.other_name)
    :on_texts(:not_equal) => rule.not_equal(row => row.name, row => row.other_name)
    :on_texts(:compare(how)) => rule.compare(row => row.name, how, row => row.other_name)
    :on_floats(how) => rule.compare_floats(row => row.x, how, row => row.y)
  }
}
