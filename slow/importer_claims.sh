#!/bin/sh
# A program can prove claims of its own from the package's. It then proves the package's too, without
# the saved proofs, which takes minutes. Run this from the project's top after changing a proof.
. test/helpers/new_importer.sh

cat > src/main.stet <<'END'
import local/forbidden { Rule }

fn repeats(numbers: [Int]) -> List<Int> {
  claim every a in 0..numbers.size {
    every b in 0..a { numbers[a] != numbers[b] or result.has(a) or result.has(b) }
  }

  rules = [Rule.over(numbers).same(n => n)]
  prove every a in 0..numbers.size {
    every b in 0..a { numbers[a] != numbers[b] or forbidden.in_conflict(rules, a, b) }
  }

  forbidden.suspects(rules)
}

// The package doesn't spell these out, since they follow from how it picks and orders suspects.
fn worst_first(rules: [Rule<Int>]) -> List<Int> {
  require rules.size == 1
  claim every suspect in result {
    any other: Int {
      not result.has(other)
        and forbidden.in_conflict(rules, suspect, other)
        and forbidden.weight(rules, suspect) >= forbidden.weight(rules, other)
    }
  }

  claim every later in 0..result.size {
    every earlier in 0..later {
      (a, b) = (result[earlier], result[later])
      a != b and forbidden.conflict_count(rules, a) >= forbidden.conflict_count(rules, b)
    }
  }

  claim every later in 0..result.size {
    every earlier in 0..later {
      (a, b) = (result[earlier], result[later])
      forbidden.conflict_count(rules, a) != forbidden.conflict_count(rules, b) or a > b
    }
  }

  forbidden.suspects(rules)
}

// Between them, the rest rely on every other call's claims.
fn is_inversion(rows: [(Text, Int, F64)], a: Int, b: Int) -> Bool {
  require 0 <= a < rows.size, 0 <= b < rows.size
  claim result == (rows[a].0 == rows[b].0 and rows[a].1 < rows[b].1 and rows[a].2 >= rows[b].2)

  Rule.over(rows)
    .equal(row => row.0, row => row.0)
    .less(row => row.1)
    .compare_floats(row => row.2, :at_least, row => row.2)
    .forbids(a, b)
}

fn is_greater(numbers: [Int], a: Int, b: Int) -> Bool {
  require 0 <= a < numbers.size, 0 <= b < numbers.size
  claim result == (numbers[a] > numbers[b])

  Rule.over(numbers)
    .different(n => n)
    .not_equal(n => n, n => n)
    .compare(n => n, :at_least, n => n)
    .greater(n => n)
    .forbids(a, b)
}

fn totals(rule: Rule<Int>) -> (Int, List<Int>) {
  claim result.0 >= 0 and every count in result.1 { count >= 0 }

  (rule.count(), forbidden.conflict_counts([rule]))
}

fn any_violation(rule: Rule<Int>) -> forbidden.Pair? {
  claim if result is some(pair) { rule.is_violation(pair.first, pair.second) }

  var violations = rule.violations()
  violations.next()
}

fn repeats_after_first(numbers: [Int]) -> forbidden.Verdict {
  require numbers.size > 0
  claim result is :suspects(_) and not result.blames(0)
  claim every reason in result.reasons() { numbers.get(reason.suspect) == numbers.get(reason.witness) }

  forbidden.suspects_with_reasons([Rule.over(numbers).same(n => n)], [0])
}

// This is how a caller who knows nothing of doubt says which records are picked.
fn picked_as_before(rules: [Rule<Int>]) -> forbidden.Verdict {
  require rules.size == 1
  claim forbidden.is_picked_among(rules, forbidden.remaining_records(rules, []), result)

  forbidden.suspects_with_reasons(rules, [])
}

fn repeats_doubting_first(numbers: [Int]) -> forbidden.Verdict {
  require numbers.size > 1
  claim result is :suspects(_)
  claim numbers[0] != numbers[1] or result.blames(0) or result.blames(1)

  rules = [Rule.over(numbers).same(n => n)]
  prove numbers[0] != numbers[1] or forbidden.in_conflict(rules, 0, 1)
  forbidden.suspects_with_reasons(rules, [], doubted: [0])
}

fn main() {
  numbers = [1, 2, 1]
  rule = Rule.over(numbers)
  Console.print("{repeats(numbers)} {is_greater(numbers, 1, 0)} {is_inversion([("a", 1, 1.0)], 0, 0)}")
  Console.print("{worst_first([rule])} {totals(rule)} {any_violation(rule) is none}")
  Console.print("{repeats_after_first(numbers) is :suspects(_)}")
  Console.print("{picked_as_before([rule]) == repeats_doubting_first(numbers)}")
}
END

stet prove --thorough
