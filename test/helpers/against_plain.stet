// Compares the package's answers with the plain version's, and panics if they differ.
import forbidden { Rule }
import ../../tests/plain/rules as plain

pub fn check_violations<T>(rule: Rule<T>, plain_rule: plain.Rule<T>) {
  expected = plain_rule.violations().map(pair => (pair.first, pair.second)).sorted()
  listed = rule.violations().map(pair => (pair.first, pair.second)).sorted()
  if listed != expected { panic("the violations differ") }
  if not expected.all(((first, second)) => rule.forbids(first, second)) {
    panic("a violation isn't forbidden")
  }
}

// Checks the answers that don't need the violations to be listed.
pub fn check_totals<T>(rules: [Rule<T>], plain_rules: [plain.Rule<T>]) {
  if rules.map(rule => rule.count()) != plain_rules.map(rule => rule.count()) {
    panic("the counts differ")
  }

  if forbidden.conflict_counts(rules) != plain.conflict_counts(plain_rules) {
    panic("the conflict counts differ")
  }

  if forbidden.suspects(rules) != plain.suspects(plain_rules) { panic("the suspects differ") }
}
