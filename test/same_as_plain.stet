// Compares the package with its plain version on long lists. Unlike a test, this runs on several
// threads.
import forbidden { Rule }
import random
import ../bench/orders as sample { Order, four_rules, sample_orders }
import ../tests/plain/rules as plain

fn four_plain_rules(orders: [Order]) -> List<plain.Rule<Order>> {
  [
    plain.Rule.over(orders)
      .same(order => order.product)
      .greater(order => order.quantity)
      .less(order => order.cents),
    plain.Rule.over(orders)
      .same(order => order.postcode)
      .different(order => order.city)
      .less(order => order.id),
    plain.Rule.over(orders)
      .same(order => order.van)
      .compare(order => order.start, :less, order => order.end)
      .compare(order => order.end, :greater, order => order.start),
    plain.Rule.over(orders)
      .same(order => order.product)
      .greater(order => order.day)
      .greater(order => order.quantity)
      .less(order => order.cents),
  ]
}

fn check_audit() {
  orders = sample_orders(200_000)
  (rules, plain_rules) = (four_rules(orders), four_plain_rules(orders))
  for at, rule in rules {
    expected = plain_rules[at].violations().map(pair => (pair.first, pair.second)).sorted()
    listed = rule.violations().map(pair => (pair.first, pair.second)).sorted()
    if listed != expected { panic("the violations differ") }
    if not expected.all(((first, second)) => rule.forbids(first, second)) {
      panic("a violation isn't forbidden")
    }
  }

  check_totals(rules, plain_rules)
}

// Checks one group whose ranks don't fit in 16 bits, with some percentage of its values wrong.
fn check_large_group(percent_wrong: Int) {
  var rng = random.new(percent_wrong)
  size = 70_000
  var rows = List.filled_by(size, at => {
    (at, if rng.below(100) < percent_wrong { rng.below(size) } else { at }, rng.below(size * size))
  })

  rng.shuffle(edit rows)
  check_totals(
    [Rule.over(rows).less(row => row.0).greater(row => row.1).less(row => row.2)],
    [plain.Rule.over(rows).less(row => row.0).greater(row => row.1).less(row => row.2)],
  )
}

fn check_totals<T>(rules: [Rule<T>], plain_rules: [plain.Rule<T>]) {
  if rules.map(rule => rule.count()) != plain_rules.map(rule => rule.count()) {
    panic("the counts differ")
  }

  if forbidden.conflict_counts(rules) != plain.conflict_counts(plain_rules) {
    panic("the conflict counts differ")
  }

  if forbidden.suspects(rules) != plain.suspects(plain_rules) { panic("the suspects differ") }
}

fn main() {
  check_audit()
  for percent_wrong in [1, 11, 100] { check_large_group(percent_wrong) }
}
