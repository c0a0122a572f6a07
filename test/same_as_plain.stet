// Compares the package with its plain version on the benchmark's audit. Unlike a test, this runs
// on several threads.
import forbidden
import ../bench/orders as sample { Order, four_rules, sample_orders }
import ../tests/plain/rules as plain

fn four_plain_rules(orders: [Order]) -> List<plain.Rule<Order>> {
  [
    plain.Rule.over(orders)
      .same(order => order.product)
      .greater(order => order.quantity)
      .less(order => order.cents),
    plain.Rule.over(orders)
      .same(order => order.postcode)
      .different(order => order.city)
      .less(order => order.id),
    plain.Rule.over(orders)
      .same(order => order.van)
      .compare(order => order.start, :less, order => order.end)
      .compare(order => order.end, :greater, order => order.start),
    plain.Rule.over(orders)
      .same(order => order.product)
      .greater(order => order.day)
      .greater(order => order.quantity)
      .less(order => order.cents),
  ]
}

fn main() {
  orders = sample_orders(200_000)
  (rules, plain_rules) = (four_rules(orders), four_plain_rules(orders))
  for at, rule in rules {
    expected = plain_rules[at].violations().map(pair => (pair.first, pair.second)).sorted()
    listed = rule.violations().map(pair => (pair.first, pair.second)).sorted()
    if listed != expected { panic("the violations differ") }
    if rule.count() != expected.size { panic("the counts differ") }
    if not expected.all(((first, second)) => rule.forbids(first, second)) {
      panic("a violation isn't forbidden")
    }
  }

  if forbidden.conflict_counts(rules) != plain.conflict_counts(plain_rules) {
    panic("the conflict counts differ")
  }

  if forbidden.suspects(rules) != plain.suspects(plain_rules) { panic("the suspects differ") }
}
