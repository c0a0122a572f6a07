// Compares the package with its plain version on long lists. Unlike a test, this runs on several
// threads.
import forbidden { Rule }
import random
import ../bench/orders as sample { Order, four_rules, sample_orders }
import ../tests/plain/rules as plain
import ./helpers/against_plain { check_totals, check_violations }

fn four_plain_rules(orders: [Order]) -> List<plain.Rule<Order>> {
  [
    plain.Rule.over(orders)
      .same(order => order.product)
      .greater(order => order.quantity)
      .less(order => order.cents),
    plain.Rule.over(orders)
      .same(order => order.postcode)
      .different(order => order.city)
      .less(order => order.id),
    plain.Rule.over(orders)
      .same(order => order.van)
      .compare(order => order.start, :less, order => order.end)
      .compare(order => order.end, :greater, order => order.start),
    plain.Rule.over(orders)
      .same(order => order.product)
      .greater(order => order.day)
      .greater(order => order.quantity)
      .less(order => order.cents),
  ]
}

fn check_audit() {
  orders = sample_orders(200_000)
  (rules, plain_rules) = (four_rules(orders), four_plain_rules(orders))
  for at, rule in rules { check_violations(rule, plain_rules[at]) }
  check_totals(rules, plain_rules)
}

// Checks one group whose ranks don't fit in 16 bits, with some percentage of its values wrong.
fn check_large_group(percent_wrong: Int) {
  var rng = random.new(percent_wrong)
  size = 70_000
  var rows = List.filled_by(size, at => {
    (at, if rng.below(100) < percent_wrong { rng.below(size) } else { at }, rng.below(size * size))
  })

  rng.shuffle(edit rows)
  check_totals(
    [Rule.over(rows).less(row => row.0).greater(row => row.1).less(row => row.2)],
    [plain.Rule.over(rows).less(row => row.0).greater(row => row.1).less(row => row.2)],
  )
}

fn main() {
  check_audit()
  for percent_wrong in [1, 11, 100] { check_large_group(percent_wrong) }
}
