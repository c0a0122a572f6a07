// Worked cases for margins, for reusing rules and iterators, and for a caller's mistakes.
import forbidden { Pair, Rule, conflict_counts, suspects }
import sim
import tasks

// A quantity and its cents.
type Order = (Int, Int)

const three_orders: List<Order> = [(1, 500), (2, 900), (3, 130)]

fn larger(orders: [Order]) -> Rule<Order> { Rule.over(orders).greater(order => order.0) }

fn larger_costs_less(orders: [Order]) -> Rule<Order> { larger(orders).less(order => order.1) }

fn listed(rule: Rule<Order>) -> List<(Int, Int)> {
  rule.violations().map(pair => (pair.first, pair.second)).sorted()
}

test "a margin lets small differences pass" {
  orders = [(1, 1000), (2, 950), (3, 949)]
  with_margin = larger(orders).compare(order => 100 * order.1, :less, order => 95 * order.1)
  expect listed(with_margin) == [(2, 0)] and suspects([with_margin]) == [2]

  exact = larger_costs_less(orders)
  expect listed(exact) == [(1, 0), (2, 0), (2, 1)] and suspects([exact]) == [2, 1]
}

test "a rule that's given twice counts twice, and a reason names the first" {
  rules = [larger_costs_less(three_orders), larger_costs_less(three_orders)]
  expect conflict_counts(rules) == [2, 2, 4] and suspects(rules) == [2]

  violation = Pair { first: 2, second: 0 }
  reason = forbidden.Reason {
    suspect: 2,
    witness: 0,
    is_witness_trusted: false,
    rule: 0,
    violation,
  }

  expect forbidden.suspects_with_reasons(rules, []) == :suspects([reason])
}

test "two rules can be built on one base, which stays as it was" {
  base = larger(three_orders)
  (costs_less, costs_more) = (base.less(order => order.1), base.greater(order => order.1))
  expect listed(costs_less) == [(2, 0), (2, 1)] and listed(costs_more) == [(1, 0)]
  expect listed(base) == [(1, 0), (2, 0), (2, 1)]
}

test "an iterator and its copy each give the remaining violations, in the same order" {
  base = larger(three_orders)
  var original = base.violations()
  taken = original.next() else panic("there are three violations")
  duplicate = copy original

  rest = (take original).list()
  expect rest.size == 2 and duplicate.list() == rest
  expect (rest + [taken]).sorted() == base.violations().list().sorted()
}

fn is_mistake(call: fn() -> Int) -> Bool {
  _ = tasks.isolated(() => call()) catch tasks.StopReport(_) { return true }
  false
}

test "asking `forbids` about a position outside the list is a caller's mistake" {
  sim.allow_panics(2)
  expect not is_mistake(() => Int(larger(three_orders).forbids(0, 2)))
  expect is_mistake(() => Int(larger(three_orders).forbids(0, 3)))
  expect is_mistake(() => Int(larger(three_orders).forbids(-1, 0)))
}

fn rules_over(sizes: [Size]) -> List<Rule<Order>> {
  sizes.map(size => larger_costs_less(three_orders[..size]))
}

test "counting conflicts under no rules, or mixing lists of two sizes, is a caller's mistake" {
  sim.allow_panics(3)
  expect not is_mistake(() => conflict_counts(rules_over([3, 3])).size)
  expect is_mistake(() => conflict_counts(rules_over([])).size)
  expect is_mistake(() => conflict_counts(rules_over([3, 2])).size)
  expect is_mistake(() => suspects(rules_over([3, 2])).size)
}
