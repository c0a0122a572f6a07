// Checks some orders against two rules, and says which ones to look at.
import forbidden { Rule }

data Order { id: Int, product: Text, quantity: Int, cents: Int, postcode: Text, city: Text }

const orders: List<Order> = [
  Order { id: 101, product: "tea", quantity: 1, cents: 500, postcode: "LS1", city: "Leeds" },
  Order { id: 102, product: "tea", quantity: 2, cents: 900, postcode: "YO1", city: "York" },
  Order { id: 103, product: "tea", quantity: 3, cents: 130, postcode: "YO1", city: "York" },
  Order { id: 104, product: "jam", quantity: 2, cents: 400, postcode: "LS1", city: "Leds" },
  Order { id: 105, product: "jam", quantity: 2, cents: 380, postcode: "LS1", city: "Leeds" },
]

fn report(title: Str, rule: Rule<Order>) {
  // Two records may violate a rule both ways round, so this keeps just one of those.
  pairs = rule.violations()
    .filter(pair => pair.first < pair.second or not rule.forbids(pair.second, pair.first))

  Console.print("{title}: {pairs.size}")
  for pair in pairs.sorted() {
    Console.print("  {orders[pair.first].id} and {orders[pair.second].id}")
  }
}

fn main() {
  larger_costs_less = Rule.over(orders)
    .same(order => order.product)
    .greater(order => order.quantity)
    .less(order => order.cents)

  two_cities = Rule.over(orders).same(order => order.postcode).different(order => order.city)

  report("A larger order costs less", larger_costs_less)
  report("One postcode is in two cities", two_cities)

  suspects = forbidden.suspects([larger_costs_less, two_cities])
  Console.print("Suspects: {suspects.map(at => orders[at].id)}")
}
