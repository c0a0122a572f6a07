type Status = open | shipped

data Order { product: Text = "tea", quantity: Int, cents: Int, status: Status = :open }

fn larger_costs_less(orders: [Order]) -> Rule<Order> {
  Rule.over(orders)
    .same(order => order.product)
    .greater(order => order.quantity)
    .less(order => order.cents)
}

const sample_orders: List<Order> = [
  Order { quantity: 1, cents: 500 },
  Order { quantity: 2, cents: 900 },
  Order { quantity: 3, cents: 130 },
  Order { quantity: 3, cents: 900 },
  Order { product: "jam", quantity: 9, cents: 100 },
]

test "a pair is forbidden only if it meets every condition" {
  rule = larger_costs_less(sample_orders)
  expect rule.forbids(2, 0) and not rule.forbids(0, 2)
  expect not rule.forbids(4, 0)
}

test "a tie is neither less nor greater" {
  rule = larger_costs_less(sample_orders)
  expect not rule.forbids(2, 3) and not rule.forbids(3, 1)
}

test "a record is paired with its duplicate, but not with itself" {
  names: List<Text> = ["Ann", "Ann"]
  rule = Rule.over(names).same(name => name)
  expect rule.forbids(0, 1) and rule.forbids(1, 0) and not rule.forbids(0, 0)
}

test "a field needs no order to be the same or different" {
  statuses: List<Status?> = [:open, none, :shipped, none]
  expect Rule.over(statuses).same(status => status).forbids(1, 3)
  expect Rule.over(statuses).different(status => status).forbids(0, 2)
  expect not Rule.over(statuses).different(status => status).forbids(1, 3)
}
