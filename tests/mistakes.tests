// Puts a few mistakes in a sound table. Removing those would do, so the suspects shouldn't be more.
// Unlike the model, this knows nothing of how they're picked.
import forbidden { Rule }
import random

data Order {
  quantity: Int,
  cents: Int,
  postcode: Int,
  city: Int,
  county: Int,
  start: Int,
  end: Int,
}

// Some of these conflict with just their neighbors, and some with most of the table.
type Mistake = wrong_city | wrong_county | low_price | high_price | overrun

// Each postcode has some sound orders, and in their midst one with a mistake.
type PostcodeCount = Int where 1 <= it <= 60
type PostcodeSize = Int where 12 <= it <= 24

data Table {
  postcodes: PostcodeCount,
  per_postcode: PostcodeSize,
  mistakes: [Mistake; 4],
  seed: u32,
}

fn Table.orders(self) -> List<Order> {
  var rng = random.new(@seed)
  var orders = List.filled_by(@postcodes * @per_postcode, n => {
    postcode = n / @per_postcode
    Order { quantity: n, cents: n, postcode, city: 0, county: 0, start: n, end: n + 1 }
  })

  size = orders.size
  for postcode in 0..@postcodes {
    edit order = orders[postcode * @per_postcode + @per_postcode / 2]
    match @mistakes[rng.below(@mistakes.size)] {
      :wrong_city => order.city = 1 + postcode
      :wrong_county => order.county = 1 + postcode
      :low_price => order.cents = -1
      :high_price => order.cents = size
      :overrun => order.end += 4
    }
  }

  rng.shuffle(edit orders)
  orders
}

fn all_rules(orders: [Order]) -> List<Rule<Order>> {
  [
    Rule.over(orders).same(order => order.postcode).different(order => order.city),
    Rule.over(orders).same(order => order.city).different(order => order.county),
    Rule.over(orders).greater(order => order.quantity).less(order => order.cents),
    Rule.over(orders)
      .compare(order => order.start, :less, order => order.end)
      .compare(order => order.end, :greater, order => order.start),
  ]
}

test "there are no more suspects than mistakes, however the kinds are mixed" (table: Table) {
  expect forbidden.suspects(all_rules(table.orders())).size <= table.postcodes
}
