// Makes up orders to audit, about 1% of which are wrong, and states the rules for them.
import forbidden { Rule }
import random

pub data Order {
  id: Int,
  product: Text,
  quantity: Int,
  cents: Int,
  day: Int,
  postcode: Text,
  city: Text,
  van: Int,
  start: Int,
  end: Int,
}

const products = 5000
const postcodes = 50_000
const cities = 1000
const vans = 2000
const seconds_in_year = 365 * 24 * 3600

type Mistake = high_price | low_price | wrong_city | overrun

pub fn sample_orders(count: Size) -> List<Order> {
  var rng = random.new(1), ids = List.filled_by(count, id => id)
  rng.shuffle(edit ids)

  // A van's deliveries take turns through the year.
  turn = seconds_in_year / (count / vans + 1)
  ids.map(id => sample_order(id, turn, edit rng))
}

fn sample_order(id: Int, turn: Int, edit rng: random.Rng) -> Order {
  // One order in ten is for one of the eleven commonest products.
  product = rng.below(if rng.below(10) == 0 { 11 } else { products })
  (quantity, postcode) = (1 + rng.below(500), rng.below(postcodes))
  start = id / vans * turn + rng.below(turn / 4)
  var end = start + 1 + rng.below(turn / 2)
  var cents = quantity * (100 + product * 7919 % 9900), city = postcode % cities
  if rng.below(100) == 0 {
    match Mistake.all[rng.below(Mistake.all.size)] {
      :high_price => cents *= 10
      :low_price => cents /= 10
      :wrong_city => city = (city + 1 + rng.below(cities - 1)) % cities
      :overrun => end += turn * (1 + rng.below(3))
    }
  }

  Order {
    id,
    product: "product-{product}",
    quantity,
    cents,
    day: rng.below(365),
    postcode: "PC{postcode.zero_pad(5)}",
    city: "city-{city}",
    van: id % vans,
    start,
    end,
  }
}

pub fn four_rules(orders: [Order]) -> List<Rule<Order>> {
  [
    Rule.over(orders)
      .same(order => order.product)
      .greater(order => order.quantity)
      .less(order => order.cents),
    Rule.over(orders)
      .same(order => order.postcode)
      .different(order => order.city)
      .less(order => order.id),  // The ids are unique, so this finds each pair once.
    Rule.over(orders)
      .same(order => order.van)
      .compare(order => order.start, :less, order => order.end)
      .compare(order => order.end, :greater, order => order.start),
    Rule.over(orders)
      .same(order => order.product)
      .greater(order => order.day)
      .greater(order => order.quantity)
      .less(order => order.cents),
  ]
}
