import ./tests/model

type Status = open | shipped

data Order { product: Text = "tea", quantity: Int, cents: Int, status: Status = :open }

fn larger_costs_less(orders: [Order]) -> Rule<Order> {
  Rule.over(orders)
    .same(order => order.product)
    .greater(order => order.quantity)
    .less(order => order.cents)
}

const sample_orders: List<Order> = [
  Order { quantity: 1, cents: 500 },
  Order { quantity: 2, cents: 900 },
  Order { quantity: 3, cents: 130 },
  Order { quantity: 3, cents: 900 },
  Order { product: "jam", quantity: 9, cents: 100 },
]

test "a pair is forbidden only if it meets every condition" {
  rule = larger_costs_less(sample_orders)
  expect rule.forbids(2, 0) and not rule.forbids(0, 2)
  expect not rule.forbids(4, 0)
}

test "a tie is neither less nor greater" {
  rule = larger_costs_less(sample_orders)
  expect not rule.forbids(2, 3) and not rule.forbids(3, 1)
}

test "a record is paired with its duplicate, but not with itself" {
  names: List<Text> = ["Ann", "Ann"]
  rule = Rule.over(names).same(name => name)
  expect rule.forbids(0, 1) and rule.forbids(1, 0) and not rule.forbids(0, 0)
}

test "a field needs no order to be the same or different" {
  statuses: List<Status?> = [:open, none, :shipped, none]
  expect Rule.over(statuses).same(status => status).forbids(1, 3)
  expect Rule.over(statuses).different(status => status).forbids(0, 2)
  expect not Rule.over(statuses).different(status => status).forbids(1, 3)
}

data Stay { start: Int, end: Int }

fn overlap(stays: [Stay]) -> Rule<Stay> {
  Rule.over(stays)
    .compare(stay => stay.start, :less, stay => stay.end)
    .compare(stay => stay.end, :greater, stay => stay.start)
}

const sample_stays: List<Stay> = [
  Stay { start: 1, end: 4 },
  Stay { start: 3, end: 6 },
  Stay { start: 6, end: 9 },
]

test "one field can be compared with another" {
  rule = overlap(sample_stays)
  expect rule.forbids(0, 1) and rule.forbids(1, 0)
  expect not rule.forbids(1, 2) and not rule.forbids(1, 1)
}

test "a field can be compared with a constant" {
  orders = [Order { quantity: 1, cents: 5 }, Order { quantity: 1, cents: 5, status: :shipped }]
  is_open = Rule.over(orders).equal(order => order.status, _ => Status.open)
  expect is_open.forbids(0, 1) and not is_open.forbids(1, 0)

  is_not_open = Rule.over(orders).not_equal(order => order.status, _ => Status.open)
  expect is_not_open.forbids(1, 0) and not is_not_open.forbids(0, 1)
}

test "floats compare as they do with the operators" {
  (nan, infinity) = (0.0 / 0.0, F64.infinity())
  values = [nan, -infinity, -1.5, -0.0, nan, 0.0, 1.5, 1.5, infinity, -nan]
  comparison = each(Comparison.all)
  rule = Rule.over(values).compare_floats(value => value, comparison, value => value)
  for first, a in values {
    for second, b in values {
      expect rule.forbids(first, second) == (first != second and model.compares(a, comparison, b))
    }
  }
}

test "violations are counted in each order that they happen in" {
  expect larger_costs_less(sample_orders).count() == 2
  expect overlap(sample_stays).count() == 2
  expect Rule.over(sample_stays).count() == 6
}

test "fewer than two records have no violations" {
  expect overlap(sample_stays[..each(0, 1)]).count() == 0
}

test "when every value ties, only the comparisons that allow a tie find anything" {
  values = List.filled(50, 7)
  (a, b) = (each(Comparison.all), each(Comparison.all))
  rule = Rule.over(values).compare(n => n, a, n => n).compare(n => n, b, n => n)
  expect rule.count()
    == if model.compares(7, a, 7) and model.compares(7, b, 7) { 50 * 49 } else { 0 }
}

test "violations are listed as pairs of positions" {
  rule = larger_costs_less(sample_orders)
  expect rule.violations().list().sorted()
    == [Pair { first: 2, second: 0 }, Pair { first: 2, second: 1 }]
}

test "one violation can be had without listing 200 million" {
  values = List.filled_by(20_000, n => n)
  rule = Rule.over(values).greater(n => n).less(n => -n)
  expect rule.count() == 199_990_000
  expect rule.violations().first() is some(pair) and pair.first > pair.second
}

expect conflict_counts([larger_costs_less(sample_orders)]) == [1, 1, 2, 0, 0]

expect suspects([larger_costs_less(sample_orders)]) == [2]

test "there are no suspects without a violation" {
  expect suspects([larger_costs_less(sample_orders[..each(0..=2)])]).is_empty()
  expect suspects<Order>([]).is_empty()
}

test "of some duplicates, the earliest stays" {
  values = List.filled(100, 7)
  expect suspects([Rule.over(values).same(n => n)]) == List.filled_by(99, n => 99 - n)
}

test "the majority stays, and the rarest value is the first suspect" {
  cities: List<Text> = ["Lyno", "Lion", "Lyon", "Lyon", "Lion", "Lyon"]
  expect suspects([Rule.over(cities).different(city => city)]) == [0, 4, 1]
}

test "mistyped prices are picked out from a long list" {
  var orders = List.filled_by(2000, n => Order { quantity: n, cents: 100 * n })
  for at in [150, 151, 900] { orders[at].cents *= 10 }
  for at in [700, 1999] { orders[at].cents /= 10 }
  expect suspects([larger_costs_less(orders)]).sorted() == [150, 151, 700, 900, 1999]
}

data Address { postcode: Int, city: Text = "Leeds", county: Text = "Yorkshire" }

test "one rule's mistakes don't get sound records blamed under another" {
  // Ten postcodes each have five sound addresses and a mistyped city. Six more have a wrong county.
  addresses = List.filled_by(50, n => Address { postcode: n % 10 })
    + List.filled_by(10, n => Address { postcode: n, city: "Leds" })
    + List.filled(6, Address { postcode: 10, county: "Kent" })

  rules = [
    Rule.over(addresses).same(address => address.postcode).different(address => address.city),
    Rule.over(addresses).same(address => address.city).different(address => address.county),
  ]

  expect suspects(rules).sorted() == List.filled_by(16, n => 50 + n)
}

type Usd = Decimal(2)
data Invoice { number: (Text, Int), sent: Moment, total: Usd }

test "tuples, times and decimals can be compared" {
  invoices = [
    Invoice { number: ("A", 9), sent: Moment.epoch() + 24h, total: 1.50 },
    Invoice { number: ("A", 10), sent: Moment.epoch(), total: 1.25 },
    Invoice { number: ("B", 1), sent: Moment.epoch(), total: 1.50 },
  ]

  rule = Rule.over(invoices)
    .less(invoice => invoice.number)
    .greater(invoice => invoice.sent)
    .greater(invoice => invoice.total)

  expect rule.violations().list() == [Pair { first: 0, second: 1 }]
}

test "records that can't be in a violation are dropped from the index" {
  numbers = List.filled_by(100, n => n)
  odd_one_out = Rule.over(numbers).same(n => n / 10).different(n => n == 42)
  expect odd_one_out.index.shards.sum(shard => Int(shard.size())) == 10

  one_swap = Rule.over(numbers).greater(n => n).less(n => if n / 2 == 21 { n ^ 1 } else { n })
  expect one_swap.index.shards.sum(shard => Int(shard.size())) == 2
}

test "a field is called once for each record in order, even one that's been ruled out" {
  numbers = List.filled_by(10, n => n)
  var called = List<Int>()
  _ = Rule.over(numbers).same(n => min(n, 7)).less(n => {
    called.push(n)
    n
  })

  expect called == numbers
}

fn noted(number: Int, edit called: List<Int>) -> Int {
  called.push(number)
  number
}

test "each condition on one field calls it once for each record in order, even with many values" {
  numbers = List.filled_by(10, n => n)
  whole = Rule.tuned(numbers, Tuning { few_values: 2 })
  rule = if each(false, true) { whole } else { whole.same(n => min(n, 2)) }
  var called = List<Int>()
  _ = match each(0..4) {
    0 => rule.same(n => noted(n, edit called))
    1 => rule.different(n => noted(n, edit called))
    2 => rule.less(n => noted(n, edit called))
    else => rule.greater(n => noted(n, edit called))
  }

  expect called == numbers
}

port Reads {
  note(number: Int)
}

fn logged(number: Int) -> Int {
  Reads.note(number)
  number
}

test "two fields are both called for one record before the next" {
  numbers = [1, 2, 3]
  rule = Rule.over(numbers).same(n => min(n, 2))
  _ = match each(0..4) {
    0 => rule.equal(n => logged(n), n => logged(-n))
    1 => rule.not_equal(n => logged(n), n => logged(-n))
    2 => rule.compare(n => logged(n), :at_most, n => logged(-n))
    else => rule.compare_floats(n => F64(logged(n)), :at_most, n => F64(logged(-n)))
  }

  expect Reads.note.calls.map(call => call.args.number) == [1, -1, 2, -2, 3, -3]
}

test "rules over two lists of one size are joined by position" {
  names: List<Text> = ["Ann", "Bo", "Ann"]
  phones: List<Text> = ["01", "02", "02"]
  rules = [Rule.over(names).same(name => name), Rule.over(phones).same(phone => phone)]
  expect conflict_counts(rules) == [2, 2, 4]  // Each pair is found both ways round.
  expect suspects(rules) == [2]
}

test "the most shards that there can be all get their own number" {
  numbers = List.filled_by(600, n => n)
  rule = Rule.tuned(numbers, Tuning { shard_size: 1 }).same(n => n % 300).less(n => n)
  expect rule.index.shards.size == 128
  expect rule.violations().list().sorted()
    == List.filled_by(300, n => Pair { first: n, second: n + 300 })
  expect suspects([rule]) == List.filled_by(300, n => 599 - n)
}

// This would stop compiling if `less` asked more of its field, or of the field's type.
fn rising_pairs<T, K: Ordered + Key + Copy>(records: [T], field: fn(T) -> K) -> Int {
  Rule.over(records).less(field).count()
}

expect rising_pairs(sample_orders, order => order.product[..]) == 4
