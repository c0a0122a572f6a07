// Worked cases for trusted and doubted records, reasons and refusals.
import forbidden { Pair, Reason, Refusal, Rule, Verdict, suspects_with_reasons }
import sim
import tasks

data Address { postcode: Int, city: Text, county: Text }

fn address(postcode: Int, city: Str, county: Str = "") -> Address {
  Address { postcode, city, county }
}

fn two_cities(addresses: [Address]) -> Rule<Address> {
  Rule.over(addresses).same(each => each.postcode).different(each => each.city)
}

fn two_counties(addresses: [Address]) -> Rule<Address> {
  Rule.over(addresses).same(each => each.city).different(each => each.county)
}

// An order is a quantity and its cents.
fn larger_costs_less(orders: [(Int, Int)]) -> Rule<(Int, Int)> {
  Rule.over(orders).greater(order => order.0).less(order => order.1)
}

fn pair(first: Int, second: Int) -> Pair { Pair { first, second } }

fn by_trusted(suspect: Int, witness: Int, rule: Int, violation: Pair) -> Reason {
  Reason { suspect, witness, is_witness_trusted: true, rule, violation }
}

fn by_untrusted(suspect: Int, witness: Int, rule: Int, violation: Pair) -> Reason {
  Reason { suspect, witness, is_witness_trusted: false, rule, violation }
}

fn refused(earlier: Int, later: Int, rule: Int, violation: Pair) -> Verdict {
  :refused(Refusal { earlier, later, rule, violation })
}

const mostly_york: List<Address> =
  ["Leeds", "York", "York", "York", "Leeds"].map(city => address(1, city))

const three_orders: List<(Int, Int)> = [(1, 500), (2, 900), (3, 130)]

test "with nothing trusted, the witness is the earliest record that stays" {
  expect suspects_with_reasons([two_cities(mostly_york)], [])
    == :suspects([by_untrusted(4, 1, 0, pair(4, 1)), by_untrusted(0, 1, 0, pair(0, 1))])
}

test "a trusted record outranks the majority, and is the witness before an earlier one" {
  expect suspects_with_reasons([two_cities(mostly_york)], [4, 4])
    == :suspects([3, 2, 1].map(suspect => by_trusted(suspect, 4, 0, pair(suspect, 4))))
}

test "a refusal names the earliest trusted records that conflict" {
  expect suspects_with_reasons([two_cities(mostly_york)], [4, 3, 2]) == refused(2, 4, 0, pair(2, 4))
}

test "a refusal goes by its earlier record, even if another conflict ends sooner" {
  addresses = [address(1, "Leeds"), address(2, "York"), address(2, "Hull"), address(1, "Hull")]
  expect suspects_with_reasons([two_cities(addresses)], [2, 1, 3, 0])
    == refused(0, 3, 0, pair(0, 3))
}

test "with no rules there are no suspects, whatever is trusted" {
  expect suspects_with_reasons<Address>([], [4, 3, 2]) == :suspects([])
  expect suspects_with_reasons<Address>([], [-1, Int.max_value()]) == :suspects([])
}

test "a list with no violation has no suspects, even if it's empty or all trusted" {
  size = each(0..=2)
  expect suspects_with_reasons(
    [larger_costs_less(three_orders[..size])],
    List.filled_by(size, at => at),
  ) == :suspects([])
}

test "a violation that only holds one way round is given that way" {
  rules = [larger_costs_less(three_orders)]
  expect suspects_with_reasons(rules, [2])
    == :suspects([by_trusted(1, 2, 0, pair(2, 1)), by_trusted(0, 2, 0, pair(2, 0))])
  expect suspects_with_reasons(rules, [0, 1, 2]) == refused(0, 2, 0, pair(2, 0))
}

test "a conflict with a record that a trusted one rules out counts against nobody" {
  addresses = [
    address(1, "Leeds", "West"),
    address(1, "York", "East"),
    address(2, "York", "North"),
    address(2, "Hull", "East"),
  ]

  expect suspects_with_reasons([two_cities(addresses), two_counties(addresses)], [0])
    == :suspects([by_trusted(1, 0, 0, pair(1, 0)), by_untrusted(3, 2, 0, pair(3, 2))])
}

test "the witness is chosen before the rule" {
  addresses = [address(2, "York", "North"), address(1, "Leeds", "West"), address(1, "York", "East")]
  rules = [two_cities(addresses), two_counties(addresses)]
  expect suspects_with_reasons(rules, []) == :suspects([by_untrusted(2, 0, 1, pair(2, 0))])
  expect suspects_with_reasons(rules, [1]) == :suspects([by_trusted(2, 1, 0, pair(2, 1))])
}

const one_leeds: List<Address> = ["Leeds", "York", "York", "York"].map(city => address(1, city))

test "an undoubted record outranks a doubted majority" {
  expect suspects_with_reasons([two_cities(one_leeds)], [], doubted: [3, 1, 2, 1])
    == :suspects([3, 2, 1].map(suspect => by_untrusted(suspect, 0, 0, pair(suspect, 0))))
}

test "doubting every record is like doubting none" {
  (rules, usual) = ([two_cities(one_leeds)], [by_untrusted(0, 1, 0, pair(0, 1))])
  expect suspects_with_reasons(rules, [], doubted: []) == :suspects(usual)
  expect suspects_with_reasons(rules, [], doubted: [0, 1, 2, 3]) == :suspects(usual)
}

test "doubted and undoubted suspects are listed together" {
  addresses = [
    address(1, "Leeds"),
    address(2, "York"),
    address(2, "Hull"),
    address(1, "York"),
    address(3, "Bath"),
  ]

  expect suspects_with_reasons([two_cities(addresses)], [], doubted: [0, 4])
    == :suspects([by_untrusted(2, 1, 0, pair(2, 1)), by_untrusted(0, 3, 0, pair(0, 3))])
}

test "a record that's trusted and doubted is just trusted" {
  addresses = [address(1, "Leeds"), address(1, "Leeds"), address(1, "York")]
  rules = [two_cities(addresses)]
  expect suspects_with_reasons(rules, [1], doubted: [1, 2])
    == :suspects([by_trusted(2, 1, 0, pair(2, 1))])
  expect suspects_with_reasons(rules, [1, 2], doubted: [2]) == refused(1, 2, 0, pair(1, 2))
}

test "doubt outranks weight, even if that makes more suspects" {
  expect suspects_with_reasons([larger_costs_less(three_orders)], [], doubted: [0, 1])
    == :suspects([by_untrusted(1, 2, 0, pair(2, 1)), by_untrusted(0, 2, 0, pair(2, 0))])
}

test "the remaining doubted records are picked as if they were alone" {
  addresses = [
    address(1, "Leeds", "West"),
    address(1, "York", "East"),
    address(2, "York", "North"),
    address(2, "Hull", "East"),
  ]

  rules = [two_cities(addresses), two_counties(addresses)]
  expect suspects_with_reasons(rules, [], doubted: [1, 2, 3])
    == :suspects([by_untrusted(1, 0, 0, pair(1, 0)), by_untrusted(3, 2, 0, pair(3, 2))])
}

test "a doubted record that only conflicts with a suspect stays, and can be its witness" {
  addresses = ["Leeds", "Leeds", "Leeds", "Leds"].map(city => address(1, city))
  rules = [two_cities(addresses)]
  expect suspects_with_reasons(rules, [], doubted: [0])
    == :suspects([by_untrusted(3, 0, 0, pair(3, 0))])
  expect suspects_with_reasons(rules, [2], doubted: [0])
    == :suspects([by_trusted(3, 2, 0, pair(3, 2))])
}

// The third order is the suspect among the first three.
test "doubted records that conflict with an undoubted suspect are picked among themselves" {
  orders = [(1, 500), (2, 900), (9, 130), (5, 950), (3, 1000), (4, 1100)]
  expect suspects_with_reasons([larger_costs_less(orders)], [], doubted: [3, 4, 5])
    == :suspects([by_untrusted(2, 0, 0, pair(2, 0)), by_untrusted(3, 4, 0, pair(3, 4))])
}

test "a conflict with an undoubted suspect doesn't break a tie between doubted records" {
  orders = [(1, 500), (2, 900), (3, 130), (2, 1000), (4, 950)]
  expect suspects_with_reasons([larger_costs_less(orders)], [], doubted: [3, 4])
    == :suspects([by_untrusted(2, 0, 0, pair(2, 0)), by_untrusted(4, 3, 0, pair(4, 3))])
}

test "an undoubted typo that's a suspect doesn't get a sound feed blamed" {
  orders = [(1, 100), (2, 9_000_000), (3, 300), (4, 400)]
    + List.filled_by(1000, at => (10 + at, 100 * (10 + at)))
    + [(5, 9_500_000)]
  feed = List.filled_by(orders.size - 4, at => 4 + at)
  expect suspects_with_reasons([larger_costs_less(orders)], [], doubted: feed)
    == :suspects([by_untrusted(1, 2, 0, pair(2, 1)), by_untrusted(1004, 4, 0, pair(4, 1004))])
}

const two_typos: List<(Int, Int)> = [
  (1, 100),
  (2, 9000),
  (3, 300),
  (10, 1000),
  (11, 1100),
  (5, 9500),
]

test "a typo that a trusted record rules out gets no doubted record blamed" {
  expect suspects_with_reasons([larger_costs_less(two_typos)], [2], doubted: [3, 4, 5])
    == :suspects([by_trusted(1, 2, 0, pair(2, 1)), by_untrusted(5, 3, 0, pair(3, 5))])
}

test "an undoubted typo that stays does get sound doubted records blamed" {
  expect suspects_with_reasons([larger_costs_less(two_typos)], [], doubted: [3, 4, 5])
    == :suspects([4, 3, 2].map(suspect => by_untrusted(suspect, 1, 0, pair(suspect, 1))))
}

test "doubted records that repeat an undoubted typo are blamed with it, and a sound one stays" {
  addresses = ["Leeds", "Leds", "Leeds", "Leds", "Leds"].map(city => address(1, city))
  expect suspects_with_reasons([two_cities(addresses)], [], doubted: [2, 3, 4])
    == :suspects([4, 3, 1].map(suspect => by_untrusted(suspect, 0, 0, pair(suspect, 0))))
}

test "under a rule with no conditions, just one record stays" {
  rules = [Rule.over(three_orders)]
  expect forbidden.suspects(rules) == [2, 1]
  expect suspects_with_reasons(rules, [], doubted: [0])
    == :suspects([2, 0].map(suspect => by_untrusted(suspect, 1, 0, pair(suspect, 1))))
  expect suspects_with_reasons(rules, [2, 1]) == refused(1, 2, 0, pair(1, 2))
}

test "a typo that wins a tie stays, until a record that it conflicts with is trusted" {
  addresses = ["Leds", "Leeds", "York", "York", "York", "Leeds"].map(city => address(1, city))
  (rules, feed) = ([Rule.over(addresses).different(each => each.city)], [2, 3, 4, 5])
  expect suspects_with_reasons(rules, [], doubted: feed)
    == :suspects([5, 1, 4, 3, 2].map(suspect => by_untrusted(suspect, 0, 0, pair(suspect, 0))))
  expect suspects_with_reasons(rules, [5], doubted: feed)
    == :suspects([0, 4, 3, 2].map(suspect => by_trusted(suspect, 5, 0, pair(suspect, 5))))
}

test "with no rules there are no suspects, whatever is doubted" {
  expect suspects_with_reasons<Address>([], [1], doubted: [-1, 1, Int.max_value()]) == :suspects([])
}

// Says whether the call panics, given a rule over three orders and another over `other_size`.
fn is_mistake(other_size: Size, trusted: [Int], doubted: [Int] = []) -> Bool {
  _ = tasks.isolated(() => {
    rules = [larger_costs_less(three_orders), larger_costs_less(three_orders[..other_size])]
    suspects_with_reasons(rules, trusted, doubted)
  }) catch tasks.StopReport(_) {
    return true
  }

  false
}

test "a position outside the list, or lists of different sizes, is a caller's mistake" {
  sim.allow_panics(2)
  expect not is_mistake(3, [0, 2])
  expect is_mistake(3, [0, 2, each(-1, 3)])
  expect is_mistake(2, [])
}

test "a doubted position outside the list is a caller's mistake, even if it would be refused" {
  sim.allow_panics(2)
  outside = each(-1, 3)
  expect not is_mistake(3, [0, 2], doubted: [0, 2])
  expect is_mistake(3, [], doubted: [0, outside])
  expect is_mistake(3, [0, 2], doubted: [outside])
}
