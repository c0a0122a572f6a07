#!/bin/sh
# A program that says `must terminate` can import the package, and be released.
. test/helpers/new_importer.sh

# This covers every loop in the package, including those of calls that are added later.
if echo "$added" | grep 'may not terminate'; then exit 1; fi

cat > src/main.stet <<'END'
must terminate

import local/forbidden { Rule }

fn main() {
  numbers = [1, 1, 2]
  Console.print("{Rule.over(numbers).same(n => n).count()}")
}
END

stet release
test "$(out/main)" = 2

# That holds whichever calls it makes, however it takes the violations, and whatever its fields do.
cat > src/main.stet <<'END'
must terminate

import local/forbidden { Pair, Rule }

fn main() {
  orders: List<(Text, Int, F64)> = [("tea", 1, 5.0), ("tea", 2, 9.0), ("tea", 3, 1.3)]
  var calls = 0
  rule = Rule.over(orders)
    .same(order => order.0)
    .equal(order => order.0, _ => "tea")
    .different(order => order.1)
    .not_equal(order => order.1, _ => 0)
    .less(order => (order.0, -order.1))
    .compare(order => order.1, :at_least, order => order.1)
    .compare_floats(order => order.2, :less, order => order.2)
    .greater(order => {
      calls += 1
      order.1
    })

  Console.print("{calls} {rule.forbids(2, 0)} {rule.count()} {forbidden.conflict_counts([rule])}")
  Console.print("{forbidden.suspects([rule])}")
  if forbidden.suspects_with_reasons([rule], [2], doubted: [1]) is :suspects(reasons) {
    Console.print("{reasons.map(reason => reason.suspect)}")
  }

  for pair in rule.violations() { Console.print("{pair.first}") }

  var rest = rule.violations()
  while rest.next() is some(pair) { Console.print("{pair.first}") }

  sizes = [
    rule.violations().count(),
    rule.violations().list().sorted().size,
    rule.violations().map(pair => pair.first).size,
    rule.violations().filter(pair => not rule.forbids(pair.second, pair.first)).size,
    rule.violations().filter_map(pair => Size.of(pair.first)).size,
  ]

  answers = [
    rule.violations().first() is not none,
    rule.violations().get(1) == rule.violations().last(),
    rule.violations().first_where(pair => pair.second == 1) is not none,
    rule.violations().has(Pair { first: 2, second: 0 }),
    rule.violations().any(pair => pair.second == 0),
    rule.violations().all(pair => pair.first == 2),
  ]

  Console.print("{sizes} {answers.has(false)}")
}
END

stet release
test "$(out/main | tr '\n' ' ')" = "3 true 2 [1, 1, 2] [2] [1, 0] 2 2 2 2 [2, 2, 2, 2, 2] false "
