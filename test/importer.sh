#!/bin/sh
# A program that imports the package isn't asked to prove any of it, even if its fields have effects
# or types that the package's own proofs don't cover.
. test/helpers/new_importer.sh

cat > src/main.stet <<'END'
import local/forbidden { Rule }

fn main() {
  orders: List<(Text, Int, Int)> = [("tea", 1, 500), ("tea", 2, 900), ("tea", 3, 130)]
  var calls = 0
  rule = Rule.over(orders).same(order => order.0[..]).greater(order => (order.1, order.0)).less(order => {
    calls += 1
    Log.line("read a price")
    order.2
  })

  Console.print("{calls} {rule.count()} {rule.violations().count()} {forbidden.suspects([rule])}")
}
END

stet prove
test "$(stet run)" = "3 2 2 [2]"
