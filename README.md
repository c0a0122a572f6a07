# forbidden

Checks rules that forbid combinations of two records, such as a larger order costing less, without
comparing every pair. It counts the violations, lists them on demand, and picks a few suspect records
whose removal leaves none.

Add it to a program with `stet add PATH/TO/THIS/FOLDER local/forbidden`.

```stet
import local/forbidden { Rule }

data Order { product: Text, quantity: Int, cents: Int }

fn main() {
  orders = [
    Order { product: "tea", quantity: 1, cents: 500 },
    Order { product: "tea", quantity: 2, cents: 900 },
    Order { product: "tea", quantity: 3, cents: 130 },
  ]

  // Forbidden: the first order is for more of the same product than the second, and costs less.
  rule = Rule.over(orders)
    .same(order => order.product)
    .greater(order => order.quantity)
    .less(order => order.cents)

  Console.print("{rule.count()} violations")  // 2 violations
  for pair in rule.violations() {
    Console.print("{pair.first} and {pair.second}")  // 2 and 1, then 2 and 0
  }

  Console.print("suspects: {forbidden.suspects([rule])}")  // suspects: [2]
}
```

demo/main.stet has a longer example, with two rules.

## Stating a rule
Start with `Rule.over(records)`, and add conditions on a first record `a` and a second record `b`. Two
different records violate the rule if they meet all of them.

| Call | Condition | For |
|-|-|-|
| `same(f)`, `different(f)` | `f(a) == f(b)`, `f(a) != f(b)` | Anything that can be a Map's key, such as a variant or an optional |
| `equal(f, g)`, `not_equal(f, g)` | `f(a) == g(b)`, `f(a) != g(b)` | The same |
| `less(f)`, `greater(f)` | `f(a) < f(b)`, `f(a) > f(b)` | Integers, decimals, text, times and tuples of them |
| `compare(f, :at_most, g)` | `f(a) <= g(b)`. There are also `:equal`, `:not_equal`, `:less`, `:greater` and `:at_least` | The same |
| `compare_floats(f, :at_most, g)` | As `compare`. A NaN meets only `:not_equal` | F64 |

- **A violation is an ordered pair.** If a rule reads the same both ways, it finds each pair twice.
  Add `.less(order => order.id)` to get each once.
- **To test one record, compare it with a constant,** as in `.equal(order => order.product, _ => "tea")`.
- **Two `none`s are the same.** To leave them out, add `.equal(user => user.email is not none, _ => true)`.

## Checking it
Records are named by their positions in the list.

| Call | Returns |
|-|-|
| `rule.count()` | The number of violations |
| `rule.violations()` | An iterator of `Pair { first, second }`. For a sorted list, add `.list().sorted()` |
| `rule.forbids(first, second)` | Whether one pair is a violation |
| `forbidden.conflict_counts(rules)` | The number of violations that each record is in, for one or more rules |
| `forbidden.suspects(rules)` | Records to remove, starting with those in the most violations |

To pick suspects, it takes the records from the fewest violations to the most, and keeps each one that
doesn't conflict with one it has already kept. That isn't always the smallest possible set.

## Speed
A rule groups and sorts its records as you add each condition, so state it once and keep it. **Put a
`same` first,** since its groups are what's shared among the cores. Your fields are always read on
your own thread.

With up to two conditions that aren't equalities, counting takes about n log n steps, and each further
one multiplies that by up to log n. It's far quicker if few records are wrong. Listing adds a step for
each pair that you take. Memory grows with the records, and not with the violations.

bench/audit.stet checks two million orders, 1% of them wrong, against four rules. On four cores it
takes 0.6 s, or 0.9 s on one, and 90 MB beyond the orders themselves.

| Step | Time |
|-|-|
| Stating 13 conditions, which is mostly reading the fields | 490 ms |
| Counting 15.5 million violations | 4 ms |
| Listing them | 40 ms |
| Conflict counts | 16 ms |
| Suspects | 35 ms |

For half a million random records in one group, with two inequalities, counting took 0.15 s and
suspects 0.6 s. With three, they took 0.6 s and 2 s.

## What's proved
Little is, since the package was tuned. For every call that returns, `forbids` is false for a record
and itself, and `conflict_counts` has one count for each record.

These are stated as claims, but only tested:
- A pair is a violation exactly if its records are different ones and their fields meet every
  condition, ties included.
- The iterator gives each violation once, and nothing else. No record is paired with itself.
- `count` and `conflict_counts` are exact.
- Removing the suspects leaves no violation.
- Each suspect conflicts with a record that stays, and is in at least as many violations as that one.
  Each is named once, and those in the most violations come first.

It's also only tested that calls finish without a panic, how long they take, and which of two tied
records is blamed. The tests compare the package with a checker that tries every pair, and
test/scale.stet runs it on a million records. test/same_as_plain.stet compares it on long lists with
the slower version in tests/plain, for which the list above is proved, with Int, Text and F64 fields.

A caller's mistakes are checked at run time, and panic: a position outside the list, no rules for
`conflict_counts`, or rules over lists of different sizes. Nothing checks that lists of the same size
hold the same records.
