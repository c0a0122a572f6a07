# forbidden

Some mistakes only show when two records are set side by side, as when a larger order costs less than a
smaller one. This Stet package finds such pairs in a list, without comparing every pair. You state the
combination that's forbidden. The package counts the violations, lists them on demand, and picks a few
*suspect* records whose removal leaves none. It can spare the records that you trust, blame those that
you doubt first, and give a reason for each suspect.

It's proved that the violations are exactly those that comparing every pair would find, and that removing
the suspects leaves none. Speed is only tested. [What's proved](#whats-proved) has the full lists, and the
limits of the proofs.

## Getting started
In an empty folder, create a program and add this package to it.

```sh
stet new . tool empty
stet add PATH/TO/THIS/FOLDER local/forbidden
```

Replace src/main.stet with this program.

```stet
import local/forbidden { Rule }

data Order { product: Text, quantity: Int, cents: Int }

fn main() {
  orders = [
    Order { product: "tea", quantity: 1, cents: 500 },
    Order { product: "tea", quantity: 2, cents: 900 },
    Order { product: "tea", quantity: 3, cents: 130 },
  ]

  // Forbidden: the first order is for more of the same product than the second, and costs less.
  rule = Rule.over(orders)
    .same(order => order.product)
    .greater(order => order.quantity)
    .less(order => order.cents)

  Console.print("{rule.count()} violations")
  for pair in rule.violations() { Console.print("{pair.first} and {pair.second}") }
  Console.print("suspects: {forbidden.suspects([rule])}")
}
```

Run it with `stet run`, and it prints:

```text
2 violations
2 and 1
2 and 0
suspects: [2]
```

Records are named by their positions in the list, counting from 0, so the suspect is the last order.
demo/main.stet has a longer example, with two rules.

## Stating a rule
Start with `Rule.over(records)`, and add conditions on a first record `a` and a second record `b`. Two
different records violate the rule if they meet all of them.

| Call | Condition | For |
|-|-|-|
| `same(f)`, `different(f)` | `f(a) == f(b)`, `f(a) != f(b)` | Anything that can be a Map's key, such as a variant or an optional |
| `equal(f, g)`, `not_equal(f, g)` | `f(a) == g(b)`, `f(a) != g(b)` | The same |
| `less(f)`, `greater(f)` | `f(a) < f(b)`, `f(a) > f(b)` | Integers, decimals, text, times and tuples of them |
| `compare(f, :at_most, g)` | `f(a) <= g(b)`. There are also `:equal`, `:not_equal`, `:less`, `:greater` and `:at_least` | The same |
| `compare_floats(f, :at_most, g)` | As `compare`. A NaN meets only `:not_equal` | F64 |

- **A violation is an ordered pair.** If a rule reads the same both ways, it finds each pair twice.
  To list each once, whatever the rule and with no need for ids, write
  `rule.violations().filter(pair => pair.first < pair.second or not rule.forbids(pair.second, pair.first))`.
  That makes a list, so if there may be very many, make the same test in your loop instead.
- **Only if every id is unique,** you can instead add `.less(order => order.id)` to a rule that reads the
  same both ways, which halves its counts too. Records that share an id would then never conflict.
- **To test one record, compare it with a constant,** as in `.equal(order => order.product, _ => "tea")`.
  That only tests the first record of a pair. To test the second, put the constant first.
- **Two `none`s are the same.** To leave such records out of a rule, add both of these conditions:
  `.equal(user => user.email is not none, _ => true)` for the first record, and
  `.equal(_ => true, user => user.email is not none)` for the second.
- **To allow a margin, use `compare`.** `less` forbids even the smallest drop, so ordinary noise gets
  sound records blamed. One list of 20,000 orders, whose prices varied by 2%, had 5,497 suspects for 212
  typos. To forbid only a drop of more than 5%, replace the example's `less` with
  `.compare(order => 100 * order.cents, :less, order => 95 * order.cents)`.
  If one item costs 1000 cents, two may then cost 950, but three for 949 is a violation.

## Checking it
These calls take one rule, or a list of rules over the same records.

| Call | Returns |
|-|-|
| `rule.count()` | The number of violations |
| `rule.violations()` | An iterator of `Pair { first, second }`. For a sorted list, add `.list().sorted()` |
| `rule.forbids(first, second)` | Whether one pair is a violation |
| `forbidden.conflict_counts(rules)` | The number of violations that each record is in, for one or more rules |
| `forbidden.suspects(rules)` | Records to remove, starting with those in the most violations |
| `forbidden.suspects_with_reasons(rules, trusted)` | Suspects that leave out the trusted records, each with its reason, or else a refusal |
| `forbidden.suspects_with_reasons(rules, trusted, doubted)` | The same, blaming the doubted records first |

To pick suspects, it first *weighs* the records. It sets aside those in the most violations, down to
the next power of two, and counts again without them, until no violation is left. A record's weight is
its count when it was set aside, or 0 if it never was. So a sound record isn't weighed down by its
conflicts with far worse ones. It then takes the records from the lightest to the heaviest, and keeps
each one that doesn't conflict with one it has already kept. That isn't always the smallest possible set.

## Trusted records, and reasons
Give `suspects_with_reasons` the positions of the records that you've verified. They may come in any
order, and may repeat. With `[]`, you get the same suspects as from `suspects`, along with their reasons.

```stet
import local/forbidden { Rule }

data Address { postcode: Text, city: Text }

fn main() {
  addresses = [
    Address { postcode: "LS1", city: "Leeds" },  // This one has been verified.
    Address { postcode: "LS1", city: "York" },
    Address { postcode: "LS1", city: "York" },
  ]

  two_cities =
    Rule.over(addresses).same(address => address.postcode).different(address => address.city)

  // allow(slow-guard): checking the trusted positions takes just one pass over them.
  match forbidden.suspects_with_reasons([two_cities], trusted: [0]) {
    :suspects(reasons) => for reason in reasons {
      Console.print("{reason.suspect} breaks rule {reason.rule} with {reason.witness}")
    }
    :refused(refusal) => Console.print("can't trust both {refusal.earlier} and {refusal.later}")
  }
}
```

It prints:

```text
2 breaks rule 0 with 0
1 breaks rule 0 with 0
```

The call checks that each position you give it is in the list, and Stet warns about a check that takes a
loop, so the examples say `allow(slow-guard)` to accept that one pass.

Two records *conflict* if they violate any rule, in either order. Trusted records stay, and every other
record that conflicts with one is a suspect, however many that makes. The remaining records are picked
as `suspects` would if they were the whole list. Suspects with the most violations in the whole list
come first, and of two that tie, the later does. With no rules there are none, whatever you trust.

| A `Reason` has | Which is |
|-|-|
| `suspect` | The record to remove |
| `witness` | A record that stays and conflicts with it: the earliest trusted one, or if there's none, the earliest |
| `is_witness_trusted` | Whether you trusted the witness |
| `rule` | The first of your rules that those two violate, counting from 0 |
| `violation` | Their `Pair` under that rule. If both orders violate it, the suspect is first |

If two trusted records conflict, you get a `Refusal` and no suspects. Its `earlier` is the earliest
trusted record that conflicts with another, and `later` is the earliest trusted one that it conflicts
with. It has their `rule` and `violation` too, with `earlier` first if both orders violate the rule.

## Doubted records
If some records come from an unreliable source, give their positions as `doubted`, and they can't
outvote the rest. They may come in any order, and may repeat. One that's also trusted is just trusted.
Your other records can still be suspects, so a typo among them won't get you refused.

```stet
import local/forbidden { Rule }

data Address { postcode: Text, city: Text }

fn main() {
  addresses = [
    Address { postcode: "LS1", city: "Leeds" },
    Address { postcode: "LS1", city: "Leds" },

    // The rest are from a feed.
    Address { postcode: "LS1", city: "York" },
    Address { postcode: "LS1", city: "York" },
    Address { postcode: "LS1", city: "York" },
    Address { postcode: "LS1", city: "Leeds" },
  ]

  two_cities =
    Rule.over(addresses).same(address => address.postcode).different(address => address.city)

  // allow(slow-guard): checking the doubted positions takes just one pass over them.
  match forbidden.suspects_with_reasons([two_cities], trusted: [], doubted: [2, 3, 4, 5]) {
    :suspects(reasons) => for reason in reasons {
      Console.print("{reason.suspect} breaks rule {reason.rule} with {reason.witness}")
    }
    :refused(refusal) => Console.print("can't trust both {refusal.earlier} and {refusal.later}")
  }
}
```

It prints:

```text
1 breaks rule 0 with 0
4 breaks rule 0 with 0
3 breaks rule 0 with 0
2 breaks rule 0 with 0
```

1. The records that you don't doubt get the suspects, or the refusal, that they would if they were the
   whole list.
2. A doubted record that conflicts with an undoubted one *that stays* is a suspect, however many that
   makes. Trusted records count as undoubted.
3. All the other doubted records are picked together, as `suspects` would if they were the whole list.

So an undoubted suspect rules out nothing. That's why record 5 stays above, though it conflicts with the
typo in record 1.

**A wrong undoubted record that stays can still get any number of sound doubted ones blamed.** It may
conflict with no other undoubted record, or win a tie, and the doubted records can't outvote it. If "Leds"
came first above, it would stay, and both "Leeds" would be suspects. So if many suspects share a witness,
check that witness. Trusting a sound record that it conflicts with makes it a suspect instead.

The order of the suspects and their reasons are as in the last section, so a witness may be a doubted
record that stays. With no rules there are no suspects, whatever you doubt.

## Speed
A rule groups and sorts its records as you add each condition, so state it once and keep it. **Put a
`same` first,** since its groups are what's shared among the cores. Your fields are always read on
your own thread.

With up to two conditions that aren't equalities, counting takes about n log n steps, and each further
one multiplies that by up to log n. Listing adds a step for each pair that you take. Picking suspects
counts again for each power of two up to the highest conflict count. Reasons add up to two searches of
each rule, and a search can take log n times as many steps as counting. Doubt adds one more search and
one more picking. Memory grows with the records, and not with the violations.

Counting is far quicker if few records are wrong, so long as a rule has just one `different` or two
inequalities besides its equalities. Suspects and reasons gain less. **With three or more conditions that
aren't equalities, suspects and reasons are slow on large groups, even if few records are wrong.** They
can even be slower than on random records, and counting may gain little.

These rough times are all from one machine with four cores. bench/audit.stet checks two million orders,
1% of them wrong, against four rules. That takes about 0.8 s, most of it to state the rules, and 95 MB
beyond the orders themselves. bench/inequalities.stet checks a million records against one rule with no
equality:

| Inequalities | Fields | Counting | Suspects | Suspects with reasons |
|-|-|-|-|-|
| 2 | 1% of each wrong | 0.01 s | 0.5 s | 0.8 s |
| 2 | Random | 0.4 s | 2 s | 4 s |
| 3 | 1% of each wrong | 1 s | 30 s | 30 s |
| 3 | Random | 2 s | 20 s | 30 s |
| 4 | 1% of each wrong | 2 s | 45 s | 45 s |
| 4 | Random | 5 s | 50 s | 70 s |

## What's proved
These are proved for lists of any length, within the limits under "Where the proofs stop".

**Violations**
- A pair is a violation exactly if its records are different ones and their fields meet every
  condition, ties included. `forbids` says just that.
- The iterator gives each violation once, and nothing else. No record is paired with itself.
- `count` and `conflict_counts` are exact.

**Suspects, from either call**
- Removing the suspects leaves no violation.
- No suspect could be put back, since each conflicts with a record that stays.
- Each suspect is named once. Those in the most violations come first, and of two that tie, the later
  in the list does.

**How `suspects` picks**
- A record is a suspect exactly if it conflicts with one that stays and weighs less, or weighs
  the same and comes earlier in the list.
- If removing k records would do, and every conflict count is below 2^b, there are at most k(2b + 1)
  suspects. That's a loose limit. That there are usually about k is only tested.

**Trust, doubt and reasons**
- You're refused exactly if two trusted records conflict. Otherwise no trusted record is a suspect, and
  every record that conflicts with one is.
- Doubted records never change which of your other records are suspects, or whether you're refused.
  They can change those suspects' order and witnesses.
- A doubted record that conflicts with an undoubted one that stays is a suspect.
- The records that this leaves form two groups, the undoubted and the doubted. Each is picked as
  `suspects` would if it were the whole list.
- No doubted record is blamed on account of an undoubted suspect. Take those suspects out of the list,
  trust nothing, and the same doubted records are blamed.
- With nothing trusted or doubted, you get the same list as from `suspects`.
- Each reason is a real violation of its rule, between its suspect and a record that stays. Every field
  of a reason or a refusal is as described above.

With trust or doubt, the limit on the number of suspects doesn't hold for the whole list. One wrong
record that's trusted, or isn't doubted, can get any number of sound ones blamed.

**Running**
- Every call ends, and so does a loop over the violations. A program that says `must terminate` can use
  any of them, and its release doesn't have to prove the package's claims.
- No index, sum or conversion in the package goes out of range, however narrow its type, apart from
  the limits under "What can still panic". One internal counter is only checked as it runs.

The claims are in forbidden.stet and proved.stet, and the one on each step of the iterator is in
engine/listing.stet. `stet prove --list-claims` lists them, and terms.stet defines their terms. Your own
claims can rely on them, and your first `stet prove` then takes a few minutes. To prove that your own
code ends, use `must terminate`. Stet doesn't prove a `claim terminates` on a function that counts, since
counting uses threads and can panic on billions of records.

### Where the proofs stop
- **Your fields.** The conditions are proved for fields that just read an Int, a Text, an F64, a
  `(Text, Int)`, a Moment, a `Decimal(2)` or an optional variant. Other fields run the same code, but
  aren't proved.
- **Threads.** The proofs rely on std's claims, and take a parallel loop to give a plain loop's result.
- **Which list a rule is over.** Calls that take several rules join them by position. Nothing checks
  that two lists of one size hold the same records, so don't pass a rule over a list together with one
  over a sorted copy of it.

### What's only tested
- Calls don't take a step for each pair. test/scale.stet and test/trust_scale.stet give each ten seconds
  on a million records. Memory is only measured by hand.
- This page's examples and its tips on margins, `none`s and getting each pair once work as they're
  written. test/readme.sh and test/tips.sh run them.
- A program with `must terminate` can be released. test/must_terminate.sh tries one that makes every call.
- A few mistakes in a sound table give no more suspects than mistakes. tests/mistakes.tests tries that.
- Fields are called once for each record, in order, and violations come in the same order on every run.
- The built code gives the right answers on several threads. test/same_as_plain.stet and
  test/random_rules.stet compare it on long lists with the slower version in tests/plain, using every
  kind of condition. That version has no trust or doubt, so on those lists only a sample of the
  witnesses is checked, with nothing doubted. The long lists with doubted records are those in
  test/trust_scale.stet.

### What can still panic
- A call panics on a caller's mistake: a position outside the list, no rules for `conflict_counts`, or
  rules over lists of different sizes.
- With billions of records, a count may not fit in an Int, and a condition may have more different values
  than a Map holds. Adding a condition is proved not to panic with fewer than 2^31 records. With
  trillions, a search may also have too many steps to count.
- A call can run out of memory, or of stack while picking suspects, which recurses about log2 n levels
  deep.
