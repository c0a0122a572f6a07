#!/bin/sh
# Tests the README's tips for stating a rule, by pasting their code into a program that imports the
# package.
. test/helpers/new_importer.sh

# Prints the calls in the tip whose title has some words.
tip() {
  awk -v title="$1" '/^(- |$)/ { found = /^- \*\*/ && index($0, title) } found' "$package/README.md" |
    grep -o '`[^`]*`' | grep '=>' | tr -d '`\n'
}

cat > src/main.tests <<END
import local/forbidden { Comparison, Pair, Rule }

data User { id: Int, email: Text? }

fn without_missing(take rule: Rule<User>) -> Rule<User> {
  rule$(tip 'are the same')
}

fn listed<T>(rule: Rule<T>) -> List<Pair> { rule.violations().list().sorted() }

fn pair_of(first: Int, second: Int) -> Pair { Pair { first, second } }

fn two_emails(users: [User]) -> Rule<User> {
  without_missing(Rule.over(users).same(user => user.id).different(user => user.email))
}

test "missing emails don't get the only user who has one blamed" {
  emails: List<Text?> = [none, none, "a@b", "c@d"]
  users = emails.map(email => User { id: 1, email })
  (three, four) = (two_emails(users[..3]), two_emails(users))
  expect listed(three).is_empty() and forbidden.suspects([three]).is_empty()
  expect listed(four) == [pair_of(2, 3), pair_of(3, 2)] and forbidden.suspects([four]) == [3]
}

// A clause compares one of a record's two numbers with one of another's. They often tie.
type Small = Int where 0 <= it <= 2
type Column = Int where 0 <= it <= 1
data Clause { first: Column, comparison: Comparison, second: Column }

fn narrowed<T>(take rule: Rule<T>, drawn: Clause?, numbers: pure fn(T) -> [Int; 2]) -> Rule<T> {
  clause = drawn else return rule
  rule.compare(a => numbers(a)[clause.first], clause.comparison, b => numbers(b)[clause.second])
}

fn numbers_of(user: User) -> [Int; 2] { [user.id, user.email?.size else -1] }

test "just the violations with a missing email are left out, whatever the other conditions" (
  rows: [(Small, Small?); 8],
  before: Clause?,
  after: Clause?,
) {
  users = rows.map(((id, size)) => User { id, email: size.map(n => "a".repeat(n)) })
  start = narrowed(Rule.over(users), before, numbers_of)
  all = listed(narrowed(start, after, numbers_of))
  expect listed(narrowed(without_missing(start), after, numbers_of))
    == all.filter(pair => [pair.first, pair.second].all(at => users[at].email is not none))
}

data Address { id: Int, postcode: Int, city: Text }

fn each_once<T>(rule: Rule<T>) -> List<Pair> {
  $(tip 'is an ordered pair')
}

test "two addresses that share an id are listed once" {
  addresses = ["Leeds", "York"].map(city => Address { id: 7, postcode: 1, city })
  rule = Rule.over(addresses).same(each => each.postcode).different(each => each.city)
  expect each_once(rule) == [pair_of(0, 1)]
}

fn unordered(pairs: [Pair]) -> List<(Int, Int)> {
  pairs.map(pair => (min(pair.first, pair.second), max(pair.first, pair.second))).sorted()
}

fn conflicts<T>(rule: Rule<T>) -> List<(Int, Int)> { Set.of(unordered(listed(rule))).keys() }

test "any two records that conflict are listed once, whatever the rule and the ids" (
  rows: [(Small, Small); 8],
  clauses: [Clause?; 2],
) {
  addresses = rows.map(((id, postcode)) => Address { id, postcode, city: "" })
  var rule = Rule.over(addresses)
  for clause in clauses { rule = narrowed(rule, clause, each => [each.id, each.postcode]) }
  pairs = each_once(rule)
  expect unordered(pairs) == conflicts(rule)
  expect pairs.all(pair => rule.forbids(pair.first, pair.second))
}

test "unique ids list each conflict once, under a rule that reads the same both ways" (
  rows: [(Small, Small); 8],
) {
  addresses = List.filled_by(8, at => {
    Address { id: at * 5 % 8, postcode: rows[at].0, city: "{rows[at].1}" }
  })

  rule = Rule.over(addresses).same(each => each.postcode).different(each => each.city)
  halved = rule$(tip 'every id is unique')
  expect unordered(listed(halved)) == conflicts(rule) and 2 * halved.count() == rule.count()
}

data Order { quantity: Int, cents: Int }

test "a margin of 5% allows a drop of just that much" {
  orders = [(1, 1000), (2, 950), (3, 949)].map(((quantity, cents)) => Order { quantity, cents })
  rule = Rule.over(orders).greater(order => order.quantity)$(tip 'allow a margin')
  expect listed(rule) == [pair_of(2, 0)] and forbidden.suspects([rule]) == [2]
}
END

stet test --thorough
