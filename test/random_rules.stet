// Tries made-up rules on long lists, at the usual sizes and on several threads. Each is compared
// with the plain version, and for some records with a check of every pair. An argument gives
// another seed.
import arrays
import forbidden { Comparison, Rule }
import random
import ../tests/plain/rules as plain
import ./helpers/against_plain { check_totals, check_violations }

// A row has each of its values as an Int, a Text and a float.
const column_count = 5
data Cell { number: Int, text: Text, float: F64 }
type Row = [Cell; column_count]
type Column = Int where 0 <= it < column_count

// The first two columns make small and large groups. The next two follow one line, but for some
// mistakes, and the last is noise.
fn sample_rows(size: Size, edit rng: random.Rng) -> List<Row> {
  (percent_wrong, tie_length) = (one_of([0, 1, 10, 100], edit rng), one_of([1, 3, 100], edit rng))
  var rows = List.filled_by(size, at => {
    step = at / tie_length
    follower = if rng.below(100) < percent_wrong { rng.below(size / tie_length) } else { step }
    numbers = [rng.below(size / 4), rng.below(9), step, follower, rng.below(size)]
    arrays.map(numbers, number => cell_of(number, edit rng))
  })

  rng.shuffle(edit rows)
  rows
}

fn cell_of(number: Int, edit rng: random.Rng) -> Cell {
  odd_floats = [0.0 / 0.0, -0.0, 0.0, F64.infinity(), -F64.infinity()]
  float = if rng.below(500) == 0 { one_of(odd_floats, edit rng) } else { F64(number - 4) / 8.0 }
  Cell { number, text: number.zero_pad(6), float }
}

fn one_of<T: Plain>(choices: [T], edit rng: random.Rng) -> T { choices[rng.below(choices.size)] }

type Call =
  | same
  | different
  | less
  | greater
  | equal
  | not_equal
  | compare
  | compare_texts
  | compare_floats

data Clause { call: Call, first: Column, comparison: Comparison, second: Column }

fn any_clause(call: Call, edit rng: random.Rng) -> Clause {
  first = rng.below(column_count)
  second = if rng.below(2) == 0 { first } else { rng.below(column_count) }
  Clause { call, first, comparison: one_of(Comparison.all, edit rng), second }
}

fn Clause.is_met(self, a: Row, b: Row) -> Bool {
  (left, own, right) = (a[@first], b[@first], b[@second])
  match @call {
    :same => left.text == own.text
    :different => left.number != own.number
    :less => left.number < own.number
    :greater => left.text > own.text
    :equal => left.number == right.number
    :not_equal => left.text != right.text
    :compare => compares(left.number, @comparison, right.number)
    :compare_texts => compares(left.text, @comparison, right.text)
    :compare_floats => compares(left.float, @comparison, right.float)
  }
}

fn compares<K: Ordered>(a: K, comparison: Comparison, b: K) -> Bool {
  match comparison {
    :equal => a == b
    :not_equal => a != b
    :less => a < b
    :at_most => a <= b
    :greater => a > b
    :at_least => a >= b
  }
}

fn rule_of(rows: [Row], clauses: [Clause]) -> Rule<Row> {
  from rows

  var rule = Rule.over(rows)
  for clause in clauses {
    (a, how, b) = (clause.first, clause.comparison, clause.second)
    rule = match clause.call {
      :same => rule.same(row => row[a].text)
      :different => rule.different(row => row[a].number)
      :less => rule.less(row => row[a].number)
      :greater => rule.greater(row => row[a].text)
      :equal => rule.equal(row => row[a].number, row => row[b].number)
      :not_equal => rule.not_equal(row => row[a].text, row => row[b].text)
      :compare => rule.compare(row => row[a].number, how, row => row[b].number)
      :compare_texts => rule.compare(row => row[a].text, how, row => row[b].text)
      :compare_floats => rule.compare_floats(row => row[a].float, how, row => row[b].float)
    }
  }

  rule
}

fn plain_rule_of(rows: [Row], clauses: [Clause]) -> plain.Rule<Row> {
  from rows

  var rule = plain.Rule.over(rows)
  for clause in clauses {
    (a, b) = (clause.first, clause.second)
    how = plain.Comparison.from_name(clause.comparison.name)
      else panic("both have the same comparisons")
    rule = match clause.call {
      :same => rule.same(row => row[a].text)
      :different => rule.different(row => row[a].number)
      :less => rule.less(row => row[a].number)
      :greater => rule.greater(row => row[a].text)
      :equal => rule.equal(row => row[a].number, row => row[b].number)
      :not_equal => rule.not_equal(row => row[a].text, row => row[b].text)
      :compare => rule.compare(row => row[a].number, how, row => row[b].number)
      :compare_texts => rule.compare(row => row[a].text, how, row => row[b].text)
      :compare_floats => rule.compare_floats(row => row[a].float, how, row => row[b].float)
    }
  }

  rule
}

// With more violations than this, they're only counted.
const most_listed = 1_000_000

fn check_rules(rows: [Row], clause_lists: [List<Clause>], edit rng: random.Rng) {
  Console.print("{rows.size} rows: {clause_lists}")
  rules = clause_lists.map(clauses => rule_of(rows, clauses))
  plain_rules = clause_lists.map(clauses => plain_rule_of(rows, clauses))
  for at, rule in rules {
    count = rule.count()
    Console.print("{count} violations")
    if count <= most_listed {
      check_violations(rule, plain_rules[at])

      again = rule_of(rows, clause_lists[at])
      if again.violations().list() != rule.violations().list() { panic("the order has changed") }
    }

    check_record(
      rows,
      clause_lists[at],
      rule,
      rule.violations().first()?.first else rng.below(rows.size),
    )
  }

  check_totals(rules, plain_rules)
  check_reasons(rules, rows.size, edit rng)
}

// Trusts one record, and looks for some suspects' witnesses by trying every record that stays.
fn check_reasons(rules: [Rule<Row>], size: Size, edit rng: random.Rng) {
  trusted = rng.below(size)
  :suspects(reasons) =
    forbidden.suspects_with_reasons(rules, [trusted]) else panic("one trusted record was refused")

  blamed = Set.of(reasons.map(reason => reason.suspect))
  if blamed.has(trusted) { panic("a trusted record is a suspect") }

  var candidates = List.filled_by(size, at => at).filter(at => not blamed.has(at))
  candidates.insert(0, trusted)
  for _ in 0..min(reasons.size, 10) {
    reason = one_of(reasons, edit rng)
    expected = candidates.first_where(other => {
      rules.any(rule => rule.forbids(reason.suspect, other) or rule.forbids(other, reason.suspect))
    })

    if expected != reason.witness { panic("a witness is wrong") }
  }
}

// Compares one record with every other, in the language's own operators.
fn check_record(rows: [Row], clauses: [Clause], rule: Rule<Row>, record: Int) {
  for other in 0..rows.size {
    for (a, b) in [(record, other), (other, record)] {
      is_violation = a != b and clauses.all(clause => clause.is_met(rows[a], rows[b]))
      if rule.forbids(a, b) != is_violation { panic("`forbids` is wrong") }
    }
  }
}

// Returns a rule with a given call, and one or two others, in any order.
fn rule_with(call: Call, edit rng: random.Rng) -> List<Clause> {
  var clauses: List<Clause> = [
    any_clause(call, edit rng),
    any_clause(one_of(Call.all, edit rng), edit rng),
  ]
  if rng.below(4) > 0 { clauses.push(any_clause(:same, edit rng)) }
  rng.shuffle(edit clauses)
  clauses
}

// Few pairs have the two columns that follow one line in opposite orders, so this rule has chains.
fn inversion(call: Call, edit rng: random.Rng) -> List<Clause> {
  var clauses: List<Clause> = [
    Clause { call, first: 2, comparison: one_of([Comparison.less, :at_most], edit rng), second: 2 },
    Clause { call, first: 3, comparison: :at_least, second: 3 },
  ]

  clauses.insert(rng.below(3), Clause { ..any_clause(:same, edit rng), first: 1 })
  clauses
}

fn main() {
  var rng = random.new(Env.args().first()?.to_int() else 1)

  // The first size has two shards, and the last has ranks beyond 16 bits and several batches.
  for size in [17_000, 17_000, 17_000, 140_000] {
    rows = sample_rows(size, edit rng)
    for call in Call.all {
      var clause_lists: List<List<Clause>> = [rule_with(call, edit rng)]
      if call is :compare | :compare_texts | :compare_floats {
        clause_lists.push(inversion(call, edit rng))
      }

      check_rules(rows, clause_lists, edit rng)
    }
  }
}
