// Runs the package and the model on the same random tables and rules.
import random
import ../engine/tuning { Tuning }
import ../forbidden { Comparison, Rule, Verdict }
import ./model { Clause, Column, Row }

// Tables are large enough to be split several times. The fewer values they have, the more tie.
type RowCount = Int where 0 <= it <= 120
type ValueCount = Int where 1 <= it <= 60
data Table { size: RowCount, values: [ValueCount; 3], seed: u32, is_scaled_down: Bool }

fn Table.rows(self) -> List<Row> {
  var rng = random.new(@seed)
  List.filled_by(@size, _ => [rng.below(@values[0]), rng.below(@values[1]), rng.below(@values[2])])
}

// The usual sizes, or ones that treat a small table as they would a large one.
fn tuning_of(is_scaled_down: Bool) -> Tuning {
  if is_scaled_down {
    Tuning { shard_size: 4, few: 2, checks_per_record: 2, few_values: 8 }
  } else {
    Tuning {}
  }
}

// Uses the most specific call for each clause, so that all of them are tried.
fn rule_of(rows: [Row], clauses: [Clause], is_scaled_down: Bool) -> Rule<Row> {
  from rows

  var rule = Rule.tuned(rows, tuning_of(is_scaled_down))
  for clause in clauses {
    (a, b) = (clause.first, clause.second)
    rule = match clause.comparison {
      :equal if a == b => rule.same(row => row[a])
      :not_equal if a == b => rule.different(row => row[a])
      :less if a == b => rule.less(row => row[a])
      :greater if a == b => rule.greater(row => row[a])
      :equal => rule.equal(row => row[a], row => row[b])
      :not_equal => rule.not_equal(row => row[a], row => row[b])
      else => rule.compare(row => row[a], clause.comparison, row => row[b])
    }
  }

  rule
}

fn check_rule(rows: [Row], clauses: [Clause], is_scaled_down: Bool) {
  (rule, expected) = (rule_of(rows, clauses, is_scaled_down), model.violations(rows, clauses))
  var forbidden_pairs = List<(Int, Int)>()
  for first in 0..rows.size {
    for second in 0..rows.size {
      if rule.forbids(first, second) { forbidden_pairs.push((first, second)) }
    }
  }

  expect forbidden_pairs == expected
  expect rule.count() == expected.size
  expect rule.violations().map(pair => (pair.first, pair.second)).sorted() == expected
}

fn check_rules(rows: [Row], clause_lists: [[Clause]], is_scaled_down: Bool) {
  rules = clause_lists.map(clauses => rule_of(rows, clauses, is_scaled_down))
  pairs = clause_lists.flat_map(clauses => model.violations(rows, clauses))
  counts = model.conflict_counts(pairs, rows.size)
  expect forbidden.conflict_counts(rules) == counts

  suspects = forbidden.suspects(rules)
  removed = Set.of(suspects)
  expect pairs.all(((first, second)) => removed.has(first) or removed.has(second))
  expect suspects == model.suspects(pairs, counts)
}

// A long rule forbids nothing, so each of its beginnings is tried too.
test "a rule agrees with the model" (table: Table, clauses: [Clause; 5]) {
  for length in 0..=clauses.size {
    check_rule(table.rows(), clauses[..length], table.is_scaled_down)
  }
}

test "a rule agrees with the model on extreme values" (rows: List<Row>, clauses: [Clause; 2]) {
  check_rule(rows, clauses, each(false, true))
}

type ClauseCount = Int where 0 <= it <= 4
data Draft { clauses: [Clause; 4], length: ClauseCount }

test "several rules together agree with the model" (table: Table, drafts: [Draft; 3]) {
  for count in 1..=drafts.size {
    check_rules(
      table.rows(),
      drafts[..count].map(draft => draft.clauses[..draft.length]),
      table.is_scaled_down,
    )
  }
}

// Random tables seldom have long chains, so these are tidy but for a few mistakes. A row has a
// group, and two columns that follow one line.
type Small = Int where 0 <= it <= 4

data TidyTable {
  size: RowCount,
  steps: ValueCount,
  slope: Small,
  noise: Small,
  mistakes: Small,
  seed: u32,
}

fn TidyTable.rows(self) -> List<Row> {
  var rng = random.new(@seed)
  var rows: List<Row> = List.filled_by(@size, at => {
    step = 4 * (if @steps > 30 { at } else { rng.below(@steps) })
    [rng.below(3), step, (@slope - 2).sign() * step + rng.below(@noise / 2 + 1) + @slope % 2]
  })

  for edit row in rows {
    if rng.below(40) < @mistakes { row[1 + rng.below(2)] += rng.below(100) - 50 }
  }

  rng.shuffle(edit rows)
  rows
}

// Each of these is rarely met in some kind of tidy table.
type Pattern = inversion | agreement | overlap | odd_one_out

fn Pattern.clauses(self, allows_tie: [Bool; 2]) -> List<Clause> {
  below = allows_tie.map(allows => if allows { Comparison.at_most } else { :less })
  above = if allows_tie[1] { Comparison.at_least } else { :greater }
  match self {
    :inversion => [clause_of(1, below[0], 1), clause_of(2, above, 2)]
    :agreement => [clause_of(1, below[0], 1), clause_of(2, below[1], 2)]
    :overlap => [clause_of(1, below[0], 2), clause_of(2, above, 1)]
    :odd_one_out => [clause_of(2, :not_equal, 2)]
  }
}

fn clause_of(first: Column, comparison: Comparison, second: Column) -> Clause {
  Clause { first, comparison, second }
}

// A pattern, and any other clause to put somewhere in it.
data Audit {
  pattern: Pattern,
  allows_tie: [Bool; 2],
  is_grouped: Bool,
  extra: Clause?,
  extra_at: Small,
}

fn Audit.clauses(self) -> List<Clause> {
  var clauses = @pattern.clauses(@allows_tie)
  if @is_grouped { clauses.insert(0, clause_of(0, :equal, 0)) }
  if @extra is some(extra) { clauses.insert(min(@extra_at, clauses.size), extra) }
  clauses
}

test "rules agree with the model when few records are wrong" (
  table: TidyTable,
  audits: [Audit; 2],
  is_scaled_down: Bool,
) {
  (first, second) = (audits[0].clauses(), audits[1].clauses())
  check_rule(table.rows(), first, is_scaled_down)
  check_rules(table.rows(), [first, second], is_scaled_down)
}

// What one call of `suspects_with_reasons` is given.
data Trial {
  rows: List<Row>,
  clause_lists: [[Clause]],
  is_scaled_down: Bool,
  trusted: List<Int> = [],
  doubted: List<Int> = [],
}

fn Trial.rules(self) -> List<Rule<Row>> {
  @clause_lists.map(clauses => rule_of(@rows, clauses, @is_scaled_down))
}

fn Trial.verdict(self) -> Verdict {
  forbidden.suspects_with_reasons(@rules(), @trusted, @doubted)
}

fn Trial.records(self) -> List<Int> { List.filled_by(@rows.size, at => at) }

fn Trial.is_doubted(self, record: Int) -> Bool { @doubted.has(record) and not @trusted.has(record) }

// Returns the trial for a shorter list, which has just some of the records.
fn Trial.only(self, records: [Int]) -> Trial {
  from self

  Trial {
    ..self,
    rows: records.map(record => @rows[record]),
    trusted: @trusted.filter_map(record => records.find(record)),
    doubted: @doubted.filter_map(record => records.find(record)),
  }
}

fn check_same_as_suspects(trial: Trial) {
  expect trial.verdict() is :suspects(reasons)
    and reasons.map(reason => reason.suspect) == forbidden.suspects(trial.rules())
}

// Each rule is given to the model as its violations.
fn check_same_as_model(trial: Trial, violated: [Set<(Int, Int)>]) {
  expect trial.verdict() == model.verdict(violated, trial.rows.size, trial.trusted, trial.doubted)
}

// The doubted records change nothing for the others.
fn check_without_doubted(trial: Trial) {
  undoubted = trial.records().filter(record => not trial.is_doubted(record))
  check_same_among(
    undoubted,
    trial.verdict(),
    Trial { ..trial.only(undoubted), doubted: [] }.verdict(),
  )
}

// The undoubted suspects change nothing for the doubted records.
fn check_without_undoubted_suspects(trial: Trial) {
  verdict = trial.verdict()
  if verdict is :refused(_) { return }
  blamed = records_in(verdict)
  rest = trial.records().filter(record => trial.is_doubted(record) or not blamed.has(record))
  check_same_among(rest, verdict, trial.only(rest).verdict())
}

// Some records get the same verdict in the whole list as they do alone.
fn check_same_among(records: [Int], whole: Verdict, alone: Verdict) {
  expect (whole is :refused(_)) == (alone is :refused(_))
  expect records_in(whole).filter(record => records.has(record))
    == records_in(alone).map(at => records[at])
}

// Trusts nothing, then some random positions, which usually conflict, and then those that don't.
// Each is tried without doubt, and then with anything from a few to nearly all records doubted.
fn run_trials(rows: [Row], clause_lists: [[Clause]], is_scaled_down: Bool, seed: u32) {
  base = Trial { rows, clause_lists, is_scaled_down }
  check_same_as_suspects(base)

  violated = clause_lists.map(clauses => Set.of(model.violations(rows, clauses)))
  var rng = random.new(seed), agreeing = List<Int>()
  drawn = List.filled_by(rng.below(rows.size + 1) >> rng.below(5), _ => rng.below(rows.size))
  for record in drawn {
    if model.first_partner(violated, record, agreeing) is none { agreeing.push(record) }
  }

  for trusted in [List<Int>(), drawn, agreeing] {
    check_same_as_model(Trial { ..base, trusted }, violated)

    doubted = List.filled_by((4 * rows.size) >> rng.below(6), _ => rng.below(rows.size))
    trial = Trial { ..base, trusted, doubted }
    check_same_as_model(trial, violated)
    check_without_doubted(trial)
    check_without_undoubted_suspects(trial)
  }
}

// Returns a verdict's suspects, or the records that it refuses, in ascending order.
fn records_in(verdict: Verdict) -> List<Int> {
  match verdict {
    :suspects(reasons) => reasons.map(reason => reason.suspect).sorted()
    :refused(refusal) => [refusal.earlier, refusal.later]
  }
}

test "verdicts agree with the model" (table: Table, drafts: [Draft; 3], seed: u32) {
  for count in 1..=drafts.size {
    clause_lists = drafts[..count].map(draft => draft.clauses[..draft.length])
    run_trials(table.rows(), clause_lists, table.is_scaled_down, seed)
  }
}

test "verdicts agree with the model when few records are wrong" (
  table: TidyTable,
  audits: [Audit; 2],
  is_scaled_down: Bool,
  seed: u32,
) {
  run_trials(table.rows(), [audits[0].clauses(), audits[1].clauses()], is_scaled_down, seed)
}
