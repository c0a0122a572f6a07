// Times one rule with no equality on a million records, first with 1% of each field wrong, and then
// with random fields. It has three inequalities, or as many as the argument says, up to four.
import forbidden { Rule }
import random

const size = 1_000_000

type Row = [Int; 4]

fn timed(name: Str, work: fn() -> Int) {
  start = Clock.monotonic()
  answer = work()
  Console.print("  {name}: {answer} in {Clock.monotonic() - start}")
}

// In sound rows the fields all rise together, so the first never rises while the others fall.
fn audit(rows: [Row], inequalities: Int) {
  var rule = Rule.over(rows).less(row => row[0])
  for field in 1..inequalities { rule = rule.greater(row => row[field]) }

  rules = [rule]
  timed("count", () => rules[0].count())
  timed("suspects", () => forbidden.suspects(rules).size)
  timed("suspects with reasons", () => match forbidden.suspects_with_reasons(rules, []) {
    :suspects(reasons) => reasons.size
    :refused(_) => panic("nothing was trusted")
  })
}

fn main() {
  inequalities = Env.args().first()?.to_int() else 3
  var rng = random.new(1)
  for percent in [1, 100] {
    var rows: List<Row> = List.filled_by(size, at => [at; 4])
    for edit row in rows {
      for edit field in row {
        if rng.below(100) < percent { field = rng.below(size) }
      }
    }

    Console.print("{percent}% of each field wrong")
    audit(rows, inequalities)
  }
}
