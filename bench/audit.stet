// Times an audit of two million orders, or as many as the argument says. It prints the answers and
// logs the times, so that two builds' output can be compared.
import forbidden
import ./orders as sample { Order, four_rules, sample_orders }

fn checksum(numbers: [Int]) -> Int {
  var sum = 0
  for at, number in numbers { sum +%= (at + 1) *% number }
  sum
}

fn log_lap(name: Literal, edit since: MonotonicTime) {
  now = Clock.monotonic()
  Log.line("{name}: {now - replace(edit since, now)}")
}

fn main() {
  audit(sample_orders(Env.args().first()?.to_int() else 2_000_000))
}

fn audit(orders: [Order]) {
  var start = Clock.monotonic(), lap = start

  rules = four_rules(orders)
  log_lap("state", edit lap)

  Console.print("counts: {rules.map(rule => rule.count())}")
  log_lap("count", edit lap)

  for rule in rules {
    var listed = 0, sum = 0
    for pair in rule.violations() {
      listed += 1
      sum +%= pair.first *% (pair.second + 1)
    }

    Console.print("listed: {listed}, checksum {sum}")
  }

  log_lap("list", edit lap)

  Console.print("conflict counts: checksum {checksum(forbidden.conflict_counts(rules))}")
  log_lap("conflict counts", edit lap)

  suspects = forbidden.suspects(rules)
  Console.print("suspects: {suspects.size}, checksum {checksum(suspects)}")
  log_lap("suspects", edit lap)
  log_lap("whole audit", edit start)
}
