// Runs each call on a million records, whose answers can be worked out by hand. A step for each
// pair would take hours.
import forbidden { Rule }
import ./helpers/timing { check_timed }

const size = 1_000_000

fn main() {
  // Each number below `size` once, in a scrambled order.
  numbers = List.filled_by(size, at => at * 7919 % size)

  falling = Rule.over(numbers).greater(n => n).less(n => -n)
  check_timed("every pair, count", size * (size - 1) / 2, () => falling.count())
  check_timed("every pair, first", 1, () => Int(falling.violations().first() is not none))
  check_timed("every pair, suspects", size - 1, () => forbidden.suspects([falling]).size)

  // Only 0 and 1, 2 and 3 and so on are out of order.
  swapped = Rule.over(numbers).greater(n => n).less(n => n ^ 1)
  check_timed("neighbors, list", size / 2, () => swapped.violations().count())
  check_timed("neighbors, suspects", size / 2, () => forbidden.suspects([swapped]).size)

  // Each group of a thousand has one odd record.
  odd_one_out = Rule.over(numbers).same(n => n / 1000).different(n => n % 1000 == 0)
  check_timed("groups, count", size / 1000 * 999 * 2, () => odd_one_out.count())
  check_timed("groups, suspects", size / 1000, () => forbidden.suspects([odd_one_out]).size)

  // Each postcode of a hundred has one wrong city, and one wrong county.
  addresses = [
    Rule.over(numbers).same(n => n / 100).different(n => n % 100 == 0),
    Rule.over(numbers).same(n => n % 100 == 0).different(n => n % 100 == 1),
  ]

  check_timed("two rules, suspects", size / 100 * 2, () => forbidden.suspects(addresses).size)

  // The numbers are the points of a cube with sides of 100, and each side has 4950 rising pairs.
  cube = Rule.over(numbers).less(n => n % 100).less(n => n / 100 % 100).less(n => n / 10_000)
  check_timed("three inequalities, count", 4950 * 4950 * 4950, () => cube.count())
}
