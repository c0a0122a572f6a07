// Asks for reasons and refusals on a million records, and checks every one against an answer that
// was worked out by hand. A step for each pair would take minutes at best.
import forbidden { Pair, Reason, Refusal, Rule, Verdict }
import ./helpers/timing { check_timed }

const size = 1_000_000
const half = size / 2
const last = size - 1

fn check<T>(name: Str, rule: Rule<T>, trusted: [Int], expected: Verdict, doubted: [Int] = []) {
  check_timed(name, expected, () => forbidden.suspects_with_reasons([rule], trusted, doubted))
}

// The verdict that blames some records, from the last to the first. Each suspect's violation also
// says which record is its witness.
fn blames(suspects: [Int], is_witness_trusted: Bool, pair_of: fn(Int) -> (Int, Int)) -> Verdict {
  :suspects(suspects.reversed().map(suspect => {
    (first, second) = pair_of(suspect)
    witness = if first == suspect { second } else { first }
    Reason { suspect, witness, is_witness_trusted, rule: 0, violation: Pair { first, second } }
  }))
}

fn check_every_pair(all: [Int]) {
  orders = all.map(at => (at, size - at))
  rule = Rule.over(orders).greater(order => order.0).less(order => order.1)
  check("every pair, one trusted", rule, [last], blames(all[..last], true, at => (last, at)))
  check("every pair, none trusted", rule, [], blames(all[1..], false, at => (at, 0)))

  // The first half settle on record 0, and each of the rest conflicts with it.
  check("every pair, half doubted", rule, [], blames(all[1..], false, at => (at, 0)), all[half..])
  check("every pair, all doubted", rule, [], blames(all[1..], false, at => (at, 0)), all)

  refusal = Refusal { earlier: 0, later: 1, rule: 0, violation: Pair { first: 1, second: 0 } }
  check("every pair, all trusted", rule, all, :refused(refusal))
}

fn check_two_cities(all: [Int]) {
  addresses: List<(Int, Text)> =
    all.map(at => (at % half, if at < half { "Leeds" } else { "York" }))
  in_pairs = Rule.over(addresses).same(each => each.0).different(each => each.1)
  check(
    "pairs, half trusted",
    in_pairs,
    all[half..],
    blames(all[..half], true, at => (at, at + half)),
  )

  first_half = all[..half]
  check(
    "pairs, half doubted",
    in_pairs,
    [],
    blames(first_half, false, at => (at, at + half)),
    first_half,
  )

  // Here each suspect conflicts with every record that stays.
  in_halves = Rule.over(addresses).different(each => each.1)
  check("halves, half trusted", in_halves, all[half..], blames(all[..half], true, at => (at, half)))
  check("halves, none trusted", in_halves, [], blames(all[half..], false, at => (at, 0)))
}

// A suspect conflicts with all the trusted records from a different one on, so there's neither one
// witness for all, nor a short search for each.
fn check_staircase(all: [Int]) {
  rule = Rule.over(all).less(at => at / half).compare(at => at % half, :at_least, at => last - at)
  check(
    "staircase, half trusted",
    rule,
    all[half..],
    blames(all[..half], true, at => (at, last - at)),
  )
}

// The first two orders conflict, so the second is a suspect. All the others are doubted, and they
// conflict with it and with each other, but not with the first. So they are all picked together.
fn check_undoubted_suspect(all: [Int]) {
  orders = all.map(at => match at {
    0 => (0, 1)
    1 => (size, 0)
    else => (at, 2 * size - at)
  })

  rule = Rule.over(orders).greater(order => order.0).less(order => order.1)
  suspects = all[3..] + [1]
  expected = blames(suspects, false, at => (at, if at == 1 { 0 } else { 2 }))
  check("all against an undoubted suspect", rule, [], expected, all[2..])
}

// Four orders have one typo, and so does a long feed that's doubted.
fn check_two_typos(all: [Int]) {
  orders = [(1, 100), (2, 900_000_000), (3, 300), (4, 400)]
    + all.map(at => (10 + at, 100 * (10 + at)))
    + [(5, 950_000_000)]

  rule = Rule.over(orders).greater(order => order.0).less(order => order.1)
  expected = blames([size + 4, 1], false, at => (if at == 1 { 2 } else { 4 }, at))
  check("two typos", rule, [], expected, List.filled_by(size + 1, at => 4 + at))
}

// A register of postcodes comes first. In one postcode of twenty, most of the later rows agree on a
// wrong city.
fn check_register(all: [Int]) {
  postcodes = 2000
  addresses = all.map(at => (at % postcodes, at % 20 == 0 and at / postcodes % 4 > 0))
  rule = Rule.over(addresses).same(each => each.0).different(each => each.1)
  wrong = all.filter(at => addresses[at].1)
  check("register", rule, all[..postcodes], blames(wrong, true, at => (at, at % postcodes)))
}

fn main() {
  all = List.filled_by(size, at => at)
  check_every_pair(all)
  check_two_cities(all)
  check_staircase(all)
  check_undoubted_suspect(all)
  check_two_typos(all)
  check_register(all)
}
