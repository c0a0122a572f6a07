// A call on a million records takes about a second, and a step for each pair would take minutes at
// best.
const time_limit = 10s

// Prints how long a call took, and panics if its answer is wrong or too slow.
pub fn check_timed<A: Equal>(name: Str, expected: A, call: fn() -> A) {
  start = Clock.monotonic()
  answer = call()
  taken = Clock.monotonic() - start
  Console.print("{name}: {taken}")
  if answer != expected { panic("the last answer is wrong") }
  if taken > time_limit { panic("the last answer took too long") }
}
