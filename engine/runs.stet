// Finds the part of a sequence that's in order already.

// Divides the positions below `size` into an ascending run, in which each may follow the one
// before, and the rest. Returns none if the rest would be more than `most_left_out`.
//
// If a position can't follow the run's last, there's no telling which is out of place, so both are
// left out. That's at most twice as many as have to be, provided that `may_follow` is transitive.
pub inline fn long_run(
  size: Size,
  most_left_out: Int,
  may_follow: fn(Int, Int) -> Bool,
) -> (List<Int>, List<Int>)? {
  var run = List<Int>(), rest = List<Int>()
  run.reserve(size)
  for at in 0..size {
    if run.last() is some(last) and not may_follow(last, at) {
      rest.extend([last, at])
      if rest.size > most_left_out { return none }
      run.pop()
    } else {
      run.push(at)
    }
  }

  (run, rest)
}
