// Finds the part of a sequence that's in order already.

// The positions from `start` up to `end`.
pub data Gap { start: Size, end: Size }

// Returns gaps to cut in the positions below `size`, so that each one that's left may follow the
// one before. They're in ascending order. Returns none if they'd hold more than `most_cut`
// positions.
//
// If a position can't follow the last one left, there's no telling which is out of place, so both
// are cut. That's at most twice as many as have to be, provided that `may_follow` is transitive.
pub inline fn find_gaps(size: Size, most_cut: Int, may_follow: fn(Int, Int) -> Bool) -> List<Gap>? {
  var gaps = List<Gap>(), cut = 0, last = -1
  for at in 0..size {
    if last < 0 or may_follow(last, at) {
      last = at
      continue
    }

    cut += 2
    if cut > most_cut { return none }

    // All that's between the two has been cut, so the new gap swallows those that it touches.
    var start = last
    while gaps.last() is some(gap) and gap.end >= start {
      start = min(start, gap.start)
      gaps.pop()
    }

    gaps.push(Gap { start, end: at + 1 })
    last = start - 1
  }

  gaps
}

// Returns the items that aren't in a gap.
pub fn outside<T: Copy>(items: [T], gaps: [Gap]) -> List<T> {
  var kept = List<T>(), done = 0
  kept.reserve(items.size)
  for gap in gaps {
    kept.extend(items[done..gap.start])
    done = gap.end
  }

  kept.extend(items[done..])
  kept
}
