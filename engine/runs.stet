// Finds the part of a sequence that's in order already.
import ./lists { are_ascending, are_within }

// The positions from `start` up to `end`.
pub data Gap { start: Size, end: Size }

// Whether the gaps are in ascending order, and below `size`.
internal spec fn are_gaps(gaps: [Gap], size: Int) -> Bool {
  size >= 0 and every later in 0..gaps.size {
    gaps[later].start < gaps[later].end <= size
      and every earlier in 0..later { gaps[earlier].end < gaps[later].start }
  }
}

internal spec fn is_uncut(gaps: [Gap], at: Int) -> Bool {
  every gap in gaps { at < gap.start or at >= gap.end }
}

// Whether each position that the gaps leave may follow all the earlier ones.
internal spec fn leaves_run(gaps: [Gap], size: Int, may_follow: fn(Int, Int) -> Bool) -> Bool {
  are_gaps(gaps, size) and every b in 0..size {
    every a in 0..b {
      if is_uncut(gaps, a) and is_uncut(gaps, b) { may_follow(a, b) }
    }
  }
}

// The positions below `size` that aren't in a gap.
internal spec fn uncut(gaps: [Gap], size: Int) -> [Int] {
  claim if are_gaps(gaps, size) { are_within(result, 0, size) and are_ascending(result) }
  claim if are_gaps(gaps, size) {
    every at in result { is_uncut(gaps, at) }
  }

  last = gaps.last() else return range_list(0, size)
  uncut(gaps[..gaps.size - 1], last.start) + range_list(last.end, size)
}

// The items that are in a gap.
internal spec fn inside<T: Exact>(items: [T], gaps: [Gap]) -> [T] {
  require are_gaps(gaps, items.size)

  last = gaps.last() else return []
  inside(items, gaps[..gaps.size - 1]) + items[last.start..last.end]
}

// Returns gaps to cut in the positions below `size`, so that each one that's left may follow the
// one before. They're in ascending order. Returns none if they'd hold more than `most_cut`
// positions.
//
// If a position can't follow the last one left, there's no telling which is out of place, so both
// are cut. That's at most twice as many as have to be, provided that `may_follow` is transitive.
internal inline fn find_gaps(
  size: Size,
  most_cut: Int,
  may_follow: fn(Int, Int) -> Bool,
) -> List<Gap>? {
  proved require every a in 0..size {
    every b in a + 1..size {
      every c in b + 1..size {
        if may_follow(a, b) and may_follow(b, c) { may_follow(a, c) }
      }
    }
  }

  claim if result is some(gaps) { leaves_run(gaps, size, may_follow) }

  var gaps = List<Gap>(), cut = 0, last = -1
  for at in 0..size {
    invariant are_gaps(gaps, at) and -1 <= last < at and is_uncut(gaps, last)
    invariant every b in last + 1..at { not is_uncut(gaps, b) }
    invariant every b in 0..at {
      every a in 0..b {
        if is_uncut(gaps, a) and is_uncut(gaps, b) { may_follow(a, b) }
      }
    }

    if last < 0 or may_follow(last, at) {
      last = at
      continue
    }

    cut += 2
    if cut > most_cut { return none }

    // All that's between the two has been cut, so the new gap swallows those that it touches.
    var start = last
    while gaps.last() is some(gap) and gap.end >= start {
      invariant are_gaps(gaps, at) and 0 <= start <= last

      start = min(start, gap.start)
      gaps.pop()
    }

    gaps.push(Gap { start, end: at + 1 })
    last = start - 1
  }

  gaps
}

// Returns the items that aren't in a gap.
internal fn outside<T: Copy>(items: [T], gaps: [Gap]) -> List<T> {
  proved require are_gaps(gaps, items.size)
  spec sources = uncut(gaps, items.size)
  claim result.size == sources.size
  claim every at in 0..result.size { identical(result[at], items[sources[at]]) }
  claim is_permutation(result + inside(items, gaps), items)

  var kept = List<T>(), done = 0
  kept.reserve(items.size)
  for number, gap in gaps {
    spec so_far = uncut(gaps[..number], done)

    invariant done == if number == 0 { 0 } else { gaps[number - 1].end }
    invariant are_gaps(gaps[..number], done) and done <= items.size
    invariant kept.size == so_far.size
    invariant every at in 0..kept.size { identical(kept[at], items[so_far[at]]) }
    invariant is_permutation(kept + inside(items, gaps[..number]), items[..done])

    kept.extend(items[done..gap.start])
    done = gap.end
  }

  kept.extend(items[done..])
  kept
}
