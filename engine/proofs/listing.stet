part of listing

// The spans from `start` on give a pair that passes the tests once for each of them that covers it.
proof fn times_from_is_coverage(
  panel: Panel,
  start: Int,
  records: [Int],
  pivot: Int,
  partner: Int,
) {
  require 0 <= start <= panel.spans.size
  decreases panel.spans.size - start

  spec (slot, at) = (place(records, pivot), place(panel.others, place(records, partner)))
  claim times_from(panel, start, records, pivot, partner)
    == if pivot != partner and panel.passes(slot, at) {
      times_covered(panel.spans[start..], slot, at)
    } else {
      0
    }

  if start < panel.spans.size {
    times_from_is_coverage(panel, start + 1, records, pivot, partner)
  }
}

proof fn found_once(records: [Int], start: Int, end: Int, record: Int, at: Int) {
  require start <= end, every each in start..end { (item(records, each) == record) == (each == at) }
  decreases end - start
  claim times_between(records, start, end, record) == Int(start <= at < end)

  if start < end { found_once(records, start, end - 1, record, at) }
}

// Whether the pairs that it has yet to give are all of records below `size`.
spec fn Cursor.is_within(self, size: Size) -> Bool {
  every a: Int, b: Int { @times_left(a, b) == 0 or (0 <= a < size and 0 <= b < size) }
}

spec fn Cursor.pairs_left(self, size: Size) -> Int {
  opaque
  range_list(0, size).sum(first => @pairs_left_with(size, first))
}

spec fn Cursor.pairs_left_with(self, size: Size, first: Int) -> Int {
  opaque

  claim result >= 0

  range_list(0, size).sum(second => @times_left(first, second))
}

proof fn at_most_left(cursor: Cursor, size: Size, times: Int) {
  require every a: Int, b: Int { cursor.times_left(a, b) <= times }
  claim cursor.pairs_left(size) <= size * size * times

  prove every first in 0..size { cursor.pairs_left_with(size, first) <= size * times }
}

proof fn some_left(cursor: Cursor, size: Size, pair: Pair) {
  require cursor.is_within(size), cursor.times_left(pair.first, pair.second) > 0
  claim cursor.pairs_left(size) > 0

  prove 0 <= pair.first < size and 0 <= pair.second < size

  sum_without(range_list(0, size), pair.second, second => cursor.times_left(pair.first, second))
  sum_without(range_list(0, size), pair.first, first => cursor.pairs_left_with(size, first))
}

proof fn one_fewer_left(before: Cursor, after: Cursor, size: Size, pair: Pair) {
  require 0 <= pair.first < size, 0 <= pair.second < size
  require every a: Int, b: Int {
    before.times_left(a, b) == after.times_left(a, b) + Int(a == pair.first and b == pair.second)
  }

  claim after.pairs_left(size) == before.pairs_left(size) - 1

  spec (all, first) = (range_list(0, size), pair.first)
  sum_differs_at(
    all,
    pair.second,
    b => after.times_left(first, b),
    b => before.times_left(first, b),
  )

  // Only one record's pairs have changed.
  prove every a in 0..size {
    if a != first {
      after.pairs_left_with(size, a) == before.pairs_left_with(size, a)
    }
  } by {
    sum_same(all, b => after.times_left(a, b), b => before.times_left(a, b))
  }

  sum_differs_at(
    all,
    first,
    a => after.pairs_left_with(size, a),
    a => before.pairs_left_with(size, a),
  )
}
