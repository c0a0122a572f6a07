part of listing

proof fn spans_left(panel: Panel, start: Int, records: [Int], pivot: Int, partner: Int) {
  require 0 <= start <= panel.spans.size
  decreases panel.spans.size - start

  spec (slot, at) = (place(records, pivot), place(panel.others, place(records, partner)))
  claim times_from(panel, start, records, pivot, partner)
    == if pivot != partner and panel.passes(slot, at) {
      times_covered(panel.spans[start..], slot, at)
    } else {
      0
    }

  if start < panel.spans.size { spans_left(panel, start + 1, records, pivot, partner) }
}

proof fn found_once(records: [Int], start: Int, end: Int, record: Int, at: Int) {
  require start <= end, every each in start..end { (item(records, each) == record) == (each == at) }
  decreases end - start
  claim times_between(records, start, end, record) == Int(start <= at < end)

  if start < end { found_once(records, start, end - 1, record, at) }
}

// Whether the pairs that it has yet to give are of records below `size`, and at most so many.
spec fn Cursor.has_at_most(self, size: Int, most: Int) -> Bool {
  (every a: Int, b: Int { @times_left(a, b) == 0 or (0 <= a < size and 0 <= b < size) })
    and total(size, (a, b) => @times_left(a, b)) <= most
}

// The sum over all the pairs of records below `size`.
spec fn total(size: Int, times: fn(Int, Int) -> Int) -> Int {
  range_list(0, size).sum(a => row(size, times, a))
}

spec fn row(size: Int, times: fn(Int, Int) -> Int, a: Int) -> Int {
  range_list(0, size).sum(b => times(a, b))
}

proof fn total_at_most(size: Int, times: fn(Int, Int) -> Int, most: Int) {
  require size >= 0, every a: Int, b: Int { times(a, b) <= most }
  claim total(size, times) <= size * size * most

  prove every a in 0..size { row(size, times, a) <= size * most }
}

proof fn total_at_least(size: Int, times: fn(Int, Int) -> Int, pair: Pair) {
  require 0 <= pair.first < size, 0 <= pair.second < size
  require every a: Int, b: Int { times(a, b) >= 0 }
  claim total(size, times) >= times(pair.first, pair.second)

  prove every a in 0..size { row(size, times, a) >= 0 }

  sum_without(range_list(0, size), pair.second, b => times(pair.first, b))
  sum_without(range_list(0, size), pair.first, a => row(size, times, a))
}

proof fn one_fewer(size: Int, before: fn(Int, Int) -> Int, after: fn(Int, Int) -> Int, pair: Pair) {
  require 0 <= pair.first < size, 0 <= pair.second < size
  require every a: Int, b: Int {
    before(a, b) == after(a, b) + Int(a == pair.first and b == pair.second)
  }

  claim total(size, after) == total(size, before) - 1

  spec all = range_list(0, size)
  sum_differs_at(all, pair.second, b => after(pair.first, b), b => before(pair.first, b))
  sum_differs_at(all, pair.first, a => row(size, after, a), a => row(size, before, a))
}
