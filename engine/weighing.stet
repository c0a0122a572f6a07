// Weighs each record by its violations, leaving out those that a far worse record accounts for.
// Otherwise a few very wrong records would make sound ones look worse than slightly wrong ones.

part proofs/weighing

import ./counting { between, is_left, total_degree }
import ./index { Index }
import ./lists { is_in, item }
import ./sums { upto }

// Every count is below 2 to this power.
const top_level = 63

// The number of violations between each record and each other one.
pub type Table = [[Int]]

pub spec fn weights(table: Table) -> [Int] { weights_after(table, 1) }

// There's a round for each power of two, from the highest down. It sets aside the records that
// weigh that much or more, and weighs the rest by their violations with one another.
spec fn weights_after(table: Table, level: Int) -> [Int] {
  decreases max(top_level - level, 0)
  claim result.size == table.size

  if not 0 <= level < top_level {
    return upto(table.size).map(record => row_total(table, [], record))
  }

  before = weights_after(table, level + 1)
  aside = at_least(before, 1 << level)
  upto(table.size).map(record => if is_left(aside, record) {
    row_total(table, aside, record)
  } else {
    item(before, record)
  })
}

spec fn at_least(numbers: [Int], limit: Int) -> [Bool] { numbers.map(number => number >= limit) }

spec fn row_total(table: Table, aside: [Bool], record: Int) -> Int {
  opaque
  upto(table.size).sum(other => if is_left(aside, other) { cell(table, record, other) } else { 0 })
}

pub spec fn cell(table: Table, record: Int, other: Int) -> Int {
  if 0 <= record < table.size { item(table[record], other) } else { 0 }
}

pub spec fn table_of(indexes: [read Index], size: Int) -> Table {
  upto(size).map(a => upto(size).map(b => total_between(indexes, a, b)))
}

pub spec fn table_among(indexes: [read Index], records: [Int]) -> Table {
  records.map(a => records.map(b => total_between(indexes, a, b)))
}

pub spec fn total_between(indexes: [read Index], a: Int, b: Int) -> Int {
  opaque

  claim result >= 0

  indexes.sum(index => between(index, [], a, b))
}

// Returns each record's weight, given its conflict count.
internal fn weigh(indexes: [read Index], counts: [Int]) -> List<Int> {
  proved require indexes.size > 0 and every index in indexes { index.record_count() == counts.size }
  proved require every record, count in counts { count == total_degree(indexes, [], record) }
  spec table = table_of(indexes, counts.size)
  claim result == weights(table)
  claim result.size == counts.size
    and every record, weight in result { 0 <= weight <= counts[record] }

  most = counts.max() else 0
  var found = copy counts
  proof rows_are_degrees(indexes, counts.size, [])
  proof none_aside_at_first(table, found)
  for level in reverse 1..top_level {
    invariant found.size == counts.size and found == weights_after(table, level)
    invariant every record, weight in found { 0 <= weight <= counts[record] }

    // This is why a round that sets nothing aside can be skipped.
    invariant is_up_to_date(table, found, 1 << level)

    limit = 1 << level
    proof rows_are_degrees(indexes, counts.size, at_least(found, limit))
    proof one_round(table, found, level)

    // A round changes nothing unless it sets some more records aside.
    if limit <= most and found.any(weight => weight / 2 < limit <= weight) {
      counting.recount(indexes, found.map(weight => weight >= limit), edit found)
    }
  }

  found
}
