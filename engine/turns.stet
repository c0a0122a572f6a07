// The order in which records take their turns to be kept: from the lightest to the heaviest, and of
// two that weigh the same, the earlier in the list first.
import ./lists { are_ascending, are_distinct, are_within, is_subset, item }

// Whether one record's turn comes before another's.
pub spec fn precedes(weights: [Int], a: Int, b: Int) -> Bool {
  item(weights, a) < item(weights, b) or (item(weights, a) == item(weights, b) and a < b)
}

spec fn are_in_turn(records: [Int], weights: [Int]) -> Bool {
  every later in 0..records.size {
    every earlier in 0..later { precedes(weights, records[earlier], records[later]) }
  }
}

// Of the records below `size`, the one whose turn comes first.
internal spec fn first_in_turn(weights: [Int], size: Int) -> Int {
  claim size <= 0 or 0 <= result < size
  claim every record in 0..size { not precedes(weights, record, result) }

  if size <= 1 { return 0 }
  first = first_in_turn(weights, size - 1)
  if precedes(weights, size - 1, first) { size - 1 } else { first }
}

// Sorts records by their weights, and those that tie by their positions.
internal fn in_turn(take records: List<Int>, weights: [Int]) -> List<Int> {
  proved require are_distinct(records) and are_within(records, 0, weights.size)
  claim are_in_turn(result, weights) and result.size == records.size
  claim is_subset(result, records) and is_subset(records, result)

  if not records.is_sorted() { records.sort_by_int(record => record) }
  proof lists.same_numbers(records, old records)
  spec ascending = records
  prove are_ascending(ascending)

  records.sort_by_int(record => weights[record])
  records
}

internal fn all_in_turn(weights: [Int]) -> List<Int> {
  claim are_in_turn(result, weights) and lists.is_shuffle(result, weights.size)

  in_turn(List.filled_by(weights.size, record => record), weights)
}
