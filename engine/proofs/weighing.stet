part of weighing

proof fn rows_are_degrees(indexes: [read Index], size: Int, aside: [Bool]) {
  require every index in indexes { index.record_count() == size }

  spec table = table_of(indexes, size)
  claim every record in 0..size {
    if is_left(aside, record) {
      row_total(table, aside, record) == total_degree(indexes, aside, record)
    }
  } by {
    sum_by_rows_or_columns(
      indexes,
      upto(size),
      (index, other) => between(index, aside, record, other),
      index => counting.degree(index, aside, record),
      other => if is_left(aside, other) { cell(table, record, other) } else { 0 },
    )
  }
}

spec fn has_no_negatives(table: Table) -> Bool {
  every a in 0..table.size {
    every b in 0..table.size { cell(table, a, b) >= 0 }
  }
}

// Whether the records that weigh less than a limit are weighed by their violations with one
// another.
spec fn is_up_to_date(table: Table, found: [Int], limit: Int) -> Bool {
  every record, weight in found {
    weight >= limit or weight == row_total(table, at_least(found, limit), record)
  }
}

proof fn none_aside_at_first(table: Table, counts: [Int]) {
  require counts.size == table.size
  require every record, count in counts {
    count == row_total(table, [], record) and count < 1 << top_level
  }

  claim counts == weights_after(table, top_level) and is_up_to_date(table, counts, 1 << top_level)
}

proof fn one_round(table: Table, before: [Int], level: Int) {
  require has_no_negatives(table), 0 <= level < top_level
  require before == weights_after(table, level + 1), is_up_to_date(table, before, 1 << (level + 1))

  spec limit = 1 << level
  spec after = weights_after(table, level)
  claim every record, weight in before {
    if weight < limit { 0 <= after[record] <= weight } else { after[record] == weight }
  }

  claim is_up_to_date(table, after, limit)
  claim after == before or any weight in before { weight / 2 < limit <= weight }

  prove 1 << (level + 1) == 2 * limit
  prove every record in 0..table.size {
    0
      <= row_total(table, at_least(before, limit), record)
      <= row_total(table, at_least(before, 2 * limit), record)
  }

  prove at_least(after, limit) == at_least(before, limit)
  prove at_least(before, limit) == at_least(before, 2 * limit)
    or any weight in before { weight / 2 < limit <= weight }
}
