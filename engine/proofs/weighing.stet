part of weighing

pub proof fn rows_are_degrees(indexes: [read Index], size: Int, aside: [Bool]) {
  require every index in indexes { index.record_count() == size }

  spec table = table_of(indexes, size)
  claim every record in 0..size {
    if is_left(aside, record) {
      row_total(table, aside, record) == total_degree(indexes, aside, record)
    }
  } by {
    sum_by_rows_or_columns(
      indexes,
      upto(size),
      (index, other) => between(index, aside, record, other),
      index => counting.degree(index, aside, record),
      other => if is_left(aside, other) { cell(table, record, other) } else { 0 },
    )
  }
}

spec fn has_no_negatives(table: Table) -> Bool {
  every a in 0..table.size {
    every b in 0..table.size { cell(table, a, b) >= 0 }
  }
}

// Whether the records that are below a limit are weighed by their violations with one another.
spec fn is_up_to_date(table: Table, found: [Int], limit: Int) -> Bool {
  every record, weight in found {
    weight >= limit or weight == row_total(table, at_least(found, limit), record)
  }
}

proof fn none_aside_at_first(table: Table, counts: [Int]) {
  require counts.size == table.size
  require every record, count in counts {
    count == row_total(table, [], record) and count < 1 << top_level
  }

  claim counts == weights_after(table, top_level) and is_up_to_date(table, counts, 1 << top_level)
}

proof fn one_round(table: Table, before: [Int], level: Int) {
  require has_no_negatives(table), 0 <= level < top_level
  require before == weights_after(table, level + 1), is_up_to_date(table, before, 1 << (level + 1))

  spec limit = 1 << level
  spec after = weights_after(table, level)
  claim every record, weight in before {
    if weight < limit { 0 <= after[record] <= weight } else { after[record] == weight }
  }

  claim is_up_to_date(table, after, limit)
  claim after == before or any weight in before { weight / 2 < limit <= weight }

  prove 1 << (level + 1) == 2 * limit
  prove every record in 0..table.size {
    0
      <= row_total(table, at_least(before, limit), record)
      <= row_total(table, at_least(before, 2 * limit), record)
  }
}

// The rest shows that few records have any weight, if a few are in every violation.

pub spec fn is_covered(table: Table, cover: [Int]) -> Bool {
  lists.are_distinct(cover)
    and lists.are_within(cover, 0, table.size)
    and every a in 0..table.size {
      every b in 0..table.size {
        0 <= cell(table, a, b)
          and cell(table, a, b) == cell(table, b, a)
          and (cell(table, a, b) == 0 or is_in(cover, a) or is_in(cover, b))
      }
    }
}

// The number of records outside the cover that weigh at least a limit.
spec fn heavy_count(found: [Int], cover: [Int], limit: Int) -> Int {
  upto(found.size).count(record => item(found, record) >= limit and not is_in(cover, record))
}

spec fn is_in_band(found: [Int], cover: [Int], limit: Int, record: Int) -> Bool {
  limit <= item(found, record) < 2 * limit and not is_in(cover, record)
}

spec fn band_cell(table: Table, found: [Int], cover: [Int], limit: Int, a: Int, b: Int) -> Int {
  if is_in_band(found, cover, limit, a) and item(found, b) < 2 * limit {
    cell(table, a, b)
  } else {
    0
  }
}

spec fn band_column(table: Table, found: [Int], cover: [Int], limit: Int, b: Int) -> Int {
  upto(table.size).sum(a => band_cell(table, found, cover, limit, a, b))
}

// All the violations of the others that a round sets aside are with the cover, and none of its
// records that's left has twice as many.
proof fn few_in_band(table: Table, found: [Int], cover: [Int], limit: Int) {
  require is_covered(table, cover), found.size == table.size, limit > 0
  require is_up_to_date(table, found, 2 * limit)
  claim heavy_count(found, cover, limit) <= heavy_count(found, cover, 2 * limit) + 2 * cover.size

  spec all = upto(table.size)
  spec in_band = all.count(a => is_in_band(found, cover, limit, a))
  sum_by_rows_or_columns(
    all,
    all,
    (a, b) => band_cell(table, found, cover, limit, a, b),
    a => if is_in_band(found, cover, limit, a) { item(found, a) } else { 0 },
    b => band_column(table, found, cover, limit, b),
  )
  prove every b in 0..table.size {
    band_column(table, found, cover, limit, b) <= row_total(table, at_least(found, 2 * limit), b)
  }

  sum_le(
    all,
    a => if is_in_band(found, cover, limit, a) { limit } else { 0 },
    a => if is_in_band(found, cover, limit, a) { item(found, a) } else { 0 },
  )
  sum_le(
    all,
    b => band_column(table, found, cover, limit, b),
    b => if is_in(cover, b) { 2 * limit } else { 0 },
  )
  sums.same_terms(table.size, limit, a => is_in_band(found, cover, limit, a))
  sums.same_terms(table.size, 2 * limit, b => is_in(cover, b))
  lists.members_count(cover, table.size)
  prove limit * in_band <= 2 * limit * cover.size
  prove in_band <= 2 * cover.size
  prove heavy_count(found, cover, limit) == heavy_count(found, cover, 2 * limit) + in_band
}

proof fn few_set_aside(table: Table, cover: [Int], bits: Int, level: Int) {
  decreases top_level - level
  require is_covered(table, cover), 0 <= level <= top_level, 0 <= bits <= top_level
  require every record in 0..table.size { row_total(table, [], record) < 1 << bits }

  spec found = weights_after(table, level)
  claim is_up_to_date(table, found, 1 << level) and every weight in found { weight < 1 << bits }
  claim heavy_count(found, cover, 1 << level) <= 2 * cover.size * max(bits - level, 0)

  if level < top_level {
    spec before = weights_after(table, level + 1)
    few_set_aside(table, cover, bits, level + 1)
    one_round(table, before, level)
    prove 1 << (level + 1) == 2 * (1 << level)
    few_in_band(table, before, cover, 1 << level)
    prove heavy_count(found, cover, 1 << level) == heavy_count(before, cover, 1 << level)
  }
}

// Whether each of some records conflicts with one that weighs no more.
pub spec fn are_outweighing(table: Table, records: [Int]) -> Bool {
  lists.are_distinct(records)
    and lists.are_within(records, 0, table.size)
    and every record in records {
      any other in 0..table.size {
        cell(table, record, other) > 0
          and item(weights(table), other) <= item(weights(table), record)
      }
    }
}

pub proof fn few_outweigh(table: Table, cover: [Int], bits: Int, records: [Int]) {
  require is_covered(table, cover), are_outweighing(table, records), 0 <= bits <= top_level
  require every record in 0..table.size { row_total(table, [], record) < 1 << bits }
  claim records.size <= cover.size * (1 + 2 * bits)

  spec found = weights(table)
  few_set_aside(table, cover, bits, 1)
  few_set_aside(table, cover, bits, 0)
  one_round(table, found, 0)
  prove every record in records { found[record] >= 1 }

  lists.members_count(records, table.size)
  lists.members_count(cover, table.size)
  prove upto(table.size).count(record => is_in(records, record))
    <= upto(table.size).count(record => is_in(cover, record))
      + heavy_count(weights_after(table, 0), cover, 1)
}
