// The conflicts between records under several rules, whichever record comes first.
import ./blocks { are_positions }
import ./counting
import ./relation { Relation }

// Each rule is here twice, once mirrored, so that a record only has to be looked up as a first.
pub type Conflicts { pub readonly record_count: Size, relations: List<Relation> }
  claim every relation in @relations {
    relation.first_count == @record_count and relation.second_count == @record_count
  }
  claim every a: Int, b: Int { @clash(a, b) == @clash(b, a) }

pub spec fn Conflicts.clash(self, record: Int, other: Int) -> Bool {
  record != other and any relation in @relations { relation.has(record, other) }
}

pub spec fn Conflicts.count_for(self, record: Int) -> Int {
  @relations.sum(relation => others_matched(relation, record))
}

spec fn others_matched(relation: Relation, record: Int) -> Int {
  range_list(0, relation.second_count)
    .count(other => record != other and relation.has(record, other))
}

pub fn Conflicts.new(record_count: Size) -> Conflicts {
  claim result.record_count == record_count
  claim every a: Int, b: Int { not result.clash(a, b) }
  claim every record: Int { result.count_for(record) == 0 }

  Conflicts { record_count, relations: [] }
}

pub fn Conflicts.add(edit self, relation: Relation) {
  require relation.first_count == @record_count, relation.second_count == @record_count
  claim @record_count == old @record_count
  claim every a: Int, b: Int {
    @clash(a, b)
      == ((old self).clash(a, b) or (a != b and (relation.has(a, b) or relation.has(b, a))))
  }

  claim every record: Int {
    @count_for(record)
      == (old self).count_for(record)
        + range_list(0, @record_count)
          .count(other => record != other and relation.has(record, other))
        + range_list(0, @record_count)
          .count(other => record != other and relation.has(other, record))
  }

  mirrored = relation.mirrored()
  @relations.push(relation)
  @relations.push(mirrored)
}

pub fn Conflicts.has(self, record: Int, other: Int) -> Bool {
  claim result == @clash(record, other)

  record != other and @relations.any(relation => relation.holds(record, other))
}

// Returns the number of violations that each record is in.
pub fn Conflicts.counts(self) -> List<Int> {
  claim result.size == @record_count
    and every record, count in result { count == @count_for(record) }

  var totals = List.filled(@record_count, 0)
  for relation in @relations {
    counts = counting.matches_with_others(relation)
    add_each(edit totals, counts)
  }

  totals
}

// Returns the number of violations that each of some records is in with the rest of them.
pub fn Conflicts.counts_among(self, records: [Int]) -> List<Int> {
  proved require are_positions(records, @record_count)
  claim result.size == records.size
  claim every at, record in records {
    (result[at] > 0) == any other in records { @clash(record, other) }
  }

  var totals = List.filled(records.size, 0)
  for done, relation in @relations {
    invariant marks_matches(totals, @relations[..done], records, records)

    counts = counting.matches_with_others(relation.between(records, records))
    prove every at, record in records {
      counts[at] >= 0 and (counts[at] > 0) == matches_any(relation, record, records)
    }

    add_each(edit totals, counts)
  }

  totals
}

// Returns the number of violations that each of some records is in with some others.
pub fn Conflicts.counts_against(self, records: [Int], others: [Int]) -> List<Int> {
  proved require every record in records { not others.has(record) }
  claim result.size == records.size
  claim every at, record in records {
    (result[at] > 0) == any other in others { @clash(record, other) }
  }

  var totals = List.filled(records.size, 0)
  for done, relation in @relations {
    invariant marks_matches(totals, @relations[..done], records, others)

    counts = counting.matches(relation.between(records, others))
    prove every at, record in records {
      counts[at] >= 0 and (counts[at] > 0) == matches_any(relation, record, others)
    }

    add_each(edit totals, counts)
  }

  totals
}

fn add_each(edit totals: [Int], counts: [Int]) {
  require totals.size == counts.size
  claim every at, total in totals { total == (old totals)[at] + counts[at] }

  for at, count in counts { totals[at] += count }
}

spec fn matches_any(relation: Relation, record: Int, others: [Int]) -> Bool {
  any other in others { record != other and relation.has(record, other) }
}

// A record's total is above 0 if it matches one of the others, and is otherwise 0.
spec fn marks_matches(totals: [Int], relations: [Relation], records: [Int], others: [Int]) -> Bool {
  totals.size == records.size and every at, record in records {
    totals[at] >= 0
      and (totals[at] > 0) == any relation in relations { matches_any(relation, record, others) }
  }
}
