// The conflicts between records under several rules, whichever record comes first.
import ./counting
import ./relation { Relation }

// Each rule is here twice, once mirrored, so that a record only has to be looked up as a first.
pub type Conflicts { pub readonly record_count: Size, relations: List<Relation> }

pub fn Conflicts.new(record_count: Size) -> Conflicts { Conflicts { record_count, relations: [] } }

pub fn Conflicts.add(edit self, relation: Relation) {
  require relation.first_count == @record_count, relation.second_count == @record_count

  @relations.push(relation)
  @relations.push(relation.mirrored())
}

pub fn Conflicts.has(self, record: Int, other: Int) -> Bool {
  record != other and @relations.any(relation => relation.holds(record, other))
}

// Returns the number of violations that each record is in.
pub fn Conflicts.counts(self) -> List<Int> {
  var totals = List.filled(@record_count, 0)
  for relation in @relations {
    for record, count in counting.matches_with_others(relation) { totals[record] += count }
  }

  totals
}

// Returns the number of violations that each of some records is in with the rest of them.
pub fn Conflicts.counts_among(self, records: [Int]) -> List<Int> {
  var totals = List.filled(records.size, 0)
  for relation in @relations {
    for at, count in counting.matches_with_others(relation.between(records, records)) {
      totals[at] += count
    }
  }

  totals
}

// Returns the number of violations that each of some records is in with some others. No record may
// be in both lists.
pub fn Conflicts.counts_against(self, records: [Int], others: [Int]) -> List<Int> {
  var totals = List.filled(records.size, 0)
  for relation in @relations {
    for at, count in counting.matches(relation.between(records, others)) { totals[at] += count }
  }

  totals
}
