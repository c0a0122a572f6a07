// The conflicts between records under several rules, whichever record comes first.
import ./counting
import ./relation { Relation }

// Each rule is here twice, once mirrored, so that a record only has to be looked up as a first.
pub type Conflicts { pub readonly record_count: Size, relations: List<Relation> }

pub fn Conflicts.new(record_count: Size) -> Conflicts { Conflicts { record_count, relations: [] } }

pub fn Conflicts.add(edit self, relation: Relation) {
  require relation.first_count == @record_count, relation.second_count == @record_count

  @relations.push(relation)
  @relations.push(relation.mirrored())
}

// Returns the number of violations that each record is in.
pub fn Conflicts.counts(self) -> List<Int> {
  var totals = List.filled(@record_count, 0)
  for relation in @relations {
    for record, count in counting.matches_with_others(relation) { totals[record] += count }
  }

  totals
}
