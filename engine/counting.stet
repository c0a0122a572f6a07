// Counts a relation's pairs without listing them.
import ./blocks { Blocks }
import ./relation { Relation }
import ./sweep { Swept }

// Returns, for each first, the number of seconds that it matches.
pub fn matches(relation: Relation) -> List<Int> {
  var counts = List.filled(relation.first_count, 0), pending = Blocks.of(relation)
  while pending.next(relation) is some(block) {
    swept = Swept.of(block, relation)
    for at, first in swept.block.firsts { counts[first] += swept.count(relation, at) }
  }

  counts
}

// Does the same for a relation that has the same records on both sides, and leaves out each
// record's match with itself.
pub fn matches_with_others(relation: Relation) -> List<Int> {
  counts = matches(relation)
  List.filled_by(counts.size, record => counts[record] - Int(relation.holds(record, record)))
}
