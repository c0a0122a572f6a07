// Picks records whose removal leaves no conflict.
//
// Records take turns, from the fewest conflicts to the most, and each is kept unless it conflicts
// with one that was kept before it. The others are the suspects. The code gets that same answer by
// settling many records at once.
import parallel
import ./counting
import ./index as indexing { Index }
import ./shards { Shard }
import ./tuning { Tuning }

// With so few records, comparing each pair is quicker than a search.
const few = 16

// An early record never conflicts with a late one whose turn comes before its own.
type Side = early | late | dropped

// Returns the suspects, starting with those that have the most conflicts.
pub fn suspects(indexes: [read Index], record_count: Size) -> List<Int> {
  counts = counting.conflict_counts(indexes, record_count)
  var found = in_turn(losers(indexes, counts), counts)
  found.reverse()
  found
}

fn in_turn(take records: List<Int>, counts: [Int]) -> List<Int> {
  records.sort_by_int(record => record)
  records.sort_by_int(record => counts[record])
  records
}

// Returns the records that aren't kept. It settles the early ones, and then uses one search to drop
// all the late ones that this rules out.
fn losers(indexes: [read Index], counts: [Int]) -> List<Int> {
  if counts.size <= few { return losers_one_by_one(indexes, counts) }

  var sides = halves(counts)
  var found = losers_within(indexes, counts, sides, :early)
  for record in found { sides[record] = :dropped }

  ruled_out = in_conflict(indexes, sides, :late, :early)
  for record in ruled_out { sides[record] = :dropped }
  found + ruled_out + losers_within(indexes, counts, sides, :late)
}

// Returns the losers among just one side's records. Those with no conflict there are all kept.
fn losers_within(indexes: [read Index], counts: [Int], sides: [Side], side: Side) -> List<Int> {
  contested = in_conflict(indexes, sides, side, side)
  if contested.is_empty() { return [] }

  smaller = indexes.map(index => index.only(contested))
  var borrowed = List<read Index>()
  for index in smaller { borrowed.push(index) }

  // allow(may-not-terminate): neither side has all of the records.
  losers(borrowed, contested.map(record => counts[record])).map(at => contested[at])
}

fn losers_one_by_one(indexes: [read Index], counts: [Int]) -> List<Int> {
  var kept = List<Int>(), found = List<Int>()
  for record in in_turn(List.filled_by(counts.size, record => record), counts) {
    clashes = kept.any(
      other => indexes.any(index => index.holds(record, other) or index.holds(other, record))
    )
    if clashes { found.push(record) } else { kept.push(record) }
  }

  found
}

fn halves(counts: [Int]) -> List<Side> {
  turns = in_turn(List.filled_by(counts.size, record => record), counts)
  var sides = List.filled(counts.size, Side.late)
  for record in turns[..turns.size / 2] { sides[record] = :early }
  sides
}

// Returns the records on one side that conflict with any on another, in ascending order.
fn in_conflict(indexes: [read Index], sides: [Side], side: Side, other_side: Side) -> List<Int> {
  var records = indexes.flat_map(index => {
    parallel
      .map(index.shards, shard => in_conflict_in(shard, index.tuning, sides, side, other_side))
      .flatten()
  })

  records.sort_by_int(record => record)
  records.dedup()
  records
}

fn in_conflict_in(
  shard: Shard,
  tuning: Tuning,
  sides: [Side],
  side: Side,
  other_side: Side,
) -> List<Int> {
  records = shard.records_by_slot()
  own_sides = records.map(record => sides[record])
  var counts = List.filled(records.size, 0)
  counting.tally(
    shard,
    tuning,
    slot => own_sides[slot] == side,
    slot => own_sides[slot] == other_side,
    edit counts,
  )
  if side != other_side {
    counting.tally(
      shard,
      tuning,
      slot => own_sides[slot] == other_side,
      slot => own_sides[slot] == side,
      edit counts,
    )
  }

  var found = List<Int>()
  for slot, count in counts {
    if (count > 0) & (own_sides[slot] == side) { found.push(records[slot]) }
  }

  found
}
