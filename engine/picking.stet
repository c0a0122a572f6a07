// Picks records whose removal leaves no conflict.
//
// Records take turns, from the fewest conflicts to the most, and each is kept unless it conflicts
// with one that was kept before it. The others are the suspects. The code gets that same answer by
// settling many records at once.
import parallel
import ./counting
import ./index as indexing { Index }
import ./search as searching { Search }
import ./shards { Shard }
import ./tuning { Tuning }

// With so few records, comparing each pair is quicker than a search.
const few = 16

// An early record never conflicts with a late one whose turn comes before its own.
type Side = early | late | dropped

// Returns the suspects, starting with those that have the most conflicts.
pub fn suspects(indexes: [read Index], record_count: Size) -> List<Int> {
  counts = counting.conflict_counts(indexes, record_count)
  var found = in_turn(
    if is_sparse(counts, indexes[0].tuning) {
      losers_when_sparse(indexes, counts)
    } else {
      losers(indexes, counts)
    },
    counts,
  )
  found.reverse()
  found
}

fn in_turn(take records: List<Int>, counts: [Int]) -> List<Int> {
  records.sort_by_int(record => record)
  records.sort_by_int(record => counts[record])
  records
}

// Returns the records that aren't kept. It settles the early ones, and then uses one search to drop
// all the late ones that this rules out.
fn losers(indexes: [read Index], counts: [Int]) -> List<Int> {
  if counts.size <= few { return losers_one_by_one(indexes, counts) }

  var sides = halves(counts)
  var found = losers_within(indexes, counts, sides, :early)
  for record in found { sides[record] = :dropped }
  found + late_losers(indexes, counts, sides)
}

// Does the same, by first looking at every violation. A record whose turn comes before those of all
// that it conflicts with is sure to be kept, and such records usually rule out nearly all the rest.
fn losers_when_sparse(indexes: [read Index], counts: [Int]) -> List<Int> {
  var sides = List.filled(counts.size, Side.early)
  for index in indexes {
    for records in parallel.map(index.shards, shard => preceded_in(shard, index.tuning, counts)) {
      for record in records { sides[record] = :late }
    }
  }

  late_losers(indexes, counts, sides)
}

// Whether there are few enough violations to look at each, and to number the turns with Ints.
fn is_sparse(counts: [Int], tuning: Tuning) -> Bool {
  limit = counts.size * tuning.checks_per_record
  total = parallel.reduce(counts, i128(0), (sum, count) => sum + count, (a, b) => a + b)
  total <= limit and (total + 1) * counts.size <= Int.max_value()
}

// Returns the shard's records that conflict with one whose turn comes earlier.
fn preceded_in(shard: Shard, tuning: Tuning, counts: [Int]) -> List<Int> {
  records = shard.records_by_slot()
  turns = records.map(record => counts[record] * counts.size + record)
  var is_preceded = List.filled(records.size, false), search = Search(tuning)
  for group in shard.groups {
    _ = search.add_group(shard, group, _ => true, _ => true)
    while search.next() is some(panel) { panel.mark_preceded(turns, edit is_preceded) }
  }

  records_where(records, slot => is_preceded[slot])
}

// Returns the late records that aren't kept, given that all of the early ones are.
fn late_losers(indexes: [read Index], counts: [Int], take sides: List<Side>) -> List<Int> {
  ruled_out = in_conflict(indexes, sides, :late, :early)
  for record in ruled_out { sides[record] = :dropped }
  ruled_out + losers_within(indexes, counts, sides, :late)
}

// Returns the losers among just one side's records. Those with no conflict there are all kept.
fn losers_within(indexes: [read Index], counts: [Int], sides: [Side], side: Side) -> List<Int> {
  contested = in_conflict(indexes, sides, side, side)
  if contested.is_empty() { return [] }

  smaller = indexes.map(index => index.only(contested))
  var borrowed = List<read Index>()
  for index in smaller { borrowed.push(index) }

  // allow(may-not-terminate): neither side has all of the records.
  losers(borrowed, contested.map(record => counts[record])).map(at => contested[at])
}

fn losers_one_by_one(indexes: [read Index], counts: [Int]) -> List<Int> {
  var kept = List<Int>(), found = List<Int>()
  for record in in_turn(List.filled_by(counts.size, record => record), counts) {
    clashes = kept.any(
      other => indexes.any(index => index.holds(record, other) or index.holds(other, record))
    )
    if clashes { found.push(record) } else { kept.push(record) }
  }

  found
}

fn halves(counts: [Int]) -> List<Side> {
  turns = in_turn(List.filled_by(counts.size, record => record), counts)
  var sides = List.filled(counts.size, Side.late)
  for record in turns[..turns.size / 2] { sides[record] = :early }
  sides
}

// Returns the records on one side that conflict with any on another, in ascending order.
fn in_conflict(indexes: [read Index], sides: [Side], side: Side, other_side: Side) -> List<Int> {
  var records = indexes.flat_map(index => {
    parallel
      .map(index.shards, shard => in_conflict_in(shard, index.tuning, sides, side, other_side))
      .flatten()
  })

  records.sort_by_int(record => record)
  records.dedup()
  records
}

fn in_conflict_in(
  shard: Shard,
  tuning: Tuning,
  sides: [Side],
  side: Side,
  other_side: Side,
) -> List<Int> {
  records = shard.records_by_slot()
  own_sides = records.map(record => sides[record])
  var counts = List.filled(records.size, 0)
  counting.tally(
    shard,
    tuning,
    slot => own_sides[slot] == side,
    slot => own_sides[slot] == other_side,
    edit counts,
  )
  if side != other_side {
    counting.tally(
      shard,
      tuning,
      slot => own_sides[slot] == other_side,
      slot => own_sides[slot] == side,
      edit counts,
    )
  }

  records_where(records, slot => (counts[slot] > 0) & (own_sides[slot] == side))
}

fn records_where(records: [Int], is_wanted: fn(Int) -> Bool) -> List<Int> {
  var found = List<Int>()
  for slot, record in records {
    if is_wanted(slot) { found.push(record) }
  }

  found
}
