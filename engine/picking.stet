// Picks records whose removal leaves no conflict.
//
// Records take turns, from the fewest conflicts to the most, and each is kept unless it conflicts
// with one that was kept before it. The others are the suspects. The code gets that same answer by
// settling many records at once.
import parallel
import ./counting
import ./index as indexing { Index }
import ./search as searching { Search }
import ./shards { Shard }
import ./tuning { Tuning, lookahead }

// With so few records, comparing each pair is quicker than a search.
const few = 32

// An early record never conflicts with a late one whose turn comes before its own.
type Side = early | late | dropped

// Returns the suspects, starting with those that have the most conflicts.
pub fn suspects(indexes: [read Index], record_count: Size) -> List<Int> {
  counts = counting.conflict_counts(indexes, record_count)
  is_sparse = has_few_violations(counts, indexes[0].tuning)
  found = if is_sparse { losers_when_sparse(indexes, counts) } else { losers(indexes, counts) }
  in_turn(found, counts).reversed()
}

fn in_turn(take records: List<Int>, counts: [Int]) -> List<Int> {
  if not records.is_sorted() { records.sort_by_int(record => record) }
  records.sort_by_int(record => counts[record])
  records
}

// Returns the records that aren't kept. It settles the early ones, and then uses one search to drop
// all the late ones that this rules out.
fn losers(indexes: [read Index], counts: [Int]) -> List<Int> {
  if counts.size <= few { return losers_one_by_one(indexes, counts) }

  var sides = halves(counts)
  var found = losers_within(indexes, counts, sides, :early)
  for record in found { sides[record] = :dropped }
  found + late_losers(indexes, counts, sides)
}

// Does the same, by first looking at every violation. A record whose turn comes before those of all
// that it conflicts with is sure to be kept, and such records usually rule out nearly all the rest.
fn losers_when_sparse(indexes: [read Index], counts: [Int]) -> List<Int> {
  rivals = indexes.flat_map(index => {
    parallel.map(index.shards, shard => rivals_in(shard, index.tuning, counts)).flatten()
  })

  var sides = List.filled(counts.size, Side.early), found = List<Int>()
  for (record, _) in rivals { sides[record] = :late }
  for (record, rival) in rivals {
    if sides[record] is :late and sides[rival] is :early {
      sides[record] = :dropped
      found.push(record)
    }
  }

  found + late_losers(indexes, counts, sides)
}

// Whether there are few enough violations to look at each, and for `rivals_in` to number the turns.
fn has_few_violations(counts: [Int], tuning: Tuning) -> Bool {
  total = parallel.map(counts.chunks(tuning.batch_size()).list(), batch => i128(batch.sum())).sum()
  total <= counts.size * tuning.checks_per_record
    and Int(total).bit_width() + counts.size.bit_width() < 63
}

// Pairs each of a shard's records with the earliest that it conflicts with, if that one's turn
// comes before its own.
fn rivals_in(shard: Shard, tuning: Tuning, counts: [Int]) -> List<(Int, Int)> {
  // A turn has the count in its high bits, and the record in its low bits.
  bits = counts.size.bit_width()
  (records, mask) = (shard.records.unpack(0, shard.size()), (1 << bits) - 1)
  turns = shard.by_slot(0, member => {
    if records.get(member + lookahead) is some(later) { counts.prefetch(later) }
    (counts[records[member]] << bits) | records[member]
  })

  var earliest = copy turns, search = Search(tuning)
  for group in shard.groups {
    _ = search.add_group(shard, group, :all, :all)
    while search.next() is some(panel) { panel.take_least(turns, edit earliest) }
  }

  var rivals = List<(Int, Int)>()
  for slot, turn in turns {
    if earliest[slot] < turn { rivals.push((turn & mask, earliest[slot] & mask)) }
  }

  rivals
}

// Returns the late records that aren't kept, given that all of the early ones are.
fn late_losers(indexes: [read Index], counts: [Int], take sides: List<Side>) -> List<Int> {
  ruled_out = in_conflict(indexes, sides, :late, :early)
  for record in ruled_out { sides[record] = :dropped }
  ruled_out + losers_within(indexes, counts, sides, :late)
}

// Returns the losers among just one side's records. Those with no conflict there are all kept.
fn losers_within(indexes: [read Index], counts: [Int], sides: [Side], side: Side) -> List<Int> {
  contested = in_conflict(indexes, sides, side, side)
  if contested.is_empty() { return [] }

  smaller = indexes.map(index => index.only(contested))
  var borrowed = List<read Index>()
  for index in smaller { borrowed.push(index) }

  // allow(may-not-terminate): neither side has all of the records.
  losers(borrowed, contested.map(record => counts[record])).map(at => contested[at])
}

fn losers_one_by_one(indexes: [read Index], counts: [Int]) -> List<Int> {
  var kept = List<Int>(), found = List<Int>()
  for record in in_turn(List.filled_by(counts.size, record => record), counts) {
    clashes = kept.any(
      other => indexes.any(index => index.holds(record, other) or index.holds(other, record))
    )
    if clashes { found.push(record) } else { kept.push(record) }
  }

  found
}

fn halves(counts: [Int]) -> List<Side> {
  turns = in_turn(List.filled_by(counts.size, record => record), counts)
  var sides = List.filled(counts.size, Side.late)
  for record in turns[..turns.size / 2] { sides[record] = :early }
  sides
}

// Returns the records on one side that conflict with any on another, in ascending order.
fn in_conflict(indexes: [read Index], sides: [Side], side: Side, other_side: Side) -> List<Int> {
  var records = indexes.flat_map(index => {
    parallel
      .map(index.shards, shard => in_conflict_in(shard, index.tuning, sides, side, other_side))
      .flatten()
  })

  records.sort_by_int(record => record)
  records.dedup()
  records
}

fn in_conflict_in(
  shard: Shard,
  tuning: Tuning,
  sides: [Side],
  side: Side,
  other_side: Side,
) -> List<Int> {
  records = shard.records_by_slot()
  var counts = List.filled(records.size, 0)
  own = records.map(record => sides[record] == side)
  if side == other_side {
    counting.tally(shard, tuning, :flagged(own), :flagged(own), edit counts)
  } else {
    others = records.map(record => sides[record] == other_side)
    counting.tally(shard, tuning, :flagged(own), :flagged(others), edit counts)
    counting.tally(shard, tuning, :flagged(others), :flagged(own), edit counts)
  }

  var found = List<Int>()
  for slot, count in counts {
    if count > 0 and sides[records[slot]] == side { found.push(records[slot]) }
  }

  found
}
