// Picks records whose removal leaves no conflict.
//
// Records take turns, from the lightest to the heaviest (see weighing.stet), and each is kept
// unless it conflicts with one that was kept before it. The others are the suspects. The code gets
// that same answer by settling many records at once.

part proofs/picking

import parallel
import ./clashes { are_over, clash, clashes_with_any }
import ./counting
import ./index as indexing { Index }
import ./lists { are_ascending, are_distinct, are_within, is_in, is_subset, pick, picked, place }
import ./shards { Shard }
import ./sides as siding {
  Side, are_contested, contested_records, count_on, drop, fewer_on_side, not_all_on_side,
}
import ./totals as totaling { total_of }
import ./tuning { Tuning }
import ./turn_keys { keys_by_slot, keys_fit, record_of }
import ./turns { all_in_turn, first_in_turn, in_turn, precedes }
import ./weighing

// With so few records, comparing each pair is quicker than a search.
const few = 32

// Whether a record conflicts with one that comes before it, and that isn't among the losers.
pub spec fn is_beaten(indexes: [read Index], weights: [Int], found: [Int], record: Int) -> Bool {
  any other in 0..weights.size {
    clash(indexes, record, other) and precedes(weights, other, record) and not is_in(found, other)
  }
}

// Only one set of records fits this, since each record's fate follows from the earlier ones'.
pub spec fn are_losers(indexes: [read Index], weights: [Int], found: [Int]) -> Bool {
  are_distinct(found) and are_within(found, 0, weights.size) and every record in 0..weights.size {
    is_in(found, record) == is_beaten(indexes, weights, found, record)
  }
}

// Whether just those of some records lose that would if there were no others.
pub spec fn are_losers_among(
  indexes: [read Index],
  records: [Int],
  loses: fn(Int) -> Bool,
) -> Bool {
  weights = weighing.weights(weighing.table_among(indexes, records))
  every a in 0..records.size {
    loses(records[a]) == any b in 0..records.size {
      clash(indexes, records[a], records[b]) and precedes(weights, b, a) and not loses(records[b])
    }
  }
}

pub spec fn all_counts(indexes: [read Index], size: Int) -> [Int] {
  range_list(0, size).map(record => counting.total_degree(indexes, [], record))
}

// Returns the suspects, starting with those that have the most conflicts.
pub fn suspects(indexes: [read Index], record_count: Size) -> List<Int> {
  require indexes.size > 0, indexes.all(index => index.record_count() == record_count)
  spec all = all_counts(indexes, record_count)
  claim are_losers(indexes, weighing.weights(weighing.table_of(indexes, record_count)), result)
  claim every later in 0..result.size {
    every earlier in 0..later { precedes(all, result[later], result[earlier]) }
  }

  counts = counting.conflict_counts(indexes, record_count)
  weights = weighing.weigh(indexes, counts)
  is_sparse = has_few_violations(counts, indexes[0].tuning)
  found = if is_sparse { losers_when_sparse(indexes, weights) } else { losers(indexes, weights) }
  worst_first(found, counts)
}

// Returns the suspects that there would be if the list only had some ascending records.
internal fn suspects_among(indexes: [read Index], records: [Int]) -> List<Int> {
  proved require indexes.size > 0 and are_ascending(records)
  proved require every index in indexes { are_within(records, 0, index.record_count()) }
  claim is_subset(result, records)
  claim are_losers_among(indexes, records, record => is_in(result, record))

  smaller = indexes.map(index => index.only(records))
  borrowed = borrow_all(smaller)
  found = suspects(borrowed, records.size)
  proof suspects_carry_over(indexes, records, borrowed, found)
  pick(records, found)
}

// Puts the records with the most conflicts first, and of two that tie, the later.
internal fn worst_first(take records: List<Int>, counts: [Int]) -> List<Int> {
  proved require are_distinct(records) and are_within(records, 0, counts.size)
  claim are_distinct(result) and is_subset(result, records) and is_subset(records, result)
  claim every later in 0..result.size {
    every earlier in 0..later { precedes(counts, result[later], result[earlier]) }
  }

  in_turn(records, counts).reversed()
}

// Returns the records that aren't kept. It settles the early ones, and then uses one search to drop
// all the late ones that this rules out.
fn losers(indexes: [read Index], weights: [Int]) -> List<Int> {
  decreases (weights.size, 2)
  proved require are_over(indexes, weights.size)
  claim are_losers(indexes, weights, result)

  if weights.size <= few { return losers_one_by_one(indexes, weights) }

  var sides = halves(weights)

  // allow(deep-input): each level has at most about half of the records.
  found = losers_within(indexes, weights, sides, :early)
  drop(found, edit sides)
  with_late_losers(indexes, weights, sides, found)
}

// Does the same, by first looking at every violation. A record whose turn comes before those of all
// that it conflicts with is sure to be kept, and such records usually rule out nearly all the rest.
fn losers_when_sparse(indexes: [read Index], weights: [Int]) -> List<Int> {
  proved require are_over(indexes, weights.size) and keys_fit(weights)
  claim are_losers(indexes, weights, result)

  // The record with the first turn has no rival.
  spec first = first_in_turn(weights, weights.size)
  rivals = all_rivals(indexes, weights)
  var sides = List.filled(weights.size, Side.early), found = List<Int>()
  for done, (record, _) in rivals {
    invariant sides.size == weights.size and every side in sides { side is not :dropped }
    invariant every at in 0..done { sides[rivals[at].0] is :late }
    invariant sides.size == 0 or sides[first] is :early

    sides[record] = :late
  }

  for (record, rival) in rivals {
    // An early record has no rival, so it's kept, and a record that it beats can be dropped.
    invariant is_under_way(indexes, weights, sides, found)

    if sides[record] is :late and sides[rival] is :early {
      sides[record] = :dropped
      found.push(record)
    }
  }

  proof if sides.size > 0 { not_all_on_side(sides, :late, first) }
  with_late_losers(indexes, weights, sides, found)
}

// Whether there are few enough violations to look at each, and for every weight to fit in a key.
fn has_few_violations(counts: [Int], tuning: Tuning) -> Bool {
  proved require every count in counts { count >= 0 }
  claim if result { keys_fit(counts) }

  batch_size = tuning.batch_size()
  totals = parallel.filled_by(
    counts.size.ceil_div(batch_size),
    number => bound_on(counts.chunk_up_to(number, batch_size)),
  )
  total = bound_on(totals)
  prove every at, count in counts { count <= total } by {
    number = at / batch_size
    prove count <= totals[number]
  }

  total <= i128(counts.size) * tuning.checks_per_record
    and total < 1 << (62 - counts.size.bit_width())
}

inline fn bound_on(counts: [Int]) -> Int {
  proved require every count in counts { count >= 0 }
  claim result >= 0 and every count in counts { count <= result }

  total_of(counts)
}

// Pairs each record that conflicts with an earlier one with at least one of those, its rival.
inline fn all_rivals(indexes: [read Index], weights: [Int]) -> List<(Int, Int)> {
  proved require are_over(indexes, weights.size) and keys_fit(weights)
  claim every each in result {
    clash(indexes, each.0, each.1) and precedes(weights, each.1, each.0)
  }

  claim every a: Int, b: Int {
    not (clash(indexes, a, b) and precedes(weights, b, a)) or has_rival(result, a)
  }

  var rivals = List<(Int, Int)>()
  for index in indexes { rivals.append(rivals_under(index, weights)) }

  rivals
}

inline fn rivals_under(index: Index, weights: [Int]) -> List<(Int, Int)> {
  proved require index.record_count() == weights.size and keys_fit(weights)
  claim are_rivals(result, weights, (a, b) => index.pairs(a, b))

  parts = parallel.filled_by(
    index.shards.size,
    number => rivals_in(index.shards[number], index.tuning, weights),
  )
  prove every number, shard in index.shards {
    are_rivals(parts[number], weights, (a, b) => shard.pairs(a, b))
  }

  parts.flatten()
}

// Pairs each of a shard's records with the earliest that it conflicts with, if that one's turn
// comes before its own.
fn rivals_in(shard: Shard, tuning: Tuning, weights: [Int]) -> List<(Int, Int)> {
  proved require shard.is_valid()
    and are_within(shard.records.items(), 0, weights.size)
    and keys_fit(weights)
  claim are_rivals(result, weights, (a, b) => shard.pairs(a, b))

  keys = keys_by_slot(shard, weights)
  least = clashes.least_keys(shard, tuning, keys)
  proof shard.numbering()

  var rivals = List<(Int, Int)>()
  for slot, key in keys {
    invariant every each in rivals {
      (shard.pairs(each.0, each.1) or shard.pairs(each.1, each.0))
        and precedes(weights, each.1, each.0)
    }

    invariant every done in 0..slot {
      least[done] >= keys[done] or has_rival(rivals, shard.record_in(done))
    }

    if least[slot] < key {
      rivals.push((record_of(key, weights), record_of(least[slot], weights)))
    }
  }

  rivals
}

// Adds the late records that aren't kept to those that were found, given that all the early ones
// are.
fn with_late_losers(
  indexes: [read Index],
  weights: [Int],
  take sides: List<Side>,
  take found: List<Int>,
) -> List<Int> {
  decreases (weights.size, 1)
  proved require are_over(indexes, weights.size) and is_under_way(indexes, weights, sides, found)
  proved require sides.size == 0 or count_on(sides, :late) < sides.size
  claim are_losers(indexes, weights, result)

  ruled_out = contested_records(indexes, sides, :late, :early)
  drop(ruled_out, edit sides)
  proof lists.joined_places(found, ruled_out)
  found.extend(ruled_out)
  prove is_under_way(indexes, weights, sides, found)

  late = losers_within(indexes, weights, sides, :late)
  proof sides_join(indexes, weights, sides, found, late)
  found + late
}

// Returns the losers among just one side's records. Those with no conflict there are all kept.
fn losers_within(indexes: [read Index], weights: [Int], sides: [Side], side: Side) -> List<Int> {
  decreases (weights.size, 0)
  proved require are_over(indexes, weights.size) and sides.size == weights.size
  proved require sides.size == 0 or count_on(sides, side) < sides.size
  claim are_losers_on(indexes, weights, sides, side, result)

  contested = contested_records(indexes, sides, side, side)
  if contested.is_empty() { return [] }

  smaller = indexes.map(index => index.only(contested))
  borrowed = borrow_all(smaller)
  prove every a in 0..contested.size {
    every b in 0..contested.size {
      clash(borrowed, a, b) == clash(indexes, contested[a], contested[b])
    }
  }

  proof fewer_on_side(contested, sides, side)
  own_weights = pick_fewer(weights, contested)
  found = losers(borrowed, own_weights)
  proof losers_carry_over(indexes, weights, sides, side, contested, borrowed, found)
  pick(contested, found)
}

// With a plain `require`, an importer can see that the recursion ends.
inline fn pick_fewer(weights: [Int], records: [Int]) -> List<Int> {
  require records.size < weights.size

  records.map(record => weights[record])
}

inline fn borrow_all(indexes: [Index]) -> List<read Index> {
  claim result.size == indexes.size
    and every at in 0..indexes.size { identical(result[at], indexes[at]) }

  var borrowed = List<read Index>()
  for index in indexes { borrowed.push(index) }
  borrowed
}

fn losers_one_by_one(indexes: [read Index], weights: [Int]) -> List<Int> {
  proved require are_over(indexes, weights.size)
  claim are_losers(indexes, weights, result)

  queue = all_in_turn(weights)
  var kept = List<Int>(), found = List<Int>()
  for done, record in queue {
    invariant every each: Int {
      Int(is_in(kept, each)) + Int(is_in(found, each)) == Int(0 <= place(queue, each) < done)
    }

    invariant every a in kept {
      every b in kept { not clash(indexes, a, b) }
    }

    invariant every each in found {
      any other in kept {
        clash(indexes, each, other) and precedes(weights, other, each)
      }
    }

    if clashes_with_any(indexes, record, kept) { found.push(record) } else { kept.push(record) }
  }

  found
}

fn halves(weights: [Int]) -> List<Side> {
  proved require weights.size >= 2
  claim count_on(result, :early) < weights.size and count_on(result, :late) < weights.size
  claim result.size == weights.size and every side in result { side is not :dropped }
  claim every a in 0..weights.size {
    every b in 0..weights.size {
      result[a] is :late or result[b] is :early or precedes(weights, a, b)
    }
  }

  queue = all_in_turn(weights)
  var sides = List.filled(weights.size, Side.late)
  for done in 0..queue.size / 2 {
    invariant every record in 0..sides.size {
      sides[record] == if place(queue, record) < done { :early } else { :late }
    }

    sides[queue[done]] = :early
  }

  proof not_all_on_side(sides, :late, queue[0])
  proof not_all_on_side(sides, :early, queue[queue.size - 1])
  sides
}
