// Records take turns, and each is kept unless it conflicts with one that was kept before it. The
// others are the *losers*. This finds them without going one by one: it settles the early half of
// the records, drops the late ones that those rule out, and then settles the rest.

part proofs/halving

import ./clashes { are_over, clash, clashes_with_any }
import ./index as indexing { Index, borrow_all }
import ./lists { are_ascending, are_distinct, are_within, is_in, most_items, pick, picked, place }
import ./sides as siding {
  Side, are_contested, contested_records, count_on, drop, fewer_on_side, not_all_on_side,
}
import ./turns { all_in_turn, precedes }

// With so few records, comparing each pair is quicker than a search.
const few = 32

// Whether a record conflicts with one that comes before it, and that isn't among the losers.
pub spec fn is_beaten(indexes: [read Index], weights: [Int], found: [Int], record: Int) -> Bool {
  any other in 0..weights.size {
    clash(indexes, record, other) and precedes(weights, other, record) and not is_in(found, other)
  }
}

// Only one set of records fits this, since each record's fate follows from the earlier ones'.
pub spec fn are_losers(indexes: [read Index], weights: [Int], found: [Int]) -> Bool {
  are_distinct(found) and are_within(found, 0, weights.size) and every record in 0..weights.size {
    is_in(found, record) == is_beaten(indexes, weights, found, record)
  }
}

// Returns the records that aren't kept.
internal fn losers(indexes: [read Index], weights: [Int]) -> List<Int> {
  decreases (weights.size, 2)
  proved require are_over(indexes, weights.size)
  claim are_losers(indexes, weights, result)

  if weights.size <= few { return losers_one_by_one(indexes, weights) }

  var sides = halves(weights)

  // allow(deep-input): each level has at most about half of the records.
  found = losers_within(indexes, weights, sides, :early)
  drop(found, edit sides)
  with_late_losers(indexes, weights, sides, found)
}

fn halves(weights: [Int]) -> List<Side> {
  proved require weights.size >= 2
  claim count_on(result, :early) < weights.size and count_on(result, :late) < weights.size
  claim result.size == weights.size and every side in result { side is not :dropped }
  claim every a in 0..weights.size {
    every b in 0..weights.size {
      result[a] is :late or result[b] is :early or precedes(weights, a, b)
    }
  }

  queue = all_in_turn(weights)
  var sides = List.filled(weights.size, Side.late)
  for done in 0..queue.size / 2 {
    invariant every record in 0..sides.size {
      sides[record] == if place(queue, record) < done { :early } else { :late }
    }

    sides[queue[done]] = :early
  }

  proof not_all_on_side(sides, :late, queue[0])
  proof not_all_on_side(sides, :early, queue[queue.size - 1])
  sides
}

// Adds the late records that aren't kept to those that were found, given that all the early ones
// are.
internal fn with_late_losers(
  indexes: [read Index],
  weights: [Int],
  take sides: List<Side>,
  take found: List<Int>,
) -> List<Int> {
  decreases (weights.size, 1)
  proved require are_over(indexes, weights.size) and is_under_way(indexes, weights, sides, found)
  proved require sides.size == 0 or count_on(sides, :late) < sides.size
  claim are_losers(indexes, weights, result)

  ruled_out = contested_records(indexes, sides, :late, :early)
  drop(ruled_out, edit sides)
  proof lists.joined_places(found, ruled_out)
  found.extend(ruled_out)
  prove is_under_way(indexes, weights, sides, found)

  late = losers_within(indexes, weights, sides, :late)
  proof sides_join(indexes, weights, sides, found, late)
  found + late
}

// Returns the losers among just one side's records. Those with no conflict there are all kept.
fn losers_within(indexes: [read Index], weights: [Int], sides: [Side], side: Side) -> List<Int> {
  decreases (weights.size, 0)
  proved require are_over(indexes, weights.size) and sides.size == weights.size
  proved require sides.size == 0 or count_on(sides, side) < sides.size
  claim are_losers_on(indexes, weights, sides, side, result)

  contested = contested_records(indexes, sides, side, side)
  if contested.is_empty() { return [] }

  smaller = indexes.map(index => index.only(contested))
  borrowed = borrow_all(smaller)
  prove every a in 0..contested.size {
    every b in 0..contested.size {
      clash(borrowed, a, b) == clash(indexes, contested[a], contested[b])
    }
  }

  proof fewer_on_side(contested, sides, side)
  own_weights = pick_fewer(weights, contested)
  found = losers(borrowed, own_weights)
  proof losers_carry_over(indexes, weights, sides, side, contested, borrowed, found)
  pick(contested, found)
}

// With a plain `require`, an importer can see that the recursion ends.
inline fn pick_fewer(weights: [Int], records: [Int]) -> List<Int> {
  require records.size < weights.size

  records.map(record => weights[record])
}

fn losers_one_by_one(indexes: [read Index], weights: [Int]) -> List<Int> {
  proved require are_over(indexes, weights.size)
  claim are_losers(indexes, weights, result)

  queue = all_in_turn(weights)
  var kept = List<Int>(), found = List<Int>()
  for done, record in queue {
    invariant every each: Int {
      Int(is_in(kept, each)) + Int(is_in(found, each)) == Int(0 <= place(queue, each) < done)
    }

    invariant every a in kept {
      every b in kept { not clash(indexes, a, b) }
    }

    invariant every each in found {
      any other in kept {
        clash(indexes, each, other) and precedes(weights, other, each)
      }
    }

    if clashes_with_any(indexes, record, kept) { found.push(record) } else { kept.push(record) }
  }

  found
}
