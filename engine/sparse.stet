// A shortcut to the losers (see halving.stet), for when there are few enough violations to look at
// each. A record's *rivals* are those that it conflicts with, and whose turns come before its own.
import parallel
import ./clashes { are_over, clash }
import ./halving { are_losers, is_under_way, with_late_losers }
import ./index as indexing { Index }
import ./lists { are_within }
import ./shards { Shard }
import ./sides as siding { Side, not_all_on_side }
import ./totals as totaling { total_of }
import ./tuning { Tuning }
import ./turn_keys { keys_by_slot, keys_fit, record_of }
import ./turns { first_in_turn, precedes }

// Whether there are few enough violations to look at each, and for every weight to fit in a key.
internal fn has_few_violations(counts: [Int], tuning: Tuning) -> Bool {
  proved require every count in counts { count >= 0 }
  claim if result { keys_fit(counts) }

  batch_size = tuning.batch_size()
  totals = parallel.filled_by(
    counts.size.ceil_div(batch_size),
    number => total_of(counts.chunk_up_to(number, batch_size)),
  )
  total = total_of(totals)
  prove every at, count in counts { count <= total } by {
    number = at / batch_size
    prove count <= totals[number]
  }

  total <= i128(counts.size) * tuning.checks_per_record
    and total < 1 << (62 - counts.size.bit_width())
}

// Returns the records that aren't kept. One that has no rival is sure to be kept, and such records
// usually rule out nearly all the rest.
internal fn losers(indexes: [read Index], weights: [Int]) -> List<Int> {
  proved require are_over(indexes, weights.size) and keys_fit(weights)
  claim are_losers(indexes, weights, result)

  // The record with the first turn has no rival.
  spec first = first_in_turn(weights, weights.size)
  rivals = all_rivals(indexes, weights)
  var sides = List.filled(weights.size, Side.early), found = List<Int>()
  for done, (record, _) in rivals {
    invariant sides.size == weights.size and every side in sides { side is not :dropped }
    invariant every at in 0..done { sides[rivals[at].0] is :late }
    invariant sides.size == 0 or sides[first] is :early

    sides[record] = :late
  }

  for (record, rival) in rivals {
    // An early record has no rival, so it's kept, and a record that it beats can be dropped.
    invariant is_under_way(indexes, weights, sides, found)

    if sides[record] is :late and sides[rival] is :early {
      sides[record] = :dropped
      found.push(record)
    }
  }

  proof if sides.size > 0 { not_all_on_side(sides, :late, first) }
  with_late_losers(indexes, weights, sides, found)
}

// Pairs each record that has rivals with at least one of them.
inline fn all_rivals(indexes: [read Index], weights: [Int]) -> List<(Int, Int)> {
  proved require are_over(indexes, weights.size) and keys_fit(weights)
  claim every each in result {
    clash(indexes, each.0, each.1) and precedes(weights, each.1, each.0)
  }

  claim every a: Int, b: Int {
    not (clash(indexes, a, b) and precedes(weights, b, a)) or has_rival(result, a)
  }

  var rivals = List<(Int, Int)>()
  for index in indexes { rivals.append(rivals_under(index, weights)) }

  rivals
}

inline fn rivals_under(index: Index, weights: [Int]) -> List<(Int, Int)> {
  proved require index.record_count() == weights.size and keys_fit(weights)
  claim are_rivals(result, weights, (a, b) => index.pairs(a, b))

  parts = parallel.filled_by(
    index.shards.size,
    number => rivals_in(index.shards[number], index.tuning, weights),
  )
  prove every number, shard in index.shards {
    are_rivals(parts[number], weights, (a, b) => shard.pairs(a, b))
  }

  parts.flatten()
}

// Pairs each of a shard's records with its earliest rival there, if it has one.
fn rivals_in(shard: Shard, tuning: Tuning, weights: [Int]) -> List<(Int, Int)> {
  proved require shard.is_valid()
    and are_within(shard.records.items(), 0, weights.size)
    and keys_fit(weights)
  claim are_rivals(result, weights, (a, b) => shard.pairs(a, b))

  keys = keys_by_slot(shard, weights)
  least = clashes.least_keys(shard, tuning, keys)
  proof shard.numbering()

  var rivals = List<(Int, Int)>()
  for slot, key in keys {
    invariant every each in rivals {
      (shard.pairs(each.0, each.1) or shard.pairs(each.1, each.0))
        and precedes(weights, each.1, each.0)
    }

    invariant every done in 0..slot {
      least[done] >= keys[done] or has_rival(rivals, shard.record_in(done))
    }

    if least[slot] < key {
      rivals.push((record_of(key, weights), record_of(least[slot], weights)))
    }
  }

  rivals
}

spec fn has_rival(rivals: [(Int, Int)], record: Int) -> Bool {
  any each in rivals { each.0 == record }
}

spec fn are_rivals(rivals: [(Int, Int)], weights: [Int], pairs: fn(Int, Int) -> Bool) -> Bool {
  (every each in rivals {
    (pairs(each.0, each.1) or pairs(each.1, each.0)) and precedes(weights, each.1, each.0)
  })
    and every a: Int, b: Int {
      not ((pairs(a, b) or pairs(b, a)) and precedes(weights, b, a)) or has_rival(rivals, a)
    }
}
