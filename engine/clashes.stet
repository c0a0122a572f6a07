// Two records *clash* if they violate any of the rules, in either order. This has the searches for
// clashes that picking suspects and finding witnesses are built on.
import ./groups as grouping { end_of }
import ./index as indexing { Index }
import ./lists { are_within, is_in }
import ./search as searching { Search }
import ./shards { Shard }
import ./tuning { Tuning }

pub spec fn clash(indexes: [read Index], a: Int, b: Int) -> Bool {
  opaque
  any index in indexes { index.pairs(a, b) or index.pairs(b, a) }
}

proof fn clashes_both_ways(indexes: [read Index], a: Int, b: Int) {
  about clash(indexes, a, b)
  claim if clash(indexes, a, b) { a != b and clash(indexes, b, a) }
}

internal spec fn are_over(indexes: [read Index], size: Int) -> Bool {
  every index in indexes { index.record_count() == size }
}

// Whether the records in two of a shard's slots clash there.
internal spec fn are_linked(shard: Shard, a: Int, b: Int) -> Bool {
  a != b and (shard.links(a, b) or shard.links(b, a))
}

internal inline fn clashes_with_any(indexes: [read Index], record: Int, others: [Int]) -> Bool {
  proved require not is_in(others, record) and every index in indexes {
    0 <= record < index.record_count() and are_within(others, 0, index.record_count())
  }

  claim result == any other in others { clash(indexes, record, other) }

  others.any(
    other => indexes.any(index => index.holds(record, other) or index.holds(other, record))
  )
}

// Returns, for each slot, the least of its own key and those of the slots that it clashes with.
internal inline fn least_keys(shard: Shard, tuning: Tuning, keys: [Int]) -> List<Int> {
  proved require shard.is_valid() and keys.size == shard.size()
  claim are_met_keys(result, shard, keys) and are_least(result, shard, keys, keys.size)

  var least = copy keys, search = Search(tuning)
  for number, group in shard.groups {
    invariant search.is_done() and are_met_keys(least, shard, keys)
    invariant are_least(least, shard, keys, end_of(shard.groups, number))

    proof grouping.next_group(shard.groups, shard.size(), number)
    _ = search.add_group(shard, group, :all, :all)
    while search.next() is some(panel) {
      decreases search.steps_left
      invariant search.slot_count == keys.size and are_met_keys(least, shard, keys)
      invariant every a in 0..keys.size {
        every b in 0..keys.size {
          a == b
            or if search.times(a, b) > 0 {
              shard.links(a, b)
            } else {
              not (shard.links(a, b) and a < group.end)
                or (least[a] <= keys[b] and least[b] <= keys[a])
            }
        }
      }

      panel.take_least(keys, edit least)
    }
  }

  least
}

// Whether each slot has its own key, or a lesser one of a slot that it clashes with.
spec fn are_met_keys(least: [Int], shard: Shard, keys: [Int]) -> Bool {
  least.size == keys.size and every a in 0..keys.size {
    least[a] == keys[a] or any b in 0..keys.size {
      are_linked(shard, a, b) and least[a] == keys[b] and keys[b] < keys[a]
    }
  }
}

spec fn are_least(least: [Int], shard: Shard, keys: [Int], end: Int) -> Bool {
  least.size == keys.size and every a in 0..keys.size {
    every b in 0..keys.size {
      not (a != b and a < end and shard.links(a, b))
        or (least[a] <= keys[b] and least[b] <= keys[a])
    }
  }
}
