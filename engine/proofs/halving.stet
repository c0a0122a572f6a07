part of halving

// Whether all the early records can be kept, and each that's been dropped and found loses to one.
internal spec fn is_under_way(
  indexes: [read Index],
  weights: [Int],
  sides: [Side],
  found: [Int],
) -> Bool {
  sides.size == weights.size
    and are_distinct(found)
    and are_within(found, 0, sides.size)
    and (every a in 0..sides.size { is_in(found, a) == (sides[a] is :dropped) })
    and (every a in found {
      any b in 0..sides.size {
        sides[b] is :early and clash(indexes, a, b) and precedes(weights, b, a)
      }
    })
    and every a in 0..sides.size {
      every b in 0..sides.size {
        if sides[a] is :early and clash(indexes, a, b) {
          sides[b] is :dropped or (sides[b] is :late and precedes(weights, a, b))
        } else {
          true
        }
      }
    }
}

// Whether these would be the losers if there were only one side's records.
spec fn are_losers_on(
  indexes: [read Index],
  weights: [Int],
  sides: [Side],
  side: Side,
  found: [Int],
) -> Bool {
  are_distinct(found) and are_within(found, 0, sides.size) and every a in 0..sides.size {
    is_in(found, a)
      == (sides[a] == side and any b in 0..sides.size {
        sides[b] == side
          and clash(indexes, a, b)
          and precedes(weights, b, a)
          and not is_in(found, b)
      })
  }
}

proof fn sides_join(
  indexes: [read Index],
  weights: [Int],
  sides: [Side],
  found: [Int],
  late: [Int],
) {
  require is_under_way(indexes, weights, sides, found),
    are_losers_on(indexes, weights, sides, :late, late)
  require every a in 0..sides.size {
    every b in 0..sides.size {
      not (sides[a] is :late and sides[b] is :early and clash(indexes, a, b))
    }
  }

  require sides.size <= most_items
  claim are_losers(indexes, weights, found + late)
}

proof fn losers_carry_over(
  indexes: [read Index],
  weights: [Int],
  sides: [Side],
  side: Side,
  contested: [Int],
  smaller: [read Index],
  found: [Int],
) {
  spec own_weights = picked(weights, contested)

  require sides.size == weights.size,
    are_ascending(contested),
    are_contested(contested, indexes, sides, side, side)
  require are_losers(smaller, own_weights, found),
    every a in 0..contested.size {
      every b in 0..contested.size {
        clash(smaller, a, b) == clash(indexes, contested[a], contested[b])
      }
    }

  spec records = picked(contested, found)
  claim are_losers_on(indexes, weights, sides, side, records)

  lists.picks_distinct(contested, found)
  prove every a in 0..sides.size { is_in(records, a) == is_in(found, place(contested, a)) }
  prove every a in 0..contested.size {
    every b in 0..contested.size {
      precedes(own_weights, a, b) == precedes(weights, contested[a], contested[b])
    }
  }

  prove every a in 0..sides.size {
    every b in 0..sides.size {
      if sides[a] == side and sides[b] == side and clash(indexes, a, b) {
        is_in(contested, a)
          and is_in(contested, b)
          and clash(smaller, place(contested, a), place(contested, b))
      }
    }
  }
}
