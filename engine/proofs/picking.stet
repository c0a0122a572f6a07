part of picking

proof fn suspects_carry_over(
  indexes: [read Index],
  records: [Int],
  smaller: [read Index],
  found: [Int],
) {
  require are_ascending(records), smaller.size == indexes.size
  require every rule, index in indexes {
    every a in 0..records.size {
      every b in 0..records.size {
        smaller[rule].pairs(a, b) == index.pairs(records[a], records[b])
      }
    }
  }

  spec table = weighing.table_of(smaller, records.size)

  require are_losers(smaller, weighing.weights(table), found)

  spec blamed = picked(records, found)
  claim is_subset(blamed, records)
  claim are_losers_among(indexes, records, record => is_in(blamed, record))

  prove every a in 0..records.size {
    every b in 0..records.size {
      clash(smaller, a, b) == clash(indexes, records[a], records[b])
    }
  }

  prove every a in 0..records.size {
    every b in 0..records.size {
      weighing.total_between(smaller, a, b)
        == weighing.total_between(indexes, records[a], records[b])
    }
  }

  prove table == weighing.table_among(indexes, records)
  prove every a in 0..records.size { is_in(blamed, records[a]) == is_in(found, a) }
}
