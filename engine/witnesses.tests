test "each record gets the earliest chosen one that it is or conflicts with, under any rule" {
  // One rule has four groups, which take several shards. The other only pairs 2 with 5.
  numbers = List.filled_by(12, n => n)
  var by_remainder = Index(12, Tuning { shard_size: 1 }), one_pair = Index(12, Tuning {})
  by_remainder.add_same(numbers, n => n % 4)
  one_pair.add_same(numbers, n => if n == 5 { 2 } else { n })
  var indexes = List<read Index>()
  indexes.push(by_remainder)
  indexes.push(one_pair)

  expect earliest(indexes, numbers.map(n => n is 5 | 8 | 9))
    == [8, 5, 5, nobody, 8, 5, nobody, nobody, 8, 5, nobody, nobody]
  expect earliest(indexes, List.filled(12, false)) == List.filled(12, nobody)
}
