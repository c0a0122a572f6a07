test "a recount leaves out the removed records, and leaves their totals alone" {
  // Forty records in two groups, which take several shards and batches.
  var index = Index(40, Tuning { shard_size: 1 })
  index.add_same(List.filled_by(40, n => n), n => n % 2)
  var indexes = List<read Index>()
  indexes.push(index)

  var totals = conflict_counts(indexes, 40)
  recount(indexes, List.filled_by(40, n => n is 0 | 38), edit totals)
  expect totals == List.filled_by(40, n => if n % 2 == 1 or n is 0 | 38 { 2 * 19 } else { 2 * 17 })
}
