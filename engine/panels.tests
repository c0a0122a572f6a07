test "a pivot's rank is checked against ranks of any width" {
  (wanted, rank) = (each(Wanted.all), 1 << each(4, 20, 40))
  ranks = [0, 16, 1 << each(5, 20, 40)]
  (pivot_ranks, other_ranks) = (Packed.of([rank]), Packed.of(ranks))
  span = Span { pivot: 0, start: 0, end: 3 }
  panel = Panel(:first, [0, 1, 2], [span], [Test { wanted, pivot_ranks, other_ranks }])

  var flags = List<u8>()
  panel.flag_matches(span, edit flags)
  expect flags == ranks.map(other => u8(wanted.allows(rank, other)))
}
