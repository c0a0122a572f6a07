// Returns a span within `size` places for each pair of numbers. Each has a pivot of its own.
fn spans_of(ends: [(u8, u8)], size: Size) -> List<Span> {
  List.filled_by(ends.size, pivot => {
    (a, b) = (Int(ends[pivot].0) % (size + 1), Int(ends[pivot].1) % (size + 1))
    Span { pivot, start: min(a, b), end: max(a, b) }
  })
}

test "each span gets the least key at its places" (keys: List<Int>, ends: [(u8, u8); 12]) {
  spans = spans_of(ends, keys.size)
  expect least_within(spans, keys)
    == spans.map(span => keys[span.start..span.end].min() else Int.max_value())
}

test "each place gets the least key of the spans that have it" (
  keys: [Int; 12],
  ends: [(u8, u8); 12],
  size: u8,
) {
  spans = spans_of(ends, size)
  expect least_covering(spans, keys, size) == List.filled_by(size, at => {
    covering = spans.filter(span => span.start <= at < span.end)
    covering.map(span => keys[span.pivot]).min() else Int.max_value()
  })
}

test "a span may have every place" {
  size = each(1..=17)
  spans = [Span { pivot: 0, start: 0, end: size }]
  expect least_within(spans, List.filled_by(size, at => size - at)) == [1]
  expect least_covering(spans, [7], size) == List.filled(size, 7)
}
