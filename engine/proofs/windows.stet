part of windows

// Whether each window of some width has the least key at its places.
spec fn are_windows(windows: [Int], keys: [Int], width: Int) -> Bool {
  windows.size == max(keys.size - width + 1, 0)
    and every at in 0..windows.size { is_least(windows[at], keys, at, at + width) }
}

// Whether each window's key, if it has one, is from a span that has all of its places.
spec fn are_given(windows: [Int], width: Int, spans: [Span], keys: [Int]) -> Bool {
  every at in 0..windows.size { is_given(windows[at], spans, keys, at, at + width) }
}

// Whether a place is in a window whose key is at most a limit.
spec fn is_reached(windows: [Int], width: Int, place: Int, limit: Int) -> Bool {
  opaque
  any at in 0..windows.size { at <= place < at + width and windows[at] <= limit }
}

// Whether a span's key has reached all of its places.
spec fn is_spread(windows: [Int], width: Int, span: Span, keys: [Int]) -> Bool {
  every place in span.start..span.end { is_reached(windows, width, place, item(keys, span.pivot)) }
}
