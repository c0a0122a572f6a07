// Finds least keys along spans, without a step for each place that a span has.
//
// A *window* is a run of places whose width is a power of two. Two windows of one width make up any
// span, one from each of its ends, and a least key doesn't mind that they overlap.

part proofs/windows

import ./lists { item }
import ./panels { Span }

internal spec fn is_least(key: Int, keys: [Int], start: Int, end: Int) -> Bool {
  opaque
  (every at in 0..keys.size { not start <= at < end or key <= keys[at] })
    and (key == Int.max_value() or any at in 0..keys.size { start <= at < end and key == keys[at] })
}

// Whether a key is the largest Int, or is that of a pivot whose span has all of some places.
internal spec fn is_given(key: Int, spans: [Span], keys: [Int], start: Int, end: Int) -> Bool {
  opaque
  key == Int.max_value() or any span in spans {
    span.start <= start and end <= span.end and key == item(keys, span.pivot)
  }
}

// Returns the least key at each span's places, or the largest Int for an empty span.
internal simd fn least_within(spans: [Span], keys: [Int]) -> List<Int> {
  proved require every span in spans { span.start <= span.end <= keys.size }
  claim result.size == spans.size
  claim every number, span in spans { is_least(result[number], keys, span.start, span.end) }

  // `windows` has the least key of the window that starts at each place.
  var least = List.filled(spans.size, Int.max_value()), windows = copy keys
  for level in 0..keys.size.bit_width() {
    invariant least.size == spans.size and are_windows(windows, keys, 1 << level)
    invariant every number, span in spans {
      span.end - span.start >= 1 << level or is_least(least[number], keys, span.start, span.end)
    }

    width = 1 << level
    for number, span in spans {
      if takes_two(span, width) {
        least[number] = min(windows[span.start], windows[span.end - width])
      }
    }

    windows = doubled(windows, width)
  }

  least
}

// Returns, for each of `size` places, the least key of a pivot whose span has that place, or the
// largest Int if there's none.
internal simd fn least_covering(spans: [Span], keys: [Int], size: Size) -> List<Int> {
  proved require every span in spans {
    0 <= span.pivot < keys.size and span.start <= span.end <= size
  }

  claim result.size == size
    and every at in 0..size { is_given(result[at], spans, keys, at, at + 1) }
  claim every span in spans {
    every at in span.start..span.end { result[at] <= keys[span.pivot] }
  }

  // `windows` has the least key that's been given to the window that starts at each place.
  var windows = List.filled(size, Int.max_value())
  for level in reverse 0..size.bit_width() {
    invariant windows.size == size and are_given(windows, 1 << level, spans, keys)
    invariant every span in spans {
      span.end - span.start < 1 << level or is_spread(windows, 1 << level, span, keys)
    }

    width = 1 << level
    windows = halved(windows, width)
    for done, span in spans {
      invariant every at, each in spans {
        each.end - each.start < (if at < done { width } else { 2 * width })
          or is_spread(windows, width, each, keys)
      }

      if takes_two(span, width) { give_key(edit windows, width, span, keys[span.pivot]) }
    }
  }

  windows
}

// Whether this is the width of the two windows that make up a span.
inline fn takes_two(span: Span, width: Int) -> Bool { width <= span.end - span.start < 2 * width }

// Joins each window of some width to the one that follows it.
inline fn doubled(windows: [Int], width: Size) -> List<Int> {
  List.filled_by(max(windows.size - width, 0), at => min(windows[at], windows[at + width]))
}

// Hands each window's key to its two halves, which have the given width.
inline fn halved(windows: [Int], width: Size) -> List<Int> {
  claim result.size == windows.size and every at in 0..windows.size {
    result[at] == if at < width { windows[at] } else { min(windows[at], windows[at - width]) }
  }

  claim every place: Int, limit: Int {
    if place < windows.size and is_reached(windows, 2 * width, place, limit) {
      is_reached(result, width, place, limit)
    }
  }

  var halves = copy windows
  for at in width..windows.size { halves[at] = min(windows[at], windows[at - width]) }
  halves
}

inline fn give_key(edit windows: [Int], width: Size, span: Span, key: Int) {
  proved require takes_two(span, width) and span.end <= windows.size
  claim every at in 0..windows.size {
    windows[at] == (old windows)[at]
      or (windows[at] == key and span.start <= at <= span.end - width)
  }

  claim every place in span.start..span.end { is_reached(windows, width, place, key) }
  claim every place: Int, limit: Int {
    if is_reached(old windows, width, place, limit) { is_reached(windows, width, place, limit) }
  }

  windows[span.start] = min(windows[span.start], key)
  windows[span.end - width] = min(windows[span.end - width], key)
}
