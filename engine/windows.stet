// Finds least keys along spans, without a step for each place that a span has.
//
// A *window* is a run of places whose width is a power of two. Two windows of one width make up any
// span, one from each of its ends, and a least key doesn't mind that they overlap.
import ./panels { Span }

// Returns the least key at each span's places, or the largest Int for an empty span.
internal simd fn least_within(spans: [Span], keys: [Int]) -> List<Int> {
  // `windows` has the least key of the window that starts at each place.
  var least = List.filled(spans.size, Int.max_value()), windows = copy keys
  for level in 0..keys.size.bit_width() {
    width = 1 << level
    for number, span in spans {
      if takes_two(span, width) {
        least[number] = min(windows[span.start], windows[span.end - width])
      }
    }

    windows = doubled(windows, width)
  }

  least
}

// Returns, for each of `size` places, the least key of a pivot whose span has that place, or the
// largest Int if there's none.
internal simd fn least_covering(spans: [Span], keys: [Int], size: Size) -> List<Int> {
  // `windows` has the least key that's been given to the window that starts at each place.
  var windows = List.filled(size, Int.max_value())
  for level in reverse 0..size.bit_width() {
    width = 1 << level
    windows = halved(windows, width)
    for span in spans {
      if takes_two(span, width) {
        windows[span.start] = min(windows[span.start], keys[span.pivot])
        windows[span.end - width] = min(windows[span.end - width], keys[span.pivot])
      }
    }
  }

  windows
}

// Whether this is the width of the two windows that make up a span.
inline fn takes_two(span: Span, width: Int) -> Bool { width <= span.end - span.start < 2 * width }

// Joins each window of some width to the one that follows it.
inline fn doubled(windows: [Int], width: Size) -> List<Int> {
  List.filled_by(max(windows.size - width, 0), at => min(windows[at], windows[at + width]))
}

// Hands each window's key to its two halves, which have the given width.
inline fn halved(windows: [Int], width: Size) -> List<Int> {
  var halves = copy windows
  for at in width..windows.size { halves[at] = min(windows[at], windows[at - width]) }
  halves
}
