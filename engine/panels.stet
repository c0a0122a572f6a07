// A search gives its answer in panels, each of which stands for many pairs.
import ./conditions { Role, Test, Wanted }
import ./lists { are_ascending, counts_below }
import ./packed { Packed }

// Pairs a pivot with the panel's others from `start` up to `end`.
pub data Span { pivot: Int, start: Size, end: Size }

internal spec fn Span.has(self, pivot: Int, at: Int) -> Bool {
  pivot == @pivot and @start <= at < @end
}

// Whether this is what's left of a span when only the others at some positions are kept.
internal spec fn Span.is_among(self, whole: Span, positions: [Int]) -> Bool {
  @pivot == whole.pivot
    and counts_below(@start, positions, whole.start)
    and counts_below(@end, positions, whole.end)
}

// Returns the span for just some of the others, whose positions are in ascending order.
internal fn Span.among(self, positions: [Int]) -> Span {
  proved require are_ascending(positions)
  claim result.is_among(self, positions)
  claim if @start <= @end { result.start <= result.end }

  Span {
    pivot: @pivot,
    start: positions.partition_point(at => at < @start),
    end: positions.partition_point(at => at < @end),
  }
}

// A test that the pairs still have to pass, with a rank for each of the panel's others.
data Check { wanted: Wanted, pivot_ranks: read Packed, ranks: Packed }

pub type Panel {
  pub readonly role: Role,
  pub readonly others: List<Int>,
  pub readonly spans: List<Span>,
  checks: List<Check>,
}

// Returns the panel for those of the spans' pairs that pass some tests.
internal fn Panel.new(
  role: Role,
  take others: List<Int>,
  take spans: List<Span>,
  take tests: List<Test>,
) -> Panel {
  var checks = List<Check>()
  for test in take tests {
    checks.push(Check {
      wanted: test.wanted,
      pivot_ranks: test.pivot_ranks,
      ranks: test.other_ranks.pick(others),
    })
  }

  Panel { role, others, spans, checks }
}

// Whether every pair of every span is a match.
internal fn Panel.is_exact(self) -> Bool { @checks.is_empty() }

internal fn Panel.pairs_to_check(self) -> Int {
  if @is_exact() { 0 } else { @pair_count() }
}

fn Panel.pair_count(self) -> Int { @spans.sum(span => span.end - span.start) }

// Leaves a flag for each pair of a span, which is 1 for a match and otherwise 0.
internal simd fn Panel.flag_matches(self, span: Span, edit flags: List<u8>) {
  flags.clear()
  flags.grow_by(span.end - span.start, 1)
  for check in @checks {
    rank = check.pivot_ranks.get(span.pivot)
    match check.ranks {
      :short(ranks) =>
        clear_misses(check.wanted, u16.of(rank), ranks[span.start..span.end], edit flags)
      :medium(ranks) =>
        clear_misses(check.wanted, u32.of(rank), ranks[span.start..span.end], edit flags)
      else =>
        clear_misses(check.wanted, some(rank), check.ranks.unpack(span.start, span.end), edit flags)
    }
  }
}

// `pivot_rank` is none if it's too large for the type of the other ranks.
inline fn clear_misses<N: Number>(wanted: Wanted, pivot_rank: N?, ranks: [N], edit flags: [u8]) {
  require flags.size == ranks.size

  rank = pivot_rank else {
    if not wanted.allows_greater { flags.fill(0) }
    return
  }

  (less, tie, greater) = (u8(wanted.allows_less), u8(wanted.allows_tie), u8(wanted.allows_greater))
  for at, other in ranks {
    flags[at] &= if rank < other { less } else if rank == other { tie } else { greater }
  }
}

internal simd fn Panel.count(self) -> Int {
  if @is_exact() { return @pair_count() }

  var total = 0, flags = List<u8>()
  for span in @spans {
    @flag_matches(span, edit flags)
    total += flags.count(flag => flag == 1)
  }

  total
}

// Adds to each slot's count the number of matches that it's in.
internal simd fn Panel.tally(self, edit counts: [Int]) {
  var by_other = List.filled(@others.size + 1, 0)
  if @is_exact() {
    for span in @spans {
      counts[span.pivot] += span.end - span.start
      by_other[span.start] += 1
      by_other[span.end] -= 1
    }

    var open_spans = 0
    for at, other in @others {
      open_spans += by_other[at]
      counts[other] += open_spans
    }

    return
  }

  var flags = List<u8>()
  for span in @spans {
    @flag_matches(span, edit flags)
    counts[span.pivot] += flags.count(flag => flag == 1)
    edit in_span = by_other[span.start..span.start + flags.size]
    for at, flag in flags { in_span[at] += flag }
  }

  for at, other in @others { counts[other] += by_other[at] }
}

// Lowers each slot's `least` to the key of any slot that it matches.
internal simd fn Panel.take_least(self, keys: [Int], edit least: [Int]) {
  other_keys = @others.map(other => keys[other])
  var by_other = copy other_keys, flags = List<u8>()
  for span in @spans {
    @flag_matches(span, edit flags)
    (key, span_keys) = (keys[span.pivot], other_keys[span.start..span.start + flags.size])
    edit span_least = by_other[span.start..span.start + flags.size]
    var pivot_least = least[span.pivot]
    for at, flag in flags {
      span_least[at] = min(span_least[at], if flag == 1 { key } else { Int.max_value() })
      pivot_least = min(pivot_least, if flag == 1 { span_keys[at] } else { Int.max_value() })
    }

    least[span.pivot] = pivot_least
  }

  for at, other in @others { least[other] = min(least[other], by_other[at]) }
}
