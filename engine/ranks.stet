// Replaces values of any ordered type with integers that compare as they do.
import ./lists { are_distinct, are_within, item, place }
import ./runs { Gap, are_gaps, find_gaps, inside, is_uncut, outside }

// A value, and the place that its rank goes in.
pub data Entry<K> { value: K, place: Int }

internal spec fn is_in_order<K: Ordered>(entries: [Entry<K>]) -> Bool {
  every later in 0..entries.size {
    every earlier in 0..later { entries[earlier].value <= entries[later].value }
  }
}

internal spec fn places_of<K>(entries: [Entry<K>]) -> [Int] {
  opaque

  claim result.size == entries.size
  claim every at in 0..entries.size { result[at] == entries[at].place }

  entries.map(entry => entry.place)
}

// Whether two lists of ranks differ only at some places.
internal spec fn differ_only_at(places: [Int], ranks: [Int], old_ranks: [Int]) -> Bool {
  ranks.size == old_ranks.size
    and every at in 0..ranks.size { place(places, at) >= 0 or ranks[at] == old_ranks[at] }
}

// Puts entries in order of their values. Ties keep their order. If most are in order already, only
// the rest are sorted.
internal fn sorted_entries<K: Ordered + Copy>(take entries: List<Entry<K>>) -> List<Entry<K>> {
  claim is_in_order(result) and is_permutation(result, old entries)

  // Misfits have to be sorted anyway, and then each costs a search to put back, so this only pays
  // while they're few. An eighth is a rule of thumb, which also ends the look at shuffled entries
  // early. Any limit gives the same result.
  most_misfits = entries.size / 8
  gaps = find_gaps(
    entries.size,
    most_misfits,
    (a, b) => entries[a].value <= entries[b].value,
  ) else {
    entries.sort_by(entry => entry.value)
    return entries
  }

  if gaps.is_empty() { entries } else { merged(entries, gaps) }
}

// Sorts entries that are in order outside some gaps.
fn merged<K: Ordered + Copy>(take entries: List<Entry<K>>, gaps: [Gap]) -> List<Entry<K>> {
  proved require are_gaps(gaps, entries.size) and every b in 0..entries.size {
    every a in 0..b {
      if is_uncut(gaps, a) and is_uncut(gaps, b) { entries[a].value <= entries[b].value }
    }
  }

  claim is_in_order(result) and is_permutation(result, old entries)

  misfits = sorted_misfits(entries, gaps)
  spec misfit_entries = entries_in(misfits)
  run = outside(entries, gaps)
  prove is_in_order(run)
  prove is_permutation(run + misfit_entries, entries)
  entries.clear()

  spec all = misfits
  var done = 0
  for number, (misfit, earlier) in take misfits {
    invariant done == 0
      or number == all.size
      or goes_after(all[number].0, all[number].1, run, done - 1)
    invariant 0 <= done <= run.size and is_in_order(entries)
    invariant is_permutation(entries, run[..done] + misfit_entries[..number])
    invariant every entry in entries {
      (done == run.size or entry.value <= run[done].value)
        and (number == misfit_entries.size or entry.value <= misfit_entries[number].value)
    }

    at = place_in(run, misfit, earlier)
    entries.extend(run[done..at])
    entries.push(misfit)
    done = at
  }

  entries.extend(run[done..])
  entries
}

spec fn entries_in<K>(misfits: [(Entry<K>, Int)]) -> [Entry<K>] { misfits.map(misfit => misfit.0) }

// Sorts the entries in the gaps. Each has the number of the run's entries that came before it, to
// break ties with.
inline fn sorted_misfits<K: Ordered + Copy>(
  entries: [Entry<K>],
  gaps: [Gap],
) -> List<(Entry<K>, Int)> {
  proved require are_gaps(gaps, entries.size)
  claim is_in_order(entries_in(result))
  claim is_permutation(entries_in(result), inside(entries, gaps))
  claim every misfit in result { 0 <= misfit.1 <= entries.size - result.size }
  claim every b in 0..result.size {
    every a in 0..b {
      result[a].0.value < result[b].0.value or result[a].1 <= result[b].1
    }
  }

  var misfits = List<(Entry<K>, Int)>()
  for number, gap in gaps {
    spec end = if number == 0 { 0 } else { gaps[number - 1].end }

    invariant identical(entries_in(misfits), inside(entries, gaps[..number]))
    invariant misfits.size <= end and counts_rise(misfits, end - misfits.size)

    earlier = gap.start - misfits.size
    spec before = entries_in(misfits)
    for at, entry in entries[gap.start..gap.end] {
      invariant identical(entries_in(misfits), before + entries[gap.start..gap.start + at])
      invariant misfits.size == before.size + at and counts_rise(misfits, earlier)

      misfits.push((entry, earlier))
    }
  }

  misfits.sort_with((a, b) => a.0.value < b.0.value)
  misfits
}

spec fn counts_rise<K>(misfits: [(Entry<K>, Int)], most: Int) -> Bool {
  every b in 0..misfits.size {
    0 <= misfits[b].1 <= most and every a in 0..b { misfits[a].1 <= misfits[b].1 }
  }
}

spec fn goes_after<K: Ordered>(misfit: Entry<K>, earlier: Int, run: [Entry<K>], at: Int) -> Bool {
  run.get(at) is some(entry) and is_below(entry.value, at < earlier, misfit.value)
}

// Returns where a misfit goes in the run.
inline fn place_in<K: Ordered>(run: [Entry<K>], misfit: Entry<K>, earlier: Int) -> Int {
  proved require is_in_order(run) and 0 <= earlier <= run.size
  claim 0 <= result <= run.size
  claim every at in 0..run.size { (at < result) == goes_after(misfit, earlier, run, at) }

  if run.get(earlier) is some(next) and next.value < misfit.value {
    run.partition_point(entry => entry.value < misfit.value)
  } else {
    run[..earlier].partition_point(entry => entry.value <= misfit.value)
  }
}

// Gives each of some sorted entries the number of different values below it.
internal fn rank<K: Ordered>(entries: [Entry<K>], edit ranks: [Int]) {
  proved require are_within(places_of(entries), 0, ranks.size)
  proved require is_in_order(entries) and are_distinct(places_of(entries))
  claim differ_only_at(places_of(entries), ranks, old ranks)
  claim every entry in entries { 0 <= item(ranks, entry.place) < entries.size }
  claim every a in entries {
    every b in entries {
      (item(ranks, a.place) < item(ranks, b.place)) == (a.value < b.value)
    }
  }

  var below = 0
  for at, entry in entries {
    invariant if at == 0 {
      below == 0
    } else {
      below < at and item(ranks, entries[at - 1].place) == below
    }

    invariant every a in 0..at {
      every b in 0..at {
        (item(ranks, entries[a].place) < item(ranks, entries[b].place))
          == (entries[a].value < entries[b].value)
      }
    }

    if at > 0 { below += Int(entries[at - 1].value < entry.value) }
    ranks[entry.place] = below
  }
}

pub spec fn is_below<K: Ordered + Exact>(a: K, allows_tie: Bool, b: K) -> Bool {
  if allows_tie { a <= b } else { a < b }
}

// Ranks two sorted lists, so that a left rank is below a right rank just if its value is less, or
// is equal when a tie is allowed. Ranks on one side keep their order, but more of them may tie.
internal fn rank_together<K: Ordered>(
  lefts: [Entry<K>],
  rights: [Entry<K>],
  allows_tie: Bool,
  edit left_ranks: [Int],
  edit right_ranks: [Int],
) {
  proved require are_within(places_of(lefts), 0, left_ranks.size)
  proved require are_within(places_of(rights), 0, right_ranks.size)
  proved require is_in_order(lefts) and are_distinct(places_of(lefts))
  proved require is_in_order(rights) and are_distinct(places_of(rights))
  claim differ_only_at(places_of(lefts), left_ranks, old left_ranks)
  claim differ_only_at(places_of(rights), right_ranks, old right_ranks)
  claim every entry in lefts { 0 <= item(left_ranks, entry.place) <= lefts.size }
  claim every entry in rights { 0 <= item(right_ranks, entry.place) <= lefts.size }
  claim every a in lefts {
    every b in rights {
      (item(left_ranks, a.place) < item(right_ranks, b.place))
        == is_below(a.value, allows_tie, b.value)
    }
  }

  // This merges the lists, and the rank goes up where a right follows a left.
  var left = 0, next_rank = 0
  for done, right in rights {
    invariant 0 <= next_rank <= left <= lefts.size
    invariant differ_only_at(places_of(lefts), left_ranks, old left_ranks)
    invariant every a in 0..left {
      0 <= item(left_ranks, lefts[a].place) < next_rank
        and done > 0
        and is_below(lefts[a].value, allows_tie, rights[done - 1].value)
    }

    invariant every b in 0..done { 0 <= item(right_ranks, rights[b].place) <= next_rank }
    invariant every a in 0..lefts.size {
      every b in 0..done {
        is_below(lefts[a].value, allows_tie, rights[b].value)
          == (a < left and item(left_ranks, lefts[a].place) < item(right_ranks, rights[b].place))
      }
    }

    start = left
    spec before = left_ranks
    while lefts.get(left) is some(entry)
        and if allows_tie { entry.value <= right.value } else { entry.value < right.value } {
      invariant every a in 0..left {
        is_below(lefts[a].value, allows_tie, right.value)
          and item(left_ranks, lefts[a].place)
            == if a < start { item(before, lefts[a].place) } else { next_rank }
      }

      left_ranks[entry.place] = next_rank
      left += 1
    }

    next_rank += Int(left > start)
    right_ranks[right.place] = next_rank
  }

  spec merged_ranks = left_ranks
  for done, entry in lefts[left..] {
    invariant every a in 0..left + done {
      item(left_ranks, lefts[a].place)
        == if a < left { item(merged_ranks, lefts[a].place) } else { next_rank }
    }

    left_ranks[entry.place] = next_rank
  }
}
