// Counts violations without listing them.

part proofs/counting

import parallel
import ./groups as grouping { Group, end_of }
import ./index as indexing { Index, home }
import ./lists { are_distinct, are_within, is_in, item, most_items, place }
import ./packed { Packed }
import ./panels { Panel }
import ./search as searching { Choice, Search }
import ./shards { Shard }
import ./sums { upto }
import ./totals as totaling { plus, total_of }
import ./tuning { Tuning }

// The number of violations that a record is the first of.
pub spec fn times_first(index: Index, record: Int) -> Int {
  upto(index.record_count()).count(other => index.pairs(record, other))
}

pub spec fn is_left(removed: [Bool], record: Int) -> Bool { removed.get(record) != true }

// The number of violations between two records, or 0 if either has been removed.
pub spec fn between(index: Index, removed: [Bool], a: Int, b: Int) -> Int {
  if is_left(removed, a) and is_left(removed, b) {
    Int(index.pairs(a, b)) + Int(index.pairs(b, a))
  } else {
    0
  }
}

// The number of violations that a record is in, once some have been removed.
pub spec fn degree(index: Index, removed: [Bool], record: Int) -> Int {
  opaque

  claim result >= 0 and (result == 0 or is_left(removed, record))

  upto(index.record_count()).sum(other => between(index, removed, record, other))
}

pub spec fn total_degree(indexes: [read Index], removed: [Bool], record: Int) -> Int {
  opaque

  claim result >= 0 and (result == 0 or is_left(removed, record))

  indexes.sum(index => degree(index, removed, record))
}

// Whether two slots are a violation, and are chosen as a first and a second.
internal spec fn is_wanted(
  shard: Shard,
  firsts: Choice,
  seconds: Choice,
  first: Int,
  second: Int,
) -> Bool {
  first != second and shard.links(first, second) and firsts.has(first) and seconds.has(second)
}

// The number of those that a slot is in.
internal spec fn slot_degree(shard: Shard, firsts: Choice, seconds: Choice, slot: Int) -> Int {
  opaque

  claim result >= 0

  upto(shard.size()).sum(
    other => Int(is_wanted(shard, firsts, seconds, slot, other))
      + Int(is_wanted(shard, firsts, seconds, other, slot))
  )
}

pub fn count(index: Index) -> Int {
  claim result == upto(index.record_count()).sum(record => times_first(index, record))

  counts =
    parallel.filled_by(index.shards.size, number => count_in(index.shards[number], index.tuning))
  proof shards_add_up(index, counts)
  total_of(counts)
}

fn count_in(shard: Shard, tuning: Tuning) -> Int {
  proved require shard.is_valid()
  claim 2 * result == degrees_below(shard, shard.size())

  var total = 0, search = Search(tuning)
  for done, group in shard.groups {
    invariant search.is_done() and 2 * total == degrees_below(shard, end_of(shard.groups, done))

    own_matches = begin_group(edit search, shard, done, :all, :all)
    proof group_adds_up(search, shard, done, group, own_matches)
    total = plus(total, plus(count_rest(edit search), -own_matches.size))
  }

  total
}

inline fn count_rest(edit search: Search) -> Int {
  claim search.is_done() and 2 * result == degrees_left(old search)

  var total = 0
  loop {
    decreases search.steps_left
    invariant 2 * total + degrees_left(search) == degrees_left(old search)

    spec before = search
    found = search.next()
    proof one_panel_fewer(before, search, found)
    panel = found else return total
    total = plus(total, panel.count())
  }
}

// Starts to search a group, and returns the slots that will be paired with themselves.
inline fn begin_group(
  edit search: Search,
  shard: Shard,
  number: Size,
  firsts: Choice,
  seconds: Choice,
) -> List<Int> {
  from shard
  proved require search.is_done() and shard.is_valid() and number < shard.groups.size
  proved require firsts.is_for(shard) and seconds.is_for(shard)
  claim has_group(search, shard, shard.groups[number], firsts, seconds, result)

  own_matches = search.add_group(shard, shard.groups[number], firsts, seconds)
  prove every slot in 0..shard.size() {
    degree_left(search, slot)
      == group_degree(shard, shard.groups[number], firsts, seconds, slot)
        + 2 * Int(is_in(own_matches, slot))
  } by {
    own_match_counts_twice(search, shard, shard.groups[number], firsts, seconds, slot)
  }

  own_matches
}

// Returns the number of violations that each record is in, under all of the rules.
pub fn conflict_counts(indexes: [read Index], record_count: Size) -> List<Int> {
  require indexes.size > 0, indexes.all(index => index.record_count() == record_count)
  claim result.size == record_count
  claim every record in 0..record_count { result[record] == total_degree(indexes, [], record) }

  var totals = List.filled(record_count, 0)
  recount(indexes, [], edit totals)
  totals
}

// Counts each record's violations as if some had been removed, and leaves the totals of those as
// they were. `removed` has a flag for each record, or is empty to remove none.
internal fn recount(indexes: [read Index], removed: [Bool], edit totals: [Int]) {
  proved require indexes.size > 0 and every index in indexes { index.record_count() == totals.size }
  proved require removed.is_empty() or removed.size == totals.size
  claim every record in 0..totals.size {
    totals[record]
      == if is_left(removed, record) {
        total_degree(indexes, removed, record)
      } else {
        (old totals)[record]
      }
  }

  counts = indexes.map(index => counts_by_shard(index, removed))
  totals.parallel_chunks(indexes[0].tuning.batch_size(), (start, edit batch) => {
    add_up(indexes, removed, counts, start, edit batch)
  })
}

// Works out the totals for a batch of records from `start`.
fn add_up(
  indexes: [read Index],
  removed: [Bool],
  counts: [List<Packed>],
  start: Size,
  edit batch: [Int],
) {
  proved require start + batch.size <= most_items
  proved require removed.is_empty() or start + batch.size <= removed.size
  proved require counts.size == indexes.size
    and every rule, index in indexes { are_counts(counts[rule], index, removed) }
  claim every offset in 0..batch.size {
    batch[offset]
      == if is_left(removed, start + offset) {
        total_degree(indexes, removed, start + offset)
      } else {
        (old batch)[offset]
      }
  }

  // Writing the batch in order is the quickest way to bring it into the cache.
  clear_those_left(removed, start, edit batch)
  spec cleared = batch
  for rule, index in indexes {
    invariant every offset in 0..batch.size {
      batch[offset]
        == cleared[offset] + indexes[..rule].sum(each => degree(each, removed, start + offset))
    }

    add_rule(index, proof_only(removed), counts[rule], start, edit batch)
  }
}

inline fn clear_those_left(removed: [Bool], start: Size, edit batch: [Int]) {
  proved require removed.is_empty() or start + batch.size <= removed.size
  claim every offset in 0..batch.size {
    batch[offset] == if is_left(removed, start + offset) { 0 } else { (old batch)[offset] }
  }

  if removed.is_empty() {
    batch.fill(0)
  } else {
    for offset, is_removed in removed[start..start + batch.size] {
      batch[offset] = if is_removed { batch[offset] } else { 0 }
    }
  }
}

inline fn add_rule(
  index: Index,
  removed: ProofOnly<List<Bool>>,
  counts: [Packed],
  start: Size,
  edit batch: [Int],
) {
  proved require are_counts(counts, index, removed) and start + batch.size <= most_items
  claim every offset in 0..batch.size {
    batch[offset] == (old batch)[offset] + degree(index, removed, start + offset)
  }

  for number, shard in index.shards {
    invariant every offset in 0..batch.size {
      batch[offset] == (old batch)[offset] + degree_in(index, removed, number, start + offset)
    }

    spec before = batch
    own_counts = counts[number]
    shard.for_records_in(start, batch.size, (member, offset) => {
      invariant every each in 0..batch.size {
        is_done = 0 <= place(shard.records.items(), start + each) < member
        batch[each] == before[each] + if is_done { degree(index, removed, start + each) } else { 0 }
      }

      batch[offset] = plus(batch[offset], own_counts.get(member))
    })
  }

  proof every_shard_counts(index, removed)
}

fn counts_by_shard(index: Index, removed: [Bool]) -> List<Packed> {
  proved require removed.is_empty() or removed.size == index.record_count()
  claim are_counts(result, index, removed)

  parallel.filled_by(index.shards.size, number => counts_by_member(index, removed, number))
}

fn counts_by_member(index: Index, removed: [Bool], number: Size) -> Packed {
  proved require removed.is_empty() or removed.size == index.record_count()
  proved require number < index.shards.size
  claim are_member_counts(result, index, removed, index.shards[number])

  shard = index.shards[number]
  counts = if removed.is_empty() {
    counts_by_slot(index, proof_only(removed), number, :all)
  } else {
    flags = shard.by_slot(false, member => not removed[shard.records.get(member)])
    counts_by_slot(index, proof_only(removed), number, :flagged(flags))
  }

  Packed.of(counts).pick(shard.slots.unpack(0, shard.size()))
}

fn counts_by_slot(
  index: Index,
  removed: ProofOnly<List<Bool>>,
  number: Size,
  left: Choice,
) -> List<Int> {
  proved require number < index.shards.size and are_left(left, index.shards[number], removed)
  claim are_slot_counts(result, index, removed, index.shards[number])

  shard = index.shards[number]
  var counts = List.filled(shard.size(), 0)
  tally(shard, index.tuning, left, left, edit counts)
  prove every member in 0..shard.size() {
    counts[shard.slots.items()[member]] == degree(index, removed, shard.records.items()[member])
  } by {
    degree_by_slot(index, removed, number, shard, left, shard.records.items()[member])
  }

  counts
}

// Adds to each slot's count the violations that it's in, of those whose first and second are
// chosen.
internal fn tally(
  shard: Shard,
  tuning: Tuning,
  firsts: Choice,
  seconds: Choice,
  edit counts: [Int],
) {
  proved require shard.is_valid()
    and counts.size == shard.size()
    and firsts.is_for(shard)
    and seconds.is_for(shard)
  claim every slot in 0..counts.size {
    counts[slot] == (old counts)[slot] + slot_degree(shard, firsts, seconds, slot)
  }

  var search = Search(tuning)
  for number in 0..shard.groups.size {
    invariant search.is_done() and every slot in 0..counts.size {
      counts[slot]
        == (old counts)[slot]
          + if slot < end_of(shard.groups, number) {
            slot_degree(shard, firsts, seconds, slot)
          } else {
            0
          }
    }

    discount(begin_group(edit search, shard, number, firsts, seconds), edit counts)
    tally_rest(edit search, edit counts)
  }
}

inline fn discount(own_matches: [Int], edit counts: [Int]) {
  proved require are_distinct(own_matches) and are_within(own_matches, 0, counts.size)
  claim every slot in 0..counts.size {
    counts[slot] == (old counts)[slot] - 2 * Int(is_in(own_matches, slot))
  }

  for slot in own_matches { counts[slot] = plus(counts[slot], -2) }
}

inline fn tally_rest(edit search: Search, edit counts: [Int]) {
  proved require search.slot_count == counts.size
  claim search.is_done()
  claim every slot in 0..counts.size {
    counts[slot] == (old counts)[slot] + degree_left(old search, slot)
  }

  loop {
    decreases search.steps_left
    invariant search.slot_count == counts.size and every slot in 0..counts.size {
      counts[slot] + degree_left(search, slot) == (old counts)[slot] + degree_left(old search, slot)
    }

    spec before = search
    found = search.next()
    proof one_panel_fewer(before, search, found)
    panel = found else return
    panel.tally(edit counts)
  }
}
