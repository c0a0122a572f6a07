// Counts violations without listing them.
import parallel
import ./index as indexes { Index }
import ./search as searching { Choice, Search }
import ./shards { Shard }
import ./tuning { Tuning }
import ./packed { Packed }

pub fn count(index: Index) -> Int {
  parallel.map(index.shards, shard => count_in(shard, index.tuning)).sum()
}

fn count_in(shard: Shard, tuning: Tuning) -> Int {
  var total = 0, search = Search(tuning)
  for group in shard.groups {
    total -= search.add_group(shard, group, :all, :all).size
    while search.next() is some(panel) { total += panel.count() }
  }

  total
}

// Returns the number of violations that each record is in, under all of the rules.
pub fn conflict_counts(indexes: [read Index], record_count: Size) -> List<Int> {
  counts =
    indexes.map(index => parallel.map(index.shards, shard => counts_by_member(shard, index.tuning)))
  var totals = List.filled(record_count, 0)
  totals.parallel_chunks(indexes[0].tuning.batch_size(), (start, edit batch) => {
    // Writing the batch in order is the quickest way to bring it into the cache.
    batch.fill(0)
    for rule, index in indexes {
      for number, shard in index.shards {
        own_counts = counts[rule][number]
        shard.for_records_in(start, batch.size, (member, offset) => {
          batch[offset] += own_counts.get(member)
        })
      }
    }
  })

  totals
}

fn counts_by_member(shard: Shard, tuning: Tuning) -> Packed {
  var counts = List.filled(shard.size(), 0)
  tally(shard, tuning, :all, :all, edit counts)
  Packed.of(counts).pick(shard.slots.unpack(0, shard.size()))
}

// Adds to each slot's count the violations that it's in, of those whose first and second are
// wanted.
internal fn tally(
  shard: Shard,
  tuning: Tuning,
  firsts: Choice,
  seconds: Choice,
  edit counts: [Int],
) {
  var search = Search(tuning)
  for group in shard.groups {
    for slot in search.add_group(shard, group, firsts, seconds) { counts[slot] -= 2 }
    while search.next() is some(panel) { panel.tally(edit counts) }
  }
}
