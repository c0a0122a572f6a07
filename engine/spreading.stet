// Groups a whole list of records, and spreads the groups over shards.
//
// A parallel loop can't write at places that the data picks. So each batch of records is sorted by
// shard, and each shard then collects its part of every batch.

part proofs/spreading

import parallel
import ./buckets { bucket_starts, numbers_in, seen, sorted_places }
import ./lists { are_ascending, are_within, is_in, is_shuffle, place }
import ./shards { Shard }
import ./tuning { Tuning }

// A shard's number has to fit in a byte, with a value to spare.
const most_shards = 128

// A batch is small enough for its offsets to fit in a u16.
const most_in_batch = 1 << 15

// Makes a group of the records that have each label. Returns the shards, and notes each record's.
// The low bits of a label choose its shard.
internal fn spread(
  take labels: List<u32>,
  label_count: Size,
  tuning: Tuning,
  edit shard_of: [u8],
) -> List<Shard> {
  proved require label_count < 1 << 32 and every label in labels { label < label_count }
  proved require shard_of.size == labels.size
  claim is_spread(result, old labels, shard_of)

  all: ProofOnly<List<u32>> = proof_only(labels)
  (size, batch_size) = (labels.size, min(tuning.batch_size(), most_in_batch))
  bits = min(size / tuning.shard_size, 2 * label_count).clamp(1, most_shards).bit_width() - 1
  batches = sort_batches(edit labels, batch_size, bits, edit shard_of)
  found = parallel.filled_by(1 << bits, shard => {
    collect(batches, labels, bits, shard, label_count, all)
  })

  found
}

// Whether the shards pair just the records that have the same label, each in the shard it names.
internal spec fn is_spread(found: [Shard], labels: [u32], shard_of: [u8]) -> Bool {
  found.size <= most_shards
    and shard_of.size == labels.size
    and (every number in shard_of { number < found.size })
    and every number, shard in found {
      shard.is_valid()
        and (every record in shard.records.items() {
          0 <= record < labels.size and shard_of[record] == number
        })
        and every a in 0..labels.size {
          every b in 0..labels.size {
            shard.pairs(a, b) == (a != b and labels[a] == labels[b] and shard_of[a] == number)
          }
        }
    }
}

// How many of a label's bits choose its shard.
type Bits = Int where 0 <= it < 8

inline fn low_part(label: u32, bits: Bits) -> u8 { u8.wrap(label) & u8((1 << bits) - 1) }

// The offsets of some records from the `first` of them, sorted by shard, and where each shard's
// begin.
data Batch { first: Size = 0, bounds: List<Int> = [], offsets: List<u16> = [] }

fn sort_batches(
  edit labels: [u32],
  batch_size: Size,
  bits: Bits,
  edit shard_of: [u8],
) -> List<Batch> {
  proved require shard_of.size == labels.size and 0 < batch_size <= most_in_batch
  spec all = old labels
  claim end_of(result, result.size) == all.size
  claim every number in 0..result.size { is_batch(result, number, all, labels, bits) }
  claim every record in 0..all.size { shard_of[record] == shard_for(all[record], bits) }

  var batches = List.filled(labels.size.ceil_div(batch_size), Batch {})
  parallel.each_index(batches.size, number => {
    spec done = end_of(batches, number)

    invariant done == min(number * batch_size, all.size)
    invariant every each in 0..number {
      is_batch(batches, each, all, labels, bits) and batches[each].end() <= done
    }

    invariant every record in done..all.size { labels[record] == all[record] }

    batches[number] = Batch.of(
      number * batch_size,
      edit labels.chunk_up_to(number, batch_size),
      bits,
      edit shard_of.chunk_up_to(number, batch_size),
    )
  })

  batches
}

// This sorts the labels in the same way, and takes off the bits that chose their shards.
fn Batch.of(first: Size, edit labels: [u32], bits: Bits, edit shard_of: [u8]) -> Batch {
  require labels.size == shard_of.size, labels.size <= most_in_batch
  claim result.first == first
    and result.offsets.size == labels.size
    and result.sorts(old labels, labels, bits)
  claim every at in 0..labels.size { shard_of[at] == shard_for((old labels)[at], bits) }

  for at, label in labels { shard_of[at] = low_part(label, bits) }
  spec (all, keys) = (labels, numbers_in(shard_of))
  prove every at in 0..all.size { keys[at] == shard_for(all[at], bits) }
  spec places = sorted_places(keys)
  proof buckets.sort_is_stable(keys)

  bounds = bucket_starts(shard_of, 1 << bits)
  var next = copy bounds, offsets = List.filled(labels.size, u16(0))
  for offset, label in labels.map(label => label >> bits) {
    invariant every key in 0..next.size { next[key] == bounds[key] + seen(keys, key, offset) }
    invariant every done in 0..offset {
      offsets[places[done]] == done and labels[places[done]] == own_label(all[done], bits)
    }

    edit at = next[shard_of[offset]]
    (offsets[at], labels[at]) = (u16(offset), label)
    at += 1
  }

  spec sources = numbers_in(offsets)
  prove every at in 0..all.size { sources[at] == place(places, at) }
  proof lists.fills_range(sources, all.size)
  batch = Batch { first, bounds, offsets }
  prove every shard in 0..batch.bounds.size - 1 { batch.has_part(shard, all, bits) } by {
    buckets.fills_bucket(keys, shard)
    buckets.bucket_size(keys, shard)
  }

  batch
}

// The records that go in one shard, and what's left of their labels.
data Share { records: List<Int> = [], labels: List<u32> = [] }

// Makes a shard from its part of every batch.
fn collect(
  batches: [Batch],
  sorted: [u32],
  bits: Bits,
  shard: Size,
  label_count: Size,
  all: ProofOnly<List<u32>>,
) -> Shard {
  proved require label_count < 1 << 32 and every label in all { label < label_count }
  proved require shard < 1 << bits
    and end_of(batches, batches.size) == all.size
    and all.size == sorted.size
  proved require every number in 0..batches.size { is_batch(batches, number, all, sorted, bits) }
  claim has_own_groups(result, shard, all, bits)

  var total = 0
  for number, batch in batches {
    invariant 0 <= total <= end_of(batches, number)

    prove is_batch(batches, number, all, sorted, bits)
    prove batch.has_part(shard, all[batch.first..batch.end()], bits)
    total += batch.bounds[shard + 1] - batch.bounds[shard]
  }

  var share = Share {}
  share.records.reserve_exact(total)
  share.labels.reserve_exact(total)
  for number, batch in batches {
    invariant share.is_up_to(end_of(batches, number), shard, all, bits)

    prove is_batch(batches, number, all, sorted, bits)
    share.add(batch, sorted, shard, proof_only(bits), all)
  }

  spec (records, labels) = (share.records, share.labels)
  grouped = Shard.grouped(share.records, share.labels, (label_count >> bits) + 1)
  proof unfold grouped.is_grouped(records, labels)
  prove every a in 0..all.size {
    every b in 0..all.size {
      grouped.pairs(a, b) == (a != b and all[a] == all[b] and shard_for(all[a], bits) == shard)
    }
  } by {
    parts_tell_labels_apart(all[a], all[b], bits)
    if is_in(records, a) and is_in(records, b) {
      prove grouped.pairs(a, b)
        == (a != b and labels[place(records, a)] == labels[place(records, b)])
    }
  }

  grouped
}

inline fn Share.add(
  edit self,
  batch: Batch,
  sorted: [u32],
  shard: Size,
  bits: ProofOnly<Bits>,
  all: ProofOnly<List<u32>>,
) {
  proved require shard < 1 << bits and batch.end() <= min(all.size, sorted.size)
  spec own = all[batch.first..batch.end()]
  proved require batch.sorts(own, sorted[batch.first..batch.end()], bits)
  proved require @is_up_to(batch.first, shard, all, bits)
  claim @is_up_to(batch.end(), shard, all, bits)

  proof unfold batch.sorts(own, sorted[batch.first..batch.end()], bits)
  (first, start, end) = (batch.first, batch.bounds[shard], batch.bounds[shard + 1])
  spec (offsets, before) = (numbers_in(batch.offsets), @records.size)
  for done, offset in batch.offsets[start..end] {
    invariant @records.size == before + done and @records[..before] == old @records
    invariant every at in before..@records.size {
      @records[at] == first + offsets[start + at - before]
    }

    @records.push(first + offset)
  }

  @labels.extend(sorted[first + start..first + end])
  prove every record in first..batch.end() {
    shard_for(all[record], bits) != shard or is_in(@records, record)
  } by {
    prove @records[before + place(offsets, record - first) - start] == record
  }
}
