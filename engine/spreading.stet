// Groups a whole list of records, and spreads the groups over shards.
//
// A parallel loop can't write at places that the data picks. So each batch of records is sorted by
// shard, and each shard then collects its part of every batch.
import parallel
import ./packed { Packed }
import ./shards { Shard }
import ./tuning { Tuning }

// A shard's number has to fit in a byte, with a value to spare.
const most_shards = 64

// Makes a group of the records that have each label. The low bits of a label choose its shard.
pub fn spread(labels: Packed, label_count: Size, tuning: Tuning) -> List<Shard> {
  (size, batch_size) = (labels.size(), tuning.batch_size())
  bits = min(size / tuning.shard_size, 2 * label_count).clamp(1, most_shards).bit_width() - 1
  batches = parallel.filled_by(size.ceil_div(batch_size), number => {
    start = number * batch_size
    Batch.of(labels, start, min(batch_size, size - start), bits)
  })

  parallel.filled_by(1 << bits, shard => collect(batches, shard, (label_count >> bits) + 1))
}

// Some consecutive records, sorted by shard. Each has its offset from `start`, and the bits of its
// label that didn't choose the shard.
data Batch { start: Int, bounds: List<Int>, offsets: Packed, labels: Packed }

fn Batch.of(all_labels: Packed, start: Int, size: Size, bits: Int) -> Batch {
  (own_labels, mask) = (all_labels.unpack(start, start + size), (1 << bits) - 1)
  var bounds = List.filled(mask + 2, 0)
  for label in own_labels { bounds[(label & mask) + 1] += 1 }
  for at in 1..bounds.size { bounds[at] += bounds[at - 1] }

  var next = copy bounds, offsets = List.filled(size, 0), labels = List.filled(size, 0)
  for offset, label in own_labels {
    edit at = next[label & mask]
    (offsets[at], labels[at]) = (offset, label >> bits)
    at += 1
  }

  Batch { start, bounds, offsets: Packed.of(offsets), labels: Packed.of(labels) }
}

fn collect(batches: [Batch], shard: Int, label_count: Size) -> Shard {
  size = batches.sum(batch => batch.bounds[shard + 1] - batch.bounds[shard])
  var records = List.filled(size, 0), labels = List.filled(size, 0), member = 0
  for batch in batches {
    for at in batch.bounds[shard]..batch.bounds[shard + 1] {
      records[member] = batch.start + batch.offsets.get(at)
      labels[member] = batch.labels.get(at)
      member += 1
    }
  }

  Shard.grouped(records, labels, label_count)
}
