// Groups a whole list of records, and spreads the groups over shards.
//
// A parallel loop can't write at places that the data picks. So each batch of records is sorted by
// shard, and each shard then collects its part of every batch.
import parallel
import ./shards { Shard }
import ./tuning { Tuning }

// A shard's number has to fit in a byte, with a value to spare.
const most_shards = 128

// A batch is small enough for its offsets to fit in a u16.
const most_in_batch = 1 << 15

// Makes a group of the records that have each label. Returns the shards, and notes each record's.
// The low bits of a label choose its shard.
internal fn spread(
  take labels: List<u32>,
  label_count: Size,
  tuning: Tuning,
  edit shard_of: [u8],
) -> List<Shard> {
  (size, batch_size) = (labels.size, min(tuning.batch_size(), most_in_batch))
  bits = min(size / tuning.shard_size, 2 * label_count).clamp(1, most_shards).bit_width() - 1
  var batches = List.filled(size.ceil_div(batch_size), Batch {})
  parallel.each_index(batches.size, number => {
    batches[number] = Batch.of(
      edit labels.chunk_up_to(number, batch_size),
      bits,
      edit shard_of.chunk_up_to(number, batch_size),
    )
  })

  parallel.filled_by(1 << bits, shard => {
    total = batches.sum(batch => batch.bounds[shard + 1] - batch.bounds[shard])
    var records = List<Int>(), own_labels = List<u32>()
    records.reserve_exact(total)
    own_labels.reserve_exact(total)
    for number, batch in batches {
      (first, start, end) = (number * batch_size, batch.bounds[shard], batch.bounds[shard + 1])
      for offset in batch.offsets[start..end] { records.push(first + offset) }
      own_labels.extend(labels[first + start..first + end])
    }

    Shard.grouped(records, own_labels, (label_count >> bits) + 1)
  })
}

// The offsets of some consecutive records, sorted by shard, and where each shard's begin.
data Batch { bounds: List<Int> = [], offsets: List<u16> = [] }

// This sorts the labels in the same way, and takes off the bits that chose their shards.
fn Batch.of(edit labels: [u32], bits: Int, edit shard_of: [u8]) -> Batch {
  require labels.size == shard_of.size, labels.size <= most_in_batch, 0 <= bits < 8

  var bounds = List.filled((1 << bits) + 1, 0)
  for at, label in labels { shard_of[at] = u8.wrap(label) & u8((1 << bits) - 1) }
  for shard in shard_of { bounds[Int(shard) + 1] += 1 }
  for at in 1..bounds.size { bounds[at] += bounds[at - 1] }

  var next = copy bounds, offsets = List.filled(labels.size, u16(0))
  for offset, label in labels.map(label => label >> bits) {
    edit at = next[shard_of[offset]]
    (offsets[at], labels[at]) = (u16(offset), label)
    at += 1
  }

  Batch { bounds, offsets }
}
