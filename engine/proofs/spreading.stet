part of spreading

spec fn shard_for(label: u32, bits: Bits) -> Int {
  opaque

  claim 0 <= result < 1 << bits

  low_part(label, bits)
}

spec fn own_label(label: u32, bits: Bits) -> Int {
  opaque
  label >> bits
}

proof fn parts_tell_labels_apart(a: u32, b: u32, bits: Bits) {
  claim a == b
    or shard_for(a, bits) != shard_for(b, bits)
    or own_label(a, bits) != own_label(b, bits)
}

spec fn Batch.end(self) -> Int { @first + @offsets.size }

// Whether it sorts the batch's `labels` by shard, leaving `sorted`.
spec fn Batch.sorts(self, labels: [u32], sorted: [u32], bits: Bits) -> Bool {
  opaque
  offsets = numbers_in(@offsets)
  sorted.size == labels.size
    and is_shuffle(offsets, labels.size)
    and @bounds.size == (1 << bits) + 1
    and (every at in 0..labels.size { sorted[at] == own_label(labels[offsets[at]], bits) })
    and every shard in 0..@bounds.size - 1 { @has_part(shard, labels, bits) }
}

spec fn Batch.has_part(self, shard: Int, labels: [u32], bits: Bits) -> Bool {
  opaque
  (offsets, start, end) =
    (numbers_in(@offsets), lists.item(@bounds, shard), lists.item(@bounds, shard + 1))
  0 <= start <= end <= offsets.size
    and are_within(offsets, 0, labels.size)
    and (every at in 0..offsets.size {
      (start <= at < end) == (shard_for(labels[offsets[at]], bits) == shard)
    })
    and every b in start..end {
      every a in start..b { offsets[a] < offsets[b] }
    }
}

spec fn end_of(batches: [Batch], count: Int) -> Int {
  if 0 < count <= batches.size { batches[count - 1].end() } else { 0 }
}

spec fn is_batch(batches: [Batch], number: Int, labels: [u32], sorted: [u32], bits: Bits) -> Bool {
  batch = batches.get(number) else return false
  batch.first == end_of(batches, number)
    and batch.end() <= min(labels.size, sorted.size)
    and batch.sorts(labels[batch.first..batch.end()], sorted[batch.first..batch.end()], bits)
}

spec fn has_own_groups(shard: Shard, number: Int, labels: [u32], bits: Bits) -> Bool {
  shard.is_valid()
    and (every record in shard.records.items() {
      0 <= record < labels.size and shard_for(labels[record], bits) == number
    })
    and every a in 0..labels.size {
      every b in 0..labels.size {
        shard.pairs(a, b)
          == (a != b and labels[a] == labels[b] and shard_for(labels[a], bits) == number)
      }
    }
}

spec fn Share.is_up_to(self, end: Int, shard: Int, all: [u32], bits: Bits) -> Bool {
  end <= all.size
    and are_ascending(@records)
    and are_within(@records, 0, end)
    and @labels.size == @records.size
    and (every at, record in @records {
      shard_for(all[record], bits) == shard and @labels[at] == own_label(all[record], bits)
    })
    and every record in 0..end {
      shard_for(all[record], bits) != shard or is_in(@records, record)
    }
}
