// Packs a record's weight and position into one Int, its *key*, so that a search can tell whose
// turn comes first by comparing two numbers.
import ./lists { are_within, item, most_items }
import ./shards { Shard }
import ./tuning { lookahead }
import ./turns { precedes }

// Whether every key is below 2^62.
internal spec fn keys_fit(weights: [Int]) -> Bool {
  weights.size <= most_items and are_within(weights, 0, 1 << (62 - weights.size.bit_width()))
}

// A key has the weight in its high bits, and the record in its low bits.
inline fn key_of(record: Int, weights: [Int]) -> Int {
  (weights[record] << weights.size.bit_width()) + record
}

internal inline fn record_of(key: Int, weights: [Int]) -> Int {
  key & ((1 << weights.size.bit_width()) - 1)
}

internal inline fn keys_by_slot(shard: Shard, weights: [Int]) -> List<Int> {
  proved require shard.is_numbered()
    and are_within(shard.records.items(), 0, weights.size)
    and keys_fit(weights)
  claim result.size == shard.size()
    and every slot, key in result { record_of(key, weights) == shard.record_in(slot) }
  claim every a in 0..result.size {
    every b in 0..result.size {
      (result[a] < result[b]) == precedes(weights, shard.record_in(a), shard.record_in(b))
    }
  }

  records = shard.records.unpack(0, shard.size())
  var keys = List.filled(records.size, 0)
  shard.slots.for_each((member, slot) => {
    invariant keys.size == shard.size() and every each in 0..keys.size {
      shard.member_in(each) >= member or keys[each] == exact_key(shard.record_in(each), weights)
    }

    if records.get(member + lookahead) is some(later) { weights.prefetch(later) }
    keys[slot] = key_of(records[member], weights)
  })

  prove every slot, key in keys { record_of(key, weights) == shard.record_in(slot) } by {
    key_names_record(shard.record_in(slot), weights)
  }

  prove every a in 0..keys.size {
    every b in 0..keys.size {
      (keys[a] < keys[b]) == precedes(weights, shard.record_in(a), shard.record_in(b))
    }
  } by {
    keys_are_in_order(shard.record_in(a), shard.record_in(b), weights)
  }

  keys
}

// What `key_of` returns, with no limit on its size.
spec fn exact_key(record: Int, weights: [Int]) -> Int {
  opaque
  (item(weights, record) << weights.size.bit_width()) + record
}

proof fn key_names_record(record: Int, weights: [Int]) {
  require keys_fit(weights), 0 <= record < weights.size
  claim 0 <= exact_key(record, weights) < 1 << 62
    and record_of(exact_key(record, weights), weights) == record

  spec bits = weights.size.bit_width()
  prove record < 1 << bits and exact_key(record, weights) == (weights[record] << bits) + record
  prove (exact_key(record, weights) & ((1 << bits) - 1)) == record by { cases bits }
}

proof fn keys_are_in_order(a: Int, b: Int, weights: [Int]) {
  require keys_fit(weights), 0 <= a < weights.size, 0 <= b < weights.size
  claim (exact_key(a, weights) < exact_key(b, weights)) == precedes(weights, a, b)
}
