// The first half of a counting sort, and the words for saying where such a sort puts each item.
import ./lists { are_within, is_shuffle, most_items }

// The types that keys are kept in.
internal trait Narrow { wide(self) -> Int }

pub u8 is Narrow {
  inline fn wide(self) -> Int { self }
}

pub u16 is Narrow {
  inline fn wide(self) -> Int { self }
}

pub u32 is Narrow {
  inline fn wide(self) -> Int { self }
}

// Returns where each key's items begin once they're sorted, and then where the last key's end.
internal inline fn bucket_starts<N: Narrow>(keys: [N], key_count: Size) -> List<Int> {
  proved require are_within(numbers_in(keys), 0, key_count) and key_count < most_items
  claim result.size == key_count + 1
  claim every key in 0..result.size { result[key] == below(numbers_in(keys), key) }

  spec numbers = numbers_in(keys)
  var starts = List.filled(key_count + 1, 0)
  for at, key in keys {
    invariant starts.size == key_count + 1 and starts[0] == 0
    invariant every each in 1..starts.size { starts[each] == seen(numbers, each - 1, at) }

    starts[key.wide() + 1] += 1
  }

  for at in 1..starts.size {
    invariant every key in 0..at { starts[key] == below(numbers, key) }

    proof bucket_size(numbers, at - 1)
    starts[at] += starts[at - 1]
  }

  starts
}

internal spec fn numbers_in<N: Narrow>(keys: [N]) -> [Int] {
  opaque

  claim result.size == keys.size and every at in 0..keys.size { result[at] == keys[at].wide() }

  keys.map(key => key.wide())
}

internal spec fn below(keys: [Int], key: Int) -> Int {
  opaque

  claim 0 <= result <= keys.size

  keys.count(each => each < key)
}

// How often a key comes before position `end`.
internal spec fn seen(keys: [Int], key: Int, end: Int) -> Int {
  claim 0 <= result <= max(end, 0)

  if end <= 0 { 0 } else { seen(keys, key, end - 1) + Int(keys.get(end - 1) == key) }
}

// Where a stable sort by these keys puts each item.
internal spec fn sorted_places(keys: [Int]) -> [Int] {
  opaque

  claim result.size == keys.size
  claim every at in 0..keys.size {
    result[at] == below(keys, keys[at]) + seen(keys, keys[at], at)
  }

  range_list(0, keys.size).map(at => below(keys, keys[at]) + seen(keys, keys[at], at))
}

internal spec fn is_in_bucket(keys: [Int], key: Int, place: Int) -> Bool {
  below(keys, key) <= place < below(keys, key) + seen(keys, key, keys.size)
}

internal proof fn bucket_size(keys: [Int], key: Int) {
  claim below(keys, key + 1) == below(keys, key) + seen(keys, key, keys.size)
}

proof fn seen_grows(keys: [Int], at: Int, end: Int) {
  require 0 <= at < end <= keys.size
  claim seen(keys, keys[at], at) < seen(keys, keys[at], end)

  if at + 1 < end { seen_grows(keys, at, end - 1) }
}

internal proof fn buckets_are_apart(keys: [Int], low: Int, high: Int) {
  claim if low < high {
    below(keys, low) + seen(keys, low, keys.size) <= below(keys, high)
  }
}

// An item goes in its own key's bucket, and in no other.
internal proof fn fills_bucket(keys: [Int], key: Int) {
  claim every at in 0..keys.size {
    is_in_bucket(keys, key, sorted_places(keys)[at]) == (keys[at] == key)
  } by {
    seen_grows(keys, at, keys.size)
    buckets_are_apart(keys, keys[at], key)
  }
}

// Each item gets a place of its own, and items with the same key keep their order.
internal proof fn sort_is_stable(keys: [Int]) {
  spec places = sorted_places(keys)
  claim is_shuffle(places, keys.size)
  claim every at in 0..keys.size { is_in_bucket(keys, keys[at], places[at]) }
  claim every b in 0..keys.size {
    every a in 0..b { keys[a] != keys[b] or places[a] < places[b] }
  }

  prove every at in 0..keys.size {
    is_in_bucket(keys, keys[at], places[at]) and places[at] < keys.size
  } by {
    bucket_size(keys, keys[at])
  }

  prove every b in 0..keys.size {
    every a in 0..b {
      places[a] != places[b] and (keys[a] != keys[b] or places[a] < places[b])
    }
  } by {
    seen_grows(keys, a, b)
    fills_bucket(keys, keys[a])
  }

  lists.fills_range(places, keys.size)
}
