part of index

spec fn Index.has(self, record: Int) -> Bool { home(@shards, record) != no_shard }

// Two records are paired in their own shard, and in no other.
internal proof fn Index.pairs_at_home(self, first: Int, second: Int) {
  claim every number, shard in @shards {
    shard.pairs(first, second) == (@pairs(first, second) and home(@shards, first) == number)
  }

  claim if @pairs(first, second) {
    0 <= home(@shards, first) < @shards.size and home(@shards, second) == home(@shards, first)
  }
}

spec fn members_below(shard: Shard, record: Int) -> Int {
  opaque

  claim if are_ascending(shard.records.items()) {
    counts_below(result, shard.records.items(), record)
  }

  shard.records.items().find_where(each => each >= record) else shard.size()
}

proof fn next_record(index: Index, record: Int) {
  claim every number, shard in index.shards {
    members_below(shard, record + 1) == members_below(shard, record) + Int(shard.has(record))
      and (not shard.has(record)
        or members_below(shard, record) == place(shard.records.items(), record))
      and shard.has(record) == (home(index.shards, record) == number)
  }
}

// Whether each shard has a value for each of its records below `end`.
spec fn Index.is_dealt<V: Exact>(self, values: [List<V>], end: Int) -> Bool {
  values.size == @shards.size and every number in 0..values.size {
    values[number].size == members_below(@shards[number], end)
  }
}

// The value that was dealt for a record.
spec fn Index.dealt<V: Exact>(self, values: [List<V>], record: Int) -> V? {
  opaque
  number = home(@shards, record)
  (try values.get(number)).get(place((try @shards.get(number)).records.items(), record))
}

spec fn are_below(labels: [List<u16>], limit: Int) -> Bool {
  every own in labels {
    every label in own { label < limit }
  }
}

spec fn stand_for<K: Key>(labels: [u16], values: [K], seen: Map<K, ()>) -> Bool {
  values.size == labels.size and every at, label in labels {
    label < seen.size and identical(values[at], seen.key_at(label))
  }
}

spec fn ranks_below(ranks: [u16], a: Int, b: Int) -> Bool {
  0 <= a < ranks.size and 0 <= b < ranks.size and ranks[a] < ranks[b]
}

// Whether its violations are just those of an earlier index whose dealt values pass a test.
spec fn Index.narrows_by<V: Exact>(
  self,
  earlier: Index,
  firsts: [List<V>],
  seconds: [List<V>],
  passes: fn(V, V) -> Bool,
) -> Bool {
  @record_count() == earlier.record_count() and every a in 0..@record_count() {
    every b in 0..@record_count() {
      if earlier.pairs(a, b) {
        earlier.has(a)
          and earlier.has(b)
          and earlier.dealt(firsts, a) is some(first)
          and earlier.dealt(seconds, b) is some(second)
          and @pairs(a, b) == passes(first, second)
      } else {
        not @pairs(a, b)
      }
    }
  }
}

// Whether the first `count` shards have been narrowed, and the rest left alone.
spec fn are_narrowed<V: Exact>(
  shards: [Shard],
  before: [Shard],
  count: Int,
  firsts: [List<V>],
  seconds: [List<V>],
  passes: fn(V, V) -> Bool,
) -> Bool {
  shards.size == before.size
    and firsts.size == before.size
    and seconds.size == before.size
    and every at in 0..before.size {
      firsts[at].size == before[at].size()
        and seconds[at].size == before[at].size()
        and if at < count {
          shards[at].narrows(before[at], (a, b) => passes(firsts[at][a], seconds[at][b]))
        } else {
          identical(shards[at], before[at])
        }
    }
}

proof fn shard_by_shard<V: Exact>(
  index: Index,
  earlier: Index,
  firsts: [List<V>],
  seconds: [List<V>],
  passes: fn(V, V) -> Bool,
) {
  require index.record_count() == earlier.record_count()
  require are_narrowed(index.shards, earlier.shards, earlier.shards.size, firsts, seconds, passes)
  claim index.narrows_by(earlier, firsts, seconds, passes)

  prove every a: Int, b: Int { earlier.pairs(a, b) or not index.pairs(a, b) } by {
    number = home(index.shards, a)
    prove earlier.shards[number].has(a) and earlier.shards[number].has(b)
  }

  prove every a: Int, b: Int {
    if earlier.pairs(a, b) {
      earlier.has(a)
        and earlier.has(b)
        and earlier.dealt(firsts, a) is some(first)
        and earlier.dealt(seconds, b) is some(second)
        and index.pairs(a, b) == passes(first, second)
    }
  } by {
    earlier.pairs_at_home(a, b)
    number = home(earlier.shards, a)
    prove index.pairs(a, b) == index.shards[number].pairs(a, b)
  }
}

// Whether `shard_of` is right for each record that's still in a shard.
spec fn are_named(shard_of: [u8], shards: [Shard]) -> Bool {
  shards.size <= no_shard and every number, shard in shards {
    shard.is_valid() and every record in shard.records.items() {
      0 <= record < shard_of.size and shard_of[record] == number
    }
  }
}

proof fn parts_stay_named(shard_of: [u8], wholes: [Shard], parts: [Shard]) {
  require are_named(shard_of, wholes), parts.size == wholes.size
  require every at in 0..parts.size { parts[at].is_part(wholes[at]) }
  claim are_named(shard_of, parts)
}

// If the shards have as many members as `shard_of` names, none has been dropped.
proof fn members_are_counted(shard_of: [u8], shards: [Shard]) {
  require are_named(shard_of, shards)

  spec (total, named) =
    (shards.sum(shard => Int(shard.size())), shard_of.count(number => number != no_shard))
  claim total <= named and (total == named) == are_homes(shard_of, shards)

  spec all = range_list(0, shard_of.size)
  homes_are_counted(shards, shard_of.size, shards.size)
  prove total == all.count(record => home(shards, record) < shards.size)
  prove named == all.count(record => shard_of[record] != no_shard)
  prove named == total + all.count(record => shard_of[record] != home(shards, record))
  prove every record in 0..shard_of.size { all[record] == record }
}

proof fn homes_are_counted(shards: [Shard], size: Int, count: Int) {
  require are_shards(shards, size), 0 <= count <= shards.size, size >= 0
  claim shards[..count].sum(shard => Int(shard.size()))
    == range_list(0, size).count(record => home(shards, record) < count)

  if count > 0 {
    homes_are_counted(shards, size, count - 1)
    records = shards[count - 1].records.items()
    lists.members_count(records, size)
  }
}

// Whether `own` is the places, below `end`, of those of some records that are in one shard.
spec fn Index.are_places(self, own: [Int], number: Int, records: [Int], end: Int) -> Bool {
  end <= records.size
    and own.size <= end
    and are_ascending(own)
    and (every at in own { 0 <= at < end and home(@shards, records[at]) == number })
    and every at in 0..end { home(@shards, records[at]) != number or is_in(own, at) }
}

spec fn is_cut_from(part: Shard, whole: Shard, records: [Int], own: [Int]) -> Bool {
  part.is_valid()
    and part.records.items() == own
    and are_within(own, 0, records.size)
    and every a in own {
      every b in own { part.pairs(a, b) == whole.pairs(records[a], records[b]) }
    }
}

proof fn parts_are_shards(
  index: Index,
  records: [Int],
  places: [List<Int>],
  used: [Int],
  parts: [Shard],
) {
  require places.size == index.shards.size
  require every number, own in places {
    index.are_places(own, number, records, records.size) and (own.is_empty() or is_in(used, number))
  }

  require are_ascending(used), are_within(used, 0, places.size), parts.size == used.size
  require every at in 0..used.size {
    is_cut_from(parts[at], index.shards[used[at]], records, places[used[at]])
  }

  claim are_shards(parts, records.size)
  claim every a in 0..records.size {
    every b in 0..records.size {
      (any part in parts { part.pairs(a, b) }) == index.pairs(records[a], records[b])
    }
  }

  pigeonhole_in_range(used, number => number, 0, places.size)
}
