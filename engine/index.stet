// What a rule knows about its records. The grouping and sorting are done once, as each condition is
// added, and every search then shares them.
//
// A caller's `field` may have effects, so it's called on the caller's thread, once for each record
// in order. The rest of the work is done shard by shard, on all cores.
import parallel
import ./conditions { Wanted }
import ./narrowing { Direction }
import ./shards { Shard }
import ./spreading { spread }
import ./tuning { Tuning, lookahead }

// A record's shard is kept in a byte, and this stands for none.
const no_shard = 255

// A record may be left out of the shards once it's known to be in no violation.
pub data Index { shard_of: List<u8>, shards: List<Shard>, tuning: Tuning }

// Each record is in the shard that `shard_of` names, and in no other.
pub spec fn Index.is_valid(self) -> Bool {
  @member_count() == @shard_of.count(shard => shard != no_shard)
    and every number, shard in @shards {
      number != no_shard and shard.is_valid() and every member in 0..shard.size() {
        @shard_of.get(shard.records.get(member)) is some(named) and named == number
      }
    }
}

// Returns the index that holds for every pair.
pub fn Index.new(size: Size, tuning: Tuning) -> Index {
  Index { shard_of: List.filled(size, u8(0)), shards: [Shard.whole(size)], tuning }
}

pub fn Index.record_count(self) -> Size { @shard_of.size }

// Says whether two different records meet every condition.
pub fn Index.holds(self, first: Int, second: Int) -> Bool {
  shard = @shard_of[first]
  shard != no_shard and shard == @shard_of[second] and @shards[shard].holds(first, second)
}

// Returns the index for just some records, numbered by their places in that ascending list.
pub fn Index.only(self, records: [Int]) -> Index {
  var places = @shards.map(_ => List<Int>())
  for place, record in records {
    if @shard_of[record] != no_shard { places[@shard_of[record]].push(place) }
  }

  places.retain(own => not own.is_empty())
  shards = parallel.map(places, own => {
    own_records = own.map(place => records[place])
    @shards[@shard_of[own_records[0]]].only(own_records, own)
  })

  var index = Index { shard_of: List.filled(records.size, u8(0)), shards, tuning: @tuning }
  index.find_shards()
  index
}

// If this is the first condition, it decides the shards. Later ones only split the groups in them.
pub inline fn Index.add_same<T, K: Key + Copy>(edit self, records: [T], field: fn(T) -> K) {
  if not @is_whole() {
    labels = @deal_labels(records, field)
    @narrow(labels, narrowing.split)
    return
  }

  var seen = Map<K, ()>()
  labels = List.filled_by(records.size, at => {
    records.prefetch(at + lookahead)
    label_of(edit seen, field(records[at]))
  })

  @shards = spread(labels, seen.size, @tuning, edit @shard_of)
  if @member_count() < records.size { @find_shards() }
}

pub inline fn Index.add_different<T, K: Key + Copy>(edit self, records: [T], field: fn(T) -> K) {
  labels = @deal_labels(records, field)
  @narrow(labels, (edit shard, own) => narrowing.add_ranked(edit shard, :not_equal, own, none))
}

// Adds the condition that two fields are equal, or that they aren't.
pub inline fn Index.add_equality<T, K: Key + Copy>(
  edit self,
  records: [T],
  first: fn(T) -> K,
  wanted: Wanted,
  second: fn(T) -> K,
) {
  var seen = Map<K, ()>(), firsts = @empty_lists<u32>(), seconds = @empty_lists<u32>()
  @visit(records, 0, records.size, (at, shard) => {
    (a, b) = (first(records[at]), second(records[at]))
    if shard == no_shard { return }
    firsts[shard].push(label_of(edit seen, a))
    seconds[shard].push(label_of(edit seen, b))
  })

  @narrow_by_two(
    firsts,
    seconds,
    (edit shard, a, b) => narrowing.add_ranked(edit shard, wanted, a, b),
  )
}

// Adds a strict inequality on one field.
pub inline fn Index.add_one_field<T, K: Ordered + Key + Copy>(
  edit self,
  records: [T],
  field: fn(T) -> K,
  direction: Direction,
) {
  // If there are few different values, it's quicker to label them, and only sort one of each.
  var seen = Map<K, ()>(), labels = @empty_lists<u16>(), done = 0
  while done < records.size and seen.size <= @tuning.few_values {
    end = min(done + @tuning.few_values, records.size)
    @visit(records, done, end, (at, shard) => {
      value = field(records[at])
      if shard != no_shard { labels[shard].push(u16(label_of(edit seen, value))) }
    })

    done = end
  }

  if done == records.size {
    ranks = narrowing.ranks_of(seen, direction)
    @narrow(labels, (edit shard, own) => narrowing.add_labeled(edit shard, own, ranks))
    return
  }

  var values = @empty_lists<K>()
  for shard, own in take labels {
    for label in own { values[shard].push(seen.key_at(label)) }
  }

  @visit(records, done, records.size, (at, shard) => {
    value = field(records[at])
    if shard != no_shard { values[shard].push(value) }
  })

  @narrow(values, (edit shard, own) => narrowing.add_one_field(edit shard, direction, own))
}

// Adds an inequality between two fields.
pub inline fn Index.add_two_fields<T, K: Ordered + Copy>(
  edit self,
  records: [T],
  first: fn(T) -> K,
  direction: Direction,
  allows_tie: Bool,
  second: fn(T) -> K,
) {
  var firsts = @empty_lists<K>(), seconds = @empty_lists<K>()
  @visit(records, 0, records.size, (at, shard) => {
    (a, b) = (first(records[at]), second(records[at]))
    if shard == no_shard { return }
    firsts[shard].push(a)
    seconds[shard].push(b)
  })

  @narrow_by_two(
    firsts,
    seconds,
    (edit shard, a, b) => narrowing.add_two_fields(edit shard, a, direction, allows_tie, b),
  )
}

// Returns a label for each member of each shard. Only equal values get the same label.
inline fn Index.deal_labels<T, K: Key + Copy>(
  self,
  records: [T],
  field: fn(T) -> K,
) -> List<List<u32>> {
  var seen = Map<K, ()>(), labels = @empty_lists<u32>()
  @visit(records, 0, records.size, (at, shard) => {
    value = field(records[at])
    if shard != no_shard { labels[shard].push(label_of(edit seen, value)) }
  })

  labels
}

// Numbers values in the order that they're first seen. A Map keeps its own positions in 32 bits.
inline fn label_of<K: Key + Copy>(edit seen: Map<K, ()>, value: K) -> u32 {
  from value

  u32(seen.position(value) else seen.position_or_insert(value, ()))
}

// Returns a list for each shard, with room for its members' values.
fn Index.empty_lists<V>(self) -> List<List<V>> {
  from constants

  var lists = @shards.map(_ => List<V>())
  for at, edit values in lists { values.reserve_exact(@shards[at].size()) }
  lists
}

// Calls `f` with the position and shard of each record from `start` up to `end`.
inline fn Index.visit<T>(self, records: [T], start: Size, end: Size, f: fn(Int, u8)) {
  shard_of = @shard_of[..]
  for at in start..end {
    // If a record is in no shard, a field with no effects needn't be read from memory at all.
    is_needed = (shard_of.get(at + lookahead) else no_shard) != no_shard
    records.prefetch((at + lookahead) * Int(is_needed))
    f(at, shard_of[at])
  }
}

// Whether every record is still in one group, with no conditions.
fn Index.is_whole(self) -> Bool {
  @shards is [shard]
    and shard.size() == @record_count()
    and shard.groups.size == 1
    and shard.conditions.is_empty()
}

// Gives each shard its list of values, and frees the list as soon as that's done.
inline fn Index.narrow<V>(edit self, take values: List<List<V>>, add: pure fn(edit Shard, [V])) {
  before = @member_count()
  edit shards = @shards[..]
  parallel.each_index(shards.size, at => {
    own = values[at].take()
    add(edit shards[at], own)
  })

  if @member_count() < before { @find_shards() }
}

inline fn Index.narrow_by_two<V>(
  edit self,
  take firsts: List<List<V>>,
  take seconds: List<List<V>>,
  add: pure fn(edit Shard, [V], [V]),
) {
  before = @member_count()
  edit shards = @shards[..]
  parallel.each_index(shards.size, at => {
    (a, b) = (firsts[at].take(), seconds[at].take())
    add(edit shards[at], a, b)
  })

  if @member_count() < before { @find_shards() }
}

fn Index.member_count(self) -> Int { @shards.sum(shard => Int(shard.size())) }

// Works out `shard_of` from the shards.
fn Index.find_shards(edit self) {
  @shard_of.parallel_chunks(@tuning.batch_size(), (start, edit batch) => {
    batch.fill(no_shard)
    for number, shard in @shards {
      shard.for_records_in(start, batch.size, (_, offset) => batch[offset] = u8(number))
    }
  })
}
