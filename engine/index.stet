// What a rule knows about its records. The grouping and sorting are done once, as each condition is
// added, and every search then shares them.
//
// A condition is added in two stages. An `add_` method reads a caller's fields, and deals the
// values out by shard. A field may have effects, so it's called on the caller's thread, once for
// each record in order. A `narrow_by_` method then has narrowing.stet do the rest, on all cores.

part proofs/index

import parallel
import ./conditions { Wanted }
import ./lists { are_ascending, are_within, counts_below, is_in, most_items, place }
import ./narrowing { Direction }
import ./shards as sharding { Shard, are_records }
import ./spreading { spread }
import ./tuning { Tuning, lookahead }

// A record's shard is kept in a byte, and this stands for none.
const no_shard = 255

// A record may be left out of the shards once it's known to be in no violation.
pub type Index { shard_of: List<u8>, pub readonly shards: List<Shard>, pub readonly tuning: Tuning }
  // Each record is in the shard that `shard_of` names, and in no other.
  claim are_shards(@shards, @shard_of.size) and are_homes(@shard_of, @shards)

// Whether these are valid shards, of records below `size`, and no two have the same record.
internal spec fn are_shards(shards: [Shard], size: Int) -> Bool {
  shards.size <= no_shard and every number, shard in shards {
    shard.is_valid()
      and every record in shard.records.items() { record < size and home(shards, record) == number }
  }
}

// The number of the first shard that has a record.
internal spec fn home(shards: [Shard], record: Int) -> Int {
  opaque

  claim result == no_shard or (0 <= result < shards.size and shards[result].has(record))
  claim every number, shard in shards {
    not shard.has(record) or (result <= number and shards[result].has(record))
  }

  shards.find_where(shard => shard.has(record)) else no_shard
}

spec fn are_homes(shard_of: [u8], shards: [Shard]) -> Bool {
  every record in 0..shard_of.size { shard_of[record] == home(shards, record) }
}

// Whether two records are a violation.
pub spec fn Index.pairs(self, first: Int, second: Int) -> Bool {
  opaque

  claim if result {
    first != second and 0 <= first < @record_count() and 0 <= second < @record_count()
  }

  any shard in @shards { shard.pairs(first, second) }
}

// Whether its violations are just those of an earlier index that pass a test.
pub spec fn Index.narrows(self, earlier: Index, passes: fn(Int, Int) -> Bool) -> Bool {
  @record_count() == earlier.record_count() and every a in 0..@record_count() {
    every b in 0..@record_count() { @pairs(a, b) == (earlier.pairs(a, b) and passes(a, b)) }
  }
}

// Returns the index that holds for every pair.
pub fn Index.new(size: Size, tuning: Tuning) -> Index {
  claim result.record_count() == size
  claim every a in 0..size {
    every b in 0..size { result.pairs(a, b) == (a != b) }
  }

  Index { shard_of: List.filled(size, u8(0)), shards: [Shard.whole(size)], tuning }
}

pub fn Index.record_count(self) -> Size { @shard_of.size }

// Says whether two different records meet every condition.
pub fn Index.holds(self, first: Int, second: Int) -> Bool {
  require 0 <= first < @record_count(), 0 <= second < @record_count()
  claim first == second or result == @pairs(first, second)

  shard = @shard_of[first]
  shard != no_shard and shard == @shard_of[second] and @shards[shard].holds(first, second)
}

// Returns the index for just some records, numbered by their places in that ascending list.
internal fn Index.only(self, records: [Int]) -> Index {
  proved require are_ascending(records) and are_within(records, 0, @record_count())
  claim result.record_count() == records.size
  claim every a in 0..records.size {
    every b in 0..records.size { result.pairs(a, b) == @pairs(records[a], records[b]) }
  }

  places = @places_by_shard(records)
  used = used_shards(places)
  shards = parallel.filled_by(used.size, at => @shard_with(used[at], records, places[used[at]]))
  proof parts_are_shards(self, records, places, used, shards)

  var shard_of = List.filled(records.size, u8(0))
  find_homes(edit shard_of, shards, @tuning)
  Index { shard_of, shards, tuning: @tuning }
}

internal inline fn borrow_all(indexes: [Index]) -> List<read Index> {
  claim result.size == indexes.size
    and every at in 0..indexes.size { identical(result[at], indexes[at]) }

  var borrowed = List<read Index>()
  for index in indexes { borrowed.push(index) }
  borrowed
}

// Returns the places in a list of each shard's records.
inline fn Index.places_by_shard(self, records: [Int]) -> List<List<Int>> {
  proved require are_within(records, 0, @record_count())
  claim result.size == @shards.size
  claim every number, own in result { @are_places(own, number, records, records.size) }

  var places = @shards.map(_ => List<Int>())
  for at, record in records {
    invariant places.size == @shards.size
    invariant every number, own in places { @are_places(own, number, records, at) }

    if @shard_of[record] != no_shard { places[@shard_of[record]].push(at) }
  }

  places
}

inline fn used_shards(places: [List<Int>]) -> List<Int> {
  claim are_ascending(result) and are_within(result, 0, places.size)
  claim every number, own in places { own.is_empty() or is_in(result, number) }

  var used = List<Int>()
  for number, own in places {
    invariant are_ascending(used) and are_within(used, 0, number)
    invariant every done in 0..number { places[done].is_empty() or is_in(used, done) }

    if not own.is_empty() { used.push(number) }
  }

  used
}

fn Index.shard_with(self, number: Int, records: [Int], own: [Int]) -> Shard {
  proved require 0 <= number < @shards.size and are_ascending(records)
  proved require @are_places(own, number, records, records.size)
  claim is_cut_from(result, @shards[number], records, own)

  @shards[number].only(own.map(at => records[at]), own)
}

// If this is the first condition, it decides the shards. Later ones only split the groups in them.
pub inline fn Index.add_same<T, K: Key + Copy>(edit self, records: [T], field: fn(T) -> K) {
  require records.size == @record_count()
  claim @narrows(old self, (a, b) => field(records[a]) == field(records[b]))

  if not @is_whole() {
    @narrow_by_same_label(@deal_labels(records, field))
    return
  }

  var seen = Map<K, ()>(), labels = List<u32>()
  labels.reserve_exact(records.size)
  for at, record in records {
    invariant labels.size == at and every label in labels { label < seen.size }
    invariant every done in 0..at { is_label(seen, labels[done], field(records[done])) }

    records.prefetch(at + lookahead)
    labels.push(label_of(edit seen, field(record)))
  }

  @group(labels, seen.size)
}

pub inline fn Index.add_different<T, K: Key + Copy>(edit self, records: [T], field: fn(T) -> K) {
  require records.size == @record_count()
  claim @narrows(old self, (a, b) => field(records[a]) != field(records[b]))

  @narrow_by_different_label(@deal_labels(records, field))
}

// Adds the condition that two fields are equal, or that they aren't.
pub inline fn Index.add_equality<T, K: Key + Copy>(
  edit self,
  records: [T],
  first: fn(T) -> K,
  second: fn(T) -> K,
  is_equal: Bool,
) {
  require records.size == @record_count()
  claim @narrows(old self, (a, b) => (first(records[a]) == second(records[b])) == is_equal)

  var seen = Map<K, ()>(), firsts = @empty_lists<u32>(), seconds = @empty_lists<u32>()
  for at, record in records {
    invariant every done in 0..at {
      not @has(done) or is_label(seen, @dealt(firsts, done), first(records[done]))
    }

    invariant every done in 0..at {
      not @has(done) or is_label(seen, @dealt(seconds, done), second(records[done]))
    }

    @prefetch(records, at)
    (a, b) = (first(record), second(record))
    if not @is_kept(at) { continue }
    @deal(edit firsts, at, label_of(edit seen, a))
    @deal(edit seconds, at, label_of(edit seen, b))
  }

  @narrow_by_labels(firsts, if is_equal { :equal } else { :not_equal }, seconds)
}

// Adds a strict inequality on one field.
pub inline fn Index.add_one_field<T, K: Ordered + Key + Copy>(
  edit self,
  records: [T],
  field: fn(T) -> K,
  direction: Direction,
) {
  require records.size == @record_count()
  claim @narrows(old self, (a, b) => direction.leads(field(records[a]), false, field(records[b])))

  // If there are few different values, it's quicker to label them, and only sort one of each.
  var seen = Map<K, ()>(), labels = @empty_lists<u16>(), done = 0
  while done < records.size and seen.size <= @tuning.few_values {
    invariant 0 <= done <= records.size
      and @is_dealt(labels, done)
      and seen.size <= @tuning.few_values + 1
    invariant are_below(labels, seen.size)
    invariant every at in 0..done {
      not @has(at) or is_label(seen, @dealt(labels, at), field(records[at]))
    }

    @prefetch(records, done)
    value = field(records[done])
    if @is_kept(done) { @deal(edit labels, done, u16(label_of(edit seen, value))) }
    done += 1
  }

  if done == records.size {
    @narrow_by_ranked_labels(labels, narrowing.ranks_of(seen, direction))
    return
  }

  var values = @unlabeled(labels, seen, proof_only(done))
  for at in done..records.size {
    invariant every each in 0..at {
      not @has(each) or @dealt(values, each) == field(records[each])
    }

    @prefetch(records, at)
    value = field(records[at])
    if @is_kept(at) { @deal(edit values, at, value) }
  }

  @narrow_by_values(values, direction)
}

// Adds an inequality between two fields.
pub inline fn Index.add_two_fields<T, K: Ordered + Copy>(
  edit self,
  records: [T],
  first: fn(T) -> K,
  direction: Direction,
  allows_tie: Bool,
  second: fn(T) -> K,
) {
  require records.size == @record_count()
  claim @narrows(
    old self,
    (a, b) => direction.leads(first(records[a]), allows_tie, second(records[b])),
  )

  var firsts = @empty_lists<K>(), seconds = @empty_lists<K>()
  for at, record in records {
    invariant every done in 0..at {
      not @has(done) or @dealt(firsts, done) == first(records[done])
    }

    invariant every done in 0..at {
      not @has(done) or @dealt(seconds, done) == second(records[done])
    }

    @prefetch(records, at)
    (a, b) = (first(record), second(record))
    if not @is_kept(at) { continue }
    @deal(edit firsts, at, a)
    @deal(edit seconds, at, b)
  }

  @narrow_by_value_pairs(firsts, direction, allows_tie, seconds)
}

// Returns a label for each member of each shard. Only equal values get the same label.
inline fn Index.deal_labels<T, K: Key + Copy>(
  self,
  records: [T],
  field: fn(T) -> K,
) -> List<List<u32>> {
  require records.size == @record_count()
  claim @is_dealt(result, records.size)
  claim every a in 0..records.size {
    every b in 0..records.size {
      if @has(a) and @has(b) {
        (@dealt(result, a) == @dealt(result, b)) == (field(records[a]) == field(records[b]))
      }
    }
  }

  var seen = Map<K, ()>(), labels = @empty_lists<u32>()
  for at, record in records {
    invariant every done in 0..at {
      not @has(done) or is_label(seen, @dealt(labels, done), field(records[done]))
    }

    @prefetch(records, at)
    value = field(record)
    if @is_kept(at) { @deal(edit labels, at, label_of(edit seen, value)) }
  }

  labels
}

spec fn is_label<K: Key>(seen: Map<K, ()>, label: Int?, value: K) -> Bool {
  label is some(at) and 0 <= at < seen.size and seen.key_at(at) == value
}

// Numbers values in the order that they're first seen. A Map keeps its own positions in 32 bits.
inline fn label_of<K: Key + Copy>(edit seen: Map<K, ()>, value: K) -> u32 {
  from value
  claim is_label(seen, result, value) and old seen.size <= seen.size <= old seen.size + 1
  claim every label in 0..old seen.size { identical(seen.key_at(label), (old seen).key_at(label)) }

  u32(seen.position(value) else seen.position_or_insert(value, ()))
}

// Returns a list for each shard, with room for its members' values.
fn Index.empty_lists<V>(self) -> List<List<V>> {
  from constants
  claim @is_dealt(result, 0) and every own in result { own.is_empty() }

  var all = @shards.map(_ => List<V>())
  for at, edit values in all { values.reserve_exact(@shards[at].size()) }
  all
}

// Says whether a record is in a shard. One that isn't can be skipped when values are dealt.
inline fn Index.is_kept(self, record: Int) -> Bool {
  proved require 0 <= record < @record_count()
  claim result == @has(record)
  claim result or every shard in @shards {
    members_below(shard, record + 1) == members_below(shard, record)
  }

  @shard_of[record] != no_shard
}

// Adds the next record's value to its shard's list.
inline fn Index.deal<V>(self, edit values: [List<V>], record: Int, take value: V) {
  from value
  proved require @has(record) and @is_dealt(values, record)
  claim @is_dealt(values, record + 1) and identical(@dealt(values, record), some(value))
  claim every earlier in 0..record {
    identical(@dealt(values, earlier), @dealt(old values, earlier))
  }

  proof next_record(self, record)
  values[@shard_of[record]].push(value)
}

// Replaces labels with the values that they stand for.
fn Index.unlabeled<K: Key + Copy>(
  self,
  take labels: List<List<u16>>,
  seen: Map<K, ()>,
  end: ProofOnly<Int>,
) -> List<List<K>> {
  from seen
  proved require @is_dealt(labels, end) and are_below(labels, seen.size)
  claim @is_dealt(result, end)
  claim every record: Int {
    if @dealt(labels, record) is some(label) {
      identical(@dealt(result, record), some(seen.key_at(label)))
    }
  }

  var values = @empty_lists<K>()
  for shard, own in labels { add_values_of(own, seen, edit values[shard]) }

  values
}

inline fn add_values_of<K: Key + Copy>(labels: [u16], seen: Map<K, ()>, edit values: List<K>) {
  from seen
  proved require values.is_empty() and every label in labels { label < seen.size }
  claim stand_for(labels, values, seen)

  for label in labels { values.push(seen.key_at(label)) }
}

inline fn Index.prefetch<T>(self, records: [T], at: Size) {
  // If a record is in no shard, a field with no effects needn't be read from memory at all.
  is_needed = (@shard_of.get(at + lookahead) else no_shard) != no_shard
  records.prefetch((at + lookahead) * Int(is_needed))
}

// Whether every record is still in one group, with no conditions.
fn Index.is_whole(self) -> Bool {
  claim if result {
    every a in 0..@record_count() {
      every b in 0..@record_count() { @pairs(a, b) == (a != b) }
    }
  }

  proof if @shards is [only] and only.size() == @record_count() {
    lists.fills_range(only.records.items(), only.size())
  }

  @shards is [shard]
    and shard.size() == @record_count()
    and shard.groups.size == 1
    and shard.conditions.is_empty()
}

fn Index.group(edit self, take labels: List<u32>, label_count: Size) {
  proved require label_count < 1 << 32
  proved require labels.size == @record_count() and every label in labels { label < label_count }
  claim @record_count() == labels.size and every a in 0..labels.size {
    every b in 0..labels.size { @pairs(a, b) == (a != b and labels[a] == labels[b]) }
  }

  size = labels.size
  @shards = spread(labels, label_count, @tuning, edit @shard_of)
  prove every a in 0..size {
    every b in 0..size {
      @shards[@shard_of[a]].pairs(a, b) == (a != b and (old labels)[a] == (old labels)[b])
    }
  }

  note_drops(edit @shard_of, @shards, size, @tuning)
}

// Each kind of condition has a function here that hands the shards their values. These aren't
// `inline`, so they're built and proved once for each type of value, and not for each field.

fn Index.narrow_by_same_label(edit self, take labels: List<List<u32>>) {
  proved require @is_dealt(labels, @record_count())
  claim @narrows_by(old self, labels, labels, (a, b) => a == b)

  @narrow_shards(labels, none, (edit shard, own, _) => narrowing.by_same_label(edit shard, own))
  proof shard_by_shard(self, old self, old labels, old labels, (a, b) => a == b)
}

fn Index.narrow_by_different_label(edit self, take labels: List<List<u32>>) {
  proved require @is_dealt(labels, @record_count())
  claim @narrows_by(old self, labels, labels, (a, b) => a != b)

  @narrow_shards(labels, none, (edit shard, own, _) => {
    narrowing.by_labels(edit shard, :not_equal, own, none)
  })

  proof shard_by_shard(self, old self, old labels, old labels, (a, b) => a != b)
}

fn Index.narrow_by_labels(
  edit self,
  take firsts: List<List<u32>>,
  wanted: Wanted,
  take seconds: List<List<u32>>,
) {
  proved require @is_dealt(firsts, @record_count()) and @is_dealt(seconds, @record_count())
  claim @narrows_by(old self, firsts, seconds, (a, b) => wanted.is_met(a, b))

  @narrow_shards(firsts, seconds, (edit shard, own_firsts, own_seconds) => {
    narrowing.by_labels(edit shard, wanted, own_firsts, own_seconds)
  })

  proof shard_by_shard(self, old self, old firsts, old seconds, (a, b) => wanted.is_met(a, b))
}

fn Index.narrow_by_ranked_labels(edit self, take labels: List<List<u16>>, ranks: [u16]) {
  proved require ranks.size <= 1 << 16 and every rank in ranks { rank < ranks.size }
  proved require @is_dealt(labels, @record_count()) and are_below(labels, ranks.size)
  claim @narrows_by(old self, labels, labels, (a, b) => ranks_below(ranks, a, b))

  @narrow_shards(
    labels,
    none,
    (edit shard, own, _) => narrowing.by_ranked_labels(edit shard, own, ranks),
    needs: own => narrowing.are_ranked_by(own, ranks),
  )

  proof shard_by_shard(self, old self, old labels, old labels, (a, b) => ranks_below(ranks, a, b))
}

fn Index.narrow_by_values<K: Ordered + Copy>(
  edit self,
  take values: List<List<K>>,
  direction: Direction,
) {
  proved require @is_dealt(values, @record_count())
  claim @narrows_by(old self, values, values, (a, b) => direction.leads(a, false, b))

  @narrow_shards(values, none, (edit shard, own, _) => {
    narrowing.by_values(edit shard, direction, own)
  })

  proof shard_by_shard(
    self,
    old self,
    old values,
    old values,
    (a, b) => direction.leads(a, false, b),
  )
}

fn Index.narrow_by_value_pairs<K: Ordered + Copy>(
  edit self,
  take firsts: List<List<K>>,
  direction: Direction,
  allows_tie: Bool,
  take seconds: List<List<K>>,
) {
  proved require @is_dealt(firsts, @record_count()) and @is_dealt(seconds, @record_count())
  claim @narrows_by(old self, firsts, seconds, (a, b) => direction.leads(a, allows_tie, b))

  @narrow_shards(firsts, seconds, (edit shard, own_firsts, own_seconds) => {
    narrowing.by_value_pairs(edit shard, own_firsts, direction, allows_tie, own_seconds)
  })

  proof shard_by_shard(
    self,
    old self,
    old firsts,
    old seconds,
    (a, b) => direction.leads(a, allows_tie, b),
  )
}

// Narrows every shard by its own values, on all cores, and notes which records that drops. Each
// shard's values are freed as soon as it's done. A condition on one field has no second values, so
// `narrow` gets the first ones twice.
//
// This is proved apart from its callers, so `needs` has to state anything more that `narrow`
// requires of a shard's first values. It's never run.
inline fn Index.narrow_shards<V>(
  edit self,
  take firsts: List<List<V>>,
  take any_seconds: List<List<V>>?,
  narrow: pure fn(edit Shard, [V], [V]),
  needs: pure fn([V]) -> Bool = needs_nothing,
) {
  // A plain `require` keeps the indexes below in range for any type of field that an importer has.
  require firsts.size == @shards.size, (any_seconds?.size else firsts.size) == firsts.size
  proved require every own in firsts { needs(own) }
  proved require @is_dealt(firsts, @record_count())
  proved require if any_seconds is some(all) { @is_dealt(all, @record_count()) }

  // So each shard has a value for each of its members.
  prove every shard in @shards { members_below(shard, @record_count()) == shard.size() }

  has_seconds = any_seconds is not none
  var seconds = (take any_seconds) else @shards.map(_ => List<V>())
  spec (before, lefts, rights) = (@shards, firsts, seconds)
  count = @member_count()
  edit shards = @shards[..]
  parallel.each_index(shards.size, at => {
    // The shards that are done have only lost records, and the rest are untouched.
    invariant every done in 0..at { shards[done].is_part(before[done]) }
    invariant every later in at..shards.size {
      identical(shards[later], before[later])
        and identical(firsts[later], lefts[later])
        and identical(seconds[later], rights[later])
    }

    (own_firsts, own_seconds) = (firsts[at].take(), seconds[at].take())
    narrow(edit shards[at], own_firsts, if has_seconds { own_seconds[..] } else { own_firsts[..] })
  })

  proof parts_stay_named(@shard_of, before, @shards)
  note_drops(edit @shard_of, @shards, count, @tuning)
}

fn needs_nothing<V>(_values: [V]) -> Bool { true }

fn Index.member_count(self) -> Int {
  claim result == @shard_of.count(number => number != no_shard)

  proof members_are_counted(@shard_of, @shards)
  @shards.sum(shard => Int(shard.size()))
}

// Brings `shard_of` up to date, given that it names a shard for `count` records.
fn note_drops(edit shard_of: [u8], shards: [Shard], count: Int, tuning: Tuning) {
  proved require are_named(shard_of, shards)
    and count == shard_of.count(number => number != no_shard)
  claim are_shards(shards, shard_of.size) and are_homes(shard_of, shards)

  proof members_are_counted(shard_of, shards)
  if shards.sum(shard => Int(shard.size())) < count { find_homes(edit shard_of, shards, tuning) }
}

// Works out `shard_of` from the shards.
fn find_homes(edit shard_of: [u8], shards: [Shard], tuning: Tuning) {
  proved require are_shards(shards, most_items)
  claim are_homes(shard_of, shards)

  shard_of.parallel_chunks(tuning.batch_size(), (start, edit batch) => {
    invariant every record in 0..min(start, shard_of.size) {
      shard_of[record] == home(shards, record)
    }

    find_homes_from(start, edit batch, shards)
  })
}

inline fn find_homes_from(start: Size, edit batch: [u8], shards: [Shard]) {
  proved require are_shards(shards, most_items) and start <= most_items
  claim every offset in 0..batch.size { batch[offset] == home(shards, start + offset) }

  batch.fill(no_shard)
  for number, shard in shards {
    invariant every offset in 0..batch.size {
      batch[offset]
        == if home(shards, start + offset) < number {
          home(shards, start + offset)
        } else {
          no_shard
        }
    }

    spec before = batch
    shard.for_records_in(start, batch.size, (member, offset) => {
      invariant every each in 0..batch.size {
        batch[each]
          == if 0 <= place(shard.records.items(), start + each) < member {
            number
          } else {
            Int(before[each])
          }
      }

      prove 0 <= member < shard.size() and shard.records.items()[member] == start + offset
      batch[offset] = u8(number)
    })
  }
}
