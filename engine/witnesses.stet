// Finds, for every record at once, the earliest of some chosen records that it conflicts with.
import parallel
import ./clashes { are_over, clash }
import ./index as indexing { Index }
import ./lists { are_within, pick, place }
import ./shards { Shard }
import ./tuning { Tuning }

// This comes after every position.
pub const nobody = Int.max_value()

// Whether `found` is the earliest chosen record that a record is or meets, or `nobody` if there's
// none.
internal spec fn is_earliest(
  found: Int,
  chosen: [Bool],
  record: Int,
  meets: fn(Int) -> Bool,
) -> Bool {
  (found == nobody
      or (0 <= found < chosen.size and chosen[found] and (found == record or meets(found))))
    and every other in 0..chosen.size {
      found <= other or not (chosen[other] and (other == record or meets(other)))
    }
}

internal spec fn are_earliest(found: [Int], indexes: [read Index], chosen: [Bool]) -> Bool {
  found.size == chosen.size and every record in 0..found.size {
    is_earliest(found[record], chosen, record, other => clash(indexes, record, other))
  }
}

// Whether each record has the earlier of what it had, and the earliest chosen one that it's paired
// with.
spec fn are_lowered(
  found: [Int],
  before: [Int],
  chosen: [Bool],
  pairs: fn(Int, Int) -> Bool,
) -> Bool {
  found.size == chosen.size and before.size == chosen.size and every a, now in found {
    (now == before[a]
        or (now < before[a]
          and chosen.get(now) == true
          and (now == a or pairs(a, now) or pairs(now, a))))
      and every b in 0..chosen.size { now <= b or not (chosen[b] and (pairs(a, b) or pairs(b, a))) }
  }
}

spec fn are_earliest_in(by_member: [Int], shard: Shard, chosen: [Bool]) -> Bool {
  by_member.size == shard.size() and every member, a in shard.records.items() {
    is_earliest(by_member[member], chosen, a, b => shard.pairs(a, b) or shard.pairs(b, a))
  }
}

// Returns, for each record, the earliest chosen record that it is or conflicts with, or `nobody`.
internal fn earliest(indexes: [read Index], chosen: [Bool]) -> List<Int> {
  proved require are_over(indexes, chosen.size)
  claim are_earliest(result, indexes, chosen)

  var found = List.filled_by(chosen.size, record => if chosen[record] { record } else { nobody })
  for done, index in indexes {
    invariant are_earliest(found, indexes[..done], chosen)

    lower_under(index, chosen, edit found)
    prove every a: Int, b: Int {
      clash(indexes[..done + 1], a, b)
        == (clash(indexes[..done], a, b) or index.pairs(a, b) or index.pairs(b, a))
    }
  }

  found
}

fn lower_under(index: Index, chosen: [Bool], edit found: [Int]) {
  proved require index.record_count() == chosen.size and found.size == chosen.size
  claim are_lowered(found, old found, chosen, (a, b) => index.pairs(a, b))

  parts = parallel.filled_by(
    index.shards.size,
    number => earliest_in(index.shards[number], index.tuning, chosen),
  )

  for number, shard in index.shards {
    invariant are_lowered(found, old found, chosen, (a, b) => any done in 0..number {
      index.shards[done].pairs(a, b)
    })

    lower_members(shard, parts[number], proof_only(chosen), edit found)
  }
}

fn lower_members(shard: Shard, by_member: [Int], chosen: ProofOnly<List<Bool>>, edit found: [Int]) {
  proved require shard.is_numbered() and are_within(shard.records.items(), 0, found.size)
  proved require found.size == chosen.size and are_earliest_in(by_member, shard, chosen)
  claim are_lowered(found, old found, chosen, (a, b) => shard.pairs(a, b))

  shard.records.for_each((member, record) => {
    invariant every each in 0..found.size {
      at = place(shard.records.items(), each)
      found[each]
        == if 0 <= at < member { min((old found)[each], by_member[at]) } else { (old found)[each] }
    }

    found[record] = min(found[record], by_member[member])
  })
}

// Does what `earliest` does, for one shard's members.
fn earliest_in(shard: Shard, tuning: Tuning, chosen: [Bool]) -> List<Int> {
  proved require shard.is_valid() and are_within(shard.records.items(), 0, chosen.size)
  claim are_earliest_in(result, shard, chosen)

  proof shard.numbering()

  // A chosen record's key is its position, so the least key names the earliest one.
  keys = shard.records_by_slot().map(record => if chosen[record] { record } else { nobody })
  if keys.all(key => key == nobody) { return keys }

  by_slot = clashes.least_keys(shard, tuning, keys)
  prove every a in 0..chosen.size {
    every b in 0..chosen.size {
      if chosen[b] and (shard.pairs(a, b) or shard.pairs(b, a)) {
        by_slot[shard.slot_for(a)] <= keys[shard.slot_for(b)]
      }
    }
  }

  pick(by_slot, shard.slots.unpack(0, shard.size()))
}
