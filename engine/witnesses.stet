// Finds, for every record at once, the earliest of some chosen records that it conflicts with.
import parallel
import ./index as indexing { Index }
import ./lists
import ./picking
import ./shards { Shard }
import ./tuning { Tuning }

// This comes after every position.
pub const nobody = Int.max_value()

// Returns, for each record, the earliest chosen record that it is or conflicts with, or `nobody`.
internal fn earliest(indexes: [read Index], chosen: [Bool]) -> List<Int> {
  var found = List.filled_by(chosen.size, record => if chosen[record] { record } else { nobody })
  for index in indexes { lower_under(index, chosen, edit found) }

  found
}

fn lower_under(index: Index, chosen: [Bool], edit found: [Int]) {
  parts = parallel.filled_by(
    index.shards.size,
    number => earliest_in(index.shards[number], index.tuning, chosen),
  )
  for number, shard in index.shards { lower_members(shard, parts[number], edit found) }
}

fn lower_members(shard: Shard, by_member: [Int], edit found: [Int]) {
  shard.records.for_each((member, record) => {
    found[record] = min(found[record], by_member[member])
  })
}

// Does what `earliest` does, for one shard's members.
fn earliest_in(shard: Shard, tuning: Tuning, chosen: [Bool]) -> List<Int> {
  turns = shard.records_by_slot().map(record => if chosen[record] { record } else { nobody })
  if turns.all(turn => turn == nobody) { return turns }

  lists.pick(picking.earliest_turns(shard, tuning, turns), shard.slots.unpack(0, shard.size()))
}
