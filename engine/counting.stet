// Counts violations without listing them.
import parallel
import ./index as indexes { Index }
import ./search as searching { Search }
import ./shards { Shard }
import ./tuning { Tuning }

pub fn count(index: Index) -> Int {
  parallel.map(index.shards, shard => count_in(shard, index.tuning)).sum()
}

fn count_in(shard: Shard, tuning: Tuning) -> Int {
  var total = 0, search = Search(tuning)
  for group in shard.groups {
    total -= search.add_group(shard, group, _ => true, _ => true).size
    while search.next() is some(panel) { total += panel.count() }
  }

  total
}
