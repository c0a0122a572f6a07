part of listing

proof fn spans_left(panel: Panel, start: Int, records: [Int], pivot: Int, partner: Int) {
  require 0 <= start <= panel.spans.size
  decreases panel.spans.size - start

  spec (slot, at) = (place(records, pivot), place(panel.others, place(records, partner)))
  claim times_from(panel, start, records, pivot, partner)
    == if pivot != partner and panel.passes(slot, at) {
      times_covered(panel.spans[start..], slot, at)
    } else {
      0
    }

  if start < panel.spans.size { spans_left(panel, start + 1, records, pivot, partner) }
}

proof fn found_once(records: [Int], start: Int, end: Int, record: Int, at: Int) {
  require start <= end, every each in start..end { (item(records, each) == record) == (each == at) }
  decreases end - start
  claim times_between(records, start, end, record) == Int(start <= at < end)

  if start < end { found_once(records, start, end - 1, record, at) }
}

spec fn Walk.shards_left(self) -> Int { max(@index.shards.size - @shard, 0) }

spec fn Walk.groups_left(self) -> Int {
  (@index.shards.get(@shard)?.groups.size else 0) - @groups_begun
}

spec fn Walk.is_past(self, earlier: Walk) -> Bool {
  if @shards_left() != earlier.shards_left() { return @shards_left() < earlier.shards_left() }
  if @groups_left() != earlier.groups_left() { return @groups_left() < earlier.groups_left() }
  @search.steps_left < earlier.search.steps_left
}
