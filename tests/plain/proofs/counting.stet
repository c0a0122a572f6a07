part of counting

// What `Blocks.next` claims of each pair also holds for a first's total.
proof fn one_block_fewer(
  before: Blocks,
  after: Blocks,
  block: Block,
  relation: Relation,
  first: Int,
) {
  require block.is_valid(relation)
  require every second in 0..relation.second_count {
    before.times_left(relation, first, second)
      == after.times_left(relation, first, second) + Int(block.finds(relation, first, second))
  }

  claim left_in(before, relation, first)
    == left_in(after, relation, first) + found_in(block, relation, first)

  count_by_position(
    block.seconds,
    relation.second_count,
    second => relation.is_met_from(block.met, first, second),
  )
  prove found_in(block, relation, first)
    == range_list(0, relation.second_count).count(second => block.finds(relation, first, second))
}

proof fn count_by_position(positions: [Int], size: Int, passes: fn(Int) -> Bool) {
  require are_positions(positions, size)
  claim positions.count(passes) == range_list(0, size).count(at => positions.has(at) and passes(at))

  if positions.last() is some(last) {
    rest = positions[..positions.size - 1]
    count_by_position(rest, size, passes)
    count_differs_at(
      range_list(0, size),
      last,
      at => positions.has(at) and passes(at),
      at => rest.has(at) and passes(at),
    )
  }
}
