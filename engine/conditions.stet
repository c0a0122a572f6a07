// A rule's conditions, with the records' values replaced by ranks, so that searches only deal in
// integers. Ranks are listed by slot (see shards.stet), and only compare within a group.
import ./packed { Packed }

// How one rank has to compare with another.
pub table Wanted | allows_less: Bool | allows_tie: Bool | allows_greater: Bool {
  equal          | false             | true             | false
  not_equal      | true              | false            | true
  less           | true              | false            | false
  greater        | false             | false            | true
}

pub inline fn Wanted.allows(self, rank: Int, other_rank: Int) -> Bool {
  match self {
    :equal => rank == other_rank
    :not_equal => rank != other_rank
    :less => rank < other_rank
    :greater => rank > other_rank
  }
}

// One condition, with each slot's rank as the first of a pair and as the second. A condition on one
// field has the same ranks for both. Every inequality is ranked so that it wants `:less`.
pub data Condition { wanted: Wanted, first_ranks: Packed, own_second_ranks: Packed? }

pub fn Condition.second_ranks(self) -> read Packed {
  if @own_second_ranks is some(ranks) { ranks } else { @first_ranks }
}

pub fn Condition.holds(self, first: Int, second: Int) -> Bool {
  @wanted.allows(@first_ranks.get(first), @second_ranks().get(second))
}

// Returns the condition for just some slots, numbered by their places in that list.
pub fn Condition.pick(self, slots: [Int]) -> Condition {
  Condition {
    wanted: @wanted,
    first_ranks: @first_ranks.pick(slots),
    own_second_ranks: @own_second_ranks.map(ranks => ranks.pick(slots)),
  }
}
