// A rule's conditions, with the records' values replaced by ranks, so that searches only deal in
// integers. Ranks are listed by slot (see shards.stet), and only compare within a group.
import ./packed { Packed }

// How one rank has to compare with another.
pub table Wanted | allows_less: Bool | allows_tie: Bool | allows_greater: Bool {
  equal          | false             | true             | false
  not_equal      | true              | false            | true
  less           | true              | false            | false
  greater        | false             | false            | true
}

internal inline fn Wanted.allows(self, rank: Int, other_rank: Int) -> Bool {
  match self {
    :equal => rank == other_rank
    :not_equal => rank != other_rank
    :less => rank < other_rank
    :greater => rank > other_rank
  }
}

// One condition, with each slot's rank as the first of a pair and as the second. A condition on one
// field has the same ranks for both. Every inequality is ranked so that it wants `:less`.
pub data Condition { wanted: Wanted, first_ranks: Packed, own_second_ranks: Packed? }

internal fn Condition.second_ranks(self) -> read Packed {
  if @own_second_ranks is some(ranks) { ranks } else { @first_ranks }
}

internal fn Condition.holds(self, first: Int, second: Int) -> Bool {
  @wanted.allows(@first_ranks.get(first), @second_ranks().get(second))
}

// Returns the condition for just some slots, numbered by their places in that list.
internal fn Condition.pick(self, slots: [Int]) -> Condition {
  Condition {
    wanted: @wanted,
    first_ranks: @first_ranks.pick(slots),
    own_second_ranks: @own_second_ranks.map(ranks => ranks.pick(slots)),
  }
}

// A search goes through some slots, its *pivots*, and finds the *others* that each one matches.
// This says which record of the pair a pivot is.
pub type Role = first | second

// A condition as a pivot sees it.
pub data Test { wanted: Wanted, pivot_ranks: read Packed, other_ranks: read Packed }

internal fn Condition.test(self, role: Role) -> Test {
  match role {
    :first => Test { wanted: @wanted, pivot_ranks: @first_ranks, other_ranks: @second_ranks() }
    :second => Test {
      wanted: flipped(@wanted),
      pivot_ranks: @second_ranks(),
      other_ranks: @first_ranks,
    }
  }
}

internal inline fn Test.passes(self, pivot: Int, other: Int) -> Bool {
  @wanted.allows(@pivot_ranks.get(pivot), @other_ranks.get(other))
}

table flipped(wanted: Wanted) -> Wanted {
  :equal     => :equal
  :not_equal => :not_equal
  :less      => :greater
  :greater   => :less
}
