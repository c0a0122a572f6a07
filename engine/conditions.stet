// A rule's conditions, with the records' values replaced by ranks, so that searches only deal in
// integers. Ranks are listed by slot (see shards.stet), and only compare within a group.
import ./lists { are_within }
import ./packed { Packed }

// How one rank has to compare with another.
pub table Wanted | allows_less: Bool | allows_tie: Bool | allows_greater: Bool {
  equal          | false             | true             | false
  not_equal      | true              | false            | true
  less           | true              | false            | false
  greater        | false             | false            | true
}

internal spec fn Wanted.is_met(self, rank: Int, other_rank: Int) -> Bool {
  if rank < other_rank {
    @allows_less
  } else if rank == other_rank {
    @allows_tie
  } else {
    @allows_greater
  }
}

internal inline fn Wanted.allows(self, rank: Int, other_rank: Int) -> Bool {
  claim result == @is_met(rank, other_rank)

  match self {
    :equal => rank == other_rank
    :not_equal => rank != other_rank
    :less => rank < other_rank
    :greater => rank > other_rank
  }
}

// One condition, with each slot's rank as the first of a pair and as the second. A condition on one
// field has the same ranks for both. Every inequality is ranked so that it wants `:less`.
pub data Condition { wanted: Wanted, first_ranks: Packed, own_second_ranks: Packed? }

internal fn Condition.second_ranks(self) -> read Packed {
  if @own_second_ranks is some(ranks) { ranks } else { @first_ranks }
}

internal spec fn Condition.first_rank(self, slot: Int) -> Int { @first_ranks.at(slot) }

internal spec fn Condition.second_rank(self, slot: Int) -> Int { @second_ranks().at(slot) }

// Whether it has ranks for just the slots below `size`.
internal spec fn Condition.is_valid(self, size: Int) -> Bool {
  are_ranks(@first_ranks.items(), size) and are_ranks(@second_ranks().items(), size)
}

internal spec fn have_ranks(conditions: [Condition], slots: [Int]) -> Bool {
  size = conditions.first()?.first_ranks.size() else return true
  are_within(slots, 0, size) and every condition in conditions { condition.is_valid(size) }
}

internal spec fn are_ranks(ranks: [Int], size: Int) -> Bool {
  ranks.size == size and every slot in 0..size { ranks[slot] >= 0 }
}

internal spec fn Condition.is_met(self, first: Int, second: Int) -> Bool {
  opaque
  @wanted.is_met(@first_rank(first), @second_rank(second))
}

internal spec fn all_met(conditions: [Condition], first: Int, second: Int) -> Bool {
  every condition in conditions { condition.is_met(first, second) }
}

// Whether this is another condition, with that one's `slots[at]` as its slot `at`.
internal spec fn Condition.is_taken_from(self, other: Condition, slots: [Int]) -> Bool {
  @is_valid(slots.size) and every a in 0..slots.size {
    every b in 0..slots.size { @is_met(a, b) == other.is_met(slots[a], slots[b]) }
  }
}

internal spec fn are_taken_from(
  conditions: [Condition],
  others: [Condition],
  slots: [Int],
) -> Bool {
  conditions.size == others.size
    and every at in 0..conditions.size { conditions[at].is_taken_from(others[at], slots) }
}

internal fn Condition.holds(self, first: Int, second: Int) -> Bool {
  proved require 0 <= first < @first_ranks.size() and 0 <= second < @second_ranks().size()
  claim result == @is_met(first, second)

  @wanted.allows(@first_ranks.get(first), @second_ranks().get(second))
}

// Returns the condition for just some slots, numbered by their places in that list.
internal fn Condition.pick(self, slots: [Int]) -> Condition {
  proved require @is_valid(@first_ranks.size()) and are_within(slots, 0, @first_ranks.size())
  claim result.is_taken_from(self, slots)

  Condition {
    wanted: @wanted,
    first_ranks: @first_ranks.pick(slots),
    own_second_ranks: @own_second_ranks.map(ranks => ranks.pick(slots)),
  }
}

// A search goes through some slots, its *pivots*, and finds the *others* that each one matches.
// This says which record of the pair a pivot is.
pub type Role = first | second

// A condition as a pivot sees it.
pub data Test { wanted: Wanted, pivot_ranks: read Packed, other_ranks: read Packed }

internal spec fn Test.is_valid(self, size: Int) -> Bool {
  are_ranks(@pivot_ranks.items(), size) and are_ranks(@other_ranks.items(), size)
}

internal spec fn Test.is_passed(self, pivot: Int, other: Int) -> Bool {
  opaque
  @wanted.is_met(@pivot_ranks.at(pivot), @other_ranks.at(other))
}

internal spec fn all_passed(tests: [Test], pivot: Int, other: Int) -> Bool {
  every test in tests { test.is_passed(pivot, other) }
}

internal spec fn Condition.is_met_as(self, role: Role, pivot: Int, other: Int) -> Bool {
  if role is :first { @is_met(pivot, other) } else { @is_met(other, pivot) }
}

internal fn Condition.test(self, role: Role) -> Test {
  claim if @is_valid(@first_ranks.size()) { result.is_valid(@first_ranks.size()) }
  claim every pivot: Int, other: Int {
    result.is_passed(pivot, other) == @is_met_as(role, pivot, other)
  }

  match role {
    :first => Test { wanted: @wanted, pivot_ranks: @first_ranks, other_ranks: @second_ranks() }
    :second => Test {
      wanted: flipped(@wanted),
      pivot_ranks: @second_ranks(),
      other_ranks: @first_ranks,
    }
  }
}

internal inline fn Test.passes(self, pivot: Int, other: Int) -> Bool {
  proved require 0 <= pivot < @pivot_ranks.size() and 0 <= other < @other_ranks.size()
  claim result == @is_passed(pivot, other)

  @wanted.allows(@pivot_ranks.get(pivot), @other_ranks.get(other))
}

table flipped(wanted: Wanted) -> Wanted {
  :equal     => :equal
  :not_equal => :not_equal
  :less      => :greater
  :greater   => :less
}
