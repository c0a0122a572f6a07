// Words and lemmas for claims about lists of numbers.

// No list can be longer than this, which is 2^48. A proof's own lists and numbers have no limit, so
// a claim that needs a size or a position to fit in an Int says that it's within this one.
internal const most_items = Size.max_items()

// The number at a position, or -1 outside the list.
internal spec fn item(numbers: [Int], at: Int) -> Int {
  if 0 <= at < numbers.size { numbers[at] } else { -1 }
}

// The first position of a number, or -1 if the list doesn't have it.
internal spec fn place(numbers: [Int], number: Int) -> Int {
  opaque

  claim result == -1 or (0 <= result < numbers.size and numbers[result] == number)
  claim every at in 0..numbers.size { numbers[at] != number or 0 <= result <= at }

  numbers.find_where(each => each == number) else -1
}

internal spec fn are_within(numbers: [Int], start: Int, end: Int) -> Bool {
  every at in 0..numbers.size { start <= numbers[at] < end }
}

internal spec fn are_distinct(numbers: [Int]) -> Bool {
  every at in 0..numbers.size { place(numbers, numbers[at]) == at }
}

internal spec fn are_ascending(numbers: [Int]) -> Bool {
  every later in 0..numbers.size {
    every earlier in 0..later { numbers[earlier] < numbers[later] }
  }
}

// Whether the first `count` numbers are below a limit, and the rest aren't.
internal spec fn counts_below(count: Int, numbers: [Int], limit: Int) -> Bool {
  0 <= count <= numbers.size
    and every at in 0..numbers.size { (at < count) == (numbers[at] < limit) }
}

internal spec fn is_in(numbers: [Int], number: Int) -> Bool { place(numbers, number) >= 0 }

internal spec fn is_subset(part: [Int], whole: [Int]) -> Bool {
  every at in 0..part.size { is_in(whole, part[at]) }
}

// The numbers at some positions.
internal spec fn picked(numbers: [Int], positions: [Int]) -> [Int] {
  opaque

  claim result.size == positions.size
  claim every at in 0..result.size { result[at] == item(numbers, positions[at]) }

  positions.map(at => item(numbers, at))
}

internal fn pick(numbers: [Int], positions: [Int]) -> List<Int> {
  proved require are_within(positions, 0, numbers.size)
  claim result == picked(numbers, positions)

  positions.map(at => numbers[at])
}

// Whether a list has each number below `size` once, and no other.
internal spec fn is_shuffle(numbers: [Int], size: Int) -> Bool {
  numbers.size == size
    and are_within(numbers, 0, size)
    and are_distinct(numbers)
    and every number in 0..size { place(numbers, number) >= 0 }
}

// With no repeats, there's no room to leave a number out.
internal proof fn fills_range(numbers: [Int], size: Int) {
  require numbers.size == size, are_within(numbers, 0, size), are_distinct(numbers)
  claim is_shuffle(numbers, size)

  pigeonhole_in_range(numbers, number => number, 0, size)
}

internal proof fn ascending_spreads(numbers: [Int]) {
  require are_ascending(numbers)
  claim every later in 0..numbers.size {
    every earlier in 0..later { numbers[later] - numbers[earlier] >= later - earlier }
  }

  if numbers.size > 1 { ascending_spreads(numbers[..numbers.size - 1]) }
}

internal proof fn same_numbers(numbers: [Int], others: [Int]) {
  require is_permutation(numbers, others), are_distinct(others)
  claim numbers.size == others.size and are_distinct(numbers)
  claim is_subset(numbers, others) and is_subset(others, numbers)
}

internal proof fn picks_distinct(numbers: [Int], positions: [Int]) {
  require are_distinct(numbers), are_distinct(positions), are_within(positions, 0, numbers.size)
  claim are_distinct(picked(numbers, positions)) and is_subset(picked(numbers, positions), numbers)
}

// A higher limit has at least as many numbers below it.
proof fn counts_grow(count: Int, other_count: Int, numbers: [Int], limit: Int, other_limit: Int) {
  about counts_below(count, numbers, limit), counts_below(other_count, numbers, other_limit)
  claim if counts_below(count, numbers, limit)
      and counts_below(other_count, numbers, other_limit)
      and limit <= other_limit {
    count <= other_count
  }
}

internal proof fn range_places(start: Int, end: Int) {
  spec numbers = range_list(start, end)
  claim every number in start..end { place(numbers, number) == number - start } by {
    prove numbers[number - start] == number
  }
}

internal proof fn ascending_fills(numbers: [Int], size: Int) {
  require are_ascending(numbers), are_within(numbers, 0, size), numbers.size >= size >= 0
  claim numbers.size == size and every at in 0..size { numbers[at] == at }

  ascending_spreads(numbers)
}

internal proof fn joined_places(front: [Int], back: [Int]) {
  claim every number: Int {
    place(front + back, number)
      == if is_in(front, number) or not is_in(back, number) {
        place(front, number)
      } else {
        front.size + place(back, number)
      }
  }
}

internal proof fn members_count(numbers: [Int], size: Int) {
  require are_distinct(numbers), are_within(numbers, 0, size), size >= 0
  claim range_list(0, size).count(number => is_in(numbers, number)) == numbers.size

  spec members = range_list(0, size).filter(number => is_in(numbers, number))
  prove every number in numbers { members.has(number) } by {
    prove range_list(0, size)[number] == number
  }

  pigeonhole(members, number => number, numbers)
  pigeonhole(numbers, number => number, members)
}
