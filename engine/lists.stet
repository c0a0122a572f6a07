// Words for claims about lists of numbers. None of this is built.

// The number at a position, or -1 outside the list.
internal spec fn item(numbers: [Int], at: Int) -> Int {
  if 0 <= at < numbers.size { numbers[at] } else { -1 }
}

// The first position of a number, or -1 if the list doesn't have it.
internal spec fn place(numbers: [Int], number: Int) -> Int {
  opaque

  claim result == -1 or (0 <= result < numbers.size and numbers[result] == number)
  claim every at in 0..numbers.size { numbers[at] != number or 0 <= result <= at }

  numbers.find_where(each => each == number) else -1
}

internal spec fn are_within(numbers: [Int], start: Int, end: Int) -> Bool {
  every at in 0..numbers.size { start <= numbers[at] < end }
}

internal spec fn are_distinct(numbers: [Int]) -> Bool {
  every at in 0..numbers.size { place(numbers, numbers[at]) == at }
}

internal spec fn are_ascending(numbers: [Int]) -> Bool {
  every later in 0..numbers.size {
    every earlier in 0..later { numbers[earlier] < numbers[later] }
  }
}

// Whether a list has each number below `size` once, and no other.
internal spec fn is_shuffle(numbers: [Int], size: Int) -> Bool {
  numbers.size == size
    and are_within(numbers, 0, size)
    and are_distinct(numbers)
    and every number in 0..size { place(numbers, number) >= 0 }
}

// With no repeats, there's no room to leave a number out.
internal proof fn fills_range(numbers: [Int], size: Int) {
  require numbers.size == size, are_within(numbers, 0, size), are_distinct(numbers)
  claim is_shuffle(numbers, size)

  pigeonhole_in_range(numbers, number => number, 0, size)
}

internal proof fn ascending_spreads(numbers: [Int]) {
  require are_ascending(numbers)
  claim every later in 0..numbers.size {
    every earlier in 0..later { numbers[later] - numbers[earlier] >= later - earlier }
  }

  if numbers.size > 1 {
    ascending_spreads(numbers[..numbers.size - 1])
    prove numbers[numbers.size - 2] < numbers[numbers.size - 1]
  }
}
