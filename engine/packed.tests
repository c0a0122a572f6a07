fn check_holds(packed: Packed, numbers: [Int]) {
  expect List.filled_by(packed.size(), at => packed.get(at)) == numbers

  var visited = List<(Int, Int)>()
  packed.for_each((at, number) => visited.push((at, number)))
  expect visited == List.filled_by(numbers.size, at => (at, numbers[at]))

  expect packed.unpack(1, 3) == numbers[1..3]
  expect packed.gather([2, 1]) == [numbers[2], numbers[1]]
  expect packed.pick([2, 1]).gather([0, 1]) == [numbers[2], numbers[1]]
}

test "numbers on either side of each width's limit are kept" {
  numbers = [7, (1 << each(16, 32, 60)) + each(-1, 0), 0]
  check_holds(Packed.of(numbers), numbers)
}

test "a counting list holds its own positions" { check_holds(:counting(3), [0, 1, 2]) }

expect Packed.of([65_535]) is :short(_) and Packed.of([65_536]) is :medium(_)

test "the numbers below a limit are counted" {
  last = 1 << each(8, 16, 32)
  packed = Packed.of([2, 5, last])
  expect [0, 2, 3, last, last + 1].map(limit => packed.count_below(limit)) == [0, 0, 1, 2, 3]
}

test "the numbers below a limit are counted in a long list, however it's spread" {
  power = each(1, 2, 4)
  numbers = List.filled_by(100, at => 3 * at.pow(power))
  packed = Packed.of(numbers)
  for at, number in numbers {
    expect packed.count_below(number) == at and packed.count_below(number + 1) == at + 1
  }
}
