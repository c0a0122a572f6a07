fn rising_run(values: [Int], most_cut: Int) -> List<Int>? {
  outside(values, try find_gaps(values.size, most_cut, (a, b) => values[a] <= values[b]))
}

expect rising_run([1, 2, 90, 3, 3, 4], 2) == [1, 2, 3, 4]
expect rising_run([1, 2, 90, 3, 3, 4], 1) is none
expect rising_run([1, 80, 90, 2, 3, 4], 4) == [1, 4]

test "the values outside the gaps are always in order" (values: List<Int>) {
  expect rising_run(values, values.size) is some(run) and run.is_sorted()
}
