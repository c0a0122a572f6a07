fn rising_run(values: [Int], most_left_out: Int) -> (List<Int>, List<Int>)? {
  long_run(values.size, most_left_out, (a, b) => values[a] <= values[b])
}

expect rising_run([1, 2, 90, 3, 3, 4], 2) == ([0, 1, 4, 5], [2, 3])
expect rising_run([1, 2, 90, 3, 3, 4], 1) is none
expect rising_run([], 0) == ([], [])
