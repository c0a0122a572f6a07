import system { FakeStdout }

test "the demo blames the two mistyped orders" {
  var stdout = FakeStdout.new()
  with Console = edit stdout { main() }
  expect stdout.out.utf8_lossy() == """
    A larger order costs less: 2
      103 and 101
      103 and 102
    One postcode is in two cities: 2
      101 and 104
      104 and 105
    Suspects: [104, 103]

    """
}
