import system { FakeLog, FakeStdout }

test "the demo does its sums and wins its game" {
  var stdout = FakeStdout.new()
  with Console = edit stdout, Log = FakeLog.new() { _ = main() }
  expect stdout.out.utf8_lossy().trim_end() == """
    a               1000010100 = 100
    b                  1010101 = 33
    a + b           1010010010 = 133
    a - b            100010101 = 67
    a * b    10010001000100101 = 3300
    a * phi        10000100101 = 161
    10^50 * phi = 161803398874989484820458683436563811772030917980576

    The piles are 10, 25
    Ada takes 19 from second: 10, 6
    Ben takes 1 from first: 9, 6
    Ada takes 2 from both: 7, 4
    Ben takes 1 from first: 6, 4
    Ada takes 1 from both: 5, 3
    Ben takes 1 from first: 4, 3
    Ada takes 2 from both: 2, 1
    Ben takes 1 from first: 1, 1
    Ada takes 1 from both: 0, 0
    Ada wins
    """
}
