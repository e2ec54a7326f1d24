import system { FakeLog, FakeStdout }

test "the choir loses a comma if it may, and otherwise gives up some intervals" {
  var stdout = FakeStdout.new()
  expect (with Console = edit stdout, Log = FakeLog.new() { main() }) == 0

  printed = stdout.out.utf8_lossy()
  (free, bounded) = printed.cut_text("With the drift kept within 15.00:")
  expect free.contains("C    -18.59   -16.63~  -32.28   -18.59   -21.52\n")
  expect not free.contains("narrow") and not free.contains("wide")
  expect bounded is some(rest)
    and rest.contains("-15.00\n     bass and soprano: fifth, 2.71 narrow\n")
}
