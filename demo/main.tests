import system { FakeLog, FakeStdout }

test "the cheat sinks, the click goes first, and the search lends its level" {
  var stdout = FakeStdout.new()
  code = with Console = edit stdout, Log = FakeLog.new() { main() }
  expect code == 0

  printed = stdout.out.utf8_lossy()
  expect printed.contains(
    " 60ms  level 0  click ran 3ms, finished\n 63ms  level 1  cheat ran 19ms\n"
  )
  expect printed.contains("181ms  level 0  index ran 10ms on a loan\n")
  expect printed.contains(
    "191ms  level 0  index ran 9ms on a loan\n200ms  level 1  cheat ran 19ms\n"
  )
  expect printed.contains("level 1: 12 waits, mean 16.75ms, longest 40ms\n")
}
