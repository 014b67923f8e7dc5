import system { FakeLog, FakeStdout }

test "the demo finds the outline's four corners and its top side" {
  var stdout = FakeStdout.new()
  code = with Console = edit stdout, Log = FakeLog.new() { main() }
  expect code == 0
  printed = stdout.out.utf8_lossy()
  expect printed.count("@ ") == 4
  expect printed.contains("(2, 1) to (24, 2) is straight, heading (22, 1)\n")
}
