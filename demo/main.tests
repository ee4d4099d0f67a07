import system { FakeLog, FakeStdout }

test "the demo pools three estimates and shows where they differ" {
  var stdout = FakeStdout.new()
  code = with Console = edit stdout, Log = FakeLog.new() { main() }
  printed = stdout.out.utf8_lossy()
  expect code == 0
  expect printed.contains("Ann        4.0   8.0  12.0  15.5\n")
  expect printed.contains("Ann says it's at most 20, and Bob gives 19.7% to values beyond that\n")
  expect printed.contains("Refused: statement 2 (the 90% point is 12) conflicts with statement 3")
}
