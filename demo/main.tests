import system { FakeLog, FakeStdout }

test "the demo shows an exact record, and then both kinds of estimate" {
  var stdout = FakeStdout.new()
  code = with Console = edit stdout, Log = FakeLog.new() { main() }
  printed = stdout.out.utf8_lossy()
  expect code == 0
  expect printed.contains("10 lost: exact") and printed.count("a plain estimate") == 3
  expect printed.count("a smooth estimate") == 3
}
