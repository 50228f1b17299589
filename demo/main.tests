import system { FakeLog, FakeStdout }

test "the correct server passes, and the other is caught" {
  var stdout = FakeStdout.new()
  with Console = edit stdout, Log = FakeLog.new() { main() }
  printed = stdout.out.utf8_lossy()
  expect printed.starts_with("passed: 4 definite, 4 possible, 1 untested\n")
  expect printed.contains("\nFAILED: unexpected silence; allowed: output answer; ")
}
