import system { FakeLog, FakeStdout }

test "the post office gets its allotment once the notice has run out" {
  var stdout = FakeStdout.new()
  code = with Console = edit stdout, Log = FakeLog.new() { main() }
  expect code == 0
  printed = stdout.out.utf8_lossy()
  expect printed.contains("  303 will be bumped at 2027-01-15T11:00:00.000Z\n")
  expect printed.contains("At 2027-01-15T11:00:00.000Z:\n  303 is bumped\n  401 is confirmed\n")
}
