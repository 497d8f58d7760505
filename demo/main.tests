import system { FakeLog, FakeStdout }

test "the upgrade is refused once, and then ends with every session intact" {
  var stdout = FakeStdout.new()
  code = with Console = edit stdout, Log = FakeLog.new() { main() }
  printed = stdout.out.utf8_lossy()
  expect code == 0
  expect printed.contains("Refused, because of the block at 400.\n")
  expect printed.ends_with("20 of 20 sessions are intact.\n")
}
