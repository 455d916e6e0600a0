import system { FakeLog, FakeStdout }

test "it prints each output" {
  var stdout = FakeStdout.new()
  with Console = edit stdout, Log = FakeLog.new() { main() }
  expect stdout.out.utf8_lossy().lines() == [
    "bill ann for 120 bytes from 1970-01-01T00:00:00.000Z",
    "set aside 3 bytes of ann: too_late",
    "bill bo for 9 bytes from 1970-01-01T01:00:00.000Z",
  ]
}
