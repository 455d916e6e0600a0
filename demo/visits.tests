import system { FakeLog, FakeStdout }

test "it prints each output" {
  var stdout = FakeStdout.new()
  code = with Console = edit stdout, Log = FakeLog.new() { main() }
  expect code == 0
  expect stdout.out.utf8_lossy().lines() == [
    "+ fox 0..10, up to 1 (on_time)",
    "+ fox 16..26, up to 2 (on_time)",
    "restarting",
    "- fox 0..10, up to 1 (on_time)",
    "- fox 16..26, up to 2 (on_time)",
    "+ fox 0..26, up to 3 (late)",
    "! badger at minute -5: it's behind the watermark by more than the allowed lateness",
    "- fox 0..26, up to 3 (late)",
    "+ fox 0..26, up to 3 (final)",
    "+ badger 30..40, up to 1 (final)",
  ]
}
