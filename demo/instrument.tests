import system { FakeLog, FakeStdout }

test "one finger strikes while another slides" {
  var stdout = FakeStdout.new()
  code = with Console = edit stdout, Log = FakeLog.new() { main() }
  expect code == 0
  expect stdout.out.utf8_lossy().lines() == [
    "20 ms: slide began on key 2 at 25.0 keys a second",
    "30 ms: strike began on key 0",
    "90 ms: slide moved on key 3 at 12.5 keys a second",
    "150 ms: slide ended on key 4 at 14.3 keys a second",
    "400 ms: strike ended on key 0",
  ]
}
