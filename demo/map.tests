import system { FakeLog, FakeStdout }

test "the map follows the fingers" {
  var stdout = FakeStdout.new()
  code = with Console = edit stdout, Log = FakeLog.new() { main() }
  expect code == 0
  expect stdout.out.utf8_lossy().lines() == [
    "360 ms: select (51, 50)",
    "1050 ms: view began: 1x, corner at (100, 0)",
    "1100 ms: view moved: 1x, corner at (100, 0)",
    "1150 ms: view moved: 2x, corner at (150, 50)",
    "1200 ms: view moved: 2x, corner at (150, 50)",
    "1250 ms: view ended: 2x, corner at (150, 50)",
    "2200 ms: zoom in to 4x",
    "3500 ms: pin (210, 100)",
  ]
}
