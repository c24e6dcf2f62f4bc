import system { FakeLog, FakeStdout }

test "the map follows the fingers, coasts and is caught" {
  var stdout = FakeStdout.new()
  code = with Console = edit stdout, Log = FakeLog.new() { main() }
  expect code == 0
  expect stdout.out.utf8_lossy().lines() == [
    "360 ms: select (51, 50)",
    "1050 ms: view began: 1x, corner at (100, 0)",
    "1100 ms: view moved: 1x, corner at (100, 0)",
    "1150 ms: view moved: 2x, corner at (150, 50)",
    "1200 ms: view moved: 2x, corner at (150, 50)",
    "1250 ms: view ended: 2x, corner at (150, 50)",
    "2200 ms: zoom in to 4x",
    "3500 ms: pin (210, 100)",
    "5100 ms: view began: 4x, corner at (200, 75)",
    "5100 ms: view coasting: 4x, corner at (200, 75)",
    "5116 ms: view coasting: 4x, corner at (203.94, 75)",
    "5132 ms: view coasting: 4x, corner at (207.74, 75)",
    "5140 ms: view moved: 4x, corner at (209.6, 75)",
    "5200 ms: view ended: 4x, corner at (209.6, 75)",
    "6100 ms: view began: 4x, corner at (209.6, 78)",
    "6100 ms: view coasting: 4x, corner at (209.6, 78)",
    "6116 ms: view coasting: 4x, corner at (209.6, 78.42)",
    "6132 ms: view coasting: 4x, corner at (209.6, 78.7)",
    "6148 ms: view coasting: 4x, corner at (209.6, 78.86)",
    "6164 ms: view ended: 4x, corner at (209.6, 78.9)",
  ]
}
