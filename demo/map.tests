import system { FakeLog, FakeStdout }

test "the map follows the fingers, coasts and is caught" {
  var stdout = FakeStdout.new()
  code = with Console = edit stdout, Log = FakeLog.new() { main() }
  expect code == 0
  expect stdout.out.utf8_lossy().lines() == [
    "360 ms: select (51, 50)",
    "1050 ms: view began: 1x, corner at (100, 0)",
    "1100 ms: view moved: 1x, corner at (100, 0)",
    "1150 ms: view moved: 2x, corner at (150, 50)",
    "1200 ms: view moved: 2x, corner at (150, 50)",
    "1250 ms: view ended: 2x, corner at (150, 50)",
    "2200 ms: zoom in to 4x",
    "3500 ms: pin (210, 100)",
    "5100 ms: view began: 4x, corner at (200, 75)",
    "5100 ms: view coasting: 4x, corner at (200, 75)",
    "5116 ms: view coasting: 4x, corner at (203.94, 75)",
    "5132 ms: view coasting: 4x, corner at (207.74, 75)",
    "5140 ms: view moved: 4x, corner at (209.6, 75)",
    "5200 ms: view ended: 4x, corner at (209.6, 75)",
    "6100 ms: view began: 4x, corner at (209.6, 78)",
    "6100 ms: view coasting: 4x, corner at (209.6, 78)",
    "6116 ms: view coasting: 4x, corner at (209.6, 78.42)",
    "6132 ms: view coasting: 4x, corner at (209.6, 78.7)",
    "6148 ms: view coasting: 4x, corner at (209.6, 78.86)",
    "6164 ms: view ended: 4x, corner at (209.6, 78.9)",
  ]
}

type Recording = List<(Time, Event<Action>)>

// What a fresh viewer prints for some events, by the time that it's idle.
fn printed(recording: Recording) -> List<Text> {
  var stdout = FakeStdout.new(), viewer = Viewer {}
  with Console = edit stdout {
    for (time, event) in recording { viewer.on_pointer(time, event) }
    viewer.on_frame(1h)
  }

  stdout.out.utf8_lossy().lines().map(line => "{line}")
}

fn tap(landed: Time, lifted: Time, position: Point) -> Recording {
  [(landed, :press(1, position, contestants)), (lifted, :lift(1, position))]
}

test "a pan before a tap is reported doesn't change what it selects" {
  (x, reported) = each((50, 300), (300, 360))
  pan: Recording = [
    (200ms, :press(1, at(x, 50), contestants)),
    (300ms, :move(1, at(x + 100, 50))),
    (500ms, :lift(1, at(x + 100, 50))),
  ]

  expect printed(tap(0ms, 60ms, at(50, 50)) + pan) == [
    "300 ms: view began: 1x, corner at (-100, 0)",
    "{reported} ms: select (50, 50)",
    "500 ms: view ended: 1x, corner at (-100, 0)",
  ]
}

test "a zoom before a tap is reported doesn't change what it selects" {
  double_tap = tap(100ms, 150ms, at(300, 50)) + tap(250ms, 300ms, at(300, 50))
  expect printed(tap(0ms, 60ms, at(50, 50)) + double_tap)
    == ["300 ms: zoom in to 2x", "360 ms: select (50, 50)"]
}
