import random
import system { FakeLog, FakeStdout }

test "the map follows the fingers, coasts and is caught" {
  var stdout = FakeStdout.new()
  code = with Console = edit stdout, Log = FakeLog.new() { main() }
  expect code == 0
  expect stdout.out.utf8_lossy().lines() == [
    "360 ms: select (51, 50)",
    "1050 ms: view began: 1x, corner at (100, 0)",
    "1100 ms: view moved: 1x, corner at (100, 0)",
    "1150 ms: view moved: 2x, corner at (150, 50)",
    "1200 ms: view moved: 2x, corner at (150, 50)",
    "1250 ms: view ended: 2x, corner at (150, 50)",
    "2200 ms: zoom in to 4x",
    "3500 ms: pin (210, 100)",
    "5100 ms: view began: 4x, corner at (200, 75)",
    "5100 ms: view coasting: 4x, corner at (200, 75)",
    "5116 ms: view coasting: 4x, corner at (203.94, 75)",
    "5132 ms: view coasting: 4x, corner at (207.74, 75)",
    "5140 ms: view moved: 4x, corner at (209.6, 75)",
    "5200 ms: view ended: 4x, corner at (209.6, 75)",
    "6100 ms: view began: 4x, corner at (209.6, 78)",
    "6100 ms: view coasting: 4x, corner at (209.6, 78)",
    "6116 ms: view coasting: 4x, corner at (209.6, 78.42)",
    "6132 ms: view coasting: 4x, corner at (209.6, 78.7)",
    "6148 ms: view coasting: 4x, corner at (209.6, 78.86)",
    "6164 ms: view ended: 4x, corner at (209.6, 78.9)",
  ]
}

type Recording = List<(Time, PointerEvent)>

// What a fresh viewer prints for some events, by the time that it's idle.
fn printed(recording: Recording) -> List<Text> {
  var stdout = FakeStdout.new(), viewer = Viewer {}
  with Console = edit stdout {
    for (time, event) in recording { viewer.on_pointer(time, event) }
    viewer.on_frame(1h)
  }

  lines_of(stdout)
}

fn lines_of(stdout: FakeStdout) -> List<Text> {
  stdout.out.utf8_lossy().lines().map(line => "{line}")
}

fn tap(landed: Time, lifted: Time, position: Point) -> Recording {
  [(landed, :press(1, position)), (lifted, :lift(1, position))]
}

test "a pan before a tap is reported doesn't change what it selects" {
  (x, reported) = each((50, 300), (300, 360))
  pan: Recording = [
    (200ms, :press(1, at(x, 50))),
    (300ms, :move(1, at(x + 100, 50))),
    (500ms, :lift(1, at(x + 100, 50))),
  ]

  expect printed(tap(0ms, 60ms, at(50, 50)) + pan) == [
    "300 ms: view began: 1x, corner at (-100, 0)",
    "{reported} ms: select (50, 50)",
    "500 ms: view ended: 1x, corner at (-100, 0)",
  ]
}

test "a zoom before a tap is reported doesn't change what it selects" {
  double_tap = tap(100ms, 150ms, at(300, 50)) + tap(250ms, 300ms, at(300, 50))
  expect printed(tap(0ms, 60ms, at(50, 50)) + double_tap)
    == ["300 ms: zoom in to 2x", "360 ms: select (50, 50)"]
}

// Two fingers tap, hold, pan, fling and zoom in quick succession. Times often tie, and a frame may
// be missed or come early. A second arena says which presses were taps.
test "each tap selects what was under the finger as it lifted" (seed: Int) {
  var rng = random.new(seed), stdout = FakeStdout.new(), viewer = Viewer {}
  var referee = Arena<Text>.new(), verdicts = List<Report<Text>>()
  rivals: List<Contestant<Text>> = [
    Contestant { name: "tap", recogniser: :tap(Tap {}) },
    Contestant { name: "double", recogniser: :tap(Tap { count: 2 }) },
    Contestant { name: "hold", recogniser: :hold(Hold {}) },
    Contestant {
      name: "map",
      recogniser: :pinch(Pinch { min_pointers: 1, coasting: Coasting {} }),
    },
  ]

  // These are by press, in the order that they landed.
  var places = List<Point>(), down = Map<Int, (Size, Point)>(), time = 0ms
  with Console = edit stdout {
    for _ in 0..200 {
      time += [0ms, 0ms, 0ms, 20ms, 50ms, 100ms, 600ms][rng.below(7)]
      if rng.below(3) == 0 {
        frame = time + 16ms * rng.below(2)
        viewer.on_frame(frame)
        verdicts.append(referee.advance(frame, no_custom))
      }

      (pointer, now) =
        (if down.has(2) or rng.below(8) == 0 { 2 } else { 1 }, max(time, referee.now()))
      if down.swap_remove(pointer) is some((press, start)) {
        end = start + at([0, 0, 3, 20, -60][rng.below(5)], 0)
        viewer.on_pointer(time, :lift(pointer, end))
        verdicts.append(referee.feed(now, :lift(pointer, end), no_custom))
        places[press] = (end - viewer.view.offset).scale(1.0 / viewer.view.scale)
      } else {
        start = at(100 * rng.below(4), 100 * pointer)
        viewer.on_pointer(time, :press(pointer, start))
        verdicts.append(referee.feed(now, :press(pointer, start, rivals), no_custom))
        down[pointer] = (places.size, start)
        places.push(start)
      }
    }

    viewer.on_frame(time + 1h)
    verdicts.append(referee.advance(time + 1h, no_custom))
  }

  taps = verdicts.filter(report => report.name == "tap" and report.phase == :ended)
  expected = taps.map(report => {
    place = places[Int(report.touches[0].press)]
    "{report.time.ms()} ms: select ({place.x.round_to(2)}, {place.y.round_to(2)})"
  })

  expect lines_of(stdout).filter(line => line.contains("select")) == expected
}
