// The velocity that reports and turns carry.
import gestures { Arena, Reply, Time, Turn, Velocity }
import ./helpers {
  Screen, Script, at, describe, drag, named, origin, pair, pan_zoom, scripted, still, stroke,
}

test "a steady stroke has a steady velocity, which fades once the finger rests" {
  (time, velocity) =
    each((200ms, at(1000, 0)), (205ms, at(950, 0)), (250ms, at(500, 0)), (300ms, still))
  var screen = Screen {}
  moves = screen.feed_reports(stroke([drag]))
  expect moves.size == 20 and describe(moves)[0] == "10 drag began [1]"
  expect moves.all(report => report.velocity == at(1000, 0))

  lifted = screen.feed_reports([(time, :lift(1, at(200, 0)))])
  expect describe(lifted) == ["{time.ms()} drag ended [1]"] and lifted[0].velocity == velocity
}

test "a move after a long rest is spread over all of that time" {
  var screen = Screen {}
  reports = screen.feed_reports([(0ms, :press(1, origin, [drag])), (2s, :move(1, at(0, -100)))])
  expect reports[0].velocity == at(0, -50)
}

test "a move at the time of the press is in the total, and not in the velocity" {
  var screen = Screen {}
  reports = screen.feed_reports([
    (0ms, :press(1, origin, [drag])),
    (0ms, :move(1, at(50, 0))),
    (10ms, :move(1, at(51, 0))),
  ])

  expect reports.map(report => report.velocity) == [still, at(100, 0)]
  expect reports[1].total.offset == at(51, 0)
}

test "a finger that comes or goes adds no movement" {
  var screen = Screen {}
  _ = screen.feed_reports(stroke([pan_zoom]))
  reports = screen.feed_reports([
    (210ms, :press(2, at(900, 900), [pan_zoom])),
    (220ms, :lift(1, at(200, 0))),
  ])

  expect reports.map(report => report.velocity) == [at(900, 0), at(800, 0)]
}

test "fingers that move at one time share the time since the last event" {
  var screen = Screen {}
  reports = screen.feed_reports([
    (0ms, :press(1, origin, [pan_zoom])),
    (0ms, :press(2, at(100, 0), [pan_zoom])),
    (200ms, :move(1, at(0, 40))),
    (200ms, :move(2, at(100, 40))),
  ])

  expect reports.map(report => report.velocity) == [still, at(0, 100), at(0, 200)]
}

test "velocity counts from the last press that was taken before the gesture began" {
  both = [pair([:wait, :wait, :wait, :claim])]
  var screen = Screen {}
  reports = screen.feed_reports([
    (0ms, :press(1, origin, both)),
    (10ms, :move(1, at(500, 0))),
    (20ms, :press(2, at(600, 0), both)),
    (40ms, :move(2, at(604, 0))),
  ])

  expect reports.map(report => report.velocity) == [at(100, 0)]
}

test "velocity holds from one end of time to the other" {
  (first, last) = (Duration.from_ms(Int.min_value()), Duration.from_ms(Int.max_value()))
  (landed, moved) = each((first, first + 10ms), (last - 10ms, last), (first, last))
  var screen = Screen {}
  reports = screen.feed_reports([(landed, :press(1, origin, [drag])), (moved, :move(1, at(10, 0)))])
  seconds = moved.float_seconds() - landed.float_seconds()
  expected = if seconds > 1.0 { 10.0 / seconds } else { 1000.0 }
  expect (reports[0].velocity.x / expected - 1.0).abs() < 1e-9
}

fn swipe(edit _state: Script, turn: Turn) -> Reply {
  if turn.cause is not :lifted(_) { return Reply { decision: :wait } }
  Reply { decision: if turn.velocity.length() > 600.0 { :finish } else { :withdraw } }
}

test "a custom recogniser can tell a swipe by its turn's velocity" {
  (time, shown, expected) = each<(Time, Velocity, List<Text>)>(
    (220ms, at(800, 0), ["220 swipe began [1]", "220 swipe ended [1]"]),
    (250ms, at(500, 0), []),
  )

  var arena = Arena<Text, Script>.new()
  for (moment, event) in stroke([scripted("swipe", [])]) {
    expect arena.feed(moment, event, swipe) == []
  }

  reports = arena.feed(time, :lift(1, at(200, 0)), (edit state, turn) => {
    if turn.velocity != shown { panic("the turn shows {turn.velocity}") }
    swipe(edit state, turn)
  })

  expect describe(reports) == expected and arena.is_idle()
}
