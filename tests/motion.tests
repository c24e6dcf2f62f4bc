// The positions and transforms that reports carry.
import gestures { Event, Report, Transform }
import ./helpers { Screen, Script, at, is_close, pair, pan_zoom, scripted }

// What a new arena reports for events that all come at 0 ms.
fn reports_of(events: [Event<Text, Script>]) -> List<Report<Text, Script>> {
  var screen = Screen {}
  screen.feed_reports(events.map(event => (0ms, event)))
}

test "the first report has the movement from before the gesture began" {
  reports = reports_of([
    :press(1, at(10, 10), [scripted("a", [:wait, :wait, :claim])]),
    :move(1, at(13, 10)),
    :move(1, at(20, 12)),
    :lift(1, at(25, 12)),
  ])

  expect reports.map(report => report.position) == [at(20, 12), at(25, 12)]
  expect reports.map(report => report.change.offset) == [at(10, 2), at(5, 0)]
  expect reports[1].total == Transform { scale: 1.0, offset: at(15, 2) }
}

test "what was under two fingers stays under them" {
  both = [pair([:claim])]
  reports = reports_of([
    :press(1, at(100, 50), both),
    :press(2, at(200, 50), both),
    :move(2, at(400, 50)),
    :move(1, at(0, 50)),
  ])

  last = reports[3]
  expect last.total.scale == 4.0 and last.position == at(200, 50)
  expect is_close(last.total.apply(at(100, 50)), at(0, 50))
  expect is_close(last.total.apply(at(200, 50)), at(400, 50))
}

test "nothing jumps when a finger lands or lifts" {
  both = [pair([:claim])]
  reports = reports_of([
    :press(1, at(0, 0), both),
    :press(2, at(100, 0), both),
    :lift(1, at(0, 0)),
    :move(2, at(110, 0)),
  ])

  expect reports[..3].all(report => report.change == Transform {})
  expect reports[3].total == Transform { scale: 1.0, offset: at(10, 0) }
}

test "movement before a gesture's last early press isn't counted" {
  both = [pair([:wait, :wait, :claim])]
  reports =
    reports_of([:press(1, at(0, 0), both), :move(1, at(500, 0)), :press(2, at(600, 0), both)])
  expect reports[0].total == Transform {} and reports[0].change == Transform {}
}

test "fingers that land on one spot, or meet, don't spoil the scale" {
  both = [pair([:claim])]
  reports = reports_of([
    :press(1, at(7, 7), both),
    :press(2, at(7, 7), both),
    :move(2, at(107, 7)),
    :move(2, at(57, 7)),
    :move(2, at(7, 7)),
    :move(2, at(207, 7)),
  ])

  expect reports[2..].map(report => report.total.scale) == [1.0, 0.5, 0.5, 2.0]
}

test "a gesture's changes add up to its total" (moves: List<(Bool, u8, u8)>) {
  both = [pair([:wait, :wait, :wait, :wait, :claim])]
  var events: List<Event<Text, Script>> = [:press(1, at(0, 0), both), :press(2, at(9, 9), both)]
  for (is_first, x, y) in moves {
    events.push(:move(if is_first { 1 } else { 2 }, at(x, y)))
  }

  var sum = Transform {}
  for report in reports_of(events) {
    sum = sum.then(report.change)
    expect [at(0, 0), at(9, 9)].all(
      point => is_close(sum.apply(point), report.total.apply(point), 1e-6)
    )
  }
}

test "a pan doesn't zoom by a finger that came and went before it began" {
  contestants = [pan_zoom, pair([])]
  reports = reports_of([
    :press(1, at(0, 0), contestants),
    :press(2, at(20, 0), contestants),
    :lift(2, at(28, 0)),
    :move(1, at(9, 0)),
  ])

  expect reports.map(report => report.total) == [Transform { scale: 1.0, offset: at(9, 0) }]
}
