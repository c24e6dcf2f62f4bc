// When a drag or a pinch coasts, and where that takes it.
import gestures { Coasting, Drag, Event, Pinch, Point, Rate, Report, Tap, Transform }
import random
import ./helpers {
  Screen, Script, at, coasting_drag, coasting_pan_zoom, describe, is_close, named, origin, still,
  stroke, the_map,
}
import ./random_input { pick }

test "a flung map slows evenly to rest" {
  var screen = Screen {}
  lifted = screen.fling_the_map()
  expect lifted.phase == :moved and lifted.is_coasting and lifted.velocity == at(1000, 0)

  reports = screen.advance_reports(1s)
  expect describe(reports)
    == List.filled_by(31, n => "{216 + 16 * n} map moved [1]") + ["712 map ended [1]"]
  expect reports.all(report => report.is_coasting and report.touches == lifted.touches)
  expect is_close(reports[0].position, Point { x: 215.744, y: 0.0 })
  expect reports[0].total == Transform { offset: reports[0].position }
  expect reports[0].velocity == at(968, 0)
  expect reports[31].position == at(450, 0) and reports[31].velocity == still
  expect screen.arena.is_idle()
}

test "a coast is the same however the clock is ticked" {
  var once = Screen {}, often = Screen {}, reports = List<Report<Text, Script>>()
  expect once.fling_the_map() == often.fling_the_map()
  for ms in 200..=1000 { reports.append(often.advance_reports(1ms * ms)) }
  expect reports == once.advance_reports(1s)
}

test "a flick begins, and then coasts at no more than the top speed" {
  var screen = Screen {}
  reports = screen.fling(coasting_drag("drag"), at(300, 400), 50ms)
  expect describe(reports) == ["50 drag began [1]", "50 drag moved [1]"]
  expect reports.map(report => (report.velocity, report.is_coasting, report.change.offset))
    == [(at(6000, 8000), false, at(300, 400)), (at(2400, 3200), true, at(0, 0))]

  last = screen.advance_reports(1h).last() else panic("it coasts")
  expect describe([last]) == ["2050 drag ended [1]"] and last.position == at(2700, 3600)
}

test "a finger that has stopped doesn't coast" {
  var screen = Screen {}
  _ = screen.feed_reports(stroke([coasting_drag("drag")]))
  reports = screen.feed_reports([(300ms, :lift(1, at(200, 0)))])
  expect describe(reports) == ["300 drag ended [1]"] and screen.arena.is_idle()
  expect reports[0].velocity == still and not reports[0].is_coasting
}

test "the least speed is enough to coast" {
  (time, phase) = each((200ms, "moved"), (201ms, "ended"))
  var screen = Screen {}
  expect describe(screen.fling(coasting_drag("drag"), at(6, 8), time))[1]
    == "{time.ms()} drag {phase} [1]"
}

test "a top speed below the least speed still applies" {
  var screen = Screen {}
  sluggish = coasting_drag("drag", Coasting { top_speed: 20.0 })
  expect screen.fling(sluggish, at(10, 0))[1].velocity == at(20, 0)
}

test "only a finite speed coasts, however great" {
  (x, phase) = each((1e200, "moved"), (F64.max_value(), "ended"))
  var screen = Screen {}
  expect describe(screen.fling(coasting_drag("drag"), Point { x, y: 0.0 }, 10ms))[1]
    == "10 drag {phase} [1]"
  _ = screen.advance_reports(1h)
  expect screen.arena.is_idle()
}

test "a quick tap within the slop doesn't coast" {
  var screen = Screen {}
  contestant = each(coasting_drag("drag"), coasting_pan_zoom)
  expect screen.feed_reports([(0ms, :press(1, origin, [contestant])), (1ms, :lift(1, at(8, 0)))])
    == []
  expect screen.arena.is_idle()
}

test "a cancelled gesture doesn't coast" {
  var screen = Screen {}
  _ = screen.feed_reports(stroke(the_map))
  reports =
    screen.feed_reports([(200ms, each<Event<Text, Script>>(:cancel(1), :press(1, origin, [])))])
  expect describe(reports) == ["200 map cancelled [1]"] and not reports[0].is_coasting
  expect screen.arena.is_idle()
}

test "a zoom about a still centre doesn't coast" {
  var screen = Screen {}
  last = screen.feed_reports([
    (0ms, :press(1, at(100, 0), the_map)),
    (0ms, :press(2, at(200, 0), the_map)),
    (100ms, :move(1, at(50, 0))),
    (100ms, :move(2, at(250, 0))),
    (110ms, :lift(1, at(50, 0))),
    (120ms, :lift(2, at(250, 0))),
  ]).last() else panic("it's a pinch")

  expect describe([last]) == ["120 map ended [2]"] and not last.is_coasting
  expect (last.total.scale - 2.0).abs() < 1e-12 and last.velocity == still
}

test "a pinch that ends with a finger down doesn't coast" {
  pinch = [named("pinch", :pinch(Pinch { coasting: Coasting {} }))]
  var screen = Screen {}
  for pointer in [1, 2] {
    _ = screen.feed_text(0ms, :press(pointer, at(0, 50 * pointer), pinch))
  }

  expect screen.feed_text(50ms, :lift(1, at(300, 50))) == ["50 pinch ended [1, 2]"]
  expect screen.feed_text(50ms, :lift(2, at(300, 100))) == [] and screen.arena.is_idle()
}

test "a zoomed map coasts as far on the screen, and keeps its scale" {
  var screen = Screen {}
  lifted = screen.feed_reports([
    (0ms, :press(1, origin, the_map)),
    (0ms, :press(2, at(100, 0), the_map)),
    (10ms, :lift(2, at(200, 0))),
    (110ms, :lift(1, at(0, 100))),
  ]).last() else panic("it's a pinch")

  reports = screen.advance_reports(1s)
  expect lifted.total == Transform { scale: 2.0, offset: at(0, 100) }
  expect reports.last()?.total == Transform { scale: 2.0, offset: at(0, 350) }
  expect reports.all(report => report.change.scale == 1.0)
}

test "other presses, and events of the lifted pointer, leave a coast alone" {
  var quiet = Screen {}, busy = Screen {}
  expect quiet.fling_the_map() == busy.fling_the_map()
  pointer = each(1, 2)
  reports = busy.feed_reports([
    (210ms, :press(pointer, origin, [named("button", :tap(Tap {}))])),
    (220ms, :lift(pointer, origin)),
    (230ms, :cancel(1)),
    (240ms, :move(1, origin)),
    (250ms, :lift(1, origin)),
  ]) + busy.advance_reports(1s)

  expect describe(reports.filter(report => report.name != "map"))
    == ["220 button began [{pointer}]", "220 button ended [{pointer}]"]

  expect reports.filter(report => report.name == "map") == quiet.advance_reports(1s)
}

test "a reset cancels a coast where it has got to" {
  var screen = Screen {}
  _ = screen.fling_the_map()
  last = screen.reset_reports(300ms).last() else panic("it's cancelled")
  expect describe([last]) == ["300 map cancelled [1]"] and last.is_coasting
  expect last.position == at(290, 0) and last.velocity == at(800, 0)
}

test "a reset that puts the clock back doesn't take the coast back" {
  var screen = Screen {}
  _ = screen.fling_the_map()
  moved = screen.advance_reports(216ms)[0]
  expect screen.reset_reports(0ms) == [Report { ..moved, phase: :cancelled, change: Transform {} }]
}

test "a coast that would outlast the clock ends with it" {
  forever = Duration.from_ms(Int.max_value())
  var screen = Screen {}
  endless = coasting_drag("drag", Coasting { slowing: 1e-300, interval: forever / 3 })
  _ = screen.fling(endless, at(10, 0), 10ms)
  expect screen.advance_reports(forever).map(report => report.phase) == [:moved, :moved, :ended]
  expect screen.arena.is_idle()
}

test "a lift at the very end of the clock's range doesn't coast" {
  forever = Duration.from_ms(Int.max_value())
  var screen = Screen {}
  reports = screen.feed_reports([
    (forever - 100ms, :press(1, origin, [each(coasting_drag("map"), coasting_pan_zoom)])),
    (forever, :lift(1, at(100, 0))),
  ])

  expect reports.map(report => report.phase) == [:began, :ended] and screen.arena.is_idle()
  expect reports.all(report => report.velocity == at(1000, 0) and not report.is_coasting)
}

test "the settings have to be positive and finite" {
  expect Rate.of(each(0.0, -1.0, F64.infinity(), F64.nan())) is none
}

// The settings run from tiny to huge, and each interval is a share of the time that it takes to
// stop.
test "a coast never speeds up or turns back, and rests in one place whatever the interval" (
  seed: Int,
) {
  var rng = random.new(seed), resting_places = List<(Point, Transform)>()
  size = pick(edit rng, [1e-9, 1.0, 1e3, 1e100])
  to = Point { x: (rng.float() - 0.5) * size, y: (rng.float() - 0.5) * size }
  top_speed = size * (0.1 + 10.0 * rng.float())
  speed = min(to.length() * 10.0, top_speed)
  lasts = pick(edit rng, [1us, 100us, 1s, 1000h]) * (1 + rng.below(9))
  slowing = speed / lasts.float_seconds()

  for steps in [1, 2 + rng.below(200), 0] {
    interval = if steps == 0 { lasts * 5 } else { max(1us, lasts / steps - 1us * rng.below(2)) }
    coasting = Coasting { least_speed: speed / 2.0, top_speed, slowing, interval }
    var screen = Screen {}
    _ = screen.feed_text(0ms, :press(1, origin, [
      named("drag", :drag(Drag { slop: 0.0, coasting })),
    ]))
    var previous = screen.feed_reports([(100ms, :lift(1, to))])[1]
    for report in screen.advance_reports(100ms + lasts * 10) {
      expect report.time == previous.time + interval and previous.phase == :moved
      expect (report.phase == :ended) == (report.velocity == still)
      expect report.velocity.length() <= previous.velocity.length()
      for onward in [report.velocity, report.change.offset, report.position - previous.position] {
        expect onward.x * to.x >= 0.0 and onward.y * to.y >= 0.0
      }

      previous = report
    }

    expect previous.phase == :ended and screen.arena.is_idle()
    resting_places.push((previous.position, previous.total))
  }

  expect resting_places.all(place => place == resting_places[0])
  expected = to.scale(1.0 + speed * lasts.float_seconds() / 2.0 / to.length())
  expect (resting_places[0].0 - expected).length() <= 1e-12 * expected.length()
}
