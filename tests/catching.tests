// A press that stops a coast.
import gestures { Drag, Point, PressId, Tap, Transform }
import ./helpers {
  Screen, at, coasting_drag, coasting_pan_zoom, describe, is_close, named, origin, scripted, still,
  stroke, the_map,
}

test "a finger stops the map, follows on with no slop, and selects nothing" {
  pointer = each(1, 2)
  var screen = Screen {}
  flung = screen.fling_the_map()
  _ = screen.advance_reports(299ms)
  reports = screen.feed_reports([
    (300ms, :press(pointer, at(500, 500), the_map)),
    (320ms, :move(pointer, at(502, 500))),
    (450ms, :lift(pointer, at(502, 500))),
  ])

  expect describe(reports)
    == ["300 map moved [{pointer}]", "320 map moved [{pointer}]", "450 map ended [{pointer}]"]

  expect reports.all(report => report.gesture == flung.gesture and not report.is_coasting)
  expect reports.map(report => report.total.offset) == [at(290, 0), at(292, 0), at(292, 0)]
  expect reports.map(report => report.velocity) == [still, at(100, 0), still]
  expect reports[0].touches.map(touch => touch.press) == [PressId(1)]
  expect reports[0].position == at(500, 500)
  expect is_close(reports[0].change.offset, Point { x: 3.216, y: 0.0 })
  expect screen.arena.is_idle()
}

test "a finger that rests on a caught map is no hold" {
  var screen = Screen {}
  _ = screen.fling_the_map()
  expect screen.feed_text(200ms, :press(2, origin, the_map)) == ["200 map moved [2]"]
  expect screen.arena.next_deadline() is none
  expect screen.feed_text(9s, :lift(2, origin)) == ["9000 map ended [2]"]
}

test "a catch comes before a contestant that would claim at once, whatever is listed by that name" {
  var screen = Screen {}
  _ = screen.fling_the_map()
  contestants = [scripted("eager", [:claim]), named("map", :tap(Tap {}))]
  expect screen.feed_text(210ms, :press(2, origin, contestants)) == ["210 map moved [2]"]
}

test "a caught gesture coasts again, by its own settings, even from within the slop" {
  var screen = Screen {}
  _ = screen.feed_reports(stroke([each(coasting_drag("map"), coasting_pan_zoom)]))
  _ = screen.feed_text(200ms, :lift(1, at(200, 0)))
  _ = screen.feed_text(300ms, :press(2, origin, [named("map", :drag(Drag { slop: 99.0 }))]))
  lifted = screen.feed_reports([(305ms, :lift(2, at(0, 5)))])
  expect describe(lifted) == ["305 map moved [2]"] and lifted[0].velocity == at(0, 1000)

  last = screen.advance_reports(1s).last() else panic("it coasts")
  expect describe([last]) == ["817 map ended [2]"]
  expect last.position == at(0, 255) and last.total == Transform { offset: at(290, 255) }
}

test "a second finger zooms a caught map" {
  var screen = Screen {}
  _ = screen.fling_the_map()
  _ = screen.feed_text(300ms, :press(1, origin, the_map))
  expect screen.feed_text(300ms, :press(2, at(100, 0), the_map)) == ["300 map moved [1, 2]"]
  expect screen.feed_reports([(310ms, :move(2, at(200, 0)))])[0].total
    == Transform { scale: 2.0, offset: at(580, 0) }
}

test "a coast can be caught until the deadline that ends it" {
  (time, expected) = each((711ms, "711 map moved [2]"), (712ms, "712 map ended [1]"))
  var screen = Screen {}
  _ = screen.fling_the_map()
  _ = screen.advance_reports(700ms)
  reports = screen.feed_reports([(time, :press(2, origin, the_map))])
  expect describe(reports) == [expected] and reports[0].total.offset == at(450, 0)
}

test "the oldest coast is caught, and then the other ends" {
  drag = [coasting_drag("drag")]
  var screen = Screen {}
  _ = screen.feed_reports([
    (0ms, :press(1, origin, drag)),
    (0ms, :press(2, at(0, 50), drag)),
    (100ms, :lift(1, at(100, 0))),
    (100ms, :lift(2, at(100, 50))),
  ])

  reports = screen.feed_reports([(110ms, :press(3, origin, drag))])
  expect describe(reports) == ["110 drag moved [3]", "110 drag ended [2]"]
  expect is_close(reports[0].total.offset, Point { x: 109.9, y: 0.0 })
  expect is_close(reports[1].position, Point { x: 109.9, y: 50.0 })
  expect reports[1].velocity == at(980, 0) and reports[1].is_coasting
}

test "age goes by the first press, and a coast that isn't listed carries on" {
  var screen = Screen {}
  for pointer, name in ["unlisted", "a", "b", "c"] {
    _ = screen.feed_text(0ms, :press(pointer, origin, [coasting_drag(name)]))
  }

  for pointer in reverse 0..4 { _ = screen.feed_text(100ms, :lift(pointer, at(100, 0))) }
  expect screen.feed_text(
    110ms,
    :press(9, origin, ["c", "b", "a"].map(name => coasting_drag(name))),
  ) == ["110 a moved [9]", "110 b ended [2]", "110 c ended [3]"]

  expect screen.advance_text(116ms) == ["116 unlisted moved [0]"]
}

test "a press that's refused catches nothing" {
  var screen = Screen {}, untouched = Screen {}
  expect screen.fling_the_map() == untouched.fling_the_map()
  expect screen.advance_reports(216ms) == untouched.advance_reports(216ms)
  expect screen.feed_text(215ms, :press(2, origin, the_map)) fails :out_of_order
  expect screen.advance_reports(1s) == untouched.advance_reports(1s)
}
