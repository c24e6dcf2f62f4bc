// The built-in recognisers, alone and against each other.
import gestures { Contestant, Custom, Drag, Hold, Pinch, Point, Tap, Time, Transform }
import ./helpers {
  Screen, Script, at, describe, double, drag, hold, named, origin, pair, pan_zoom, pinch, tap,
  the_map, triple,
}

// Presses pointer 1, and lifts it 50 ms later.
fn Screen.tap_text(
  edit self,
  time: Time,
  position: Point,
  contestants: [Contestant<Text, Script>],
) -> List<Text> {
  pressed = @feed_text(time, :press(1, position, contestants))
  pressed + @feed_text(time + 50ms, :lift(1, position))
}

test "a finger that stays within the slop is a hold, which may then move" {
  var screen = Screen {}
  _ = screen.feed_text(0ms, :press(1, origin, [drag, hold]))
  expect screen.feed_text(499ms, :move(1, at(8, 0))) == []
  expect screen.advance_text(500ms) == ["500 hold began [1]"]
  expect screen.feed_text(600ms, :move(1, at(90, 0))) == ["600 hold moved [1]"]
  expect screen.feed_text(700ms, :lift(1, at(90, 0))) == ["700 hold ended [1]"]
}

test "a finger that strays or lifts early is no hold" {
  var screen = Screen {}
  _ = screen.feed_text(0ms, :press(1, origin, [hold]))
  expect screen.feed_text(
    499ms,
    if each(true, false) { :move(1, at(6, 6)) } else { :lift(1, origin) },
  ) == []

  expect screen.arena.is_idle()
}

test "a finger that leaves the slop is a drag, even if it comes back" {
  var screen = Screen {}
  _ = screen.feed_text(0ms, :press(1, origin, [hold, drag]))
  expect screen.feed_text(10ms, :move(1, at(0, -9))) == ["10 drag began [1]"]
  expect screen.feed_text(900ms, :move(1, origin)) == ["900 drag moved [1]"]
  expect screen.feed_text(910ms, :lift(1, origin)) == ["910 drag ended [1]"]
}

test "a flick with no moves before its lift is a drag" {
  var screen = Screen {}
  _ = screen.feed_text(0ms, :press(1, origin, [drag]))
  expect screen.feed_text(10ms, :lift(1, at(40, 0))) == ["10 drag began [1]", "10 drag ended [1]"]
}

test "drags along different axes share a surface" {
  var screen = Screen {}
  across = named("across", :drag(Drag { axis: :horizontal }))
  down = named("down", :drag(Drag { axis: :vertical }))
  for pointer in [1, 2] {
    _ = screen.feed_text(0ms, :press(pointer, origin, [across, down]))
  }

  expect screen.feed_text(10ms, :move(1, at(7, -9))) == ["10 down began [1]"]
  expect screen.feed_text(10ms, :move(2, at(-9, 7))) == ["10 across began [2]"]
}

test "a hold's and a drag's thresholds can be changed" {
  var screen = Screen {}
  _ = screen.feed_text(0ms, :press(1, origin, [
    named("hold", :hold(Hold { delay: 30ms, slop: 50.0 })),
  ]))
  _ = screen.feed_text(0ms, :press(2, origin, [named("drag", :drag(Drag { slop: 0.0 }))]))
  expect screen.feed_text(10ms, :move(1, at(50, 0))) == []
  expect screen.feed_text(40ms, :move(2, at(1, 0))) == ["30 hold began [1]", "40 drag began [2]"]
}

test "an arena needs no custom state" {
  var arena = gestures.Arena<Int>.new()
  contestant = Contestant { name: 7, recogniser: :hold(Hold {}) }
  _ = arena.feed(0ms, :press(1, origin, [contestant]), gestures.no_custom)
  expect arena.advance(1s, gestures.no_custom).map(report => report.name) == [7]
}

test "a tap is reported as its finger lifts" {
  var screen = Screen {}
  expect screen.tap_text(0ms, origin, [tap, hold, drag]) == ["50 tap began [1]", "50 tap ended [1]"]
  expect screen.arena.is_idle()
}

test "a press that's too long or strays is no tap" {
  var screen = Screen {}
  for pointer in 1..=4 { _ = screen.feed_text(0ms, :press(pointer, origin, [tap])) }
  expect screen.feed_text(10ms, :move(1, at(9, 0))) == []
    and screen.feed_text(20ms, :lift(1, origin)) == []
  expect screen.feed_text(30ms, :lift(2, at(9, 0))) == []
  expect screen.feed_text(499ms, :lift(3, at(8, 0))) == ["499 tap began [3]", "499 tap ended [3]"]
  expect screen.feed_text(500ms, :lift(4, origin)) == []
}

test "a double tap beats its two taps, whichever is listed first" {
  contestants = each([tap, double], [double, tap])
  var screen = Screen {}
  expect screen.tap_text(0ms, origin, contestants) == []
  expect screen.tap_text(349ms, at(40, 0), contestants)
    == ["399 double began [1, 1]", "399 double ended [1, 1]"]

  expect screen.arena.is_idle()
}

test "a tap is reported once it's too late for a double tap" {
  var screen = Screen {}
  _ = screen.tap_text(0ms, origin, [tap, double])
  expect screen.tap_text(350ms, origin, [tap, double]) == ["350 tap began [1]", "350 tap ended [1]"]
  expect screen.advance_text(1s) == ["700 tap began [1]", "700 tap ended [1]"]
}

test "a tap far from the last one can start its own double tap" {
  var screen = Screen {}
  _ = screen.tap_text(0ms, origin, [tap, double])
  expect screen.tap_text(100ms, at(41, 0), [tap, double]) == []
  expect screen.tap_text(200ms, at(41, 0), [tap, double])
    == ["250 double began [1, 1]", "250 double ended [1, 1]"]

  expect screen.advance_text(1s) == ["350 tap began [1]", "350 tap ended [1]"]
}

test "a row of taps can't creep away from its first" {
  var screen = Screen {}
  for n in 0..3 {
    expect screen.tap_text(100ms * n, at(30 * n, 0), [triple]) == []
  }

  expect screen.advance_text(1s) == []
}

test "fingers that are down together are no double tap" {
  var screen = Screen {}
  for pointer in [1, 2] { _ = screen.feed_text(0ms, :press(pointer, origin, [double])) }
  expect screen.feed_text(50ms, :lift(1, origin)) == []
    and screen.feed_text(50ms, :lift(2, origin)) == []
  expect screen.advance_text(1s) == []
}

test "the longest row of taps wins" {
  (count, expected) = each(
    (1, "350 tap began [1]"),
    (2, "450 double began [1, 1]"),
    (3, "250 triple began [1, 1, 1]"),
  )
  var screen = Screen {}, reports = List<Text>()
  for n in 0..count {
    reports.append(screen.tap_text(100ms * n, origin, [tap, double, triple]))
  }

  reports.append(screen.advance_text(1s))
  expect reports == [expected, expected.replace("began", "ended")]
}

test "a tap isn't lost when the next press turns into a drag" {
  var screen = Screen {}
  _ = screen.tap_text(0ms, origin, [tap, double, drag])
  _ = screen.feed_text(100ms, :press(1, origin, [tap, double, drag]))
  expect screen.feed_text(110ms, :move(1, at(20, 0)))
    == ["110 drag began [1]", "110 tap began [1]", "110 tap ended [1]"]
}

test "a tap isn't lost when the next press turns into a hold" {
  contestants = [tap, double, hold]
  var screen = Screen {}
  reports = screen.feed_reports([
    (0ms, :press(1, origin, contestants)),
    (60ms, :lift(1, origin)),
    (200ms, :press(1, origin, contestants)),
    (900ms, :lift(1, origin)),
  ])

  expect describe(reports)
    == ["700 hold began [1]", "700 tap began [1]", "700 tap ended [1]", "900 hold ended [1]"]
  expect reports[1].touches[0].pressed_at == 0ms
}

test "a row of taps keeps the thresholds of its first press" {
  strict = named("double", :tap(Tap { count: 2, slop: 0.0, max_separation: 5.0 }))
  var screen = Screen {}
  expect screen.tap_text(0ms, origin, [double]) == []
  expect screen.feed_text(200ms, :press(1, at(30, 0), [strict])) == []
  expect screen.feed_text(250ms, :lift(1, at(33, 0)))
    == ["250 double began [1, 1]", "250 double ended [1, 1]"]
}

test "a reset drops a tap, unless it's already too late for a double tap" {
  (time, expected) =
    each<(Time, List<Text>)>((349ms, []), (350ms, ["350 tap began [1]", "350 tap ended [1]"]))
  var screen = Screen {}
  expect screen.tap_text(0ms, origin, [tap, double]) == []
  expect screen.reset_text(time) == expected and screen.arena.is_idle()
  expect screen.advance_text(1h) == []
}

test "a second finger makes a pinch, which lasts while two are down" {
  contestants = each([tap, hold, drag, pinch], [pinch, drag, hold, tap])
  var screen = Screen {}
  expect screen.feed_text(0ms, :press(1, origin, contestants)) == []
  expect screen.feed_text(20ms, :press(2, at(90, 0), contestants)) == ["20 pinch began [1, 2]"]
  expect screen.feed_text(900ms, :move(1, at(-20, 0))) == ["900 pinch moved [1, 2]"]
  expect screen.feed_text(910ms, :press(3, at(0, 90), contestants)) == ["910 pinch moved [1, 2, 3]"]
  expect screen.feed_text(920ms, :lift(1, at(-20, 0))) == ["920 pinch moved [2, 3]"]
  expect screen.feed_text(930ms, :lift(2, at(90, 0))) == ["930 pinch ended [2, 3]"]
  expect screen.arena.is_idle()
}

test "a pinch with a minimum of three counts from its third finger, and ends when one lifts" {
  three = [named("pinch", :pinch(Pinch { min_pointers: 3 }))]
  var screen = Screen {}
  reports = screen.feed_reports([
    (0ms, :press(1, origin, three)),
    (0ms, :press(2, at(30, 0), three)),
    (10ms, :move(2, at(60, 0))),
    (20ms, :press(3, at(120, 0), three)),
    (120ms, :move(3, at(300, 0))),
    (300ms, :lift(1, origin)),
  ])

  expect describe(reports)
    == ["20 pinch began [1, 2, 3]", "120 pinch moved [1, 2, 3]", "300 pinch ended [1, 2, 3]"]
  expect reports[0].position == at(60, 0) and reports[0].total.scale == 1.0
  expect reports[1].total == Transform { scale: 3.0, offset: at(-60, 0) }
}

test "two fingers that spread just after a tap are a pinch, and not two drags" {
  contestants = [tap, double, hold, drag, pinch]
  var screen = Screen {}
  reports = screen.feed_reports([
    (0ms, :press(1, at(100, 100), contestants)),
    (60ms, :lift(1, at(100, 100))),
    (200ms, :press(1, at(100, 100), contestants)),
    (220ms, :press(2, at(200, 100), contestants)),
    (300ms, :move(1, at(50, 100))),
    (300ms, :move(2, at(250, 100))),
    (500ms, :lift(1, at(50, 100))),
    (500ms, :lift(2, at(250, 100))),
  ])

  expect describe(reports.filter(report => report.phase != :moved)) == [
    "220 pinch began [1, 2]",
    "220 tap began [1]",
    "220 tap ended [1]",
    "500 pinch ended [1, 2]",
  ]

  expect (reports[reports.size - 1].total.scale - 2.0).abs() < 1e-12 and screen.arena.is_idle()
}

test "two fingers that rest on the map just after a tap are a pinch, and not a hold" {
  var screen = Screen {}
  reports = screen.feed_reports([
    (0ms, :press(1, at(100, 100), the_map)),
    (60ms, :lift(1, at(100, 100))),
    (200ms, :press(1, at(100, 100), the_map)),
    (300ms, :press(2, at(200, 100), the_map)),
    (750ms, :move(2, at(300, 100))),
    (900ms, :lift(1, at(100, 100))),
    (900ms, :lift(2, at(300, 100))),
  ])

  expect describe(reports.filter(report => report.phase != :moved))
    == ["300 map began [1, 2]", "300 tap began [1]", "300 tap ended [1]", "900 map ended [2]"]

  expect reports[reports.size - 1].total.scale == 2.0 and screen.arena.is_idle()
}

test "one finger is no pinch, and doesn't hold up a tap" {
  var screen = Screen {}
  expect screen.tap_text(0ms, origin, [each(pinch, pan_zoom), tap])
    == ["50 tap began [1]", "50 tap ended [1]"]

  _ = screen.feed_text(100ms, :press(1, origin, [pinch]))
  expect screen.feed_text(110ms, :move(1, at(90, 0))) == []
  expect screen.feed_text(120ms, :lift(1, at(90, 0))) == [] and screen.arena.is_idle()
}

test "a pinch can't take a finger that's dragging" {
  var screen = Screen {}
  _ = screen.feed_text(0ms, :press(1, origin, [pinch, drag]))
  expect screen.feed_text(10ms, :move(1, at(20, 0))) == ["10 drag began [1]"]
  expect screen.feed_text(20ms, :press(2, at(90, 0), [pinch, drag])) == []
  expect screen.feed_text(30ms, :move(2, at(120, 0))) == ["30 drag began [2]"]
}

test "a pinch from one finger pans, zooms and pans again" {
  var screen = Screen {}
  _ = screen.feed_text(0ms, :press(1, origin, [tap, pan_zoom]))
  expect screen.feed_text(5ms, :move(1, at(8, 0))) == []
  expect screen.feed_text(10ms, :move(1, at(9, 0))) == ["10 map began [1]"]
  expect screen.feed_text(20ms, :press(2, at(90, 0), [tap, pan_zoom])) == ["20 map moved [1, 2]"]
  expect screen.feed_text(30ms, :lift(1, at(9, 0))) == ["30 map moved [2]"]
  expect screen.feed_text(40ms, :lift(2, at(90, 0))) == ["40 map ended [2]"]
}

test "against another two-finger recogniser, a pinch has to move" {
  var screen = Screen {}
  for pointer in [1, 2] {
    expect screen.feed_text(0ms, :press(pointer, origin, [pinch, pair([])])) == []
  }

  expect screen.feed_text(10ms, :move(2, at(8, 0))) == []
  expect screen.feed_text(20ms, :move(2, at(9, 0))) == ["20 pinch began [1, 2]"]
}

test "a pinch that loses a finger while it waits for a rival doesn't begin with the other" {
  var screen = Screen {}
  contestants = [pinch, pair([:wait, :wait, :withdraw])]
  for pointer in [1, 2] {
    _ = screen.feed_text(0ms, :press(pointer, origin, contestants))
  }

  expect screen.feed_text(10ms, :lift(2, origin)) == []
  expect screen.feed_text(20ms, :press(3, origin, [pinch])) == ["20 pinch began [1, 3]"]
}

test "a flick begins a pinch that has a finger to spare, and the other finger carries on" {
  var screen = Screen {}

  // The rival has two fingers down as well, so the pinch has to move.
  contestants = [pair([]), pan_zoom]
  _ = screen.feed_text(100ms, :press(1, origin, contestants))
  expect screen.feed_text(110ms, :press(2, at(50, 0), contestants)) == []
  expect screen.feed_text(130ms, :lift(2, at(300, 0))) == ["130 map began [1, 2]"]
  expect screen.feed_text(140ms, :move(1, at(1, 0))) == ["140 map moved [1]"]
  expect screen.feed_text(200ms, :lift(1, origin)) == ["200 map ended [1]"]
}

test "a pinch that a flick began ends once too few fingers are down" {
  var screen = Screen {}
  rival = named("rival", :custom(Custom { state: [], max_presses: 3 }))
  for pointer in 1..=3 {
    _ = screen.feed_text(0ms, :press(pointer, origin, [pinch, rival]))
  }

  expect screen.feed_text(10ms, :lift(3, at(90, 0))) == ["10 pinch began [1, 2, 3]"]
  expect screen.feed_text(20ms, :lift(2, origin)) == ["20 pinch ended [1, 2, 3]"]
}

test "a cancelled palm cancels the pan that it joined" {
  var screen = Screen {}
  _ = screen.feed_text(0ms, :press(1, origin, the_map))
  expect screen.feed_text(50ms, :move(1, at(50, 0))) == ["50 map began [1]"]
  expect screen.feed_text(100ms, :press(2, at(0, 300), the_map)) == ["100 map moved [1, 2]"]
  expect screen.feed_text(120ms, :cancel(2)) == ["120 map cancelled [1, 2]"]
  expect screen.feed_text(200ms, :move(1, at(200, 0))) == [] and screen.arena.is_idle()
}

test "a finger that's left over from a two-finger pinch joins no new one" {
  var screen = Screen {}
  for pointer in [1, 2] {
    _ = screen.feed_text(0ms, :press(pointer, at(90 * pointer, 0), [pinch, drag]))
  }

  expect screen.feed_text(200ms, :lift(2, at(180, 0))) == ["200 pinch ended [1, 2]"]
  expect screen.feed_text(400ms, :press(2, at(180, 0), [pinch, drag])) == []
  expect screen.feed_text(500ms, :move(2, at(280, 0))) == ["500 drag began [2]"]
}

test "a tap elsewhere doesn't break a row of taps" {
  var screen = Screen {}
  expect screen.tap_text(0ms, origin, [tap, double]) == []
  expect screen.tap_text(150ms, at(200, 0), [tap, double]) == []
  expect screen.tap_text(300ms, origin, [tap, double])
    == ["350 double began [1, 1]", "350 double ended [1, 1]"]
  expect screen.advance_text(1s) == ["500 tap began [1]", "500 tap ended [1]"]
}
