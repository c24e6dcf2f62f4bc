// A flung drag that comes to rest on a notch.
import gestures { Axis, Coasting, Contestant, Drag, Notches, Offset, Pinch, Point, Report, Spacing }
import random
import ./helpers { Screen, Script, at, describe, hold, is_close, named, still, stroke }
import ./random_input { pick }

const rows = Coasting { notches: Notches { spacing: 40.0 } }
const shifted_rows = Coasting { notches: Notches { spacing: 40.0, origin: 10.0 } }

fn wheel(
  coasting: Coasting = rows,
  axis: Axis = :vertical,
  slop: F64 = 8.0,
) -> Contestant<Text, Script> {
  named("wheel", :drag(Drag { slop, axis, coasting }))
}

// All the reports of a fling that's left to run.
fn spin(contestant: Contestant<Text, Script>, to: Point) -> List<Report<Text, Script>> {
  var screen = Screen {}
  reports = screen.fling(contestant, to) + screen.advance_reports(1h)
  expect screen.arena.is_idle()
  reports
}

// When a coast ended, in ms, and its total offset then.
fn rest(reports: [Report<Text, Script>]) -> (Int, Point) {
  last = reports.last() else panic("it's a gesture")
  expect last.phase == :ended and last.is_coasting and last.velocity == still
  (last.time.ms(), last.total.offset)
}

test "a flung wheel sets off at the lift's speed, and slows evenly to the nearest notch" {
  reports = spin(wheel(), at(0, 100))
  expect describe(reports[..3])
    == ["100 wheel began [1]", "100 wheel moved [1]", "116 wheel moved [1]"]
  expect reports[1].is_coasting and reports[1].velocity == at(0, 1000)
  expect reports[2].total.offset.map(each => each.round_to(3)) == Point { x: 0.0, y: 115.754 }
  expect reports[2].velocity.map(each => each.round_to(3)) == Point { x: 0.0, y: 969.231 }
  expect rest(reports) == (628, at(0, 360))
  expect rest(spin(wheel(Coasting { ..rows, interval: 100ms }), at(0, 100))) == (700, at(0, 360))
}

test "a horizontal drag stops short, if that notch is nearer" {
  expect rest(spin(wheel(axis: :horizontal), at(-90, 0))) == (532, at(-280, 0))
}

test "the origin shifts the notches, and a tie goes to the one farther on" {
  expect rest(spin(wheel(shifted_rows), at(0, 100))) == (644, at(0, 370))
  expect rest(spin(wheel(shifted_rows), at(0, -100))) == (612, at(0, -350))

  mirrored = Coasting { notches: Notches { spacing: 40.0, origin: -10.0 } }
  expect rest(spin(wheel(mirrored), at(0, -100))) == (644, at(0, -370))
}

test "only the velocity along the axis is cut down to the top speed, and sets off" {
  reports = spin(wheel(), at(300, 510))
  expect reports[..2].map(report => (report.velocity, report.is_coasting))
    == [(at(3000, 5100), false), (at(0, 4000), true)]
  expect rest(reports) == (2116, at(300, 4520))
}

test "a lift that's too slow along the axis ends the drag where it is" {
  var screen = Screen {}
  last = screen.feed_reports([
    (0ms, :press(1, at(0, 0), [wheel()])),
    (100ms, :move(1, at(0, 100))),
    (200ms, :move(1, at(0, 100))),
    (300ms, :lift(1, at(100, 104))),
  ]).last() else panic("it's a drag")

  expect describe([last]) == ["300 wheel ended [1]"] and screen.arena.is_idle()
  expect last.total.offset == at(100, 104)
    and last.velocity == at(1000, 40)
    and not last.is_coasting
}

test "a catch stops a wheel between notches, and it keeps its own" {
  var screen = Screen {}
  _ = screen.fling(wheel(), at(0, 100))
  caught = screen.feed_reports([(360ms, :press(2, at(0, 500), [wheel(shifted_rows)]))]).last()
    else panic("it's caught")
  expect is_close(caught.total.offset, at(0, 295)) and not caught.is_coasting

  reports = screen.feed_reports([(460ms, :lift(2, at(0, 600)))]) + screen.advance_reports(1h)
  (time, offset) = rest(reports)
  expect time == 956 and is_close(offset, at(0, 640))
  expect is_close(reports[reports.size - 1].position, at(0, 845))
}

test "a caught wheel ends where it lifts if its nearest notch is behind it" {
  var screen = Screen {}
  _ = screen.fling(wheel(), at(0, 100))
  _ = screen.feed_text(360ms, :press(2, at(0, 500), [wheel()]))
  reports = screen.feed_reports([(560ms, :lift(2, at(0, 530)))])
  expect describe(reports) == ["560 wheel ended [2]"] and not reports[0].is_coasting
  expect is_close(reports[0].total.offset, at(0, 325)) and reports[0].velocity == at(0, 150)
}

test "a catch of one wheel ends a younger one between notches" {
  var screen = Screen {}
  flung = screen.feed_reports([
    (0ms, :press(1, at(0, 0), [wheel()])),
    (0ms, :press(2, at(200, 0), [wheel()])),
    (100ms, :lift(1, at(0, 100))),
    (100ms, :lift(2, at(200, 100))),
  ]) + screen.advance_reports(360ms)

  reports = screen.feed_reports([(360ms, :press(3, at(0, 0), [wheel()]))])
  expect describe(reports) == ["360 wheel moved [3]", "360 wheel ended [2]"]
  expect reports[0].gesture == flung[0].gesture
  expect reports.all(report => is_close(report.total.offset, at(0, 295)))
  expect is_close(reports[1].velocity, at(0, 500)) and reports[1].is_coasting
}

test "a wheel's deadline gets another finger's late lift refused, and that finger stays down" {
  var screen = Screen {}
  _ = screen.feed_reports([
    (0ms, :press(1, at(0, 0), [wheel()])),
    (0ms, :press(2, at(300, 0), [hold])),
    (100ms, :lift(1, at(0, 100))),
  ])

  _ = screen.advance_reports(120ms)
  expect screen.feed_text(115ms, :lift(2, at(300, 0))) fails :out_of_order

  reports = screen.feed_reports([(600ms, :lift(2, at(300, 0)))]) + screen.advance_reports(1h)
  expect describe(reports.filter(report => report.name == "hold"))
    == ["500 hold began [2]", "600 hold ended [2]"]
  expect rest(reports) == (628, at(0, 360))
}

test "an origin of minus the wheel's shift lines its rows up, as README.md says" {
  (shift, row) = each((15.0, 360.0), (35.0, 400.0), (-1025.0, -680.0))
  coasting = Coasting { notches: Notches { spacing: 40.0, origin: -shift } }
  (_, offset) = rest(spin(wheel(coasting), at(0, 100)))
  expect shift + offset.y == row
}

test "a reset cancels a wheel between notches" {
  var screen = Screen {}
  _ = screen.fling(wheel(), at(0, 100))
  last = screen.reset_reports(360ms).last() else panic("it's cancelled")
  expect describe([last]) == ["360 wheel cancelled [1]"]
  expect is_close(last.total.offset, at(0, 295)) and is_close(last.velocity, at(0, 500))
}

test "notches do nothing for a drag whose axis is both, or for a pinch" {
  expect rest(spin(wheel(axis: :both), at(0, 100))) == (612, at(0, 350))

  to = each(at(0, 100), at(70, -30))
  plain = spin(wheel(Coasting {}, :both), to)
  expect spin(wheel(axis: :both), to) == plain
  expect spin(named("wheel", :pinch(Pinch { min_pointers: 1, coasting: rows })), to) == plain
}

test "without notches, the axis doesn't limit a coast's direction" {
  expect rest(spin(wheel(Coasting {}), at(60, 80))) == (612, at(210, 280))
}

test "a nudge whose nearest notch is behind it ends where it lifts" {
  (spacing, time, y, speed) = each((40.0, 200, 41, 205), (400.0, 180, 9, 50), (40.0, 100, 10, 100))
  sign = each(1, -1)
  var screen = Screen {}
  reports = screen.feed_reports([
    (0ms, :press(1, at(0, 0), [wheel(Coasting { notches: Notches { spacing } })])),
    (1ms * time, :lift(1, at(0, y * sign))),
  ])

  expect describe(reports) == ["{time} wheel began [1]", "{time} wheel ended [1]"]
  expect reports.all(report => {
    report.total.offset == at(0, y * sign)
      and report.velocity == at(0, speed * sign)
      and not report.is_coasting
  })

  expect screen.arena.is_idle() and screen.arena.next_deadline() is none
}

test "a tie between a notch behind and one ahead coasts on" {
  var screen = Screen {}
  reports = screen.feed_reports([
    (0ms, :press(1, at(0, 0), [wheel()])),
    (100ms, :move(1, at(0, 30))),
    (200ms, :lift(1, at(0, 50))),
  ]) + screen.advance_reports(1h)

  expect rest(reports) == (504, at(0, 80))
}

test "a gentle lift on a notch sets off, and goes nowhere" {
  var screen = Screen {}
  reports = screen.feed_reports([
    (0ms, :press(1, at(0, 0), [wheel()])),
    (200ms, :lift(1, at(0, 40))),
  ]) + screen.advance_reports(1h)
  expect describe(reports) == ["200 wheel began [1]", "200 wheel moved [1]", "216 wheel ended [1]"]
  expect rest(reports) == (216, at(0, 40))
}

test "a coast that sets off on its nearest notch stays there" {
  reports = spin(wheel(shifted_rows), at(0, 10))
  expect reports[1].is_coasting and reports[1].velocity == at(0, 100)
  expect rest(reports) == (116, at(0, 10))
}

test "a coast that sets off a rounding error short of its notch ends at its first deadline" {
  // At this speed, it would take two seconds to cover that much.
  notches = Notches { spacing: 40.0, origin: 0.001 }
  crawl = Coasting { notches, top_speed: 0.001 }
  (time, offset) = rest(spin(wheel(crawl), at(0, 4_000_000_000)))
  expect time == 116 and is_close(offset, Point { x: 0.0, y: 4_000_000_000.001 }, 1e-5)
}

test "a rounding error doesn't carry a coast off the notch that it set off on" {
  fine = Coasting { notches: Notches { spacing: 13.7 }, slowing: 1e6 }
  to = Point { x: 0.0, y: F64(137 * each(1..=20) * each(1, -1)) / 10.0 }
  (time, offset) = rest(spin(wheel(fine), to))
  expect time == 116 and is_close(offset, to)
}

// The last report of a stroke that goes back, and then lifts gently at about where it landed.
fn after_returning(notches: Notches, y: F64) -> Report<Text, Script> {
  var screen = Screen {}
  reports = screen.feed_reports([
    (0ms, :press(1, at(0, 0), [wheel(Coasting { notches })])),
    (100ms, :move(1, at(0, -30))),
    (400ms, :move(1, at(0, -6))),
    (500ms, :lift(1, Point { x: 0.0, y })),
  ]) + screen.advance_reports(1h)

  reports[reports.size - 1]
}

test "a lift on a notch stays there, on any row of a long wheel" {
  (time, offset) = rest([after_returning(Notches { spacing: 33.3, origin: -10656.0 }, 0.0)])
  expect time == 516 and is_close(offset, at(0, 0))

  spacing = each(33.3, 44.4, 100.0 / 3.0)
  for row in 0..=3000 {
    last = after_returning(Notches { spacing, origin: -F64(row) * spacing }, 0.0)
    expect rest([last]).0 == 516 and is_close(last.total.offset, at(0, 0))
  }
}

test "a lift that's past its notch by more than rounding doesn't coast, on a long wheel" {
  notches = Notches { spacing: 33.3, origin: each(0.0, -10656.0, -999_000.0, 999_000.0) }
  last = after_returning(notches, 0.001)
  expect describe([last]) == ["500 wheel ended [1]"] and not last.is_coasting
  expect is_close(last.total.offset, Point { x: 0.0, y: 0.001 })
}

test "a rounding error doesn't decide a tie" {
  (tenths, sign) = (each(1..=40), each(1.0, -1.0))
  half = F64(tenths) / 10.0
  notches = Notches { spacing: 2.0 * half, origin: sign * (350.0 - half) }
  (_, offset) = rest(spin(wheel(Coasting { notches }), Point { x: 0.0, y: sign * 100.0 }))
  expect is_close(offset, Point { x: 0.0, y: sign * (350.0 + half) })
}

test "a coast that reaches its notch just on a deadline ends at that deadline" {
  (lift, shortest) = each((50, 43), (100, 231), (200, 981))
  distance = shortest + each(0..40)
  notches = Notches { spacing: 40.0, origin: F64(lift + distance) }
  lasts = 200 * distance / lift
  expect rest(spin(wheel(Coasting { notches, interval: 1ms * lasts }), at(0, lift)))
    == (100 + lasts, at(0, lift + distance))
}

test "a distant origin costs no precision" {
  notches = Notches { spacing: 40.0, origin: each(4e18, -4e18) }
  expect rest(spin(wheel(Coasting { notches }), at(0, 100))) == (628, at(0, 360))
}

test "notches that are too fine to count leave a coast as it was, even on its way back to 0" {
  sign = each(1, -1)
  var screen = Screen {}
  reports = screen.feed_reports([
    (0ms, :press(1, at(0, 0), [wheel(Coasting { notches: Notches { spacing: 1e-307 } })])),
    (100ms, :move(1, at(0, 1000 * sign))),
    (200ms, :lift(1, at(0, 900 * sign))),
  ]) + screen.advance_reports(1h)

  expect rest(reports) == (712, at(0, 650 * sign))
}

test "a spacing has to be positive and finite, and an origin finite" {
  expect Spacing.of(each(0.0, -1.0, F64.infinity(), F64.nan())) is none
  expect Offset.of(each(F64.infinity(), -F64.infinity(), F64.nan())) is none
}

test "notches do nothing while a finger is down" {
  var notched = Screen {}, plain = Screen {}
  expect notched.feed_reports(stroke([wheel(shifted_rows, :horizontal)]))
    == plain.feed_reports(stroke([wheel(Coasting {}, :horizontal)]))
}

// The sizes run from tiny to huge, and the notches from far finer than the coast to far coarser.
test "a wheel never speeds up or turns back, and rests on one notch whatever the interval" (
  seed: Int,
) {
  var rng = random.new(seed), resting_places = List<Point>()
  size = pick(edit rng, [1e-9, 1.0, 1e3, 1e100])
  to = Point { x: (rng.float() - 0.5) * size, y: (rng.float() - 0.5) * size }
  (axis, along) = pick(edit rng, [(Axis.horizontal, at(1, 0)), (Axis.vertical, at(0, 1))])
  (onward, across) = (along.scale(to.dot(along).sign()), at(1, 1) - along)

  top_speed = size * (0.1 + 10.0 * rng.float())
  speed = min(to.dot(onward) * 10.0, top_speed)
  free_distance = speed * pick(edit rng, [1e-4, 1.0, 1e4]) * (0.1 + rng.float())
  slowing = speed * speed / 2.0 / free_distance
  spacing = free_distance * pick(edit rng, [1e-20, 1e-3, 1.0, 5.0, 1e3]) * (0.1 + rng.float())
  notches = Notches { spacing, origin: (rng.float() - 0.5) * size }
  longest_ms =
    (2e3 * (free_distance + spacing) / speed).to_int() else panic("it's about a year at most")
  longest = 1ms * (longest_ms + 1)
  settings = Coasting { least_speed: speed / 2.0, top_speed, slowing, notches }
  error = 1e-11 * (size + free_distance + spacing)

  // If the nearest notch is behind it, it all goes as it would for a lift that's too slow.
  past = (to - along.scale(notches.origin)).dot(onward)
  nearest = ((past + free_distance) / spacing).round() * spacing - past
  if nearest < 0.0 {
    too_slow = Coasting { ..settings, least_speed: 10.0 * size }
    var nudged = Screen {}, slow = Screen {}
    expect nudged.fling(wheel(settings, axis, 0.0), to)
      == slow.fling(wheel(too_slow, axis, 0.0), to)
    expect nudged.arena.is_idle()
    return
  }

  for interval in [longest, longest / (2 + rng.below(200)), longest * 5] {
    var screen = Screen {}
    var previous = screen.fling(wheel(Coasting { ..settings, interval }, axis, 0.0), to)[1]
    expect (previous.velocity - onward.scale(speed)).length() <= 1e-12 * speed

    for report in screen.advance_reports(100ms + longest * 10) {
      expect report.time == previous.time + interval and previous.phase == :moved
      expect (report.phase == :ended) == (report.velocity == still)
      expect 0.0 <= report.velocity.dot(onward) <= previous.velocity.dot(onward)
      expect report.velocity.dot(across) == 0.0
        and report.total.offset.dot(across) == to.dot(across)

      // Nor does it jump to the notch, by going farther than its speed could take it.
      step = (report.total.offset - previous.total.offset).dot(onward)
      expect 0.0 <= step <= previous.velocity.dot(onward) * interval.float_seconds() + error
      previous = report
    }

    expect previous.phase == :ended and screen.arena.is_idle()
    resting_places.push(previous.total.offset)
  }

  expect resting_places.all(place => place == resting_places[0])
  count = (resting_places[0].dot(along) - notches.origin) / spacing
  expect (count - count.round()).abs() * spacing <= error

  // It's the nearest notch.
  distance = (resting_places[0] - to).dot(onward)
  expect (distance - free_distance).abs() <= spacing / 2.0 + error
}

// The notches are put where a rounding error could decide something: under the lift, either side of
// where it would rest, or where it gets to just on a deadline. Some are then moved a hair from
// there.
test "origins that are a whole number of spacings apart give the same reports" (seed: Int) {
  var rng = random.new(seed)
  spacing = pick(edit rng, [33.3, 44.4, 100.0 / 3.0, 411.4, 0.7, 1.0 + 99.0 * rng.float()])
  (sign, lift) = (pick(edit rng, [1.0, -1.0]), 8.5 + rng.float() * pick(edit rng, [10.0, 300.0]))
  speed = 10.0 * lift
  free_distance = speed * speed / 4000.0
  deadlines = max(1.0, (speed / 2000.0 / 0.016).round())
  ahead = pick(edit rng, [
    0.0,
    free_distance + spacing / 2.0,
    speed * deadlines * 0.016 / 2.0,
    spacing * rng.float(),
  ])
  hair = pick(edit rng, [0.0, 0.0, 1e-9, 1e-7, 1e-3]) * pick(edit rng, [1.0, -1.0])
  near = sign * (lift + ahead + hair)
  to = Point { x: 0.0, y: sign * lift }
  expected = spin(wheel(Coasting { notches: Notches { spacing, origin: near } }), to)

  // A caller may multiply to find its row, or add the rows up.
  var origins = List<F64>(), sum = near
  for _ in 0..rng.below(2000) { sum -= spacing }
  origins.push(sum)
  for reach in [1e2, 1e4, 1e5, 9.9e5] {
    origins.push(near + ((2.0 * rng.float() - 1.0) * reach / spacing).round() * spacing)
  }

  for far in origins {
    reports = spin(wheel(Coasting { notches: Notches { spacing, origin: far } }), to)
    expect describe(reports) == describe(expected)
    for n, report in reports {
      expect report.is_coasting == expected[n].is_coasting
      expect is_close(report.total.offset, expected[n].total.offset, 1e-7)
      expect is_close(report.velocity, expected[n].velocity, 1e-5)
    }
  }
}
