// Positions and transforms with up to five fingers, which land, lift and are released while their
// gesture goes on.
import gestures {
  Arena, Contestant, Custom, Decision, Event, NoCustom, Point, PointerId, PressId, Reply, Report,
  Transform,
}
import random
import ./helpers { at, is_close, tolerance_at }

const finger_count = 5

// One gesture, which takes every press. Its timer keeps it going while no finger is down.
type Hand { arena: Arena<Int> = Arena.new() }

// The gesture has one turn for the event, on which it makes this decision.
fn Hand.feed(edit self, event: Event<Int>, decision: Decision = :claim) -> Report<Int> {
  reports = @arena.feed(0ms, event, (edit _state, _turn) => Reply { decision, timer: :start(1h) })
  [report] = reports else panic("each turn of a gesture has one report")
  report
}

fn landing(pointer: PointerId, position: Point) -> Event<Int> {
  custom = Custom { state: NoCustom {}, max_presses: Int.max_value() }
  :press(pointer, position, [Contestant { name: 0, recogniser: :custom(custom) }])
}

// Each finger's pointer and press are numbered by its place in the list.
fn hand_at(positions: [Point]) -> Hand {
  var hand = Hand {}
  for pointer, position in positions { _ = hand.feed(landing(pointer, position)) }
  hand
}

fn is_like(a: Transform, b: Transform) -> Bool {
  (a.scale / b.scale - 1.0).abs() <= 1e-9 and is_close(a.offset, b.offset, tolerance_at(b.offset))
}

test "what was under any number of fingers stays under them" {
  starts = [at(10, 20), at(90, 25), at(40, 70), at(-30, 5), at(12, 21)][..each(2..=finger_count)]
  zoom = Transform { scale: each(0.25, 1.0, 3.0), offset: at(-7, 40) }
  var hand = hand_at(starts), total = Transform {}
  for pointer, start in starts { total = hand.feed(:move(pointer, zoom.apply(start))).total }
  expect is_like(total, zoom)
}

test "three fingers scale by their mean distance from their centre" {
  var hand = hand_at([at(0, 0), at(30, 0), at(60, 0)])
  report = hand.feed(:move(2, at(150, 0)))
  expect report.position == at(60, 0)
  expect is_like(report.change, Transform { scale: 3.0, offset: at(-30, 0) })
}

test "a released finger no longer counts, and nothing jumps" {
  var hand = hand_at([at(0, 0), at(100, 0), at(500, 300)])
  released = hand.feed(:move(0, at(0, 0)), :release(PressId(2)))
  expect released.position == at(50, 0) and is_like(released.change, Transform {})
  expect hand.arena.feed(0ms, :move(2, at(900, 900)), gestures.no_custom) == []
  expect is_like(hand.feed(:move(1, at(200, 0))).total, Transform { scale: 2.0 })
}

test "two fingers on one spot don't scale by the spread of a third that has left" {
  var hand = hand_at([at(0, 0), at(0, 0), at(300, 0)])
  _ = match each("lifted", "released") {
    "lifted" => hand.feed(:lift(2, at(300, 0)))
    else => hand.feed(:move(2, at(300, 0)), :release(PressId(2)))
  }

  expect hand.feed(:move(1, at(2, 0))).change == Transform { scale: 1.0, offset: at(1, 0) }
}

test "fingers that have met keep their scale when a press that had lifted is released" {
  var hand = hand_at([at(0, 0), at(100, 0), at(300, 0)])
  _ = hand.feed(:lift(2, at(300, 0)))
  _ = hand.feed(:move(1, at(0, 0)), :release(PressId(2)))
  expect hand.feed(:move(1, at(200, 0))).total.scale == 2.0
}

data Finger { pointer: PointerId, press: PressId, position: Point, is_down: Bool = true }

fn mean(fingers: [Finger]) -> Point {
  var sum = at(0, 0)
  for finger in fingers { sum += finger.position }
  Point { x: sum.x / F64(fingers.size), y: sum.y / F64(fingers.size) }
}

fn spread(fingers: [Finger]) -> F64 {
  var sum = 0.0
  for finger in fingers { sum += (finger.position - mean(fingers)).length() }
  sum / F64(fingers.size)
}

// What the gesture's reports should say, worked out from the events alone.
type Expected {
  held: List<Finger> = [],
  spreads: List<F64> = [],  // Those that weren't 0, since the fingers that are down last changed.
}

fn Expected.down(self) -> List<Finger> { @held.filter(finger => finger.is_down) }

fn Expected.position(self) -> Point {
  mean(if @down().is_empty() { @held } else { @down() })
}

// Returns the change, which takes the old centre to the new one.
fn Expected.move(edit self, place: Size, position: Point) -> Transform {
  before = @down()
  @held[place].position = position
  after = @down()

  if spread(before) > 0.0 { @spreads.push(spread(before)) }
  var scale = 1.0
  if spread(after) > 0.0 and @spreads.last() is some(last) { scale = spread(after) / last }
  Transform { scale, offset: mean(after) - mean(before).scale(scale) }
}

// The grid is sometimes tiny, so that fingers often share a spot.
test "positions and transforms follow the fingers that a gesture has down" (seed: Int) {
  var rng = random.new(seed), hand = Hand {}, expected = Expected {}
  var press_count = 0, total = Transform {}
  grid = [2, 3, 1000][rng.below(3)]
  for _ in 0..100 {
    pointer = rng.below(finger_count)
    position = at(rng.below(grid), rng.below(grid))
    were_down = expected.down().map(finger => finger.press)

    // Any press may be released, except the only one, which would end the gesture.
    var decision = Decision.claim
    if expected.held.size > 1 and rng.below(4) == 0 {
      decision = :release(expected.held[rng.below(expected.held.size)].press)
    }

    var event = landing(pointer, position), change = Transform {}
    match expected.held.find_where(finger => finger.is_down and finger.pointer == pointer) {
      some(place) => {
        change = expected.move(place, position)
        stays_down = rng.below(3) > 0
        expected.held[place].is_down = stays_down
        event = if stays_down { :move(pointer, position) } else { :lift(pointer, position) }
      }
      none => {
        expected.held.push(Finger { pointer, press: PressId(press_count), position })
        press_count += 1
      }
    }

    if decision is :release(press) { expected.held.retain(finger => finger.press != press) }
    if expected.down().map(finger => finger.press) != were_down { expected.spreads = [] }

    report = hand.feed(event, decision)
    expect report.touches.map(touch => touch.press) == expected.held.map(finger => finger.press)
    expect is_close(report.position, expected.position(), tolerance_at(expected.position()))
    expect is_like(report.change, change)
    expect is_like(report.total, Transform {
      scale: total.scale * change.scale,
      offset: total.offset.scale(change.scale) + change.offset,
    })

    total = report.total
  }
}

// An attempt takes and releases presses at random, and then begins. Each event of a press that's
// not steady is put somewhere else.
fn late_beginning(seed: Int, is_steady: fn(PressId) -> Bool) -> Report<Int> {
  var rng = random.new(seed), noise = random.new(0)
  var hand = Hand {}, held = List<Finger>(), press_count = 0
  for _ in 0..1 + rng.below(20) {
    var position = at(rng.below(1000), rng.below(1000))
    pointer = rng.below(finger_count)
    place = held.find_where(finger => finger.is_down and finger.pointer == pointer)
    press = place.map(found => held[found].press) else PressId(press_count)
    if not is_steady(press) { position += at(noise.below(1000), noise.below(1000)) }

    var event = landing(pointer, position)
    if place is some(found) {
      held[found].is_down = rng.below(3) > 0
      event = if held[found].is_down { :move(pointer, position) } else { :lift(pointer, position) }
    } else {
      held.push(Finger { pointer, press, position })
      press_count += 1
    }

    var decision = Decision.wait
    if held.size > 1 and rng.below(3) == 0 {
      decision = :release(held.remove(rng.below(held.size)).press)
    }

    _ = hand.arena.feed(0ms, event, (edit _state, _turn) => Reply { decision, timer: :start(1h) })
  }

  hand.arena.advance(1h, (edit _state, _turn) => Reply { decision: :claim })[0]
}

test "where a finger went makes no difference to a gesture that didn't win it" (seed: Int) {
  began = late_beginning(seed, _ => true)
  won = began.touches.map(touch => touch.press)
  expect late_beginning(seed, press => won.has(press)) == began
}

// 100.1 + 30.2 is a rounding error short of 130.3.
test "fingers that are only a rounding error apart count as on one spot" {
  (left, right) = (Point { x: 100.1, y: 0.0 }, Point { x: 130.3, y: 0.0 })
  shift = Point { x: 30.2, y: 0.0 }

  var panning = hand_at([left, right])
  _ = panning.feed(:move(0, left + shift))
  expect is_like(panning.feed(:move(1, right + shift)).total, Transform { offset: shift })

  var together = hand_at([left + shift, right])
  expect together.feed(:move(0, left)).total.scale == 1.0
}

// The grid is tiny, so that fingers often share a spot, and it may be far from the origin.
test "rounding errors in positions make no visible difference" (seed: Int) {
  var rng = random.new(seed), exact = Hand {}, rounded = Hand {}, is_down = [false; finger_count]
  corner = [0, 500, -100_000][rng.below(3)]
  for _ in 0..30 {
    pointer = rng.below(finger_count)
    lifts = is_down[pointer] and rng.below(3) == 0
    position = at(corner + rng.below(3), corner + rng.below(2)).scale(0.1)
    detour = at(rng.below(1000), rng.below(1000))

    events: List<Event<Int>> = [position, position + detour - detour].map(point => {
      if not is_down[pointer] { return landing(pointer, point) }
      if lifts { :lift(pointer, point) } else { :move(pointer, point) }
    })

    is_down[pointer] = not lifts
    (expected, total) = (exact.feed(events[0]).total, rounded.feed(events[1]).total)
    expect (total.scale / expected.scale - 1.0).abs() < 1e-6
    expect (total.apply(position) - expected.apply(position)).length() < 1e-6
  }
}
