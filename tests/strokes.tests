// What someone at the screen would expect of the built-in recognisers, with their default
// thresholds. It's worked out from the shape of each stroke, with no idea of turns or rivals, so it
// would show a mistake that the package and the model share.
import gestures { Arena, Contestant, Custom, Event, Pinch, Point, PointerId, Report, Tap, Time }
import random { Rng }
import ./helpers {
  Recording, Screen, Script, at, describe, double, drag, follow_script, hold, named, pan_zoom, tap,
  triple,
}
import ./random_input { pick }

// Adds a stroke's events, and returns the beginning and the ending that it should get.
fn add_stroke(edit rng: Rng, edit events: Recording, pointer: PointerId) -> List<Text> {
  var contestants: List<Contestant<Text, Script>> = [tap, hold, drag]

  rng.shuffle(edit contestants)
  landed = 1ms * rng.below(600)
  events.push((landed, :press(pointer, at(0, 0), contestants)))

  var time = landed, strayed: Time? = none
  for moves_left in reverse 0..1 + rng.below(4) {
    time += pick(edit rng, [0ms, 1ms, 249ms, 250ms])
    (x, y) = (pick(edit rng, [0, 0, 5, -8, 9]), pick(edit rng, [0, 0, 0, 6]))
    event: Event<Text, Script> = if moves_left > 0 {
      :move(pointer, at(x, y))
    } else {
      :lift(pointer, at(x, y))
    }

    events.push((time, event))
    if strayed is none and x * x + y * y > 8 * 8 { strayed = time }
  }

  (name, began) = match strayed {
    some(moment) if moment < landed + 500ms => ("drag", moment)
    _ if time >= landed + 500ms => ("hold", landed + 500ms)
    else => ("tap", time)
  }

  ["{began.ms()} {name} began [{pointer}]", "{time.ms()} {name} ended [{pointer}]"]
}

test "every stroke is a tap, a hold or a drag, whatever the other fingers do" (seed: Int) {
  var rng = random.new(seed), events: Recording = [], expected = List<Text>()
  for pointer in 0..5 { expected.append(add_stroke(edit rng, edit events, pointer)) }
  events.sort_by(((time, _)) => time)

  var screen = Screen {}
  reports = describe(screen.feed_reports(events))
  expect reports.filter(report => not report.contains("moved")).sorted() == expected.sorted()
  expect screen.arena.is_idle()
}

test "no quick tap is lost or counted twice, whatever it competes with" (seed: Int) {
  var rng = random.new(seed)
  var rivals: List<Contestant<Text, Script>> = [double, triple, hold, drag, pan_zoom]

  var arena = Arena<Text, Script>.new(), reports = List<Report<Text, Script>>()
  var time = 0ms, landings = List<Time>()
  for _ in 0..20 {
    rng.shuffle(edit rivals)
    var contestants = copy rivals[..rng.below(rivals.size + 1)]
    contestants.insert(rng.below(contestants.size + 1), tap)

    place = at(pick(edit rng, [0, 0, 40, 41]), 0)
    time += pick(edit rng, [1ms, 100ms, 299ms, 300ms])
    landings.push(time)
    reports.append(arena.feed(time, :press(1, place, contestants), follow_script))
    time += pick(edit rng, [0ms, 50ms, 499ms])
    reports.append(arena.feed(time, :lift(1, place), follow_script))
  }

  // The last tap has to wait for the longest gap at most.
  reports.append(arena.advance(time + 300ms, follow_script))
  ended = reports.filter(report => report.phase == :ended)
  counted = ended.flat_map(report => report.touches.map(touch => touch.pressed_at))
  expect counted.sorted() == landings and arena.is_idle()
  expect ended.all(report => report.name == ["tap", "double", "triple"][report.touches.size - 1])
}

test "taps that have lifted make no difference to a later pinch, and are each reported once" (
  seed: Int,
) {
  var rng = random.new(seed), time = 0ms, taps: Recording = [], fingers: Recording = []
  var contestants: List<Contestant<Text, Script>> = [
    double,
    triple,
    named("long row", :tap(Tap { count: 5, max_gap: 1s })),
    hold,
    drag,
    named("other pinch", :pinch(Pinch { min_pointers: 1 + rng.below(3) })),
  ]

  contestants.retain(_ => rng.below(3) > 0)
  contestants.push(tap)
  contestants.push(named("pinch", :pinch(Pinch { min_pointers: 1 + rng.below(2) })))
  rng.shuffle(edit contestants)

  tap_count = 1 + rng.below(4)
  for _ in 0..tap_count {
    place = at(pick(edit rng, [0, 0, 100]), 0)
    taps.append([(time, :press(1, place, contestants)), (time + 60ms, :lift(1, place))])
    time += pick(edit rng, [60ms, 100ms, 200ms, 400ms])
  }

  var places: [Point?; 2] = [none, none]
  for _ in 0..8 {
    pointer = rng.below(2)
    if places[pointer] is some(last) {
      place = last + at(pick(edit rng, [0, 0, 5, 50]), 0)
      lifts = rng.below(3) == 0
      fingers.push((time, if lifts { :lift(pointer, place) } else { :move(pointer, place) }))
      places[pointer] = if lifts { none } else { place }
    } else {
      place = at(pick(edit rng, [0, 100]), 0)
      fingers.push((time, :press(pointer, place, contestants)))
      places[pointer] = place
    }

    time += pick(edit rng, [0ms, 20ms, 100ms, 450ms])
  }

  var plain = Screen {}, tapped = Screen {}
  reports = tapped.feed_reports(taps + fingers) + tapped.advance_reports(1h)
  expect pinches(reports) == pinches(plain.feed_reports(fingers) + plain.advance_reports(1h))

  ended = reports.filter(report => report.phase == :ended)
  counted = ended.flat_map(report => report.touches.map(touch => Int(touch.press)))
  expect counted.filter(press => press < tap_count).sorted() == List.filled_by(tap_count, n => n)
}

fn pinches(reports: [Report<Text, Script>]) -> List<Text> {
  describe(reports.filter(report => report.name.contains("pinch")))
}

test "a flick begins the same gestures whether or not a move comes before its lift" (seed: Int) {
  var rng = random.new(seed)
  var contestants: List<Contestant<Text, Script>> = [
    tap,
    double,
    hold,
    drag,
    named("pinch", :pinch(Pinch { min_pointers: 1 + rng.below(3) })),
    named("undecided", :custom(Custom { state: [], max_presses: 1 + rng.below(4) })),
  ]

  rng.shuffle(edit contestants)
  contestants.truncate(1 + rng.below(contestants.size))

  var screen = Screen {}, time = 0ms, is_down = [false; 4]
  for _ in 0..30 {
    time += pick(edit rng, [10ms, 100ms])
    pointer = rng.below(is_down.size)
    if is_down[pointer] {
      var abrupt = copy screen, gradual = copy screen
      flick = abrupt.feed_text(time, :lift(pointer, at(90, 0)))
      moved = gradual.feed_text(time, :move(pointer, at(90, 0)))
      lifted = gradual.feed_text(time, :lift(pointer, at(90, 0)))
      expect beginnings(flick) == beginnings(moved + lifted)

      _ = screen.feed_text(time, :lift(pointer, at(0, 0)))
    } else {
      _ = screen.feed_text(time, :press(pointer, at(0, 0), contestants))
    }

    is_down[pointer] = not is_down[pointer]
  }
}

fn beginnings(reports: [Text]) -> List<Text> {
  reports.filter(report => report.contains("began")).sorted()
}
