// A map viewer. One finger pans, two zoom, a tap selects, a double tap zooms in and a hold drops a
// pin. A flung map coasts until it comes to rest or a finger catches it. The pointer events are
// recorded ones.
import gestures {
  Arena, Coasting, Contestant, Event, Hold, Pinch, Point, PointerId, Report, Tap, Time, Transform,
  no_custom,
}

// A tap isn't reported until a double tap has failed, and by then another gesture may have moved
// the map. So its name carries the view that it landed on.
type Action = select(Transform) | zoom_in | drop_pin | pan_zoom

// An event as the screen gives it, with no contestants.
type PointerEvent =
  | press(PointerId, Point)
  | move(PointerId, Point)
  | lift(PointerId, Point)
  | cancel(PointerId)

// The view takes a point on the map to its place on the screen.
type Viewer { arena: Arena<Action> = Arena.new(), view: Transform = Transform {} }

// What contests a press that lands now. The view can't change while a tap's finger is down, since a
// press catches a coast, joins a pan, and makes a pinch with any finger that could be another tap.
fn Viewer.contestants(self) -> List<Contestant<Action>> {
  [
    Contestant { name: :select(@view), recogniser: :tap(Tap {}) },
    Contestant { name: :zoom_in, recogniser: :tap(Tap { count: 2 }) },
    Contestant { name: :drop_pin, recogniser: :hold(Hold {}) },
    Contestant {
      name: :pan_zoom,
      recogniser: :pinch(Pinch { min_pointers: 1, coasting: Coasting {} }),
    },
  ]
}

fn Viewer.on_pointer(edit self, time: Time, input: PointerEvent) {
  // An event can arrive just after a frame has fired a later deadline, and often does while the map
  // coasts. It's better handled late than refused.
  now = max(time, @arena.now())

  // A coast may have moved the map since the last frame, and a tap needs the view as it is now.
  @on_frame(now)
  event: Event<Action> = match input {
    :press(pointer, position) => :press(pointer, position, @contestants())
    :move(pointer, position) => :move(pointer, position)
    :lift(pointer, position) => :lift(pointer, position)
    :cancel(pointer) => :cancel(pointer)
  }

  for report in @arena.feed(now, event, no_custom) { @act(report) }
}

fn Viewer.on_frame(edit self, time: Time) {
  for report in @arena.advance(time, no_custom) { @act(report) }
}

fn Viewer.act(edit self, report: Report<Action>) {
  match report.name {
    :select(view) => if report.phase == :ended {
      say(report, "select {place(view, report.position)}")
    }
    :drop_pin => if report.phase == :began { say(report, "pin {place(@view, report.position)}") }
    :zoom_in => if report.phase == :ended {
      @view = @view.then(Transform { scale: 2.0, offset: report.position.scale(-1.0) })
      say(report, "zoom in to {@view.scale}x")
    }
    :pan_zoom => {
      @view = @view.then(report.change)
      doing = if report.is_coasting and report.phase == :moved {
        "coasting"
      } else {
        report.phase.name
      }

      say(report, "view {doing}: {@view.scale}x, corner at {place(@view, at(0, 0))}")
    }
  }
}

// What's on the map at a point of the screen.
fn place(view: Transform, on_screen: Point) -> Text {
  on_map = (on_screen - view.offset).scale(1.0 / view.scale)
  "({on_map.x.round_to(2)}, {on_map.y.round_to(2)})"
}

fn say(report: Report<Action>, text: Str) { Console.print("{report.time.ms()} ms: {text}") }

fn at(x: Int, y: Int) -> Point { Point { x: F64(x), y: F64(y) } }

fn main() {
  recording: List<(Time, PointerEvent)> = [
    // A tap.
    (0ms, :press(1, at(50, 50))),
    (60ms, :lift(1, at(51, 50))),

    // A pan, which a second finger turns into a zoom.
    (1000ms, :press(1, at(200, 100))),
    (1050ms, :move(1, at(100, 100))),
    (1100ms, :press(2, at(200, 100))),
    (1150ms, :move(2, at(300, 100))),
    (1200ms, :lift(2, at(300, 100))),
    (1250ms, :lift(1, at(100, 100))),

    // A double tap.
    (2000ms, :press(1, at(100, 100))),
    (2050ms, :lift(1, at(100, 100))),
    (2150ms, :press(1, at(100, 100))),
    (2200ms, :lift(1, at(100, 100))),

    // A hold.
    (3000ms, :press(1, at(140, 100))),
    (4000ms, :lift(1, at(140, 100))),

    // A fling, which a finger catches without selecting anything.
    (5000ms, :press(1, at(300, 100))),
    (5100ms, :lift(1, at(200, 100))),
    (5140ms, :press(1, at(100, 100))),
    (5200ms, :lift(1, at(100, 100))),

    // A gentle fling, which comes to rest.
    (6000ms, :press(1, at(100, 100))),
    (6100ms, :lift(1, at(100, 88))),
  ]

  var viewer = Viewer {}, frame = 0ms
  for (time, event) in recording {
    while frame <= time {
      viewer.on_frame(frame)
      frame += 16ms
    }

    viewer.on_pointer(time, event)
  }

  while viewer.arena.next_deadline() is some(deadline) { viewer.on_frame(deadline) }
}
