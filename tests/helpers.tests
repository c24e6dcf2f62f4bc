// A scripted recogniser, and a short way to say what an arena reports.
import gestures {
  Arena, Coasting, Contestant, Custom, Decision, Drag, Event, Hold, Pinch, Point, Recogniser, Reply,
  Report, Tap, Time, Turn, Velocity,
}

// The replies that a recogniser will give, in order. When they run out, it waits.
pub type Script = List<Reply>

pub fn follow_script(edit script: Script, _turn: Turn) -> Reply {
  if script.is_empty() { Reply { decision: :wait } } else { script.remove(0) }
}

pub fn named(name: Str, take recogniser: Recogniser<Script>) -> Contestant<Text, Script> {
  Contestant { name, recogniser }
}

pub fn scripted(name: Str, decisions: [Decision]) -> Contestant<Text, Script> {
  replying(name, decisions.map(decision => Reply { decision }))
}

pub fn replying(name: Str, script: [Reply]) -> Contestant<Text, Script> {
  Contestant { name, recogniser: :custom(Custom { state: script }) }
}

// A scripted recogniser that takes up to two presses.
pub fn pair(decisions: [Decision]) -> Contestant<Text, Script> {
  state = decisions.map(decision => Reply { decision })
  Contestant { name: "pair", recogniser: :custom(Custom { state, max_presses: 2 }) }
}

pub const origin = Point { x: 0.0, y: 0.0 }
pub const still = Velocity { x: 0.0, y: 0.0 }

pub fn at(x: Int, y: Int) -> Point { Point { x: F64(x), y: F64(y) } }

pub fn is_close(a: Point, b: Point, tolerance: F64 = 1e-9) -> Bool { (a - b).length() < tolerance }

// For a point that may be far from the origin, where rounding errors are greater.
pub fn tolerance_at(point: Point) -> F64 { 1e-9 * (1.0 + point.length()) }

// The usual contestants.
pub const tap = named("tap", :tap(Tap {}))
pub const double = named("double", :tap(Tap { count: 2 }))
pub const triple = named("triple", :tap(Tap { count: 3 }))
pub const hold = named("hold", :hold(Hold {}))
pub const drag = named("drag", :drag(Drag {}))
pub const pinch = named("pinch", :pinch(Pinch {}))
pub const pan_zoom = named("map", :pinch(Pinch { min_pointers: 1 }))
pub const coasting_pan_zoom = named("map", :pinch(Pinch { min_pointers: 1, coasting: Coasting {} }))

pub const the_map: List<Contestant<Text, Script>> = [tap, double, hold, coasting_pan_zoom]

pub fn coasting_drag(name: Str, coasting: Coasting = Coasting {}) -> Contestant<Text, Script> {
  named(name, :drag(Drag { coasting }))
}

// Events, each with its time.
pub type Recording = List<(Time, Event<Text, Script>)>

// Pointer 1 lands on the origin at 0 ms, and moves right at 1,000 a second until 200 ms.
pub fn stroke(contestants: [Contestant<Text, Script>]) -> Recording {
  var recording: Recording = [(0ms, :press(1, origin, contestants))]
  for x in 10..=200 by 10 { recording.push((1ms * x, :move(1, at(x, 0)))) }
  recording
}

// Describes each report as its time in ms, name, phase and pointers, as in "20 pan began [1]".
pub fn describe(reports: [Report<Text, Script>]) -> List<Text> {
  reports.map(report => {
    pointers = report.touches.map(touch => touch.pointer)
    "{report.time.ms()} {report.name} {report.phase.name} {pointers}"
  })
}

// It has two methods for each of the arena's calls. One gives the reports, and the other their
// text, as `describe` writes it.
pub type Screen { pub arena: Arena<Text, Script> = Arena.new() }

pub fn Screen.feed_reports(edit self, recording: Recording) -> List<Report<Text, Script>> {
  var reports = List<Report<Text, Script>>()
  for (time, event) in recording { reports.append(@arena.feed(time, event, follow_script)) }
  reports
}

pub fn Screen.advance_reports(edit self, time: Time) -> List<Report<Text, Script>> {
  @arena.advance(time, follow_script)
}

pub fn Screen.reset_reports(edit self, time: Time) -> List<Report<Text, Script>> {
  @arena.reset(time, follow_script)
}

pub fn Screen.feed_text(edit self, time: Time, event: Event<Text, Script>) -> List<Text> {
  describe(@feed_reports([(time, event)]))
}

pub fn Screen.advance_text(edit self, time: Time) -> List<Text> { describe(@advance_reports(time)) }

pub fn Screen.reset_text(edit self, time: Time) -> List<Text> { describe(@reset_reports(time)) }

// Pointer 1 lands on the origin at 0 ms, and lifts at `to` with no move in between.
pub fn Screen.fling(
  edit self,
  contestant: Contestant<Text, Script>,
  to: Point,
  lifts_at: Time = 100ms,
) -> List<Report<Text, Script>> {
  @feed_reports([(0ms, :press(1, origin, [contestant])), (lifts_at, :lift(1, to))])
}

// The stroke on the map, lifted at once, which coasts from (200, 0) at 200 ms to (450, 0) at 700
// ms.
pub fn Screen.fling_the_map(edit self) -> Report<Text, Script> {
  _ = @feed_reports(stroke(the_map))
  [lifted] = @feed_reports([(200ms, :lift(1, at(200, 0)))]) else panic("the lift has one report")
  lifted
}
