// Who wins and when, checked against a slow model of README.md and NOTES.md.
//
// The model must share no logic with the package, or one slip would change both. It keeps one
// record of each press and who won it, never drops an attempt, and finds deadlines by letting time
// pass.
import gestures {
  Arena, Cause, Coasting, Contestant, Decision, Drag, Event, GestureId, Hold, Notches, Phase, Pinch,
  Point, PointerId, PressId, Recogniser, Reply, Tap, Time, Touch, Turn, Velocity,
}
import random
import ./random_input { Actor, Input, Role, act, give, random_session, rounded }

// Every time and delay in a session is a multiple of this.
const beat = 10ms

data Press { touch: Touch, winner: Size? = none }

data Entrant {
  name: Role,
  recogniser: Recogniser<Actor>,
  presses: List<Size> = [],
  deadline: Time? = none,
  is_deferring: Bool = false,
  gesture: Size? = none,  // Once it has begun, how many gestures began before it.
  has_left: Bool = false,
  track: Track,
  offset: Point = Point.zero(),  // A drag's total offset, apart from a coast that's under way.
  glide: Glide? = none,
}

// A coast, which is moved on a beat at a time.
data Glide { settings: Coasting, lifted_at: Time, position: Point, velocity: Velocity }

fn Glide.pass_beat(edit self) {
  speed = @velocity.length()
  if speed == 0.0 { return }
  loss = min(speed, @settings.slowing * beat.float_seconds())
  slower = @velocity.scale((speed - loss) / speed)
  @position += @velocity.mix(slower, 0.5).scale(loss / @settings.slowing)
  @velocity = slower
}

// Sets the slowing that ends on the nearest notch, which it finds by trying them all. Returns false
// if that's behind it.
fn Glide.aim(edit self, notches: Notches, axis: Point, offset: Point) -> Bool {
  (from, speed) = (offset.dot(axis), @velocity.dot(axis))
  natural = speed * speed / (2.0 * @settings.slowing)
  span = (from - notches.origin).abs() + natural
  count = (span / notches.spacing + 2.0).to_int() else panic("a session's distances are modest")

  var distances = List<F64>()
  for n in -count..=count {
    distances.push((notches.origin + F64(n) * notches.spacing - from) * speed.sign())
  }

  best = distances.min_by(distance => ((distance - natural).abs(), -distance))
    else panic("the notches go past where it would rest")
  if best < 0.0 { return false }
  @settings.slowing = speed * speed / (2.0 * best)
  true
}

// The notches that count for a recogniser, and a step of 1 along their axis.
fn notches_of(recogniser: Recogniser<Actor>) -> (Notches, Point)? {
  :drag(drag) = recogniser else return none
  notches = try drag.coasting?.notches
  match drag.axis {
    :horizontal => (notches, Point { x: 1.0, y: 0.0 })
    :vertical => (notches, Point { x: 0.0, y: 1.0 })
    :both => none
  }
}

// How far the centre of an entrant's fingers went in each beat.
data Track {
  counts_from: Time,
  event_times: List<Time> = [],
  steps: List<(Time, Point)> = [],  // Each has the time at which its beat ended.
}

fn Track.note_event(edit self, time: Time, shift: Point) {
  previous = @event_times.last_where(earlier => earlier < time) else @counts_from
  beats = (time - previous) / beat
  for n in 0..beats {
    @steps.push((time - beat * n, shift.scale(1.0 / F64(beats))))
  }

  @event_times.push(time)
}

fn Track.velocity(self, time: Time) -> Velocity {
  span = min(100ms, time - @counts_from)
  var sum = Point.zero()
  for (ended, step) in @steps {
    if ended > time - span { sum += step.scale(1.0 / span.float_seconds()) }
  }

  sum
}

// A report, without the geometry that fingers.tests covers.
data News {
  gesture: Size,
  name: Role,
  phase: Phase,
  time: Time,
  touches: List<Touch>,
  state: Actor?,
  velocity: Velocity,
  coasted_to: Point?,
}

type Model {
  clock: Time = 0ms,
  presses: List<Press> = [],
  down: Map<PointerId, Size> = Map(),
  entrants: List<Entrant> = [],
  news: List<News> = [],
}

fn Model.give(edit self, input: Input) -> List<News> {
  while @clock < input.time {
    @clock += beat
    for who in @live() {
      if edit @entrants[who].glide is some(glide) {
        glide.pass_beat()
        if (@clock - glide.lifted_at).ms() % glide.settings.interval.ms() == 0 {
          @report_glide(who)
        }

        continue
      }

      if @is_live(who) and @entrants[who].deadline == @clock {
        @entrants[who].deadline = none
        @take_turn(who, :deadline)
      }
    }

    @grant_deferred()
  }

  match input.event {
    some(:press(pointer, position, contestants)) => @press(pointer, position, contestants)
    some(:move(pointer, position)) => @move(pointer, position, true)
    some(:lift(pointer, position)) => @move(pointer, position, false)
    some(:cancel(pointer)) => @cancel(pointer)
    none => {
      for who in @live() { @leave(who, :cancelled) }
      @down = Map()
    }
  }

  @grant_deferred()
  replace(edit @news, [])
}

fn Model.press(
  edit self,
  pointer: PointerId,
  start: Point,
  contestants: [Contestant<Role, Actor>],
) {
  @cancel(pointer)
  press = @presses.size
  touch = Touch {
    press: PressId(press),
    pointer,
    pressed_at: @clock,
    start,
    position: start,
    is_down: true,
  }

  @presses.push(Press { touch })
  @down[pointer] = press

  names = contestants.map(contestant => contestant.name)
  for who in @live() {
    if @entrants[who].glide is none or not names.has(@entrants[who].name) { continue }
    if @presses[press].winner is none { @catch_glide(who, press) } else { @leave(who, :ended) }
  }

  for contestant in contestants {
    if @presses[press].winner is not none { break }
    var is_taken = false
    for who in @live() {
      if not is_taken and @entrants[who].name == contestant.name and has_room(@entrants[who]) {
        is_taken = @offer(who, press)
      }
    }

    if not is_taken {
      track = Track { counts_from: @clock }
      @entrants.push(Entrant { name: contestant.name, recogniser: contestant.recogniser, track })
      _ = @offer(@entrants.size - 1, press)
    }
  }
}

fn Model.catch_glide(edit self, who: Size, press: Size) {
  @presses[press].winner = who
  lifted = @touches(who)[0].position
  edit entrant = @entrants[who]
  if entrant.glide is some(glide) { entrant.offset += glide.position - lifted }
  entrant.presses = [press]
  entrant.glide = none
  entrant.deadline = none
  entrant.track = Track { counts_from: @clock }
  @tell(who, :moved)
}

// Starts a coast if the gesture, which a lift is about to end, should have one.
fn Model.try_to_glide(edit self, who: Size) -> Bool {
  :drag(Drag { coasting: some(settings), .. }) | :pinch(Pinch { coasting: some(settings), .. }) =
    @entrants[who].recogniser else return false
  touches = @touches(who)
  if @entrants[who].gesture is none or touches.any(touch => touch.is_down) { return false }

  var velocity = @velocity(who), position = Point.zero()
  notched = notches_of(@entrants[who].recogniser)
  if notched is some((_, axis)) { velocity = axis.scale(velocity.dot(axis)) }
  speed = velocity.length()
  if speed < settings.least_speed { return false }
  if speed > settings.top_speed { velocity = velocity.scale(settings.top_speed / speed) }
  for touch in touches { position += touch.position.scale(1.0 / F64(touches.size)) }
  var glide = Glide { settings, lifted_at: @clock, position, velocity }
  if notched is some((notches, axis)) and not glide.aim(notches, axis, @entrants[who].offset) {
    return false
  }

  @entrants[who].glide = glide
  @report_glide(who)
  true
}

fn Model.report_glide(edit self, who: Size) {
  glide = @entrants[who].glide else panic("it's coasting")
  @entrants[who].deadline = @clock + glide.settings.interval
  if glide.velocity.length() == 0.0 { @leave(who, :ended) } else { @tell(who, :moved) }
}

// Returns whether the entrant took the press.
fn Model.offer(edit self, who: Size, press: Size) -> Bool {
  @entrants[who].presses.push(press)
  reply = @ask(who, :pressed(@presses[press].touch))
  declines = reply.decision == :withdraw or reply.decision == :release(PressId(press))
  if declines {
    _ = @entrants[who].presses.pop()
  } else if @entrants[who].gesture is not none {
    @presses[press].winner = who
    @entrants[who].track.note_event(@clock, Point.zero())
  } else {
    @entrants[who].track = Track { counts_from: @clock }
  }

  @obey(who, reply)
  not declines
}

fn Model.move(edit self, pointer: PointerId, position: Point, stays_down: Bool) {
  press = @down.get(pointer) else return
  for who in @holders(press) {
    share = 1.0 / F64(@touches(who).count(each => each.is_down))
    shift = (position - @presses[press].touch.position).scale(share)
    @entrants[who].track.note_event(@clock, shift)
    @entrants[who].offset += shift
  }

  touch = Touch { ..@presses[press].touch, position, is_down: stays_down }
  @presses[press].touch = touch
  if not stays_down { _ = @down.swap_remove(pointer) }
  for who in @holders(press) {
    if @is_live(who) {
      @take_turn(who, if stays_down { :moved(touch) } else { :lifted(touch) })
    }
  }
}

fn Model.cancel(edit self, pointer: PointerId) {
  press = @down.swap_remove(pointer) else return
  for who in @holders(press) { @leave(who, :cancelled) }
}

fn Model.take_turn(edit self, who: Size, cause: Cause) {
  reply = @ask(who, cause)
  @obey(who, reply)
}

fn Model.ask(edit self, who: Size, cause: Cause) -> Reply {
  touches = @touches(who)
  has_begun = @entrants[who].gesture is not none
  turn = Turn { time: @clock, cause, touches, has_begun, velocity: @velocity(who) }
  match edit @entrants[who].recogniser {
    :tap(tap) => as_tap(tap, turn)
    :hold(hold) => as_hold(hold, turn)
    :drag(drag) => as_drag(drag, turn)
    :pinch(pinch) => as_pinch(pinch, turn)
    :custom(custom) => act(edit custom.state, turn)
  }
}

fn Model.obey(edit self, who: Size, reply: Reply) {
  edit entrant = @entrants[who]
  was_gesture = entrant.gesture is not none
  if reply.timer == :stop { entrant.deadline = none }
  if reply.timer is :start(delay) { entrant.deadline = @clock + delay }

  match reply.decision {
    :wait => entrant.is_deferring = false
    :defer => entrant.is_deferring = not was_gesture
    :withdraw => @leave(who, :cancelled)
    :claim | :finish => if not was_gesture { @win(who) }
    :release(press) => {
      kept = entrant.presses.filter(held => PressId(held) != press)
      if kept != entrant.presses {
        entrant.is_deferring = false
        if not was_gesture { entrant.track = Track { counts_from: @clock } }
      }

      if kept.is_empty() { @leave(who, :ended) } else { entrant.presses = kept }
    }
  }

  if reply.decision == :finish or @is_spent(who) {
    if @try_to_glide(who) { return }
    @leave(who, :ended)
  }

  if was_gesture and @is_live(who) { @tell(who, :moved) }
}

fn Model.grant_deferred(edit self) {
  while @live().first_where(who => @may_claim(who)) is some(who) {
    @win(who)
    if @is_spent(who) { @leave(who, :ended) }
  }
}

// Whether it has deferred a claim, and outranks every rival.
fn Model.may_claim(self, who: Size) -> Bool {
  @entrants[who].is_deferring and @entrants[who].presses.all(press => {
    @holders(press).all(rival => @rank(rival) <= @rank(who))
  })
}

fn Model.rank(self, who: Size) -> (Int, Int, Bool, Int) {
  fingers = @down.count((_, press) => @entrants[who].presses.has(press))
  (fingers, @entrants[who].presses.size, not @entrants[who].is_deferring, -who)
}

fn Model.win(edit self, who: Size) {
  for press in copy @entrants[who].presses { @presses[press].winner = who }
  @entrants[who].gesture = @entrants.count(entrant => entrant.gesture is not none)
  @entrants[who].is_deferring = false
  @tell(who, :began)
}

fn Model.leave(edit self, who: Size, ending: Phase) {
  if @is_live(who) { @tell(who, ending) }
  @entrants[who].has_left = true
}

fn Model.tell(edit self, who: Size, phase: Phase) {
  gesture = @entrants[who].gesture else return
  state = if @entrants[who].recogniser is :custom(custom) { some(custom.state) } else { none }
  name = @entrants[who].name
  velocity = rounded(@velocity(who))
  coasted_to = @entrants[who].glide.map(glide => rounded(glide.position))
  @news.push(News {
    gesture,
    name,
    phase,
    time: @clock,
    touches: @touches(who),
    state,
    velocity,
    coasted_to,
  })
}

fn Model.velocity(self, who: Size) -> Velocity {
  @entrants[who].glide?.velocity else @entrants[who].track.velocity(@clock)
}

// An entrant is out as soon as one of its presses is another's.
fn Model.is_live(self, who: Size) -> Bool {
  not @entrants[who].has_left
    and @entrants[who].presses.all(press => (@presses[press].winner else who) == who)
}

fn Model.is_spent(self, who: Size) -> Bool {
  not @entrants[who].is_deferring
    and @entrants[who].deadline is none
    and @touches(who).all(touch => not touch.is_down)
}

fn Model.live(self) -> List<Size> {
  var live = List<Size>()
  for who in 0..@entrants.size {
    if @is_live(who) { live.push(who) }
  }

  live
}

fn Model.holders(self, press: Size) -> List<Size> {
  @live().filter(who => @entrants[who].presses.has(press))
}

fn Model.touches(self, who: Size) -> List<Touch> {
  @entrants[who].presses.map(press => @presses[press].touch)
}

fn has_room(entrant: Entrant) -> Bool {
  match entrant.recogniser {
    :tap(tap) => entrant.presses.size < tap.count
    :hold(_) | :drag(_) => false
    :pinch(_) => true
    :custom(custom) => entrant.presses.size < custom.max_presses
  }
}

// Squares of whole numbers are exact, so there's no doubt about a distance that's on the limit.
fn is_within(limit: F64, a: Point, b: Point) -> Bool {
  (a.x - b.x) * (a.x - b.x) + (a.y - b.y) * (a.y - b.y) <= limit * limit
}

fn has_strayed(turn: Turn, slop: F64) -> Bool {
  not turn.touches.all(touch => is_within(slop, touch.start, touch.position))
}

fn as_tap(tap: Tap, turn: Turn) -> Reply {
  if turn.cause == :deadline or has_strayed(turn, tap.slop) { return Reply { decision: :withdraw } }
  if turn.cause is :pressed(touch) {
    overlaps = turn.touches.any(other => other != touch and other.is_down)
    if overlaps or not is_within(tap.max_separation, turn.touches[0].start, touch.start) {
      return Reply { decision: :release(touch.press) }
    }

    return Reply { decision: :wait, timer: :start(tap.max_duration) }
  }

  if turn.touches.any(touch => touch.is_down) { return Reply { decision: :wait } }
  if turn.touches.size == tap.count { return Reply { decision: :defer, timer: :stop } }
  Reply { decision: :wait, timer: :start(tap.max_gap) }
}

fn as_hold(hold: Hold, turn: Turn) -> Reply {
  if turn.has_begun or turn.cause == :deadline { return Reply { decision: :claim } }
  if turn.cause is :pressed(_) { return Reply { decision: :wait, timer: :start(hold.delay) } }
  is_held = turn.touches[0].is_down and not has_strayed(turn, hold.slop)
  Reply { decision: if is_held { :wait } else { :withdraw } }
}

fn as_drag(drag: Drag, turn: Turn) -> Reply {
  var (start, along_axis) = (turn.touches[0].start, turn.touches[0].position)
  if drag.axis == :horizontal { along_axis.y = start.y }
  if drag.axis == :vertical { along_axis.x = start.x }
  Reply { decision: if is_within(drag.slop, start, along_axis) { :wait } else { :claim } }
}

fn as_pinch(pinch: Pinch, turn: Turn) -> Reply {
  fingers = turn.touches.size
  gone = turn.touches.filter(touch => not touch.is_down)
  wins = not turn.has_begun and fingers >= pinch.min_pointers and has_strayed(turn, pinch.slop)
  is_short = fingers - gone.size < pinch.min_pointers
  if is_short and (wins or turn.has_begun) { return Reply { decision: :finish } }
  if wins { return Reply { decision: :claim } }
  if not gone.is_empty() { return Reply { decision: :release(gone[0].press) } }
  Reply { decision: if fingers >= max(2, pinch.min_pointers) { :defer } else { :wait } }
}

test "the arena reports what the model does" (seed: Int) {
  var rng = random.new(seed), arena = Arena<Role, Actor>.new(), model = Model {}
  var gestures = List<GestureId>()
  for input in random_session(edit rng, 150) {
    var news = List<News>()
    for report in give(edit arena, input) {
      if report.phase == :began { gestures.push(report.gesture) }
      gesture = gestures.find(report.gesture) else panic("a gesture begins before all else")
      news.push(News {
        gesture,
        name: report.name,
        phase: report.phase,
        time: report.time,
        touches: report.touches,
        state: report.state,
        velocity: rounded(report.velocity),
        coasted_to: if report.is_coasting { rounded(report.position) } else { none },
      })
    }

    expect news == model.give(input)
    expect arena.now() == input.time and arena.is_idle() == model.live().is_empty()
    expect arena.next_deadline()
      == model.live().filter_map(who => model.entrants[who].deadline).min()
  }
}
