// Runs the attempts, and decides who wins each press.
//
// Work is done in rounds, one for each event or deadline. An attempt that's over keeps its place
// until the round closes, so that positions in the list stay valid.

part of gestures

type Stage = waiting | running | over

// One recogniser's try at one gesture.
type Attempt<Name: Owned + Copy + Equal, State: Owned + Copy> {
  id: GestureId,
  name: Name,
  recogniser: Recogniser<State>,
  touches: List<Touch>,
  stage: Stage = :waiting,
  deadline: Time? = none,
}

type Contest<Name: Owned + Copy + Equal, State: Owned + Copy> {
  attempts: List<Attempt<Name, State>> = [],  // Oldest first, which is the order of their turns.
  reports: List<Report<Name, State>> = [],    // Those of this round.
  now: Time = earliest_time,
  press_count: Int = 0,
  attempt_count: Int = 0,
}

const earliest_time = Duration.from_ms(Int.min_value())

fn holds(touches: [Touch], press: PressId) -> Bool { touches.any(touch => touch.press == press) }

fn share_a_press(ours: [Touch], theirs: [Touch]) -> Bool {
  ours.any(touch => holds(theirs, touch.press))
}

// Where the press that this pointer is making now is in `touches`.
fn Attempt.find_down(self, pointer: PointerId) -> Size? {
  @touches.find_where(touch => touch.is_down and touch.pointer == pointer)
}

// Whether something is still to come that will give the attempt a turn.
fn Attempt.expects_a_turn(self) -> Bool {
  @deadline is not none or @touches.any(touch => touch.is_down)
}

fn Attempt.set_timer(edit self, timer: Timer, now: Time) {
  match timer {
    :keep => {}
    :stop => @deadline = none
    // At the very end of Duration's range, there's no later time for a deadline to fire at.
    :start(delay) => @deadline = if now + delay > now { now + delay } else { none }
  }
}

fn Contest.press(
  edit self,
  pointer: PointerId,
  position: Point,
  contestants: [Contestant<Name, State>],
  step: pure fn(edit State, Turn) -> Reply,
) {
  // If the pointer is down already, its lift was lost, and the old press would otherwise never end.
  @cancel(pointer)

  press = PressId(@press_count)
  @press_count += 1
  touch = Touch { press, pointer, pressed_at: @now, start: position, position, is_down: true }
  for contestant in contestants {
    @attempts.push(Attempt {
      id: GestureId(@attempt_count),
      name: contestant.name,
      recogniser: contestant.recogniser,
      touches: [touch],
    })

    @attempt_count += 1
    at = @attempts.size - 1
    reply = @ask(at, :pressed(touch), step)
    @apply(at, reply)
    if reply.decision is :claim | :finish { return }
  }
}

// Moves a pointer, and lifts it there unless it stays down.
fn Contest.move(
  edit self,
  pointer: PointerId,
  position: Point,
  stays_down: Bool,
  step: pure fn(edit State, Turn) -> Reply,
) {
  for at in 0..@attempts.size {
    edit attempt = @attempts[at]
    if attempt.stage == :over { continue }
    place = attempt.find_down(pointer) else continue
    touch = Touch { ..attempt.touches[place], position, is_down: stays_down }
    attempt.touches[place] = touch
    reply = @ask(at, if stays_down { :moved(touch) } else { :lifted(touch) }, step)
    @apply(at, reply)
  }
}

// Gives a turn to the oldest attempt that has this deadline.
fn Contest.fire(edit self, deadline: Time, step: pure fn(edit State, Turn) -> Reply) {
  at = @attempts.find_where(attempt => attempt.deadline == deadline)
    else panic("the deadline is one of an attempt's")

  @now = deadline
  @attempts[at].deadline = none
  reply = @ask(at, :deadline, step)
  @apply(at, reply)
}

fn Contest.cancel(edit self, pointer: PointerId) {
  for at in 0..@attempts.size {
    if @attempts[at].find_down(pointer) is not none { @stop(at, :cancelled) }
  }
}

fn Contest.cancel_all(edit self) {
  for at in 0..@attempts.size { @stop(at, :cancelled) }
}

fn Contest.close_round(edit self) -> List<Report<Name, State>> {
  @attempts.retain(attempt => attempt.stage != :over)
  replace(edit @reports, [])
}

fn Contest.ask(
  edit self,
  at: Size,
  cause: Cause,
  step: pure fn(edit State, Turn) -> Reply,
) -> Reply {
  edit attempt = @attempts[at]
  turn = Turn { time: @now, cause, touches: attempt.touches, has_begun: attempt.stage == :running }
  attempt.recogniser.reply(turn, step)
}

fn Contest.apply(edit self, at: Size, reply: Reply) {
  @attempts[at].set_timer(reply.timer, @now)
  had_begun = @attempts[at].stage == :running
  if not had_begun and reply.decision is :claim | :finish { @begin(at) }

  if reply.decision == :withdraw {
    @stop(at, :cancelled)
  } else if reply.decision == :finish or not @attempts[at].expects_a_turn() {
    @stop(at, :ended)
  } else if had_begun {
    @report(at, :moved)
  }
}

// Gives an attempt all of its presses, and puts out every rival for any of them.
fn Contest.begin(edit self, at: Size) {
  for other in 0..@attempts.size {
    if other != at and share_a_press(@attempts[at].touches, @attempts[other].touches) {
      @attempts[other].stage = :over
    }
  }

  @attempts[at].stage = :running
  @report(at, :began)
}

// Ends an attempt. That's only reported if it had become a gesture.
fn Contest.stop(edit self, at: Size, ending: Phase) {
  if @attempts[at].stage == :running { @report(at, ending) }
  @attempts[at].stage = :over
}

fn Contest.report(edit self, at: Size, phase: Phase) {
  attempt = @attempts[at]
  @reports.push(Report {
    gesture: attempt.id,
    name: attempt.name,
    phase,
    time: @now,
    touches: attempt.touches,
    state: attempt.recogniser.custom_state(),
  })
}
