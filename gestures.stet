// An arena in which gesture recognisers compete for timestamped pointer events.
//
// Each press starts or joins an attempt by every recogniser that contests it. The attempts take
// turns to look at their pointers' events, and the first to claim wins and becomes a gesture.

pub module

part turns, built_in, attempt, contest, motion, velocity, coast, notches, rules, lemmas

import vectors { Vec2 }

// A position, in any unit that the thresholds share.
pub type Point = Vec2<F64>

// In the unit of the positions, per second.
pub type Velocity = Vec2<F64>

// The time since an origin that the caller chooses.
pub type Time = Duration

// The caller's number for a finger, pen or mouse. It may be used again once the pointer has lifted.
pub type PointerId = Int

// The arena numbers presses and gestures itself, and never uses a number twice.
pub type PressId = distinct Int
pub type GestureId = distinct Int

// A recogniser that contests a press, under a name that its gestures are reported by.
pub data Contestant<Name: Owned + Copy + Equal, State: Owned + Copy = NoCustom> {
  name: Name,
  recogniser: Recogniser<State>,
}

pub type Event<Name: Owned + Copy + Equal, State: Owned + Copy = NoCustom> =
  | press(PointerId, Point, List<Contestant<Name, State>>)
  | move(PointerId, Point)
  | lift(PointerId, Point)
  | cancel(PointerId)  // The system has taken the pointer away.

pub type Phase = began | moved | ended | cancelled

pub data Report<Name: Owned + Copy + Equal, State: Owned + Copy = NoCustom> {
  gesture: GestureId,
  name: Name,
  phase: Phase,
  time: Time,
  touches: List<Touch>,  // The presses that the gesture holds, oldest first.
  state: State?,         // A custom recogniser's state.

  // The centre of its pointers that are down, or of all of them once they've lifted. A coast
  // carries on from there.
  position: Point,

  // What carries things that were under the pointers to where the pointers are now. `total` counts
  // from the last press that was taken or released before the gesture began, and `change` from the
  // gesture's previous report.
  total: Transform,
  change: Transform,

  // How fast moves carried the centre of its pointers in the last 100 ms, or how fast it's
  // coasting.
  velocity: Velocity = still,
  is_coasting: Bool = false,  // This is also true of a coast's ending or cancellation.
}

// Why an event was refused.
pub type Refusal = out_of_order | not_finite | repeated_name

Refusal is Shown {
  fn text(self) -> Text {
    match self {
      :out_of_order => "the event is earlier than one that the arena has already acted on"
      :not_finite => "the pointer's position isn't finite"
      :repeated_name => "two contestants for the press have the same name"
    }
  }
}

// Name identifies a recogniser, and State is the state of the caller's own recognisers.
pub type Arena<Name: Owned + Copy + Equal, State: Owned + Copy = NoCustom> {
  contest: Contest<Name, State>,
}
  claim @contest.is_between_rounds() and @contest.none_hangs() and @contest.is_settled()
  claim @contest.is_nothing_due(@contest.now)

pub fn Arena.new() -> Arena<Name, State> { Arena { contest: Contest {} } }

// Fires the deadlines up to and including `time`, and then handles an event. Returns what happened
// to gestures, in order. Events of a pointer that isn't down are ignored, such as a hovering
// mouse's.
pub fn Arena.feed(
  edit self,
  time: Time,
  event: Event<Name, State>,
  step: pure fn(edit State, Turn) -> Reply,
) -> List<Report<Name, State>> fails Refusal {
  claim succeeds == (time >= (old self).now() and is_well_formed(event))
  claim if succeeds {
    identical(@history(), (old self).history() + result)
  } else {
    identical(self, old self)
  }

  claim if succeeds {
    @now() == time
      and are_in_time_order(result)
      and are_between(result, (old self).first_due(time), time)
  }

  claim if succeeds { @is_nothing_due(time) }
  claim every pointer: PointerId {
    if succeeds and @follows(pointer) {
      match event {
        :press(pressed, _, _) => pointer == pressed or (old self).follows(pointer)
        :move(_, _) => (old self).follows(pointer)
        :lift(gone, _) | :cancel(gone) => pointer != gone and (old self).follows(pointer)
      }
    }
  }

  if @refusal(time, event) is some(reason) { fail reason }

  earlier = @advance(time, step)
  earlier + @event_round(time, event, step)
}

// Fires the deadlines up to and including `time`, earliest first, and each at its own time. The
// arena doesn't remember `time`, so a tick leaves no trace of its own.
pub fn Arena.advance(
  edit self,
  time: Time,
  step: pure fn(edit State, Turn) -> Reply,
) -> List<Report<Name, State>> {
  claim identical(@history(), (old self).history() + result)
  claim @is_nothing_due(time)
  claim identical(self, (old self).advanced(time, step))
  claim if (old self).now() <= time { @now() <= time }
  claim (old self).now() <= @now()
  claim are_in_time_order(result) and are_between(result, (old self).first_due(time), @now())
  claim if (old self).is_nothing_due(time) { result.is_empty() and identical(self, old self) }
  claim terminates
  claim every pointer: PointerId {
    if @follows(pointer) { (old self).follows(pointer) }
  }

  // A gesture is reported at its deadline, or else that's still to come.
  claim @keeps_deadlines_of(old self, result)

  var reports = List<Report<Name, State>>()
  while @next_deadline() is some(deadline) and deadline <= time {
    invariant identical(@advanced(time, step), (old self).advanced(time, step))

    // Once a deadline has fired, no later report can be earlier than the first.
    invariant identical(self, old self) or (old self).first_due(time) <= @now()

    decreases time.micros() - @now().micros()

    reports.append(@deadline_round(deadline, step))
  }

  reports
}

// Advances to `time`, and then cancels every gesture and forgets every press. The clock restarts at
// `time`, even if that's earlier than `now()`.
pub fn Arena.reset(
  edit self,
  time: Time,
  step: pure fn(edit State, Turn) -> Reply,
) -> List<Report<Name, State>> {
  claim identical(@history(), (old self).history() + result)
  claim @is_idle() and every gesture: GestureId { life(@history(), gesture) != :open }
  claim @now() == time and are_in_time_order(result)
  claim if (old self).now() <= time {
    are_between(result, (old self).first_due(time), time)
  } else {
    are_between(result, (old self).now(), (old self).now())
  }

  earlier = @advance(time, step)
  earlier + @reset_round(time)
}

// When `advance` will next have something to do, for a caller that sets a timer.
pub fn Arena.next_deadline(self) -> Time? {
  claim every attempt in @contest.attempts {
    if attempt.deadline is some(deadline) { result is some(next) and next <= deadline }
  }

  claim if result is some(next) {
    any attempt in @contest.attempts { attempt.deadline == next }
  }

  @contest.attempts.filter_map(attempt => attempt.deadline).min()
}

// The time of the last event or deadline that the arena acted on. An earlier event is refused.
pub fn Arena.now(self) -> Time { @contest.now }

// Whether there's no gesture in progress, and no attempt at one.
pub fn Arena.is_idle(self) -> Bool { @contest.attempts.is_empty() }

fn Arena.event_round(
  edit self,
  time: Time,
  event: Event<Name, State>,
  step: pure fn(edit State, Turn) -> Reply,
) -> List<Report<Name, State>> {
  proved require @is_nothing_due(time)
  claim @now() == time and are_between(result, time, time)

  @contest.now = time
  match event {
    :press(pointer, position, contestants) => @contest.press(pointer, position, contestants, step)
    :move(pointer, position) => @contest.move(pointer, position, step)
    :lift(pointer, position) => @contest.lift(pointer, position, step)
    :cancel(pointer) => @contest.cancel(pointer)
  }

  @contest.close_round()
}

fn Arena.deadline_round(
  edit self,
  deadline: Time,
  step: pure fn(edit State, Turn) -> Reply,
) -> List<Report<Name, State>> {
  proved require @next_deadline() == deadline
  claim @now() == deadline and are_between(result, deadline, deadline)
  claim every gesture: GestureId {
    every own: Time {
      if (old self).has_deadline(gesture, own) {
        if own == deadline { mentions(result, gesture) } else { @has_deadline(gesture, own) }
      }
    }
  }

  @contest.fire(deadline, step)
  @contest.close_round()
}

// Only proofs call this. It's ordinary code because a spec function can't run a round.
internal fn Arena.after_next_deadline(
  self,
  step: pure fn(edit State, Turn) -> Reply,
) -> Arena<Name, State>? {
  claim (result is none) == (@next_deadline() is none)
  claim if result is some(next) { @next_deadline() == next.now() }

  var next = copy self
  _ = next.deadline_round(try @next_deadline(), step)
  next
}

fn Arena.reset_round(edit self, time: Time) -> List<Report<Name, State>> {
  @contest.now = max(@contest.now, time)
  @contest.cancel_all()
  reports = @contest.close_round()
  @contest.now = time
  reports
}

fn Arena.refusal(self, time: Time, event: Event<Name, State>) -> Refusal? {
  if time < @now() { return :out_of_order }
  match event {
    :press(_, position, _) | :move(_, position) | :lift(_, position) if not position.is_finite() =>
      :not_finite
    :press(_, _, contestants) if has_repeated_name(contestants) => :repeated_name
    else => none
  }
}

fn has_repeated_name<Name: Owned + Copy + Equal, State: Owned + Copy>(
  contestants: [Contestant<Name, State>],
) -> Bool {
  claim result == not have_distinct_names(contestants)

  for at, contestant in contestants {
    if contestants[..at].any(earlier => earlier.name == contestant.name) { return true }
  }

  false
}
