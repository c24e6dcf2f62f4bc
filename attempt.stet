// One recogniser's try at one gesture.

part of gestures

type Stage = waiting | deferred | running | over

type Attempt<Name: Owned + Copy + Equal, State: Owned + Copy> {
  id: GestureId,
  name: Name,
  recogniser: Recogniser<State>,
  touches: List<Touch> = [],
  stage: Stage = :waiting,
  deadline: Time? = none,
  motion: Motion = Motion {},
}
  // A pointer is only making one press at a time.
  claim every at, touch in @touches {
    every earlier in @touches[..at] {
      not (touch.is_down and earlier.is_down and touch.pointer == earlier.pointer)
    }
  }

  // Only a recogniser that's set to coast does so, and no pointer's event can reach it meanwhile.
  claim if @motion.coast is not none { @can_coast() }

fn holds(touches: [Touch], press: PressId) -> Bool {
  claim result == any touch in touches { touch.press == press }

  touches.any(touch => touch.press == press)
}

fn share_a_press(ours: [Touch], theirs: [Touch]) -> Bool {
  claim result == any one in ours {
    any other in theirs { one.press == other.press }
  }

  ours.any(touch => holds(theirs, touch.press))
}

fn fingers_down(touches: [Touch]) -> Size { touches.count(touch => touch.is_down) }

// Unlike a count, this stops at the first one.
fn has_finger_down(touches: [Touch]) -> Bool { touches.any(touch => touch.is_down) }

// Where the press that this pointer is making now is in `touches`.
fn Attempt.find_down(self, pointer: PointerId) -> Size? {
  @touches.find_where(touch => touch.is_down and touch.pointer == pointer)
}

fn Attempt.has_room_for(self, touch: Touch) -> Bool {
  @stage != :over
    and not @is_coasting()
    and @find_down(touch.pointer) is none
    and @touches.size < @recogniser.max_presses()
}

fn Attempt.is_coasting(self) -> Bool { @motion.coast is not none }

fn Attempt.is_catchable_by(self, contestants: [Contestant<Name, State>]) -> Bool {
  claim result == @is_in_reach_of(contestants)

  @stage == :running and @is_coasting() and contestants.any(contestant => contestant.name == @name)
}

// This leaves it with no press, so it has to be given one.
fn Attempt.stop_coasting(edit self, now: Time) {
  @motion.stop_coasting(now)
  @touches = []
  @deadline = none
}

// Whether something is still to come that will give the attempt a turn.
fn Attempt.expects_a_turn(self) -> Bool { @deadline is not none or has_finger_down(@touches) }

// Deferred claims are in one strict order, so they can't wait for each other in a circle.
fn Attempt.is_ahead_of(self, claimant: Attempt<Name, State>) -> Bool {
  if @stage == :over or not share_a_press(@touches, claimant.touches) { return false }

  // This saves counting the fingers of a long row, once for each tap that waits behind it.
  theirs = fingers_down(claimant.touches)
  if theirs == 0 and @touches.size > claimant.touches.size { return true }

  // Fingers that are down come first, so that taps which have lifted can't hold up a pinch.
  ours = fingers_down(@touches)
  if ours != theirs { return ours > theirs }
  if @touches.size != claimant.touches.size { return @touches.size > claimant.touches.size }
  @stage == :waiting or @id < claimant.id
}

fn Attempt.add_touch(edit self, touch: Touch) {
  proved require not @follows(touch.pointer) and not @is_coasting()

  @touches.push(touch)
  if @stage == :running {
    @motion.forget_spread()
    @motion.trail.add(Point.zero(), touch.pressed_at)
  } else {
    @motion = Motion.new(touch.pressed_at)
  }
}

fn Attempt.remove_touch(edit self, press: PressId, now: Time) {
  // The movement so far is partly that of a press which the attempt will now never win.
  if @stage != :running { @motion = Motion.new(now) }
  if @touches.any(touch => touch.press == press and touch.is_down) { @motion.forget_spread() }
  @touches.retain(touch => touch.press != press)
}

fn Attempt.move_touch(edit self, place: Size, position: Point, now: Time) -> Touch {
  proved require place < @touches.size and @touches[place].is_down

  before = positions_down(@touches)
  @touches[place].position = position
  @motion.add(before, positions_down(@touches), now)
  @touches[place]
}

// A lift counts as a move to where it happened.
fn Attempt.lift_touch(edit self, place: Size, position: Point, now: Time) -> Touch {
  proved require place < @touches.size and @touches[place].is_down
  claim every pointer: PointerId {
    if @follows(pointer) {
      (old self).follows(pointer) and pointer != (old @touches)[place].pointer
    }
  }

  _ = @move_touch(place, position, now)
  @touches[place].is_down = false
  @motion.forget_spread()
  @touches[place]
}

fn Attempt.set_timer(edit self, timer: Timer, now: Time) {
  match timer {
    :keep => {}
    :stop => @deadline = none
    // At the very end of Duration's range, there's no later time for a deadline to fire at.
    :start(delay) => @deadline = if now + delay > now { now + delay } else { none }
  }
}

// Gives the recogniser a turn.
fn Attempt.ask(
  edit self,
  time: Time,
  cause: Cause,
  step: pure fn(edit State, Turn) -> Reply,
) -> Reply {
  // A coast that has come to rest asks for no more turns.
  claim if cause is :deadline and (old self).stage == :running and (old self).is_at_rest(time) {
    result.timer == :keep and result.decision is :wait | :claim | :finish
  }

  claim if cause is :lifted(_) and (old self).is_coasting() { result.decision == :claim }
  claim identical(self, Attempt { ..old self, recogniser: @recogniser })

  // A press that's being offered is shown with the others, though the attempt doesn't hold it yet.
  touches: [Touch] = if cause is :pressed(touch) { @touches + [touch] } else { @touches }
  has_begun = @stage == :running
  velocity = @motion.velocity(time)
  @recogniser.reply(Turn { time, cause, touches, has_begun, velocity }, @is_coasting(), step)
}

fn Attempt.report(edit self, phase: Phase, time: Time) -> Report<Name, State> {
  claim result.gesture == @id and result.phase == phase and identical(result.touches, @touches)
  claim result.time == time
  claim identical(self, Attempt { ..old self, motion: @motion })

  @motion.coast_until(time)
  Report {
    gesture: @id,
    name: @name,
    phase,
    time,
    touches: @touches,
    state: @recogniser.custom_state(),
    position: @motion.position(@touches),
    total: @motion.total,
    change: replace(edit @motion.unreported, Transform {}),
    velocity: @motion.velocity(time),
    is_coasting: @is_coasting(),
  }
}
