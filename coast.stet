// How a drag or a pinch carries on after a fling.
//
// `Attempt.coast_after_lift` decides whether it does. The `Coast` then works out where it goes, and
// its recogniser keeps the timer going until it's at rest.

part of gestures

pub type Rate = F64 where it > 0.0 and it.is_finite()

// Speeds are in the unit of the positions, per second.
pub data Coasting {
  least_speed: Rate = 50.0,  // A slower lift ends the gesture.
  top_speed: Rate = 4000.0,  // A faster lift sets off at this speed.
  slowing: Rate = 2000.0,    // The speed that's lost each second.
  interval: Delay = 16ms,    // The time from one report to the next.
  notches: Notches? = none,  // These only count for a horizontal or vertical drag.
}

// The whole rule for whether a lift coasts. Returns the coast that the lift sets off, if any.
fn Attempt.coast_after_lift(self, now: Time) -> Coast? {
  claim if result is not none { @can_coast() }

  // Where notches don't count, its first speed and the slowing that's set decide where it rests.
  claim if result is some(coast)
      and @recogniser.coasting() is some(coasting)
      and not @recogniser.has_notches_that_count() {
    coast.slows_freely(coasting)
  }

  // Nor does anything then stop a gesture that's lifted fast enough from coasting.
  spec lift_speed = speed_of(@motion.velocity(now))

  claim if @stage == :running
      and @can_coast()
      and now < latest_time
      and not @recogniser.has_notches_that_count()
      and @recogniser.coasting() is some(coasting)
      and lift_speed.is_finite()
      and lift_speed >= coasting.least_speed {
    result is not none
  }

  // No notch pulls it backwards.
  claim if result is some(coast) { not (coast.distance_to_rest < 0.0) }

  // It has to be set to coast, and either have begun or be begun by this lift.
  settings = try @recogniser.coasting()
  has_begun = @stage == :running
  axis: Axis = match @recogniser {
    :drag(drag) if has_begun or drag.has_moved_enough(@touches) => drag.axis
    :pinch(pinch) if has_begun or pinch.has_moved_enough(@touches) => :both
    else => return none
  }

  // This has to be its last finger, and the clock has to have room for a deadline.
  if has_finger_down(@touches) or now == latest_time { return none }

  // Notches only count along one axis, and then the rest of the velocity doesn't.
  notches = if axis == :both { none } else { settings.notches }
  at_lift = @motion.velocity(now)
  velocity = if notches is none { at_lift } else { axis.part_of(at_lift) }
  speed = speed_of(velocity)
  if not speed.is_finite() or speed < settings.least_speed { return none }

  // Last, the notch that it would rest on mustn't be behind it.
  free = Coast.new(settings, velocity, @motion.total, now)
  if notches is some(counted) { counted.aim(free, axis) } else { free }
}

// What a recogniser replies while its gesture coasts.
fn Coasting.reply(self, turn: Turn) -> Reply {
  if turn.cause is :deadline and turn.velocity == still { return Reply { decision: :finish } }
  Reply { decision: :claim, timer: :start(@interval) }
}

// Unlike `length`, this doesn't overflow or vanish on the way to an answer that fits.
fn speed_of(velocity: Velocity) -> F64 { velocity.x.hypot(velocity.y) }

type Speed = F64 where it >= 0.0

// Each position is worked out from the start, so that rounding errors don't build up by the report.
type Coast {
  started_at: Time,
  total_at_start: Transform,
  direction: Point,  // Of length 1.
  first_speed: F64,
  last_speed: Speed = 0.0,  // It's at rest once it has slowed to less than this.
  slowing: Rate,
  distance_to_rest: F64,
  distance: F64 = 0.0,  // How far it had got when it was last reported.
}

fn Coast.new(settings: Coasting, velocity: Velocity, total: Transform, now: Time) -> Coast {
  claim result.slows_freely(settings) and not (result.distance_to_rest < 0.0)

  speed = speed_of(velocity)
  first_speed = min(speed, settings.top_speed)
  Coast {
    started_at: now,
    total_at_start: total,
    direction: velocity.map(each => each / speed),
    first_speed,
    slowing: settings.slowing,
    distance_to_rest: first_speed / settings.slowing * first_speed / 2.0,
  }
}

// The same coast, slowing at whatever rate brings it to rest after `distance`. It only takes as
// long as `near_enough` would, since a trace of speed at a deadline would cost it another interval.
fn Coast.resting_after(self, distance: F64, near_enough: F64) -> Coast {
  // The rate needn't fit in a float. It's infinite for a coast that's near enough already.
  rate = if near_enough > 0.0 {
    @first_speed / distance * @first_speed / 2.0
  } else {
    F64.infinity()
  }

  slowing = rate.clamp(F64.smallest_normal(), F64.max_value())
  aimed = Coast { ..self, slowing, distance_to_rest: distance }

  // The clock counts whole microseconds, so its last speed is the one at the last of those.
  seconds = near_enough / @first_speed * 2.0
  Coast { ..aimed, last_speed: max(0.0, aimed.slowed_for((seconds * micros_per_second).floor())) }
}

// What slowing for this many microseconds leaves of its first speed, which may be less than
// nothing.
fn Coast.slowed_for(self, micros: F64) -> F64 {
  @first_speed - @slowing * micros / micros_per_second
}

// This is 0 once it's at rest.
fn Coast.speed(self, now: Time) -> F64 {
  speed = @slowed_for(micros_between(@started_at, now))
  if speed >= @last_speed { speed } else { 0.0 }
}

pub proof fn Coast.never_speeds_up(self, earlier: Time, later: Time) {
  require @started_at <= earlier <= later, @first_speed.is_finite()
  claim 0.0 <= @speed(later) <= @speed(earlier)

  spec sooner = micros_between(@started_at, earlier)
  spec longer = micros_between(@started_at, later)
  prove 0.0 <= sooner <= longer
  prove 0.0 <= @slowing * sooner <= @slowing * longer
  prove 0.0 <= @slowing * sooner / micros_per_second <= @slowing * longer / micros_per_second
}

// The margin is for rounding errors, which the prover only follows for numbers in a range.
pub proof fn Coast.comes_to_rest(self, time: Time) {
  require 1e-30 <= @first_speed <= 1e30, 1e-30 <= @slowing <= 1e30
  require F64(time.micros() - @started_at.micros()) >= 1.000001e6 * @first_speed / @slowing
  claim @speed(time) == 0.0
}

fn Coast.velocity(self, now: Time) -> Velocity {
  speed = @speed(now)
  if speed > 0.0 { @direction.scale(speed) } else { still }
}

// How far it has got from its start.
fn Coast.shift(self) -> Point { @direction.scale(@distance) }

// Goes on to where it is at `now`, and returns how far that took it.
fn Coast.advance(edit self, now: Time) -> Point {
  claim identical(self, Coast { ..old self, distance: @distance })

  // It never turns back or overshoots, and where it rests owes nothing to the earlier reports.
  claim if old @distance <= @distance_to_rest { old @distance <= @distance <= @distance_to_rest }

  claim if @speed(now) == 0.0 { identical(@distance, @distance_to_rest) }

  speed = @speed(now)
  so_far = (@first_speed + speed) / 2.0 * micros_between(@started_at, now) / micros_per_second
  before = @distance

  // Near rest, a step can be smaller than a rounding error, which mustn't turn the coast back.
  if speed == 0.0 {
    @distance = @distance_to_rest
  } else if so_far > before {
    @distance = min(so_far, @distance_to_rest)
  }

  @direction.scale(@distance - before)
}
