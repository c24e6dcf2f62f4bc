// How a drag or a pinch carries on after a fling.
//
// The recogniser decides whether to coast, and for how long, by keeping its timer going. The
// gesture's motion works out where that takes it.

part of gestures

pub type Rate = F64 where it > 0.0 and it.is_finite()

// Speeds are in the unit of the positions, per second.
pub data Coasting {
  least_speed: Rate = 50.0,  // A slower lift ends the gesture.
  top_speed: Rate = 4000.0,  // A faster lift sets off at this speed.
  slowing: Rate = 2000.0,    // The speed that's lost each second.
  interval: Delay = 16ms,    // The time from one report to the next.
}

// The reply that starts or continues a coast, if this turn of a gesture calls for one.
fn Coasting.reply(self, turn: Turn) -> Reply? {
  speed = speed_of(turn.velocity)
  carries_on = match turn.cause {
    :lifted(_) =>
      turn.touches.all(touch => not touch.is_down) and speed.is_finite() and speed >= @least_speed
    :deadline => turn.velocity != still
    :pressed(_) | :moved(_) => false
  }

  if carries_on { Reply { decision: :claim, timer: :start(@interval) } } else { none }
}

// Unlike `length`, this doesn't overflow or vanish on the way to an answer that fits.
fn speed_of(velocity: Velocity) -> F64 { velocity.x.hypot(velocity.y) }

// Each position is worked out from the start, so that rounding errors don't build up by the report.
type Coast {
  started_at: Time,
  total_at_start: Transform,
  direction: Point,  // Of length 1.
  first_speed: F64,
  slowing: Rate,
  distance: F64 = 0.0,  // How far it had got when it was last reported.
}

fn Coast.new(settings: Coasting, velocity: Velocity, total: Transform, now: Time) -> Coast {
  speed = speed_of(velocity)
  Coast {
    started_at: now,
    total_at_start: total,
    direction: velocity.map(each => each / speed),
    first_speed: min(speed, settings.top_speed),
    slowing: settings.slowing,
  }
}

fn Coast.speed(self, now: Time) -> F64 {
  max(0.0, @first_speed - @slowing * micros_between(@started_at, now) / micros_per_second)
}

fn Coast.velocity(self, now: Time) -> Velocity {
  speed = @speed(now)
  if speed > 0.0 { @direction.scale(speed) } else { still }
}

// How far it has got from its start.
fn Coast.shift(self) -> Point { @direction.scale(@distance) }

fn Coast.distance_to_rest(self) -> F64 { @first_speed / @slowing * @first_speed / 2.0 }

// Goes on to where it is at `now`, and returns how far that took it.
fn Coast.advance(edit self, now: Time) -> Point {
  claim identical(self, Coast { ..old self, distance: @distance })

  // It never turns back or overshoots, and where it rests owes nothing to the earlier reports.
  claim if old @distance <= @distance_to_rest() {
    old @distance <= @distance <= @distance_to_rest()
  }

  claim if @speed(now) == 0.0 { identical(@distance, @distance_to_rest()) }

  speed = @speed(now)
  so_far = (@first_speed + speed) / 2.0 * micros_between(@started_at, now) / micros_per_second
  before = @distance

  // Near rest, a step can be smaller than a rounding error, which mustn't turn the coast back.
  if speed == 0.0 {
    @distance = @distance_to_rest()
  } else if so_far > before {
    @distance = min(so_far, @distance_to_rest())
  }

  @direction.scale(@distance - before)
}
