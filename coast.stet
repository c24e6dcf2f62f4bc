// How a drag or a pinch carries on after a fling.
//
// `Attempt.coast_after_lift` decides whether it does. The `Coast` then works out where it goes, and
// its recogniser keeps the timer going until it's at rest.

part of gestures

pub type Rate = F64 where it > 0.0 and it.is_finite()

// Speeds are in the unit of the positions, per second.
pub data Coasting {
  least_speed: Rate = 50.0,  // A slower lift ends the gesture.
  top_speed: Rate = 4000.0,  // A faster lift sets off at this speed.
  slowing: Rate = 2000.0,    // The speed that's lost each second.
  interval: Delay = 16ms,    // The time from one report to the next.
  notches: Notches? = none,  // These only count for a horizontal or vertical drag.
}

// Where a drag's coast may come to rest: wherever its total offset along its axis is `origin` plus
// or minus a whole number of spacings.
pub data Notches { spacing: Spacing, origin: Offset = 0.0 }

pub type Spacing = F64 where it > 0.0 and it.is_finite()
pub type Offset = F64 where it.is_finite()

// The whole rule for whether a lift coasts. Returns the coast that the lift sets off, if any.
fn Attempt.coast_after_lift(self, now: Time) -> Coast? {
  claim if result is not none { @can_coast() }

  // Where notches don't count, its first speed and the slowing that's set decide where it rests.
  claim if result is some(coast)
      and @recogniser.coasting() is some(coasting)
      and not @recogniser.has_notches_that_count() {
    coast.slows_freely(coasting)
  }

  // No notch pulls it backwards.
  claim if result is some(coast) { not (coast.distance_to_rest < 0.0) }

  // It has to be a drag or a pinch that's set to coast, and that has begun or is begun by this
  // lift.
  has_begun = @stage == :running
  (settings, axis) = match @recogniser {
    :drag(drag) if has_begun or drag.has_moved_enough(@touches) => (try drag.coasting, drag.axis)
    :pinch(pinch) if has_begun or pinch.has_moved_enough(@touches) =>
      (try pinch.coasting, Axis.both)
    else => return none
  }

  // This has to be its last finger, and the clock has to have room for a deadline.
  if fingers_down(@touches) > 0 or now == latest_time { return none }

  // Notches only count along one axis, and then the rest of the velocity doesn't.
  notches = if axis == :both { none } else { settings.notches }
  at_lift = @motion.velocity(now)
  velocity = if notches is none { at_lift } else { axis.part_of(at_lift) }
  speed = speed_of(velocity)
  if not speed.is_finite() or speed < settings.least_speed { return none }

  // Last, the notch that it would rest on mustn't be behind it.
  free = Coast.new(settings, velocity, @motion.total, now)
  if notches is some(counted) { counted.aim(free, axis) } else { free }
}

// What a recogniser replies while its gesture coasts.
fn Coasting.reply(self, turn: Turn) -> Reply {
  if turn.cause is :deadline and turn.velocity == still { return Reply { decision: :finish } }
  Reply { decision: :claim, timer: :start(@interval) }
}

// Unlike `length`, this doesn't overflow or vanish on the way to an answer that fits.
fn speed_of(velocity: Velocity) -> F64 { velocity.x.hypot(velocity.y) }

// Each position is worked out from the start, so that rounding errors don't build up by the report.
type Coast {
  started_at: Time,
  total_at_start: Transform,
  direction: Point,  // Of length 1.
  first_speed: F64,
  slowing: Rate,
  distance_to_rest: F64,
  cut_off: F64? = none,  // It's at rest once more than this many microseconds have passed.
  distance: F64 = 0.0,   // How far it had got when it was last reported.
}

fn Coast.new(settings: Coasting, velocity: Velocity, total: Transform, now: Time) -> Coast {
  claim result.slows_freely(settings) and not (result.distance_to_rest < 0.0)

  speed = speed_of(velocity)
  first_speed = min(speed, settings.top_speed)
  Coast {
    started_at: now,
    total_at_start: total,
    direction: velocity.map(each => each / speed),
    first_speed,
    slowing: settings.slowing,
    distance_to_rest: first_speed / settings.slowing * first_speed / 2.0,
  }
}

// The same coast, aimed at the notch nearest to where it would have rested. There's none if that's
// behind it, since a coast never turns back.
fn Notches.aim(self, free: Coast, axis: Axis) -> Coast? {
  // Measuring from a notch near 0 keeps a distant origin from costing precision.
  notch = @origin % @spacing
  start = axis.part_of(free.total_at_start.offset.map(each => each - notch)).dot(free.direction)
  rounding = @rounding_error(start, free.distance_to_rest, free.first_speed)
  distance = try distance_to_notch(start, free.distance_to_rest, @spacing, rounding)

  // If a float can't count the notches on the way, any place is within rounding of one.
  if distance.is_finite() { free.resting_after(max(0.0, distance), rounding) } else { free }
}

// A difference below this, relative to a coast's distances, is taken for rounding error.
const notch_tolerance = 1e-12

// Origins up to this far from 0 are interchangeable, if they give the same notches.
const farthest_origin = 1e6

// How far rounding may have put a notch from where it was meant to be, as a coast sees it.
fn Notches.rounding_error(self, start: F64, free_distance: F64, speed: F64) -> F64 {
  claim if start.abs() <= 1e6 and 0.0 <= free_distance <= 1e6 and speed > 0.0 {
    0.0 <= result <= 4e-6
  }

  // Each origin is allowed the error of the farthest, so that which one is used decides nothing.
  // That would swamp a wheel in tiny units, so it gets less, unless its own origin needs more.
  scale = min(@spacing, speed)
  reach = min(max(@origin.abs(), scale * farthest_origin), farthest_origin)
  (start.abs() + free_distance + reach) * notch_tolerance
}

// How far ahead a coast's notch is, if it sets off `start` past some notch and would have gone
// `free_distance`. It has none if the nearest is behind it by more than `rounding`.
fn distance_to_notch(start: F64, free_distance: F64, spacing: Spacing, rounding: F64) -> F64? {
  // The prover only follows rounding errors for numbers in a range.
  spec is_modest = start.abs() <= 1e6
    and 0.0 <= free_distance <= 1e6
    and 1e-3 <= spacing <= 1e6
    and 0.0 <= rounding <= 4e-6

  claim if is_modest and result is some(ahead) {
    ahead >= -1e-5 and is_nearest_notch(ahead, start, free_distance, spacing)
  }

  claim if is_modest and result is none {
    any behind: F64 {
      behind < 0.0 and is_nearest_notch(behind, start, free_distance, spacing)
    }
  }

  slack = min(rounding, spacing / 4.0)
  count = ((start + free_distance + slack) / spacing + 0.5).floor()
  distance = count * spacing - start

  proof if is_modest {
    prove 0.0 <= slack <= 4e-6
    prove (distance - free_distance).abs() <= spacing / 2.0 + 6e-6
    prove count == count.floor() and (start + distance - count * spacing).abs() <= 1e-5
    prove is_nearest_notch(distance, start, free_distance, spacing)
  }

  if distance.is_finite() and distance < -rounding { none } else { distance }
}

// The same coast, slowing at whatever rate brings it to rest after this distance.
fn Coast.resting_after(self, distance: F64, rounding: F64) -> Coast {
  rate = @first_speed / distance * @first_speed / 2.0

  // The rate needn't fit in a float. It's infinite for a coast that sets off on its own notch.
  slowing = rate.clamp(F64.smallest_normal(), F64.max_value())

  // It stops as soon as it would have for a notch that's a rounding error nearer, since a trace of
  // speed at a deadline would cost it another interval.
  cut_off = max(0.0, distance - rounding) / @first_speed * 2.0 * micros_per_second
  Coast { ..self, slowing, distance_to_rest: distance, cut_off }
}

fn Coast.speed(self, now: Time) -> F64 {
  elapsed = micros_between(@started_at, now)
  if @cut_off is some(cut_off) and elapsed > cut_off { return 0.0 }
  max(0.0, @first_speed - @slowing * elapsed / micros_per_second)
}

fn Coast.velocity(self, now: Time) -> Velocity {
  speed = @speed(now)
  if speed > 0.0 { @direction.scale(speed) } else { still }
}

// How far it has got from its start.
fn Coast.shift(self) -> Point { @direction.scale(@distance) }

// Goes on to where it is at `now`, and returns how far that took it.
fn Coast.advance(edit self, now: Time) -> Point {
  claim identical(self, Coast { ..old self, distance: @distance })

  // It never turns back or overshoots, and where it rests owes nothing to the earlier reports.
  claim if old @distance <= @distance_to_rest { old @distance <= @distance <= @distance_to_rest }

  claim if @speed(now) == 0.0 { identical(@distance, @distance_to_rest) }

  speed = @speed(now)
  so_far = (@first_speed + speed) / 2.0 * micros_between(@started_at, now) / micros_per_second
  before = @distance

  // Near rest, a step can be smaller than a rounding error, which mustn't turn the coast back.
  if speed == 0.0 {
    @distance = @distance_to_rest
  } else if so_far > before {
    @distance = min(so_far, @distance_to_rest)
  }

  @direction.scale(@distance - before)
}
