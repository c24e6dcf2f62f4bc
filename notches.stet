// Which notch a coast rests on, and what that allows for rounding errors.

part of gestures

// Where a drag's coast may come to rest: wherever its total offset along its axis is `origin` plus
// or minus a whole number of spacings.
pub data Notches { spacing: Spacing, origin: Offset = 0.0 }

pub type Spacing = F64 where it > 0.0 and it.is_finite()
pub type Offset = F64 where it.is_finite()

// The same coast, aimed at the notch nearest to where it would have rested. There's none if that's
// behind it, since a coast never turns back.
fn Notches.aim(self, free: Coast, axis: Axis) -> Coast? {
  // Measuring from a notch near 0 keeps a distant origin from costing precision.
  notch = @origin % @spacing
  start = axis.part_of(free.total_at_start.offset.map(each => each - notch)).dot(free.direction)
  match @target(start, free.distance_to_rest, free.first_speed) {
    // A notch that's under the lift may be a hair behind it.
    :ahead(distance, near_enough) => free.resting_after(max(0.0, distance), near_enough)
    :behind => none
    :anywhere => free
  }
}

// Where the notch nearest to a coast's resting place is, as seen from its start.
type Target =
  | ahead(F64, F64)  // How far it is, and how far is near enough to count as getting there.
  | behind
  | anywhere  // A float can't count the notches on the way, so any place is within rounding of one.

// The target of a coast that sets off `start` past some notch, and would have gone `free_distance`.
// This is the only function that uses the allowance for rounding.
fn Notches.target(self, start: F64, free_distance: F64, speed: F64) -> Target {
  // The prover only follows rounding errors for numbers in a range.
  spec is_modest =
    start.abs() <= 1e6 and 0.0 <= free_distance <= 1e6 and 1e-3 <= @spacing <= 1e6 and speed > 0.0

  claim if is_modest and result is :ahead(ahead, _) {
    ahead >= -1e-5 and is_nearest_notch(ahead, start, free_distance, @spacing)
  }

  claim if is_modest and result is :behind {
    any behind: F64 {
      behind < 0.0 and is_nearest_notch(behind, start, free_distance, @spacing)
    }
  }

  claim if is_modest { result is not :anywhere }

  allowance = @rounding_allowance(start, free_distance, speed)

  // Looking a little farther on gives a near tie to the farther notch. That stops at a quarter of
  // the spacing, or it would skip past notches that are finer than the allowance.
  tie_break = min(allowance, @spacing / 4.0)
  count = ((start + free_distance + tie_break) / @spacing + 0.5).floor()
  distance = count * @spacing - start

  proof if is_modest {
    prove 0.0 <= tie_break <= 4e-6
    prove (distance - free_distance).abs() <= @spacing / 2.0 + 6e-6
    prove count == count.floor() and (start + distance - count * @spacing).abs() <= 1e-5
    prove is_nearest_notch(distance, start, free_distance, @spacing)
  }

  if not distance.is_finite() { return :anywhere }

  // The notch is chosen now, so the whole allowance applies. The error in `distance` doesn't shrink
  // with the spacing, and mustn't make a notch that's under the lift seem to be behind it.
  if distance < -allowance { return :behind }
  :ahead(distance, max(0.0, distance - allowance))
}

// A difference below this, relative to a coast's distances, is taken for rounding error.
const notch_tolerance = 1e-12

// Origins up to this far from 0 are interchangeable, if they give the same notches.
const farthest_origin = 1e6

// How far rounding may have put a notch from where it was meant to be, as a coast sees it.
fn Notches.rounding_allowance(self, start: F64, free_distance: F64, speed: F64) -> F64 {
  claim if start.abs() <= 1e6 and 0.0 <= free_distance <= 1e6 and speed > 0.0 {
    0.0 <= result <= 4e-6
  }

  // Each origin is allowed the error of the farthest, so that which one is used decides nothing.
  // That would swamp a wheel in tiny units, so it gets less, unless its own origin needs more.
  scale = min(@spacing, speed)
  reach = min(max(@origin.abs(), scale * farthest_origin), farthest_origin)
  (start.abs() + free_distance + reach) * notch_tolerance
}
