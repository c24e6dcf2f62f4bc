// Which notch a coast rests on, and what that allows for rounding errors.

part of gestures

// Where a drag's coast may come to rest: wherever its total offset along its axis is `origin` plus
// or minus a whole number of spacings.
pub data Notches { spacing: Spacing, origin: Offset = 0.0 }

pub type Spacing = F64 where it > 0.0 and it.is_finite()
pub type Offset = F64 where it.is_finite()

// The same coast, aimed at the notch nearest to where it would have rested. There's none if that's
// behind it, since a coast never turns back.
fn Notches.aim(self, free: Coast, axis: Axis) -> Coast? {
  // Measuring from a notch near 0 keeps a distant origin from costing precision.
  notch = @origin % @spacing
  start = axis.part_of(free.total_at_start.offset.map(each => each - notch)).dot(free.direction)
  rounding = @rounding_error(start, free.distance_to_rest, free.first_speed)
  distance = try distance_to_notch(start, free.distance_to_rest, @spacing, rounding)

  // If a float can't count the notches on the way, any place is within rounding of one.
  if distance.is_finite() { free.resting_after(max(0.0, distance), rounding) } else { free }
}

// A difference below this, relative to a coast's distances, is taken for rounding error.
const notch_tolerance = 1e-12

// Origins up to this far from 0 are interchangeable, if they give the same notches.
const farthest_origin = 1e6

// How far rounding may have put a notch from where it was meant to be, as a coast sees it.
fn Notches.rounding_error(self, start: F64, free_distance: F64, speed: F64) -> F64 {
  claim if start.abs() <= 1e6 and 0.0 <= free_distance <= 1e6 and speed > 0.0 {
    0.0 <= result <= 4e-6
  }

  // Each origin is allowed the error of the farthest, so that which one is used decides nothing.
  // That would swamp a wheel in tiny units, so it gets less, unless its own origin needs more.
  scale = min(@spacing, speed)
  reach = min(max(@origin.abs(), scale * farthest_origin), farthest_origin)
  (start.abs() + free_distance + reach) * notch_tolerance
}

// How far ahead a coast's notch is, if it sets off `start` past some notch and would have gone
// `free_distance`. It has none if the nearest is behind it by more than `rounding`.
fn distance_to_notch(start: F64, free_distance: F64, spacing: Spacing, rounding: F64) -> F64? {
  // The prover only follows rounding errors for numbers in a range.
  spec is_modest = start.abs() <= 1e6
    and 0.0 <= free_distance <= 1e6
    and 1e-3 <= spacing <= 1e6
    and 0.0 <= rounding <= 4e-6

  claim if is_modest and result is some(ahead) {
    ahead >= -1e-5 and is_nearest_notch(ahead, start, free_distance, spacing)
  }

  claim if is_modest and result is none {
    any behind: F64 {
      behind < 0.0 and is_nearest_notch(behind, start, free_distance, spacing)
    }
  }

  slack = min(rounding, spacing / 4.0)
  count = ((start + free_distance + slack) / spacing + 0.5).floor()
  distance = count * spacing - start

  proof if is_modest {
    prove 0.0 <= slack <= 4e-6
    prove (distance - free_distance).abs() <= spacing / 2.0 + 6e-6
    prove count == count.floor() and (start + distance - count * spacing).abs() <= 1e-5
    prove is_nearest_notch(distance, start, free_distance, spacing)
  }

  if distance.is_finite() and distance < -rounding { none } else { distance }
}
