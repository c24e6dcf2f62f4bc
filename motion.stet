// Works out how a gesture's pointers have moved and spread.

part of gestures

// Scales about the origin, and then shifts. For one pointer, the scale is 1 and the offset is how
// far it moved.
pub data Transform { scale: F64 = 1.0, offset: Point = Point { x: 0.0, y: 0.0 } }

pub fn Transform.apply(self, point: Point) -> Point { point.scale(@scale) + @offset }

// This transform, followed by `next`.
pub fn Transform.then(self, next: Transform) -> Transform {
  Transform { scale: @scale * next.scale, offset: next.apply(@offset) }
}

// How far the pointer is from where it landed.
pub fn Touch.travel(self) -> Point { @position - @start }

type Motion {
  total: Transform = Transform {},
  unreported: Transform = Transform {},

  // The pointers' last spread that wasn't 0, so that they can meet and part without losing the
  // scale. It's 0 if they haven't had one.
  last_spread: F64 = 0.0,

  trail: Trail = Trail {},
  coast: Coast? = none,
}

// Movement that counts from `now`.
fn Motion.new(now: Time) -> Motion { Motion { trail: Trail.new(now) } }

fn Motion.velocity(self, now: Time) -> Velocity {
  if @coast is some(coast) { coast.velocity(now) } else { @trail.velocity(now) }
}

fn Motion.position(self, touches: [Touch]) -> Point {
  if @coast is some(coast) { position_of(touches) + coast.shift() } else { position_of(touches) }
}

// Adds how far its coast has gone by `now`, if it has one.
fn Motion.coast_until(edit self, now: Time) {
  edit coast = @coast else return
  @unreported = @unreported.then(Transform { offset: coast.advance(now) })
  @total = coast.total_at_start.then(Transform { offset: coast.shift() })
}

// It keeps what the coast has added so far, and its velocity counts afresh.
fn Motion.stop_coasting(edit self, now: Time) {
  @coast_until(now)
  @coast = none
  @trail = Trail.new(now)
}

// When a pointer comes or goes, the spread that was kept is that of a different set of pointers.
fn Motion.forget_spread(edit self) { @last_spread = 0.0 }

// Adds the movement of the same pointers from one set of positions to another. Since both sets are
// of the same pointers, nothing jumps when one lands or lifts.
fn Motion.add(edit self, before: [Point], after: [Point], now: Time) {
  spread_before = spread(before)
  spread_after = spread(after)
  if spread_before > 0.0 { @last_spread = spread_before }
  scale = if @last_spread > 0.0 and spread_after > 0.0 { spread_after / @last_spread } else { 1.0 }

  (from, to) = (centre(before), centre(after))
  change = Transform { scale, offset: to - from.scale(scale) }
  @total = @total.then(change)
  @unreported = @unreported.then(change)
  @trail.add(to - from, now)
}

fn positions_down(touches: [Touch]) -> List<Point> {
  touches.filter_map(touch => if touch.is_down { some(touch.position) } else { none })
}

// The centre of the pointers that are down, or of all of them once they've all lifted.
fn position_of(touches: [Touch]) -> Point {
  down = positions_down(touches)
  if down.is_empty() { centre(touches.map(touch => touch.position)) } else { centre(down) }
}

fn centre(points: [Point]) -> Point {
  // Measuring from the first point makes the centre of equal points exact.
  first = points.first() else panic("an attempt that moves or is reported has a press")
  var sum = Point { x: 0.0, y: 0.0 }
  for point in points { sum += point - first }
  first + sum.scale(1.0 / F64(points.size))
}

// A spread below this, relative to the size of the coordinates, is taken for rounding error.
// Scaling by one would magnify that error until it showed.
const least_spread = 1e-10

// The points' mean distance from their centre, or 0 if they're as good as on one spot.
fn spread(points: [Point]) -> F64 {
  middle = centre(points)
  var sum = 0.0
  for point in points { sum += (point - middle).length() }
  mean = sum / F64(points.size)
  if mean < least_spread * (1.0 + middle.length()) { 0.0 } else { mean }
}
