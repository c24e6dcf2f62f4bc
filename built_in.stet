// The recognisers that come with the package. Apart from coasting, which is in coast.stet, they
// have no powers that a custom one lacks.

part of gestures

// In the unit of the positions. The defaults suit CSS pixels or points.
pub type Distance = F64 where it >= 0.0

// How far a finger may wander and still count as staying in place.
const default_slop = 8.0

// One or more short presses in a row, in one place. It begins and ends together, after the last
// lift. Its claim is deferred, so a tap waits to see whether a rival double tap comes off.
pub data Tap {
  count: PressCount = 1,
  slop: Distance = default_slop,
  max_duration: Delay = 500ms,      // Each press has to be shorter than this.
  max_gap: Delay = 300ms,           // And each wait from a lift to the next press, than this.
  max_separation: Distance = 40.0,  // How far a later press may land from the first.
}

fn Tap.reply(self, turn: Turn) -> Reply {
  match turn.cause {
    :pressed(touch) if not @is_next_in_row(touch, turn.touches) => Reply {
      decision: :release(touch.press),
    }
    :pressed(_) => Reply { decision: :wait, timer: :start(@max_duration) }
    :moved(touch) | :lifted(touch) if touch.travel().length() > @slop => Reply {
      decision: :withdraw,
    }
    :moved(_) => Reply { decision: :wait }
    :lifted(_) if turn.touches.size < @count => Reply { decision: :wait, timer: :start(@max_gap) }
    :lifted(_) => Reply { decision: :defer, timer: :stop }
    :deadline => Reply { decision: :withdraw }
  }
}

// Whether a new press, the last of `touches`, carries on the row and isn't another finger's tap.
fn Tap.is_next_in_row(self, touch: Touch, touches: [Touch]) -> Bool {
  fingers_down(touches) == 1 and (touch.start - touches[0].start).length() <= @max_separation
}

// Begins once a pointer has stayed in place for `delay`, and follows it until it lifts.
pub data Hold { delay: Delay = 500ms, slop: Distance = default_slop }

fn Hold.reply(self, turn: Turn) -> Reply {
  if turn.has_begun { return Reply { decision: :wait } }
  match turn.cause {
    :pressed(_) => Reply { decision: :wait, timer: :start(@delay) }
    :moved(touch) if touch.travel().length() <= @slop => Reply { decision: :wait }
    :moved(_) | :lifted(_) => Reply { decision: :withdraw }
    :deadline => Reply { decision: :claim }
  }
}

// Begins once a pointer is more than `slop` from where it landed, measured along `axis`. From then
// on it follows the pointer in any direction, until it lifts.
pub data Drag { slop: Distance = default_slop, axis: Axis = :both, coasting: Coasting? = none }

pub type Axis = both | horizontal | vertical

fn Axis.measure(self, travel: Point) -> F64 {
  match self {
    :both => travel.length()
    :horizontal => travel.x.abs()
    :vertical => travel.y.abs()
  }
}

fn Axis.part_of(self, vector: Point) -> Point {
  match self {
    :both => vector
    :horizontal => Point { x: vector.x, y: 0.0 }
    :vertical => Point { x: 0.0, y: vector.y }
  }
}

fn Drag.reply(self, turn: Turn) -> Reply {
  Reply { decision: if @has_moved_enough(turn.touches) { :claim } else { :wait } }
}

fn Drag.has_moved_enough(self, touches: [Touch]) -> Bool {
  touches.any(touch => @axis.measure(touch.travel()) > @slop)
}

// Follows any number of pointers, which may come and go, until fewer than `min_pointers` are down.
// With a minimum of 1 it pans and zooms as one gesture, which a drag and a pinch can't do together,
// since a drag never gives up a press that it has won.
//
// It begins when it has enough pointers and one of them is more than `slop` from where it landed.
// Once it has two or more, it needn't wait for that unless a rival has as many down. If it loses
// a pointer while it waits for such a rival, it asks again when another moves or lands.
//
// It only coasts with a minimum of 1, since otherwise it ends with a pointer still down.
pub data Pinch {
  min_pointers: PressCount = 2,
  slop: Distance = default_slop,
  coasting: Coasting? = none,
}

fn Pinch.reply(self, turn: Turn) -> Reply {
  is_pinching = turn.has_begun or @has_moved_enough(turn.touches)
  keeps_enough = fingers_down(turn.touches) >= @min_pointers

  // One reply can't both claim and release, so a press whose lift begins the pinch is released on a
  // later turn.
  decision: Decision = match turn.touches.first_where(touch => not touch.is_down) {
    _ if is_pinching and not keeps_enough => :finish
    _ if is_pinching and not turn.has_begun => :claim
    some(lifted) => :release(lifted.press)
    none => if turn.touches.size >= max(2, @min_pointers) { :defer } else { :wait }
  }

  Reply { decision }
}

fn Pinch.has_moved_enough(self, touches: [Touch]) -> Bool {
  touches.size >= @min_pointers and touches.any(touch => touch.travel().length() > @slop)
}
