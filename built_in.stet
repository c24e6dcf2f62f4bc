// The recognisers that come with the package. They have no powers that a custom one lacks.

part of gestures

// In the unit of the positions. The defaults suit CSS pixels or points.
pub type Distance = F64 where it >= 0.0

// How far a finger may wander and still count as staying in place.
const default_slop = 8.0

// Begins once a pointer has stayed in place for `delay`, and follows it until it lifts.
pub data Hold { delay: Delay = 500ms, slop: Distance = default_slop }

fn Hold.reply(self, turn: Turn) -> Reply {
  if turn.has_begun { return Reply { decision: :wait } }
  match turn.cause {
    :pressed(_) => Reply { decision: :wait, timer: :start(@delay) }
    :moved(touch) if touch.travel().length() <= @slop => Reply { decision: :wait }
    :moved(_) | :lifted(_) => Reply { decision: :withdraw }
    :deadline => Reply { decision: :claim }
  }
}

// Begins once a pointer is more than `slop` from where it landed, measured along `axis`. From then
// on it follows the pointer in any direction, until it lifts.
pub data Drag { slop: Distance = default_slop, axis: Axis = :both }

pub type Axis = both | horizontal | vertical

fn Axis.measure(self, travel: Point) -> F64 {
  match self {
    :both => travel.length()
    :horizontal => travel.x.abs()
    :vertical => travel.y.abs()
  }
}

fn Drag.reply(self, turn: Turn) -> Reply {
  has_left = turn.touches.any(touch => @axis.measure(touch.travel()) > @slop)
  Reply { decision: if has_left { :claim } else { :wait } }
}
