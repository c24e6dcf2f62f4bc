# Notes

## Open questions about the spec
- **What if an event is stamped before a tick that came first?** A frame clock often runs a little
  ahead of the input queue. Such an event is accepted unless the arena has already acted on a later
  event or deadline. Then it's refused, since moving it would let a tick change the outcome silently.
- **Can a pan turn into a pinch?** Not by changing winners, since a press has only one. So a pinch
  can be told to begin with one finger, and later fingers join it.
- **Should a lift or a cancel ever be refused?** One that's out of order, or a lift with no finite
  position, is refused like any event. Its pointer then stays down, so a tap can turn into a hold
  that lasts until the caller sends another ending, presses again or resets. The alternative is to
  act on it at `now()`, at the last known position.
- **Should two resting fingers always be a pinch?** Just after a tap, a double tap holds two presses
  too, so the pinch has to move, and two holds win if it doesn't. The alternative is for a double
  tap to give up when another finger lands. Likewise, a pinch that loses a spare finger before it
  begins needs a move or a landing. The alternative there is a reply that both releases and defers.
- **Should enormous coordinates be refused?** Any finite position is accepted. Fingers more than
  about 1e154 apart make the gesture's `total` NaN from then on, and one stray position of 1e17
  can leave it several units out. The alternative is a limit.

## Rules that must always hold
1. No press goes to two gestures.
2. A claim on several presses takes all of them or none.
3. A gesture begins once, may move, and then ends or is cancelled once. Nothing is heard of it after.
4. No gesture is left hanging: it's over once its pointers have lifted and its deadline has passed,
   or on reset. Nor is any other attempt, so the arena is then idle, and no deferred claim waits for
   ever.
5. Extra clock ticks between events change nothing. Deadlines fire in time order, each at its own time.
6. An event that's refused changes nothing.

These hold whatever a custom recogniser replies.

## Other rules
- A move, lift or cancel of a pointer that isn't down reaches no recogniser, as with a hovering
  mouse, or fingers that were down at a reset. It still moves `now()` on, so it has to be in order.
- Pressing a pointer that's already down cancels its old press, whose lift must have been lost.
- Cancelling one pointer cancels the whole of any gesture that has it down.
- A lift counts as a move to where it happened, so a flick with no moves is still a drag or a pinch.
  A pinch that a flick began may go on listing one press that has lifted.
- A gesture that takes a new press wins it at once.
- A press stays won after its winner ends or releases it. It isn't contested again.
- Each turn that a gesture survives is reported as a move, even a deadline or another finger landing.
- A gesture's movement counts from the last press that it took or released before it began.
- Nothing jumps when a finger lands, lifts or is released. Fingers that meet on one spot keep their
  scale until they part, unless one comes or goes meanwhile. A spread of under 1e-10 times (1 +
  their distance from the origin) counts as one spot.
- Waiting, or releasing a press that it held, takes an attempt's deferred claim back.
- Advancing to an earlier time does nothing. A reset at an earlier time cancels at `now()`.
- Each later press in a row of taps has to land near the first, and not just near the one before.
- An attempt keeps the thresholds that it started with, even if a press that joins it gives others.
