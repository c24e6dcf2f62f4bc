# Notes

## Open questions about the spec
None.

## Rules that must always hold
1. No press goes to two gestures.
2. A claim on several presses takes all of them or none.
3. A gesture begins once, may move, and then ends or is cancelled once. Nothing is heard of it after.
4. No gesture is left hanging: it's over once its pointers have lifted and its deadline has passed,
   or on reset. Nor is any other attempt, so the arena is then idle, and no deferred claim waits for
   ever.
5. Extra clock ticks between events change nothing. Deadlines fire in time order, each at its own time.
6. An event that's refused changes nothing.
7. Every coast that isn't caught comes to an end, and its gesture still has exactly one ending or
   cancellation.
8. A coast never speeds up or turns back. Where it comes to rest depends only on its start and its
   speed settings, however the clock is ticked and whatever the interval.
9. A press that catches a gesture goes to no other.
10. A coast with notches that's left to run ends on the notch nearest to where its slowing would have
    brought it, to within rounding, whatever the interval.

These hold whatever a custom recogniser replies. And:

11. The map demo selects the place that was tapped, whatever pans or zooms before that's reported.
12. Among the built-in recognisers, taps that have already lifted make no difference to whether or
    when two later fingers become a pinch.

## Other rules
- An event that's stamped before a tick is accepted, unless the arena has already acted on a later
  event or deadline. Then it's refused, as is one whose position isn't finite.
- Lifts and cancels are refused like any other event. The pointer then stays down until the caller
  sends another ending, presses again or resets.
- A press never changes winners, so a pan only turns into a zoom within one pinch.
- A pinch that loses a spare finger before it begins needs a move or a landing.
- Any finite position is accepted, however much precision it costs.
- A move, lift or cancel of a pointer that isn't down reaches no recogniser, as with a hovering
  mouse, or fingers that were down at a reset. It still moves `now()` on, so it has to be in order.
- Pressing a pointer that's already down cancels its old press, whose lift must have been lost.
- Cancelling one pointer cancels the whole of any gesture that has it down.
- A lift counts as a move to where it happened, so a flick with no moves is still a drag or a pinch.
  A pinch that a flick began may go on listing one press that has lifted.
- A gesture that takes a new press wins it at once.
- A press stays won after its winner ends or releases it. It isn't contested again.
- Each turn that a gesture survives is reported as a move, even a deadline or another finger landing.
- A gesture's movement counts from the last press that it took or released before it began.
- Nothing jumps when a finger lands, lifts or is released. Fingers that meet on one spot keep their
  scale until they part, unless one comes or goes meanwhile. A spread of under 1e-10 times (1 +
  their distance from the origin) counts as one spot.
- Waiting, or releasing a press that it held, takes an attempt's deferred claim back.
- Advancing to an earlier time does nothing. A reset at an earlier time cancels at `now()`.
- Each later press in a row of taps has to land near the first, and not just near the one before.
- An attempt keeps the thresholds that it started with, even if a press that joins it gives others.

### Velocity
- It's how far moves carried the centre of the attempt's fingers in the last 100 ms, over that time.
  If its movement has counted for less time, that's used, and if for none, the velocity is zero.
- The centre moves evenly from the time that movement counts from, through each time at which one of
  its fingers had an event, and is still since the last. A finger that comes or goes adds nothing.
- A move stamped with the very time that movement counts from is in the total, but not in the
  velocity.
- The turn that offers a press shows the velocity from before it's taken. A press that's declined
  makes no difference to the velocity.

### Coasting
- A drag or a pinch that's set to coast does so where the lift of its last finger would have ended
  it, at a finite speed that's not below the least speed. A cancelled gesture never does, nor a pinch
  that ends with a finger down, as one with a minimum of two or more always does.
- It sets off at that velocity, cut down to the top speed even if that's below the least speed, and
  slows evenly to rest in a straight line. A drag's axis only limits the direction if it has notches.
- It's reported as moved at the lift and every interval after, and ends at the first of those
  deadlines by which it has come to rest. If the clock's range runs out first, it ends there.
- Its position, change and total carry on with no change of scale, its velocity is the coast's, and
  its touches stay where they lifted. Its ending or cancellation says that it's coasting.
- A reset cancels it where it has got to. Events of a pointer that has lifted don't affect it.

### Notches
- A notch is wherever a drag's total offset along its axis is the origin plus or minus a whole number
  of spacings. Both are speed settings. They do nothing while a finger is down, for a drag whose axis
  is both, or for a pinch.
- Only the part of the lift's velocity along the axis has to be finite and not below the least speed,
  is cut down to the top speed, and sets the coast off.
- It rests on the notch nearest to where its slowing would have brought it. Of two equally near, to
  within rounding, it takes the one farther on. It slows evenly, at whatever rate that takes.
- If that notch is behind the place where it lifts, by more than rounding, it doesn't coast. It ends
  where it is, just as if the lift were too slow.
- If it lifts on that very notch, to within rounding, it's reported as setting off, goes nowhere, and
  ends at its first deadline.
- Origins that are a whole number of spacings apart, to within rounding, give the same reports, to
  within rounding, also at a tie. That need only hold for origins within a million units of 0.
- A lift that's too slow, a catch, a reset or the end of the clock's range stops it where it is, on a
  notch or not.

### Catching
- A press that lists a coasting gesture's name catches it, whatever recogniser it lists under that
  name, and is offered to no contestant. Any other press leaves it coasting.
- A gesture that has come to rest can still be caught until the deadline that ends it.
- It stops where it has got to, wins the press, drops its lifted presses, and is reported as moved
  and not coasting. It keeps its id, settings and total, and follows the new finger with no slop. Its
  velocity counts afresh, and it may coast again.
- If several could be caught, under any of the names, the oldest is, and the others then end where
  they've got to, oldest first. Age goes by a gesture's first press, and not by when it began or
  lifted.
