# Notes

## Open questions about the spec
None.

## Rules that must always hold
These hold whatever a custom recogniser replies:

1. No press goes to two gestures, even one that catches a coast.
2. A claim on several presses takes all of them or none.
3. A gesture begins once, may move, and then ends or is cancelled exactly once, and nothing is heard
   of it after. Every coast that isn't caught comes to an end. A gesture is over once its pointers
   have lifted and its deadline has passed, or on reset. Nor is any other attempt left hanging, so
   the arena is then idle, and no deferred claim waits for ever.
4. Extra clock ticks between events change nothing. Deadlines fire in time order, each at its own time.
5. An event that's refused changes nothing.
6. A coast never speeds up or turns back. Where it comes to rest depends only on its start and its
   settings, whatever the interval. With notches, that's the one nearest to where its slowing would
   have brought it, to within rounding.

And:

7. The map demo selects the place that was tapped, whatever pans or zooms before that's reported.
8. Among the built-in recognisers, taps that have already lifted make no difference to whether or
   when two later fingers become a pinch.

## Other rules
These are the ones that neither SPEC.md nor README.md gives.

### Events and time
- A move, lift or cancel of a pointer that isn't down reaches no recogniser or coast, as with a
  hovering mouse, or fingers that were down at a reset. It still moves `now()` on.
- Pressing a pointer that's already down cancels its old press, whose lift must have been lost.
- A lift counts as a move to where it happened, so a flick with no moves is still a drag or a pinch.
  A pinch that a flick began may go on listing one press that has lifted.
- Advancing to an earlier time does nothing. A reset at an earlier time cancels at `now()`.

### Attempts
- An attempt keeps the thresholds that it started with, even if a press that joins it gives others.
- Each later press in a row of taps has to land near the first, and not just near the one before.
- A pinch that loses a spare finger before it begins needs a move or a landing.
- Replying `:wait` takes a deferred claim back.
- A gesture that takes a new press wins it at once. A press stays won after its winner ends or
  releases it.
- Each turn that a gesture survives is reported as a move, even a deadline or another finger landing.

### Movement
- A gesture's movement counts from the last press that it took or released before it began.
- A finger that lands, lifts or is released makes nothing jump, and adds no velocity.
- Fingers that meet on one spot keep their scale until they part, unless one comes or goes meanwhile.
  A spread of under 1e-10 times (1 + their distance from the origin) counts as one spot.
- If movement has counted for less than 100 ms, velocity is over that time, and is zero if that's
  none. A move stamped with the very time that it counts from is in the total, but not the velocity.
- For velocity, the centre moves evenly between the times at which its fingers had events, and is
  still since the last.
- The turn that offers a press shows the velocity from before it's taken. A press that's declined
  makes no difference to the velocity.

### Coasts
- The top speed applies even if it's below the least speed.
- With notches, only the velocity along the axis has to be finite and not below the least speed, and
  only that is cut down to the top speed.
- A drag that lifts on its nearest notch, to within rounding, is reported as setting off, goes
  nowhere, and ends at its first deadline.
- A coast's touches stay where they lifted. A reset cancels it where it has got to.
- A press catches a coast whatever recogniser it lists under that name, and can until the deadline
  that ends it, even once it's at rest. The gesture's velocity then counts afresh.
- A gesture's age goes by its first press, and not by when it began or lifted.
