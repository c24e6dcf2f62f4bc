# Reviews

## 2027-01-06, of faa0c24
Times are in ms, and settings are the defaults unless they're given.

### What I tried
- 20,000 random sessions on a wheel, with catches and resets, against the rules worked out in exact
  fractions. 112 differed, all at an exact boundary that rounding decided. In 100 of them a coast
  was still "moved", at a speed under 1e-7, at the deadline that should have ended it.
- 8,000 sessions of up to four fingers, with built-in and erratic custom recognisers, tied times,
  cancels, repeated presses and positions up to 1.7e308, each with and without extra ticks. There
  was no panic, second winner or missing ending, and the ticks changed nothing.
- Whole-number flicks on a wheel, and gentle lifts on each of 3,000 rows with fractional spacings.
- Sizes: 500,000 moves of ten fingers took 5 s with printing, 1,000 fingers at once 1 s, and 2,000
  taps deferred behind one custom recogniser 4 s.
- The map demo's `Viewer`, with other events than its recording, and the gaps that the notes name.

### Bugs
1. **The map demo selects a place that wasn't tapped, if a pan follows the tap.** The arena's own
   reports are right, but this is the example that callers will copy.
   - Input, to `Viewer` in demo/map.stet: a finger lands at (50, 50) at 0, and lifts there at 60. It
     lands there again at 200, moves to (150, 50) at 300, and lifts there at 500.
   - Right answer: `select (50, 50)`, which is what was under the finger, and what the tap alone gives.
   - It printed `300 ms: select (-50, 50)`. If the pan is from (300, 50) to (400, 50), it selects the
     same wrong place at 360.
2. **On a long wheel, a gentle lift on a notch can go on a whole row.** This one is rare.
   - Input: a vertical coasting drag with a spacing of 33.3 and an origin of -10656, as README.md
     advises for a wheel that's 320 rows along. A finger lands at (0, 0) at 0, moves to (0, -30) at
     100 and to (0, -6) at 400, and lifts back at (0, 0) at 500, at a speed of 60.
   - Right answer: it ends at 516 at (0, 0), as it does with an origin of 0 or -10689.3, which give
     the same notches. It would have rested at 0.9, and NOTES.md says that a coast which lifts on its
     nearest notch, "to within rounding", goes nowhere.
   - It ended at 1620 at (0, 33.3). The same stroke went wrong on 948 of the first 3,000 rows, and on
     some with spacings of 44.4 and 100/3.

### For the owner to decide
These are all as documented, but could hurt a user.
- **Should a nudge move a whole notch?** This is the open question in NOTES.md. With a spacing of 40,
  a finger that lands at 0 and lifts 200 ms later at 40 rests at 40, but one that lifts at 41 rests at
  80, though the ticket's "nearest" is 40. With pages of 400, a lift at 9 after 180 ms turns the page,
  and takes 15.6 s to do it.
- **Should a wheel that's let go slowly settle on a row?** One that's dragged to 100 and lifted at
  rest ends at 100, and one that's caught at 295 and let go ends at 295. So callers still need the
  animation that notches were meant to spare them.
- **Should a late lift be refused?** While a wheel coasted, a tick at 120 got another finger's lift at
  115 refused. That finger's hold then began at 500, and never ended. Every caller has to know to pass
  `max(time, arena.now())`.
- **Should an absurd position be accepted?** One stray move to 1e17 left a drag's total at 35 and not
  30, and one to 1e160 left a pinch's total NaN, with no warning.

## 2027-01-06, of 9ee2b48
This looks where the review above didn't: at how taps, holds and pinches meet, and at using the
package from another project. The code is the same, so that review's two bugs stand. Times are in ms,
and settings are the defaults.

### What I tried
- A separate project that adds the package as README.md says. Its example runs and can be released,
  `stet prove deps` passes, and records work as names.
- 20,000 random sessions of three fingers, each replayed with one thing changed: the clock's origin
  (1970, or negative times), the pointers' numbers, a shifted or mirrored screen, a reset of an earlier
  session, or another surface's fingers mixed in. None of those changed an answer.
- 6,000 such sessions and both demos, run as JavaScript. They print just what the native build does.
- 100,000 sessions of two to five clean taps, holds and drags, which often overlap, against five sets
  of contestants. Every tap went to some gesture, though one that overlaps another finger often joins
  a pinch. Nine moving fingers went to nobody, all with the map's contestants (see the second question
  below). Listing the contestants backwards changed 510 sessions (see the first for one way).
- Known answers: 5,000 zooms of two or more fingers that come and go were right to 2e-12, and a steady
  speed was right at 10 to 8,000 events a second.
- Sizes: a million flings and catches of one gesture, and then a million taps, took 2 s in a steady
  14 MB. 100 taps with 400 contestants each took 0.2 s. Taps that wait behind one long row
  (`Tap { count: 1_000_000 }`) take cubic time, 3 s for 2,000 and 28 s for 4,000, but I can't see a
  real user getting there.
- The instrument demo, with other events than its recording.

### Bugs
I found no new one.

### For the owner to decide
These all follow from the documented rules, but could hurt a user. *The usual five* are a tap, a double
tap, a hold, a drag and a pinch, listed in that order.
- **Should a tap just before a pinch turn it into two drags?** With the usual five, fingers land at
  (100, 100) at 200 and (200, 100) at 220, and move to (50, 100) and (250, 100) at 300. That's a pinch
  to 2x. After a tap at (100, 100) from 0 to 60, it's two drags and no pinch. Listing the pinch before
  the drag avoids that, but README.md doesn't say to.
- **Should it leave a finger doing nothing?** With the map's contestants and the same tap, fingers land
  at those places at 200 and 300. The first becomes a hold at 700, which drops a pin. The second moves
  100 units at 750, and is never reported. If it lands at 220, both become holds, as NOTES.md says.
- **Should a palm stop a pan?** With the map's contestants, a finger is panning when a palm lands at
  100, and the system cancels the palm at 120. The pan is cancelled, and that finger's next 150 units
  do nothing. It has to lift and land again.
- **Should a pinch start again while the thumb stays down?** With the usual five, one finger of a pinch
  lifts at 200, lands again at 400 and spreads by 100. That's a drag, so the picture pans and doesn't
  zoom. `Pinch { min_pointers: 1 }` doesn't have this trouble.
- **Should a tap elsewhere break a row of taps?** With a tap and a double tap, 50 ms taps at (0, 0) at
  0, (200, 0) at 150 and (0, 0) at 300 give a double tap at 350, and then the middle tap at 500. So
  keys that are typed as 1, 2, 1 arrive as a double 1 and then 2.
