# Reviews

## 2027-01-06, of faa0c24
Times are in ms, and settings are the defaults unless they're given.

### What I tried
- 20,000 random sessions on a wheel, with catches and resets, against the rules worked out in exact
  fractions. 112 differed, all at an exact boundary that rounding decided. In 100 of them a coast
  was still "moved", at a speed under 1e-7, at the deadline that should have ended it.
- 8,000 sessions of up to four fingers, with built-in and erratic custom recognisers, tied times,
  cancels, repeated presses and positions up to 1.7e308, each with and without extra ticks. There
  was no panic, second winner or missing ending, and the ticks changed nothing.
- Whole-number flicks on a wheel, and gentle lifts on each of 3,000 rows with fractional spacings.
- Sizes: 500,000 moves of ten fingers took 5 s with printing, 1,000 fingers at once 1 s, and 2,000
  taps deferred behind one custom recogniser 4 s.
- The map demo's `Viewer`, with other events than its recording, and the gaps that the notes name.

### Bugs
1. **The map demo selects a place that wasn't tapped, if a pan follows the tap.** The arena's own
   reports are right, but this is the example that callers will copy.
   - Input, to `Viewer` in demo/map.stet: a finger lands at (50, 50) at 0, and lifts there at 60. It
     lands there again at 200, moves to (150, 50) at 300, and lifts there at 500.
   - Right answer: `select (50, 50)`, which is what was under the finger, and what the tap alone gives.
   - It printed `300 ms: select (-50, 50)`. If the pan is from (300, 50) to (400, 50), it selects the
     same wrong place at 360.
2. **On a long wheel, a gentle lift on a notch can go on a whole row.** This one is rare.
   - Input: a vertical coasting drag with a spacing of 33.3 and an origin of -10656, as README.md
     advises for a wheel that's 320 rows along. A finger lands at (0, 0) at 0, moves to (0, -30) at
     100 and to (0, -6) at 400, and lifts back at (0, 0) at 500, at a speed of 60.
   - Right answer: it ends at 516 at (0, 0), as it does with an origin of 0 or -10689.3, which give
     the same notches. It would have rested at 0.9, and NOTES.md says that a coast which lifts on its
     nearest notch, "to within rounding", goes nowhere.
   - It ended at 1620 at (0, 33.3). The same stroke went wrong on 948 of the first 3,000 rows, and on
     some with spacings of 44.4 and 100/3.

### For the owner to decide
These are all as documented, but could hurt a user.
- **Should a nudge move a whole notch?** This is the open question in NOTES.md. With a spacing of 40,
  a finger that lands at 0 and lifts 200 ms later at 40 rests at 40, but one that lifts at 41 rests at
  80, though the ticket's "nearest" is 40. With pages of 400, a lift at 9 after 180 ms turns the page,
  and takes 15.6 s to do it.
- **Should a wheel that's let go slowly settle on a row?** One that's dragged to 100 and lifted at
  rest ends at 100, and one that's caught at 295 and let go ends at 295. So callers still need the
  animation that notches were meant to spare them.
- **Should a late lift be refused?** While a wheel coasted, a tick at 120 got another finger's lift at
  115 refused. That finger's hold then began at 500, and never ended. Every caller has to know to pass
  `max(time, arena.now())`.
- **Should an absurd position be accepted?** One stray move to 1e17 left a drag's total at 35 and not
  30, and one to 1e160 left a pinch's total NaN, with no warning.
