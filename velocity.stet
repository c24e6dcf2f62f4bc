// Works out how fast a gesture's pointers are moving.

part of gestures

const velocity_window = 100ms
const still = Velocity { x: 0.0, y: 0.0 }
const micros_per_second = 1e6

// How far moves had carried the centre of the pointers, after all their events at this time.
data Mark { time: Time, carried: Point }

// The centre moves evenly from each mark to the next. The first is where movement counts from,
// until it's too old to matter.
type Trail { marks: List<Mark> = [] }

fn Trail.new(now: Time) -> Trail { Trail { marks: [Mark { time: now, carried: Point.zero() }] } }

// Records an event of one of the pointers, which shifted their centre this far.
fn Trail.add(edit self, shift: Point, now: Time) {
  edit last = @marks.last() else panic("a trail starts with its attempt's first press")
  carried = last.carried + shift
  if last.time == now { last.carried = carried } else { @marks.push(Mark { time: now, carried }) }

  // Old marks go in batches, so that the cost of an event doesn't grow with how many are recent.
  half = @marks.size / 2
  if @marks[half].time < now - velocity_window { @marks.remove_range(0, half) }
}

fn Trail.velocity(self, now: Time) -> Velocity {
  first = @marks.first() else return still
  since = max(first.time, now - velocity_window)
  next = @marks.partition_point(mark => mark.time <= since)
  if next == @marks.size { return still }

  // Only a part of the movement up to the next mark is recent enough.
  (from, to, last) = (@marks[next - 1], @marks[next], @marks[@marks.size - 1])
  (recent, whole) = (micros_between(since, to.time), micros_between(from.time, to.time))
  moved =
    (to.carried - from.carried).map(each => each * recent / whole) + (last.carried - to.carried)
  moved.map(each => each * micros_per_second / micros_between(since, now))
}

// A whole number, unlike a count of seconds, so round figures give round answers.
fn micros_between(earlier: Time, later: Time) -> F64 { F64(later.micros() - earlier.micros()) }
