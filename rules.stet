// The terms in which the claims are stated, by subject. None of this is compiled.
//
// The claims themselves are on the types and functions that they're about. Those about several
// calls are in proved.stet.

part of gestures

// --- Beginning and ending ---

// Where a gesture stands after some reports. It's broken if they came in an order that's not
// allowed, and then it stays so.
pub spec type Life = unborn | open | closed | broken

pub spec fn life<Name: Owned + Copy + Equal, State: Owned + Copy>(
  reports: [Report<Name, State>],
  gesture: GestureId,
) -> Life {
  last = reports.last() else return :unborn
  before = life(reports[..reports.size - 1], gesture)
  if last.gesture != gesture { return before }
  match (before, last.phase) {
    (:unborn, :began) | (:open, :moved) => :open
    (:open, :ended | :cancelled) => :closed
    else => :broken
  }
}

// Every report that the arena has returned, in order.
pub spec fn Arena.history(self) -> [Report<Name, State>] { @contest.returned }

// Every report so far, including those of the round that's under way.
spec fn Contest.all_reports(self) -> [Report<Name, State>] { @returned + @reports }

// The gestures that the reports leave open are exactly the attempts that are running.
spec fn lives_match<Name: Owned + Copy + Equal, State: Owned + Copy>(
  history: [Report<Name, State>],
  attempts: [Attempt<Name, State>],
  attempt_count: Int,
) -> Bool {
  (every at, attempt in attempts {
    Int(attempt.id) < attempt_count
      and (every earlier in 0..at { attempts[earlier].id != attempt.id })
      and (attempt.stage == :over
        or life(history, attempt.id)
          == if attempt.stage == :running { Life.open } else { Life.unborn })
  })
    and every gesture: GestureId {
      match life(history, gesture) {
        :unborn => true
        :open => any attempt in attempts { attempt.id == gesture and attempt.stage == :running }
        :closed => Int(gesture) < attempt_count
        :broken => false
      }
    }
}

spec fn mentions<Name: Owned + Copy + Equal, State: Owned + Copy>(
  reports: [Report<Name, State>],
  gesture: GestureId,
) -> Bool {
  any report in reports { report.gesture == gesture }
}

spec fn Contest.is_between_rounds(self) -> Bool {
  @reports.size == 0 and every attempt in @attempts { attempt.stage != :over }
}

// --- Winning presses ---

// Whether one of the reports says that this press is this gesture's.
pub spec fn has_won<Name: Owned + Copy + Equal, State: Owned + Copy>(
  reports: [Report<Name, State>],
  gesture: GestureId,
  press: PressId,
) -> Bool {
  any report in reports { report.gesture == gesture and holds(report.touches, press) }
}

pub spec fn no_press_has_two_winners<Name: Owned + Copy + Equal, State: Owned + Copy>(
  reports: [Report<Name, State>],
) -> Bool {
  every press: PressId {
    every one: GestureId {
      every other: GestureId {
        if has_won(reports, one, press) and has_won(reports, other, press) { one == other }
      }
    }
  }
}

// All that a rival's turn can do to an attempt. It can do nothing to a gesture.
spec fn Attempt.is_unchanged_or_beaten(self, before: Attempt<Name, State>) -> Bool {
  identical(self, before) or (before.stage != :running and @stage == :over)
}

spec fn Attempt.contests(self, press: PressId) -> Bool {
  @stage != :over and holds(@touches, press)
}

// A press that has been won is contested by nothing but its winner, even after that has ended.
spec fn winners_match<Name: Owned + Copy + Equal, State: Owned + Copy>(
  history: [Report<Name, State>],
  attempts: [Attempt<Name, State>],
  press_count: Int,
) -> Bool {
  every press: PressId {
    every gesture: GestureId {
      if has_won(history, gesture, press) {
        Int(press) < press_count and every attempt in attempts {
          if attempt.contests(press) { attempt.stage == :running and attempt.id == gesture }
        }
      }
    }
  }
}

spec fn gestures_have_no_rivals<Name: Owned + Copy + Equal, State: Owned + Copy>(
  attempts: [Attempt<Name, State>],
  press_count: Int,
) -> Bool {
  every press: PressId {
    every attempt in attempts {
      if attempt.contests(press) {
        Int(press) < press_count and every other in attempts {
          if attempt.stage == :running and other.contests(press) { other.id == attempt.id }
        }
      }
    }
  }
}

spec fn Contest.is_unwon(self, press: PressId) -> Bool {
  Int(press) < @press_count
    and (every gesture: GestureId { not has_won(@all_reports(), gesture, press) })
    and every attempt in @attempts { attempt.stage != :running or not attempt.contests(press) }
}

// --- Following pointers ---

// Whether an attempt or a gesture is waiting for this pointer to lift.
pub spec fn Arena.follows(self, pointer: PointerId) -> Bool { @contest.follows(pointer) }

spec fn Contest.follows(self, pointer: PointerId) -> Bool {
  any attempt in @attempts { attempt.stage != :over and attempt.follows(pointer) }
}

spec fn Attempt.follows(self, pointer: PointerId) -> Bool {
  any touch in @touches { touch.is_down and touch.pointer == pointer }
}

// No pointer but this one is followed now that wasn't before.
spec fn Contest.newly_follows_only(self, pointer: PointerId, before: Contest<Name, State>) -> Bool {
  every other: PointerId {
    if @follows(other) { other == pointer or before.follows(other) }
  }
}

// A gesture or an undecided attempt hangs if nothing is to come that could end it.
spec fn Attempt.hangs(self) -> Bool {
  @stage is :waiting | :running
    and @deadline is none
    and every touch in @touches { not touch.is_down }
}

spec fn Contest.none_hangs(self) -> Bool {
  every attempt in @attempts { not attempt.hangs() }
}

// --- Deferred claims ---

// Whether this attempt would be ahead of a deferred claim, if they were rivals. It's the spec of
// the order in `Attempt.is_ahead_of`, so the two must share no code.
spec fn Attempt.outranks(self, claimant: Attempt<Name, State>) -> Bool {
  ours = @touches.count(touch => touch.is_down)
  theirs = claimant.touches.count(touch => touch.is_down)
  ours > theirs
    or (ours == theirs and @touches.size > claimant.touches.size)
    or (ours == theirs
      and @touches.size == claimant.touches.size
      and (@stage == :waiting or @id < claimant.id))
}

spec fn is_held_up<Name: Owned + Copy + Equal, State: Owned + Copy>(
  claimant: Attempt<Name, State>,
  attempts: [Attempt<Name, State>],
) -> Bool {
  any rival in attempts {
    rival.stage != :over
      and share_a_press(rival.touches, claimant.touches)
      and rival.outranks(claimant)
  }
}

// No deferred claim is kept waiting once there's no rival ahead of it.
spec fn Contest.is_settled(self) -> Bool {
  every attempt in @attempts {
    if attempt.stage == :deferred { is_held_up(attempt, @attempts) }
  }
}

// --- Time and deadlines ---

pub spec fn are_between<Name: Owned + Copy + Equal, State: Owned + Copy>(
  reports: [Report<Name, State>],
  earliest: Time,
  latest: Time,
) -> Bool {
  every report in reports { earliest <= report.time <= latest }
}

pub spec fn are_in_time_order<Name: Owned + Copy + Equal, State: Owned + Copy>(
  reports: [Report<Name, State>],
) -> Bool {
  every at in 1..reports.size { reports[at - 1].time <= reports[at].time }
}

// Whether a gesture is in progress, and its recogniser has asked for a turn at this time.
pub spec fn Arena.has_deadline(self, gesture: GestureId, time: Time) -> Bool {
  @contest.has_deadline(gesture, time)
}

spec fn Contest.has_deadline(self, gesture: GestureId, time: Time) -> Bool {
  any attempt in @attempts {
    attempt.id == gesture and attempt.stage == :running and attempt.deadline == time
  }
}

pub spec fn Arena.keeps_deadlines_of(
  self,
  before: Arena<Name, State>,
  reports: [Report<Name, State>],
) -> Bool {
  every gesture: GestureId {
    every time: Time {
      if before.has_deadline(gesture, time) {
        @has_deadline(gesture, time)
          or any report in reports { report.gesture == gesture and report.time == time }
      }
    }
  }
}

// When the first thing happens in a call for this time: at the next deadline, or else at the time.
pub spec fn Arena.first_due(self, time: Time) -> Time {
  if @next_deadline() is some(deadline) { min(deadline, time) } else { time }
}

pub spec fn Arena.is_nothing_due(self, time: Time) -> Bool { @contest.is_nothing_due(time) }

spec fn Contest.is_nothing_due(self, time: Time) -> Bool {
  every attempt in @attempts {
    if attempt.stage != :over and attempt.deadline is some(deadline) { deadline > time }
  }
}

// The arena after one round for each deadline up to `time`.
pub spec fn Arena.advanced(
  self,
  time: Time,
  step: pure fn(edit State, Turn) -> Reply,
) -> Arena<Name, State> {
  decreases time.micros() - @now().micros()

  if @after_next_deadline(step) returns _
      and @after_next_deadline(step) is some(next)
      and @now() < next.now() <= time {
    next.advanced(time, step)
  } else {
    self
  }
}

// --- Refusing events ---

pub spec fn is_well_formed<Name: Owned + Copy + Equal, State: Owned + Copy>(
  event: Event<Name, State>,
) -> Bool {
  match event {
    :press(_, position, contestants) => position.is_finite() and have_distinct_names(contestants)
    :move(_, position) | :lift(_, position) => position.is_finite()
    :cancel(_) => true
  }
}

spec fn have_distinct_names<Name: Owned + Copy + Equal, State: Owned + Copy>(
  contestants: [Contestant<Name, State>],
) -> Bool {
  every at in 0..contestants.size {
    every earlier in 0..at { contestants[earlier].name != contestants[at].name }
  }
}

// --- Coasting and catching ---

spec fn Attempt.can_coast(self) -> Bool {
  @recogniser.coasting() is not none and every touch in @touches { not touch.is_down }
}

spec fn Attempt.is_at_rest(self, time: Time) -> Bool {
  @motion.coast is some(coast) and coast.speed(time) == 0.0
}

// Whether a coast slows at the rate that's set, all the way to rest.
spec fn Coast.slows_freely(self, settings: Coasting) -> Bool {
  @slowing == settings.slowing
    and @last_speed == 0.0
    and identical(@distance_to_rest, @first_speed / settings.slowing * @first_speed / 2.0)
}

// Whether this is a coasting gesture whose name a press lists. It's the spec of
// `Attempt.is_catchable_by`, so the two must share no code.
spec fn Attempt.is_in_reach_of(self, contestants: [Contestant<Name, State>]) -> Bool {
  @stage == :running
    and @motion.coast is not none
    and any contestant in contestants { contestant.name == @name }
}

// --- Notches ---

spec fn Recogniser.has_notches_that_count(self) -> Bool {
  self is :drag(drag) and drag.axis != :both and drag.coasting?.notches is not none
}

// Whether a place that's this far past one notch is on a notch too, to within rounding.
spec fn is_on_a_notch(past: F64, spacing: Spacing) -> Bool {
  any count: F64 {
    count == count.floor() and (past - count * spacing).abs() <= 1e-5
  }
}

// Whether a place that's `distance` on from `start` is the notch nearest to the one that's
// `free_distance` on, to within rounding.
spec fn is_nearest_notch(distance: F64, start: F64, free_distance: F64, spacing: Spacing) -> Bool {
  is_on_a_notch(start + distance, spacing)
    and (distance - free_distance).abs() <= spacing / 2.0 + 1e-5
}
