// The terms in which the arena's rules are stated. None of this is compiled.

part of gestures

// Where a gesture stands after some reports. It's broken if they came in an order that's not
// allowed, and then it stays so.
pub spec type Life = unborn | open | closed | broken

pub spec fn life<Name: Owned + Copy + Equal, State: Owned + Copy>(
  reports: [Report<Name, State>],
  gesture: GestureId,
) -> Life {
  last = reports.last() else return :unborn
  before = life(reports[..reports.size - 1], gesture)
  if last.gesture != gesture { return before }
  match (before, last.phase) {
    (:unborn, :began) | (:open, :moved) => :open
    (:open, :ended | :cancelled) => :closed
    else => :broken
  }
}

// Every report that the arena has returned, in order.
pub spec fn Arena.history(self) -> [Report<Name, State>] { @contest.returned }

// The gestures that the reports leave open are exactly the attempts that are running.
spec fn lives_match<Name: Owned + Copy + Equal, State: Owned + Copy>(
  history: [Report<Name, State>],
  attempts: [Attempt<Name, State>],
  attempt_count: Int,
) -> Bool {
  (every at, attempt in attempts {
    Int(attempt.id) < attempt_count
      and (every earlier in 0..at { attempts[earlier].id != attempt.id })
      and (attempt.stage == :over
        or life(history, attempt.id)
          == if attempt.stage == :running { Life.open } else { Life.unborn })
  })
    and every gesture: GestureId {
      match life(history, gesture) {
        :unborn => true
        :open => any attempt in attempts { attempt.id == gesture and attempt.stage == :running }
        :closed => Int(gesture) < attempt_count
        :broken => false
      }
    }
}

// Whether one of the reports says that this press is this gesture's.
pub spec fn has_won<Name: Owned + Copy + Equal, State: Owned + Copy>(
  reports: [Report<Name, State>],
  gesture: GestureId,
  press: PressId,
) -> Bool {
  any report in reports { report.gesture == gesture and holds(report.touches, press) }
}

pub spec fn no_press_has_two_winners<Name: Owned + Copy + Equal, State: Owned + Copy>(
  reports: [Report<Name, State>],
) -> Bool {
  every press: PressId {
    every one: GestureId {
      every other: GestureId {
        if has_won(reports, one, press) and has_won(reports, other, press) { one == other }
      }
    }
  }
}

spec fn Attempt.contests(self, press: PressId) -> Bool {
  @stage != :over and holds(@touches, press)
}

// A press that has been won is contested by nothing but its winner, even after that has ended.
spec fn winners_match<Name: Owned + Copy + Equal, State: Owned + Copy>(
  history: [Report<Name, State>],
  attempts: [Attempt<Name, State>],
  press_count: Int,
) -> Bool {
  every press: PressId {
    every gesture: GestureId {
      if has_won(history, gesture, press) {
        Int(press) < press_count and every attempt in attempts {
          if attempt.contests(press) { attempt.stage == :running and attempt.id == gesture }
        }
      }
    }
  }
}

spec fn gestures_have_no_rivals<Name: Owned + Copy + Equal, State: Owned + Copy>(
  attempts: [Attempt<Name, State>],
  press_count: Int,
) -> Bool {
  every press: PressId {
    every attempt in attempts {
      if attempt.contests(press) {
        Int(press) < press_count and every other in attempts {
          if attempt.stage == :running and other.contests(press) { other.id == attempt.id }
        }
      }
    }
  }
}

spec fn Contest.is_unwon(self, press: PressId) -> Bool {
  Int(press) < @press_count
    and (every gesture: GestureId { not has_won(@returned + @reports, gesture, press) })
    and every attempt in @attempts { attempt.stage != :running or not attempt.contests(press) }
}

spec fn Contest.is_between_rounds(self) -> Bool {
  @reports.size == 0 and every attempt in @attempts { attempt.stage != :over }
}
