// Steps in the proofs of other claims. None of this is compiled.

part of gestures

// With no pointer down and no deadline left, the arena is idle. `play` in proved.stet uses this.
internal proof fn nothing_is_left_open<Name: Owned + Copy + Equal, State: Owned + Copy>(
  arena: Arena<Name, State>,
) {
  require arena.next_deadline() is none, every pointer: PointerId { not arena.follows(pointer) }
  claim arena.is_idle() and every gesture: GestureId { life(arena.history(), gesture) != :open }

  spec attempts = arena.contest.attempts
  prove every attempt in attempts {
    every touch in attempt.touches {
      if touch.is_down { arena.follows(touch.pointer) }
    }
  }

  // Only deferred claims could be left, and the foremost of them would have been granted.
  prove every attempt in attempts { attempt.stage == :deferred }
  if attempts.size > 0 { prove not is_held_up(attempts[foremost(attempts)], attempts) }
}

// Deferred claims can't wait for each other in a circle, since one of them is outranked by none.
spec fn foremost<Name: Owned + Copy + Equal, State: Owned + Copy>(
  attempts: [Attempt<Name, State>],
) -> Int {
  require attempts.size > 0
  claim 0 <= result < attempts.size
  claim every attempt in attempts {
    attempt.stage == :waiting or not attempt.outranks(attempts[result])
  }

  last = attempts.size - 1
  if last == 0 { return 0 }
  best = foremost(attempts[..last])
  if attempts[last].stage != :waiting and attempts[last].outranks(attempts[best]) {
    last
  } else {
    best
  }
}

// Each claim that `Contest.close_round` grants leaves fewer deferred, so its loop ends.
proof fn fewer_are_deferred<Name: Owned + Copy + Equal, State: Owned + Copy>(
  before: [Attempt<Name, State>],
  after: [Attempt<Name, State>],
  at: Int,
) {
  require after.size == before.size, 0 <= at < before.size
  require before[at].stage == :deferred, after[at].stage != :deferred
  require every other, attempt in after {
    if attempt.stage == :deferred { before[other].stage == :deferred }
  }

  claim after.count(attempt => attempt.stage == :deferred)
    < before.count(attempt => attempt.stage == :deferred)

  spec last = before.size - 1
  if at < last { fewer_are_deferred(before[..last], after[..last], at) }
}
