// Runs the attempts, and decides who wins each press.
//
// Work is done in rounds, one for each event or time at which deadlines fall. An attempt that's
// over keeps its place until the round closes, so that positions in the list stay valid.

part of gestures

type Contest<Name: Owned + Copy + Equal, State: Owned + Copy> {
  attempts: List<Attempt<Name, State>> = [],  // Oldest first, which is the order of their turns.
  reports: List<Report<Name, State>> = [],    // Those of this round.
  now: Time = earliest_time,
  press_count: Int = 0,
  attempt_count: Int = 0,
  returned: ProofOnly<List<Report<Name, State>>> = proof_only([]),  // Those of earlier rounds.
}
  claim lives_match(@all_reports(), @attempts, @attempt_count)
  claim no_press_has_two_winners(@all_reports())
  claim winners_match(@all_reports(), @attempts, @press_count)
  claim gestures_have_no_rivals(@attempts, @press_count)
  claim are_between(@reports, @now, @now)

  // `begin`, `set_off` and `release` leave it to their callers to end an attempt that has nothing
  // left to wait for.
  claim every method except [begin, set_off, release] {
    if (old self).none_hangs() { @none_hangs() }
  }

  claim every method except [fire] {
    @now == old @now and if (old self).is_nothing_due(@now) { @is_nothing_due(@now) }
  }

  claim every method except [press, catch_coast, enter, offer, join] {
    every any_pointer: PointerId {
      if @follows(any_pointer) { (old self).follows(any_pointer) }
    }
  }

// What became of a new press when it was offered to an attempt.
type Entry = declined | contested | won

const earliest_time = Duration.from_ms(Int.min_value())
const latest_time = Duration.from_ms(Int.max_value())

fn Contest.press(
  edit self,
  pointer: PointerId,
  position: Point,
  contestants: [Contestant<Name, State>],
  step: pure fn(edit State, Turn) -> Reply,
) {
  claim @newly_follows_only(pointer, old self)

  // The oldest coast that the press lists wins it and stops, the others end, and no attempt starts.
  claim every at, before in old @attempts {
    if before.is_in_reach_of(contestants) {
      if any older in (old @attempts)[..at] { older.is_in_reach_of(contestants) } {
        @attempts[at].stage == :over
      } else {
        has_won(@all_reports(), before.id, PressId(old @press_count))
          and @attempts[at].stage == :running
          and not @attempts[at].is_coasting()
      }
    }
  }

  claim if any before in old @attempts { before.is_in_reach_of(contestants) } {
    @attempts.size == old @attempts.size
  }

  // If the pointer is down already, its lift was lost, and the old press would otherwise never end.
  @cancel(pointer)

  press = PressId(@press_count)
  @press_count += 1
  touch = Touch { press, pointer, pressed_at: @now, start: position, position, is_down: true }
  if @attempts.find_where(attempt => attempt.is_catchable_by(contestants)) is some(oldest) {
    @catch_coast(oldest, touch)
    @end_coasts(contestants)
    return
  }

  for contestant in contestants {
    // The press is only offered while nobody has won it.
    invariant @is_unwon(press)

    if @enter(contestant, touch, step) == :won { return }
  }
}

// Stops a coast, and has its gesture follow a new press instead. No recogniser has a say in that.
fn Contest.catch_coast(edit self, at: Size, touch: Touch) {
  proved require at < @attempts.size and @attempts[at].stage == :running
  proved require @is_unwon(touch.press) and touch.is_down
  claim has_won(@all_reports(), (old @attempts)[at].id, touch.press)
  claim @attempts.size == old @attempts.size
  claim @attempts[at].stage == :running and not @attempts[at].is_coasting()
  claim every other, before in old @attempts {
    other == at or @attempts[other].is_unchanged_or_beaten(before)
  }

  claim @newly_follows_only(touch.pointer, old self)

  @attempts[at].stop_coasting(@now)
  @join(at, touch)
  @reports.push(@attempts[at].report(:moved, @now))
}

// Ends the coasts that a press could have caught, and didn't.
fn Contest.end_coasts(edit self, contestants: [Contestant<Name, State>]) {
  claim @attempts.size == old @attempts.size
  claim every at, before in old @attempts {
    if before.is_in_reach_of(contestants) {
      @attempts[at].stage == :over
    } else {
      identical(@attempts[at], before)
    }
  }

  claim every gesture: GestureId {
    every press: PressId {
      if has_won((old self).all_reports(), gesture, press) {
        has_won(@all_reports(), gesture, press)
      }
    }
  }

  for at in 0..@attempts.size {
    if @attempts[at].is_catchable_by(contestants) { @stop(at, :ended) }
  }
}

// Offers a new press to the contestant's attempts, and starts another if none of them takes it.
fn Contest.enter(
  edit self,
  contestant: Contestant<Name, State>,
  touch: Touch,
  step: pure fn(edit State, Turn) -> Reply,
) -> Entry {
  proved require @is_unwon(touch.press)
  claim result == :won or @is_unwon(touch.press)
  claim @newly_follows_only(touch.pointer, old self)

  for at in 0..@attempts.size {
    if @attempts[at].name != contestant.name or not @attempts[at].has_room_for(touch) { continue }
    entry = @offer(at, touch, step)
    if entry != :declined { return entry }
  }

  @attempts.push(Attempt {
    id: GestureId(@attempt_count),
    name: contestant.name,
    recogniser: contestant.recogniser,
  })

  @attempt_count += 1
  @offer(@attempts.size - 1, touch, step)
}

fn Contest.offer(
  edit self,
  at: Size,
  touch: Touch,
  step: pure fn(edit State, Turn) -> Reply,
) -> Entry {
  proved require at < @attempts.size and @attempts[at].stage != :over
  proved require @is_unwon(touch.press) and not @attempts[at].follows(touch.pointer)
  proved require not @attempts[at].is_coasting()
  claim result == :won or @is_unwon(touch.press)
  claim @newly_follows_only(touch.pointer, old self)

  claim @attempts.size == old @attempts.size

  // A new attempt has no press to wait for until it has had this turn.
  claim if every other, before in old @attempts { other == at or not before.hangs() } {
    @none_hangs()
  }

  // A claim on this turn wins the new press as well as the others.
  claim before Contest<Name, State>.apply(contest, taker, answer) {
    if answer.decision is :claim | :finish {
      taker == at
        and contest.attempts.get(at) is some(claimant)
        and identical(claimant.touches, (old @attempts)[at].touches + [touch])
    }
  }

  has_begun = @attempts[at].stage == :running
  reply = @attempts[at].ask(@now, :pressed(touch), step)

  entry: Entry = match reply.decision {
    :withdraw => :declined
    :release(press) if press == touch.press => :declined
    :claim | :finish => :won
    :wait | :defer | :release(_) => if has_begun { :won } else { :contested }
  }

  if entry != :declined { @join(at, touch) }
  @apply(at, reply)
  entry
}

// A gesture shares no press, so it wins one outright by taking it.
fn Contest.join(edit self, at: Size, touch: Touch) {
  proved require at < @attempts.size and @attempts[at].stage != :over
  proved require @is_unwon(touch.press) and not @attempts[at].follows(touch.pointer)
  proved require not @attempts[at].is_coasting()
  claim @newly_follows_only(touch.pointer, old self)

  // A gesture's rivals for the press are out altogether, and nobody else is affected.
  claim @attempts.size == old @attempts.size
  claim every other, before in old @attempts {
    if other != at and (old @attempts)[at].stage == :running and before.contests(touch.press) {
      @attempts[other].stage == :over
    } else {
      other == at or identical(@attempts[other], before)
    }
  }

  if @attempts[at].stage == :running { put_out_rivals(edit @attempts, at, [touch]) }
  @attempts[at].add_touch(touch)
}

fn Contest.move(
  edit self,
  pointer: PointerId,
  position: Point,
  step: pure fn(edit State, Turn) -> Reply,
) {
  for at in 0..@attempts.size {
    edit attempt = @attempts[at]
    if attempt.stage == :over { continue }
    place = attempt.find_down(pointer) else continue
    touch = attempt.move_touch(place, position, @now)
    reply = attempt.ask(@now, :moved(touch), step)
    @apply(at, reply)
  }
}

fn Contest.lift(
  edit self,
  pointer: PointerId,
  position: Point,
  step: pure fn(edit State, Turn) -> Reply,
) {
  claim not @follows(pointer)

  // A coast only begins a gesture whose recogniser claims on that very turn.
  claim before Contest<Name, State>.apply(contest, lifter, answer) {
    if contest.attempts.get(lifter)?.stage == :running
        and (old @attempts).get(lifter)?.stage != :running {
      answer.decision == :claim
    }
  }

  for at in 0..@attempts.size {
    invariant every done in 0..at {
      @attempts[done].stage == :over or not @attempts[done].follows(pointer)
    }

    invariant every other, before in old @attempts {
      other < at or @attempts[other].is_unchanged_or_beaten(before)
    }

    invariant if (old self).none_hangs() { @none_hangs() }
    invariant every other: PointerId {
      if @follows(other) { (old self).follows(other) }
    }

    edit attempt = @attempts[at]
    if attempt.stage == :over { continue }
    place = attempt.find_down(pointer) else continue
    touch = attempt.lift_touch(place, position, @now)
    if attempt.coast_after_lift(@now) is some(coast) { @set_off(at, coast) }
    reply = @attempts[at].ask(@now, :lifted(touch), step)
    @apply(at, reply)
  }
}

// A flick's gesture begins first, so that its beginning isn't reported as coasting. The turn that
// follows starts the coast's timer, and is reported as its first move.
fn Contest.set_off(edit self, at: Size, coast: Coast) {
  proved require at < @attempts.size and @attempts[at].stage != :over
  proved require @attempts[at].can_coast()
  claim @attempts.size == old @attempts.size
  claim @attempts[at].stage == :running and @attempts[at].is_coasting()
  claim identical(@attempts[at].touches, (old @attempts)[at].touches)
  claim every other, before in old @attempts {
    other == at or @attempts[other].is_unchanged_or_beaten(before)
  }

  @begin(at)
  @attempts[at].motion.coast = coast
}

// Gives a turn to each attempt that has the earliest deadline.
fn Contest.fire(edit self, deadline: Time, step: pure fn(edit State, Turn) -> Reply) {
  proved require every attempt in @attempts {
    if attempt.deadline is some(own) { own >= deadline }
  }

  proved require @reports.is_empty()
  claim @now == deadline and @is_nothing_due(deadline)

  // A recogniser is told the time of its deadline, however late the tick was.
  claim before Recogniser.reply(_, turn, _, _) { turn.cause is :deadline and turn.time == deadline }

  // A coast that has come to rest ends at its deadline.
  claim every at, before in old @attempts {
    if before.stage == :running and before.deadline == deadline and before.is_at_rest(deadline) {
      @attempts[at].stage == :over
    }
  }

  // No gesture misses its turn, and no other deadline is disturbed.
  claim every attempt in old @attempts {
    if attempt.stage == :running and attempt.deadline == deadline { mentions(@reports, attempt.id) }
  }

  claim @attempts.size == old @attempts.size
  claim every at, before in old @attempts {
    before.deadline == deadline or @attempts[at].is_unchanged_or_beaten(before)
  }

  @now = deadline
  for at in 0..@attempts.size {
    // The gestures that were due before this place have been reported, and the rest are as they
    // were.
    invariant every other, before in old @attempts {
      if other >= at or before.deadline != deadline {
        @attempts[other].is_unchanged_or_beaten(before)
      } else {
        before.stage != :running
          or (mentions(@reports, before.id)
            and (not before.is_at_rest(deadline) or @attempts[other].stage == :over))
      }
    }

    edit attempt = @attempts[at]
    if attempt.stage == :over or attempt.deadline != deadline { continue }
    attempt.deadline = none
    spec rests = attempt.stage == :running and attempt.is_at_rest(deadline)
    reply = attempt.ask(@now, :deadline, step)
    @apply(at, reply)
    prove if rests {
      every touch in @attempts[at].touches { not @attempts[at].follows(touch.pointer) }
    }

    prove if rests { @attempts[at].stage == :over }
  }
}

fn Contest.cancel(edit self, pointer: PointerId) {
  claim not @follows(pointer)
  claim @attempts.size == old @attempts.size
  claim every at, before in old @attempts {
    if before.follows(pointer) {
      @attempts[at].stage == :over
    } else {
      identical(@attempts[at], before)
    }
  }

  for at in 0..@attempts.size {
    if @attempts[at].find_down(pointer) is not none { @stop(at, :cancelled) }
  }
}

fn Contest.cancel_all(edit self) {
  claim every attempt in @attempts { attempt.stage == :over }

  for at in 0..@attempts.size { @stop(at, :cancelled) }
}

fn Contest.close_round(edit self) -> List<Report<Name, State>> {
  claim identical(@returned, old @returned + result) and @is_between_rounds()
  claim are_between(result, @now, @now)

  // A deferred claim is granted once no rival is ahead of it, and no sooner.
  claim @is_settled()
  claim before Contest<Name, State>.begin(contest, at) {
    contest.attempts.get(at) is some(claimant)
      and claimant.stage == :deferred
      and not is_held_up(claimant, contest.attempts)
  }

  // It loses no report, and no gesture's deadline.
  claim every gesture: GestureId {
    if mentions(old @reports, gesture) { mentions(result, gesture) }
  }

  claim every gesture: GestureId {
    every time: Time {
      if (old self).has_deadline(gesture, time) { @has_deadline(gesture, time) }
    }
  }

  while @attempts.find_where(attempt => @is_unopposed(attempt)) is some(at) {
    invariant every other, earlier in old @attempts {
      earlier.stage != :running or identical(@attempts[other], earlier)
    }

    invariant if (old self).none_hangs() { @none_hangs() }
    decreases @attempts.count(attempt => attempt.stage == :deferred)

    spec before = @attempts
    @begin(at)
    if not @attempts[at].expects_a_turn() { @stop(at, :ended) }
    proof fewer_are_deferred(before, @attempts, at)
  }

  @attempts.retain(attempt => attempt.stage != :over)
  @returned = proof_only(@all_reports())
  replace(edit @reports, [])
}

fn Contest.is_unopposed(self, claimant: Attempt<Name, State>) -> Bool {
  claim result == (claimant.stage == :deferred and not is_held_up(claimant, @attempts))

  claimant.stage == :deferred and not @attempts.any(rival => rival.is_ahead_of(claimant))
}

fn Contest.apply(edit self, at: Size, reply: Reply) {
  proved require at < @attempts.size and @attempts[at].stage != :over

  claim if @attempts[at].deadline is some(deadline) {
    deadline > @now or (old @attempts)[at].deadline == deadline
  }

  // The deadline is the one that the recogniser asked for.
  claim @attempts[at].deadline == match reply.timer {
    :keep => (old @attempts)[at].deadline
    :stop => none
    :start(delay) => if @now < latest_time { some(@now + delay) } else { none }
  }

  // A gesture's turn is always reported.
  claim if (old @attempts)[at].stage == :running { mentions(@reports, (old @attempts)[at].id) }
  claim every gesture: GestureId {
    if mentions(old @reports, gesture) { mentions(@reports, gesture) }
  }

  // It ends the attempt if its turn left it hanging, and revives no other.
  claim @attempts.size == old @attempts.size and not @attempts[at].hangs()
  claim every other, before in old @attempts {
    other == at or @attempts[other].is_unchanged_or_beaten(before)
  }

  claim every pointer: PointerId {
    if @attempts[at].follows(pointer) { (old @attempts)[at].follows(pointer) }
  }

  // On a turn, a press is only won by a claim on it.
  claim every press: PressId {
    if (old self).is_unwon(press)
        and not (reply.decision is :claim | :finish and holds((old @attempts)[at].touches, press)) {
      @is_unwon(press)
    }
  }

  // Nobody begins a gesture, or is put out, on a turn that makes no claim.
  claim if reply.decision is not :claim | :finish {
    identical(@attempts, (old @attempts).with_item_at(at, @attempts[at]))
      and ((old @attempts)[at].stage == :running
        or (@attempts[at].stage != :running and identical(@reports, old @reports)))
  }

  // A claim is deferred when the recogniser asks for that, and never otherwise.
  claim match reply.decision {
    :defer => (old @attempts)[at].stage == :running or @attempts[at].stage == :deferred
    :release(_) => (old @attempts)[at].stage == :deferred or @attempts[at].stage != :deferred
    else => @attempts[at].stage != :deferred
  }

  // A deferred claim doesn't outlive the release of a press, so it can't be granted for the rest.
  claim if @attempts[at].stage == :deferred {
    identical(@attempts[at].touches, (old @attempts)[at].touches)
      and every touch in @attempts[at].touches { reply.decision != :release(touch.press) }
  }

  // An attempt that gives up can't win later, and a gesture that says it's done doesn't carry on.
  claim if reply.decision is :withdraw | :finish { @attempts[at].stage == :over }

  // A claim is never refused, or granted in part.
  claim if reply.decision is :claim | :finish {
    every touch in (old @attempts)[at].touches {
      has_won(@all_reports(), (old @attempts)[at].id, touch.press)
    }
  }

  @attempts[at].set_timer(reply.timer, @now)
  had_begun = @attempts[at].stage == :running
  match reply.decision {
    :wait => if not had_begun { @attempts[at].stage = :waiting }
    :defer => if not had_begun { @attempts[at].stage = :deferred }
    :withdraw => @stop(at, :cancelled)
    :claim => @begin(at)
    :finish => {
      @begin(at)
      @stop(at, :ended)
    }
    :release(press) => @release(at, press)
  }

  // A deferred claim needs no more turns, since it's only waiting for its rivals.
  if @attempts[at].stage != :deferred and not @attempts[at].expects_a_turn() { @stop(at, :ended) }
  if had_begun and @attempts[at].stage == :running {
    @reports.push(@attempts[at].report(:moved, @now))
  }
}

fn Contest.release(edit self, at: Size, press: PressId) {
  proved require at < @attempts.size
  claim identical(@attempts, (old @attempts).with_item_at(at, @attempts[at]))
  claim every pointer: PointerId {
    if @attempts[at].follows(pointer) { (old @attempts)[at].follows(pointer) }
  }

  claim every other: PressId {
    if (old self).is_unwon(other) { @is_unwon(other) }
  }

  // The last press stays in the list, so that the gesture's ending says where it was.
  if @attempts[at].touches.all(touch => touch.press == press) {
    @stop(at, :ended)
  } else if holds(@attempts[at].touches, press) {
    edit attempt = @attempts[at]
    attempt.remove_touch(press, @now)

    // The claim was for all of the presses, so it mustn't be granted for those that are left.
    if attempt.stage == :deferred { attempt.stage = :waiting }
  }
}

// Gives an attempt all of its presses, unless it has won them already.
fn Contest.begin(edit self, at: Size) {
  proved require at < @attempts.size and @attempts[at].stage != :over
  claim @attempts.size == old @attempts.size and @attempts[at].stage == :running

  // It wins every press, a rival for any of them is out altogether, and nobody else is affected.
  claim if (old @attempts)[at].stage != :running {
    every touch in (old @attempts)[at].touches {
      has_won(@all_reports(), (old @attempts)[at].id, touch.press)
    }
  }

  claim every other, before in old @attempts {
    if other != at and any touch in (old @attempts)[at].touches { before.contests(touch.press) } {
      @attempts[other].stage == :over
    } else {
      other == at or identical(@attempts[other], before)
    }
  }

  claim every other, before in old @attempts {
    other == at or @attempts[other].is_unchanged_or_beaten(before)
  }

  claim every press: PressId {
    if (old self).is_unwon(press) and not holds((old @attempts)[at].touches, press) {
      @is_unwon(press)
    }
  }

  if @attempts[at].stage == :running { return }
  put_out_rivals(edit @attempts, at, @attempts[at].touches)
  @attempts[at].stage = :running
  @reports.push(@attempts[at].report(:began, @now))
}

// Ends an attempt. That's only reported if it had become a gesture.
fn Contest.stop(edit self, at: Size, ending: Phase) {
  proved require at < @attempts.size and ending is :ended | :cancelled
  claim identical(@attempts, (old @attempts).with_item_at(at, @attempts[at]))
    and @attempts[at].stage == :over

  claim every press: PressId {
    if (old self).is_unwon(press) { @is_unwon(press) }
  }

  if @attempts[at].stage == :running { @reports.push(@attempts[at].report(ending, @now)) }
  @attempts[at].stage = :over
}

// A rival that loses one press loses them all, so it can never win just a part of what it
// contested.
fn put_out_rivals<Name: Owned + Copy + Equal, State: Owned + Copy>(
  edit attempts: [Attempt<Name, State>],
  winner: Size,
  won: [Touch],
) {
  claim attempts.size == old attempts.size
  claim every at, before in old attempts {
    identical(
      attempts[at],
      if at != winner and share_a_press(won, before.touches) {
        Attempt { ..before, stage: :over }
      } else {
        before
      },
    )
  }

  for at, edit attempt in attempts {
    if at != winner and share_a_press(won, attempt.touches) { attempt.stage = :over }
  }
}
