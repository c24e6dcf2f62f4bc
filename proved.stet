// This file is only here for its proofs, and users of the package can't import it.
//
// A generic function is proved for the types and the step function that it's given. Here that's a
// recogniser that follows a script of replies. Whatever a custom recogniser replies, some script
// gives the same replies, so the proofs cover them all.
import ./gestures {
  Arena, Event, GestureId, PointerId, Reply, Report, Time, Turn, are_in_time_order, life,
  no_press_has_two_winners,
}

pub type Script = List<Reply>

fn follow_script(edit script: Script, _turn: Turn) -> Reply {
  script.pop() else Reply { decision: :wait }
}

pub type Call = feed(Time, Event<Int, Script>) | advance(Time) | reset(Time)

pub data Outcome {
  reports: List<Report<Int, Script>>,
  down: Set<PointerId>,  // By the events that were accepted, and not by the arena's own account.
  next_deadline: Time?,
  is_idle: Bool,
  was_rewound: Bool,  // Whether a reset put the clock back.
}

// Makes any calls on a new arena.
pub fn play(calls: [Call]) -> Outcome {
  claim no_press_has_two_winners(result.reports)
  claim every gesture: GestureId { life(result.reports, gesture) != :broken }
  claim result.was_rewound or are_in_time_order(result.reports)
  claim if result.down.is_empty() and result.next_deadline is none {
    result.is_idle and every gesture: GestureId { life(result.reports, gesture) != :open }
  }

  // What the arena acts on is what the recogniser replied.
  claim before gestures.Contest<Int, Script>.apply(_, _, reply) {
    last gestures.Recogniser.reply returned reply
  }

  var arena = Arena<Int, Script>.new(), reports = List<Report<Int, Script>>()
  var down = Set<PointerId>(), was_rewound = false
  for call in calls {
    invariant identical(arena.history(), reports)
    invariant was_rewound or are_in_time_order(reports)
    invariant was_rewound or every report in reports { report.time <= arena.now() }
    invariant every pointer: PointerId {
      if arena.follows(pointer) { down.has(pointer) }
    }

    match call {
      :feed(time, event) => {
        reports.append(arena.feed(time, event, follow_script) catch _ { continue })
        match event {
          :press(pointer, _, _) => down.add(pointer)
          :move(_, _) => {}
          :lift(pointer, _) | :cancel(pointer) => _ = down.swap_remove(pointer)
        }
      }
      :advance(time) => reports.append(arena.advance(time, follow_script))
      :reset(time) => {
        if time < arena.now() { was_rewound = true }
        reports.append(arena.reset(time, follow_script))
        down = Set()
      }
    }
  }

  proof if down.is_empty() and arena.next_deadline() is none {
    gestures.nothing_is_left_open(arena)
  }

  Outcome {
    reports,
    down,
    next_deadline: arena.next_deadline(),
    is_idle: arena.is_idle(),
    was_rewound,
  }
}

// However late a tick is, it first reports what a tick at the next deadline would have, all at that
// deadline's time. The rest is what it would report after that tick, so the same goes for each
// later deadline. By the next law, it also goes for the deadlines that an event or a reset fires.
pub fn deadline_keeps_its_time(arena: Arena<Int, Script>, time: Time) -> ProofOnly<Bool> {
  claim result

  match arena.next_deadline() {
    some(deadline) if deadline <= time => late_tick(arena, deadline, time, follow_script)
    else => {
      var ticked = copy arena
      reports = ticked.advance(time, follow_script)
      proof_only(reports.is_empty() and identical(ticked, arena))
    }
  }
}

fn late_tick(
  arena: Arena<Int, Script>,
  deadline: Time,
  time: Time,
  step: pure fn(edit Script, Turn) -> Reply,
) -> ProofOnly<Bool> {
  proved require arena.next_deadline() == deadline and deadline <= time
  claim result

  var late = copy arena, punctual = copy arena
  reports = late.advance(time, step)
  first = punctual.advance(deadline, step)
  rest = punctual.advance(time, step)
  proof ticks_merge(arena, deadline, time, step)
  proof_only(
    identical(reports, first + rest)
      and (every report in first { report.time == deadline })
      and every report in rest { report.time > deadline },
  )
}

// An extra tick before a call changes neither the reports nor the arena that's left. So any number
// of them can be taken out, one at a time, starting with the last.
pub fn tick_changes_nothing(arena: Arena<Int, Script>, tick: Time, call: Call) -> ProofOnly<Bool> {
  claim succeeds and result

  match call {
    :advance(time) if tick <= time => tick_before_tick(arena, tick, time, follow_script)
    :reset(time) if tick <= time => tick_before_reset(arena, tick, time, follow_script)
    :feed(time, event) if tick <= time => tick_before_event(arena, tick, time, event, follow_script)
    else => proof_only(true)  // The tick is later than the call, so it's not between calls.
  }
}

fn tick_before_tick(
  arena: Arena<Int, Script>,
  tick: Time,
  time: Time,
  step: pure fn(edit Script, Turn) -> Reply,
) -> ProofOnly<Bool> {
  proved require tick <= time
  claim result

  var plain = copy arena, ticked = copy arena
  expected = plain.advance(time, step)
  early = ticked.advance(tick, step)
  late = ticked.advance(time, step)
  proof ticks_merge(arena, tick, time, step)
  proof_only(identical(ticked, plain) and identical(early + late, expected))
}

fn tick_before_reset(
  arena: Arena<Int, Script>,
  tick: Time,
  time: Time,
  step: pure fn(edit Script, Turn) -> Reply,
) -> ProofOnly<Bool> {
  proved require tick <= time
  claim result

  var plain = copy arena, ticked = copy arena
  expected = plain.reset(time, step)
  early = ticked.advance(tick, step)
  late = ticked.reset(time, step)
  proof ticks_merge(arena, tick, time, step)
  proof_only(identical(ticked, plain) and identical(early + late, expected))
}

// This is about events that are accepted without the tick. They're still accepted with it.
fn tick_before_event(
  arena: Arena<Int, Script>,
  tick: Time,
  time: Time,
  event: Event<Int, Script>,
  step: pure fn(edit Script, Turn) -> Reply,
) -> ProofOnly<Bool> {
  proved require tick <= time
  claim succeeds and result

  var plain = copy arena, ticked = copy arena
  expected = plain.feed(time, event, step) catch _ { return proof_only(true) }
  early = ticked.advance(tick, step)
  late = ticked.feed(time, event, step)
  proof ticks_merge(arena, tick, time, step)
  prove identical(ticked, plain)
  proof_only(identical(ticked, plain) and identical(early + late, expected))
}

proof fn ticks_merge(
  arena: Arena<Int, Script>,
  tick: Time,
  time: Time,
  step: pure fn(edit Script, Turn) -> Reply,
) {
  require tick <= time
  decreases tick.micros() - arena.now().micros()
  claim identical(arena.advanced(tick, step).advanced(time, step), arena.advanced(time, step))

  if arena.after_next_deadline(step) returns _
      and arena.after_next_deadline(step) is some(next)
      and arena.now() < next.now() <= tick {
    ticks_merge(next, tick, time, step)
  }
}
