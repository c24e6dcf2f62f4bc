// Long random sessions, in which the built-in recognisers meet ones that reply at random. The rules
// are checked from the reports alone.
import gestures {
  Arena, Contestant, Custom, Decision, Drag, Event, GestureId, Hold, Phase, Pinch, Point, PressId,
  Recogniser, Reply, Report, Tap, Time, Timer,
}
import random { Rng }
import ./helpers { Script, at, follow_script }

const pointer_count = 3

// An event, or a reset if there's none.
data Input { time: Time, event: Event<Text, Script>? }

fn pick<T: Owned + Copy>(edit rng: Rng, choices: [T]) -> T { choices[rng.below(choices.size)] }

fn random_reply(edit rng: Rng, next_press: Int) -> Reply {
  recent = PressId(next_press - 1 + rng.below(3))
  decisions: List<Decision> = [
    :wait,
    :wait,
    :wait,
    :wait,
    :defer,
    :defer,
    :claim,
    :finish,
    :withdraw,
    :release(recent),
  ]

  timers: List<Timer> = [:keep, :keep, :stop, :start(10ms), :start(20ms), :start(90ms)]
  Reply { decision: pick(edit rng, decisions), timer: pick(edit rng, timers) }
}

fn random_contestants(edit rng: Rng, next_press: Int) -> List<Contestant<Text, Script>> {
  var recognisers: List<Recogniser<Script>> = [
    :tap(Tap { max_duration: 50ms }),
    :tap(Tap { count: 2, max_gap: 40ms }),
    :hold(Hold { delay: 40ms }),
    :drag(Drag {}),
    :pinch(Pinch {}),
    :pinch(Pinch { min_pointers: 1 }),
  ]

  for max_presses in 1..=3 {
    state = List.filled_by(6, _ => random_reply(edit rng, next_press))
    recognisers.push(:custom(Custom { state, max_presses }))
  }

  var contestants = List<Contestant<Text, Script>>()
  for number, recogniser in recognisers {
    if rng.below(2) == 0 {
      contestants.push(Contestant { name: "{number}", recogniser })
    }
  }

  rng.shuffle(edit contestants)
  contestants
}

// Times are multiples of 10 ms, so that events and deadlines often tie.
fn random_session(edit rng: Rng, length: Int) -> List<Input> {
  var inputs = List<Input>(), time = 0ms, press_count = 0
  for _ in 0..length {
    time += pick(edit rng, [0ms, 0ms, 10ms, 10ms, 20ms, 60ms])
    pointer = rng.below(pointer_count)
    position = at(rng.below(10), rng.below(10))
    event: Event<Text, Script>? = match rng.below(40) {
      0 => none
      1 => :cancel(pointer)
      2..=12 => :press(pointer, position, random_contestants(edit rng, press_count))
      13..=25 => :move(pointer, position)
      else => :lift(pointer, position)
    }

    if event is :press(_, _, _) { press_count += 1 }
    inputs.push(Input { time, event })
  }

  inputs
}

fn give(edit arena: Arena<Text, Script>, input: Input) -> List<Report<Text, Script>> {
  match input.event {
    some(event) => arena.feed(input.time, event, follow_script)
    none => arena.reset(input.time, follow_script)
  }
}

// What a caller knows from reading every report.
type Audit {
  begun: Set<GestureId> = Set(),
  open: Set<GestureId> = Set(),
  winners: Map<PressId, GestureId> = Map(),
  time: Time = 0ms,
}

fn Audit.read(edit self, reports: [Report<Text, Script>], now: Time) {
  for report in reports {
    expect @time <= report.time <= now
    @time = report.time

    if report.phase == :began {
      expect not @begun.has(report.gesture)
      @begun.add(report.gesture)
      @open.add(report.gesture)
    }

    expect @open.has(report.gesture)
    if report.phase is :ended | :cancelled { _ = @open.swap_remove(report.gesture) }

    expect not report.touches.is_empty()
    for touch in report.touches {
      expect @winners.get_or_insert(touch.press, report.gesture) == report.gesture
    }
  }
}

test "no press has two winners, and every gesture ends once" (seed: Int) {
  var rng = random.new(seed), arena = Arena<Text, Script>.new(), audit = Audit {}
  inputs = random_session(edit rng, 150)
  for input in inputs {
    audit.read(give(edit arena, input), input.time)
    if input.event is none { expect audit.open.is_empty() and arena.is_idle() }
    if arena.next_deadline() is some(deadline) { expect deadline > input.time }
  }

  end = inputs[inputs.size - 1].time
  for pointer in 0..pointer_count {
    audit.read(arena.feed(end, :lift(pointer, at(0, 0)), follow_script), end)
  }

  audit.read(arena.advance(end + 1h, follow_script), end + 1h)
  expect audit.open.is_empty() and arena.is_idle()
}

test "extra ticks change nothing" (seed: Int) {
  var rng = random.new(seed), previous = 0ms
  var plain = Arena<Text, Script>.new(), ticked = Arena<Text, Script>.new()
  for input in random_session(edit rng, 150) {
    var reports = List<Report<Text, Script>>()
    for _ in 0..rng.below(4) {
      tick = previous + 5ms * rng.below((input.time - previous) / 5ms + 1)
      reports.append(ticked.advance(tick, follow_script))
    }

    reports.append(give(edit ticked, input))
    expect reports == give(edit plain, input)
    previous = input.time
  }
}

test "the sessions reach every recogniser and phase, and gestures of several presses" {
  var rng = random.new(1), arena = Arena<Text, Script>.new(), seen = Set<(Text, Phase)>()
  var most_presses = 0
  for input in random_session(edit rng, 5000) {
    for report in give(edit arena, input) {
      seen.add((report.name, report.phase))
      most_presses = max(most_presses, report.touches.size)
    }
  }

  // The two taps never move and are never cancelled.
  expect seen.size == 9 * 4 - 2 * 2 and most_presses >= 3
}

test "the rules hold at any times and positions" (
  inputs: List<(Time, u8, Bool, Point)>,
  seed: Int,
) {
  var rng = random.new(seed), arena = Arena<Text, Script>.new()
  var audit = Audit { time: arena.now() }
  for (time, pointer, is_press, position) in inputs {
    event: Event<Text, Script> = if is_press {
      :press(pointer % 2, position, random_contestants(edit rng, 0))
    } else {
      :move(pointer % 2, position)
    }

    is_acceptable = time >= arena.now() and position.is_finite()
    reports = arena.feed(time, event, follow_script) catch _ {
      expect not is_acceptable
      continue
    }

    expect is_acceptable
    audit.read(reports, time)
  }

  audit.read(arena.reset(arena.now(), follow_script), arena.now())
  expect audit.open.is_empty()
}
