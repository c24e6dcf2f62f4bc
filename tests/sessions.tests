// The rules, checked from the reports of long random sessions alone.
import gestures { Arena, Event, GestureId, Phase, Point, PressId, Report, Time, Transform }
import random
import ./helpers { at, is_close, tolerance_at }
import ./random_input { Actor, Role, act, give, pointer_count, random_contestants, random_session }

// What a caller knows from reading every report.
type Audit {
  begun: Set<GestureId> = Set(),
  open: Set<GestureId> = Set(),
  winners: Map<PressId, GestureId> = Map(),
  time: Time = 0ms,
}

fn Audit.read(edit self, reports: [Report<Role, Actor>], now: Time) {
  for report in reports {
    expect @time <= report.time <= now
    @time = report.time

    if report.phase == :began {
      expect not @begun.has(report.gesture)
      @begun.add(report.gesture)
      @open.add(report.gesture)
    }

    expect @open.has(report.gesture)
    if report.phase is :ended | :cancelled { _ = @open.swap_remove(report.gesture) }

    expect not report.touches.is_empty()
    for touch in report.touches {
      expect @winners.get_or_insert(touch.press, report.gesture) == report.gesture
    }
  }
}

test "no press has two winners, and every gesture ends once" (seed: Int) {
  var rng = random.new(seed), arena = Arena<Role, Actor>.new(), audit = Audit {}
  inputs = random_session(edit rng, 150)
  for input in inputs {
    audit.read(give(edit arena, input), input.time)
    if input.event is none { expect audit.open.is_empty() and arena.is_idle() }
    if arena.next_deadline() is some(deadline) { expect deadline > input.time }
  }

  end = inputs[inputs.size - 1].time
  for pointer in 0..pointer_count {
    audit.read(arena.feed(end, :lift(pointer, at(0, 0)), act), end)
  }

  audit.read(arena.advance(end + 1h, act), end + 1h)
  expect audit.open.is_empty() and arena.is_idle()
}

test "extra ticks change nothing" (seed: Int) {
  var rng = random.new(seed), previous = 0ms
  var plain = Arena<Role, Actor>.new(), ticked = Arena<Role, Actor>.new()
  for input in random_session(edit rng, 150) {
    var reports = List<Report<Role, Actor>>()
    for _ in 0..rng.below(4) {
      tick = previous + 5ms * rng.below((input.time - previous) / 5ms + 1)
      reports.append(ticked.advance(tick, act))
    }

    reports.append(give(edit ticked, input))
    expect reports == give(edit plain, input)
    previous = input.time
  }
}

test "the sessions reach every recogniser and phase, and gestures of several presses" {
  var rng = random.new(1), arena = Arena<Role, Actor>.new(), seen = Set<(Role, Phase)>()
  var most_presses = 0
  for input in random_session(edit rng, 5000) {
    for report in give(edit arena, input) {
      seen.add((report.name, report.phase))
      most_presses = max(most_presses, report.touches.size)
    }
  }

  // The three taps never move and are never cancelled.
  expect seen.size == Role.all.size * 4 - 3 * 2 and most_presses >= 4
}

test "the sessions reach coasts that rest, are caught, are cut short and are cancelled" {
  var rng = random.new(1), arena = Arena<Role, Actor>.new(), coasting = Set<GestureId>()
  var fates = Set<(Role, Text)>()
  for input in random_session(edit rng, 20_000) {
    for report in give(edit arena, input) {
      if report.is_coasting { coasting.add(report.gesture) }
      fate = match report.phase {
        :moved if not report.is_coasting and coasting.has(report.gesture) => "caught"
        :ended if report.is_coasting => if report.velocity == at(0, 0) {
          "rested"
        } else {
          "cut short"
        }
        :cancelled if report.is_coasting => "cancelled"
        else => continue
      }

      fates.add((report.name, fate))
    }
  }

  // Only the drag and the pinch from one finger can coast.
  expect fates.size == 2 * 4
}

test "a gesture's changes add up to its total, through coasts and catches" (seed: Int) {
  var rng = random.new(seed), arena = Arena<Role, Actor>.new(), totals = Map<GestureId, Transform>()
  for input in random_session(edit rng, 150) {
    for report in give(edit arena, input) {
      expected = (totals.get(report.gesture) else Transform {}).then(report.change)
      expect (report.total.scale / expected.scale - 1.0).abs() < 1e-9
      expect is_close(report.total.offset, expected.offset, tolerance_at(expected.offset))
      totals[report.gesture] = report.total
    }
  }
}

test "the rules hold at any times and positions" (
  inputs: List<(Time, u8, Bool, Point)>,
  seed: Int,
) {
  var rng = random.new(seed), arena = Arena<Role, Actor>.new()
  var audit = Audit { time: arena.now() }
  for (time, pointer, is_press, position) in inputs {
    event: Event<Role, Actor> = if is_press {
      :press(pointer % 2, position, random_contestants(edit rng, Role.all, 0))
    } else {
      :move(pointer % 2, position)
    }

    is_acceptable = time >= arena.now() and position.is_finite()
    reports = arena.feed(time, event, act) catch _ {
      expect not is_acceptable
      continue
    }

    expect is_acceptable
    audit.read(reports, time)
  }

  audit.read(arena.reset(arena.now(), act), arena.now())
  expect audit.open.is_empty()
}
