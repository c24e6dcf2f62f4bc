// Long random sessions, in which the built-in recognisers meet ones that reply at random.
import gestures {
  Arena, Axis, Cause, Coasting, Contestant, Custom, Decision, Drag, Event, Hold, Notches, Pinch,
  Point, PressId, Recogniser, Reply, Report, Tap, Time, Timer, Touch, Turn, Velocity,
}
import random { Rng }
import ./helpers { Script, at, follow_script }

pub const pointer_count = 4

// The contestants' names. The last three are custom, and take up to one, two and three presses.
pub type Role = tap | double | triple | hold | drag | pinch | pan_zoom | solo | duo | trio

// A custom recogniser that follows a script. It keeps what it's shown, so its reports have that
// too.
pub data Actor { script: Script, turns: List<PastTurn> = [] }

pub data PastTurn {
  time: Time,
  cause: Cause,
  touches: List<Touch>,
  has_begun: Bool,
  velocity: Velocity,
}

// To two places, so that sums which were done in different ways are equal. The odd term keeps round
// figures away from where the result steps.
pub fn rounded(point: Point) -> Point {
  point.map(each => (each * 100.0 + 0.4342945).floor() / 100.0)
}

pub fn act(edit actor: Actor, turn: Turn) -> Reply {
  Turn { time, cause, touches, has_begun, velocity } = turn
  actor.turns.push(PastTurn { time, cause, touches, has_begun, velocity: rounded(velocity) })
  follow_script(edit actor.script, turn)
}

// An event, or a reset if there's none.
pub data Input { time: Time, event: Event<Role, Actor>? }

pub fn give(edit arena: Arena<Role, Actor>, input: Input) -> List<Report<Role, Actor>> {
  match input.event {
    some(event) => arena.feed(input.time, event, act)
    none => arena.reset(input.time, act)
  }
}

pub fn pick<T: Owned + Copy>(edit rng: Rng, choices: [T]) -> T { choices[rng.below(choices.size)] }

fn random_reply(edit rng: Rng, next_press: Int) -> Reply {
  recent = PressId(next_press - 1 + rng.below(3))
  decisions: List<Decision> = [
    :wait,
    :wait,
    :wait,
    :wait,
    :defer,
    :defer,
    :claim,
    :finish,
    :withdraw,
    :release(recent),
  ]

  timers: List<Timer> = [:keep, :keep, :stop, :start(10ms), :start(20ms), :start(90ms)]
  Reply { decision: pick(edit rng, decisions), timer: pick(edit rng, timers) }
}

// Whole-numbered positions are often exactly these distances apart.
const distances = [0.0, 5.0, 8.0, 40.0]
const delays = [20ms, 40ms, 50ms, 300ms]

// The odd figures keep speeds off the limits, where a rounding error would decide what happens.
fn random_coasting(edit rng: Rng) -> Coasting? {
  if rng.below(3) == 0 { return none }
  notches = Notches {
    spacing: pick(edit rng, [3.141593, 41.42136]),
    origin: pick(edit rng, [0.5772157, -271.8282]),
  }

  Coasting {
    least_speed: pick(edit rng, [1.234567, 98.76543]),
    top_speed: pick(edit rng, [77.71717, 1234.567]),
    slowing: pick(edit rng, [543.2109, 8765.432]),
    interval: pick(edit rng, [10ms, 20ms, 90ms]),
    notches: if rng.below(2) == 0 { notches } else { none },
  }
}

// The thresholds differ from press to press, even for one role.
fn random_recogniser(edit rng: Rng, role: Role, next_press: Int) -> Recogniser<Actor> {
  slop = pick(edit rng, distances)
  tap = Tap {
    slop,
    max_duration: pick(edit rng, delays),
    max_gap: pick(edit rng, delays),
    max_separation: pick(edit rng, distances),
  }

  coasting = random_coasting(edit rng)
  state = Actor { script: List.filled_by(6, _ => random_reply(edit rng, next_press)) }
  match role {
    :tap => :tap(tap)
    :double => :tap(Tap { ..tap, count: 2 })
    :triple => :tap(Tap { ..tap, count: 3 })
    :hold => :hold(Hold { delay: pick(edit rng, delays), slop })
    :drag => :drag(Drag { slop, axis: pick(edit rng, Axis.all), coasting })
    :pinch => :pinch(Pinch { min_pointers: pick(edit rng, [2, 2, 3]), slop, coasting })
    :pan_zoom => :pinch(Pinch { min_pointers: 1, slop, coasting })
    :solo => :custom(Custom { state, max_presses: 1 })
    :duo => :custom(Custom { state, max_presses: 2 })
    :trio => :custom(Custom { state, max_presses: 3 })
  }
}

// Some of the roles, or all of them, in any order.
pub fn random_contestants(
  edit rng: Rng,
  roles: [Role],
  next_press: Int,
) -> List<Contestant<Role, Actor>> {
  var contestants = List<Contestant<Role, Actor>>()
  takes_all = rng.below(2) == 0
  for name in roles {
    if takes_all or rng.below(2) == 0 {
      contestants.push(Contestant {
        name,
        recogniser: random_recogniser(edit rng, name, next_press),
      })
    }
  }

  rng.shuffle(edit contestants)
  contestants
}

// A session goes through scenes. A crowded one seldom lets a patient recogniser win, so others have
// few roles, few pointers or little movement.
data Scene {
  roles: List<Role> = Role.all,
  pointers: Int = 3,
  reach: Int = 10,
  // Whether pointers are only pressed when up, and moved or lifted when down.
  is_tidy: Bool = false,
}

// Other scenes seldom have a triple tap, or several gestures that coast at once.
const rows_of_taps = Scene { roles: [:tap, :double, :triple], pointers: 1, reach: 1, is_tidy: true }

const flings = Scene {
  roles: [:drag, :pan_zoom],
  pointers: pointer_count,
  reach: 50,
  is_tidy: true,
}

const scene_length = 30

fn random_scene(edit rng: Rng) -> Scene {
  if rng.below(4) == 0 { return pick(edit rng, [flings, flings, rows_of_taps]) }
  if rng.below(3) == 0 { return Scene {} }
  var roles: List<Role> = Role.all
  rng.shuffle(edit roles)
  roles.truncate(1 + rng.below(5))
  pointers = pick(edit rng, [1, 1, 2, 3, pointer_count])
  Scene { roles, pointers, reach: pick(edit rng, [1, 6, 10, 50]), is_tidy: rng.below(4) > 0 }
}

// Times are multiples of 10 ms, so that events and deadlines often tie.
pub fn random_session(edit rng: Rng, length: Int) -> List<Input> {
  var inputs = List<Input>(), time = 0ms, press_count = 0, scene = Scene {}
  var is_down = [false; pointer_count]
  for count in 0..length {
    if count % scene_length == 0 { scene = random_scene(edit rng) }
    time += pick(edit rng, [0ms, 0ms, 10ms, 10ms, 20ms, 60ms])
    pointer = rng.below(scene.pointers)
    position = at(rng.below(scene.reach), rng.below(scene.reach))
    lands = if scene.is_tidy { not is_down[pointer] } else { rng.below(10) < 3 }
    event: Event<Role, Actor>? = match rng.below(40) {
      0 => none
      1 => :cancel(pointer)
      _ if lands =>
        :press(pointer, position, random_contestants(edit rng, scene.roles, press_count))
      2..=20 => :move(pointer, position)
      else => :lift(pointer, position)
    }

    match event {
      some(:press(_, _, _)) => {
        is_down[pointer] = true
        press_count += 1
      }
      some(:move(_, _)) => {}
      some(:lift(_, _) | :cancel(_)) => is_down[pointer] = false
      none => is_down = [false; pointer_count]
    }

    inputs.push(Input { time, event })
  }

  inputs
}
