// What a recogniser is shown on its turn, and what it can reply.

part of gestures

pub type Recogniser<State: Owned + Copy = NoCustom> =
  | tap(Tap)
  | hold(Hold)
  | drag(Drag)
  | pinch(Pinch)
  | custom(Custom<State>)

// A recogniser of the caller's own. Each attempt starts with a copy of `state`, which the step
// function is given on each of that attempt's turns.
pub data Custom<State: Owned + Copy> {
  state: State,

  // An attempt that holds fewer presses than this is offered each new press that its name contests.
  // Only if no such attempt takes the press does it start a new one.
  max_presses: PressCount = 1,
}

pub type PressCount = Int where it >= 1

// The state type and the step function for an arena that only has built-in recognisers.
pub data NoCustom {}

pub fn no_custom(edit _state: NoCustom, _turn: Turn) -> Reply { Reply { decision: :withdraw } }

// One press of a pointer, from when it landed.
pub data Touch {
  press: PressId,
  pointer: PointerId,
  pressed_at: Time,
  start: Point,
  position: Point,
  is_down: Bool,
}

// Why an attempt has a turn. It takes a new press unless it releases that press or withdraws.
pub type Cause = pressed(Touch) | moved(Touch) | lifted(Touch) | deadline

pub data Turn {
  time: Time,
  cause: Cause,
  touches: [Touch],  // The attempt's presses, oldest first, including those that have lifted.
  has_begun: Bool,   // Whether the attempt has won, and is now a gesture.

  // As in a report. A press that's being offered makes no difference to it yet.
  velocity: Velocity = still,
}

// A rival is another attempt that holds one of the same presses. It's ahead of a deferred claim if
// it has more fingers down, and not if it has fewer. With as many down, it's ahead if it holds more
// presses, or as many and is still undecided. Of equal deferred claims, the oldest wins.
pub type Decision =
  | wait  // Carry on.
  | withdraw  // Give up. If the gesture has begun, it's cancelled.
  | claim  // Win the presses and begin the gesture, or carry on if it has begun.
  | defer  // Claim once no rival is ahead. Waiting, or releasing a held press, undoes it.
  | finish  // Claim, and then end the gesture.
  | release(PressId)  // Carry on without this press. If it's the only one, the attempt is over.

// A delay is never 0, so that a recogniser can't keep the clock from moving on.
pub type Delay = Duration where it > 0s

// What to do with the attempt's one deadline. It's cleared when it fires.
pub type Timer = keep | start(Delay) | stop

// An attempt is also over once its pointers have lifted and it has no deadline. If its gesture has
// begun, that ends it.
pub data Reply { decision: Decision, timer: Timer = :keep }

fn Recogniser.reply(
  edit self,
  turn: Turn,
  is_coasting: Bool,
  step: pure fn(edit State, Turn) -> Reply,
) -> Reply {
  if is_coasting and @coasting() is some(coasting) { return coasting.reply(turn) }
  match edit self {
    :tap(tap) => tap.reply(turn)
    :hold(hold) => hold.reply(turn)
    :drag(drag) => drag.reply(turn)
    :pinch(pinch) => pinch.reply(turn)
    :custom(custom) => step(edit custom.state, turn)
  }
}

fn Recogniser.custom_state(self) -> State? {
  if self is :custom(custom) { custom.state } else { none }
}

fn Recogniser.coasting(self) -> Coasting? {
  match self {
    :drag(drag) => drag.coasting
    :pinch(pinch) => pinch.coasting
    :tap(_) | :hold(_) | :custom(_) => none
  }
}

fn Recogniser.max_presses(self) -> PressCount {
  match self {
    :tap(tap) => tap.count
    :hold(_) | :drag(_) => 1
    :pinch(_) => Int.max_value()
    :custom(custom) => custom.max_presses
  }
}
