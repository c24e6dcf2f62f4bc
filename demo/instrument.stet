// An on-screen keyboard that tells strikes from slides, with two recognisers of its own. Each
// finger plays separately, and a slide shows how fast it's going.
import gestures { Arena, Contestant, Custom, Event, Point, Reply, Time, Turn }

const key_width = 40.0

// A strike has to sound soon, so a finger has only this long to start sliding.
const settling_time = 30ms
const slide_distance = 6.0

// One state type serves all of a program's recognisers, with a case for each. These hold the
// number of the key that's sounding.
type Playing = strike(F64) | slide(F64)

fn step(edit playing: Playing, turn: Turn) -> Reply {
  match playing {
    :strike(_) => match turn.cause {
      :pressed(_) => Reply { decision: :wait, timer: :start(settling_time) }
      :moved(_) => Reply { decision: :wait }
      :lifted(_) | :deadline => Reply { decision: :claim, timer: :stop }
    }
    :slide(_) => {
      touch = turn.touches[0]
      playing = :slide(key_at(touch.position))
      Reply { decision: if touch.travel().x.abs() > slide_distance { :claim } else { :wait } }
    }
  }
}

fn key_at(position: Point) -> F64 { (position.x / key_width).floor() }

// The slide is listed first, so that it wins if both claim as a finger lifts.
fn press(pointer: Int, position: Point) -> Event<Text, Playing> {
  key = key_at(position)
  :press(pointer, position, [
    Contestant { name: "slide", recogniser: :custom(Custom { state: :slide(key) }) },
    Contestant { name: "strike", recogniser: :custom(Custom { state: :strike(key) }) },
  ])
}

fn at(x: Int) -> Point { Point { x: F64(x), y: 0.0 } }

fn main() {
  // One finger strikes a key and holds it, while another slides up the keyboard.
  recording: List<(Time, Event<Text, Playing>)> = [
    (0ms, press(1, at(20))),
    (10ms, press(2, at(100))),
    (20ms, :move(2, at(110))),
    (90ms, :move(2, at(140))),
    (150ms, :lift(2, at(180))),
    (400ms, :lift(1, at(22))),
  ]

  var arena = Arena<Text, Playing>.new()
  for (time, event) in recording {
    for report in arena.feed(time, event, step) {
      place = match report.state {
        some(:strike(key)) => "key {key}"
        some(:slide(key)) =>
          "key {key} at {(report.velocity.x.abs() / key_width).to_fixed(1)} keys a second"
        none => continue
      }

      Console.print("{report.time.ms()} ms: {report.name} {report.phase.name} on {place}")
    }
  }
}
