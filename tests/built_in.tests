// The built-in recognisers, alone and against each other.
import gestures { Contestant, Drag, Hold, Recogniser }
import ./helpers { Screen, Script, at, origin }

fn named(name: Str, take recogniser: Recogniser<Script>) -> Contestant<Text, Script> {
  Contestant { name, recogniser }
}

const hold = named("hold", :hold(Hold {}))
const drag = named("drag", :drag(Drag {}))

test "a finger that stays within the slop is a hold, which may then move" {
  var screen = Screen {}
  _ = screen.feed(0ms, :press(1, origin, [drag, hold]))
  expect screen.feed(499ms, :move(1, at(8, 0))) == []
  expect screen.advance(500ms) == ["500 hold began [1]"]
  expect screen.feed(600ms, :move(1, at(90, 0))) == ["600 hold moved [1]"]
  expect screen.feed(700ms, :lift(1, at(90, 0))) == ["700 hold ended [1]"]
}

test "a finger that strays or lifts early is no hold" {
  var screen = Screen {}
  _ = screen.feed(0ms, :press(1, origin, [hold]))
  expect screen.feed(499ms, if each(true, false) { :move(1, at(6, 6)) } else { :lift(1, origin) })
    == []

  expect screen.arena.is_idle()
}

test "a finger that leaves the slop is a drag, even if it comes back" {
  var screen = Screen {}
  _ = screen.feed(0ms, :press(1, origin, [hold, drag]))
  expect screen.feed(10ms, :move(1, at(0, -9))) == ["10 drag began [1]"]
  expect screen.feed(900ms, :move(1, origin)) == ["900 drag moved [1]"]
  expect screen.feed(910ms, :lift(1, origin)) == ["910 drag ended [1]"]
}

test "a flick with no moves before its lift is a drag" {
  var screen = Screen {}
  _ = screen.feed(0ms, :press(1, origin, [drag]))
  expect screen.feed(10ms, :lift(1, at(40, 0))) == ["10 drag began [1]", "10 drag ended [1]"]
}

test "drags along different axes share a surface" {
  var screen = Screen {}
  across = named("across", :drag(Drag { axis: :horizontal }))
  down = named("down", :drag(Drag { axis: :vertical }))
  for pointer in [1, 2] {
    _ = screen.feed(0ms, :press(pointer, origin, [across, down]))
  }

  expect screen.feed(10ms, :move(1, at(7, -9))) == ["10 down began [1]"]
  expect screen.feed(10ms, :move(2, at(-9, 7))) == ["10 across began [2]"]
}

test "a hold's and a drag's thresholds can be changed" {
  var screen = Screen {}
  _ = screen.feed(0ms, :press(1, origin, [named("hold", :hold(Hold { delay: 30ms, slop: 50.0 }))]))
  _ = screen.feed(0ms, :press(2, origin, [named("drag", :drag(Drag { slop: 0.0 }))]))
  expect screen.feed(10ms, :move(1, at(50, 0))) == []
  expect screen.feed(40ms, :move(2, at(1, 0))) == ["30 hold began [1]", "40 drag began [2]"]
}

test "an arena needs no custom state" {
  var arena = gestures.Arena<Int>.new()
  contestant = Contestant { name: 7, recogniser: :hold(Hold {}) }
  _ = arena.feed(0ms, :press(1, origin, [contestant]), gestures.no_custom)
  expect arena.advance(1s, gestures.no_custom).map(report => report.name) == [7]
}
