// Attempts that hold more than one press.
import gestures { Decision, PressId }
import ./helpers { Screen, origin, pair, scripted }

test "a claim takes all of an attempt's presses" {
  var screen = Screen {}
  contestants = [pair([:wait, :wait, :claim]), scripted("single", [:wait, :claim])]
  for pointer in [1, 2] {
    _ = screen.feed_text(0ms, :press(pointer, origin, contestants))
  }

  expect screen.feed_text(10ms, :move(1, origin)) == ["10 pair began [1, 2]"]
  expect screen.feed_text(20ms, :move(2, origin)) == ["20 pair moved [1, 2]"]
  expect screen.feed_text(30ms, :lift(1, origin)) == ["30 pair moved [1, 2]"]
  expect screen.feed_text(40ms, :lift(2, origin)) == ["40 pair ended [1, 2]"]
}

test "an attempt that loses one press takes none, and leaves the rest to others" {
  var screen = Screen {}
  contestants = [scripted("single", [:wait, :wait, :claim]), pair([:wait, :wait, :wait, :claim])]
  for pointer in [1, 2] {
    _ = screen.feed_text(0ms, :press(pointer, origin, contestants))
  }

  _ = screen.feed_text(10ms, :move(1, origin))
  expect screen.feed_text(20ms, :move(1, origin)) == ["20 single began [1]"]
  expect screen.feed_text(30ms, :move(2, origin)) == []
  expect screen.feed_text(40ms, :move(2, origin)) == ["40 single began [2]"]
}

test "a gesture wins a press that it takes" {
  var screen = Screen {}
  contestants = [scripted("single", [:wait, :claim]), pair([:claim]), scripted("eager", [:claim])]
  expect screen.feed_text(0ms, :press(1, origin, contestants)) == ["0 pair began [1]"]
  expect screen.feed_text(10ms, :press(2, origin, contestants)) == ["10 pair moved [1, 2]"]
  expect screen.feed_text(20ms, :move(2, origin)) == ["20 pair moved [1, 2]"]
}

test "an attempt is only offered presses that its name contests, while it has room" {
  var screen = Screen {}
  _ = screen.feed_text(0ms, :press(1, origin, [pair([:claim])]))
  expect screen.feed_text(0ms, :press(2, origin, [scripted("other", [:claim])]))
    == ["0 other began [2]"]
  expect screen.feed_text(0ms, :press(3, origin, [pair([:claim])])) == ["0 pair moved [1, 3]"]
  expect screen.feed_text(0ms, :press(4, origin, [pair([:claim])])) == ["0 pair began [4]"]
}

test "a press that's declined starts a new attempt" {
  (decision, phase) =
    each<(Decision, Str)>((:release(PressId(1)), "moved"), (:withdraw, "cancelled"))
  var screen = Screen {}
  _ = screen.feed_text(0ms, :press(1, origin, [pair([:claim, decision])]))
  expect screen.feed_text(10ms, :press(2, origin, [pair([:claim])]))
    == ["10 pair {phase} [1]", "10 pair began [2]"]
}

test "a press that's released can go to a rival without putting the attempt out" {
  var screen = Screen {}
  contestants = [
    pair([:wait, :wait, :release(PressId(0)), :claim]),
    scripted("single", [:wait, :claim]),
  ]
  for pointer in [1, 2] {
    _ = screen.feed_text(0ms, :press(pointer, origin, contestants))
  }

  expect screen.feed_text(10ms, :move(1, origin)) == ["10 single began [1]"]
  expect screen.feed_text(20ms, :move(2, origin)) == ["20 pair began [2]"]
}

test "releasing the only press ends a gesture" {
  var screen = Screen {}
  _ = screen.feed_text(0ms, :press(1, origin, [pair([:claim, :release(PressId(0))])]))
  expect screen.feed_text(10ms, :move(1, origin)) == ["10 pair ended [1]"]
  expect screen.arena.is_idle()
}

test "cancelling one of a gesture's pointers cancels it once" {
  var screen = Screen {}
  for pointer in [1, 2] {
    _ = screen.feed_text(0ms, :press(pointer, origin, [pair([:claim])]))
  }

  expect screen.feed_text(10ms, :cancel(2)) == ["10 pair cancelled [1, 2]"]
  expect screen.feed_text(10ms, :cancel(1)) == []
}
