// Who wins a press, and how a gesture ends.
import gestures { Point }
import ./helpers { Screen, follow_script, origin, scripted }

test "the first to claim a press wins it, and its rivals hear no more" {
  var screen = Screen {}
  slow = scripted("slow", [:wait, :wait, :claim])
  quick = scripted("quick", [:wait, :claim])
  expect screen.feed_text(0ms, :press(1, origin, [slow, quick])) == []
  expect screen.feed_text(10ms, :move(1, origin)) == ["10 quick began [1]"]
  expect screen.feed_text(20ms, :move(1, origin)) == ["20 quick moved [1]"]
  expect screen.feed_text(30ms, :lift(1, origin)) == ["30 quick ended [1]"]
  expect screen.arena.is_idle()
}

test "a tie goes to the contestant that was listed first" {
  var screen = Screen {}
  at_once = [scripted("a", [:claim]), scripted("b", [:claim])]
  expect screen.feed_text(0ms, :press(1, origin, at_once)) == ["0 a began [1]"]

  later = [scripted("c", [:wait, :claim]), scripted("d", [:wait, :claim])]
  _ = screen.feed_text(0ms, :press(2, origin, later))
  expect screen.feed_text(10ms, :move(2, origin)) == ["10 c began [2]"]
}

test "the last contestant left doesn't win without claiming" {
  var screen = Screen {}
  expect screen.feed_text(0ms, :press(1, origin, [scripted("a", [:withdraw]), scripted("b", [])]))
    == []
  expect screen.feed_text(10ms, :lift(1, origin)) == []
  expect screen.arena.is_idle()
}

test "each finger can make its own gesture with one recogniser" {
  var screen = Screen {}
  key = scripted("key", [:claim])
  first = screen.arena.feed(0ms, :press(1, origin, [key]), follow_script)
  second = screen.arena.feed(5ms, :press(2, origin, [key]), follow_script)
  expect first[0].gesture != second[0].gesture
  expect screen.feed_text(10ms, :lift(1, origin)) == ["10 key ended [1]"]
  expect screen.feed_text(20ms, :lift(2, origin)) == ["20 key ended [2]"]
}

test "a winner that stops early doesn't hand its press to a rival" {
  (decision, ending) = each((gestures.Decision.finish, "ended"), (:withdraw, "cancelled"))
  var screen = Screen {}
  rival = scripted("rival", [:wait, :wait, :claim, :claim])
  _ = screen.feed_text(0ms, :press(1, origin, [rival, scripted("a", [:wait, :claim, decision])]))
  expect screen.feed_text(10ms, :move(1, origin)) == ["10 a began [1]"]
  expect screen.feed_text(20ms, :move(1, origin)) == ["20 a {ending} [1]"]
  expect screen.feed_text(30ms, :lift(1, origin)) == []
}

test "finishing before winning begins and ends a gesture at once" {
  var screen = Screen {}
  contestants = [scripted("a", [:finish]), scripted("b", [:claim])]
  expect screen.feed_text(0ms, :press(1, origin, contestants)) == ["0 a began [1]", "0 a ended [1]"]
}

test "a cancelled pointer cancels only its own gesture" {
  var screen = Screen {}
  for pointer in [1, 2] {
    _ = screen.feed_text(0ms, :press(pointer, origin, [scripted("a", [:claim])]))
  }

  expect screen.feed_text(10ms, :cancel(1)) == ["10 a cancelled [1]"]
  expect screen.feed_text(20ms, :lift(1, origin)) == []
  expect screen.feed_text(30ms, :lift(2, origin)) == ["30 a ended [2]"]
}

test "pressing a pointer that's already down cancels its old press" {
  var screen = Screen {}
  _ = screen.feed_text(0ms, :press(1, origin, [scripted("a", [:claim])]))
  expect screen.feed_text(10ms, :press(1, origin, [scripted("b", [:claim])]))
    == ["10 a cancelled [1]", "10 b began [1]"]
}

test "a reset cancels gestures, drops attempts and restarts the clock" {
  var screen = Screen {}
  _ = screen.feed_text(50ms, :press(1, origin, [scripted("a", [:claim])]))
  _ = screen.feed_text(50ms, :press(2, origin, [scripted("b", [:wait, :claim])]))
  expect screen.reset_text(0ms) == ["50 a cancelled [1]"]
  expect screen.arena.is_idle()
  expect screen.feed_text(10ms, :move(2, origin)) == []
    and screen.feed_text(10ms, :lift(1, origin)) == []
}

test "a report has the custom recogniser's state" {
  var screen = Screen {}
  event = gestures.Event.press(1, origin, [scripted("a", [:claim, :finish])])
  [report] = screen.arena.feed(0ms, event, follow_script) else panic("one report")
  expect report.state == some([gestures.Reply { decision: :finish }])
}

test "a refused event changes nothing" {
  var screen = Screen {}
  a = scripted("a", [:claim])
  _ = screen.feed_text(10ms, :press(1, origin, [a]))
  nowhere = Point { x: each(0.0 / 0.0, F64.infinity()), y: 0.0 }
  expect screen.feed_text(9ms, :lift(1, origin)) fails :out_of_order
  expect screen.feed_text(20ms, :press(1, nowhere, [a])) fails :not_finite
  expect screen.feed_text(20ms, :move(1, nowhere)) fails :not_finite
  expect screen.feed_text(20ms, :lift(1, nowhere)) fails :not_finite
  expect screen.feed_text(20ms, :press(1, origin, [a, scripted("b", []), a])) fails :repeated_name
  expect screen.feed_text(10ms, :lift(1, origin)) == ["10 a ended [1]"]
}

test "a move of a pointer that isn't down reports nothing, but moves the clock on" {
  var screen = Screen {}
  a = scripted("a", [:claim])
  expect screen.feed_text(100ms, :move(1, origin)) == []
  expect screen.feed_text(99ms, :press(1, origin, [a])) fails :out_of_order
  expect screen.feed_text(100ms, :press(1, origin, [a])) == ["100 a began [1]"]
}
