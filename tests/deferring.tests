// Claims that wait for their rivals.
import gestures { Custom, Reply, Tap }
import ./helpers { Screen, named, origin, pair, replying, scripted }

test "a deferred claim wins when its last rival withdraws, even after the lift" {
  var screen = Screen {}
  wait = Reply { decision: :wait, timer: :start(50ms) }
  rival = replying("rival", [wait, wait, Reply { decision: :withdraw }])
  _ = screen.feed_text(0ms, :press(1, origin, [scripted("polite", [:wait, :defer]), rival]))
  expect screen.feed_text(10ms, :lift(1, origin)) == []
  expect screen.advance_text(1s) == ["60 polite began [1]", "60 polite ended [1]"]
  expect screen.arena.is_idle()
}

test "a deferred claim loses to a rival that claims" {
  var screen = Screen {}
  contestants = [scripted("polite", [:defer, :defer]), scripted("rival", [:wait, :claim])]
  expect screen.feed_text(0ms, :press(1, origin, contestants)) == []
  expect screen.feed_text(10ms, :move(1, origin)) == ["10 rival began [1]"]
  expect screen.feed_text(20ms, :lift(1, origin)) == ["20 rival ended [1]"]
}

test "waiting takes a deferred claim back" {
  var screen = Screen {}
  contestants = [scripted("polite", [:defer, :wait]), scripted("rival", [:wait, :withdraw])]
  _ = screen.feed_text(0ms, :press(1, origin, contestants))
  expect screen.feed_text(10ms, :move(1, origin)) == []
}

test "of equal deferred claims, the oldest wins" {
  var screen = Screen {}
  contestants = [scripted("a", [:defer, :defer]), scripted("b", [:defer])]
  expect screen.feed_text(0ms, :press(1, origin, contestants)) == ["0 a began [1]"]
  expect screen.feed_text(10ms, :move(1, origin)) == ["10 a moved [1]"]
}

test "a deferred claim on more presses beats older claims and undecided rivals" {
  var screen = Screen {}
  _ = screen.feed_text(0ms, :press(1, origin, [scripted("older", [:defer]), pair([:wait, :defer])]))
  expect screen.feed_text(10ms, :press(2, origin, [scripted("undecided", []), pair([])]))
    == ["10 pair began [1, 2]"]
}

test "a rival with fewer fingers down isn't ahead, though it holds more presses" {
  var screen = Screen {}
  row = named("row", :tap(Tap { count: 3 }))
  for _ in 0..2 {
    _ = screen.feed_reports([(0ms, :press(1, origin, [row])), (0ms, :lift(1, origin))])
  }

  contestants = [row, pair([:wait, :defer])]
  expect screen.feed_text(10ms, :press(1, origin, contestants)) == []
  expect screen.feed_text(20ms, :press(2, origin, contestants)) == ["20 pair began [1, 2]"]
}

test "a rival with more fingers down is ahead, though it holds fewer presses" {
  var screen = Screen {}
  keep_going = Reply { decision: :wait, timer: :start(1s) }
  script = [keep_going, keep_going, keep_going, keep_going, keep_going, Reply { decision: :defer }]
  trio = named("trio", :custom(Custom { state: script, max_presses: 3 }))
  _ = screen.feed_reports([
    (0ms, :press(1, origin, [trio])),
    (10ms, :lift(1, origin)),
    (20ms, :press(1, origin, [trio])),
    (30ms, :lift(1, origin)),
    (40ms, :press(1, origin, [trio, pair([])])),
    (50ms, :press(2, origin, [pair([])])),
  ])

  expect screen.feed_text(60ms, :move(1, origin)) == []

  // With as many down, the one that holds more presses wins.
  expect screen.feed_text(70ms, :lift(2, origin)) == ["70 trio began [1, 1, 1]"]
}

test "one withdrawal can settle several presses" {
  var screen = Screen {}
  contestants = [scripted("polite", [:defer, :defer]), pair([:wait, :wait, :withdraw])]
  for pointer in [1, 2] {
    _ = screen.feed_text(0ms, :press(pointer, origin, contestants))
  }

  expect screen.feed_text(10ms, :move(2, origin)) == ["10 polite began [1]", "10 polite began [2]"]
}

test "a reset or a cancelled pointer doesn't grant a deferred claim" {
  var screen = Screen {}
  contestants = [scripted("rival", []), scripted("polite", [:defer])]
  for pointer in [1, 2] {
    _ = screen.feed_text(0ms, :press(pointer, origin, contestants))
  }

  expect screen.feed_text(10ms, :cancel(1)) == [] and screen.reset_text(20ms) == []
  expect screen.arena.is_idle()
}
