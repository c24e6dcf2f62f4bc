// When deadlines fire, and what they keep alive.
import gestures { Contestant, Delay, Reply, Time, Timer }
import ./helpers { Screen, Script, origin, replying, scripted }

fn claims_after(name: Str, delay: Delay) -> Contestant<Text, Script> {
  replying(name, [Reply { decision: :wait, timer: :start(delay) }, Reply { decision: :claim }])
}

test "deadlines fire in time order, each at its own time" {
  var screen = Screen {}
  _ = screen.feed_text(0ms, :press(1, origin, [
    claims_after("late", 90ms),
    claims_after("soon", 50ms),
  ]))
  _ = screen.feed_text(10ms, :press(2, origin, [claims_after("first", 20ms)]))
  expect screen.arena.next_deadline() == 30ms
  expect screen.advance_text(29ms) == []
  expect screen.advance_text(1s) == ["30 first began [2]", "50 soon began [1]"]
  expect screen.arena.next_deadline() is none
}

test "equal deadlines fire oldest first" {
  var screen = Screen {}
  _ = screen.feed_text(0ms, :press(1, origin, [claims_after("a", 50ms), claims_after("b", 50ms)]))
  expect screen.advance_text(50ms) == ["50 a began [1]"]
}

test "a deadline fires before an event or a reset at the same time" {
  var screen = Screen {}
  contestants = [scripted("on lift", [:wait, :claim]), claims_after("timed", 50ms)]
  _ = screen.feed_text(0ms, :press(1, origin, contestants))
  expect screen.feed_text(50ms, :lift(1, origin)) == ["50 timed began [1]", "50 timed ended [1]"]

  _ = screen.feed_text(100ms, :press(1, origin, contestants))
  expect screen.reset_text(150ms) == ["150 timed began [1]", "150 timed cancelled [1]"]
}

test "a gesture outlives its pointer until its last deadline" {
  var screen = Screen {}
  again = Reply { decision: :wait, timer: :start(10ms) }
  _ = screen.feed_text(0ms, :press(1, origin, [
    replying("coast", [Reply { decision: :claim }, again, again]),
  ]))
  expect screen.feed_text(5ms, :lift(1, origin)) == ["5 coast moved [1]"]
  expect screen.advance_text(1s) == ["15 coast moved [1]", "25 coast ended [1]"]
  expect screen.arena.is_idle()
}

test "a deadline can be kept, restarted or stopped" {
  (timer, expected) = each<(Timer, Time?)>((:keep, 50ms), (:start(50ms), 60ms), (:stop, none))
  var screen = Screen {}
  script = [Reply { decision: :wait, timer: :start(50ms) }, Reply { decision: :wait, timer }]
  _ = screen.feed_text(0ms, :press(1, origin, [replying("a", script)]))
  _ = screen.feed_text(10ms, :move(1, origin))
  expect screen.arena.next_deadline() == expected
}

test "an event may be earlier than a tick, but not than a deadline that has fired" {
  var screen = Screen {}
  _ = screen.feed_text(0ms, :press(1, origin, [claims_after("a", 50ms)]))
  _ = screen.feed_text(0ms, :press(2, origin, [scripted("b", [:claim])]))
  expect screen.advance_text(40ms) == []
  expect screen.feed_text(30ms, :move(2, origin)) == ["30 b moved [2]"]
  expect screen.advance_text(60ms) == ["50 a began [1]"]
  expect screen.feed_text(49ms, :move(2, origin)) fails :out_of_order
  expect screen.feed_text(50ms, :move(2, origin)) == ["50 b moved [2]"]
}

test "a refused event fires no deadline" {
  var screen = Screen {}
  a = claims_after("a", 50ms)
  _ = screen.feed_text(0ms, :press(1, origin, [a]))
  expect screen.feed_text(60ms, :press(2, origin, [a, a])) fails :repeated_name
  expect screen.advance_text(60ms) == ["50 a began [1]"]
}

test "a recogniser that always restarts its timer stops at the end of time" {
  var screen = Screen {}
  forever = Duration.from_ms(Int.max_value())
  again = Reply { decision: :claim, timer: :start(forever) }
  _ = screen.feed_text(0ms, :press(1, origin, [replying("a", List.filled(9, again))]))
  expect screen.advance_text(forever).size == 1 and screen.arena.next_deadline() is none
}

test "deadlines that tie all fire before a deferred claim is granted" {
  var screen = Screen {}
  wait = Reply { decision: :wait, timer: :start(50ms) }
  polite = replying("polite", [wait, Reply { decision: :defer }])
  eager = replying("eager", [Reply { ..wait, decision: :defer }, Reply { decision: :claim }])
  _ = screen.feed_text(0ms, :press(1, origin, [polite, eager]))
  expect screen.advance_text(50ms) == ["50 eager began [1]"]
}
