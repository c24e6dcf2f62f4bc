// This file is only here for its proofs, and users of the package can't import it.
//
// A generic function is proved for the types and the step function that it's given. Here that's a
// recogniser that follows a script of replies. Whatever a custom recogniser replies, some script
// gives the same replies, so the proofs cover them all.
import ./gestures { Arena, Event, Refusal, Reply, Report, Time, Turn }

pub type Script = List<Reply>

fn follow_script(edit script: Script, _turn: Turn) -> Reply {
  script.pop() else Reply { decision: :wait }
}

pub type Call = feed(Time, Event<Int, Script>) | advance(Time) | reset(Time)

// Makes any calls on a new arena, and returns all that it reports.
pub fn play(calls: [Call]) -> List<Report<Int, Script>> {
  claim every gesture: gestures.GestureId { gestures.life(result, gesture) != :broken }
  claim gestures.no_press_has_two_winners(result)

  var arena = Arena<Int, Script>.new(), reports = List<Report<Int, Script>>()
  for call in calls {
    invariant identical(arena.history(), reports)

    reports.append(match call {
      :feed(time, event) => arena.feed(time, event, follow_script) catch _ { continue }
      :advance(time) => arena.advance(time, follow_script)
      :reset(time) => arena.reset(time, follow_script)
    })
  }

  reports
}
