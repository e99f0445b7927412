// Chooses the caller's answer when nobody accepts.

import ./history { Branch, Status }
import ./messages { Answer }
import ./refusals { Refusal }

// Answers with the most useful refusal. A tie goes to the earlier branch, so that it isn't decided
// by who happened to reply first.
pub fn best_refusal(branches: [Branch]) -> Answer {
  var best = Answer.nobody_invited
  for branch in branches {
    refusal = refusal_of(branch.status) else continue
    if best is :refused(_, rival) and rival.reason.rank <= refusal.reason.rank { continue }
    best = :refused(branch.destination, refusal)
  }

  best
}

// A branch that's still ringing is about to be canceled, since the call's time is up.
fn refusal_of(status: Status) -> Refusal? {
  match status {
    :refused(refusal) => refusal
    :ringing | :canceled(:timed_out) => Refusal { reason: :no_answer }
    else => none
  }
}
