// Chooses the caller's answer when nobody accepts.

import ./history { Branch, Status }
import ./messages { Answer }
import ./refusals { Refusal }
import ./switchboard { Switchboard }

// Answers with the most useful refusal. A tie goes to the earlier branch, so that it isn't decided
// by who happened to reply first.
pub fn best_refusal(branches: [Branch]) -> Answer {
  claim match result {
    :refused(by, best) =>
      branches.any(branch => branch.destination == by and offers(branch.status, best))
    :nobody_invited => every branch in branches {
      branch.status is not (:ringing | :refused(_) | :canceled(:timed_out))
    }
    else => false
  }

  claim every branch in branches {
    every other: Refusal {
      if offers(branch.status, other) {
        result is :refused(_, best) and best.reason.rank <= other.reason.rank
      }
    }
  }

  var best = Answer.nobody_invited
  for branch in branches {
    refusal = refusal_of(branch.status) else continue
    if best is :refused(_, rival) and rival.reason.rank <= refusal.reason.rank { continue }
    best = :refused(branch.destination, refusal)
  }

  best
}

// A branch that's still ringing is about to be canceled, since the call's time is up.
fn refusal_of(status: Status) -> Refusal? {
  match status {
    :refused(refusal) => refusal
    :ringing | :canceled(:timed_out) => Refusal { reason: :no_answer }
    else => none
  }
}

// A branch offers the refusal that it ended with, or `no_answer` if it said nothing in time.
pub spec fn offers(status: Status?, refusal: Refusal) -> Bool {
  is_silent = status is some(:ringing | :canceled(:timed_out))
  status == :refused(refusal) or (is_silent and refusal == Refusal { reason: :no_answer })
}

// Whether the answer is a refusal that its destination offers, and no branch offers a better one.
// It may only be `nobody_invited` if that's true.
pub spec fn is_most_useful(answer: Answer, board: Switchboard) -> Bool {
  is_offered = match answer {
    :refused(by, best) => offers(board.status(by), best)
    :nobody_invited => every destination: Text { not board.was_invited(destination) }
    else => false
  }

  is_offered and every destination: Text {
    every other: Refusal {
      if offers(board.status(destination), other) {
        answer is :refused(_, best) and best.reason.rank <= other.reason.rank
      }
    }
  }
}
