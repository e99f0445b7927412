// States the rules for a whole call, in terms of the actions that a user is handed. This file is
// only here for its proofs.

import ./ringing { Acceptance, Action, Call, CancelCause, Plan, Report, TimeLimit }
import ./switchboard { cancellations, invitations }

pub type Input =
  | advance(Duration)
  | report(Duration, Text, Report)
  | ring(Duration, Text, TimeLimit?)
  | abandon(Duration)

// `accepted` has every acceptance that came from a destination that had been sent an invitation.
pub data Transcript { sent: List<Action>, accepted: List<Acceptance>, waited_until: Duration }

// Gives a call any inputs at all, and then follows `next_due()` until that's none.
pub fn whole_call(plan: Plan, inputs: [Input]) -> Transcript {
  // The caller gets exactly one final answer, and nobody has to wait past the deadline for it.
  claim terminates
  claim result.waited_until <= plan.give_up_after
  claim result.sent.count(action => action is :answer(_)) == 1

  // Every acceptance is either given to the caller or hung up, and never both.
  claim every acceptance in result.accepted {
    result.sent.has(:answer(:accepted(acceptance))) != result.sent.has(:hang_up(acceptance))
  }

  // No destination is invited twice.
  claim every destination: Text {
    result.sent.count(action => action is :invite(invited) and invited == destination) <= 1
  }

  // None is canceled twice, or without having been invited.
  claim every destination: Text {
    result.sent.count(action => action is :cancel(canceled, _) and canceled == destination)
      <= if result.sent.has(:invite(destination)) { 1 } else { 0 }
  }

  var call = Call.new(plan), sent = List<Action>(), accepted = List<Acceptance>()
  for input in inputs {
    invariant call.has_returned(sent) and call.deadline() == plan.give_up_after
    invariant every acceptance in accepted {
      sent.has(:answer(:accepted(acceptance))) or sent.has(:hang_up(acceptance))
    }

    match input {
      :advance(now) => sent += call.advance(now)
      :ring(now, destination, ring_for) => sent += call.ring(now, destination, ring_for)
      :abandon(now) => sent += call.abandon(now)
      :report(now, from, report) => {
        if report is :accepted(session) and sent.has(:invite(from)) {
          accepted.push(Acceptance { destination: from, session })
        }

        sent += call.report(now, from, report) catch _ { continue }
      }
    }
  }

  var waited_until = 0s
  while call.next_due() is some(due) {
    decreases call.timers_left()
    invariant call.has_returned(sent) and call.deadline() == plan.give_up_after

    // `next_due()` is never past the deadline.
    invariant waited_until <= plan.give_up_after

    // Advancing takes back nothing that was sent.
    invariant every acceptance in accepted {
      sent.has(:answer(:accepted(acceptance))) or sent.has(:hang_up(acceptance))
    }

    waited_until = max(waited_until, due)
    sent += call.advance(due)
  }

  // The switchboard's own counts are of these actions. Without this step the proof is unsteady.
  prove every destination: Text {
    cancellations(sent, destination) <= invitations(sent, destination) <= 1
  }

  Transcript { sent, accepted, waited_until }
}

pub data Choices { on_ring: List<Action>, on_advance: List<Action> }

// Rings one more destination in a call, and only advances its twin to the same time.
pub fn ring_or_advance(
  edit call: Call,
  edit twin: Call,
  now: Duration,
  destination: Str,
  ring_for: TimeLimit?,
) -> Choices {
  // Both cancel the same destinations, for the same causes.
  claim if identical(old call, old twin) {
    every other: Text {
      every cause: CancelCause {
        result.on_ring.has(:cancel(other, cause)) == result.on_advance.has(:cancel(other, cause))
      }
    }
  }

  Choices { on_ring: call.ring(now, destination, ring_for), on_advance: twin.advance(now) }
}
