// What a call is told, and what it asks its user to send.

import ./printing { escaped, is_one_line }
import ./refusals { Refusal }

// What a destination says about its invitation.
pub type Report =
  // News such as "ringing" or "third in the queue", which only goes into the history.
  | progress(Text)
  // The text names the session that accepting opened. It tells a repeated message from a second
  // device that picked up at the same destination.
  | accepted(Text)
  // This ends the destination's branch, and names others to ring in its place.
  | redirected(List<Text>)
  // This ends only the destination's own branch.
  | refused(Refusal)
  // This ends the whole call.
  | refused_for_everyone(Refusal)

// Something for the user to send.
pub type Action = invite(Text) | cancel(Text, CancelCause) | hang_up(Acceptance) | answer(Answer)

// The final answer for the caller.
pub type Answer =
  | accepted(Acceptance)
  // Nobody accepted, and this destination's refusal was the most useful.
  | refused(Text, Refusal)
  | refused_for_everyone(Text, Refusal)
  // No stage could start in time, and no last resort stood in.
  | nobody_invited
  | abandoned

pub data Acceptance { destination: Text, session: Text }

// Why an invitation is withdrawn. A phone can use this to decide whether to show a missed call.
pub type CancelCause = accepted_elsewhere | refused_elsewhere | timed_out | abandoned

Report is Shown {
  fn text(self) -> Text {
    claim is_one_line(result)

    match self {
      :progress(news) if news.is_empty() => "reports progress"
      :progress(news) => "reports {escaped(news)}"
      :accepted(session) => with_session("accepts", session)
      :redirected(targets) if targets.is_empty() => "redirects to nobody"
      :redirected(targets) => "redirects to {escaped(targets.join(", "))}"
      :refused(refusal) => "refuses ({refusal})"
      :refused_for_everyone(refusal) => "refuses for everyone ({refusal})"
    }
  }
}

Action is Shown {
  fn text(self) -> Text {
    claim is_one_line(result)

    match self {
      :invite(destination) => "invite {escaped(destination)}"
      :cancel(destination, cause) => "cancel {escaped(destination)} ({cause})"
      :hang_up(loser) => "hang up {loser}"
      :answer(answer) => "answer the caller: {answer}"
    }
  }
}

Answer is Shown {
  fn text(self) -> Text {
    claim is_one_line(result)

    match self {
      :accepted(winner) => "accepted by {winner}"
      :refused(by, refusal) => "refused by {escaped(by)} ({refusal})"
      :refused_for_everyone(by, refusal) => "refused for everyone by {escaped(by)} ({refusal})"
      :nobody_invited => "nobody was invited"
      :abandoned => "abandoned"
    }
  }
}

Acceptance is Shown {
  fn text(self) -> Text {
    claim is_one_line(result)

    with_session(escaped(@destination), @session)
  }
}

// A destination with only one session gives it no name, and then there's nothing to add.
pub fn with_session(phrase: Str, session: Str) -> Text {
  claim if is_one_line(phrase) { is_one_line(result) }

  if session.is_empty() { phrase } else { "{phrase} on {escaped(session)}" }
}
