// The record that a call keeps of each destination.

import ./messages { CancelCause, Report, with_session }
import ./plans { TimeLimit }
import ./printing { escaped, is_one_line }
import ./refusals { Reason, Refusal }

pub data Branch {
  destination: Text,
  ring_for: TimeLimit?,
  status: Status = :waiting,
  history: List<Entry> = [],
}

// Where a branch stands. Only `ringing` keeps the caller waiting, and `waiting` if its turn can
// still come.
pub type Status =
  | waiting
  // The call ended before this destination's turn.
  | skipped
  // It has been invited, whether or not it has reported any progress.
  | ringing
  | redirected
  // It refused, or its redirect came too late, was held or led nowhere.
  | refused(Refusal)
  | canceled(CancelCause)
  | won
  // It accepted too late.
  | hung_up

pub data Entry { at: Duration, event: Event }

pub type Event =
  // This comes just before `invited`, and names the destination whose redirect led here.
  | forwarded_from(Text)
  // So does this, with the reason why the call fell back.
  | last_resort(Reason)
  // And so does this, if `ring` asked for the invitation.
  | rung_on_request
  | invited
  | skipped
  // Every report is kept, even one that changed nothing.
  | reported(Report)
  | forwarded_to(Text, Forward)
  | canceled(CancelCause)
  // These two name a session.
  | won(Text)
  | hung_up(Text)

// What became of one destination that a redirect named. A last resort that's waiting is `held`.
pub type Forward = invited | already_invited | looped | over_limit | held

Status is Shown {
  fn text(self) -> Text {
    match self {
      :waiting => "waiting"
      :skipped => "skipped"
      :ringing => "ringing"
      :redirected => "redirected"
      :refused(refusal) => "refused ({refusal})"
      :canceled(cause) => "canceled ({cause})"
      :won => "won"
      :hung_up => "hung up"
    }
  }
}

Event is Shown {
  fn text(self) -> Text {
    claim is_one_line(result)

    match self {
      :forwarded_from(sender) => "forwarded from {escaped(sender)}"
      :last_resort(reason) => "last resort ({reason.name})"
      :rung_on_request => "rung on request"
      :invited => "invited"
      :skipped => "skipped"
      :reported(report) => "{report}"
      :forwarded_to(target, forward) => "forward to {escaped(target)}: {forward}"
      :canceled(cause) => "canceled ({cause})"
      :won(session) => with_session("won", session)
      :hung_up(session) => with_session("hung up", session)
    }
  }
}
