// The record that a call keeps of each destination.

import ./messages { CancelCause, Report }
import ./plans { TimeLimit }
import ./refusals { Refusal }

pub data Branch {
  destination: Text,
  ring_for: TimeLimit?,
  status: Status = :waiting,
  history: List<Entry> = [],
}

// Where a branch stands. Only `waiting` and `ringing` keep the caller waiting.
pub type Status =
  | waiting
  // The call ended before this destination's turn.
  | skipped
  // It has been invited, whether or not it has reported any progress.
  | ringing
  | refused(Refusal)
  | canceled(CancelCause)
  | won
  // It accepted too late.
  | hung_up

pub data Entry { at: Duration, event: Event }

pub type Event =
  | invited
  | skipped
  // Every report is kept, even one that changed nothing.
  | reported(Report)
  | canceled(CancelCause)
  // These two name a session.
  | won(Text)
  | hung_up(Text)
