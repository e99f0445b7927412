// Why a destination refuses, and how much use that is to the caller.

// The lower its rank, the better the chance that a reason leaves the caller on another try.
pub table Reason    | rank: Int {
  // The caller can mend these, and try again at once.
  needs_credentials | 1
  unsupported       | 2
  // Somebody is there, or may be later.
  busy              | 3
  declined          | 4
  no_answer         | 5
  unavailable       | 6
  // Something broke on the way, which may pass.
  failed            | 7
  forwarding_loop   | 8
  forwarding_limit  | 9
  // Trying again won't help.
  forbidden         | 10
  not_found         | 11
}

// The detail is passed to the caller untouched. It can hold a status code, a challenge or a note.
pub data Refusal { reason: Reason, detail: Text = "" }

// The detail is left out, since it may not be fit for a log.
Refusal is Shown {
  fn text(self) -> Text { @reason.name }
}
