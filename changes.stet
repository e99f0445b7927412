// Terms for claims about how a switchboard changes. Each compares it before and after.

import ./history { Status }
import ./messages { Action, CancelCause }
import ./switchboard { Switchboard }

// Whether one destination now has this status, and every other has the one that it had.
pub spec fn moves(before: Switchboard, after: Switchboard, destination: Str, to: Status?) -> Bool {
  after.status(destination) == to and every other: Text {
    other == destination or after.status(other) == before.status(other)
  }
}

pub spec fn moves_nobody(before: Switchboard, after: Switchboard) -> Bool {
  every destination: Text { after.status(destination) == before.status(destination) }
}

pub spec fn invites_nobody(before: Switchboard, after: Switchboard) -> Bool {
  every destination: Text {
    after.was_invited(destination) == before.was_invited(destination)
  }
}

// Whether no branch is added, and whoever had been invited still counts as invited.
pub spec fn adds_no_branch(before: Switchboard, after: Switchboard) -> Bool {
  every destination: Text {
    if before.status(destination) is none {
      after.status(destination) is none
    } else {
      after.was_invited(destination) or not before.was_invited(destination)
    }
  }
}

// Whether every branch that's new is for one of these destinations.
pub spec fn adds_only(before: Switchboard, after: Switchboard, named: [Text]) -> Bool {
  every destination: Text {
    if before.status(destination) is none and after.status(destination) is not none {
      named.has(destination)
    }
  }
}

// Whether every open branch stays open, unless its own time to ring is up.
pub spec fn ends_only_by_timeout(before: Switchboard, after: Switchboard) -> Bool {
  every destination: Text {
    if before.is_open(destination) and not after.is_open(destination) {
      times_out(before, after, destination)
    }
  }
}

// Whether a branch is canceled because its own time to ring is up.
pub spec fn times_out(before: Switchboard, after: Switchboard, destination: Text) -> Bool {
  before.status(destination) == :ringing
    and after.status(destination) == :canceled(:timed_out)
    and before.has_rung_out(destination, by: after.now)
}

// Whether everyone whose own time to ring is up is canceled.
pub spec fn times_out_all_due(before: Switchboard, after: Switchboard) -> Bool {
  every destination: Text {
    if before.status(destination) == :ringing and before.has_rung_out(destination, by: after.now) {
      after.status(destination) == :canceled(:timed_out)
    }
  }
}

// Whether every branch that had ended still has the status that it ended with.
pub spec fn keeps_ended(before: Switchboard, after: Switchboard) -> Bool {
  every destination: Text {
    if before.status(destination) is not none and not before.is_open(destination) {
      after.status(destination) == before.status(destination)
    }
  }
}

// Whether no status changes, apart from one at most, except that new destinations start to ring.
pub spec fn only_invites(before: Switchboard, after: Switchboard, apart_from: Str?) -> Bool {
  every destination: Text {
    if after.status(destination) != before.status(destination) and apart_from != destination {
      (before.status(destination) is none | some(:waiting))
        and after.status(destination) == :ringing
        and not after.has_rung_out(destination, by: after.now)
    } else {
      after.rings_until.get(destination) == before.rings_until.get(destination)
    }
  }
}

// Whether everyone who was ringing is canceled, and somebody who was waiting rings in their place.
pub spec fn makes_way(before: Switchboard, after: Switchboard) -> Bool {
  any next: Text {
    before.status(next) == :waiting
      and after.status(next) == :ringing
      and not after.has_rung_out(next, by: after.now)
      and every other: Text {
        was = before.status(other)
        other == next
          or (after.status(other) == if was == :ringing { :canceled(:timed_out) } else { was }
            and after.rings_until.get(other) == before.rings_until.get(other))
      }
  }
}

// Whether everyone who was ringing, apart from one destination at most, is sent a cancellation.
pub spec fn cancels_all(
  before: Switchboard,
  actions: [Action],
  cause: CancelCause,
  apart_from: Str?,
) -> Bool {
  every destination: Text {
    if before.status(destination) == :ringing and apart_from != destination {
      actions.has(:cancel(destination, cause))
    }
  }
}

// Whether the cancellations that are new go to just those who were ringing and are now canceled.
pub spec fn cancels_exactly(before: Switchboard, after: Switchboard, actions: [Action]) -> Bool {
  every destination: Text {
    every cause: CancelCause {
      is_new =
        before.status(destination) == :ringing and after.status(destination) == :canceled(cause)
      actions.has(:cancel(destination, cause))
        == (is_new or before.outbox.has(:cancel(destination, cause)))
    }
  }
}

// Whether each history has only been added to.
pub spec fn keeps_histories(before: Switchboard, after: Switchboard) -> Bool {
  every destination: Text {
    before.history(destination).is_prefix_of(after.history(destination))
  }
}

// What the end of the call makes of a status.
pub spec fn stopped(status: Status?, cause: CancelCause) -> Status? {
  match status {
    some(:waiting) => :skipped
    some(:ringing) => :canceled(cause)
    else => status
  }
}
