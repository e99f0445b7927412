// Whom a call should ring, and when.

import ./refusals { Reason }

pub type Delay = Duration where it >= 0s
pub type TimeLimit = Duration where it > 0s

pub data Target {
  // Destinations are compared byte for byte, so give each one a single spelling.
  destination: Text,
  // From the start of the call. Targets with the same delay make up a stage.
  delay: Delay = 0s,
  // From the invitation. With none, it rings until the call ends.
  ring_for: TimeLimit? = none,
}

// Somewhere to send the call when the targets have come to nothing, such as voicemail.
pub data LastResort {
  destination: Text,
  // From the invitation. With none, it rings until the call ends.
  ring_for: TimeLimit? = none,
  // It's only invited if the search failed for one of these reasons.
  covers: List<Reason> = beyond_mending,
}

// The caller should hear of what they can mend, and try again.
const beyond_mending: List<Reason> =
  Reason.all.filter(reason => reason is not (:needs_credentials | :unsupported))

pub data Plan {
  // If a destination is listed twice, only the entry with the shortest delay is used.
  targets: List<Target>,
  // The caller is answered by this time, even if no destination says a word.
  give_up_after: TimeLimit,
  // Whether a stage waits out its delay even when the earlier ones have all stopped ringing. The
  // caller isn't kept waiting for one that's due too late to start.
  keep_delays: Bool = false,
  // How many destinations from outside the plan its redirects may add, in all. Set it if you don't
  // trust the destinations, since one could otherwise make up new ones until the deadline.
  max_unplanned: Size? = none,
  // These are tried one at a time, in order, once the search among the targets has ended. One
  // that's also a target is only a target, and if one is listed twice, only its first entry is
  // used.
  last_resorts: List<LastResort> = [],
  // The search ends by this time, to make way for the last resorts. It's ignored if there are none.
  fall_back_after: Delay? = none,
}

pub spec fn is_target(plan: Plan, destination: Str) -> Bool {
  plan.targets.any(target => target.destination == destination)
}

pub spec fn is_last_resort(plan: Plan, destination: Str) -> Bool {
  plan.last_resorts.any(resort => resort.destination == destination)
    and not is_target(plan, destination)
}

// The time by which the search has to end.
pub spec fn search_deadline(plan: Plan) -> Duration {
  at = plan.fall_back_after else return plan.give_up_after
  has_last_resorts = any destination: Text { is_last_resort(plan, destination) }
  if has_last_resorts { min(at, plan.give_up_after) } else { plan.give_up_after }
}
