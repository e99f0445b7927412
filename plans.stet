// Whom a call should ring, and when.

pub type Delay = Duration where it >= 0s
pub type TimeLimit = Duration where it > 0s

pub data Target {
  // Destinations are compared byte for byte, so give each one a single spelling.
  destination: Text,
  // From the start of the call. Targets with the same delay make up a stage.
  delay: Delay = 0s,
  // From the invitation. With none, it rings until the call ends.
  ring_for: TimeLimit? = none,
}

pub data Plan {
  // If a destination is listed twice, only the entry with the shortest delay is used.
  targets: List<Target>,
  // The caller is answered by this time, even if no destination says a word.
  give_up_after: TimeLimit,
  // Whether a stage waits out its delay even when the earlier ones have all stopped ringing. The
  // caller isn't kept waiting for one that's due at or after the deadline.
  keep_delays: Bool = false,
  // How many destinations from outside the plan its redirects may add, in all. Set it if you don't
  // trust the destinations, since one could otherwise make up new ones until the deadline.
  max_unplanned: Size? = none,
}
