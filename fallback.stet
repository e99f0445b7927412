// Keeps track of a call's last resorts, and of why it fell back on them.

import ./plans { LastResort }
import ./refusals { Reason }
import ./switchboard { Switchboard }

pub type Fallback {
  // The reasons that each last resort covers, in the plan's order.
  covered: Map<Text, List<Reason>>,
  // How many of them have been taken or passed over.
  passed: Size = 0,
  // This is none until the first one is taken.
  pub readonly reason: Reason? = none,
}

// Leaves out the destinations that are already on the board, since those are only targets.
pub fn Fallback.new(listed: [LastResort], board: Switchboard) -> Fallback {
  var covered = Map<Text, List<Reason>>()
  for resort in listed {
    if board.status(resort.destination) is none and not covered.has(resort.destination) {
      covered[resort.destination] = resort.covers
    }
  }

  Fallback { covered }
}

pub fn Fallback.has(self, destination: Str) -> Bool { @covered.has(destination) }

// Whether there are last resorts, and the call hasn't yet fallen back on them.
pub fn Fallback.is_pending(self) -> Bool { @reason is none and not @covered.is_empty() }

pub fn Fallback.has_any_left(self) -> Bool { @passed < @covered.size }

// Returns the next last resort that covers the reason, or else changes nothing. A call only has one
// reason, so those that are passed over are never looked at again.
pub fn Fallback.take_next(edit self, reason: Reason) -> Text? {
  for at in @passed..@covered.size {
    if @covered.value_at(at).has(reason) {
      @passed = at + 1
      @reason = reason
      return @covered.key_at(at)
    }
  }

  none
}
