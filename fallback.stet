// Keeps track of a call's last resorts, and of why it fell back on them.

import ./plans { LastResort, Plan, is_last_resort }
import ./refusals { Reason }
import ./switchboard { Switchboard }

pub type Fallback {
  // The reasons that each last resort covers, in the plan's order.
  covered: Map<Text, List<Reason>>,
  // How many of them have been taken or passed over.
  passed: Size = 0,
  // This is none until the first one is taken.
  pub readonly reason: Reason? = none,
}
  claim @passed <= @covered.size
  claim if @reason is some(reason) {
    @passed > 0 and @covered.value_at(@passed - 1).has(reason)
  } else {
    @passed == 0
  }

// Whether this has just the plan's last resorts, each with what its first entry covers.
pub spec fn Fallback.follows(self, plan: Plan) -> Bool { is_drawn_from(@covered, plan) }

spec fn is_drawn_from(covered: Map<Text, List<Reason>>, plan: Plan) -> Bool {
  every destination: Text {
    covered.has(destination) == is_last_resort(plan, destination)
      and has_first_entry(covered, plan.last_resorts, destination)
  }
}

spec fn has_first_entry(
  covered: Map<Text, List<Reason>>,
  listed: [LastResort],
  destination: Text,
) -> Bool {
  opaque
  reasons = covered.get(destination) else return true
  any first in 0..listed.size {
    listed[first].destination == destination
      and listed[first].covers == reasons
      and every at in 0..first { listed[at].destination != destination }
  }
}

pub spec fn Fallback.covers(self, destination: Str, reason: Reason) -> Bool {
  @covered.get(destination) is some(reasons) and reasons.has(reason)
}

// Whether `take_next` has returned this destination.
pub spec fn Fallback.has_taken(self, destination: Str) -> Bool {
  @reason is some(reason)
    and @covers(destination, reason)
    and @covered.position(destination) is some(at)
    and at < @passed
}

// Each one that's left counts twice, since inviting it may add a timeout.
pub spec fn Fallback.timers_left(self) -> Int { 2 * (@covered.size - @passed) }

// Leaves out the destinations that are already on the board, since those are only targets.
pub fn Fallback.new(listed: [LastResort], board: Switchboard) -> Fallback {
  claim result.reason is none and every destination: Text {
    is_listed = listed.any(resort => resort.destination == destination)
    result.has(destination) == (is_listed and board.status(destination) is none)
      and has_first_entry(result.covered, listed, destination)
  }

  var covered = Map<Text, List<Reason>>()
  for resort in listed {
    if board.status(resort.destination) is none and not covered.has(resort.destination) {
      covered[resort.destination] = resort.covers
    }
  }

  Fallback { covered }
}

pub fn Fallback.has(self, destination: Str) -> Bool { @covered.has(destination) }

// Whether there are last resorts, and the call hasn't yet fallen back on them.
pub fn Fallback.is_pending(self) -> Bool {
  claim result == (@reason is none and any destination: Text { @has(destination) })

  // This names a last resort for the `any`. A program that adds the package may not find one.
  prove @covered.is_empty() or @has(@covered.key_at(0))
  @reason is none and not @covered.is_empty()
}

pub fn Fallback.has_any_left(self) -> Bool { @passed < @covered.size }

// Returns the next last resort that covers the reason, or else changes nothing. A call only has one
// reason, so those that are passed over are never looked at again.
pub fn Fallback.take_next(edit self, reason: Reason) -> Text? {
  proved require @reason is none or @reason == reason
  claim identical(@covered, old @covered)
  claim if result is some(next) {
    @reason == reason
      and @covers(next, reason)
      and not (old self).has_taken(next)
      and @timers_left() <= (old self).timers_left() - 2
      and every other: Text {
        @has_taken(other) == (other == next or (old self).has_taken(other))
      }
  } else {
    identical(self, old self) and every other: Text {
      if @covers(other, reason) { @has_taken(other) }
    }
  }

  for at in @passed..@covered.size {
    if @covered.value_at(at).has(reason) {
      @passed = at + 1
      @reason = reason
      return @covered.key_at(at)
    }
  }

  none
}
