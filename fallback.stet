// Keeps track of a call's last resorts.

import ./plans { LastResort }
import ./refusals { Reason }
import ./switchboard { Switchboard }

pub type Fallback {
  // The reasons that each last resort covers.
  covered: Map<Text, List<Reason>>,
}

// Leaves out the destinations that are already on the board, since those are only targets.
pub fn Fallback.new(listed: [LastResort], board: Switchboard) -> Fallback {
  var covered = Map<Text, List<Reason>>()
  for resort in listed {
    if board.status(resort.destination) is none and not covered.has(resort.destination) {
      covered[resort.destination] = resort.covers
    }
  }

  Fallback { covered }
}

pub fn Fallback.has(self, destination: Str) -> Bool { @covered.has(destination) }
