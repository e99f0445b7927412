import ringing { Acceptance, Call, Event, Plan, Refusal, Target }

pub const busy = Refusal { reason: :busy }
pub const declined = Refusal { reason: :declined }

// Returns a call that has just invited all of these destinations.
pub fn ring_all(destinations: [Str]) -> Call {
  var call = Call.new(Plan { targets: destinations.map(destination => Target { destination }) })
  _ = call.advance(0s)
  call
}

pub fn picked_up(destination: Str, session: Str = "1") -> Acceptance {
  Acceptance { destination, session }
}

pub fn history_of(call: Call, destination: Str) -> List<(Duration, Event)> {
  branch = call.branch(destination) else panic("there's no such branch")
  branch.history.map(entry => (entry.at, entry.event))
}
