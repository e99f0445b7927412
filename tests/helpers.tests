import ringing { Acceptance, Call, Event, LastResort, Plan, Reason, Refusal, Status, Target }

pub const busy = Refusal { reason: :busy }
pub const declined = Refusal { reason: :declined }
pub const looped = Refusal { reason: :forwarding_loop }
pub const no_answer = Refusal { reason: :no_answer }
pub const unavailable = Refusal { reason: :unavailable }

pub const most_useful_first: List<Reason> = [
  :needs_credentials,
  :unsupported,
  :busy,
  :declined,
  :no_answer,
  :unavailable,
  :failed,
  :forwarding_loop,
  :forwarding_limit,
  :forbidden,
  :not_found,
]

pub const stages: List<Target> = [
  Target { destination: "ann", delay: 30s },
  Target { destination: "desk", ring_for: 15s },
  Target { destination: "bo", delay: 30s },
  Target { destination: "phone", delay: 10s, ring_for: 25s },
]

pub const service = LastResort { destination: "service", ring_for: 10s, covers: [:busy] }
pub const voicemail = LastResort { destination: "voicemail" }

pub const voicemail_plan = Plan {
  targets: [Target { destination: "desk", ring_for: 15s }, Target { destination: "mobile" }],
  last_resorts: [service, voicemail],
  fall_back_after: 30s,
  give_up_after: 60s,
}

// Returns `voicemail_plan` with one more stage.
pub fn plan_with_team(delay: ringing.Delay, keep_delays: Bool) -> Plan {
  targets = voicemail_plan.targets + [Target { destination: "team", delay }]
  Plan { ..voicemail_plan, targets, keep_delays }
}

// Its voicemail doesn't cover `unavailable`, so it matters how each branch ends.
pub const choosy_plan = Plan {
  targets: [Target { destination: "desk" }, Target { destination: "mobile", ring_for: 15s }],
  last_resorts: [LastResort { destination: "voicemail", covers: [:busy, :no_answer] }],
  give_up_after: 60s,
}

// Returns a call that has just invited the targets that have no delay, and gives up after a minute.
pub fn start(take targets: List<Target>, keep_delays: Bool = false) -> Call {
  start_plan(Plan { targets, give_up_after: 1m, keep_delays })
}

pub fn start_plan(take plan: Plan) -> Call {
  var call = Call.new(plan)
  _ = call.advance(0s)
  call
}

pub fn ring_all(destinations: [Str]) -> Call {
  start(destinations.map(destination => Target { destination }))
}

// Returns a call whose desk and mobile have both refused as busy, by 2s.
pub fn both_busy(take plan: Plan = voicemail_plan) -> Call {
  var call = start_plan(plan)
  expect call.report(1s, "desk", :refused(busy)) == []
  expect call.report(2s, "mobile", :refused(busy)) == [:invite("service")]
  call
}

pub fn picked_up(destination: Str, session: Str = "1") -> Acceptance {
  Acceptance { destination, session }
}

pub fn destinations_of(call: Call) -> List<Text> {
  call.branches().map(branch => branch.destination)
}

pub fn statuses_of(call: Call) -> List<Status> { call.branches().map(branch => branch.status) }

pub fn history_of(call: Call, destination: Str) -> List<(Duration, Event)> {
  branch = call.branch(destination) else panic("there's no such branch")
  branch.history.map(entry => (entry.at, entry.event))
}

pub fn printed_events(call: Call, destination: Str) -> List<Text> {
  history_of(call, destination).map(((_, event)) => "{event}")
}
