// A program that uses the package. A call rings a desk, then a phone, and then a whole team. If
// nobody picks up, it goes to voicemail.
//
// To make it a real one, have `Inbox.receive` and `send` use your network.

import ringing { Action, Call, LastResort, Plan, Refusal, Report, Target }

const plan = Plan {
  targets: [
    Target { destination: "desk", ring_for: 15s },
    Target { destination: "phone", delay: 10s, ring_for: 20s },
    Target { destination: "ann", delay: 30s },
    Target { destination: "bo", delay: 30s },
    Target { destination: "manager", delay: 50s },
  ],
  last_resorts: [LastResort { destination: "voicemail" }],
  fall_back_after: 60s,
  give_up_after: 90s,
}

data Reply { at: Duration, from: Text, report: Report }

const by_day: List<Reply> = [
  Reply { at: 1s, from: "desk", report: :progress("ringing") },
  Reply { at: 5s, from: "porch", report: :accepted("bell") },
  Reply { at: 11s, from: "phone", report: :redirected(["home", "car"]) },
  Reply { at: 12s, from: "home", report: :redirected(["phone"]) },
  Reply { at: 17s, from: "car", report: :refused(Refusal { reason: :busy }) },
  Reply { at: 21s, from: "bo", report: :accepted("headset") },
  Reply { at: 21.1s, from: "ann", report: :accepted("laptop") },
]

const by_night: List<Reply> = [
  Reply { at: 1s, from: "desk", report: :redirected(["voicemail"]) },
  Reply { at: 61s, from: "voicemail", report: :accepted("") },
]

type Inbox { pending: [Reply] }

// Returns the next reply, unless `until` comes first. A real inbox would wait for one or the other.
// With no `until`, it would wait for as long as a late acceptance can take to arrive.
fn Inbox.receive(edit self, until: Duration?) -> Reply? {
  reply = try @pending.first()
  if until is some(due) and due <= reply.at { return none }
  @pending = @pending[1..]
  reply
}

fn main() {
  // A failure would leave phones ringing, and the caller without an answer.
  claim succeeds

  Console.print("A call by day")
  run_call(by_day)
  Console.print("\nA call by night")
  run_call(by_night)
}

fn run_call(replies: [Reply]) {
  var call = Call.new(plan), inbox = Inbox { pending: replies }
  loop {
    due = call.next_due()
    if inbox.receive(until: due) is some(reply) {
      pass_on(edit call, reply)
    } else {
      now = due else break
      for action in call.advance(now) { send(call, now, action) }
    }
  }

  for branch in call.branches() {
    Console.print("\n{branch.destination}: {branch.status}")
    for entry in branch.history { show(entry.at, "{entry.event}") }
  }
}

fn pass_on(edit call: Call, reply: Reply) {
  show(reply.at, "<- {reply.from} {reply.report}")
  actions = call.report(reply.at, reply.from, reply.report) catch e {
    Log.line("ignored: {e}")
    return
  }

  for action in actions { send(call, reply.at, action) }
}

fn send(call: Call, now: Duration, action: Action) {
  if action == :invite("voicemail") and call.fallback_reason() is some(reason) {
    greeting = if reason is :busy { "We're all on the phone." } else { "Nobody is in." }
    show(now, "-> {action}, to say: {greeting}")
  } else {
    show(now, "-> {action}")
  }
}

fn show(at: Duration, line: Str) { Console.print("{"{at}".pad_start(6)}  {line}") }
