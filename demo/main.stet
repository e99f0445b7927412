// A program that uses the package. A call rings a desk, then a phone, and then a whole team.
//
// To make it a real one, have `Inbox.receive` and `send` use your network.

import ringing { Action, Call, Plan, Refusal, Report, Target }

const plan = Plan {
  targets: [
    Target { destination: "desk", ring_for: 15s },
    Target { destination: "phone", delay: 10s, ring_for: 20s },
    Target { destination: "ann", delay: 30s },
    Target { destination: "bo", delay: 30s },
    Target { destination: "manager", delay: 50s },
  ],
  give_up_after: 90s,
}

data Reply { at: Duration, from: Text, report: Report }

const replies: List<Reply> = [
  Reply { at: 1s, from: "desk", report: :progress("ringing") },
  Reply { at: 5s, from: "porch", report: :accepted("bell") },
  Reply { at: 11s, from: "phone", report: :redirected(["home", "car"]) },
  Reply { at: 12s, from: "home", report: :redirected(["phone"]) },
  Reply { at: 17s, from: "car", report: :refused(Refusal { reason: :busy }) },
  Reply { at: 21s, from: "bo", report: :accepted("headset") },
  Reply { at: 21.1s, from: "ann", report: :accepted("laptop") },
]

type Inbox { pending: [Reply] }

// Returns the next reply, unless `until` comes first. A real inbox would wait for one or the other.
// With no `until`, it would wait for as long as a late acceptance can take to arrive.
fn Inbox.receive(edit self, until: Duration?) -> Reply? {
  reply = try @pending.first()
  if until is some(due) and due <= reply.at { return none }
  @pending = @pending[1..]
  reply
}

fn main() {
  // A failure would leave phones ringing, and the caller without an answer.
  claim succeeds

  var call = Call.new(plan), inbox = Inbox { pending: replies }
  loop {
    due = call.next_due()
    if inbox.receive(until: due) is some(reply) {
      pass_on(edit call, reply)
    } else {
      now = due else break
      for action in call.advance(now) { send(now, action) }
    }
  }

  for branch in call.branches() {
    Console.print("\n{branch.destination}: {branch.status}")
    for entry in branch.history { show(entry.at, "{entry.event}") }
  }
}

fn pass_on(edit call: Call, reply: Reply) {
  show(reply.at, "<- {reply.from} {reply.report}")
  actions = call.report(reply.at, reply.from, reply.report) catch e {
    Log.line("ignored: {e}")
    return
  }

  for action in actions { send(reply.at, action) }
}

fn send(now: Duration, action: Action) { show(now, "-> {action}") }

fn show(at: Duration, line: Str) { Console.print("{"{at}".pad_start(6)}  {line}") }
