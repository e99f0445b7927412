// A program that uses the package. A call rings a desk, then a phone, and then a whole team.
//
// To make it a real one, replace `replies` with your inbox, and have `send` use your network.

import ringing { Action, Call, Plan, Refusal, Report, Target }

const plan = Plan {
  targets: [
    Target { destination: "desk", ring_for: 15s },
    Target { destination: "phone", delay: 10s, ring_for: 20s },
    Target { destination: "ann", delay: 30s },
    Target { destination: "bo", delay: 30s },
    Target { destination: "manager", delay: 50s },
  ],
  give_up_after: 90s,
}

data Reply { at: Duration, from: Text, report: Report }

const replies: List<Reply> = [
  Reply { at: 1s, from: "desk", report: :progress("ringing") },
  Reply { at: 5s, from: "porch", report: :accepted("bell") },
  Reply { at: 11s, from: "phone", report: :redirected(["home", "car"]) },
  Reply { at: 12s, from: "home", report: :redirected(["phone"]) },
  Reply { at: 17s, from: "car", report: :refused(Refusal { reason: :busy }) },
  Reply { at: 21s, from: "bo", report: :accepted("headset") },
  Reply { at: 21.1s, from: "ann", report: :accepted("laptop") },
]

fn main() {
  // A failure would leave phones ringing, and the caller without an answer.
  claim succeeds

  var call = Call.new(plan)
  for reply in replies {
    run_timers(edit call, until: reply.at)
    show(reply.at, "<- {reply.from} {reply.report}")
    actions = call.report(reply.at, reply.from, reply.report) catch e {
      Log.line("ignored: {e}")
      continue
    }

    for action in actions { send(reply.at, action) }
  }

  run_timers(edit call, until: plan.give_up_after)
  for branch in call.branches() {
    Console.print("\n{branch.destination}: {branch.status}")
    for entry in branch.history { show(entry.at, "{entry.event}") }
  }
}

fn run_timers(edit call: Call, until: Duration) {
  while call.next_due() is some(due) and due <= until {
    for action in call.advance(due) { send(due, action) }
  }
}

fn send(now: Duration, action: Action) { show(now, "-> {action}") }

fn show(at: Duration, line: Str) { Console.print("{"{at}".pad_start(6)}  {line}") }
