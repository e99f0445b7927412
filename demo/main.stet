// A program that uses the package. A call rings a desk, then a phone, and then a whole team.
//
// To make it a real one, replace `replies` with your inbox, and have `send` use your network.

import ringing { Action, Call, Event, Plan, Refusal, Report, Target }

const plan = Plan {
  targets: [
    Target { destination: "desk", ring_for: 15s },
    Target { destination: "phone", delay: 10s, ring_for: 20s },
    Target { destination: "ann", delay: 30s },
    Target { destination: "bo", delay: 30s },
    Target { destination: "manager", delay: 50s },
  ],
  give_up_after: 90s,
}

data Reply { at: Duration, from: Text, report: Report }

const replies: List<Reply> = [
  Reply { at: 1s, from: "desk", report: :progress("ringing") },
  Reply { at: 11s, from: "phone", report: :redirected(["home", "car"]) },
  Reply { at: 12s, from: "home", report: :redirected(["phone"]) },
  Reply { at: 17s, from: "car", report: :refused(Refusal { reason: :busy }) },
  Reply { at: 21s, from: "bo", report: :accepted("headset") },
  Reply { at: 21.1s, from: "ann", report: :accepted("laptop") },
]

fn main() {
  var call = Call.new(plan)
  for reply in replies {
    run_timers(edit call, until: reply.at)
    show(reply.at, "<- {reply.from} {describe_report(reply.report)}")
    for action in call.report(reply.at, reply.from, reply.report) { send(reply.at, action) }
  }

  run_timers(edit call, until: plan.give_up_after)
  for branch in call.branches() {
    Console.print("\n{branch.destination}")
    for entry in branch.history { show(entry.at, describe_event(entry.event)) }
  }
}

fn run_timers(edit call: Call, until: Duration) {
  while call.next_due() is some(due) and due <= until {
    for action in call.advance(due) { send(due, action) }
  }
}

fn send(now: Duration, action: Action) {
  message = match action {
    :invite(destination) => "invite {destination}"
    :cancel(destination, cause) => "cancel {destination} ({cause.name})"
    :hang_up(loser) => "hang up {loser.destination} on {loser.session}"
    :answer(:accepted(winner)) => "connect the caller to {winner.destination} on {winner.session}"
    :answer(:refused(by, refusal) | :refused_for_everyone(by, refusal)) =>
      "refuse the caller ({by}: {refusal.reason.name})"
    :answer(:nobody_invited) => "tell the caller that there was nobody to ring"
    :answer(:abandoned) => "confirm that the caller has left"
  }

  show(now, "-> {message}")
}

fn describe_report(report: Report) -> Text {
  match report {
    :progress(news) => "is {news}"
    :accepted(session) => "accepts on {session}"
    :redirected(targets) => "redirects to {targets.join(", ")}"
    :refused(refusal) => "refuses ({refusal.reason.name})"
    :refused_for_everyone(refusal) => "refuses for everyone ({refusal.reason.name})"
  }
}

fn describe_event(event: Event) -> Text {
  match event {
    :forwarded_from(sender) => "forwarded from {sender}"
    :invited => "invited"
    :skipped => "skipped"
    :reported(report) => describe_report(report)
    :forwarded_to(target, forward) => "  {target}: {forward.name}"
    :canceled(cause) => "canceled ({cause.name})"
    :won(session) => "won on {session}"
    :hung_up(session) => "hung up on {session}"
  }
}

fn show(at: Duration, line: Str) { Console.print("{"{at}".pad_start(6)}  {line}") }
