// Sends a call the costliest redirects that a destination can, once the plan sets `max_unplanned`.
// They come to about a megabyte, so they should take little time and memory.

import ringing { Action, Call, Plan, Target }
import tasks

const limits = tasks.Limits { cpu: :total(2s), memory: 256 << 20 }
const name_size = 1_000_000
const count = 100_000

// Whatever becomes of its targets, a redirect costs its own size plus that of its sender's name,
// and not their product.
fn main() {
  made_up = List.filled_by(count, n => "{n}")
  repeats = ["desk", "team", "phone", "made up"].map(name => List.filled(count, copy name))
  for targets in [made_up] + repeats {
    tasks.isolated(limits: limits, () => redirect_from_long_name(targets))
  }

  tasks.isolated(limits: limits, () => print_long_name())
}

fn print_long_name() {
  printed = "{Action.invite("\n".repeat(name_size))}"
  if printed != "invite " + `\u{a}`.repeat(name_size) { panic("the name wasn't escaped") }
}

// The phone redirects to a name that it made up, and that destination redirects to the targets. By
// then the desk is ringing, the team is waiting, the phone is a loop, and the limit is reached.
fn redirect_from_long_name(targets: List<Text>) {
  planned: List<Target> = [
    Target { destination: "desk" },
    Target { destination: "phone" },
    Target { destination: "team", delay: 30s },
  ]
  var call = Call.new(Plan { targets: planned, give_up_after: 1m, max_unplanned: 1 })
  sender = "x".repeat(name_size)
  _ = call.advance(0s)
  _ = call.report(1s, "phone", :redirected([sender]))
  _ = call.report(2s, sender, :redirected(targets))
  branch = call.branch(sender) else panic("the sender wasn't invited")
  if branch.history.count(entry => entry.event is :forwarded_to(_, _)) != targets.size {
    panic("the redirect wasn't followed")
  }
}
