// Sends a call the costliest redirects that a destination can, once the plan sets `max_unplanned`.
// They come to about a megabyte, so they should take little time and memory.

import ringing { Call, Plan, Target }
import tasks

const limits = tasks.Limits { cpu: :total(2s), memory: 256 << 20 }
const name_size = 1_000_000
const count = 100_000

fn main() {
  tasks.isolated(limits: limits, () => redirect_from_long_name(List.filled(count, "desk")))
}

// The phone redirects to a name that it made up, and that destination redirects to the targets.
fn redirect_from_long_name(targets: List<Text>) {
  planned = ["desk", "phone"].map(destination => Target { destination })
  var call = Call.new(Plan { targets: planned, give_up_after: 1m, max_unplanned: 1 })
  sender = "x".repeat(name_size)
  _ = call.advance(0s)
  _ = call.report(1s, "phone", :redirected([sender]))
  _ = call.report(2s, sender, :redirected(targets))
  if call.branch(sender)?.status != :redirected { panic("the redirect wasn't followed") }
}
