// Runs calls that are far larger than generated tests reach. Each has a limit on its CPU time,
// since it would take minutes if handling a report meant looking at every branch.

import ringing { Call, LastResort, Plan, Reason, Refusal, Target }
import tasks

const size = 100_000
const limits = tasks.Limits { cpu: :total(10s) }

fn main() {
  tasks.isolated(limits: limits, () => everyone_refuses())
  tasks.isolated(limits: limits, () => everyone_times_out_in_turn())
  tasks.isolated(limits: limits, () => half_are_too_late())
  tasks.isolated(limits: limits, () => a_long_chain_loops())
  tasks.isolated(limits: limits, () => last_resorts_are_tried_in_turn())
  tasks.isolated(limits: limits, () => everyone_is_rung_on_request())
  tasks.isolated(limits: limits, () => everyone_redirects_to_voicemail())

  // A loop may be short, and a destination may lead to few others. Then a redirect should be quick,
  // however many others came before it.
  for onward in ["team", "office", "desk 999", "0", "reception", "voicemail"] {
    tasks.isolated(limits: limits, () => a_team_forwards(onward))
  }
}

fn everyone_refuses() {
  targets = List.filled_by(size, n => Target { destination: "{n}" })
  var call = Call.new(Plan { targets, give_up_after: 1m })
  if call.advance(0s).size != size { panic("somebody wasn't invited") }
  for n in 0..size {
    reason: Reason = if n == size / 2 { :busy } else { :unavailable }
    _ = call.report(1s, "{n}", :refused(Refusal { reason }))
  }

  check_answer(call, "{size / 2}", :busy)
}

fn everyone_times_out_in_turn() {
  targets = List.filled_by(size, n => Target { destination: "{n}", delay: n * 2s, ring_for: 3s })
  var call = Call.new(Plan { targets, give_up_after: size * 3s }), actions = 0
  while call.next_due() is some(due) { actions += call.advance(due).size }
  if actions != 2 * size + 1 { panic("somebody wasn't invited and then canceled") }
  check_answer(call, "0", :no_answer)
}

// Half of them time out in turn, and half ring until the deadline.
fn everyone_is_rung_on_request() {
  var call = Call.new(Plan { targets: [], give_up_after: size * 3s, max_unplanned: 0 }), actions = 0
  for n in 0..size {
    actions += call.ring(n * 2s, "{n}", ring_for: if n % 2 == 0 { 3s } else { none }).size
  }

  while call.next_due() is some(due) { actions += call.advance(due).size }
  if actions != 2 * size + 1 { panic("somebody wasn't invited and then canceled") }
  check_answer(call, "0", :no_answer)
}

// The call falls silent after each refusal, and has to decide whether to go on.
fn half_are_too_late() {
  targets = List.filled_by(size, n => Target { destination: "{n}", delay: n * 2s })
  var call = Call.new(Plan { targets, give_up_after: size * 1s, keep_delays: true })
  for n in 0..size / 2 {
    if call.advance(n * 2s) != [:invite("{n}")] { panic("a stage didn't start") }
    _ = call.report(n * 2s, "{n}", :refused(Refusal { reason: :busy }))
  }

  check_answer(call, "0", :busy)
}

// A wide search is cut off. Then half of the last resorts cover the reason, and each of those
// either times out or forwards to one that's held.
fn last_resorts_are_tried_in_turn() {
  targets = List.filled_by(size, n => Target { destination: "desk {n}" })
  last_resorts = List.filled_by(2 * size, n => LastResort {
    destination: "{n}",
    ring_for: 1s,
    covers: if n < size { [:busy] } else { [:no_answer] },
  })

  var call = Call.new(Plan { targets, last_resorts, fall_back_after: 1s, give_up_after: size * 2s })
  _ = call.advance(0s)
  var actions = call.advance(1s)
  for n in size..2 * size {
    if actions.last() != :invite("{n}") { panic("a last resort missed its turn") }
    now = call.next_due() else panic("the caller wasn't kept waiting")
    actions = if n % 2 == 0 {
      call.advance(now)
    } else {
      call.report(now, "{n}", :redirected(["0"]))
    }
  }

  check_answer(call, "desk 0", :no_answer)
}

// Half of them name a colleague and the plan's voicemail, and half name their own, too late.
fn everyone_redirects_to_voicemail() {
  targets = List.filled_by(size, n => Target { destination: "{n}", ring_for: (n + 1) * 2s })
  voicemail = LastResort { destination: "voicemail", covers: [:no_answer] }
  var call = Call.new(Plan { targets, last_resorts: [voicemail], give_up_after: size * 3s })
  var actions = call.advance(0s)
  for n in 0..size by 2 {
    actions += call.report(n * 2s, "{n}", :redirected(["{n + 1}", "voicemail"]))
    actions += call.report((n + 2) * 2s, "{n + 1}", :redirected(["carrier"]))
  }

  if actions[size..] != [:invite("voicemail")] {
    panic("more was sent than voicemail's invitation")
  }

  _ = call.advance(size * 3s)
  check_answer(call, "0", :no_answer)
}

fn a_long_chain_loops() {
  var call = Call.new(Plan { targets: [Target { destination: "0" }], give_up_after: 1m })
  _ = call.advance(0s)
  for n in 0..size {
    _ = call.report(1s, "{n}", :redirected(["{(n + 1) % size}"]))
  }

  check_answer(call, "{size - 1}", :forwarding_loop)
}

// Many desks forward to an office, which forwards to a team, which forwards to its many members.
// Half of those forward back to the team, and half to `onward`.
fn a_team_forwards(onward: Str) {
  desks = List.filled_by(size / 2, n => "desk {n}")
  members = List.filled_by(size / 2, n => "{n}")
  targets = (desks + ["reception"]).map(destination => Target { destination })
  var call = Call.new(Plan { targets, give_up_after: 1m })
  _ = call.advance(0s)
  _ = call.report(1s, "reception", :redirected(["voicemail"]))
  for desk in desks { _ = call.report(1s, desk, :redirected(["office"])) }
  _ = call.report(2s, "office", :redirected(["team"]))
  _ = call.report(3s, "team", :redirected(members))
  for n, member in members {
    target = if n % 2 == 0 { "team" } else { onward }
    _ = call.report(4s, member, :redirected([target]))
    is_loop = call.branch(member)?.status == :refused(Refusal { reason: :forwarding_loop })
    if is_loop == (target is "reception" | "voicemail") { panic("a loop was misjudged") }
  }

  _ = call.report(5s, "voicemail", :refused(Refusal { reason: :not_found }))
  check_answer(call, "0", :forwarding_loop)
}

fn check_answer(call: Call, by: Str, reason: Reason) {
  if call.answer() != :refused(by, Refusal { reason }) { panic("the caller got the wrong answer") }
}
