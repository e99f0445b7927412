// Calls with a stage that's due near the deadline, or after it.

import ringing { Call, Plan, Target }
import ./helpers { busy, declined, history_of, no_answer, picked_up, start_plan }

const desk = Target { destination: "desk", ring_for: 15s }
const team = Target { destination: "team", delay: 60s }

const short_plan = Plan { targets: [desk, team], give_up_after: 45s, keep_delays: true }

test "the caller doesn't wait for a stage that's due after the deadline" {
  var call = start_plan(short_plan)
  expect call.branch("team")?.status == :waiting
  expect call.report(1s, "desk", :refused(busy)) == [:answer(:refused("desk", busy))]
  expect call.next_due() is none
  expect call.branch("team")?.status == :skipped and history_of(call, "team") == [(1s, :skipped)]
}

test "a stage that's due at the deadline can't start, and a later acceptance is hung up" {
  var call = start_plan(Plan { ..short_plan, targets: [desk, Target { ..team, delay: 45s }] })
  expect call.advance(15s) == [:cancel("desk", :timed_out), :answer(:refused("desk", no_answer))]
  expect call.report(16s, "desk", :accepted("handset")) == [:hang_up(picked_up("desk", "handset"))]
}

test "the caller waits for a stage that's due just before the deadline" {
  delay = each(44s, 45s - 1us)
  var call = start_plan(Plan { ..short_plan, targets: [desk, Target { ..team, delay }] })
  expect call.report(1s, "desk", :refused(busy)) == []
  expect call.next_due() == delay and call.advance(delay) == [:invite("team")]
}

test "a late stage still moves up if the plan doesn't keep its delays" {
  var call = start_plan(Plan { ..short_plan, keep_delays: false })
  expect call.report(1s, "desk", :refused(busy)) == [:invite("team")]
  expect call.answer() is none
}

test "the caller doesn't wait for a stage that a redirect has emptied" {
  phone = Target { destination: "phone", delay: 30s }
  var call = start_plan(Plan { ..short_plan, targets: [desk, team, phone] })
  expect call.report(1s, "desk", :redirected(["phone"])) == [:invite("phone")]
  expect call.report(2s, "phone", :refused(declined)) == [:answer(:refused("phone", declined))]
}

test "the caller doesn't wait for a stage that only repeats a destination" {
  var call = start_plan(Plan { ..short_plan, targets: [desk, team, Target { ..desk, delay: 30s }] })
  expect call.report(1s, "desk", :refused(busy)) == [:answer(:refused("desk", busy))]
}

test "a redirect can invite a destination from a late stage" {
  var call = start_plan(short_plan)
  expect call.report(1s, "desk", :redirected(["team"])) == [:invite("team")]
  expect call.answer() is none and call.next_due() == 45s
}

test "a plan whose first stage is too late is answered at once" {
  targets: List<Target> = [Target { ..team, delay: each(45s, 60s) }]
  var call = Call.new(Plan { ..short_plan, targets, keep_delays: each(true, false) })
  expect call.next_due() == 0s and call.answer() is none
  expect call.advance(0s) == [:answer(:nobody_invited)]
  expect call.branch("team")?.status == :skipped and history_of(call, "team") == [(0s, :skipped)]
}
