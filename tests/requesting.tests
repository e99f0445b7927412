// Ringing one more destination while the call runs.

import ringing { Call, LastResort, Plan, Target }
import ./helpers {
  busy, declined, destinations_of, history_of, no_answer, picked_up, printed_events, start_plan,
  voicemail,
}

const desk = Target { destination: "desk", ring_for: 15s }
const team = Target { destination: "team", delay: 20s, ring_for: 8s }

const plan = Plan {
  targets: [desk, team],
  last_resorts: [voicemail],
  fall_back_after: 30s,
  give_up_after: 60s,
}

test "a phone that wakes late is rung at once, and can win" {
  var call = start_plan(plan)
  expect call.ring(3s, "mobile") == [:invite("mobile")] and call.next_due() == 15s
  expect call.report(5s, "mobile", :accepted(""))
    == [:cancel("desk", :accepted_elsewhere), :answer(:accepted(picked_up("mobile", "")))]
  expect printed_events(call, "mobile") == ["rung on request", "invited", "accepts", "won"]
  expect destinations_of(call) == ["desk", "team", "voicemail", "mobile"]
}

test "a destination that's rung on request times out by itself" {
  var call = start_plan(plan)
  _ = call.ring(3s, "mobile", ring_for: 5s)
  expect call.next_due() == 8s
  expect call.advance(8s) == [:cancel("mobile", :timed_out)] and call.next_due() == 15s
}

test "a request comes before an overdue timeout, so the next stage doesn't move up yet" {
  var call = start_plan(plan)
  expect call.ring(16s, "mobile") == [:invite("mobile"), :cancel("desk", :timed_out)]
  expect call.branch("team")?.status == :waiting and call.next_due() == 20s
  expect call.report(17s, "mobile", :refused(busy)) == [:invite("team")]
  expect call.advance(25s) == [:cancel("team", :timed_out), :invite("voicemail")]
  expect call.fallback_reason() == :busy
}

test "a target that's rung early keeps its place and the plan's ring_for" {
  var call = start_plan(plan)
  expect call.ring(2s, "team", ring_for: 1s) == [:invite("team")] and call.next_due() == 10s
  _ = call.report(4s, "team", :accepted(""))
  expect call.answer() == :accepted(picked_up("team", ""))
  expect destinations_of(call) == ["desk", "team", "voicemail"]
}

test "a target that the plan gives no ring_for gets none from a request" {
  var call = start_plan(Plan { ..plan, targets: [Target { ..team, ring_for: none }] })
  expect call.ring(2s, "team", ring_for: 1s) == [:invite("team")] and call.next_due() == 30s
}

test "max_unplanned neither counts a request nor stops one" {
  var call = start_plan(Plan { ..plan, max_unplanned: 1 })
  _ = call.ring(1s, "mobile", ring_for: 5s)
  expect call.report(2s, "mobile", :redirected(["home", "car"])) == [:invite("home")]
  expect history_of(call, "mobile").last() == (2s, :forwarded_to("car", :over_limit))
  expect call.ring(3s, "tablet") == [:invite("tablet")] and call.next_due() == 7s
}

test "a forward that was over the limit closes no loop, even once its destination is rung" {
  var call = start_plan(Plan { ..plan, max_unplanned: 0 })
  _ = call.report(1s, "desk", :redirected(["car"]))
  expect call.ring(2s, "car") == [:invite("car")]
  _ = call.report(3s, "car", :redirected(["desk"]))
  expect history_of(call, "car").last() == (3s, :forwarded_to("desk", :already_invited))
}

test "a request is too late at fall_back_after, but works once the call has fallen back" {
  var call = start_plan(plan)
  expect call.ring(30s, "mobile") == [:cancel("desk", :timed_out), :invite("voicemail")]
  expect call.branch("mobile") is none
  expect call.ring(31s, "tablet") == [:invite("tablet")]
  expect call.report(32s, "tablet", :accepted(""))
    == [:cancel("voicemail", :accepted_elsewhere), :answer(:accepted(picked_up("tablet", "")))]
  expect call.fallback_reason() == :no_answer
}

test "the next last resort waits for a target that's rung after the call has fallen back" {
  last_resorts: List<LastResort> = [LastResort { destination: "service" }, voicemail]
  var call = start_plan(Plan { ..plan, last_resorts })
  _ = call.advance(30s)
  expect call.ring(30s, "team") == [:invite("team")]
  expect call.report(31s, "service", :refused(busy)) == [] and call.next_due() == 38s
  expect call.advance(38s) == [:cancel("team", :timed_out), :invite("voicemail")]
}

test "even the first stage moves up when a requested destination stops ringing" {
  var call = start_plan(Plan { ..plan, targets: [team] })
  expect call.ring(2s, "mobile") == [:invite("mobile")]
  expect call.report(4s, "mobile", :refused(declined)) == [:invite("team")]
  expect call.next_due() == 12s
}

test "a request can come before the first advance, even if the plan has no targets" {
  var call = Call.new(plan), empty = Call.new(Plan { ..plan, targets: [] })
  expect call.ring(0s, "mobile") == [:invite("mobile"), :invite("desk")]
  expect empty.ring(0s, "mobile") == [:invite("mobile")] and empty.next_due() == 30s
}

test "a request buys no time past the deadline" {
  var call = start_plan(Plan { ..plan, targets: [desk], last_resorts: [] })
  expect call.ring(60s - 1us, "mobile", ring_for: Duration.from_ms(Int.max_value()))
    == [:invite("mobile"), :cancel("desk", :timed_out)]
  expect call.next_due() == 60s
  expect call.ring(each(60s, 1000h), "tablet")
    == [:cancel("mobile", :timed_out), :answer(:refused("desk", no_answer))]
  expect destinations_of(call) == ["desk", "mobile"]
}

test "a request invites nobody twice, and doesn't change how long they ring" {
  var call = start_plan(plan)
  _ = call.ring(1s, "mobile")
  _ = call.report(2s, "mobile", :refused(busy))
  before = call.branches()
  expect call.ring(3s, each("desk", "mobile"), ring_for: 1s) == []
  expect call.branches() == before and call.next_due() == 15s
}

test "a request leaves no trace once the caller has an answer" {
  var call = start_plan(plan)
  _ = call.report(1s, "desk", :accepted(""))
  before = call.branches()
  expect call.ring(2s, each("mobile", "team", "voicemail")) == [] and call.branches() == before
}

test "a request doesn't get a last resort invited out of turn" {
  var call = start_plan(Plan { ..plan, targets: [each(desk, team)] })
  expect call.ring(1s, "voicemail") == [] and call.fallback_reason() is none
  expect call.advance(30s).last() == :invite("voicemail")
  expect printed_events(call, "voicemail").size == 2
}

test "a request for a last resort doesn't jump the queue, even before the first advance" {
  last_resorts: List<LastResort> = [LastResort { destination: "service" }, voicemail]
  var call = Call.new(Plan { targets: [], last_resorts, give_up_after: 60s })
  expect call.ring(0s, "voicemail") == [:invite("service")]
  expect printed_events(call, "service") == ["last resort (unavailable)", "invited"]
  expect call.branch("voicemail")?.status == :waiting and history_of(call, "voicemail") == []
}

test "a request with no ring_for can keep voicemail out until the deadline" {
  var call = start_plan(Plan { targets: [desk], last_resorts: [voicemail], give_up_after: 60s })
  expect call.ring(3s, "mobile") == [:invite("mobile")]
  expect call.advance(15s) == [:cancel("desk", :timed_out)] and call.next_due() == 60s
  expect call.advance(60s) == [:cancel("mobile", :timed_out), :answer(:refused("desk", no_answer))]
  expect call.branch("voicemail")?.status == :skipped
}
