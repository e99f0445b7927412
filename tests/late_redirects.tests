// Redirects that come too late to be followed: once their sender's `ring_for` is up, or its branch,
// the search or the call has ended.

import ringing { Report, Target }
import ./helpers {
  both_busy, busy, choosy_plan, declined, no_answer, printed_events, ring_all, start, start_plan,
  unavailable, voicemail_plan,
}

test "a phone's own voicemail doesn't get past ring_for" {
  var call = start_plan(choosy_plan)
  expect call.report(15s, "mobile", :redirected(["carrier"])) == []
  expect call.branch("mobile")?.status == :refused(no_answer)
  expect printed_events(call, "mobile") == ["invited", "redirects to carrier"]
  expect call.branch("carrier") is none and call.next_due() == 60s
}

test "a redirect that's just in time is followed" {
  var call = start_plan(choosy_plan)
  expect call.report(14.999s, "mobile", :redirected(["carrier"])) == [:invite("carrier")]
  expect call.next_due() == 29.999s
}

test "a redirect is late by its own sender's ring_for, however many others are overdue" {
  targets = List.filled_by(20, n => Target { destination: "{n}", ring_for: (n * 7 % 10 + 1) * 1s })
  var call = start(targets)
  sender = each(targets)
  now = each(0..=10) * 1s
  is_in_time = sender.ring_for is some(limit) and now < limit
  actions = call.report(now, sender.destination, :redirected(["home"]))
  expect actions.has(:invite("home")) == is_in_time
}

test "a late refusal keeps its reason, and a late redirect counts as no answer" {
  var call = start_plan(choosy_plan)
  _ = call.report(1s, "desk", :refused(unavailable))
  report: Report = each(:refused(busy), :redirected(["carrier"]), :redirected([]))
  expect call.report(16s, "mobile", report) == [:invite("voicemail")]
  expect call.fallback_reason() == if report is :refused(_) { :busy } else { :no_answer }
}

test "a last resort's time runs from its own invitation, and a late redirect ends its turn" {
  var call = both_busy()
  now = each(12s - 1us, 12s)
  expect call.report(now, "service", :redirected(["night"]))
    == [:invite(if now < 12s { "night" } else { "voicemail" })]
}

test "a branch that a redirect or a request added can't redirect once its ring_for is up" {
  var call = start_plan(choosy_plan)
  _ = call.report(5s, "mobile", :redirected(["home"]))
  _ = call.ring(10s, "car", ring_for: 10s)
  from = each("home", "car")
  expect call.report(20s, from, :redirected(["carrier"])).all(action => action is :cancel(_, _))
  expect call.branch(from)?.status == :refused(no_answer) and call.branch("carrier") is none
}

test "a redirect isn't followed after its branch has timed out" {
  var call = start([Target { destination: "desk", ring_for: 5s }, Target { destination: "phone" }])
  _ = call.advance(5s)
  expect call.report(5s, "desk", :redirected(["home"])) == []
}

test "a redirect isn't followed after a refusal for everyone" {
  var call = ring_all(["desk", "phone"])
  _ = call.report(1s, "phone", :refused_for_everyone(declined))
  expect call.report(1s, "desk", :redirected(["home"])) == []
  expect call.branch("home") is none
}

test "a redirect at the deadline counts as no answer" {
  var call = ring_all(["desk"])
  expect call.report(1m, "desk", :redirected(["home"])) == [:answer(:refused("desk", no_answer))]
}

test "a redirect that comes as the search ends isn't followed, but a last resort's is" {
  var call = start_plan(voicemail_plan)
  _ = call.advance(15s)
  expect call.report(30s, "mobile", :redirected(["home"])) == [:invite("voicemail")]
  expect call.branch("mobile")?.status == :refused(no_answer) and call.branch("home") is none
  expect call.report(31s, "voicemail", :redirected(["home"])) == [:invite("home")]
  expect call.report(32s, "home", :redirected(["car"])) == [:invite("car")]
  expect call.report(60s, "car", :redirected(["boat"])) == [:answer(:refused("desk", no_answer))]
}
