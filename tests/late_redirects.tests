// Redirects that come once their sender's `ring_for` is up, and before the `advance` that says so.

import ringing { Report }
import ./helpers {
  busy, choosy_plan, no_answer, picked_up, printed_events, start_plan, unavailable, voicemail_plan,
}

test "a phone's own voicemail doesn't get past ring_for" {
  var call = start_plan(choosy_plan)
  expect call.report(15s, "mobile", :redirected(["carrier"])) == []
  expect call.branch("mobile")?.status == :refused(no_answer)
  expect printed_events(call, "mobile") == ["invited", "redirects to carrier"]
  expect call.branch("carrier") is none and call.next_due() == 60s
}

test "a redirect that's just in time is followed" {
  var call = start_plan(choosy_plan)
  expect call.report(14.999s, "mobile", :redirected(["carrier"])) == [:invite("carrier")]
  expect call.next_due() == 29.999s
}

test "a late acceptance still wins" {
  var call = start_plan(choosy_plan)
  _ = call.report(1s, "desk", :refused(unavailable))
  expect call.report(16s, "mobile", :accepted("")) == [:answer(:accepted(picked_up("mobile", "")))]
}

test "a late refusal keeps its reason, and a late redirect counts as no answer" {
  var call = start_plan(choosy_plan)
  _ = call.report(1s, "desk", :refused(unavailable))
  report: Report = each(:refused(busy), :redirected(["carrier"]), :redirected([]))
  expect call.report(16s, "mobile", report) == [:invite("voicemail")]
  expect call.fallback_reason() == if report is :refused(_) { :busy } else { :no_answer }
}

test "a last resort's time runs from its own invitation, and a late redirect ends its turn" {
  var call = start_plan(voicemail_plan)
  _ = call.report(1s, "desk", :refused(busy))
  expect call.report(2s, "mobile", :refused(busy)) == [:invite("service")]
  now = each(12s - 1us, 12s)
  expect call.report(now, "service", :redirected(["night"]))
    == [:invite(if now < 12s { "night" } else { "voicemail" })]
}

test "a branch that a redirect or a request added can be too late as well" {
  var call = start_plan(choosy_plan)
  _ = call.report(5s, "mobile", :redirected(["home"]))
  _ = call.ring(10s, "car", ring_for: 10s)
  from = each("home", "car")
  expect call.report(20s, from, :redirected(["carrier"])).all(action => action is :cancel(_, _))
  expect call.branch(from)?.status == :refused(no_answer) and call.branch("carrier") is none
}
