// When each stage of a plan starts.

import ringing { Call, Plan, Target }
import ./helpers { busy, stages, start, statuses_of }

test "when nobody is ringing, the next stage starts early and the later ones follow it" {
  var call = start(stages)
  expect call.report(2s, "desk", :refused(busy)) == [:invite("phone")]
  expect call.next_due() == 22s
}

test "a refusal that comes as a stage is due leaves the others ringing, and the stage starts" {
  var call = start(stages)
  _ = call.advance(10s)
  expect call.report(30s, "desk", :refused(busy)) == [:invite("ann"), :invite("bo")]
  expect statuses_of(call) == [:refused(busy), :ringing, :ringing, :ringing]
}

test "a plan can keep its delays" {
  var call = start(stages, keep_delays: true)
  expect call.report(2s, "desk", :refused(busy)) == []
  expect call.next_due() == 10s
}

test "the first stage's delay is always kept" {
  var call = start([Target { destination: "desk", delay: 5s }])
  expect call.next_due() == 5s and call.advance(5s) == [:invite("desk")]
}

test "a stage that only repeats a destination is passed over" {
  var call = start([
    Target { destination: "desk", delay: 10s, ring_for: 1s },
    Target { destination: "desk" },
    Target { destination: "phone", delay: 20s },
  ])
  expect call.next_due() == 20s
  expect call.report(2s, "desk", :refused(busy)) == [:invite("phone")]
}

test "each destination is invited once, even if the plan repeats it" {
  targets = ["desk", "phone", "desk"].map(destination => Target { destination })
  var call = Call.new(Plan { targets, give_up_after: 1m })
  expect call.advance(0s) == [:invite("desk"), :invite("phone")]
  expect call.advance(1s) == []
}

test "an empty plan is answered at once" {
  var call = Call.new(Plan { targets: [], give_up_after: 1m })
  expect call.next_due() == 0s
  expect call.advance(0s) == [:answer(:nobody_invited)]
  expect call.advance(1s) == []
}
