import ringing { Call, Plan, Target }
import ./helpers { busy, declined, no_answer, picked_up, ring_all, start, statuses_of }

const stages: List<Target> = [
  Target { destination: "ann", delay: 30s },
  Target { destination: "desk", ring_for: 15s },
  Target { destination: "bo", delay: 30s },
  Target { destination: "phone", delay: 10s, ring_for: 25s },
]

test "stages start and stop on time, and silence is answered at the deadline" {
  var call = start(stages)
  expect call.next_due() == 10s and call.advance(10s - 1us) == []
  expect call.advance(10s) == [:invite("phone")]
  expect call.next_due() == 15s and call.advance(15s) == [:cancel("desk", :timed_out)]
  expect call.next_due() == 30s and call.advance(30s) == [:invite("ann"), :invite("bo")]
  expect call.next_due() == 35s and call.advance(35s) == [:cancel("phone", :timed_out)]
  expect call.next_due() == 1m
  expect call.advance(1m)
    == [:cancel("ann", :timed_out), :cancel("bo", :timed_out), :answer(:refused("desk", no_answer))]
  expect call.next_due() is none
}

test "when nobody is ringing, the next stage starts early and the later ones follow it" {
  var call = start(stages)
  expect call.report(2s, "desk", :refused(busy)) == [:invite("phone")]
  expect call.next_due() == 22s
}

test "a refusal that comes as a stage is due leaves the others ringing, and the stage starts" {
  var call = start(stages)
  _ = call.advance(10s)
  expect call.report(30s, "desk", :refused(busy)) == [:invite("ann"), :invite("bo")]
  expect statuses_of(call) == [:refused(busy), :ringing, :ringing, :ringing]
}

test "a plan can keep its delays" {
  var call = start(stages, keep_delays: true)
  expect call.report(2s, "desk", :refused(busy)) == []
  expect call.next_due() == 10s
}

test "the first stage's delay is always kept" {
  var call = start([Target { destination: "desk", delay: 5s }])
  expect call.next_due() == 5s and call.advance(5s) == [:invite("desk")]
}

test "a stage that only repeats a destination is passed over" {
  var call = start([
    Target { destination: "desk", delay: 10s, ring_for: 1s },
    Target { destination: "desk" },
    Target { destination: "phone", delay: 20s },
  ])
  expect call.next_due() == 20s
  expect call.report(2s, "desk", :refused(busy)) == [:invite("phone")]
}

test "an acceptance that crosses a timeout wins while the caller is still waiting" {
  var call = start(stages)
  _ = call.advance(15s)
  expect call.report(16s, "desk", :accepted("1"))
    == [:cancel("phone", :accepted_elsewhere), :answer(:accepted(picked_up("desk")))]
}

test "a refusal for everyone stops the later stages, even if it crosses a timeout" {
  var call = start(stages)
  _ = call.advance(each(10s, 15s))
  expect call.report(16s, "desk", :refused_for_everyone(declined))
    == [:cancel("phone", :refused_elsewhere), :answer(:refused_for_everyone("desk", declined))]
  expect call.advance(30s) == []
  expect call.branch("ann")?.status == :skipped
}

test "the refusal that confirms a cancellation isn't offered to the caller" {
  var call = start(stages)
  _ = call.advance(15s)
  _ = call.report(16s, "desk", :refused(busy))
  _ = call.advance(1m)
  expect call.answer() == :refused("desk", no_answer)
}

test "an acceptance in hand beats whatever is overdue" {
  var call = start(stages)
  expect call.report(each(40s, 2m), "desk", :accepted("1"))
    == [:answer(:accepted(picked_up("desk")))]
}

test "an acceptance that crosses the deadline's answer is hung up" {
  var call = ring_all(["desk"])
  _ = call.advance(1m)
  expect call.report(1m, "desk", :accepted("1")) == [:hang_up(picked_up("desk"))]
}

test "nobody is invited at the deadline" {
  targets: List<Target> = [Target { destination: "desk", delay: each(59s, 1m) }]
  var call = Call.new(Plan { targets, give_up_after: 1m })
  expect call.advance(1m) == [:answer(:nobody_invited)]
}

test "the longest times don't overflow" {
  forever = Duration.from_seconds(Int.max_value())
  targets: List<Target> = [Target { destination: "desk", delay: forever - 1s, ring_for: forever }]
  var call = Call.new(Plan { targets, give_up_after: forever })
  expect call.advance(-forever) == []
  expect call.advance(forever - 1s) == [:invite("desk")]
  expect call.next_due() == forever
  expect call.advance(forever).last() == :answer(:refused("desk", no_answer))
}
