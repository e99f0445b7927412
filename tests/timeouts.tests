// When branches and calls run out of time, and what a call makes of odd times.

import ringing { Action, Call, Plan, Target }
import ./helpers { history_of, no_answer, ring_all, stages, start }

test "stages start and stop on time, and silence is answered at the deadline" {
  var call = start(stages)
  expect call.next_due() == 10s and call.advance(10s - 1us) == []
  expect call.advance(10s) == [:invite("phone")]
  expect call.next_due() == 15s and call.advance(15s) == [:cancel("desk", :timed_out)]
  expect call.next_due() == 30s and call.advance(30s) == [:invite("ann"), :invite("bo")]
  expect call.next_due() == 35s and call.advance(35s) == [:cancel("phone", :timed_out)]
  expect call.next_due() == 1m
  expect call.advance(1m)
    == [:cancel("ann", :timed_out), :cancel("bo", :timed_out), :answer(:refused("desk", no_answer))]
  expect call.next_due() is none
}

test "overdue branches are canceled by time and then name, but at the deadline in the plan's order" {
  var call = start([
    Target { destination: "phone", ring_for: 10s },
    Target { destination: "desk", ring_for: 10s },
    Target { destination: "team", ring_for: 5s },
  ])
  (now, order) = each((20s, ["team", "desk", "phone"]), (60s, ["phone", "desk", "team"]))
  cancellations = order.map(destination => Action.cancel(destination, :timed_out))
  expect call.advance(now) == cancellations + [:answer(:refused("phone", no_answer))]
}

test "nobody is invited at the deadline" {
  targets: List<Target> = [Target { destination: "desk", delay: each(59s, 1m) }]
  var call = Call.new(Plan { targets, give_up_after: 1m })
  expect call.advance(1m) == [:answer(:nobody_invited)]
}

test "the longest times don't overflow" {
  forever = Duration.from_seconds(Int.max_value())
  targets: List<Target> = [Target { destination: "desk", delay: forever - 1s, ring_for: forever }]
  var call = Call.new(Plan { targets, give_up_after: forever })
  expect call.advance(-forever) == []
  expect call.advance(forever - 1s) == [:invite("desk")]
  expect call.next_due() == forever
  expect call.advance(forever).last() == :answer(:refused("desk", no_answer))
}

test "time never moves back" {
  var call = ring_all(["desk"])
  _ = call.advance(5s)
  _ = call.report(4s, "desk", :progress("ringing"))
  expect history_of(call, "desk") == [(0s, :invited), (5s, :reported(:progress("ringing")))]
}
