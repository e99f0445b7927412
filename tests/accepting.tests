// Which acceptance wins, and which are hung up.

import ringing { Call, NotInvited, Plan, Target }
import ./helpers {
  choosy_plan, history_of, picked_up, ring_all, stages, start, start_plan, statuses_of, unavailable,
}

test "the first acceptance wins, and the losers are canceled" {
  var call = ring_all(["desk", "phone", "team"])
  expect call.report(1s, "desk", :progress("ringing")) == []
  expect call.answer() is none
  expect call.report(2s, "phone", :accepted("1")) == [
    :cancel("desk", :accepted_elsewhere),
    :cancel("team", :accepted_elsewhere),
    :answer(:accepted(picked_up("phone"))),
  ]
  expect call.answer() == :accepted(picked_up("phone"))
}

test "an acceptance that crosses its cancellation is hung up, each time that it's heard" {
  var call = ring_all(["desk", "phone"])
  _ = call.report(2s, "phone", :accepted("1"))
  expect call.report(3s, "desk", :accepted("1")) == [:hang_up(picked_up("desk"))]
  expect statuses_of(call) == [:hung_up, :won]
  expect history_of(call, "desk") == [
    (0s, :invited),
    (2s, :canceled(:accepted_elsewhere)),
    (3s, :reported(:accepted("1"))),
    (3s, :hung_up("1")),
  ]
  expect call.report(4s, "desk", :accepted("1")) == [:hang_up(picked_up("desk"))]
}

test "the winner may repeat itself, but a second device behind it is hung up" {
  var call = ring_all(["team"])
  _ = call.report(1s, "team", :accepted("ann"))
  expect call.report(2s, "team", :accepted("ann")) == []
  expect call.report(2s, "team", :accepted("bo")) == [:hang_up(picked_up("team", "bo"))]
  expect call.branch("team")?.status == :won
}

test "a report from a destination that wasn't invited is rejected" {
  var call = Call.new(Plan { targets: [Target { destination: "desk" }], give_up_after: 1m })
  expect call.report(9s, each("desk", "stranger"), :accepted("1")) fails NotInvited { .. }
  expect call.advance(0s) == [:invite("desk")]
  expect history_of(call, "desk") == [(0s, :invited)]
}

test "an acceptance that crosses a timeout wins while the caller is still waiting" {
  var call = start(stages)
  _ = call.advance(15s)
  expect call.report(16s, "desk", :accepted("1"))
    == [:cancel("phone", :accepted_elsewhere), :answer(:accepted(picked_up("desk")))]
}

test "an acceptance in hand beats whatever is overdue" {
  var call = start(stages)
  expect call.report(each(40s, 2m), "desk", :accepted("1"))
    == [:answer(:accepted(picked_up("desk")))]
}

test "an acceptance that crosses the deadline's answer is hung up" {
  var call = ring_all(["desk"])
  _ = call.advance(1m)
  expect call.report(1m, "desk", :accepted("1")) == [:hang_up(picked_up("desk"))]
}

test "an acceptance that comes after its ring_for still wins ahead of voicemail" {
  var call = start_plan(choosy_plan)
  _ = call.report(1s, "desk", :refused(unavailable))
  expect call.report(16s, "mobile", :accepted("")) == [:answer(:accepted(picked_up("mobile", "")))]
}
