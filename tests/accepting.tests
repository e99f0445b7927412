import ringing { Call, NotInvited, Plan, Target }
import ./helpers { history_of, picked_up, ring_all, statuses_of }

test "each destination is invited once, even if the plan repeats it" {
  targets = ["desk", "phone", "desk"].map(destination => Target { destination })
  var call = Call.new(Plan { targets, give_up_after: 1m })
  expect call.advance(0s) == [:invite("desk"), :invite("phone")]
  expect call.advance(1s) == []
}

test "the first acceptance wins, and the losers are canceled" {
  var call = ring_all(["desk", "phone", "team"])
  expect call.report(1s, "desk", :progress("ringing")) == []
  expect call.answer() is none
  expect call.report(2s, "phone", :accepted("1")) == [
    :cancel("desk", :accepted_elsewhere),
    :cancel("team", :accepted_elsewhere),
    :answer(:accepted(picked_up("phone"))),
  ]
  expect call.answer() == :accepted(picked_up("phone"))
}

test "an acceptance that crosses its cancellation is hung up, each time that it's heard" {
  var call = ring_all(["desk", "phone"])
  _ = call.report(2s, "phone", :accepted("1"))
  expect call.report(3s, "desk", :accepted("1")) == [:hang_up(picked_up("desk"))]
  expect statuses_of(call) == [:hung_up, :won]
  expect history_of(call, "desk") == [
    (0s, :invited),
    (2s, :canceled(:accepted_elsewhere)),
    (3s, :reported(:accepted("1"))),
    (3s, :hung_up("1")),
  ]
  expect call.report(4s, "desk", :accepted("1")) == [:hang_up(picked_up("desk"))]
}

test "the winner may repeat itself, but a second device behind it is hung up" {
  var call = ring_all(["team"])
  _ = call.report(1s, "team", :accepted("ann"))
  expect call.report(2s, "team", :accepted("ann")) == []
  expect call.report(2s, "team", :accepted("bo")) == [:hang_up(picked_up("team", "bo"))]
  expect call.branch("team")?.status == :won
}

test "a caller who leaves is answered once, and whoever picks up is hung up" {
  var call = ring_all(["desk"])
  expect call.abandon(1s) == [:cancel("desk", :abandoned), :answer(:abandoned)]
  expect call.abandon(2s) == []
  expect call.report(2s, "desk", :accepted("1")) == [:hang_up(picked_up("desk"))]
}

test "a caller who leaves before the start rings nobody" {
  var call = Call.new(Plan { targets: [Target { destination: "desk" }], give_up_after: 1m })
  expect call.abandon(0s) == [:answer(:abandoned)]
  expect call.advance(0s) == []
  expect history_of(call, "desk") == [(0s, :skipped)]
}

test "a report from a destination that wasn't invited is rejected" {
  var call = Call.new(Plan { targets: [Target { destination: "desk" }], give_up_after: 1m })
  expect call.report(9s, each("desk", "stranger"), :accepted("1")) fails NotInvited { .. }
  expect call.advance(0s) == [:invite("desk")]
  expect history_of(call, "desk") == [(0s, :invited)]
}

test "time never moves back" {
  var call = ring_all(["desk"])
  _ = call.advance(5s)
  _ = call.report(4s, "desk", :progress("ringing"))
  expect history_of(call, "desk") == [(0s, :invited), (5s, :reported(:progress("ringing")))]
}
