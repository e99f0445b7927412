// Calls that the caller leaves.

import ringing { Call, Plan, Target }
import ./helpers { both_busy, history_of, picked_up, printed_events, ring_all }

test "a caller who leaves is answered once, and whoever picks up is hung up" {
  var call = ring_all(["desk"])
  expect call.abandon(1s) == [:cancel("desk", :abandoned), :answer(:abandoned)]
  expect call.abandon(2s) == []
  expect call.report(2s, "desk", :accepted("1")) == [:hang_up(picked_up("desk"))]
}

test "a caller who leaves before the start rings nobody" {
  var call = Call.new(Plan { targets: [Target { destination: "desk" }], give_up_after: 1m })
  expect call.abandon(0s) == [:answer(:abandoned)]
  expect call.advance(0s) == []
  expect history_of(call, "desk") == [(0s, :skipped)]
}

test "the caller's leaving ends a call that has fallen back" {
  var call = both_busy()
  expect call.abandon(3s) == [:cancel("service", :abandoned), :answer(:abandoned)]
  expect call.branch("voicemail")?.status == :skipped and call.fallback_reason() == :busy
}

test "a caller who leaves after an acceptance doesn't get the winner hung up" {
  var call = ring_all(["desk"])
  _ = call.report(5s, "desk", :accepted(""))
  expect call.abandon(6s) == []
  expect call.answer() == :accepted(picked_up("desk", ""))
  expect printed_events(call, "desk") == ["invited", "accepts", "won"]
}
