// Redirects that lead back to their sender, and some that only seem to.

import ringing { Plan, Target }
import ./helpers {
  busy, history_of, looped, printed_events, ring_all, start_plan, unavailable, voicemail_plan,
}

test "a chain that comes back to its start is a loop" {
  length = each(1, 2, 5)
  var call = ring_all(["0"])
  for at in 0..length {
    _ = call.report(1s, "{at}", :redirected(["{(at + 1) % length}"]))
  }

  expect call.answer() == :refused("{length - 1}", looped)
}

test "a loop is found between destinations that were rung side by side" {
  var call = ring_all(["desk", "phone"])
  expect call.report(1s, "desk", :redirected(["phone"])) == []
  expect call.report(1s, "phone", :redirected(["desk"])) == [:answer(:refused("phone", looped))]
}

test "two routes to the same place aren't a loop" {
  var call = ring_all(["desk", "phone"])
  _ = call.report(1s, "desk", :redirected(["team"]))
  _ = call.report(2s, "team", :redirected(["ann"]))
  expect call.report(3s, "phone", :redirected(["team"])) == []
  expect history_of(call, "phone").last() == (3s, :forwarded_to("team", :already_invited))
}

test "a loop doesn't stop the rest of a redirect" {
  var call = ring_all(["desk"])
  expect call.report(1s, "desk", :redirected(["desk", "home"])) == [:invite("home")]
  expect call.report(2s, "home", :refused(busy)) == [:answer(:refused("home", busy))]
}

test "a redirect that both loops and is over the limit is refused as a loop" {
  targets: List<Target> = [Target { destination: "desk" }]
  var call = start_plan(Plan { targets, give_up_after: 60s, max_unplanned: 0 })
  expect call.report(1s, "desk", :redirected(["home", "desk"]))
    == [:answer(:refused("desk", looped))]
  expect printed_events(call, "desk").last_items(2)
    == ["forward to home: over_limit", "forward to desk: looped"]
}

test "a redirect that looped can be part of another loop" {
  var call = ring_all(["desk"])
  _ = call.report(1s, "desk", :redirected(["home", "car"]))
  _ = call.report(2s, "home", :redirected(["desk"]))
  _ = call.report(3s, "car", :redirected(["home"]))
  expect history_of(call, "car").last() == (3s, :forwarded_to("home", :looped))
  expect call.branch("car")?.status == :refused(looped)
}

test "a forward that was held is no part of a loop" {
  var call = start_plan(voicemail_plan)
  _ = call.report(1s, "desk", :redirected(["voicemail"]))
  expect call.report(2s, "mobile", :refused(unavailable)) == [:invite("voicemail")]
  _ = call.report(3s, "voicemail", :redirected(["desk", "voicemail"]))
  expect printed_events(call, "voicemail").last_items(2)
    == ["forward to desk: already_invited", "forward to voicemail: looped"]
}
