import ringing { Plan, Refusal, Report, Target }
import ./helpers { busy, declined, history_of, looped, no_answer, ring_all, start, start_plan }

test "a redirect invites only those who haven't been invited" {
  var call = ring_all(["desk", "phone"])
  redirect = Report.redirected(["home", "phone", "home"])
  expect call.report(1s, "desk", redirect) == [:invite("home")]
  expect call.branch("desk")?.status == :redirected
  expect history_of(call, "desk") == [
    (0s, :invited),
    (1s, :reported(redirect)),
    (1s, :forwarded_to("home", :invited)),
    (1s, :forwarded_to("phone", :already_invited)),
    (1s, :forwarded_to("home", :already_invited)),
  ]
  expect history_of(call, "home") == [(1s, :forwarded_from("desk")), (1s, :invited)]
}

test "a new destination gets the sender's time to ring, and a planned one keeps its own" {
  var call = start([
    Target { destination: "desk", ring_for: 10s },
    Target { destination: "phone", delay: 5s, ring_for: 20s },
  ])
  expect call.report(1s, "desk", :redirected(["home", "phone"]))
    == [:invite("home"), :invite("phone")]
  expect call.next_due() == 11s and call.advance(11s) == [:cancel("home", :timed_out)]
  expect call.next_due() == 21s
}

test "a chain that comes back to its start is a loop" {
  length = each(1, 2, 5)
  var call = ring_all(["0"])
  for at in 0..length {
    _ = call.report(1s, "{at}", :redirected(["{(at + 1) % length}"]))
  }

  expect call.answer() == :refused("{length - 1}", looped)
}

test "a loop is found between destinations that were rung side by side" {
  var call = ring_all(["desk", "phone"])
  expect call.report(1s, "desk", :redirected(["phone"])) == []
  expect call.report(1s, "phone", :redirected(["desk"])) == [:answer(:refused("phone", looped))]
}

test "two routes to the same place aren't a loop" {
  var call = ring_all(["desk", "phone"])
  _ = call.report(1s, "desk", :redirected(["team"]))
  _ = call.report(2s, "team", :redirected(["ann"]))
  expect call.report(3s, "phone", :redirected(["team"])) == []
  expect history_of(call, "phone").last() == (3s, :forwarded_to("team", :already_invited))
}

test "a loop doesn't stop the rest of a redirect" {
  var call = ring_all(["desk"])
  expect call.report(1s, "desk", :redirected(["desk", "home"])) == [:invite("home")]
  expect call.report(2s, "home", :refused(busy)) == [:answer(:refused("home", busy))]
}

test "a redirect that looped can be part of another loop" {
  var call = ring_all(["desk"])
  _ = call.report(1s, "desk", :redirected(["home", "car"]))
  _ = call.report(2s, "home", :redirected(["desk"]))
  _ = call.report(3s, "car", :redirected(["home"]))
  expect history_of(call, "car").last() == (3s, :forwarded_to("home", :looped))
  expect call.branch("car")?.status == :refused(looped)
}

test "a redirect to nobody is a refusal" {
  var call = ring_all(["desk"])
  _ = call.report(1s, "desk", :redirected([]))
  expect call.answer() == :refused("desk", Refusal { reason: :not_found })
}

test "a redirect isn't followed after a refusal for everyone" {
  var call = ring_all(["desk", "phone"])
  _ = call.report(1s, "phone", :refused_for_everyone(declined))
  expect call.report(1s, "desk", :redirected(["home"])) == []
  expect call.branch("home") is none
}

test "a redirect isn't followed after its branch has timed out" {
  var call = start([Target { destination: "desk", ring_for: 5s }, Target { destination: "phone" }])
  _ = call.advance(5s)
  expect call.report(5s, "desk", :redirected(["home"])) == []
}

test "a redirect at the deadline counts as no answer" {
  var call = ring_all(["desk"])
  expect call.report(1m, "desk", :redirected(["home"])) == [:answer(:refused("desk", no_answer))]
}

test "a plan can limit the destinations that redirects add" {
  targets: List<Target> = [
    Target { destination: "desk" },
    Target { destination: "phone", delay: 30s },
  ]
  var call = start_plan(Plan { targets, give_up_after: 1m, max_unplanned: 1 })
  expect call.report(1s, "desk", :redirected(["a", "b"])) == [:invite("a")]
  expect call.report(2s, "a", :redirected(["phone"])) == [:invite("phone")]
  _ = call.report(3s, "phone", :redirected(["c"]))
  expect call.answer() == :refused("phone", Refusal { reason: :forwarding_limit })
}
