// Redirects that are followed.

import ringing { Plan, Refusal, Report, Target }
import ./helpers { history_of, no_answer, ring_all, start, start_plan, voicemail }

test "a redirect invites only those who haven't been invited" {
  var call = ring_all(["desk", "phone"])
  redirect = Report.redirected(["home", "phone", "home"])
  expect call.report(1s, "desk", redirect) == [:invite("home")]
  expect call.branch("desk")?.status == :redirected
  expect history_of(call, "desk") == [
    (0s, :invited),
    (1s, :reported(redirect)),
    (1s, :forwarded_to("home", :invited)),
    (1s, :forwarded_to("phone", :already_invited)),
    (1s, :forwarded_to("home", :already_invited)),
  ]
  expect history_of(call, "home") == [(1s, :forwarded_from("desk")), (1s, :invited)]
}

test "a new destination gets the sender's time to ring, and a planned one keeps its own" {
  var call = start([
    Target { destination: "desk", ring_for: 10s },
    Target { destination: "phone", delay: 5s, ring_for: 20s },
  ])
  expect call.report(1s, "desk", :redirected(["home", "phone"]))
    == [:invite("home"), :invite("phone")]
  expect call.next_due() == 11s and call.advance(11s) == [:cancel("home", :timed_out)]
  expect call.next_due() == 21s
}

test "a destination that two senders name rings for as long as the first of them" {
  var call = start_plan(Plan {
    targets: [Target { destination: "desk", ring_for: 5s }, Target { destination: "mobile" }],
    last_resorts: [voicemail],
    give_up_after: 60s,
  })

  senders = each(["desk", "mobile"], ["mobile", "desk"])
  for from in senders { _ = call.report(1s, from, :redirected(["home"])) }
  if senders[0] == "desk" {
    expect call.next_due() == 6s
    expect call.advance(6s) == [:cancel("home", :timed_out), :invite("voicemail")]
  } else {
    expect call.next_due() == 60s
    expect call.advance(60s) == [:cancel("home", :timed_out), :answer(:refused("home", no_answer))]
  }
}

test "a redirect to nobody is a refusal" {
  var call = ring_all(["desk"])
  _ = call.report(1s, "desk", :redirected([]))
  expect call.answer() == :refused("desk", Refusal { reason: :not_found })
}

test "a plan can limit the destinations that redirects add" {
  targets: List<Target> = [
    Target { destination: "desk" },
    Target { destination: "phone", delay: 30s },
  ]
  var call = start_plan(Plan { targets, give_up_after: 1m, max_unplanned: 1 })
  expect call.report(1s, "desk", :redirected(["a", "b"])) == [:invite("a")]
  expect call.report(2s, "a", :redirected(["phone"])) == [:invite("phone")]
  _ = call.report(3s, "phone", :redirected(["c"]))
  expect call.answer() == :refused("phone", Refusal { reason: :forwarding_limit })
}
