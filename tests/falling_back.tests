// Calls whose search comes to nothing, and that go on to their last resorts.

import ringing { Call, LastResort, Plan, Reason, Refusal, Target }
import ./helpers {
  both_busy, busy, declined, destinations_of, no_answer, plan_with_team, printed_events, service,
  start_plan, unavailable, voicemail, voicemail_plan,
}

test "the last resorts are tried in turn, for the reason that the search ended with" {
  var call = start_plan(voicemail_plan)
  expect call.report(1s, "desk", :refused(busy)) == [] and call.fallback_reason() is none
  expect call.report(2s, "mobile", :refused(unavailable)) == [:invite("service")]
  expect call.advance(12s) == [:cancel("service", :timed_out), :invite("voicemail")]
  expect printed_events(call, "voicemail") == ["last resort (busy)", "invited"]
  expect call.report(13s, "voicemail", :refused(Refusal { reason: :failed }))
    == [:answer(:refused("desk", busy))]
  expect call.fallback_reason() == :busy
}

test "a last resort's refusal can be the answer, but doesn't change the reason" {
  var call = both_busy()
  challenge = Refusal { reason: :needs_credentials, detail: "pin" }
  expect call.report(3s, "service", :refused(challenge)) == [:invite("voicemail")]
  expect call.report(4s, "voicemail", :refused(busy)) == [:answer(:refused("service", challenge))]
  expect call.fallback_reason() == :busy
}

test "a last resort's refusal wins a tie with a destination that a redirect added" {
  targets: List<Target> = [Target { destination: "desk" }]
  var call = start_plan(Plan { targets, last_resorts: [voicemail], give_up_after: 60s })
  _ = call.report(1s, "desk", :redirected(["home"]))
  expect call.report(2s, "home", :refused(busy)) == [:invite("voicemail")]
  expect call.report(3s, "voicemail", :refused(busy)) == [:answer(:refused("voicemail", busy))]
}

test "by default a last resort covers every reason that the caller can't mend" {
  refusal = Refusal { reason: each(Reason.all) }
  var call = start_plan(Plan { ..voicemail_plan, last_resorts: [voicemail] })
  _ = call.report(1s, "desk", :refused(refusal))
  actions = call.report(2s, "mobile", :refused(refusal))
  if refusal.reason is :needs_credentials | :unsupported {
    expect actions == [:answer(:refused("desk", refusal))] and call.fallback_reason() is none
  } else {
    expect actions == [:invite("voicemail")] and call.fallback_reason() == refusal.reason
  }
}

test "the caller hears of what they can mend, even if somebody else was busy" {
  var call = start_plan(voicemail_plan)
  challenge = Refusal { reason: :needs_credentials }
  expect call.report(1s, "desk", :refused(challenge)) == []
  expect call.report(2s, "mobile", :refused(busy)) == [:answer(:refused("desk", challenge))]
}

test "a refusal for everyone doesn't fall back" {
  var call = start_plan(voicemail_plan)
  expect call.report(1s, "desk", :refused_for_everyone(declined))
    == [:cancel("mobile", :refused_elsewhere), :answer(:refused_for_everyone("desk", declined))]
}

test "no last resort is invited at the deadline" {
  var call = start_plan(voicemail_plan)
  expect call.advance(60s) == [
    :cancel("desk", :timed_out),
    :cancel("mobile", :timed_out),
    :answer(:refused("desk", no_answer)),
  ]
  expect call.fallback_reason() is none
}

test "a last resort's redirect is followed, and the next one waits for it" {
  var call = both_busy()
  expect call.report(5s, "service", :redirected(["night", "voicemail"])) == [:invite("night")]
  expect call.next_due() == 15s
  expect call.advance(15s) == [:cancel("night", :timed_out), :invite("voicemail")]
  expect call.advance(60s) == [:cancel("voicemail", :timed_out), :answer(:refused("desk", busy))]
  expect destinations_of(call) == ["desk", "mobile", "service", "voicemail", "night"]
}

test "a last resort that's listed twice goes by its first entry" {
  first = LastResort { ..voicemail, covers: [:declined] }
  var call =
    both_busy(Plan { ..voicemail_plan, last_resorts: [first, service, service, voicemail] })
  expect call.advance(12s) == [:cancel("service", :timed_out), :answer(:refused("desk", busy))]
}

test "a last resort that's also a target is only a target" {
  var call = start_plan(Plan {
    targets: [Target { destination: "desk" }, Target { destination: "team", delay: 20s }],
    last_resorts: [LastResort { destination: "team", ring_for: 5s }],
    give_up_after: 1m,
  })

  expect call.report(1s, "desk", :redirected(["team"])) == [:invite("team")]
  expect call.branches().size == 2 and call.next_due() == 1m
}

test "a stage that can still start comes before any last resort" {
  var call = start_plan(plan_with_team(20s, keep_delays: true))
  _ = call.report(1s, "desk", :refused(busy))
  expect call.report(2s, "mobile", :refused(busy)) == [] and call.next_due() == 20s
  expect call.advance(20s) == [:invite("team")]
}

test "a plan with no targets falls back at once, as unavailable" {
  var call = Call.new(Plan { ..voicemail_plan, targets: [] })
  expect call.next_due() == 0s and call.advance(0s) == [:invite("voicemail")]
  expect call.fallback_reason() == :unavailable
}

test "nobody is invited if a plan has no targets, and nothing covers that" {
  var call = Call.new(Plan { ..voicemail_plan, targets: [], last_resorts: [service] })
  expect call.next_due() == 0s and call.advance(0s) == [:answer(:nobody_invited)]
  expect call.fallback_reason() is none
}
