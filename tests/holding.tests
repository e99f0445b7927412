// Last resorts that are waiting their turn, and redirects to them.

import ringing { LastResort, Plan, Refusal, Target }
import ./helpers {
  choosy_plan, looped, no_answer, picked_up, printed_events, start_plan, statuses_of, unavailable,
  voicemail_plan,
}

test "a desk that forwards to voicemail doesn't cut off the mobile" {
  var call = start_plan(voicemail_plan)
  expect call.report(1s, "desk", :redirected(["voicemail"])) == []
  expect call.branch("desk")?.status == :refused(no_answer)
  expect printed_events(call, "desk").last() == "forward to voicemail: held"
  expect call.report(2s, "voicemail", :accepted("")) fails ringing.NotInvited { .. }
  expect call.report(8s, "mobile", :accepted("")) == [:answer(:accepted(picked_up("mobile", "")))]
  expect statuses_of(call) == [:refused(no_answer), :won, :skipped, :skipped]
}

test "a held forward outranks a loop, the limit and a destination that carries on" {
  var call = start_plan(Plan { ..voicemail_plan, max_unplanned: 0 })
  other = each("desk", "home", "mobile")
  expect call.report(1s, "desk", :redirected([other, "voicemail"])) == []
  expect call.branch("desk")?.status == :refused(no_answer)
}

test "a redirect can't reach a last resort that doesn't cover the reason" {
  var call = start_plan(Plan {
    targets: [Target { destination: "desk" }],
    last_resorts: [LastResort { destination: "service", covers: [:busy] }],
    give_up_after: 60s,
  })

  expect call.report(1s, "desk", :redirected(["service"])) == [:answer(:refused("desk", no_answer))]
  expect printed_events(call, "desk").last() == "forward to service: held"
  expect call.branch("service")?.status == :skipped and call.fallback_reason() is none
}

test "a desk that asks for voicemail gets it, though the mobile that it also names has refused" {
  var call = start_plan(choosy_plan)
  _ = call.report(1s, "mobile", :refused(unavailable))
  expect call.report(2s, "desk", :redirected(["mobile", "voicemail"])) == [:invite("voicemail")]
  expect call.fallback_reason() == :no_answer
  expect call.branch("desk")?.status == :refused(no_answer)
  expect printed_events(call, "desk").last_items(2)
    == ["forward to mobile: already_invited", "forward to voicemail: held"]
}

test "a desk that names the mobile and voicemail gets voicemail once the mobile refuses" {
  var call = start_plan(choosy_plan)
  expect call.report(1s, "desk", :redirected(["mobile", "voicemail"])) == []
  expect call.report(2s, "mobile", :refused(unavailable)) == [:invite("voicemail")]
  expect call.fallback_reason() == :no_answer
}

test "a desk that names the mobile and voicemail gets voicemail if the mobile loops back" {
  var call = start_plan(choosy_plan)
  _ = call.report(1s, "desk", :redirected(["mobile", "voicemail"]))
  expect call.report(2s, "mobile", :redirected(["desk"])) == [:invite("voicemail")]
  expect call.fallback_reason() == :no_answer
  expect call.branch("mobile")?.status == :refused(looped)
}

test "the rest of a redirect that's held is invited, and its sender's refusal ranks as usual" {
  var call = start_plan(choosy_plan)
  expect call.report(1s, "desk", :redirected(["home", "voicemail"])) == [:invite("home")]
  expect call.branch("desk")?.status == :refused(no_answer)
  expect call.report(2s, "mobile", :refused(unavailable)) == []
  expect call.report(3s, "home", :refused(Refusal { reason: :not_found })) == [:invite("voicemail")]
  expect call.report(4s, "voicemail", :refused(Refusal { reason: :failed }))
    == [:answer(:refused("desk", no_answer))]
}

test "a redirect with nothing held hands over, even to a destination that has refused" {
  var call = start_plan(choosy_plan)
  _ = call.report(1s, "mobile", :refused(unavailable))
  expect call.report(2s, "desk", :redirected(["mobile"]))
    == [:answer(:refused("mobile", unavailable))]
  expect call.branch("desk")?.status == :redirected
  expect call.branch("voicemail")?.status == :skipped
}

test "last resorts come between the targets and what redirects add, and use up no room" {
  var call = start_plan(Plan { ..voicemail_plan, max_unplanned: 1 })
  expect call.report(1s, "desk", :redirected(["service", "home", "car"])) == [:invite("home")]
  expect call.branches().map(branch => "{branch.destination} {branch.status}") == [
    "desk refused (no_answer)",
    "mobile ringing",
    "service waiting",
    "voicemail waiting",
    "home ringing",
  ]
}
