// Last resorts that are waiting their turn, and redirects to them.

import ringing { Call, LastResort, Plan, Refusal, Target }
import ./helpers { picked_up, printed_events, start_plan, voicemail_plan }

const no_answer = Refusal { reason: :no_answer }

test "a desk that forwards to voicemail doesn't cut off the mobile" {
  var call = start_plan(voicemail_plan)
  expect call.report(1s, "desk", :redirected(["voicemail"])) == []
  expect call.branch("desk")?.status == :refused(no_answer)
  expect printed_events(call, "desk").last() == "forward to voicemail: held"
  expect call.report(2s, "voicemail", :accepted("")) fails ringing.NotInvited { .. }
  expect call.report(8s, "mobile", :accepted("")) == [:answer(:accepted(picked_up("mobile", "")))]
  expect call.branches().map(branch => branch.status)
    == [:refused(no_answer), :won, :skipped, :skipped]
}

test "a held forward outranks a loop and the limit, but not a destination that carries on" {
  var call = start_plan(Plan { ..voicemail_plan, max_unplanned: 0 })
  other = each("desk", "home", "mobile")
  expect call.report(1s, "desk", :redirected([other, "voicemail"])) == []
  expect call.branch("desk")?.status
    == if other == "mobile" { :redirected } else { :refused(no_answer) }
}

test "last resorts come between the targets and what redirects add, and use up no room" {
  var call = start_plan(Plan { ..voicemail_plan, max_unplanned: 1 })
  expect call.report(1s, "desk", :redirected(["service", "home", "car"])) == [:invite("home")]
  expect call.branches().map(branch => "{branch.destination} {branch.status}")
    == ["desk redirected", "mobile ringing", "service waiting", "voicemail waiting", "home ringing"]
}

test "a last resort that's also a target is only a target" {
  var call = start_plan(Plan {
    targets: [Target { destination: "desk" }, Target { destination: "team", delay: 20s }],
    last_resorts: [LastResort { destination: "team", ring_for: 5s }],
    give_up_after: 1m,
  })

  expect call.report(1s, "desk", :redirected(["team"])) == [:invite("team")]
  expect call.branches().size == 2 and call.next_due() == 1m
}
