// Calls whose search is cut short by `fall_back_after`.

import ringing { Call, LastResort, Plan, Refusal }
import ./helpers {
  declined, history_of, no_answer, picked_up, plan_with_team, printed_events, service, start_plan,
  voicemail_plan,
}

// Returns a call in which nobody has said a word, and voicemail was invited at 30s.
fn rung_out() -> Call {
  var call = start_plan(voicemail_plan)
  expect call.advance(15s) == [:cancel("desk", :timed_out)] and call.next_due() == 30s
  expect call.advance(30s) == [:cancel("mobile", :timed_out), :invite("voicemail")]
  expect call.fallback_reason() == :no_answer and call.next_due() == 60s
  call
}

test "voicemail takes the call once the search has had its time" {
  var call = rung_out()
  expect call.report(31s, "voicemail", :accepted(""))
    == [:answer(:accepted(picked_up("voicemail", "")))]
  expect printed_events(call, "voicemail")
    == ["last resort (no_answer)", "invited", "accepts", "won"]
  expect call.branch("service")?.status == :skipped
  expect history_of(call, "service") == [(31s, :skipped)]
}

test "somebody who was canceled to make way can still win" {
  var call = rung_out()
  expect call.report(31s, "mobile", :accepted(""))
    == [:cancel("voicemail", :accepted_elsewhere), :answer(:accepted(picked_up("mobile", "")))]
  expect call.report(32s, "voicemail", :accepted("")) == [:hang_up(picked_up("voicemail", ""))]
}

test "somebody who was canceled to make way can still refuse for everyone" {
  var call = rung_out()
  expect call.report(31s, "mobile", :refused_for_everyone(declined)) == [
    :cancel("voicemail", :refused_elsewhere),
    :answer(:refused_for_everyone("mobile", declined)),
  ]
}

test "the search doesn't wait for a stage that's too late, but a last resort can redirect to it" {
  var call = start_plan(plan_with_team(each(30s, 40s), keep_delays: true))
  expect call.report(1s, "desk", :refused(Refusal { reason: :not_found })) == []
  expect call.report(2s, "mobile", :refused(declined)) == [:invite("voicemail")]
  expect call.fallback_reason() == :declined and call.branch("team")?.status == :waiting
  expect call.report(3s, "voicemail", :redirected(["team"])) == [:invite("team")]
  expect call.next_due() == 60s
}

test "no stage starts once the search has ended, even if it's overdue or could move up" {
  var call = start_plan(plan_with_team(each(20s, 30s, 40s), keep_delays: each(true, false)))
  expect call.advance(30s)
    == [:cancel("desk", :timed_out), :cancel("mobile", :timed_out), :invite("voicemail")]
  expect call.next_due() == 60s and call.advance(45s) == []
  expect call.report(50s, "voicemail", :refused(no_answer))
    == [:answer(:refused("desk", no_answer))]
  expect history_of(call, "team") == [(50s, :skipped)]
}

test "the search ends on time even if no last resort covers the reason" {
  var call = start_plan(Plan { ..voicemail_plan, last_resorts: [service] })
  _ = call.advance(15s)
  expect call.advance(30s) == [:cancel("mobile", :timed_out), :answer(:refused("desk", no_answer))]
  expect call.fallback_reason() is none
}

test "the time to fall back is ignored without last resorts, or if it's not before the deadline" {
  plan = each(
    Plan { ..voicemail_plan, last_resorts: [] },
    Plan { ..voicemail_plan, last_resorts: [LastResort { destination: "desk" }] },
    Plan { ..voicemail_plan, fall_back_after: 60s },
    Plan { ..voicemail_plan, fall_back_after: 90s },
  )
  var call = start_plan(plan)
  expect call.advance(59s) == [:cancel("desk", :timed_out)] and call.next_due() == 60s
  expect call.advance(60s) == [:cancel("mobile", :timed_out), :answer(:refused("desk", no_answer))]
}

test "a search that has no time at all rings nobody" {
  var call = Call.new(Plan { ..voicemail_plan, fall_back_after: 0s })
  expect call.next_due() == 0s and call.advance(0s) == [:invite("voicemail")]
  expect call.fallback_reason() == :unavailable
}
