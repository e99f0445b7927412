// What a refusal ends, and which one the caller hears.

import ringing { Reason, Refusal }
import ./helpers {
  busy, declined, most_useful_first, no_answer, picked_up, ring_all, stages, start, statuses_of,
}

test "an ordinary refusal leaves the others ringing" {
  var call = ring_all(["desk", "phone"])
  expect call.report(1s, "desk", :refused(Refusal { reason: each(Reason.all) })) == []
  expect call.report(2s, "phone", :accepted("1")) == [:answer(:accepted(picked_up("phone")))]
}

test "a refusal for everyone ends the call, even if a more useful one came first" {
  var call = ring_all(["desk", "phone", "team"])
  _ = call.report(1s, "desk", :refused(busy))
  expect call.report(2s, "phone", :refused_for_everyone(declined))
    == [:cancel("team", :refused_elsewhere), :answer(:refused_for_everyone("phone", declined))]
  expect call.report(2s, "team", :accepted("1")) == [:hang_up(picked_up("team"))]
}

test "no refusal undoes an acceptance" {
  var call = ring_all(["desk", "phone"])
  _ = call.report(1s, "desk", :accepted("1"))
  from = each("desk", "phone")
  expect call.report(2s, from, each(:refused(busy), :refused_for_everyone(busy))) == []
  expect call.answer() == :accepted(picked_up("desk"))
  expect statuses_of(call) == [:won, :canceled(:accepted_elsewhere)]
}

test "the caller hears the more useful of any two refusals, whichever came first" {
  expect most_useful_first.size == Reason.all.size
  destinations = each(["good", "poor"], ["poor", "good"])
  replies = each(["good", "poor"], ["poor", "good"])
  for at, better in most_useful_first {
    for worse in most_useful_first[at + 1..] {
      var call = ring_all(destinations)
      for from in replies {
        reason = if from == "good" { better } else { worse }
        _ = call.report(1s, from, :refused(Refusal { reason, detail: "from {from}" }))
      }

      expect call.answer() == :refused("good", Refusal { reason: better, detail: "from good" })
    }
  }
}

test "a tie goes to the destination that's first in the plan" {
  var call = ring_all(["desk", "phone"])
  for from in each(["desk", "phone"], ["phone", "desk"]) {
    _ = call.report(1s, from, :refused(busy))
  }

  expect call.answer() == :refused("desk", busy)
}

test "a destination's first refusal stands, but it may still accept" {
  var call = ring_all(["desk", "phone"])
  _ = call.report(1s, "desk", :refused(declined))
  expect call.report(2s, "desk", :refused(busy)) == []
  expect call.branch("desk")?.status == :refused(declined)
  _ = call.report(3s, "desk", :accepted("1"))
  expect call.answer() == :accepted(picked_up("desk"))
}

test "a refusal for everyone stops the later stages, even if it crosses a timeout" {
  var call = start(stages)
  _ = call.advance(each(10s, 15s))
  expect call.report(16s, "desk", :refused_for_everyone(declined))
    == [:cancel("phone", :refused_elsewhere), :answer(:refused_for_everyone("desk", declined))]
  expect call.advance(30s) == []
  expect call.branch("ann")?.status == :skipped
}

test "the refusal that confirms a cancellation isn't offered to the caller" {
  var call = start(stages)
  _ = call.advance(15s)
  _ = call.report(16s, "desk", :refused(busy))
  _ = call.advance(1m)
  expect call.answer() == :refused("desk", no_answer)
}
