// What goes into each branch's history.

import ringing { Plan, Report, Target }
import ./helpers { busy, declined, history_of, ring_all, start, start_plan, statuses_of }

const ordinary_reports: List<Report> = [:progress("ringing"), :redirected(["home"]), :refused(busy)]

test "a report is recorded after its branch has ended, and changes nothing" {
  var call = ring_all(["desk", "phone"])
  _ = call.report(1s, "desk", :refused(declined))
  late = each(ordinary_reports)
  expect call.report(2s, "desk", late) == []
  expect statuses_of(call) == [:refused(declined), :ringing]
  expect history_of(call, "desk")
    == [(0s, :invited), (1s, :reported(:refused(declined))), (2s, :reported(late))]
}

test "a report is recorded after the final answer, and changes nothing" {
  var call = ring_all(["desk", "phone"])
  _ = call.report(1s, "phone", :accepted("1"))
  late = each(ordinary_reports + [:refused_for_everyone(busy)])
  expect call.report(2s, "desk", late) == []
  expect statuses_of(call) == [:canceled(:accepted_elsewhere), :won]
  expect history_of(call, "desk")
    == [(0s, :invited), (1s, :canceled(:accepted_elsewhere)), (2s, :reported(late))]
}

test "a sender's history says what became of each destination that it named" {
  targets = ["desk", "phone"].map(destination => Target { destination })
  var call = start_plan(Plan { targets, give_up_after: 1m, max_unplanned: 1 })
  redirect = Report.redirected(["home", "car", "phone", "desk"])
  _ = call.report(1s, "desk", redirect)
  expect history_of(call, "desk") == [
    (0s, :invited),
    (1s, :reported(redirect)),
    (1s, :forwarded_to("home", :invited)),
    (1s, :forwarded_to("car", :over_limit)),
    (1s, :forwarded_to("phone", :already_invited)),
    (1s, :forwarded_to("desk", :looped)),
  ]
  expect call.branch("car") is none
}

test "a destination that refuses for everyone ends as refused, even if it had timed out" {
  var call = start([Target { destination: "desk", ring_for: 5s }, Target { destination: "phone" }])
  _ = call.advance(each(4s, 5s))
  _ = call.report(5s, "desk", :refused_for_everyone(declined))
  expect statuses_of(call) == [:refused(declined), :canceled(:refused_elsewhere)]
}

test "the histories say when the caller left" {
  var call = start([Target { destination: "desk" }, Target { destination: "phone", delay: 30s }])
  _ = call.abandon(7s)
  expect history_of(call, "desk") == [(0s, :invited), (7s, :canceled(:abandoned))]
  expect history_of(call, "phone") == [(7s, :skipped)]
}

test "the winner's history names the session that won, and those that were hung up" {
  var call = ring_all(["team"])
  _ = call.report(1s, "team", :accepted("ann"))
  _ = call.report(2s, "team", :accepted("bo"))
  _ = call.report(3s, "team", :accepted("ann"))
  expect history_of(call, "team") == [
    (0s, :invited),
    (1s, :reported(:accepted("ann"))),
    (1s, :won("ann")),
    (2s, :reported(:accepted("bo"))),
    (2s, :hung_up("bo")),
    (3s, :reported(:accepted("ann"))),
  ]
}
