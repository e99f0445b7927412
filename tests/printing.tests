import ringing { Acceptance, Action, Answer, Call, Event, NotInvited, Plan, Report, Target }
import ./helpers { choosy_plan, picked_up, printed_events, start_plan }

test "an empty session is left out of the log" {
  targets: List<Target> = [
    Target { destination: "desk", ring_for: 15s },
    Target { destination: "team", delay: 60s },
    Target { destination: "phone" },
  ]
  var call = Call.new(Plan { targets, give_up_after: 45s, keep_delays: true })
  _ = call.advance(0s)
  var actions = call.report(1s, "desk", :accepted(""))
  actions += call.report(2s, "phone", :accepted(""))
  expect actions.map(action => "{action}")
    == ["cancel phone (accepted_elsewhere)", "answer the caller: accepted by desk", "hang up phone"]
  expect printed_events(call, "desk") == ["invited", "accepts", "won"]
  expect printed_events(call, "phone")
    == ["invited", "canceled (accepted_elsewhere)", "accepts", "hung up"]
}

test "whatever names a session ends with it, or reads whole without it" (name: Text, drawn: Text) {
  session = each("", " ", " on ", drawn)
  acceptance = Acceptance { destination: name, session }
  ending = if session == "" { "" } else { " on {session}" }
  expect "{acceptance}" == "{name}{ending}"
  expect "{Report.accepted(session)}" == "accepts{ending}"
  expect "{Answer.accepted(acceptance)}" == "accepted by {name}{ending}"
  expect "{Action.answer(:accepted(acceptance))}" == "answer the caller: accepted by {name}{ending}"
  expect "{Action.hang_up(acceptance)}" == "hang up {name}{ending}"
  expect "{Event.reported(:accepted(session))}" == "accepts{ending}"
  expect "{Event.won(session)}" == "won{ending}"
  expect "{Event.hung_up(session)}" == "hung up{ending}"
}

test "a redirect or progress with nothing in it still reads whole" {
  expect "{Report.redirected([])}" == "redirects to nobody"
  expect "{Report.redirected(["home", "car"])}" == "redirects to home, car"
  expect "{Report.progress("")}" == "reports progress"
  expect "{Report.progress("ringing")}" == "reports ringing"
  expect "{Event.reported(:redirected([]))}" == "redirects to nobody"
  expect "{Event.reported(:progress(""))}" == "reports progress"
}

test "a destination can't forge a line in the log, and its name is handed over as it came" {
  var call = start_plan(choosy_plan)
  actions = call.report(1s, "desk", :redirected(["home\nboss"]))
  expect actions == [:invite("home\nboss")]
  expect "{actions[0]}" == `invite home\u{a}boss`
}

test "nor can its news" {
  var call = start_plan(choosy_plan)
  report = Report.progress("café\u{0}\u{2028}")
  _ = call.report(1s, "desk", report)
  expect call.branch("desk")?.history.last()?.event == :reported(report)
  expect printed_events(call, "desk").last() == `reports café\u{0}\u{2028}`
}

test "nor can its session" {
  var call = start_plan(choosy_plan)
  answer = call.report(1s, "mobile", :accepted("a\rb"))[1]
  expect answer == :answer(:accepted(picked_up("mobile", "a\rb")))
  expect "{answer}" == `answer the caller: accepted by mobile on a\u{d}b`
}

test "nor can a stranger" {
  var call = start_plan(choosy_plan)
  expect call.report(1s, "x\u{1b}y", :accepted("")) fails NotInvited { destination: "x\u{1b}y" }
  expect "{NotInvited { destination: "x\u{1b}y" }}"
    == `a report came from x\u{1b}y, which wasn't invited`
}
