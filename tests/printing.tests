import ringing { Acceptance, Action, Answer, Call, Event, Plan, Report, Target }
import ./helpers { printed_events }

test "an empty session is left out of the log" {
  targets: List<Target> = [
    Target { destination: "desk", ring_for: 15s },
    Target { destination: "team", delay: 60s },
    Target { destination: "phone" },
  ]
  var call = Call.new(Plan { targets, give_up_after: 45s, keep_delays: true })
  _ = call.advance(0s)
  var actions = call.report(1s, "desk", :accepted(""))
  actions += call.report(2s, "phone", :accepted(""))
  expect actions.map(action => "{action}")
    == ["cancel phone (accepted_elsewhere)", "answer the caller: accepted by desk", "hang up phone"]
  expect printed_events(call, "desk") == ["invited", "accepts", "won"]
  expect printed_events(call, "phone")
    == ["invited", "canceled (accepted_elsewhere)", "accepts", "hung up"]
}

test "whatever names a session ends with it, or reads whole without it" (name: Text, drawn: Text) {
  session = each("", " ", " on ", drawn)
  acceptance = Acceptance { destination: name, session }
  ending = if session == "" { "" } else { " on {session}" }
  expect "{acceptance}" == "{name}{ending}"
  expect "{Report.accepted(session)}" == "accepts{ending}"
  expect "{Answer.accepted(acceptance)}" == "accepted by {name}{ending}"
  expect "{Action.answer(:accepted(acceptance))}" == "answer the caller: accepted by {name}{ending}"
  expect "{Action.hang_up(acceptance)}" == "hang up {name}{ending}"
  expect "{Event.reported(:accepted(session))}" == "accepts{ending}"
  expect "{Event.won(session)}" == "won{ending}"
  expect "{Event.hung_up(session)}" == "hung up{ending}"
}

test "a redirect or progress with nothing in it still reads whole" {
  expect "{Report.redirected([])}" == "redirects to nobody"
  expect "{Report.redirected(["home", "car"])}" == "redirects to home, car"
  expect "{Report.progress("")}" == "reports progress"
  expect "{Report.progress("ringing")}" == "reports ringing"
  expect "{Event.reported(:redirected([]))}" == "redirects to nobody"
  expect "{Event.reported(:progress(""))}" == "reports progress"
}
