// How reports, actions, answers and events print.

import ringing { Acceptance, Action, Answer, Event, NotInvited, Plan, Refusal, Report, Target }
import ./helpers { busy, choosy_plan, picked_up, printed_events, ring_all, start_plan }

const hostile = "\u{0}\r\n\u{1b}\u{7f}\u{85}\u{2028}\u{2029} \\ é\u{202e}"

// How a destination, a session or news should print.
fn in_log(text: Str) -> Text {
  text.char_list()
    .map(char => {
      code = Int(char)
      is_kept = 32 <= code < 127 or 160 <= code < 8232 or code > 8233
      if is_kept { "{char}" } else { `\u{` + code.to_radix(16) + `}` }
    })
    .join("")
}

test "an empty session is left out of the log" {
  targets: List<Target> = [
    Target { destination: "desk", ring_for: 15s },
    Target { destination: "team", delay: 60s },
    Target { destination: "phone" },
  ]
  var call = start_plan(Plan { targets, give_up_after: 45s, keep_delays: true })
  var actions = call.report(1s, "desk", :accepted(""))
  actions += call.report(2s, "phone", :accepted(""))
  expect actions.map(action => "{action}")
    == ["cancel phone (accepted_elsewhere)", "answer the caller: accepted by desk", "hang up phone"]
  expect printed_events(call, "desk") == ["invited", "accepts", "won"]
  expect printed_events(call, "phone")
    == ["invited", "canceled (accepted_elsewhere)", "accepts", "hung up"]
}

test "whatever names a session ends with it, or reads whole without it" (stem: Text, drawn: Text) {
  name = each(stem, "{hostile}{stem}")
  session = each("", " ", " on ", drawn, "{drawn}{hostile}")
  acceptance = Acceptance { destination: name, session }
  who = in_log(name)
  ending = if session == "" { "" } else { " on {in_log(session)}" }
  expect "{acceptance}" == "{who}{ending}"
  expect "{Report.accepted(session)}" == "accepts{ending}"
  expect "{Answer.accepted(acceptance)}" == "accepted by {who}{ending}"
  expect "{Action.answer(:accepted(acceptance))}" == "answer the caller: accepted by {who}{ending}"
  expect "{Action.hang_up(acceptance)}" == "hang up {who}{ending}"
  expect "{Event.reported(:accepted(session))}" == "accepts{ending}"
  expect "{Event.won(session)}" == "won{ending}"
  expect "{Event.hung_up(session)}" == "hung up{ending}"
}

test "a redirect or progress with nothing in it still reads whole" {
  expect "{Report.redirected([])}" == "redirects to nobody"
  expect "{Report.redirected(["home", "car"])}" == "redirects to home, car"
  expect "{Report.progress("")}" == "reports progress"
  expect "{Report.progress("ringing")}" == "reports ringing"
  expect "{Event.reported(:redirected([]))}" == "redirects to nobody"
  expect "{Event.reported(:progress(""))}" == "reports progress"
}

test "a destination can't forge a line in the log, and its name is handed over as it came" {
  var call = start_plan(choosy_plan)
  actions = call.report(1s, "desk", :redirected(["home\nboss"]))
  expect actions == [:invite("home\nboss")]
  expect "{actions[0]}" == `invite home\u{a}boss`
}

test "news can't forge a line in the log, and is kept as it came" {
  var call = start_plan(choosy_plan)
  report = Report.progress("café\u{0}\u{2028}")
  _ = call.report(1s, "desk", report)
  expect call.branch("desk")?.history.last()?.event == :reported(report)
  expect printed_events(call, "desk").last() == `reports café\u{0}\u{2028}`
}

test "a session can't forge a line in the log, and is handed over as it came" {
  var call = start_plan(choosy_plan)
  answer = call.report(1s, "mobile", :accepted("a\rb"))[1]
  expect answer == :answer(:accepted(picked_up("mobile", "a\rb")))
  expect "{answer}" == `answer the caller: accepted by mobile on a\u{d}b`
}

test "a stranger's name can't forge a line in the log, and is handed over as it came" {
  var call = start_plan(choosy_plan)
  expect call.report(1s, "x\u{1b}y", :accepted("")) fails NotInvited { destination: "x\u{1b}y" }
  expect "{NotInvited { destination: "x\u{1b}y" }}"
    == `a report came from x\u{1b}y, which wasn't invited`
}

test "destinations and news are escaped in every message that has no session" (drawn: Text) {
  text = each("x{drawn}", "{drawn}{hostile}{drawn}")
  shown = in_log(text)
  expect "{Report.progress(text)}" == "reports {shown}"
  expect "{Report.redirected([text, "", text])}" == "redirects to {shown}, , {shown}"
  expect "{Action.invite(text)}" == "invite {shown}"
  expect "{Action.cancel(text, :timed_out)}" == "cancel {shown} (timed_out)"
  expect "{Action.answer(:refused(text, busy))}" == "answer the caller: refused by {shown} (busy)"
  expect "{Answer.refused_for_everyone(text, busy)}" == "refused for everyone by {shown} (busy)"
  expect "{Event.forwarded_from(text)}" == "forwarded from {shown}"
  expect "{Event.forwarded_to(text, :held)}" == "forward to {shown}: held"
  expect "{Event.reported(:progress(text))}" == "reports {shown}"
  expect "{NotInvited { destination: text }}" == "a report came from {shown}, which wasn't invited"
}

test "of all the characters there are, just controls and separators are escaped" {
  for code in 0..=0x10_ffff {
    char = Char.of(u32(code)) else continue
    expect "{picked_up("{char}", "")}" == in_log("{char}")
  }
}

test "a printed refusal leaves out its detail" {
  var call = ring_all(["desk"])
  refusal = Refusal { reason: :needs_credentials, detail: "nonce=1234" }
  actions = call.report(1s, "desk", :refused(refusal))
  expect "{actions[0]}" == "answer the caller: refused by desk (needs_credentials)"
}
