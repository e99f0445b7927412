import ringing { Call, Plan, Target }
import ./helpers { history_of }

test "an empty session is left out of the log" {
  targets: List<Target> = [
    Target { destination: "desk", ring_for: 15s },
    Target { destination: "team", delay: 60s },
    Target { destination: "phone" },
  ]
  var call = Call.new(Plan { targets, give_up_after: 45s, keep_delays: true })
  _ = call.advance(0s)
  var actions = call.report(1s, "desk", :accepted(""))
  actions += call.report(2s, "phone", :accepted(""))
  expect actions.map(action => "{action}")
    == ["cancel phone (accepted_elsewhere)", "answer the caller: accepted by desk", "hang up phone"]
  expect printed_events(call, "desk") == ["invited", "accepts", "won"]
  expect printed_events(call, "phone")
    == ["invited", "canceled (accepted_elsewhere)", "accepts", "hung up"]
}

fn printed_events(call: Call, destination: Str) -> List<Text> {
  history_of(call, destination).map(((_, event)) => "{event}")
}
