// Calls that are made up at random or in every possible way.

import random { Rng }
import ringing {
  Acceptance, Action, Call, LastResort, NotInvited, Plan, Reason, Refusal, Report, Target,
}
import ./helpers { ring_all }
import ./model { Model }

// Generated lists of steps would mostly end the call at once, so these are drawn with weights.
test "random calls match the model, and harm nobody" (seed: u32) {
  var rng = random.new(seed)
  for _ in 0..20 { check_call(any_plan(edit rng), edit rng) }
}

test "random calls with last resorts match the model, and harm nobody" (seed: u32) {
  var rng = random.new(seed)
  for _ in 0..20 { check_call(any_plan_with_last_resorts(edit rng), edit rng) }
}

test "random calls that ring more destinations match the model, and harm nobody" (seed: u32) {
  var rng = random.new(seed)
  for _ in 0..10 {
    check_call(any_plan(edit rng), edit rng, has_requests: true)
    check_call(any_plan_with_last_resorts(edit rng), edit rng, has_requests: true)
  }
}

fn check_call(plan: Plan, edit rng: Rng, has_requests: Bool = false) {
  var call = Call.new(plan), model = Model.new(plan)
  var sent = List<Action>(), acceptances = List<Acceptance>(), now = 0s
  for _ in 0..40 {
    expect call.next_due() == model.next_due()
    now += (rng.below(4) - 1) * 1s
    from = any_name(edit rng)
    report = any_report(edit rng)
    if rng.below(100) == 0 {
      sent += call.abandon(now)
      model.abandon(now)
    } else if has_requests and rng.below(5) == 0 {
      ring_for = any_ring_for(edit rng)
      actions = call.ring(now, from, ring_for)
      check_cancels_no_more_than_advancing(actions, model, now)
      sent += actions
      model.ring(now, from, ring_for)
    } else if rng.below(4) == 0 {
      sent += call.advance(now)
      model.advance(now)
    } else if sent.has(:invite(from)) {
      sent += call.report(now, from, report)
      model.report(now, from, report)
      if report is :accepted(session) {
        acceptances.push(Acceptance { destination: from, session })
      }
    } else {
      expect call.report(now, from, report) fails NotInvited { .. }
    }

    expect sent == model.actions and call.answer() == model.answer
    expect call.branches() == model.branches() and call.fallback_reason() == model.reason
  }

  while call.next_due() is some(due) {
    actions = call.advance(due)
    model.advance(due)
    expect due <= plan.give_up_after and not actions.is_empty()
    sent += actions
  }

  expect sent == model.actions and call.branches() == model.branches()
  check_outcome(call, sent, acceptances)
  check_histories(call, sent)
  check_held_forwards_count(call)
  check_nobody_forwards_late(call)
}

// No branch sends the call anywhere once it has rung for its whole `ring_for`.
fn check_nobody_forwards_late(call: Call) {
  for branch in call.branches() {
    limit = branch.ring_for else continue
    invited = branch.history.first_where(entry => entry.event is :invited) else continue
    forwards = branch.history.filter(entry => entry.event is :forwarded_to(_, _))
    expect forwards.all(entry => entry.at - invited.at < limit)
  }
}

// Once somebody has asked for a last resort, no worse refusal can hide that from the caller.
fn check_held_forwards_count(call: Call) {
  entries = call.branches().flat_map(branch => branch.history)
  if entries.any(entry => entry.event is :forwarded_to(_, :held))
      and call.answer() is some(:refused(_, refusal)) {
    expect refusal.reason is :needs_credentials | :unsupported | :busy | :declined | :no_answer
  }
}

fn check_cancels_no_more_than_advancing(actions: [Action], take model: Model, now: Duration) {
  model.advance(now)
  expect actions.all(action => action is not :cancel(_, _) or model.actions.has(action))
}

fn check_outcome(call: Call, sent: [Action], acceptances: [Acceptance]) {
  answer = call.answer() else panic("the caller has no answer")
  expect sent.filter(action => action is :answer(_)) == [:answer(answer)]
  expect (answer is :nobody_invited | :abandoned) or sent.any(action => action is :invite(_))
  expect (answer is not :nobody_invited) or sent.size == 1

  losers = acceptances.filter(acceptance => answer != :accepted(acceptance))
  expect sent.filter(action => action is :hang_up(_)) == losers.map(loser => Action.hang_up(loser))

  invitations = sent.filter(action => action is :invite(_))
  expect Set.of(invitations).size == invitations.size
}

// Each history has exactly what was sent to its destination, and no branch is left open.
fn check_histories(call: Call, sent: [Action]) {
  expect sent.filter_map(addressee).all(name => call.branch(name) is not none)
  for branch in call.branches() {
    destination = branch.destination
    recorded = branch.history.filter_map(entry => match entry.event {
      :invited => some(Action.invite(destination))
      :canceled(cause) => some(Action.cancel(destination, cause))
      :hung_up(session) => some(Action.hang_up(Acceptance { destination, session }))
      else => none
    })

    expect recorded == sent.filter(action => addressee(action) == destination)
    expect branch.history.map(entry => entry.at).is_sorted()
    expect branch.status is not (:waiting | :ringing)
  }
}

fn addressee(action: Action) -> Text? {
  match action {
    :invite(destination) | :cancel(destination, _) => destination
    :hang_up(acceptance) => acceptance.destination
    :answer(_) => none
  }
}

test "however four destinations all redirect to each other, the caller hears of a loop" {
  names = ["a", "b", "c", "d"]
  for graph in 0..15.pow(4) {
    var call = ring_all(names)
    for at, from in names {
      subset = graph / 15.pow(at) % 15 + 1
      var targets = List<Text>()
      for bit, name in names {
        if ((subset >> bit) & 1) == 1 { targets.push(name) }
      }

      expect call.answer() is none
      _ = call.report(1s, from, :redirected(targets))
    }

    expect call.answer() is some(:refused(_, Refusal { reason: :forwarding_loop, .. }))
  }
}

fn any_name(edit rng: Rng) -> Text { "line {rng.below(6)}" }

fn any_ring_for(edit rng: Rng) -> ringing.TimeLimit? {
  if rng.below(2) == 0 { none } else { (rng.below(10) + 1) * 1s }
}

fn any_plan(edit rng: Rng) -> Plan {
  Plan {
    targets: List.filled_by(rng.below(6), _ => Target {
      destination: any_name(edit rng),
      delay: rng.below(4) * rng.below(3) * 2s,
      ring_for: any_ring_for(edit rng),
    }),
    give_up_after: (rng.below(30) + 1) * 1s,
    keep_delays: rng.below(3) == 0,
    max_unplanned: if rng.below(2) == 0 { none } else { rng.below(3) },
  }
}

fn any_plan_with_last_resorts(edit rng: Rng) -> Plan {
  plan = any_plan(edit rng)
  last_resorts = List.filled_by(rng.below(5) + 1, _ => LastResort {
    destination: any_name(edit rng),
    ring_for: any_ring_for(edit rng),
    covers: Reason.all.filter(_ => rng.below(4) > 0),
  })

  fall_back_after: ringing.Delay? = if rng.below(4) == 0 { none } else { rng.below(15) * 1s }
  Plan { ..plan, last_resorts, fall_back_after }
}

fn any_report(edit rng: Rng) -> Report {
  refusal = Refusal { reason: Reason.all[rng.below(Reason.all.size)], detail: "{rng.below(99)}" }
  match rng.below(20) {
    0 => :refused_for_everyone(refusal)
    1..=3 => :accepted("session {rng.below(2)}")
    4..=5 => :progress("ringing")
    6..=10 => :refused(refusal)
    else => :redirected(List.filled_by(rng.below(4), _ => any_name(edit rng)))
  }
}
