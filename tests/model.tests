// A slow, plain version of a call. It shares the package's types, and none of its code.

import ringing {
  Acceptance, Action, Answer, Branch, CancelCause, Entry, Event, Forward, Plan, Reason, Refusal,
  Report, Status,
}
import ./helpers { most_useful_first }

type Phase =
  | waiting(Duration)
  // A target that was still waiting when the search ended.
  | passed_over
  // A last resort that's waiting, with the reasons that it covers.
  | in_reserve(List<Reason>)
  | ringing(Duration)
  | over(Status)

type Line {
  name: Text,
  ring_for: ringing.TimeLimit?,
  phase: Phase,
  sent_to: List<Text> = [],
  history: List<Entry> = [],
}

pub type Model {
  plan: Plan,
  search_ends: Duration,
  lines: List<Line> = [],
  now: Duration = 0s,
  added: Int = 0,
  pub answer: Answer? = none,
  pub reason: Reason? = none,
  pub actions: List<Action> = [],
}

const no_answer = Refusal { reason: :no_answer }

pub fn Model.new(plan: Plan) -> Model {
  var model = Model { plan, search_ends: plan.give_up_after }
  for target in plan.targets.sorted_by(target => target.delay) {
    if model.find(target.destination) is not none { continue }
    model.lines.push(Line {
      name: target.destination,
      ring_for: target.ring_for,
      phase: :waiting(target.delay),
    })
  }

  for resort in plan.last_resorts {
    if model.find(resort.destination) is not none { continue }
    if plan.fall_back_after is some(at) { model.search_ends = min(at, model.search_ends) }
    model.lines.push(Line {
      name: resort.destination,
      ring_for: resort.ring_for,
      phase: :in_reserve(resort.covers),
    })
  }

  model
}

pub fn Model.next_due(self) -> Duration? {
  if @answer is not none { return none }
  if not @is_worth_waiting() { return @now }
  var times = @lines.filter_map(line => line.due())
  times.push(@plan.give_up_after)
  if @reason is none { times.push(@search_ends) }
  times.min()
}

pub fn Model.branches(self) -> List<Branch> {
  @lines.map(line => Branch {
    destination: line.name,
    ring_for: line.ring_for,
    status: line.status(),
    history: line.history,
  })
}

pub fn Model.advance(edit self, now: Duration) {
  @now = max(@now, now)
  if @answer is not none { return }
  if @now >= @plan.give_up_after { return @give_up() }
  if @is_search_overdue() { return @fall_back() }

  for line in @lines.sorted_by(line => (line.due() else 0s, line.name[..])) {
    if line.phase is :ringing(_) and line.due() is some(at) and at <= @now {
      @cancel(line.name, :timed_out)
    }
  }

  is_silent = not @actions.is_empty() and not @lines.any(line => line.phase is :ringing(_))
  if is_silent
      and not @plan.keep_delays
      and @lines.filter_map(line => line.due()).min() is some(next) {
    saved = max(next - @now, 0s)
    for edit line in @lines {
      if line.phase is :waiting(at) { line.phase = :waiting(at - saved) }
    }
  }

  for line in copy @lines {
    if line.phase is :waiting(at) and at <= @now { @invite(line.name) }
  }

  if not @is_worth_waiting() { @fall_back() }
}

pub fn Model.report(edit self, now: Duration, from: Str, report: Report) {
  @now = max(@now, now)
  is_ringing = @find(from)?.phase is some(:ringing(_))
  @note(from, :reported(report))
  match report {
    :accepted(session) => {
      acceptance = Acceptance { destination: from, session }
      if @answer is none {
        @set_phase(from, :over(:won))
        @note(from, :won(session))
        @end(:accepted(acceptance), :accepted_elsewhere)
      }

      if @answer != :accepted(acceptance) { @hang_up(acceptance) }
    }
    :refused_for_everyone(refusal) if @answer is none => {
      @set_phase(from, :over(:refused(refusal)))
      @end(:refused_for_everyone(from, refusal), :refused_elsewhere)
    }
    :refused(refusal) if is_ringing => @set_phase(from, :over(:refused(refusal)))
    :redirected(targets) if is_ringing => {
      refused = @follow(from, targets).map(reason => Status.refused(Refusal { reason }))
      @set_phase(from, :over(refused else :redirected))
    }
    else => {}
  }

  @advance(now)
}

pub fn Model.ring(edit self, now: Duration, name: Str, ring_for: ringing.TimeLimit?) {
  @now = max(@now, now)
  if @answer is none and @now < @plan.give_up_after and not @is_search_overdue() {
    if @find(name) is none { @lines.push(Line { name, ring_for, phase: :waiting(@now) }) }
    if @find(name)?.phase is some(:waiting(_) | :passed_over) {
      @note(name, :rung_on_request)
      @invite(name)
    }
  }

  @advance(now)
}

pub fn Model.abandon(edit self, now: Duration) {
  @now = max(@now, now)
  @end(:abandoned, :abandoned)
}

fn Model.is_search_overdue(self) -> Bool { @reason is none and @now >= @search_ends }

fn Model.is_worth_waiting(self) -> Bool {
  @lines.any(line => match line.phase {
    :ringing(_) => true
    :waiting(until) => until < @search_ends
    :passed_over | :in_reserve(_) | :over(_) => false
  })
}

fn Model.end(edit self, answer: Answer, cause: CancelCause) {
  if @answer is not none { return }
  for line in copy @lines {
    match line.phase {
      :ringing(_) => @cancel(line.name, cause)
      :waiting(_) | :passed_over | :in_reserve(_) => {
        @set_phase(line.name, :over(:skipped))
        @note(line.name, :skipped)
      }
      :over(_) => {}
    }
  }

  @answer = answer
  @actions.push(:answer(answer))
}

// Returns the reason, if the redirect counts as a refusal.
fn Model.follow(edit self, from: Str, targets: [Text]) -> Reason? {
  if @now >= @plan.give_up_after or @is_search_overdue() { return :no_answer }
  if @find(from)?.due() is some(at) and at <= @now { return :no_answer }
  if targets.is_empty() { return :not_found }

  onward = targets.filter(target => not @leads_to(target, from))
  for name in targets {
    forward = if onward.has(name) { @forward(from, name) } else { Forward.looped }
    @note(from, :forwarded_to(name, forward))
  }

  counted = targets.filter(name => @actions.has(:invite(name)))
  for edit line in @lines {
    if line.name == from { line.sent_to = counted }
  }

  if targets.any(name => @is_in_reserve(name)) { return :no_answer }
  if onward.any(name => @actions.has(:invite(name))) { return none }
  if onward.size < targets.size { :forwarding_loop } else { :forwarding_limit }
}

fn Model.forward(edit self, from: Str, name: Str) -> Forward {
  if @is_in_reserve(name) { return :held }
  if @find(name) is none {
    if @plan.max_unplanned == Size(@added) { return :over_limit }
    @added += 1
    @lines.push(Line { name, ring_for: @find(from)?.ring_for, phase: :waiting(@now) })
  }

  if @actions.has(:invite(name)) { return :already_invited }
  @note(name, :forwarded_from(from))
  @invite(name)
  :invited
}

fn Model.leads_to(self, start: Str, goal: Str) -> Bool {
  var reached = Set<Text>()
  reached.add(start)
  for _ in @lines {
    for line in @lines {
      if reached.has(line.name) { reached.extend(line.sent_to) }
    }
  }

  reached.has(goal)
}

fn Model.fall_back(edit self) {
  reason = @reason else if @most_useful() is :refused(_, best) { best.reason } else { :unavailable }
  next = @lines.first_where(line => line.phase is :in_reserve(covers) and covers.has(reason))
  name: Text = next?.name else return @give_up()

  for line in copy @lines {
    if line.phase is :ringing(_) { @cancel(line.name, :timed_out) }
  }

  // From now on, only a redirect can invite a target.
  for edit line in @lines {
    if line.phase is :waiting(_) { line.phase = :passed_over }
  }

  @reason = reason
  @note(name, :last_resort(reason))
  @invite(name)
}

fn Model.give_up(edit self) { @end(@most_useful(), :timed_out) }

fn Model.most_useful(self) -> Answer {
  for reason in most_useful_first {
    for line in @lines {
      if line.refusal() is some(refusal) and refusal.reason == reason {
        return :refused(line.name, refusal)
      }
    }
  }

  :nobody_invited
}

fn Model.invite(edit self, name: Str) {
  @actions.push(:invite(name))
  @set_phase(name, :ringing(@now))
  @note(name, :invited)
}

fn Model.cancel(edit self, name: Str, cause: CancelCause) {
  @actions.push(:cancel(name, cause))
  @set_phase(name, :over(:canceled(cause)))
  @note(name, :canceled(cause))
}

fn Model.hang_up(edit self, loser: Acceptance) {
  @actions.push(:hang_up(loser))
  has_won = @answer is some(:accepted(winner)) and winner.destination == loser.destination
  if not has_won { @set_phase(loser.destination, :over(:hung_up)) }
  @note(loser.destination, :hung_up(loser.session))
}

fn Model.note(edit self, name: Str, event: Event) {
  for edit line in @lines {
    if line.name == name { line.history.push(Entry { at: @now, event }) }
  }
}

fn Model.find(self, name: Str) -> Line? { @lines.first_where(line => line.name == name) }

fn Model.is_in_reserve(self, name: Str) -> Bool { @find(name)?.phase is some(:in_reserve(_)) }

fn Model.set_phase(edit self, name: Str, phase: Phase) {
  for edit line in @lines {
    if line.name == name { line.phase = phase }
  }
}

fn Line.due(self) -> Duration? {
  match @phase {
    :waiting(until) => until
    :ringing(since) => since + try @ring_for
    :passed_over | :in_reserve(_) | :over(_) => none
  }
}

fn Line.refusal(self) -> Refusal? {
  match @phase {
    :ringing(_) | :over(:canceled(_)) => no_answer
    :over(:refused(refusal)) => refusal
    else => none
  }
}

fn Line.status(self) -> Status {
  match @phase {
    :waiting(_) | :passed_over | :in_reserve(_) => :waiting
    :ringing(_) => :ringing
    :over(status) => status
  }
}
