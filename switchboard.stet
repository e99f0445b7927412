// Keeps the branches and the final answer. Only this module can change those or issue an action, so
// the call's rules hold whatever the code around it asks for.

import ./changes {
  adds_no_branch, cancels_all, cancels_exactly, invites_nobody, keeps_histories, moves,
  moves_nobody, stopped,
}
import ./history { Entry, Event, Forward, Status }
import ./messages { Acceptance, Action, Answer, CancelCause, Report }
import ./plans { TimeLimit }
import ./refusals { Reason, Refusal }
import ./roster { Roster }

// What leads to an invitation, other than a stage. A redirect names its sender.
pub type InviteCause = redirect(Str) | request | fallback(Reason)

pub type Switchboard {
  pub readonly now: Duration = 0s,
  pub readonly roster: Roster = Roster.new(),
  pub readonly answer: Answer? = none,
  pub readonly outbox: List<Action> = [],
  pub readonly taken: ProofOnly<List<Action>> = proof_only([]),
  // When each invited destination's time to ring is up, or none if it has no limit.
  pub readonly rings_until: ProofOnly<SpecMap<Text, Duration?>> = proof_only(SpecMap()),
}
  // The caller is sent the final answer once, and no other.
  claim @issued().count(action => action is :answer(_)) == if @answer is none { 0 } else { 1 }
  claim if @answer is some(answer) { @issued().has(:answer(answer)) }
  claim every action in @issued() {
    if action is :answer(answer) { @answer == answer }
  }

  // Only hang-ups come after it.
  claim every later in 0..@issued().size {
    every at in 0..later {
      if @issued()[at] is :answer(_) { @issued()[later] is :hang_up(_) }
    }
  }

  // No destination is invited twice.
  claim every destination: Text {
    invitations(@issued(), destination) == if @was_invited(destination) { 1 } else { 0 }
  }

  // No destination is canceled twice, or before it's invited, and a cancellation ends its branch.
  claim every destination: Text {
    has_ended = @was_invited(destination) and not @is_open(destination)
    cancellations(@issued(), destination) <= if has_ended { 1 } else { 0 }
  }

  // Only an acceptance that has lost is hung up.
  claim every action in @issued() {
    if action is :hang_up(loser) { @answer is not none and @answer != :accepted(loser) }
  }

  // Once the caller has an answer, nobody is left ringing or waiting.
  claim if @answer is not none {
    every destination: Text { not @is_open(destination) }
  }

  // A destination's time to ring runs from the invitation that's in its history. That's why no
  // method lets its caller choose an event to record.
  claim every destination: Text {
    (@rings_until.get(destination) is not none) == @was_invited(destination)
  }

  claim every destination: Text {
    if @roster.branches.get(destination) is some(branch) {
      shows_invitation(branch.history, branch.ring_for, @rings_until.get(destination))
    }
  }

  // Nothing that's in a history is ever changed or lost.
  claim every method { keeps_histories(old self, self) }

// Every action so far, in order.
pub spec fn Switchboard.issued(self) -> [Action] { @taken + @outbox }

pub spec fn Switchboard.history(self, destination: Str) -> [Entry] {
  if @roster.branches.get(destination) is some(branch) { branch.history } else { [] }
}

pub spec fn Switchboard.is_open(self, destination: Str) -> Bool {
  @status(destination) is some(:waiting | :ringing)
}

// When a destination's time to ring would be up, if it were invited now.
pub spec fn Switchboard.time_up(self, destination: Str) -> Duration? {
  @now + try @roster.branches.get(destination)?.ring_for
}

pub spec fn Switchboard.has_rung_out(self, destination: Text, by: Duration) -> Bool {
  @rings_until.get(destination) is some(some(at)) and at <= by
}

// Whether a history has an invitation just if there has been one, at the time that `ring_for` ran
// from.
spec fn shows_invitation(history: [Entry], ring_for: TimeLimit?, rings_until: Duration??) -> Bool {
  opaque
  end = rings_until else return every entry in history { entry.event is not :invited }
  (any entry in history { entry.event is :invited }) and every entry in history {
    if entry.event is :invited {
      end == if ring_for is some(limit) { entry.at + limit } else { none }
    }
  }
}

pub spec fn invitations(actions: [Action], destination: Str) -> Int {
  actions.count(action => action is :invite(invited) and invited == destination)
}

pub spec fn cancellations(actions: [Action], destination: Str) -> Int {
  actions.count(action => action is :cancel(canceled, _) and canceled == destination)
}

pub fn Switchboard.new() -> Switchboard { Switchboard {} }

pub fn Switchboard.status(self, destination: Str) -> Status? {
  @roster.branches.get(destination)?.status
}

pub fn Switchboard.was_invited(self, destination: Str) -> Bool {
  @status(destination) is some(status) and status is not :waiting and status is not :skipped
}

// Whether somebody has been invited, and nobody is ringing any more.
pub fn Switchboard.has_fallen_silent(self) -> Bool {
  claim if result {
    any destination: Text { @status(destination) is not (none | some(:waiting)) }
  }

  spec first = @roster.branches.values().first_where(branch => branch.status is not :waiting)

  // This names a destination for the `any`.
  prove if first is some(branch) { @status(branch.destination) == branch.status }
  @roster.ringing == 0 and @roster.waiting < @roster.branches.size
}

pub fn Switchboard.is_ringing(self) -> Bool {
  claim result == any destination: Text { @status(destination) == :ringing }

  spec first = @roster.branches.values().first_where(branch => branch.status is :ringing)

  // This names a destination for the `any`.
  prove if first is some(branch) { @status(branch.destination) == :ringing }
  @roster.ringing > 0
}

// Reports may be stamped by several tasks and arrive out of order, so time never moves back.
pub fn Switchboard.set_time(edit self, now: Duration) { @now = max(@now, now) }

// Returns the actions that were issued since this was last called.
pub fn Switchboard.take_actions(edit self) -> List<Action> {
  @taken = proof_only(@taken + @outbox)
  replace(edit @outbox, [])
}

// Adds a branch that waits to be invited, unless the destination has one already.
pub fn Switchboard.add(edit self, destination: Str, ring_for: TimeLimit?) {
  require @answer is none
  claim moves(old self, self, destination, to: (old self).status(destination) else :waiting)
  claim @roster.branches.size <= old @roster.branches.size + 1

  @roster.add(destination, ring_for)
}

pub fn Switchboard.record_report(edit self, from: Str, report: Report) {
  require @roster.branches.has(from)
  claim moves_nobody(old self, self)
  claim @history(from) == (old self).history(from) + [Entry { at: @now, event: :reported(report) }]

  @roster.record(from, @now, :reported(report))
}

// Records what became of each target. It looks the sender up only once, however many there are.
pub fn Switchboard.record_forwards(edit self, from: Str, targets: [Text], forwards: [Forward]) {
  require @roster.branches.has(from) and forwards.size == targets.size
  claim moves_nobody(old self, self)

  entries = List.filled_by(targets.size, i => Entry {
    at: @now,
    event: :forwarded_to(targets[i], forwards[i]),
  })

  @roster.record_all(from, entries)
}

// Records why a destination is about to be invited.
pub fn Switchboard.record_cause(edit self, destination: Str, cause: InviteCause) {
  require @roster.branches.has(destination)
  claim moves_nobody(old self, self)
  claim @history(destination)
    == (old self).history(destination) + [Entry { at: @now, event: cause.event() }]

  @roster.record(destination, @now, cause.event())
}

fn InviteCause.event(self) -> Event {
  match self {
    :redirect(sender) => :forwarded_from(sender)
    :request => :rung_on_request
    :fallback(reason) => :last_resort(reason)
  }
}

// Invites a destination, if it's still waiting, and returns whether it was.
pub fn Switchboard.invite(edit self, destination: Str) -> Bool {
  claim result == ((old self).status(destination) == :waiting)
  claim if result {
    moves(old self, self, destination, to: :ringing)
      and @outbox == old @outbox + [:invite(destination)]
  } else {
    identical(self, old self)
  }

  claim if result {
    @rings_until.get(destination) == some(@time_up(destination)) and every other: Text {
      other == destination or @rings_until.get(other) == (old @rings_until).get(other)
    }
  }

  if @status(destination) != :waiting { return false }
  @rings_until = proof_only(@rings_until.with_entry(destination, @time_up(destination)))
  @roster.set_status(destination, :ringing)
  @outbox.push(:invite(destination))
  @roster.record(destination, @now, :invited)
  true
}

// Withdraws an invitation, if it's still ringing.
pub fn Switchboard.cancel(edit self, destination: Str, cause: CancelCause) {
  claim if (old self).status(destination) == :ringing {
    moves(old self, self, destination, to: :canceled(cause))
      and @outbox == old @outbox + [:cancel(destination, cause)]
  } else {
    identical(self, old self)
  }

  if @status(destination) != :ringing { return }
  @roster.set_status(destination, :canceled(cause))
  @outbox.push(:cancel(destination, cause))
  @roster.record(destination, @now, :canceled(cause))
}

// Withdraws every invitation that's still ringing. It only visits the branches if there is one.
pub fn Switchboard.cancel_all(edit self, cause: CancelCause) {
  claim cancels_exactly(old self, self, @outbox)
  claim every other: Text {
    was = (old self).status(other)
    @status(other) == if was == :ringing { :canceled(cause) } else { was }
  }

  if not @is_ringing() { return }
  destinations = @roster.branches.keys()
  for at, destination in destinations {
    invariant every other: Text {
      was = (old self).status(other)
      @status(other) == was or (was == :ringing and @status(other) == :canceled(cause))
    }

    invariant cancels_exactly(old self, self, @outbox) and keeps_histories(old self, self)
    invariant every other: Text {
      if @status(other) == :ringing { destinations[at..].has(other) }
    }

    @cancel(destination, cause)
  }
}

fn Switchboard.skip(edit self, destination: Str) {
  claim if (old self).status(destination) == :waiting {
    moves(old self, self, destination, to: :skipped)
  } else {
    identical(self, old self)
  }

  if @status(destination) != :waiting { return }
  @roster.set_status(destination, :skipped)
  @roster.record(destination, @now, :skipped)
}

// Ends one branch, if it's still ringing.
pub fn Switchboard.refuse(edit self, destination: Str, refusal: Refusal) {
  claim if (old self).status(destination) == :ringing {
    moves(old self, self, destination, to: :refused(refusal))
  } else {
    identical(self, old self)
  }

  if @status(destination) == :ringing { @roster.set_status(destination, :refused(refusal)) }
}

// Ends a branch that others carry on for, if it's still ringing.
pub fn Switchboard.hand_over(edit self, destination: Str) {
  claim if (old self).status(destination) == :ringing {
    moves(old self, self, destination, to: :redirected)
  } else {
    identical(self, old self)
  }

  if @status(destination) == :ringing { @roster.set_status(destination, :redirected) }
}

pub fn Switchboard.refuse_for_everyone(edit self, destination: Str, refusal: Refusal) {
  require @was_invited(destination)
  claim @answer == (old @answer else :refused_for_everyone(destination, refusal))
  claim invites_nobody(old self, self)
  claim cancels_all(old self, @outbox, :refused_elsewhere, apart_from: destination)
  claim cancels_exactly(old self, self, @outbox) and adds_no_branch(old self, self)
  claim if old @answer is none { @status(destination) == :refused(refusal) }

  if @answer is not none { return }
  @roster.set_status(destination, :refused(refusal))
  @finish(:refused_for_everyone(destination, refusal), :refused_elsewhere)
}

// An acceptance wins if the caller is still waiting. Otherwise it's hung up, unless it only repeats
// the winner's.
pub fn Switchboard.accept(edit self, acceptance: Acceptance) {
  require @was_invited(acceptance.destination)
  claim @answer == (old @answer else :accepted(acceptance)) and invites_nobody(old self, self)
  claim @answer == :accepted(acceptance) or @outbox.has(:hang_up(acceptance))
  claim cancels_all(old self, @outbox, :accepted_elsewhere, apart_from: acceptance.destination)
  claim cancels_exactly(old self, self, @outbox) and adds_no_branch(old self, self)
  claim if old @answer is none { @status(acceptance.destination) == :won }

  Acceptance { destination, session } = acceptance
  if @answer is none {
    @roster.set_status(destination, :won)
    @roster.record(destination, @now, :won(session))
    @finish(:accepted(acceptance), :accepted_elsewhere)
  } else if @answer != :accepted(acceptance) {
    if @status(destination) != :won { @roster.set_status(destination, :hung_up) }
    @outbox.push(:hang_up(acceptance))
    @roster.record(destination, @now, :hung_up(session))
  }
}

// Stops every branch that's still ringing or waiting, and answers the caller.
pub fn Switchboard.finish(edit self, answer: Answer, cause: CancelCause) {
  require @answer is none
  claim @answer == answer and invites_nobody(old self, self)
  claim cancels_all(old self, @outbox, cause, apart_from: none)
  claim cancels_exactly(old self, self, @outbox)
  claim every other: Text { @status(other) == stopped((old self).status(other), cause) }

  destinations = @roster.branches.keys()
  for at, destination in destinations {
    invariant every other: Text {
      was = (old self).status(other)
      @status(other) == was or @status(other) == stopped(was, cause)
    }

    invariant cancels_exactly(old self, self, @outbox) and keeps_histories(old self, self)
    invariant every other: Text {
      if @is_open(other) { destinations[at..].has(other) }
    }

    @cancel(destination, cause)
    @skip(destination)
  }

  @answer = answer
  @outbox.push(:answer(answer))
}
