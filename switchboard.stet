// Keeps the branches and the final answer. Only this module can change those or issue an action, so
// the call's rules hold whatever the code around it asks for.

import ./history { Entry, Event, Status }
import ./messages { Acceptance, Action, Answer, CancelCause }
import ./plans { TimeLimit }
import ./refusals { Refusal }
import ./roster { Roster }

pub type Switchboard {
  pub readonly now: Duration = 0s,
  pub readonly roster: Roster = Roster.new(),
  pub readonly answer: Answer? = none,
  pub readonly outbox: List<Action> = [],
  pub readonly taken: ProofOnly<List<Action>> = proof_only([]),
}
  // The caller is sent the final answer once, and no other.
  claim @issued().count(action => action is :answer(_)) == if @answer is none { 0 } else { 1 }
  claim every action in @issued() {
    if action is :answer(answer) { @answer == answer }
  }

  // No destination is invited twice.
  claim every destination: Text {
    invitations(@issued(), destination) == if @was_invited(destination) { 1 } else { 0 }
  }

  // Only an acceptance that has lost is hung up.
  claim every action in @issued() {
    if action is :hang_up(loser) { @answer is not none and @answer != :accepted(loser) }
  }

  // Once the caller has an answer, nobody is left ringing or waiting.
  claim if @answer is not none {
    every destination: Text { not @is_open(destination) }
  }

// Every action so far, in order.
pub spec fn Switchboard.issued(self) -> [Action] { @taken + @outbox }

pub spec fn Switchboard.is_open(self, destination: Str) -> Bool {
  @status(destination) is some(:waiting | :ringing)
}

pub spec fn invitations(actions: [Action], destination: Str) -> Int {
  actions.count(action => action is :invite(invited) and invited == destination)
}

pub spec fn invites_nobody(before: Switchboard, after: Switchboard) -> Bool {
  every destination: Text {
    after.was_invited(destination) == before.was_invited(destination)
  }
}

pub spec fn ends_no_branch(before: Switchboard, after: Switchboard) -> Bool {
  every destination: Text {
    if before.is_open(destination) { after.is_open(destination) }
  }
}

// Whether everyone who was ringing, apart from one destination at most, is sent a cancellation.
pub spec fn cancels_all(
  before: Switchboard,
  actions: [Action],
  cause: CancelCause,
  apart_from: Str?,
) -> Bool {
  every destination: Text {
    if before.status(destination) == :ringing and apart_from != destination {
      actions.has(:cancel(destination, cause))
    }
  }
}

pub fn Switchboard.new() -> Switchboard { Switchboard {} }

pub fn Switchboard.status(self, destination: Str) -> Status? {
  @roster.branches.get(destination)?.status
}

pub fn Switchboard.was_invited(self, destination: Str) -> Bool {
  @status(destination) is some(status) and status is not :waiting and status is not :skipped
}

// Whether somebody has been invited, and nobody is ringing any more.
pub fn Switchboard.has_fallen_silent(self) -> Bool {
  @roster.ringing == 0 and @roster.waiting < @roster.branches.size
}

// Whether every branch has ended.
pub fn Switchboard.is_exhausted(self) -> Bool {
  claim if result {
    every destination: Text { not @is_open(destination) }
  }

  @roster.ringing == 0 and @roster.waiting == 0
}

// Reports may be stamped by several tasks and arrive out of order, so time never moves back.
pub fn Switchboard.set_time(edit self, now: Duration) { @now = max(@now, now) }

// Returns the actions that were issued since this was last called.
pub fn Switchboard.take_actions(edit self) -> List<Action> {
  @taken = proof_only(@taken + @outbox)
  replace(edit @outbox, [])
}

// Adds a branch that waits to be invited, unless the destination has one already.
pub fn Switchboard.add(edit self, destination: Str, ring_for: TimeLimit?) {
  require @answer is none

  @roster.add(destination, ring_for)
}

pub fn Switchboard.record(edit self, destination: Str, take event: Event) {
  require @roster.branches.has(destination)

  @roster.record(destination, Entry { at: @now, event })
}

// Invites a destination, if it's still waiting, and returns whether it was.
pub fn Switchboard.invite(edit self, destination: Str) -> Bool {
  if @status(destination) != :waiting { return false }
  @roster.set_status(destination, :ringing)
  @outbox.push(:invite(destination))
  @record(destination, :invited)
  true
}

// Withdraws an invitation, if it's still ringing.
pub fn Switchboard.cancel(edit self, destination: Str, cause: CancelCause) {
  if @status(destination) != :ringing { return }
  @roster.set_status(destination, :canceled(cause))
  @outbox.push(:cancel(destination, cause))
  @record(destination, :canceled(cause))
}

fn Switchboard.skip(edit self, destination: Str) {
  if @status(destination) != :waiting { return }
  @roster.set_status(destination, :skipped)
  @record(destination, :skipped)
}

// Ends one branch, if it's still ringing.
pub fn Switchboard.refuse(edit self, destination: Str, refusal: Refusal) {
  if @status(destination) == :ringing { @roster.set_status(destination, :refused(refusal)) }
}

// Ends a branch that others carry on for, if it's still ringing.
pub fn Switchboard.hand_over(edit self, destination: Str) {
  if @status(destination) == :ringing { @roster.set_status(destination, :redirected) }
}

pub fn Switchboard.refuse_for_everyone(edit self, destination: Str, refusal: Refusal) {
  require @was_invited(destination)
  claim @answer == (old @answer else :refused_for_everyone(destination, refusal))
  claim invites_nobody(old self, self)
  claim cancels_all(old self, @outbox, :refused_elsewhere, apart_from: destination)

  if @answer is not none { return }
  @roster.set_status(destination, :refused(refusal))
  @finish(:refused_for_everyone(destination, refusal), :refused_elsewhere)
}

// An acceptance wins if the caller is still waiting. Otherwise it's hung up, unless it only repeats
// the winner's.
pub fn Switchboard.accept(edit self, acceptance: Acceptance) {
  require @was_invited(acceptance.destination)
  claim @answer == (old @answer else :accepted(acceptance)) and invites_nobody(old self, self)
  claim @answer == :accepted(acceptance) or @outbox.has(:hang_up(acceptance))
  claim cancels_all(old self, @outbox, :accepted_elsewhere, apart_from: acceptance.destination)

  Acceptance { destination, session } = acceptance
  if @answer is none {
    @roster.set_status(destination, :won)
    @record(destination, :won(session))
    @finish(:accepted(acceptance), :accepted_elsewhere)
  } else if @answer != :accepted(acceptance) {
    if @status(destination) != :won { @roster.set_status(destination, :hung_up) }
    @outbox.push(:hang_up(acceptance))
    @record(destination, :hung_up(session))
  }
}

// Stops every branch that's still ringing or waiting, and answers the caller.
pub fn Switchboard.finish(edit self, answer: Answer, cause: CancelCause) {
  require @answer is none
  claim @answer == answer and invites_nobody(old self, self)
  claim cancels_all(old self, @outbox, cause, apart_from: none)

  destinations = @roster.branches.keys()
  for at, destination in destinations {
    invariant invites_nobody(old self, self)
    invariant every other: Text {
      if (old self).status(other) == :ringing {
        @status(other) == :ringing or @outbox.has(:cancel(other, cause))
      }
    }

    invariant every other: Text {
      if @is_open(other) { destinations[at..].has(other) }
    }

    @cancel(destination, cause)
    @skip(destination)
  }

  @answer = answer
  @outbox.push(:answer(answer))
}
