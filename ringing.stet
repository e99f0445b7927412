// Forks one invitation to many destinations, and gives the caller one final answer.
//
// The package sends nothing and reads no clock. Tell a Call what happened and when, and carry out
// the actions that it returns, in order. Every time is measured from the start of the call.

pub module

// A panic or an endless loop would leave the caller without an answer.
must only panic explicitly
must terminate

// The private methods are in these parts, each with the spec functions on its subject.
part call/inviting, call/reporting, call/redirecting, call/timing, call/falling_back, proofs/ringing

import ./changes {
  makes_way, adds_no_branch, adds_only, cancels_all, cancels_exactly, ends_only_by_timeout,
  invites_nobody, keeps_ended, keeps_histories, moves, moves_nobody, only_invites, times_out,
  times_out_all_due,
}
import ./choosing { best_refusal, is_most_useful, offers }
import ./fallback { Fallback }
import ./forwarding { Redirects }
import ./history
import ./messages
import ./plans { is_last_resort, is_target, search_deadline }
import ./printing { escaped, is_one_line }
import ./refusals
import ./schedule { Schedule }
import ./switchboard { Switchboard }

pub type Plan = plans.Plan
pub type Target = plans.Target
pub type LastResort = plans.LastResort
pub type Delay = plans.Delay
pub type TimeLimit = plans.TimeLimit

pub type Report = messages.Report
pub type Action = messages.Action
pub type Answer = messages.Answer
pub type Acceptance = messages.Acceptance
pub type CancelCause = messages.CancelCause
pub type Refusal = refusals.Refusal
pub type Reason = refusals.Reason

pub type Branch = history.Branch
pub type Status = history.Status
pub type Entry = history.Entry
pub type Event = history.Event
pub type Forward = history.Forward

// A report came from a destination that this call hasn't invited.
pub data NotInvited { destination: Text }

NotInvited is Shown {
  fn text(self) -> Text {
    claim is_one_line(result)

    "a report came from {escaped(@destination)}, which wasn't invited"
  }
}

// One invitation and all of its branches. It's unique because a copy would answer the caller again.
pub unique type Call {
  plan: Plan,
  board: Switchboard,
  schedule: Schedule,
  fallback: Fallback,
  redirects: Redirects = Redirects.new(),
  unplanned: Size = 0,
  // The destinations that were rung on request.
  requested: ProofOnly<List<Text>> = proof_only([]),
}
  // The first claims are what `advance`, `report` and `ring` all promise, and `abandon` too unless
  // it's excepted. They can't name a parameter or a result, so all four also claim `has_moved_on`.
  //
  // Nobody is invited after the final answer.
  claim every pub method {
    if (old self).answer() is not none { invites_nobody(old @board, @board) }
  }

  // The caller waits for just as long as somebody is ringing, or a stage can still invite somebody,
  // and never past the deadline.
  claim every pub method except [abandon] {
    if succeeds { (@answer() is none) == @is_worth_waiting() }
  }

  claim every pub method except [abandon] {
    if succeeds and @board.now >= @deadline() { @answer() is not none }
  }

  // A last resort takes the call from nobody, and only for the reason that the search ended with.
  claim every pub method except [abandon] {
    @falls_back_in_turn(old self) and @falls_back_for_the_right_reason(old self)
  }

  // That reason stays fixed, and so does the plan.
  claim every method {
    old @fallback.reason is none or @fallback.reason == old @fallback.reason
  }

  claim every method { identical(@plan, old @plan) }

  // Nothing that's in a history is ever changed or lost.
  claim every method { keeps_histories(old @board, @board) }

  // The other claims keep the fields in step, for the proofs to build on.
  //
  // The schedule has a timeout for everyone who is ringing for a limited time, and no wrong one.
  claim @schedule.agrees_with(@board)
  claim @schedule.times_everyone(@board)

  // The schedule loses nobody who is waiting, and only moves stages up when the plan allows it.
  // Once the call has fallen back, no stage is left in it.
  claim if @has_fallen_back() {
    @schedule.next_start() is none
  } else {
    @schedule.follows(@plan.targets, @board)
  }

  claim @schedule.is_on_time() or @may_move_stages()

  // The last resorts are the plan's, and nothing but falling back invites one.
  claim @fallback.follows(@plan)
  claim every destination: Text {
    if @fallback.has(destination) {
      @board.was_invited(destination) == @fallback.has_taken(destination)
    }
  }

  // Everyone in the plan has a branch, and nobody else is left waiting.
  claim if @board.answer is none {
    every target in @plan.targets { @board.status(target.destination) is not none }
  }

  claim if @board.answer is none {
    every destination: Text {
      if @fallback.has(destination) { @board.status(destination) is not none }
    }
  }

  claim every destination: Text {
    if @board.status(destination) == :waiting {
      is_target(@plan, destination) or @fallback.has(destination)
    }
  }

  // Nobody is skipped, wins or is hung up while the caller is waiting, and only a timeout cancels.
  claim if @board.answer is none {
    every destination: Text {
      @board.status(destination) is none
        | some(:waiting | :ringing | :redirected | :refused(_) | :canceled(:timed_out))
    }
  }

  // Only those who have been invited have redirected, so a last resort that's waiting is no loop.
  claim senders_were_invited(@board, @redirects)

  // Redirects never just go round in a circle, which would leave nothing to tell the caller.
  claim if @board.answer is none { all_lead_somewhere(@board, @redirects) }

  // Whatever the destinations say, a call grows no further than its plan and its user allow.
  claim @board.roster.branches.size
    <= @plan.targets.size + @plan.last_resorts.size + @unplanned + @requested.size
  claim if @plan.max_unplanned is some(limit) { @unplanned <= limit }
  claim every method except [ring, invite_on_request] { @requested == old @requested }

// Nobody is invited until the first `advance` or `ring`.
pub fn Call.new(take plan: Plan) -> Call {
  claim result.has_returned([]) and result.answer() is none and identical(result.plan, old plan)
  claim result.fallback_reason() is none and result.requested.is_empty()
  claim result.board.now == 0s and identical(result.redirects, Redirects.new())
  claim every destination: Text {
    is_planned = is_target(old plan, destination) or is_last_resort(old plan, destination)
    result.board.status(destination) == if is_planned { :waiting } else { none }
  }

  soonest_first = plan.targets.sorted_by(target => target.delay)
  var board = Switchboard.new()
  for target in soonest_first { board.add(target.destination, target.ring_for) }
  fallback = Fallback.new(plan.last_resorts, board)
  for at, resort in plan.last_resorts {
    invariant board.roster.branches.size <= plan.targets.size + at
    invariant every destination: Text {
      is_listed = plan.last_resorts[..at].any(earlier => earlier.destination == destination)
      board.status(destination)
        == if is_listed or is_target(plan, destination) { :waiting } else { none }
    }

    board.add(resort.destination, resort.ring_for)
  }

  Call { plan, board, schedule: Schedule.new(soonest_first), fallback }
}

// Does whatever has come due by `now`.
pub fn Call.advance(edit self, now: Duration) -> List<Action> {
  claim @has_moved_on(old self, now, result)
  claim @ends_just_what_is_due(old self, result) and @refuses_fairly(old self)
  claim adds_no_branch(old @board, @board) and identical(@redirects, old @redirects)

  // Following `next_due()` gets somewhere.
  claim if (old self).next_due() is some(due) and now >= due {
    @timers_left() < (old self).timers_left()
  }

  @board.set_time(now)
  @catch_up()
  @board.take_actions()
}

// Takes in what a destination said, and then does whatever has come due by `now`. Keep passing
// reports on after the final answer, so that a late acceptance is hung up.
pub fn Call.report(edit self, now: Duration, from: Str, report: Report) -> List<Action>
    fails NotInvited {
  spec earlier = (old self).answer()
  spec is_ordinary = report is :progress(_) | :redirected(_) | :refused(_)
  spec was_ringing = (old @board).status(from) == :ringing

  claim fails == not (old @board).issued().has(:invite(from))
  claim if fails { identical(self, old self) } else { @has_moved_on(old self, now, result) }
  claim if is_ordinary { @refuses_fairly(old self) }

  // Every report goes into its sender's history, even if that branch has ended.
  claim if succeeds {
    @board.history(from).get((old @board).history(from).size)
      == Entry { at: @board.now, event: :reported(report) }
  }

  // The first acceptance wins, and any other is hung up.
  claim if succeeds and report is :accepted(session) {
    acceptance = Acceptance { destination: from, session }
    if earlier is none {
      @answer() == :accepted(acceptance) and @board.status(from) == :won
    } else {
      earlier == :accepted(acceptance) or result.has(:hang_up(acceptance))
    }
  }

  // A refusal for everyone is the final answer, and nobody is invited on the way to it.
  claim if succeeds and earlier is none and report is :refused_for_everyone(refusal) {
    @answer() == :refused_for_everyone(from, refusal)
      and invites_nobody(old @board, @board)
      and @board.status(from) == :refused(refusal)
  }

  // Either of those cancels everyone else who is ringing.
  claim if succeeds and report is :accepted(_) {
    cancels_all(old @board, result, :accepted_elsewhere, apart_from: from)
  }

  claim if succeeds and report is :refused_for_everyone(_) {
    cancels_all(old @board, result, :refused_elsewhere, apart_from: from)
  }

  // So does any other report, once the cutoff has come.
  claim if succeeds and @board.now >= (old self).cutoff() and is_ordinary {
    cancels_all(
      old @board,
      result,
      :timed_out,
      apart_from: if report is :progress(_) { none } else { from },
    )
  }

  // An ordinary refusal ends its own branch.
  claim if report is :refused(refusal) and was_ringing { @board.status(from) == :refused(refusal) }

  // Before the cutoff, a refusal or a redirect ends no other branch, whatever else is due, and
  // progress ends none at all.
  claim if @board.now < (old self).cutoff() {
    match report {
      :refused(_) | :redirected(_) => @ends_no_live_branch(old @board, apart_from: from)
      :progress(_) => @ends_no_live_branch(old @board, apart_from: none)
      :accepted(_) | :refused_for_everyone(_) => true
    }
  }

  // Unless something else has come due, an ordinary refusal ends no branch but its own, and those
  // that no stage can ever invite.
  claim if report is :refused(_) and (old self).next_due() is some(due) and @board.now < due {
    every other: Text {
      if other != from and (old @board).is_open(other) {
        @board.is_open(other) or @was_ruled_out(other)
      }
    }
  }

  // A redirect is followed if it comes in time, and ends its sender's branch either way. No other
  // report adds a branch.
  claim if report is :redirected(targets) and was_ringing {
    @has_handled_redirect(from, targets, old self)
  } else {
    @follows_no_redirect(old self)
  }

  // Whoever asks for a last resort hasn't answered, whomever else they name and whenever they ask.
  claim if report is :redirected(targets)
      and was_ringing
      and any_is_waiting_last_resort(targets, old self) {
    @board.status(from) == :refused(Refusal { reason: :no_answer })
  }

  if not @board.was_invited(from) { fail NotInvited { destination: from } }

  @board.set_time(now)
  prove @has_time_to_redirect(from, at: @board.now)
    == (old self).has_time_to_redirect(from, at: @board.now)
  @take_in(from, report)
  spec heard = self
  prove every resort: Text { heard.holds(resort) == (old self).holds(resort) }
  prove if report is :redirected(targets) and was_ringing {
    @has_handled_redirect(from, targets, old self)
  }

  @catch_up()
  @board.take_actions()
}

// Invites one more destination, and then does whatever has come due by `now`. A target keeps the
// plan's `ring_for`. The call only advances if the request comes too late, or the destination has
// been invited before or is a last resort.
pub fn Call.ring(
  edit self,
  now: Duration,
  destination: Str,
  ring_for: TimeLimit? = none,
) -> List<Action> {
  spec is_granted = (old self).may_ring(destination, at: max(now, old @board.now))

  claim @has_moved_on(old self, now, result)
  claim @ends_just_what_is_due(old self, result) and @refuses_fairly(old self)

  // The destination is invited, unless it's too late or a rule forbids it.
  claim if is_granted {
    result.has(:invite(destination)) and @board.status(destination) == :ringing
  } else {
    adds_no_branch(old @board, @board)
  }

  // No stranger is rung, and the request uses up none of the room for redirects.
  claim adds_only(old @board, @board, [destination]) and @unplanned == old @unplanned
  claim @requested.size <= old @requested.size + 1 and identical(@redirects, old @redirects)

  @board.set_time(now)
  @invite_on_request(destination, ring_for)
  spec rung = self
  prove if is_granted {
    not @is_cut_off() and not @board.has_rung_out(destination, by: @board.now)
  }

  @catch_up()

  // No last resort's turn comes while the destination is ringing.
  prove if is_granted {
    @board.is_open(destination) and @board.was_invited(destination)
  }

  prove every resort: Text { rung.holds(resort) == (old self).holds(resort) }
  prove @falls_back_in_turn(old self)

  // The invitation is new, so it's among the actions that are returned.
  proof invitation_is_in_outbox(old @board, @board, destination)
  prove if is_granted { @board.outbox.has(:invite(destination)) }
  prove cancels_exactly(old @board, @board, @board.outbox)
  @board.take_actions()
}

// Ends the call because the caller has left. It does nothing if there's a final answer already, so
// after an acceptance it's for you to end the winner's session.
pub fn Call.abandon(edit self, now: Duration) -> List<Action> {
  claim @has_moved_on(old self, now, result)
  claim @answer() == ((old self).answer() else :abandoned) and invites_nobody(old @board, @board)
  claim cancels_all(old @board, result, :abandoned, apart_from: none)

  @board.set_time(now)
  if @board.answer is none { @board.finish(:abandoned, cause: :abandoned) }
  @board.take_actions()
}

// Returns when to call `advance` next, or none once the caller has an answer. A report can move it,
// and so can `ring`.
pub fn Call.next_due(self) -> Duration? {
  claim (result is none) == (@answer() is not none)
  claim if @is_settled() and result is some(due) { due <= @cutoff() }

  if @board.answer is not none { return none }
  if @is_exhausted() { return @board.now }

  var due = @cutoff()
  if @schedule.next_start() is some(at) { due = min(due, at) }
  if @schedule.next_timeout() is some(at) { due = min(due, at) }
  due
}

// Returns the final answer, or none while the caller is waiting.
pub fn Call.answer(self) -> Answer? { @board.answer }

// Returns why the search failed, once a last resort has been invited.
pub fn Call.fallback_reason(self) -> Reason? {
  claim (result is not none) == any destination: Text {
    is_last_resort(@plan, destination) and @board.was_invited(destination)
  }

  @fallback.reason
}

// Returns a copy of every branch, with its history.
pub fn Call.branches(self) -> List<Branch> { @board.roster.branches.values() }

pub fn Call.branch(self, destination: Str) -> read Branch? {
  @board.roster.branches.get(destination)
}

// Whether the call has come to this time, unless it had already passed it, and these are all of its
// new actions, with a cancellation for just those whom it has canceled.
spec fn Call.has_moved_on(self, before: Call, now: Duration, actions: [Action]) -> Bool {
  @board.now == max(now, before.board.now)
    and @has_returned(before.board.taken + actions)
    and cancels_exactly(before.board, @board, actions)
}

// Whether these are all the actions that the call has issued, and its user has been given each one.
pub spec fn Call.has_returned(self, actions: [Action]) -> Bool {
  @board.taken == actions and @is_settled()
}

// Whether the call has no actions left to hand over, and no answer that's overdue. It's like this
// whenever its user has it, since `new` claims `has_returned`, and the others `has_moved_on`.
pub spec fn Call.is_settled(self) -> Bool {
  may_keep_waiting = @board.now < @deadline() and @board.now <= @cutoff()
  @board.outbox.is_empty() and (@board.answer is not none or may_keep_waiting)
}
