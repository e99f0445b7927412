// Does whatever has come due: times branches out, starts stages, and ends the search or the call.

part of ringing

fn Call.catch_up(edit self) {
  claim @board.answer is not none or not @is_cut_off()
  claim @ends_just_what_is_due(old self, @board.outbox) and @refuses_fairly(old self)
  claim cancels_exactly(old @board, @board, @board.outbox)
  claim @falls_back_in_turn(old self) and @falls_back_for_the_right_reason(old self)
  claim adds_no_branch(old @board, @board)
  claim (@board.answer is none) == @is_worth_waiting()
  claim if not (old self).is_cut_off() and not (old @schedule).has_timeout_by(@board.now) {
    only_invites(old @board, @board, apart_from: none) or every destination: Text {
      @board.status(destination) == (old @board).status(destination) or @was_ruled_out(destination)
    }
  }

  claim if old @board.answer is not none { identical(self, old self) }
  claim if (old self).next_due() is some(due) and @board.now >= due {
    @timers_left() < (old self).timers_left()
  }

  if @board.answer is not none { return }
  if not @is_cut_off() { @run_schedule() }
  if not @is_cut_off() and not @is_exhausted() { return }
  if not @fall_back() { @board.finish(@best_refusal(), cause: :timed_out) }
}

fn Call.run_schedule(edit self) {
  proved require @board.answer is none and not @is_cut_off()
  claim keeps_ended(old @board, @board)
  claim cancels_exactly(old @board, @board, @board.outbox)
  claim adds_no_branch(old @board, @board)
  claim ends_only_by_timeout(old @board, @board)
  claim times_out_all_due(old @board, @board)
  claim if not (old @schedule).has_timeout_by(@board.now) {
    only_invites(old @board, @board, apart_from: none)
  }

  claim if (old @schedule).has_timeout_by(@board.now) or (old @schedule).has_start_by(@board.now) {
    @schedule.timers_left() < (old @schedule).timers_left()
  }

  claim @schedule.timers_left() <= (old @schedule).timers_left()
  claim if not (old self).is_worth_waiting() { moves_nobody(old @board, @board) }
  claim @schedule.is_next_waiting(@board)

  now = @board.now
  @cancel_timed_out()
  if @should_bring_forward() { @schedule.bring_forward(now) }
  started = @schedule.take_started(now)

  // Unless the stages may move, nobody starts sooner than planned.
  prove @schedule.is_on_time() or (old self).may_move_stages()
  prove every destination in started {
    if @schedule.is_on_time() {
      any target in @plan.targets { target.destination == destination and target.delay <= now }
    }
  }

  // Whoever was waiting is still in the schedule, or is about to be invited.
  prove every target in @plan.targets {
    if (old @board).status(target.destination) == :waiting and not @has_fallen_back() {
      @schedule.has_upcoming(target) or started.has(target.destination)
    }
  }

  spec timers = @schedule.timers_left()
  for at, destination in started {
    invariant cancels_exactly(old @board, @board, @board.outbox)
    invariant adds_no_branch(old @board, @board) and ends_only_by_timeout(old @board, @board)
    invariant @schedule.times_everyone(@board) and times_out_all_due(old @board, @board)
    invariant @schedule.timers_left() <= timers + at
    invariant every other: Text {
      if @board.status(other) == :waiting {
        (old @board).status(other) == :waiting and not started[..at].has(other)
      }
    }

    invite(edit @board, edit @schedule, destination)
  }

  prove @has_fallen_back() or @schedule.follows(@plan.targets, @board)
  @schedule.drop_stale(@board)
}

fn Call.cancel_timed_out(edit self) {
  claim cancels_exactly(old @board, @board, @board.outbox)
  claim every destination: Text {
    was = (old @board).status(destination)
    is_due = was == :ringing and (old @board).has_rung_out(destination, by: @board.now)
    @board.status(destination) == if is_due { :canceled(:timed_out) } else { was }
  }

  claim if (old @schedule).has_timeout_by(@board.now) {
    @schedule.timers_left() < (old @schedule).timers_left()
  } else {
    @schedule.timers_left() == (old @schedule).timers_left() and identical(@board, old @board)
  }

  timed_out = @schedule.take_timed_out(@board.now)
  for at, destination in timed_out {
    invariant every other: Text {
      was = (old @board).status(other)
      is_done = was == :ringing and timed_out[..at].has(other)
      @board.status(other) == if is_done { :canceled(:timed_out) } else { was }
    }

    @board.cancel(destination, :timed_out)
  }

  // Whoever rings on still has the timeout that they had. Without this step the proof is unsteady.
  prove every other: Text {
    if @board.status(other) == :ringing and @board.rings_until.get(other) is some(some(at)) {
      (old @schedule).has_timeout(other, at) and not timed_out.has(other)
    }
  }
}

// When whoever is ringing has to stop. That's the deadline, unless the search has to end sooner.
fn Call.cutoff(self) -> Duration {
  claim result == if @has_fallen_back() { @deadline() } else { search_deadline(@plan) }

  if @fallback.is_pending() and @plan.fall_back_after is some(at) and at < @plan.give_up_after {
    return at
  }

  @plan.give_up_after
}

fn Call.is_cut_off(self) -> Bool { @board.now >= @cutoff() }

fn Call.has_reached_deadline(self) -> Bool { @board.now >= @plan.give_up_after }

// Whether nobody is ringing, and no stage can invite anybody before the cutoff.
fn Call.is_exhausted(self) -> Bool {
  claim if result { not @is_worth_waiting() }
  claim if not result and @schedule.is_next_waiting(@board) { @is_worth_waiting() }

  if @board.is_ringing() { return false }
  at = @schedule.next_start() else return true
  at >= @cutoff() and not @should_bring_forward()
}

fn Call.should_bring_forward(self) -> Bool { @board.has_fallen_silent() and not @plan.keep_delays }

pub spec fn Call.deadline(self) -> Duration { @plan.give_up_after }

// The most times that the call can still come due, counting its deadline.
pub spec fn Call.timers_left(self) -> Int {
  if @board.answer is none { @schedule.timers_left() + @fallback.timers_left() + 1 } else { 0 }
}

// Whether somebody is ringing, or a stage can still invite somebody before the cutoff.
spec fn Call.is_worth_waiting(self) -> Bool {
  any destination: Text {
    @board.is_open(destination) and not @has_no_stage(destination)
  }
}

// Whether no stage can ever invite a destination. None can invite a last resort, or start once the
// call has fallen back. Until then, one is too late if it's due at or after the cutoff, and nothing
// has brought it forward or will.
spec fn Call.has_no_stage(self, destination: Str) -> Bool {
  if @board.was_invited(destination) { return false }
  if @fallback.has(destination) or @has_fallen_back() { return true }
  not @may_move_stages() and every target in @plan.targets {
    if target.destination == destination { target.delay >= @cutoff() }
  }
}

// Delays are kept until somebody has been invited, and from then on if the plan says so.
spec fn Call.may_move_stages(self) -> Bool {
  not @plan.keep_delays and any destination: Text { @board.was_invited(destination) }
}

spec fn Call.was_ruled_out(self, destination: Str) -> Bool {
  @board.status(destination) == :skipped and @has_no_stage(destination)
}

// Whether everyone whose time is up is canceled, and nobody else is. Before the cutoff, no other
// branch ends either, unless no stage can ever invite it.
spec fn Call.ends_just_what_is_due(self, before: Call, actions: [Action]) -> Bool {
  @cancels_just_the_overdue(before, actions)
    and (@board.now >= before.cutoff() or @ends_no_live_branch(before.board, apart_from: none))
}

// Whether every open branch stays open, apart from one at most, those that are canceled because
// their own time to ring is up, and those that are skipped because no stage could invite them.
spec fn Call.ends_no_live_branch(self, before: Switchboard, apart_from: Str?) -> Bool {
  every destination: Text {
    if before.is_open(destination)
        and not @board.is_open(destination)
        and apart_from != destination {
      times_out(before, @board, destination) or @was_ruled_out(destination)
    }
  }
}

// Whether the cancellations that are new go to just those whose own time to ring is up, or to
// everyone who was ringing if the cutoff has come.
spec fn Call.cancels_just_the_overdue(self, before: Call, actions: [Action]) -> Bool {
  opaque
  every destination: Text {
    every cause: CancelCause {
      is_overdue = before.board.status(destination) == :ringing
        and (before.board.has_rung_out(destination, by: @board.now)
          or @board.now >= before.cutoff())
      actions.has(:cancel(destination, cause))
        == ((is_overdue and cause == :timed_out)
          or before.board.outbox.has(:cancel(destination, cause)))
    }
  }
}
