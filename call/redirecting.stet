// Follows a redirect, and decides how its sender ends.

part of ringing

fn Call.redirect(edit self, from: Str, targets: [Text]) {
  claim only_invites(old @board, @board, apart_from: from)
  claim cancels_exactly(old @board, @board, @board.outbox)
  claim if (old @board).status(from) == :ringing {
    @has_handled_redirect(from, targets, old self)
  } else {
    identical(self, old self)
  }

  claim if not (old self).has_time_to_redirect(from, at: @board.now) {
    moves(old @board, @board, from, to: @board.status(from))
  }

  if @board.status(from) != :ringing { return }
  if @is_cut_off() or @schedule.is_overdue(from, @board.now) {
    @board.refuse(from, Refusal { reason: :no_answer })
  } else {
    @follow(from, targets)
  }
}

fn Call.follow(edit self, from: Str, targets: [Text]) {
  proved require @board.status(from) == :ringing and @has_time_to_redirect(from, at: @board.now)
  claim @has_followed(from, targets, old self) and @remembers(from, targets, old self)
  claim only_invites(old @board, @board, apart_from: from)
    and adds_only(old @board, @board, targets)
  claim cancels_exactly(old @board, @board, @board.outbox)

  forwards = @forward_all(from, targets)
  @board.record_forwards(from, targets, forwards)
  @redirects.add(from, reached(targets, forwards))
  spec forwarded = @board
  proof forwards_sum_up(forwards, targets, from, old self, forwarded)
  match refusal_reason(forwards) {
    some(reason) => @board.refuse(from, Refusal { reason })
    none => {
      @board.hand_over(from)
      proof some_target_carries_on(forwarded, @board, old @redirects, @redirects, from, targets)
    }
  }
}

// Returns what became of each target. The sender chooses how many there are, and may have chosen
// its own name. So nothing in the loop copies that name or looks it up, except to invite somebody.
fn Call.forward_all(edit self, from: Str, targets: [Text]) -> List<Forward> {
  proved require @board.status(from) == :ringing and @has_time_to_redirect(from, at: @board.now)
  claim describes(result, targets, from, old self, @board)
  claim every at, target in targets {
    if result[at] is :over_limit { @has_no_room_for(target) }
  }

  claim only_invites(old @board, @board, apart_from: none)
    and adds_only(old @board, @board, targets)
  claim cancels_exactly(old @board, @board, @board.outbox)

  proof no_held_forward_loops(self, from)
  loops = @redirects.loops(from, targets)
  var forwards = List<Forward>()
  for at, target in targets {
    invariant all_lead_somewhere(@board, @redirects)
    invariant keeps_histories(old @board, @board) and forwards.size == at
    invariant @board.status(from) == :ringing and @has_time_to_redirect(from, at: @board.now)
    invariant only_invites(old @board, @board, apart_from: none)
    invariant every i in 0..at {
      match forwards[i] {
        :looped => loops.has(targets[i])
        :held => not loops.has(targets[i]) and @holds(targets[i])
        :over_limit => not loops.has(targets[i]) and @has_no_room_for(targets[i])
        :invited | :already_invited => not loops.has(targets[i]) and @board.was_invited(targets[i])
      }
    }

    forwards.push(if loops.has(target) { :looped } else { @forward(from, target) })
  }

  forwards
}

// Invites one target of a redirect at once, even if the plan has it in a later stage. Only a last
// resort has to wait its turn.
fn Call.forward(edit self, from: Str, target: Str) -> Forward {
  proved require @board.status(from) == :ringing and @has_time_to_redirect(from, at: @board.now)
  claim only_invites(old @board, @board, apart_from: none)
  claim @board.status(from) == :ringing
  claim match result {
    :looped => false
    :held => @holds(target)
    :over_limit => @has_no_room_for(target)
    :invited | :already_invited => @board.was_invited(target)
  }

  claim moves(old @board, @board, target, to: @board.status(target))
  claim every other: Text {
    if (old self).has_no_room_for(other) { @has_no_room_for(other) }
  }

  claim cancels_exactly(old @board, @board, @board.outbox)

  if @board.was_invited(target) { return :already_invited }
  if @fallback.has(target) { return :held }
  if @board.status(target) is none {
    if @plan.max_unplanned is some(limit) and @unplanned >= limit { return :over_limit }
    @unplanned += 1
    @board.add(target, @board.roster.branches[from].ring_for)
  }

  @board.record_cause(target, :redirect(from))
  invite(edit @board, edit @schedule, target)
  :invited
}

// Returns the reason if a redirect counts as a refusal, or none if it hands the call on.
fn refusal_reason(forwards: [Forward]) -> Reason? {
  if forwards.has(:held) { return :no_answer }
  if forwards.has(:invited) or forwards.has(:already_invited) { return none }
  if forwards.has(:looped) { return :forwarding_loop }
  if forwards.has(:over_limit) { :forwarding_limit } else { :not_found }
}

// Returns the targets that count toward loops.
fn reached(targets: [Text], forwards: [Forward]) -> Set<Text> {
  require forwards.size == targets.size
  claim every other: Text {
    result.has(other) == any at, target in targets {
      target == other and forwards[at] is not (:over_limit | :held)
    }
  }

  var counted = Set<Text>()
  for at, target in targets {
    if forwards[at] is not (:over_limit | :held) { counted.add(target) }
  }

  counted
}

// Whether a redirect that came in time has been followed and remembered, and has added no branch
// that it didn't name. One that came too late adds nobody, and its sender hasn't answered.
spec fn Call.has_handled_redirect(self, from: Str, targets: [Text], before: Call) -> Bool {
  if before.has_time_to_redirect(from, at: @board.now) {
    @has_followed(from, targets, before)
      and @remembers(from, targets, before)
      and adds_only(before.board, @board, targets)
  } else {
    @board.status(from) == :refused(Refusal { reason: :no_answer }) and @follows_no_redirect(before)
  }
}

spec fn Call.follows_no_redirect(self, before: Call) -> Bool {
  identical(@redirects, before.redirects) and adds_only(before.board, @board, [])
}

// Whether a time is before both the cutoff and the end of a destination's own `ring_for`.
spec fn Call.has_time_to_redirect(self, destination: Text, at: Duration) -> Bool {
  at < @cutoff() and not @board.has_rung_out(destination, by: at)
}

// Whether each target of a redirect has been invited, unless it leads back to the sender by the
// earlier redirects, is held or is over the limit, and the sender is refused if one is held or none
// goes on.
spec fn Call.has_followed(self, from: Str, targets: [Text], before: Call) -> Bool {
  status: Status = if any_is_held(targets, before) {
    :refused(Refusal { reason: :no_answer })
  } else if any_goes_on(targets, from, before, @board) {
    :redirected
  } else if any_loops(targets, from, before.redirects) {
    :refused(Refusal { reason: :forwarding_loop })
  } else {
    :refused(Refusal { reason: if targets.is_empty() { :not_found } else { :forwarding_limit } })
  }

  @board.status(from) == status and every target in targets {
    @board.was_invited(target)
      or before.redirects.leads(target, from)
      or before.holds(target)
      or @has_no_room_for(target)
  }
}

// Whether the forwards tell the truth about a redirect's targets.
spec fn describes(
  forwards: [Forward],
  targets: [Text],
  from: Str,
  before: Call,
  board: Switchboard,
) -> Bool {
  forwards.size == targets.size and every at, target in targets {
    is_loop = before.redirects.leads(target, from)
    (forwards[at] is :looped) == is_loop
      and (forwards[at] is :held) == before.holds(target)
      and (forwards[at] is :invited | :already_invited)
        == (board.was_invited(target) and not is_loop)
  }
}

spec fn any_goes_on(targets: [Text], from: Str, before: Call, board: Switchboard) -> Bool {
  any target in targets {
    board.was_invited(target)
      and not before.holds(target)
      and not before.redirects.leads(target, from)
  }
}

spec fn any_is_held(targets: [Text], before: Call) -> Bool {
  any target in targets { before.holds(target) }
}

spec fn any_is_waiting_last_resort(targets: [Text], call: Call) -> Bool {
  any target in targets {
    is_last_resort(call.plan, target) and call.board.status(target) == :waiting
  }
}

spec fn any_loops(targets: [Text], from: Str, earlier: Redirects) -> Bool {
  any target in targets { earlier.leads(target, from) }
}

// Whether the call knows of the earlier redirects and this one, apart from what was held or over
// the limit.
spec fn Call.remembers(self, from: Str, targets: [Text], before: Call) -> Bool {
  earlier = before.redirects
  every sender: Text {
    every target: Text {
      is_new = sender == from
        and targets.has(target)
        and ((@board.was_invited(target) and not before.holds(target))
          or earlier.leads(target, from))
      @redirects.has(sender, target) == (is_new or earlier.has(sender, target))
    }
  }
}

spec fn Call.has_no_room_for(self, target: Str) -> Bool {
  @board.status(target) is none and @plan.max_unplanned is some(limit) and @unplanned >= limit
}

spec fn senders_were_invited(board: Switchboard, redirects: Redirects) -> Bool {
  every sender: Text {
    every target: Text {
      if redirects.has(sender, target) { board.was_invited(sender) }
    }
  }
}

spec fn all_lead_somewhere(board: Switchboard, redirects: Redirects) -> Bool {
  every from: Text {
    if board.status(from) == :redirected { leads_somewhere(board, redirects, from) }
  }
}

// Whether a destination leads to one that has been invited, and hasn't handed the call on.
spec fn leads_somewhere(board: Switchboard, redirects: Redirects, from: Str) -> Bool {
  any end: Text {
    redirects.leads(from, end) and board.was_invited(end) and board.status(end) != :redirected
  }
}
