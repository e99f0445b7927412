// Invites a destination, for `ring` or for the rest of the call.

part of ringing

fn Call.invite_on_request(edit self, destination: Str, ring_for: TimeLimit?) {
  claim only_invites(old @board, @board, apart_from: none)
  claim if (old self).may_ring(destination, at: @board.now) {
    moves(old @board, @board, destination, to: :ringing)
      and @board.outbox == old @board.outbox + [:invite(destination)]
      and @requested == old @requested + [destination]
  } else {
    identical(self, old self)
  }

  if @board.answer is not none or @is_cut_off() { return }
  if @board.was_invited(destination) or @fallback.has(destination) { return }
  @requested = proof_only(@requested + [destination])
  @board.add(destination, ring_for)
  @board.record_cause(destination, :request)
  invite(edit @board, edit @schedule, destination)
}

// Invites a destination and starts its timer, if it's still waiting.
fn invite(edit board: Switchboard, edit schedule: Schedule, destination: Str) {
  // Sums of times are clamped, but any time before a deadline has room for a timer after it.
  proved require board.now + 1us > board.now
  proved require schedule.agrees_with(board)
  claim if (old schedule).times_everyone(old board) { schedule.times_everyone(board) }
  claim schedule.agrees_with(board) and keeps_histories(old board, board)
  claim only_invites(old board, board, apart_from: none)
  claim cancels_exactly(old board, board, board.outbox)
  claim schedule.timers_left() <= (old schedule).timers_left() + 1
  claim if (old board).status(destination) == :waiting {
    moves(old board, board, destination, to: :ringing)
      and board.outbox == old board.outbox + [:invite(destination)]
  } else {
    identical(board, old board) and identical(schedule, old schedule)
  }

  if board.invite(destination) and board.roster.branches[destination].ring_for is some(limit) {
    schedule.add_timeout(destination, board.now + limit)
  }
}

// Whether a request comes before the cutoff, and the rules that must always hold let it invite a
// destination.
spec fn Call.may_ring(self, destination: Str, at: Duration) -> Bool {
  opaque
  at < @cutoff()
    and @board.answer is none
    and not @board.was_invited(destination)
    and not is_last_resort(@plan, destination)
}
