// Invites a last resort once the search has ended, or else finds the refusal for the caller.

part of ringing

// Invites the next last resort that covers the reason, and returns whether there was one in time.
fn Call.fall_back(edit self) -> Bool {
  proved require @board.answer is none and (@is_cut_off() or not @is_worth_waiting())
  claim @board.answer is none and cancels_exactly(old @board, @board, @board.outbox)
  claim @falls_back_in_turn(old self) and @falls_back_for_the_right_reason(old self)
  claim if result {
    @has_fallen_back()
      and not @has_reached_deadline()
      and @timers_left() < (old self).timers_left()
      and makes_way(old @board, @board)
  } else {
    identical(self, old self) and @may_give_up(@best_refusal())
  }

  if @has_reached_deadline() or not @fallback.has_any_left() { return false }
  reason = @fallback.reason else reason_for(@best_refusal())
  destination = @fallback.take_next(reason) else return false

  // The search is over, so the stages that haven't started never will.
  @board.cancel_all(:timed_out)
  @schedule = Schedule.new([])
  @board.record_cause(destination, :fallback(reason))
  invite(edit @board, edit @schedule, destination)
  true
}

// Returns the reason for falling back, from the answer that the search would have given.
fn reason_for(answer: Answer) -> Reason {
  if answer is :refused(_, refusal) { refusal.reason } else { :unavailable }
}

fn Call.best_refusal(self) -> Answer {
  proved require @board.answer is none
  claim is_most_useful(result, @board)

  answer = best_refusal(@branches())

  // With no refusal on offer, everyone invited would have redirected, and so would lead nowhere.
  prove every destination: Text {
    if answer is :nobody_invited and @board.was_invited(destination) {
      @board.status(destination) == :redirected
    }
  }

  answer
}

spec fn Call.has_fallen_back(self) -> Bool { @fallback.reason is not none }

// Whether a destination is a last resort that hasn't been invited.
spec fn Call.holds(self, destination: Str) -> Bool {
  @fallback.has(destination) and not @board.was_invited(destination)
}

// Whether a last resort that has just been invited is in time and covers the reason, nobody else is
// ringing, and no stage could still have started.
spec fn Call.falls_back_in_turn(self, before: Call) -> Bool {
  every resort: Text {
    if before.holds(resort) and @board.was_invited(resort) {
      @board.now < @deadline()
        and @fallback.reason is some(reason)
        and @fallback.covers(resort, reason)
        and every other: Text {
          if other != resort and @board.is_open(other) {
            @board.status(other) == :waiting
              and (before.has_no_stage(other) or @board.now >= before.cutoff())
          }
        }
    }
  }
}

// Whether a reason that has just been fixed is that of the search's most useful refusal, or is
// `unavailable` because the search invited nobody.
spec fn Call.falls_back_for_the_right_reason(self, before: Call) -> Bool {
  if before.has_fallen_back() { return true }
  reason = @fallback.reason else return true
  is_offered = any by: Text {
    any refusal: Refusal {
      not @fallback.has(by) and offers(@board.status(by), refusal) and refusal.reason == reason
    }
  }

  invited_nobody = every other: Text { @fallback.has(other) or not @board.was_invited(other) }
  (is_offered or (invited_nobody and reason == :unavailable)) and every other: Text {
    every refusal: Refusal {
      if not @fallback.has(other) and offers(@board.status(other), refusal) {
        reason.rank <= refusal.reason.rank
      }
    }
  }
}

// Whether no refusal is forgotten, and a call that has just ended gives the caller the most useful
// one, with no last resort left that could have taken the call.
spec fn Call.refuses_fairly(self, before: Call) -> Bool {
  if not keeps_ended(before.board, @board) { return false }
  if before.answer() is not none { return true }
  answer = @answer() else return true
  is_most_useful(answer, @board) and @may_give_up(answer)
}

// Whether the deadline has come, or every last resort that covers the reason has been invited. If
// the call never fell back, its answer is the search's, and so gives the reason.
spec fn Call.may_give_up(self, answer: Answer) -> Bool {
  reason: Reason = match (@fallback.reason, answer) {
    (some(fixed), _) => fixed
    (none, :refused(_, refusal)) => refusal.reason
    (none, _) => :unavailable
  }

  @board.now >= @deadline() or every resort: Text {
    if @fallback.covers(resort, reason) { @board.was_invited(resort) }
  }
}
