// Records a destination's report, and acts on it.

part of ringing

fn Call.take_in(edit self, from: Str, report: Report) {
  spec is_ordinary = report is :progress(_) | :redirected(_) | :refused(_)
  spec was_ringing = (old @board).status(from) == :ringing

  proved require @board.was_invited(from)
  claim cancels_exactly(old @board, @board, @board.outbox)
  claim @board.history(from).get((old @board).history(from).size)
    == Entry { at: @board.now, event: :reported(report) }
  claim if is_ordinary {
    only_invites(old @board, @board, apart_from: from) and @board.answer == old @board.answer
  } else {
    invites_nobody(old @board, @board) and @board.answer is not none
  }

  claim if report is :accepted(session) {
    acceptance = Acceptance { destination: from, session }
    @board.answer == (old @board.answer else :accepted(acceptance))
      and (@board.answer == :accepted(acceptance) or @board.outbox.has(:hang_up(acceptance)))
      and (old @board.answer is not none or @board.status(from) == :won)
      and cancels_all(old @board, @board.outbox, :accepted_elsewhere, apart_from: from)
  }

  claim if report is :refused_for_everyone(refusal) {
    @board.answer == (old @board.answer else :refused_for_everyone(from, refusal))
      and (old @board.answer is not none or @board.status(from) == :refused(refusal))
      and cancels_all(old @board, @board.outbox, :refused_elsewhere, apart_from: from)
  }

  claim match report {
    :refused(refusal) if was_ringing => @board.status(from) == :refused(refusal)
    :redirected(targets) if was_ringing => @has_handled_redirect(from, targets, old self)
    :accepted(_) | :refused_for_everyone(_) => true
    else => moves_nobody(old @board, @board)
  }

  claim if is_ordinary and not (old self).has_time_to_redirect(from, at: @board.now) {
    moves(old @board, @board, from, to: @board.status(from))
  }

  claim if not (report is :redirected(_) and was_ringing) {
    @follows_no_redirect(old self) and identical(@schedule, old @schedule)
  }

  @board.record_report(from, report)
  match report {
    :progress(_) => {}
    :accepted(session) => @board.accept(Acceptance { destination: from, session })
    :redirected(targets) => @redirect(from, targets)
    :refused(refusal) => @board.refuse(from, refusal)
    :refused_for_everyone(refusal) => @board.refuse_for_everyone(from, refusal)
  }
}
