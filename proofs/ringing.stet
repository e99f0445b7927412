// Lemmas about following a redirect, and about handing over a new invitation.

part of ringing

// A last resort that's waiting has sent no redirect, so it leads nowhere.
proof fn no_held_forward_loops(call: Call, from: Text) {
  require call.board.was_invited(from)
  claim every resort: Text {
    if call.holds(resort) { not call.redirects.leads(resort, from) }
  } by {
    // A chain from the last resort would begin with a redirect of its own.
    forwarding.chain_has_first_step(call.redirects, resort, from)
  }
}

// What `refusal_reason` asks of the forwards is what `has_followed` asks of the targets.
proof fn forwards_sum_up(
  forwards: [Forward],
  targets: [Text],
  from: Text,
  before: Call,
  board: Switchboard,
) {
  // A lemma's texts have no limit on their size. A program that adds the package needs this said.
  require every target in targets { target.size <= Size.max_items() }
  require describes(forwards, targets, from, before, board)
  claim forwards.has(:looped) == any_loops(targets, from, before.redirects)
  claim forwards.has(:held) == any_is_held(targets, before)
  claim (forwards.has(:invited) or forwards.has(:already_invited))
    == any_goes_on(targets, from, before, board)
  claim targets.is_empty() or forwards.has(forwards[0])
}

proof fn some_target_carries_on(
  before: Switchboard,
  after: Switchboard,
  earlier: Redirects,
  later: Redirects,
  from: Text,
  targets: [Text],
) {
  require all_lead_somewhere(before, earlier) and moves(before, after, from, to: :redirected)
  require later.keeps_chains_of(earlier)
  claim every target in targets {
    if later.has(from, target) and before.was_invited(target) and not earlier.leads(target, from) {
      all_lead_somewhere(after, later)
    }
  } by {
    target_carries_on(before, after, earlier, later, from, target)
  }
}

// The target's chain doesn't end at the sender, so it's still good once the sender has handed over.
// Any chain that did end at the sender now goes on along it.
proof fn target_carries_on(
  before: Switchboard,
  after: Switchboard,
  earlier: Redirects,
  later: Redirects,
  from: Text,
  target: Text,
) {
  require all_lead_somewhere(before, earlier) and moves(before, after, from, to: :redirected)
  require later.keeps_chains_of(earlier) and later.has(from, target)
  require before.was_invited(target) and not earlier.leads(target, from)
  claim all_lead_somewhere(after, later)

  forwarding.leads_to_itself(earlier, target)
  prove every end: Text {
    if earlier.leads(target, end)
        and before.was_invited(end)
        and before.status(end) != :redirected {
      all_lead_somewhere(after, later)
    }
  } by {
    forwarding.one_step_back(later, from, target, end)
    forwarding.chains_join(later, from, end)
  }
}

proof fn invitation_is_in_outbox(before: Switchboard, after: Switchboard, destination: Text) {
  require after.taken == before.taken
  claim if after.was_invited(destination) and not before.was_invited(destination) {
    after.outbox.has(:invite(destination))
  }
}
