// Why finding loops keeps every redirect leading somewhere, and why a new invitation is handed
// over.

part of ringing

// The target's chain doesn't end at the sender, so it's still good once the sender has handed over.
// Any chain that did end at the sender now goes on along it.
proof fn target_carries_on(
  before: Switchboard,
  after: Switchboard,
  earlier: Redirects,
  later: Redirects,
  from: Text,
  target: Text,
) {
  require all_lead_somewhere(before, earlier) and moves(before, after, from, to: :redirected)
  require later.keeps_chains_of(earlier) and later.has(from, target)
  require before.was_invited(target) and not earlier.leads(target, from)
  claim all_lead_somewhere(after, later)

  forwarding.leads_to_itself(earlier, target)
  prove every end: Text {
    if earlier.leads(target, end)
        and before.was_invited(end)
        and before.status(end) != :redirected {
      all_lead_somewhere(after, later)
    }
  } by {
    forwarding.one_step_back(later, from, target, end)
    forwarding.chains_join(later, from, end)
  }
}

proof fn invitation_is_in_outbox(before: Switchboard, after: Switchboard, destination: Text) {
  require after.taken == before.taken
  claim if after.was_invited(destination) and not before.was_invited(destination) {
    after.outbox.has(:invite(destination))
  }
}
