// Lemmas about chains of redirects.

part of forwarding

// Whether everyone who has redirected straight to this destination is in the set.
spec fn Redirects.has_senders_in(self, found: Set<Text>, to: Str) -> Bool {
  every from: Text {
    if @has(from, to) { found.has(from) }
  }
}

pub proof fn leads_to_itself(redirects: Redirects, destination: Str) {
  claim redirects.leads(destination, destination)

  prove redirects.leads_within(destination, destination, Steps { count: 0 })
}

pub proof fn one_step_back(redirects: Redirects, from: Text, next: Text, to: Str) {
  require redirects.has(from, next) and redirects.leads(next, to)
  claim redirects.leads(from, to)

  prove every steps: Steps {
    if redirects.leads_within(next, to, steps) { redirects.leads(from, to) }
  } by {
    prove redirects.leads_within(next, to, Steps { count: max(steps.count, 0) })
    prove redirects.leads_within(from, to, Steps { count: max(steps.count, 0) + 1 })
  }
}

proof fn has_a_first_step(redirects: Redirects, from: Text, to: Str) {
  claim if redirects.leads(from, to) { from == to or redirects.senders.has(from) }
}

// A set that has all the senders of its members has everyone who leads to one.
proof fn none_is_missed(redirects: Redirects, found: Set<Text>, from: Text, goal: Str) {
  require every to: Text {
    if to == goal or found.has(to) { redirects.has_senders_in(found, to) }
  }

  claim if redirects.leads(from, goal) { from == goal or found.has(from) }

  prove every steps: Steps {
    if redirects.leads_within(from, goal, steps) { from == goal or found.has(from) }
  } by {
    none_is_missed_within(redirects, found, goal, steps)
  }
}

proof fn none_is_missed_within(redirects: Redirects, found: Set<Text>, goal: Str, steps: Steps) {
  require every to: Text {
    if to == goal or found.has(to) { redirects.has_senders_in(found, to) }
  }

  claim every from: Text {
    if redirects.leads_within(from, goal, steps) { from == goal or found.has(from) }
  }

  decreases max(steps.count, 0)

  if steps.count > 0 {
    none_is_missed_within(redirects, found, goal, Steps { count: steps.count - 1 })
  }
}
