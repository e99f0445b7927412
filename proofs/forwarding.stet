// Lemmas about chains of redirects.

part of forwarding

// Whether everyone who has redirected straight to this destination is in the set.
spec fn Redirects.has_senders_in(self, found: Set<Text>, to: Str) -> Bool {
  every from: Text {
    if @has(from, to) { found.has(from) }
  }
}

pub proof fn leads_to_itself(redirects: Redirects, destination: Str) {
  claim redirects.leads(destination, destination)
}

pub proof fn one_step_back(redirects: Redirects, from: Text, next: Text, to: Str) {
  require redirects.has(from, next) and redirects.leads(next, to)
  claim redirects.leads(from, to)

  prove every steps: Steps {
    if redirects.leads_within(next, to, steps) { redirects.leads(from, to) }
  } by {
    prove redirects.leads_within(from, to, Steps { count: max(steps.count, 0) + 1 })
  }
}

// A set that has all the senders of its members has everyone who leads to one.
proof fn none_is_missed(redirects: Redirects, found: Set<Text>, from: Text, goal: Str) {
  require every to: Text {
    if to == goal or found.has(to) { redirects.has_senders_in(found, to) }
  }

  claim if redirects.leads(from, goal) { from == goal or found.has(from) }

  prove every steps: Steps {
    if redirects.leads_within(from, goal, steps) { from == goal or found.has(from) }
  } by {
    none_is_missed_within(redirects, found, goal, steps)
  }
}

proof fn none_is_missed_within(redirects: Redirects, found: Set<Text>, goal: Str, steps: Steps) {
  require every to: Text {
    if to == goal or found.has(to) { redirects.has_senders_in(found, to) }
  }

  claim every from: Text {
    if redirects.leads_within(from, goal, steps) { from == goal or found.has(from) }
  }

  decreases max(steps.count, 0)

  if steps.count > 0 {
    none_is_missed_within(redirects, found, goal, Steps { count: steps.count - 1 })
  }
}

pub proof fn chains_join(redirects: Redirects, via: Str, to: Str) {
  require redirects.leads(via, to)
  claim every from: Text {
    if redirects.leads(from, via) { redirects.leads(from, to) }
  }

  prove every steps: Steps {
    every from: Text {
      if redirects.leads_within(from, via, steps) { redirects.leads(from, to) }
    }
  } by {
    chains_join_within(redirects, redirects, via, to, steps)
  }
}

proof fn chains_are_kept(earlier: Redirects, later: Redirects) {
  require every from: Text {
    every next: Text {
      if earlier.has(from, next) { later.has(from, next) }
    }
  }

  claim later.keeps_chains_of(earlier)

  prove every to: Text {
    every steps: Steps {
      every from: Text {
        if earlier.leads_within(from, to, steps) { later.leads(from, to) }
      }
    }
  } by {
    chains_join_within(earlier, later, to, to, steps)
  }
}

proof fn chains_join_within(earlier: Redirects, later: Redirects, via: Str, to: Str, steps: Steps) {
  require every from: Text {
    every next: Text {
      if earlier.has(from, next) { later.has(from, next) }
    }
  }

  require later.leads(via, to)
  claim every from: Text {
    if earlier.leads_within(from, via, steps) { later.leads(from, to) }
  }

  decreases max(steps.count, 0)

  if steps.count > 0 {
    chains_join_within(earlier, later, via, to, Steps { count: steps.count - 1 })
  }

  prove every from: Text {
    every next: Text {
      if later.has(from, next) and later.leads(next, to) { later.leads(from, to) }
    }
  } by {
    one_step_back(later, from, next, to)
  }
}
