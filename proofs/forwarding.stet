// Lemmas about chains of redirects.

part of forwarding

// Whether the set has every neighbor of its members.
spec fn Redirects.is_closed(self, way: Way, found: Set<Text>) -> Bool {
  every near: Text {
    every far: Text {
      if found.has(near) and @neighbors(way, near).has(far) { found.has(far) }
    }
  }
}

// A lemma's text has no limit on its size, so it can't be passed to `neighbors`, which is code.
spec fn Redirects.is_neighbor(self, way: Way, near: Str, far: Str) -> Bool {
  if way is :upstream { @has(far, near) } else { @has(near, far) }
}

pub proof fn leads_to_itself(redirects: Redirects, destination: Str) {
  claim redirects.leads(destination, destination)
}

pub proof fn chain_has_first_step(redirects: Redirects, from: Text, to: Str) {
  claim if redirects.leads(from, to) and from != to {
    any next: Text { redirects.has(from, next) }
  }
}

pub proof fn one_step_back(redirects: Redirects, from: Text, next: Text, to: Str) {
  require redirects.has(from, next) and redirects.leads(next, to)
  claim redirects.leads(from, to)

  prove every steps: Steps {
    if redirects.leads_within(next, to, steps) { redirects.leads(from, to) }
  } by {
    prove redirects.leads_within(from, to, Steps { count: max(steps.count, 0) + 1 })
  }
}

proof fn neighbors_join(redirects: Redirects, way: Way, start: Str, near: Str) {
  require redirects.joins(way, start, near)
  claim every far: Text {
    if redirects.is_neighbor(way, near, far) { redirects.joins(way, start, far) }
  }

  prove every far: Text {
    if redirects.is_neighbor(way, near, far) { redirects.joins(way, start, far) }
  } by {
    if way is :upstream {
      one_step_back(redirects, far, near, start)
    } else {
      // The redirect is a chain of one step, which joins on to the chain from the start.
      leads_to_itself(redirects, far)
      one_step_back(redirects, near, far, far)
      chains_join(redirects, near, far)
    }
  }
}

// No chain leaves a closed set.
proof fn none_is_missed(redirects: Redirects, way: Way, found: Set<Text>, start: Str, other: Str) {
  require redirects.is_closed(way, found) and found.has(start)
  claim if redirects.joins(way, start, other) { found.has(other) }

  goal = if way is :upstream { start } else { other }
  from = if way is :upstream { other } else { start }
  prove every steps: Steps {
    if redirects.leads_within(from, goal, steps) { found.has(other) }
  } by {
    none_is_missed_within(redirects, way, found, goal, steps)
  }
}

proof fn none_is_missed_within(
  redirects: Redirects,
  way: Way,
  found: Set<Text>,
  goal: Str,
  steps: Steps,
) {
  require redirects.is_closed(way, found)
  claim every from: Text {
    if redirects.leads_within(from, goal, steps) {
      if way is :upstream {
        found.has(from) or not found.has(goal)
      } else {
        found.has(goal) or not found.has(from)
      }
    }
  }

  decreases max(steps.count, 0)

  if steps.count > 0 {
    none_is_missed_within(redirects, way, found, goal, Steps { count: steps.count - 1 })
  }
}

pub proof fn chains_join(redirects: Redirects, via: Str, to: Str) {
  require redirects.leads(via, to)
  claim every from: Text {
    if redirects.leads(from, via) { redirects.leads(from, to) }
  }

  prove every steps: Steps {
    every from: Text {
      if redirects.leads_within(from, via, steps) { redirects.leads(from, to) }
    }
  } by {
    chains_join_within(redirects, redirects, via, to, steps)
  }
}

proof fn chains_are_kept(earlier: Redirects, later: Redirects) {
  require every from: Text {
    every next: Text {
      if earlier.has(from, next) { later.has(from, next) }
    }
  }

  claim later.keeps_chains_of(earlier)

  prove every to: Text {
    every steps: Steps {
      every from: Text {
        if earlier.leads_within(from, to, steps) { later.leads(from, to) }
      }
    }
  } by {
    chains_join_within(earlier, later, to, to, steps)
  }
}

proof fn chains_join_within(earlier: Redirects, later: Redirects, via: Str, to: Str, steps: Steps) {
  require every from: Text {
    every next: Text {
      if earlier.has(from, next) { later.has(from, next) }
    }
  }

  require later.leads(via, to)
  claim every from: Text {
    if earlier.leads_within(from, via, steps) { later.leads(from, to) }
  }

  decreases max(steps.count, 0)

  if steps.count > 0 {
    chains_join_within(earlier, later, via, to, Steps { count: steps.count - 1 })
  }

  prove every from: Text {
    every next: Text {
      if later.has(from, next) and later.leads(next, to) { later.leads(from, to) }
    }
  } by {
    one_step_back(later, from, next, to)
  }
}
