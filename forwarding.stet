// Remembers who has redirected to whom, in order to find forwarding loops.
//
// Following each branch's chain of parents wouldn't do. Two destinations that are rung side by side
// and redirect to each other form a loop, though neither is the other's parent.

part proofs/forwarding

import ./history { Forward }
import ./refusals { Reason }

pub type Redirects { senders_to: Map<Text, List<Text>> = Map(), senders: Set<Text> = Set() }
  claim every from: Text {
    every to: Text {
      if @has(from, to) { @senders.has(from) }
    }
  }

pub spec fn Redirects.has(self, from: Str, to: Str) -> Bool {
  @senders_to.get(to) is some(senders) and senders.has(from)
}

// Whether some chain of redirects goes from one destination to the other. It may be empty.
pub spec fn Redirects.leads(self, from: Str, to: Str) -> Bool {
  opaque
  any steps: Steps { @leads_within(from, to, steps) }
}

pub spec fn Redirects.keeps_chains_of(self, earlier: Redirects) -> Bool {
  every from: Text {
    every to: Text {
      if earlier.leads(from, to) { @leads(from, to) }
    }
  }
}

// Unlike an Int in code, this count has no limit.
spec data Steps { count: Int }

spec fn Redirects.leads_within(self, from: Str, to: Str, steps: Steps) -> Bool {
  decreases max(steps.count, 0)

  if from == to { return true }
  steps.count > 0 and any next: Text {
    @has(from, next) and @leads_within(next, to, Steps { count: steps.count - 1 })
  }
}

pub fn Redirects.new() -> Redirects { Redirects {} }

pub fn Redirects.add(edit self, from: Str, targets: Set<Text>) {
  claim every sender: Text {
    every target: Text {
      is_new = sender == from and targets.has(target)
      @has(sender, target) == (is_new or (old self).has(sender, target))
    }
  }

  claim @keeps_chains_of(old self)

  @senders.add(from)
  for to in targets {
    invariant every sender: Text {
      every target: Text {
        is_new = sender == from and targets.has(target) and not _rest.has(target)
        @has(sender, target) == (is_new or (old self).has(sender, target))
      }
    }

    @senders_to.get_or_insert(to, []).push(from)
  }

  proof chains_are_kept(old self, self)
}

// Returns the targets that lead back to `from`, so that redirecting to them would close a loop.
pub fn Redirects.loops(self, from: Str, targets: [Text]) -> Set<Text> {
  claim every target in targets { result.has(target) == @leads(target, from) }

  proof leads_to_itself(self, from)

  // A target that has never redirected leads nowhere, so most redirects need no search.
  upstream = if targets.any(target => @senders.has(target)) {
    @upstream_of(from)
  } else {
    Set<Text>()
  }

  Set.of(targets.filter(target => target == from or upstream.has(target)))
}

// Returns every destination whose redirects lead to this one, by any number of steps.
fn Redirects.upstream_of(self, destination: Str) -> Set<Text> {
  claim every other: Text {
    (other == destination or result.has(other)) == @leads(other, destination)
  }

  proof leads_to_itself(self, destination)
  var found = Set<Text>(), to_visit: List<Text> = [destination]
  while to_visit.pop() is some(next) {
    // Each sender is put on the list only once.
    decreases @senders.size - found.size + to_visit.size
    invariant every sender in found { @senders.has(sender) }
    invariant found.size <= @senders.size
    invariant every other in found { @leads(other, destination) }
    invariant every other in to_visit { @leads(other, destination) }
    invariant every to: Text {
      if (to == destination or found.has(to)) and not to_visit.has(to) {
        @has_senders_in(found, to)
      }
    }

    senders = @senders_to.get(next) else continue
    spec visited = found.size - to_visit.size
    for at, sender in senders {
      invariant found.size - to_visit.size == visited
      invariant every other in found { @senders.has(other) and @leads(other, destination) }
      invariant every other in to_visit { @leads(other, destination) }
      invariant every other in senders[..at] { found.has(other) }
      invariant every to: Text {
        if (to == destination or found.has(to)) and not to_visit.has(to) and to != next {
          @has_senders_in(found, to)
        }
      }

      proof one_step_back(self, sender, next, destination)
      if found.add(sender) { to_visit.push(sender) }
    }

    proof pigeonhole(found.keys(), sender => sender, @senders.keys())
  }

  prove every other: Text {
    if @leads(other, destination) { other == destination or found.has(other) }
  } by {
    none_is_missed(self, found, other, destination)
  }

  found
}

// Returns why a redirect led nowhere, or none if another branch carries on for it.
pub fn dead_end(forwards: [Forward]) -> Reason? {
  if forwards.has(:invited) or forwards.has(:already_invited) { return none }
  if forwards.has(:looped) { return :forwarding_loop }
  if forwards.has(:over_limit) { :forwarding_limit } else { :not_found }
}
