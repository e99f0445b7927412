// Remembers who has redirected to whom, in order to find forwarding loops.
//
// Following each branch's chain of parents wouldn't do. Two destinations that are rung side by side
// and redirect to each other form a loop, though neither is the other's parent.

import ./history { Forward }
import ./refusals { Reason }

pub type Redirects { senders_to: Map<Text, List<Text>> = Map(), senders: Set<Text> = Set() }
  claim every from: Text {
    every to: Text {
      if @has(from, to) { @senders.has(from) }
    }
  }

pub spec fn Redirects.has(self, from: Str, to: Str) -> Bool {
  @senders_to.get(to) is some(senders) and senders.has(from)
}

pub fn Redirects.new() -> Redirects { Redirects {} }

pub fn Redirects.add(edit self, from: Str, to: Str) {
  claim every sender: Text {
    every target: Text {
      @has(sender, target) == ((old self).has(sender, target) or (sender == from and target == to))
    }
  }

  @senders.add(from)
  @senders_to.get_or_insert(to, []).push(from)
}

// Returns the targets that lead back to `from`, so that redirecting to them would close a loop.
pub fn Redirects.loops(self, from: Str, targets: [Text]) -> Set<Text> {
  // A target that has never redirected leads nowhere, so most redirects need no search.
  upstream = if targets.any(target => @senders.has(target)) {
    @upstream_of(from)
  } else {
    Set<Text>()
  }

  Set.of(targets.filter(target => target == from or upstream.has(target)))
}

// Returns every destination whose redirects lead to this one, by any number of steps.
fn Redirects.upstream_of(self, destination: Str) -> Set<Text> {
  var found = Set<Text>(), to_visit: List<Text> = [destination]
  while to_visit.pop() is some(next) {
    // Each sender is put on the list only once.
    decreases @senders.size - found.size + to_visit.size
    invariant every sender in found { @senders.has(sender) }
    invariant found.size <= @senders.size

    senders = @senders_to.get(next) else continue
    spec visited = found.size - to_visit.size
    for sender in senders {
      invariant found.size - to_visit.size == visited
      invariant every other in found { @senders.has(other) }

      prove @has(sender, next)
      if found.add(sender) { to_visit.push(sender) }
    }

    proof pigeonhole(found.keys(), sender => sender, @senders.keys())
  }

  found
}

// Returns why a redirect led nowhere, or none if another branch carries on for it.
pub fn dead_end(forwards: [Forward]) -> Reason? {
  if forwards.has(:invited) or forwards.has(:already_invited) { return none }
  if forwards.has(:looped) { return :forwarding_loop }
  if forwards.has(:over_limit) { :forwarding_limit } else { :not_found }
}
