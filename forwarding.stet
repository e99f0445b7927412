// Remembers who has redirected to whom, in order to find forwarding loops.
//
// Following each branch's chain of parents wouldn't do. Two destinations that are rung side by side
// and redirect to each other form a loop, though neither is the other's parent.

part walking, proofs/forwarding

pub type Redirects {
  senders_to: Map<Text, List<Text>> = Map(),
  targets_of: Map<Text, List<Text>> = Map(),
}
  claim every from: Text {
    every to: Text {
      @has(from, to) == (@targets_of.get(from) is some(targets) and targets.has(to))
    }
  }

pub spec fn Redirects.has(self, from: Str, to: Str) -> Bool {
  @senders_to.get(to) is some(senders) and senders.has(from)
}

// Whether some chain of redirects goes from one destination to the other. It may be empty.
pub spec fn Redirects.leads(self, from: Str, to: Str) -> Bool {
  opaque
  any steps: Steps { @leads_within(from, to, steps) }
}

pub spec fn Redirects.keeps_chains_of(self, earlier: Redirects) -> Bool {
  every from: Text {
    every to: Text {
      if earlier.leads(from, to) { @leads(from, to) }
    }
  }
}

// Unlike an Int in code, this count has no limit.
spec data Steps { count: Int }

spec fn Redirects.leads_within(self, from: Str, to: Str, steps: Steps) -> Bool {
  decreases max(steps.count, 0)

  if from == to { return true }
  steps.count > 0 and any next: Text {
    @has(from, next) and @leads_within(next, to, Steps { count: steps.count - 1 })
  }
}

pub fn Redirects.new() -> Redirects { Redirects {} }

pub fn Redirects.add(edit self, from: Str, targets: Set<Text>) {
  claim every sender: Text {
    every target: Text {
      is_new = sender == from and targets.has(target)
      @has(sender, target) == (is_new or (old self).has(sender, target))
    }
  }

  claim @keeps_chains_of(old self)

  @targets_of.get_or_insert(from, []).append(targets.keys())
  for to in targets {
    invariant every sender: Text {
      every target: Text {
        is_new = sender == from and targets.has(target) and not _rest.has(target)
        @has(sender, target) == (is_new or (old self).has(sender, target))
      }
    }

    @senders_to.get_or_insert(to, []).push(from)
  }

  proof chains_are_kept(old self, self)
}

// Returns the targets that lead back to `from`, so that redirecting to them would close a loop.
pub fn Redirects.loops(self, from: Str, targets: [Text]) -> Set<Text> {
  claim every target in targets { result.has(target) == @leads(target, from) }

  var upstream = Walk.new(self, :upstream, from), loops = Set<Text>()
  for at, target in targets {
    invariant every other in loops { @leads(other, from) }
    invariant every other in targets[..at] {
      if @leads(other, from) { loops.has(other) }
    }

    if upstream.meets(target) { loops.add(target) }
  }

  loops
}
