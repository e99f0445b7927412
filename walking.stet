// Walks along the redirects, one at a time, so that two walks can take turns to look for a loop.

part of forwarding

// Downstream is the way that redirects point.
type Way = upstream | downstream

// It goes depth first, and takes the oldest redirect first. So upstream it climbs straight along
// the way that the call came, however many others have redirected to the same places.
type Walk {
  redirects: read Redirects,
  way: Way,
  start: Str,
  found: Set<Text>,
  // The neighbors that are left to try, of each destination on the way from the start.
  to_try: List<[Text]>,
}
  claim every neighbors in @to_try { not neighbors.is_empty() }

  // It only comes to destinations that a chain joins to its start.
  claim @found.has(@start) and every other: Text {
    if @knows_of(other) { @joins(other) }
  }

  // It overlooks no neighbor of one that it has found.
  claim every near: Text {
    every far: Text {
      if @found.has(near) and @redirects.neighbors(@way, near).has(far) { @knows_of(far) }
    }
  }

fn Walk.new(redirects: Redirects, way: Way, start: Str) -> Walk {
  proof neighbors_join(redirects, way, start, start)
  neighbors = redirects.neighbors(way, start)
  var found = Set<Text>()
  found.add(start)
  Walk { redirects, way, start, found, to_try: if neighbors.is_empty() { [] } else { [neighbors] } }
}

// Whether the target leads to where this walk started. A second walk sets out from the target,
// and they take turns until they meet or either runs out, so one side may be huge at no cost.
fn Walk.meets(edit self, target: Str) -> Bool {
  proved require @way == :upstream
  claim result == @redirects.leads(target, @start)

  if @found.has(target) { return true }
  var downstream = Walk.new(@redirects, :downstream, target)
  loop {
    decreases (@unexplored(), @tries_left())
    invariant every other: Text { not (@found.has(other) and downstream.found.has(other)) }

    sender = @step() else return false
    proof chains_join(@redirects, sender, @start)
    if downstream.found.has(sender) { return true }

    onward = downstream.step() else return false
    if @found.has(onward) {
      proof chains_join(@redirects, onward, @start)
      return true
    }
  }
}

// Follows one more redirect and returns its far end, or none if there's nothing left to find.
fn Walk.step(edit self) -> Str? {
  claim every other: Text {
    @found.has(other) == (result == other or (old @found).has(other))
  }

  claim if result is none {
    every other: Text { @found.has(other) == @joins(other) }
  }

  claim if result is not none {
    (@unexplored(), @tries_left()) < ((old self).unexplored(), (old self).tries_left())
  }

  neighbors = @to_try.pop() else {
    prove every other: Text {
      if @joins(other) { @found.has(other) }
    } by {
      none_is_missed(@redirects, @way, @found, @start, other)
    }

    return none
  }

  next: Str = neighbors[0]
  if neighbors.size > 1 { @to_try.push(neighbors[1..]) }
  if @found.add(next) {
    further = @redirects.neighbors(@way, next)
    proof neighbors_join(@redirects, @way, @start, next)
    if not further.is_empty() { @to_try.push(further) }
  }

  next
}

fn Redirects.links(self, way: Way) -> read Map<Text, List<Text>> {
  if way is :upstream { @senders_to } else { @targets_of }
}

fn Redirects.neighbors(self, way: Way, destination: Str) -> [Text] {
  from self

  if @links(way).get(destination) is some(neighbors) { neighbors } else { [] }
}

spec fn Walk.joins(self, other: Str) -> Bool { @redirects.joins(@way, @start, other) }

spec fn Redirects.joins(self, way: Way, start: Str, other: Str) -> Bool {
  if way is :upstream { @leads(other, start) } else { @leads(start, other) }
}

spec fn Walk.knows_of(self, other: Text) -> Bool {
  @found.has(other) or any neighbors in @to_try { neighbors.has(other) }
}

// How many destinations that have neighbors are still to be found.
spec fn Walk.unexplored(self) -> Int {
  @redirects.links(@way).keys().count(destination => not @found.has(destination))
}

spec fn Walk.tries_left(self) -> Int { @to_try.sum(neighbors => neighbors.size) }
