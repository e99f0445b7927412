// Keeps track of when destinations should start and stop ringing.

part proofs/schedule

import ./plans { Target }
import ./switchboard { Switchboard }

type Timeout { at: Duration, destination: Text }

Timeout is Ordered

pub type Schedule {
  // The next one is last.
  upcoming: List<Target>,
  // How much sooner than planned the upcoming targets start.
  brought_forward: Duration = 0s,
  timeouts: Heap<Timeout> = Heap(),
}
  claim every later in 0..@upcoming.size {
    every sooner in later..@upcoming.size { @upcoming[sooner].delay <= @upcoming[later].delay }
  }

  claim is_heap(@timeouts.items(), is_sooner)

pub fn Schedule.new(soonest_first: [Target]) -> Schedule {
  proved require every later in 0..soonest_first.size {
    every sooner in 0..later { soonest_first[sooner].delay <= soonest_first[later].delay }
  }

  Schedule { upcoming: soonest_first.reversed() }
}

pub fn Schedule.add_timeout(edit self, destination: Str, at: Duration) {
  claim @timeouts.size == old @timeouts.size + 1
  claim every timeout in @timeouts.items() {
    timeout == Timeout { at, destination } or (old @timeouts).items().has(timeout)
  }

  claim @has_timeout(destination, at)
  claim every timeout in (old @timeouts).items() { @timeouts.items().has(timeout) }

  @timeouts.push(Timeout { at, destination }, is_sooner)
}

// Removes and returns the destinations whose turn has come.
pub fn Schedule.take_started(edit self, now: Duration) -> List<Text> {
  claim @upcoming.size + result.size == old @upcoming.size
  claim if (old self).has_start_by(now) { not result.is_empty() }
  claim every target in @upcoming { (old @upcoming).has(target) }
  claim every target in old @upcoming { @upcoming.has(target) or result.has(target.destination) }
  claim every destination in result {
    any target in old @upcoming {
      target.destination == destination and target.delay - @brought_forward <= now
    }
  }

  var started = List<Text>()
  while @next_start() is some(at) and at <= now and @upcoming.pop() is some(target) {
    started.push(target.destination)
  }

  started
}

// Removes and returns the destinations whose time to ring is up.
pub fn Schedule.take_timed_out(edit self, now: Duration) -> List<Text> {
  claim @timeouts.size + result.size == old @timeouts.size
  claim result.is_empty() == not (old self).has_timeout_by(now)
  claim every timeout in @timeouts.items() { (old @timeouts).items().has(timeout) }
  claim every destination in result {
    any timeout in (old @timeouts).items() {
      timeout.destination == destination and timeout.at <= now
    }
  }

  claim every timeout in (old @timeouts).items() {
    result.has(timeout.destination) or (timeout.at > now and @timeouts.items().has(timeout))
  }

  var timed_out = List<Text>()
  while @next_timeout() is some(at) and at <= now and @timeouts.pop(is_sooner) is some(timeout) {
    invariant every earlier in (old @timeouts).items() {
      timed_out.has(earlier.destination) or @timeouts.items().has(earlier)
    }

    timed_out.push(timeout.destination)
  }

  // The next timeout isn't due, and no other is sooner.
  proof heap_root_is_minimum(@timeouts.items(), is_sooner)
  timed_out
}

// Whether `take_timed_out` would return this destination. No timeout in the heap is sooner than its
// parent, so this only looks under those that are due, and a redirect stays quick in a wide call.
pub fn Schedule.is_overdue(self, destination: Str, now: Duration) -> Bool {
  claim result
    == any timeout in @timeouts.items() { timeout.destination == destination and timeout.at <= now }

  heap = @timeouts.unordered()
  var index = 0, to_visit = Deque<Int>()
  while index < heap.size {
    decreases heap.size - index
    invariant index >= 0 and is_frontier(to_visit.items(), heap, index, now)
    invariant every i, timeout in heap {
      if i < index and timeout.at <= now { timeout.destination != destination }
    }

    if heap[index].at <= now {
      if heap[index].destination == destination { return true }
      to_visit.push_back(2 * index + 1)
      to_visit.push_back(2 * index + 2)
    }

    next = to_visit.pop_front() else heap.size
    proof none_is_due_between(heap, index, next, now)
    index = next
  }

  false
}

// Makes the next stage due, and keeps the gaps between it and the later ones.
pub fn Schedule.bring_forward(edit self, now: Duration) {
  if @next_start() is some(at) and at > now { @brought_forward += at - now }
}

// Forgets the soonest starts and timeouts until it comes to ones that still have something to do.
pub fn Schedule.drop_stale(edit self, board: Switchboard) {
  claim @timers_left() <= (old self).timers_left()
  claim @is_next_waiting(board)
  claim every target in @upcoming { (old @upcoming).has(target) }
  claim every target in old @upcoming {
    @upcoming.has(target) or board.status(target.destination) != :waiting
  }

  claim every timeout in @timeouts.items() { (old @timeouts).items().has(timeout) }
  claim every timeout in (old @timeouts).items() {
    @timeouts.items().has(timeout) or board.status(timeout.destination) != :ringing
  }

  while @upcoming.last() is some(next) and board.status(next.destination) != :waiting {
    _ = @upcoming.pop()
  }

  while @timeouts.peek() is some(next) and board.status(next.destination) != :ringing {
    _ = @timeouts.pop(is_sooner)
  }
}

pub fn Schedule.next_start(self) -> Duration? {
  @upcoming.last().map(target => target.delay - @brought_forward)
}

pub fn Schedule.next_timeout(self) -> Duration? { @timeouts.peek()?.at }

pub spec fn Schedule.has_timeout_by(self, now: Duration) -> Bool {
  @next_timeout() is some(at) and at <= now
}

pub spec fn Schedule.has_start_by(self, now: Duration) -> Bool {
  @next_start() is some(at) and at <= now
}

// Whether each timeout is set for just when its destination's time to ring is up.
pub spec fn Schedule.agrees_with(self, board: Switchboard) -> Bool {
  every timeout in @timeouts.items() {
    board.was_invited(timeout.destination)
      and board.rings_until.get(timeout.destination) == some(some(timeout.at))
  }
}

// Whether everyone who is ringing for a limited time has a timeout.
pub spec fn Schedule.times_everyone(self, board: Switchboard) -> Bool {
  opaque
  every destination: Text {
    if board.status(destination) == :ringing
        and board.rings_until.get(destination) is some(some(at)) {
      @has_timeout(destination, at)
    }
  }
}

pub spec fn Schedule.has_timeout(self, destination: Str, at: Duration) -> Bool {
  @timeouts.items().has(Timeout { at, destination })
}

// Whether the upcoming targets all come from the plan, and include each one that's still waiting.
pub spec fn Schedule.follows(self, planned: [Target], board: Switchboard) -> Bool {
  (every target in @upcoming { planned.has(target) }) and every target in planned {
    if board.status(target.destination) == :waiting { @upcoming.has(target) }
  }
}

pub spec fn Schedule.has_upcoming(self, target: Target) -> Bool { @upcoming.has(target) }

pub spec fn Schedule.is_on_time(self) -> Bool { @brought_forward == 0s }

// Whether the next start, if there is one, would invite somebody.
pub spec fn Schedule.is_next_waiting(self, board: Switchboard) -> Bool {
  if @upcoming.last() is some(next) { board.status(next.destination) == :waiting } else { true }
}

// A target that's still to start counts twice, since starting it may add a timeout.
pub spec fn Schedule.timers_left(self) -> Int { 2 * @upcoming.size + @timeouts.size }

fn is_sooner(a: Timeout, b: Timeout) -> Bool { a < b }
