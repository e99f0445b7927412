// A call's branches, with counts that save going through them after every report.

import ./history { Branch, Entry, Event, Status }
import ./plans { TimeLimit }

pub type Roster {
  pub readonly branches: Map<Text, Branch> = Map(),
  pub readonly waiting: Size = 0,
  pub readonly ringing: Size = 0,
}
  claim @waiting == @branches.values().count(branch => branch.status is :waiting)
  claim @ringing == @branches.values().count(branch => branch.status is :ringing)
  claim every destination, branch in @branches { branch.destination == destination }

pub fn Roster.new() -> Roster { Roster {} }

// Adds a branch that waits to be invited, unless the destination has one already.
pub fn Roster.add(edit self, destination: Str, ring_for: TimeLimit?) {
  if @branches.has(destination) { return }
  @branches[destination] = Branch { destination, ring_for }
  @waiting += 1
}

pub fn Roster.set_status(edit self, destination: Str, take status: Status) {
  require @branches.has(destination)

  edit branch = @branches[destination]
  if branch.status is :waiting { @waiting -= 1 }
  if branch.status is :ringing { @ringing -= 1 }
  if status is :waiting { @waiting += 1 }
  if status is :ringing { @ringing += 1 }
  branch.status = status
}

pub fn Roster.record(edit self, destination: Str, at: Duration, take event: Event) {
  require @branches.has(destination)

  @branches[destination].history.push(Entry { at, event })
}

pub fn Roster.record_all(edit self, destination: Str, take entries: List<Entry>) {
  require @branches.has(destination)

  @branches[destination].history.append(entries)
}
