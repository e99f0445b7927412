# ringing
Forks one invitation to many destinations, side by side or in stages. It follows redirects, finds forwarding loops, cancels the losers, hangs up late acceptances, and chooses the most useful refusal when nobody accepts.

The package sends nothing and reads no clock, so it suits a phone call as well as a request for help. You tell a `Call` what happened and when, and it returns the actions to carry out, in order.

## Using it
Add this folder to your program with `stet add DIR local/ringing`.

```stet
import local/ringing { Action, Call, Plan, Target }

fn main() {
  var call = Call.new(Plan {
    targets: [
      Target { destination: "desk", ring_for: 15s },
      Target { destination: "phone", delay: 10s },
      Target { destination: "team", delay: 30s },
    ],
    give_up_after: 1m,
  })

  send(call.advance(0s))  // Invites the desk. next_due() is now 10s.
  send(call.advance(10s))  // Invites the phone.
  send(call.report(11s, "phone", :redirected(["home"])))  // Invites home.
  send(call.report(13s, "home", :accepted("kitchen")))  // Cancels the desk, and answers the caller.
  send(call.report(13s, "desk", :accepted("handset")))  // Hangs up the desk, which was too late.
}

fn send(actions: [Action]) {
  for action in actions { Console.print("{action}") }
}
```

demo/main.stet has a whole loop to start from, and prints each branch's history. Build it with `stet build demo/main.stet -o tmp/demo`, and run `tmp/demo`.

| Call | What it does |
|-|-|
| `Call.new(plan)` | Sets up a call. Nobody is invited until the first `advance`. |
| `advance(now)` | Starts the stages and cancels the branches that have come due. |
| `next_due()` | Says when to `advance` next, or none once the caller has an answer. Ask again after each report. |
| `report(now, from, report)` | Takes in a destination's report, and then advances. It fails with `NotInvited`, and changes nothing, if `from` wasn't invited. |
| `abandon(now)` | Ends the call because the caller has left. |
| `answer()` | Returns the final answer, if there is one yet. |
| `branches()`, `branch(destination)` | Return each branch's status, and its history with times (history.stet). |

| Type | Its cases |
|-|-|
| `Report` | `progress(news)`, `accepted(session)`, `redirected(destinations)`, `refused(refusal)`, `refused_for_everyone(refusal)` |
| `Action` | `invite(destination)`, `cancel(destination, cause)`, `hang_up(acceptance)`, `answer(answer)` |
| `Answer` | `accepted(acceptance)`, `refused(destination, refusal)`, `refused_for_everyone(destination, refusal)`, `nobody_invited`, `abandoned` |

- **`now` is the time since the call began,** such as `Clock.monotonic() - began`.
- **Keep the call after its final answer,** and go on passing it reports for as long as they can arrive. That's how late acceptances get hung up.
- **Give each destination one spelling.** They're compared byte for byte.
- **A session** is any text that tells apart two devices behind one destination, like SIP's To tag. Use `""` if there can only be one.
- **If you can't deliver an invitation,** report that as a refusal, with `:unavailable` or `:failed`.
- **If you don't trust the destinations,** set the plan's `max_unplanned`. It limits how many new destinations redirects may add, and by default there's no limit.

## How a call goes
**Stages.** Targets with the same `delay` are invited together, and each rings for its `ring_for`, or else until the call ends. When everyone invited so far has stopped ringing, the next stage starts at once, and later ones move up by as much. Set the plan's `keep_delays` to make them wait. At `give_up_after`, everyone still ringing is canceled and the caller is answered.

**Redirects.** Their destinations are invited at once, apart from those that have been invited before. A destination whose own redirects lead back to the sender is recorded as a loop.

**Refusals.** When nobody accepts, the caller gets the refusal whose reason comes first here, along with its `detail`. A destination that ran out of time counts as `no_answer`.
1. The caller can mend it: `needs_credentials`, `unsupported`.
2. Somebody is there, or may be later: `busy`, `declined`, `no_answer`, `unavailable`.
3. Something broke on the way: `failed`, `forwarding_loop`, `forwarding_limit`.
4. Trying again won't help: `forbidden`, `not_found`.

NOTES.md has the finer points.

A call with 100,000 branches takes well under a second in all. The slow case is a redirect to a destination that has itself redirected, which may search all the redirects so far. A chain of 10,000 of those takes about four seconds.

## What's proved
These hold for any plan, and any reports from invited destinations, in any order and at any times (proved.stet and ringing.stet):
- The caller gets exactly one final answer, provided that you advance the call to its deadline.
- The first acceptance that comes while the caller is waiting wins. Every other one is hung up, and the winning session never is.
- No destination is invited twice, and nobody is invited once you've been handed the final answer.
- A refusal for everyone that comes while the caller is waiting is the final answer, and nobody is invited after it.
- An ordinary refusal that comes before `next_due()` ends no branch but its own.
- An acceptance, a refusal for everyone, the caller's leaving and an `advance` to the deadline each cancel everyone else who is still ringing.
- Of the refusals that the branches ended with, none has a better rank than the one that's chosen (choosing.stet). The order of the ranks, ties, and that this choice is what reaches the caller are only tested.

The proofs are about calls that return. No lookup in the package's code can fail, but overflow of its counts is checked at run time, and the search for loops isn't proved to end.

When stages start and stop, following redirects, finding loops, `max_unplanned` and the histories are only tested. The tests have examples, random calls that are compared with a plain model, and every way in which four destinations can all redirect to each other.
