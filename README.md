# ringing
Forks one invitation to many destinations, side by side or in stages. It follows redirects, finds forwarding loops, cancels the losers, hangs up late acceptances, and falls back on last resorts such as voicemail. When nobody accepts, it chooses the most useful refusal.

The package sends nothing and reads no clock, so it suits a phone call as well as a request for help. You tell a `Call` what happened and when, and it returns the actions to carry out, in order.

## Using it
Add this folder to your program with `stet add DIR local/ringing`.

```stet
import local/ringing { Action, Call, Plan, Target }

fn main() {
  var call = Call.new(Plan {
    targets: [
      Target { destination: "desk", ring_for: 15s },
      Target { destination: "phone", delay: 10s },
      Target { destination: "team", delay: 30s },
    ],
    give_up_after: 1m,
  })

  send(call.advance(0s))  // Invites the desk. next_due() is now 10s.
  send(call.advance(10s))  // Invites the phone.
  send(call.report(11s, "phone", :redirected(["home"])))  // Invites home.
  send(call.report(13s, "home", :accepted("kitchen")))  // Cancels the desk, and answers the caller.
  send(call.report(13s, "desk", :accepted("handset")))  // Hangs up the desk, which was too late.
}

fn send(actions: [Action]) {
  for action in actions { Console.print("{action}") }
}
```

demo/main.stet has a whole loop to start from, and prints each branch's history. Build it with `stet build demo/main.stet -o tmp/demo`, and run `tmp/demo`.

| Call | What it does |
|-|-|
| `Call.new(plan)` | Sets up a call. Nobody is invited until the first `advance` or `ring`. |
| `advance(now)` | Starts the stages and cancels the branches that have come due. |
| `next_due()` | Says when to `advance` next, or none once the caller has an answer. Ask again after each report or `ring`. |
| `report(now, from, report)` | Takes in a destination's report, and then advances. It fails with `NotInvited`, and changes nothing, if `from` wasn't invited. |
| `ring(now, destination, ring_for)` | Invites one more destination, and then advances. `ring_for` is optional. |
| `abandon(now)` | Ends the call because the caller has left. |
| `answer()` | Returns the final answer, if there is one yet. |
| `fallback_reason()` | Says why the search failed, once a last resort has been invited. |
| `branches()`, `branch(destination)` | Return each branch's status, and its history with times (history.stet). |

| Type | Its cases |
|-|-|
| `Report` | `progress(news)`, `accepted(session)`, `redirected(destinations)`, `refused(refusal)`, `refused_for_everyone(refusal)` |
| `Action` | `invite(destination)`, `cancel(destination, cause)`, `hang_up(acceptance)`, `answer(answer)` |
| `Answer` | `accepted(acceptance)`, `refused(destination, refusal)`, `refused_for_everyone(destination, refusal)`, `nobody_invited`, `abandoned` |

- **`now` is the time since the call began,** such as `Clock.monotonic() - began`.
- **Keep the call after its final answer,** and go on passing it reports for as long as they can arrive. That's how late acceptances get hung up.
- **Catch `NotInvited`** when reports come from a network, and carry on with the call.
- **Give each destination one spelling.** They're compared byte for byte.
- **A session** is any text that tells apart two devices behind one destination, like SIP's To tag. Use `""` if there can only be one, and it's left out when printed, as in "accepted by desk".
- **What you print stays on one line.** Where a report, action, answer, acceptance, event or `NotInvited` prints a destination, a session or news, each control character (U+0000 to U+001F, and U+007F to U+009F), U+2028 and U+2029 is escaped, as in `invite home\u{a}boss`. Nothing else is, not even a backslash. The values themselves stay byte for byte as they came, so take care if you print one yourself.
- **If you can't deliver an invitation,** report that as a refusal, with `:unavailable` or `:failed`.
- **If you don't trust the destinations,** set the plan's `max_unplanned`. It limits how many new destinations redirects may add, and by default there's no limit. Limit the length of names too, since each destination that a redirect reaches keeps a copy of the sender's.

## How a call goes
**Stages.** Targets with the same `delay` are invited together, and each rings for its `ring_for`, or else until the call ends. When everyone invited so far has stopped ringing, the next stage starts at once, and later ones move up by as much. Set the plan's `keep_delays` to make them wait. At `give_up_after`, everyone still ringing is canceled and the caller is answered.

Without last resorts, the caller is answered sooner if nobody is ringing and no stage can start before that deadline, and whoever was waiting is skipped. Until then, a redirect or `ring` can still invite them. Unless `ring` has invited somebody, the first stage doesn't move up, so a plan that begins at or after its deadline is answered by the first `advance`.

**Redirects.** Their destinations are invited at once, apart from last resorts and those that have been invited before. A destination whose own redirects lead back to the sender is recorded as a loop. A redirect that comes at or after the end of its sender's `ring_for` isn't followed, whether or not you've advanced to that time. A sender that's still ringing then ends as refused (`no_answer`), with no cancellation.

**Refusals.** When nobody accepts, the caller gets the refusal whose reason comes first here, along with its `detail`. A destination that ran out of time counts as `no_answer`.
1. The caller can mend it: `needs_credentials`, `unsupported`.
2. Somebody is there, or may be later: `busy`, `declined`, `no_answer`, `unavailable`.
3. Something broke on the way: `failed`, `forwarding_loop`, `forwarding_limit`.
4. Trying again won't help: `forbidden`, `not_found`.

NOTES.md has the finer points.

## Voicemail and other last resorts
Voicemail answers instantly, so as a target it would take calls from people. List it in `last_resorts` instead, and it's only invited when nobody else is ringing and no stage can still start.

```stet
import local/ringing { Action, Call, LastResort, Plan, Target }

fn main() {
  var call = Call.new(Plan {
    targets: [Target { destination: "desk" }, Target { destination: "mobile" }],
    last_resorts: [
      LastResort { destination: "service", ring_for: 10s, covers: [:busy] },
      LastResort { destination: "voicemail" },
    ],
    fall_back_after: 30s,
    give_up_after: 1m,
  })

  send(call.advance(0s))  // Invites the desk and the mobile.
  send(call.report(5s, "desk", :redirected(["voicemail"])))  // Is held, so the mobile rings on.
  send(call.advance(30s))  // Cancels the mobile, and invites voicemail.
  if call.fallback_reason() == :no_answer { Console.print("Nobody is in. Leave a message.") }
  send(call.report(31s, "voicemail", :accepted("")))  // Answers the caller.
}

fn send(actions: [Action]) {
  for action in actions { Console.print("{action}") }
}
```

**The search** is the targets, whoever you `ring` before the call falls back, and their redirects. It ends when nobody is ringing and no stage can still start, or at `fall_back_after`, which cuts it off as the deadline would. Set that if anyone may ring until the deadline, or there will be no time left for a last resort. It's ignored if there are none.

**The reason** is that of the search's most useful refusal, or `unavailable` if it invited nobody, and it then stays fixed. A last resort is only tried if its `covers` has that reason. By default that's every reason but the two that the caller can mend.

**Falling back.** The last resorts are invited one at a time, in order, whenever nobody is ringing before the deadline. If none is left, the caller gets the most useful refusal from all the branches. The first acceptance still wins, even from somebody who was canceled to make way. A refusal for everyone, or the caller's leaving, still ends the call at once.

**A redirect never invites a last resort.** One that's waiting is recorded as `held`, and the sender ends at once as refused (`no_answer`), whatever becomes of the redirect's other destinations, which are invited as usual. A last resort's own redirects are followed until the deadline or the end of its `ring_for`, and can invite a target whose stage never started.

## Ringing one more destination
A sleeping phone may wake a few seconds into a call, and only then give you its address. `ring` invites it at once, though neither the plan nor a redirect has named it.

```stet
import local/ringing { Action, Call, Plan, Target }

fn main() {
  var call = Call.new(Plan {
    targets: [Target { destination: "desk" }, Target { destination: "team", delay: 20s }],
    give_up_after: 1m,
  })

  send(call.advance(0s))  // Invites the desk.
  send(call.ring(3s, "mobile", ring_for: 10s))  // Invites the mobile. next_due() is now 13s.
  send(call.ring(4s, "mobile"))  // Does nothing, since it has been invited.
  send(call.report(5s, "mobile", :accepted("")))  // Cancels the desk, and answers the caller.
}

fn send(actions: [Action]) {
  for action in actions { Console.print("{action}") }
}
```

**It's a branch like any other,** with "rung on request" just before "invited" in its history. If it stops ringing and nobody else is, the next stage moves up as usual, even the first. A new destination goes at the end of the branches, and `max_unplanned` neither counts it nor stops it. A target can be rung ahead of its stage, and keeps its place and the plan's `ring_for`, whatever you pass.

**The request comes first,** and then the call does whatever has come due by `now`. It works after the call has fallen back too, and the reason stays as it was.

**Sometimes it leaves no trace,** and the call only advances:
- It buys no extra time, so it's too late at or after the deadline, or `fall_back_after` if that applies and the search is still on.
- Nobody is invited twice, or once the caller has an answer.
- A last resort still waits for its turn.

## Speed
A call with 100,000 branches, last resorts or requests to `ring` takes well under a second in all. The slow case is a redirect where many earlier ones lead to its sender, and many lead on from its target, as when one huge team forwards both to itself and to another. 1,000 of those take 0.04 s, and 10,000 take about five seconds.

## What's proved
These hold for any plan, any requests to `ring` and any reports from invited destinations, in any order and at any times. The claims are in proved.stet and ringing.stet, on the type in switchboard.stet, and for printing in messages.stet and history.stet.

The *cutoff* is the deadline, or `fall_back_after` if that applies and the call hasn't fallen back yet. A target that's waiting is *too late* once the call has fallen back. Before that, it's too late if its stage is due at or after the cutoff and can't move up. Stages can't move up with `keep_delays`, or until somebody has been invited.

**The final answer**
- If you keep advancing to `next_due()`, the call ends, and the caller gets exactly one final answer. `next_due()` is none just when there's an answer, and is never past the cutoff.
- After each `advance`, `ring` or report, the caller is still waiting just if somebody is ringing, or a target is waiting and isn't too late. Only hang-ups follow the final answer.
- The first acceptance that comes while the caller is waiting wins. Every other one is hung up, and the winning session never is.
- A refusal for everyone that comes while the caller is waiting is the final answer, and nobody is invited after it.
- When a call runs out of branches or time, its answer is the most useful refusal that any branch ended with, counting a timeout as `no_answer`. It's only `nobody_invited` if nobody was invited. Which reasons are the more useful, and who wins a tie, are only tested.

**Branches**
- No destination is invited twice. Nobody is invited unless the plan, a redirect or `ring` names them.
- With `max_unplanned`, a call has at most that many more branches than its plan has targets and last resorts, plus one for each `ring`.
- An ordinary refusal or a redirect from a destination that's ringing ends its own branch.
- An acceptance, a refusal for everyone, the caller's leaving and the cutoff each cancel everyone else who is still ringing.
- Apart from those, a branch that's ringing only ends once it has rung for its whole `ring_for`, and a target that's waiting is only skipped if it's too late. Nobody is skipped until the call ends.
- An `advance` cancels just those who have rung for their whole `ring_for`, or everyone who is ringing once the cutoff has come.
- A cancellation goes only to a destination that's ringing, at most once, and never to one as it wins.
- Every report goes into its sender's history, with its time, and nothing in a history is changed or lost.

**Last resorts**
- A last resort is only invited before the deadline, when nobody else is ringing and no stage can still start, and if it covers the reason (by its first entry, if it's listed twice). So no redirect gets one invited out of turn.
- Before the deadline, the caller never gets an ordinary refusal, or `nobody_invited`, while an untried last resort covers the reason.
- `fallback_reason()` is none just until a last resort is invited. It's then the reason of the search's most useful refusal, or `unavailable` if the search invited nobody, and it never changes.

**Ringing one more destination**
- `ring` cancels just those whom advancing to that time would have.
- Before the cutoff, it invites the destination and leaves it ringing, unless that one has been invited before or is a last resort, or the caller has an answer. A request that's turned down adds no branch.
- It uses up none of `max_unplanned`. At or after the deadline, it leaves the caller with an answer.

**Redirects** from a destination that's ringing
- One that names a waiting last resort ends its sender as refused (`no_answer`), whatever else it names.
- One that comes at or after the cutoff, or the end of its sender's `ring_for`, isn't followed. Its sender ends as refused (`no_answer`), with no cancellation. That `ring_for` runs from the invitation in the sender's history.

**Redirects that come in time,** which is before both of those, from a destination that's ringing
- A destination that the redirect names is a loop just if it's the sender, or earlier redirects lead from it back to the sender. Forwards that were `held` or `over_limit` don't count, even if their destination has been invited since.
- Every other destination that it names is invited, unless it has been already, is a last resort, or is over `max_unplanned`. That the limit isn't reached too soon is only tested.
- If all that it names are loops or over the limit, the sender ends with a refusal: `forwarding_loop` if one loops, or else `forwarding_limit`. If it names nobody, that's `not_found`.
- Otherwise, unless one is held, the sender ends as `redirected`. That doesn't prove that anybody carries on for it, since a destination that has already refused or timed out counts too.

**Printing**
- Every report, action, answer, acceptance, event and `NotInvited` prints as one line, with no control character, U+2028 or U+2029 in it.

Every method ends, and no lookup in the package's code can fail. Overflow of its counts is checked at run time, and the proofs are about calls that return.

## What's only tested
- That each stage invites its targets, neither early nor late, that a report times out the branches that are overdue, that `next_due()` names those times, and which `ring_for` each branch gets.
- That a plan that has no targets, or begins too late, is due at 0s.
- That last resorts are tried in the plan's order, and what they cover by default.
- That a request to `ring` that's turned down leaves no other trace.
- The words that reports, actions, answers and events print, how an escape is written, and that no other character is escaped.
- That a separate program that adds the package can be proved and released. slow/release.sh tries five, including the examples above, and takes several minutes.
- That redirects get no extra room under `max_unplanned` from a repeat in the plan, or from a `ring` that adds no branch.
- Time and memory, in wide calls and with hostile redirects.
- The entries in a history other than reports, the `hung_up` status, and the order of branches and of the actions before the answer.

The tests have examples, and every way in which four destinations can all redirect to each other. Random calls are compared with a plain model after each step, in their actions, `next_due()`, `fallback_reason()`, statuses and histories.
