# ringing
This Stet package rings several destinations for one caller, side by side or in stages: a desk, then a phone, and then a whole team. It follows redirects, finds forwarding loops, cancels the losers, hangs up late acceptances, and falls back on last resorts such as voicemail. When nobody accepts, it chooses the most useful refusal for the caller.

The package sends nothing and reads no clock, so it suits a request for help as well as a phone call. You tell a `Call` what happened and when, and it returns the actions for you to carry out, in order.

## A first call
Run these commands in an empty folder, with the path of this package's folder in place of `DIR`. The second takes about a minute the first time.

```sh
stet new . tool empty
stet add DIR local/ringing
```

Replace src/main.stet with this program.

```stet
import local/ringing { Action, Call, Plan, Target }

fn main() {
  var call = Call.new(Plan {
    targets: [
      Target { destination: "desk", ring_for: 15s },
      Target { destination: "phone", delay: 10s },
      Target { destination: "team", delay: 30s },
    ],
    give_up_after: 1m,
  })

  send(call.advance(0s))  // Invites the desk. next_due() is now 10s.
  send(call.advance(10s))  // Invites the phone.
  send(call.report(11s, "phone", :redirected(["home"])))  // Invites home.
  send(call.report(13s, "home", :accepted("kitchen")))  // Cancels the desk, and answers the caller.
  send(call.report(13s, "desk", :accepted("handset")))  // Hangs up the desk, which was too late.
}

fn send(actions: [Action]) {
  for action in actions { Console.print("{action}") }
}
```

Then `stet run` prints these lines.

```text
invite desk
invite phone
invite home
cancel desk (accepted_elsewhere)
answer the caller: accepted by home on kitchen
hang up desk on handset
```

## Running a call
A real program waits for a destination's report or for `next_due()`, whichever comes first. It then calls `report` or `advance`, sends the actions that it gets back, and waits again. demo/main.stet has that loop for you to start from. To see it run, use `stet run demo/main.stet` in this folder.

| Method | What it does |
|-|-|
| `Call.new(plan)` | It sets up a call, and invites nobody until the first `advance` or `ring`. plans.stet describes the plan's fields. |
| `advance(now)` | It starts the stages and cancels the branches that have come due. |
| `next_due()` | It says when to `advance` next, or returns none once the caller has an answer. Ask again after each report or `ring`. |
| `report(now, from, report)` | It takes in a destination's report, and then advances. |
| `ring(now, destination, ring_for)` | It invites one more destination, and then advances. `ring_for` is optional. |
| `abandon(now)` | It ends the call because the caller has left. |
| `answer()` | It returns the final answer, if there is one yet. |
| `fallback_reason()` | It says why the call fell back, once a last resort has been invited. |
| `branches()`, `branch(destination)` | They return each destination's *branch*, which has its status and its history (history.stet). |

| Type | Its cases |
|-|-|
| `Report` | `progress(news)`, `accepted(session)`, `redirected(destinations)`, `refused(refusal)`, `refused_for_everyone(refusal)` |
| `Action` | `invite(destination)`, `cancel(destination, cause)`, `hang_up(acceptance)`, `answer(answer)` |
| `Answer` | `accepted(acceptance)`, `refused(destination, refusal)`, `refused_for_everyone(destination, refusal)`, `nobody_invited`, `abandoned` |

`now` is the time since the call began, such as `Clock.monotonic() - began`. A *session* is any text that tells apart two devices behind one destination, like SIP's To tag, and you can use `""` if there's only one. If you can't deliver an invitation, report that as a refusal, with `:unavailable` or `:failed`.

## How a call goes
### Stages
Targets with the same `delay` are invited together, and each rings for its `ring_for`, if it has one. When everyone invited so far has stopped ringing, the next stage starts at once, and later ones move up by as much. Set the plan's `keep_delays` to make them wait. No stage moves up until somebody has been invited.

The plan's `give_up_after` is the call's *deadline*, when everyone still ringing is canceled and the caller is answered. Without last resorts, the caller is answered sooner if nobody is ringing and no stage can start before the deadline. Whoever was waiting is then skipped, but until then a redirect or `ring` can still invite them.

### Redirects
A redirect's destinations are invited at once, apart from last resorts and those that have been invited before. One from outside the plan gets a fresh `ring_for` as long as its sender's. One whose own redirects lead back to the sender is recorded as a loop.

### Acceptances and refusals
While the caller is waiting, any destination that was invited can accept, even if it has refused, redirected or been canceled since.

When nobody accepts, the caller gets the refusal whose reason comes first here, along with its `detail`. That's the one that leaves the best chance on another try. A destination that ran out of time counts as `no_answer`.
1. The caller can mend it: `needs_credentials`, `unsupported`.
2. Somebody is there, or may be later: `busy`, `declined`, `no_answer`, `unavailable`.
3. Something broke on the way: `failed`, `forwarding_loop`, `forwarding_limit`.
4. Trying again won't help: `forbidden`, `not_found`.

### Voicemail and other last resorts
Voicemail answers instantly, so as a target it would take calls from people. List it in `last_resorts` instead.

```stet
import local/ringing { Action, Call, LastResort, Plan, Target }

fn main() {
  var call = Call.new(Plan {
    targets: [Target { destination: "desk" }, Target { destination: "mobile" }],
    last_resorts: [
      LastResort { destination: "service", ring_for: 10s, covers: [:busy] },
      LastResort { destination: "voicemail" },
    ],
    fall_back_after: 30s,
    give_up_after: 1m,
  })

  send(call.advance(0s))  // Invites the desk and the mobile.
  send(call.report(5s, "desk", :redirected(["voicemail"])))  // Is held, so the mobile rings on.
  send(call.advance(30s))  // Cancels the mobile, and invites voicemail.
  if call.fallback_reason() == :no_answer { Console.print("Nobody is in. Leave a message.") }
  send(call.report(31s, "voicemail", :accepted("")))  // Answers the caller.
}

fn send(actions: [Action]) {
  for action in actions { Console.print("{action}") }
}
```

The *search* is all the ringing before the call falls back: the targets, whoever you `ring`, and their redirects. It ends when nobody is ringing and no stage can still start. If the plan has last resorts, `fall_back_after` also cuts it off, as the deadline would.

The *reason* for falling back is that of the search's most useful refusal, or `unavailable` if it invited nobody. A last resort is only tried if its `covers` has that reason. By default, it covers every reason but the two that the caller can mend.

The last resorts are invited one at a time, in order, whenever nobody is ringing before the deadline. No stage starts any more, though a redirect or `ring` can still invite a target that was waiting. A refusal for everyone, or the caller's leaving, ends the call without them.

A redirect to a last resort that's waiting is recorded as `held`, and its other destinations are invited as usual.

### Ringing one more destination
A sleeping phone may wake a few seconds into a call, and only then give you its address. `ring` invites it at once, though neither the plan nor a redirect has named it.

```stet
import local/ringing { Action, Call, Plan, Target }

fn main() {
  var call = Call.new(Plan {
    targets: [Target { destination: "desk" }, Target { destination: "team", delay: 20s }],
    give_up_after: 1m,
  })

  send(call.advance(0s))  // Invites the desk.
  send(call.ring(3s, "mobile", ring_for: 10s))  // Invites the mobile. next_due() is now 13s.
  send(call.ring(4s, "mobile"))  // Does nothing, since it has been invited.
  send(call.report(5s, "mobile", :accepted("")))  // Cancels the desk, and answers the caller.
}

fn send(actions: [Action]) {
  for action in actions { Console.print("{action}") }
}
```

The destination gets a branch like any other, with "rung on request" just before "invited" in its history. `max_unplanned` neither counts it nor stops it. You can also ring a target ahead of its stage, and it keeps its place and the plan's `ring_for`, whatever you pass.

A request is *turned down* if the destination has been invited before or is a last resort, or if the caller has an answer. So is one that comes at or after the deadline, or at or after `fall_back_after` if that has yet to end the search. Such a request leaves no trace, and the call only advances.

### Printing
You can print reports, actions, answers, acceptances, events and `NotInvited` to a log. In their destinations, sessions and news, each control character (U+0000 to U+001F, and U+007F to U+009F), U+2028 and U+2029 is escaped, as in `invite home\u{a}boss`.

## What can surprise you
**In any call**
- You have to keep the call after its final answer, and go on passing it reports for as long as they can arrive. That's how late acceptances get hung up.
- `abandon` does nothing after an acceptance, so you must end the winner's session yourself.
- `report` fails with `NotInvited`, and changes nothing, if its sender wasn't invited. Catch that when reports come from a network, and carry on with the call.
- Destinations are compared byte for byte, so give each one a single spelling.
- A target that was reported `unavailable` can't be rung when it wakes, since it has been invited once.
- A plan with no targets doesn't wait for `ring`, and nor does one whose first stage is too late to start. Unless you've already rung somebody, the first `advance` falls back or answers `nobody_invited`.

**With last resorts**
- A branch with no `ring_for` can keep a last resort out until the deadline. That includes one from `ring`, even after the call has fallen back. It also includes a destination that several senders forward to, which takes its first sender's `ring_for`. Setting `fall_back_after` leaves time for the first last resort, but doesn't limit what's rung after that.
- `fall_back_after` ends the search even if no last resort covers the reason, and the caller is then answered.
- A last resort that doesn't cover the reason can't be reached at all, even by a redirect or `ring`.
- A last resort's refusal can outrank a person's, since the answer is chosen from all the branches. If the desk is `busy` and voicemail `needs_credentials`, the caller only hears of voicemail.

**With many destinations, or ones that you don't trust**
- Redirects have no limit by default. A destination can add new names until the deadline, and so can a loop that changes its spelling each time round. Set the plan's `max_unplanned` to limit how many they add.
- Every report is kept, so `max_unplanned` doesn't limit memory. Limit the number and the size of reports yourself. Limit the length of names too, since each destination that a redirect reaches keeps a copy of the sender's.
- Finding loops can be slow, though a call with 100,000 branches, last resorts or requests otherwise takes well under a second in all. A redirect is slow if many earlier ones lead to its sender and many lead on from its target, as when one huge team forwards both to itself and to another. 1,000 of those took 0.04 s, and 10,000 took about 5 s. When each redirect named a team of 1,000, just 2,000 destinations took about 25 s.
- Printing a whole `Branch` is outside the promise of one line. So is printing a destination, a session or news yourself, since the values stay byte for byte as they came.
- Backslashes aren't escaped, so a name that spells out `\u{a}` prints the same as one with a line feed.

## What's proved
These hold for any plan, any requests to `ring` and any reports from invited destinations, in any order and at any times. The claims are in proved.stet and ringing.stet, on the type in switchboard.stet, and for printing in messages.stet and history.stet.

**The promises in SPEC.md**
- The caller gets exactly one final answer, if you keep advancing to `next_due()`. Only hang-ups follow it.
- The first acceptance that comes while the caller is waiting wins. Every other one is hung up, and the winning session never is.
- No destination is invited twice, and none is invited unless the plan, a redirect or `ring` names it.
- A refusal for everyone that comes while the caller is waiting is the final answer, and nobody more is invited.
- An ordinary refusal from a destination that's ringing ends only its own branch. Others end at the same moment only if they have run out of time, as described next.

**Waiting and canceling**

The *cutoff* is the deadline, or `fall_back_after` if that applies and the call hasn't fallen back yet. A target that's waiting is *too late* if its stage is due at or after the cutoff and can't move up, or if the call has fallen back.
- After each `advance`, `ring` or report, the caller is still waiting just if somebody is ringing, or a target is waiting and isn't too late. At or after the deadline, the caller always has an answer.
- `next_due()` is none just when there's an answer, and is never past the cutoff.
- An acceptance, a refusal for everyone, the caller's leaving and the cutoff each cancel everyone else who is still ringing.
- Otherwise a branch rings until it refuses, redirects or has rung for its whole `ring_for`, and a target is only skipped if it's too late. Nobody is skipped until the call ends.
- `advance` and `ring` both cancel everyone who has rung for their whole `ring_for`, and before the cutoff they cancel nobody else.
- A cancellation goes only to a destination that's ringing, at most once, and never to one as it wins.

**When nobody accepts**
- A call that runs out of branches or time answers with the most useful refusal that any branch ended with. It only answers `nobody_invited` if nobody was invited.
- A last resort is only invited before the deadline, when nobody else is ringing and no stage can still start, and if it covers the reason.
- Before the deadline, the caller never gets an ordinary refusal, or `nobody_invited`, while an untried last resort covers the reason.
- `fallback_reason()` is none just until a last resort is invited. It's then the reason described above, and it never changes.

**Redirects and requests**
- A redirect from a destination that's ringing is followed, unless it comes at or after the cutoff or the end of its sender's `ring_for`, whether or not you've advanced to that time. That `ring_for` runs from the invitation in the sender's history.
- In a redirect that's followed, a destination is a loop just if it's the sender, or earlier redirects lead from it back to the sender. Forwards that were `held` or `over_limit` don't count, even if their destination has been invited since. Every other destination is invited, unless it has been already, is a last resort, or is over `max_unplanned`.
- The sender ends with no cancellation. It's refused as `no_answer` if its redirect came too late to be followed, or names a last resort that's waiting. Otherwise it's `redirected` if one of its destinations is invited, or was before and isn't a loop, even if that one has stopped ringing. Failing that, it's refused as `forwarding_loop` if a destination loops, as `not_found` if it names nobody, or else as `forwarding_limit`.
- `ring` invites its destination and leaves it ringing, unless the request is turned down, and then it adds no branch. It uses up none of `max_unplanned`.
- With `max_unplanned`, a call has at most that many more branches than its plan has targets and last resorts, plus one for each `ring`.

**Histories and logs**
- Every report goes into its sender's history, with its time, and nothing in a history is changed or lost.
- Every report, action, answer, acceptance, event and `NotInvited` prints as one line, with no control character, U+2028 or U+2029 in it.

Every method ends, and no lookup in the package's code can fail. Overflow of its counts is checked at run time, and the proofs are about calls that return.

## What's only tested
- Each stage invites its targets neither early nor late, a report times out the branches that are overdue, and `next_due()` names those times. A plan that has no targets, or begins too late, is due at 0s.
- Each branch gets the right `ring_for`.
- The reasons rank as listed above, and a tie goes to the earlier branch.
- Last resorts are tried in the plan's order, and cover the right reasons by default.
- A request that's turned down leaves no trace in the branches that the call already has.
- Redirects don't reach `max_unplanned` too soon. They get no extra room from a repeat in the plan, or from a `ring` that adds no branch.
- A history has the right entries besides its reports, a loser's status becomes `hung_up`, and the branches and the actions before the answer come in the right order.
- Everything prints in the right words, with the escapes described above and no others.
- Wide calls and hostile redirects stay within limits on CPU time, and hostile redirects within one on memory.
- A separate program that adds the package can be proved and released. slow/release.sh tries five, including the examples above, and takes about ten minutes.
- The first call above prints what's shown. slow/readme.sh follows its steps.

The tests have examples, and every way in which four destinations can all redirect to each other. Random calls are compared with a plain model after each step, in their actions, `next_due()`, `fallback_reason()`, statuses and histories. To check it all, run `stet prove --thorough` and `stet test --thorough --scripts`.

NOTES.md has the finer rules, and AGENTS.md says where things are in the code.
