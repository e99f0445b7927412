# Notes

## Rules that must always hold
1. The caller gets exactly one final answer.
2. Every acceptance but the winner's is hung up, and the winner's never is.
3. No destination is invited twice, whatever the plan, the redirects and the requests to `ring` say, and none that they don't name.
4. A refusal on behalf of everyone stops all further branches.
5. An ordinary refusal never ends another branch that's ringing or could yet be invited. If none of those that are left can be, the call ends by rule 8.
6. Once the caller has an answer, nobody is left ringing and nobody else is invited.
7. When nobody accepts, the caller hears the most useful refusal.
8. The caller waits for just as long as somebody is ringing, or a stage can still invite somebody before the search ends, or a last resort can before the deadline.
9. A cancellation goes only to a destination that's ringing, once, and never to one as it wins.
10. `next_due()` is none only once there's an answer, and is never past the deadline.
11. Every loop among the redirects that count is found, and nothing else is taken for one.
12. Redirects never add more destinations than `max_unplanned`.
13. A last resort is invited only when nobody else is ringing and no stage can still start, and never by a redirect or by `ring`.
14. Before the deadline, the caller never gets an ordinary refusal, or `nobody_invited`, while an untried last resort covers the reason.
15. Ringing one more destination never cancels anyone whom advancing to that time wouldn't have.
16. A separate program that adds the package can be proved and released, with no claim dropped or weakened to get there.
17. A redirect that names a waiting last resort ends its ringing sender as `no_answer`.
18. A redirect whose sender's time has run out is never followed.
19. Whatever a destination says, each report, action, answer, acceptance, event and `NotInvited` prints as one line.

## Other rules
The owner has settled these, which SPEC.md leaves open.

- An acceptance can't overtake a refusal on behalf of everyone. The caller is refused at once, and an acceptance that was on its way is hung up.
- An acceptance that crosses a cancellation wins if the destination had only run out of ringing time, and the caller is still waiting.
- A repeat of the winner's acceptance isn't hung up, since that would cut the caller off. Each acceptance names a session, and another session at the winning destination is hung up.
- The most useful refusal is the one that leaves the caller the best chance of getting through on another try.
- A stage doesn't wait out its delay when nobody is ringing any more, unless the plan asks for that.
- A redirect from a branch that has been canceled isn't followed, even if it crosses the timeout. People set `ring_for` to keep a phone's voicemail from taking the call.
- A refusal for everyone counts even after its sender's branch has ended, as when it has redirected, or been canceled for taking too long.
- Redirects have no limit by default, since any number would refuse some honest calls. Without `max_unplanned`, a destination can add new names until the deadline, and so can a loop that changes its spelling each time round. README.md has to keep its warning.
- The search for loops is exact, even where that makes it slow. README.md has to give the slow case.

These are the finer points.

- If a plan lists a destination twice, the entry with the shortest delay is used, and the first of those on a tie.
- Branches are in order of delay, and then as the plan lists them. The last resorts come next, and those that redirects or `ring` added come last, in the order that they were added. A tie between refusals goes to the earlier branch.
- The first stage only moves up if `ring` has invited somebody before it.
- Nobody is invited at the deadline itself, so a stage that's due just then can't start. Nor can one that's due at `fall_back_after`.
- While the call goes on, a destination whose stage is too late to start is still `waiting`, and a redirect can invite it. Once only such destinations are left, the search ends at once, and so does the call unless it falls back. They're skipped when the call ends, and a later acceptance is hung up.
- A plan that has no targets, or whose first stage is at or after the deadline or `fall_back_after`, is due at 0s, with or without `keep_delays`. Unless `ring` invites somebody before it, the first `advance` falls back for `unavailable`, or else answers `nobody_invited`. That's also the answer if the deadline comes before anyone is invited.
- A report or a request to `ring` is handled before any timer that's overdue. So an acceptance wins even past the deadline, if the caller hasn't been answered yet, and a late refusal keeps its reason.
- A time that's earlier than one already given counts as that later time.
- `ring_for` runs from when the invitation is issued. Progress doesn't extend it, and only goes into the history.
- An ordinary refusal or a redirect counts only while its branch is ringing. An acceptance counts from any destination that was invited, even if its branch has ended. Every report from one goes into its history.
- A losing acceptance is hung up each time that it's reported, since the first hang-up may have been lost.
- A destination that a redirect adds gets a fresh `ring_for` as long as the sender's. One from a later stage keeps its own, and doesn't count toward `max_unplanned`.
- A redirect that has nothing held and leads nowhere is a refusal: `forwarding_loop` if any of its destinations looped, or else `forwarding_limit`, or `not_found` if it names nobody.
- A redirect that comes at or after the deadline, or the end of its sender's `ring_for`, isn't followed, and counts as `no_answer`. So does one from the search that comes at or after `fall_back_after`.
- Cancellations come before the final answer in a list of actions, and only hang-ups ever follow it.
- A report, action, answer, acceptance or history event prints its session after " on ", and leaves both out if the session is empty.
- An empty redirect prints as "redirects to nobody", and empty progress as "reports progress".

These are the finer points of last resorts.

- A destination that's also a target is only a target. If a last resort is listed twice, its first entry is used, even if only the second covers the reason.
- `fall_back_after` is ignored if it's not before the deadline, or if the plan has no last resorts, as when all that it lists are targets. It may be 0s, and then no target is rung.
- `fall_back_after` ends the search even if no last resort covers the reason. The caller is then answered.
- The reason for falling back is fixed when the search ends. What the last resorts say can change the caller's answer, but not which of them are tried.
- A redirect to a last resort that's waiting is held, even if that one doesn't cover the reason, and doesn't count toward loops. One to a last resort that has been invited is like any other.
- The sender of a held forward has a refusal that ranks and ties like any other. Its other forwards are still recorded, and count toward loops.
- Once the call has fallen back, no stage starts, and a redirect is followed until the deadline or the end of its sender's `ring_for`. It can invite a target whose stage never started.
- Last resorts are `waiting` from the start, are skipped if the call ends without them, and don't count toward `max_unplanned`.

These are the finer points of `ring`.

- A request leaves no trace, and the call only advances, if the destination has been invited before (rule 3), if the caller has an answer (rule 6), or if it's for a last resort (rule 13).
- That goes for a last resort even before the first `advance` of a plan that has no stage in time. The call then falls back at once, by the plan's order and `covers`.
- A forward that was `over_limit` doesn't count toward loops, even if its destination is later rung on request.
- Once the call has fallen back, a target whose stage never started can still be rung, and keeps the plan's `ring_for`. The next last resort waits for whoever was rung.
