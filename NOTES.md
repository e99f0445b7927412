# Notes

## Open questions
SPEC.md leaves these open. Each has the answer that the package gives today.

- **Can an acceptance overtake a refusal on behalf of everyone?** No. The caller is refused at once, and an acceptance that was on its way is hung up. A SIP proxy would wait, and let it win.
- **Does an acceptance that crosses a cancellation always lose?** No. If the destination had only run out of ringing time, and the caller is still waiting, it wins.
- **Is a repeat of the winner's acceptance one "after the winner"?** No, since hanging it up would cut the caller off. Each acceptance names a session, and another session at the winning destination is hung up.
- **Which refusal is the most useful?** The one that leaves the caller the best chance of getting through on another try.
- **Does a stage wait out its delay when nobody is ringing any more?** No, unless the plan asks for that.
- **With `keep_delays`, does the caller wait for a stage that's due only at or after the deadline?** Yes, until the deadline, though nobody is ringing or will be. The alternative is to refuse at once.
- **Is a redirect followed if it crosses its sender's timeout?** No, so a phone that forwards to voicemail just as its `ring_for` ends never reaches it. The alternative is to follow it while the caller is waiting, as an acceptance would win.
- **Can a destination refuse for everyone after its own branch has ended?** Yes, even after it has redirected, or been canceled for taking too long. The alternative is to ignore it, like an ordinary refusal.
- **Should redirects be limited by default?** They aren't, since any number would refuse some honest calls. Without `max_unplanned`, a destination can add new names until the deadline, and so can a loop that changes its spelling each time round.
- **Must the search for loops be quick in every call?** It's exact, and slow in the case that README.md gives. The alternative is to limit it, and refuse some redirects that aren't loops.

## Rules that must always hold
1. The caller gets exactly one final answer.
2. Every acceptance but the winner's is hung up, and the winner's never is.
3. No destination is invited twice, whatever the plan and the redirects say, and none that they don't name.
4. A refusal on behalf of everyone stops all further branches.
5. An ordinary refusal ends only its own branch.
6. Once the caller has an answer, nobody is left ringing and nobody else is invited.
7. When nobody accepts, the caller hears the most useful refusal.
8. The caller waits for just as long as some branch is ringing or waiting for its stage.
9. A cancellation goes only to a destination that's ringing, once, and never to one as it wins.
10. `next_due()` is none only once there's an answer, and is never past the deadline.
11. Every loop among the redirects that count is found, and nothing else is taken for one.
12. Redirects never add more destinations than `max_unplanned`.

## Other rules
- If a plan lists a destination twice, the entry with the shortest delay is used, and the first of those on a tie.
- Branches are in order of delay, and then as the plan lists them. Those that redirects added come last. A tie between refusals goes to the earlier branch.
- The first stage's delay is always kept.
- The answer is `nobody_invited` if the plan is empty, or the deadline comes before anyone is invited. Nobody is invited at the deadline itself.
- A report is handled before any timer that's overdue, so an acceptance wins even past the deadline, if the caller hasn't been answered yet.
- A time that's earlier than one already given counts as that later time.
- `ring_for` runs from when the invitation is issued. Progress doesn't extend it, and only goes into the history.
- An ordinary refusal or a redirect counts only while its branch is ringing. An acceptance or a refusal for everyone counts from any destination that was invited, even if its branch has ended. Every report from one goes into its history.
- A losing acceptance is hung up each time that it's reported, since the first hang-up may have been lost.
- A destination that a redirect adds gets a fresh `ring_for` as long as the sender's. One from a later stage keeps its own, and doesn't count toward `max_unplanned`.
- A redirect that leads nowhere is a refusal: `forwarding_loop` if any of its destinations looped, or else `forwarding_limit`, or `not_found` if it names nobody. One that comes at or after the deadline isn't followed, and counts as `no_answer`.
- Cancellations come before the final answer in a list of actions, and only hang-ups ever follow it.
