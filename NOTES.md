# Notes

## Rules that must always hold
1. The caller gets exactly one final answer. From then on, nobody is left ringing and nobody else is invited.
2. Every acceptance but the winner's is hung up, and the winner's never is.
3. No destination is invited twice, whatever the plan, the redirects and the requests to `ring` say, and none that they don't name.
4. A refusal on behalf of everyone stops all further branches. An ordinary one never ends another branch that's ringing or could yet be invited.
5. The caller waits for just as long as somebody is ringing, or a stage can still invite somebody before the search ends, or a last resort can before the deadline. Until then `next_due()` names a time, which is never past the deadline.
6. When nobody accepts, the caller hears the most useful refusal. Before the deadline, they never get an ordinary refusal, or `nobody_invited`, while an untried last resort covers the reason.
7. A cancellation goes only to a destination that's ringing, once, and never to one as it wins. `ring` never cancels anyone whom advancing to that time wouldn't have.
8. A last resort is invited only when nobody else is ringing and no stage can still start, and never by a redirect or by `ring`. A redirect that names one that's waiting ends its ringing sender as `no_answer`.
9. A redirect whose sender's time has run out is never followed.
10. Every loop among the redirects that count is found, even where that's slow, and nothing else is taken for one.
11. Redirects never add more destinations than `max_unplanned`.
12. Whatever a destination says, each report, action, answer, acceptance, event and `NotInvited` prints as one line.
13. A separate program that adds the package can be proved and released, with no claim dropped or weakened to get there.

## Other rules
Neither SPEC.md nor README.md gives these.

- A target that's listed twice goes by its entry with the shortest delay, and the first of those on a tie. A last resort goes by its first entry, even if only a later one covers the reason. A destination that's listed as both is only a target.
- `fall_back_after` is ignored if it's not before the deadline. It may be 0s, and then no target is rung.
- Branches are in order of delay, and then as the plan lists them. The last resorts come next, and are `waiting` from the start. Those that redirects or `ring` added come last, in the order that they were added.
- Branches that are overdue together are canceled in order of when their time was up, and then by name. The deadline and `fall_back_after` cancel in the branches' order.
- A time that's earlier than one already given counts as that later time.
- A report or a request comes before any timer that's overdue. So an acceptance wins even past the deadline, if the caller hasn't been answered yet, and a late refusal keeps its reason.
- Progress only goes into the history.
- An ordinary refusal or a redirect counts only while its branch is ringing, so neither counts if it crosses a cancellation. A refusal for everyone counts even after its sender's branch has ended.
- A losing acceptance is hung up each time that it's reported, since the first hang-up may have been lost. Another session at the winning destination is such a loser.
- If the deadline comes before anyone is invited, the answer is `nobody_invited`.
- A target that a redirect invites ahead of its stage keeps its own `ring_for`. Neither it nor a last resort counts toward `max_unplanned`.
- A redirect to a last resort that has been invited is like any other.
- A session prints after " on ", and both are left out if it's empty. An empty redirect prints as "redirects to nobody", and empty progress as "reports progress".
- README.md has to keep its warnings on slow loops and on unlimited redirects. The owner wants no default limit, since any number would refuse some honest calls.
