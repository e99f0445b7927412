# Notes

## Open questions
SPEC.md leaves these open. Each has the answer that the package gives today.

- **Can an acceptance overtake a refusal on behalf of everyone?** No. The caller is refused at once, and an acceptance that was on its way is hung up. A SIP proxy would wait, and let it win.
- **Does an acceptance that crosses a cancellation always lose?** No. If the destination had only run out of ringing time, and the caller is still waiting, it wins.
- **Is a repeat of the winner's acceptance one "after the winner"?** No, since hanging it up would cut the caller off. Each acceptance names a session, and another session at the winning destination is hung up.
- **Which refusal is the most useful?** The one that leaves the caller the best chance of getting through on another try.
- **Does a stage wait out its delay when nobody is ringing any more?** No, unless the plan asks for that.

## Rules that must always hold
1. The caller gets exactly one final answer.
2. Every acceptance but the winner's is hung up, and the winner's never is.
3. No destination is invited twice, whatever the plan and the redirects say.
4. A refusal on behalf of everyone stops all further branches.
5. An ordinary refusal ends only its own branch.
6. Once the caller has an answer, nobody is left ringing and nobody else is invited.
7. When nobody accepts, the caller hears the most useful refusal.
