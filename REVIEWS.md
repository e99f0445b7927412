# Reviews

## 2027-01-08, at 749275e
I found one bug, in a corner of redirects, and none in `ring`.

### What I tried
All of it went through a separate program that added the package.
- The README's three examples and the demo do what they say.
- 100,000 random calls matched a model in Python at every step. They had ties, repeats, names that look alike, times at and beside each timer, times that go back, and the longest durations. I wrote the model after reading the code, and it shares the bug below.
- Calls with 100,000 stages, requests, last resorts, tied timeouts or late acceptances each took under 0.4 s. A loop of 100,000 redirects, reported in a shuffled order, took 1.3 s.

### Bug: a destination that has already refused counts as carrying on, so the caller can miss voicemail
**Input.** The targets are "desk" and "mobile", both at 0s. The last resort is "voicemail", with `covers: [:busy, :no_answer]`. The plan gives up after 60s.
1. Advance to 0s.
2. At 1s, the mobile refuses as `unavailable`.
3. At 2s, the desk redirects to "mobile" and "voicemail".

**The right answer.** The desk ends as `no_answer`, which outranks `unavailable`, so step 3 invites voicemail. README.md says that when a forward is held, "the sender ends as `no_answer` unless another of its destinations carries on", as did the ticket on last resorts. The mobile's branch ended at 1s and isn't rung again, so nobody carries on.

**What it did.** Step 3 answers "refused by mobile (unavailable)". The desk's status is `redirected`, and voicemail is skipped. If the desk names only voicemail, it's invited. With the default `covers` it's invited too, but `fallback_reason()` is `unavailable`.

If the owner meant "carries on" to include a branch that has ended, then it's the guide that's wrong. Neither it nor NOTES.md says that.

### For the owner to decide
These follow README.md or NOTES.md, but could hurt a user. I saw each of them.
1. **A phone that's in the plan can't be rung when it wakes.** "mobile" is a target, and is reported `unavailable` at 1s, as the README advises for an invitation that can't be delivered. `ring(3s, "mobile")` returns nothing, since nobody is invited twice.
2. **Ringing a phone can cost the caller their voicemail.** With a desk that rings for 15s and no `fall_back_after`, voicemail is invited at 15s. Add `ring(3s, "mobile")` with no `ring_for`, and the caller is refused at the deadline instead. Once the call has fallen back, such a request keeps out the next last resort even with `fall_back_after`.
3. **`fall_back_after` can cut people off to make way for nobody.** The desk refuses as `unsupported` at 1s, which voicemail doesn't cover by default. At 30s the mobile is canceled and the caller is refused, with 30s still to go. The mobile accepts at 31s and is hung up, though it wins if the plan has no voicemail.
4. **A last resort that doesn't cover the reason can't be reached at all.** If "service" covers only `busy`, a lone desk that redirects to it is held, and the caller is refused at once. `ring` ignores it too, even after the call has fallen back for another reason. This bears on the open question in NOTES.md.
5. **A call can't wait for a sleeping phone alone.** With no targets, the first `advance` answers `nobody_invited`, and a `ring` at 3s does nothing.
6. **The slow search for loops gets worse quickly.** The README's case took 8 s for 10,000 redirects, and 48 s for 20,000. Just 2,000 destinations took 22 s when each redirect named a team of 1,000, so `max_unplanned` has to be small to guard against that.
