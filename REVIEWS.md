# Reviews

## 2027-01-08, at 749275e
I found one bug, in a corner of redirects, and none in `ring`.

### What I tried
All of it went through a separate program that added the package.
- The README's three examples and the demo do what they say.
- 100,000 random calls matched a model in Python at every step. They had ties, repeats, names that look alike, times at and beside each timer, times that go back, and the longest durations. I wrote the model after reading the code, and it shares the bug below.
- Calls with 100,000 stages, requests, last resorts, tied timeouts or late acceptances each took under 0.4 s. A loop of 100,000 redirects, reported in a shuffled order, took 1.3 s.

### Bug: a destination that has already refused counts as carrying on, so the caller can miss voicemail
**Input.** The targets are "desk" and "mobile", both at 0s. The last resort is "voicemail", with `covers: [:busy, :no_answer]`. The plan gives up after 60s.
1. Advance to 0s.
2. At 1s, the mobile refuses as `unavailable`.
3. At 2s, the desk redirects to "mobile" and "voicemail".

**The right answer.** The desk ends as `no_answer`, which outranks `unavailable`, so step 3 invites voicemail. README.md says that when a forward is held, "the sender ends as `no_answer` unless another of its destinations carries on", as did the ticket on last resorts. The mobile's branch ended at 1s and isn't rung again, so nobody carries on.

**What it did.** Step 3 answers "refused by mobile (unavailable)". The desk's status is `redirected`, and voicemail is skipped. If the desk names only voicemail, it's invited. With the default `covers` it's invited too, but `fallback_reason()` is `unavailable`.

If the owner meant "carries on" to include a branch that has ended, then it's the guide that's wrong. Neither it nor NOTES.md says that.

### For the owner to decide
These follow README.md or NOTES.md, but could hurt a user. I saw each of them.
1. **A phone that's in the plan can't be rung when it wakes.** "mobile" is a target, and is reported `unavailable` at 1s, as the README advises for an invitation that can't be delivered. `ring(3s, "mobile")` returns nothing, since nobody is invited twice.
2. **Ringing a phone can cost the caller their voicemail.** With a desk that rings for 15s and no `fall_back_after`, voicemail is invited at 15s. Add `ring(3s, "mobile")` with no `ring_for`, and the caller is refused at the deadline instead. Once the call has fallen back, such a request keeps out the next last resort even with `fall_back_after`.
3. **`fall_back_after` can cut people off to make way for nobody.** The desk refuses as `unsupported` at 1s, which voicemail doesn't cover by default. At 30s the mobile is canceled and the caller is refused, with 30s still to go. The mobile accepts at 31s and is hung up, though it wins if the plan has no voicemail.
4. **A last resort that doesn't cover the reason can't be reached at all.** If "service" covers only `busy`, a lone desk that redirects to it is held, and the caller is refused at once. `ring` ignores it too, even after the call has fallen back for another reason. This bears on the open question in NOTES.md.
5. **A call can't wait for a sleeping phone alone.** With no targets, the first `advance` answers `nobody_invited`, and a `ring` at 3s does nothing.
6. **The slow search for loops gets worse quickly.** The README's case took 8 s for 10,000 redirects, and 48 s for 20,000. Just 2,000 destinations took 22 s when each redirect named a team of 1,000, so `max_unplanned` has to be small to guard against that.

## 2027-01-08, at 06a4cbb
A second review of the same code. I found one more bug: a program that adds the package can't be released. I found no new wrong answer.

### What I tried
All of it went through separate programs that added the package.
- I ran `stet run`, `test`, `build`, `prove` and `release` as a user of the package would.
- I replayed 200,000 random calls in eight ways that shouldn't matter: with extra advances, each input sent twice, old reports sent again with an earlier time, reports from a stranger, odd names (empty, NUL, a newline), every entry of the plan repeated, a `max_unplanned` with just enough room for every name, and a `fall_back_after` at the deadline. Apart from repeated hang-ups, the same actions came at the same times, and the statuses were the same. Advancing to `next_due()` always did something.
- I ran 100,000 calls side by side, a tree of 100,000 redirects whose leaves all loop, a plan with 100,000 repeats, and 100,000 inputs after a refusal or a session of 1 MB. Each took under 0.5 s.
- By hand, I tried reports that cross a timer or each other, in the cases listed for the owner below.

### Bug: a program that adds the package can't be released
**Input.** With stet 20270105-b000e3838:
1. Make a folder whose package.stet is just `stet 55`.
2. Run `stet add DIR local/ringing` there, as README.md says.
3. Save the README's first example as src/main.stet, and run `stet check --fix`.
4. Run `stet release`.

**The right answer.** It writes out/main. SPEC.md asks for "a package that other programs import", and a release is how a Stet program ships. The same steps pass with the package at 35b4ec0.

**What it did.** It builds nothing, and ends with:

    release: FAILED: 2 claims aren't proved (deps/local.ringing/fallback.stet:83, deps/local.ringing/proofs/forwarding.stet:31).

In a project from `stet new DIR tool`, all three of the README's examples and the demo fail in the same way. The user's `stet prove` fails too, and `--thorough` helps neither command. With the package at 86f6212 only the claim in proofs/forwarding.stet fails, and at 1a43f29 both do.

The gate doesn't show this. In the package's own folder, `stet prove --thorough`, `stet release` and a release of the demo all pass. So do the user's `stet build`, `stet test` and `stet prove deps`. So I take both claims to be true, and the toolchain may share the fault.

### For the owner to decide
These don't break the rules in NOTES.md, but could hurt a user. I saw each of them.
1. **Nobody hangs up the winner if the caller leaves just as it accepts.** The desk accepts at 5s, and then `abandon(4.9s)` is handled. It returns nothing, so the user has to end that session. The README only says that `abandon` "ends the call".
2. **A phone's own voicemail can get past `ring_for`.** The mobile rings for 15s. At 15s it redirects to "carrier", and the report is passed on before the `advance`. The carrier is invited, accepts, and cuts off the desk. The demo avoids this by advancing first, but the README's guide doesn't say to.
3. **When two phones forward to one place, the faster decides whether voicemail is reached.** The desk rings for 5s, the mobile has no limit, and there's no `fall_back_after`. Both redirect to "home" at 1s. If the desk's report is first, voicemail is invited at 6s. If the mobile's is, home rings until the deadline, and the caller is refused.
4. **The order of a loop can decide that too.** Voicemail covers `busy` and `no_answer`. The desk redirects to the mobile and voicemail, and the mobile redirects to the desk. If the mobile's report is first, voicemail is invited. If the desk's is, the caller is refused with `forwarding_loop`. Unlike in the first review's bug, the mobile is still ringing when the desk names it.
5. **A broken voicemail can hide what a person said.** The desk is `busy`, and voicemail refuses as `needs_credentials`. The caller gets voicemail's challenge, and never hears that the desk was busy.
6. **`max_unplanned` doesn't limit a call's memory.** Every report is kept, even after the answer. With a limit of 0, a million progress reports of 1 KB took 1 GB. The README's advice on untrusted destinations doesn't say to limit their reports.
7. **A destination can forge a line in the log.** A redirect to `"home\nanswer the caller: accepted by boss"` gives an invitation that prints as two lines, and the second reads as a real answer.
