# Reviews

Bugs 1 to 3 have since been fixed, as have point 7 and the part of point 9 on `wants`. Point 3 is settled as it stands.

## 2027-01-08, at 7c9926d

Two bugs, of which the second is small. Both were seen in the built server.

### Bug 1: a lesson is withheld for mentioning a feature that went before she left

**Input.** Release 1 (2025-01-01) adds `jetpack`, release 2 (2025-02-01) removes it, and release 3 (2026-01-01) adds `glider`. The glider has two basics. `gliding` says "Replaces the Jetpack.", and so has to have `jetpack` in `mentions`. `diving` needs `gliding`. A player starts a tour with `{"last_played":"2025-06-01","wants":["glider"]}`, or with `last_release` 2.

**The right answer** is `gliding` and then `diving`, with `steps_left` 2. README.md offers basics if the feature is new to her or she wants it, and withholds a lesson only "from a player for whom one of those came and went". SPEC.md and rule 1 say that this means during her absence. She played on for four months after the jetpack went.

**The program** gives `steps_left` 1: the glider was added, with no lesson. The tour then ends, even if she answers `tell_me_more`, and nothing in the report shows that lessons were withheld. With `last_release` 3 she has missed no release at all, and gets an empty tour. With `last_release` 1 she gets both lessons. The same happens if the mentioned feature was merged and not removed. So once a feature goes, everyone who leaves later loses each lesson that mentions it, and all that build on those.

### Bug 2: a merge's heir stays free after `knew_it`

**Input.** Release 1 adds `bow` (damage 10) and `sling`. Release 2 merges `sling` into `bow`, and makes the damage 11. The bow has the basics `archery`. A player starts with `{"last_release":1,"owns":["sling"],"budget":0}`, answers the summary with `tell_me_more` and `["sling"]`, and answers `archery` with `knew_it`. Release 3 makes the damage 12, and she resumes.

**The right answer** is a summary with the bow's 11 to 12. Asking about the merge counted as asking about the bow, and NOTES.md makes a feature's later news free "until she answers `knew_it` on it". Its rule on heirs is for a feature that's merged after she asked, and this one was merged before. She does get the summary if she asked with `["bow"]`.

**The program** gives her a full step on the bow, free, with her budget at 0.

### For the owner to decide

Each of these was seen, and is within the rules as they're written.

1. **A feature that came and went can still be named in a lesson.** With no `mentions`, "Jetpacks are gone." reached a player who never knew the Jetpack, as did a lesson that was saved before the Jetpack was added. README.md warns of those. It doesn't warn of these, which are saved too:
   - "Replaces the Jetpack.", if the name was recorded with a stray space, as "Jetpack ".
   - "Grappling Hook" with a line break, two spaces or a no-break space in it.
   - "Hunter’s Mark" for "Hunter's Mark", and "épée" for "Épée".
2. **A lesson can use a name that she never knew.** Axe became Hatchet and then Cleaver. A player who knew the Axe is told that it's now the Cleaver, with the `renamed` lesson "The Hatchet is now the Cleaver."
3. **`absorbed` leaves out a feature that was added and merged while she was away,** though the ticket's words would list it. In the ticket's game, a player with `last_release` 0 gets `[]` for the launcher. This is the open question in NOTES.md.
4. **Anyone who joins can use a lot of memory and disk, if the game is near its limits.** With 4,999 features merged into one, 500 resumes under new idempotency keys took 4 s, and added 500 MB of each. With 5,000 features of 50 changed values, one player's 20 tours of summaries added 1.4 GB of memory and 1 GB of disk. I didn't go on until the memory was full.
5. **A step that she read but didn't answer is never corrected.** She's sent "damage 10 to 20", the damage goes back to 10, and she resumes. The tour ends without a word on it.
6. **A lesson on a mistyped value is saved without warning.** A `rebalanced` topic with the value `damge` gets 200, though the feature has never had one, so it applies to nobody.

### What else was tried, and found right

- **Random games.** About 10,000 through HTTP, with 97,000 answers, against a checker written for this review. They had releases, rewritten lessons, new interests and new budgets in mid-tour. It checked each change, name and `absorbed`, that no lesson was repeated, that no news of her picks or their heirs was left, and that `steps_left` and `left_out` came true. It didn't check the order, or which lessons were due.
- **Callers.** A stranger, another player and a designer on each route of a tour, a player on designers' routes, a dismissed designer, and a deleted account's name taken again.
- **Repeats and races.** 16 answers at once, with one key and with none, 30 tours started at once, and a retry after a kill.
- **Stored data.** A folder from 60625e8 opened in mid-tour, with the same step id. A second server on one folder is refused. A journal that's cut short loses what was cut, with a line in the log, and an empty one is refused.
- **Odd input.** The edges of numbers and dates, repeated and unknown fields, a NUL in a name, and forged cursors. No page's `next` named a feature that came and went.
- **The limits.** 5,000 changes in a release, a chain of 5,000 lessons on one feature, a tour kept through 800 full summaries, and deleting an account with 20 large tours. No step that I timed took over 0.2 s.

## 2027-01-08, a second review, at 39ceddc

One more bug, which is small and rare, and was seen in the built server. The code hasn't changed since the review above, so its two bugs stand. The numbers go on from there.

### Bug 3: a step on the heir of something that she asked about isn't free

**Input.** Release 1 adds `bow` and `sling` (damage 5). Release 2 adds `glider`, and makes the sling's damage 6. The bow has the detail `arcs`, and the glider has the basics `gliding`, which needs it. A player starts with `{"last_release":1,"owns":["sling"],"wants":["glider"],"budget":0}`, and answers the summary with `tell_me_more` and `["sling"]`. Release 3 merges `sling` into `bow`. She resumes, and answers the merge with `got_it`. She then sets her budget to 1, and answers `got_it` again.

**The right answer** is that `arcs` is free, so it comes after the merge, and her one step goes to `gliding`. NOTES.md says of a feature that she has asked more about: "If the feature is merged later, the steps on its heir are free." That's what she gets if release 3 also gives the bow a new value.

**The program** ends her tour after the merge, with `left_out` 2. With a budget of 1 it sends `arcs`, a step on the bow, charges her for it, and ends without `gliding`.

### For the owner to decide

Each of these was seen, and is within the rules as they're written.

7. **README.md's way to correct a feature's id does harm that it doesn't warn of.** A release adds `lancher`, named Launcher, and merges `sling` into it. Another, on the same day, removes it and adds `launcher`, as README.md says to.
   - A player who left before both and owns the sling is told that it was removed, and never hears of the Launcher.
   - Another feature's lesson, "Load it into the Launcher.", is refused with "names lancher, which isn't in `mentions`". That's the dead id, though a live feature has the same name. Once the designer lists it, the lesson is saved, and is withheld from anyone who never knew `lancher`.
8. **An ordinary word can cost her a lesson.** If a feature named Jump came and went, README.md's own "Jump twice to open it." is refused until it lists `jump`, and is then withheld. Nothing tells the designer that she should have reworded it.
9. **`knew_it` on a small change also drops lessons that she wants later, or that are written later.** She answers it to "damage 10 to 11", and then adds the bow to `wants`, but gets none of its basics. When the bow is later removed, she's told so without the new lesson "Claim your refund."
10. **Updates blur who gave up, if her game resumes the tour at each launch.** She ignores a step on a value that's patched every five days, and stays `in_progress`, since each patch restarts the wait. And a player who finished, and then quits at a later update's news, moves from `finished` to `gave_up`.
11. **A mistyped value in a release is published without warning.** Rebalancing `damge` to 15 tells players of a new value, and leaves `damage` at 10.

### What else was tried, and found right

- **Which lessons are due, their order, and what's charged,** which the review above left out. About 28,000 random tours through HTTP, with 160,000 answers, against a checker written for this review. They had releases, moved, rewritten and retired lessons, and new interests and budgets in mid-tour. It also checked summaries, step ids, `revised`, refused cycles and the report's counts. It took the behavior of bugs 1 and 2 as given, and found bug 3. A merge's step keeps its id when its `into_name` changes, which seems harmless.
- **The order that she asks in.** 200 orders of a summary's features, of which two share an heir.
- **Idle days,** on a simulated clock: a minute each side of a week, with new budgets, a summary, a refused answer, and an update that changes only `absorbed`.
- **A restart while busy.** 24 players gave 7,200 answers through 19 kills, and none was lost or counted twice. No tour outlived an account that was deleted just before a kill, or while it was starting tours.
- **Stored data.** Folders from 408a5e6, c7bfd28 and b45ec71 opened in mid-tour, with the same steps, retries and report as fresh ones. A folder behind a link opens too. A journal that can't grow gets 507, and the answer can be retried later. If the folder is swapped for a copy while in use, writes get 503, though one that came at once was accepted and isn't in the copy.
- **Callers and input.** One idempotency key across players and tours, another tour's step id, the admin dismissing herself, `ADMIN_NAME` set to a player's name, numbers with exponents, and README.md's example.
- **The limits.** A step took 0.2 s with 5,000 lessons that each mention 20 features that have left. Pages skip 4,990 features that came and went, and list 200 releases of 5,000 changes at once. Deleting an account with 20 tours of 100, 200 and 300 full summaries held up writes for 0.6, 1.3 and 2.2 s. That grows with each update that the tours go through, and I didn't go further.
