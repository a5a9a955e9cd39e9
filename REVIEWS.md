# Reviews

## 2027-01-08, at 7c9926d

Two bugs, of which the second is small. Both were seen in the built server.

### Bug 1: a lesson is withheld for mentioning a feature that went before she left

**Input.** Release 1 (2025-01-01) adds `jetpack`, release 2 (2025-02-01) removes it, and release 3 (2026-01-01) adds `glider`. The glider has two basics. `gliding` says "Replaces the Jetpack.", and so has to have `jetpack` in `mentions`. `diving` needs `gliding`. A player starts a tour with `{"last_played":"2025-06-01","wants":["glider"]}`, or with `last_release` 2.

**The right answer** is `gliding` and then `diving`, with `steps_left` 2. README.md offers basics if the feature is new to her or she wants it, and withholds a lesson only "from a player for whom one of those came and went". SPEC.md and rule 1 say that this means during her absence. She played on for four months after the jetpack went.

**The program** gives `steps_left` 1: the glider was added, with no lesson. The tour then ends, even if she answers `tell_me_more`, and nothing in the report shows that lessons were withheld. With `last_release` 3 she has missed no release at all, and gets an empty tour. With `last_release` 1 she gets both lessons. The same happens if the mentioned feature was merged and not removed. So once a feature goes, everyone who leaves later loses each lesson that mentions it, and all that build on those.

### Bug 2: a merge's heir stays free after `knew_it`

**Input.** Release 1 adds `bow` (damage 10) and `sling`. Release 2 merges `sling` into `bow`, and makes the damage 11. The bow has the basics `archery`. A player starts with `{"last_release":1,"owns":["sling"],"budget":0}`, answers the summary with `tell_me_more` and `["sling"]`, and answers `archery` with `knew_it`. Release 3 makes the damage 12, and she resumes.

**The right answer** is a summary with the bow's 11 to 12. Asking about the merge counted as asking about the bow, and NOTES.md makes a feature's later news free "until she answers `knew_it` on it". Its rule on heirs is for a feature that's merged after she asked, and this one was merged before. She does get the summary if she asked with `["bow"]`.

**The program** gives her a full step on the bow, free, with her budget at 0.

### For the owner to decide

Each of these was seen, and is within the rules as they're written.

1. **A feature that came and went can still be named in a lesson.** With no `mentions`, "Jetpacks are gone." reached a player who never knew the Jetpack, as did a lesson that was saved before the Jetpack was added. README.md warns of those. It doesn't warn of these, which are saved too:
   - "Replaces the Jetpack.", if the name was recorded with a stray space, as "Jetpack ".
   - "Grappling Hook" with a line break, two spaces or a no-break space in it.
   - "Hunter’s Mark" for "Hunter's Mark", and "épée" for "Épée".
2. **A lesson can use a name that she never knew.** Axe became Hatchet and then Cleaver. A player who knew the Axe is told that it's now the Cleaver, with the `renamed` lesson "The Hatchet is now the Cleaver."
3. **`absorbed` leaves out a feature that was added and merged while she was away,** though the ticket's words would list it. In the ticket's game, a player with `last_release` 0 gets `[]` for the launcher. This is the open question in NOTES.md.
4. **Anyone who joins can use a lot of memory and disk, if the game is near its limits.** With 4,999 features merged into one, 500 resumes under new idempotency keys took 4 s, and added 500 MB of each. With 5,000 features of 50 changed values, one player's 20 tours of summaries added 1.4 GB of memory and 1 GB of disk. I didn't go on until the memory was full.
5. **A step that she read but didn't answer is never corrected.** She's sent "damage 10 to 20", the damage goes back to 10, and she resumes. The tour ends without a word on it.
6. **A lesson on a mistyped value is saved without warning.** A `rebalanced` topic with the value `damge` gets 200, though the feature has never had one, so it applies to nobody.

### What else was tried, and found right

- **Random games.** About 10,000 through HTTP, with 97,000 answers, against a checker written for this review. They had releases, rewritten lessons, new interests and new budgets in mid-tour. It checked each change, name and `absorbed`, that no lesson was repeated, that no news of her picks or their heirs was left, and that `steps_left` and `left_out` came true. It didn't check the order, or which lessons were due.
- **Callers.** A stranger, another player and a designer on each route of a tour, a player on designers' routes, a dismissed designer, and a deleted account's name taken again.
- **Repeats and races.** 16 answers at once, with one key and with none, 30 tours started at once, and a retry after a kill.
- **Stored data.** A folder from 60625e8 opened in mid-tour, with the same step id. A second server on one folder is refused. A journal that's cut short loses what was cut, with a line in the log, and an empty one is refused.
- **Odd input.** The edges of numbers and dates, repeated and unknown fields, a NUL in a name, and forged cursors. No page's `next` named a feature that came and went.
- **The limits.** 5,000 changes in a release, a chain of 5,000 lessons on one feature, a tour kept through 800 full summaries, and deleting an account with 20 large tours. No step that I timed took over 0.2 s.
