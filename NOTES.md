# Notes

## Open questions about the spec
None.

## Rules that must always hold

### News
1. I never hear of a feature that came and went while I was away, in a step or a summary, and no other mention costs me a lesson.
2. No step or summary repeats a change that I've been told. A value is shown from what I last knew to what it is today, and not at all if those are the same.
3. My tour doesn't end while there's news of a feature that I own or want, however small my budget and whatever lessons are withheld.
4. Whatever is listed under a feature is part of it today, and is listed once.

### Lessons
5. I'm never given a lesson again unless its words have changed, whatever is published during my tour and however I change my interests.
6. I'm never given a lesson before a prerequisite that I still need, even one that's withheld from me.
7. A lesson about a rise never reaches me if the value fell since I left, nor the other way round.

### Budgets
8. Apart from summaries and free steps, I never get more steps than my budget.

### What's saved
9. Nobody else can read or change my tours. Designers see only counts.
10. Only designers change the game's history and its lessons, and a published release never changes.
11. An answer that was accepted is never lost or counted twice.

## Other rules
These are the ones that neither SPEC.md nor README.md gives. A merged feature's *heir* is the one that it's part of today.

### The game and its history
- One server has one game.
- Values are numbers, and are compared exactly, so 1.5 and 1.50 are the same.
- Whether a feature is for everyone goes by the last time that it was added.
- A release on the day that she last played counts as missed. A day before the first release makes everything new to her.
- A tour fixes which release she left at when it starts, so record the whole history before players arrive.

### What she's told
- A feature came and went if it wasn't in the game when she left, has been added since, is gone today, and her tour hasn't told her of it. That holds even if it was merged, lasted only part of a release, or had also been in the game long before. A lesson's mention doesn't count as telling her.
- A feature that left and came back is compared with what she knew. What had been merged into it comes back with it.
- A feature that was merged into one that has since been removed is shown as removed.
- Once a tour has told her about a feature, it tells her of later changes to it, even after `knew_it`.
- Each tour stands alone, so a new one may repeat what an older one taught.

### Lessons and their prerequisites
- Lessons on changes go only by the game that she left. If she left at 10, was told of 15, and it then becomes 12, her step shows 15 to 12 and has the lesson on the rise to 12.
- A lesson has changed if its title or body differs from when she last finished it. It then comes again, marked `revised`, if it still applies to her. The same words under another id are another lesson.
- A prerequisite is skipped, along with its own prerequisites, if it doesn't apply to her, is retired, was had in today's words, or is on a feature where her `knew_it` stands.
- Any other prerequisite that's withheld holds back the lessons that build on it until the obstacle goes. They aren't in `steps_left`, and nor is a prerequisite that was only there for them.
- A feature's past names include one that it had for only part of a release. A lesson is refused for an unlisted name only if nothing else is wrong with it, and the title is blamed before the body.

### Her interests
- She can own or want only features that she knew or that are in the game today, so not one that went before she left. Her interest passes to whatever one is merged into.
- A feature is new to `wants` if it isn't in the list that her tour shows. So where that shows an heir in place of a pick that came and went, sending it back takes back no `knew_it`.
- A `knew_it` that new interests have taken back stays so if she drops the feature again. If she had asked for more before that answer, her asking counts again, with its details and free steps. A tour that was saved before this rule gets it from its next change of interests.

### Her answers
- Her answers are her own word on how each step went. There are no quizzes.
- `tell_me_more` reaches a merge's heir from any step on the merge, including a lesson whose `change` is null.
- `features` of null counts as not sent. An answer to a replaced step gets 409 `stale_step` before its list is compared with the step.

### The order of a tour
- A tour with no budget takes what she has asked more about, then what's for everyone, then what she owns, then what she wants. With a budget, that order holds within each of README.md's first three groups, and in ties. There, a lesson that's only a prerequisite counts as due.
- Of what she has asked more about, the latest comes first, and each is followed by its heir. Asking at a step doesn't move a feature that has a place from an earlier `tell_me_more` or `knew_it`. Asking at a summary does.
- A prerequisite comes early if a lesson needs it, or if it carries its feature's news. Prerequisites don't change a summary's order, which is that of a tour with a budget.
- A rewritten lesson that has moved to a feature outside her tour comes last, with a budget or without.

### Budgets and summaries
- Whether an answered step is free goes by when it was last sent.
- Later news of a feature that she has asked more about is free too. If the feature is merged later, and no `knew_it` stands on its heir, the heir's news is free, and so is any lesson that's due on the heir, even just as a prerequisite. Those come with what she has asked about, with a budget or without. The merge doesn't count as asking for more on the heir.
- Summaries leave out a feature that she'd only have met through a prerequisite, or through a rewritten lesson that has moved there.
- `PUT /tours/:id/budget` needs `budget`, so leaving it out gets 400 and doesn't lift it.

### Giving up, and the report
- Resuming, answering, or changing her interests or budget takes back a quit. `active_at` is when she last did one of those, or else when she started.
- Resuming, or changing her interests or budget, restarts the idle wait only if it replaces the step or takes back a quit. A tour that was saved before this rule counts from its `active_at`.
- The report counts tours and answers, not people. A deleted tour or account drops out of it.
- An answer counts once, under the step that she gave it to, however many features it reaches. A lesson's row names the feature that it's on today.

### Accounts
- The admin can delete her own account. To add another, start the server with a new `ADMIN_NAME`.
