# Notes

## Open questions about the spec
None.

## Rules that must always hold
1. I never hear of a feature that came and went while I was away, and no other mention costs me a lesson.
2. A value that changed is shown to me once, from what I last knew to what it is today, and not at all if those are the same.
3. I'm never given a lesson again unless its words have changed, whatever is published during my tour and however I change my interests.
4. I'm never given a lesson before a prerequisite that I still need, even one that's withheld from me.
5. Nobody else can read or change my tours. Designers see only counts.
6. Only designers change the game's history and its lessons, and a published release never changes.
7. An answer that was accepted is never lost or counted twice.
8. A lesson about a rise never reaches me if the value fell since I left, nor the other way round.
9. Withholding a lesson never hides a change that I'd otherwise be told of in a feature that I own or want.
10. However small my budget, my tour doesn't end while there's news of a feature that I own or want.
11. Apart from summaries and free steps, I never get more steps than my budget.
12. A summary never names a feature that came and went, or repeats a change that I've been told.
13. Whatever is listed under a feature is part of it today, and is listed once.
14. What's listed under a feature makes no difference to which steps I get, their order, or the budget that they spend.

## Other rules
- One server has one game.
- Her answers are her own word on how each step went. There are no quizzes.
- A release on the day that she last played counts as missed. A day before the first release makes everything new to her.
- A tour fixes which release she left at when it starts, so record the whole history before players arrive.
- A release can't be dated in the future, or before the latest one.
- Values are numbers, and are compared exactly, so 1.5 and 1.50 are the same.
- A feature came and went if it wasn't in the game when she left, has been added since, is gone today, and her tour hasn't told her of it. That holds even if it lasted only part of a release, or had also been in the game long before. A lesson's mention doesn't count as telling her.
- A feature that left and came back is compared with what she knew. What had been merged into it comes back with it.
- Whether a feature is for everyone goes by the last time that it was added.
- A feature that was merged into one that has since been removed is shown as removed. One that has left goes by the name that she knew.
- `absorbed` lists the features that were merged into one since she left and are part of it today, however many merges away. Each has to be one that was in the game when she left, or that her tour has told her of, and goes by the name that she last knew. So a step may list one that `GET /changes` doesn't.
- A feature that was added and merged while she was away isn't in `absorbed`, since it came and went. What she knew is still listed if it got there by way of such a feature.
- A repeat under an `idempotency-key` gets the first reply, with `absorbed` as it was then.
- She can own or want only features that she knew or that are in the game today, so not one that went before she left. Her interest passes to whatever one is merged into.
- A tour with no budget takes what she has asked more about, then what's for everyone, then what she owns, then what she wants. A prerequisite comes early if a lesson needs it, or if it carries its feature's news.
- A tour with a budget takes what she has asked more about, then what she wants, then its other features that have a lesson due, then the rest, biggest news first. Within the first three groups, and in ties, the order is that of a tour with no budget. A lesson that's only there as a prerequisite counts as due.
- Each answered step spends one of her budget, unless it's a summary or was free when it was last sent. A step is free if it's offered for something that she has asked more about, or as a prerequisite of that. That includes later news of the feature, until she answers `knew_it` on it. If the feature is merged later, and no `knew_it` stands on its heir, the heir's news is free, and so is any lesson that's due on the heir, even just as a prerequisite. Those come with what she has asked about, with a budget or without. The merge doesn't count as asking for more on the heir.
- Once her budget is 0 and no free step remains, the news that she's owed comes in summaries of 50, in the same order. They leave out a feature that she'd only have met through a prerequisite, or through a rewritten lesson that has moved there. Prerequisites don't change a summary's order.
- Any answer to a summary counts as having been told all of it, and drops no lesson. The features that she asks more about there come in the order that she gave, each followed by the one that it was merged into.
- `features` of null counts as not sent. An answer to a replaced step gets 409 `stale_step` before its list is compared with the step.
- `PUT /tours/:id/budget` needs `budget`, so leaving it out gets 400 and doesn't lift it.
- If an update has come since her step was sent, `steps_left` and `left_out` are those that she'd get by resuming.
- A prerequisite is skipped, along with its own prerequisites, if it doesn't apply to her, is retired, was had in today's words, or is on a feature where her `knew_it` stands.
- Any other prerequisite that's withheld holds back the lessons that need it, and those that need them, until the obstacle goes. They aren't in `steps_left`, and nor is a prerequisite that was only there for them.
- A step counts as had once she answers it. Her answer applies to the step as she was sent it, even if an update has come since. If resuming, new interests or a new budget have replaced that step, the answer gets 409 `stale_step`.
- `tell_me_more` reaches a merge's heir from any step on the merge, including a lesson whose `change` is null. The report counts the answer once, under that step.
- A feature is new to `wants` if it isn't in the list that her tour shows. So where that shows an heir in place of a pick that came and went, sending it back takes back no `knew_it`.
- A `knew_it` that new interests have taken back stays so if she drops the feature again. If she had asked for more before that answer, her asking counts again, with its details and free steps. A tour that was saved before this rule gets it from its next change of interests.
- Once a tour has told her about a feature, it tells her of later changes to it, even after `knew_it`. Lessons on changes go only by the game that she left.
- A lesson's `direction` goes by when she left too. If she left at 10, was told of 15, and it then becomes 12, her step shows 15 to 12 and has the lesson on the rise to 12.
- A feature's past names include one that it had for only part of a release. A lesson is refused for an unlisted name only if nothing else is wrong with it, and the title is blamed before the body.
- A lesson has changed if its title or body differs from when she last finished it. It then comes again, marked `revised`, if it still applies to her. One that has moved to a feature outside her tour comes last, with a budget or without. The same words under another id are another lesson.
- Each tour stands alone, so a new one may repeat what an older one taught.
- Resuming, answering, or changing her interests or budget takes back a quit. Resuming a finished tour brings whatever has changed since.
- A designer can't go by an email address, since nothing here confirms that it's hers.
- An account's tours are deleted in one change, which may hold up other writes for seconds at the limits.
- The admin can delete her own account. To add another, start the server with a new `ADMIN_NAME`.
- She has given up if she says so, or once a step has been on offer for `idle_days`, which is a week unless it's given. Resuming, or changing her interests or budget, restarts that wait only if it replaces the step or takes back a quit. A tour that was saved before this rule counts from its `active_at`.
- `active_at` is when she last started, answered, resumed, or changed her interests or budget.
- The report counts tours and answers, not people. A deleted tour or account drops out of it. A lesson's row names the feature that it's on today. All summaries share one row, where an answer counts once however many features it names.
- The report shows small counts, so a designer who knows that just one player is on a tour can see which features she's shown, and how she answers.
- Limits: 5,000 features and 5,000 lessons, including those that have left or are retired; 50 values a feature; 5,000 changes and 2 MB a release; 2,000 bytes, 20 prerequisites and 20 mentions a lesson; 1,000 features in each of `owns` and `wants`; and 20 tours a player.
