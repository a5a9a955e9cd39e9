# Notes

## Open questions about the spec
- **What are "her answers"?** Here she says how each step went: `got_it`, `knew_it` or `tell_me_more`. There are no quizzes.
- **Can a lesson's own words mention a feature that came and went?** The service doesn't read prose. A designer lists the other features that a lesson names, and the lesson is withheld from a player who mustn't hear of one. A name that isn't listed gets through.
- **When has a player given up?** When she says so, or when she leaves a step unanswered for a week.
- **Is there more than one game?** One server has one game.

## Rules that must always hold
1. I never hear of a feature that came and went while I was away.
2. A value that changed is shown to me once, from what I last knew to what it is today, and not at all if those are the same.
3. I'm never given a lesson again unless its words have changed, whatever is published during my tour.
4. I'm never given a lesson before a prerequisite that I still need.
5. Nobody else can read or change my tours. Designers see only counts.
6. Only designers change the game's history and its lessons, and a published release never changes.
7. An answer that was accepted is never lost or counted twice.
