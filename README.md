# Since You Last Played

A player who comes back to a game after a year faces hundreds of update notes, and few of them matter to her. This HTTP service turns them into a short personal tour.

Designers record what each **release** did to the game's **features**, and write short **lessons** on them. A returning player says when she left, what she owns and what she wants to try. Her **tour** then takes her through what's different today, one **step** at a time, and her answers shorten or deepen it. It skips whatever came and went while she was away, and shows repeated changes to a value as one. If she gives a **budget** of steps, the news that doesn't fit comes in a **summary**.

- To see it work, [run it](#run-it) and [try it](#try-it).
- If you record a game's changes, read [Calling the service](#calling-the-service) and [For designers](#for-designers).
- If you show tours to players, read [Calling the service](#calling-the-service) and [For a client's programmer](#for-a-clients-programmer).
- Before you rely on it, read [Limits and speed](#limits-and-speed) and [What's proved, and what's tested](#whats-proved-and-whats-tested).

[NOTES.md](NOTES.md) has the rules that must always hold, and the finer ones that this page leaves out.

## Run it

    stet build
    ADMIN_NAME=dee ADMIN_PASSWORD='a long password' tmp/main

It listens on 127.0.0.1:8080 and keeps its data in data/. `HOST`, `PORT` and `DATA` change those. The admin is the first designer.

## Try it

Leave a new server running, and paste these into bash in another terminal. They need curl and jq. The comments show what they print.

A designer records three releases and two lessons.

```sh
api() { curl -s "127.0.0.1:8080$1" -H "Authorization: Bearer $token" "${@:2}"; }
dee=$(curl -s 127.0.0.1:8080/login --json '{"name":"dee","password":"a long password"}' | jq -r .token)
token=$dee
api /releases --json '{"name":"Launch","date":"2025-01-10","changes":[
  {"type":"add","feature":"axe","name":"Axe","values":{"damage":20}},
  {"type":"add","feature":"bow","name":"Bow","values":{"damage":10,"range":30}}]}' | jq .number
# 1
api /releases --json '{"name":"Season 2","date":"2025-06-01","changes":[
  {"type":"add","feature":"jetpack","name":"Jetpack"},
  {"type":"rebalance","feature":"bow","values":{"damage":12,"range":25}}]}' | jq .number
# 2
api /releases --json '{"name":"Season 3","date":"2026-01-15","changes":[
  {"type":"remove","feature":"jetpack"},
  {"type":"add","feature":"glider","name":"Glider"},
  {"type":"rebalance","feature":"axe","values":{"damage":21}},
  {"type":"rebalance","feature":"bow","values":{"damage":15,"range":30}}]}' | jq .number
# 3
api /lessons/gliding -X PUT --json '{"feature":"glider","topic":{"type":"basics"},
  "title":"Gliding","body":"Jump twice to open it."}' | jq .id
# "gliding"
api /lessons/arcs -X PUT --json '{"feature":"bow","topic":{"type":"detail"},
  "title":"Arcs","body":"Aim above a far target."}' | jq .id
# "arcs"
```

A player comes back, with time for just one step. It goes to the glider, which she wants to try.

```sh
token=$(curl -s 127.0.0.1:8080/join --json '{"name":"ann","password":"another password"}' | jq -r .token)
turn=$(api /tours --json '{"last_played":"2025-03-01","owns":["axe","bow"],"wants":["glider"],"budget":1}')
jq -c '.step | [.name, .change.type, .lesson.body]' <<< "$turn"
# ["Glider","added","Jump twice to open it."]
```

Her answer spends her budget, so the rest of her news comes in one summary, biggest first. The bow's two changes in damage are shown as one. The jetpack and the bow's range never come up.

```sh
answer() { turn=$(api "/tours/$(jq -r .tour.id <<< "$turn")/answers" --json "$(jq "{step: .step.id} + $1" <<< "$turn")"); }
answer '{answer: "got_it"}'
jq -c '.step.summary[] | [.name, .change.values]' <<< "$turn"
# ["Bow",{"damage":{"from":10,"to":15}}]
# ["Axe",{"damage":{"from":20,"to":21}}]
```

She asks for more on the bow, and gets its lesson even though her budget is spent. Then her tour is over, and the designer's report counts it as finished.

```sh
answer '{answer: "tell_me_more", features: ["bow"]}'
jq .step.lesson.body <<< "$turn"
# "Aim above a far target."
answer '{answer: "got_it"}'
jq -c '[.step, .tour.status]' <<< "$turn"
# [null,"finished"]
token=$dee
api /report | jq -c '{started, finished, gave_up}'
# {"started":1,"finished":1,"gave_up":0}
```

## Calling the service

Bodies are JSON. Every route but `/join`, `/login` and `/healthz` needs `Authorization: Bearer TOKEN`. A failure is `{"error", "message"}`, with `"field"` if one is at fault. A list is `{"items", "next"}`, and takes `?limit=` and `?from=NEXT`. A write to the game or to a tour can be retried safely for a day under the same `idempotency-key` header, and then gets the first reply again.

Anyone who joins is a player, and the admin can make a player a designer too.

| Who | Route | What it does |
|-|-|-|
| Anyone | `POST /join`, `POST /login` | Takes a `name` and a `password`, and returns a `token` |
| Player | `POST /logout`, `DELETE /me` | Ends the session, or deletes the account and its tours |
| Admin | `PUT /designers/:name`, `DELETE /designers/:name` | Appoints or dismisses a designer, who can't have joined by an email address |

## For designers

| Route | What it does |
|-|-|
| `POST /releases`, `GET /releases`, `GET /releases/:number` | Publishes or reads the history |
| `PUT /lessons/:id`, `DELETE /lessons/:id` | Saves or retires a lesson |
| `GET /lessons`, `GET /lessons/:id` | Reads the lessons |
| `GET /report?idle_days=7` | Shows where players give up |

### Publishing a release

A release has a `name`, a `date` and `changes`. Its date can't be in the future, or before the latest release's. The changes apply in order, and all or not at all. Each names a `feature` by an id that never changes. A feature's `values` are its named numbers, such as its damage.

| `type` | Other fields |
|-|-|
| `add` | `name`, and optionally `values` and `for_everyone`, which puts it in every tour. It can bring back a feature that has left |
| `rename` | `name` |
| `rebalance` | `values`, which are the new numbers. A null drops a value |
| `merge` | `into` |
| `remove` | |

### Writing a lesson

A tour tells a player of a change whether or not there's a lesson on it. A lesson adds your own words. It has a `feature`, a `topic`, a `title` and a `body`, and may list the ids of its prerequisites in `needs`. Its topic decides which players it suits.

| The topic's `type` | Other fields | It's offered if |
|-|-|-|
| `basics` | | The feature is new to her, or she wants to try it, or she asks for more |
| `renamed` | `to` | The name differs from when she left, and is this today |
| `rebalanced` | `value`, `to`, `direction` | The value differs from when she left, and is this today. With no `to`, it has been dropped. An optional `direction`, `up` or `down`, needs a `to`, and asks that it's now higher or lower than when she left. A value that didn't exist then has gone neither way |
| `merged` | `into` | She knew the feature, and it's part of that one today |
| `removed` | | She knew the feature, and it's gone |
| `detail` | | She asks for more, or another lesson needs it |

### Naming other features in a lesson

A lesson has to list the other features that its words name in `mentions`. It's withheld from a player if one of those came and went while she was away. If she'd otherwise need it, so are the lessons that build on it, but she still hears their features' news. A feature that went before she left, and hasn't been back, withholds nothing.

Saving a lesson gets 409 `unlisted_mention` if its title or body has a present or past name of a feature, gone or not, that isn't its own, its topic's `into`, or in `mentions`. The message gives that feature's id. Where several have had the name, it gives one that's in the game today, if any is. A name matches whatever its ASCII case, with no ASCII letter or digit next to it, unless it's all or part of a listed feature's name there.

**If an ordinary word is refused as a name, reword the lesson,** since listing the feature may get it withheld.

The check doesn't catch everything:
- A plural, a nickname, other spacing, a curly apostrophe or the case of an accented letter gets a name past it.
- Only saving checks a lesson. So a name that's given later gets through, as do lessons that were saved before there was this check.
- A lesson may use a past name that the player never knew.

### Reading the report

The report counts the tours that were started, were finished, were given up and are in progress. Its `steps` count each step's answers and who gave up there, worst first. All summaries share one row, whose `feature` and `lesson` are null.

A player has given up if she says so, or once a step has been on offer for `idle_days`, which is a week unless you give it. Updates can blur those counts, since resuming after one can restart the idle wait, or reopen a finished tour.

### Correcting a typo

A release can't be amended, so publish another that sets the right value or name. Give it the latest release's date, which is the earliest that it can have, and do it soon. Say that 15 was recorded as 150. A player who left before the typo or after the correction never sees 150. If the two share a date, that's everyone who starts a tour by `last_played` from then on. It can't undo these:
- A player who left between the two is told that the value fell from 150, and gets any lesson on a fall to 15. That includes one who gives the mistaken release as her `last_release`, or whose tour settled on it before the correction came.
- A player whose tour has already told her of 150 is told that it has changed to 15.
- The mistaken release stays in the history, with its name and date. A feature's mistyped name stays one of its past names.

**A value's name isn't checked for typos,** in a release or a lesson. A release makes a new value of it, and a lesson on a value that has never existed reaches nobody.

### Correcting a feature's id

An id can't be changed, so publish a release that adds the right feature, with the same name, values and `for_everyone`, and merges the wrong one into it. Then save its lessons again with the right id, and any others that have it in `mentions` or as their topic's `into`.
- A player who never knew the wrong one never hears of it. To her, the right one was added, unless she left after the correction, and whatever had been merged into the wrong one was merged into the right one.
- A player who knew the wrong one is told that it was merged into the right one, and that the right one was added, with its basics. Her interest in it passes to the right one.
- Don't remove the wrong one, or all that was merged into it is shown as removed. If you already have, add it again and merge it, in one release.

## For a client's programmer

| Route | What it does |
|-|-|
| `GET /features` | Lists what's in the game today |
| `GET /changes?last_played=DATE` | Lists every net change since then, each with its feature's `absorbed`. It takes `last_release=N` instead, too |
| `POST /tours` | Starts a tour from `last_played` or `last_release`, with `owns`, `wants` and optionally a `budget` |
| `POST /tours/:id/answers` | Takes the `step`'s id and an `answer`, with `features` if she wants more on a summary |
| `POST /tours/:id/resume` | Gets her current step, brought up to date |
| `PUT /tours/:id/interests` | Replaces `owns` and `wants` |
| `PUT /tours/:id/budget` | Replaces what's left of her `budget`, or lifts it if that's null |
| `POST /tours/:id/quit` | Says that she has given up |
| `GET /tours`, `GET /tours/:id`, `DELETE /tours/:id` | Lists, shows or deletes her tours |

### Steps and answers

Start a tour, show its step, and send her answer to get the next. Starting, answering, resuming and changing interests or the budget each return `{"tour", "step"}`, and `step` is null at the end.

A step has an `id`, a `feature` and its `name`, with a `change` (`added`, `altered`, `merged` or `removed`), a `lesson`, or both. The change is the feature's news, which is how it differs today from what she last knew. She answers with one of these:
- `got_it` goes on.
- `knew_it` drops that feature's remaining lessons.
- `tell_me_more` adds its basics and details. On a merge, it also counts for the feature that the step said it went into, even after a `knew_it` there.

### Budgets

A budget is how many steps she has time for, from 0 to 100. Each answered step spends one, unless it's a summary or is free. A step is free if it's for something that she has asked more about, or is a prerequisite of that, and comes even when her budget is 0. While her `knew_it` on a feature stands, it has no free steps and takes its usual place, whatever was merged into it.

With a budget, a tour goes in this order, though prerequisites still come first:
1. What she has asked more about.
2. What she wants.
3. Its other features that have a lesson due.
4. The rest, biggest news first. The size of news is the greatest |to − from| / |from| among its values. Bigger than any of those, and all tied, are being added, merged, removed or renamed, and a value that's new, dropped or was 0.

### Summaries

Summaries bring the news that she's still owed, once her budget is 0 and no free step remains. A summary is a step whose `summary` lists up to 50 of `{"feature", "name", "change"}`, and whose own `feature`, `name`, `change`, `lesson` and `absorbed` are null. Any other step's `summary` is null.
- Any answer counts as having been told all of it. `got_it` and `knew_it` just go on.
- `tell_me_more` needs `features`, which lists one or more of the summary's, without repeats, in the order that she wants them. No other answer or step takes that.

### Showing how much is left

A `tour` has its `budget`, which is what's left or null. If she answers `got_it` from here on and nothing changes, `steps_left` is how many steps she'll get, summaries included, and `left_out` is how many more lessons she'd get with no budget. Those come if she raises or lifts it, even after finishing.

### Changing her interests

Wanting a feature takes back `knew_it`. When new interests put a feature in `wants` that wasn't there just before, her earlier `knew_it` answers on it, and on the one that it's then part of, count as `got_it` from then on. The report still counts them as she gave them. Sending the same `wants` again, reordering it or changing `owns` takes nothing back, and a later `knew_it` drops lessons as usual.

### What was merged into a feature

Every item of `GET /changes`, and every step but a summary, has `absorbed`. It lists the features that have been merged into that one since she left and are part of it today, however many merges away, as `{"feature", "name"}` in order of id. Each goes by the name that she knew, whether or not she owns or wants it. One that came and went while she was away is left out. That goes by what her tour has told her too, so a step may list one that `GET /changes` doesn't.

The list is as of the reply, and isn't news. It adds no step or item, and makes no difference to the order of her steps or to her budget. A step keeps its id if only the list has changed.

### Updates during a tour

Each step is planned from the game as it is at that moment, so resuming a finished tour brings whatever has changed since. If an update has come since her step was sent, `steps_left` and `left_out` are those that she'd get by resuming.

Her answer applies to the step as she was sent it, even if an update has come since. If resuming, new interests or a new budget have replaced that step, the answer gets 409 `stale_step`.

A step counts only once she answers it, so **one that she read but didn't answer isn't corrected.** If she's sent a change, an update undoes it, and she then resumes, she hears no more of it.

## Limits and speed

- A game can have 5,000 features and 5,000 lessons, including those that have left or are retired. A feature can have 50 values.
- A release can have 5,000 changes, in 2 MB.
- A lesson can have a body of 2,000 bytes, 20 prerequisites and 20 mentions.
- A player can have 20 tours, each with 1,000 features in `owns` and as many in `wants`.

The largest game that the limits allow takes 0.1 to 0.3 s to plan a step, or up to 0.4 s with a budget, during which other writes wait. A step that lists every other feature takes no longer, and its reply is 1.2 MB, or 4.2 MB if every byte of their names has to be escaped. Writes wait up to 0.2 s while a lesson that's all punctuation is searched for names, and 2 to 4 s while an account with 20 tours of 10,000 steps is deleted.

**In a game near the limits, anyone who joins can use a lot of memory and disk.** One player's 20 tours have taken 1.4 GB of memory and 1 GB of disk, and the replies that are kept for retries add to that.

## What's proved, and what's tested

The numbers are those of the rules in NOTES.md.

### Proved

Two terms are used below.
- **What she last knew** of a feature is what this tour last told her of it, in a step or a summary that she answered. If there's none, it's the feature as it was when she left. `GET /changes` takes no account of her tours, and always goes by when she left.
- **News** is how the feature today differs from that.

**No feature that came and went is shown (1).** This doesn't cover a lesson's title and body, which can still name one.
- A step's feature, and each in a tour's `owns` and `wants`, is in the game today, was there when she left, or is one that this tour has told her of.
- So is each feature in its lesson's `mentions`, unless it went before she left and hasn't been back. A lesson's mentions pass the tour's check just if that holds of each. That she then gets the lesson is only tested.
- `GET /changes` lists only features that are in the game today or were there when she left, and `GET /features` only those that are in it today.
- She's only told of a merge into a feature that's in the game today. A feature that has left goes by the name that she knew.
- The refusal of something in `owns` or `wants` says where it is in the list, and is the same whatever feature it is.

**A changed value is shown once (2).**
- If she knew a feature and it's still there, a step or an item of `GET /changes` has each value that differs exactly once, from what she last knew to today's, and no value that's the same.
- Once she has answered a step, its change isn't news again in that tour.
- Today's game is the one that the latest release left. A merged feature is part of the one that it went into, or if that has left too, of whatever that one is part of.

**A summary names nothing that came and went, and repeats no change (1 and 2).** All that's said above of a step's feature and change holds for each item of a summary. Each item has news, and no feature is in it twice.

**Neither withholding nor a budget hides a change (3).** She's never sent a null `step` while there's news of a feature that she owns, wants or has been told of. A tour that finished before an update stays `finished` until she resumes it.

**What's listed under a feature is part of it today, and is listed once (4).**
- `absorbed` has exactly the features that are part of that one today and that she has heard of. She has heard of those that were in the game when she left and, in a tour, those that it has told her of.
- Each is there once, in order of id, under the name that she last knew.
- The list is empty for a feature that has left the game, and a summary has none.

That these are the ones that were merged since she left is only tested.

**No lesson is repeated (5).** A tour never gives her a lesson in the words that it had when she last answered it there, going by a hash of its title and body. Each step is planned from all of the tour's saved answers.

**Prerequisites come first (6).** This is proved for a prerequisite that teaches the basics of a feature that's new to her. A lesson that lists it in `needs` never comes before it, even if it's withheld. She can skip it only if it's retired, or she answered `knew_it` on its feature and hasn't taken that back, by asking for more or by new interests. Which answers new interests take back is only tested. Any other prerequisite comes first if the tour judges that she still needs it, and that judgment is only tested.

**A lesson on a rise or a fall is true for her (7).** If a step's lesson has a `direction`, its value existed when she left, and is higher today for `up`, or lower for `down`.

**She gets no more steps than her budget (8).** These parts are proved:
- A saved answer lowers her budget by exactly one, unless it's to a summary or a free step, which leaves it as it was. That's also checked on every write.
- When her budget is 0, she's sent only summaries and free steps.
- A step is free only for a feature that she has asked more about, or the one that it's now part of. It has to be that feature's news, one of its lessons, or a prerequisite of one, however many links away.
- While she has a budget, every step on such a feature is free, unless her `knew_it` on it stands, and then none is.

It's only tested which features count as asked about, that their prerequisites on other features are free, and that nothing else, such as resuming, changes her budget.

**No route can save a change that breaks these (9, 10 and 11).** Each is also checked on every write.
- A player changes only her own tours and answers.
- Only designers change the game and its lessons, and a published release never changes.
- A saved answer is never changed, and goes only when its tour does.
- A change adds at most one answer to a tour, and that's to the step that was on offer.

**A saved tour and its answers can be opened only for their own player (9).** That doesn't cover the report, whose counts can show what a lone player was sent and how she answered.

### Where the proofs stop
- **They don't say that she gets any lesson.** A tour with no lessons would meet them all. Which ones she's offered, and that no more are withheld than have to be, are only tested.
- **They don't cover all the news that she's owed.** It's only tested that she hears of features that are for everyone, of the one that hers was merged into, and of a feature's return or next merge once she has been told that it left. So is that `GET /changes` and `GET /features` leave nothing out, and that a tour keeps to the features that matter to her.
- **They start from what's saved.** It's only tested that an accepted answer is saved as she gave it, and that a tour keeps the release, the interests and the budget that she gave. So are what each kind of change in a release does, which release a date stands for, and how a lesson's hash is worked out.
- **They're about fresh replies.** A retry under an `idempotency-key` gets a stored copy of the first reply, which may be out of date.
- They don't cover writing the JSON, signing in, who is made a designer, or a panic, and they trust the store.
- What they say of merges and of today's game holds of a new server, and after every change that it makes. Nothing checks it in data that came from anywhere else.

### Checked on every write, and not proved
An answered step is no longer on offer, so it can't be answered twice (11). A player has at most 20 tours.

### Only tested
- **Against a model,** on random histories with updates in mid-tour: just which steps she's owed, their order, the size of news, what's in a summary, `steps_left`, `left_out`, that `absorbed` goes by when each was merged and changes none of those, and that a tour ends. It's played with budgets and without. The same model is played through the server's routes, with retries, crashes and days passing. That also checks that the two lists leave nothing out, that no reply has the id of a feature that she mustn't hear of, and the report's counts.
- **Against a plain search,** on random names that overlap: which lessons are refused for naming a feature that they don't list, and which feature the refusal gives.
- **By playing a scene in two worlds:** that no reply or refusal lets a player tell that a feature came and went, or that someone else has a tour, or lets a designer tell what's in one.
- **By simulation and examples:** disk faults, answers that race, news that fills several summaries, correcting a feature's id, the limits, which field a refusal names, and who may call each route.
