# Since You Last Played

An HTTP service that turns several seasons of a game's changes into a short personal tour. Designers record what each release did, and write short lessons. A returning player says when she left, what she owns and what she wants to try, and is taken through what's different today, one step at a time.

## Run it

    stet build
    ADMIN_NAME=dee ADMIN_PASSWORD='a long password' tmp/main

It listens on 127.0.0.1:8080 and keeps its data in data/. `HOST`, `PORT` and `DATA` change those. The admin is the first designer.

## Try it

These need curl and jq. A designer records three releases and a lesson:

```sh
api() { curl -s "127.0.0.1:8080$1" -H "Authorization: Bearer $token" "${@:2}"; }
dee=$(curl -s 127.0.0.1:8080/login --json '{"name":"dee","password":"a long password"}' | jq -r .token)
token=$dee
api /releases --json '{"name":"Launch","date":"2025-01-10","changes":[
  {"type":"add","feature":"bow","name":"Bow","values":{"damage":10,"range":30}}]}'
api /releases --json '{"name":"Season 2","date":"2025-06-01","changes":[
  {"type":"add","feature":"jetpack","name":"Jetpack"},
  {"type":"rebalance","feature":"bow","values":{"damage":12,"range":25}}]}'
api /releases --json '{"name":"Season 3","date":"2026-01-15","changes":[
  {"type":"remove","feature":"jetpack"},
  {"type":"add","feature":"glider","name":"Glider"},
  {"type":"rebalance","feature":"bow","values":{"damage":15,"range":30}}]}'
api /lessons/gliding -X PUT --json '{"feature":"glider","topic":{"type":"basics"},
  "title":"Gliding","body":"Jump twice to open it."}'
```

A player comes back. She hears that the bow's damage went from 10 to 15, and then gets the glider's lesson. The jetpack and the bow's range never come up.

```sh
token=$(curl -s 127.0.0.1:8080/join --json '{"name":"ann","password":"another password"}' | jq -r .token)
turn=$(api /tours --json '{"last_played":"2025-03-01","owns":["bow"],"wants":["glider"]}')
jq .step <<< "$turn"
api "/tours/$(jq -r .tour.id <<< "$turn")/answers" \
  --json "$(jq '{step: .step.id, answer: "got_it"}' <<< "$turn")" | jq .step
token=$dee
api /report | jq
```

## Routes

Bodies are JSON. Every route but `/join`, `/login` and `/healthz` needs `Authorization: Bearer TOKEN`. A failure is `{"error", "message"}`, with `"field"` if one is at fault. A list is `{"items", "next"}`, and takes `?limit=` and `?from=NEXT`. A write to the game or to a tour can be retried safely under the same `idempotency-key` header.

| Who | Route | What it does |
|-|-|-|
| Anyone | `POST /join`, `POST /login` | Takes a `name` and a `password`, and returns a `token` |
| Player | `POST /logout`, `DELETE /me` | Ends the session, or deletes the account and its tours |
| Player | `GET /features` | Lists what's in the game today |
| Player | `GET /changes?last_played=DATE` | Lists every net change since then. It takes `last_release=N` instead, too |
| Player | `POST /tours` | Starts a tour from `last_played` or `last_release`, with `owns` and `wants` |
| Player | `POST /tours/:id/answers` | Takes the `step`'s id and an `answer` |
| Player | `POST /tours/:id/resume` | Gets her current step, brought up to date |
| Player | `PUT /tours/:id/interests` | Replaces `owns` and `wants` |
| Player | `POST /tours/:id/quit` | Says that she has given up |
| Player | `GET /tours`, `GET /tours/:id`, `DELETE /tours/:id` | Lists, shows or deletes her tours |
| Designer | `POST /releases`, `GET /releases`, `GET /releases/:number` | Publishes or reads the history |
| Designer | `PUT /lessons/:id`, `DELETE /lessons/:id` | Saves or retires a lesson |
| Designer | `GET /lessons`, `GET /lessons/:id` | Reads the lessons |
| Designer | `GET /report?idle_days=7` | Counts each step's answers and who gave up there, worst first |
| Admin | `PUT /designers/:name`, `DELETE /designers/:name` | Appoints or dismisses a designer |

**A release** has a `name`, a `date` and `changes`, which apply in order, and all or not at all. Each names a `feature` by an id that never changes.

| `type` | Other fields |
|-|-|
| `add` | `name`, and optionally `values` and `for_everyone`, which puts it in every tour. It can bring back a feature that has left |
| `rename` | `name` |
| `rebalance` | `values`, which are the new numbers. A null drops a value |
| `merge` | `into` |
| `remove` | |

**A lesson** has a `feature`, a `topic`, a `title` and a `body`. It may list its prerequisites in `needs`, and the other features that its words name in `mentions`.

| The topic's `type` | Other fields | It's offered if |
|-|-|-|
| `basics` | | The feature is new to her, or she wants to try it, or she asks for more |
| `renamed` | `to` | The name differs from when she left, and is this today |
| `rebalanced` | `value`, `to` | The value differs from when she left, and is this today |
| `merged` | `into` | She knew the feature, and it's part of that one today |
| `removed` | | She knew the feature, and it's gone |
| `detail` | | She asks for more, or another lesson needs it |

**Starting, answering, resuming and changing interests** each return `{"tour", "step"}`, and `step` is null at the end. A step has a `feature` and its `name`, with a `change` (`added`, `altered`, `merged` or `removed`), a `lesson`, or both. She answers with one of these:
- `got_it` goes on.
- `knew_it` drops that feature's remaining lessons.
- `tell_me_more` adds its basics and details.

NOTES.md has the finer rules and the limits.

## What's proved, and what's tested

Proved, of every step that the planner returns:
- It's about a feature that's in the game today or that she knew, and so is each feature in its lesson's `mentions`.
- If she knew the feature and it's still there, the step has each value that differs exactly once, from what she last knew to today's, and no value that's the same. A change that she has been told isn't news again.
- Its lesson isn't one that she last finished with the same hash of its title and body.
- None of its lesson's prerequisites is still due to her. Which lessons are due is only tested.

Also proved: the contents of a tour can be read only for its own player. The report's counts come from indexes, which that doesn't cover.

Those proofs take as given what she knew and what the game is today. Looking both up, following merges, rebuilding her progress from saved answers and writing the JSON are only tested. So is that a tour leaves nothing out and ends. Most of that is tested by playing random histories, with updates in mid-tour, against a model of what the player believes.

Checked on every write: only designers change the game and its lessons, a published release never changes, a player changes only her own tours, and an answer lasts just as long as its tour.

Tested only: crashes, disk faults and answers that race, the report, `GET /changes`, and who may call each route. The largest game that the limits allow takes about 0.1 s to plan a step, during which other writes wait.
