// Tours that have a budget, through the server's routes.
import json
import tasks
import server/scenarios { Reply, TestClient, day, kill, start, stored_rows, wait }
import ./scenes {
  admin, answer, answer_with, basics, counts, damage_topic, detail, finish, give_up, is_finished,
  label, labels, lesson_on, publish, resume, save_archery_lessons, save_lesson, set_budget,
  set_damage, sign_up, tour_path, with_server,
}

with scenarios

const history: List<List<Text>> = [
  [
    `{"type":"add","feature":"axe","name":"Axe","values":{"damage":100}}`,
    `{"type":"add","feature":"bow","name":"Bow","values":{"damage":10,"range":30}}`,
    `{"type":"add","feature":"club","name":"Club","values":{"damage":50}}`,
    `{"type":"add","feature":"sling","name":"Sling"}`,
    `{"type":"add","feature":"map","name":"Map","values":{"zoom":20},"for_everyone":true}`,
  ],
  [
    `{"type":"add","feature":"jetpack","name":"Jetpack"}`,
    `{"type":"rebalance","feature":"axe","values":{"damage":200}}`,
  ],
  [
    `{"type":"remove","feature":"jetpack"}`,
    `{"type":"add","feature":"glider","name":"Glider"}`,
    `{"type":"merge","feature":"sling","into":"bow"}`,
    `{"type":"rebalance","feature":"axe","values":{"damage":102}}`,
    `{"type":"rebalance","feature":"bow","values":{"damage":15,"range":29}}`,
    `{"type":"rebalance","feature":"club","values":{"damage":40}}`,
    `{"type":"rebalance","feature":"map","values":{"zoom":21}}`,
  ],
]

fn with_armory(scene: fn()) {
  with_server(() => {
    dee = admin()
    for changes in history { publish(dee, changes) }
    save_lesson(dee, "gliding", basics("glider"))
    save_lesson(dee, "diving", basics("glider").put("needs", ["gliding"]))
    save_archery_lessons(dee)
    scene()
  })
}

fn begin(player: TestClient, budget: Str) -> Reply {
  interests = `"owns":["axe","club","sling"],"wants":["glider"]`
  player.post("/tours", `{"last_release":1,` + interests + `,"budget":` + budget + "}")
}

fn is_refused(reply: Reply, field: Str) -> Bool {
  reply.status() == 400 and reply.text_at("field") == field
}

test "a budget changes the order, even if everything fits" {
  with_armory(() => {
    ann = sign_up("ann")
    whole = finish(ann, begin(ann, "null"))
    expect labels(whole) == "map axe club sling bow gliding diving"
      and counts(whole[0]) == "null 7 0"

    roomy = finish(ann, begin(ann, "20"))
    expect labels(roomy) == "gliding diving sling bow club map axe" and counts(roomy[7]) == "13 0 0"
  })
}

test "a budget is a whole number from 0 to 100" {
  with_armory(() => {
    ann = sign_up("ann")
    turn = begin(ann, "100")
    for bad in ["-1", "1.5", "101", `"3"`, "true", "[3]", "99999999999999999999"] {
      expect is_refused(begin(ann, bad), "budget")
        and is_refused(set_budget(ann, turn, bad), "budget")
    }

    expect is_refused(ann.put("{tour_path(turn)}/budget", `{}`), "budget")
    expect set_budget(sign_up("bo"), turn, "1").status() == 404
    expect resume(ann, turn).body == turn.body
  })
}

test "once her budget is spent, the rest of the news is summed up" {
  with_armory(() => {
    ann = sign_up("ann")
    turns = finish(ann, begin(ann, "3"))
    expect labels(turns) == "gliding diving sling [bow club map axe]"
    expect turns.map(turn => counts(turn)) == ["3 4 0", "2 3 0", "1 2 0", "0 1 0", "0 0 0"]
    expect turns[2].text_at("step.change.type") == "merged"

    summary = turns[3]
    expect ["feature", "name", "change", "lesson"].all(it => summary.json_at("step.{it}") == "null")
    expect summary.json_at("step.summary.1")
      == `{"feature":"club","name":"Club",`
        + `"change":{"type":"altered","values":{"damage":{"from":50,"to":40}}}}`
    expect [0, 2, 3].map(at => summary.json_at("step.summary.{at}.change.values")) == [
      `{"damage":{"from":10,"to":15},"range":{"from":30,"to":29}}`,
      `{"zoom":{"from":20,"to":21}}`,
      `{"damage":{"from":100,"to":102}}`,
    ]
  })
}

test "lessons that didn't fit come when she raises or lifts her budget" {
  with_armory(() => {
    ann = sign_up("ann")
    summary = begin(ann, "0")
    expect label(summary) == "[glider sling bow club map axe]" and counts(summary) == "0 1 2"
    expect ann.get(tour_path(summary)).body == summary.json_at("tour")
    expect is_finished(answer(ann, summary, "knew_it"))

    kill()
    start([])
    gliding = set_budget(ann, summary, "1")
    expect label(gliding) == "gliding" and gliding.json_at("step.change") == "null"
    expect counts(gliding) == "1 1 1" and is_finished(answer(ann, gliding))
    expect labels(finish(ann, set_budget(ann, summary, "null"))) == "diving"
  })
}

test "an update while she reads a summary is news from what it said" {
  with_armory(() => {
    ann = sign_up("ann")
    first = begin(ann, "0")
    publish(admin(), [
      `{"type":"remove","feature":"glider"}`,
      `{"type":"rebalance","feature":"club","values":{"damage":45}}`,
    ])

    second = answer(ann, first)
    expect labels(finish(ann, second)) == "[glider club]"
    expect second.text_at("step.summary.0.change.type") == "removed"
    expect second.json_at("step.summary.1.change.values") == `{"damage":{"from":40,"to":45}}`
  })
}

test "a prerequisite spends her budget, and a feature with a lesson due leads the rest" {
  with_armory(() => {
    (dee, ann) = (admin(), sign_up("ann"))
    save_lesson(dee, "chop", lesson_on("axe", damage_topic().put("to", 102)))
    save_lesson(dee, "wind", detail("map"))
    save_lesson(dee, "gliding", basics("glider").put("needs", ["wind"]))

    turns = finish(ann, begin(ann, "1"))
    expect labels(turns) == "wind [glider axe sling bow club]" and counts(turns[0]) == "1 2 3"
    expect turns[0].json_at("step.change.values") == `{"zoom":{"from":20,"to":21}}`
  })
}

fn weapons(from: Int, down_to: Int) -> List<Text> {
  List.filled_by(from - down_to + 1, at => "w{from - at}")
}

test "a summary has 50 features, and the biggest news comes first" {
  with_armory(() => {
    (dee, ann) = (admin(), sign_up("ann"))
    owns = weapons(120, 1).reversed()
    for kind in ["add", "rebalance"] {
      changes = List.filled_by(120, at => {
        change = json.object().put("type", kind).put("feature", owns[at])
        values = json.object().put("damage", if kind == "add" { 1_000 } else { 1_001 + at })
        (if kind == "add" { change.put("name", owns[at]) } else { change }).object("values", values)
          .finish()
      })

      publish(dee, changes)
    }

    body = json.object().put("last_release", 4).put("owns", owns).put("budget", 2).finish()
    turns = finish(ann, ann.post("/tours", body))
    summaries = [weapons(118, 69), weapons(68, 19), weapons(18, 1)].map(ids => "[{ids.join(" ")}]")
    expect counts(turns[0]) == "2 5 0" and labels(turns) == "w120 w119 {summaries.join(" ")}"
  })
}

test "the step at which she asks for more is charged, and those that follow are free" {
  with_armory(() => {
    ann = sign_up("ann")
    turns = finish(ann, answer(ann, begin(ann, "2"), "tell_me_more"))
    expect labels(turns) == "diving sling [bow club map axe]"
    expect turns.map(turn => turn.int_at("tour.budget")) == [1, 1, 0, 0]
  })
}

test "a new budget takes back a quit, and replaces the step only if another is due" {
  with_armory(() => {
    ann = sign_up("ann")
    gliding = begin(ann, "3")
    _ = give_up(ann, gliding)
    same = set_budget(ann, gliding, "5")
    expect same.json_at("step") == gliding.json_at("step")
      and same.text_at("tour.status") == "active"

    summary = set_budget(ann, gliding, "0")
    expect answer(ann, gliding).text_at("error") == "stale_step"
    expect resume(ann, summary).body == summary.body
  })
}

test "when two devices answer a step while she lowers her budget, it's charged at most once" {
  with_armory(() => {
    ann = sign_up("ann")
    gliding = begin(ann, "3")
    replies = simulate(only: [], () => tasks.map_index(3, i => {
      if i < 2 { answer(ann, gliding) } else { set_budget(ann, gliding, "1") }
    }))

    expect replies.map(reply => reply.status()).sorted() == [200, 200, 409]
    was_lowered_first = label(replies[2]) == "gliding"
    expect resume(ann, gliding).int_at("tour.budget") == if was_lowered_first { 0 } else { 1 }
  })
}

test "what she asks about in a summary is taught for free, in her order" {
  with_armory(() => {
    ann = sign_up("ann")
    turns = finish(ann, answer_with(ann, begin(ann, "0"), `["glider","sling"]`))
    expect labels(turns) == "gliding diving archery arcs"
    expect turns[..4].all(turn => turn.json_at("step.change") == "null")
    expect turns.map(turn => counts(turn)) == ["0 4 0", "0 3 0", "0 2 0", "0 1 0", "0 0 0"]

    reversed = answer_with(ann, begin(ann, "0"), `["sling","glider"]`)
    expect labels(finish(ann, reversed)) == "archery arcs gliding diving"
  })
}

test "a missing, bad or misplaced list of features is refused, and changes nothing" {
  with_armory(() => {
    ann = sign_up("ann")
    (summary, step) = (begin(ann, "0"), begin(ann, "1"))
    saved = (stored_rows("tours"), stored_rows("answers"))
    expect is_refused(answer(ann, summary, "tell_me_more"), "features")
    for bad in [
      "null",
      "[]",
      `["jetpack"]`,
      `["axe","axe"]`,
      `["axe","Not an id"]`,
      "[1]",
      `"axe"`,
    ] {
      expect is_refused(answer_with(ann, summary, bad), "features")
    }

    expect answer_with(ann, summary, `["jetpack"]`).body
      == answer_with(ann, summary, `["rocket"]`).body
    for features in ["[]", `["glider"]`] {
      expect is_refused(answer_with(ann, summary, features, "got_it"), "features")
      expect is_refused(answer_with(ann, summary, features, "knew_it"), "features")
      expect is_refused(answer_with(ann, step, features), "features")
    }

    expect (stored_rows("tours"), stored_rows("answers")) == saved
    expect is_finished(answer_with(ann, summary, "null", "got_it"))
  })
}

test "the report has one row for all summaries, where each answer counts once" {
  with_armory(() => {
    (dee, ann, bo) = (admin(), sign_up("ann"), sign_up("bo"))
    _ = give_up(ann, begin(ann, "0"))
    expect is_finished(answer_with(bo, begin(bo, "0"), `["club","axe"]`))
    expect dee.get("/report").body
      == `{"started":2,"finished":1,"gave_up":1,"in_progress":0,"steps":[`
        + `{"feature":null,"lesson":null,"reached":2,`
        + `"got_it":0,"knew_it":0,"tell_me_more":1,"gave_up":1,"in_progress":0}]}`

    // Setting the same budget leaves the summary on offer, so the wait goes on.
    ignored = begin(bo, "0")
    wait(day * 6)
    expect set_budget(bo, ignored, "0").body == ignored.body
    expect dee.get("/report").int_at("steps.0.in_progress") == 1
    wait(day)
    expect dee.get("/report").int_at("steps.0.gave_up") == 2
  })
}

// She asks about the sling, which is then merged into the bow. The bow has no news, and the
// glider's lesson needs its detail. `wants` is JSON.
fn resume_after_late_merge(player: TestClient, wants: Str) -> Reply {
  dee = admin()
  publish(dee, [
    `{"type":"add","feature":"bow","name":"Bow"}`,
    `{"type":"add","feature":"sling","name":"Sling","values":{"damage":5}}`,
  ])

  publish(dee, [
    `{"type":"add","feature":"glider","name":"Glider"}`,
    `{"type":"rebalance","feature":"sling","values":{"damage":6}}`,
  ])

  save_lesson(dee, "arcs", detail("bow"))
  save_lesson(dee, "gliding", basics("glider").put("needs", ["arcs"]))
  summary =
    player.post("/tours", `{"last_release":1,"owns":["sling"],"budget":0,"wants":` + wants + "}")
  expect is_finished(answer_with(player, summary, `["sling"]`))
  publish(dee, [`{"type":"merge","feature":"sling","into":"bow"}`])
  resume(player, summary)
}

test "a lesson that's due on the heir of what she asked about is free, even with no news" {
  with_server(() => {
    ann = sign_up("ann")
    turns = finish(ann, resume_after_late_merge(ann, wants: `["glider"]`))
    expect labels(turns) == "sling arcs"
    expect turns.map(turn => counts(turn)) == ["0 2 1", "0 1 1", "0 0 1"]
    expect labels(finish(ann, set_budget(ann, turns[0], "1"))) == "gliding"
  })
}

test "being the heir of what she asked about makes no lesson due" {
  with_server(() => {
    ann = sign_up("ann")
    turns = finish(ann, resume_after_late_merge(ann, wants: "[]"))
    expect labels(turns) == "sling" and counts(turns[1]) == "0 0 0"
  })
}

test "after knew_it on a merge's heir, its news is no longer free" {
  with_server(() => {
    (dee, ann) = (admin(), sign_up("ann"))
    publish(dee, [
      `{"type":"add","feature":"bow","name":"Bow","values":{"damage":10}}`,
      `{"type":"add","feature":"sling","name":"Sling"}`,
    ])

    publish(dee, [
      `{"type":"merge","feature":"sling","into":"bow"}`,
      `{"type":"rebalance","feature":"bow","values":{"damage":11}}`,
    ])

    save_lesson(dee, "archery", basics("bow"))
    first = ann.post("/tours", `{"last_release":1,"owns":["sling"],"budget":0}`)
    archery = answer_with(ann, first, `["sling"]`)
    expect label(archery) == "archery" and is_finished(answer(ann, archery, "knew_it"))

    set_damage(dee, "bow", 12)
    summary = resume(ann, first)
    expect labels(finish(ann, summary)) == "[bow]"
    expect summary.json_at("step.summary.0.change.values") == `{"damage":{"from":11,"to":12}}`
  })
}
