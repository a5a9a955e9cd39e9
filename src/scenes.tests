// Helpers for the tests that run the real server on a simulated network, disk and clock.
import json
import server/scenarios { Reply, TestClient, anonymous, as_user }
import ./main

// The scene starts on 2027-03-01.
pub fn with_server(scene: fn()) {
  scenarios.run(main.main, settings: ["ADMIN_NAME=dee", "ADMIN_PASSWORD=dee password"], scene)
}

pub fn sign_up(name: Str) -> TestClient { enter("/join", name) }

pub fn log_in(name: Str) -> TestClient { enter("/login", name) }

pub fn admin() -> TestClient { log_in("dee") }

fn enter(path: Str, name: Str) -> TestClient {
  as_user(name).with_login(anonymous().post(path, "name={name}&password={name}+password", :form))
}

// Each change is a JSON object.
pub fn release(designer: TestClient, date: Str, changes: [Str]) -> Reply {
  designer.post(
    "/releases",
    `{"name":"Update","date":"` + date + `","changes":[` + changes.join(",") + "]}",
  )
}

pub fn publish(designer: TestClient, changes: [Str]) {
  expect release(designer, "2026-01-01", changes).status() == 201
}

// A server with three seasons. The jetpack comes and goes, and the axe's changes cancel.
pub fn with_game(scene: fn()) {
  with_server(() => {
    dee = admin()
    expect release(dee, "2026-01-01", season_1).status() == 201
    expect release(dee, "2026-05-01", season_2).status() == 201
    expect release(dee, "2026-09-01", season_3).status() == 201
    scene()
  })
}

const season_1 = [
  `{"type":"add","feature":"bow","name":"Bow","values":{"damage":10}}`,
  `{"type":"add","feature":"axe","name":"Axe","values":{"damage":20}}`,
  `{"type":"add","feature":"sling","name":"Sling"}`,
]

const season_2 = [
  `{"type":"add","feature":"jetpack","name":"Jetpack"}`,
  `{"type":"rebalance","feature":"bow","values":{"damage":12}}`,
  `{"type":"rebalance","feature":"axe","values":{"damage":25}}`,
  `{"type":"merge","feature":"sling","into":"jetpack"}`,
]

const season_3 = [
  `{"type":"add","feature":"glider","name":"Glider"}`,
  `{"type":"remove","feature":"jetpack"}`,
  `{"type":"rename","feature":"bow","name":"Longbow"}`,
  `{"type":"rebalance","feature":"bow","values":{"damage":15.5}}`,
  `{"type":"rebalance","feature":"axe","values":{"damage":20.0}}`,
]

// A server with four releases. The bow's damage goes 10, 12, 15, 12, the jetpack is renamed before
// it goes, and the sling ends up in the bow.
pub fn with_winding_game(scene: fn()) {
  with_server(() => {
    dee = admin()
    for changes in winding_history { publish(dee, changes) }
    scene()
  })
}

const winding_history: List<List<Text>> = [
  [
    `{"type":"add","feature":"bow","name":"Bow","values":{"damage":10}}`,
    `{"type":"add","feature":"sling","name":"Sling"}`,
  ],
  [
    `{"type":"add","feature":"jetpack","name":"Jetpack"}`,
    `{"type":"rebalance","feature":"bow","values":{"damage":12}}`,
  ],
  [
    `{"type":"rename","feature":"jetpack","name":"Rocket Pack"}`,
    `{"type":"rebalance","feature":"bow","values":{"damage":15}}`,
  ],
  [
    `{"type":"remove","feature":"jetpack"}`,
    `{"type":"add","feature":"glider","name":"Glider"}`,
    `{"type":"add","feature":"firebow","name":"Fire Bow"}`,
    `{"type":"merge","feature":"sling","into":"bow"}`,
    `{"type":"rebalance","feature":"bow","values":{"damage":12}}`,
  ],
]

pub fn set_damage(designer: TestClient, feature: Str, to: Int) {
  change = json.object().put("type", "rebalance").put("feature", feature)
  publish(designer, [change.object("values", json.object().put("damage", to)).finish()])
}

// A server whose game has only a bow. Its damage was 10 in release 1, and is this in release 2.
pub fn with_bow_damage(damage: Int, scene: fn()) {
  with_server(() => {
    dee = admin()
    publish(dee, [`{"type":"add","feature":"bow","name":"Bow","values":{"damage":10}}`])
    set_damage(dee, "bow", damage)
    scene()
  })
}

pub fn topic(kind: Str) -> json.Writer { json.object().put("type", kind) }

pub fn damage_topic() -> json.Writer { topic("rebalanced").put("value", "damage") }

// Begins a lesson's JSON. Add to it as in `basics("bow").put("needs", ["aiming"])`.
pub fn lesson_on(feature: Str, take about: json.Writer) -> json.Writer {
  json.object().put("feature", feature).object("topic", about)
}

pub fn basics(feature: Str) -> json.Writer { lesson_on(feature, topic("basics")) }

pub fn detail(feature: Str) -> json.Writer { lesson_on(feature, topic("detail")) }

// Tries to save a lesson. One that has its own title or body keeps it, since a Writer takes the
// first value that it's given for a name.
pub fn put_lesson(designer: TestClient, id: Str, take lesson: json.Writer) -> Reply {
  designer.put("/lessons/{id}", lesson.put("title", id).put("body", "Try it.").finish())
}

pub fn save_lesson(designer: TestClient, id: Str, take lesson: json.Writer) {
  expect put_lesson(designer, id, lesson).status() == 200
}

// The bow's basics, and a detail that needs them.
pub fn save_archery_lessons(designer: TestClient) {
  save_lesson(designer, "archery", basics("bow"))
  save_lesson(designer, "arcs", detail("bow").put("needs", ["archery"]))
}

// In the winding game, its only step is the sling's merge.
pub fn start_sling_tour(player: TestClient) -> Reply {
  player.post("/tours", `{"last_release":2,"owns":["sling"]}`)
}

// Starts a tour of the bow, the sling and the glider, for a player who left in the first season.
pub fn start_tour(player: TestClient) -> Reply {
  player.post("/tours", `{"last_release":1,"owns":["bow","axe","sling"],"wants":["glider"]}`)
}

pub fn tour_path(turn: Reply) -> Text { "/tours/{turn.text_at("tour.id")}" }

// Answers the step that was sent in `turn`.
pub fn answer(player: TestClient, turn: Reply, given: Str = "got_it") -> Reply {
  body = json.object().put("step", turn.text_at("step.id")).put("answer", given).finish()
  player.post("{tour_path(turn)}/answers", body)
}

// `features` is JSON.
pub fn answer_with(
  player: TestClient,
  turn: Reply,
  features: Str,
  given: Str = "tell_me_more",
) -> Reply {
  body = `{"step":` + turn.json_at("step.id") + `,"answer":"` + given + `","features":` + features
  player.post("{tour_path(turn)}/answers", body + "}")
}

pub fn resume(player: TestClient, turn: Reply) -> Reply {
  player.post("{tour_path(turn)}/resume", "")
}

pub fn give_up(player: TestClient, turn: Reply) -> Reply {
  player.post("{tour_path(turn)}/quit", "")
}

pub fn set_budget(player: TestClient, turn: Reply, budget: Str) -> Reply {
  player.put("{tour_path(turn)}/budget", `{"budget":` + budget + "}")
}

// A step's lesson, or else its feature, or a summary's features in brackets.
pub fn label(turn: Reply) -> Text {
  if turn.json_at("step.summary") != "null" {
    count = turn.int_at("step.summary.size")
    "[{List.filled_by(count, at => turn.text_at("step.summary.{at}.feature")).join(" ")}]"
  } else if turn.json_at("step.lesson") != "null" {
    turn.text_at("step.lesson.id")
  } else {
    turn.text_at("step.feature")
  }
}

// Answers `got_it` to the end of the tour. The last of the turns has no step.
pub fn finish(player: TestClient, first: Reply) -> List<Reply> {
  var turns: List<Reply> = [first]
  for _ in 0..first.int_at("tour.steps_left") { turns.push(answer(player, turns[turns.size - 1])) }
  expect is_finished(turns[turns.size - 1])
  turns
}

pub fn labels(turns: [Reply]) -> Text { turns[..turns.size - 1].map(turn => label(turn)).join(" ") }

pub fn is_finished(turn: Reply) -> Bool {
  turn.json_at("step") == "null" and turn.text_at("tour.status") == "finished"
}

// The tour's `budget`, `steps_left` and `left_out`.
pub fn counts(turn: Reply) -> Text {
  ["budget", "steps_left", "left_out"].map(name => turn.json_at("tour.{name}")).join(" ")
}

// How many tours were started, finished, given up and are in progress.
pub fn totals(reply: Reply) -> List<Int> {
  ["started", "finished", "gave_up", "in_progress"].map(name => reply.int_at(name))
}
