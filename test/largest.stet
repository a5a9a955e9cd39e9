// Takes the largest game that the limits allow through every route of the built server.
import json { Json }
import web
import ./support/server

const count = 5_000  // features, and lessons
const batch = 200    // features in each release

data TourState { id: Text, steps_left: Int, left_out: Int }
data Lesson { id: Text }
data News { feature: Text }
data Part { feature: Text }
data Step { id: Text, lesson: Lesson?, summary: List<News>?, absorbed: List<Part>? }
data Turn is Json { tour: TourState, step: Step }
data Change { absorbed: List<Part> }
data Changes is Json { items: List<Change>, next: Text? }
data Report is Json { started: Int, gave_up: Int }

fn long_id(number: Int) -> Text { number.zero_pad(64) }

fn id_list(from: Int, to: Int) -> List<Text> { List.filled_by(to - from, i => long_id(from + i)) }

// Adds every feature, or changes its every value. Each byte of a name takes six in JSON.
fn publish_all(api: web.Client, kind: Str, amount: Int) {
  values = Map.of(id_list(0, 50), id => (id, amount))
  for first in 0..count by batch {
    changes = id_list(first, first + batch).map(id => {
      var change = json.object().put("type", kind).put("feature", id).put("values", values)
      if kind == "add" {
        change = change.put("name", "\u{1}".repeat(120)).put("for_everyone", true)
      }

      change.finish()
    })

    publish(api, changes)
  }
}

fn publish(api: web.Client, changes: [Text]) {
  body = `{"name":"Update","date":"2026-01-01","changes":[` + changes.join(",") + "]}"
  _ = api.request("/releases", web.Request {
    method: "POST",
    body: :bytes("application/json", body),
  })
}

// One release merges each feature into the next.
fn merge_all(api: web.Client) {
  changes = List.filled_by(count - 1, i => {
    json.object()
      .put("type", "merge")
      .put("feature", long_id(i))
      .put("into", long_id(i + 1))
      .finish()
  })

  publish(api, changes)
}

// Each lesson needs the 20 after it, so that the first is at the top of the longest chain. It's
// saved twice, since only a rewrite is searched for cycles.
fn save_lessons(api: web.Client) {
  for number in List.filled_by(count, i => count - 1 - i) + [0] {
    links = id_list(number + 1, min(number + 21, count))
    topic = json.object()
      .put("type", "rebalanced")
      .put("value", long_id(0))
      .put("to", 2)
      .put("direction", "up")
    lesson = json.object()
      .put("feature", long_id(number))
      .object("topic", topic)
      .put("title", "t".repeat(120))
      .put("body", "b".repeat(2_000))
      .put("needs", links)
      .put("mentions", links)
    _ = api.request("/lessons/{long_id(number)}", web.Request {
      method: "PUT",
      body: :json(lesson.finish()),
    })
  }
}

// Every part of a text that has no letters or digits could be a name.
fn save_punctuation(api: web.Client) {
  lesson = json.object()
    .put("feature", long_id(0))
    .object("topic", json.object().put("type", "detail"))
    .put("title", "!".repeat(120))
    .put("body", "!".repeat(2_000))
  _ = api.request("/lessons/{long_id(0)}", web.Request {
    method: "PUT",
    body: :json(lesson.finish()),
  })
}

// She left before the last batch was added, and then its first feature goes. The lessons at the
// bottom of her chains mention it, so all are withheld, and each feature's news is left.
fn tour_without_lessons(api: web.Client) {
  change = json.object().put("feature", long_id(count - batch))
  publish(api, [(copy change).put("type", "remove").finish()])
  body = json.object().put("last_release", count / batch - 1).finish()
  turn = timed("withholding", () => api.post_json<Turn>("/tours", body))
  if turn.step.lesson is not none or turn.tour.steps_left != count - 1 {
    panic("a lesson wasn't withheld, or its news was")
  }

  publish(api, [change.put("type", "add").put("name", "Back").put("for_everyone", true).finish()])
}

// She asks for more on all of her first summary. Those features are high in the chain of lessons,
// so most lessons are then free.
fn tour_with_budget(api: web.Client, left: Int) {
  body = json.object().put("owns", id_list(0, 1_000)).put("wants", id_list(1_000, 2_000))
  var turn = timed(
    "starting with a budget",
    () => api.post_json<Turn>("/tours", body.put("last_release", left).put("budget", 100).finish()),
  )
  check_forecast(turn, 100 + (count - 100) / 50, count - 100)
  tour = copy turn.tour.id
  turn = timed("answering with a budget", () => got_it(api, turn))
  check_forecast(turn, 99 + (count - 100) / 50, count - 100)
  _ = timed("showing with a budget", () => api.get("/tours/{tour}"))

  lower = web.Request { method: "PUT", body: :json(`{"budget":0}`) }
  _ = timed("changing the budget", () => api.request("/tours/{tour}/budget", lower))
  turn = api.post_json<Turn>("/tours/{tour}/resume", "\{}")
  check_forecast(turn, count / 50, count - 1)

  features = (turn.step.summary else panic("a summary is missing")).map(news => news.feature)
  more = json.object().put("step", turn.step.id).put("answer", "tell_me_more")
  turn = timed(
    "asking for more",
    () => api.post_json<Turn>("/tours/{tour}/answers", more.put("features", features).finish()),
  )
  check_forecast(turn, (count - 1_001) + 1_000 / 50, 1_000)
}

// She comes to want every feature in turn, so her tour has to remember when for each of them.
fn want_everything(api: web.Client, tour: Str) {
  for first in 0..count by 1_000 {
    body = json.object().put("owns", id_list(0, 1_000)).put("wants", id_list(first, first + 1_000))
    change = web.Request { method: "PUT", body: :json(body.finish()) }
    reply = timed("changing interests", () => api.request("/tours/{tour}/interests", change))
    check_forecast(json.decode<Turn>(reply.body), 1, count)
  }
}

// Takes a tour that's all summaries, until two are left.
fn take_summaries(api: web.Client, left: Int) -> Turn {
  body = json.object().put("last_release", left).put("budget", 0).finish()
  var turn = api.post_json<Turn>("/tours", body)
  for _ in 2..count / 50 { turn = got_it(api, turn) }
  turn
}

// The last feature has absorbed all the others. Its step is the longest reply that a write can get,
// and a retry still gets it again.
fn tour_of_heir(api: web.Client, left: Int) {
  body = json.object().put("owns", id_list(0, 1_000)).put("wants", id_list(1_000, 2_000))
  first = api.post_json<Turn>("/tours", body.put("last_release", left).finish())
  answer = web.Request {
    method: "POST",
    headers: [("idempotency-key", "heir")],
    body: :json(json.object().put("step", first.step.id).put("answer", "got_it").finish()),
  }

  path: Url = "/tours/{first.tour.id}/answers"
  reply = timed("the heir's step", () => api.request(path, answer))
  check_absorbed(json.decode<Turn>(reply.body).step.absorbed else panic("the list is missing"))
  if api.request(path, answer).body != reply.body { panic("a retry got another reply") }
}

// The heir is the last item of the last page.
fn changes_with_heir(api: web.Client, left: Int) {
  var from = ""
  loop {
    page = api.get_json<Changes>("/changes?limit=200&last_release={left}&from={from}")
    from = page.next else return check_absorbed(page.items[page.items.size - 1].absorbed)
  }
}

fn check_absorbed(parts: [Part]) {
  if parts.map(part => part.feature) != id_list(0, count - 1) { panic("the list is wrong") }
}

fn got_it(api: web.Client, turn: Turn) -> Turn {
  answer = json.object().put("step", turn.step.id).put("answer", "got_it").finish()
  api.post_json<Turn>("/tours/{turn.tour.id}/answers", answer)
}

fn check_forecast(turn: Turn, steps_left: Int, left_out: Int) {
  if turn.tour.steps_left != steps_left or turn.tour.left_out != left_out {
    panic("{turn.tour.steps_left} steps are left, and {turn.tour.left_out} lessons are left out")
  }
}

fn timed<T: Owned, E>(name: Literal, work: fn() -> T fails E) -> T fails E {
  start = Clock.monotonic()
  result = work()
  Log.line("{name}: {Clock.monotonic() - start}")
  result
}

fn main() {
  running = server.start()
  api = server.log_in()
  timed("adding", () => publish_all(api, "add", 1))
  timed("rebalancing", () => publish_all(api, "rebalance", 2))

  // These are quicker while there are no lessons.
  left = count / batch
  summed_up = timed("98 summaries", () => take_summaries(api, left))
  timed("punctuation", () => save_punctuation(api))
  timed("lessons", () => save_lessons(api))
  check_forecast(timed("the last summary", () => got_it(api, summed_up)), 1, count)
  want_everything(api, summed_up.tour.id)

  interests = json.object().put("owns", id_list(0, 1_000)).put("wants", id_list(1_000, 2_000))
  var turn = timed(
    "starting",
    () => api.post_json<Turn>("/tours", interests.put("last_release", left).finish()),
  )
  tour = copy turn.tour.id
  for done in 0..5 {
    if turn.tour.steps_left != count - done { panic("the tour has the wrong length") }
    turn = timed("answering", () => got_it(api, turn))
  }

  _ = timed("showing", () => api.get("/tours/{tour}"))
  _ = timed("features", () => api.get("/features?limit=200"))
  _ = timed("changes", () => api.get("/changes?limit=200&last_release={left}"))
  _ = timed("no changes", () => api.get("/changes?limit=200&last_release={left * 2}"))
  _ = timed("releases", () => api.get("/releases?limit=200"))
  _ = timed("release", () => api.get("/releases/1"))
  _ = timed("lesson list", () => api.get("/lessons?limit=200"))
  _ = api.post("/tours/{tour}/quit", :empty)
  if timed("report", () => api.get_json<Report>("/report")).gave_up != 1 {
    panic("the report is wrong")
  }

  tour_with_budget(api, left)
  tour_without_lessons(api)
  timed("merging", () => merge_all(api))
  turn = timed("resuming", () => api.post_json<Turn>("/tours/{tour}/resume", "\{}"))
  if turn.tour.steps_left != count - 1 { panic("a merge is missing") }
  tour_of_heir(api, left)
  timed("25 pages of merges", () => changes_with_heir(api, left))
  server.stop(running)
}
