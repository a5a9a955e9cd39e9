// What was merged into a feature, through the server's routes.
import json
import server/scenarios { Reply, TestClient }
import ./scenes {
  admin, answer, answer_with, basics, is_finished, label, publish, resume, save_lesson, sign_up,
  with_server,
}

with scenarios

const history: List<List<Text>> = [
  [
    `{"type":"add","feature":"axe","name":"Axe","values":{"damage":100}}`,
    `{"type":"add","feature":"bow","name":"Bow"}`,
    `{"type":"add","feature":"club","name":"Club"}`,
    `{"type":"add","feature":"dart","name":"Dart"}`,
    `{"type":"add","feature":"net","name":"Net"}`,
    `{"type":"add","feature":"sling","name":"Sling"}`,
  ],
  [`{"type":"merge","feature":"dart","into":"bow"}`],
  [
    `{"type":"merge","feature":"sling","into":"bow"}`,
    `{"type":"rename","feature":"club","name":"Mace"}`,
  ],
  [
    `{"type":"add","feature":"launcher","name":"Launcher"}`,
    `{"type":"merge","feature":"bow","into":"launcher"}`,
    `{"type":"merge","feature":"club","into":"axe"}`,
    `{"type":"rebalance","feature":"axe","values":{"damage":110}}`,
  ],
]

const bow = `{"feature":"bow","name":"Bow"}`
const club = `{"feature":"club","name":"Club"}`
const dart = `{"feature":"dart","name":"Dart"}`
const net = `{"feature":"net","name":"Net"}`
const sling = `{"feature":"sling","name":"Sling"}`

fn with_launcher(scene: fn()) {
  with_server(() => {
    dee = admin()
    for changes in history { publish(dee, changes) }
    save_lesson(dee, "aiming", basics("launcher"))
    save_lesson(dee, "loading", basics("launcher").put("needs", ["aiming"]))
    scene()
  })
}

// Each item's feature, and what it lists.
fn changes_since(player: TestClient, left: Int) -> List<Text> {
  listed = player.get("/changes?last_release={left}")
  List.filled_by(listed.int_at("items.size"), at => {
    "{listed.text_at("items.{at}.feature")} {listed.json_at("items.{at}.absorbed")}"
  })
}

test "each of the changes lists what was merged into its feature" {
  with_launcher(() => {
    expect changes_since(sign_up("ann"), 2)
      == ["axe [{club}]", "bow []", "club []", "launcher [{bow},{sling}]", "sling []"]
  })
}

test "a merge doesn't put its heir among the changes" {
  with_launcher(() => {
    publish(admin(), [`{"type":"merge","feature":"net","into":"launcher"}`])
    expect changes_since(sign_up("ann"), 4) == ["net []"]
  })
}

fn want_launcher(player: TestClient, left: Int = 2, budget: Int? = none) -> Reply {
  var body = json.object().put("last_release", left).put("wants", ["launcher"])
  if budget is some(steps) { body = body.put("budget", steps) }
  player.post("/tours", body.finish())
}

// A step's label, and what it lists.
fn shown(turn: Reply) -> Text { "{label(turn)} {turn.json_at("step.absorbed")}" }

test "every step on a feature has the list, even one with no change" {
  with_launcher(() => {
    ann = sign_up("ann")
    aiming = want_launcher(ann)
    expect aiming.int_at("tour.steps_left") == 2 and aiming.text_at("step.change.type") == "added"
    expect shown(aiming) == "aiming [{bow},{sling}]"
    loading = answer(ann, aiming)
    expect shown(loading) == "loading [{bow},{sling}]" and loading.json_at("step.change") == "null"
    expect is_finished(answer(ann, loading))
  })
}

test "only what was merged since she left is listed" {
  with_launcher(() => {
    ann = sign_up("ann")
    for (left, listed) in [(1, "[{bow},{dart},{sling}]"), (3, "[{bow}]"), (4, "[]")] {
      aiming = want_launcher(ann, left)
      expect shown(aiming) == "aiming {listed}" and shown(answer(ann, aiming)) == "loading {listed}"
    }
  })
}

test "a merged feature lists nothing, and its heir lists it by the name that she knew" {
  with_launcher(() => {
    ann = sign_up("ann")
    merge = ann.post("/tours", `{"last_release":2,"owns":["club"]}`)
    expect shown(merge) == "club []" and merge.text_at("step.change.type") == "merged"
    axe = answer(ann, merge)
    expect shown(axe) == "axe [{club}]"
    expect axe.json_at("step.change.values") == `{"damage":{"from":100,"to":110}}`
    expect is_finished(answer(ann, axe))
  })
}

test "the list is as of each reply, and a step keeps its id if only that has changed" {
  with_launcher(() => {
    (dee, ann) = (admin(), sign_up("ann"))
    aiming = want_launcher(ann)
    publish(dee, [`{"type":"merge","feature":"net","into":"launcher"}`])
    resumed = resume(ann, aiming)
    expect resumed.text_at("step.id") == aiming.text_at("step.id")
    expect shown(resumed) == "aiming [{bow},{net},{sling}]"

    publish(dee, [`{"type":"add","feature":"bow","name":"Bow"}`])
    expect shown(answer(ann, resumed)) == "loading [{net}]"
  })
}

test "a summary has no list, but the steps that she asks for do" {
  with_launcher(() => {
    ann = sign_up("ann")
    summary = want_launcher(ann, budget: 0)
    expect summary.json_at("step.absorbed") == "null"
    expect summary.json_at("step.summary")
      == `[{"feature":"launcher","name":"Launcher","change":{"type":"added","values":{}}}]`
    aiming = answer_with(ann, summary, `["launcher"]`)
    expect shown(aiming) == "aiming [{bow},{sling}]"
    expect shown(answer(ann, aiming)) == "loading [{bow},{sling}]"
  })
}

test "a longer list doesn't reopen a finished tour" {
  with_launcher(() => {
    ann = sign_up("ann")
    end = answer(ann, answer(ann, want_launcher(ann)))
    publish(admin(), [`{"type":"merge","feature":"net","into":"launcher"}`])
    expect is_finished(resume(ann, end))
  })
}

test "a feature that's new since she left is listed only by a tour that has told her of it" {
  with_launcher(() => {
    (dee, ann) = (admin(), sign_up("ann"))
    publish(dee, [`{"type":"add","feature":"wand","name":"Wand"}`])
    wand = ann.post("/tours", `{"last_release":3,"wants":["wand","launcher"]}`)
    aiming = answer(ann, wand)
    publish(dee, [
      `{"type":"rename","feature":"wand","name":"Staff"}`,
      `{"type":"merge","feature":"wand","into":"launcher"}`,
    ])

    merge = answer(ann, aiming)
    expect shown(merge) == "wand []"
    expect shown(answer(ann, merge)) == "loading [{bow}," + `{"feature":"wand","name":"Wand"}]`
    expect shown(want_launcher(ann, 3)) == "aiming [{bow}]"
    expect changes_since(ann, 3).has("launcher [{bow}]")
  })
}
