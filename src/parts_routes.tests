// What was merged into a feature, through the server's routes.
import server/scenarios { TestClient }
import ./scenes { admin, release, save_lesson, sign_up, with_server }

with scenarios

const history: List<List<Text>> = [
  [
    `{"type":"add","feature":"axe","name":"Axe","values":{"damage":100}}`,
    `{"type":"add","feature":"bow","name":"Bow"}`,
    `{"type":"add","feature":"club","name":"Club"}`,
    `{"type":"add","feature":"dart","name":"Dart"}`,
    `{"type":"add","feature":"net","name":"Net"}`,
    `{"type":"add","feature":"sling","name":"Sling"}`,
  ],
  [`{"type":"merge","feature":"dart","into":"bow"}`],
  [
    `{"type":"merge","feature":"sling","into":"bow"}`,
    `{"type":"rename","feature":"club","name":"Mace"}`,
  ],
  [
    `{"type":"add","feature":"launcher","name":"Launcher"}`,
    `{"type":"merge","feature":"bow","into":"launcher"}`,
    `{"type":"merge","feature":"club","into":"axe"}`,
    `{"type":"rebalance","feature":"axe","values":{"damage":110}}`,
  ],
]

const bow = `{"feature":"bow","name":"Bow"}`
const club = `{"feature":"club","name":"Club"}`
const sling = `{"feature":"sling","name":"Sling"}`

fn publish(designer: TestClient, changes: [Str]) {
  expect release(designer, "2026-01-01", changes).status() == 201
}

fn with_launcher(scene: fn()) {
  with_server(() => {
    dee = admin()
    for changes in history { expect release(dee, "2026-01-01", changes).status() == 201 }
    save_lesson(dee, "aiming", "launcher", "basics")
    loading = `{"feature":"launcher","topic":{"type":"basics"},"title":"T","body":"B",`
    expect dee.put("/lessons/loading", loading + `"needs":["aiming"]}`).status() == 200
    scene()
  })
}

// Each item's feature, and what it lists.
fn changes_since(player: TestClient, left: Int) -> List<Text> {
  listed = player.get("/changes?last_release={left}")
  List.filled_by(listed.int_at("items.size"), at => {
    "{listed.text_at("items.{at}.feature")} {listed.json_at("items.{at}.absorbed")}"
  })
}

test "each of the changes lists what was merged into its feature" {
  with_launcher(() => {
    expect changes_since(sign_up("ann"), 2)
      == ["axe [{club}]", "bow []", "club []", "launcher [{bow},{sling}]", "sling []"]
  })
}

test "a merge doesn't put its heir among the changes" {
  with_launcher(() => {
    publish(admin(), [`{"type":"merge","feature":"net","into":"launcher"}`])
    expect changes_since(sign_up("ann"), 4) == ["net []"]
  })
}
