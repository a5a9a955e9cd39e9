// Which mentions cost a player a lesson, through the server's routes.
import server/scenarios { TestClient }
import ./scenes {
  admin, basics, finish, is_finished, label, labels, publish, put_lesson, release, resume,
  save_lesson, sign_up, with_server,
}

with scenarios

const add_jetpack = `{"type":"add","feature":"jetpack","name":"Jetpack"}`
const remove_jetpack = `{"type":"remove","feature":"jetpack"}`
const merge_jetpack = `{"type":"merge","feature":"jetpack","into":"wings"}`

// Release 2 removes or merges the jetpack. Release 3 adds the glider, whose first lesson names it.
fn with_lost_jetpack(scene: fn()) {
  departure = each(remove_jetpack, merge_jetpack)
  with_server(() => {
    dee = admin()
    add_wings = `{"type":"add","feature":"wings","name":"Wings"}`
    expect release(dee, "2025-01-01", [add_jetpack, add_wings]).status() == 201
    expect release(dee, "2025-02-01", [departure]).status() == 201
    publish(dee, [`{"type":"add","feature":"glider","name":"Glider"}`])
    gliding = basics("glider").put("body", "Replaces the Jetpack.").put("mentions", ["jetpack"])
    save_lesson(dee, "gliding", gliding)
    save_lesson(dee, "diving", basics("glider").put("needs", ["gliding"]))
    scene()
  })
}

// `left` is the JSON field that says when she left.
fn glider_tour(player: TestClient, left: Str) -> Text {
  labels(finish(player, player.post("/tours", `{"wants":["glider"],` + left + "}")))
}

test "a lesson may mention a feature that went before she left, though she can't pick it" {
  with_lost_jetpack(() => {
    ann = sign_up("ann")
    expect glider_tour(ann, `"last_played":"2025-06-01"`) == "gliding diving"
    expect [0, 1, 2, 3].map(left => glider_tour(ann, "\"last_release\":{left}"))
      == ["glider", "gliding diving", "gliding diving", "gliding diving"]
    expect ann.post("/tours", `{"last_release":2,"owns":["jetpack"]}`).status() == 409
    expect ann.post("/tours", `{"last_release":2,"wants":["jetpack"]}`).status() == 409
  })
}

test "a lesson is withheld if that feature came back for part of a release that she missed" {
  with_lost_jetpack(() => {
    publish(admin(), [add_jetpack, remove_jetpack])
    ann = sign_up("ann")
    expect [1, 2, 3, 4].map(left => glider_tour(ann, "\"last_release\":{left}"))
      == ["gliding diving", "glider", "", "gliding diving"]
  })
}

test "listing a feature for an ordinary word gets a lesson withheld, until it's reworded" {
  with_server(() => {
    (dee, ann) = (admin(), sign_up("ann"))
    publish(dee, [`{"type":"add","feature":"glider","name":"Glider"}`])
    publish(dee, [`{"type":"add","feature":"jump","name":"Jump"}`])
    publish(dee, [`{"type":"remove","feature":"jump"}`])
    jumping = basics("glider").put("body", "Jump twice.")
    expect put_lesson(dee, "gliding", jumping).status() == 409
    save_lesson(dee, "gliding", jumping.put("mentions", ["jump"]))
    empty = ann.post("/tours", `{"last_release":1,"wants":["glider"]}`)
    expect is_finished(empty) and empty.int_at("tour.left_out") == 0

    save_lesson(dee, "gliding", basics("glider").put("body", "Leap twice."))
    gliding = resume(ann, empty)
    expect label(gliding) == "gliding" and gliding.json_at("step.lesson.revised") == "false"
  })
}
