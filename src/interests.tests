// What new interests do to her earlier `knew_it` answers, through the server's routes.
import json
import server/scenarios { Reply, TestClient, kill, start }
import ./scenes {
  admin, answer, basics, counts, detail, finish, is_finished, label, labels, publish, resume,
  save_lesson, sign_up, tour_path, with_bow_damage, with_server,
}

with scenarios

// She owns the bow, whose damage has gone from 10 to 11. The scene is given that step.
fn with_bow_tour(scene: fn(TestClient, Reply)) {
  with_server(() => {
    (dee, ann) = (admin(), sign_up("ann"))
    publish(dee, [
      `{"type":"add","feature":"bow","name":"Bow","values":{"damage":10}}`,
      `{"type":"add","feature":"sling","name":"Sling"}`,
    ])

    publish(dee, [
      `{"type":"rebalance","feature":"bow","values":{"damage":11}}`,
      `{"type":"add","feature":"dart","name":"Dart"}`,
    ])

    save_lesson(dee, "aiming", basics("bow"))
    save_lesson(dee, "drawing", basics("bow").put("needs", ["aiming"]))
    scene(ann, ann.post("/tours", `{"last_release":1,"owns":["bow"]}`))
  })
}

fn want(player: TestClient, turn: Reply, wants: List<Text>, owns: List<Text> = ["bow"]) -> Reply {
  body = json.object().put("owns", owns).put("wants", wants).finish()
  player.put("{tour_path(turn)}/interests", body)
}

fn merge_into_bow(feature: Str) {
  publish(admin(), [`{"type":"merge","into":"bow","feature":"` + feature + `"}`])
}

test "wanting a feature takes back her knew_it, which the report still counts" {
  with_bow_tour((ann, change) => {
    expect is_finished(answer(ann, change, "knew_it"))
    aiming = want(ann, change, ["bow"])
    expect aiming.int_at("tour.steps_left") == 2
    expect label(aiming) == "aiming" and aiming.json_at("step.change") == "null"

    kill()
    start([])
    expect resume(ann, aiming).body == aiming.body
    expect is_finished(answer(ann, aiming, "knew_it")) and is_finished(want(ann, change, ["bow"]))

    expect is_finished(want(ann, change, []))
    expect labels(finish(ann, want(ann, change, ["bow"]))) == "drawing"
    report = admin().get("/report")
    rows = List.filled_by(report.int_at("steps.size"), at => {
      ["lesson", "got_it", "knew_it"].map(name => report.json_at("steps.{at}.{name}")).join(" ")
    })

    expect rows == ["null 0 1", `"aiming" 0 1`, `"drawing" 1 0`]
  })
}

test "reordering her wants, changing what she owns or being refused takes nothing back" {
  with_bow_tour((ann, change) => {
    expect is_finished(answer(ann, want(ann, change, ["bow", "sling"], owns: []), "knew_it"))
    expect is_finished(want(ann, change, ["sling", "bow"], owns: ["bow"]))

    expect is_finished(want(ann, change, ["bow"]))
    merge_into_bow("sling")
    expect want(ann, change, ["bow", "sling", "rocket"]).status() == 409
    expect is_finished(resume(ann, change))
  })
}

test "wanting a feature takes back a knew_it on what it's part of then, and not later" {
  with_bow_tour((ann, change) => {
    expect is_finished(answer(ann, change, "knew_it")) and is_finished(want(ann, change, ["sling"]))
    merge_into_bow("sling")
    expect labels(finish(ann, want(ann, change, ["sling"]))) == "sling"

    expect is_finished(want(ann, change, []))
    expect labels(finish(ann, want(ann, change, ["sling"]))) == "aiming drawing"
  })
}

test "sending back the wants that her tour shows takes nothing back" {
  with_bow_tour((ann, change) => {
    expect is_finished(answer(ann, change, "knew_it"))
    expect label(want(ann, change, ["dart"])) == "dart"
    merge_into_bow("dart")
    expect resume(ann, change).json_at("tour.wants") == `["bow"]`
    expect is_finished(want(ann, change, ["bow"]))
  })
}

test "a knew_it that's taken back no longer cancels her asking for more" {
  with_bow_tour((ann, change) => {
    save_lesson(admin(), "arcs", detail("bow"))
    expect is_finished(answer(ann, answer(ann, change, "tell_me_more"), "knew_it"))
    expect want(ann, change, ["bow"]).int_at("tour.steps_left") == 2
    expect labels(finish(ann, want(ann, change, []))) == "drawing arcs"
  })
}

test "the lessons that wanting a feature brings back spend her budget" {
  with_bow_damage(11, () => {
    (dee, ann) = (admin(), sign_up("ann"))
    for id in ["aiming", "drawing"] { save_lesson(dee, id, basics("bow")) }
    change = ann.post("/tours", `{"last_release":1,"owns":["bow"],"budget":2}`)
    aiming = want(ann, answer(ann, change, "knew_it"), ["bow"])
    expect label(aiming) == "aiming" and counts(aiming) == "1 1 1"

    kill()
    start([])
    expect resume(ann, aiming).body == aiming.body
    end = answer(ann, aiming)
    expect is_finished(end) and counts(end) == "0 0 1"
  })
}
