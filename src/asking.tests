// The order of what she has asked more about, through the server's routes.
import server/scenarios { Reply, TestClient }
import ./scenes {
  admin, answer, counts, detail, finish, label, labels, publish, save_lesson, set_budget,
  set_damage, sign_up, with_server,
}

with scenarios

// The axe and the bow each have a detail that needs one of the other's. She asks for more on the
// axe's change, and the scene is given the step that follows.
fn with_more_on_axe(scene: fn(TestClient, Reply)) {
  with_server(() => {
    (dee, ann) = (admin(), sign_up("ann"))
    publish(dee, [
      `{"type":"add","feature":"axe","name":"Axe","values":{"damage":10}}`,
      `{"type":"add","feature":"bow","name":"Bow"}`,
    ])

    set_damage(dee, "axe", 11)
    save_lesson(dee, "arcs", detail("bow"))
    save_lesson(dee, "swing", detail("axe"))
    save_lesson(dee, "chop", detail("axe").put("needs", ["arcs"]))
    save_lesson(dee, "volley", detail("bow").put("needs", ["swing"]))
    change = ann.post("/tours", `{"last_release":1,"owns":["axe"]}`)
    scene(ann, answer(ann, change, "tell_me_more"))
  })
}

test "asking for more brings a feature's details, and only what they need of another's" {
  with_more_on_axe((ann, arcs) => { expect labels(finish(ann, arcs)) == "arcs chop swing" })
}

test "what she newly asks about at a step goes first, but asking again there moves nothing" {
  given = each("got_it", "tell_me_more")
  with_more_on_axe((ann, arcs) => {
    swing = answer(ann, arcs, "tell_me_more")
    expect label(swing) == "swing"
    expect labels(finish(ann, answer(ann, swing, given))) == "volley chop"
  })
}

test "a step that she asked for keeps its id, and is free, once she sets a budget" {
  with_more_on_axe((ann, arcs) => {
    turns = finish(ann, set_budget(ann, arcs, "0"))
    expect turns[0].json_at("step") == arcs.json_at("step") and labels(turns) == "arcs chop swing"
    expect turns.map(turn => counts(turn)) == ["0 3 0", "0 2 0", "0 1 0", "0 0 0"]
  })
}
