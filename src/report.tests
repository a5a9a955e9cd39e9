import server/scenarios { day, wait }
import ./scenes {
  admin, answer, give_up, is_finished, lesson_on, publish, resume, save_archery_lessons,
  save_lesson, sign_up, start_sling_tour, start_tour, topic, totals, tour_path, with_bow_damage,
  with_game, with_winding_game,
}

with scenarios

test "the report puts first the step where most players give up" {
  with_game(() => {
    save_lesson(admin(), "goodbye", lesson_on("sling", topic("removed")))
    (ann, bo, cy) = (sign_up("ann"), sign_up("bo"), sign_up("cy"))
    _ = answer(ann, answer(ann, answer(ann, start_tour(ann))))
    quitter = answer(bo, start_tour(bo), "knew_it")
    _ = give_up(bo, quitter)
    idler = answer(cy, start_tour(cy), "tell_me_more")

    wait(day * 6)
    expect totals(admin().get("/report")) == [3, 1, 1, 1]
    expect totals(admin().get("/report?idle_days=5")) == [3, 1, 2, 0]

    wait(day)
    shown = admin().get("/report")
    expect totals(shown) == [3, 1, 2, 0] and shown.int_at("steps.size") == 3
    expect shown.json_at("steps.0")
      == `{"feature":"sling","lesson":"goodbye","reached":3,`
        + `"got_it":1,"knew_it":0,"tell_me_more":0,"gave_up":2,"in_progress":0}`
    expect shown.json_at("steps.1")
      == `{"feature":"bow","lesson":null,"reached":3,`
        + `"got_it":1,"knew_it":1,"tell_me_more":1,"gave_up":0,"in_progress":0}`

    // Those who answer haven't given up after all.
    _ = resume(cy, idler)
    _ = answer(bo, quitter)
    expect totals(admin().get("/report")) == [3, 1, 1, 1]
    _ = answer(cy, idler)
    expect totals(admin().get("/report")) == [3, 1, 0, 2]
  })
}

test "a retired lesson stays in the report, and a deleted account leaves it" {
  with_game(() => {
    (dee, ann) = (admin(), sign_up("ann"))
    save_lesson(dee, "goodbye", lesson_on("sling", topic("removed")))
    _ = answer(ann, start_tour(ann))
    _ = dee.delete("/lessons/goodbye")
    expect totals(dee.get("/report")) == [1, 0, 0, 1]
    expect ann.get("/report").status() == 403

    expect ann.delete("/me").status() == 204
    wait(1m)
    expect dee.get("/report").body
      == `{"started":0,"finished":0,"gave_up":0,"in_progress":0,"steps":[]}`
  })
}

test "she gives up by ignoring a step, even if her game resumes the tour every day" {
  with_winding_game(() => {
    (dee, ann) = (admin(), sign_up("ann"))
    save_archery_lessons(dee)
    merge = start_sling_tour(ann)
    for _ in 0..8 {
      wait(day)
      expect resume(ann, merge).body == merge.body
    }

    stalled = dee.get("/report")
    expect totals(stalled) == [1, 0, 1, 0]
    expect stalled.json_at("steps")
      == `[{"feature":"sling","lesson":null,"reached":1,`
        + `"got_it":0,"knew_it":0,"tell_me_more":0,"gave_up":1,"in_progress":0}]`
    expect ann.get("/tours").text_at("items.0.active_at").starts_with("2027-03-09")

    _ = answer(ann, merge, "tell_me_more")
    going = dee.get("/report")
    expect totals(going) == [1, 0, 0, 1]
    expect going.json_at("steps")
      == `[{"feature":"sling","lesson":null,"reached":1,`
        + `"got_it":0,"knew_it":0,"tell_me_more":1,"gave_up":0,"in_progress":0},`
        + `{"feature":"bow","lesson":"archery","reached":1,`
        + `"got_it":0,"knew_it":0,"tell_me_more":0,"gave_up":0,"in_progress":1}]`
  })
}

test "new interests restart the wait only if they change the step or take back a quit" {
  with_winding_game(() => {
    (dee, ann) = (admin(), sign_up("ann"))
    path = tour_path(start_sling_tour(ann))
    wait(day * 7)
    _ = ann.put("{path}/interests", `{"owns":["sling"],"wants":["glider"]}`)
    expect totals(dee.get("/report")) == [1, 0, 1, 0]
    _ = ann.put("{path}/interests", `{"owns":[],"wants":["glider"]}`)
    expect totals(dee.get("/report")) == [1, 0, 0, 1]

    wait(day * 7)
    _ = ann.post("{path}/quit", "")
    _ = ann.put("{path}/interests", `{"owns":[],"wants":["glider"]}`)
    expect totals(dee.get("/report")) == [1, 0, 0, 1]
  })
}

test "an update, even a mistyped one, reopens a finished tour only once she resumes it" {
  with_bow_damage(20, () => {
    (dee, ann) = (admin(), sign_up("ann"))
    end = answer(ann, ann.post("/tours", `{"last_release":1,"owns":["bow"]}`))
    expect is_finished(end) and give_up(ann, end).status() == 204

    publish(dee, [`{"type":"rebalance","feature":"bow","values":{"damge":25}}`])
    shown = ann.get(tour_path(end))
    expect shown.text_at("status") == "finished" and shown.int_at("steps_left") == 1
    expect totals(dee.get("/report")) == [1, 1, 0, 0]

    expect resume(ann, end).json_at("step.change.values") == `{"damge":{"from":null,"to":25}}`
    expect totals(dee.get("/report")) == [1, 0, 0, 1]
    _ = give_up(ann, end)
    expect totals(dee.get("/report")) == [1, 0, 1, 0]
  })
}
