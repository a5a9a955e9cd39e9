import tasks
import server/scenarios { kill, start }
import ./scenes {
  admin, answer, basics, damage_topic, detail, finish, give_up, is_finished, label, labels,
  lesson_on, publish, release, resume, save_archery_lessons, save_lesson, set_damage, sign_up,
  start_sling_tour, start_tour, tour_path, with_bow_damage, with_game, with_server,
  with_winding_game,
}

with scenarios

test "a tour starts with its first step, and can be listed and deleted" {
  with_game(() => {
    save_lesson(admin(), "gliding", basics("glider"))
    ann = sign_up("ann")
    started = ann.post("/tours", `{"last_played":"2026-02-01","owns":["axe"],"wants":["glider"]}`)
    expect started.status() == 201 and started.int_at("tour.steps_left") == 1
    expect started.text_at("step.name") == "Glider"
      and started.text_at("step.change.type") == "added"
    expect started.json_at("step.lesson")
      == `{"id":"gliding","title":"gliding","body":"Try it.","revised":false}`

    id = started.text_at("tour.id")
    expect ann.get("/tours/{id}").body == started.json_at("tour")
    expect ann.get("/tours").text_at("items.0.status") == "active"
    expect ann.delete("/tours/{id}").status() == 204
    expect ann.get("/tours/{id}").status() == 404
  })
}

test "a tour with nothing to tell is finished at once" {
  with_game(() => {
    started = sign_up("ann").post("/tours", `{"last_release":1,"owns":["axe"]}`)
    expect started.text_at("tour.status") == "finished" and started.json_at("step") == "null"
  })
}

test "a feature that came and went is refused like one that never existed" {
  with_game(() => {
    ann = sign_up("ann")
    gone = ann.post("/tours", `{"last_release":1,"wants":["jetpack"]}`)
    expect gone.status() == 409 and gone.text_at("field") == "wants[0]"
    expect gone.body == ann.post("/tours", `{"last_release":1,"wants":["rocket"]}`).body
    expect ann.post("/tours", `{"last_release":1,"owns":["jetpack"]}`).status() == 409
    expect ann.post("/tours", `{"last_release":2,"owns":["jetpack"]}`).status() == 201
  })
}

test "nobody else can read, answer or delete a tour, not even a designer" {
  with_game(() => {
    turn = start_tour(sign_up("ann"))
    id = turn.text_at("tour.id")
    for other in [sign_up("bo"), admin()] {
      expect answer(other, turn).status() == 404 and resume(other, turn).status() == 404
      expect other.get("/tours/{id}").status() == 404
        and other.delete("/tours/{id}").status() == 404
    }
  })
}

test "a whole tour, with a crash partway" {
  with_game(() => {
    save_lesson(admin(), "stunts", detail("glider"))
    ann = sign_up("ann")
    bow = start_tour(ann)
    sling = answer(ann, bow)
    expect sling.text_at("step.name") == "Sling" and sling.int_at("tour.steps_left") == 2

    kill()
    start([])
    expect resume(ann, sling).body == sling.body
    glider = answer(ann, sling)
    stunts = answer(ann, glider, "tell_me_more")
    expect stunts.text_at("step.lesson.id") == "stunts" and stunts.json_at("step.change") == "null"
    end = answer(ann, stunts)
    expect end.text_at("tour.status") == "finished"
    expect [bow, sling, glider, stunts, end].all(turn => not turn.contains("etpack"))
    expect answer(ann, stunts).text_at("error") == "stale_step"
  })
}

test "an update while she's reading doesn't repeat the lesson, unless it rewrites it" {
  with_game(() => {
    (dee, ann) = (admin(), sign_up("ann"))
    save_lesson(dee, "archery", basics("bow"))
    reading = ann.post("/tours", `{"last_release":1,"wants":["bow"]}`)
    expect reading.text_at("step.lesson.id") == "archery"

    _ = release(dee, "2027-03-01", [`{"type":"rebalance","feature":"bow","values":{"damage":10}}`])
    save_lesson(dee, "archery", basics("bow"))
    news = answer(ann, reading)
    expect news.json_at("step.lesson") == "null"
    expect news.json_at("step.change")
      == `{"type":"altered","values":{"damage":{"from":15.5,"to":10}}}`
    expect answer(ann, news).json_at("step") == "null"

    save_lesson(dee, "archery", basics("bow").put("body", "Aim higher."))
    expect resume(ann, news).json_at("step.lesson")
      == `{"id":"archery","title":"archery","body":"Aim higher.","revised":true}`
  })
}

test "resuming after an update replaces a step that's out of date" {
  with_game(() => {
    ann = sign_up("ann")
    stale = start_tour(ann)
    _ = release(admin(), "2027-03-01", [`{"type":"merge","feature":"bow","into":"axe"}`])
    fresh = resume(ann, stale)
    expect fresh.text_at("step.name") == "Bow"
    expect fresh.json_at("step.change") == `{"type":"merged","into":"axe","into_name":"Axe"}`
    expect answer(ann, stale).status() == 409 and answer(ann, fresh).status() == 200
  })
}

test "a change that's undone while she reads it is corrected only if she answers" {
  with_bow_damage(20, () => {
    (ann, body) = (sign_up("ann"), `{"last_release":1,"owns":["bow"]}`)
    (resumed, answered) = (ann.post("/tours", body), ann.post("/tours", body))
    expect resumed.json_at("step.change.values") == `{"damage":{"from":10,"to":20}}`
    set_damage(admin(), "bow", 10)

    expect is_finished(resume(ann, resumed))
    refused = answer(ann, resumed)
    expect refused.status() == 409 and refused.text_at("error") == "stale_step"
    expect answer(ann, answered).json_at("step.change.values") == `{"damage":{"from":20,"to":10}}`
  })
}

test "a merge's step keeps its id when the heir is renamed" {
  with_server(() => {
    (dee, ann) = (admin(), sign_up("ann"))
    publish(dee, [
      `{"type":"add","feature":"bow","name":"Bow"}`,
      `{"type":"add","feature":"sling","name":"Sling"}`,
    ])

    publish(dee, [`{"type":"merge","feature":"sling","into":"bow"}`])
    merge = ann.post("/tours", `{"last_release":1,"owns":["sling"]}`)
    expect merge.text_at("step.change.type") == "merged" and merge.int_at("tour.steps_left") == 1

    publish(dee, [`{"type":"rename","feature":"bow","name":"Longbow"}`])
    resumed = resume(ann, merge)
    expect resumed.text_at("step.id") == merge.text_at("step.id")
    expect resumed.text_at("step.change.into_name") == "Longbow"
    expect resumed.int_at("tour.steps_left") == 2

    bow = answer(ann, resumed)
    expect label(bow) == "bow" and bow.text_at("step.change.renamed_from") == "Bow"
    expect bow.json_at("step.absorbed") == `[{"feature":"sling","name":"Sling"}]`
  })
}

test "when two devices answer a step during an update, one answer counts" {
  with_game(() => {
    (dee, ann) = (admin(), sign_up("ann"))
    turn = start_tour(ann)
    statuses = simulate(only: [], () => tasks.map_index(3, i => {
      if i < 2 { return answer(ann, turn).status() }
      release(dee, "2027-03-01", [`{"type":"remove","feature":"glider"}`]).status()
    }))

    expect statuses.sorted() == [200, 201, 409]
    expect resume(ann, turn).int_at("tour.steps_left") == 1
  })
}

test "whatever fails, an accepted answer is kept and a retry doesn't count twice" {
  with_game(() => {
    ann = sign_up("ann")
    turn = start_tour(ann)
    device = ann.with_header("idempotency-key", "k")
    reply = simulate(() => answer(device, turn))
    if reply.end is :status(200) { expect resume(ann, turn).body == reply.body }
    expect answer(device, turn).text_at("step.name") == "Sling"
    expect resume(ann, turn).int_at("tour.steps_left") == 2
  })
}

test "new interests change what's left, and repeat nothing" {
  with_game(() => {
    ann = sign_up("ann")
    path = "{tour_path(answer(ann, start_tour(ann)))}/interests"
    expect ann.put(path, `{"owns":["bow"],"wants":[]}`).text_at("tour.status") == "finished"
    turn = ann.put(path, `{"owns":["bow"],"wants":["glider"]}`)
    expect turn.text_at("step.name") == "Glider" and turn.int_at("tour.steps_left") == 1
    expect ann.put(path, `{"owns":[],"wants":["jetpack"]}`).status() == 409
    expect resume(ann, turn).body == turn.body
  })
}

test "a new feature that goes before the tour reaches it drops out of her interests" {
  with_game(() => {
    ann = sign_up("ann")
    turn = start_tour(ann)
    _ = release(admin(), "2027-03-01", [`{"type":"merge","feature":"glider","into":"axe"}`])
    resumed = resume(ann, turn)
    expect resumed.json_at("tour.wants") == `["axe"]` and not resumed.contains("glider")
  })
}

test "she can quit, and come back to the same step" {
  with_game(() => {
    ann = sign_up("ann")
    turn = start_tour(ann)
    expect give_up(ann, turn).status() == 204
    expect ann.get(tour_path(turn)).text_at("status") == "quit"
    expect resume(ann, turn).body == turn.body
  })
}

test "she gets the lesson on the way that a value went for her" {
  with_winding_game(() => {
    (dee, ann) = (admin(), sign_up("ann"))
    to_12 = damage_topic().put("to", 12)
    save_lesson(dee, "harder", lesson_on("bow", to_12.put("direction", "up")))
    save_lesson(dee, "softer", lesson_on("bow", to_12.put("direction", "down")))

    rose = ann.post("/tours", `{"last_release":1,"owns":["bow"]}`)
    expect rose.json_at("step.change.values") == `{"damage":{"from":10,"to":12}}`
    expect rose.text_at("step.lesson.id") == "harder" and rose.int_at("tour.steps_left") == 1
    expect answer(ann, rose).json_at("step") == "null"

    fell = ann.post("/tours", `{"last_release":3,"owns":["bow"]}`)
    expect fell.json_at("step.change.values") == `{"damage":{"from":15,"to":12}}`
    expect fell.text_at("step.lesson.id") == "softer" and fell.int_at("tour.steps_left") == 1
    expect answer(ann, fell).json_at("step") == "null"

    expect ann.post("/tours", `{"last_release":2,"owns":["bow"]}`).json_at("step") == "null"
  })
}

test "lessons wait for a prerequisite that's withheld, and come back once it's retired" {
  with_winding_game(() => {
    (dee, ann) = (admin(), sign_up("ann"))
    save_lesson(dee, "gliding", basics("glider").put("mentions", ["jetpack"]))
    save_lesson(dee, "diving", basics("glider").put("needs", ["gliding"]))
    save_lesson(dee, "landing", basics("glider").put("needs", ["diving"]))
    knew_jetpack = ann.post("/tours", `{"last_release":2,"wants":["glider"]}`)
    expect labels(finish(ann, knew_jetpack)) == "gliding diving landing"

    news = ann.post("/tours", `{"last_release":1,"wants":["glider"]}`)
    expect news.int_at("tour.steps_left") == 1 and news.json_at("step.lesson") == "null"
    expect news.text_at("step.feature") == "glider" and news.text_at("step.change.type") == "added"
    expect answer(ann, news).text_at("tour.status") == "finished"

    expect dee.delete("/lessons/gliding").status() == 204
    diving = resume(ann, news)
    landing = answer(ann, diving)
    expect [diving, landing].map(turn => turn.text_at("step.lesson.id")) == ["diving", "landing"]
    expect [diving, landing].all(turn => turn.json_at("step.change") == "null")
    expect answer(ann, landing).json_at("step") == "null"
  })
}

test "asking for more about a merge teaches the feature that it went into" {
  with_winding_game(() => {
    save_archery_lessons(admin())
    ann = sign_up("ann")
    merge = start_sling_tour(ann)
    expect merge.json_at("step.change") == `{"type":"merged","into":"bow","into_name":"Bow"}`
    expect answer(ann, merge).json_at("step") == "null"
    expect answer(ann, start_sling_tour(ann), "knew_it").json_at("step") == "null"
    expect labels(finish(ann, answer(ann, start_sling_tour(ann), "tell_me_more"))) == "archery arcs"
  })
}
