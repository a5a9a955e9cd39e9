import server/scenarios
import ./scenes { admin, save_lesson, sign_up, start_tour, with_game }

with scenarios

test "a tour starts with its first step, and can be listed and deleted" {
  with_game(() => {
    save_lesson(admin(), "gliding", "glider", "basics")
    ann = sign_up("ann")
    started = ann.post("/tours", `{"last_played":"2026-02-01","owns":["axe"],"wants":["glider"]}`)
    expect started.status() == 201 and started.int_at("tour.steps_left") == 1
    expect started.text_at("step.name") == "Glider"
      and started.text_at("step.change.type") == "added"
    expect started.json_at("step.lesson")
      == `{"id":"gliding","title":"gliding","body":"Try it.","revised":false}`

    id = started.text_at("tour.id")
    expect ann.get("/tours/{id}").body == started.json_at("tour")
    expect ann.get("/tours").text_at("items.0.status") == "active"
    expect ann.delete("/tours/{id}").status() == 204
    expect ann.get("/tours/{id}").status() == 404
  })
}

test "a tour with nothing to tell is finished at once" {
  with_game(() => {
    started = sign_up("ann").post("/tours", `{"last_release":1,"owns":["axe"]}`)
    expect started.text_at("tour.status") == "finished" and started.json_at("step") == "null"
  })
}

test "a feature that came and went is refused like one that never existed" {
  with_game(() => {
    ann = sign_up("ann")
    gone = ann.post("/tours", `{"last_release":1,"wants":["jetpack"]}`)
    expect gone.status() == 409 and gone.text_at("field") == "wants[0]"
    expect gone.body == ann.post("/tours", `{"last_release":1,"wants":["rocket"]}`).body
    expect ann.post("/tours", `{"last_release":1,"owns":["jetpack"]}`).status() == 409
    expect ann.post("/tours", `{"last_release":2,"owns":["jetpack"]}`).status() == 201
  })
}

test "nobody else can read or delete a tour, not even a designer" {
  with_game(() => {
    id = start_tour(sign_up("ann")).text_at("tour.id")
    for other in [sign_up("bo"), admin()] {
      expect other.get("/tours/{id}").status() == 404
        and other.delete("/tours/{id}").status() == 404
    }
  })
}
