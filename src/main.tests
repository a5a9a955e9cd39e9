// Tests of the whole server, which find each route by themselves.
import server/access_test { Customer }
import server/request_search
import server/scenarios { Reply, TestClient, anonymous, day, stored_rows, wait }
import server/two_worlds
import ./scenes {
  admin, answer, answer_with, basics, damage_topic, detail, lesson_on, log_in, release, save_lesson,
  sign_up, start_tour, tour_path, with_game, with_server,
}

with scenarios

// These leave the game as it was, so they can be published again and again.
const one_of_each_change = [
  `{"type":"add","feature":"net","name":"Net"}`,
  `{"type":"rename","feature":"net","name":"Web"}`,
  `{"type":"rebalance","feature":"net","values":{"range":3}}`,
  `{"type":"merge","feature":"net","into":"bow"}`,
  `{"type":"add","feature":"net","name":"Net"}`,
  `{"type":"remove","feature":"net"}`,
]

fn start_with_summary(player: TestClient) -> Reply {
  player.post("/tours", `{"last_release":1,"owns":["bow","axe","sling"],"budget":0}`)
}

// Creates one player, and sends a working request to each route that needs an example.
fn set_up_customer(name: Str) -> Customer {
  (player, spare, dee) = (sign_up(name), log_in(name), admin())
  _ = release(dee, "2027-01-01", one_of_each_change)
  _ = dee.put("/designers/{name}", "")
  _ = dee.delete("/designers/{name}")
  save_lesson(dee, "gliding", basics("glider"))
  save_lesson(dee, "stunts", detail("glider").put("needs", ["gliding"]).put("mentions", ["bow"]))
  rise = damage_topic().put("to", 15.5).put("direction", "up")
  save_lesson(dee, "harder", lesson_on("bow", rise))
  _ = player.get("/changes?last_release=1")
  _ = player.post("/tours", `{"last_played":"2026-02-01","wants":["glider"]}`)
  tour = answer(player, start_tour(player), "tell_me_more").text_at("tour.id")
  _ = player.put("/tours/{tour}/interests", `{"owns":["sling"],"wants":["glider"]}`)
  _ = player.put("/tours/{tour}/budget", `{"budget":3}`)
  _ = answer_with(player, start_with_summary(player), `["bow"]`)
  Customer {
    people: [player],
    staff: [dee],
    staff_only: ["/releases/*", "/lessons/*", "/report", "/designers/*"],
    leavers: [(spare, spare.new_request("POST", "/logout", ""))],
  }
}

// This notes that one case of `changes` never worked, which is `merge`. It makes up a release for
// each case, whatever the set-up sends, and only tries the id of a new tour of its own as `into`.
// The next test does for each case what it can't do for that one.
test "each route keeps players apart" {
  set_time_limit(5m)
  access_test.run(with_game, set_up_customer, [:shared("/features"), :shared("/changes")])
}

test "each kind of change is refused to a player, and leaves her tour's rows alone" {
  with_game(() => {
    (dee, ann) = (admin(), sign_up("ann"))
    _ = answer(ann, start_tour(ann))
    hers = (stored_rows("tours"), stored_rows("answers"))
    expect hers.0.size == 1 and hers.1.size == 1
    for change in one_of_each_change {
      expect release(anonymous(), "2027-01-01", [change]).status() == 401
      expect release(ann, "2027-01-01", [change]).status() == 403
      expect release(dee, "2027-01-01", [change]).status() == 201
      expect (stored_rows("tours"), stored_rows("answers")) == hers
    }
  })
}

test "no sequence of requests breaks a rule" (seed: request_search.Seed) {
  set_time_limit(5m)
  request_search.run(with_game, seed, set_up_customer)
}

test "no other player can tell that Ann has a tour" {
  two_worlds.run(with_game, worlds => {
    (ann, bo) = (sign_up("ann"), sign_up("bo"))
    _ = start_tour(bo)
    _ = worlds.secretly(owner: ann, outsiders: [bo, anonymous()], () => start_tour(ann))
  })
}

// Both tours are on the same step, so the report's counts are the same.
test "a designer can't tell what Ann owns and wants, or when she left" {
  set_time_limit(5m)
  two_worlds.run(with_game, worlds => {
    (dee, ann, bo) = (admin(), sign_up("ann"), sign_up("bo"))
    turn = worlds.secretly_either(
      owner: ann,
      outsiders: [dee, bo],
      () => start_tour(ann),
      () => ann.post("/tours", `{"last_release":2,"owns":["bow"]}`),
    )

    _ = dee.get(tour_path(turn))
  })
}

// The axe ends up in the bow either way, but here it gets there by way of a rocket.
const by_rocket = [
  `{"type":"add","feature":"rocket","name":"Rocket","values":{"fuel":3},"for_everyone":true}`,
  `{"type":"merge","feature":"axe","into":"rocket"}`,
  `{"type":"merge","feature":"rocket","into":"bow"}`,
]

const directly = [`{"type":"merge","feature":"axe","into":"bow"}`]

test "no reply or refusal tells a player that a feature came and went" {
  set_time_limit(5m)
  two_worlds.run(with_game, worlds => {
    (dee, ann) = (admin(), sign_up("ann"))
    var turn = start_tour(ann), summed_up = start_with_summary(ann)
    _ = worlds.secretly_either(
      owner: dee,
      outsiders: [ann, anonymous()],
      () => release(dee, "2027-01-01", by_rocket),
      () => release(dee, "2027-01-01", directly),
    )

    turn = answer(ann, turn)
    expect turn.text_at("step.change.into") == "bow"
    _ = answer_with(ann, summed_up, `["rocket"]`)
    summed_up = answer(ann, summed_up)
    expect summed_up.text_at("step.summary.0.change.into") == "bow"
    _ = answer_with(ann, summed_up, `["axe"]`)
    expect ann.post("/tours", `{"last_release":1,"owns":["bow"]}`).json_at("step.absorbed")
      == `[{"feature":"axe","name":"Axe"}]`
    _ = ann.post("/tours", `{"last_release":4,"owns":["rocket"]}`)
    _ = ann.put("{tour_path(turn)}/interests", `{"owns":[],"wants":["rocket"]}`)
    worlds.also_get(List.filled_by(6, left => "/changes?limit=2&last_release={left}"))
    worlds.also_get(["/features?limit=1"])
  })
}

test "an old session needs the password to delete the account" {
  with_server(() => {
    ann = sign_up("ann")
    wait(day)
    expect ann.delete("/me").status() == 403
    expect ann.call("DELETE", "/me", `{"password":"ann password"}`).status() == 204
  })
}
