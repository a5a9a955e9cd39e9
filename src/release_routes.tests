import server/scenarios { anonymous, kill, start }
import ./scenes { admin, release, sign_up, with_game, with_server }

with scenarios

test "releases are numbered in order, even across a crash" {
  with_server(() => {
    dee = admin()
    expect dee.post("/releases", `{"name":"Launch","date":"2026-01-01"}`).int_at("number") == 1
    kill()
    start([])
    expect dee.post("/releases", `{"name":"Hotfix","date":"2026-01-01"}`).int_at("number") == 2
  })
}

test "a release can't be dated in the future, or before the latest one" {
  with_server(() => {
    dee = admin()
    expect dee.post("/releases", `{"name":"Typo","date":"2072-03-01"}`).status() == 400
    expect dee.post("/releases", `{"name":"Today","date":"2027-03-01"}`).status() == 201
    late = dee.post("/releases", `{"name":"Late","date":"2027-02-28"}`)
    expect late.status() == 409 and late.text_at("error") == "out_of_order"
  })
}

test "only a designer publishes a release" {
  with_server(() => {
    release = `{"name":"Launch","date":"2026-01-01"}`
    expect anonymous().post("/releases", release).status() == 401
    expect sign_up("ann").post("/releases", release).status() == 403
  })
}

test "a release with one bad change saves none of them, and says which it was" {
  with_server(() => {
    dee = admin()
    start_of_body =
      `{"name":"Launch","date":"2026-01-01","changes":[{"type":"add","feature":"bow","name":"Bow"}`
    refused = dee.post("/releases", start_of_body + `,{"type":"remove","feature":"axe"}]}`)
    expect refused.status() == 409 and refused.text_at("error") == "not_in_game"
    expect refused.text_at("field") == "changes[1].feature"
    expect dee.post("/releases", start_of_body + "]}").int_at("number") == 1
  })
}

test "a merge into a feature that has left is refused for its `into`" {
  with_game(() => {
    refused = release(admin(), "2027-01-01", [`{"type":"merge","feature":"bow","into":"jetpack"}`])
    expect refused.text_at("error") == "bad_merge"
    expect refused.text_at("field") == "changes[0].into"
  })
}

test "only a designer reads the history back" {
  with_game(() => {
    (dee, ann) = (admin(), sign_up("ann"))
    expect dee.get("/releases").json_at("items.2")
      == `{"number":3,"name":"Update","date":"2026-09-01"}`
    expect dee.get("/releases/3").json_at("changes.1") == `{"type":"remove","feature":"jetpack"}`
    expect dee.get("/releases/4").status() == 404
    expect ann.get("/releases").status() == 403 and ann.get("/releases/3").status() == 403
  })
}
