import json
import server/scenarios { Reply }
import ./scenes { admin, put_damage_lesson, sign_up, with_game, with_winding_game }

with scenarios

const bow_lesson = `{"feature":"bow","topic":{"type":"rebalanced","value":"damage","to":15.5},"title":"Ouch","body":"Aim once."}`

test "a designer saves a lesson, retires it and brings it back" {
  with_game(() => {
    dee = admin()
    expect dee.put("/lessons/ouch", bow_lesson).status() == 200
    expect dee.get("/lessons/ouch").json_at("topic")
      == `{"type":"rebalanced","value":"damage","to":15.5}`
    expect dee.delete("/lessons/ouch").status() == 204
    expect dee.get("/lessons").json_at("items.0.retired") == "true"
    expect dee.put("/lessons/ouch", bow_lesson).json_at("retired") == "false"
    expect dee.delete("/lessons/other").status() == 404
  })
}

test "a player can't read or write the lessons" {
  with_game(() => {
    ann = sign_up("ann")
    expect admin().put("/lessons/ouch", bow_lesson).status() == 200
    replies = [
      ann.get("/lessons"),
      ann.get("/lessons/ouch"),
      ann.put("/lessons/ouch", bow_lesson),
      ann.delete("/lessons/ouch"),
    ]
    expect replies.all(reply => reply.status() == 403)
  })
}

test "a direction is up or down, and leads to a number" {
  with_winding_game(() => {
    dee = admin()
    for outcome in [
      `"to":12,"direction":"sideways"`,
      `"to":12,"direction":"Up"`,
      `"to":12,"direction":1`,
      `"direction":"up"`,
      `"to":null,"direction":"down"`,
    ] {
      refused = put_damage_lesson(dee, "hits", outcome)
      expect refused.status() == 400 and refused.text_at("field") == "topic.direction"
    }

    expect dee.get("/lessons/hits").status() == 404
    expect put_damage_lesson(dee, "hits", `"to":12,"direction":"up"`).status() == 200
    expect dee.get("/lessons/hits").json_at("topic")
      == `{"type":"rebalanced","value":"damage","to":12,"direction":"up"}`
  })
}

fn put_basics(feature: Str, title: Str, body: Str, mentions: List<Text> = []) -> Reply {
  lesson =
    json.object().put("feature", feature).object("topic", json.object().put("type", "basics"))
  admin().put(
    "/lessons/new",
    lesson.put("title", title).put("body", body).put("mentions", mentions).finish(),
  )
}

fn blames(reply: Reply, field: Str, feature: Str) -> Bool {
  reply.status() == 409
    and reply.text_at("error") == "unlisted_mention"
    and reply.text_at("field") == field
    and reply.text_at("message").contains(feature)
}

test "a lesson that names a feature, by any name that it has had, must list it" {
  with_winding_game(() => {
    body = "Replaces the Jetpack."
    expect blames(put_basics("glider", "Gliding", body), "body", "jetpack")
    expect blames(put_basics("glider", "After the rocket pack", body), "title", "jetpack")
    expect admin().get("/lessons/new").status() == 404

    expect put_basics("glider", "Gliding", body, ["jetpack"]).status() == 200
    expect put_basics("glider", "After the rocket pack", body, ["jetpack"]).status() == 200
    expect put_basics("glider", "Gliding", "Mind your elbow.").status() == 200
  })
}

test "a name doesn't count where it's part of a listed feature's name" {
  with_winding_game(() => {
    expect put_basics("firebow", "Burning", "The Fire Bow burns.").status() == 200
    body = "The Fire Bow outranges the Bow."
    expect blames(put_basics("firebow", "Burning", body), "body", "bow")
    expect put_basics("firebow", "Burning", body, ["bow"]).status() == 200
  })
}
