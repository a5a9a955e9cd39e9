import server/scenarios
import ./scenes { admin, put_damage_lesson, sign_up, with_game, with_winding_game }

with scenarios

const bow_lesson = `{"feature":"bow","topic":{"type":"rebalanced","value":"damage","to":15.5},"title":"Ouch","body":"Aim once."}`

test "a designer saves a lesson, retires it and brings it back" {
  with_game(() => {
    dee = admin()
    expect dee.put("/lessons/ouch", bow_lesson).status() == 200
    expect dee.get("/lessons/ouch").json_at("topic")
      == `{"type":"rebalanced","value":"damage","to":15.5}`
    expect dee.delete("/lessons/ouch").status() == 204
    expect dee.get("/lessons").json_at("items.0.retired") == "true"
    expect dee.put("/lessons/ouch", bow_lesson).json_at("retired") == "false"
    expect dee.delete("/lessons/other").status() == 404
  })
}

test "a player can't read or write the lessons" {
  with_game(() => {
    ann = sign_up("ann")
    expect admin().put("/lessons/ouch", bow_lesson).status() == 200
    replies = [
      ann.get("/lessons"),
      ann.get("/lessons/ouch"),
      ann.put("/lessons/ouch", bow_lesson),
      ann.delete("/lessons/ouch"),
    ]
    expect replies.all(reply => reply.status() == 403)
  })
}

test "a direction is up or down, and leads to a number" {
  with_winding_game(() => {
    dee = admin()
    for outcome in [
      `"to":12,"direction":"sideways"`,
      `"to":12,"direction":"Up"`,
      `"to":12,"direction":1`,
      `"direction":"up"`,
      `"to":null,"direction":"down"`,
    ] {
      refused = put_damage_lesson(dee, "hits", outcome)
      expect refused.status() == 400 and refused.text_at("field") == "topic.direction"
    }

    expect dee.get("/lessons/hits").status() == 404
    expect put_damage_lesson(dee, "hits", `"to":12,"direction":"up"`).status() == 200
    expect dee.get("/lessons/hits").json_at("topic")
      == `{"type":"rebalanced","value":"damage","to":12,"direction":"up"}`
  })
}
