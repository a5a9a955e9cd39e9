import json
import server/scenarios { Reply }
import ./scenes {
  admin, basics, damage_topic, lesson_on, publish, put_lesson, save_lesson, sign_up, with_game,
  with_server, with_winding_game,
}

with scenarios

fn bow_lesson() -> json.Writer { lesson_on("bow", damage_topic().put("to", 15.5)) }

test "a designer saves a lesson, retires it and brings it back" {
  with_game(() => {
    dee = admin()
    expect put_lesson(dee, "ouch", bow_lesson()).status() == 200
    expect dee.get("/lessons/ouch").json_at("topic")
      == `{"type":"rebalanced","value":"damage","to":15.5}`
    expect dee.delete("/lessons/ouch").status() == 204
    expect dee.get("/lessons").json_at("items.0.retired") == "true"
    expect put_lesson(dee, "ouch", bow_lesson()).json_at("retired") == "false"
    expect dee.delete("/lessons/other").status() == 404
  })
}

test "a player can't read or write the lessons" {
  with_game(() => {
    ann = sign_up("ann")
    expect put_lesson(admin(), "ouch", bow_lesson()).status() == 200
    replies = [
      ann.get("/lessons"),
      ann.get("/lessons/ouch"),
      put_lesson(ann, "ouch", bow_lesson()),
      ann.delete("/lessons/ouch"),
    ]
    expect replies.all(reply => reply.status() == 403)
  })
}

test "a direction is up or down, and leads to a number" {
  with_winding_game(() => {
    (dee, to_12) = (admin(), damage_topic().put("to", 12))
    for bad in [
      to_12.put("direction", "sideways"),
      to_12.put("direction", "Up"),
      to_12.put("direction", 1),
      damage_topic().put("direction", "up"),
      damage_topic().raw("to", "null").put("direction", "down"),
    ] {
      refused = put_lesson(dee, "hits", lesson_on("bow", bad))
      expect refused.status() == 400 and refused.text_at("field") == "topic.direction"
    }

    expect dee.get("/lessons/hits").status() == 404
    save_lesson(dee, "hits", lesson_on("bow", to_12.put("direction", "up")))
    expect dee.get("/lessons/hits").json_at("topic")
      == `{"type":"rebalanced","value":"damage","to":12,"direction":"up"}`
  })
}

fn blames(reply: Reply, field: Str, feature: Str) -> Bool {
  reply.status() == 409
    and reply.text_at("error") == "unlisted_mention"
    and reply.text_at("field") == field
    and reply.text_at("message").contains(feature)
}

test "a lesson that names a feature, by any name that it has had, must list it" {
  with_winding_game(() => {
    (dee, in_body) = (admin(), basics("glider").put("body", "Replaces the Jetpack."))
    in_both = in_body.put("title", "After the rocket pack")
    expect blames(put_lesson(dee, "gliding", in_body), "body", "jetpack")
    expect blames(put_lesson(dee, "gliding", in_both), "title", "jetpack")
    expect dee.get("/lessons/gliding").status() == 404

    save_lesson(dee, "gliding", in_body.put("mentions", ["jetpack"]))
    save_lesson(dee, "gliding", in_both.put("mentions", ["jetpack"]))
    save_lesson(dee, "gliding", basics("glider").put("body", "Mind your elbow."))
  })
}

test "a name doesn't count where it's part of a listed feature's name" {
  with_winding_game(() => {
    dee = admin()
    save_lesson(dee, "burning", basics("firebow").put("body", "The Fire Bow burns."))
    comparison = basics("firebow").put("body", "The Fire Bow outranges the Bow.")
    expect blames(put_lesson(dee, "burning", comparison), "body", "bow")
    save_lesson(dee, "burning", comparison.put("mentions", ["bow"]))
  })
}

test "a name is found in any ASCII case, but not with other spacing, apostrophes or accents" {
  with_server(() => {
    dee = admin()
    publish(dee, [
      `{"type":"add","feature":"glider","name":"Glider"}`,
      `{"type":"add","feature":"hook","name":"Grappling Hook"}`,
      `{"type":"add","feature":"mark","name":"Hunter's Mark"}`,
      `{"type":"add","feature":"epee","name":"Épée"}`,
    ])

    gliding = basics("glider").put("title", "T")
    for (body, id) in [("grappling hook", "hook"), ("Hunter's Mark", "mark"), ("Épée", "epee")] {
      expect blames(put_lesson(dee, "gliding", gliding.put("body", body)), "body", id)
    }

    for body in ["Grappling\nHook", "Hunter’s Mark", "épée"] {
      save_lesson(dee, "gliding", gliding.put("body", body))
    }
  })
}
