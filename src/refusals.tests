// Spoils one field of a request that works, and checks that the refusal names that field.
import json
import server/scenarios
import ./scenes { admin, basics, save_lesson, with_game }

with scenarios

// The object whose fields are spoiled is `part`. It goes in place of the * in `body`, and `prefix`
// is its path there.
data Sample { method: Text, path: Text, part: Text, body: Text = "*", prefix: Text = "" }

fn change(part: Str) -> Sample {
  body = `{"name":"Update","date":"2027-01-01","changes":[*]}`
  Sample { method: "POST", path: "/releases", part, body, prefix: "changes[0]." }
}

const samples: List<Sample> = [
  change(`{"type":"add","feature":"net","name":"Net","values":{},"for_everyone":true}`),
  change(`{"type":"rename","feature":"bow","name":"Bow"}`),
  change(`{"type":"rebalance","feature":"bow","values":{"damage":1}}`),
  change(`{"type":"merge","feature":"bow","into":"glider"}`),
  change(`{"type":"remove","feature":"bow"}`),
  Sample { method: "POST", path: "/releases", part: `{"name":"Update","date":"2027-01-01"}` },
  Sample {
    method: "PUT",
    path: "/lessons/archery",
    part: `{"feature":"bow","topic":{"type":"basics"},"title":"T","body":"B","needs":[],`
      + `"mentions":[]}`,
  },
  Sample {
    method: "PUT",
    path: "/lessons/archery",
    part: `{"type":"merged","into":"bow"}`,
    body: `{"feature":"sling","topic":*,"title":"T","body":"B"}`,
    prefix: "topic.",
  },
  Sample {
    method: "PUT",
    path: "/lessons/archery",
    part: `{"type":"rebalanced","value":"damage","to":12,"direction":"up"}`,
    body: `{"feature":"bow","topic":*,"title":"T","body":"B"}`,
    prefix: "topic.",
  },
  Sample { method: "POST", path: "/tours", part: `{"last_release":1,"owns":[],"wants":[]}` },
  Sample { method: "POST", path: "/tours", part: `{"last_played":"2026-02-01","budget":3}` },
]

// Each of these is well formed for some field, so that the game's own checks get to refuse it.
fn spoilers() -> List<Text> {
  ids: List<Text> = [`"axe"`, `"jetpack"`, `"unheard-of"`, `"archery"`]
  values = json.encode(Map.of(List.filled_by(51, i => "v{i}"), id => (id, 1)))
  ids + ids.map(id => "[{id}]") + [values, `"2020-01-01"`, `"2072-01-01"`, "99", `""`]
}

fn Sample.send(self, designer: scenarios.TestClient, part: json.Tree) -> scenarios.Reply {
  designer.call(@method, @path, @body.replace("*", json.encode(part)))
}

test "a refusal names the field that's at fault" {
  set_time_limit(120s)
  sample = each(samples)
  good = json.decode<json.Tree>(sample.part)
  field = each(json.decode<Map<Text, json.Tree>>(sample.part).keys().filter(name => name != "type"))
  spoiler = each(spoilers())
  with_game(() => {
    dee = admin()
    save_lesson(dee, "archery", basics("bow"))
    var spoiled = copy good
    expect spoiled.put(field, json.decode<json.Tree>(spoiler))
    reply = sample.send(dee, spoiled)
    if reply.status() >= 400 {
      expect reply.text_at("field").starts_with(sample.prefix + field)
      expect sample.send(dee, good).status() < 300
    }
  })
}
