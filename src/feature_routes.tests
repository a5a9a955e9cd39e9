import server/scenarios
import ./scenes { sign_up, with_game }

test "a player pages through today's features, and sees none that has left" with scenarios {
  with_game(() => {
    ann = sign_up("ann")
    first = ann.get("/features?limit=2")
    expect first.int_at("items.size") == 2
    expect first.json_at("items.1")
      == `{"id":"bow","name":"Longbow","values":{"damage":15.5},"for_everyone":false}`

    second = ann.get("/features?limit=2&from={first.text_at("next")}")
    expect second.int_at("items.size") == 1 and second.text_at("items.0.id") == "glider"
    expect second.json_at("next") == "null"
  })
}

test "the changes since she left are the net ones" with scenarios {
  with_game(() => {
    listed = sign_up("ann").get("/changes?last_played=2026-02-01")
    expect listed.int_at("items.size") == 3
    expect listed.json_at("items.0")
      == `{"feature":"bow","name":"Longbow","change":{"type":"altered","renamed_from":"Bow",`
        + `"values":{"damage":{"from":10,"to":15.5}}},"absorbed":[]}`
    expect listed.json_at("items.1")
      == `{"feature":"glider","name":"Glider","change":{"type":"added","values":{}},"absorbed":[]}`
    expect listed.json_at("items.2")
      == `{"feature":"sling","name":"Sling","change":{"type":"removed"},"absorbed":[]}`
  })
}

test "a release on the day that she last played counts as missed" with scenarios {
  with_game(() => {
    ann = sign_up("ann")
    expect not ann.get("/changes?last_played=2026-05-01").contains("jetpack")
    expect ann.get("/changes?last_played=2026-05-02").contains("jetpack")
    expect ann.get("/changes?last_release=2").contains("jetpack")
    expect ann.get("/changes?last_release=3").int_at("items.size") == 0
    expect ann.get("/changes?last_played=1999-01-01").text_at("items.0.change.type") == "added"
    for query in [
      "", "last_release=4", "last_release=-1", "last_played=2027-03-02",
      "last_release=1&last_played=2026-02-01",
    ] {
      expect ann.get("/changes?{query}").status() == 400
    }
  })
}
