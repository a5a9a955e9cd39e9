import server/scenarios
import ./scenes { sign_up, with_game }

test "a player pages through today's features, and sees none that has left" with scenarios {
  with_game(() => {
    ann = sign_up("ann")
    first = ann.get("/features?limit=2")
    expect first.int_at("items.size") == 2
    expect first.json_at("items.1")
      == `{"id":"bow","name":"Longbow","values":{"damage":15.5},"for_everyone":false}`

    second = ann.get("/features?limit=2&from={first.text_at("next")}")
    expect second.int_at("items.size") == 1 and second.text_at("items.0.id") == "glider"
    expect second.json_at("next") == "null"
  })
}
