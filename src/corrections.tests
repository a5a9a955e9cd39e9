// What players and designers see after a feature's mistyped id has been corrected.
import server/scenarios { Reply, TestClient }
import ./scenes {
  admin, basics, finish, labels, publish, put_lesson, save_lesson, sign_up, with_server,
}

with scenarios

const add_typo = `{"type":"add","feature":"lancher","name":"Launcher"}`
const merge_typo = `{"type":"merge","feature":"lancher","into":"launcher"}`
const remove_typo = `{"type":"remove","feature":"lancher"}`

// Release 2 merges the sling into `lancher`. Release 3 adds `launcher`, and makes the correction.
fn with_correction(correction: Str, scene: fn()) {
  with_server(() => {
    dee = admin()
    publish(dee, [
      `{"type":"add","feature":"sling","name":"Sling"}`,
      `{"type":"add","feature":"dart","name":"Dart"}`,
    ])

    publish(dee, [add_typo, `{"type":"merge","feature":"sling","into":"lancher"}`])
    publish(dee, [`{"type":"add","feature":"launcher","name":"Launcher"}`, correction])
    scene()
  })
}

fn check_sling_tour(player: TestClient) {
  turns = finish(player, player.post("/tours", `{"last_release":1,"owns":["sling"]}`))
  expect labels(turns) == "sling launcher" and turns[0].text_at("step.change.into") == "launcher"
  expect turns[1].text_at("step.change.type") == "added"
  expect turns[1].json_at("step.absorbed") == `[{"feature":"sling","name":"Sling"}]`
  expect not turns.any(turn => turn.contains("lancher"))
}

test "a mistyped id that's merged into the right one is shown only to a player who knew it" {
  with_correction(merge_typo, () => {
    ann = sign_up("ann")
    check_sling_tour(ann)

    save_lesson(admin(), "loading", basics("launcher"))
    turns = finish(ann, ann.post("/tours", `{"last_release":2,"owns":["lancher"]}`))
    expect labels(turns) == "lancher loading" and turns[0].text_at("step.change.into") == "launcher"
    expect turns[1].text_at("step.change.type") == "added"
  })
}

test "a mistyped id that was removed can be added again and merged" {
  with_correction(remove_typo, () => {
    publish(admin(), [add_typo, merge_typo])
    check_sling_tour(sign_up("ann"))
  })
}

test "a lesson that names a corrected feature is refused with the right id" {
  with_correction(each(merge_typo, remove_typo), () => {
    (dee, darts) = (admin(), basics("dart").put("body", "Load it into the Launcher."))
    refused = put_lesson(dee, "darts", darts.put("mentions", List<Text>()))
    expect refused.status() == 409 and refused.text_at("error") == "unlisted_mention"
    expect refused.text_at("message").contains("launcher") and not refused.contains("lancher")
    save_lesson(dee, "darts", darts.put("mentions", ["launcher"]))
    save_lesson(dee, "darts", darts.put("mentions", ["lancher"]))
  })
}
