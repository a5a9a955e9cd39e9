import json
import server/scenarios { anonymous, as_user }
import ./scenes { admin, release, sign_up, with_server }

test "only the admin appoints and dismisses designers" with scenarios {
  with_server(() => {
    (dee, ann, bo) = (admin(), sign_up("ann"), sign_up("bo"))
    expect ann.put("/designers/ann", "").status() == 403
    expect dee.put("/designers/ann", "").status() == 204
    expect release(ann, "2026-01-01", []).status() == 201

    expect ann.put("/designers/bo", "").status() == 403 and bo.get("/report").status() == 403
    expect dee.put("/designers/nobody", "").status() == 404
    expect dee.delete("/designers/dee").status() == 403

    expect dee.delete("/designers/ann").status() == 204
    expect release(ann, "2026-01-01", []).status() == 403
  })
}

test "the admin is told why a member who goes by an email address can't be appointed"
    with scenarios {
  with_server(() => {
    ann = sign_up("ann@studio.example")
    refused = admin().put("/designers/ann@studio.example", "")
    expect refused.status() == 409 and refused.text_at("error") == "unconfirmed_address"
    expect ann.get("/report").status() == 403
  })
}

const odd_parts = ["", "B", "É", " ", ".", "..", "/", "\\", "%41", "+", "?", "#", "@", "@b.example"]

test "whatever name a member joins by, she can be appointed, or the admin is told why not"
    with scenarios {
  set_time_limit(120s)
  name = "{each(odd_parts)}ann{each(odd_parts)}"
  with_server(() => {
    details = json.object().put("name", name).put("password", "a long password")
    joined = anonymous().post("/join", details.finish())
    if joined.status() == 400 { return }

    (dee, ann) = (admin(), as_user("ann").with_login(joined))
    path = "/designers/{joined.text_at("name").percent_encode()}"
    appointed = dee.put(path, "")
    if appointed.status() == 204 {
      expect ann.get("/report").status() == 200 and dee.delete(path).status() == 204
    } else {
      expect name.has('@') and appointed.text_at("error") == "unconfirmed_address"
    }

    expect ann.get("/report").status() == 403
  })
}
