import server/scenarios
import ./scenes { admin, release, sign_up, with_server }

test "only the admin appoints and dismisses designers" with scenarios {
  with_server(() => {
    (dee, ann, bo) = (admin(), sign_up("ann"), sign_up("bo"))
    expect ann.put("/designers/ann", "").status() == 403
    expect dee.put("/designers/ann", "").status() == 204
    expect release(ann, "2026-01-01", []).status() == 201

    expect ann.put("/designers/bo", "").status() == 403 and bo.get("/report").status() == 403
    expect dee.put("/designers/nobody", "").status() == 404
    expect dee.delete("/designers/dee").status() == 403

    expect dee.delete("/designers/ann").status() == 204
    expect release(ann, "2026-01-01", []).status() == 403
  })
}

test "the admin is told why a member who goes by an email address can't be appointed"
    with scenarios {
  with_server(() => {
    ann = sign_up("ann@studio.example")
    refused = admin().put("/designers/ann@studio.example", "")
    expect refused.status() == 409 and refused.text_at("error") == "unconfirmed_address"
    expect ann.get("/report").status() == 403
  })
}
