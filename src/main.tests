// Tests of the whole server, which find each route by themselves.
import server/access_test { Customer }
import server/request_search
import server/scenarios { day, wait }
import ./scenes { admin, log_in, sign_up, with_server }

with scenarios

// Creates one player, and sends a working request to each route that needs an example.
fn set_up_customer(name: Str) -> Customer {
  (player, dee) = (sign_up(name), admin())
  _ = dee.post("/releases", `{"name":"Launch","date":"2026-01-01"}`)
  Customer { people: [player], staff: [dee], staff_only: ["/releases/*"] }
}

test "each route keeps players apart" {
  set_time_limit(5m)
  access_test.run(with_server, set_up_customer)
}

test "no sequence of requests breaks a rule" (seed: request_search.Seed) {
  request_search.run(with_server, seed, set_up_customer)
}

test "an old session needs the password to delete the account" {
  with_server(() => {
    ann = sign_up("ann")
    wait(day)
    expect ann.delete("/me").status() == 403
    expect ann.call("DELETE", "/me", `{"password":"ann password"}`).status() == 204
  })
}
