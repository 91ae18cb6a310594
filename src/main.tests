// These tests run the real server on a simulated network, disk and clock, which starts just after
// 09:00 UTC on 2027-03-01.
import server/access_test { Customer }
import server/request_search
import server/scenarios { TestClient, anonymous, as_user, day, kill, start, wait }

fn with_server(scenario: fn()) {
  scenarios.run(main, settings: ["ADMIN_NAME=boss", "ADMIN_PASSWORD=boss password"], scenario)
}

fn sign_up(name: Str) -> TestClient {
  as_user(name).with_login(anonymous().post("/join", "name={name}&password={name}+password", :form))
}

fn log_in(name: Str) -> TestClient {
  as_user(name)
    .with_login(anonymous().post("/login", "name={name}&password={name}+password", :form))
}

const noon = `{"retires_at":"2027-03-01T12:00:00Z"}`

test "staff set a retirement date, which survives a crash" with scenarios {
  with_server(() => {
    boss = log_in("boss")
    expect sign_up("ann").put("/retirements/192.0.2.1", noon).status() == 403
    expect boss.put("/retirements/192.0.2.1", noon).status() == 201

    kill()
    start([])
    again = boss.put("/retirements/::ffff:192.0.2.1", noon)
    expect again.status() == 200 and again.text_at("address") == "192.0.2.1"
  })
}

test "customers see the retirement dates, a page at a time, until one is canceled" with scenarios {
  with_server(() => {
    (boss, ann) = (log_in("boss"), sign_up("ann"))
    for last in 1..=3 { _ = boss.put("/retirements/192.0.2.{last}", noon) }
    first = ann.get("/retirements?limit=2")
    expect first.int_at("retirements.size") == 2
    rest = ann.get("/retirements?from={first.text_at("next")}")
    expect rest.text_at("retirements.0.address") == "192.0.2.3" and rest.json_at("next") == "null"

    expect ann.delete("/retirements/192.0.2.1").status() == 403
    expect boss.delete("/retirements/192.0.2.1").status() == 204
    expect boss.delete("/retirements/192.0.2.1").status() == 404
    expect ann.get("/retirements").int_at("retirements.size") == 2
    expect anonymous().get("/retirements").status() == 401
  })
}

test "only an admin appoints and dismisses staff" with scenarios {
  with_server(() => {
    (boss, sam, ann) = (log_in("boss"), sign_up("sam"), sign_up("ann"))
    expect ann.put("/staff/ann", "").status() == 403
    expect boss.put("/staff/nobody", "").status() == 404
    expect boss.put("/staff/sam", "").status() == 204
    expect sam.put("/retirements/192.0.2.1", noon).status() == 201
    expect sam.put("/staff/ann", "").status() == 403

    expect boss.delete("/staff/sam").status() == 204
    expect sam.put("/retirements/192.0.2.1", noon).status() == 403
  })
}

test "an old session needs the password to delete the account" with scenarios {
  with_server(() => {
    ann = sign_up("ann")
    wait(day)
    expect ann.delete("/me").status() == 403
    expect ann.call("DELETE", "/me", `{"password":"ann password"}`).status() == 204
  })
}

// The tests below find each route by themselves, starting from the requests that are sent here.
fn set_up_customer(name: Str) -> Customer {
  (owner, spare, boss) = (sign_up(name), log_in(name), log_in("boss"))
  _ = boss.put("/retirements/192.0.2.1", noon)
  Customer {
    people: [owner],
    staff: [boss],
    staff_only: ["PUT DELETE /retirements/:address", "/staff/:name"],
    leavers: [(spare, spare.new_request("POST", "/logout", ""))],
  }
}

test "each route keeps customers apart" with scenarios {
  set_time_limit(5m)
  access_test.run(with_server, set_up_customer)
}

test "no sequence of requests breaks a rule" (seed: request_search.Seed) with scenarios {
  request_search.run(with_server, seed, set_up_customer)
}
