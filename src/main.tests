// The tests that try every route of the real server, to check that it keeps customers apart and
// breaks no rule. The scenes for each subject are in scenes/.
import server/access_test { Customer }
import server/request_search
import server/scenarios { anonymous }
import server/two_worlds
import ./replies { Edit, Route, move }
import ./samples { hourly, old_server, record_of }
import ./scenes/steps { log_in, rehearse, retire, sign_up, store, strict_rules, try_store }

pub fn with_server(scenario: fn()) {
  scenarios.run(main, settings: ["ADMIN_NAME=boss", "ADMIN_PASSWORD=boss password"], scenario)
}

// The tests below find each route by themselves, starting from the requests that are sent here.
fn set_up_customer(name: Str) -> Customer {
  (owner, spare, boss) = (sign_up(name), log_in(name), log_in("boss"))
  retire(boss, "12:00")
  _ = boss.put("/rules", strict_rules)
  store(boss, "{name}.test", name, [hourly("www.{name}.test", old_server)])
  _ = owner.get("/domains/{name}.test")
  _ = rehearse(owner, :domain("{name}.test"), [move("www.{name}.test", "11:00")])
  _ = rehearse(owner, :domain("{name}.test"), [Edit { remove: "www.{name}.test" }])
  for route in [Route.domain("{name}.test"), :joint] {
    edits = [move("www.{name}.test", "11:00")]
    _ = rehearse(owner, route, edits, ignore: ["{name}.test", "www.{name}.test"])
  }

  _ = rehearse(owner, :joint, [move("www.{name}.test", "11:00")], owner: name)
  Customer {
    people: [owner],
    staff: [boss],
    staff_only: [
      "PUT DELETE /retirements/:address",
      "PUT DELETE /domains/:domain",
      "PUT /rules",
      "/staff/:name",
    ],
    leavers: [(spare, spare.new_request("POST", "/logout", ""))],
  }
}

test "nobody else can tell that Ann has a domain" with scenarios {
  set_time_limit(120s)
  two_worlds.run(with_server, worlds => {
    (boss, ann, bo) = (log_in("boss"), sign_up("ann"), set_up_customer("bo").people[0])
    _ = worlds.secretly(
      owner: ann,
      outsiders: [bo, anonymous()],
      () => try_store(boss, "ann.test", "ann", [hourly("www.ann.test", old_server)]),
    )
  })
}

test "an alias into Ann's domain shows nothing of her other names" with scenarios {
  set_time_limit(120s)
  two_worlds.run(with_server, worlds => {
    (boss, ann, bo) = (log_in("boss"), sign_up("ann"), sign_up("bo"))
    store(boss, "bo.test", "bo", [hourly("www.bo.test", "www.ann.test")])
    www = hourly("www.ann.test", old_server)
    _ = worlds.secretly_either(
      owner: ann,
      outsiders: [bo, anonymous()],
      () => try_store(boss, "ann.test", "ann", [www]),
      () => try_store(boss, "ann.test", "ann", [
        www,
        record_of("secret.ann.test", 60, "192.0.2.9"),
      ]),
    )

    expect rehearse(bo, :domain("bo.test")).contains("192.0.2.1")
  })
}

test "part of a deleted domain shows nothing of the rest of it" with scenarios {
  set_time_limit(120s)
  two_worlds.run(with_server, worlds => {
    (boss, ann, bo) = (log_in("boss"), sign_up("ann"), sign_up("bo"))
    shop = hourly("shop.ann.test", old_server)
    _ = worlds.secretly_either(
      owner: ann,
      outsiders: [bo, anonymous()],
      () => try_store(boss, "ann.test", "ann", [shop]),
      () => try_store(boss, "ann.test", "ann", [
        shop,
        record_of("secret.ann.test", 60, "192.0.2.9"),
      ]),
    )

    expect ann.get("/domains/ann.test").status() == 200
    _ = boss.delete("/domains/ann.test")
    store(boss, "shop.ann.test", "bo", [])
    expect rehearse(bo, :domain("shop.ann.test")).contains("192.0.2.1")
  })
}

test "each route keeps customers apart" with scenarios {
  set_time_limit(5m)
  access_test.run(with_server, set_up_customer, [
    :shared("GET /retirements"),
    :shared("GET /rules"),
  ])
}

test "no sequence of requests breaks a rule" (seed: request_search.Seed) with scenarios {
  request_search.run(with_server, seed, set_up_customer)
}
