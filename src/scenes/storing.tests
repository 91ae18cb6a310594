// What staff store: retirement dates, domains and house rules.
import tasks
import server/scenarios { anonymous, kill, start }
import ../main { with_server }
import ../samples { hourly, new_server, old_server, record_of }
import ./steps { log_in, noon, retire, sign_up, strict_rules, try_store }

test "staff set a retirement date, which survives a crash" with scenarios {
  with_server(() => {
    boss = log_in("boss")
    expect sign_up("ann").put("/retirements/192.0.2.1", noon).status() == 403
    expect boss.put("/retirements/192.0.2.1", noon).status() == 201

    kill()
    start([])
    again = boss.put("/retirements/::ffff:192.0.2.1", noon)
    expect again.status() == 200 and again.text_at("address") == "192.0.2.1"
  })
}

test "customers see the retirement dates, a page at a time, until one is canceled" with scenarios {
  with_server(() => {
    (boss, ann) = (log_in("boss"), sign_up("ann"))
    for last in 1..=3 { retire(boss, "12:00", "192.0.2.{last}") }
    first = ann.get("/retirements?limit=2")
    expect first.int_at("retirements.size") == 2
    rest = ann.get("/retirements?from={first.text_at("next")}")
    expect rest.text_at("retirements.0.address") == "192.0.2.3" and rest.json_at("next") == "null"

    expect ann.delete("/retirements/192.0.2.1").status() == 403
    expect boss.delete("/retirements/192.0.2.1").status() == 204
    expect boss.delete("/retirements/192.0.2.1").status() == 404
    expect ann.get("/retirements").int_at("retirements.size") == 2
    expect anonymous().get("/retirements").status() == 401
  })
}

test "a domain is shown to its owner and to staff, and survives a crash" with scenarios {
  with_server(() => {
    (boss, ann, bo) = (log_in("boss"), sign_up("ann"), sign_up("bo"))
    expect try_store(ann, "ann.test", "ann", [hourly("www.ann.test", old_server)]).status() == 403
    expect try_store(boss, "ann.test", "ann", [hourly("www.ann.test", old_server)]).status() == 201
    expect try_store(boss, "ann.test", "ann", [hourly("www.ann.test", new_server)]).status() == 200
    expect try_store(boss, "host.test", none, []).status() == 201

    kill()
    start([])
    expect ann.get("/domains/ANN.test.").body
      == `{"domain":"ann.test","owner":"ann",`
        + `"missing_ttl":300,"records":[{"name":"www.ann.test","ttl":3600,"addresses":["192.0.2.2"]}]}`
    expect boss.get("/domains/ann.test").status() == 200
    expect bo.get("/domains/ann.test").status() == 404
    expect bo.get("/domains/host.test").status() == 404
    expect ann.get("/domains").json_at("domains") == `["ann.test"]`
    expect bo.get("/domains").json_at("domains") == "[]"
    expect boss.get("/domains").json_at("domains") == `["ann.test","host.test"]`

    expect ann.delete("/domains/ann.test").status() == 403
    expect boss.delete("/domains/ann.test").status() == 204
    expect ann.get("/domains/ann.test").status() == 404
  })
}

test "a domain that makes no sense is refused" with scenarios {
  with_server(() => {
    (boss, www) = (log_in("boss"), record_of("www.a.test", 60, "192.0.2.1"))
    expect try_store(boss, "a.test", "nobody", []).text_at("field") == "owner"
    expect try_store(boss, "b.test", none, [www]).text_at("field") == "records[0].name"
    expect try_store(boss, "a.test", none, [www, www]).text_at("field") == "records[1].name"
    expect try_store(boss, "*.test", none, []).status() == 404
    expect boss.get("/domains").json_at("domains") == "[]"
  })
}

test "of two domains that would nest, only the first is stored" with scenarios {
  with_server(() => {
    (boss, domains) = (log_in("boss"), ["a.test", "shop.eu.a.test"])
    statuses = simulate(
      only: [],
      () => tasks.map_index(2, i => try_store(boss, domains[i], none, []).status()),
    )
    expect statuses.sorted() == [201, 409]
  })
}

test "whatever fails, a domain that was acknowledged is kept" with scenarios {
  with_server(() => {
    boss = log_in("boss")
    replies = simulate(() => tasks.map_index(2, i => try_store(boss, "site{i}.test", none, [])))
    for i, reply in replies {
      if reply.end is :status(201) { expect boss.get("/domains/site{i}.test").status() == 200 }
    }
  })
}

test "staff set the house rules, which customers can read after a crash" with scenarios {
  with_server(() => {
    (boss, ann) = (log_in("boss"), sign_up("ann"))
    expect ann.get("/rules").int_at("min_ttl") == 60
    expect ann.put("/rules", strict_rules).status() == 403
    expect boss.put("/rules", `{"min_ttl":5}`).status() == 400
    expect boss.put("/rules", strict_rules.replace("3600", "299")).status() == 400
    expect boss.put("/rules", strict_rules).status() == 200

    kill()
    start([])
    expect ann.get("/rules").body == strict_rules
  })
}
