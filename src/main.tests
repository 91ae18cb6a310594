// These tests run the real server on a simulated network, disk and clock, which starts just after
// 09:00 UTC on 2027-03-01.
import json
import tasks
import server/access_test { Customer }
import server/request_search
import server/scenarios {
  Reply, TestClient, anonymous, as_user, day, kill, move_clock, start, wait,
}
import server/two_worlds
import ./records { Record }
import ./replies {
  Edit, JointReply, Route, edit_of, edits_at, hours, marks, move, problems_in, verdicts,
}
import ./samples { hourly, new_server, old_server, record_of, today }
import ./scenes/steps {
  is_clock_behind, join_as, joint_report_for, log_in, noon, rehearse, report_for, retire, set_clock,
  sign_up, store, strict_rules, try_store,
}

fn with_server(scenario: fn()) {
  scenarios.run(main, settings: ["ADMIN_NAME=boss", "ADMIN_PASSWORD=boss password"], scenario)
}

test "staff set a retirement date, which survives a crash" with scenarios {
  with_server(() => {
    boss = log_in("boss")
    expect sign_up("ann").put("/retirements/192.0.2.1", noon).status() == 403
    expect boss.put("/retirements/192.0.2.1", noon).status() == 201

    kill()
    start([])
    again = boss.put("/retirements/::ffff:192.0.2.1", noon)
    expect again.status() == 200 and again.text_at("address") == "192.0.2.1"
  })
}

test "customers see the retirement dates, a page at a time, until one is canceled" with scenarios {
  with_server(() => {
    (boss, ann) = (log_in("boss"), sign_up("ann"))
    for last in 1..=3 { retire(boss, "12:00", "192.0.2.{last}") }
    first = ann.get("/retirements?limit=2")
    expect first.int_at("retirements.size") == 2
    rest = ann.get("/retirements?from={first.text_at("next")}")
    expect rest.text_at("retirements.0.address") == "192.0.2.3" and rest.json_at("next") == "null"

    expect ann.delete("/retirements/192.0.2.1").status() == 403
    expect boss.delete("/retirements/192.0.2.1").status() == 204
    expect boss.delete("/retirements/192.0.2.1").status() == 404
    expect ann.get("/retirements").int_at("retirements.size") == 2
    expect anonymous().get("/retirements").status() == 401
  })
}

test "only an admin appoints and dismisses staff" with scenarios {
  with_server(() => {
    (boss, sam, ann) = (log_in("boss"), sign_up("sam"), sign_up("ann"))
    expect ann.put("/staff/ann", "").status() == 403
    expect boss.put("/staff/nobody", "").status() == 404
    expect boss.put("/staff/sam", "").status() == 204
    expect sam.put("/retirements/192.0.2.1", noon).status() == 201
    expect sam.put("/staff/ann", "").status() == 403

    expect boss.delete("/staff/sam").status() == 204
    expect sam.put("/retirements/192.0.2.1", noon).status() == 403
  })
}

test "the only admin can't leave, but staff can" with scenarios {
  with_server(() => {
    (boss, sam) = (log_in("boss"), sign_up("sam"))
    refused = boss.delete("/me")
    expect refused.status() == 409 and refused.text_at("error") == "last_admin"
    expect boss.put("/staff/sam", "").status() == 204
    expect boss.delete("/me").status() == 409
    expect sam.delete("/me").status() == 204
  })
}

fn restart_with_admin(name: Str) {
  kill()
  start(["ADMIN_NAME={name}", "ADMIN_PASSWORD={name} password"])
}

test "if everyone leaves at once, just one admin stays, and can still choose staff" with scenarios {
  more_admins = each(0..3)
  with_server(() => {
    names = ["boss", "al", "bea", "sam"]
    for name in names[1..1 + more_admins] { restart_with_admin(name) }
    people = List.filled_by(names.size, i => {
      if i <= more_admins { log_in(names[i]) } else { sign_up(names[i]) }
    })

    expect people[0].put("/staff/sam", "").status() == 204
    statuses =
      simulate(only: [], () => tasks.map_index(people.size, i => people[i].delete("/me").status()))
    expect statuses.sorted() == [204, 204, 204, 409]

    stayed = people[statuses.find(409) else panic("one was refused")]
    _ = sign_up("cy")
    expect stayed.put("/staff/cy", "").status() == 204
  })
}

test "a domain is shown to its owner and to staff, and survives a crash" with scenarios {
  with_server(() => {
    (boss, ann, bo) = (log_in("boss"), sign_up("ann"), sign_up("bo"))
    expect try_store(ann, "ann.test", "ann", [hourly("www.ann.test", old_server)]).status() == 403
    expect try_store(boss, "ann.test", "ann", [hourly("www.ann.test", old_server)]).status() == 201
    expect try_store(boss, "ann.test", "ann", [hourly("www.ann.test", new_server)]).status() == 200
    expect try_store(boss, "host.test", none, []).status() == 201

    kill()
    start([])
    expect ann.get("/domains/ANN.test.").body
      == `{"domain":"ann.test","owner":"ann",`
        + `"missing_ttl":300,"records":[{"name":"www.ann.test","ttl":3600,"addresses":["192.0.2.2"]}]}`
    expect boss.get("/domains/ann.test").status() == 200
    expect bo.get("/domains/ann.test").status() == 404
    expect bo.get("/domains/host.test").status() == 404
    expect ann.get("/domains").json_at("domains") == `["ann.test"]`
    expect bo.get("/domains").json_at("domains") == "[]"
    expect boss.get("/domains").json_at("domains") == `["ann.test","host.test"]`

    expect ann.delete("/domains/ann.test").status() == 403
    expect boss.delete("/domains/ann.test").status() == 204
    expect ann.get("/domains/ann.test").status() == 404
  })
}

test "a domain that makes no sense is refused" with scenarios {
  with_server(() => {
    (boss, www) = (log_in("boss"), record_of("www.a.test", 60, "192.0.2.1"))
    expect try_store(boss, "a.test", "nobody", []).text_at("field") == "owner"
    expect try_store(boss, "b.test", none, [www]).text_at("field") == "records[0].name"
    expect try_store(boss, "a.test", none, [www, www]).text_at("field") == "records[1].name"
    expect try_store(boss, "*.test", none, []).status() == 404
    expect boss.get("/domains").json_at("domains") == "[]"
  })
}

test "of two domains that would nest, only the first is stored" with scenarios {
  with_server(() => {
    (boss, domains) = (log_in("boss"), ["a.test", "shop.eu.a.test"])
    statuses = simulate(
      only: [],
      () => tasks.map_index(2, i => try_store(boss, domains[i], none, []).status()),
    )
    expect statuses.sorted() == [201, 409]
  })
}

test "whatever fails, a domain that was acknowledged is kept" with scenarios {
  with_server(() => {
    boss = log_in("boss")
    replies = simulate(() => tasks.map_index(2, i => try_store(boss, "site{i}.test", none, [])))
    for i, reply in replies {
      if reply.end is :status(201) { expect boss.get("/domains/site{i}.test").status() == 200 }
    }
  })
}

test "a customer who leaves loses their domain, and its records stay" with scenarios {
  with_server(() => {
    (boss, ann) = (log_in("boss"), sign_up("ann"))
    store(boss, "ann.test", "ann", [hourly("www.ann.test", old_server)])
    expect ann.delete("/me").status() == 204
    wait(1m)
    expect ann.get("/domains/ann.test").status() == 401
    expect join_as("ann").status() == 409
    kept = boss.get("/domains/ann.test")
    expect kept.int_at("records.size") == 1 and not kept.contains("owner")
  })
}

test "nobody can sign up under a closed account's name, even after a crash" with scenarios {
  with_server(() => {
    (boss, ann) = (log_in("boss"), sign_up("ann"))
    www = record_of("www.a.test", 60, "192.0.2.2")
    store(boss, "a.test", "ann", [www])
    expect ann.delete("/me").status() == 204

    kill()
    start([])
    for name in ["ann", "ANN"] {
      refused = join_as(name)
      expect refused.status() == 409 and refused.text_at("error") == "taken"
    }

    expect join_as("anna").status() == 200
    given = try_store(boss, "a.test", "ann", [www])
    expect given.status() == 400 and given.text_at("field") == "owner"
    kept = boss.get("/domains/a.test")
    expect kept.int_at("records.size") == 1 and not kept.contains("owner")
  })
}

test "a new admin can't have a closed account's name either" with scenarios {
  with_server(() => {
    expect sign_up("ann").delete("/me").status() == 204
    restart_with_admin("Ann")
    expect try_store(log_in("boss"), "a.test", "ann", []).status() == 400
  })
}

// Each row has three ways to write one letter, or what might be taken for it.
const spellings: [[Str; 3]; 5] = [
  ["a", "A", "á"],
  ["é", "É", "e\u{301}"],
  ["σ", "Σ", "ς"],
  ["ß", "ẞ", "ss"],
  ["i", "I", "İ"],
]

test "a closed account keeps just the names that it had while it was open" with scenarios {
  set_time_limit(120s)
  ways = spellings[each(0..5)]
  (first, second) = (ways[each(0..3)], ways[each(0..3)])
  with_server(() => {
    expect join_as("open-{first}").status() == 200
    expect as_user("leaver").with_login(join_as("closed-{first}")).delete("/me").status() == 204
    move_clock(day * 4000)

    (in_use, closed) = (join_as("open-{second}"), join_as("closed-{second}"))
    expect closed.status() == in_use.status()
    if in_use.status() != 200 { expect closed.body == in_use.body }
  })
}

test "whatever fails, a name is never free while its account is being closed" with scenarios {
  with_server(() => {
    ann = sign_up("ann")
    replies = simulate(() => tasks.map_index(2, i => {
      if i == 0 { ann.delete("/me") } else { join_as("Ann") }
    }))

    expect replies[1].end is not :status(200)
    expect join_as("ann").status() == 409
  })
}

test "staff set the house rules, which customers can read after a crash" with scenarios {
  with_server(() => {
    (boss, ann) = (log_in("boss"), sign_up("ann"))
    expect ann.get("/rules").int_at("min_ttl") == 60
    expect ann.put("/rules", strict_rules).status() == 403
    expect boss.put("/rules", `{"min_ttl":5}`).status() == 400
    expect boss.put("/rules", strict_rules.replace("3600", "299")).status() == 400
    expect boss.put("/rules", strict_rules).status() == 200

    kill()
    start([])
    expect ann.get("/rules").body == strict_rules
  })
}

test "a rehearsal shows old and new answers, and changes nothing" with scenarios {
  with_server(() => {
    (boss, ann) = (log_in("boss"), sign_up("ann"))
    before = try_store(boss, "ann.test", "ann", [hourly("www.ann.test", old_server)]).body
    retire(boss, "12:00")

    report = rehearse(ann, :domain("ann.test"), [move("www.ann.test", "11:00")])
    expect report.text_at("verdict") == "safe" and report.json_at("problems") == "[]"
    expect report.text_at("settled_at") == "2027-03-01T12:00:00.000Z"
    expect report.text_at("names.1.name") == "www.ann.test"
    expect report.text_at("names.1.destinations.0.address") == "192.0.2.1"
    expect report.text_at("names.1.destinations.0.until") == "2027-03-01T12:00:00.000Z"
    expect report.json_at("names.1.destinations.1")
      == `{"kind":"address","address":"192.0.2.2","via":[],"from":"2027-03-01T11:00:00.000Z"}`

    late = rehearse(ann, :domain("ann.test"), [move("www.ann.test", "11:30")])
    expect late.text_at("verdict") == "unsafe"
    expect late.text_at("problems.0.kind") == "retired_server"
    expect late.text_at("problems.0.from") == "2027-03-01T12:00:00.000Z"
    expect late.text_at("problems.0.until") == "2027-03-01T12:30:00.000Z"
    expect ann.get("/domains/ann.test").body == before
  })
}

test "every retirement date counts, each for its own server" with scenarios {
  with_server(() => {
    (boss, ann) = (log_in("boss"), sign_up("ann"))
    store(boss, "ann.test", "ann", [
      hourly("www.ann.test", "192.0.2.1 192.0.2.2 192.0.2.3 2001:db8::1"),
    ])
    for (address, hour) in [("192.0.2.1", 13), ("::ffff:192.0.2.3", 11), ("2001:DB8:0::1", 12)] {
      retire(boss, "{hour}:00", address)
    }

    report = rehearse(ann, :domain("ann.test"))
    found = List.filled_by(report.int_at("problems.size"), i => {
      "{report.text_at("problems.{i}.address")} {report.text_at("problems.{i}.from")[11..16]}"
    })

    expect found.join(", ") == "192.0.2.1 13:00, 192.0.2.3 11:00, 2001:db8::1 12:00"
  })
}

test "safer timings can be sent back as a plan" with scenarios {
  with_server(() => {
    (boss, ann) = (log_in("boss"), sign_up("ann"))
    store(boss, "ann.test", "ann", [hourly("www.ann.test", old_server)])
    retire(boss, "12:00")
    late = rehearse(ann, :domain("ann.test"), [move("www.ann.test", "11:30")])
    expect late.text_at("safer_timings.edits.0.at") == "2027-03-01T10:30:00.000Z"
    expect late.text_at("safer_timings.settled_at") == "2027-03-01T11:31:00.000Z"

    offer =
      json.decode<replies.Reply>(late.body).safer_timings else panic("no timings were offered")
    again = rehearse(ann, :domain("ann.test"), offer.edits)
    expect again.text_at("verdict") == "safe" and not again.contains("safer_timings")
  })
}

test "customers rehearse only their own domains, and only while they're theirs" with scenarios {
  with_server(() => {
    (boss, ann, bo) = (log_in("boss"), sign_up("ann"), sign_up("bo"))
    store(boss, "ann.test", "ann", [hourly("www.ann.test", old_server)])
    store(boss, "bo.test", "bo", [hourly("www.bo.test", old_server)])
    edits = [move("www.ann.test", "11:00")]
    expect rehearse(anonymous(), :domain("ann.test"), edits).status() == 401
    expect rehearse(bo, :domain("ann.test"), edits).status() == 404
    expect rehearse(bo, :domain("ann.test"), edits).body
      == rehearse(bo, :domain("unknown.test"), edits).body
    expect rehearse(bo, :domain("bo.test"), edits).text_at("error") == "other_domain"
    expect rehearse(boss, :domain("ann.test"), edits).status() == 200

    store(boss, "ann.test", "bo", [])
    expect rehearse(ann, :domain("ann.test"), edits).status() == 404
    expect rehearse(bo, :domain("ann.test"), edits).status() == 200
  })
}

test "an answer that staff replaced counts for its full lifetime" with scenarios {
  with_server(() => {
    (boss, ann) = (log_in("boss"), sign_up("ann"))
    retire(boss, "10:30")
    store(boss, "a.test", "ann", [hourly("a.test", old_server)])
    set_clock("10:00:00.1")
    store(boss, "a.test", "ann", [record_of("a.test", 60, new_server)], missing_ttl: 60)

    set_clock("10:05")
    report = rehearse(ann, :domain("a.test"))
    expect report.text_at("verdict") == "unsafe"
    expect report.text_at("problems.0.kind") == "retired_server"
    expect report.text_at("problems.0.from") == "2027-03-01T10:30:00.000Z"
    expect report.text_at("problems.0.until").starts_with("2027-03-01T11:00:00")
  })
}

test "an answer that staff replaced in another domain still counts, even after a crash"
    with scenarios {
  with_server(() => {
    (boss, ann, _) = (log_in("boss"), sign_up("ann"), sign_up("bo"))
    store(boss, "ann.test", "ann", [hourly("www.ann.test", "www.bo.test")])
    store(boss, "bo.test", "bo", [hourly("www.bo.test", old_server)])
    retire(boss, "09:30")
    store(boss, "bo.test", "bo", [hourly("www.bo.test", new_server)])

    kill()
    start([])
    wait(55m)
    report = rehearse(ann, :domain("ann.test"))
    expect report.text_at("verdict") == "unsafe"
    expect report.json_at("problems.0.via") == `["www.bo.test"]`

    wait(5m)
    expect rehearse(ann, :domain("ann.test")).text_at("verdict") == "safe"
  })
}

test "deleting a domain and storing it again doesn't hide its old answers" with scenarios {
  (pause, verdict) = each((59m, "unsafe"), (61m, "safe"))
  with_server(() => {
    (boss, ann) = (log_in("boss"), sign_up("ann"))
    store(boss, "ann.test", "ann", [hourly("www.ann.test", old_server)])
    store(boss, "other.test", none, [])
    retire(boss, "09:00")
    expect boss.delete("/domains/ann.test").status() == 204

    wait(pause)
    expect boss.delete("/domains/other.test").status() == 204
    expect try_store(boss, "ann.test", "ann", [hourly("www.ann.test", new_server)]).status() == 201
    expect rehearse(ann, :domain("ann.test")).text_at("verdict") == verdict
  })
}

// Stores a domain with one record on a server that retires at 09:01, and deletes it just after
// 09:00.
fn store_and_delete(boss: TestClient, domain: Str, name: Str) {
  retire(boss, "09:01")
  expect try_store(boss, domain, none, [hourly(name, old_server)]).status() == 201
  expect boss.delete("/domains/{domain}").status() == 204
}

test "a deleted domain's answers count for one lifetime, in any domain that takes its names"
    with scenarios {
  (deleted, old_name, stored, shown_as) = each(
    ("a.test", "shop.a.test", "shop.a.test", "shop.a.test"),
    ("a.test", "old.shop.a.test", "shop.a.test", "old.shop.a.test"),
    ("a.test", "*.a.test", "shop.a.test", "*.shop.a.test"),
    ("shop.a.test", "shop.a.test", "a.test", "shop.a.test"),
    ("x.eu.a.test", "*.x.eu.a.test", "a.test", "*.x.eu.a.test"),
    ("a.test", "shop.a.test", "a.test", "shop.a.test"),
  )
  with_server(() => {
    (boss, ann) = (log_in("boss"), sign_up("ann"))
    store_and_delete(boss, deleted, old_name)
    wait(30m)
    store(boss, stored, "ann", [hourly("shop.a.test", new_server)])

    kill()
    start([])
    report = rehearse(ann, :domain(stored))
    expect report.text_at("verdict") == "unsafe"
    expect report.text_at("problems.0.name") == shown_as
    expect report.text_at("problems.0.until").starts_with("2027-03-01T10:00:")

    wait(31m)
    expect rehearse(ann, :domain(stored)).text_at("verdict") == "safe"
  })
}

test "an alias into a deleted domain can still meet its old answers" with scenarios {
  with_server(() => {
    (boss, ann) = (log_in("boss"), sign_up("ann"))
    store(boss, "ann.test", "ann", [hourly("www.ann.test", "www.gone.test")])
    store_and_delete(boss, "gone.test", "www.gone.test")
    expect rehearse(ann, :domain("ann.test")).text_at("verdict") == "unsafe"

    wait(61m)
    expect rehearse(ann, :domain("ann.test")).text_at("verdict") == "unverified"
  })
}

test "a deleted domain's names aren't shown once its answers are forgotten" with scenarios {
  with_server(() => {
    (boss, ann) = (log_in("boss"), sign_up("ann"))
    store_and_delete(boss, "a.test", "old.shop.a.test")
    store(boss, "shop.a.test", "ann", [])
    expect rehearse(ann, :domain("shop.a.test")).contains("old.shop")

    wait(61m)
    expect not rehearse(ann, :domain("shop.a.test")).contains("old.shop")
  })
}

test "a domain's next owner isn't shown names that visitors have forgotten" with scenarios {
  is_deleted_first = each(false, true)
  with_server(() => {
    (boss, _, bo) = (log_in("boss"), sign_up("ann"), sign_up("bo"))
    store(boss, "a.test", "ann", [hourly("secret.a.test", "hidden.a.test")])
    if is_deleted_first { _ = boss.delete("/domains/a.test") }
    store(boss, "a.test", "bo", [])
    wait(59m)
    expect rehearse(bo, :domain("a.test")).contains("secret")

    // A long lifetime in the plan doesn't bring them back.
    wait(2m)
    lasting = edit_of(none, "a.test", 86_400, new_server)
    report = rehearse(bo, :domain("a.test"), [lasting])
    expect report.int_at("names.size") == 1 and report.text_at("names.0.name") == "a.test"
  })
}

test "a wildcard's forgotten changes don't get a plan refused after a restart either"
    with scenarios {
  set_time_limit(120s)
  with_server(() => {
    (boss, ann) = (log_in("boss"), sign_up("ann"))
    for i in 0..300 {
      store(boss, "a.test", "ann", [record_of("*.a.test", 5, "192.0.2.{2 + i % 2}")])
    }

    names = List.filled_by(998, i => "h{i}.a.test") + ["a.test", "*.a.test"]
    store(boss, "a.test", "ann", names.map(name => record_of(name, 5, new_server)))
    wait(301s)  // The `missing_ttl` is this domain's longest lifetime.
    kill()
    start([])
    expect rehearse(ann, :domain("a.test")).text_at("verdict") == "safe"
    expect joint_report_for(ann, owner: "ann").verdict == "safe"
  })
}

// Ann's a.test has an alias into host.test, and her b.test has none. 192.0.2.1 has retired.
fn store_alias_to_host(boss: TestClient) {
  retire(boss, "08:00")
  store(boss, "a.test", "ann", [record_of("www.a.test", 60, "web.host.test")], missing_ttl: 60)
  store(boss, "host.test", none, [record_of("web.host.test", 60, new_server)], missing_ttl: 60)
  store(boss, "b.test", "ann", [record_of("b.test", 60, new_server)], missing_ttl: 60)
}

test "a rehearsal is refused while the clock is behind a change that it needs" with scenarios {
  with_server(() => {
    (boss, ann) = (log_in("boss"), sign_up("ann"))
    store_alias_to_host(boss)
    set_clock("11:00")
    store(boss, "host.test", none, [record_of("web.host.test", 60, old_server)], missing_ttl: 60)
    set_clock("10:00")
    drop_alias = [edit_of(none, "www.a.test", 60, new_server)]
    expect is_clock_behind(rehearse(ann, :domain("a.test"), drop_alias))

    kill()
    start([])
    expect is_clock_behind(rehearse(ann, :domain("a.test"), drop_alias))
    expect rehearse(ann, :domain("b.test")).text_at("verdict") == "safe"
    add_alias = edit_of(today("12:00"), "www.b.test", 60, "web.host.test")
    expect is_clock_behind(rehearse(ann, :domain("b.test"), [add_alias]))
    expect is_clock_behind(rehearse(boss, :domain("host.test")))
    expect is_clock_behind(rehearse(boss, :domain("host.test"), [move("www.host.test", "10:30")]))
    expect rehearse(ann, :domain("host.test")).status() == 404

    set_clock("11:00:05.1")
    report = rehearse(ann, :domain("a.test"), drop_alias)
    expect report.text_at("verdict") == "unsafe"
    expect report.text_at("problems.0.kind") == "retired_server"
    expect report.text_at("problems.0.name") == "www.a.test"
    expect report.text_at("problems.0.until").starts_with("2027-03-01T11:01:05")
  })
}

test "a rehearsal is refused while the clock is behind a deletion that it needs" with scenarios {
  with_server(() => {
    (boss, ann) = (log_in("boss"), sign_up("ann"))
    store_alias_to_host(boss)
    set_clock("11:00")
    expect boss.delete("/domains/host.test").status() == 204
    set_clock("10:00")
    expect is_clock_behind(rehearse(ann, :domain("a.test")))
    set_clock("11:00:05.1")
    expect rehearse(ann, :domain("a.test")).text_at("verdict") == "unverified"
  })
}

test "a rehearsal uses the stored house rules" with scenarios {
  with_server(() => {
    (boss, ann) = (log_in("boss"), sign_up("ann"))
    store(boss, "ann.test", "ann", [hourly("www.ann.test", old_server)])
    edits = [edit_of(none, "ann.test", 300, "10.0.0.1")]
    expect rehearse(ann, :domain("ann.test"), edits).text_at("verdict") == "safe"
    _ = boss.put("/rules", strict_rules)
    expect rehearse(ann, :domain("ann.test"), edits).text_at("problems.0.kind")
      == "address_forbidden"
  })
}

test "a bad edit is refused, with its place and the reason" with scenarios {
  with_server(() => {
    (boss, ann) = (log_in("boss"), sign_up("ann"))
    store(boss, "ann.test", "ann", [hourly("www.ann.test", old_server)])
    for (bad, code) in [
      (Edit {}, "no_change"),
      (move("www.ann.test", "08:00"), "in_the_past"),
      (move("www.ann.test", "11:00"), "same_time"),
      (Edit { remove: "shop.ann.test" }, "nothing_to_remove"),
    ] {
      refused = rehearse(ann, :domain("ann.test"), [move("www.ann.test", "11:00"), bad])
      expect refused.status() == 400 and refused.text_at("error") == code
      expect refused.text_at("field") == "edits[1]"
    }
  })
}

test "a rehearsal sees all of a change that staff make at the same time, or none" with scenarios {
  with_server(() => {
    (boss, ann) = (log_in("boss"), sign_up("ann"))
    store(boss, "ann.test", "ann", [])
    records = ["ann.test", "www.ann.test"].map(name => record_of(name, 60, "192.0.2.2"))
    replies = simulate(only: [], () => tasks.map_index(2, i => {
      if i == 0 {
        rehearse(ann, :domain("ann.test"))
      } else {
        try_store(boss, "ann.test", "ann", records)
      }
    }))

    expect replies.all(reply => reply.status() == 200)
    expect replies[0].body.count("192.0.2.2") is 0 | 2
  })
}

test "nobody else can tell that Ann has a domain" with scenarios {
  set_time_limit(120s)
  two_worlds.run(with_server, worlds => {
    (boss, ann, bo) = (log_in("boss"), sign_up("ann"), set_up_customer("bo").people[0])
    _ = worlds.secretly(
      owner: ann,
      outsiders: [bo, anonymous()],
      () => try_store(boss, "ann.test", "ann", [hourly("www.ann.test", old_server)]),
    )
  })
}

test "an alias into Ann's domain shows nothing of her other names" with scenarios {
  set_time_limit(120s)
  two_worlds.run(with_server, worlds => {
    (boss, ann, bo) = (log_in("boss"), sign_up("ann"), sign_up("bo"))
    store(boss, "bo.test", "bo", [hourly("www.bo.test", "www.ann.test")])
    www = hourly("www.ann.test", old_server)
    _ = worlds.secretly_either(
      owner: ann,
      outsiders: [bo, anonymous()],
      () => try_store(boss, "ann.test", "ann", [www]),
      () => try_store(boss, "ann.test", "ann", [
        www,
        record_of("secret.ann.test", 60, "192.0.2.9"),
      ]),
    )

    expect rehearse(bo, :domain("bo.test")).contains("192.0.2.1")
  })
}

test "part of a deleted domain shows nothing of the rest of it" with scenarios {
  set_time_limit(120s)
  two_worlds.run(with_server, worlds => {
    (boss, ann, bo) = (log_in("boss"), sign_up("ann"), sign_up("bo"))
    shop = hourly("shop.ann.test", old_server)
    _ = worlds.secretly_either(
      owner: ann,
      outsiders: [bo, anonymous()],
      () => try_store(boss, "ann.test", "ann", [shop]),
      () => try_store(boss, "ann.test", "ann", [
        shop,
        record_of("secret.ann.test", 60, "192.0.2.9"),
      ]),
    )

    expect ann.get("/domains/ann.test").status() == 200
    _ = boss.delete("/domains/ann.test")
    store(boss, "shop.ann.test", "bo", [])
    expect rehearse(bo, :domain("shop.ann.test")).contains("192.0.2.1")
  })
}

test "a session that has ended can't open a domain" with scenarios {
  with_server(() => {
    (boss, ann) = (log_in("boss"), sign_up("ann"))
    store(boss, "ann.test", "ann", [hourly("www.ann.test", old_server)])
    expect rehearse(ann, :domain("ann.test")).status() == 200
    _ = ann.post("/logout", "")
    expect rehearse(ann, :domain("ann.test")).status() == 401
    expect ann.get("/domains/ann.test").status() == 401
  })
}

test "an old session needs the password to delete the account" with scenarios {
  with_server(() => {
    ann = sign_up("ann")
    wait(day)
    expect ann.delete("/me").status() == 403
    expect ann.call("DELETE", "/me", `{"password":"ann password"}`).status() == 204
  })
}

// Stores domains that point at each other at 07:00, and returns the admin and Ann at 09:00.
fn store_linked_domains() -> (TestClient, TestClient) {
  set_clock("07:00")
  (boss, ann, _) = (log_in("boss"), sign_up("ann"), sign_up("bob"))
  store(boss, "a.test", "ann", [hourly("a.test", old_server), hourly("app.a.test", new_server)])
  store_b(boss)
  store(boss, "c.test", "ann", [hourly("c.test", old_server)])
  store(boss, "x.test", "bob", [hourly("www.x.test", "app.a.test")])
  set_clock("09:00")
  (boss, ann)
}

fn store_b(boss: TestClient) {
  records = [
    hourly("b.test", old_server),
    hourly("www.b.test", "a.test"),
    hourly("shop.b.test", "app.a.test"),
  ]
  store(boss, "b.test", "ann", records)
}

fn remove_app() -> List<Edit> { edits_at("10:00", [("app.a.test", "")]) }

test "two domains move together, and `owner` shows the one that was forgotten" with scenarios {
  with_server(() => {
    (boss, ann) = store_linked_domains()
    retire(boss, "12:00")
    before = ann.get("/domains/a.test").body
    edits = edits_at("10:00", [("a.test", new_server), ("b.test", new_server)])
    reply = joint_report_for(ann, edits)
    expect verdicts(reply) == "safe: a.test* safe, b.test* safe"
    expect reply.settled_at == today("11:00")
    www = reply.domains[1].names[2]
    expect www.name == "www.b.test"
    expect www.destinations.map(it => "{it.address else ""} {hours(it.from, it.until)}")
      == ["192.0.2.1 09:00-11:00", "192.0.2.2 10:00-"]

    whole = joint_report_for(ann, edits, owner: "ann")
    expect verdicts(whole) == "unsafe: a.test* safe, b.test* safe, c.test unsafe"
    expect problems_in(whole) == ["retired_server c.test 12:00-"] and whole.safer_timings is none
    expect ann.get("/domains/a.test").body == before
  })
}

test "a late move of two domains is offered shorter lifetimes in both" with scenarios {
  with_server(() => {
    (boss, ann) = store_linked_domains()
    retire(boss, "12:00")
    edits = edits_at("11:30", [("a.test", new_server), ("b.test", new_server)])
    reply = joint_report_for(ann, edits)
    expect reply.verdict == "unsafe"
      and problems_in(reply) == [
        "retired_server a.test 12:00-12:30",
        "retired_server b.test 12:00-12:30",
        "retired_server www.b.test > a.test 12:00-12:30",
      ]

    cuts = ["a.test", "b.test"].map(name => edit_of(today("10:30"), name, 60, old_server))
    expect reply.safer_timings?.edits == cuts + edits
    expect joint_report_for(ann, cuts + edits).verdict == "safe"
  })
}

test "a removal shows the domains that it breaks, if the caller may open them" with scenarios {
  with_server(() => {
    (boss, ann) = store_linked_domains()
    reply = joint_report_for(ann, remove_app())
    expect verdicts(reply) == "unsafe: a.test* safe, b.test unsafe"
    expect problems_in(reply)
      == ["goes_missing app.a.test 10:00-", "dead_end shop.b.test > app.a.test 10:00-"]
    sent = rehearse(ann, :joint, remove_app())
    expect not sent.contains("c.test") and not sent.contains("x.test")

    for_staff = joint_report_for(boss, remove_app())
    expect verdicts(for_staff) == "unsafe: a.test* safe, b.test unsafe, x.test unsafe"
    expect problems_in(for_staff).last() == "dead_end www.x.test > app.a.test 10:00-"
    expect rehearse(ann, :domain("a.test"), remove_app()).text_at("verdict") == "safe"
  })
}

test "an alias moves to a new name in another domain, before the old name goes" with scenarios {
  with_server(() => {
    (_, ann) = store_linked_domains()
    changes = [("web.a.test", new_server), ("shop.b.test", "web.a.test"), ("app.a.test", "")]
    reply = joint_report_for(ann, edits_at("10:00", changes))
    expect reply.verdict == "unsafe"
      and problems_in(reply)[1..] == [
        "dead_end shop.b.test > app.a.test 10:00-11:00",
        "dead_end shop.b.test > web.a.test 10:00-10:05",
      ]

    offer = reply.safer_timings else panic("no timings were offered")
    expect offer.edits.map(it => it.time()) == ["10:00", "10:05", "11:05"].map(today)
    expect offer.verdict == "safe" and joint_report_for(ann, offer.edits).verdict == "safe"
  })
}

test "edits to two domains can make a loop between them" with scenarios {
  with_server(() => {
    (_, ann) = store_linked_domains()
    reply =
      joint_report_for(ann, edits_at("10:00", [("p.a.test", "p.c.test"), ("p.c.test", "p.a.test")]))
    expect verdicts(reply) == "unsafe: a.test* unsafe, b.test safe, c.test* unsafe"
    expect reply.safer_timings is none
    expect problems_in(reply).filter(it => it.starts_with("alias_loop")) == [
      "alias_loop p.a.test > p.c.test > p.a.test 10:00-",
      "alias_loop p.c.test > p.a.test > p.c.test 10:00-",
    ]
  })
}

test "a chain through someone else's domain counts until it's forgotten" with scenarios {
  with_server(() => {
    (boss, ann) = store_linked_domains()
    store(boss, "c.test", "ann", [hourly("c.test", old_server), hourly("go.c.test", "www.x.test")])
    reply = joint_report_for(ann, remove_app())
    expect verdicts(reply) == "unsafe: a.test* safe, b.test unsafe, c.test unsafe"
    expect problems_in(reply).last() == "dead_end go.c.test > www.x.test > app.a.test 10:00-"

    set_clock("09:30:00.1")
    store(boss, "c.test", "ann", [hourly("c.test", old_server)])
    set_clock("09:35")
    expect problems_in(joint_report_for(ann, remove_app())).last()
      == "dead_end go.c.test > www.x.test > app.a.test 10:00-10:30"
  })
}

test "someone else's domain is refused just as one that isn't stored" with scenarios {
  with_server(() => {
    (boss, ann) = store_linked_domains()
    refusals = ["nope.x.test", "www.x.test", "nope.z.test"].map(name => {
      rehearse(ann, :joint, edits_at("10:00", [("b.test", new_server), (name, "")]))
    })

    expect refusals[0].text_at("error") == "other_domain"
    expect refusals[0].text_at("field") == "edits[1]"
    expect refusals.all(it => it.status() == 400 and it.body == refusals[0].body)
    expect rehearse(boss, :joint, edits_at("10:00", [("www.x.test", "")])).status() == 200
    expect rehearse(boss, :joint, edits_at("10:00", [("z.test", "")])).text_at("error")
      == "other_domain"
  })
}

test "a joint plan's edits are counted as they were sent, whichever domains they're in"
    with scenarios {
  with_server(() => {
    (_, ann) = store_linked_domains()
    good = edits_at("11:00", [("b.test", new_server), ("a.test", new_server)])
    for (bad, code) in [
      (Edit { at: today("10:00") }, "no_change"),
      (edit_of(today("08:00"), "b.test", 0, ""), "in_the_past"),
      (edit_of(today("11:00"), "b.test", 0, ""), "same_time"),
      (edit_of(today("10:00"), "nope.c.test", 0, ""), "nothing_to_remove"),
    ] {
      refused = rehearse(ann, :joint, good + [bad])
      expect refused.status() == 400 and refused.text_at("error") == code
      expect refused.text_at("field") == "edits[2]"
    }

    many = List.filled_by(
      501,
      i => edit_of(today("10:00"), "n{i}.{["a", "b"][i % 2]}.test", 60, new_server),
    )
    expect rehearse(ann, :joint, many[..500]).status() == 200
    expect rehearse(ann, :joint, many).text_at("error") == "too_many"
  })
}

test "only staff give someone else as the `owner`" with scenarios {
  with_server(() => {
    (boss, ann) = store_linked_domains()
    expect rehearse(anonymous(), :joint, owner: "ann").status() == 401
    nulls = ann.post("/rehearse", `{"edits":[],"owner":null}`)
    for empty in [rehearse(ann, :joint), nulls, boss.post("/rehearse", "\{}")] {
      expect empty.status() == 400 and empty.text_at("field") == "edits"
    }

    forbidden = rehearse(ann, :joint, owner: "bob")
    expect forbidden.status() == 403
    expect verdicts(joint_report_for(boss, owner: "bob")) == "safe: x.test safe"
    expect verdicts(joint_report_for(boss, owner: "boss")) == "safe: "
    expect ann.post("/rehearse", `{"owner":"ANN"}`).int_at("domains.size") == 3

    expect log_in("bob").delete("/me").status() == 204
    unknown_names: List<Text> = ["bob", "nobody", "", "(none)", "x".repeat(100_000)]
    for unknown in unknown_names {
      expect rehearse(ann, :joint, owner: unknown).body == forbidden.body
      refused = rehearse(boss, :joint, owner: unknown)
      expect refused.status() == 400 and refused.text_at("field") == "owner"
    }
  })
}

test "a joint rehearsal waits for the clock only if a covered domain needs it to" with scenarios {
  with_server(() => {
    (boss, ann) = store_linked_domains()
    set_clock("09:30")
    store(boss, "x.test", "bob", [hourly("www.x.test", "app.a.test")])
    set_clock("09:00")
    expect joint_report_for(ann, remove_app()).verdict == "unsafe"
    expect is_clock_behind(rehearse(boss, :joint, remove_app()))
    expect rehearse(ann, :joint, edits_at("10:00", [("www.x.test", "")])).status() == 400

    set_clock("09:30")
    store_b(boss)
    set_clock("09:00")
    expect is_clock_behind(rehearse(ann, :joint, remove_app()))
    expect joint_report_for(ann, [move("c.test", "10:00")]).verdict == "safe"
  })
}

test "edits with no time are all made at once, even just after staff's change" with scenarios {
  with_server(() => {
    (boss, ann) = store_linked_domains()
    set_clock("09:00:00.5")
    store_b(boss)
    set_clock("09:00")
    reply = rehearse(ann, :joint, [Edit { remove: "c.test" }, Edit { remove: "b.test" }])
    for i in 0..2 {
      expect reply.text_at("domains.{i}.problems.0.from") == reply.text_at("from")
    }
  })
}

test "a joint rehearsal sees all of a change that staff make at the same time, or none"
    with scenarios {
  with_server(() => {
    (boss, ann) = store_linked_domains()
    bobs: List<Record> = [hourly("secret.b.test", "app.a.test")]
    replies = simulate(only: [], () => tasks.map_index(2, i => {
      if i == 0 {
        rehearse(ann, :joint, remove_app(), owner: "ann")
      } else {
        try_store(boss, "b.test", "bob", bobs)
      }
    }))

    expect replies.all(reply => reply.status() == 200) and not replies[0].contains("secret")
    expect verdicts(json.decode<JointReply>(replies[0].body)) is "safe: a.test* safe, c.test safe"
      | "unsafe: a.test* safe, b.test unsafe, c.test safe"
  })
}

// Stores domains with leftovers at 07:00, and returns Ann at 09:00. `more` goes in a.test.
fn store_leftovers(more: List<Record> = []) -> TestClient {
  set_clock("07:00")
  (boss, ann, _) = (log_in("boss"), sign_up("ann"), sign_up("bob"))
  retire(boss, "12:00")
  store(
    boss,
    "a.test",
    "ann",
    more + [
      hourly("a.test", old_server),
      hourly("www.a.test", "a.test"),
      hourly("tmp.a.test", new_server),
      hourly("blog.a.test", "gone.a.test"),
    ],
  )
  store(boss, "b.test", "ann", [
    hourly("www.b.test", "a.test"),
    hourly("p.b.test", "q.b.test"),
    hourly("q.b.test", "p.b.test"),
  ])
  store(boss, "x.test", "bob", [hourly("www.x.test", "gone.x.test")])
  set_clock("09:00:00.1")
  ann
}

fn move_a(time: Str) -> List<Edit> { [move("a.test", time)] }

// Returns a rehearsal's JSON without the time of its start, which differs with each request.
fn timeless(reply: Reply) -> Text { reply.body.replace(reply.text_at("from"), "") }

const ignored_blog = "dead_end blog.a.test 09:00- ignored=true"

test "an ignored leftover is still shown, but doesn't make a plan unsafe" with scenarios {
  with_server(() => {
    ann = store_leftovers()
    sent = rehearse(ann, :domain("a.test"), move_a("10:00"), ignore: ["Blog.A.test."])
    reply = json.decode_strict<replies.Reply>(sent.body)
    expect reply.verdict == "safe" and marks(reply.problems) == [ignored_blog]
    expect reply.problems[0].verdict == "unsafe"

    for nothing in [none, some(List<Text>())] {
      plain = rehearse(ann, :domain("a.test"), move_a("10:00"), ignore: nothing)
      expect timeless(plain)
        == timeless(sent).replace(`"safe"`, `"unsafe"`).replace(`,"ignored":true`, "")
    }
  })
}

test "an ignored leftover doesn't take away the safer timings" with scenarios {
  with_server(() => {
    ann = store_leftovers()
    reply = report_for(ann, "a.test", move_a("11:30"), ignore: ["blog.a.test"])
    expect reply.verdict == "unsafe"
      and marks(reply.problems) == [
        "retired_server a.test 12:00-12:30",
        ignored_blog,
        "retired_server www.a.test 12:00-12:30",
      ]

    offer = reply.safer_timings else panic("no timings were offered")
    expect offer.edits == [edit_of(today("10:30"), "a.test", 60, old_server)] + move_a("11:30")
    expect offer.verdict == "safe"
      and report_for(ann, "a.test", offer.edits, ignore: ["blog.a.test"]).verdict == "safe"
    expect report_for(ann, "a.test", offer.edits, ignore: []).verdict == "unsafe"
  })
}

test "ignoring a name doesn't excuse those below it, or those that lead through it" with scenarios {
  with_server(() => {
    ann = store_leftovers([hourly("news.a.test", "blog.a.test")])
    one = report_for(ann, "a.test", move_a("10:00"), ignore: ["blog.a.test"])
    expect one.verdict == "unsafe"
    expect marks(one.problems) == [ignored_blog, "dead_end news.a.test 09:00-"]
    both = report_for(ann, "a.test", move_a("10:00"), ignore: ["blog.a.test", "news.a.test"])
    expect both.verdict == "safe"

    others =
      report_for(ann, "a.test", move_a("10:00"), ignore: ["gone.a.test", "*.a.test", "a.test"])
    expect others.verdict == "unsafe" and others.problems.all(it => it.ignored is none)
  })
}

test "a wildcard's problems are ignored only under that very wildcard" with scenarios {
  with_server(() => {
    ann = store_leftovers([hourly("*.old.a.test", "gone.a.test")])
    others = report_for(ann, "a.test", move_a("10:00"), ignore: [
      "blog.a.test", "x.old.a.test", "*.a.test",
    ])
    expect marks(others.problems) == ["dead_end *.old.a.test 09:00-", ignored_blog]
    itself = report_for(ann, "a.test", move_a("10:00"), ignore: ["blog.a.test", "*.old.a.test"])
    expect itself.verdict == "safe"
  })
}

test "a gap can be ignored, and a name that goes missing is marked too" with scenarios {
  with_server(() => {
    (ann, ignore) = (store_leftovers(), ["blog.a.test", "tmp.a.test"].map<Text>(name => name))
    removal = move_a("10:00") + edits_at("10:00", [("tmp.a.test", "")])
    reply = report_for(ann, "a.test", removal + [move("tmp.a.test", "10:10")], ignore)
    expect reply.verdict == "safe" and reply.safer_timings is none
    expect marks(reply.problems) == [ignored_blog, "gap tmp.a.test 10:00-10:15 ignored=true"]
    expect marks(report_for(ann, "a.test", removal, ignore).problems)
      == [ignored_blog, "goes_missing tmp.a.test 10:00- ignored=true"]
  })
}

test "a house rule, or an alias to the outside, can't be ignored" with scenarios {
  (name, ttl, to, kind, verdict) = each(
    ("tmp.a.test", 30, new_server, "ttl_out_of_range", "unsafe"),
    ("tmp.a.test", 3600, "cdn.example", "outside", "unverified"),
  )
  with_server(() => {
    edits = move_a("10:00") + [edit_of(today("10:00"), name, ttl, to)]
    reply = report_for(store_leftovers(), "a.test", edits, ignore: ["blog.a.test", name])
    expect reply.verdict == verdict
    expect marks(reply.problems) == [ignored_blog, "{kind} {name} 10:00-"]
  })
}

test "a retired server can't be ignored" with scenarios {
  with_server(() => {
    (ann, edits) = (store_leftovers(), move_a("11:30"))
    reply = report_for(ann, "a.test", edits, ignore: ["blog.a.test", "a.test", "www.a.test"])
    expect reply.verdict == "unsafe"
    expect marks(reply.problems)
      == marks(report_for(ann, "a.test", edits, ignore: ["blog.a.test"]).problems)
    expect reply.safer_timings?.verdict == "safe"
  })
}

const leftovers: List<Text> = ["blog.a.test", "p.b.test", "q.b.test"]

test "a joint plan ignores leftovers in any domain that it covers" with scenarios {
  with_server(() => {
    ann = store_leftovers()
    expect verdicts(joint_report_for(ann, move_a("10:00"), ignore: ["blog.a.test"]))
      == "unsafe: a.test* safe, b.test unsafe"

    reply = joint_report_for(ann, move_a("10:00"), ignore: leftovers)
    expect verdicts(reply) == "safe: a.test* safe, b.test safe"
    expect marks(reply.domains[1].problems)
      == ["alias_loop p.b.test 09:00- ignored=true", "alias_loop q.b.test 09:00- ignored=true"]

    offer = joint_report_for(ann, move_a("11:30"), ignore: leftovers).safer_timings
    expect offer
      == report_for(ann, "a.test", move_a("11:30"), ignore: ["blog.a.test"]).safer_timings
    expect joint_report_for(ann, offer?.edits else [], ignore: leftovers).verdict == "safe"
  })
}

test "a joint plan can't ignore a retired server" with scenarios {
  with_server(() => {
    ignore = leftovers + ["a.test", "www.a.test", "www.b.test"]
    expect verdicts(joint_report_for(store_leftovers(), move_a("11:30"), ignore: ignore))
      == "unsafe: a.test* unsafe, b.test unsafe"
  })
}

test "only a plan for one domain can ignore a loop or a dead end of its own making" with scenarios {
  (name, to, problem) = each(
    ("tmp.a.test", "gone.a.test", "dead_end tmp.a.test 10:00-"),
    ("tmp.a.test", "tmp.a.test", "alias_loop tmp.a.test 10:00-"),
    ("tmp.a.test", "blog.a.test", "dead_end tmp.a.test 10:00-"),
    ("blog.a.test", "lost.a.test", "dead_end blog.a.test 10:00-"),
  )
  with_server(() => {
    (ann, edits) = (store_leftovers(), move_a("10:00") + edits_at("10:00", [(name, to)]))
    ignore = leftovers + ["tmp.a.test"]
    reply = joint_report_for(ann, edits, ignore: ignore)
    expect verdicts(reply) == "unsafe: a.test* unsafe, b.test safe"
    expect marks(reply.domains[0].problems.filter(it => it.ignored is none)) == [problem]
    expect report_for(ann, "a.test", edits, ignore).verdict == "safe"
  })
}

test "a joint plan can ignore a leftover that it keeps, mends or removes" with scenarios {
  change = each(("blog.a.test", "gone.a.test"), ("gone.a.test", new_server), ("blog.a.test", ""))
  with_server(() => {
    edits = move_a("10:00") + edits_at("10:00", [change])
    expect joint_report_for(store_leftovers(), edits, ignore: leftovers).verdict == "safe"
  })
}

test "names that are repeated, have no problem or aren't covered change nothing" with scenarios {
  route = each(Route.domain("a.test"), Route.joint)
  with_server(() => {
    ann = store_leftovers()
    alone = timeless(rehearse(ann, route, move_a("10:00"), ignore: ["blog.a.test"]))
    more: List<Text> = ["blog.a.test", "blog.a.test", "www.x.test", "nope.z.test"]
    expect timeless(rehearse(ann, route, move_a("10:00"), ignore: more)) == alone

    hundred = more + List.filled_by(96, i => "n{i}.a.test")
    expect timeless(rehearse(ann, route, move_a("10:00"), ignore: hundred)) == alone
  })
}

test "a malformed name to ignore is refused, and so are more than 100" with scenarios {
  route = each(Route.domain("a.test"), Route.joint)
  with_server(() => {
    ann = store_leftovers()
    malformed = rehearse(ann, route, move_a("10:00"), ignore: ["blog.a.test", "not a name"])
    expect malformed.status() == 400 and malformed.text_at("field") == "ignore[1]"

    too_many = rehearse(ann, route, move_a("10:00"), ignore: List.filled(101, "blog.a.test"))
    expect too_many.status() == 400 and too_many.text_at("field") == "ignore"
  })
}

// The tests below find each route by themselves, starting from the requests that are sent here.
fn set_up_customer(name: Str) -> Customer {
  (owner, spare, boss) = (sign_up(name), log_in(name), log_in("boss"))
  retire(boss, "12:00")
  _ = boss.put("/rules", strict_rules)
  store(boss, "{name}.test", name, [hourly("www.{name}.test", old_server)])
  _ = owner.get("/domains/{name}.test")
  _ = rehearse(owner, :domain("{name}.test"), [move("www.{name}.test", "11:00")])
  _ = rehearse(owner, :domain("{name}.test"), [Edit { remove: "www.{name}.test" }])
  for route in [Route.domain("{name}.test"), :joint] {
    edits = [move("www.{name}.test", "11:00")]
    _ = rehearse(owner, route, edits, ignore: ["{name}.test", "www.{name}.test"])
  }

  _ = rehearse(owner, :joint, [move("www.{name}.test", "11:00")], owner: name)
  Customer {
    people: [owner],
    staff: [boss],
    staff_only: [
      "PUT DELETE /retirements/:address",
      "PUT DELETE /domains/:domain",
      "PUT /rules",
      "/staff/:name",
    ],
    leavers: [(spare, spare.new_request("POST", "/logout", ""))],
  }
}

test "each route keeps customers apart" with scenarios {
  set_time_limit(5m)
  access_test.run(with_server, set_up_customer, [
    :shared("GET /retirements"),
    :shared("GET /rules"),
  ])
}

test "no sequence of requests breaks a rule" (seed: request_search.Seed) with scenarios {
  request_search.run(with_server, seed, set_up_customer)
}
