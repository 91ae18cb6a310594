// The answers that visitors still have after staff replace a record or delete a domain.
import server/scenarios { TestClient, kill, start, wait }
import ../main { with_server }
import ../replies { edit_of }
import ../samples { hourly, new_server, old_server, record_of }
import ./steps { joint_report_for, log_in, rehearse, retire, set_clock, sign_up, store, try_store }

test "an answer that staff replaced counts for its full lifetime" with scenarios {
  with_server(() => {
    (boss, ann) = (log_in("boss"), sign_up("ann"))
    retire(boss, "10:30")
    store(boss, "a.test", "ann", [hourly("a.test", old_server)])
    set_clock("10:00:00.1")
    store(boss, "a.test", "ann", [record_of("a.test", 60, new_server)], missing_ttl: 60)

    set_clock("10:05")
    report = rehearse(ann, :domain("a.test"))
    expect report.text_at("verdict") == "unsafe"
    expect report.text_at("problems.0.kind") == "retired_server"
    expect report.text_at("problems.0.from") == "2027-03-01T10:30:00.000Z"
    expect report.text_at("problems.0.until").starts_with("2027-03-01T11:00:00")
  })
}

test "an answer that staff replaced in another domain still counts, even after a crash"
    with scenarios {
  with_server(() => {
    (boss, ann, _) = (log_in("boss"), sign_up("ann"), sign_up("bo"))
    store(boss, "ann.test", "ann", [hourly("www.ann.test", "www.bo.test")])
    store(boss, "bo.test", "bo", [hourly("www.bo.test", old_server)])
    retire(boss, "09:30")
    store(boss, "bo.test", "bo", [hourly("www.bo.test", new_server)])

    kill()
    start([])
    wait(55m)
    report = rehearse(ann, :domain("ann.test"))
    expect report.text_at("verdict") == "unsafe"
    expect report.json_at("problems.0.via") == `["www.bo.test"]`

    wait(5m)
    expect rehearse(ann, :domain("ann.test")).text_at("verdict") == "safe"
  })
}

test "deleting a domain and storing it again doesn't hide its old answers" with scenarios {
  (pause, verdict) = each((59m, "unsafe"), (61m, "safe"))
  with_server(() => {
    (boss, ann) = (log_in("boss"), sign_up("ann"))
    store(boss, "ann.test", "ann", [hourly("www.ann.test", old_server)])
    store(boss, "other.test", none, [])
    retire(boss, "09:00")
    expect boss.delete("/domains/ann.test").status() == 204

    wait(pause)
    expect boss.delete("/domains/other.test").status() == 204
    expect try_store(boss, "ann.test", "ann", [hourly("www.ann.test", new_server)]).status() == 201
    expect rehearse(ann, :domain("ann.test")).text_at("verdict") == verdict
  })
}

// Stores a domain with one record on a server that retires at 09:01, and deletes it just after
// 09:00.
fn store_and_delete(boss: TestClient, domain: Str, name: Str) {
  retire(boss, "09:01")
  expect try_store(boss, domain, none, [hourly(name, old_server)]).status() == 201
  expect boss.delete("/domains/{domain}").status() == 204
}

test "a deleted domain's answers count for one lifetime, in any domain that takes its names"
    with scenarios {
  (deleted, old_name, stored, shown_as) = each(
    ("a.test", "shop.a.test", "shop.a.test", "shop.a.test"),
    ("a.test", "old.shop.a.test", "shop.a.test", "old.shop.a.test"),
    ("a.test", "*.a.test", "shop.a.test", "*.shop.a.test"),
    ("shop.a.test", "shop.a.test", "a.test", "shop.a.test"),
    ("x.eu.a.test", "*.x.eu.a.test", "a.test", "*.x.eu.a.test"),
    ("a.test", "shop.a.test", "a.test", "shop.a.test"),
  )
  with_server(() => {
    (boss, ann) = (log_in("boss"), sign_up("ann"))
    store_and_delete(boss, deleted, old_name)
    wait(30m)
    store(boss, stored, "ann", [hourly("shop.a.test", new_server)])

    kill()
    start([])
    report = rehearse(ann, :domain(stored))
    expect report.text_at("verdict") == "unsafe"
    expect report.text_at("problems.0.name") == shown_as
    expect report.text_at("problems.0.until").starts_with("2027-03-01T10:00:")

    wait(31m)
    expect rehearse(ann, :domain(stored)).text_at("verdict") == "safe"
  })
}

test "an alias into a deleted domain can still meet its old answers" with scenarios {
  with_server(() => {
    (boss, ann) = (log_in("boss"), sign_up("ann"))
    store(boss, "ann.test", "ann", [hourly("www.ann.test", "www.gone.test")])
    store_and_delete(boss, "gone.test", "www.gone.test")
    expect rehearse(ann, :domain("ann.test")).text_at("verdict") == "unsafe"

    wait(61m)
    expect rehearse(ann, :domain("ann.test")).text_at("verdict") == "unverified"
  })
}

test "a deleted domain's names aren't shown once its answers are forgotten" with scenarios {
  with_server(() => {
    (boss, ann) = (log_in("boss"), sign_up("ann"))
    store_and_delete(boss, "a.test", "old.shop.a.test")
    store(boss, "shop.a.test", "ann", [])
    expect rehearse(ann, :domain("shop.a.test")).contains("old.shop")

    wait(61m)
    expect not rehearse(ann, :domain("shop.a.test")).contains("old.shop")
  })
}

test "a domain's next owner isn't shown names that visitors have forgotten" with scenarios {
  is_deleted_first = each(false, true)
  with_server(() => {
    (boss, _, bo) = (log_in("boss"), sign_up("ann"), sign_up("bo"))
    store(boss, "a.test", "ann", [hourly("secret.a.test", "hidden.a.test")])
    if is_deleted_first { _ = boss.delete("/domains/a.test") }
    store(boss, "a.test", "bo", [])
    wait(59m)
    expect rehearse(bo, :domain("a.test")).contains("secret")

    // A long lifetime in the plan doesn't bring them back.
    wait(2m)
    lasting = edit_of(none, "a.test", 86_400, new_server)
    report = rehearse(bo, :domain("a.test"), [lasting])
    expect report.int_at("names.size") == 1 and report.text_at("names.0.name") == "a.test"
  })
}

test "a wildcard's forgotten changes don't get a plan refused after a restart either"
    with scenarios {
  set_time_limit(120s)
  with_server(() => {
    (boss, ann) = (log_in("boss"), sign_up("ann"))
    for i in 0..300 {
      store(boss, "a.test", "ann", [record_of("*.a.test", 5, "192.0.2.{2 + i % 2}")])
    }

    names = List.filled_by(998, i => "h{i}.a.test") + ["a.test", "*.a.test"]
    store(boss, "a.test", "ann", names.map(name => record_of(name, 5, new_server)))
    wait(301s)  // The `missing_ttl` is this domain's longest lifetime.
    kill()
    start([])
    expect rehearse(ann, :domain("a.test")).text_at("verdict") == "safe"
    expect joint_report_for(ann, owner: "ann").verdict == "safe"
  })
}
