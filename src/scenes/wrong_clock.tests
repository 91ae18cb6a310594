// Rehearsing while the server's clock is behind a change that staff have made.
import server/scenarios { TestClient, kill, start }
import ../main { with_server }
import ../replies { edit_of, move }
import ../samples { new_server, old_server, record_of, today }
import ./steps { is_clock_behind, log_in, rehearse, retire, set_clock, sign_up, store }

// Ann's a.test has an alias into host.test, and her b.test has none. 192.0.2.1 has retired.
fn store_alias_to_host(boss: TestClient) {
  retire(boss, "08:00")
  store(boss, "a.test", "ann", [record_of("www.a.test", 60, "web.host.test")], missing_ttl: 60)
  store(boss, "host.test", none, [record_of("web.host.test", 60, new_server)], missing_ttl: 60)
  store(boss, "b.test", "ann", [record_of("b.test", 60, new_server)], missing_ttl: 60)
}

test "a rehearsal is refused while the clock is behind a change that it needs" with scenarios {
  with_server(() => {
    (boss, ann) = (log_in("boss"), sign_up("ann"))
    store_alias_to_host(boss)
    set_clock("11:00")
    store(boss, "host.test", none, [record_of("web.host.test", 60, old_server)], missing_ttl: 60)
    set_clock("10:00")
    drop_alias = [edit_of(none, "www.a.test", 60, new_server)]
    expect is_clock_behind(rehearse(ann, :domain("a.test"), drop_alias))

    kill()
    start([])
    expect is_clock_behind(rehearse(ann, :domain("a.test"), drop_alias))
    expect rehearse(ann, :domain("b.test")).text_at("verdict") == "safe"
    add_alias = edit_of(today("12:00"), "www.b.test", 60, "web.host.test")
    expect is_clock_behind(rehearse(ann, :domain("b.test"), [add_alias]))
    expect is_clock_behind(rehearse(boss, :domain("host.test")))
    expect is_clock_behind(rehearse(boss, :domain("host.test"), [move("www.host.test", "10:30")]))
    expect rehearse(ann, :domain("host.test")).status() == 404

    set_clock("11:00:05.1")
    report = rehearse(ann, :domain("a.test"), drop_alias)
    expect report.text_at("verdict") == "unsafe"
    expect report.text_at("problems.0.kind") == "retired_server"
    expect report.text_at("problems.0.name") == "www.a.test"
    expect report.text_at("problems.0.until").starts_with("2027-03-01T11:01:05")
  })
}

test "a rehearsal is refused while the clock is behind a deletion that it needs" with scenarios {
  with_server(() => {
    (boss, ann) = (log_in("boss"), sign_up("ann"))
    store_alias_to_host(boss)
    set_clock("11:00")
    expect boss.delete("/domains/host.test").status() == 204
    set_clock("10:00")
    expect is_clock_behind(rehearse(ann, :domain("a.test")))
    set_clock("11:00:05.1")
    expect rehearse(ann, :domain("a.test")).text_at("verdict") == "unverified"
  })
}
