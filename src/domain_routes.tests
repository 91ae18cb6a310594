import server/saved_state
import ./replies { reply_to }
import ./samples { at, name_of, record_of, state_with }
import ./state { staff_role }

fn staff_at(seconds: Int) -> Tx { saved_state.fake_tx("sam", at(seconds), role: staff_role) }

test "a domain keeps at most 20,000 versions of its names" {
  set_time_limit(120s)

  // Each of these has 99 parents of its own, and the domain and its missing_ttl count as two more.
  deep = List.filled_by(199, i => record_of("{"x.".repeat(99)}n{i}.a.test", 60, "192.0.2.1"))
  flat = List.filled_by(99, i => record_of("m{i}.a.test", 60, "192.0.2.1"))
  var fitting = state_with([]), overfull = state_with([])
  put_domain(edit fitting, staff_at(0), name_of("a.test"), "ann", 30, deep + flat[..98])
  expect put_domain(
    edit overfull,
    staff_at(0),
    name_of("a.test"),
    "ann",
    30,
    deep + flat,
  ) fails error.Error { status: 409, .. }
}

test "a domain that an early release deleted counts until it's forgotten" {
  zone = Zone(name_of("a.test"), 30, [record_of("shop.a.test", 3600, "192.0.2.1")])
  var stored = state_with([("192.0.2.1", 0)])
  stored.deleted_domains.put("a.test", DeletedDomain {
    zone: Private(no_owner, zone),
    forgotten_at: at(9000),
  })

  put_domain(edit stored, staff_at(6000), name_of("shop.a.test"), "ann", 30, [])
  expect reply_to(stored, "shop.a.test", at(8999), []).verdict == "unsafe"
  expect reply_to(stored, "shop.a.test", at(9000), []).verdict == "safe"
}

test "the clock has to have reached the last change to a domain that an early release deleted" {
  var zone = Zone(name_of("b.test"), 30, []), stored = state_with([])
  zone.replace(at(100), 30, [record_of("b.test", 60, "192.0.2.1")])
  stored.deleted_domains.put("b.test", DeletedDomain {
    zone: Private(no_owner, zone),
    forgotten_at: at(200),
  })

  alias = record_of("www.a.test", 60, "b.test")
  put_domain(edit stored, staff_at(0), name_of("a.test"), "ann", 30, [alias])
  expect reply_to(stored, "a.test", at(99), []) fails error.Error { status: 409, .. }

  // Visitors may still remember that b.test had no record.
  expect reply_to(stored, "a.test", at(100), []).problems.map(it => it.kind)
    == ["dead_end", "outside"]
}

test "an old alias needs its target's domain only until it's forgotten" {
  var stored = state_with([])
  alias = record_of("www.a.test", 60, "b.test")
  put_domain(edit stored, staff_at(0), name_of("a.test"), "ann", 30, [alias])
  put_domain(edit stored, staff_at(10), name_of("a.test"), "ann", 30, [])
  put_domain(edit stored, staff_at(900), name_of("b.test"), "bo", 30, [])
  expect reply_to(stored, "a.test", at(69), []) fails error.Error { status: 409, .. }
  expect reply_to(stored, "a.test", at(70), []).verdict == "safe"
}
