import ./replies { reply_to }
import ./samples { at, name_of, record_of, state_with }
import ./staff

test "a domain keeps at most 20,000 versions of its names" {
  set_time_limit(120s)

  // Each of these has 99 parents of its own, and the domain and its missing_ttl count as two more.
  deep = List.filled_by(199, i => record_of("{"x.".repeat(99)}n{i}.a.test", 60, "192.0.2.1"))
  flat = List.filled_by(99, i => record_of("m{i}.a.test", 60, "192.0.2.1"))
  var fitting = state_with([]), overfull = state_with([])
  staff.store(edit fitting, 0, "a.test", deep + flat[..98])
  expect staff.store(edit overfull, 0, "a.test", deep + flat) fails error.Error { status: 409, .. }
}

test "a domain that an early release deleted counts until it's forgotten" {
  zone = Zone(name_of("a.test"), 30, [record_of("shop.a.test", 3600, "192.0.2.1")])
  var stored = state_with([("192.0.2.1", 0)])
  stored.deleted_domains.put("a.test", DeletedDomain {
    zone: Private(no_owner, zone),
    forgotten_at: at(9000),
  })

  staff.store(edit stored, 6000, "shop.a.test", [])
  expect reply_to(stored, "shop.a.test", at(8999), []).verdict == "unsafe"
  expect reply_to(stored, "shop.a.test", at(9000), []).verdict == "safe"
}

test "the clock has to have reached the last change to a domain that an early release deleted" {
  var zone = Zone(name_of("b.test"), 30, []), stored = state_with([])
  zone.replace(at(100), 30, [record_of("b.test", 60, "192.0.2.1")])
  stored.deleted_domains.put("b.test", DeletedDomain {
    zone: Private(no_owner, zone),
    forgotten_at: at(200),
  })

  alias = record_of("www.a.test", 60, "b.test")
  staff.store(edit stored, 0, "a.test", [alias])
  expect reply_to(stored, "a.test", at(99), []) fails error.Error { status: 409, .. }

  // Visitors may still remember that b.test had no record.
  expect reply_to(stored, "a.test", at(100), []).problems.map(it => it.kind)
    == ["dead_end", "outside"]
}

test "an old alias needs its target's domain only until it's forgotten" {
  var stored = state_with([])
  alias = record_of("www.a.test", 60, "b.test")
  staff.store(edit stored, 0, "a.test", [alias])
  staff.store(edit stored, 10, "a.test", [])
  staff.store(edit stored, 900, "b.test", [], owner: "bo")
  expect reply_to(stored, "a.test", at(69), []) fails error.Error { status: 409, .. }
  expect reply_to(stored, "a.test", at(70), []).verdict == "safe"
}
