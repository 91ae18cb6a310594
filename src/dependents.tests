import server/saved_state
import ./samples { at, name_of, record_of, state_with }
import ./staff
import ./state { staff_role }
import ./zone_sets { ZoneSet }

// Every lifetime here is a minute.
const ttl = 60

fn with_anns_domain() -> State {
  var state = state_with([])
  staff.store(edit state, 0, "a.test", [record_of("a.test", ttl, "192.0.2.1")], ttl)
  state
}

// Returns the domains that lead into a.test, of those that Ann may open.
fn found_at(state: State, second: Int, role: Int = 0) -> Text {
  viewer = access.writer_for(saved_state.fake_tx("ann", at(second), role: role))
  plan = Plan(ZoneSet([access.zone(state, viewer, name_of("a.test"))]), at(second), [])
  var effort = Effort()
  find(state, viewer, at(second), plan, edit effort).map(domain => domain.text()).join(" ")
}

test "a chain may pass through anyone's wildcard, but only staff are told of that domain" {
  var state = with_anns_domain()
  staff.store(edit state, 0, "x.test", [record_of("*.x.test", ttl, "missing.a.test")], ttl, "bo")
  staff.store(edit state, 0, "b.test", [record_of("*.b.test", ttl, "any.x.test")], ttl)
  staff.store(edit state, 0, "c.test", [record_of("www.c.test", ttl, "x.test")], ttl)
  staff.store(edit state, 0, "d.test", [record_of("www.d.test", ttl, "any.x.test")], ttl)
  expect found_at(state, 1) == "b.test d.test"
  expect found_at(state, 1, staff_role) == "b.test d.test x.test"
}

test "a loop among other domains leads nowhere" {
  var state = with_anns_domain()
  staff.store(edit state, 0, "b.test", [record_of("www.b.test", ttl, "www.c.test")], ttl)
  staff.store(edit state, 0, "c.test", [record_of("www.c.test", ttl, "www.b.test")], ttl)
  expect found_at(state, 1) == ""
}

test "a replaced alias counts until it's forgotten" {
  var state = with_anns_domain()
  staff.store(edit state, 0, "b.test", [record_of("www.b.test", ttl, "a.test")], ttl)
  staff.store(edit state, 10, "b.test", [record_of("www.b.test", ttl, "192.0.2.1")], ttl)
  expect (found_at(state, 69), found_at(state, 70)) == ("b.test", "")
}

test "a deleted domain's alias counts in the domain that takes over its name" {
  (deleted, name, stored, expected) = each(
    ("b.test", "www.eu.b.test", "eu.b.test", "eu.b.test"),
    ("b.test", "*.b.test", "x.eu.b.test", "x.eu.b.test"),
    ("eu.b.test", "*.eu.b.test", "b.test", "b.test"),
    ("b.test", "www.b.test", "eu.b.test", ""),
  )
  var state = with_anns_domain()
  staff.store(edit state, 0, deleted, [record_of(name, ttl, "a.test")], ttl, "bo")
  staff.delete(edit state, 10, deleted)
  staff.store(edit state, 20, stored, [record_of(stored, ttl, "192.0.2.1")], ttl)
  expect found_at(state, 69) == expected and found_at(state, 70) == ""
}
