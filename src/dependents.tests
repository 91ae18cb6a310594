import server/saved_state
import ./domain_routes
import ./samples { at, name_of, record_of, state_with }
import ./state { staff_role }
import ./zone_sets { ZoneSet }

// Staff store a domain of one record, which is remembered for a minute.
fn store(edit state: State, second: Int, owner: Str, domain: Str, name: Str, to: Str) {
  tx = saved_state.fake_tx("sam", at(second), role: staff_role)
  domain_routes.put_domain(edit state, tx, name_of(domain), owner, 60, [record_of(name, 60, to)])
}

fn delete(edit state: State, second: Int, domain: Str) {
  tx = saved_state.fake_tx("sam", at(second), role: staff_role)
  domain_routes.remove_domain(edit state, tx, name_of(domain))
}

fn with_anns_domain() -> State {
  var state = state_with([])
  store(edit state, 0, "ann", "a.test", "a.test", "192.0.2.1")
  state
}

// Returns the domains that lead into a.test, of those that Ann may open.
fn found_at(state: State, second: Int, role: Int = 0) -> Text {
  viewer = access.writer_for(saved_state.fake_tx("ann", at(second), role: role))
  plan = Plan(ZoneSet([access.zone(state, viewer, name_of("a.test"))]), at(second), [])
  var effort = Effort()
  find(state, viewer, at(second), plan, edit effort).map(domain => domain.text()).join(" ")
}

test "a chain may pass through anyone's wildcard, but only staff are told of that domain" {
  var state = with_anns_domain()
  store(edit state, 0, "bo", "x.test", "*.x.test", "missing.a.test")
  store(edit state, 0, "ann", "b.test", "*.b.test", "any.x.test")
  store(edit state, 0, "ann", "c.test", "www.c.test", "x.test")
  store(edit state, 0, "ann", "d.test", "www.d.test", "any.x.test")
  expect found_at(state, 1) == "b.test d.test"
  expect found_at(state, 1, staff_role) == "b.test d.test x.test"
}

test "a loop among other domains leads nowhere" {
  var state = with_anns_domain()
  store(edit state, 0, "ann", "b.test", "www.b.test", "www.c.test")
  store(edit state, 0, "ann", "c.test", "www.c.test", "www.b.test")
  expect found_at(state, 1) == ""
}

test "a replaced alias counts until it's forgotten" {
  var state = with_anns_domain()
  store(edit state, 0, "ann", "b.test", "www.b.test", "a.test")
  store(edit state, 10, "ann", "b.test", "www.b.test", "192.0.2.1")
  expect (found_at(state, 69), found_at(state, 70)) == ("b.test", "")
}

test "a deleted domain's alias counts in the domain that takes over its name" {
  (deleted, name, stored, expected) = each(
    ("b.test", "www.eu.b.test", "eu.b.test", "eu.b.test"),
    ("b.test", "*.b.test", "x.eu.b.test", "x.eu.b.test"),
    ("eu.b.test", "*.eu.b.test", "b.test", "b.test"),
    ("b.test", "www.b.test", "eu.b.test", ""),
  )
  var state = with_anns_domain()
  store(edit state, 0, "bo", deleted, name, "a.test")
  delete(edit state, 10, deleted)
  store(edit state, 20, "ann", stored, stored, "192.0.2.1")
  expect found_at(state, 69) == expected and found_at(state, 70) == ""
}
