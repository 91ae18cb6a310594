// These tests break each rule in `State.rules` on purpose, which the routes never do.

import ./samples { name_of, record_of }

fn owned_by(owner: Str, address: Str = "192.0.2.1") -> Private<Zone> {
  Private(owner, Zone(name_of("ann.test"), 60, [record_of("ann.test", 60, address)]))
}

fn is_allowed(user_id: Str, role: Int, make_edit: fn(edit State)) -> Bool {
  var before = State {}
  before.domains.put("ann.test", owned_by("ann"))
  before.retirements.put("192.0.2.1", Moment.epoch())
  before.closed_names.put("cy", ())
  var after = copy before, tx = saved_state.fake_tx(user_id, Moment.epoch(), role: role)
  make_edit(edit after)
  saved_state.run_rules(before, after, edit tx)
  tx.broken_rule is none
}

fn is_only_for_staff(make_edit: fn(edit State)) -> Bool {
  is_allowed("sam", staff_role, make_edit) and not is_allowed("ann", 0, make_edit)
}

test "only staff change retirement dates" {
  expect is_only_for_staff(state => state.retirements.put("192.0.2.2", Moment.epoch()))
  expect is_only_for_staff(state => state.retirements.remove("192.0.2.1"))
}

test "only staff change domains, even a customer's own" {
  expect is_only_for_staff(state => state.domains.put("ann.test", owned_by("ann", "192.0.2.2")))
  expect is_only_for_staff(state => state.domains.put("ann.test", owned_by("bo")))
  expect is_only_for_staff(state => state.domains.put("new.test", owned_by("ann")))
  expect is_only_for_staff(state => state.domains.remove("ann.test"))
}

test "a customer can give up their own domain, with its records as they are" {
  expect is_allowed("ann", 0, state => state.domains.put("ann.test", owned_by(no_owner)))
  expect not is_allowed("bo", 0, state => state.domains.put("ann.test", owned_by(no_owner)))
  expect is_only_for_staff(state => state.domains.put("ann.test", owned_by(no_owner, "192.0.2.2")))
}

test "only staff change the house rules" {
  expect is_only_for_staff(state => state.house_rules.allows_apex_alias = true)
}

test "only staff change what's kept of deleted domains" {
  deleted = DeletedDomain { zone: owned_by("ann"), forgotten_at: Moment.epoch() }
  expect is_only_for_staff(state => state.deleted_domains.put("ann.test", deleted))
}

test "not even an admin frees a closed account's name" {
  expect not is_allowed("boss", admin_role, state => state.closed_names.remove("cy"))
}
