// These tests break each rule in `State.rules` on purpose, which the routes never do.

fn is_allowed(user_id: Str, role: Int, make_edit: fn(edit State)) -> Bool {
  var before = State {}
  before.retirements.put("192.0.2.1", Moment.epoch())
  var after = copy before, tx = saved_state.fake_tx(user_id, Moment.epoch(), role: role)
  make_edit(edit after)
  saved_state.run_rules(before, after, edit tx)
  tx.broken_rule is none
}

fn is_only_for_staff(make_edit: fn(edit State)) -> Bool {
  is_allowed("sam", staff_role, make_edit) and not is_allowed("ann", 0, make_edit)
}

test "only staff change retirement dates" {
  expect is_only_for_staff(state => state.retirements.put("192.0.2.2", Moment.epoch()))
  expect is_only_for_staff(state => state.retirements.remove("192.0.2.1"))
}
