// Records that every visitor has forgotten mustn't cost a plan anything.
import server/saved_state
import ./access
import ./dependents
import ./effort { Effort }
import ./hosts { Host }
import ./model { Layout, Row, is_in, owners, targets }
import ./plans { Plan }
import ./records { Record }
import ./rehearsals
import ./replies { Destination, Edit, Reply, edit_of, joint_reply_to, reply_to }
import ./samples { at, name_of, new_server, record_of, set, state_with }
import ./staff
import ./state { State, staff_role }
import ./zone_sets { ZoneSet }
import ./zones { Zone }

fn change_wildcard(edit state: State, domain: Str, times: Int) {
  for i in 0..times {
    wildcard = record_of("*.{domain}", 5, if i % 2 == 0 { new_server } else { "192.0.2.3" })
    staff.store(edit state, 0, domain, [record_of(domain, 5, new_server), wildcard], missing_ttl: 5)
  }
}

test "a wildcard's forgotten changes don't get an empty plan refused" {
  set_time_limit(120s)
  var state = state_with([])
  change_wildcard(edit state, "a.test", 300)
  names = List.filled_by(998, i => "h{i}.a.test") + ["a.test", "*.a.test"]
  staff.store(edit state, 0, "a.test", names.map(name => record_of(name, 5, new_server)), 5)

  reply = reply_to(state, "a.test", at(30), [])
  expect reply.verdict == "safe"
  expect reply.names.count(listed => listed.destinations.size == 1) == 1000
  expect reply.names.size == 1000

  whole = joint_reply_to(state, at(30), [], "ann")
  expect whole.verdict == "safe" and whole.domains.map(it => it.names) == [reply.names]
}

test "the host's forgotten changes don't block staff's rehearsal of an unrelated domain" {
  set_time_limit(120s)
  zones = List.filled_by(7000, i => {
    Zone(name_of("d{i}.test"), 5, [record_of("www.d{i}.test", 5, "d{i}.host.test")])
  })

  unrelated = Zone(name_of("z.test"), 300, [record_of("z.test", 3600, new_server)])
  var state = state_with([], zones + [unrelated])
  change_wildcard(edit state, "host.test", 100)

  edits = [edit_of(at(3600), "z.test", 3600, "192.0.2.3")]
  whole = joint_reply_to(state, at(30), edits, role: staff_role)
  expect whole.verdict == "safe" and whole.domains.map(it => it.domain) == ["z.test"]
}

// Makes `layout` and h.test the stored domains at `second`, with these records.
fn store_layout(edit state: State, second: Int, layout: Layout, rows: [Row]) {
  domains: List<Text> = match layout {
    :all_of_it => ["a.test", "h.test"]
    :w_alone => ["w.a.test", "h.test"]
    :neither => ["h.test"]
  }

  var records = Map<Text, Record>()
  for row in rows {
    (name, to) = (owners[row.owner], targets[row.to])
    if to != "" { records[name] = record_of(name, row.ttl, to) }
  }

  staff.store_only(edit state, second, domains, records.values(), missing_ttl: 2)
}

// Returns each listed name with its destinations, in any order.
fn listings(reply: Reply) -> Map<Text, Set<Destination>> {
  Map.of(reply.names, listed => (listed.name, Set.of(listed.destinations)))
}

test "records that every visitor has forgotten leave no trace in a reply" (
  long_ago: (Layout, [Row; 6]),
  since: (Layout, [Row; 6]),
  just_now: (Layout, [Row; 3])?,
  planned: Row,
) {
  var with_past = state_with([("192.0.2.1", 0)]), without = state_with([("192.0.2.1", 0)])
  store_layout(edit with_past, -200, long_ago.0, long_ago.1)
  store_layout(edit with_past, -100, since.0, since.1)
  store_layout(edit without, -100, since.0, since.1)
  if just_now is some((layout, rows)) {
    store_layout(edit with_past, -1, layout, rows)
    store_layout(edit without, -1, layout, rows)
  }

  for domain in without.domains.all().keys() {
    // The plan's own lifetimes mustn't reach into the past.
    (name, to) = (owners[planned.owner], targets[planned.to])
    var edits = List<Edit>()
    if is_in(name, domain) and to != "" { edits.push(edit_of(at(0), name, 86_400, to)) }

    (one, other) =
      (reply_to(with_past, domain, at(0), edits), reply_to(without, domain, at(0), edits))
    expect listings(one) == listings(other) and Set.of(one.problems) == Set.of(other.problems)
  }
}

// Returns the work of finding the domains that lead into this one, and that of rehearsing it.
fn work_for(state: State, domain: Str, planned: [Row]) -> (Int, Int) {
  var edits = List<plans.Edit>(), effort = Effort()
  for second, row in planned {
    (name, to) = (owners[row.owner], targets[row.to])
    if is_in(name, domain) and to != "" { edits.push(set(second, name, 86_400, to)) }
  }

  ann = access.writer_for(saved_state.fake_tx("ann", at(0)))
  plan = Plan(ZoneSet([access.zone(state, ann, name_of(domain))]), at(0), edits)
  _ = dependents.find(state, ann, at(0), plan, edit effort)
  (effort.spent(), rehearsals.rehearse(plan, Host(state, at(0))).steps)
}

// A past that takes no work can't bring any plan to the limit, however long it is.
test "records that every visitor has forgotten take none of a rehearsal's work" (
  long_ago: [(Layout, [Row; 6]); 3],
  since: (Layout, [Row; 6]),
  just_now: (Layout, [Row; 3])?,
  planned: [Row; 3],
) {
  var with_past = state_with([]), without = state_with([])
  for (layout, rows) in long_ago { store_layout(edit with_past, -100, layout, rows) }

  store_layout(edit with_past, -100, since.0, since.1)
  store_layout(edit without, -100, since.0, since.1)
  if just_now is some((layout, rows)) {
    store_layout(edit with_past, -1, layout, rows)
    store_layout(edit without, -1, layout, rows)
  }

  for domain in without.domains.all().keys() {
    expect work_for(with_past, domain, planned) == work_for(without, domain, planned)
  }
}
