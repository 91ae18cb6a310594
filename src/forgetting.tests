// Records that every visitor has forgotten mustn't cost a plan anything.
import server/saved_state
import ./domain_routes
import ./records { Record }
import ./replies { edit_of, joint_reply_to, reply_to }
import ./samples { at, name_of, record_of, state_with }
import ./state { State, staff_role }
import ./zones { Zone }

const new_server = "192.0.2.2"

// Staff store the domain at second 0, with a `missing_ttl` of 5.
fn store(edit state: State, domain: Str, records: [Record]) {
  tx = saved_state.fake_tx("sam", at(0), role: staff_role)
  domain_routes.put_domain(edit state, tx, name_of(domain), "ann", 5, records)
}

fn change_wildcard(edit state: State, domain: Str, times: Int) {
  for i in 0..times {
    wildcard = record_of("*.{domain}", 5, if i % 2 == 0 { new_server } else { "192.0.2.3" })
    store(edit state, domain, [record_of(domain, 5, new_server), wildcard])
  }
}

test "a wildcard's forgotten changes don't get an empty plan refused" {
  set_time_limit(120s)
  var state = state_with([])
  change_wildcard(edit state, "a.test", 300)
  names = List.filled_by(998, i => "h{i}.a.test") + ["a.test", "*.a.test"]
  store(edit state, "a.test", names.map(name => record_of(name, 5, new_server)))

  reply = reply_to(state, "a.test", at(30), [])
  expect reply.verdict == "safe"
  expect reply.names.count(listed => listed.destinations.size == 1) == 1000
  expect reply.names.size == 1000

  whole = joint_reply_to(state, at(30), [], "ann")
  expect whole.verdict == "safe" and whole.domains.map(it => it.names) == [reply.names]
}

test "the host's forgotten changes don't block staff's rehearsal of an unrelated domain" {
  set_time_limit(120s)
  zones = List.filled_by(7000, i => {
    Zone(name_of("d{i}.test"), 5, [record_of("www.d{i}.test", 5, "d{i}.host.test")])
  })

  unrelated = Zone(name_of("z.test"), 300, [record_of("z.test", 3600, new_server)])
  var state = state_with([], zones + [unrelated])
  change_wildcard(edit state, "host.test", 100)

  edits = [edit_of(at(3600), "z.test", 3600, "192.0.2.3")]
  whole = joint_reply_to(state, at(30), edits, role: staff_role)
  expect whole.verdict == "safe" and whole.domains.map(it => it.domain) == ["z.test"]
}
