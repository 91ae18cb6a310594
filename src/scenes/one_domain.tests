// Rehearsing a plan for one domain.
import json
import tasks
import server/scenarios { anonymous }
import ../main { with_server }
import ../replies { Edit, edit_of, move }
import ../samples { hourly, old_server, record_of }
import ./steps { log_in, rehearse, retire, sign_up, store, strict_rules, try_store }

test "a rehearsal shows old and new answers, and changes nothing" with scenarios {
  with_server(() => {
    (boss, ann) = (log_in("boss"), sign_up("ann"))
    before = try_store(boss, "ann.test", "ann", [hourly("www.ann.test", old_server)]).body
    retire(boss, "12:00")

    report = rehearse(ann, :domain("ann.test"), [move("www.ann.test", "11:00")])
    expect report.text_at("verdict") == "safe" and report.json_at("problems") == "[]"
    expect report.text_at("settled_at") == "2027-03-01T12:00:00.000Z"
    expect report.text_at("names.1.name") == "www.ann.test"
    expect report.text_at("names.1.destinations.0.address") == "192.0.2.1"
    expect report.text_at("names.1.destinations.0.until") == "2027-03-01T12:00:00.000Z"
    expect report.json_at("names.1.destinations.1")
      == `{"kind":"address","address":"192.0.2.2","via":[],"from":"2027-03-01T11:00:00.000Z"}`

    late = rehearse(ann, :domain("ann.test"), [move("www.ann.test", "11:30")])
    expect late.text_at("verdict") == "unsafe"
    expect late.text_at("problems.0.kind") == "retired_server"
    expect late.text_at("problems.0.from") == "2027-03-01T12:00:00.000Z"
    expect late.text_at("problems.0.until") == "2027-03-01T12:30:00.000Z"
    expect ann.get("/domains/ann.test").body == before
  })
}

test "every retirement date counts, each for its own server" with scenarios {
  with_server(() => {
    (boss, ann) = (log_in("boss"), sign_up("ann"))
    store(boss, "ann.test", "ann", [
      hourly("www.ann.test", "192.0.2.1 192.0.2.2 192.0.2.3 2001:db8::1"),
    ])
    for (address, hour) in [("192.0.2.1", 13), ("::ffff:192.0.2.3", 11), ("2001:DB8:0::1", 12)] {
      retire(boss, "{hour}:00", address)
    }

    report = rehearse(ann, :domain("ann.test"))
    found = List.filled_by(report.int_at("problems.size"), i => {
      "{report.text_at("problems.{i}.address")} {report.text_at("problems.{i}.from")[11..16]}"
    })

    expect found.join(", ") == "192.0.2.1 13:00, 192.0.2.3 11:00, 2001:db8::1 12:00"
  })
}

test "safer timings can be sent back as a plan" with scenarios {
  with_server(() => {
    (boss, ann) = (log_in("boss"), sign_up("ann"))
    store(boss, "ann.test", "ann", [hourly("www.ann.test", old_server)])
    retire(boss, "12:00")
    late = rehearse(ann, :domain("ann.test"), [move("www.ann.test", "11:30")])
    expect late.text_at("safer_timings.edits.0.at") == "2027-03-01T10:30:00.000Z"
    expect late.text_at("safer_timings.settled_at") == "2027-03-01T11:31:00.000Z"

    offer =
      json.decode<replies.Reply>(late.body).safer_timings else panic("no timings were offered")
    again = rehearse(ann, :domain("ann.test"), offer.edits)
    expect again.text_at("verdict") == "safe" and not again.contains("safer_timings")
  })
}

test "customers rehearse only their own domains, and only while they're theirs" with scenarios {
  with_server(() => {
    (boss, ann, bo) = (log_in("boss"), sign_up("ann"), sign_up("bo"))
    store(boss, "ann.test", "ann", [hourly("www.ann.test", old_server)])
    store(boss, "bo.test", "bo", [hourly("www.bo.test", old_server)])
    edits = [move("www.ann.test", "11:00")]
    expect rehearse(anonymous(), :domain("ann.test"), edits).status() == 401
    expect rehearse(bo, :domain("ann.test"), edits).status() == 404
    expect rehearse(bo, :domain("ann.test"), edits).body
      == rehearse(bo, :domain("unknown.test"), edits).body
    expect rehearse(bo, :domain("bo.test"), edits).text_at("error") == "other_domain"
    expect rehearse(boss, :domain("ann.test"), edits).status() == 200

    store(boss, "ann.test", "bo", [])
    expect rehearse(ann, :domain("ann.test"), edits).status() == 404
    expect rehearse(bo, :domain("ann.test"), edits).status() == 200
  })
}

test "a rehearsal uses the stored house rules" with scenarios {
  with_server(() => {
    (boss, ann) = (log_in("boss"), sign_up("ann"))
    store(boss, "ann.test", "ann", [hourly("www.ann.test", old_server)])
    edits = [edit_of(none, "ann.test", 300, "10.0.0.1")]
    expect rehearse(ann, :domain("ann.test"), edits).text_at("verdict") == "safe"
    _ = boss.put("/rules", strict_rules)
    expect rehearse(ann, :domain("ann.test"), edits).text_at("problems.0.kind")
      == "address_forbidden"
  })
}

test "a bad edit is refused, with its place and the reason" with scenarios {
  with_server(() => {
    (boss, ann) = (log_in("boss"), sign_up("ann"))
    store(boss, "ann.test", "ann", [hourly("www.ann.test", old_server)])
    for (bad, code) in [
      (Edit {}, "no_change"),
      (move("www.ann.test", "08:00"), "in_the_past"),
      (move("www.ann.test", "11:00"), "same_time"),
      (Edit { remove: "shop.ann.test" }, "nothing_to_remove"),
    ] {
      refused = rehearse(ann, :domain("ann.test"), [move("www.ann.test", "11:00"), bad])
      expect refused.status() == 400 and refused.text_at("error") == code
      expect refused.text_at("field") == "edits[1]"
    }
  })
}

test "a rehearsal sees all of a change that staff make at the same time, or none" with scenarios {
  with_server(() => {
    (boss, ann) = (log_in("boss"), sign_up("ann"))
    store(boss, "ann.test", "ann", [])
    records = ["ann.test", "www.ann.test"].map(name => record_of(name, 60, "192.0.2.2"))
    replies = simulate(only: [], () => tasks.map_index(2, i => {
      if i == 0 {
        rehearse(ann, :domain("ann.test"))
      } else {
        try_store(boss, "ann.test", "ann", records)
      }
    }))

    expect replies.all(reply => reply.status() == 200)
    expect replies[0].body.count("192.0.2.2") is 0 | 2
  })
}
