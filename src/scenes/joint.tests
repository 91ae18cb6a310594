// Rehearsing a plan across several domains.
import json
import tasks
import server/scenarios { TestClient, anonymous }
import ../main { with_server }
import ../records { Record }
import ../replies { Edit, JointReply, edit_of, edits_at, hours, move, problems_in, verdicts }
import ../samples { hourly, new_server, old_server, record_of, today }
import ./steps {
  is_clock_behind, joint_report_for, log_in, open_with, rehearse, retire, set_clock, sign_up, store,
  try_store,
}

// Stores domains that point at each other at 07:00, and returns the admin and Ann at 09:00.
fn store_linked_domains() -> (TestClient, TestClient) {
  set_clock("07:00")
  (boss, ann, _) = (log_in("boss"), sign_up("ann"), sign_up("bob"))
  store(boss, "a.test", "ann", [hourly("a.test", old_server), hourly("app.a.test", new_server)])
  store_b(boss)
  store(boss, "c.test", "ann", [hourly("c.test", old_server)])
  store(boss, "x.test", "bob", [hourly("www.x.test", "app.a.test")])
  set_clock("09:00")
  (boss, ann)
}

fn store_b(boss: TestClient) {
  records = [
    hourly("b.test", old_server),
    hourly("www.b.test", "a.test"),
    hourly("shop.b.test", "app.a.test"),
  ]
  store(boss, "b.test", "ann", records)
}

fn remove_app() -> List<Edit> { edits_at("10:00", [("app.a.test", "")]) }

test "two domains move together, and `owner` shows the one that was forgotten" with scenarios {
  with_server(() => {
    (boss, ann) = store_linked_domains()
    retire(boss, "12:00")
    before = ann.get("/domains/a.test").body
    edits = edits_at("10:00", [("a.test", new_server), ("b.test", new_server)])
    reply = joint_report_for(ann, edits)
    expect verdicts(reply) == "safe: a.test* safe, b.test* safe"
    expect reply.settled_at == today("11:00")
    www = reply.domains[1].names[2]
    expect www.name == "www.b.test"
    expect www.destinations.map(it => "{it.address else ""} {hours(it.from, it.until)}")
      == ["192.0.2.1 09:00-11:00", "192.0.2.2 10:00-"]

    whole = joint_report_for(ann, edits, owner: "ann")
    expect verdicts(whole) == "unsafe: a.test* safe, b.test* safe, c.test unsafe"
    expect problems_in(whole) == ["retired_server c.test 12:00-"] and whole.safer_timings is none
    expect ann.get("/domains/a.test").body == before
  })
}

test "a late move of two domains is offered shorter lifetimes in both" with scenarios {
  with_server(() => {
    (boss, ann) = store_linked_domains()
    retire(boss, "12:00")
    edits = edits_at("11:30", [("a.test", new_server), ("b.test", new_server)])
    reply = joint_report_for(ann, edits)
    expect reply.verdict == "unsafe"
      and problems_in(reply) == [
        "retired_server a.test 12:00-12:30",
        "retired_server b.test 12:00-12:30",
        "retired_server www.b.test > a.test 12:00-12:30",
      ]

    cuts = ["a.test", "b.test"].map(name => edit_of(today("10:30"), name, 60, old_server))
    expect reply.safer_timings?.edits == cuts + edits
    expect joint_report_for(ann, cuts + edits).verdict == "safe"
  })
}

test "each domain's move comes forward only as far as its own lifetime needs" with scenarios {
  with_server(() => {
    ann = open_with(
      ["a.test", "b.test"],
      [
        hourly("a.test", old_server),
        record_of("b.test", 600, old_server),
        hourly("shop.b.test", new_server),
      ],
    )
    removal = edits_at("15:00", [("shop.b.test", "")])
    reply = joint_report_for(ann, [move("a.test", "14:00"), move("b.test", "14:00")] + removal)
    offer = reply.safer_timings else panic("no timings were offered")
    expect (reply.verdict, offer.verdict) == ("unsafe", "safe")
    expect offer.edits == [move("a.test", "11:00"), move("b.test", "11:50")] + removal
    expect joint_report_for(ann, offer.edits).verdict == "safe"
  })
}

test "a removal shows the domains that it breaks, if the caller may open them" with scenarios {
  with_server(() => {
    (boss, ann) = store_linked_domains()
    reply = joint_report_for(ann, remove_app())
    expect verdicts(reply) == "unsafe: a.test* safe, b.test unsafe"
    expect problems_in(reply)
      == ["goes_missing app.a.test 10:00-", "dead_end shop.b.test > app.a.test 10:00-"]
    sent = rehearse(ann, :joint, remove_app())
    expect not sent.contains("c.test") and not sent.contains("x.test")

    for_staff = joint_report_for(boss, remove_app())
    expect verdicts(for_staff) == "unsafe: a.test* safe, b.test unsafe, x.test unsafe"
    expect problems_in(for_staff).last() == "dead_end www.x.test > app.a.test 10:00-"
    expect rehearse(ann, :domain("a.test"), remove_app()).text_at("verdict") == "safe"
  })
}

test "an alias moves to a new name in another domain, before the old name goes" with scenarios {
  with_server(() => {
    (_, ann) = store_linked_domains()
    changes = [("web.a.test", new_server), ("shop.b.test", "web.a.test"), ("app.a.test", "")]
    reply = joint_report_for(ann, edits_at("10:00", changes))
    expect reply.verdict == "unsafe"
      and problems_in(reply)[1..] == [
        "dead_end shop.b.test > app.a.test 10:00-11:00",
        "dead_end shop.b.test > web.a.test 10:00-10:05",
      ]

    offer = reply.safer_timings else panic("no timings were offered")
    expect offer.edits.map(it => it.time()) == ["10:00", "10:05", "11:05"].map(today)
    expect offer.verdict == "safe" and joint_report_for(ann, offer.edits).verdict == "safe"
  })
}

test "edits to two domains can make a loop between them" with scenarios {
  with_server(() => {
    (_, ann) = store_linked_domains()
    reply =
      joint_report_for(ann, edits_at("10:00", [("p.a.test", "p.c.test"), ("p.c.test", "p.a.test")]))
    expect verdicts(reply) == "unsafe: a.test* unsafe, b.test safe, c.test* unsafe"
    expect reply.safer_timings is none
    expect problems_in(reply).filter(it => it.starts_with("alias_loop")) == [
      "alias_loop p.a.test > p.c.test > p.a.test 10:00-",
      "alias_loop p.c.test > p.a.test > p.c.test 10:00-",
    ]
  })
}

test "a chain through someone else's domain counts until it's forgotten" with scenarios {
  with_server(() => {
    (boss, ann) = store_linked_domains()
    store(boss, "c.test", "ann", [hourly("c.test", old_server), hourly("go.c.test", "www.x.test")])
    reply = joint_report_for(ann, remove_app())
    expect verdicts(reply) == "unsafe: a.test* safe, b.test unsafe, c.test unsafe"
    expect problems_in(reply).last() == "dead_end go.c.test > www.x.test > app.a.test 10:00-"

    set_clock("09:30:00.1")
    store(boss, "c.test", "ann", [hourly("c.test", old_server)])
    set_clock("09:35")
    expect problems_in(joint_report_for(ann, remove_app())).last()
      == "dead_end go.c.test > www.x.test > app.a.test 10:00-10:30"
  })
}

test "someone else's domain is refused just as one that isn't stored" with scenarios {
  with_server(() => {
    (boss, ann) = store_linked_domains()
    refusals = ["nope.x.test", "www.x.test", "nope.z.test"].map(name => {
      rehearse(ann, :joint, edits_at("10:00", [("b.test", new_server), (name, "")]))
    })

    expect refusals[0].text_at("error") == "other_domain"
    expect refusals[0].text_at("field") == "edits[1]"
    expect refusals.all(it => it.status() == 400 and it.body == refusals[0].body)
    expect rehearse(boss, :joint, edits_at("10:00", [("www.x.test", "")])).status() == 200
    expect rehearse(boss, :joint, edits_at("10:00", [("z.test", "")])).text_at("error")
      == "other_domain"
  })
}

test "a joint plan's edits are counted as they were sent, whichever domains they're in"
    with scenarios {
  with_server(() => {
    (_, ann) = store_linked_domains()
    good = edits_at("11:00", [("b.test", new_server), ("a.test", new_server)])
    for (bad, code) in [
      (Edit { at: today("10:00") }, "no_change"),
      (edit_of(today("08:00"), "b.test", 0, ""), "in_the_past"),
      (edit_of(today("11:00"), "b.test", 0, ""), "same_time"),
      (edit_of(today("10:00"), "nope.c.test", 0, ""), "nothing_to_remove"),
    ] {
      refused = rehearse(ann, :joint, good + [bad])
      expect refused.status() == 400 and refused.text_at("error") == code
      expect refused.text_at("field") == "edits[2]"
    }

    many = List.filled_by(
      501,
      i => edit_of(today("10:00"), "n{i}.{["a", "b"][i % 2]}.test", 60, new_server),
    )
    expect rehearse(ann, :joint, many[..500]).status() == 200
    refused = rehearse(ann, :joint, many)
    expect refused.text_at("error") == "too_many" and refused.contains("at most 500 edits")
  })
}

test "only staff give someone else as the `owner`" with scenarios {
  with_server(() => {
    (boss, ann) = store_linked_domains()
    expect rehearse(anonymous(), :joint, owner: "ann").status() == 401
    nulls = ann.post("/rehearse", `{"edits":[],"owner":null}`)
    for empty in [rehearse(ann, :joint), nulls, boss.post("/rehearse", "\{}")] {
      expect empty.status() == 400 and empty.text_at("field") == "edits"
    }

    forbidden = rehearse(ann, :joint, owner: "bob")
    expect forbidden.status() == 403
    expect verdicts(joint_report_for(boss, owner: "bob")) == "safe: x.test safe"
    expect verdicts(joint_report_for(boss, owner: "boss")) == "safe: "
    expect ann.post("/rehearse", `{"owner":"ANN"}`).int_at("domains.size") == 3

    expect log_in("bob").delete("/me").status() == 204
    unknown_names: List<Text> = ["bob", "nobody", "", "(none)", "x".repeat(100_000)]
    for unknown in unknown_names {
      expect rehearse(ann, :joint, owner: unknown).body == forbidden.body
      refused = rehearse(boss, :joint, owner: unknown)
      expect refused.status() == 400 and refused.text_at("field") == "owner"
    }
  })
}

test "a bad `owner` is refused before a bad edit" with scenarios {
  with_server(() => {
    (ann, _) = (open_with(["a.test"], [hourly("a.test", new_server)]), sign_up("bob"))
    past = edits_at("08:00", [("a.test", "")])
    expect rehearse(ann, :joint, past, owner: "bob").status() == 403

    unknown = rehearse(log_in("boss"), :joint, past, owner: "nobody")
    expect unknown.status() == 400 and unknown.text_at("field") == "owner"

    own = rehearse(ann, :joint, past, owner: "ann")
    expect own.status() == 400 and own.text_at("error") == "in_the_past"
  })
}

test "a joint rehearsal waits for the clock only if a covered domain needs it to" with scenarios {
  with_server(() => {
    (boss, ann) = store_linked_domains()
    set_clock("09:30")
    store(boss, "x.test", "bob", [hourly("www.x.test", "app.a.test")])
    set_clock("09:00")
    expect joint_report_for(ann, remove_app()).verdict == "unsafe"
    expect is_clock_behind(rehearse(boss, :joint, remove_app()))
    expect rehearse(ann, :joint, edits_at("10:00", [("www.x.test", "")])).status() == 400

    set_clock("09:30")
    store_b(boss)
    set_clock("09:00")
    expect is_clock_behind(rehearse(ann, :joint, remove_app()))
    expect joint_report_for(ann, [move("c.test", "10:00")]).verdict == "safe"
  })
}

test "edits with no time are all made at once, even just after staff's change" with scenarios {
  with_server(() => {
    (boss, ann) = store_linked_domains()
    set_clock("09:00:00.5")
    store_b(boss)
    set_clock("09:00")
    reply = rehearse(ann, :joint, [Edit { remove: "c.test" }, Edit { remove: "b.test" }])
    for i in 0..2 {
      expect reply.text_at("domains.{i}.problems.0.from") == reply.text_at("from")
    }
  })
}

test "a joint rehearsal sees all of a change that staff make at the same time, or none"
    with scenarios {
  with_server(() => {
    (boss, ann) = store_linked_domains()
    bobs: List<Record> = [hourly("secret.b.test", "app.a.test")]
    replies = simulate(only: [], () => tasks.map_index(2, i => {
      if i == 0 {
        rehearse(ann, :joint, remove_app(), owner: "ann")
      } else {
        try_store(boss, "b.test", "bob", bobs)
      }
    }))

    expect replies.all(reply => reply.status() == 200) and not replies[0].contains("secret")
    expect verdicts(json.decode<JointReply>(replies[0].body)) is "safe: a.test* safe, c.test safe"
      | "unsafe: a.test* safe, b.test unsafe, c.test safe"
  })
}
