// Ignoring names, at both routes.
import json
import server/scenarios { Reply, TestClient }
import ../main { with_server }
import ../records { Record }
import ../replies { Edit, edit_of, edits_at, marks, move, verdicts }
import ../samples { hourly, new_server, old_server, today }
import ./steps {
  each_route, joint_report_for, log_in, rehearse, report_for, retire, set_clock, sign_up, store,
}

// Stores domains with leftovers at 07:00, and returns Ann at 09:00. `more` goes in a.test.
fn store_leftovers(more: List<Record> = []) -> TestClient {
  set_clock("07:00")
  (boss, ann, _) = (log_in("boss"), sign_up("ann"), sign_up("bob"))
  retire(boss, "12:00")
  store(
    boss,
    "a.test",
    "ann",
    more + [
      hourly("a.test", old_server),
      hourly("www.a.test", "a.test"),
      hourly("tmp.a.test", new_server),
      hourly("blog.a.test", "gone.a.test"),
    ],
  )
  store(boss, "b.test", "ann", [
    hourly("www.b.test", "a.test"),
    hourly("p.b.test", "q.b.test"),
    hourly("q.b.test", "p.b.test"),
  ])
  store(boss, "x.test", "bob", [hourly("www.x.test", "gone.x.test")])
  set_clock("09:00:00.1")
  ann
}

fn move_a(time: Str) -> List<Edit> { [move("a.test", time)] }

// Returns a rehearsal's JSON without the time of its start, which differs with each request.
fn timeless(reply: Reply) -> Text { reply.body.replace(reply.text_at("from"), "") }

const ignored_blog = "dead_end blog.a.test 09:00- ignored=true"

test "an ignored leftover is still shown, but doesn't make a plan unsafe" with scenarios {
  with_server(() => {
    ann = store_leftovers()
    sent = rehearse(ann, :domain("a.test"), move_a("10:00"), ignore: ["Blog.A.test."])
    reply = json.decode_strict<replies.Reply>(sent.body)
    expect reply.verdict == "safe" and marks(reply.problems) == [ignored_blog]
    expect reply.problems[0].verdict == "unsafe"

    for nothing in [none, some(List<Text>())] {
      plain = rehearse(ann, :domain("a.test"), move_a("10:00"), ignore: nothing)
      expect timeless(plain)
        == timeless(sent).replace(`"safe"`, `"unsafe"`).replace(`,"ignored":true`, "")
    }
  })
}

test "an ignored leftover doesn't take away the safer timings" with scenarios {
  with_server(() => {
    ann = store_leftovers()
    reply = report_for(ann, "a.test", move_a("11:30"), ignore: ["blog.a.test"])
    expect reply.verdict == "unsafe"
      and marks(reply.problems) == [
        "retired_server a.test 12:00-12:30",
        ignored_blog,
        "retired_server www.a.test 12:00-12:30",
      ]

    offer = reply.safer_timings else panic("no timings were offered")
    expect offer.edits == [edit_of(today("10:30"), "a.test", 60, old_server)] + move_a("11:30")
    expect offer.verdict == "safe"
      and report_for(ann, "a.test", offer.edits, ignore: ["blog.a.test"]).verdict == "safe"
    expect report_for(ann, "a.test", offer.edits, ignore: []).verdict == "unsafe"
  })
}

test "ignoring a name doesn't excuse those below it, or those that lead through it" with scenarios {
  with_server(() => {
    ann = store_leftovers([hourly("news.a.test", "blog.a.test")])
    one = report_for(ann, "a.test", move_a("10:00"), ignore: ["blog.a.test"])
    expect one.verdict == "unsafe"
    expect marks(one.problems) == [ignored_blog, "dead_end news.a.test 09:00-"]
    both = report_for(ann, "a.test", move_a("10:00"), ignore: ["blog.a.test", "news.a.test"])
    expect both.verdict == "safe"

    others =
      report_for(ann, "a.test", move_a("10:00"), ignore: ["gone.a.test", "*.a.test", "a.test"])
    expect others.verdict == "unsafe" and others.problems.all(it => it.ignored is none)
  })
}

test "a wildcard's problems are ignored only under that very wildcard" with scenarios {
  with_server(() => {
    ann = store_leftovers([hourly("*.old.a.test", "gone.a.test")])
    others = report_for(ann, "a.test", move_a("10:00"), ignore: [
      "blog.a.test", "x.old.a.test", "*.a.test",
    ])
    expect marks(others.problems) == ["dead_end *.old.a.test 09:00-", ignored_blog]
    itself = report_for(ann, "a.test", move_a("10:00"), ignore: ["blog.a.test", "*.old.a.test"])
    expect itself.verdict == "safe"
  })
}

test "a gap can be ignored, and a name that goes missing is marked too" with scenarios {
  with_server(() => {
    (ann, ignore) = (store_leftovers(), ["blog.a.test", "tmp.a.test"].map<Text>(name => name))
    removal = move_a("10:00") + edits_at("10:00", [("tmp.a.test", "")])
    reply = report_for(ann, "a.test", removal + [move("tmp.a.test", "10:10")], ignore)
    expect reply.verdict == "safe" and reply.safer_timings is none
    expect marks(reply.problems) == [ignored_blog, "gap tmp.a.test 10:00-10:15 ignored=true"]
    expect marks(report_for(ann, "a.test", removal, ignore).problems)
      == [ignored_blog, "goes_missing tmp.a.test 10:00- ignored=true"]
  })
}

test "a house rule, or an alias to the outside, can't be ignored" with scenarios {
  (name, ttl, to, kind, verdict) = each(
    ("tmp.a.test", 30, new_server, "ttl_out_of_range", "unsafe"),
    ("tmp.a.test", 3600, "cdn.example", "outside", "unverified"),
  )
  with_server(() => {
    edits = move_a("10:00") + [edit_of(today("10:00"), name, ttl, to)]
    reply = report_for(store_leftovers(), "a.test", edits, ignore: ["blog.a.test", name])
    expect reply.verdict == verdict
    expect marks(reply.problems) == [ignored_blog, "{kind} {name} 10:00-"]
  })
}

test "a retired server can't be ignored" with scenarios {
  with_server(() => {
    (ann, edits) = (store_leftovers(), move_a("11:30"))
    reply = report_for(ann, "a.test", edits, ignore: ["blog.a.test", "a.test", "www.a.test"])
    expect reply.verdict == "unsafe"
    expect marks(reply.problems)
      == marks(report_for(ann, "a.test", edits, ignore: ["blog.a.test"]).problems)
    expect reply.safer_timings?.verdict == "safe"
  })
}

const leftovers: List<Text> = ["blog.a.test", "p.b.test", "q.b.test"]

test "a joint plan ignores leftovers in any domain that it covers" with scenarios {
  with_server(() => {
    ann = store_leftovers()
    expect verdicts(joint_report_for(ann, move_a("10:00"), ignore: ["blog.a.test"]))
      == "unsafe: a.test* safe, b.test unsafe"

    reply = joint_report_for(ann, move_a("10:00"), ignore: leftovers)
    expect verdicts(reply) == "safe: a.test* safe, b.test safe"
    expect marks(reply.domains[1].problems)
      == ["alias_loop p.b.test 09:00- ignored=true", "alias_loop q.b.test 09:00- ignored=true"]

    offer = joint_report_for(ann, move_a("11:30"), ignore: leftovers).safer_timings
    expect offer
      == report_for(ann, "a.test", move_a("11:30"), ignore: ["blog.a.test"]).safer_timings
    expect joint_report_for(ann, offer?.edits else [], ignore: leftovers).verdict == "safe"
  })
}

test "a joint plan can't ignore a retired server" with scenarios {
  with_server(() => {
    ignore = leftovers + ["a.test", "www.a.test", "www.b.test"]
    expect verdicts(joint_report_for(store_leftovers(), move_a("11:30"), ignore: ignore))
      == "unsafe: a.test* unsafe, b.test unsafe"
  })
}

test "only a plan for one domain can ignore a loop or a dead end of its own making" with scenarios {
  (name, to, problem) = each(
    ("tmp.a.test", "gone.a.test", "dead_end tmp.a.test 10:00-"),
    ("tmp.a.test", "tmp.a.test", "alias_loop tmp.a.test 10:00-"),
    ("tmp.a.test", "blog.a.test", "dead_end tmp.a.test 10:00-"),
    ("blog.a.test", "lost.a.test", "dead_end blog.a.test 10:00-"),
  )
  with_server(() => {
    (ann, edits) = (store_leftovers(), move_a("10:00") + edits_at("10:00", [(name, to)]))
    ignore = leftovers + ["tmp.a.test"]
    reply = joint_report_for(ann, edits, ignore: ignore)
    expect verdicts(reply) == "unsafe: a.test* unsafe, b.test safe"
    expect marks(reply.domains[0].problems.filter(it => it.ignored is none)) == [problem]
    expect report_for(ann, "a.test", edits, ignore).verdict == "safe"
  })
}

test "a joint plan can ignore a leftover that it keeps, mends or removes" with scenarios {
  change = each(("blog.a.test", "gone.a.test"), ("gone.a.test", new_server), ("blog.a.test", ""))
  with_server(() => {
    edits = move_a("10:00") + edits_at("10:00", [change])
    expect joint_report_for(store_leftovers(), edits, ignore: leftovers).verdict == "safe"
  })
}

test "names that are repeated, have no problem or aren't covered change nothing" with scenarios {
  route = each_route()
  with_server(() => {
    ann = store_leftovers()
    alone = timeless(rehearse(ann, route, move_a("10:00"), ignore: ["blog.a.test"]))
    more: List<Text> = ["blog.a.test", "blog.a.test", "www.x.test", "nope.z.test"]
    expect timeless(rehearse(ann, route, move_a("10:00"), ignore: more)) == alone

    hundred = more + List.filled_by(96, i => "n{i}.a.test")
    expect timeless(rehearse(ann, route, move_a("10:00"), ignore: hundred)) == alone
  })
}

test "a malformed name to ignore is refused, and so are more than 100" with scenarios {
  route = each_route()
  with_server(() => {
    ann = store_leftovers()
    malformed = rehearse(ann, route, move_a("10:00"), ignore: ["blog.a.test", "not a name"])
    expect malformed.status() == 400 and malformed.text_at("field") == "ignore[1]"

    too_many = rehearse(ann, route, move_a("10:00"), ignore: List.filled(101, "blog.a.test"))
    expect too_many.status() == 400 and too_many.text_at("field") == "ignore"
  })
}
