// Plans for a.test that get the same answer at either route.
import json
import server/scenarios { TestClient }
import ../main { with_server }
import ../replies { Edit, Offer, Outcome, Route, edit_of, edits_at, marks, move }
import ../samples { hourly, new_server, old_server, today }
import ./steps { each_route, joint_report_for, log_in, open_with, rehearse, report_for, retire }

fn outcome_for(ann: TestClient, route: Route, edits: List<Edit>) -> Outcome {
  match route {
    :domain(domain) => report_for(ann, domain, edits).outcome()
    :joint => joint_report_for(ann, edits, if edits.is_empty() { "ann" } else { none }).outcome()
  }
}

// Returns what an unsafe plan is offered, which has to be safe.
fn offer_for(ann: TestClient, route: Route, edits: List<Edit>) -> Offer {
  planned = outcome_for(ann, route, edits)
  offer = planned.offer else panic("no timings were offered")
  expect (planned.verdict, offer.verdict) == ("unsafe", "safe")
  expect outcome_for(ann, route, offer.edits).verdict == "safe"
  offer
}

// Changes one part of the house rules' JSON.
fn change_rules(from: Str, to: Str) {
  boss = log_in("boss")
  rules = boss.get("/rules").body
  expect rules.contains(from) and boss.put("/rules", rules.replace(from, to)).status() == 200
}

test "an offer cuts a lifetime to `min_ttl`, unless that's too long to help" with scenarios {
  route = each_route()
  with_server(() => {
    ann = open_with(["a.test"], [hourly("a.test", old_server)])
    change_rules(`"min_ttl":60`, `"min_ttl":300`)
    offer = offer_for(ann, route, [move("a.test", "11:30")])
    cut = edit_of(today("10:30"), "a.test", 300, old_server)
    expect offer.edits == [cut, move("a.test", "11:30")] and offer.settled_at == today("11:35")
    expect offer_for(ann, route, [move("a.test", "11:58")]).edits == [move("a.test", "11:00")]
  })
}

test "only the first of a name's two moves comes forward" with scenarios {
  route = each_route()
  with_server(() => {
    ann = open_with(["a.test"], [hourly("a.test", old_server)])
    (first, second) = ([("a.test", "192.0.2.3")], [move("a.test", "16:00")])
    expect offer_for(ann, route, edits_at("14:00", first) + second).edits
      == edits_at("11:00", first) + second
  })
}

test "a NAT64 or 6to4 address doesn't retire with its IPv4 address" with scenarios {
  (route, nat64) = (each_route(), "64:ff9b::c000:201")
  with_server(() => {
    ann = open_with(["a.test"], [hourly("a.test", "{nat64} 2002:c000:201::1")])
    expect outcome_for(ann, route, []).verdict == "safe"

    retire(log_in("boss"), "12:00", nat64)
    Outcome { verdict, problems, .. } = outcome_for(ann, route, [])
    expect verdict == "unsafe" and marks(problems) == ["retired_server a.test 12:00-"]
    expect problems[0].address == nat64
  })
}

test "a forbidden network doesn't apply through an alias" with scenarios {
  route = each_route()
  with_server(() => {
    ann = open_with(["a.test"], [hourly("db.a.test", "10.0.0.1")])
    change_rules(`"forbidden_networks":[]`, `"forbidden_networks":["10.0.0.0/8"]`)
    by_alias = outcome_for(ann, route, edits_at("10:00", [("www.a.test", "db.a.test")]))
    expect by_alias.verdict == "safe"

    direct = outcome_for(ann, route, edits_at("10:00", [("www.a.test", "10.0.0.1")]))
    expect direct.verdict == "unsafe"
    expect marks(direct.problems) == ["address_forbidden www.a.test 10:00-"]
  })
}

test "a time may have an offset, and a plan may settle after the year 9999" with scenarios {
  route = each_route()
  (time, settled_at) = each(
    ("2040-06-01T13:00:00+02:00", "2040-06-01T12:00:00.000Z"),
    ("9999-12-31T23:59:59Z", "+010000-01-01T00:59:59.000Z"),
  )
  with_server(() => {
    ann = open_with(["a.test"], [hourly("a.test", new_server)])
    sent = json.object().put("at", time).put("set", hourly("a.test", "192.0.2.3")).finish()
    reply = ann.post(route.path(), `{"edits":[` + sent + "]}")
    expect reply.text_at("verdict") == "safe" and reply.text_at("settled_at") == settled_at
  })
}

test "`ignore` can't be null, and a malformed name is refused before a long list" with scenarios {
  route = each_route()
  with_server(() => {
    ann = open_with(["a.test"], [hourly("a.test", new_server)])
    edits = edits_at("10:00", [("a.test", "")])
    null = ann.post(route.path(), `{"ignore":null,"edits":` + json.encode(edits) + "}")
    expect null.status() == 400 and null.text_at("field") == "ignore"

    names = List.filled_by(100, i => "n{i}.a.test") + ["not a name"]
    malformed = rehearse(ann, route, edits, ignore: names)
    expect malformed.status() == 400 and malformed.text_at("field") == "ignore[100]"
  })
}
