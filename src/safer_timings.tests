import ./model { Case }
import ./records { Record }
import ./samples { address_of, at, name_of, record_of, remove, set }
import ./zones { Zone }
import ./house_rules

// 192.0.2.1 retires at 9,000 s, and nothing is suggested before 300 s.
fn suggested(records: [Record], edits: [Edit]) -> List<Edit>? {
  host = Host {
    rules: house_rules.usual,
    retirements: Map.of_pairs([(address_of("192.0.2.1"), at(9000))]),
  }

  plan = Plan(Zone(name_of("a.test"), 30, records), at(0), edits)
  suggest(plan, rehearsals.rehearse(plan, host, _ => none), host, _ => none)?.plan.edits
}

fn on_old_server(name: Str) -> Record { record_of(name, 3600, "192.0.2.1") }

fn move(seconds: Int, name: Str) -> Edit { set(seconds, name, 3600, "192.0.2.2") }

test "the customer keeps their time if a shorter lifetime is enough" {
  expect suggested([on_old_server("a.test")], [move(8000, "a.test")])
    == [set(4400, "a.test", 60, "192.0.2.1"), move(8000, "a.test")]
}

test "a move that's too late comes forward just as far as it has to" {
  expect suggested([on_old_server("a.test")], [move(20_000, "a.test")]) == [move(5400, "a.test")]
}

test "edits that are too far apart are brought together" {
  records = [on_old_server("a.test"), on_old_server("www.a.test")]
  expect suggested(records, [move(1000, "a.test"), move(50_000, "www.a.test")])
    == [move(300, "a.test"), move(5400, "www.a.test")]
}

test "an alias that's turned around waits for the old one to be forgotten" {
  records = [record_of("x.a.test", 600, "y.a.test"), record_of("y.a.test", 60, "192.0.2.2")]
  expect suggested(records, [set(0, "y.a.test", 60, "x.a.test"), move(0, "x.a.test")])
    == [move(300, "x.a.test"), set(900, "y.a.test", 60, "x.a.test")]
}

test "nothing is suggested if the plan is safe, or no timing can help" {
  old_site = on_old_server("a.test")
  expect suggested([old_site], [move(5400, "a.test")]) is none
  expect suggested([old_site, on_old_server("mail.a.test")], [move(8000, "a.test")]) is none
  expect suggested([record_of("a.test", 9000, "192.0.2.1")], [move(1, "a.test")]) is none
  expect suggested([old_site], [remove(0, "a.test"), move(10, "a.test")]) is none
}

test "a suggestion makes the same edits, and passes when it's sent back" (case: Case, retires: u8) {
  set_time_limit(120s)
  host = Host {
    ..case.host(),
    retirements: Map.of_pairs([(address_of("192.0.2.1"), at(295 + retires % 40))]),
  }

  (plan, other) = (case.plan(), case.zone("h.test"))
  original = rehearsals.rehearse(plan, host, name => model.eras_in(other, name))
  offered = suggest(plan, original, host, name => model.eras_in(other, name)) else return

  sent_back = Plan(plan.current, at(300), offered.plan.edits)
  expect rehearsals.rehearse(sent_back, host, name => model.eras_in(other, name)).verdict
    is not :unsafe

  for name in (plan.edits + sent_back.edits).map(each => each.change.name()) {
    wanted = plan.edits.map(each => each.change).filter(change => change.name() == name)
    made = sent_back.edits.map(each => each.change).filter(change => change.name() == name)
    if made == wanted { continue }

    current = plan.current.latest_record(name) else panic("an edit was added or lost")
    expect made[0] == :set(Record { ..current, ttl: host.rules.min_ttl }) and made[1..] == wanted
  }
}
