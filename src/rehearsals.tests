import ./plans { Edit }
import ./records { Record }
import ./samples { at, name_of, plan_of, record_of, remove, set, state_with, zones_of }
import ./zones { Zone }

// 192.0.2.1 retires at 5,000 s, and old.host.test is another name for it.
fn rehearsed(records: [Record], edits: [Edit], ignore: [Str] = []) -> Findings {
  hosts_zone = Zone(name_of("host.test"), 30, [record_of("old.host.test", 60, "192.0.2.1")])
  state = state_with([("192.0.2.1", 5000)], [hosts_zone])
  plan = plan_of(records, edits)
  scope = Scope { ignore: ignore.map(name_of) }
  rehearse(plan, Host(state, at(0)), scope).domains[name_of("a.test")]
}

fn Findings.summary(self) -> Text {
  lines = @problems.map(problem => {
    until = problem.span.end().map(end => "{end.seconds()}") else ""
    "{problem.kind.name} {problem.name} {problem.span.from.seconds()}..{until}"
  })

  "{@verdict.name}: {lines.join(", ")}"
}

test "a move is safe only if the old answer is forgotten by the time its server retires" {
  records = [record_of("a.test", 3600, "192.0.2.1")]
  expect rehearsed(records, [set(1400, "a.test", 60, "192.0.2.2")]).summary() == "safe: "
  expect rehearsed(records, [set(1401, "a.test", 60, "192.0.2.2")]).summary()
    == "unsafe: retired_server a.test 5000..5001"
}

test "a name that the plan forgets is found, even behind a wildcard and another domain" {
  records = [record_of("a.test", 60, "192.0.2.1"), record_of("*.a.test", 60, "old.host.test")]
  expect rehearsed(records, [set(0, "a.test", 60, "192.0.2.2")]).summary()
    == "unsafe: retired_server *.a.test 5000.."
}

test "a name that loses its record can fall to a wildcard on a retired server" {
  records = [record_of("www.a.test", 60, "192.0.2.2"), record_of("*.a.test", 60, "192.0.2.1")]
  expect rehearsed(records, [remove(6000, "www.a.test")])
    .summary()
    .contains("retired_server www.a.test 6000..")
}

test "an alias to a new name is a dead end until that name's absence is forgotten" {
  target = set(100, "new.a.test", 60, "192.0.2.2")
  expect rehearsed([], [target, set(100, "www.a.test", 60, "new.a.test")]).summary()
    == "unsafe: dead_end www.a.test 100..130"
  expect rehearsed([], [target, set(130, "www.a.test", 60, "new.a.test")]).summary() == "safe: "
}

test "a loop is unsafe, and an alias to the outside is never called safe" {
  expect rehearsed([], [set(9, "www.a.test", 60, "www.a.test")]).summary()
    == "unsafe: alias_loop www.a.test 9.."
  expect rehearsed([], [set(9, "www.a.test", 60, "cdn.example")]).summary()
    == "unverified: outside www.a.test 9.."
}

test "removing a name is noted, and a gap before its new record is unsafe" {
  (records, removal) = ([record_of("a.test", 60, "192.0.2.2")], remove(0, "a.test"))
  expect rehearsed(records, [removal]).summary() == "safe: goes_missing a.test 0.."
  expect rehearsed(records, [removal, set(10, "a.test", 60, "192.0.2.3")]).summary()
    == "unsafe: gap a.test 0..40"
}

test "the names that a new record hides from a wildcard are noted" {
  records = [record_of("*.a.test", 60, "192.0.2.2")]
  expect rehearsed(records, [set(9, "app.eu.a.test", 60, "192.0.2.3")]).summary()
    == "safe: goes_missing *.app.eu.a.test 9.., goes_missing *.eu.a.test 9.., goes_missing eu.a.test 9.."
}

test "an empty domain with no edits shows just its own name" {
  rehearsal = rehearsed([], [])
  expect rehearsal.summary() == "safe: "
  expect rehearsal.outlooks.map(outlook => outlook.name) == [name_of("a.test")]
}

test "a name that a wildcard points back to is shown by itself" {
  outlooks = rehearsed([], [set(0, "*.a.test", 60, "w.a.test")]).outlooks
  own = outlooks.first_where(outlook => outlook.name == name_of("w.a.test")) else panic("not shown")
  expect own.journeys.map(journey => journey.end is :circle) == [false, true]
}

test "a plan that breaks a house rule is unsafe" {
  expect rehearsed([], [set(9, "a.test", 5, "192.0.2.2")]).summary()
    == "unsafe: ttl_out_of_range a.test 9.."

  chain = List.filled_by(8, i => record_of("n{i}.a.test", 60, "n{i + 1}.a.test"))
    + [record_of("n8.a.test", 60, "192.0.2.2")]
  expect rehearsed(chain, []).summary() == "safe: "
  expect rehearsed(chain, [set(9, "www.a.test", 60, "n0.a.test")]).summary()
    == "unsafe: too_many_aliases www.a.test 9.."
}

test "an ignored name's chain is still too long, even if it comes to a dead end" {
  chain = List.filled_by(9, i => record_of("n{i}.a.test", 60, "n{i + 1}.a.test"))
  names = chain.map(record => record.name.text())
  found = rehearsed(chain, [], names.map(name => name[..]))
  expect found.verdict is :unsafe
  expect found.problems.filter(it => not it.is_ignored).map(it => it.kind) == [:too_many_aliases]
}

test "an ignored loop doesn't hide a retired server that it could lead on to" {
  records = [record_of("p.a.test", 9000, "q.a.test"), record_of("q.a.test", 9000, "p.a.test")]
  ignore = ["p.a.test", "q.a.test"]
  expect rehearsed(records, [], ignore).verdict is :safe
  expect rehearsed(records, [set(9, "q.a.test", 60, "old.host.test")], ignore).verdict is :unsafe
}

// Returns the verdict on a plan for a.test and b.test, and then a summary for each.
fn rehearsed_together(records: [Record], edits: [Edit]) -> Text {
  current = zones_of(["b.test", "a.test"], records)
  state = state_with([], current.by_domain.values())
  rehearsal = rehearse(Plan(current, at(0), edits), Host(state, at(0)))
  "{rehearsal.verdict.name} / {rehearsal.domains.map((_, found) => found.summary()).join(" / ")}"
}

test "an alias into another of the plan's domains meets the planned records" {
  edits = [set(9, "p.a.test", 60, "p.b.test"), set(9, "p.b.test", 60, "p.a.test")]
  records = ["p.a.test", "p.b.test"].map(name => record_of(name, 60, "192.0.2.1"))
  expect rehearsed_together(records, edits[..1]) == "safe / safe:  / safe: "
  expect rehearsed_together(records, edits)
    == "unsafe / unsafe: alias_loop p.a.test 9.. / unsafe: alias_loop p.b.test 9.."
}

test "the house rules apply to each edit in its own domain, and the worst verdict stands" {
  edits = [set(9, "www.a.test", 60, "cdn.example"), set(9, "b.test", 60, "a.test")]
  records = [record_of("a.test", 60, "192.0.2.1")]
  expect rehearsed_together(records, edits[..1])
    == "unverified / unverified: outside www.a.test 9.. / safe: "
  expect rehearsed_together(records, edits)
    == "unsafe / unverified: outside www.a.test 9.. / unsafe: apex_alias_forbidden b.test 9.."
}
