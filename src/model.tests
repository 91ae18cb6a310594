// Compares the customer's reply with a slow model, which tries each second and each name in a small
// world. The model is written from the spec and RFC 4592, on plain text and numbers, and shares no
// code.
import ./house_rules { HouseRules }
import ./records { Record }
import ./replies { Edit, Problem, Reply, edit_of, reply_to }
import ./samples { at, record_of, state_with }
import ./staff
import ./state { State }

// Staff have made the changes before second 0, and the plan has the rest.
type Second = Int where -6 <= it <= 8
pub type Short = Int where 0 <= it <= 4
const last_second = 14

pub type Pick = Int where 0 <= it < 8

pub const owners: [Str; 8] = [
  "a.test", "w.a.test", "w.a.test", "y.a.test", "x.w.a.test", "*.a.test", "*.w.a.test", "h.test",
]

pub type To = Int where 0 <= it < 12

pub const targets: [Str; 12] = [
  "192.0.2.1",
  "192.0.2.2",
  "192.0.2.1 192.0.2.3",
  "",
  "",
  "a.test",
  "w.a.test",
  "y.a.test",
  "x.w.a.test",
  "z.w.a.test",
  "h.test",
  "cdn.example",
]

const servers: [Str; 3] = ["192.0.2.1", "192.0.2.2", "192.0.2.3"]

// Every name above, and one that nothing mentions below each.
const looked_up: [Str; 13] = [
  "a.test", "w.a.test", "y.a.test", "x.w.a.test", "z.a.test", "z.z.a.test", "z.w.a.test",
  "q.w.a.test", "z.z.w.a.test", "z.y.a.test", "z.x.w.a.test", "*.a.test", "*.w.a.test",
]

pub data Row { owner: Pick, ttl: Short, to: To }

// Which of Ann's names staff have stored.
pub type Layout = all_of_it | w_alone | neither
type Past = Int where -7 <= it < 0

data Case {
  rows: [Row; 5],
  changes: List<(Second, Row)>,
  layouts: List<(Past, Layout)>,  // from which second on
  without_h: List<Past>,          // the seconds in which h.test isn't stored
  missing_ttls: [Short; 7],       // in each second before 0
  retires: [Second?; 3],          // for each server, less 4
  spare_aliases: Short,           // how far the host's limit is below 4
}

pub fn is_in(name: Str, domain: Str) -> Bool { name == domain or name.ends_with(".{domain}") }

// Ann always has a domain in the end.
fn Case.anns_domain(self, second: Int) -> Text? {
  chosen = @layouts.filter(((from, _)) => from <= second).max_by(((from, _)) => from)
  match chosen?.1 else :all_of_it {
    :all_of_it => "a.test"
    :w_alone => "w.a.test"
    :neither => if second < -1 { none } else { "a.test" }
  }
}

fn Case.domains_at(self, second: Int) -> List<Text> {
  var domains = List<Text>()
  if @anns_domain(second) is some(domain) { domains.push(domain) }
  if not @without_h.any(gone => gone == min(second, -1)) { domains.push("h.test") }
  domains
}

fn Case.is_stored(self, name: Str, second: Int) -> Bool {
  @domains_at(second).any(domain => is_in(name, domain))
}

fn Case.missing_ttl_at(self, second: Int) -> Short { @missing_ttls[second.clamp(-7, -1) + 7] }

fn Case.has_retired(self, server: Str, second: Int) -> Bool {
  servers.find(server) is some(i) and @retires[i] is some(early) and second >= early + 4
}

fn Case.records_at(self, second: Int) -> Map<Text, (Int, Text)> {
  var records = Map<Text, (Int, Text)>()
  made =
    @changes.filter(((when, row)) => when <= second and (when < 0 or owners[row.owner] != "h.test"))
  for row in @rows.map(row => row) + made.sorted_by(change => change.0).map(change => change.1) {
    records[owners[row.owner]] = (row.ttl, targets[row.to])
  }

  records.retain((name, (_, to)) => to != "" and @is_stored(name, second))
  records
}

fn answer(records: Map<Text, (Int, Text)>, name: Str) -> (Int, Text)? {
  var nearest: Text = name
  while not records.any((owner, _) => is_in(owner, nearest)) { nearest = try nearest.cut('.').1 }

  records.get(if nearest == name { nearest } else { "*.{nearest}" })
}

// One way that a lookup could end.
pub data Way { kind: Text, address: Text? = none, via: List<Text> }

// What's stored during one second.
pub data Snapshot { domains: List<Text>, records: Map<Text, (Int, Text)>, missing_ttl: Int }

fn Snapshot.has(self, name: Str) -> Bool { @domains.any(domain => is_in(name, domain)) }

pub fn Snapshot.listed(self) -> List<Record> {
  @records.map((name, (ttl, to)) => record_of(name, ttl, to))
}

fn Case.snapshot(self, second: Int) -> Snapshot {
  Snapshot {
    domains: @domains_at(second),
    records: @records_at(second),
    missing_ttl: @missing_ttl_at(second),
  }
}

// `history` has one second and the four before it, latest first, and a visitor may have asked at
// the very end of one.
pub fn remembered(history: [Snapshot], name: Str) -> Set<Text> {
  var answers = Set<Text>()
  for age, stored in history {
    if not stored.has(name) { continue }
    (ttl, to) = answer(stored.records, name) else (stored.missing_ttl, "none")
    if age <= ttl { answers.extend(to.words().map<Text>(word => word)) }
  }

  answers
}

// Adds each way that a lookup of the last name in `path` could end.
pub fn visit(history: [Snapshot], path: List<Text>, edit ways: Set<Way>) {
  (name, via) = (path[path.size - 1], path[1..])
  if path.count(each => each == name) > 1 {
    ways.add(Way { kind: "alias_loop", via })
    return
  }

  if not history[0].has(name) { ways.add(Way { kind: "outside", via }) }

  for given in remembered(history, name) {
    if given == "none" {
      ways.add(Way { kind: if via.is_empty() { "no_record" } else { "dead_end" }, via })
    } else if given.starts_with("192") {
      ways.add(Way { kind: "address", address: given, via })
    } else {
      visit(history, path + [given], edit ways)
    }
  }
}

fn Case.problems_with(self, way: Way, second: Int) -> List<Way> {
  var found = List<Way>()
  if way.kind is "alias_loop" | "dead_end" | "outside" { found.push(way) }
  if way.address is some(server) and @has_retired(server, second) {
    found.push(Way { ..way, kind: "retired_server" })
  }

  if way.kind != "alias_loop" and way.via.size > 4 - @spare_aliases {
    found.push(Way { kind: "too_many_aliases", via: way.via })
  }

  found
}

// Says whether a name that the plan edits loses its answer, and gets one again later.
fn Case.has_gap(self) -> Bool {
  seconds = List.filled_by(10, i => @records_at(i - 1))
  @edits().any(planned => {
    name = planned.set?.name else (planned.remove else panic("an edit has a name"))
    answered = seconds.map(records => if answer(records, name) is none { "-" } else { "+" })
    answered.join("").trim_chars("-").contains("-")
  })
}

// Returns what's really stored, as staff have left it by second 0.
fn Case.state(self) -> State {
  var state = state_with([])
  for i, server in servers {
    if @retires[i] is some(early) { state.retirements.put(server, at(early + 4)) }
  }

  state.house_rules = HouseRules {
    ..house_rules.usual,
    min_ttl: 0,
    max_aliases: 4 - @spare_aliases,
    allows_apex_alias: true,
  }

  for second in -7..0 {
    (stored, missing_ttl) = (@snapshot(second), @missing_ttl_at(second))
    staff.store_only(edit state, second, stored.domains, stored.listed(), missing_ttl, "h.test")
  }

  state
}

fn Case.edits(self) -> List<Edit> {
  var edits = List<Edit>()
  for second in 0..=8 {
    (before, after) = (@records_at(second - 1), @records_at(second))
    for name, (ttl, to) in after {
      if before.get(name) != (ttl, to) { edits.push(edit_of(at(second), name, ttl, to)) }
    }

    for name, _ in before {
      if not after.has(name) { edits.push(edit_of(at(second), name, 0, "")) }
    }
  }

  edits
}

pub fn is_during(second: Int, from: Moment, until: Moment?) -> Bool {
  from <= at(second) and not (until is some(end) and end <= at(second))
}

// It's a list, so that a destination that's shown twice is noticed.
pub fn shown_ways(reply: Reply, name: Str, second: Int) -> List<Way> {
  listed = reply.listing_for(name) else return [Way { kind: "no_record", via: [] }]
  listed.destinations
    .filter(it => is_during(second, it.from, it.until))
    .map(it => Way { kind: it.kind, address: it.address, via: it.via })
}

pub fn shown_problems(reply: Reply, name: Str, second: Int) -> Set<Way> {
  listed = reply.listing_for(name) else return Set()
  found = reply.problems.filter(it => {
    it.name == listed.name
      and it.kind is not "gap" | "goes_missing"
      and is_during(second, it.from, it.until)
  })

  Set.of(found.map(it => Way { kind: it.kind, address: it.address, via: it.via }))
}

test "a reply shows just what visitors could meet, and judges by that" (case: Case) {
  set_time_limit(120s)
  domain = case.anns_domain(0) else panic("Ann has a domain")
  reply = reply_to(case.state(), domain, at(0), case.edits())
  var met = Set<Text>(), latest = Map<Text, Set<Way>>()
  var settled_at = case.edits().last()?.at else at(0)
  for second in 0..=last_second {
    history = List.filled_by(5, age => case.snapshot(second - age))
    for name in looked_up.filter(it => is_in(it, domain)) {
      var ways = Set<Way>()
      visit(history, [name], edit ways)
      shown = shown_ways(reply, name, second)
      expect Set.of(shown) == ways and shown.size == ways.size

      problems = ways.keys().flat_map(way => case.problems_with(way, second))
      expect shown_problems(reply, name, second) == Set.of(problems)
      met.extend(problems.map(problem => problem.kind))
      if latest.put(name, ways) != ways { settled_at = max(settled_at, at(second)) }
    }
  }

  expect reply.problems.any(problem => problem.kind == "gap") == case.has_gap()
  expect reply.verdict
    == if case.has_gap() or met.any(kind => kind != "outside") {
      "unsafe"
    } else if met.has("outside") {
      "unverified"
    } else {
      "safe"
    }

  expect (reply.domain, reply.from, reply.settled_at) == (domain, at(0), settled_at)
}

// Says whether README.md lets the problem be ignored. A retired server never is, by SPEC.md.
pub fn is_waived(problem: Problem, ignore: [Text]) -> Bool {
  ignore.has(problem.name) and problem.kind is "alias_loop" | "dead_end" | "gap" | "goes_missing"
}

pub fn marked(problem: Problem, is_ignored: Bool) -> Problem {
  Problem { ..problem, ignored: if is_ignored { true } else { none } }
}

pub fn worst(verdicts: [Text]) -> Text {
  ["unsafe", "unverified"].first_where(verdict => verdicts.has(verdict)) else "safe"
}

pub fn verdict_on(problems: [Problem]) -> Text {
  worst(problems.filter(it => it.ignored is none).map(it => it.verdict))
}

// The test above checks the reply that ignores nothing.
test "ignoring names marks just their problems, and judges by the rest" (
  case: Case,
  is_ignored: [Bool; 13],
) {
  set_time_limit(120s)
  (state, domain) = (case.state(), case.anns_domain(0) else panic("Ann has a domain"))
  ignore = List.filled_by(13, i => i).filter(i => is_ignored[i]).map<Text>(i => looked_up[i])
  plain = reply_to(state, domain, at(0), case.edits())
  reply = reply_to(state, domain, at(0), case.edits(), ignore)
  problems = plain.problems.map(it => marked(it, is_waived(it, ignore)))
  expect reply == Reply {
    ..plain,
    problems,
    verdict: verdict_on(problems),
    safer_timings: reply.safer_timings,
  }

  with_problems = ignore.filter(name => problems.any(it => it.name == name))
  expect reply_to(state, domain, at(0), case.edits(), with_problems) == reply
}
