// Compares a joint rehearsal's reply with the slow model in model.tests, in a world of four
// domains. Which of them it should cover is worked out from README.md's words.
import ./house_rules { HouseRules }
import ./model {
  Snapshot, Way, is_during, is_in, is_waived, marked, remembered, shown_problems, shown_ways,
  verdict_on, visit, worst,
}
import ./replies { Covered, Edit, JointReply, Problem, Reply, edit_of, joint_reply_to }
import ./samples { at, state_with }
import ./staff
import ./state { State, staff_role }

// Staff have made the changes before second 0, and the plan has the rest.
type Past = Int where -5 <= it < 0
type Short = Int where 0 <= it <= 4
const last_second = 9

type Pick = Int where 0 <= it < 10

const owners: [Str; 10] = [
  "a.test", "w.a.test", "*.a.test", "b.test", "*.b.test", "y.w.b.test", "c.test", "w.c.test",
  "w.x.test", "*.x.test",
]

type To = Int where 0 <= it < 15

const targets: [Str; 15] = [
  "192.0.2.2", "192.0.2.1", "192.0.2.2", "", "", "a.test", "w.a.test", "b.test", "y.w.b.test",
  "z.b.test", "c.test", "w.c.test", "w.x.test", "z.x.test", "cdn.example",
]

// Every name above, and ones that nothing mentions.
const looked_up: [Str; 15] = [
  "a.test", "w.a.test", "q.a.test", "q.w.a.test", "b.test", "w.b.test", "y.w.b.test", "z.b.test",
  "q.w.b.test", "q.y.w.b.test", "c.test", "w.c.test", "w.x.test", "z.x.test", "q.w.x.test",
]

data Row { owner: Pick, ttl: Short, to: To }

// Bo has x.test, and Ann has the rest.
const layouts: [Str; 5] = [
  "a.test b.test c.test x.test",
  "a.test c.test w.b.test x.test",
  "a.test b.test c.test",
  "a.test c.test x.test",
  "a.test c.test w.b.test",
]

data Case {
  rows: [Row; 8],
  changes: [(Past, Row); 3],
  planned: [(Short, Row); 2],
  more_planned: List<(Short, Row)>,
  layouts: [(Past, Short); 2],  // from which second on
  missing_ttl: Short,
  retires: Short?,  // 192.0.2.1, less 3
  is_staff: Bool,
  gives_owner: Bool,
}

fn owner_of(domain: Str) -> Text {
  if domain == "x.test" { "bo" } else { "ann" }
}

fn Case.domains_at(self, second: Int) -> List<Text> {
  chosen = @layouts.filter(((from, _)) => from <= second).max_by(((from, _)) => from)
  layouts[chosen?.1 else 0].words().map<Text>(word => word)
}

fn Case.open_domains(self) -> List<Text> {
  @domains_at(0).filter(domain => @is_staff or owner_of(domain) == "ann")
}

fn Case.owner(self) -> Text? {
  if not @gives_owner { none } else if @is_staff { "bo" } else { "ann" }
}

fn Case.snapshot(self, second: Int, has_plan: Bool = true) -> Snapshot {
  var made = @rows.map(row => (-6, row)) + @changes.map(((when, row)) => (Int(when), row))
  for (when, row) in @planned[..] + @more_planned.first_items(2) {
    is_allowed = @open_domains().any(domain => is_in(owners[row.owner], domain))
    if has_plan and is_allowed { made.push((when, row)) }
  }

  var records = Map<Text, (Int, Text)>()
  for (when, row) in made.sorted_by(change => change.0) {
    if when <= second { records[owners[row.owner]] = (row.ttl, targets[row.to]) }
  }

  domains = @domains_at(second)
  records.retain((name, (_, to)) => to != "" and domains.any(domain => is_in(name, domain)))
  Snapshot { domains, records, missing_ttl: @missing_ttl }
}

fn Case.history(self, second: Int, has_plan: Bool = true) -> List<Snapshot> {
  List.filled_by(5, age => @snapshot(second - age, has_plan))
}

// Returns what's really stored, as staff have left it by second 0.
fn Case.state(self) -> State {
  var state = state_with([])
  if @retires is some(early) { state.retirements.put("192.0.2.1", at(early + 3)) }
  state.house_rules = HouseRules {
    ..house_rules.usual,
    min_ttl: 0,
    max_aliases: 32,
    allows_apex_alias: true,
  }

  for second in -6..0 {
    stored = @snapshot(second)
    staff.store_only(edit state, second, stored.domains, stored.listed(), @missing_ttl, "x.test")
  }

  state
}

fn Case.edits(self) -> List<Edit> {
  var edits = List<Edit>()
  for second in 0..=4 {
    (before, after) = (@snapshot(second - 1).records, @snapshot(second).records)
    for name, (ttl, to) in after {
      if before.get(name) != (ttl, to) { edits.push(edit_of(at(second), name, ttl, to)) }
    }

    for name, _ in before {
      if not after.has(name) { edits.push(edit_of(at(second), name, 0, "")) }
    }
  }

  edits
}

fn Case.reply(self, ignore: List<Text> = []) -> JointReply {
  role = if @is_staff { staff_role } else { 0 }
  joint_reply_to(@state(), at(0), @edits(), @owner(), role, ignore)
}

// Returns each domain that should be covered, and whether it's edited.
fn Case.covered(self) -> List<(Text, Bool)> {
  names = @edits().filter_map(made => made.set?.name else made.remove)
  edited = @domains_at(0).filter(domain => names.any(name => is_in(name, domain)))
  history = @history(0, has_plan: false)
  @open_domains().filter_map(domain => {
    var reached = Set.of(looked_up.filter(name => is_in(name, domain)).map<Text>(name => name))
    for _ in owners {
      for name in reached.keys() { reached.add_all(remembered(history, name)) }
    }

    leads_in = reached.any(name => edited.any(other => is_in(name, other)))
    if leads_in or @owner() == owner_of(domain) { (domain, edited.has(domain)) } else { none }
  })
}

fn ways_from(history: [Snapshot], name: Str) -> Set<Way> {
  var ways = Set<Way>()
  visit(history, [name], edit ways)
  ways
}

fn Case.problem_with(self, way: Way, second: Int) -> Way? {
  if way.kind is "alias_loop" | "dead_end" | "outside" { return way }
  has_retired = way.address == "192.0.2.1" and second >= (try @retires) + 3
  if has_retired { Way { ..way, kind: "retired_server" } } else { none }
}

fn alone(reply: JointReply, covered: Covered) -> Reply {
  Covered { domain, verdict, names, problems, .. } = covered
  Reply {
    domain,
    verdict,
    from: reply.from,
    settled_at: reply.settled_at,
    names,
    problems,
    safer_timings: none,
  }
}

test "a joint rehearsal covers just the domains that it should" (cases: [Case; 4]) {
  set_time_limit(120s)
  for case in cases {
    expect case.reply().domains.map(it => (it.domain, it.edited)) == case.covered()
  }
}

test "a joint reply shows just what visitors could meet in each domain" (case: Case) {
  set_time_limit(120s)
  whole = case.reply()
  histories = List.filled_by(last_second + 1, second => case.history(second))
  var settled_at = case.edits().last()?.at else at(0), latest = Map<Text, Set<Way>>()
  for reply in whole.domains.map(covered => alone(whole, covered)) {
    // The model of one domain checks gaps, which no other domain has a part in.
    var verdicts = reply.problems.filter(it => it.kind == "gap").map(it => it.verdict)
    for second, history in histories {
      for name in looked_up.filter(it => is_in(it, reply.domain)) {
        (ways, shown) = (ways_from(history, name), shown_ways(reply, name, second))
        expect Set.of(shown) == ways and shown.size == ways.size

        problems = ways.filter_map(way => case.problem_with(way, second))
        expect shown_problems(reply, name, second) == Set.of(problems)
        for met in problems {
          verdicts.push(if met.kind == "outside" { "unverified" } else { "unsafe" })
        }

        if latest.put(name, ways) != ways { settled_at = max(settled_at, at(second)) }
      }
    }

    expect reply.verdict == worst(verdicts)
  }

  expect whole.verdict == worst(whole.domains.map(it => it.verdict))
  expect (whole.from, whole.settled_at) == (at(0), settled_at)
}

// Says whether it's a loop or a dead end that, at some second, only the plan's edits lead to.
fn Case.brings_about(self, problem: Problem) -> Bool {
  problem.kind is "alias_loop" | "dead_end"
    and List.filled_by(last_second + 1, i => i).any(second => {
      is_during(second, problem.from, problem.until)
        and not ways_from(@history(second, has_plan: false), problem.name)
          .has(Way { kind: problem.kind, via: problem.via })
    })
}

fn every_name() -> List<Text> { (looked_up[..] + owners).map<Text>(name => name) }

test "a joint plan ignores just its listed names' problems that it doesn't bring about" (
  case: Case,
  heeded: List<To>,
) {
  set_time_limit(120s)
  ignore = every_name().filter(name => not heeded.any(i => looked_up[i] == name))
  (plain, reply) = (case.reply(), case.reply(ignore))
  domains = plain.domains.map(covered => {
    problems =
      covered.problems.map(it => marked(it, is_waived(it, ignore) and not case.brings_about(it)))
    Covered { ..covered, problems, verdict: verdict_on(problems) }
  })

  verdict = worst(domains.map(it => it.verdict))
  expect reply == JointReply { ..plain, domains, verdict, safer_timings: reply.safer_timings }
}

test "a joint plan that brings new harm to any of the caller's domains is unsafe" (case: Case) {
  set_time_limit(120s)
  reply = case.reply(ignore: if each(false, true) { every_name() } else { [] })
  unsafe_domains = reply.domains.filter(it => it.verdict == "unsafe").map(it => it.domain)
  others = case.open_domains().filter(domain => not unsafe_domains.has(domain))
  for second in 0..=last_second {
    (planned, unplanned) = (case.history(second), case.history(second, has_plan: false))
    for name in looked_up.filter(it => others.any(domain => is_in(it, domain))) {
      for way in ways_from(planned, name).difference(ways_from(unplanned, name)) {
        expect way.kind == "outside" or case.problem_with(way, second) is none
      }
    }
  }
}
