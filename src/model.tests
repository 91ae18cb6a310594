// Compares rehearsals with a slow model, which tries each second and each name in a small world.
// The model is written from the spec and RFC 4592, on plain text and numbers, and shares no code.
import ./hosts { Host }
import ./house_rules { HouseRules }
import ./plans { Edit, Plan }
import ./problems { Verdict }
import ./rehearsals { Rehearsal }
import ./samples { at, name_of, record_of }
import ./state { State }
import ./zones { Zone }

// Staff have made the changes before second 0, and the plan has the rest.
type Second = Int where -6 <= it <= 8
type Short = Int where 0 <= it <= 4
const last_second = 14

type Pick = Int where 0 <= it < 8

const owners: [Str; 8] = [
  "a.test", "w.a.test", "w.a.test", "y.a.test", "x.w.a.test", "*.a.test", "*.w.a.test", "h.test",
]

type To = Int where 0 <= it < 12

const targets: [Str; 12] = [
  "192.0.2.1",
  "192.0.2.2",
  "192.0.2.1 192.0.2.3",
  "",
  "",
  "a.test",
  "w.a.test",
  "y.a.test",
  "x.w.a.test",
  "z.w.a.test",
  "h.test",
  "cdn.example",
]

// Every name above, and one that nothing mentions below each.
const looked_up: [Str; 11] = [
  "a.test", "w.a.test", "y.a.test", "x.w.a.test", "z.a.test", "z.z.a.test", "z.w.a.test",
  "q.w.a.test", "z.z.w.a.test", "z.y.a.test", "z.x.w.a.test",
]

data Row { owner: Pick, ttl: Short, to: To }
data Case { rows: [Row; 5], changes: List<(Second, Row)>, missing_ttl: Short, retires: Second }

fn Case.records_at(self, second: Int) -> Map<Text, (Int, Text)> {
  var records = Map<Text, (Int, Text)>()
  made =
    @changes.filter(((when, row)) => when <= second and (when < 0 or owners[row.owner] != "h.test"))
  for row in @rows.map(row => row) + made.sorted_by(change => change.0).map(change => change.1) {
    records[owners[row.owner]] = (row.ttl, targets[row.to])
  }

  records.retain((_, (_, to)) => to != "")
  records
}

fn reply(records: Map<Text, (Int, Text)>, name: Str) -> (Int, Text)? {
  var nearest: Text = name
  while not records.any((owner, _) => owner == nearest or owner.ends_with(".{nearest}")) {
    nearest = try nearest.cut('.').1
  }

  records.get(if nearest == name { nearest } else { "*.{nearest}" })
}

// Adds each way that a lookup of the last name in `path` could end. `history` has the records in
// each of the last five seconds, latest first, and a visitor may have asked at the very end of one.
fn Case.visit(self, history: [Map<Text, (Int, Text)>], path: List<Text>, edit ends: Set<Text>) {
  name = path[path.size - 1]
  if name == "cdn.example" {
    _ = ends.add("outside")
    return
  }

  if path.count(each => each == name) > 1 {
    _ = ends.add("circle")
    return
  }

  var answers = Set<Text>()
  for age, records in history {
    (ttl, to) = reply(records, name) else (Int(@missing_ttl), "none")
    if age <= ttl { answers.extend(to.words().map<Text>(word => word)) }
  }

  for answer in answers {
    if answer == "none" {
      ends.add(if path.size > 1 { "dead_end" } else { "none" })
    } else if answer.starts_with("192") {
      ends.add(answer)
    } else {
      @visit(history, path + [answer], edit ends)
    }
  }
}

// Returns the real zone, as staff have left it by second 0.
fn Case.zone(self, domain: Str) -> Zone {
  var zone: Zone? = none
  for second in -7..0 {
    records = @records_at(second).filter_map((name, (ttl, to)) => {
      if name.ends_with(domain) { record_of(name, ttl, to) } else { none }
    })

    if edit zone is some(stored) {
      stored.replace(at(second), @missing_ttl, records)
    } else {
      zone = Zone(name_of(domain), @missing_ttl, records)
    }
  }

  zone else panic("the loop ran")
}

fn Case.plan(self) -> Plan {
  var edits = List<Edit>()
  for second in 0..=8 {
    (before, after) = (@records_at(second - 1), @records_at(second))
    for name, (ttl, to) in after {
      if before.get(name) != (ttl, to) { edits.push(samples.set(second, name, ttl, to)) }
    }

    for name, _ in before {
      if not after.has(name) { edits.push(samples.remove(second, name)) }
    }
  }

  Plan(@zone("a.test"), at(0), edits)
}

fn Case.state(self) -> State {
  var state = samples.state_with([("192.0.2.1", @retires + 4)], [@zone("h.test")])
  state.house_rules = HouseRules { ..house_rules.usual, min_ttl: 0, allows_apex_alias: true }
  state
}

// Reads a rehearsal as README.md tells a customer to.
fn shown_ends(rehearsal: Rehearsal, name: Str, second: Int) -> Set<Text> {
  outlooks = Map.of(rehearsal.outlooks, outlook => (outlook.name.text(), outlook.journeys))
  var nearest: Text = name
  while not outlooks.has(nearest) { nearest = nearest.cut('.').1 else panic("a.test is listed") }
  journeys = outlooks.get(if nearest == name { nearest } else { "*.{nearest}" })
    else return Set<Text>.of(["none"])

  Set.of(journeys.filter(it => it.span.from <= at(second) < it.span.until).map<Text>(journey => {
    match journey.end {
      :address(address) => address.text()
      :no_record => if journey.via.is_empty() { "none" } else { "dead_end" }
      :outside => "outside"
      :circle => "circle"
      :too_far => "too_far"
    }
  }))
}

test "a rehearsal shows just what visitors could meet, and judges by that" (case: Case) {
  set_time_limit(120s)
  rehearsal = rehearsals.rehearse(case.plan(), Host(case.state(), at(0)))
  var met = Set<Text>()
  for second in 0..=last_second {
    history = List.filled_by(5, age => case.records_at(second - age))
    for name in looked_up {
      var ends = Set<Text>()
      case.visit(history, [name], edit ends)
      expect shown_ends(rehearsal, name, second) == ends
      if ends.has("192.0.2.1") and second >= case.retires + 4 { met.add("retired") }
      met.add_all(ends)
    }
  }

  kinds = rehearsal.problems.map(problem => problem.kind)
  expect kinds.has(:retired_server) == met.has("retired")
  expect kinds.has(:alias_loop) == met.has("circle")
  expect kinds.has(:dead_end) == met.has("dead_end")

  is_broken = met.has("retired") or met.has("circle") or met.has("dead_end") or kinds.has(:gap)
  expected: Verdict = if is_broken {
    :unsafe
  } else if met.has("outside") {
    :unverified
  } else {
    :safe
  }

  expect rehearsal.verdict == expected
}
