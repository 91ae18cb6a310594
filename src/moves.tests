// A customer's move off a retiring server, for tests that judge an offer from the replies alone.
import random { Rng }
import ./records { Record }
import ./replies { Edit, Outcome, Problem, Route, edit_of, outcome_at }
import ./samples { name_of, new_server, old_server, record_of, state_with, today }
import ./zones { Zone }

// Ann has these domains. A plan that isn't joint is for the first. The clock says 09:00, and the
// old server retires at 12:00.
pub data Move {
  domains: List<Text>,
  missing_ttl: records.Ttl = 300,
  records: List<Record>,
  edits: List<Edit>,
  ignore: List<Text> = [],
  is_joint: Bool,
}

pub fn Move.outcome_of(self, edits: List<Edit>) -> Outcome {
  zones = @domains.map(name_of).map(domain => {
    Zone(domain, @missing_ttl, @records.filter(record => record.name.is_within(domain)))
  })

  var state = state_with([], zones)
  state.retirements.put(old_server, today("12:00"))
  state.house_rules.allows_apex_alias = true
  route: Route = if @is_joint { :joint } else { :domain(@domains[0]) }
  outcome_at(state, route, today("09:00"), edits, @ignore)
}

// Returns the edits that an unsafe plan is offered, which have to be safe.
pub fn Move.offered(self) -> List<Edit> {
  planned = @outcome_of(@edits)
  offer = planned.offer else panic("no timings were offered")
  expect (planned.verdict, offer.verdict) == ("unsafe", "safe")
  expect @outcome_of(offer.edits).verdict == "safe"
  offer.edits
}

pub fn name_in(made: Edit) -> Text {
  made.set?.name else (made.remove else panic("an edit has a name"))
}

// Returns the records once all of these edits are made.
pub fn Move.records_after(self, edits: [Edit]) -> Map<Text, replies.Record> {
  stored = @records.map(it => edit_of(today("06:00"), it.name.text(), it.ttl, target_of(it)))
  var records = Map<Text, replies.Record>()
  for made in (stored + edits).sorted_by(it => it.time()) {
    match made.set {
      some(record) => records[record.name] = record
      none => _ = records.swap_remove(name_in(made))
    }
  }

  records
}

pub fn is_break(problem: Problem) -> Bool { problem.kind is "alias_loop" | "dead_end" | "gap" }

// Says whether these edits could be offered for a plan that has these problems.
pub fn Move.can_offer(self, edits: List<Edit>, planned: [Problem]) -> Bool {
  sent_back = @outcome_of(edits)
  sent_back.verdict != "unsafe" and sent_back.problems.filter(is_break).all(left => {
    planned.any(it => it.name == left.name and is_break(it) and it.ignored == true)
  })
}

// Each is a record's name, and a name by which an alias can reach it. A joint plan has all of them.
const drawn_names: [(Str, Str); 8] = [
  ("a.test", "a.test"),
  ("w.a.test", "w.a.test"),
  ("x.a.test", "x.a.test"),
  ("*.a.test", "q.a.test"),
  ("*.s.a.test", "q.s.a.test"),
  ("y.s.a.test", "y.s.a.test"),
  ("w.b.test", "w.b.test"),
  ("*.b.test", "q.b.test"),
]

fn pick<T: Copy>(edit rng: Rng, choices: [T]) -> T { choices[rng.below(choices.size)] }

// Returns records for some of the names. Each is at one of `servers`, or is an alias to an earlier
// one.
fn draw_layout(edit rng: Rng, names: [(Str, Str)], servers: [Str]) -> List<Record> {
  var made = List<Record>(), reachable = List<Text>()
  for (name, reached_by) in rng.sample(names, rng.between(1, 4)) {
    is_alias = not reachable.is_empty() and rng.chance(0.6)
    to: Text = if is_alias { pick(edit rng, reachable) } else { pick(edit rng, servers) }
    made.push(record_of(name, pick<records.Ttl>(edit rng, [60, 600, 3600, 7200]), to))
    reachable.push(reached_by)
  }

  made
}

fn target_of(record: Record) -> Text {
  match record.target {
    :addresses(all) => all[0].text()
    :alias(name) => name.text()
  }
}

// Draws a move from one working layout to another, which ignores some of its problems' names.
fn draw_move(edit rng: Rng) -> Move {
  is_joint = rng.chance(0.5)
  names = drawn_names[..if is_joint { 8 } else { 6 }]
  before = draw_layout(edit rng, names, [old_server, old_server, new_server])
  after = draw_layout(edit rng, names, [new_server])
  times = rng.sample(
    [
      today("09:00"),
      today("10:00"),
      today("11:30"),
      today("11:49"),
      today("14:00"),
      today("09:00") + 29 * 24h,
    ],
    rng.between(1, 3),
  )

  var edits = List<Edit>()
  for (name, _) in names {
    time = pick(edit rng, times)
    was = before.first_where(record => record.name.text() == name)
    if after.first_where(record => record.name.text() == name) is some(record) {
      // Some names are first removed, or given a short lifetime.
      is_prepared = was is not none and rng.chance(0.2)
      if is_prepared and was is some(current) {
        edits.push(edit_of(time, name, 60, if rng.chance(0.5) { target_of(current) } else { "" }))
      }

      pause = if is_prepared { 20m } else { 0m }
      edits.push(edit_of(time + pause, name, record.ttl, target_of(record)))
    } else if was is some(current) and (target_of(current) == old_server or rng.chance(0.4)) {
      edits.push(edit_of(time, name, 0, ""))
    }
  }

  missing_ttl = pick<records.Ttl>(edit rng, [300, 3600])
  move = Move { domains: ["a.test", "b.test"], missing_ttl, records: before, edits, is_joint }
  troubled = Set.of(move.outcome_of(edits).problems.map(problem => problem.name)).keys()
  Move { ..move, ignore: troubled.filter(_ => rng.chance(0.4)) }
}

// Few moves bring out any one fault, so each seed gives many.
pub fn draw_moves(seed: u64) -> List<Move> {
  var rng = random.new(seed)
  List.filled_by(40, _ => draw_move(edit rng))
}

// Draws a move whose edits are all made at once, with little time to spare.
pub fn draw_tight_move(edit rng: Rng) -> Move {
  move = draw_move(edit rng)
  time = today("10:00")
  final = Map.of(move.edits, made => (name_in(made), Edit { ..made, at: time }))
  records = move.records.map(record => Record { ..record, ttl: 7200 })
  Move { ..move, missing_ttl: 3600, records, edits: final.values(), ignore: [] }
}
