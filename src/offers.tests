// What an offer may cost the customer. These tests judge it from the replies alone, at both routes.
import random { Rng }
import ./records { Record }
import ./replies { Edit, Offer, Problem, edit_of, joint_reply_to, reply_to }
import ./samples { name_of, new_server, old_server, record_of, state_with, today }
import ./zones { Zone }

// Ann has these domains. A plan that isn't joint is for the first. The clock says 09:00, and the
// old server retires at 12:00.
data Move {
  domains: List<Text>,
  missing_ttl: records.Ttl = 300,
  records: List<Record>,
  edits: List<Edit>,
  ignore: List<Text> = [],
  is_joint: Bool,
}

data Outcome { verdict: Text, problems: List<Problem>, offer: Offer? }

fn Move.outcome_of(self, edits: List<Edit>) -> Outcome {
  zones = @domains.map(name_of).map(domain => {
    Zone(domain, @missing_ttl, @records.filter(record => record.name.is_within(domain)))
  })

  var state = state_with([], zones)
  state.retirements.put(old_server, today("12:00"))
  state.house_rules.allows_apex_alias = true
  if @is_joint {
    whole = joint_reply_to(state, today("09:00"), edits, ignore: @ignore)
    problems = whole.domains.flat_map(domain => domain.problems)
    return Outcome { verdict: whole.verdict, problems, offer: whole.safer_timings }
  }

  reply = reply_to(state, @domains[0], today("09:00"), edits, @ignore)
  Outcome { verdict: reply.verdict, problems: reply.problems, offer: reply.safer_timings }
}

// Returns the edits that an unsafe plan is offered, which have to be safe.
fn Move.offered(self) -> List<Edit> {
  planned = @outcome_of(@edits)
  offer = planned.offer else panic("no timings were offered")
  expect (planned.verdict, offer.verdict) == ("unsafe", "safe")
  expect @outcome_of(offer.edits).verdict == "safe"
  offer.edits
}

test "ignoring a name that's only on a retired server doesn't let an offer break it" {
  move = Move {
    domains: ["c.test"],
    missing_ttl: 3600,
    records: [record_of("www.c.test", 7200, old_server)],
    edits: [
      edit_of(today("13:00"), "new.c.test", 3600, new_server),
      edit_of(today("14:00"), "www.c.test", 3600, "new.c.test"),
    ],
    ignore: ["www.c.test"],
    is_joint: each(false, true),
  }

  offered = move.offered()
  expect move.outcome_of(offered).problems == []
  for planned in move.edits {
    expect offered.any(made => made.set == planned.set and made.time() < planned.time())
  }
}

test "ignoring a wildcard doesn't take away the offer for a name that leads through it" {
  move = Move {
    domains: ["b.test"],
    missing_ttl: 3600,
    records: [
      record_of("*.s.b.test", 7200, old_server),
      record_of("www.b.test", 3600, "shop.s.b.test"),
    ],
    edits: [
      edit_of(today("10:00"), "new.b.test", 3600, new_server),
      edit_of(today("10:00"), "*.s.b.test", 3600, "new.b.test"),
    ],
    ignore: if each(false, true) { ["*.s.b.test"] } else { [] },
    is_joint: each(false, true),
  }

  expect move.offered() == [
    edit_of(today("09:05"), "*.s.b.test", 60, old_server),
    move.edits[0],
    edit_of(today("11:00"), "*.s.b.test", 3600, "new.b.test"),
  ]
}

fn name_in(made: Edit) -> Text {
  made.set?.name else (made.remove else panic("an edit has a name"))
}

// Returns the records once all of these edits are made.
fn Move.records_after(self, edits: [Edit]) -> Map<Text, replies.Record> {
  stored = @records.map(it => edit_of(today("06:00"), it.name.text(), it.ttl, target_of(it)))
  var records = Map<Text, replies.Record>()
  for made in (stored + edits).sorted_by(it => it.time()) {
    match made.set {
      some(record) => records[record.name] = record
      none => _ = records.swap_remove(name_in(made))
    }
  }

  records
}

test "an offer doesn't leave the lifetime cut on a wildcard that the plan never edits" {
  move = Move {
    domains: ["w.test"],
    records: [record_of("w.test", 1200, old_server), record_of("*.a.w.test", 600, "w.test")],
    edits: [
      edit_of(today("11:30"), "c.b.a.w.test", 600, "w.test"),
      edit_of(today("11:49"), "w.test", 1200, new_server),
    ],
    is_joint: each(false, true),
  }

  expect move.records_after(move.offered())["*.a.w.test"].ttl == 600
}

fn in_days(days: Int) -> Moment { today("09:00") + days * 24h }

// The plan removes these names in 29 days, moves n.test in 30, and moves mail.n.test in 31.
fn late_move(removed: [Record], is_joint: Bool) -> Move {
  kept = [record_of("n.test", 3600, old_server), record_of("mail.n.test", 3600, new_server)]
  edits = removed.map(record => edit_of(in_days(29), record.name.text(), 0, "")) + [
    edit_of(in_days(30), "n.test", 3600, new_server),
    edit_of(in_days(31), "mail.n.test", 3600, "192.0.2.3"),
  ]

  Move { domains: ["n.test"], records: removed + kept, edits, is_joint }
}

fn times_in(edits: [Edit]) -> Map<Text, Moment> {
  Map.of(edits, made => (name_in(made), made.time()))
}

test "edits that have no part in the problem keep their times" {
  set_time_limit(120s)
  (shop, more) = each((new_server, 0), ("n.test", 0), (new_server, 400))
  removed = [record_of("shop.n.test", 3600, shop)]
    + List.filled_by(more, i => record_of("h{i}.n.test", 3600, new_server))
  move = late_move(removed, each(false, true))
  expect move.offered()
    == [edit_of(today("11:00"), "n.test", 3600, new_server)]
      + move.edits.filter(made => name_in(made) != "n.test")
}

test "a name on a retiring server is removed no sooner than its lifetime needs" {
  move = late_move([record_of("shop.n.test", 3600, old_server)], each(false, true))
  expect times_in(move.offered()) == Map.of_pairs([
    ("shop.n.test", today("11:00")),
    ("n.test", today("11:00")),
    ("mail.n.test", in_days(31)),
  ])
}

test "each of the most edits that a plan can have gets its own time, even beside a wildcard" {
  set_time_limit(120s)
  removed = List.filled_by(498, i => {
    record_of("h{i}.eu.n.test", 600 + i, if i % 2 == 0 { old_server } else { new_server })
  })

  plain = late_move(removed, each(false, true))
  kept = ["*.n.test", "eu.n.test"].map(name => record_of(name, 60, new_server))
  move = Move { ..plain, records: plain.records + kept }
  times = times_in(move.offered())
  for i, record in removed {
    expect times[record.name.text()]
      == if i % 2 == 0 { today("12:00") - record.ttl * 1s } else { in_days(29) }
  }
}

test "removals that would leave a gap if they were apart are put off together" {
  plain = late_move(
    [record_of("x.eu.n.test", 3600, old_server), record_of("y.eu.n.test", 3600, new_server)],
    each(false, true),
  )
  move = Move { ..plain, records: plain.records + [record_of("*.n.test", 60, new_server)] }
  times = times_in(move.offered())
  expect (times["x.eu.n.test"], times["y.eu.n.test"]) == (today("11:00"), today("11:00"))
}

test "an alias comes forward only as far as the name that it leads to needs" {
  move = late_move(
    [record_of("www.n.test", 600, "shop.n.test"), record_of("shop.n.test", 3600, old_server)],
    each(false, true),
  )
  times = times_in(move.offered())
  expect (times["www.n.test"], times["shop.n.test"]) == (today("10:50"), today("11:00"))
}

test "a wildcard comes forward with the removal that would otherwise leave a gap" {
  move = Move {
    domains: ["f.test"],
    records: [record_of("f.test", 3600, new_server), record_of("www.f.test", 3600, old_server)],
    edits: [
      edit_of(today("14:00"), "*.f.test", 3600, new_server),
      edit_of(today("14:00"), "www.f.test", 0, ""),
    ],
    is_joint: each(false, true),
  }

  expect move.offered() == move.edits.map(made => Edit { ..made, at: today("11:00") })
}

// Each is a record's name, and a name by which an alias can reach it. A joint plan has all of them.
const drawn_names: [(Str, Str); 8] = [
  ("a.test", "a.test"),
  ("w.a.test", "w.a.test"),
  ("x.a.test", "x.a.test"),
  ("*.a.test", "q.a.test"),
  ("*.s.a.test", "q.s.a.test"),
  ("y.s.a.test", "y.s.a.test"),
  ("w.b.test", "w.b.test"),
  ("*.b.test", "q.b.test"),
]

fn pick<T: Copy>(edit rng: Rng, choices: [T]) -> T { choices[rng.below(choices.size)] }

// Returns records for some of the names. Each is at one of `servers`, or is an alias to an earlier
// one.
fn draw_layout(edit rng: Rng, names: [(Str, Str)], servers: [Str]) -> List<Record> {
  var made = List<Record>(), reachable = List<Text>()
  for (name, reached_by) in rng.sample(names, rng.between(1, 4)) {
    is_alias = not reachable.is_empty() and rng.chance(0.6)
    to: Text = if is_alias { pick(edit rng, reachable) } else { pick(edit rng, servers) }
    made.push(record_of(name, pick<records.Ttl>(edit rng, [60, 600, 3600, 7200]), to))
    reachable.push(reached_by)
  }

  made
}

fn target_of(record: Record) -> Text {
  match record.target {
    :addresses(all) => all[0].text()
    :alias(name) => name.text()
  }
}

// Draws a move from one working layout to another, which ignores some of its problems' names.
fn draw_move(edit rng: Rng) -> Move {
  is_joint = rng.chance(0.5)
  names = drawn_names[..if is_joint { 8 } else { 6 }]
  before = draw_layout(edit rng, names, [old_server, old_server, new_server])
  after = draw_layout(edit rng, names, [new_server])
  times = rng.sample(
    [
      today("09:00"),
      today("10:00"),
      today("11:30"),
      today("11:49"),
      today("14:00"),
      today("09:00") + 29 * 24h,
    ],
    rng.between(1, 3),
  )

  var edits = List<Edit>()
  for (name, _) in names {
    time = pick(edit rng, times)
    was = before.first_where(record => record.name.text() == name)
    if after.first_where(record => record.name.text() == name) is some(record) {
      // Some names are first removed, or given a short lifetime.
      is_prepared = was is not none and rng.chance(0.2)
      if is_prepared and was is some(current) {
        edits.push(edit_of(time, name, 60, if rng.chance(0.5) { target_of(current) } else { "" }))
      }

      pause = if is_prepared { 20m } else { 0m }
      edits.push(edit_of(time + pause, name, record.ttl, target_of(record)))
    } else if was is some(current) and (target_of(current) == old_server or rng.chance(0.4)) {
      edits.push(edit_of(time, name, 0, ""))
    }
  }

  missing_ttl = pick<records.Ttl>(edit rng, [300, 3600])
  move = Move { domains: ["a.test", "b.test"], missing_ttl, records: before, edits, is_joint }
  troubled = Set.of(move.outcome_of(edits).problems.map(problem => problem.name)).keys()
  Move { ..move, ignore: troubled.filter(_ => rng.chance(0.4)) }
}

// Few moves bring out any one fault, so each seed gives many.
fn draw_moves(seed: u64) -> List<Move> {
  var rng = random.new(seed)
  List.filled_by(40, _ => draw_move(edit rng))
}

fn is_break(problem: Problem) -> Bool { problem.kind is "alias_loop" | "dead_end" | "gap" }

// Says whether these edits could be offered for a plan that has these problems.
fn Move.can_offer(self, edits: List<Edit>, planned: [Problem]) -> Bool {
  sent_back = @outcome_of(edits)
  sent_back.verdict != "unsafe" and sent_back.problems.filter(is_break).all(left => {
    planned.any(it => it.name == left.name and is_break(it) and it.ignored == true)
  })
}

test "an offer breaks only names whose breaks the plan has ignored" (seed: u64) {
  set_time_limit(120s)
  for move in draw_moves(seed) {
    planned = move.outcome_of(move.edits)
    offer = planned.offer else continue
    expect move.can_offer(offer.edits, planned.problems)
  }
}

// Draws a move whose edits are all made at once, with little time to spare.
fn draw_tight_move(edit rng: Rng) -> Move {
  move = draw_move(edit rng)
  time = today("10:00")
  final = Map.of(move.edits, made => (name_in(made), Edit { ..made, at: time }))
  records = move.records.map(record => Record { ..record, ttl: 7200 })
  Move { ..move, missing_ttl: 3600, records, edits: final.values(), ignore: [] }
}

test "a plan that has an offer keeps one whatever it ignores, unless that makes it safe" (
  seed: u64,
) {
  set_time_limit(120s)
  var rng = random.new(seed)
  for move in draw_moves(seed) + List.filled_by(40, _ => draw_tight_move(edit rng)) {
    plain = Move { ..move, ignore: [] }.outcome_of(move.edits)
    if plain.offer is none { continue }

    broken = Set.of(plain.problems.filter(is_break).map(problem => problem.name)).keys()
    for ignore in [move.ignore] + broken.map<List<Text>>(name => [name]) {
      outcome = Move { ..move, ignore }.outcome_of(move.edits)
      expect outcome.verdict == "safe" or outcome.offer is not none
    }
  }
}

test "an offer leaves the records just as the plan would" (seed: u64) {
  set_time_limit(120s)
  for move in draw_moves(seed) {
    offer = move.outcome_of(move.edits).offer else continue
    expect move.records_after(offer.edits) == move.records_after(move.edits)
  }
}

// Returns the place in `offered` of each edit that comes early, and its planned time. A name's cut
// comes before the plan's edits to it.
fn Move.early_edits(self, offered: [Edit]) -> List<(Int, Moment)> {
  var found = List<(Int, Moment)>()
  for name in Set.of(@edits.map(name_in)) {
    planned = @edits.filter(made => name_in(made) == name).sorted_by(made => made.time())
    places = List.filled_by(offered.size, i => i).filter(i => name_in(offered[i]) == name)
    for i, place in places.last_items(planned.size) {
      expect Edit { ..offered[place], at: planned[i].at } == planned[i]
      if offered[place].time() < planned[i].time() { found.push((place, planned[i].time())) }
    }
  }

  found
}

// Says whether an offer would still stand with the edit in this place put off until `time`.
fn Move.could_wait(self, offered: [Edit], place: Int, time: Moment, planned: [Problem]) -> Bool {
  name = name_in(offered[place])
  if offered[place + 1..].any(later => name_in(later) == name and later.time() <= time) {
    return false
  }

  var edits = copy offered
  edits[place].at = time
  @can_offer(edits, planned)
}

test "no edit comes forward for nothing, or leaves a retiring server too soon" (seed: u64) {
  set_time_limit(120s)
  for move in draw_moves(seed) {
    planned = move.outcome_of(move.edits)
    offered = planned.offer?.edits else continue
    retiring = planned.problems.filter(it => it.kind == "retired_server").map(it => it.name)
    for (place, planned_at) in move.early_edits(offered) {
      expect not move.could_wait(offered, place, planned_at, planned.problems)

      // Only its lifetime, or an edit that waits for it, may keep it from coming later.
      name = name_in(offered[place])
      if retiring.has(name) and move.records_after(offered[..place]).has(name) {
        expect not move.could_wait(offered, place, offered[place].time() + 1s, planned.problems)
      }
    }
  }
}
