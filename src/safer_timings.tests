// Whether safer timings are found, and which. offers.tests checks what they may cost, and
// postponing.tests that no edit comes early for nothing.
import random
import server/private_rows { Private }
import ./moves { Move, draw_moves, draw_tight_move, is_break }
import ./records { Record }
import ./replies { Route, edit_of, joint_reply_to, outcome_at, reply_to }
import ./samples {
  at, hourly, name_of, new_server, old_server, plan_of, record_of, remove, set, state_with, today,
  zone_of,
}
import ./state { State }
import ./zones { Zone }

fn retiring() -> State { state_with([(old_server, 9000)]) }

// Nothing is suggested before 300 s.
pub fn suggested(records: [Record], edits: [Edit], ignore: [Str] = []) -> List<Edit>? {
  state = retiring()
  (plan, host) = (plan_of(records, edits), Host(state, at(0)))
  scope = Scope { ignore: ignore.map(name_of) }
  suggest(plan, rehearsals.rehearse(plan, host, scope), host, scope)?.plan.edits
}

fn on_old_server(name: Str) -> Record { hourly(name, old_server) }

fn moved(seconds: Int, name: Str) -> Edit { set(seconds, name, 3600, new_server) }

test "the customer keeps their time if a shorter lifetime is enough" {
  expect suggested([on_old_server("a.test")], [moved(8000, "a.test")])
    == [set(4400, "a.test", 60, old_server), moved(8000, "a.test")]
}

test "a move that's too late comes forward just as far as it has to" {
  expect suggested([on_old_server("a.test")], [moved(20_000, "a.test")]) == [moved(5400, "a.test")]
}

test "edits that are too far apart are brought together" {
  records = [on_old_server("a.test"), on_old_server("www.a.test")]
  expect suggested(records, [moved(1000, "a.test"), moved(50_000, "www.a.test")])
    == [moved(1000, "a.test"), moved(5400, "www.a.test")]
}

test "an alias that's turned around waits for the old one to be forgotten" {
  records = [record_of("x.a.test", 600, "y.a.test"), record_of("y.a.test", 60, new_server)]
  expect suggested(records, [set(0, "y.a.test", 60, "x.a.test"), moved(0, "x.a.test")])
    == [moved(300, "x.a.test"), set(900, "y.a.test", 60, "x.a.test")]
}

test "the limit on work leaves room to order 500 edits, in the longest chains that are usual" {
  set_time_limit(120s)
  below = "{"x.".repeat(20)}a.test"
  edits = List.filled_by(500, i => {
    to = if i % 9 == 8 or i == 499 { new_server } else { "n{i + 1}.{below}" }
    set(1000, "n{i}.{below}", 60, to)
  })

  expect suggested([], edits)?.size == 500
}

test "nothing is suggested if the plan is safe, or no timing can help" {
  old_site = on_old_server("a.test")
  expect suggested([old_site], [moved(5400, "a.test")]) is none
  expect suggested([old_site, on_old_server("mail.a.test")], [moved(8000, "a.test")]) is none
  expect suggested([record_of("a.test", 9000, old_server)], [moved(1, "a.test")]) is none
  expect suggested([old_site], [remove(0, "a.test"), moved(10, "a.test")]) is none
}

test "an offer doesn't hold a removal back for an alias that's ignored" {
  records = [on_old_server("old.a.test"), record_of("blog.a.test", 86_400, "old.a.test")]
  drops: List<Edit> = [remove(400, "blog.a.test"), remove(400, "old.a.test")]
  edits = drops + [moved(400, "new.a.test"), set(400, "www.a.test", 60, "new.a.test")]
  expect suggested(records, edits) is none
  expect suggested(records, edits, ["blog.a.test"])
    == [moved(400, "new.a.test")] + drops + [set(430, "www.a.test", 60, "new.a.test")]
}

test "an offer doesn't keep an ignored name on its server until its new alias works" {
  records = [on_old_server("blog.a.test"), record_of("shop.a.test", 86_400, "gone.a.test")]
  edits = [
    moved(400, "shop.a.test"),
    moved(400, "new.a.test"),
    set(400, "blog.a.test", 60, "shop.a.test"),
    set(400, "www.a.test", 60, "new.a.test"),
  ]
  expect suggested(records, edits, ["blog.a.test", "shop.a.test"])
    == edits[..3] + [set(430, "www.a.test", 60, "new.a.test")]
}

test "an ignored alias is still put in order if others would come to lead through it" {
  records = [
    record_of("x.a.test", 60, old_server),
    record_of("y.a.test", 60, "x.a.test"),
    record_of("z.a.test", 60, "y.a.test"),
  ]
  edits = [
    set(8500, "y.a.test", 60, "z.a.test"),
    set(8900, "x.a.test", 60, "z.a.test"),
    moved(8900, "z.a.test"),
  ]
  expect suggested(records, edits) is not none
  expect suggested(records, edits, ["x.a.test"]) == suggested(records, edits)
}

test "an offer still waits for an ignored alias that another name leads through" {
  records = [
    record_of("old.a.test", 60, new_server),
    record_of("blog.a.test", 600, "old.a.test"),
    record_of("news.a.test", 60, "blog.a.test"),
  ]
  edits = [moved(400, "blog.a.test"), remove(400, "old.a.test")]
  expect suggested(records, edits, ["blog.a.test"])
    == [moved(400, "blog.a.test"), remove(1000, "old.a.test")]
}

test "ignoring a wildcard doesn't take away the offer for a name that leads through it" {
  move = Move {
    domains: ["b.test"],
    missing_ttl: 3600,
    records: [
      record_of("*.s.b.test", 7200, old_server),
      record_of("www.b.test", 3600, "shop.s.b.test"),
    ],
    edits: [
      edit_of(today("10:00"), "new.b.test", 3600, new_server),
      edit_of(today("10:00"), "*.s.b.test", 3600, "new.b.test"),
    ],
    ignore: if each(false, true) { ["*.s.b.test"] } else { [] },
    is_joint: each(false, true),
  }

  expect move.offered() == [
    edit_of(today("09:05"), "*.s.b.test", 60, old_server),
    move.edits[0],
    edit_of(today("11:00"), "*.s.b.test", 3600, "new.b.test"),
  ]
}

test "a plan that has an offer keeps one whatever it ignores, unless that makes it safe" (
  seed: u64,
) {
  set_time_limit(120s)
  var rng = random.new(seed)
  for move in draw_moves(seed) + List.filled_by(40, _ => draw_tight_move(edit rng)) {
    plain = Move { ..move, ignore: [] }.outcome_of(move.edits)
    if plain.offer is none { continue }

    broken = Set.of(plain.problems.filter(is_break).map(problem => problem.name)).keys()
    for ignore in [move.ignore] + broken.map<List<Text>>(name => [name]) {
      outcome = Move { ..move, ignore }.outcome_of(move.edits)
      expect outcome.verdict == "safe" or outcome.offer is not none
    }
  }
}

// Some of these are just before the retirement, where only a shorter lifetime keeps the time.
const edit_times: [Int; 6] = [8900, 8500, 10_000, 0, 400, 1600]

type Pick = Int where 0 <= it < 6
type Layout { first: Pick, choices: [(Pick, Pick); 4] }

// Returns records for some of four names, each of which leads to `address`.
fn Layout.records(self, address: Str) -> List<Record> {
  var made = List<Record>()
  for i, (to, ttl) in @choices {
    if to == 5 { continue }
    target = made.get(to).map(record => record.name.text()) else address
    made.push(record_of("n{(@first + i) % 4}.a.test", 60 + ttl * 300, target))
  }

  made
}

fn edits_between(old_records: [Record], new_records: [Record], times: [Pick; 4]) -> List<Edit> {
  var edits = List<Edit>()
  for i, time in times {
    name = name_of("n{i}.a.test")
    if new_records.first_where(record => record.name == name) is some(record) {
      edits.push(Edit { at: at(edit_times[time]), change: :set(record) })
    } else if old_records.any(record => record.name == name) {
      edits.push(remove(edit_times[time], name.text()))
    }
  }

  edits
}

test "a move between working layouts can be timed safely, with the same edits" (
  before: Layout,
  after: Layout,
  times: [Pick; 4],
) {
  old_records = before.records(old_server)
  edits = edits_between(old_records, after.records(new_server), times)
  state = retiring()
  (plan, host) = (plan_of(old_records, edits), Host(state, at(0)))
  if rehearsals.rehearse(plan, host).verdict is :safe { return }

  offered = suggested(old_records, edits) else panic("nothing was suggested")
  sent_back = Plan(plan.current, at(300), offered)
  expect rehearsals.rehearse(sent_back, host).verdict is :safe

  for name in (plan.edits + sent_back.edits).map(each => each.change.name()) {
    wanted = plan.edits.map(each => each.change).filter(change => change.name() == name)
    made = sent_back.edits.map(each => each.change).filter(change => change.name() == name)
    if made == wanted { continue }

    current =
      plan.current.holding(name)?.latest_record(name) else panic("an edit was added or lost")
    expect made[0] == :set(Record { ..current, ttl: host.rules().min_ttl }) and made[1..] == wanted
  }
}

fn as_sent(planned: Edit) -> replies.Edit {
  match planned.change {
    :remove(name) => replies.edit_of(planned.at, name.text(), 0, "")
    :set(record) => replies.edit_of(
      planned.at,
      record.name.text(),
      record.ttl,
      match record.target {
        :addresses(all) => all.map(address => address.text()).join(" ")
        :alias(name) => name.text()
      },
    )
  }
}

test "the offer that's sent is the one that was rehearsed" (
  before: Layout,
  after: Layout,
  times: [Pick; 4],
  ends_outside: Bool,
) {
  old_records = before.records(old_server)
  new_records = after.records(if ends_outside { "cdn.example" } else { new_server })

  // A time that the JSON rounded wouldn't be the one that was rehearsed.
  edits = edits_between(old_records, new_records, times).map(it => Edit { ..it, at: it.at + 7us })
  state = state_with([(old_server, 9000)], [Zone(name_of("a.test"), 30, old_records)])
  offer = reply_to(state, "a.test", at(0), edits.map(as_sent)).safer_timings
  expect offer?.edits == suggested(old_records, edits).map(found => found.map(as_sent))

  sent = offer else return
  again = reply_to(state, "a.test", at(300), sent.edits)
  expect sent.verdict
    == if ends_outside and not new_records.is_empty() { "unverified" } else { "safe" }
  expect (again.verdict, again.settled_at) == (sent.verdict, sent.settled_at)
}

test "an offer is found whatever is ignored, and gets its verdict when it's sent back" (
  before: Layout,
  after: Layout,
  times: [Pick; 4],
  picks: List<Pick>,
  is_joint: Bool,
) {
  old_records = before.records(old_server)
  edits = edits_between(old_records, after.records(new_server), times).map(as_sent)
  leftover = record_of("blog.a.test", 60, "gone.a.test")
  state = state_with([(old_server, 9000)], [zone_of("a.test", old_records + [leftover])])
  ignore = picks.first_items(4).map(i => "n{i}.a.test") + ["blog.a.test"]
  route: Route = if is_joint { :joint } else { :domain("a.test") }
  planned = outcome_at(state, route, at(0), edits, ignore)
  if planned.verdict == "safe" { return }

  offer = planned.offer else panic("nothing was suggested")
  expect offer.verdict == "safe"
  sent_back = outcome_at(state, route, at(300), offer.edits, ignore)
  expect sent_back.verdict == "safe" and sent_back.offer is none
}

// Ann has a domain for each of the four names, and Bo's x.test has an alias to each.
fn split_up(records: [Record]) -> State {
  domains = List.filled_by(4, i => "n{i}.a.test")
  var state = state_with([(old_server, 9000)], domains.map(domain => zone_of(domain, records)))
  relays = domains.map(domain => record_of("{domain}.x.test", 600, domain))
  state.domains.put("x.test", Private("bo", zone_of("x.test", relays)))
  state.house_rules.allows_apex_alias = true
  state
}

fn relayed(record: Record) -> Record {
  :alias(target) = record.target else return record
  record_of(record.name.text(), record.ttl, "{target}.x.test")
}

test "a move can be timed safely across domains, even through someone else's" (
  before: Layout,
  after: Layout,
  times: [Pick; 4],
  is_relayed: Bool,
) {
  old_records = before.records(old_server).map(it => if is_relayed { relayed(it) } else { it })
  new_records = after.records(new_server).map(it => if is_relayed { relayed(it) } else { it })
  (state, edits) = (split_up(old_records), edits_between(old_records, new_records, times))
  reply = joint_reply_to(state, at(0), edits.map(as_sent))
  if reply.verdict == "safe" { return }

  offer = reply.safer_timings else panic("nothing was suggested")
  again = joint_reply_to(state, at(300), offer.edits)
  expect (offer.verdict, again.verdict, again.settled_at) == ("safe", "safe", offer.settled_at)

  // Times aside, it has the same edits, and perhaps cuts the lifetimes of the old records.
  wanted = Set.of(edits.map(it => as_sent(Edit { ..it, at: at(0) })))
  cuts = old_records.map(it => as_sent(Edit { at: at(0), change: :set(Record { ..it, ttl: 60 }) }))
  made = Set.of(offer.edits.map(it => replies.Edit { ..it, at: at(0) }))
  expect made.has_all(wanted) and made.difference(wanted).all(extra => cuts.has(extra))
}

// Staff pointed web.host.test at the new server just before second 0.
fn after_host_change(earlier: [Record]) -> State {
  var hosts_zone = Zone(name_of("host.test"), 2000, earlier)
  hosts_zone.replace(at(-1), 2000, [record_of("web.host.test", 60, new_server)])
  state_with([(old_server, 9000)], [zone_of("a.test", [on_old_server("www.a.test")]), hosts_zone])
}

test "only a joint plan's alias waits for a name that staff have just made elsewhere" {
  state = after_host_change([])
  edits: List<replies.Edit> = [edit_of(at(400), "www.a.test", 60, "web.host.test")]
  expect joint_reply_to(state, at(0), edits).safer_timings?.edits.map(it => it.time()) == [at(1999)]
  expect reply_to(state, "a.test", at(0), edits).safer_timings is none
}

test "a harmless change elsewhere doesn't cost a joint plan its offer" {
  state = after_host_change([record_of("web.host.test", 86_400, "192.0.2.3")])
  edits: List<replies.Edit> = [
    edit_of(at(400), "new.a.test", 60, "web.host.test"),
    edit_of(at(400), "www.a.test", 60, "new.a.test"),
  ]
  expect joint_reply_to(state, at(0), edits).safer_timings?.edits.map(it => it.time())
    == [at(400), at(430)]
}

test "an offer has to mend the domains that the plan doesn't edit too" {
  records = [on_old_server("a.test"), record_of("www.b.test", 60, "new.a.test")]
  state = state_with([(old_server, 9000)], ["a.test", "b.test"].map(it => zone_of(it, records)))
  edits = [moved(8000, "a.test"), moved(8000, "new.a.test")].map(as_sent)
  expect reply_to(state, "a.test", at(0), edits).safer_timings is not none
  expect joint_reply_to(state, at(0), edits).safer_timings is none
}
