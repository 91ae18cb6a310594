import ./records { Record }
import ./replies { reply_to }
import ./samples { at, name_of, record_of, remove, set, state_with, zones_of }
import ./state { State }
import ./zones { Zone }

fn retiring() -> State { state_with([("192.0.2.1", 9000)]) }

fn plan_of(records: [Record], edits: [Edit]) -> Plan {
  Plan(zones_of(["a.test"], records), at(0), edits)
}

// Nothing is suggested before 300 s.
fn suggested(records: [Record], edits: [Edit]) -> List<Edit>? {
  state = retiring()
  (plan, host) = (plan_of(records, edits), Host(state, at(0)))
  suggest(plan, rehearsals.rehearse(plan, host), host)?.plan.edits
}

fn on_old_server(name: Str) -> Record { record_of(name, 3600, "192.0.2.1") }

fn move(seconds: Int, name: Str) -> Edit { set(seconds, name, 3600, "192.0.2.2") }

test "the customer keeps their time if a shorter lifetime is enough" {
  expect suggested([on_old_server("a.test")], [move(8000, "a.test")])
    == [set(4400, "a.test", 60, "192.0.2.1"), move(8000, "a.test")]
}

test "a move that's too late comes forward just as far as it has to" {
  expect suggested([on_old_server("a.test")], [move(20_000, "a.test")]) == [move(5400, "a.test")]
}

test "edits that are too far apart are brought together" {
  records = [on_old_server("a.test"), on_old_server("www.a.test")]
  expect suggested(records, [move(1000, "a.test"), move(50_000, "www.a.test")])
    == [move(300, "a.test"), move(5400, "www.a.test")]
}

test "an alias that's turned around waits for the old one to be forgotten" {
  records = [record_of("x.a.test", 600, "y.a.test"), record_of("y.a.test", 60, "192.0.2.2")]
  expect suggested(records, [set(0, "y.a.test", 60, "x.a.test"), move(0, "x.a.test")])
    == [move(300, "x.a.test"), set(900, "y.a.test", 60, "x.a.test")]
}

test "the limit on work leaves room to order 500 edits, in the longest chains that are usual" {
  set_time_limit(120s)
  below = "{"x.".repeat(20)}a.test"
  edits = List.filled_by(500, i => {
    to = if i % 9 == 8 or i == 499 { "192.0.2.2" } else { "n{i + 1}.{below}" }
    set(1000, "n{i}.{below}", 60, to)
  })

  expect suggested([], edits)?.size == 500
}

test "nothing is suggested if the plan is safe, or no timing can help" {
  old_site = on_old_server("a.test")
  expect suggested([old_site], [move(5400, "a.test")]) is none
  expect suggested([old_site, on_old_server("mail.a.test")], [move(8000, "a.test")]) is none
  expect suggested([record_of("a.test", 9000, "192.0.2.1")], [move(1, "a.test")]) is none
  expect suggested([old_site], [remove(0, "a.test"), move(10, "a.test")]) is none
}

// Some of these are just before the retirement, where only a shorter lifetime keeps the time.
const edit_times: [Int; 6] = [8900, 8500, 10_000, 0, 400, 1600]

type Pick = Int where 0 <= it < 6
type Layout { first: Pick, choices: [(Pick, Pick); 4] }

// Returns records for some of four names, each of which leads to `address`.
fn Layout.records(self, address: Str) -> List<Record> {
  var made = List<Record>()
  for i, (to, ttl) in @choices {
    if to == 5 { continue }
    target = made.get(to).map(record => record.name.text()) else address
    made.push(record_of("n{(@first + i) % 4}.a.test", 60 + ttl * 300, target))
  }

  made
}

fn edits_between(old_records: [Record], new_records: [Record], times: [Pick; 4]) -> List<Edit> {
  var edits = List<Edit>()
  for i, time in times {
    name = name_of("n{i}.a.test")
    if new_records.first_where(record => record.name == name) is some(record) {
      edits.push(Edit { at: at(edit_times[time]), change: :set(record) })
    } else if old_records.any(record => record.name == name) {
      edits.push(remove(edit_times[time], name.text()))
    }
  }

  edits
}

test "a move between working layouts can be timed safely, with the same edits" (
  before: Layout,
  after: Layout,
  times: [Pick; 4],
) {
  old_records = before.records("192.0.2.1")
  edits = edits_between(old_records, after.records("192.0.2.2"), times)
  state = retiring()
  (plan, host) = (plan_of(old_records, edits), Host(state, at(0)))
  if rehearsals.rehearse(plan, host).verdict is :safe { return }

  offered = suggested(old_records, edits) else panic("nothing was suggested")
  sent_back = Plan(plan.current, at(300), offered)
  expect rehearsals.rehearse(sent_back, host).verdict is :safe

  for name in (plan.edits + sent_back.edits).map(each => each.change.name()) {
    wanted = plan.edits.map(each => each.change).filter(change => change.name() == name)
    made = sent_back.edits.map(each => each.change).filter(change => change.name() == name)
    if made == wanted { continue }

    current =
      plan.current.holding(name)?.latest_record(name) else panic("an edit was added or lost")
    expect made[0] == :set(Record { ..current, ttl: host.rules().min_ttl }) and made[1..] == wanted
  }
}

fn as_sent(planned: Edit) -> replies.Edit {
  match planned.change {
    :remove(name) => replies.edit_of(planned.at, name.text(), 0, "")
    :set(record) => replies.edit_of(
      planned.at,
      record.name.text(),
      record.ttl,
      match record.target {
        :addresses(all) => all.map(address => address.text()).join(" ")
        :alias(name) => name.text()
      },
    )
  }
}

test "the offer that's sent is the one that was rehearsed" (
  before: Layout,
  after: Layout,
  times: [Pick; 4],
  ends_outside: Bool,
) {
  old_records = before.records("192.0.2.1")
  new_records = after.records(if ends_outside { "cdn.example" } else { "192.0.2.2" })

  // A time that the JSON rounded wouldn't be the one that was rehearsed.
  edits = edits_between(old_records, new_records, times).map(it => Edit { ..it, at: it.at + 7us })
  state = state_with([("192.0.2.1", 9000)], [Zone(name_of("a.test"), 30, old_records)])
  offer = reply_to(state, "a.test", at(0), edits.map(as_sent)).safer_timings
  expect offer?.edits == suggested(old_records, edits).map(found => found.map(as_sent))

  sent = offer else return
  again = reply_to(state, "a.test", at(300), sent.edits)
  expect sent.verdict
    == if ends_outside and not new_records.is_empty() { "unverified" } else { "safe" }
  expect (again.verdict, again.settled_at) == (sent.verdict, sent.settled_at)
}
