// Sends the built server the largest domains and plans that it takes, and kills it in between.
import exec
import json { Json }
import settings
import web

data Login is Json { name: Text, password: Text }
data Session is Json { token: Text }
data Retirement is Json { retires_at: Moment }

data Record is Json {
  name: Text,
  ttl: Int = 3600,
  addresses: List<Text>? = none,
  alias: Text? = none,
}

data Domain is Json { owner: Text?, missing_ttl: Int, records: List<Record> }
data Edit is Json { at: Moment, set: Record? = none, remove: Text? = none }
data Plan is Json { edits: List<Edit>, ignore: List<Text> = [] }
data Report is Json { verdict: Text, from: Text, safer_timings: Plan? }
data JointPlan is Json { edits: List<Edit> = [], owner: Text? = none }
data Covered is Json { domain: Text }
data JointReport is Json { verdict: Text, domains: List<Covered>, safer_timings: JointPlan? }

// With "n999." before it, this is nearly as long as a name can be.
fn long_domain(ending: Str) -> Text { "{"x".repeat(59)}.".repeat(4) + ending }

// Starts the server, and waits until it says that it's ready.
fn start() -> exec.Child {
  program = settings.program("PROGRAM") else panic("PROGRAM isn't set")
  options = exec.Start {
    output: :pipe,
    error: :inherit,
    overrides: exec.any_environment(),
    settings: [
      exec.EnvVar { name: "ADMIN_NAME", value: "boss" },
      exec.EnvVar { name: "ADMIN_PASSWORD", value: "a long password" },
    ],
  }

  :started(server) = exec.start(program, options) else panic("the server didn't start")
  if Exec.stream(server, :output)?.next() is none { panic("the server didn't start") }
  server
}

fn addresses(network: Str) -> List<Text> {
  List.filled_by(16, i => "2001:db8:{network}:bbbb:cccc:dddd:eeee:{1000 + i}")
}

fn name(domain: Str, i: Int) -> Text { "n{i}.{domain}" }

fn store(
  api: web.Client,
  domain: Str,
  records: List<Record>,
  missing_ttl: Int = 300,
  owner: Text? = none,
) {
  body = json.encode(Domain { owner, missing_ttl, records })
  _ = api.request("/domains/{domain}", web.Request { method: "PUT", body: :json(body) })
}

fn send_plan(api: web.Client, domain: Str, plan: Plan) -> web.Response {
  post(api, "/domains/{domain}/rehearse", json.encode(plan))
}

fn send_joint(api: web.Client, plan: JointPlan) -> web.Response {
  post(api, "/rehearse", json.encode(plan))
}

fn post(api: web.Client, path: Url, body: Str) -> web.Response {
  request = web.Request { method: "POST", body: :json(body), max_body: 200 << 20 }
  :response(response) = api.send(path, request) else panic("no response")
  response
}

fn rehearse(api: web.Client, domain: Str, plan: Plan) -> Report {
  json.decode<Report>(send_plan(api, domain, plan).body)
}

fn is_too_tangled(response: web.Response) -> Bool {
  response.status == 422 and response.body.contains(`"error":"too_tangled"`)
}

// Half of 1,000 names move too late, and the timings that come back are safe, and no sooner than
// they have to be.
fn try_largest_move(api: web.Client, domain: Str, retires_at: Moment) {
  edits = List.filled_by(500, i => {
    Edit {
      at: retires_at + i * 1m,
      set: Record { name: name(domain, i), addresses: addresses("ffff") },
    }
  })

  late = rehearse(api, domain, Plan { edits })
  if late.verdict != "unsafe" { panic("a late move wasn't called unsafe") }
  safer = late.safer_timings else panic("no timings were offered")
  if rehearse(api, domain, safer).verdict != "safe" {
    panic("the timings that were offered aren't safe")
  }

  if safer.edits.any(it => it.at != retires_at - 1h) { panic("a name moves too soon") }
}

// Any of these removals could leave a gap in another's name, so it's too much work to settle each
// one by itself. They still get an offer.
fn try_most_tangled_offer(api: web.Client, retires_at: Moment) {
  domain = "t.test"
  removed = List.filled_by(499, i => {
    Record { name: name("eu.{domain}", i), ttl: 600 + i, addresses: addresses("aaaa")[..1] }
  })

  apex = Record { name: domain, addresses: addresses("aaaa") }
  wildcard = Record { name: "*.{domain}", addresses: ["192.0.2.2"] }
  store(api, domain, removed + plain_records(domain, 499) + [apex, wildcard])
  edits = removed.map(it => Edit { at: retires_at + 24h, remove: it.name })
    + [Edit { at: retires_at + 48h, set: Record { ..apex, addresses: addresses("ffff") } }]
  safer = rehearse(api, domain, Plan { edits }).safer_timings else panic("a tangle lost its offer")
  if rehearse(api, domain, safer).verdict != "safe" { panic("a tangle's offer isn't safe") }
}

// 100 long names are ignored, in the longest chains that the rules allow, while 500 move too late.
fn try_most_ignored(api: web.Client, retires_at: Moment) {
  domain = long_domain("left")
  in_use = List.filled_by(900, i => {
    Record { name: name(domain, i), addresses: addresses(if i < 500 { "aaaa" } else { "ffff" }) }
  })

  leftovers = List.filled_by(100, i => {
    target = if i % 8 == 7 { "gone.{domain}" } else { name(domain, 901 + i) }
    Record { name: name(domain, 900 + i), alias: target }
  })

  store(api, domain, in_use + leftovers)
  edits = in_use[..500].map(it => {
    Edit { at: retires_at, set: Record { ..it, addresses: addresses("ffff") } }
  })

  plan = Plan { edits, ignore: leftovers.map(it => it.name) }
  try_ignoring(api, "/domains/{domain}/rehearse", plan)
  try_ignoring(api, "/rehearse", plan)
}

fn try_ignoring(api: web.Client, route: Url, plan: Plan) {
  late = post(api, route, json.encode(plan)).body
  if late.utf8_lossy().count(`"ignored":true`) != 100 { panic("a leftover wasn't marked") }

  safer = json.decode<Report>(late).safer_timings else panic("the leftovers took the timings away")
  again = post(api, route, json.encode(Plan { ..safer, ignore: plan.ignore })).body
  if json.decode<Report>(again).verdict != "safe" {
    panic("the timings that were offered despite leftovers aren't safe")
  }
}

// Chains of 30 long names make the largest replies. They're sent whole, or else refused with 422.
fn try_largest_reply(api: web.Client, chains: Int, expected_status: u16) {
  domain = long_domain("c{chains}")
  store(api, domain, List.filled_by(chains * 30, i => {
    if i % 30 == 29 {
      Record { name: name(domain, i), addresses: addresses("aaaa") }
    } else {
      Record { name: name(domain, i), alias: name(domain, i + 1) }
    }
  }))

  status = send_plan(api, domain, Plan { edits: [] }).status
  if status != expected_status { panic("the chains got {status}") }
}

// Returns a name of 249 characters.
fn padded(label: Str, domain: Str = "a.test") -> Text {
  rest = "." + "{"x".repeat(60)}.".repeat(3) + domain
  "{label}-".pad_end(249 - rest.size, 'x') + rest
}

fn set_alias(at: Moment, from: Str, to: Str) -> Edit {
  Edit { at, set: Record { name: from, ttl: 60, alias: to } }
}

// On a domain of one record, this plan's reply would be 58 MB.
fn try_outsize_reply(api: web.Client, noon: Moment) {
  store(api, "a.test", [Record { name: "a.test", ttl: 60, addresses: ["192.0.2.2"] }], 60)
  edits = List.filled_by(16, i => set_alias(noon + i * 10m, padded("c0"), padded("t{i}", "b.test")))
    + List.filled_by(19, i => set_alias(noon, padded("c{i + 1}"), padded("c{i}")))
    + List.filled_by(200, i => set_alias(noon + 5m, padded("n{i}"), padded("c19")))
  if not is_too_tangled(send_plan(api, "a.test", Plan { edits })) {
    panic("a plan with a reply of 58 MB wasn't refused")
  }
}

// What makes a reply large: addresses, retired ones, or aliases that end badly.
type Bulk = ipv4 | retired | outside | dead_end

// Each alias to one busy name adds as much to the reply, so two small replies give the size of any.
fn try_reply_limit(api: web.Client, at: Moment, bulk: Bulk, has_long_names: Bool) {
  domain = "{bulk.name}-{has_long_names}.test"
  names = List.filled_by(1000, i => {
    if has_long_names { padded("n{i}", domain) } else { name(domain, 1000 + i) }
  })

  busy = Record { name: names[0], ttl: 60 }
  edits = List.filled_by(if bulk is :ipv4 | :retired { 30 } else { 200 }, i => Edit {
    at: at + i * 10m,
    set: match bulk {
      :ipv4 => Record { ..busy, addresses: List.filled_by(16, j => "1.1.{i}.{j}") }
      :retired => Record { ..busy, addresses: addresses(if i % 2 == 1 { "aaaa" } else { "1" }) }
      :outside => Record { ..busy, alias: "t{i}.example" }
      :dead_end => Record { ..busy, alias: "t{i}.{domain}" }
    },
  })

  records = [Record { ..busy, addresses: ["192.0.2.2"] }]
    + names[1..].map(it => Record { name: it, alias: busy.name })
  plan = Plan { edits }
  one = reply_on(api, domain, records[..2], plan).body.size
  step = reply_on(api, domain, records[..3], plan).body.size - one

  fitting = ((10 << 20) - one) / step
  whole = reply_on(api, domain, records[..2 + fitting], plan)
  if whole.body.size != one + fitting * step { panic("a plan lost its reply of 10 MB") }

  too_many = (20_000_000 - one) / step + 1
  if not is_too_tangled(reply_on(api, domain, records[..2 + too_many], plan)) {
    panic("a plan got a reply of over 20 MB")
  }
}

// Rehearses on these records. Nobody remembers that the new ones were missing.
fn reply_on(api: web.Client, domain: Str, records: [Record], plan: Plan) -> web.Response {
  store(api, domain, copy records, missing_ttl: 0)
  loop {
    response = send_plan(api, domain, plan)

    // A start that falls on a whole millisecond is written with three digits fewer.
    if response.status != 200 or json.decode<Report>(response.body).from.size == 27 {
      return response
    }
  }
}

// A large but ordinary move gets its whole reply.
fn try_ordinary_reply(api: web.Client, at: Moment) {
  records = List.filled_by(1000, i => Record { name: name("m.test", i), addresses: addresses("1") })
  store(api, "m.test", records)
  edits = records[..500].map(it => Edit { at, set: Record { ..it, addresses: addresses("2") } })
  reply = send_plan(api, "m.test", Plan { edits }).body.utf8_lossy()
  if reply.count("2001:db8:") != 1500 * 16 { panic("an ordinary move's reply isn't whole") }
}

// Many edits lead through a chain of deep names, whose past is long. No timing mends the gap, so
// the search tries every arrangement. It has to end within the 10 s that the client waits.
fn try_longest_search(api: web.Client, at: Moment) {
  domain = "s.test"
  to: List<Text> = ["192.0.2.2"]
  deep = List.filled_by(19, i => "x.".repeat(110) + name(domain, i))
  store(api, domain, [Record { name: domain, addresses: to }])

  var edits: List<Edit> = [
    Edit { at, remove: domain },
    Edit { at: at + 1s, set: Record { name: domain, addresses: to } },
  ]
  for i in 0..18 {
    link = Record { name: "*.{name(domain, i)}", ttl: 60, alias: deep[i + 1] }
    edits.push(Edit { at: at + 1h, set: link })
    edits.push(Edit { at: at + 2h, set: Record { ..link, alias: none, addresses: to } })
  }

  for i in 0..200 {
    edits.push(Edit {
      at: at + i * 1s,
      set: Record { name: "*.{domain}", ttl: 60 + i, addresses: to },
    })

    edits.push(Edit {
      at: at + 1h + i * 1s,
      set: Record { name: "www.{domain}", ttl: 60 + i, alias: deep[0] },
    })
  }

  if rehearse(api, domain, Plan { edits }).verdict != "unsafe" { panic("the gap wasn't found") }

  // An ignored problem gives it more arrangements to try.
  edits.push(Edit { at, set: Record { name: "x.{domain}", addresses: to } })
  edits.push(Edit { at: at + 1s, remove: "x.{domain}" })
  edits.push(Edit { at: at + 2s, set: Record { name: "x.{domain}", addresses: to } })
  if rehearse(api, domain, Plan { edits, ignore: ["x.{domain}"] }).verdict != "unsafe" {
    panic("ignoring one gap excused another")
  }
}

fn sign_up(customer: Str) -> web.Client {
  url = settings.url("URL") else panic("URL isn't set")
  var api = web.Client { site: web.site(url) }
  login = json.encode(Login { name: customer, password: "a long password" })
  api.auth = web.bearer_from_secret(api.post_json<Session>("/join", login).token, url)
  api
}

fn plain_records(domain: Str, count: Int) -> List<Record> {
  List.filled_by(count, i => Record { name: name(domain, i), addresses: ["192.0.2.2"] })
}

// 200 of Ann's domains, and 1,000 of Bob's, have an alias to a name that she removes.
fn try_many_dependents(api: web.Client, at: Moment) {
  (ann, _) = (sign_up("ann"), sign_up("bob"))
  store(api, "hub.test", plain_records("hub.test", 1), owner: "ann")
  for i in 0..1200 {
    domain = "d{i}.test"
    records = plain_records(domain, 19) + [Record { name: "www.{domain}", alias: "n0.hub.test" }]
    store(api, domain, records, owner: if i < 200 { "ann" } else { "bob" })
  }

  for (caller, broken) in [(ann, 200), (api, 1200)] {
    reply = send_joint(caller, JointPlan { edits: [Edit { at, remove: "n0.hub.test" }] }).body
    if json.decode<JointReport>(reply).domains.size != broken + 1
        or reply.utf8_lossy().count(`"kind":"dead_end","verdict"`) != broken {
      panic("a joint reply isn't whole")
    }
  }

  // The same removal can wait until 499 of those domains have dropped their aliases.
  for i in 499..1200 {
    _ = api.request("/domains/d{i}.test", web.Request { method: "DELETE" })
  }

  edits = [Edit { at, remove: "n0.hub.test" }]
    + List.filled_by(499, i => Edit { at, remove: "www.d{i}.test" })
  early = json.decode<JointReport>(send_joint(api, JointPlan { edits }).body)
  safer = early.safer_timings else panic("no timings were offered for 500 domains")
  if json.decode<JointReport>(send_joint(api, safer).body).verdict != "safe" {
    panic("the timings that were offered for 500 domains aren't safe")
  }
}

// Each of a new customer's domains is well within the limits, but together they aren't.
fn try_shared_limit(api: web.Client, owner: Str, count: Int, records_for: fn(Str) -> List<Record>) {
  customer = sign_up(owner)
  domains = List.filled_by(count, i => "{owner}{i}.test")
  for domain in domains { store(api, domain, records_for(domain), owner: owner) }

  if not is_too_tangled(send_joint(customer, JointPlan { owner })) {
    panic("{owner}'s domains each had a limit of their own")
  }

  one = Edit { at: Clock.now() + 1h, remove: records_for(domains[0])[0].name }
  if send_joint(customer, JointPlan { edits: [one] }).status != 200 {
    panic("{owner}'s unrelated domains cost a plan its verdict")
  }
}

// These make a reply of about 3 MB, for little work.
fn wordy_records(domain: Str) -> List<Record> {
  target = padded("t", domain)
  [Record { name: target, addresses: addresses("aaaa") }]
    + List.filled_by(160, i => Record { name: padded("n{i}", domain), alias: target })
}

fn main() {
  url = settings.url("URL") else panic("URL isn't set")
  var api = web.Client { site: web.site(url) }, server = start()
  login = json.encode(Login { name: "boss", password: "a long password" })
  api.auth = web.bearer_from_secret(api.post_json<Session>("/login", login).token, url)

  (domain, retires_at) = (long_domain("test"), Clock.now() + 24h)
  body = json.encode(Retirement { retires_at })
  for address in addresses("aaaa") {
    _ = api.request("/retirements/{address}", web.Request { method: "PUT", body: :json(body) })
  }

  store(api, domain, List.filled_by(1000, i => {
    Record { name: name(domain, i), addresses: addresses(if i < 500 { "aaaa" } else { "ffff" }) }
  }))

  // The records and the dates are really on the disk.
  _ = exec.stop(server, :kill, 0s)
  server = start()
  try_largest_move(api, domain, retires_at)
  try_most_tangled_offer(api, retires_at)
  try_most_ignored(api, retires_at)
  try_largest_reply(api, 1, 200)
  try_largest_reply(api, 10, 422)
  try_largest_reply(api, 22, 422)
  try_ordinary_reply(api, retires_at)
  for bulk in Bulk.all {
    for has_long_names in [true, false] { try_reply_limit(api, retires_at, bulk, has_long_names) }
  }

  try_outsize_reply(api, retires_at)
  try_longest_search(api, retires_at)
  try_shared_limit(api, "wordy", 8, wordy_records)
  try_shared_limit(api, "busy", 80, it => plain_records(it, 1000))
  try_many_dependents(api, retires_at)

  if exec.stop(server, :term, 10s) is not :exited(0) { panic("the server didn't stop cleanly") }
}
