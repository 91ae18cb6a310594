// A rehearsal as a customer sees it. These types are written from README.md, on plain text, and are
// read from the JSON that the route sends.
import json { Json }
import server/saved_state
import ./access
import ./joint_routes
import ./responses
import ./samples { name_of, new_server, today }
import ./sent_plans { SentPlan }
import ./single_routes
import ./state { State }

pub type Route = domain(Text) | joint

pub fn Route.path(self) -> Text {
  match self {
    :domain(domain) => "/domains/{domain}/rehearse"
    :joint => "/rehearse"
  }
}

pub data Plan is Json { edits: List<Edit>, owner: Text? = none, ignore: List<Text>? = none }

pub data Reply is Json {
  domain: Text,
  verdict: Text,
  from: Moment,
  settled_at: Moment,
  names: List<Listed>,
  problems: List<Problem>,
  safer_timings: Offer?,
}

pub data JointReply is Json {
  verdict: Text,
  from: Moment,
  settled_at: Moment,
  domains: List<Covered>,
  safer_timings: Offer?,
}

pub data Covered {
  domain: Text,
  edited: Bool,
  verdict: Text,
  names: List<Listed>,
  problems: List<Problem>,
}

pub data Listed { name: Text, destinations: List<Destination> }
pub data Destination { kind: Text, address: Text?, via: List<Text>, from: Moment, until: Moment? }

pub data Problem {
  kind: Text,
  verdict: Text,
  message: Text,
  name: Text,
  address: Text?,
  via: List<Text>,
  from: Moment,
  until: Moment?,
  ignored: Bool? = none,
}

pub data Offer { verdict: Text, settled_at: Moment, edits: List<Edit> }
pub data Edit is Json { at: Moment? = none, set: Record? = none, remove: Text? = none }
pub data Record { name: Text, ttl: Int, addresses: List<Text>? = none, alias: Text? = none }

// `to` is an alias's target, or addresses with spaces between them, or "" to remove the name.
pub fn edit_of(at: Moment?, name: Str, ttl: Int, to: Str) -> Edit {
  if to == "" { return Edit { at, remove: name } }
  if not to[0].is_digit() { return Edit { at, set: Record { name, ttl, alias: to } } }
  Edit { at, set: Record { name, ttl, addresses: to.words().map<Text>(word => word) } }
}

// Each change is a name and where it's to point, with a lifetime of an hour, or "" to remove it.
pub fn edits_at(time: Str, changes: [(Str, Str)]) -> List<Edit> {
  changes.map(((name, to)) => edit_of(today(time), name, 3600, to))
}

pub fn move(name: Str, time: Str) -> Edit { edit_of(today(time), name, 3600, new_server) }

pub fn Edit.time(self) -> Moment { @at else panic("the edit has no time") }

// Has Ann send these edits.
pub fn reply_to(
  state: State,
  domain: Str,
  now: Moment,
  edits: List<Edit>,
  ignore: List<Text> = [],
) -> Reply {
  ann = access.writer_for(saved_state.fake_tx("ann", now))
  sent = json.decode<SentPlan>(json.encode(Plan { edits, ignore }))
  json.decode<Reply>(
    responses.body_of(() => single_routes.report_on(state, ann, name_of(domain), now, sent))
  )
}

// Has Ann send these edits as a joint plan, with this role.
pub fn joint_reply_to(
  state: State,
  now: Moment,
  edits: List<Edit>,
  owner_id: Text? = none,
  role: Int = 0,
  ignore: List<Text> = [],
) -> JointReply {
  ann = access.writer_for(saved_state.fake_tx("ann", now, role: role))
  sent = json.decode<SentPlan>(json.encode(Plan { edits, ignore }))
  json.decode<JointReply>(
    responses.body_of(() => joint_routes.report_on(state, ann, owner_id, now, sent))
  )
}

// What a reply from either route says of the whole plan.
pub data Outcome { verdict: Text, problems: List<Problem>, offer: Offer? }

pub fn Reply.outcome(self) -> Outcome {
  Outcome { verdict: @verdict, problems: @problems, offer: @safer_timings }
}

pub fn JointReply.outcome(self) -> Outcome {
  problems = @domains.flat_map(domain => domain.problems)
  Outcome { verdict: @verdict, problems, offer: @safer_timings }
}

pub fn outcome_at(
  state: State,
  route: Route,
  now: Moment,
  edits: List<Edit>,
  ignore: List<Text>,
) -> Outcome {
  match route {
    :domain(domain) => reply_to(state, domain, now, edits, ignore).outcome()
    :joint => joint_reply_to(state, now, edits, ignore: ignore).outcome()
  }
}

// Returns the listed name that `name` behaves as, or none if it has no record.
pub fn Reply.listing_for(self, name: Str) -> Listed? {
  var nearest: Text = name
  while not @names.any(listed => listed.name == nearest) {
    nearest = nearest.cut('.').1 else panic("the domain is listed")
  }

  wanted = if nearest == name { nearest } else { "*.{nearest}" }
  @names.first_where(listed => listed.name == wanted)
}

pub fn hours(from: Moment, until: Moment?) -> Text {
  "{"{from}"[11..16]}-{until.map<Text>(end => "{end}"[11..16]) else ""}"
}

// A star marks each domain that's edited.
pub fn verdicts(reply: JointReply) -> Text {
  parts = reply.domains.map(it => "{it.domain}{if it.edited { "*" } else { "" }} {it.verdict}")
  "{reply.verdict}: {parts.join(", ")}"
}

pub fn problems_in(reply: JointReply) -> List<Text> {
  reply.domains.flat_map(domain => domain.problems.map(it => {
    "{it.kind} {([it.name] + it.via).join(" > ")} {hours(it.from, it.until)}"
  }))
}

pub fn marks(problems: [Problem]) -> List<Text> {
  problems.map(it => {
    mark = it.ignored.map(value => " ignored={value}") else ""
    "{it.kind} {it.name} {hours(it.from, it.until)}{mark}"
  })
}
