// The route that rehearses a plan for one domain, and the parts that joint_routes.stet shares. It
// saves nothing.
import error
import json { Json }
import server/http { Request, Response, SignedIn }
import server/verbs { Verbs }
import ./access { Viewer }
import ./effort { TooTangled }
import ./hosts { Host }
import ./names { Name }
import ./plans { BadEdit, Change, Edit, Mistake, Plan }
import ./records { PlainName, Record }
import ./rehearsals { ClockBehind, Scope }
import ./reply_sizes
import ./reports { Report }
import ./safer_timings
import ./state { State, database }
import ./visitors { Visit, could_visit, is_clear_of_retired, is_clock_caught_up, strands_only }
import ./waivers { IgnoreList }
import ./zone_sets { ZoneSet }
import ./zones { Zone }

pub const options = http.Options { max_body: 1 << 20, cpu: 1s }

pub fn add_routes(edit router: http.Router<Text>) {
  router.with(options, group => { group.read("POST /domains/:domain/rehearse", rehearse) })
}

// An edit with no time is made at once.
pub data SentEdit { at: Moment?, set: Record?, remove: Name? }
pub data SentPlan is Json { edits: List<SentEdit>, ignore: IgnoreList = [] }

fn rehearse(
  caller: SignedIn<Text>,
  request: Request,
  domain: PlainName,
  sent: SentPlan,
) -> Response {
  now = Clock.now()
  database.read(request, state => {
    // A large report is encoded here, where that doesn't hold up other requests.
    http.json(200, encode(report_on(state, access.viewer_for(caller), domain, now, sent)))
  })
}

// A rehearsal stops well before this limit, so long as `reply_sizes` agrees with the report.
pub fn encode<T: Json>(report: T) -> Text {
  claim if succeeds { result == json.encode(report) and result.size <= 20_000_000 }

  body = json.encode(report)
  if body.size > reply_sizes.max_reply { fail too_tangled() }
  body
}

pub fn report_on(
  state: State,
  viewer: Viewer,
  domain: Name,
  now: Moment,
  sent: SentPlan,
) -> Report {
  claim if succeeds { viewer.may_open(state, domain) }

  // Unless the customer is told that it's unsafe, no name could ever lead to a retired server, and
  // only those that they ignore could lead to a loop or a dead end.
  claim if succeeds and state.is_sound() and result.verdict is not :unsafe {
    plan = plan_for(access.zone(state, viewer, domain), now, sent)
    plan.zones.get(domain) is some(zone)
      and is_clear_of_retired(zone, Host(state, now).with_planned(plan.zones), plan.start)
      and strands_only(zone, Host(state, now).with_planned(plan.zones), plan.start, sent.ignore)
  }

  // No verdict is given while the clock is behind a change that a visitor could meet.
  claim if succeeds and state.is_sound() {
    plan = plan_for(access.zone(state, viewer, domain), now, sent)
    plan.zones.get(domain) is some(zone)
      and is_clock_caught_up(zone, Host(state, now).with_planned(plan.zones), plan.start)
  }

  // Every address that a name could lead to is shown, for as long as it could.
  claim if succeeds and state.is_sound() {
    plan = plan_for(access.zone(state, viewer, domain), now, sent)
    plan.zones.get(domain) is some(zone) and every name: Name {
      every visit: Visit {
        if could_visit(zone, Host(state, now).with_planned(plan.zones), plan.start, name, visit) {
          result.shows(name, visit)
        }
      }
    }
  }

  current = access.zone(state, viewer, domain)
  host = Host(state, now)

  // This comes first, since the edits' times are judged by the clock too.
  if host.is_clock_behind(domain) { fail clock_behind() }

  plan = plan_for(current, now, sent)
  scope = Scope { ignore: sent.ignore }
  rehearsal = rehearsals.rehearse(plan, host, scope, reply_sizes.max_counted) catch e {
    fail match e {
      ClockBehind(_) => clock_behind()
      TooTangled(_) => too_tangled()
    }
  }

  reports.report(domain, plan, rehearsal, safer_timings.suggest(plan, rehearsal, host, scope))
}

fn plan_for(take zone: Zone, now: Moment, sent: SentPlan) -> Plan {
  read_plan(ZoneSet([zone]), now, sent.edits, "the name isn't in this domain")
}

pub fn too_tangled() -> error.Error {
  error.new(422, "the names could lead too many ways to check them all", code: "too_tangled")
}

// It names no domain, since the one that changed may be another customer's.
pub fn clock_behind() -> error.Error {
  error.conflict("the server's clock is behind a change that staff have made", code: "clock_behind")
}

spec fn SentEdit.asks_for(self, planned: Edit, start: Moment) -> Bool {
  planned.at == (@at else start) and match planned.change {
    :set(record) => @set == record and @remove is none
    :remove(name) => @remove == name and @set is none
  }
}

// Says whether the plan has just these edits, and a zone for each of them.
pub spec fn is_as_sent(plan: Plan, now: Moment, sent: [SentEdit]) -> Bool {
  plan.start == plan.current.next_change(now)
    and (every given in sent {
      any planned in plan.edits { given.asks_for(planned, plan.start) }
    })
    and every planned in plan.edits {
      plan.current.holds(planned.change.name())
        and any given in sent { given.asks_for(planned, plan.start) }
    }
}

// `if_elsewhere` is the message for an edit that's in none of these zones.
pub fn read_plan(
  current: ZoneSet,
  now: Moment,
  sent: [SentEdit],
  if_elsewhere: error.Sentence,
) -> Plan {
  claim if succeeds {
    identical(result.current, current) and is_as_sent(result, now, sent)
  }

  start = current.next_change(now)
  var edits = List<Edit>()
  for index, given in sent {
    invariant edits.size == index
    invariant every i in 0..index { sent[i].asks_for(edits[i], start) }

    change: Change = match (given.set, given.remove) {
      (some(record), none) => :set(record)
      (none, some(name)) => :remove(name)
      else => fail at_edit(
        index,
        error.bad_request("an edit needs either set or remove", code: "no_change"),
      )
    }

    edits.push(Edit { at: given.at else start, change })
  }

  Plan(current, now, edits) catch BadEdit(bad) {
    fail at_edit(bad.index, refusal(bad.mistake, if_elsewhere))
  }
}

fn at_edit(index: Int, take refused: error.Error) -> error.Error {
  error.with_field(refused, "edits[{index}]")
}

fn refusal(mistake: Mistake, if_elsewhere: error.Sentence) -> error.Error {
  match mistake {
    :too_many => error.bad_request("a plan can have at most 500 edits", code: "too_many")
    :other_domain => error.bad_request(if_elsewhere, code: "other_domain")
    :in_the_past => error.bad_request("the time has passed", code: "in_the_past")
    :too_late => error.bad_request("the time is after the year 9999", code: "too_late")
    :same_time => error.bad_request("the name has another edit at that time", code: "same_time")
    :nothing_to_remove =>
      error.bad_request("the name has no record then", code: "nothing_to_remove")
  }
}
