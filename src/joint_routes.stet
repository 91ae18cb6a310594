// The route that rehearses a plan across several domains. It saves nothing.
import error
import json { Json }
import server/http { Request, Response, SignedIn }
import server/verbs { Verbs }
import ./access { Viewer }
import ./dependents
import ./effort { Effort }
import ./hosts { Host }
import ./names { Name }
import ./plans { Plan }
import ./rehearsals { Scope }
import ./reply_sizes
import ./reports { JointReport }
import ./responses
import ./safer_timings
import ./sent_plans { SentEdit, SentPlan, check_clock, is_as_sent, read_plan }
import ./state { State, database }
import ./visitors { could_lead_into, strands_nobody_new }
import ./waivers { IgnoreList }
import ./zone_sets { ZoneSet }
import ./zones { Zone }

pub fn add_routes(edit router: http.Router<Text>) {
  router.with(responses.options, group => group.read("POST /rehearse", rehearse))
}

// This is a `SentPlan` whose edits may be left out, and the name of an account.
data Body is Json { edits: List<SentEdit> = [], owner: Text?, ignore: IgnoreList = [] }

fn rehearse(caller: SignedIn<Text>, request: Request, take body: Body) -> Response {
  viewer = access.viewer_for(caller)
  owner_id = body.owner.map(name => id_of_owner(viewer, name))
  if body.edits.is_empty() and owner_id is none {
    fail error.with_field(error.bad_request("a plan needs edits or an owner"), "edits")
  }

  sent = SentPlan { edits: body.edits, ignore: body.ignore }
  responses.respond(request, (state, now) => report_on(state, viewer, owner_id, now, sent))
}

// A customer isn't told whether someone else has an account.
fn id_of_owner(viewer: Viewer, name: Str) -> Text {
  id = database.members().by_name(name)?.id
  if viewer.customer() is some(own) and id != own {
    fail error.forbidden("only staff rehearse someone else's domains")
  }

  error.check_field("owner", id, "has no account")
}

pub fn report_on(
  state: State,
  viewer: Viewer,
  owner_id: Text?,
  now: Moment,
  sent: SentPlan,
) -> JointReport {
  claim if succeeds { result.has_worst_verdict() }

  // Each domain is one that the caller may open, and is judged with all of the plan's edits made.
  claim if succeeds and state.is_sound() {
    plan = plan_for(state, viewer, now, sent)
    every listed in result.domains {
      viewer.may_open(state, listed.domain)
        and (plan.zones.get(listed.domain) else state.zone(listed.domain)) is some(zone)
        and listed.is_right(
          zone,
          Host(state, now).with_planned(plan.zones),
          plan.start,
          sent.ignore,
        )
    }
  }

  // Whatever is ignored, a domain is unsafe if the edits could lead it to a loop or a dead end.
  claim if succeeds and state.is_sound() {
    plan = plan_for(state, viewer, now, sent)
    every listed in result.domains {
      listed.verdict is :unsafe or is_unbroken(state, now, plan, listed.domain)
    }
  }

  // None of the caller's domains is left out if a visitor to it could meet an edit.
  claim if succeeds and state.is_sound() {
    plan = plan_for(state, viewer, now, sent)
    every domain: Name {
      if viewer.may_open(state, domain) and is_concerned(state, owner_id, now, plan, domain) {
        result.covers(domain)
      }
    }
  }

  host = Host(state, now)
  plan = plan_for(state, viewer, now, sent)
  scope = Scope { ..scope_for(state, viewer, owner_id, now, plan), ignore: sent.ignore }
  rehearsal = rehearsals.rehearse(plan, host, scope, reply_sizes.max_counted)
  prove every domain, found in rehearsal.domains {
    if state.is_sound() and found.verdict is not :unsafe { is_unbroken(state, now, plan, domain) }
  } by {
    prove scope.breaks_nothing_in(domain, plan, host)
    prove identical(plan.current.get(domain) else scope.zone(plan, domain), state.zone(domain))
  }

  reports.joint_report(plan, rehearsal, safer_timings.suggest(plan, rehearsal, host, scope))
}

spec fn is_unbroken(state: State, now: Moment, plan: Plan, domain: Name) -> Bool {
  opaque

  current = state.zone(domain) else return false
  (zone, host) = (plan.zones.get(domain) else current, Host(state, now))
  strands_nobody_new(zone, host.with_planned(plan.zones), plan.start, current, host)
}

spec fn is_concerned(state: State, owner_id: Text?, now: Moment, plan: Plan, domain: Name) -> Bool {
  opaque

  plan.zones.has(domain)
    or (owner_id is not none and state.domains.row(domain.text())?.owner == owner_id)
    or (state.zone(domain) is some(zone)
      and could_lead_into(zone, Host(state, now).with_planned(plan.zones), plan.start, plan.zones))
}

// Says whether these are stored zones that `viewer` may open.
spec fn are_open(zones: ZoneSet, state: State, viewer: Viewer) -> Bool {
  zones.is_sound() and every domain, zone in zones.by_domain.value {
    viewer.may_open(state, domain) and identical(state.zone(domain), some(zone))
  }
}

fn plan_for(state: State, viewer: Viewer, now: Moment, sent: SentPlan) -> Plan {
  claim if succeeds and state.is_sound() { are_open(result.current, state, viewer) }
  claim if succeeds { is_as_sent(result, now, sent.edits) }

  // Someone else's domain is left out, so an edit to it is refused as if it weren't stored.
  names = sent.edits.filter_map(given => given.set?.name else given.remove)
  edited = Set.of(names.filter_map(name => access.domain_of(state, viewer, name))).keys()
  check_clock(Host(state, now), edited)
  read_plan(open(state, viewer, edited), now, sent.edits, "the name isn't in any of your domains")
}

fn scope_for(state: State, viewer: Viewer, owner_id: Text?, now: Moment, plan: Plan) -> Scope {
  claim if succeeds and state.is_sound() and plan.zones.is_sound() {
    are_open(result.others, state, viewer) and every domain: Name {
      if viewer.may_open(state, domain) and is_concerned(state, owner_id, now, plan, domain) {
        plan.zones.has(domain) or result.others.has(domain)
      }
    }
  }

  var effort = Effort()
  var covered = Set.of(dependents.find(state, viewer, now, plan, edit effort))
  if owner_id is not none { covered.extend(access.domains(state, viewer, owner_id)) }

  others = open(state, viewer, covered.keys().filter(domain => not plan.zones.has(domain)))
  Scope { is_joint: true, others, steps_to_find: effort.spent() }
}

// Zones that are too much work to copy would be more to rehearse, so they're refused before they
// take the server's memory.
fn open(state: State, viewer: Viewer, domains: [Name]) -> ZoneSet {
  claim if succeeds and state.is_sound() {
    are_open(result, state, viewer) and every domain in domains { result.has(domain) }
  }

  var zones = List<Zone>(), effort = Effort()
  for done, domain in domains {
    invariant zones.size == done and every i in 0..done {
      viewer.may_open(state, domains[i]) and identical(state.zone(domains[i]), some(zones[i]))
    }

    zone = access.zone(state, viewer, domain)
    effort.keep(zone)
    zones.push(zone)
  }

  ZoneSet(zones)
}
