// The route that rehearses a plan for one domain. It saves nothing.
import server/http { Request, Response, SignedIn }
import server/verbs { Verbs }
import ./access { Viewer }
import ./hosts { Host }
import ./names { Name }
import ./plans { Plan }
import ./records { PlainName }
import ./rehearsals { Scope }
import ./reply_sizes
import ./reports { Report }
import ./responses
import ./safer_timings
import ./sent_plans { SentPlan, check_clock, is_as_sent, read_plan }
import ./state { State }
import ./visitors { Visit, could_visit, is_clear_of_retired, is_clock_caught_up, strands_only }
import ./zone_sets { ZoneSet }

pub fn add_routes(edit router: http.Router<Text>) {
  router.with(responses.options, group => {
    group.read("POST /domains/:domain/rehearse", rehearse)
  })
}

fn rehearse(
  caller: SignedIn<Text>,
  request: Request,
  domain: PlainName,
  sent: SentPlan,
) -> Response {
  viewer = access.viewer_for(caller)
  responses.respond(request, (state, now) => report_on(state, viewer, domain, now, sent))
}

pub fn report_on(
  state: State,
  viewer: Viewer,
  domain: Name,
  now: Moment,
  sent: SentPlan,
) -> Report {
  claim if succeeds { viewer.may_open(state, domain) }

  // Unless the customer is told that it's unsafe, no name could ever lead to a retired server, and
  // only those that they ignore could lead to a loop or a dead end.
  claim if succeeds and state.is_sound() and result.verdict is not :unsafe {
    plan = plan_for(state, viewer, domain, now, sent)
    plan.zones.get(domain) is some(zone)
      and is_clear_of_retired(zone, Host(state, now).with_planned(plan.zones), plan.start)
      and strands_only(zone, Host(state, now).with_planned(plan.zones), plan.start, sent.ignore)
  }

  // No verdict is given while the clock is behind a change that a visitor could meet.
  claim if succeeds and state.is_sound() {
    plan = plan_for(state, viewer, domain, now, sent)
    plan.zones.get(domain) is some(zone)
      and is_clock_caught_up(zone, Host(state, now).with_planned(plan.zones), plan.start)
  }

  // Every address that a name could lead to is shown, for as long as it could.
  claim if succeeds and state.is_sound() {
    plan = plan_for(state, viewer, domain, now, sent)
    plan.zones.get(domain) is some(zone) and every name: Name {
      every visit: Visit {
        if could_visit(zone, Host(state, now).with_planned(plan.zones), plan.start, name, visit) {
          result.shows(name, visit)
        }
      }
    }
  }

  host = Host(state, now)
  plan = plan_for(state, viewer, domain, now, sent)
  scope = Scope { ignore: sent.ignore }
  rehearsal = rehearsals.rehearse(plan, host, scope, reply_sizes.max_counted)
  reports.report(domain, plan, rehearsal, safer_timings.suggest(plan, rehearsal, host, scope))
}

fn plan_for(state: State, viewer: Viewer, domain: Name, now: Moment, sent: SentPlan) -> Plan {
  claim if succeeds {
    identical(result.current, ZoneSet([access.zone(state, viewer, domain)]))
      and is_as_sent(result, now, sent.edits)
  }

  current = access.zone(state, viewer, domain)
  check_clock(Host(state, now), [domain])
  read_plan(ZoneSet([current]), now, sent.edits, "the name isn't in this domain")
}
