// Rehearses a plan: where each name could lead from now on, and whether that's safe.
import ./effort { Effort }
import ./hosts { Host }
import ./house_rules { HouseRules }
import ./journeys { Journey, World, accounts_for, breaks_at, leads_to, strands }
import ./names { Name }
import ./plans { Plan }
import ./problems { Kind, Problem, Verdict, verdict_for, worst }
import ./records { lifetime }
import ./reply_sizes
import ./timelines { Span }
import ./visitors {
  Visit, could_be_stranded, could_strand, could_visit, goes_by, is_clear_of_retired,
  is_clock_caught_up, strands_nobody_new, strands_only,
}
import ./waivers
import ./zone_sets { ZoneSet }
import ./zones { Zone }

pub data ClockBehind {}

pub data Outlook { name: Name, journeys: List<Journey> }

// What was found in one domain. Only `judge` makes one, so every verdict has its claim behind it.
pub type Findings {
  pub readonly verdict: Verdict,
  pub readonly outlooks: List<Outlook>,
  pub readonly problems: List<Problem>,
}

// Says whether the findings have all that a customer relies on them for.
pub spec fn Findings.are_right(
  self,
  zone: Zone,
  host: Host,
  start: Moment,
  ignore: [Name],
) -> Bool {
  opaque

  (@verdict is :unsafe
      or (is_clear_of_retired(zone, host, start) and strands_only(zone, host, start, ignore)))
    and is_clock_caught_up(zone, host, start)
    and every name: Name {
      every visit: Visit {
        if could_visit(zone, host, start, name, visit) { shows(@outlooks, name, visit) }
      }
    }
}

pub type Rehearsal {
  pub readonly verdict: Verdict,
  pub readonly domains: Map<Name, Findings>,  // in order of name
  pub readonly steps: Int,                    // the work that it took
}
  claim (@verdict is :safe) == every _, found in @domains { found.verdict is :safe }
  claim (@verdict is :unsafe) == any _, found in @domains { found.verdict is :unsafe }

pub spec fn shows(outlooks: [Outlook], name: Name, visit: Visit) -> Bool {
  any outlook in outlooks {
    outlook.name.stands_for(name) and accounts_for(outlook.journeys, visit.address, visit.time)
  }
}

pub spec fn Rehearsal.has(self, problem: Problem) -> Bool {
  any _, found in @domains { found.problems.has(problem) }
}

// Returns the problems in all of its domains.
pub fn Rehearsal.problems(self) -> List<Problem> {
  claim every problem: Problem { result.has(problem) == @has(problem) }

  var all = List<Problem>()
  for _, found in @domains { all.extend(found.problems) }

  all
}

// Returns the time from which nothing changes any more.
pub fn Rehearsal.settled_at(self, plan: Plan) -> Moment {
  var last = plan.edits.last()?.at else plan.start
  for _, found in @domains {
    for outlook in found.outlooks {
      for journey in outlook.journeys {
        last = max(last, journey.span.end() else journey.span.from)
      }
    }
  }

  last
}

pub data Scope {
  is_joint: Bool = false,
  others: ZoneSet = ZoneSet(),  // the domains that a rehearsal covers besides its plan's
  steps_to_find: Int = 0,       // the work of finding those, which counts toward its limit
  ignore: List<Name> = [],      // the names whose problems the customer waives
}

pub fn Scope.zone(self, plan: Plan, domain: Name) -> read Zone? {
  plan.zones.get(domain) else @others.get(domain)
}

// Says whether the plan's edits lead no name in `domain` to a loop or a dead end.
pub spec fn Scope.breaks_nothing_in(self, domain: Name, plan: Plan, host: Host) -> Bool {
  opaque

  @zone(plan, domain) is some(zone)
    and strands_nobody_new(
      zone,
      host.with_planned(plan.zones),
      plan.start,
      plan.current.get(domain) else zone,
      host,
    )
}

// If the rehearsal is to be sent, `room` is how many bytes it may take.
pub fn rehearse(plan: Plan, host: Host, scope: Scope = Scope {}, room: Int? = none) -> Rehearsal {
  claim if succeeds {
    every domain: Name {
      result.domains.has(domain) == (scope.zone(plan, domain) is not none)
    }
  }

  claim if succeeds and plan.zones.is_sound() and scope.others.is_sound() and host.is_sound() {
    every domain, found in result.domains {
      scope.zone(plan, domain) is some(zone)
        and found.are_right(zone, host.with_planned(plan.zones), plan.start, scope.ignore)
    }
  }

  claim if succeeds
      and scope.is_joint
      and plan.current.is_sound()
      and scope.others.is_sound()
      and host.is_sound() {
    every domain, found in result.domains {
      found.verdict is :unsafe or scope.breaks_nothing_in(domain, plan, host)
    }
  }

  planned = host.with_planned(plan.zones)
  var domains = Map<Name, Findings>(), effort = Effort(room)
  effort.spend(scope.steps_to_find)
  covered = (plan.zones.domains() + scope.others.domains()).sorted()
  for done, domain in covered {
    invariant every other: Name { domains.has(other) == covered[..done].has(other) }

    // Every domain is judged against the same host, which has all of the plan's edits made.
    invariant every other, found in domains {
      if planned.is_sound() and scope.others.is_sound() {
        scope.zone(plan, other) is some(its)
          and found.are_right(its, planned, plan.start, scope.ignore)
      }
    }

    zone = scope.zone(plan, domain) else panic("a set has its domains")
    survey = examine(zone, plan, planned, edit effort)
    domains[domain] = judge(survey, scope, plan.current.get(domain) else zone, host, plan.start)
  }

  verdict = worst(domains.map((_, found) => found.verdict))
  Rehearsal { verdict, domains, steps: effort.spent() }
}

// What visitors could meet in one domain. It's made without the list of names to ignore.
data Survey { outlooks: List<Outlook>, problems: List<Problem> }

spec fn Survey.is_complete(self, zone: Zone, host: Host, start: Moment) -> Bool {
  opaque

  (has_firm_danger(@problems) or is_clear_of_retired(zone, host, start))
    and lists_every_break(@problems, zone, host, start)
    and is_clock_caught_up(zone, host, start)
    and every name: Name {
      every visit: Visit {
        if could_visit(zone, host, start, name, visit) { shows(@outlooks, name, visit) }
      }
    }
}

// Says whether there's a problem that makes the plan unsafe whatever is ignored.
spec fn has_firm_danger(problems: [Problem]) -> Bool {
  any problem in problems {
    problem.kind.verdict is :unsafe and not problem.kind.can_be_ignored
  }
}

spec fn lists_every_break(problems: [Problem], zone: Zone, host: Host, start: Moment) -> Bool {
  opaque

  every name: Name {
    every time: Moment {
      if could_strand(zone, host, start, name, time) {
        any listed: Name {
          goes_by(zone, start, name, listed) and lists_break(problems, listed, time)
        }
      }
    }
  }
}

spec fn lists_break(problems: [Problem], name: Name, time: Moment) -> Bool {
  any problem in problems {
    problem.name == name
      and problem.span.covers(time)
      and problem.kind is :alias_loop | :dead_end | :too_many_aliases
  }
}

// `current` and `stored` have none of the plan's edits.
fn judge(
  take survey: Survey,
  scope: Scope,
  current: Zone,
  stored: Host,
  start: Moment,
) -> Findings {
  claim if succeeds {
    every zone: Zone {
      every host: Host {
        if (old survey).is_complete(zone, host, start) {
          result.are_right(zone, host, start, scope.ignore)
        }
      }
    }
  }

  claim if succeeds and scope.is_joint and current.is_sound() and stored.is_sound() {
    every zone: Zone {
      every host: Host {
        if (old survey).is_complete(zone, host, start) {
          result.verdict is :unsafe or strands_nobody_new(zone, host, start, current, stored)
        }
      }
    }
  }

  Survey { outlooks, problems } = take survey

  // `examine` has paid as much for these names. A second charge could cost the plan its reply.
  var effort = Effort()
  unplanned: World? = if scope.is_joint {
    chains = waivers.broken_chains(problems, scope.ignore)
    journeys.gather_only(chains, current, stored, start, edit effort)
  } else {
    none
  }

  prove every name: Name {
    every time: Moment {
      if unplanned is some(world)
          and current.is_sound()
          and stored.is_sound()
          and start <= time < timelines.end_of_time
          and strands(world, name, time, 0) {
        could_be_stranded(current, stored, name, time, 0)
      }
    }
  } by {
    if unplanned is some(world) {
      journeys.world_makes_up_no_stranding(world, current, stored, start, name, time, 0)
    }
  }

  marked = waivers.mark(problems, scope.ignore, unplanned)
  Findings { verdict: verdict_for(marked), outlooks, problems: marked }
}

fn examine(zone: Zone, plan: Plan, host: Host, edit effort: Effort) -> Survey {
  claim if succeeds and zone.is_sound() and host.is_sound() {
    result.is_complete(zone, host, plan.start)
  }

  world = journeys.gather(zone, host, plan.start, edit effort)
  if world.any((name, _) => host.is_clock_behind(name)) { fail ClockBehind {} }
  proof journeys.lookups_are_in_world(world, zone, host, plan.start)
  prove if zone.is_sound() and host.is_sound() { is_clock_caught_up(zone, host, plan.start) }

  names = world.keys().filter(name => name.is_within(zone.domain)).sorted()
  known = plain_problems(plan, zone.domain, names, host.rules(), edit effort)
  prove every name: Name {
    every visit: Visit {
      if zone.is_sound() and host.is_sound() and could_visit(zone, host, plan.start, name, visit) {
        any gathered in names {
          gathered.stands_for(name)
            and leads_to(world, gathered, visit.address, visit.time, visit.aliases)
        }
      }
    }
  } by {
    journeys.visit_is_in_world(world, zone, host, plan.start, name, visit)

    // The gathered name that stands for this one is among those that are judged.
    prove journeys.stand_in(world, name) is some(gathered) and names.has(gathered)
  }

  found = follow_all(world, names, plan.start, host, known, edit effort)

  // The claim is proved much sooner in parts.
  prove every name: Name {
    every time: Moment {
      if zone.is_sound() and host.is_sound() and could_strand(zone, host, plan.start, name, time) {
        journeys.stand_in(world, name) is some(listed)
          and names.has(listed)
          and goes_by(zone, plan.start, name, listed)
          and lists_break(found.problems, listed, time)
      }
    }
  } by {
    journeys.stranding_is_in_world(world, zone, host, plan.start, name, time)
  }

  prove if zone.is_sound() and host.is_sound() {
    lists_every_break(found.problems, zone, host, plan.start)
  }

  prove if zone.is_sound() and host.is_sound() and not has_firm_danger(found.problems) {
    is_clear_of_retired(zone, host, plan.start)
  }

  found
}

// Returns the problems with the plan's edits to `domain` that can be found without following any
// alias.
fn plain_problems(
  plan: Plan,
  domain: Name,
  names: [Name],
  rules: HouseRules,
  edit effort: Effort,
) -> List<Problem> {
  zone = plan.zones.get(domain) else return []
  var found = List<Problem>()
  for name in names { keep(edit found, absences(plan, zone, name), edit effort) }

  keep(edit found, rules.broken_by(plan, domain), edit effort)
  found
}

fn keep(edit problems: List<Problem>, take found: List<Problem>, edit effort: Effort) {
  effort.use_room(found.sum(reply_sizes.of_problem))
  problems.append(found)
}

// `known` is the problems that have already been found.
fn follow_all(
  world: World,
  names: [Name],
  start: Moment,
  host: Host,
  known: [Problem],
  edit effort: Effort,
) -> Survey {
  // Unless it has to be called unsafe, no name could ever lead to a retired server, by any number
  // of aliases.
  claim if succeeds and not has_firm_danger(result.problems) {
    every name in names { avoids_retired(world, name, start, host) }
  }

  claim if succeeds {
    every name in names { lists_breaks_of(result.problems, world, name, start) }
  }

  claim if succeeds {
    every name in names { has_outlook(result.outlooks, world, name, start) }
  }

  var outlooks = List<Outlook>(), problems = List<Problem>()
  for name in names {
    found = journeys.from(world, name, start, edit effort)
    is_shown = not is_unused_wildcard(name, found)
    if is_shown { effort.use_room(found.sum(reply_sizes.of_journey)) }
    keep(edit problems, problems_on(name, found, host), edit effort)
    keep(edit problems, long_chains(name, found, host.rules()), edit effort)
    if is_shown { outlooks.push(Outlook { name, journeys: found }) }
  }

  problems.extend(known)
  Survey { outlooks, problems }
}

// There's a wildcard among the names for each place where one could be, and most never answer.
fn is_unused_wildcard(name: Name, found: [Journey]) -> Bool {
  name.is_wildcard() and found.all(journey => journey.via.is_empty() and journey.end is :no_record)
}

spec fn avoids_retired(world: World, name: Name, start: Moment, host: Host) -> Bool {
  every visit: Visit {
    if start <= visit.time < timelines.end_of_time
        and leads_to(world, name, visit.address, visit.time, visit.aliases) {
      not host.has_retired(visit.address, visit.time)
    }
  }
}

spec fn has_outlook(outlooks: [Outlook], world: World, name: Name, start: Moment) -> Bool {
  every visit: Visit {
    if start <= visit.time < timelines.end_of_time
        and leads_to(world, name, visit.address, visit.time, visit.aliases) {
      any outlook in outlooks {
        outlook.name == name and accounts_for(outlook.journeys, visit.address, visit.time)
      }
    }
  }
}

spec fn lists_breaks_of(problems: [Problem], world: World, name: Name, start: Moment) -> Bool {
  every time: Moment {
    if start <= time < timelines.end_of_time and strands(world, name, time, 0) {
      lists_break(problems, name, time)
    }
  }
}

fn problems_on(name: Name, found: [Journey], host: Host) -> List<Problem> {
  claim every time: Moment {
    if breaks_at(found, time) { lists_break(result, name, time) }
  }

  claim has_firm_danger(result) or every visit: Visit {
    not (accounts_for(found, visit.address, visit.time)
      and host.has_retired(visit.address, visit.time))
  }

  found.filter_map(journey => problem_at_end(name, journey, host))
}

fn problem_at_end(name: Name, journey: Journey, host: Host) -> Problem? {
  Journey { via, end, span } = journey
  kind: Kind = match end {
    :address(address) => {
      retired = Span { from: try host.retires_at(address) }
      return Problem { kind: :retired_server, name, span: try span.overlap(retired), via, address }
    }
    :no_record if via.is_empty() => return none  // See `absences`.
    :no_record => :dead_end
    :outside => :outside
    :circle => :alias_loop
    :too_far => :too_many_aliases
  }

  Problem { kind, name, span, via }
}

fn long_chains(name: Name, found: [Journey], rules: HouseRules) -> List<Problem> {
  found
    .filter(
      journey => journey.via.size > rules.max_aliases and journey.end is not :circle | :too_far
    )
    .map(journey => Problem { kind: :too_many_aliases, name, span: journey.span, via: journey.via })
}

// Returns the spans in which the plan takes a name's own answer away. That may be just what the
// customer wants, unless they go on to give the name another.
fn absences(plan: Plan, zone: Zone, name: Name) -> List<Problem> {
  eras = zone.eras(name, plan.start)
  var found = List<Problem>(), lost_at: Moment? = none
  for i in 1..eras.size {
    (before, era) = (eras[i - 1], eras[i])
    if era.record is none {
      if before.record is not none and era.span.from >= plan.start { lost_at = era.span.from }
    } else if lost_at.take() is some(from) {
      kind: Kind = if plan.edits.any(made => made.change.name() == name) {
        :gap
      } else {
        :goes_missing
      }

      found.push(Problem {
        kind,
        name,
        span: Span { from, until: era.span.from + lifetime(before.ttl) },
      })
    }
  }

  if lost_at is some(from) {
    found.push(Problem { kind: :goes_missing, name, span: Span { from } })
  }

  found
}
