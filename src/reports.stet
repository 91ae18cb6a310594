// A rehearsal as it's sent to the customer. An `until` that's left out means for good.
import json { Json }
import ./addresses { Address }
import ./hosts { Host }
import ./journeys { Journey, accounts_for }
import ./names { Name }
import ./offers { Offer }
import ./plans { Plan }
import ./problems { Kind, Problem, Verdict }
import ./records { Record }
import ./rehearsals { Findings, Outlook, Rehearsal }
import ./visitors { Visit, could_visit, is_clear_of_retired, is_clock_caught_up, strands_only }
import ./timelines
import ./zones { Zone }

pub data Report is Json {
  domain: Name,
  verdict: Verdict,
  from: Moment,
  settled_at: Moment,
  names: List<NameReport>,
  problems: List<ProblemReport>,
  safer_timings: SaferTimings?,
}

pub data JointReport is Json {
  verdict: Verdict,
  from: Moment,
  settled_at: Moment,
  domains: List<DomainReport>,
  safer_timings: SaferTimings?,
}

pub data DomainReport {
  domain: Name,
  edited: Bool,
  verdict: Verdict,
  names: List<NameReport>,
  problems: List<ProblemReport>,
}

// Its edits can be sent back as a plan.
pub data SaferTimings { verdict: Verdict, settled_at: Moment, edits: List<EditReport> }
pub data EditReport { at: Moment, set: Record? = none, remove: Name? = none }

pub data NameReport { name: Name, destinations: List<Destination> }

pub type DestinationKind = address | no_record | dead_end | alias_loop | too_many_aliases | outside

pub data Destination {
  kind: DestinationKind,
  address: Address?,
  via: List<Name>,
  from: Moment,
  until: Moment?,
}

pub data ProblemReport {
  kind: Kind,
  verdict: Verdict,
  message: Text,
  name: Name,
  address: Address?,
  via: List<Name>,
  from: Moment,
  until: Moment?,
  ignored: Bool?,  // left out unless it's true
}

// Says whether the visit's address is shown at its time, under `name` or a wildcard above it. A
// chain that's shown as too long could go on to any address.
pub spec fn Report.shows(self, name: Name, visit: Visit) -> Bool {
  any listed in @names { listed.name.stands_for(name) and listed.shows(visit) }
}

// Says whether the report has all that a customer relies on it for. These are also the claims on a
// report of one domain.
pub spec fn DomainReport.is_right(
  self,
  zone: Zone,
  host: Host,
  start: Moment,
  ignore: [Name],
) -> Bool {
  opaque

  (@verdict is :unsafe
      or (is_clear_of_retired(zone, host, start) and strands_only(zone, host, start, ignore)))
    and is_clock_caught_up(zone, host, start)
    and every name: Name {
      every visit: Visit {
        if could_visit(zone, host, start, name, visit) {
          any listed in @names { listed.name.stands_for(name) and listed.shows(visit) }
        }
      }
    }
}

pub spec fn JointReport.covers(self, domain: Name) -> Bool {
  any listed in @domains { listed.domain == domain }
}

pub spec fn JointReport.has_worst_verdict(self) -> Bool {
  (@verdict is :safe) == (every listed in @domains { listed.verdict is :safe })
    and (@verdict is :unsafe) == any listed in @domains { listed.verdict is :unsafe }
}

spec fn NameReport.shows(self, visit: Visit) -> Bool {
  any shown in @destinations {
    shown.from <= visit.time < (shown.until else timelines.end_of_time)
      and ((shown.kind is :address and shown.address == visit.address)
        or shown.kind is :too_many_aliases)
  }
}

pub fn report(domain: Name, plan: Plan, rehearsal: Rehearsal, offer: Offer?) -> Report {
  require rehearsal.domains.has(domain)
  claim result.verdict == rehearsal.domains[domain].verdict
  claim every name: Name {
    every visit: Visit {
      if rehearsals.shows(rehearsal.domains[domain].outlooks, name, visit) {
        result.shows(name, visit)
      }
    }
  }

  claim match offer {
    some(offered) => result.safer_timings is some(sent) and sent.is_just(offered)
    none => result.safer_timings is none
  }

  found = rehearsal.domains[domain]
  Report {
    domain,
    verdict: found.verdict,
    from: plan.start,
    settled_at: rehearsal.settled_at(plan),
    names: found.outlooks.map(name_report),
    problems: found.problems.map(problem_report),
    safer_timings: offer.map(timings_report),
  }
}

pub fn joint_report(plan: Plan, rehearsal: Rehearsal, offer: Offer?) -> JointReport {
  claim result.has_worst_verdict()
  claim every domain: Name { result.covers(domain) == rehearsal.domains.has(domain) }
  claim every listed in result.domains {
    rehearsal.domains.get(listed.domain) is some(found)
      and listed.verdict == found.verdict
      and listed.tells(found)
  }

  claim match offer {
    some(offered) => result.safer_timings is some(sent) and sent.is_just(offered)
    none => result.safer_timings is none
  }

  JointReport {
    verdict: rehearsal.verdict,
    from: plan.start,
    settled_at: rehearsal.settled_at(plan),
    domains: rehearsal.domains.map((domain, found) => domain_report(plan, domain, found)),
    safer_timings: offer.map(timings_report),
  }
}

spec fn DomainReport.tells(self, found: Findings) -> Bool {
  every zone: Zone {
    every host: Host {
      every start: Moment {
        every ignore: List<Name> {
          if found.are_right(zone, host, start, ignore) { @is_right(zone, host, start, ignore) }
        }
      }
    }
  }
}

fn domain_report(plan: Plan, domain: Name, found: Findings) -> DomainReport {
  claim result.domain == domain and result.verdict == found.verdict and result.tells(found)

  DomainReport {
    domain,
    edited: plan.zones.has(domain),
    verdict: found.verdict,
    names: found.outlooks.map(name_report),
    problems: found.problems.map(problem_report),
  }
}

// Says whether these are the edits that were rehearsed, at their times, with the verdict they got.
pub spec fn SaferTimings.is_just(self, offered: Offer) -> Bool {
  @verdict == offered.rehearsal.verdict
    and @edits.size == offered.plan.edits.size
    and every i, planned in offered.plan.edits {
      @edits[i].at == planned.at and match planned.change {
        :set(record) => @edits[i].set == record and @edits[i].remove is none
        :remove(name) => @edits[i].remove == name and @edits[i].set is none
      }
    }
}

fn timings_report(offer: Offer) -> SaferTimings {
  Offer { plan, rehearsal } = offer
  edits = plan.edits.map(planned => match planned.change {
    :set(record) => EditReport { at: planned.at, set: record }
    :remove(name) => EditReport { at: planned.at, remove: name }
  })

  SaferTimings { verdict: rehearsal.verdict, settled_at: rehearsal.settled_at(plan), edits }
}

fn name_report(outlook: Outlook) -> NameReport {
  claim result.name == outlook.name
  claim every visit: Visit {
    result.shows(visit) == accounts_for(outlook.journeys, visit.address, visit.time)
  }

  destinations = outlook.journeys.map(destination).sorted_by(each => each.from)
  NameReport { name: outlook.name, destinations }
}

fn destination(journey: Journey) -> Destination {
  Journey { via, end, span } = journey
  kind: DestinationKind = match end {
    :address(_) => :address
    :no_record => if via.is_empty() { :no_record } else { :dead_end }
    :circle => :alias_loop
    :too_far => :too_many_aliases
    :outside => :outside
  }

  address = if end is :address(found) { some(found) } else { none }
  Destination { kind, address, via, from: span.from, until: span.end() }
}

fn problem_report(problem: Problem) -> ProblemReport {
  Problem { kind, name, span, via, address, is_ignored } = problem
  ProblemReport {
    kind,
    verdict: kind.verdict,
    message: kind.message,
    name,
    address,
    via,
    from: span.from,
    until: span.end(),
    ignored: if is_ignored { true } else { none },
  }
}
