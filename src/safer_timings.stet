// Looks for times at which an unsafe plan's edits would do no harm. It tries a few arrangements,
// the ones that keep closest to the customer's times first, and rehearses each. Then it puts off
// whatever the first that works has brought forward for nothing.
import ./effort { TooTangled }
import ./hosts { Host }
import ./names { Name }
import ./offers { Offer, Terms, is_broken_in, is_waived_in }
import ./plans { Edit, Plan }
import ./postponing
import ./problems { Problem }
import ./rehearsals { Rehearsal, Scope }
import ./retiming

// The customer needs a moment to read the reply and act on it.
const lead_time = 5m

// Only a joint rehearsal orders edits by the aliases that lie beyond its plan's domains. That comes
// after the rest, since it also waits for changes there that may be harmless. Waiting for an
// ignored alias can make a plan too late, so the other route ends by ordering without those.
table Remedy        | shortens: Bool | orders: Bool | looks_beyond: Bool | skips_ignored: Bool {
  neither           | false          | false        | false              | false
  ordering          | false          | true         | false              | false
  shortening        | true           | false        | false              | false
  both              | true           | true         | false              | false
  ordering_beyond   | false          | true         | true               | false
  both_beyond       | true           | true         | true               | false
  ordering_the_rest | false          | true         | false              | true
  both_for_the_rest | true           | true         | false              | true
}

// Returns none if the plan isn't unsafe, or if no timings were found that mend all that counts.
pub fn suggest(plan: Plan, rehearsal: Rehearsal, host: Host, scope: Scope = Scope {}) -> Offer? {
  claim if result is some(offered) {
    offered.rehearsal.verdict is not :unsafe
      and identical(offered.plan.current, plan.current)
      and identical(offered.rehearsal, rehearsals.rehearse(offered.plan, host, scope))
  }

  claim if result is some(offered) { offered.plan.ends_as(plan) }

  // An offer leaves a name broken only if the plan does too, and the customer has waived that.
  claim if result is some(offered) {
    every name: Name {
      if is_broken_in(offered.rehearsal, name) { is_waived_in(rehearsal, name) }
    }
  }

  if rehearsal.verdict is not :unsafe { return none }

  problems = rehearsal.problems()
  dangers = problems.filter(problem => problem.kind.verdict is :unsafe)
  terms = Terms(plan, rehearsal, host, scope)
  var search = Search {
    terms,
    earliest: (plan.start + lead_time).round_up(1m),
    listed: Set.of(problems.map(it => it.name).filter(name => scope.ignore.has(name))),
  }

  search.overruns[plan.edits] = overrun(problems, host)
  found = search.mend(dangers.filter(problem => not problem.is_ignored))
  if found is not none or terms.waived.is_empty() { return found }

  // Mending an ignored name may be what mends the others. This tries all that would be tried if
  // nothing were ignored, so the list never costs a plan its offer.
  search.mend(dangers)
}

type Search {
  terms: read Terms,
  earliest: Moment,
  involved: Set<Name> = Set(),  // the names that have a part in the problems to mend
  listed: Set<Name>,  // the names to ignore that have a problem in the plan
  overruns: Map<List<Edit>, Duration> = Map(),  // for the edits that have been rehearsed
}

type Outcome = works(Offer) | overruns(Duration) | unusable

fn Search.mend(edit self, dangers: [Problem]) -> Offer? {
  claim if result is some(offered) { @terms.are_met_by(offered) }

  // A problem that never ends is in the final records or in a house rule, whatever the times are.
  if dangers.any(problem => problem.span.end() is none) { return none }

  @involved = Set.of(dangers.flat_map(problem => problem.path()))
  delay = max(@earliest - (try @terms.plan.edits.first()).at, 0s)
  var earlier = List<(Remedy, Duration)>()
  for remedy in Remedy.all {
    match @attempt(remedy, delay) {
      :works(suggestion) => return postponing.postponed(suggestion, @terms)
      :overruns(by_how_much) => earlier.push((remedy, delay - by_how_much))
      :unusable => {}
    }
  }

  // The last resort is to make every edit as soon as it can be made.
  soonest = @earliest - (try @terms.plan.edits.last()).at
  earlier.extend([(:ordering, soonest), (:ordering_beyond, soonest), (:ordering_the_rest, soonest)])
  for (remedy, shift) in earlier {
    if @attempt(remedy, shift) is :works(suggestion) {
      return postponing.postponed(suggestion, @terms)
    }
  }

  none
}

fn Search.attempt(edit self, remedy: Remedy, shift: Duration) -> Outcome {
  claim if result is :works(offered) { @terms.are_met_by(offered) }

  arranged = @arrange(@terms.plan, remedy, shift, @terms.host) catch TooTangled(_) { none }
  candidate = arranged else return :unusable
  if @overruns.get(candidate.edits) is some(known) { return :overruns(known) }

  match @terms.judge(candidate) {
    :stands(offer) => :works(offer)
    :falls(rejection) => {
      late = overrun(rejection.faults, @terms.host)
      @overruns[rejection.plan.edits] = late
      :overruns(late)
    }
    :unchecked => :unusable
  }
}

fn Search.arrange(self, plan: Plan, remedy: Remedy, shift: Duration, host: Host) -> Plan? {
  claim if succeeds and result is some(retimed) { identical(retimed.current, plan.current) }

  if remedy.looks_beyond and not @terms.scope.is_joint { return none }

  // Ordering prevents only the plan's own loops and dead ends, which a joint plan can't waive.
  unheeded = if remedy.skips_ignored { @listed.difference(@involved) } else { Set<Name>() }
  if remedy.skips_ignored and (@terms.scope.is_joint or unheeded.is_empty()) { return none }

  var arranged = try retiming.shifted(plan, shift, @earliest)
  if remedy.shortens {
    arranged = try retiming.shortened(arranged, @involved, host.rules(), @earliest)
  }

  if remedy.orders {
    arranged =
      try retiming.ordered(arranged, if remedy.looks_beyond { host } else { none }, unheeded)
  }

  retiming.restored(arranged, plan)
}

// Returns the longest that any server is still in use after it has retired.
fn overrun(problems: [Problem], host: Host) -> Duration {
  var longest = 0s
  for problem in problems {
    if problem.kind is :retired_server and problem.address is some(address) {
      retires_at = host.retires_at(address) else panic("a retired server has a date")
      longest = max(longest, problem.span.until - retires_at)
    }
  }

  longest
}
