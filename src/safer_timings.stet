// Looks for times at which an unsafe plan's edits would do no harm. It tries a few arrangements,
// the ones that keep closest to the customer's times first, and rehearses each. Then it puts off
// whatever the first that works has brought forward for nothing.
import ./effort { TooTangled }
import ./hosts { Host }
import ./names { Name }
import ./plans { Edit, Plan }
import ./postponing
import ./problems { Problem }
import ./rehearsals { ClockBehind, Rehearsal, Scope }
import ./retiming
import ./waivers

// The customer needs a moment to read the reply and act on it.
const lead_time = 5m

pub data Suggestion { plan: Plan, rehearsal: Rehearsal }

// Only a joint rehearsal orders edits by the aliases that lie beyond its plan's domains. That comes
// after the rest, since it also waits for changes there that may be harmless. Waiting for an
// ignored alias can make a plan too late, so the other route ends by ordering without those.
table Remedy        | shortens: Bool | orders: Bool | looks_beyond: Bool | skips_ignored: Bool {
  neither           | false          | false        | false              | false
  ordering          | false          | true         | false              | false
  shortening        | true           | false        | false              | false
  both              | true           | true         | false              | false
  ordering_beyond   | false          | true         | true               | false
  both_beyond       | true           | true         | true               | false
  ordering_the_rest | false          | true         | false              | true
  both_for_the_rest | true           | true         | false              | true
}

spec fn is_broken_in(rehearsal: Rehearsal, name: Name) -> Bool {
  any problem: Problem {
    rehearsal.has(problem)
      and problem.name == name
      and problem.kind is :alias_loop | :dead_end | :gap
  }
}

spec fn is_waived_in(rehearsal: Rehearsal, name: Name) -> Bool {
  any problem: Problem {
    rehearsal.has(problem)
      and problem.name == name
      and problem.kind is :alias_loop | :dead_end | :gap
      and problem.is_ignored
  }
}

// Returns none if the plan isn't unsafe, or if no timings were found that mend all that counts.
pub fn suggest(
  plan: Plan,
  rehearsal: Rehearsal,
  host: Host,
  scope: Scope = Scope {},
) -> Suggestion? {
  claim if result is some(offered) {
    offered.rehearsal.verdict is not :unsafe
      and identical(offered.plan.current, plan.current)
      and identical(offered.rehearsal, rehearsals.rehearse(offered.plan, host, scope))
  }

  claim if result is some(offered) { offered.plan.ends_as(plan) }

  // An offer leaves a name broken only if the plan does too, and the customer has waived that.
  claim if result is some(offered) {
    every name: Name {
      if is_broken_in(offered.rehearsal, name) { is_waived_in(rehearsal, name) }
    }
  }

  if rehearsal.verdict is not :unsafe { return none }

  problems = rehearsal.problems()
  dangers = problems.filter(problem => problem.kind.verdict is :unsafe)
  var search = Search {
    scope,
    earliest: (plan.start + lead_time).round_up(1m),
    listed: Set.of(problems.map(it => it.name).filter(name => scope.ignore.has(name))),
    waived: waived_names(rehearsal),
  }

  search.overruns[plan.edits] = overrun(rehearsal, host)
  found = search.mend(plan, dangers.filter(problem => not problem.is_ignored), host)
  if found is not none or search.waived.is_empty() { return found }

  // Mending an ignored name may be what mends the others. This tries all that would be tried if
  // nothing were ignored, so the list never costs a plan its offer.
  search.mend(plan, dangers, host)
}

// Returns the names that an offer may leave with a loop, a dead end or a gap.
fn waived_names(rehearsal: Rehearsal) -> Set<Name> {
  claim every name in result { is_waived_in(rehearsal, name) }

  waived =
    rehearsal.problems().filter(it => it.is_ignored and it.kind is :alias_loop | :dead_end | :gap)
  Set.of(waived.map(it => it.name))
}

type Search {
  scope: Scope,
  earliest: Moment,
  involved: Set<Name> = Set(),  // the names that have a part in the problems to mend
  listed: Set<Name>,  // the names to ignore that have a problem in the plan
  waived: Set<Name>,  // those of them that an offer may leave broken
  overruns: Map<List<Edit>, Duration> = Map(),  // for the edits that have been rehearsed
}

type Outcome = works(Suggestion) | overruns(Duration) | unusable

spec fn Search.can_offer(self, offered: Suggestion, plan: Plan) -> Bool {
  offered.rehearsal.verdict is not :unsafe
    and identical(offered.plan.current, plan.current)
    and offered.plan.ends_as(plan)
    and every name: Name {
      if is_broken_in(offered.rehearsal, name) { @waived.has(name) }
    }
}

fn Search.mend(edit self, plan: Plan, dangers: [Problem], host: Host) -> Suggestion? {
  claim if result is some(offered) {
    @can_offer(offered, plan)
      and identical(offered.rehearsal, rehearsals.rehearse(offered.plan, host, @scope))
  }

  // A problem that never ends is in the final records or in a house rule, whatever the times are.
  if dangers.any(problem => problem.span.end() is none) { return none }

  @involved = Set.of(dangers.flat_map(problem => problem.path()))
  delay = max(@earliest - (try plan.edits.first()).at, 0s)
  var earlier = List<(Remedy, Duration)>()
  for remedy in Remedy.all {
    match @attempt(plan, remedy, delay, host) {
      :works(suggestion) => return @postpone(suggestion, plan, host)
      :overruns(by_how_much) => earlier.push((remedy, delay - by_how_much))
      :unusable => {}
    }
  }

  // The last resort is to make every edit as soon as it can be made.
  soonest = @earliest - (try plan.edits.last()).at
  earlier.extend([(:ordering, soonest), (:ordering_beyond, soonest), (:ordering_the_rest, soonest)])
  for (remedy, shift) in earlier {
    if @attempt(plan, remedy, shift, host) is :works(suggestion) {
      return @postpone(suggestion, plan, host)
    }
  }

  none
}

fn Search.attempt(edit self, plan: Plan, remedy: Remedy, shift: Duration, host: Host) -> Outcome {
  claim if result is :works(offered) {
    @can_offer(offered, plan)
      and identical(offered.rehearsal, rehearsals.rehearse(offered.plan, host, @scope))
  }

  arranged = @arrange(plan, remedy, shift, host) catch TooTangled(_) { return :unusable }
  @check(arranged else return :unusable, plan, host)
}

fn Search.postpone(edit self, take found: Suggestion, plan: Plan, host: Host) -> Suggestion {
  claim identical(result, old found)
    or (@can_offer(result, plan)
      and identical(result.rehearsal, rehearsals.rehearse(result.plan, host, @scope)))

  later = postponing.postponed(found.plan, plan, host, @scope, @waived) else return found
  :works(offered) = @check(later, plan, host) else panic("postponing keeps only what stands")
  offered
}

fn Search.check(edit self, take candidate: Plan, plan: Plan, host: Host) -> Outcome {
  proved require identical(candidate.current, plan.current)
  claim if result is :works(offered) {
    @can_offer(offered, plan)
      and identical(offered.rehearsal, rehearsals.rehearse(offered.plan, host, @scope))
  }

  if @overruns.get(candidate.edits) is some(known) { return :overruns(known) }

  rehearsal = rehearsals.rehearse(candidate, host, @scope) catch TooTangled(_) | ClockBehind(_) {
    return :unusable
  }

  if rehearsal.verdict is not :unsafe
      and waivers.unexcused(rehearsal.problems(), @waived).is_empty()
      and candidate.has_outcome_of(plan) {
    return :works(Suggestion { plan: candidate, rehearsal })
  }

  late = overrun(rehearsal, host)
  @overruns[candidate.edits] = late
  :overruns(late)
}

fn Search.arrange(self, plan: Plan, remedy: Remedy, shift: Duration, host: Host) -> Plan? {
  claim if succeeds and result is some(retimed) { identical(retimed.current, plan.current) }

  if remedy.looks_beyond and not @scope.is_joint { return none }

  // Ordering prevents only the plan's own loops and dead ends, which a joint plan can't waive.
  unheeded = if remedy.skips_ignored { @listed.difference(@involved) } else { Set<Name>() }
  if remedy.skips_ignored and (@scope.is_joint or unheeded.is_empty()) { return none }

  var arranged = try retiming.shifted(plan, shift, @earliest)
  if remedy.shortens {
    arranged = try retiming.shortened(arranged, @involved, host.rules(), @earliest)
  }

  if remedy.orders {
    arranged =
      try retiming.ordered(arranged, if remedy.looks_beyond { host } else { none }, unheeded)
  }

  retiming.restored(arranged, plan)
}

// Returns the longest that any server is still in use after it has retired.
fn overrun(rehearsal: Rehearsal, host: Host) -> Duration {
  var longest = 0s
  for problem in rehearsal.problems() {
    if problem.kind is :retired_server and problem.address is some(address) {
      retires_at = host.retires_at(address) else panic("a retired server has a date")
      longest = max(longest, problem.span.until - retires_at)
    }
  }

  longest
}
