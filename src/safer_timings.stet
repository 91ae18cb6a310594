// Looks for times at which an unsafe plan's edits would do no harm. It makes each of `attempts` in
// turn, and then puts off whatever the first that stands has brought forward for nothing.
import ./effort { TooTangled }
import ./hosts { Host }
import ./names { Name }
import ./offers { Offer, Terms, is_broken_in, is_waived_in }
import ./plans { Edit, Plan }
import ./postponing
import ./problems { Problem }
import ./rehearsals { Rehearsal, Scope }
import ./retiming { Focus, Ordering, Remedy, Retimer }

// The customer needs a moment to read the reply and act on it.
const lead_time = 5m

// How far an attempt shifts the plan's edits.
type Timing =
  | as_planned    // only later, and only if the first edit would come too soon to act on
  | less_overrun  // earlier than that, by as long as the same remedy kept a retired server in use
  | soonest       // until every edit is as soon as it can be

// Returns all that's tried, in order. What keeps closest to the customer's times comes first.
fn attempts(last_ordering: Ordering?) -> List<(Timing, Remedy)> {
  var remedies: List<Remedy> = [
    Remedy {},
    Remedy { ordering: :within_plan },
    Remedy { shortens: true },
    Remedy { shortens: true, ordering: :within_plan },
  ]
  if last_ordering is some(ordering) {
    remedies.extend([Remedy { ordering }, Remedy { shortens: true, ordering }])
  }

  orderings = remedies.filter(it => it.ordering is not none and not it.shortens)
  remedies.map(it => (Timing.as_planned, it))
    + remedies.map(it => (Timing.less_overrun, it))
    + orderings.map(it => (Timing.soonest, it))
}

// Returns the route's own way to order edits, which is tried after the one that both routes share.
fn last_ordering_for(scope: Scope, focus: Focus) -> Ordering? {
  // This also waits for changes in other domains, which may be harmless.
  if scope.is_joint { return :beyond_plan }

  // Waiting for an ignored alias can make a plan too late. Ordering prevents only the plan's own
  // loops and dead ends, so this is no use to a joint plan, which can't ignore those.
  if focus.unheeded.is_empty() { none } else { :heeded_only }
}

// Returns none if the plan isn't unsafe, or if no timings were found that mend all that counts.
pub fn suggest(plan: Plan, rehearsal: Rehearsal, host: Host, scope: Scope = Scope {}) -> Offer? {
  claim if result is some(offered) {
    offered.rehearsal.verdict is not :unsafe
      and identical(offered.plan.current, plan.current)
      and identical(offered.rehearsal, rehearsals.rehearse(offered.plan, host, scope))
  }

  claim if result is some(offered) { offered.plan.ends_as(plan) }

  // An offer leaves a name broken only if the plan does too, and the customer has waived that.
  claim if result is some(offered) {
    every name: Name {
      if is_broken_in(offered.rehearsal, name) { is_waived_in(rehearsal, name) }
    }
  }

  if rehearsal.verdict is not :unsafe { return none }

  (terms, problems) = (Terms(plan, rehearsal, host, scope), rehearsal.problems())
  var search = Search { terms }
  search.overruns[plan.edits] = overrun(problems, host)

  listed = Set.of(problems.map(it => it.name).filter(name => scope.ignore.has(name)))
  dangers = problems.filter(it => it.kind.verdict is :unsafe)
  var found = search.mend(dangers.filter(it => not it.is_ignored), listed)

  // Mending an ignored name may be what mends the others. This tries all that would be tried if
  // nothing were ignored, so the list never costs a plan its offer.
  if found is none and dangers.any(it => it.is_ignored) { found = search.mend(dangers, listed) }

  postponing.postponed(try found, terms)
}

type Search {
  terms: read Terms,
  overruns: Map<List<Edit>, Duration> = Map(),  // for the edits that have been rejected
}

type Outcome = works(Offer) | overruns(Duration) | unusable

// `listed` is the names to ignore that have a problem in the plan.
fn Search.mend(edit self, dangers: [Problem], listed: Set<Name>) -> Offer? {
  claim if result is some(offered) { @terms.are_met_by(offered) }

  // A problem that never ends is in the final records or in a house rule, whatever the times are.
  if dangers.any(problem => problem.span.end() is none) { return none }

  involved = Set.of(dangers.flat_map(problem => problem.path()))
  focus = Focus { unheeded: listed.difference(involved), involved }
  (plan, earliest) = (@terms.plan, (@terms.plan.start + lead_time).round_up(1m))
  retimer = Retimer { plan, host: @terms.host, focus, earliest }
  delay = max(earliest - (try plan.edits.first()).at, 0s)

  var late_by = Map<Remedy, Duration>()
  for (timing, remedy) in attempts(last_ordering_for(@terms.scope, focus)) {
    shift = match timing {
      :as_planned => delay
      :less_overrun => delay - (late_by.get(remedy) else continue)
      :soonest => earliest - (try plan.edits.last()).at
    }

    candidate = retimer.retimed(shift, remedy) catch TooTangled(_) { none }
    match @check(candidate else continue) {
      :works(offer) => return offer
      :overruns(late) => late_by[remedy] = late
      :unusable => {}
    }
  }

  none
}

// Different attempts often come to the same edits, which are rehearsed only once.
fn Search.check(edit self, take candidate: Plan) -> Outcome {
  proved require identical(candidate.current, @terms.plan.current)
  claim if result is :works(offered) { @terms.are_met_by(offered) }

  if @overruns.get(candidate.edits) is some(known) { return :overruns(known) }

  match @terms.judge(candidate) {
    :stands(offer) => :works(offer)
    :falls(rejection) => {
      late = overrun(rejection.faults, @terms.host)
      @overruns[rejection.plan.edits] = late
      :overruns(late)
    }
    :unchecked => :unusable
  }
}

// Returns the longest that any server is still in use after it has retired.
fn overrun(problems: [Problem], host: Host) -> Duration {
  var longest = 0s
  for problem in problems {
    if problem.kind is :retired_server and problem.address is some(address) {
      retires_at = host.retires_at(address) else panic("a retired server has a date")
      longest = max(longest, problem.span.until - retires_at)
    }
  }

  longest
}
