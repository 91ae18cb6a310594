// Decides whether a retimed plan stands as an offer. Whatever proposes timings has to ask here.
import ./effort { TooTangled }
import ./hosts { Host }
import ./names { Name }
import ./plans { Plan }
import ./problems { Problem }
import ./rehearsals { ClockBehind, Rehearsal, Scope }

pub data Offer { plan: Plan, rehearsal: Rehearsal }

pub spec fn is_broken_in(rehearsal: Rehearsal, name: Name) -> Bool {
  any problem: Problem {
    rehearsal.has(problem)
      and problem.name == name
      and problem.kind is :alias_loop | :dead_end | :gap
  }
}

pub spec fn is_waived_in(rehearsal: Rehearsal, name: Name) -> Bool {
  any problem: Problem {
    rehearsal.has(problem)
      and problem.name == name
      and problem.kind is :alias_loop | :dead_end | :gap
      and problem.is_ignored
  }
}

// What an offer for one plan is judged by.
pub type Terms {
  pub readonly plan: read Plan,
  pub readonly host: read Host,
  pub readonly scope: read Scope,
  pub readonly waived: Set<Name>,  // the names that an offer may leave broken
}

pub spec fn Terms.are_met_by(self, offered: Offer) -> Bool {
  rehearsed = rehearsals.rehearse(offered.plan, @host, @scope) catch _ { return false }
  offered.rehearsal.verdict is not :unsafe
    and identical(offered.plan.current, @plan.current)
    and identical(offered.rehearsal, rehearsed)
    and offered.plan.ends_as(@plan)
    and every name: Name {
      if is_broken_in(offered.rehearsal, name) { @waived.has(name) }
    }
}

// `rehearsal` is the plan's own.
pub fn Terms.new(plan: Plan, rehearsal: Rehearsal, host: Host, scope: Scope) -> Terms {
  claim every name in result.waived { is_waived_in(rehearsal, name) }

  waived =
    rehearsal.problems().filter(it => it.is_ignored and it.kind is :alias_loop | :dead_end | :gap)
  Terms { plan, host, scope, waived: Set.of(waived.map(it => it.name)) }
}

// `faults` is the problems that rule the plan out, and `steps` is the work of rehearsing it.
pub data Rejection { plan: Plan, faults: List<Problem>, steps: Int }

// A plan that would get no verdict is `unchecked`.
pub type Ruling = stands(Offer) | falls(Rejection) | unchecked

pub fn Terms.judge(self, take candidate: Plan) -> Ruling {
  proved require identical(candidate.current, @plan.current)
  claim if result is :stands(offered) { @are_met_by(offered) }

  rehearsal = rehearsals.rehearse(candidate, @host, @scope) catch TooTangled(_) | ClockBehind(_) {
    return :unchecked
  }

  var faults = rehearsal.problems()
  faults.retain(it => it.kind.verdict is :unsafe and not (it.is_ignored and @waived.has(it.name)))
  if rehearsal.verdict is not :unsafe and faults.is_empty() and candidate.has_outcome_of(@plan) {
    return :stands(Offer { plan: candidate, rehearsal })
  }

  :falls(Rejection { plan: candidate, faults, steps: rehearsal.steps })
}
