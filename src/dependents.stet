// Finds the domains that have a name leading into one that a plan edits.
//
// The search starts from the caller's own domains and follows their aliases, so others that point
// at the plan's make no difference, even to the work that it takes.
part lemmas/dependents

import ./access { Viewer }
import ./effort { Effort }
import ./hosts { Host }
import ./lookups
import ./memories { could_remember }
import ./names { Name }
import ./plans { Plan }
import ./state { State }
import ./timelines { end_of_time }
import ./visitors { Lookup, could_have, could_lead_into, could_look_up, could_pass }
import ./zones { Zone }

// Returns those that `viewer` may open, apart from the plan's own.
pub fn find(
  state: State,
  viewer: Viewer,
  now: Moment,
  plan: Plan,
  edit effort: Effort,
) -> List<Name> {
  claim if succeeds and state.is_sound() and plan.zones.is_sound() {
    every domain: Name {
      if viewer.may_open(state, domain)
          and state.zone(domain) is some(zone)
          and could_lead_into(
            zone,
            Host(state, now).with_planned(plan.zones),
            plan.start,
            plan.zones,
          ) {
        plan.zones.has(domain) or result.has(domain)
      }
    }
  }

  if plan.zones.by_domain.is_empty() { return [] }

  host = Host(state, now).with_planned(plan.zones)
  var found = List<Name>(), cleared = Set<Name>()
  domains = access.domains(state, viewer, viewer.customer())
  for done, domain in domains {
    invariant if host.is_sound() { is_closed(cleared, plan, host) }
    invariant every i in 0..done {
      if host.is_sound()
          and state.zone(domains[i]) is some(zone)
          and could_lead_into(zone, host, plan.start, plan.zones) {
        plan.zones.has(domains[i]) or found.has(domains[i])
      }
    }

    if plan.zones.has(domain) { continue }
    exits = access.look_at(state, viewer, domain, zone => exits_of(zone, host, plan.start))
    if leads_in(exits, plan, host, edit cleared, edit effort) {
      found.push(domain)
    } else {
      prove if host.is_sound() and state.zone(domain) is some(zone) {
        not could_lead_into(zone, host, plan.start, plan.zones)
      } by {
        if state.zone(domain) is some(zone) {
          clear_exits_lead_nowhere(cleared, exits, zone, plan, host)
        }
      }
    }
  }

  found
}

// Returns the names from which to search. They're read from the records, with no lookups, so a
// large domain that points nowhere costs a plan almost nothing.
fn exits_of(zone: Zone, host: Host, start: Moment) -> List<Name> {
  claim if host.is_sound() { leaves_only_by(result, zone, host, start) }

  targets = zone.alias_targets(zone.domain, start) + host.former_targets(zone.domain, start)
  prove every name: Name {
    every next: Name {
      every time: Moment {
        if host.is_sound()
            and start <= time < end_of_time
            and name.is_within(zone.domain)
            and could_have(zone, host, name, :alias(next), time) {
          targets.has(next) or could_point(host, start, zone.domain, next)
        }
      }
    }
  } by {
    alias_has_a_source(zone, host, start, name, next, time)
  }

  // A wildcard in a deleted domain above this one gave its names the same answers as the domain.
  targets.filter(target => not target.is_within(zone.domain)) + [zone.domain]
}

// Returns whether any of these names is in the plan's domains, or has aliases that lead there at
// any times. `cleared` has the names that are already known not to.
fn leads_in(
  exits: [Name],
  plan: Plan,
  host: Host,
  edit cleared: Set<Name>,
  edit effort: Effort,
) -> Bool {
  claim if succeeds and host.is_sound() and is_closed(old cleared, plan, host) {
    is_closed(cleared, plan, host)
      and (result or every exit in exits { is_clear(cleared, plan, host, exit) })
  }

  var seen = Set<Name>(), waiting = copy exits
  while waiting.pop() is some(name) {
    invariant every exit in exits {
      if host.is_sound() {
        waiting.has(exit) or cleared.has(exit) or is_clear(seen, plan, host, exit)
      }
    }

    invariant every earlier in seen {
      not plan.zones.holds(earlier) and every next: Name {
        if host.is_sound() and could_point(host, plan.start, earlier, next) {
          waiting.has(next) or cleared.has(next) or is_clear(seen, plan, host, next)
        }
      }
    }

    if cleared.has(name) or seen.has(name) { continue }
    if plan.zones.holding(name) is not none { return true }

    // A name that isn't stored here costs nothing, so it mustn't take up memory.
    waiting.append(targets_of(name, host, plan.start, edit effort) else continue)
    seen.add(name)
  }

  cleared.add_all(seen)
  false
}

// Returns none if `name` is in no stored or deleted domain.
fn targets_of(name: Name, host: Host, start: Moment, edit effort: Effort) -> List<Name>? {
  claim every next: Name {
    if succeeds and host.is_sound() and could_point(host, start, name, next) {
      result is some(targets) and targets.has(next)
    }
  }

  found = try lookups.history(name, none, host, start, :follow_aliases, edit effort)
  memories.alias_targets(found.eras)
}
