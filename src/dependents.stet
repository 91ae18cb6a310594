// Finds the domains that have a name leading into one that a plan edits.
//
// The search starts from the caller's own domains and follows their aliases, so others that point
// at the plan's make no difference, even to the work that it takes.
import ./access { Viewer }
import ./effort { Effort }
import ./hosts { Host }
import ./memories
import ./names { Name }
import ./plans { Plan }
import ./state { State, zone_in }
import ./visitors { could_lead_into }

// Returns those that `viewer` may open, apart from the plan's own.
pub fn find(
  state: State,
  viewer: Viewer,
  now: Moment,
  plan: Plan,
  edit effort: Effort,
) -> List<Name> {
  claim if succeeds and state.is_sound() and plan.current.is_sound() {
    every domain: Name {
      if viewer.may_open(state, domain)
          and state.domains.row(domain.text()) is some(stored)
          and zone_in(stored) is some(zone)
          and could_lead_into(
            zone,
            Host(state, now).with_planned(plan.zones),
            plan.start,
            plan.zones,
          ) {
        plan.zones.has(domain) or result.has(domain)
      }
    }
  }

  if plan.zones.by_domain.is_empty() { return [] }

  host = Host(state, now).with_planned(plan.zones)
  var found = List<Name>(), cleared = Set<Name>()
  for domain in access.domains(state, viewer, viewer.customer()) {
    if plan.zones.has(domain) { continue }
    own = access.look_at(state, viewer, domain, zone => zone.alias_targets(domain, plan.start))
    exits = (own + host.former_targets(domain, plan.start)).filter(it => not it.is_within(domain))

    // A wildcard in a deleted domain above this one gave its names the same answers as the domain.
    if leads_in(exits + [domain], plan, host, edit cleared, edit effort) { found.push(domain) }
  }

  found
}

// Returns whether any of these names is in the plan's domains, or has aliases that lead there at
// any times. `cleared` has the names that are already known not to.
fn leads_in(
  take waiting: List<Name>,
  plan: Plan,
  host: Host,
  edit cleared: Set<Name>,
  edit effort: Effort,
) -> Bool {
  var seen = Set<Name>()
  while waiting.pop() is some(name) {
    if cleared.has(name) or seen.has(name) { continue }
    if plan.zones.holding(name) is not none { return true }

    // A name that was never stored here costs nothing, so it mustn't take up memory.
    eras = memories.merged(host.former_eras(name), host.public_eras(name) else [])
    if eras.is_empty() { continue }

    effort.spend(eras.size * name.levels().size)
    waiting.append(memories.alias_targets(memories.unforgotten(eras, plan.start)))
    seen.add(name)
  }

  cleared.add_all(seen)
  false
}
