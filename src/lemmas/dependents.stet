// Why a domain that the search passes over can't lead into the plan's.
part of dependents

// Says whether a visitor could have `name` as an alias to `next`, at some time from `start` on.
spec fn could_point(host: Host, start: Moment, name: Name, next: Name) -> Bool {
  opaque

  any time: Moment {
    start <= time < end_of_time
      and ((host.zone_for(name) is some(zone)
          and could_remember(zone, name, :alias(next), time, end_of_time))
        or any deleted: Name {
          name.is_within(deleted) and host.has_left(deleted, name, :alias(next), time)
        })
  }
}

// Says whether `name` is outside the plan's domains, and is in `cleared` unless it's never an
// alias.
spec fn is_clear(cleared: Set<Name>, plan: Plan, host: Host, name: Name) -> Bool {
  not plan.zones.holds(name)
    and (cleared.has(name) or every next: Name { not could_point(host, plan.start, name, next) })
}

spec fn is_closed(cleared: Set<Name>, plan: Plan, host: Host) -> Bool {
  every name in cleared {
    not plan.zones.holds(name) and every next: Name {
      if could_point(host, plan.start, name, next) { is_clear(cleared, plan, host, next) }
    }
  }
}

// Says whether each alias out of the zone's domain goes to one of `exits`, or where one of them
// does.
spec fn leaves_only_by(exits: [Name], zone: Zone, host: Host, start: Moment) -> Bool {
  every name: Name {
    every next: Name {
      every time: Moment {
        if start <= time < end_of_time
            and name.is_within(zone.domain)
            and not next.is_within(zone.domain)
            and could_have(zone, host, name, :alias(next), time) {
          exits.has(next)
            or (exits.has(zone.domain) and could_point(host, start, zone.domain, next))
        }
      }
    }
  }
}

proof fn alias_has_a_source(
  zone: Zone,
  host: Host,
  start: Moment,
  name: Name,
  next: Name,
  time: Moment,
) {
  require host.is_sound() and start <= time < end_of_time and name.is_within(zone.domain)
  claim if could_have(zone, host, name, :alias(next), time) {
    zone.has_alias(zone.domain, next, start, end_of_time)
      or could_point(host, start, zone.domain, next)
      or any key: Text { host.once_had_alias(key, zone.domain, next, start) }
  }

  memories.alias_is_within(zone, zone.domain, name, next, start, time, end_of_time)
  prove every deleted: Name {
    if host.has_left(deleted, name, :alias(next), time) {
      host.once_had_alias(deleted.text(), zone.domain, next, start)
        or could_point(host, start, zone.domain, next)
    }
  } by {
    hosts.former_alias_is_within(host, deleted, zone.domain, name, next, start, time)
  }
}

proof fn clear_exits_lead_nowhere(
  cleared: Set<Name>,
  exits: [Name],
  zone: Zone,
  plan: Plan,
  host: Host,
) {
  claim if is_closed(cleared, plan, host)
      and leaves_only_by(exits, zone, host, plan.start)
      and every exit in exits { is_clear(cleared, plan, host, exit) } {
    not could_lead_into(zone, host, plan.start, plan.zones)
  } by {
    prove every lookup: Lookup {
      if could_look_up(zone, host, plan.start, lookup) {
        lookup.target.is_within(zone.domain) or not plan.zones.holds(lookup.target)
      }
    } by {
      chain_stays_clear(cleared, exits, zone, plan, host, lookup)
    }
  }
}

proof fn chain_stays_clear(
  cleared: Set<Name>,
  exits: [Name],
  zone: Zone,
  plan: Plan,
  host: Host,
  lookup: Lookup,
) {
  require is_closed(cleared, plan, host) and leaves_only_by(exits, zone, host, plan.start)
  require every exit in exits { is_clear(cleared, plan, host, exit) }
  require plan.start <= lookup.time < end_of_time
  require lookup.name.is_within(zone.domain) or is_clear(cleared, plan, host, lookup.name)
  claim if could_pass(zone, host, lookup.name, lookup.target, lookup.time, lookup.aliases) {
    lookup.target.is_within(zone.domain) or is_clear(cleared, plan, host, lookup.target)
  }

  decreases lookup.aliases

  Lookup { name, time, target, aliases } = lookup
  if aliases <= 0 { return }
  prove every next: Name {
    if could_have(zone, host, name, :alias(next), time) {
      next.is_within(zone.domain) or is_clear(cleared, plan, host, next)
    }
  }

  prove every next: Name {
    if could_have(zone, host, name, :alias(next), time)
        and could_pass(zone, host, next, target, time, aliases - 1) {
      target.is_within(zone.domain) or is_clear(cleared, plan, host, target)
    }
  } by {
    chain_stays_clear(cleared, exits, zone, plan, host, Lookup {
      ..lookup,
      name: next,
      aliases: aliases - 1,
    })
  }
}
