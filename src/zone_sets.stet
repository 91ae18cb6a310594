// The zones of several domains. Copies of a set share its zones.
import ./names { Name }
import ./zones { Zone }

pub type ZoneSet { pub readonly by_domain: Frozen<Map<Name, Zone>> }
  claim every domain, zone in @by_domain.value { zone.domain == domain }

pub fn ZoneSet.new(take zones: List<Zone> = []) -> ZoneSet {
  claim every zone in old zones { result.has(zone.domain) }
  claim every _, kept in result.by_domain.value {
    any zone in old zones { identical(kept, zone) }
  }

  var by_domain = Map<Name, Zone>()
  for done, zone in take zones {
    invariant every i in 0..done { by_domain.has((old zones)[i].domain) }

    by_domain[copy zone.domain] = zone
  }

  ZoneSet { by_domain: Frozen.of(by_domain) }
}

pub spec fn ZoneSet.is_sound(self) -> Bool {
  every _, zone in @by_domain.value { zone.is_sound() }
}

pub fn ZoneSet.domains(self) -> List<Name> { @by_domain.keys() }

pub fn ZoneSet.has(self, domain: Name) -> Bool { @by_domain.has(domain) }

pub fn ZoneSet.get(self, domain: Name) -> read Zone? { @by_domain.get(domain) }

pub spec fn ZoneSet.holds(self, name: Name) -> Bool {
  opaque

  any domain: Name { @has(domain) and name.is_within(domain) }
}

// Returns the zone that `name` is in.
pub spec fn ZoneSet.zone_for(self, name: Name) -> Zone? {
  decreases name.size()

  if @has(name) { @get(name) } else { @zone_for(try name.parent()) }
}

pub fn ZoneSet.holding(self, name: Name) -> read Zone? {
  claim identical(result, @zone_for(name)) and (result is not none) == @holds(name)
  claim if result is some(zone) and @is_sound() { zone.is_sound() }

  levels = name.levels()
  for done, level in levels {
    invariant identical(
      @zone_for(name),
      if done < levels.size { @zone_for(levels[done]) } else { none },
    )

    if @has(level) { return @by_domain.get(level) }
  }

  none
}

// Returns the first time at which all of the zones can change.
pub fn ZoneSet.next_change(self, now: Moment) -> Moment {
  claim result >= now and every _, zone in @by_domain.value { result >= zone.next_change(now) }
  claim result == now or any _, zone in @by_domain.value { result == zone.next_change(now) }

  var latest = now
  for _, zone in @by_domain.value { latest = zone.next_change(latest) }

  latest
}
