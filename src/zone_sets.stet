// The zones of several domains. Copies of a set share its zones.
import ./names { Name }
import ./zones { Zone }

pub type ZoneSet { pub readonly by_domain: Frozen<Map<Name, Zone>> }
  claim every domain, zone in @by_domain.value { zone.domain == domain }

pub fn ZoneSet.new(take zones: List<Zone> = []) -> ZoneSet {
  var by_domain = Map<Name, Zone>()
  for zone in take zones { by_domain[copy zone.domain] = zone }

  ZoneSet { by_domain: Frozen.of(by_domain) }
}

pub spec fn ZoneSet.is_sound(self) -> Bool {
  every _, zone in @by_domain.value { zone.is_sound() }
}

pub fn ZoneSet.domains(self) -> List<Name> { @by_domain.keys() }

pub fn ZoneSet.has(self, domain: Name) -> Bool { @by_domain.has(domain) }

pub fn ZoneSet.get(self, domain: Name) -> read Zone? { @by_domain.get(domain) }

// Returns the zone that `name` is in.
pub fn ZoneSet.holding(self, name: Name) -> read Zone? {
  @by_domain.get(try name.levels().first_where(level => @has(level)))
}

// Returns the first time at which all of the zones can change.
pub fn ZoneSet.next_change(self, now: Moment) -> Moment {
  var latest = now
  for _, zone in @by_domain.value { latest = zone.next_change(latest) }

  latest
}
