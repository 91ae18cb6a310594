// What a rehearsal may know of the stored data, besides its own domain.
import server/private_rows { Private }
import ./addresses { Address }
import ./house_rules { HouseRules }
import ./names { Name }
import ./state { State }
import ./zones { Era, Zone }

// It reads the tables themselves, so there's no copy to leave anything out of.
pub type Host { state: read State, now: Moment }

pub fn Host.new(state: State, now: Moment) -> Host { Host { state, now } }

pub fn Host.rules(self) -> read HouseRules { @state.house_rules }

pub fn Host.retires_at(self, address: Address) -> Moment? { @state.retirements.get(address.text()) }

pub spec fn Host.has_retired(self, address: Address, time: Moment) -> Bool {
  @state.retirements.row(address.text()) is some(retires_at) and retires_at <= time
}

// Returns what anyone in the world would be told about one name, whoever owns it, or none if it's
// in no stored domain. An alias can lead to a retired server through any of them.
pub fn Host.public_eras(self, name: Name) -> List<Era>? {
  domain = try name.levels().first_where(level => @state.domains.has(level.text()))
  @state.domains.read(domain.text(), stored => open(stored).eras(name))
}

// Returns what deleted domains used to say about one name. Visitors may still have those answers,
// whichever domain the name is in now.
pub fn Host.former_eras(self, name: Name) -> List<Era> {
  var found = List<Era>()
  if @state.deleted_domains.size() == 0 { return found }

  for level in name.levels() {
    eras = @state.deleted_domains.read(level.text(), deleted => {
      if deleted.forgotten_at <= @now { return List<Era>() }
      open(deleted.zone).eras_before(name, deleted.silent_since(@now))
    })

    found.append(eras else [])
  }

  found
}

// Returns the names that deleted domains had within `domain`.
pub fn Host.former_names(self, domain: Name) -> List<Name> {
  var found = List<Name>()
  for key in @state.deleted_domains.all().keys() {
    names = @state.deleted_domains.read(key, deleted => {
      zone = open(deleted.zone)
      is_related = zone.domain.is_within(domain) or domain.is_within(zone.domain)
      if deleted.forgotten_at <= @now or not is_related { return List<Name>() }
      zone.names().filter(name => name.is_within(domain))
    })

    found.append(names else [])
  }

  found
}

fn open(stored: Private<Zone>) -> read Zone {
  stored.read(private_rows.read_as(stored.owner)) else panic("an owner can read their row")
}
