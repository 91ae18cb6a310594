// What a rehearsal may know of the stored data, besides its own domain.
import server/private_rows
import ./addresses { Address }
import ./house_rules { HouseRules }
import ./names { Name }
import ./state { State }
import ./zones { Era }

// It reads the tables themselves, so there's no copy to leave anything out of.
pub type Host { state: read State }

pub fn Host.new(state: State) -> Host { Host { state } }

pub fn Host.rules(self) -> read HouseRules { @state.house_rules }

pub fn Host.retires_at(self, address: Address) -> Moment? { @state.retirements.get(address.text()) }

pub spec fn Host.has_retired(self, address: Address, time: Moment) -> Bool {
  @state.retirements.row(address.text()) is some(retires_at) and retires_at <= time
}

// Returns what anyone in the world would be told about one name, whoever owns it, or none if it's
// in no stored domain. An alias can lead to a retired server through any of them.
pub fn Host.public_eras(self, name: Name) -> List<Era>? {
  domain = try ([name] + name.ancestors()).first_where(level => @state.domains.has(level.text()))
  @state.domains.read(domain.text(), stored => {
    zone = stored.read(private_rows.read_as(stored.owner)) else panic("an owner can read their row")
    zone.eras(name)
  })
}
