// Short ways to write test data.
import time
import server/private_rows { Private }
import ./addresses { Address }
import ./names { Name }
import ./plans { Edit, Plan }
import ./records { Record, Target, Ttl }
import ./state { State }
import ./zone_sets { ZoneSet }
import ./zones { Zone }

pub const old_server = "192.0.2.1"
pub const new_server = "192.0.2.2"

pub fn name_of(text: Str) -> Name { Name.read(text) else panic("not a name") }

pub fn address_of(text: Str) -> Address { Address.read(text) else panic("not an address") }

// `to` is an alias's target, or addresses with spaces between them.
pub fn record_of(name: Str, ttl: Ttl, to: Str) -> Record {
  target: Target = match Name.read(to) {
    some(alias) => :alias(alias)
    none => :addresses(to.words().map(address_of))
  }

  Record { name: name_of(name), ttl, target }
}

// Returns a record that's remembered for an hour.
pub fn hourly(name: Str, to: Str) -> Record { record_of(name, 3600, to) }

// Reads a time such as "11:30" or "11:30:00.5", on the day when a scene begins.
pub fn today(clock: Str) -> Moment {
  seconds = if clock.count(":") == 1 { ":00" } else { "" }
  time.parse("2027-03-01T{clock}{seconds}Z") else panic("not a time")
}

// Returns the time that's this many seconds into a test.
pub fn at(seconds: Int) -> Moment { Moment.epoch() + seconds * 1s }

pub fn set(seconds: Int, name: Str, ttl: Ttl, to: Str) -> Edit {
  Edit { at: at(seconds), change: :set(record_of(name, ttl, to)) }
}

pub fn remove(seconds: Int, name: Str) -> Edit {
  Edit { at: at(seconds), change: :remove(name_of(name)) }
}

// Each retirement is an address and a time in seconds. The zones are Ann's.
pub fn state_with(retirements: [(Str, Int)], zones: [Zone] = []) -> State {
  var state = State {}
  for (address, seconds) in retirements { state.retirements.put(address, at(seconds)) }
  for zone in zones { state.domains.put(zone.domain.text(), Private("ann", zone)) }

  state
}

// Returns a zone with those of the records that are in `domain`.
pub fn zone_of(domain: Str, records: [Record]) -> Zone {
  Zone(name_of(domain), 30, records.filter(record => record.name.is_within(name_of(domain))))
}

pub fn zones_of(domains: [Str], records: [Record]) -> ZoneSet {
  ZoneSet(domains.map(domain => zone_of(domain, records)))
}

// Returns a plan for a.test, which has these records, that starts at second 0.
pub fn plan_of(records: [Record], edits: [Edit]) -> Plan {
  Plan(zones_of(["a.test"], records), at(0), edits)
}
