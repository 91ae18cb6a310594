// A record, which maps a name to addresses or to another name.
import json { Json }
import ./addresses { Address }
import ./names { Name }

pub const max_addresses = 16

// How many seconds an answer may be remembered. The range is DNS's own (RFC 2181).
pub type Ttl = Int where 0 <= it <= 2_147_483_647

pub fn lifetime(ttl: Ttl) -> Duration { ttl * 1s }

// A name that can be looked up, which a wildcard can't.
pub type PlainName = Name where not it.is_wildcard(), "can't be a wildcard"

pub type Addresses = List<Address>
  where 1 <= it.size <= max_addresses, "must have 1 to 16 addresses"

pub type Target = addresses(Addresses) | alias(PlainName)

// All that one name has. Its A and AAAA records are one Record, with one lifetime.
pub data Record { name: Name, ttl: Ttl, target: Target }
pub Record is Json

pub data WrittenRecord { name: Name, ttl: Ttl, addresses: Addresses?, alias: PlainName? }

pub Record is StandIn {
  rejection = "must have either addresses or an alias"

  fn stand_in(self) -> WrittenRecord {
    match @target {
      :addresses(addresses) => WrittenRecord { name: @name, ttl: @ttl, addresses, alias: none }
      :alias(alias) => WrittenRecord { name: @name, ttl: @ttl, addresses: none, alias }
    }
  }

  fn from_stand_in(take written: WrittenRecord) -> Record? {
    target: Target = match (written.addresses, written.alias) {
      // Their order means nothing, so two records with the same addresses should be equal.
      (some(addresses), none) => :addresses(Set.of(addresses).keys().sorted())
      (none, some(alias)) => :alias(alias)
      else => return none
    }

    Record { name: written.name, ttl: written.ttl, target }
  }
}

// Counts the answers that it gives.
pub fn Record.size(self) -> Int {
  match @target {
    :addresses(addresses) => addresses.size
    :alias(_) => 1
  }
}

pub fn Record.rough_bytes(self) -> Int {
  @name.size() + match @target {
    :addresses(addresses) => 64 * addresses.size
    :alias(target) => target.size()
  }
}
