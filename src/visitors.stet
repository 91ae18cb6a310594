// Where a visitor could be sent, in terms of the records alone. Only claims use this, and it's what
// they mean by "could".
import ./addresses { Address }
import ./hosts { Host }
import ./memories { Answer, could_remember }
import ./names { Name }
import ./timelines { end_of_time }
import ./zone_sets { ZoneSet }
import ./zones { Zone }

// A visit at `time` that comes to `address`, by at most `aliases` aliases.
pub data Visit { time: Moment, address: Address, aliases: Int }

// Says whether a visitor could have `answer` for `name` at `time`. `zone` takes the place of the
// stored one.
pub spec fn could_have(zone: Zone, host: Host, name: Name, answer: Answer, time: Moment) -> Bool {
  opaque

  answering = if name.is_within(zone.domain) { some(zone) } else { host.zone_for(name) }
  is_current = match answering {
    some(stored) => could_remember(stored, name, answer, time, end_of_time)
    none => answer is :outside
  }

  is_current or any deleted: Name {
    name.is_within(deleted) and host.has_left(deleted, name, answer, time)
  }
}

pub spec fn could_reach(
  zone: Zone,
  host: Host,
  name: Name,
  address: Address,
  time: Moment,
  aliases: Int,
) -> Bool {
  decreases aliases

  if could_have(zone, host, name, :address(address), time) { return true }
  aliases > 0 and any next: Name {
    could_have(zone, host, name, :alias(next), time)
      and could_reach(zone, host, next, address, time, aliases - 1)
  }
}

// Says whether `name` is any name in the zone's domain, and could lead to this visit from `start`
// on.
pub spec fn could_visit(zone: Zone, host: Host, start: Moment, name: Name, visit: Visit) -> Bool {
  name.is_well_formed()
    and name.is_within(zone.domain)
    and start <= visit.time < end_of_time
    and could_reach(zone, host, name, visit.address, visit.time, visit.aliases)
}

// Says whether no name in the domain could ever lead to a retired server.
pub spec fn is_clear_of_retired(zone: Zone, host: Host, start: Moment) -> Bool {
  every name: Name {
    every visit: Visit {
      if could_visit(zone, host, start, name, visit) {
        not host.has_retired(visit.address, visit.time)
      }
    }
  }
}

// Says whether a visitor who has come to `name` by `followed` aliases could meet a dead end, or go
// on for more than 32 aliases, as anyone in a loop could.
pub spec fn could_be_stranded(
  zone: Zone,
  host: Host,
  name: Name,
  time: Moment,
  followed: Int,
) -> Bool {
  decreases 33 - followed

  if followed > 32 or (followed > 0 and could_have(zone, host, name, :no_record, time)) {
    return true
  }

  any next: Name {
    could_have(zone, host, name, :alias(next), time)
      and could_be_stranded(zone, host, next, time, followed + 1)
  }
}

// Says whether a visitor to `name`, which is any name in the zone's domain, could meet a loop or a
// dead end at `time`, which is from `start` on.
pub spec fn could_strand(zone: Zone, host: Host, start: Moment, name: Name, time: Moment) -> Bool {
  name.is_well_formed()
    and name.is_within(zone.domain)
    and start <= time < end_of_time
    and could_be_stranded(zone, host, name, time, 0)
}

// Says whether `listed` is `name` itself, or else the zone doesn't mention `name`, and `listed` is
// the wildcard below its nearest ancestor that's mentioned, or below a nearer one.
pub spec fn goes_by(zone: Zone, start: Moment, name: Name, listed: Name) -> Bool {
  decreases name.size()

  name == listed
    or (not zone.mentions(name, start)
      and name.parent() is some(above)
      and (above.wildcard() == listed or (listed != above and goes_by(zone, start, above, listed))))
}

// Says whether no name in the domain could ever lead to a loop or a dead end, except those that are
// ignored.
pub spec fn strands_only(zone: Zone, host: Host, start: Moment, ignore: [Name]) -> Bool {
  opaque

  every name: Name {
    every time: Moment {
      if could_strand(zone, host, start, name, time) {
        any listed in ignore { goes_by(zone, start, name, listed) }
      }
    }
  }
}

// Says whether a name in the domain could lead to a loop or a dead end only when it could with
// `current` and `stored`, which have none of the plan's edits.
pub spec fn strands_nobody_new(
  zone: Zone,
  host: Host,
  start: Moment,
  current: Zone,
  stored: Host,
) -> Bool {
  opaque

  every name: Name {
    every time: Moment {
      if could_strand(zone, host, start, name, time) {
        any listed: Name {
          goes_by(zone, start, name, listed) and could_be_stranded(current, stored, listed, time, 0)
        }
      }
    }
  }
}

// Says whether a visitor who looks up `name` at `time` could come to look up `other`.
pub spec fn could_pass(
  zone: Zone,
  host: Host,
  name: Name,
  other: Name,
  time: Moment,
  aliases: Int,
) -> Bool {
  decreases aliases

  aliases > 0 and any next: Name {
    could_have(zone, host, name, :alias(next), time)
      and (next == other or could_pass(zone, host, next, other, time, aliases - 1))
  }
}

// A lookup of `name` at `time` that goes on to `target`, by at most `aliases` aliases.
pub data Lookup { name: Name, time: Moment, target: Name, aliases: Int }

// Says whether a visitor could make this lookup in the zone's domain, from `start` on.
pub spec fn could_look_up(zone: Zone, host: Host, start: Moment, lookup: Lookup) -> Bool {
  lookup.name.is_well_formed()
    and lookup.name.is_within(zone.domain)
    and start <= lookup.time < end_of_time
    and could_pass(zone, host, lookup.name, lookup.target, lookup.time, lookup.aliases)
}

// Says whether a name in the zone's domain could lead a visitor out of it, and into one of
// `others`.
pub spec fn could_lead_into(zone: Zone, host: Host, start: Moment, others: ZoneSet) -> Bool {
  any lookup: Lookup {
    could_look_up(zone, host, start, lookup)
      and not lookup.target.is_within(zone.domain)
      and others.holds(lookup.target)
  }
}

// Says whether the clock has caught up with the domain, and with all that its aliases could lead
// into.
pub spec fn is_clock_caught_up(zone: Zone, host: Host, start: Moment) -> Bool {
  not host.is_behind_on(zone.domain) and every lookup: Lookup {
    if could_look_up(zone, host, start, lookup) { not host.is_behind_on(lookup.target) }
  }
}
