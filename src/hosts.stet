// What a rehearsal may know of the stored data, besides its own domain.
import server/private_rows { Private }
import ./addresses { Address }
import ./house_rules { HouseRules }
import ./memories { Answer, could_remember, eras_tell_what_is_remembered, lingers_from }
import ./names { Name }
import ./state { DeletedDomain, State, zone_in }
import ./timelines { end_of_time }
import ./zone_sets { ZoneSet }
import ./zones { Era, Zone }

// Changes that come together are put a millisecond apart, so a right clock can be a little behind.
const max_lag = 1s

// It reads the tables themselves, so there's no copy to leave anything out of.
pub type Host { state: read State, now: Moment, planned: ZoneSet }

pub fn Host.new(state: State, now: Moment) -> Host { Host { state, now, planned: ZoneSet() } }

// Returns the host as it would be if these zones answered in place of the stored ones.
pub fn Host.with_planned(self, take planned: ZoneSet) -> Host {
  Host { state: @state, now: @now, planned }
}

pub fn Host.rules(self) -> read HouseRules { @state.house_rules }

pub fn Host.retires_at(self, address: Address) -> Moment? { @state.retirements.get(address.text()) }

pub spec fn Host.has_retired(self, address: Address, time: Moment) -> Bool {
  @state.retirements.row(address.text()) is some(retires_at) and retires_at <= time
}

pub spec fn Host.is_sound(self) -> Bool { @state.is_sound() and @planned.is_sound() }

// Returns the zone that answers for `name`.
pub spec fn Host.zone_for(self, name: Name) -> Zone? {
  @planned.zone_for(name) else @stored_zone_for(name)
}

spec fn Host.stored_zone_for(self, name: Name) -> Zone? {
  decreases name.size()

  if @state.domains.row(name.text()) is some(stored) {
    zone_in(stored)
  } else {
    @stored_zone_for(try name.parent())
  }
}

// Says whether a visitor could still have `answer` from `domain`, which has been deleted.
pub spec fn Host.has_left(self, domain: Name, name: Name, answer: Answer, time: Moment) -> Bool {
  @state.deleted_domains.row(domain.text()) is some(deleted)
    and @now < deleted.forgotten_at
    and zone_in(deleted.zone) is some(zone)
    and could_remember(zone, name, answer, time, deleted.silent_since(@now))
}

// Says whether the clock is a second or more behind a change to the domain that `name` is in, or to
// a deleted one that it was in.
pub spec fn Host.is_behind_on(self, name: Name) -> Bool {
  (@stored_zone_for(name) is some(zone) and zone.changed_at - @now >= 1s)
    or any domain: Name { name.is_within(domain) and @is_behind_deletion(domain) }
}

spec fn Host.is_behind_deletion(self, domain: Name) -> Bool {
  @state.deleted_domains.row(domain.text()) is some(deleted)
    and (deleted.deleted_at else zone_in(deleted.zone)?.changed_at) is some(time)
    and time - @now >= 1s
}

// A rehearsal would take such a change to be still to come, though visitors already get it.
pub fn Host.is_clock_behind(self, name: Name) -> Bool {
  claim result == @is_behind_on(name)

  levels = name.levels()
  for done, level in levels {
    invariant every i in 0..done { not @is_behind_deletion(levels[i]) }

    if @state.deleted_domains.read(level.text(), it => last_change(it) - @now >= max_lag) == true {
      return true
    }
  }

  for done, level in levels {
    invariant identical(
      @stored_zone_for(name),
      if done < levels.size { @stored_zone_for(levels[done]) } else { none },
    )

    if @state.domains.read(level.text(), stored => open(stored).changed_at) is some(changed_at) {
      return changed_at - @now >= max_lag
    }
  }

  false
}

// Returns what anyone in the world would be told about one name, whoever owns it, or none if it's
// in no stored domain. An alias can lead to a retired server through any of them.
pub fn Host.public_eras(self, name: Name, start: Moment) -> List<Era>? {
  claim if @is_sound() {
    match @zone_for(name) {
      some(zone) => result is some(eras) and zone.is_told_by(name, eras, start, end_of_time)
      none => result is none
    }
  }

  if @planned.holding(name) is some(zone) { return zone.eras(name, start) }

  levels = name.levels()
  for done, level in levels {
    invariant identical(
      @stored_zone_for(name),
      if done < levels.size { @stored_zone_for(levels[done]) } else { none },
    )

    if @state.domains.read(level.text(), stored => open(stored).eras(name, start)) is some(eras) {
      return eras
    }
  }

  none
}

// Returns what deleted domains used to say about one name. Visitors may still have those answers,
// whichever domain the name is in now.
pub fn Host.former_eras(self, name: Name, start: Moment) -> List<Era> {
  claim every answer: Answer {
    every time: Moment {
      if @is_sound() and start <= time < end_of_time {
        lingers_from(result, answer, time) == any domain: Name {
          name.is_within(domain) and @has_left(domain, name, answer, time)
        }
      }
    }
  }

  if @state.deleted_domains.size() == 0 { return [] }

  var found = List<Era>()
  levels = name.levels()
  for done, level in levels {
    invariant every answer: Answer {
      every time: Moment {
        if @is_sound() and start <= time < end_of_time {
          lingers_from(found, answer, time)
            == any i in 0..done { @has_left(levels[i], name, answer, time) }
        }
      }
    }

    found.append(@eras_left_by(level, name, start))
  }

  found
}

fn Host.eras_left_by(self, domain: Name, name: Name, start: Moment) -> List<Era> {
  claim every answer: Answer {
    every time: Moment {
      if @is_sound() and start <= time < end_of_time {
        lingers_from(result, answer, time) == @has_left(domain, name, answer, time)
      }
    }
  } by {
    if @state.deleted_domains.row(domain.text()) is some(deleted)
        and @now < deleted.forgotten_at
        and zone_in(deleted.zone) is some(zone) {
      eras_tell_what_is_remembered(zone, name, result, start, deleted.silent_since(@now))
    }
  }

  eras = @state.deleted_domains.read(domain.text(), deleted => {
    if deleted.forgotten_at <= @now { return List<Era>() }
    open(deleted.zone).eras_before(name, start, deleted.silent_since(@now))
  })

  eras else []
}

// Says whether `name` is in a deleted domain that's kept under `key`, and isn't yet forgotten.
pub spec fn Host.once_had(self, key: Text, name: Name, start: Moment) -> Bool {
  @state.deleted_domains.row(key) is some(deleted)
    and @now < deleted.forgotten_at
    and zone_in(deleted.zone) is some(zone)
    and zone.mentions(name, start)
}

// Returns the names that deleted domains had within `domain`, if they may still matter at `start`.
pub fn Host.former_names(self, domain: Name, start: Moment) -> List<Name> {
  claim every name in result { name.is_within(domain) }
  claim every key: Text {
    every name: Name {
      if @is_sound() and name.is_within(domain) and @once_had(key, name, start) { result.has(name) }
    }
  }

  var found = List<Name>()
  keys = @overlapping_keys(domain)
  for done, key in keys {
    invariant every i in 0..done {
      every name: Name {
        if @is_sound() and name.is_within(domain) and @once_had(keys[i], name, start) {
          found.has(name)
        }
      }
    }

    names = @state.deleted_domains.read(key, deleted => {
      if deleted.forgotten_at <= @now {
        List<Name>()
      } else {
        open(deleted.zone).names_within(domain, start)
      }
    })

    found.append(names else [])
  }

  found
}

// Says whether the deleted domain that's kept under `key` had an alias from within `domain` to
// `target`, which may be remembered at `start`.
pub spec fn Host.once_had_alias(
  self,
  key: Text,
  domain: Name,
  target: Name,
  start: Moment,
) -> Bool {
  @state.deleted_domains.row(key) is some(deleted)
    and @now < deleted.forgotten_at
    and zone_in(deleted.zone) is some(zone)
    and zone.has_alias(domain, target, start, deleted.silent_since(@now))
}

pub fn Host.former_targets(self, domain: Name, start: Moment) -> List<Name> {
  claim every key: Text {
    every target: Name {
      if @is_sound() and start < end_of_time and @once_had_alias(key, domain, target, start) {
        result.has(target)
      }
    }
  }

  var found = List<Name>()
  keys = @overlapping_keys(domain)
  for done, key in keys {
    invariant every i in 0..done {
      every target: Name {
        if start < end_of_time and @once_had_alias(keys[i], domain, target, start) {
          found.has(target)
        }
      }
    }

    targets = @state.deleted_domains.read(key, deleted => {
      if deleted.forgotten_at <= @now { return List<Name>() }
      open(deleted.zone).alias_targets(domain, start, deleted.silent_since(@now))
    })

    found.append(targets else [])
  }

  found
}

// Returns the keys under which a deleted domain could have had names within `domain`.
fn Host.overlapping_keys(self, domain: Name) -> List<Text> {
  claim every key: Text {
    every name: Name {
      if @is_sound()
          and @state.deleted_domains.row(key) is some(deleted)
          and zone_in(deleted.zone) is some(zone)
          and name.is_within(zone.domain)
          and name.is_within(domain) {
        result.has(key)
      }
    }
  }

  domain.levels().map(level => level.text())
    + @state.deleted_domains.all_with_key(it => it.ancestor, domain.text()).keys()
}

// An early release didn't save the time of a deletion.
fn last_change(deleted: DeletedDomain) -> Moment {
  deleted.deleted_at else open(deleted.zone).changed_at
}

fn open(stored: Private<Zone>) -> read Zone {
  stored.read(private_rows.read_as(stored.owner)) else panic("an owner can read their row")
}

// A deleted domain that never mentioned `name` left it the same answers as the wildcard beside it,
// and as its parent if it never mentioned that either.
pub proof fn unmentioned_name_has_like_past(
  host: Host,
  deleted: Name,
  name: Name,
  above: Name,
  other: Name,
  answer: Answer,
  start: Moment,
  time: Moment,
) {
  require start <= time
  require host.is_sound()
    and name.parent() == above
    and not host.once_had(deleted.text(), name, start)
  require above.wildcard() == other
    or (other == above and not host.once_had(deleted.text(), above, start))
  claim (name.is_within(deleted) and host.has_left(deleted, name, answer, time))
    == (other.is_within(deleted) and host.has_left(deleted, other, answer, time))

  if host.state.deleted_domains.row(deleted.text()) is some(row)
      and host.now < row.forgotten_at
      and zone_in(row.zone) is some(zone) {
    if name.is_within(deleted) {
      zones.unmentioned_name_is_like(zone, name, above, other, start)
      memories.same_replies_same_memory(zone, name, other, start)
    }
  }
}

pub proof fn former_alias_is_within(
  host: Host,
  deleted: Name,
  domain: Name,
  name: Name,
  next: Name,
  start: Moment,
  time: Moment,
) {
  require host.is_sound() and name.is_within(domain) and start <= time
  claim if host.has_left(deleted, name, :alias(next), time) {
    host.once_had_alias(deleted.text(), domain, next, start)
      or (domain.is_within(deleted) and host.has_left(deleted, domain, :alias(next), time))
  }

  if host.state.deleted_domains.row(deleted.text()) is some(row)
      and zone_in(row.zone) is some(zone) {
    memories.alias_is_within(zone, domain, name, next, start, time, row.silent_since(host.now))
  }
}
