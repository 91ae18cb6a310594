// A customer's timed edits to one domain, or to several.
import time
import ./names { Name }
import ./records { Record }
import ./timelines { end_of_time }
import ./zone_sets { ZoneSet }
import ./zones { Zone }

pub const max_edits = 500

pub type Change = set(Record) | remove(Name)

pub fn Change.name(self) -> Name {
  match self {
    :set(record) => record.name
    :remove(name) => name
  }
}

// Returns the record that the name has afterward.
pub fn Change.record(self) -> Record? {
  match self {
    :set(record) => record
    :remove(_) => none
  }
}

pub data Edit { at: Moment, change: Change }

pub type Mistake = too_many | other_domain | in_the_past | too_late | same_time | nothing_to_remove

// `index` is the edit's place in the list that was given.
pub data BadEdit { index: Int, mistake: Mistake }

pub type Plan {
  pub readonly start: Moment,      // when the rehearsal begins
  pub readonly edits: List<Edit>,  // in order of time
  pub readonly current: ZoneSet,   // before the edits
  pub readonly zones: ZoneSet,     // with the edits made
}
  claim @zones.is_sound() or not @current.is_sound()
  claim every domain: Name {
    match @current.get(domain) {
      some(before) => @zones.get(domain) is some(after) and is_edited(after, before, @edits)
      none => not @zones.has(domain)
    }
  }

// Says whether `zone` is `current`, except that each of its names has what its latest edit gave it.
pub spec fn is_edited(zone: Zone, current: Zone, edits: [Edit]) -> Bool {
  opaque

  zone.domain == current.domain
    and (zone.is_sound() or not current.is_sound())
    and (every time: Moment { zone.missing_ttl_at(time) == current.missing_ttl_at(time) })
    and (every name: Name {
      every time: Moment {
        zone.record_at(name, time) == current.record_at(name, time)
          or (name.is_within(zone.domain)
            and any made in edits { made.change.name() == name and made.at <= time })
      }
    })
    and every made in edits {
      every time: Moment {
        if made.change.name().is_within(zone.domain)
            and made.at <= time
            and not is_replaced(made, edits, time) {
          zone.record_at(made.change.name(), time) == made.change.record()
        }
      }
    }
}

spec fn is_replaced(made: Edit, edits: [Edit], time: Moment) -> Bool {
  any later in edits {
    later.change.name() == made.change.name() and made.at < later.at <= time
  }
}

// Says whether the two plans leave the same records, lifetimes included.
pub spec fn Plan.ends_as(self, other: Plan) -> Bool {
  opaque

  every domain: Name {
    every name: Name {
      @zones.get(domain)?.record_at(name, end_of_time)
        == other.zones.get(domain)?.record_at(name, end_of_time)
    }
  }
}

pub fn Plan.edited_names(self) -> Set<Name> { Set.of(@edits.map(made => made.change.name())) }

// For two plans for the same records.
pub fn Plan.has_outcome_of(self, other: Plan) -> Bool {
  claim if result and identical(@current, other.current) { @ends_as(other) }

  names = (@edits + other.edits).map(made => made.change.name())
  @zones.by_domain.all((domain, zone) => {
    other.zones.get(domain) is some(theirs)
      and names.all(name => zone.latest_record(name) == theirs.latest_record(name))
  })
}

// The edits may be in any order.
pub fn Plan.new(current: ZoneSet, now: Moment, edits: [Edit]) -> Plan {
  claim if succeeds {
    identical(result.current, current)
      and result.start == current.next_change(now)
      and every planned: Edit { result.edits.has(planned) == edits.has(planned) }
  }

  claim if succeeds {
    every planned in result.edits { current.holds(planned.change.name()) }
  }

  if edits.size > max_edits { fail BadEdit { index: max_edits, mistake: :too_many } }

  start = current.next_change(now)
  order = List.filled_by(edits.size, index => index).sorted_by(index => edits[index].at)
  sorted = order.map(index => edits[index])
  var latest = Map<Name, Edit>()
  for done, index in order {
    invariant is_in_order(sorted[..done])
    invariant every i in 0..done { current.holds(sorted[i].change.name()) }
    invariant every i in 0..done {
      latest.get(sorted[i].change.name()) is some(last) and sorted[i].at <= last.at
    }

    invariant every _, last in latest {
      every i in done..sorted.size { last.at <= sorted[i].at }
    }

    (at, change) = (sorted[done].at, sorted[done].change)
    name = change.name()
    zone = current.holding(name) else fail BadEdit { index, mistake: :other_domain }
    if at < start { fail BadEdit { index, mistake: :in_the_past } }
    if at > Moment.from_ms(time.max_millis) { fail BadEdit { index, mistake: :too_late } }
    if latest.get(name)?.at == at { fail BadEdit { index, mistake: :same_time } }
    had = if latest.get(name) is some(last) {
      last.change.record()
    } else {
      zone.latest_record(name)
    }

    if change is :remove(_) and had is none { fail BadEdit { index, mistake: :nothing_to_remove } }

    latest[name] = sorted[done]
  }

  zones = ZoneSet(current.by_domain.map((_, zone) => edited(zone, sorted)))
  Plan { start, edits: sorted, current, zones }
}

// Says whether each edit comes later than those before it to the same name.
spec fn is_in_order(edits: [Edit]) -> Bool {
  every j in 0..edits.size {
    every i in 0..j {
      edits[i].change.name() != edits[j].change.name() or edits[i].at < edits[j].at
    }
  }
}

// Makes the edits that are in the zone's domain.
fn edited(current: Zone, edits: [Edit]) -> Zone {
  proved require is_in_order(edits)
  claim result.domain == current.domain and is_edited(result, current, edits)

  var zone = copy current
  for done, made in edits {
    invariant is_edited(zone, current, edits[..done])

    name = made.change.name()
    if not name.is_within(zone.domain) { continue }
    spec before = zone
    zone.put(made.at, name, made.change.record())
    proof one_more_edit(before, zone, current, edits[..done], made)
  }

  zone
}

proof fn one_more_edit(before: Zone, after: Zone, current: Zone, earlier: [Edit], made: Edit) {
  require is_edited(before, current, earlier) and made.change.name().is_within(before.domain)
  require every other in earlier {
    other.change.name() != made.change.name() or other.at < made.at
  }

  require after.domain == before.domain and (after.is_sound() or not before.is_sound())
  require every time: Moment { after.missing_ttl_at(time) == before.missing_ttl_at(time) }
  require every name: Name {
    every time: Moment {
      after.record_at(name, time)
        == if name == made.change.name() and time >= made.at {
          made.change.record()
        } else {
          before.record_at(name, time)
        }
    }
  }

  claim is_edited(after, current, earlier + [made])
}
