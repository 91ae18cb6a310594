// A customer's timed edits to one domain.
import time
import ./names { Name }
import ./records { Record }
import ./zones { Zone }

pub const max_edits = 500

pub type Change = set(Record) | remove(Name)

pub fn Change.name(self) -> Name {
  match self {
    :set(record) => record.name
    :remove(name) => name
  }
}

// Returns the record that the name has afterward.
pub fn Change.record(self) -> Record? {
  match self {
    :set(record) => record
    :remove(_) => none
  }
}

pub data Edit { at: Moment, change: Change }

pub type Mistake = too_many | other_domain | in_the_past | too_late | same_time | nothing_to_remove

// `index` is the edit's place in the list that was given.
pub data BadEdit { index: Int, mistake: Mistake }

pub type Plan {
  pub readonly start: Moment,      // when the rehearsal begins
  pub readonly edits: List<Edit>,  // in order of time
  pub readonly current: Zone,      // before the edits
  pub readonly zone: Zone,         // with the edits made
}
  claim is_edited(@zone, @current, @edits)

// Says whether `zone` is `current`, except that each name has what its latest edit gave it.
pub spec fn is_edited(zone: Zone, current: Zone, edits: [Edit]) -> Bool {
  opaque

  zone.domain == current.domain
    and (zone.is_sound() or not current.is_sound())
    and (every time: Moment { zone.missing_ttl_at(time) == current.missing_ttl_at(time) })
    and (every name: Name {
      every time: Moment {
        zone.record_at(name, time) == current.record_at(name, time)
          or any made in edits { made.change.name() == name and made.at <= time }
      }
    })
    and every made in edits {
      every time: Moment {
        if made.at <= time and not is_replaced(made, edits, time) {
          zone.record_at(made.change.name(), time) == made.change.record()
        }
      }
    }
}

spec fn is_replaced(made: Edit, edits: [Edit], time: Moment) -> Bool {
  any later in edits {
    later.change.name() == made.change.name() and made.at < later.at <= time
  }
}

// The edits may be in any order.
pub fn Plan.new(take current: Zone, now: Moment, edits: [Edit]) -> Plan {
  claim if succeeds {
    identical(result.current, old current)
      and result.start == (old current).next_change(now)
      and every planned: Edit { result.edits.has(planned) == edits.has(planned) }
  }

  if edits.size > max_edits { fail BadEdit { index: max_edits, mistake: :too_many } }

  start = current.next_change(now)
  order = List.filled_by(edits.size, index => index).sorted_by(index => edits[index].at)
  sorted = order.map(index => edits[index])
  var zone = copy current, edited_at = Map<Name, Moment>()
  for done, index in order {
    // The zone has had just the edits so far.
    invariant is_edited(zone, current, sorted[..done])
    invariant every i in 0..done {
      edited_at.get(sorted[i].change.name()) is some(latest) and sorted[i].at <= latest
    }

    invariant every _, latest in edited_at {
      every i in done..sorted.size { latest <= sorted[i].at }
    }

    (at, change) = (sorted[done].at, sorted[done].change)
    name = change.name()
    if not name.is_within(zone.domain) { fail BadEdit { index, mistake: :other_domain } }
    if at < start { fail BadEdit { index, mistake: :in_the_past } }
    if at > Moment.from_ms(time.max_millis) { fail BadEdit { index, mistake: :too_late } }
    if edited_at.get(name) == at { fail BadEdit { index, mistake: :same_time } }
    if change is :remove(_) and zone.latest_record(name) is none {
      fail BadEdit { index, mistake: :nothing_to_remove }
    }

    spec before = zone
    zone.put(at, name, change.record())
    proof one_more_edit(before, zone, current, sorted[..done], sorted[done])
    edited_at[name] = at
  }

  Plan { start, edits: sorted, current, zone }
}

proof fn one_more_edit(before: Zone, after: Zone, current: Zone, earlier: [Edit], made: Edit) {
  require is_edited(before, current, earlier)
  require every other in earlier {
    other.change.name() != made.change.name() or other.at < made.at
  }

  require after.domain == before.domain and (after.is_sound() or not before.is_sound())
  require every time: Moment { after.missing_ttl_at(time) == before.missing_ttl_at(time) }
  require every name: Name {
    every time: Moment {
      after.record_at(name, time)
        == if name == made.change.name() and time >= made.at {
          made.change.record()
        } else {
          before.record_at(name, time)
        }
    }
  }

  claim is_edited(after, current, earlier + [made])
}
