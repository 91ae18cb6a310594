// A customer's timed edits to one domain.
import time
import ./names { Name }
import ./records { Record }
import ./zones { Zone }

pub const max_edits = 500

pub type Change = set(Record) | remove(Name)

pub fn Change.name(self) -> Name {
  match self {
    :set(record) => record.name
    :remove(name) => name
  }
}

// Returns the record that the name has afterward.
pub fn Change.record(self) -> Record? {
  match self {
    :set(record) => record
    :remove(_) => none
  }
}

pub data Edit { at: Moment, change: Change }

pub type Mistake = too_many | other_domain | in_the_past | too_late | same_time | nothing_to_remove

// `index` is the edit's place in the list that was given.
pub data BadEdit { index: Int, mistake: Mistake }

pub type Plan {
  pub readonly start: Moment,      // when the rehearsal begins
  pub readonly edits: List<Edit>,  // in order of time
  pub readonly current: Zone,      // before the edits
  pub readonly zone: Zone,         // with the edits made
}

// The edits may be in any order.
pub fn Plan.new(take current: Zone, now: Moment, edits: [Edit]) -> Plan {
  if edits.size > max_edits { fail BadEdit { index: max_edits, mistake: :too_many } }

  start = current.next_change(now)
  order = List.filled_by(edits.size, index => index).sorted_by(index => edits[index].at)
  var zone = copy current, edited_at = Map<Name, Moment>()
  for index in order {
    (at, change) = (edits[index].at, edits[index].change)
    name = change.name()
    if not name.is_within(zone.domain) { fail BadEdit { index, mistake: :other_domain } }
    if at < start { fail BadEdit { index, mistake: :in_the_past } }
    if at > Moment.from_ms(time.max_millis) { fail BadEdit { index, mistake: :too_late } }
    if edited_at.get(name) == at { fail BadEdit { index, mistake: :same_time } }
    if change is :remove(_) and zone.latest_record(name) is none {
      fail BadEdit { index, mistake: :nothing_to_remove }
    }

    zone.put(at, name, change.record())
    edited_at[name] = at
  }

  Plan { start, edits: order.map(index => edits[index]), current, zone }
}
