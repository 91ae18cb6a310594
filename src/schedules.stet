// An offer's edits while their times are being settled. A `Plan` sorts its edits by time, so a
// schedule keeps them as they were offered, and each is known by its `EditId`.
import ./names { Name }
import ./plans { Edit, Plan }
import ./timelines { end_of_time }

// Ids are in the order that the edits were offered.
pub type EditId { index: Int }
pub EditId is Equal, Ordered

// A time for each of some edits.
pub type Times = Map<EditId, Moment>

pub type Schedule { pub readonly edits: List<Edit> }
pub Schedule is Equal

pub fn Schedule.new(offer: Plan) -> Schedule { Schedule { edits: offer.edits } }

pub fn Schedule.time_of(self, id: EditId) -> Moment { @edits[id.index].at }

pub fn Schedule.name_of(self, id: EditId) -> Name { @edits[id.index].change.name() }

// Returns the planned times of the edits that come earlier than they do in `plan`.
pub fn Schedule.early_edits(self, plan: Plan) -> Times {
  var by_name = Map<Name, List<Moment>>(), early = Times()
  for planned in plan.edits {
    by_name.get_or_insert(planned.change.name(), []).push(planned.at)
  }

  // It works from the end, since a cut comes before the plan's own edits to that name.
  for index, made in reverse @edits {
    edit times = by_name.get(made.change.name()) else continue
    if times.pop() is some(planned_at) and made.at < planned_at {
      early[EditId { index }] = planned_at
    }
  }

  early
}

// Puts edits off until the wanted times, except that none passes the next edit to its name. No edit
// comes sooner than it does already.
pub fn Schedule.put_off(self, wanted: Times) -> Schedule {
  var edits = copy @edits, next_at = Map<Name, Moment>()
  for index in reverse 0..edits.size {
    name = edits[index].change.name()
    if wanted.get(EditId { index }) is some(time) {
      next = next_at.get(name) else end_of_time
      edits[index].at = max(edits[index].at, if time < next { time } else { next - 1s })
    }

    next_at[name] = edits[index].at
  }

  Schedule { edits }
}
