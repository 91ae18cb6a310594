// Which of some edits could change what a name answers. It may name too many, but never too few.
import ./names { Name }
import ./plans { Plan }
import ./schedules { EditId }
import ./timelines { end_of_time }

pub type Influences {
  plan: read Plan,
  wildcards: read Set<Name>,
  removed_at: Map<Name, Moment> = Map(),  // when the plan first removes each name
  by_name: Map<Name, List<EditId>> = Map(),
  by_branch: Map<Name, List<EditId>> = Map(),
}

// Returns the wildcards that the plan's domains have, or will have.
pub fn wildcards_in(plan: Plan) -> Set<Name> {
  var names = plan.edited_names()
  for _, zone in plan.current.by_domain.value {
    names.extend(zone.latest_records().map(record => record.name))
  }

  names.retain(name => name.is_wildcard())
  names
}

// `wildcards` is `wildcards_in(plan)`, which is the same however the plan is timed.
pub fn Influences.new(plan: Plan, wildcards: Set<Name>, edits: [(EditId, Name)]) -> Influences {
  var made = Influences { plan, wildcards }
  for planned in reverse plan.edits {
    if planned.change is :remove(name) { made.removed_at[name] = planned.at }
  }

  for (id, name) in edits {
    branch = made.branch_of(name)
    made.by_name.get_or_insert(name, []).push(id)
    made.by_branch.get_or_insert(branch, []).push(id)
  }

  made
}

// Returns the edits whose times could decide what `name` answers, up to and including `time`.
pub fn Influences.on(self, name: Name, time: Moment) -> List<EditId> {
  zone = @plan.current.holding(name) else return []
  if zone.latest_record(name) is not none and time < (@removed_at.get(name) else end_of_time) {
    return @by_name.get(name) else []
  }

  branch = @branch_of(name)
  var found: List<EditId> = @by_branch.get(branch) else []
  if wildcard_beside(branch) is some(wildcard) { found.extend(@by_name.get(wildcard) else []) }
  found
}

// Returns the highest level of `name` that has a wildcard beside it, or else `name`. Any record
// within that level could hide a wildcard from `name`, and no other could.
fn Influences.branch_of(self, name: Name) -> Name {
  name.levels().last_where(level => wildcard_beside(level) is some(it) and @wildcards.has(it))
    else name
}

fn wildcard_beside(name: Name) -> Name? { (try name.parent()).wildcard() }
