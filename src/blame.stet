// Works out which of the edits that a trial put off are to blame for its problems, and what times
// to try for them next.
import ./effort { Effort }
import ./influences { Influences }
import ./lookups
import ./names { Name }
import ./offers { Rejection }
import ./plans { Plan }
import ./problems { Problem }
import ./records { lifetime }
import ./retiming { zone_of }
import ./schedules { EditId, Schedule, Times }

pub type Blame {
  // The edits that cause a problem by themselves, each with the latest time that might not.
  pub readonly sure: Times = Times(),

  // Those that cause one by themselves, if there's no telling what time would do.
  pub readonly stuck: Set<EditId> = Set(),

  // Those that share a problem and come after it begins, each with the time when it does.
  pub readonly likely: Times = Times(),

  // The earlier half of the edits that share each problem.
  pub readonly earlier_half: Set<EditId> = Set(),
}

// `moved` is the edits that `trial` puts off.
pub fn for_rejection(
  rejection: Rejection,
  trial: Schedule,
  moved: [EditId],
  wildcards: Set<Name>,
  edit work: Effort,
) -> Blame {
  influences = Influences(rejection.plan, wildcards, moved.map(id => (id, trial.name_of(id))))
  var blame = Blame {}
  for fault in rejection.faults {
    var reached = fault.path().map(name => (name, influences.on(name, fault.span.from)))
    reached.retain(((_, ids)) => not ids.is_empty())
    suspects = Set.of(reached.flat_map(((_, ids)) => ids)).keys()
    work.spend(suspects.size)
    match suspects {
      // The problem was there already, and now lasts too long to be ignored.
      [] => blame.suspect(moved)
      [id] => {
        limits = reached.map(((name, _)) => {
          in_time_for(fault, name, trial.time_of(id), rejection.plan, edit work)
        })

        lower(edit blame.sure, id, limits.max() else panic("a suspect affects some name"))
      }
      else => {
        blame.suspect(suspects)
        for id in suspects {
          if fault.span.from < trial.time_of(id) { lower(edit blame.likely, id, fault.span.from) }
        }
      }
    }
  }

  blame
}

// For a trial that couldn't be rehearsed, which shows only that one of these edits is to blame.
pub fn on_any_of(moved: [EditId]) -> Blame {
  var blame = Blame {}
  blame.suspect(moved)
  blame
}

fn Blame.suspect(edit self, ids: [EditId]) {
  if ids is [id] { @stuck.add(id) }
  @earlier_half.extend(ids.sorted()[..ids.size / 2])
}

fn lower(edit times: Times, id: EditId, limit: Moment) {
  times[id] = min(limit, times.get(id) else limit)
}

// An edit at `too_late` causes a problem by way of `name`. Returns the latest time that might not.
// The answer that it replaces has to be forgotten when the problem begins, or else never be given.
fn in_time_for(
  fault: Problem,
  name: Name,
  too_late: Moment,
  trial: Plan,
  edit work: Effort,
) -> Moment {
  // The name may have lost its answer just then, which an edit at the same moment would prevent.
  begins = fault.span.from
  if fault.kind is not :retired_server and begins < too_late { return begins }

  eras = lookups.eras(zone_of(trial.zones, name), name, trial.start, edit work)
  replaced = eras.last_where(era => era.span.from < too_late) else panic("a name always has an era")
  limit = begins - lifetime(replaced.ttl)
  if replaced.span.from < limit < too_late { limit } else { replaced.span.from }
}
