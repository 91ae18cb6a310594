// Puts off the edits that an offer brings forward: each to its planned time if the offer still
// stands, and else for as long as it can.
//
// A rehearsal for each edit would be too slow for a large plan, so many are tried at once. A
// problem that only one of them could have a part in shows that this one can't wait so long.
import ./effort { Effort, TooTangled }
import ./influences { Influences }
import ./names { Name }
import ./offers { Offer, Terms }
import ./plans { Plan }
import ./problems { Problem }
import ./records { lifetime }
import ./retiming { with_edits, zone_of }
import ./schedules { EditId, Schedule, Times }
import ./timelines { dawn }

// README.md gives these limits.
const max_trials = 1_000
const max_steps = 5 * effort.max_steps

type Postponer {
  terms: read Terms,
  offer: Offer,
  wildcards: Set<Name>,  // those that the plan's domains have, or will have
  schedule: Schedule,    // the edits of `offer`
  trials: Int = 0,
  steps: Int = 0,
}
  claim @terms.are_met_by(@offer)

// At a limit, it returns what it has settled so far.
pub fn postponed(take offer: Offer, terms: Terms) -> Offer {
  proved require terms.are_met_by(offer)
  claim terms.are_met_by(result)

  schedule = Schedule(offer.plan)
  early = schedule.early_edits(terms.plan)
  if early.is_empty() { return offer }

  var postponer = Postponer { terms, offer, wildcards: wildcards_in(terms.plan), schedule }
  postponer.settle(early) catch TooTangled(_) {}
  take postponer.offer
}

fn wildcards_in(plan: Plan) -> Set<Name> {
  var names = plan.edited_names()
  for _, zone in plan.current.by_domain.value {
    names.extend(zone.latest_records().map(record => record.name))
  }

  names.retain(name => name.is_wildcard())
  names
}

// The first round also moves edits that can only move together. Putting off one edit may free
// another, so the rounds go on until one has tried each edit by itself, and moved none.
fn Postponer.settle(edit self, early: Times) {
  @round(early, together: true)
  loop {
    before = copy @schedule
    @round(early, together: false)
    if @schedule == before { return }
  }
}

fn Postponer.round(edit self, early: Times, together: Bool) {
  var waiting = copy early
  while not waiting.is_empty() { waiting = @advance(waiting, together) }
}

// Puts off these edits until the wanted times, or as nearly as it can. Returns those that it set
// aside, because it couldn't tell whether they or later ones were to blame for a problem.
fn Postponer.advance(edit self, take wanted: Times, together: Bool) -> Times {
  var aside = Times(), may_guess = together
  loop {
    later = @schedule.put_off(wanted)
    wanted.retain((id, _) => later.time_of(id) > @schedule.time_of(id))
    if wanted.is_empty() { return aside }

    blame = @try_out(later, wanted.keys()) else {
      @schedule = later
      return aside
    }

    // The edits that are sure to be too late come first, since they may explain the rest.
    if not blame.sure.is_empty() {
      for id, limit in blame.sure { wanted[id] = limit }

      may_guess = together
    } else if may_guess and not blame.likely.is_empty() {
      for id, limit in blame.likely { wanted[id] = limit }

      may_guess = false  // A problem that moves with its edits would be chased a second at a time.
    } else {
      for id in blame.earlier_half { aside[id] = wanted[id] }

      wanted.retain((id, _) => not aside.has(id))
    }
  }
}

// Why a trial didn't stand. Its times are the next to try, and `dawn` leaves none.
type Blame {
  sure: Times = Times(),              // the edits that cause a problem by themselves
  likely: Times = Times(),            // those that share one, and come after it begins
  earlier_half: Set<EditId> = Set(),  // of the edits that share each problem
}

fn lower(edit times: Times, id: EditId, limit: Moment) {
  times[id] = min(limit, times.get(id) else limit)
}

// For when there's no telling what time would do.
fn Blame.suspect(edit self, ids: [EditId]) {
  if ids is [id] { lower(edit @sure, id, dawn) }
  @earlier_half.extend(ids.sorted()[..ids.size / 2])
}

// Returns none if these edits stand as an offer. `moved` is those that are put off.
fn Postponer.try_out(edit self, later: Schedule, moved: [EditId]) -> Blame? {
  if @trials == max_trials or @steps >= max_steps { fail TooTangled {} }
  @trials += 1
  @steps += @terms.plan.current.by_domain.map((_, zone) => effort.steps_to_copy(zone)).sum()

  var blame = Blame {}, work = Effort()
  candidate =
    with_edits(@terms.plan, later.edits) else panic("no edit is put off past its planned time")
  rejection = match @terms.judge(candidate) {
    :stands(offer) => {
      @steps += offer.rehearsal.steps - @terms.scope.steps_to_find
      @offer = offer
      return none
    }
    :falls(rejected) => rejected
    :unchecked => {
      @steps += effort.max_steps
      blame.suspect(moved)
      return blame
    }
  }

  @steps += rejection.steps - @terms.scope.steps_to_find
  (trial, faults) = (rejection.plan, rejection.faults)
  influences = Influences(trial, @wildcards, moved.map(id => (id, later.name_of(id))))
  for fault in faults {
    reached = fault.path().map(name => (name, influences.on(name, fault.span.from)))
    suspects = Set.of(reached.flat_map(((_, ids)) => ids)).keys()
    work.spend(suspects.size)
    if suspects is [id] {
      var limit = dawn
      for (name, ids) in reached {
        if ids.is_empty() { continue }
        limit = max(limit, in_time_for(fault, name, later.time_of(id), trial, edit work))
      }

      lower(edit blame.sure, id, limit)
      continue
    }

    // With no suspect, the problem was there already, and now lasts too long to be ignored.
    blame.suspect(if suspects.is_empty() { moved } else { suspects })
    for id in suspects {
      if fault.span.from < later.time_of(id) { lower(edit blame.likely, id, fault.span.from) }
    }
  }

  @steps += work.spent()
  blame
}

// An edit at `too_late` causes a problem by way of `name`. Returns the latest time that might not.
// The answer that it replaces has to be forgotten when the problem begins, or else never be given.
fn in_time_for(
  fault: Problem,
  name: Name,
  too_late: Moment,
  trial: Plan,
  edit work: Effort,
) -> Moment {
  // The name may have lost its answer just then, which an edit at the same moment would prevent.
  begins = fault.span.from
  if fault.kind is not :retired_server and begins < too_late { return begins }

  eras = work.eras(zone_of(trial.zones, name), name, trial.start)
  replaced = eras.last_where(era => era.span.from < too_late) else panic("a name always has an era")
  limit = begins - lifetime(replaced.ttl)
  if replaced.span.from < limit < too_late { limit } else { replaced.span.from }
}
