// Puts off the edits that an offer brings forward: each to its planned time if the offer still
// stands, and else for as long as it can.
//
// A rehearsal for each edit would be too slow for a large plan, so many are tried at once. A
// problem that only one of them could have a part in shows that this one can't wait so long.
import ./effort { Effort, TooTangled }
import ./influences { Influences }
import ./names { Name }
import ./offers { Offer, Terms }
import ./plans { Edit, Plan }
import ./problems { Problem }
import ./records { lifetime }
import ./retiming { with_edits, zone_of }
import ./timelines { dawn, end_of_time }

// README.md gives these limits.
const max_trials = 1_000
const max_steps = 5 * effort.max_steps

// A time for each of some of the offer's edits, by its place in the offer.
type Times = Map<Int, Moment>

type Postponer {
  terms: read Terms,
  offer: Offer,
  wildcards: Set<Name>,  // those that the plan's domains have, or will have
  edits: List<Edit>,     // They keep their places, and always stand as an offer.
  trials: Int = 0,
  steps: Int = 0,
}
  claim @terms.are_met_by(@offer)

// At a limit, it returns what it has settled so far.
pub fn postponed(take offer: Offer, terms: Terms) -> Offer {
  proved require terms.are_met_by(offer)
  claim terms.are_met_by(result)

  early = early_edits(offer.plan, terms.plan)
  if early.is_empty() { return offer }

  (wildcards, edits) = (wildcards_in(terms.plan), copy offer.plan.edits)
  var postponer = Postponer { terms, offer, wildcards, edits }
  postponer.settle(early) catch TooTangled(_) {}
  take postponer.offer
}

// Returns the planned times of the edits that the offer brings forward.
fn early_edits(offer: Plan, plan: Plan) -> Times {
  var by_name = Map<Name, List<Moment>>(), early = Times()
  for planned in plan.edits {
    by_name.get_or_insert(planned.change.name(), []).push(planned.at)
  }

  // It works from the end, since a cut comes before the plan's own edits to that name.
  for place, made in reverse offer.edits {
    edit times = by_name.get(made.change.name()) else continue
    if times.pop() is some(planned_at) and made.at < planned_at { early[place] = planned_at }
  }

  early
}

fn wildcards_in(plan: Plan) -> Set<Name> {
  var names = plan.edited_names()
  for _, zone in plan.current.by_domain.value {
    names.extend(zone.latest_records().map(record => record.name))
  }

  names.retain(name => name.is_wildcard())
  names
}

// The first round also moves edits that can only move together. Putting off one edit may free
// another, so the rounds go on until one has tried each edit by itself, and moved none.
fn Postponer.settle(edit self, early: Times) {
  @round(early, together: true)
  loop {
    before = copy @edits
    @round(early, together: false)
    if @edits == before { return }
  }
}

fn Postponer.round(edit self, early: Times, together: Bool) {
  var waiting = copy early
  while not waiting.is_empty() { waiting = @advance(waiting, together) }
}

// Puts off these edits until the wanted times, or as nearly as it can. Returns those that it set
// aside, because it couldn't tell whether they or later ones were to blame for a problem.
fn Postponer.advance(edit self, take wanted: Times, together: Bool) -> Times {
  var aside = Times(), may_guess = together
  loop {
    edits = @edits_at(wanted)
    wanted.retain((place, _) => edits[place].at > @edits[place].at)
    if wanted.is_empty() { return aside }

    blame = @try_out(edits, wanted.keys()) else {
      @edits = edits
      return aside
    }

    // The edits that are sure to be too late come first, since they may explain the rest.
    if not blame.sure.is_empty() {
      for place, limit in blame.sure { wanted[place] = limit }

      may_guess = together
    } else if may_guess and not blame.likely.is_empty() {
      for place, limit in blame.likely { wanted[place] = limit }

      may_guess = false  // A problem that moves with its edits would be chased a second at a time.
    } else {
      for place in blame.earlier_half { aside[place] = wanted[place] }

      wanted.retain((place, _) => not aside.has(place))
    }
  }
}

// No edit comes sooner than it does already, or passes the next one to its name.
fn Postponer.edits_at(self, wanted: Times) -> List<Edit> {
  var edits = copy @edits, next_at = Map<Name, Moment>()
  for place in reverse 0..edits.size {
    name = edits[place].change.name()
    if wanted.get(place) is some(time) {
      next = next_at.get(name) else end_of_time
      edits[place].at = max(edits[place].at, if time < next { time } else { next - 1s })
    }

    next_at[name] = edits[place].at
  }

  edits
}

// Why a trial didn't stand. Its times are the next to try, and `dawn` leaves none.
type Blame {
  sure: Times = Times(),           // the edits that cause a problem by themselves
  likely: Times = Times(),         // those that share one, and come after it begins
  earlier_half: Set<Int> = Set(),  // of the edits that share each problem
}

fn lower(edit times: Times, place: Int, limit: Moment) {
  times[place] = min(limit, times.get(place) else limit)
}

// For when there's no telling what time would do.
fn Blame.suspect(edit self, places: [Int]) {
  if places is [place] { lower(edit @sure, place, dawn) }
  @earlier_half.extend(places.sorted()[..places.size / 2])
}

// Returns none if these edits stand as an offer. `moved` is the places of those that are put off.
fn Postponer.try_out(edit self, edits: [Edit], moved: [Int]) -> Blame? {
  if @trials == max_trials or @steps >= max_steps { fail TooTangled {} }
  @trials += 1
  @steps += @terms.plan.current.by_domain.map((_, zone) => effort.steps_to_copy(zone)).sum()

  var blame = Blame {}, work = Effort()
  candidate = with_edits(@terms.plan, edits) else panic("no edit is put off past its planned time")
  rejection = match @terms.judge(candidate) {
    :stands(offer) => {
      @steps += offer.rehearsal.steps - @terms.scope.steps_to_find
      @offer = offer
      return none
    }
    :falls(rejected) => rejected
    :unchecked => {
      @steps += effort.max_steps
      blame.suspect(moved)
      return blame
    }
  }

  @steps += rejection.steps - @terms.scope.steps_to_find
  (trial, faults) = (rejection.plan, rejection.faults)
  influences =
    Influences(trial, @wildcards, moved.map(place => (place, edits[place].change.name())))
  for fault in faults {
    reached = fault.path().map(name => (name, influences.on(name, fault.span.from)))
    suspects = Set.of(reached.flat_map(((_, places)) => places)).keys()
    work.spend(suspects.size)
    if suspects is [place] {
      var limit = dawn
      for (name, places) in reached {
        if places.is_empty() { continue }
        limit = max(limit, in_time_for(fault, name, edits[place].at, trial, edit work))
      }

      lower(edit blame.sure, place, limit)
      continue
    }

    // With no suspect, the problem was there already, and now lasts too long to be ignored.
    blame.suspect(if suspects.is_empty() { moved } else { suspects })
    for place in suspects {
      if fault.span.from < edits[place].at { lower(edit blame.likely, place, fault.span.from) }
    }
  }

  @steps += work.spent()
  blame
}

// An edit at `too_late` causes a problem by way of `name`. Returns the latest time that might not.
// The answer that it replaces has to be forgotten when the problem begins, or else never be given.
fn in_time_for(
  fault: Problem,
  name: Name,
  too_late: Moment,
  trial: Plan,
  edit work: Effort,
) -> Moment {
  // The name may have lost its answer just then, which an edit at the same moment would prevent.
  begins = fault.span.from
  if fault.kind is not :retired_server and begins < too_late { return begins }

  eras = work.eras(zone_of(trial.zones, name), name, trial.start)
  replaced = eras.last_where(era => era.span.from < too_late) else panic("a name always has an era")
  limit = begins - lifetime(replaced.ttl)
  if replaced.span.from < limit < too_late { limit } else { replaced.span.from }
}
