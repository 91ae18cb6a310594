// Puts off the edits that an offer brings forward: each to its planned time if the offer still
// stands, and else for as long as it can.
//
// A rehearsal for each edit would be too slow for a large plan, so a trial puts off a whole batch
// of them. If it falls, blame.stet says which to hold back in the next.
import ./blame { Blame }
import ./effort { Effort, TooTangled }
import ./influences
import ./names { Name }
import ./offers { Offer, Ruling, Terms }
import ./retiming { with_edits }
import ./schedules { Schedule, Times }

// At a limit on its work, it returns what it has settled so far.
pub fn postponed(take offer: Offer, terms: Terms) -> Offer {
  proved require terms.are_met_by(offer)
  claim terms.are_met_by(result)

  schedule = Schedule(offer.plan)
  early = schedule.early_edits(terms.plan)
  if early.is_empty() { return offer }

  wildcards = influences.wildcards_in(terms.plan)
  var postponer = Postponer { terms, wildcards, offer, schedule, budget: Budget(terms) }
  postponer.settle(early) catch OutOfTrials(_) | TooTangled(_) {}
  take postponer.offer
}

type Postponer {
  terms: read Terms,
  wildcards: Set<Name>,
  offer: Offer,        // the latest that stood
  schedule: Schedule,  // its edits
  budget: Budget,
}

// The first round guesses, so as to move edits that can only move together. Putting off one edit
// may free another, so the rounds go on until one has tried each edit by itself, and moved none.
fn Postponer.settle(edit self, early: Times) {
  claim identical(@offer, old @offer) or @terms.are_met_by(@offer)

  @round(early, :allowed)
  loop {
    before = copy @schedule
    @round(early, :forbidden)
    if @schedule == before { return }
  }
}

fn Postponer.round(edit self, early: Times, guess: Guess) {
  claim identical(@offer, old @offer) or @terms.are_met_by(@offer)

  var waiting = copy early
  while not waiting.is_empty() { waiting = @advance(Batch { wanted: waiting, guess }) }
}

// Puts off the batch's edits as far as it can. Returns those that it set aside for another batch.
fn Postponer.advance(edit self, take batch: Batch) -> Times {
  claim identical(@offer, old @offer) or @terms.are_met_by(@offer)

  loop {
    trial = @schedule.put_off(batch.wanted)
    batch.wanted.retain((id, _) => trial.time_of(id) > @schedule.time_of(id))
    moved = batch.wanted.keys()
    if moved.is_empty() { break }

    match @try_out(trial) {
      :stands(offer) => {
        @offer = offer
        @schedule = trial
        break
      }
      :falls(rejection) => {
        var work = Effort()
        batch.hold_back(blame.for_rejection(rejection, trial, moved, @wildcards, edit work))
        @budget.steps += work.spent()
      }
      :unchecked => batch.hold_back(blame.on_any_of(moved))
    }
  }

  take batch.aside
}

fn Postponer.try_out(edit self, trial: Schedule) -> Ruling {
  claim if succeeds and result is :stands(offer) { @terms.are_met_by(offer) }

  @budget.start_trial()
  plan = with_edits(@terms.plan, trial.edits) else panic("no edit is put off past its planned time")
  ruling = @terms.judge(plan)
  @budget.pay_for(ruling)
  ruling
}

// Some edits that are put off in the same trials.
data Batch {
  wanted: Times,  // the time to try for each
  guess: Guess,
  aside: Times = Times(),
}

// Whether edits that share a problem may all be brought back to when it begins. A problem that
// moves with its edits would be chased a second at a time, so a guess is then `used` until some
// edit is surely to blame.
type Guess = forbidden | allowed | used

// Asks less of the next trial. Edits that are surely to blame come first, since they may explain
// the other problems. If it can't tell which is, it splits the batch.
fn Batch.hold_back(edit self, found: Blame) {
  if not found.sure.is_empty() or not found.stuck.is_empty() {
    for id, limit in found.sure { @wanted[id] = limit }

    @wanted.retain((id, _) => not found.stuck.has(id))
    if @guess is :used { @guess = :allowed }
  } else if @guess is :allowed and not found.likely.is_empty() {
    for id, limit in found.likely { @wanted[id] = limit }

    @guess = :used
  } else {
    for id in found.earlier_half { @aside[id] = @wanted[id] }

    @wanted.retain((id, _) => not found.earlier_half.has(id))
  }
}

// README.md gives these limits.
const max_trials = 1_000
const max_steps = 5 * effort.max_steps

data OutOfTrials {}

type Budget {
  steps_to_copy: Int,  // the plan's zones, as each trial does
  steps_to_find: Int,  // the other domains, which each rehearsal counts though it's done only once
  trials: Int = 0,
  steps: Int = 0,
}

fn Budget.new(terms: Terms) -> Budget {
  Budget {
    steps_to_copy: terms.plan.current.by_domain.map((_, zone) => effort.steps_to_copy(zone)).sum(),
    steps_to_find: terms.scope.steps_to_find,
  }
}

fn Budget.start_trial(edit self) {
  if @trials == max_trials or @steps >= max_steps { fail OutOfTrials {} }
  @trials += 1
  @steps += @steps_to_copy
}

fn Budget.pay_for(edit self, ruling: Ruling) {
  @steps += match ruling {
    :stands(offer) => offer.rehearsal.steps - @steps_to_find
    :falls(rejection) => rejection.steps - @steps_to_find
    :unchecked => effort.max_steps
  }
}
