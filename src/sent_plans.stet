// A plan as a customer sends it to either route, and how it's read.
import error
import json { Json }
import ./hosts { Host }
import ./names { Name }
import ./plans { BadEdit, Change, Edit, Mistake, Plan, max_edits }
import ./records { Record }
import ./rehearsals { ClockBehind }
import ./waivers { IgnoreList }
import ./zone_sets { ZoneSet }

// An edit with no time is made at once.
pub data SentEdit { at: Moment?, set: Record?, remove: Name? }
pub data SentPlan is Json { edits: List<SentEdit>, ignore: IgnoreList = [] }

// A route asks this about the plan's domains before it reads the edits, since their times are
// judged by the clock too.
pub fn check_clock(host: Host, domains: [Name]) {
  if domains.any(domain => host.is_clock_behind(domain)) { fail ClockBehind {} }
}

spec fn SentEdit.asks_for(self, planned: Edit, start: Moment) -> Bool {
  planned.at == (@at else start) and match planned.change {
    :set(record) => @set == record and @remove is none
    :remove(name) => @remove == name and @set is none
  }
}

// Says whether the plan has just these edits, and a zone for each of them.
pub spec fn is_as_sent(plan: Plan, now: Moment, sent: [SentEdit]) -> Bool {
  plan.start == plan.current.next_change(now)
    and (every given in sent {
      any planned in plan.edits { given.asks_for(planned, plan.start) }
    })
    and every planned in plan.edits {
      plan.current.holds(planned.change.name())
        and any given in sent { given.asks_for(planned, plan.start) }
    }
}

// `if_elsewhere` is the message for an edit that's in none of these zones.
pub fn read_plan(
  current: ZoneSet,
  now: Moment,
  sent: [SentEdit],
  if_elsewhere: error.Sentence,
) -> Plan {
  claim if succeeds {
    identical(result.current, current) and is_as_sent(result, now, sent)
  }

  start = current.next_change(now)
  var edits = List<Edit>()
  for index, given in sent {
    invariant edits.size == index
    invariant every i in 0..index { sent[i].asks_for(edits[i], start) }

    change: Change = match (given.set, given.remove) {
      (some(record), none) => :set(record)
      (none, some(name)) => :remove(name)
      else => fail at_edit(
        index,
        error.bad_request("an edit needs either set or remove", code: "no_change"),
      )
    }

    edits.push(Edit { at: given.at else start, change })
  }

  Plan(current, now, edits) catch BadEdit(bad) {
    fail at_edit(bad.index, refusal(bad.mistake, if_elsewhere))
  }
}

fn at_edit(index: Int, take refused: error.Error) -> error.Error {
  error.with_field(refused, "edits[{index}]")
}

fn refusal(mistake: Mistake, if_elsewhere: error.Sentence) -> error.Error {
  match mistake {
    :too_many => error.bad_request("a plan can have at most {max_edits} edits", code: "too_many")
    :other_domain => error.bad_request(if_elsewhere, code: "other_domain")
    :in_the_past => error.bad_request("the time has passed", code: "in_the_past")
    :too_late => error.bad_request("the time is after the year 9999", code: "too_late")
    :same_time => error.bad_request("the name has another edit at that time", code: "same_time")
    :nothing_to_remove =>
      error.bad_request("the name has no record then", code: "nothing_to_remove")
  }
}
