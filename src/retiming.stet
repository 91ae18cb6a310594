// Ways to change when a plan's edits are made. Each only proposes, and offers.stet decides.
// Each returns none if the result would have too many edits or end too late to be a plan, and fails
// with TooTangled if it would take too much work.
import ./effort { Effort }
import ./hosts { Host }
import ./house_rules { HouseRules }
import ./journeys { max_aliases }
import ./lookups
import ./names { Name }
import ./plans { BadEdit, Edit, Plan }
import ./records { Record, lifetime }
import ./zone_sets { ZoneSet }
import ./zones { Zone }

// Which aliases an edit waits for.
pub type Ordering =
  | within_plan  // those in the plan's domains
  | beyond_plan  // those in any stored domain
  | heeded_only  // those in the plan's domains, apart from the unheeded

pub data Remedy { shortens: Bool = false, ordering: Ordering? = none }

pub data Focus {
  involved: Set<Name>,  // the names with a part in the problems to mend, which may be shortened
  unheeded: Set<Name>,  // the ignored names whose problems needn't be mended
}

// No edit that it proposes comes before `earliest`.
pub data Retimer { plan: read Plan, host: read Host, focus: read Focus, earliest: Moment }

// Returns the plan with its edits moved by `shift`, and then the remedy applied.
pub fn Retimer.retimed(self, shift: Duration, remedy: Remedy) -> Plan? {
  claim if succeeds and result is some(whole) { identical(whole.current, @plan.current) }

  moved = try shifted(@plan, shift, @earliest)
  if not remedy.shortens { return @in_order(moved, remedy.ordering) }

  // Ordering may delay a name's leaving a wildcard, so the lifetime is put back only after that.
  cut = try shortened(moved, @focus.involved, @host.rules(), @earliest)
  restored(try @in_order(cut, remedy.ordering), @plan)
}

fn Retimer.in_order(self, take plan: Plan, ordering: Ordering?) -> Plan? {
  claim if succeeds and result is some(retimed) { identical(retimed.current, (old plan).current) }

  match ordering {
    none => plan
    some(:within_plan) => ordered(plan)
    some(:beyond_plan) => ordered(plan, beyond: @host)
    some(:heeded_only) => ordered(plan, unheeded: @focus.unheeded)
  }
}

pub fn with_edits(plan: Plan, edits: [Edit]) -> Plan? {
  claim if result is some(retimed) { identical(retimed.current, plan.current) }

  Plan(plan.current, plan.start, edits) catch BadEdit(bad) {
    if bad.mistake is :too_many | :too_late { return none }
    panic("retiming keeps each name's edits in order")
  }
}

// Moves every edit by `shift`. Those that would come before `earliest` bunch up there.
fn shifted(plan: Plan, shift: Duration, earliest: Moment) -> Plan? {
  claim if result is some(retimed) { identical(retimed.current, plan.current) }

  var edits = List<Edit>(), free_at = Map<Name, Moment>()
  for planned in plan.edits {
    name = planned.change.name()
    at = max(planned.at + shift, free_at.get(name) else earliest)
    free_at[name] = at + 1s
    edits.push(Edit { at, change: planned.change })
  }

  with_edits(plan, edits)
}

// Adds edits that cut the lifetimes of these names' current records to the least that's allowed,
// early enough for the long lifetimes to have run out when the names change, or else at `earliest`.
// A wildcard that the plan never edits is cut only if `restored` can put its lifetime back.
fn shortened(plan: Plan, names: Set<Name>, rules: HouseRules, earliest: Moment) -> Plan? {
  claim if succeeds and result is some(retimed) { identical(retimed.current, plan.current) }

  edited = plan.edited_names()
  var edits = copy plan.edits, to_restore = List<Edit>(), touched = Set<Name>(), effort = Effort()
  for planned in plan.edits {
    name = planned.change.name()
    if names.has(name)
        and planned.at > earliest
        and lookups.answering(zone_of(plan.current, name), name, plan.start, edit effort)
          is some(record)
        and record.ttl > rules.min_ttl
        and not touched.has(record.name) {
      at = max(planned.at - lifetime(record.ttl), earliest)
      cut = Edit { at, change: :set(Record { ..record, ttl: rules.min_ttl }) }
      if edited.has(record.name) {
        edits.push(cut)
      } else if record.ttl <= rules.max_ttl {
        to_restore.push(cut)
      }

      touched.add(record.name)
    }

    touched.add(name)
  }

  if edits.size + 2 * to_restore.size <= plans.max_edits { edits.append(to_restore) }
  with_edits(plan, edits)
}

// Adds edits that put back the wildcards that `retimed` cuts and `plan` never edits. Each comes
// once the last name has left its wildcard, when a long lifetime can do no more harm.
fn restored(retimed: Plan, plan: Plan) -> Plan? {
  claim if succeeds and result is some(whole) { identical(whole.current, retimed.current) }

  edited = plan.edited_names()
  cuts = retimed.edits.filter(made => not edited.has(made.change.name()))
  if cuts.is_empty() { return retimed }

  var times = Map.of(cuts, cut => (cut.change.name(), cut.at + 1s)), effort = Effort()
  for made in retimed.edits {
    name = made.change.name()
    left = lookups.answering(zone_of(retimed.zones, name), name, just_before(made.at), edit effort)
      else continue
    if edit times.get(left.name) is some(at) { at = max(at, made.at) }
  }

  with_edits(
    retimed,
    retimed.edits + times.map((name, at) => {
      record = zone_of(plan.current, name).latest_record(name) else panic("only a record is cut")
      Edit { at, change: :set(record) }
    }),
  )
}

// Delays each new alias until the names that it leads through have settled, and each removal until
// the old aliases that led through it are forgotten. It follows aliases out of the plan's domains
// only if it's given the host `beyond` them. Nothing waits for the sake of an `unheeded` alias.
fn ordered(plan: Plan, beyond: Host? = none, unheeded: Set<Name> = Set()) -> Plan? {
  claim if succeeds and result is some(retimed) { identical(retimed.current, plan.current) }

  var edits = List<Edit>()
  var delays = Map<Name, Duration>()
  var settled_at = Map<Name, Moment>()
  var needed_until = Map<Name, Moment>()
  var effort = Effort()
  for round in rounds(plan.edits) {
    (before, after) = (just_before(round[0].at), round[round.size - 1].at)

    // An edit comes after those that it may have to wait for.
    ranked = round.map(each => match each.change {
      :set(record) => ((0, chain(plan, beyond, record.name, after, edit effort).size), each)
      :remove(name) => ((1, -chain(plan, beyond, name, before, edit effort).size), each)
    })

    for (_, planned) in ranked.sorted_by(((rank, _)) => rank) {
      name = planned.change.name()
      var at = planned.at + (delays.get(name) else 0s)
      match planned.change {
        :set(_) if unheeded.has(name) => {}
        :set(_) => for next in chain(plan, beyond, name, after, edit effort) {
          at = max(
            at,
            settled_at.get(next)
              else old_answers_last_until(plan, beyond, next, just_before(plan.start), edit effort),
          )
        }
        :remove(_) => at = max(at, needed_until.get(name) else at)
      }

      delays[name] = at - planned.at
      settled = old_answers_last_until(plan, beyond, name, planned.at, edit effort) + delays[name]
      settled_at[name] = max(at, settled)
      if not unheeded.has(name) {
        for next in chain(plan, beyond, name, before, edit effort) {
          needed_until[next] = max(settled, needed_until.get(next) else settled)
        }
      }

      edits.push(Edit { at, change: planned.change })
    }
  }

  with_edits(plan, edits)
}

fn just_before(time: Moment) -> Moment { time - 1us }

// Splits the edits into runs in which no name comes twice. It works from the end, so that the edits
// that make the final records are together, and any that prepare for them come earlier.
fn rounds(edits: [Edit]) -> List<List<Edit>> {
  var found = List<List<Edit>>(), end = edits.size, seen = Set<Name>()
  for i, planned in reverse edits {
    if seen.has(planned.change.name()) {
      found.push(edits[i + 1..end])
      end = i + 1
      seen.clear()
    }

    seen.add(planned.change.name())
  }

  if end > 0 { found.push(edits[..end]) }
  found.reversed()
}

// Returns the names that `name` leads through at `time`, and the wildcards in the plan's domains
// that answer for them.
fn chain(plan: Plan, beyond: Host?, name: Name, time: Moment, edit effort: Effort) -> List<Name> {
  var found = List<Name>()
  var record = lookups.answering(zone_of(plan.zones, name), name, time, edit effort)
  for _ in 0..max_aliases {
    some(:alias(next)) = record?.target else break
    if next == name { break }
    if plan.zones.holding(next) is some(zone) {
      record = lookups.answering(zone, next, time, edit effort)
      found.push_unique(next)
      if record is some(answering) and answering.name != name { found.push_unique(answering.name) }
    } else {
      eras = lookups.public_eras(beyond else break, next, plan.start, edit effort)
      record = eras.first_where(era => era.span.covers(time))?.record
      found.push_unique(next)
    }
  }

  found
}

// Returns when the answers for `name` that were withdrawn by `time` are all forgotten.
fn old_answers_last_until(
  plan: Plan,
  beyond: Host?,
  name: Name,
  time: Moment,
  edit effort: Effort,
) -> Moment {
  eras = if beyond is some(host) and plan.zones.holding(name) is none {
    lookups.public_eras(host, name, plan.start, edit effort)
  } else {
    lookups.eras(zone_of(plan.zones, name), name, plan.start, edit effort)
  }

  var last = plan.start
  for era in eras {
    if era.span.until <= time { last = max(last, era.span.until + lifetime(era.ttl)) }
  }

  last
}

pub fn zone_of(zones: ZoneSet, name: Name) -> read Zone {
  zones.holding(name) else panic("the name is in one of the plan's domains")
}
