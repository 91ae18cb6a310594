// Follows aliases, to find everywhere that a name could lead.
//
// Each name in a chain is remembered by itself, so a visitor can have an old answer for one and a
// new answer for the next.
part lemmas/journeys

import ./addresses { Address }
import ./effort { Effort }
import ./hosts { Host }
import ./lookups
import ./memories { Answer, Memory }
import ./names { Name }
import ./reply_sizes
import ./timelines { Span, end_of_time }
import ./visitors {
  Lookup, Visit, could_be_stranded, could_have, could_look_up, could_pass, could_reach,
  could_strand, goes_by,
}
import ./zones { Zone }

// Resolvers give up well before this.
pub const max_aliases = 32

// What could be remembered of some names, and of every name that their aliases lead to.
pub type World = Map<Name, Memory>

spec fn is_mentioned(zone: Zone, host: Host, start: Moment, name: Name) -> Bool {
  zone.mentions(name, start) or any key: Text { host.once_had(key, name, start) }
}

spec fn is_memory_of(memory: Memory, zone: Zone, host: Host, start: Moment, name: Name) -> Bool {
  every answer: Answer {
    every time: Moment {
      not start <= time < end_of_time
        or memory.holds(answer, time) == could_have(zone, host, name, answer, time)
    }
  }
}

pub spec fn remembers(world: World, zone: Zone, host: Host, start: Moment) -> Bool {
  every name, memory in world { is_memory_of(memory, zone, host, start, name) }
}

// Says whether `world` is right about the names that it has, and lacks none but those in `waiting`.
pub spec fn is_gathered(
  world: World,
  zone: Zone,
  host: Host,
  start: Moment,
  waiting: [Name],
) -> Bool {
  (every name: Name {
    if name.is_within(zone.domain) and is_mentioned(zone, host, start, name) {
      world.has(name) or waiting.has(name)
    }
  })
    and remembers(world, zone, host, start)
    and (every name, _ in world {
      if name.is_within(zone.domain) and name.wildcard() is some(wildcard) {
        world.has(wildcard) or waiting.has(wildcard)
      }
    })
    and every _, memory in world {
      every target: Name {
        if memory.spans.has(:alias(target)) { world.has(target) or waiting.has(target) }
      }
    }
}

// Gathers names that between them stand for every name in the zone's domain from `start` on. Any
// other name there leads to the same places as the wildcard below its nearest gathered ancestor.
pub fn gather(zone: Zone, host: Host, start: Moment, edit effort: Effort) -> World {
  claim if succeeds and zone.is_sound() and host.is_sound() {
    is_gathered(result, zone, host, start, [])
  }

  var world = World(), waiting = zone.names(start) + host.former_names(zone.domain, start)
  var least_reply = 0
  while waiting.pop() is some(name) {
    invariant if zone.is_sound() and host.is_sound() {
      is_gathered(world, zone, host, start, waiting)
    }

    if world.has(name) { continue }

    if name.is_within(zone.domain) and name.wildcard() is some(wildcard) { waiting.push(wildcard) }
    memory = recall(zone, host, start, name, edit effort)
    if name.is_within(zone.domain) { least_reply += reply_sizes.of_memory(memory) }
    effort.check_room(least_reply)
    waiting.append(memory.alias_targets())
    world[name] = memory
  }

  world
}

// Gathers just these names, and not those that they lead to.
pub fn gather_only(
  names: [Name],
  zone: Zone,
  host: Host,
  start: Moment,
  edit effort: Effort,
) -> World {
  claim if succeeds and zone.is_sound() and host.is_sound() { remembers(result, zone, host, start) }

  var world = World()
  for name in names { world[name] = recall(zone, host, start, name, edit effort) }

  world
}

fn recall(zone: Zone, host: Host, start: Moment, name: Name, edit effort: Effort) -> Memory {
  claim if succeeds and zone.is_sound() and host.is_sound() {
    is_memory_of(result, zone, host, start, name)
  }

  own: read Zone? = if name.is_within(zone.domain) { zone } else { none }
  found = lookups.history(name, own, host, start, :keep_every_answer, edit effort)
    else return memories.outside([])
  if found.is_stored { memories.remember(found.eras) } else { memories.outside(found.eras) }
}

pub type End = address(Address) | no_record | outside | circle | too_far

// During `span`, a visitor could be sent through the aliases' targets in `via`, and come to `end`.
pub data Journey { via: List<Name>, end: End, span: Span }

// Says whether a visitor who looks up `name` could make this visit.
pub spec fn leads_to(
  world: World,
  name: Name,
  address: Address,
  time: Moment,
  aliases: Int,
) -> Bool {
  decreases aliases

  memory = world.get(name) else return false
  if memory.holds(:address(address), time) { return true }
  aliases > 0 and any next: Name {
    memory.holds(:alias(next), time) and leads_to(world, next, address, time, aliases - 1)
  }
}

// Says whether a visitor who has looked up the names in `passed` could go on from `name` to the
// visit's address, or too far, without coming to any name twice.
spec fn leads_straight_to(world: World, passed: [Name], name: Name, visit: Visit) -> Bool {
  decreases 33 - passed.size

  if passed.has(name) { return false }
  if passed.size > 32 { return true }
  memory = world.get(name) else return false
  memory.holds(:address(visit.address), visit.time) or any next: Name {
    memory.holds(:alias(next), visit.time)
      and leads_straight_to(world, passed + [name], next, visit)
  }
}

spec fn answer_leads_to(world: World, path: [Name], answer: Answer, visit: Visit) -> Bool {
  match answer {
    :address(address) => address == visit.address
    :alias(next) => leads_straight_to(world, path, next, visit)
    :no_record | :outside => false
  }
}

// A journey that's cut short for its length could have gone on to any address.
pub spec fn accounts_for(journeys: [Journey], address: Address, time: Moment) -> Bool {
  any journey in journeys {
    journey.span.covers(time) and (journey.end == :address(address) or journey.end is :too_far)
  }
}

// This is `visitors.could_be_stranded`, in terms of what's been gathered.
pub spec fn strands(world: World, name: Name, time: Moment, followed: Int) -> Bool {
  decreases 33 - followed

  if followed > 32 { return true }
  memory = world.get(name) else return false
  (followed > 0 and memory.holds(:no_record, time)) or any next: Name {
    memory.holds(:alias(next), time) and strands(world, next, time, followed + 1)
  }
}

spec fn answer_strands(world: World, answer: Answer, time: Moment, followed: Int) -> Bool {
  match answer {
    :no_record => followed > 0
    :alias(next) => strands(world, next, time, followed + 1)
    :address(_) | :outside => false
  }
}

pub spec fn breaks_at(journeys: [Journey], time: Moment) -> Bool {
  any journey in journeys {
    journey.span.covers(time)
      and (journey.end is :circle | :too_far
        or (journey.end is :no_record and journey.via.size > 0))
  }
}

// Returns everywhere that `name` could lead from `start` on.
pub fn from(world: World, name: Name, start: Moment, edit effort: Effort) -> List<Journey> {
  // No address is missed, even one that's reached by going round a loop first.
  claim if succeeds {
    every visit: Visit {
      if start <= visit.time < end_of_time
          and leads_to(world, name, visit.address, visit.time, visit.aliases) {
        accounts_for(result, visit.address, visit.time)
      }
    }
  }

  claim if succeeds {
    every time: Moment {
      if start <= time < end_of_time and strands(world, name, time, 0) { breaks_at(result, time) }
    }
  }

  prove every visit: Visit {
    if leads_to(world, name, visit.address, visit.time, visit.aliases) {
      leads_straight_to(world, [], name, visit)
    }
  } by {
    shortest_way_is_straight(world, [], name, visit, visit.aliases)
  }

  follow(world, [], name, Span { from: start }, edit effort)
}

// Returns the journeys that go on from `name` during `span`, for a visitor who has already looked
// up the names in `passed`.
// allow(may-not-terminate): each call adds a name to `passed`, and it stops at `max_aliases`.
fn follow(
  world: World,
  passed: [Name],
  name: Name,
  span: Span,
  edit effort: Effort,
) -> List<Journey> {
  // No address that the name could lead to is missed.
  claim if succeeds {
    every visit: Visit {
      if span.covers(visit.time) and leads_straight_to(world, passed, name, visit) {
        accounts_for(result, visit.address, visit.time)
      }
    }
  }

  // Nor is a loop or a dead end.
  claim if succeeds {
    every time: Moment {
      if span.covers(time) and strands(world, name, time, passed.size) { breaks_at(result, time) }
    }
  }

  path = passed + [name]
  if passed.has(name) { return [finish(path, :circle, span, edit effort)] }
  if passed.size > max_aliases { return [finish(path, :too_far, span, edit effort)] }

  memory = world.get(name) else panic("every alias's target is gathered")
  var found = List<Journey>()
  for answer, spans in memory.spans {
    invariant every visit: Visit {
      every earlier: Answer {
        if not _rest.has(earlier)
            and span.covers(visit.time)
            and memory.holds(earlier, visit.time)
            and answer_leads_to(world, path, earlier, visit) {
          accounts_for(found, visit.address, visit.time)
        }
      }
    }

    invariant every time: Moment {
      every earlier: Answer {
        if not _rest.has(earlier) and span.covers(time) and memory.holds(earlier, time) {
          breaks_at(found, time) or not answer_strands(world, earlier, time, passed.size)
        }
      }
    }

    found.append(follow_answer(world, path, answer, spans, span, edit effort))
  }

  found
}

fn follow_answer(
  world: World,
  path: [Name],
  answer: Answer,
  remembered: [Span],
  span: Span,
  edit effort: Effort,
) -> List<Journey> {
  claim if succeeds {
    every visit: Visit {
      if span.covers(visit.time)
          and remembered.any(each => each.covers(visit.time))
          and answer_leads_to(world, path, answer, visit) {
        accounts_for(result, visit.address, visit.time)
      }
    }
  }

  claim if succeeds {
    every time: Moment {
      if span.covers(time) and remembered.any(each => each.covers(time)) {
        breaks_at(result, time) or not answer_strands(world, answer, time, path.size - 1)
      }
    }
  }

  effort.spend(remembered.size)
  var found = List<Journey>()
  for known in remembered {
    during = span.overlap(known) else continue
    found.append(match answer {
      :alias(next) => follow(world, path, next, during, edit effort)
      :address(address) => [finish(path, :address(address), during, edit effort)]
      :no_record => [finish(path, :no_record, during, edit effort)]
      :outside => [finish(path, :outside, during, edit effort)]
    })
  }

  found
}

fn finish(path: [Name], end: End, span: Span, edit effort: Effort) -> Journey {
  // Charging for a journey's size limits the memory that they take, even if they aren't sent.
  effort.spend(path.sum(name => 10 + name.size() / 16))
  Journey { via: path[1..], end, span }
}
