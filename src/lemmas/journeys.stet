// Why the names that are gathered stand for every name in the domain.
part of journeys

// Returns the name itself if it's gathered, or else the wildcard below its nearest gathered
// ancestor.
pub spec fn stand_in(world: World, name: Name) -> Name? {
  decreases name.size()

  if world.has(name) { return name }
  above = try name.parent()
  if world.has(above) { above.wildcard() } else { stand_in(world, above) }
}

pub proof fn visit_is_in_world(
  world: World,
  zone: Zone,
  host: Host,
  start: Moment,
  name: Name,
  visit: Visit,
) {
  require zone.is_sound() and host.is_sound() and is_gathered(world, zone, host, start, [])
  require visitors.could_visit(zone, host, start, name, visit)
  claim stand_in(world, name) is some(gathered)
    and world.has(gathered)
    and gathered.is_within(zone.domain)
    and gathered.stands_for(name)
    and leads_to(world, gathered, visit.address, visit.time, visit.aliases)

  stand_in_has_same_answers(world, zone, host, start, name)
  if stand_in(world, name) is some(gathered) {
    world_has_every_way(
      world, zone, host, start, gathered, visit.address, visit.time, visit.aliases,
    )
  }
}

proof fn world_has_every_way(
  world: World,
  zone: Zone,
  host: Host,
  start: Moment,
  name: Name,
  address: Address,
  time: Moment,
  aliases: Int,
) {
  require is_gathered(world, zone, host, start, [])
    and world.has(name)
    and start <= time < end_of_time
  claim if could_reach(zone, host, name, address, time, aliases) {
    leads_to(world, name, address, time, aliases)
  }

  decreases aliases

  if aliases <= 0 { return }
  prove every next: Name {
    if could_have(zone, host, name, :alias(next), time)
        and could_reach(zone, host, next, address, time, aliases - 1) {
      leads_to(world, next, address, time, aliases - 1)
    }
  } by {
    world_has_every_way(world, zone, host, start, next, address, time, aliases - 1)
  }
}

// None of the names in `passed` is as near to the address, so a shortest way avoids them all.
proof fn shortest_way_is_straight(
  world: World,
  passed: [Name],
  name: Name,
  visit: Visit,
  aliases: Int,
) {
  require every other in passed {
    not leads_to(world, other, visit.address, visit.time, aliases)
  }

  claim if leads_to(world, name, visit.address, visit.time, aliases) {
    leads_straight_to(world, passed, name, visit)
  }

  decreases aliases

  if aliases <= 0 { return }
  prove every other in passed {
    not leads_to(world, other, visit.address, visit.time, aliases - 1)
  } by {
    one_more_alias_is_enough(world, other, visit.address, visit.time, aliases - 1)
  }

  if leads_to(world, name, visit.address, visit.time, aliases - 1) {
    shortest_way_is_straight(world, passed, name, visit, aliases - 1)
  } else {
    prove every next: Name {
      if leads_to(world, next, visit.address, visit.time, aliases - 1) {
        leads_straight_to(world, passed + [name], next, visit)
      }
    } by {
      shortest_way_is_straight(world, passed + [name], next, visit, aliases - 1)
    }
  }
}

proof fn one_more_alias_is_enough(
  world: World,
  name: Name,
  address: Address,
  time: Moment,
  aliases: Int,
) {
  claim if leads_to(world, name, address, time, aliases) {
    leads_to(world, name, address, time, aliases + 1)
  }

  decreases aliases

  if aliases <= 0 { return }
  prove every next: Name {
    if leads_to(world, next, address, time, aliases - 1) {
      leads_to(world, next, address, time, aliases)
    }
  } by {
    one_more_alias_is_enough(world, next, address, time, aliases - 1)
  }
}

pub proof fn lookups_are_in_world(world: World, zone: Zone, host: Host, start: Moment) {
  require if zone.is_sound() and host.is_sound() { is_gathered(world, zone, host, start, []) }
  claim every lookup: Lookup {
    if zone.is_sound() and host.is_sound() and could_look_up(zone, host, start, lookup) {
      world.has(lookup.target)
    }
  } by {
    stand_in_has_same_answers(world, zone, host, start, lookup.name)
    if stand_in(world, lookup.name) is some(gathered) {
      world_has_every_target(
        world, zone, host, start, gathered, lookup.target, lookup.time, lookup.aliases,
      )
    }
  }
}

proof fn world_has_every_target(
  world: World,
  zone: Zone,
  host: Host,
  start: Moment,
  name: Name,
  target: Name,
  time: Moment,
  aliases: Int,
) {
  require is_gathered(world, zone, host, start, [])
    and world.has(name)
    and start <= time < end_of_time
  claim if could_pass(zone, host, name, target, time, aliases) { world.has(target) }
  decreases aliases

  if aliases <= 0 { return }
  prove every next: Name {
    if could_have(zone, host, name, :alias(next), time)
        and could_pass(zone, host, next, target, time, aliases - 1) {
      world.has(target)
    }
  } by {
    world_has_every_target(world, zone, host, start, next, target, time, aliases - 1)
  }
}

pub proof fn stranding_is_in_world(
  world: World,
  zone: Zone,
  host: Host,
  start: Moment,
  name: Name,
  time: Moment,
) {
  require zone.is_sound() and host.is_sound() and is_gathered(world, zone, host, start, [])
  require could_strand(zone, host, start, name, time)
  claim stand_in(world, name) is some(gathered)
    and world.has(gathered)
    and gathered.is_within(zone.domain)
    and goes_by(zone, start, name, gathered)
    and strands(world, gathered, time, 0)

  stand_in_has_same_answers(world, zone, host, start, name)
  if stand_in(world, name) is some(gathered) {
    world_has_every_stranding(world, zone, host, start, gathered, time, 0)
  }
}

proof fn world_has_every_stranding(
  world: World,
  zone: Zone,
  host: Host,
  start: Moment,
  name: Name,
  time: Moment,
  followed: Int,
) {
  require is_gathered(world, zone, host, start, [])
    and world.has(name)
    and start <= time < end_of_time
  claim if could_be_stranded(zone, host, name, time, followed) {
    strands(world, name, time, followed)
  }

  decreases 33 - followed

  if followed > 32 { return }
  prove every next: Name {
    if could_have(zone, host, name, :alias(next), time)
        and could_be_stranded(zone, host, next, time, followed + 1) {
      strands(world, next, time, followed + 1)
    }
  } by {
    world_has_every_stranding(world, zone, host, start, next, time, followed + 1)
  }
}

pub proof fn world_makes_up_no_stranding(
  world: World,
  zone: Zone,
  host: Host,
  start: Moment,
  name: Name,
  time: Moment,
  followed: Int,
) {
  require remembers(world, zone, host, start) and start <= time < end_of_time
  claim if strands(world, name, time, followed) {
    could_be_stranded(zone, host, name, time, followed)
  }

  decreases 33 - followed

  if followed > 32 { return }
  prove every next: Name {
    if strands(world, next, time, followed + 1) {
      could_be_stranded(zone, host, next, time, followed + 1)
    }
  } by {
    world_makes_up_no_stranding(world, zone, host, start, next, time, followed + 1)
  }
}

spec fn have_same_answers(zone: Zone, host: Host, start: Moment, one: Name, other: Name) -> Bool {
  every answer: Answer {
    every time: Moment {
      time < start
        or could_have(zone, host, one, answer, time) == could_have(zone, host, other, answer, time)
    }
  }
}

proof fn stand_in_has_same_answers(
  world: World,
  zone: Zone,
  host: Host,
  start: Moment,
  name: Name,
) {
  require zone.is_sound() and host.is_sound() and is_gathered(world, zone, host, start, [])
  require name.is_well_formed() and name.is_within(zone.domain)
  claim stand_in(world, name) is some(gathered)
    and world.has(gathered)
    and gathered.is_within(zone.domain)
    and gathered.stands_for(name)
    and goes_by(zone, start, name, gathered)
    and have_same_answers(zone, host, start, name, gathered)
  decreases name.size()

  if world.has(name) { return }
  names.within_by_parent(name, zone.domain)
  names.parent_has_a_wildcard(name)
  if name.parent() is some(above) and above.wildcard() is some(wildcard) {
    if world.has(above) {
      unknown_name_is_like(zone, host, start, name, above, wildcard)
    } else {
      unknown_name_is_like(zone, host, start, name, above, above)
      stand_in_has_same_answers(world, zone, host, start, above)
      if stand_in(world, above)?.parent() is some(nearest) {
        names.within_by_parent(above, nearest)
      }
    }
  }
}

// A name that no zone mentions is like the wildcard beside it, and like its parent if no zone
// mentions that either.
proof fn unknown_name_is_like(
  zone: Zone,
  host: Host,
  start: Moment,
  name: Name,
  above: Name,
  other: Name,
) {
  require zone.is_sound() and host.is_sound()
  require name.is_within(zone.domain)
    and name.parent() == above
    and not is_mentioned(zone, host, start, name)
  require above.wildcard() == other
    or (other == above and not is_mentioned(zone, host, start, above))
  claim have_same_answers(zone, host, start, name, other)

  zones.unmentioned_name_is_like(zone, name, above, other, start)
  memories.same_replies_same_memory(zone, name, other, start)
  prove every deleted: Name {
    every answer: Answer {
      every time: Moment {
        time < start
          or (name.is_within(deleted) and host.has_left(deleted, name, answer, time))
            == (other.is_within(deleted) and host.has_left(deleted, other, answer, time))
      }
    }
  } by {
    if start <= time {
      hosts.unmentioned_name_has_like_past(host, deleted, name, above, other, answer, start, time)
    }
  }
}
