// Why a zone stays sound as it's changed, and what its replies depend on.
part of zones

// The steps of `put`, each as what it leaves true of the zone before it.

spec fn Zone.has_set(self, before: Zone, time: Moment, name: Name, record: Record?) -> Bool {
  identical(self, Zone { ..before, nodes: @nodes })
    and (every other: Name {
      @nodes.has(other) == (other == name or before.nodes.has(other))
    })
    and (every other: Name { @has_notes_of(before, other) })
    and (every other: Name {
      every when: Moment {
        @record_at(other, when)
          == if other == name and when >= time { record } else { before.record_at(other, when) }
      }
    })
    and (every other: Name {
      count_below(@nodes, other)
        == count_below(before.nodes, other)
          + if name.is_below(other) {
            Int(record is not none) - Int(before.record_at(name, end_of_time) is not none)
          } else {
            0
          }
    })
}

spec fn Zone.has_records_of(self, before: Zone) -> Bool {
  identical(self, Zone { ..before, nodes: @nodes })
    and (every name: Name {
      if @nodes.has(name) { before.nodes.has(name) or name.is_within(@domain) }
    })
    and (every name: Name {
      every time: Moment { @record_at(name, time) == before.record_at(name, time) }
    })
    and (every name: Name { count_below(@nodes, name) == count_below(before.nodes, name) })
}

spec fn Zone.has_notes_of(self, before: Zone, name: Name) -> Bool {
  @noted_below(name) == before.noted_below(name)
    and every time: Moment { @is_parent_at(name, time) == before.is_parent_at(name, time) }
}

spec fn Zone.has_counted(self, before: Zone, parent: Name, added: Int, time: Moment) -> Bool {
  @noted_below(parent) == before.noted_below(parent) + added and every when: Moment {
    @is_parent_at(parent, when)
      == if when < time { before.is_parent_at(parent, when) } else { @noted_below(parent) > 0 }
  }
}

proof fn count_finds_records(zone: Zone, name: Name) {
  claim (count_below(zone.nodes, name) > 0) == zone.has_record_below(name, end_of_time)
}

proof fn put_keeps_sound(
  before: Zone,
  changed: Zone,
  after: Zone,
  time: Moment,
  name: Name,
  record: Record?,
) {
  require name.is_within(before.domain) and time >= before.changed_at
  require (record?.name else name) == name
  require changed.has_set(Zone { ..before, changed_at: time }, time, name, record)
  require after.has_records_of(changed)
  require every other: Name {
    if name.is_below(other) and other.is_within(before.domain) {
      after.has_counted(
        changed,
        other,
        Int(record is not none) - Int(before.record_at(name, end_of_time) is not none),
        time,
      )
    } else {
      after.has_notes_of(changed, other)
    }
  }

  claim if before.is_sound() { after.is_sound() }

  if not before.is_sound() { return }
  prove every other: Name {
    every when: Moment {
      after.record_at(other, when)
        == if other == name and when >= time { record } else { before.record_at(other, when) }
    }
  }

  prove every other: Name {
    if other.is_within(after.domain) { after.noted_below(other) == count_below(after.nodes, other) }
  }

  prove every other: Name {
    every when: Moment {
      if other.is_within(after.domain) {
        after.is_parent_at(other, when) == after.has_record_below(other, when)
      }
    }
  } by {
    if when >= time and name.is_below(other) {
      count_finds_records(after, other)
      same_records_below(after, when, after, end_of_time, other)
    }
  }
}

proof fn same_records_below(
  one: Zone,
  time: Moment,
  other: Zone,
  other_time: Moment,
  parent: Name,
) {
  require every name: Name {
    if name.is_below(parent) {
      one.record_at(name, time) == other.record_at(name, other_time)
    }
  }

  claim one.has_record_below(parent, time) == other.has_record_below(parent, other_time)
}

spec fn Node.is_trimmed(self, before: Node, time: Moment) -> Bool {
  @records_below == before.records_below
    and identical(@record.at(end_of_time), before.record.at(end_of_time))
    and (every when: Moment {
      identical(@record.at(when), before.record.at(max(when, time)))
    })
    and every when: Moment { @is_parent.at(when) == before.is_parent.at(max(when, time)) }
}

proof fn forgetting_keeps_sound(before: Zone, after: Zone, time: Moment) {
  require after.domain == before.domain and after.changed_at == before.changed_at
  require every name, _ in after.nodes { before.nodes.has(name) }
  require every name: Name {
    count_below(after.nodes, name) == count_below(before.nodes, name)
  }

  require every name: Name {
    every when: Moment {
      after.record_at(name, when) == before.record_at(name, max(when, time))
    }
  }

  require every name: Name {
    every when: Moment {
      after.is_parent_at(name, when) == before.is_parent_at(name, max(when, time))
    }
  }

  require every name: Name {
    after.noted_below(name) == before.noted_below(name)
      or (not before.is_parent_at(name, end_of_time) and after.noted_below(name) == 0)
  }

  claim if before.is_sound() { after.is_sound() }

  if not before.is_sound() { return }
  prove every name: Name {
    every when: Moment {
      after.has_record_below(name, when) == before.has_record_below(name, max(when, time))
    }
  } by {
    same_records_below(after, when, before, max(when, time), name)
  }

  prove every name: Name {
    if name.is_within(after.domain) { after.noted_below(name) == before.noted_below(name) }
  } by {
    count_finds_records(before, name)
  }
}

proof fn nodes_show_what_exists(zone: Zone) {
  claim if zone.is_sound() {
    every name: Name {
      every time: Moment {
        zone.exists(name, time) == (zone.nodes.get(name) is some(node) and node.exists_at(time))
      }
    }
  }
}

spec fn Zone.has_past_of(self, before: Zone, time: Moment) -> Bool {
  @domain == before.domain and every when: Moment {
    if when < time { @agrees_at(before, when) }
  }
}

proof fn later_change_keeps_sound(before: Zone, after: Zone) {
  require after.domain == before.domain and identical(after.nodes, before.nodes)
  require after.changed_at >= before.changed_at
  claim if before.is_sound() { after.is_sound() }
}

proof fn same_records_same_reply(one: Zone, other: Zone, name: Name, time: Moment) {
  require one.domain == other.domain and one.agrees_at(other, time)
  claim one.wildcard_reply(name, time) == other.wildcard_reply(name, time)
  claim one.reply(name, time) == other.reply(name, time)
  decreases name.size()

  if name.parent() is some(above) { same_records_same_reply(one, other, above, time) }
}

proof fn reply_is_a_record(zone: Zone, name: Name, time: Moment) {
  claim if zone.wildcard_reply(name, time) is some(record) {
    any owner: Name { zone.record_at(owner, time) == record }
  }

  decreases name.size()

  if name.parent() is some(above) { reply_is_a_record(zone, above, time) }
}

// A name gets its own record, or that of a wildcard below one of its ancestors.
proof fn reply_has_a_source(zone: Zone, name: Name, time: Moment) {
  claim if zone.wildcard_reply(name, time) is some(record) {
    any above: Name {
      name.is_below(above)
        and above.wildcard() is some(wildcard)
        and zone.record_at(wildcard, time) == record
    }
  }

  decreases name.size()

  if name.parent() is some(above) { reply_has_a_source(zone, above, time) }
}

pub proof fn unmentioned_name_is_like(
  zone: Zone,
  name: Name,
  above: Name,
  other: Name,
  start: Moment,
) {
  require zone.is_sound() and name.is_within(zone.domain)
  require name.parent() == above and not zone.mentions(name, start)
  require above.wildcard() == other or (other == above and not zone.mentions(above, start))
  claim other.is_within(zone.domain)
  claim every time: Moment {
    if zone.still_matters(time, start) { zone.reply(name, time) == zone.reply(other, time) }
  }

  names.within_by_parent(name, zone.domain)
  if other == above { return }
  names.within_by_parent(above, above)

  // A wildcard can't exist unless its parent does, so it has just what it would give `name`.
  prove every time: Moment {
    if zone.exists(other, time) { zone.exists(above, time) }
  }
}

// A name within `domain` gets a record from within it too, unless a wildcard above answers for all
// of the domain.
pub proof fn reply_is_within(zone: Zone, domain: Name, name: Name, time: Moment) {
  require name.is_within(domain)
  claim if zone.reply(name, time) is some(record) {
    (domain.is_below(zone.domain) and zone.reply(domain, time) == record) or any owner: Name {
      owner.is_within(domain)
        and owner.is_within(zone.domain)
        and zone.record_at(owner, time) == record
    }
  }

  decreases name.size()

  wildcard_answers_below(zone, name, time)
  if zone.exists(name, time) or name == domain { return }
  above = name.parent() else return
  reply_is_within(zone, domain, above, time)
}

proof fn wildcard_answers_below(zone: Zone, name: Name, time: Moment) {
  claim zone.wildcard_reply(name, time) is none or name.is_below(zone.domain)
  decreases name.size()

  above = name.parent() else return
  wildcard_answers_below(zone, above, time)
}
