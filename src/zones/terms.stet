// The words that claims about a zone use, each before those that build on it. No code calls them.
part of zones

// Records

// Returns the record that `name` itself has at `time`.
pub spec fn Zone.record_at(self, name: Name, time: Moment) -> Record? {
  (try @nodes.get(name)).record.at(time)
}

pub spec fn Zone.missing_ttl_at(self, time: Moment) -> Ttl { @missing_ttl.at(time) }

// Says whether these are the zone's records at `time`, and it has no others.
pub spec fn Zone.has_just(self, missing_ttl: Ttl, records: [Record], time: Moment) -> Bool {
  @missing_ttl_at(time) == missing_ttl
    and (every record in records { @record_at(record.name, time) is not none })
    and every name: Name {
      if @record_at(name, time) is some(record) { record.name == name and records.has(record) }
    }
}

spec fn Zone.agrees_at(self, other: Zone, time: Moment) -> Bool {
  @missing_ttl_at(time) == other.missing_ttl_at(time)
    and every name: Name { @record_at(name, time) == other.record_at(name, time) }
}

// The index of parents

spec fn Zone.has_record_below(self, name: Name, time: Moment) -> Bool {
  any other: Name { other.is_below(name) and @record_at(other, time) is not none }
}

spec fn Zone.is_parent_at(self, name: Name, time: Moment) -> Bool {
  @nodes.get(name) is some(node) and node.is_parent.at(time)
}

spec fn Zone.noted_below(self, name: Name) -> Int { @nodes.get(name)?.records_below else 0 }

spec fn count_below(nodes: Map<Name, Node>, name: Name) -> Int {
  nodes.entry_list()
    .count(entry => entry.key.is_below(name) and entry.value.record.at(end_of_time) is not none)
}

// Says whether all that the zone keeps about parents agrees with its records. That would be slow to
// test as a zone is read, so it isn't a claim on the type.
pub spec fn Zone.is_sound(self) -> Bool {
  opaque

  (every name, _ in @nodes { name.is_within(@domain) })
    and (every name: Name {
      every time: Moment {
        if @record_at(name, time) is some(record) { record.name == name }
      }
    })
    and (every name: Name {
      every time: Moment {
        if time >= @changed_at { @record_at(name, time) == @record_at(name, end_of_time) }
      }
    })
    and (every name: Name {
      if name.is_within(@domain) { @noted_below(name) == count_below(@nodes, name) }
    })
    and (every name: Name {
      every time: Moment {
        if name.is_within(@domain) { @is_parent_at(name, time) == @has_record_below(name, time) }
      }
    })
}

// Replies

spec fn Zone.exists(self, name: Name, time: Moment) -> Bool {
  opaque

  name.is_within(@domain) and (@record_at(name, time) is not none or @has_record_below(name, time))
}

spec fn Zone.wildcard_reply(self, name: Name, time: Moment) -> Record? {
  decreases name.size()

  above = try name.parent()
  if @exists(above, time) {
    @record_at(try above.wildcard(), time)
  } else {
    @wildcard_reply(above, time)
  }
}

// What the name server says, from the records alone. As in RFC 4592, a wildcard answers only for
// names that don't exist, and only the one below the nearest name that does.
pub spec fn Zone.reply(self, name: Name, time: Moment) -> Record? {
  if @exists(name, time) { @record_at(name, time) } else { @wildcard_reply(name, time) }
}

// How long the reply may be remembered.
pub spec fn Zone.reply_ttl(self, name: Name, time: Moment) -> Ttl {
  @reply(name, time)?.ttl else @missing_ttl_at(time)
}

// What visitors may remember

spec fn Node.lasts_at_most(self, ttl: Int, by: Moment) -> Bool {
  every step in @record.steps { step.since > by or (step.value?.ttl else 0) <= ttl }
}

// Says whether any record that `owner` had at `asked` has run out before `start`.
spec fn Zone.has_expired(self, owner: Name, asked: Moment, start: Moment) -> Bool {
  if @record_at(owner, asked) is some(record) { asked + record.ttl * 1s < start }
}

// Says whether the zone still has each reply that `before` gave and a visitor may remember at
// `now`.
pub spec fn Zone.keeps_live_replies(self, before: Zone, now: Moment) -> Bool {
  every name: Name {
    every asked: Moment {
      if asked < before.next_change(now) and now <= asked + before.reply_ttl(name, asked) * 1s {
        @reply(name, asked) == before.reply(name, asked)
          and @reply_ttl(name, asked) == before.reply_ttl(name, asked)
      }
    }
  }
}

// Says whether some reply that's given at `asked` may be remembered at `start` or later.
pub spec fn Zone.still_matters(self, asked: Moment, start: Moment) -> Bool {
  any name: Name { start <= asked + @reply_ttl(name, asked) * 1s }
}

// Says whether `name` is the domain, or exists at a time that still matters at `start`.
pub spec fn Zone.mentions(self, name: Name, start: Moment) -> Bool {
  name == @domain or any asked: Moment { @still_matters(asked, start) and @exists(name, asked) }
}

spec fn is_live_alias(given: Record?, target: Name, asked: Moment, start: Moment) -> Bool {
  given is some(record)
    and record.target is :alias(next)
    and next == target
    and start <= asked + record.ttl * 1s
}

// Says whether a name within `domain` has an alias to `target` that a visitor who asks before `end`
// may have at `start` or later.
pub spec fn Zone.has_alias(self, domain: Name, target: Name, start: Moment, end: Moment) -> Bool {
  any name: Name {
    name.is_within(domain) and name.is_within(@domain) and any asked: Moment {
      asked < end and is_live_alias(@record_at(name, asked), target, asked, start)
    }
  }
}

// Eras

spec fn Zone.changes_only_at(self, name: Name, since: Moment, times: [Moment]) -> Bool {
  every from: Moment {
    every to: Moment {
      if since <= from and none_between(times, from, to) {
        @reply(name, from) == @reply(name, to) and @missing_ttl_at(from) == @missing_ttl_at(to)
      }
    }
  }
}

// Says whether these eras cover each time before `end` whose reply may be remembered at `start` or
// later, and each has the reply that's given in it.
pub spec fn Zone.is_told_by(self, name: Name, eras: [Era], start: Moment, end: Moment) -> Bool {
  (every time: Moment {
    if time < end and start <= time + @reply_ttl(name, time) * 1s {
      any era in eras { era.span.covers(time) }
    }
  })
    and every era in eras {
      (era.span.from < era.span.until or era.span.from == end_of_time) and every time: Moment {
        if era.span.covers(time) {
          time < end and era.record == @reply(name, time) and era.ttl == @reply_ttl(name, time)
        }
      }
    }
}
