// Changes a zone's records, and forgets those that no visitor can still remember.
part of zones

// Nothing is known of a new zone's past, so its records are taken to have always been there.
pub fn Zone.new(domain: Name, missing_ttl: Ttl, records: [Record]) -> Zone {
  claim result.is_sound() and result.domain == domain
  claim every time: Moment { result.has_just(missing_ttl, records, time) }

  var zone = Zone { domain, missing_ttl: Timeline<Ttl>.new(missing_ttl) }
  for record in records { zone.put(dawn, record.name, record) }

  zone
}

// Returns the first time at which the zone can change again. That's `now`, unless the clock has
// stood still or gone back, when a change at `now` would wipe out answers that were really given.
pub fn Zone.next_change(self, now: Moment) -> Moment { max(now, @changed_at + 1ms) }

// Notes that staff stored the zone at `time`, though its records may count from earlier.
pub fn Zone.mark_stored(edit self, time: Moment) {
  claim @domain == old @domain and @changed_at >= time
  claim if (old self).is_sound() { @is_sound() }
  claim every when: Moment { @agrees_at(old self, when) }
  claim every name: Name {
    every asked: Moment { @reply(name, asked) == (old self).reply(name, asked) }
  } by {
    same_records_same_reply(self, old self, name, asked)
  }

  @changed_at = max(@changed_at, time)
}

// Gives `name` this record, or none, from `time` on.
pub fn Zone.put(edit self, time: Moment, name: Name, record: Record?) {
  require name.is_within(@domain) and time >= @changed_at
  require (record?.name else name) == name
  claim @domain == old @domain and @changed_at == time and identical(@missing_ttl, old @missing_ttl)
  claim every other: Name {
    every when: Moment {
      @record_at(other, when)
        == if other == name and when >= time { record } else { (old self).record_at(other, when) }
    }
  }

  claim if (old self).is_sound() { @is_sound() }

  added = Int(record is not none) - Int(@latest_record(name) is not none)
  @changed_at = time
  @set_record(time, name, record)
  spec changed = self
  ancestors = name.ancestors()
  for done, ancestor in ancestors {
    invariant every other: Name {
      if ancestors[..done].has(other) and other.is_within(@domain) {
        @has_counted(changed, other, added, time)
      } else {
        @has_notes_of(changed, other)
      }
    }

    if ancestor.is_within(@domain) { @count_in(ancestor, added, time) }
  }

  proof put_keeps_sound(old self, changed, self, time, name, record)
}

fn Zone.set_record(edit self, time: Moment, name: Name, record: Record?) {
  claim @has_set(old self, time, name, record)

  @nodes.get_or_insert(name, Node {}).record.set(time, record)
}

// Notes that `added` more names below `parent` have records from `time` on.
fn Zone.count_in(edit self, parent: Name, added: Int, time: Moment) {
  proved require parent.is_within(@domain)
  claim @has_records_of(old self) and @has_counted(old self, parent, added, time)
  claim every other: Name { other == parent or @has_notes_of(old self, other) }

  edit node = @nodes.get_or_insert(parent, Node {})
  node.records_below += added
  node.is_parent.set(time, node.records_below > 0)
}

// Makes these the zone's only records from now on, or from `not_before` if that's later.
pub fn Zone.replace(
  edit self,
  now: Moment,
  missing_ttl: Ttl,
  records: [Record],
  not_before: Moment = dawn,
) {
  spec change = (old self).next_change(max(now, not_before))
  claim @domain == old @domain
  claim if (old self).is_sound() { @is_sound() }
  claim if (old self).is_sound() {
    every time: Moment {
      if time >= change { @has_just(missing_ttl, records, time) }
    }
  }

  claim @keeps_live_replies(old self, now)

  @switch_to(@next_change(max(now, not_before)), missing_ttl, records)
  spec switched = self
  @forget_before(now - lifetime(@longest_ttl()))
  prove every name: Name {
    every asked: Moment {
      if asked < change and now <= asked + (old self).reply_ttl(name, asked) * 1s {
        @reply(name, asked) == (old self).reply(name, asked)
          and @reply_ttl(name, asked) == (old self).reply_ttl(name, asked)
      }
    }
  } by {
    same_records_same_reply(switched, old self, name, asked)
    reply_is_a_record(switched, name, asked)
    same_records_same_reply(self, switched, name, asked)
  }
}

fn Zone.switch_to(edit self, time: Moment, missing_ttl: Ttl, records: [Record]) {
  proved require time >= @changed_at
  claim @has_past_of(old self, time)
  claim if (old self).is_sound() {
    @is_sound() and every when: Moment {
      if when >= time { @has_just(missing_ttl, records, when) }
    }
  }

  kept = Set.of(records.map(record => record.name))
  earlier = @latest_records()
  for done, record in earlier {
    invariant @has_past_of(old self, time) and @changed_at <= time
    invariant if (old self).is_sound() {
      @is_sound() and every name: Name {
        if @record_at(name, end_of_time) is some(left) {
          kept.has(name) or earlier[done..].has(left)
        }
      }
    }

    if not kept.has(record.name) { @put(time, record.name, none) }
  }

  for done, record in records {
    invariant every i in 0..done { @record_at(records[i].name, end_of_time) is not none }
    invariant if (old self).is_sound() {
      @is_sound() and every name: Name {
        if @record_at(name, end_of_time) is some(left) {
          records[..done].has(left) or any i in done..records.size { records[i].name == name }
        }
      }
    }

    @put(time, record.name, record)
  }

  spec filled = self
  @missing_ttl.set(time, missing_ttl)
  @changed_at = time
  proof later_change_keeps_sound(filled, self)
}

fn Zone.forget_before(edit self, time: Moment) {
  claim @domain == old @domain and @changed_at == old @changed_at
  claim every when: Moment {
    @missing_ttl_at(when) == (old self).missing_ttl_at(max(when, time)) and every name: Name {
      @record_at(name, when) == (old self).record_at(name, max(when, time))
    }
  }

  claim if (old self).is_sound() { @is_sound() }

  @missing_ttl.forget_before(time)
  for _, edit node in @nodes { node.forget_before(time) }

  spec trimmed = self
  prove every name: Name { @nodes.has(name) == (old @nodes).has(name) }
  prove every name, node in @nodes { node.is_trimmed((old @nodes)[name], time) }
  @nodes.retain((_, node) => node.ever_exists())
  prove every name: Name {
    count_below(@nodes, name) == count_below(trimmed.nodes, name)
  }

  prove every name: Name {
    every when: Moment {
      @record_at(name, when) == (old self).record_at(name, max(when, time))
    }
  }

  prove every name: Name {
    every when: Moment {
      @is_parent_at(name, when) == (old self).is_parent_at(name, max(when, time))
    }
  }

  prove every name: Name {
    @noted_below(name) == (old self).noted_below(name)
      or (not (old self).is_parent_at(name, end_of_time) and @noted_below(name) == 0)
  }

  proof forgetting_keeps_sound(old self, self, time)
}

fn Node.forget_before(edit self, time: Moment) {
  claim @is_trimmed(old self, time)

  @record.forget_before(time)
  @is_parent.forget_before(time)
}

// Returns when every answer that the zone has given by `now` is sure to be forgotten.
pub fn Zone.forgotten_at(self, now: Moment) -> Moment {
  claim every name: Name {
    every asked: Moment {
      if asked < @next_change(now) {
        asked + @reply_ttl(name, asked) * 1s < result or result == end_of_time
      }
    }
  } by {
    reply_is_a_record(self, name, asked)
  }

  @next_change(now) + lifetime(@longest_ttl())
}

// Leaves out the records that are set after `by`.
fn Zone.longest_ttl(self, by: Moment = end_of_time) -> Ttl {
  claim every time: Moment {
    @missing_ttl_at(time) <= result and every name: Name {
      if time <= by and @record_at(name, time) is some(record) { record.ttl <= result }
    }
  }

  var longest: Ttl = 0
  for done, step in @missing_ttl.steps {
    invariant every i in 0..done { @missing_ttl.steps[i].value <= longest }

    longest = max(longest, step.value)
  }

  spec longest_missing = longest
  for _, node in @nodes {
    invariant longest >= longest_missing
    invariant every name, earlier in @nodes {
      _rest.has(name) or earlier.lasts_at_most(longest, by)
    }

    longest = max(longest, node.longest_ttl(by))
  }

  longest
}

fn Node.longest_ttl(self, by: Moment) -> Ttl {
  claim @lasts_at_most(result, by)

  var longest: Ttl = 0
  for step in @record.steps {
    if step.since <= by and step.value is some(record) { longest = max(longest, record.ttl) }
  }

  longest
}
