// One domain's records over time, and what its name server says about any name at any time.
//
// A zone keeps the records that staff have replaced for as long as visitors may remember them, so a
// rehearsal treats those changes just as it does a plan's edits.
part lemmas/zones

import server/store
import ./names { Name }
import ./records { Record, Ttl, lifetime }
import ./timelines { Span, Timeline, dawn, end_of_time, none_between }

// A name that has a record, or has one somewhere below it, at some time.
data Node {
  record: Timeline<Record?> = Timeline<Record?>.new(none),
  is_parent: Timeline<Bool> = Timeline<Bool>.new(false),
  records_below: Int = 0,  // after the latest change
}

fn Node.exists_at(self, time: Moment) -> Bool {
  @record.at(time) is not none or @is_parent.at(time)
}

fn Node.always_exists(self, since: Moment) -> Bool {
  @record.always(since, record => record is not none)
    or @is_parent.always(since, is_parent => is_parent)
}

fn Node.ever_exists(self, since: Moment = dawn) -> Bool {
  not @record.always(since, record => record is none)
    or not @is_parent.always(since, is_parent => not is_parent)
}

pub type Zone {
  pub readonly domain: Name,
  missing_ttl: Timeline<Ttl>,  // how long it may be remembered that a name has no record
  nodes: Map<Name, Node> = Map(),
  pub readonly changed_at: Moment = dawn,
}

pub Zone is store.Row
pub Zone is Equal

// Returns the record that `name` itself has at `time`.
pub spec fn Zone.record_at(self, name: Name, time: Moment) -> Record? {
  (try @nodes.get(name)).record.at(time)
}

pub spec fn Zone.missing_ttl_at(self, time: Moment) -> Ttl { @missing_ttl.at(time) }

// Says whether these are the zone's records at `time`, and it has no others.
pub spec fn Zone.has_just(self, missing_ttl: Ttl, records: [Record], time: Moment) -> Bool {
  @missing_ttl_at(time) == missing_ttl
    and (every record in records { @record_at(record.name, time) is not none })
    and every name: Name {
      if @record_at(name, time) is some(record) { record.name == name and records.has(record) }
    }
}

// Says whether all that the zone keeps about parents agrees with its records. That would be slow to
// test as a zone is read, so it isn't a claim on the type.
pub spec fn Zone.is_sound(self) -> Bool {
  opaque

  (every name, _ in @nodes { name.is_within(@domain) })
    and (every name: Name {
      every time: Moment {
        if @record_at(name, time) is some(record) { record.name == name }
      }
    })
    and (every name: Name {
      every time: Moment {
        if time >= @changed_at { @record_at(name, time) == @record_at(name, end_of_time) }
      }
    })
    and (every name: Name {
      if name.is_within(@domain) { @noted_below(name) == count_below(@nodes, name) }
    })
    and (every name: Name {
      every time: Moment {
        if name.is_within(@domain) { @is_parent_at(name, time) == @has_record_below(name, time) }
      }
    })
}

spec fn Zone.has_record_below(self, name: Name, time: Moment) -> Bool {
  any other: Name { other.is_below(name) and @record_at(other, time) is not none }
}

spec fn Zone.is_parent_at(self, name: Name, time: Moment) -> Bool {
  @nodes.get(name) is some(node) and node.is_parent.at(time)
}

spec fn Zone.noted_below(self, name: Name) -> Int { @nodes.get(name)?.records_below else 0 }

spec fn count_below(nodes: Map<Name, Node>, name: Name) -> Int {
  nodes.entry_list()
    .count(entry => entry.key.is_below(name) and entry.value.record.at(end_of_time) is not none)
}

// Nothing is known of a new zone's past, so its records are taken to have always been there.
pub fn Zone.new(domain: Name, missing_ttl: Ttl, records: [Record]) -> Zone {
  claim result.is_sound() and result.domain == domain
  claim every time: Moment { result.has_just(missing_ttl, records, time) }

  var zone = Zone { domain, missing_ttl: Timeline<Ttl>.new(missing_ttl) }
  for record in records { zone.put(dawn, record.name, record) }

  zone
}

pub fn Zone.latest_record(self, name: Name) -> Record? {
  claim result == @record_at(name, end_of_time)

  (try @nodes.get(name)).record.latest()
}

pub fn Zone.latest_records(self) -> List<Record> {
  claim every name: Name {
    if @record_at(name, end_of_time) is some(record) { result.has(record) }
  }

  @nodes.filter_map((_, node) => node.record.latest()).sorted_by(record => record.name)
}

pub fn Zone.latest_missing_ttl(self) -> Ttl { @missing_ttl.latest() }

// Returns the first time at which the zone can change again. That's `now`, unless the clock has
// stood still or gone back, when a change at `now` would wipe out answers that were really given.
pub fn Zone.next_change(self, now: Moment) -> Moment { max(now, @changed_at + 1ms) }

// Notes that staff stored the zone at `time`, though its records may count from earlier.
pub fn Zone.mark_stored(edit self, time: Moment) {
  claim @domain == old @domain and @changed_at >= time
  claim if (old self).is_sound() { @is_sound() }
  claim every when: Moment { @agrees_at(old self, when) }
  claim every name: Name {
    every asked: Moment { @reply(name, asked) == (old self).reply(name, asked) }
  } by {
    same_records_same_reply(self, old self, name, asked)
  }

  @changed_at = max(@changed_at, time)
}

// Gives `name` this record, or none, from `time` on.
pub fn Zone.put(edit self, time: Moment, name: Name, record: Record?) {
  require name.is_within(@domain) and time >= @changed_at
  require (record?.name else name) == name
  claim @domain == old @domain and @changed_at == time and identical(@missing_ttl, old @missing_ttl)
  claim every other: Name {
    every when: Moment {
      @record_at(other, when)
        == if other == name and when >= time { record } else { (old self).record_at(other, when) }
    }
  }

  claim if (old self).is_sound() { @is_sound() }

  added = Int(record is not none) - Int(@latest_record(name) is not none)
  @changed_at = time
  @set_record(time, name, record)
  spec changed = self
  ancestors = name.ancestors()
  for done, ancestor in ancestors {
    invariant every other: Name {
      if ancestors[..done].has(other) and other.is_within(@domain) {
        @has_counted(changed, other, added, time)
      } else {
        @has_notes_of(changed, other)
      }
    }

    if ancestor.is_within(@domain) { @count_in(ancestor, added, time) }
  }

  proof put_keeps_sound(old self, changed, self, time, name, record)
}

fn Zone.set_record(edit self, time: Moment, name: Name, record: Record?) {
  claim @has_set(old self, time, name, record)

  @nodes.get_or_insert(name, Node {}).record.set(time, record)
}

// Notes that `added` more names below `parent` have records from `time` on.
fn Zone.count_in(edit self, parent: Name, added: Int, time: Moment) {
  proved require parent.is_within(@domain)
  claim @has_records_of(old self) and @has_counted(old self, parent, added, time)
  claim every other: Name { other == parent or @has_notes_of(old self, other) }

  edit node = @nodes.get_or_insert(parent, Node {})
  node.records_below += added
  node.is_parent.set(time, node.records_below > 0)
}

// Says whether the zone still has each reply that `before` gave and a visitor may remember at
// `now`.
pub spec fn Zone.keeps_live_replies(self, before: Zone, now: Moment) -> Bool {
  every name: Name {
    every asked: Moment {
      if asked < before.next_change(now) and now <= asked + before.reply_ttl(name, asked) * 1s {
        @reply(name, asked) == before.reply(name, asked)
          and @reply_ttl(name, asked) == before.reply_ttl(name, asked)
      }
    }
  }
}

// Makes these the zone's only records from now on, or from `not_before` if that's later.
pub fn Zone.replace(
  edit self,
  now: Moment,
  missing_ttl: Ttl,
  records: [Record],
  not_before: Moment = dawn,
) {
  spec change = (old self).next_change(max(now, not_before))
  claim @domain == old @domain
  claim if (old self).is_sound() { @is_sound() }
  claim if (old self).is_sound() {
    every time: Moment {
      if time >= change { @has_just(missing_ttl, records, time) }
    }
  }

  claim @keeps_live_replies(old self, now)

  @switch_to(@next_change(max(now, not_before)), missing_ttl, records)
  spec switched = self
  @forget_before(now - lifetime(@longest_ttl()))
  prove every name: Name {
    every asked: Moment {
      if asked < change and now <= asked + (old self).reply_ttl(name, asked) * 1s {
        @reply(name, asked) == (old self).reply(name, asked)
          and @reply_ttl(name, asked) == (old self).reply_ttl(name, asked)
      }
    }
  } by {
    same_records_same_reply(switched, old self, name, asked)
    reply_is_a_record(switched, name, asked)
    same_records_same_reply(self, switched, name, asked)
  }
}

fn Zone.switch_to(edit self, time: Moment, missing_ttl: Ttl, records: [Record]) {
  proved require time >= @changed_at
  claim @has_past_of(old self, time)
  claim if (old self).is_sound() {
    @is_sound() and every when: Moment {
      if when >= time { @has_just(missing_ttl, records, when) }
    }
  }

  kept = Set.of(records.map(record => record.name))
  earlier = @latest_records()
  for done, record in earlier {
    invariant @has_past_of(old self, time) and @changed_at <= time
    invariant if (old self).is_sound() {
      @is_sound() and every name: Name {
        if @record_at(name, end_of_time) is some(left) {
          kept.has(name) or earlier[done..].has(left)
        }
      }
    }

    if not kept.has(record.name) { @put(time, record.name, none) }
  }

  for done, record in records {
    invariant every i in 0..done { @record_at(records[i].name, end_of_time) is not none }
    invariant if (old self).is_sound() {
      @is_sound() and every name: Name {
        if @record_at(name, end_of_time) is some(left) {
          records[..done].has(left) or any i in done..records.size { records[i].name == name }
        }
      }
    }

    @put(time, record.name, record)
  }

  spec filled = self
  @missing_ttl.set(time, missing_ttl)
  @changed_at = time
  proof later_change_keeps_sound(filled, self)
}

// Returns when every answer that the zone has given by `now` is sure to be forgotten.
pub fn Zone.forgotten_at(self, now: Moment) -> Moment {
  claim every name: Name {
    every asked: Moment {
      if asked < @next_change(now) {
        asked + @reply_ttl(name, asked) * 1s < result or result == end_of_time
      }
    }
  } by {
    reply_is_a_record(self, name, asked)
  }

  @next_change(now) + lifetime(@longest_ttl())
}

// Leaves out the records that are set after `by`.
fn Zone.longest_ttl(self, by: Moment = end_of_time) -> Ttl {
  claim every time: Moment {
    @missing_ttl_at(time) <= result and every name: Name {
      if time <= by and @record_at(name, time) is some(record) { record.ttl <= result }
    }
  }

  var longest: Ttl = 0
  for done, step in @missing_ttl.steps {
    invariant every i in 0..done { @missing_ttl.steps[i].value <= longest }

    longest = max(longest, step.value)
  }

  spec longest_missing = longest
  for _, node in @nodes {
    invariant longest >= longest_missing
    invariant every name, earlier in @nodes {
      _rest.has(name) or earlier.lasts_at_most(longest, by)
    }

    longest = max(longest, node.longest_ttl(by))
  }

  longest
}

spec fn Node.lasts_at_most(self, ttl: Int, by: Moment) -> Bool {
  every step in @record.steps { step.since > by or (step.value?.ttl else 0) <= ttl }
}

fn Node.longest_ttl(self, by: Moment) -> Ttl {
  claim @lasts_at_most(result, by)

  var longest: Ttl = 0
  for step in @record.steps {
    if step.since <= by and step.value is some(record) { longest = max(longest, record.ttl) }
  }

  longest
}

fn Zone.forget_before(edit self, time: Moment) {
  claim @domain == old @domain and @changed_at == old @changed_at
  claim every when: Moment {
    @missing_ttl_at(when) == (old self).missing_ttl_at(max(when, time)) and every name: Name {
      @record_at(name, when) == (old self).record_at(name, max(when, time))
    }
  }

  claim if (old self).is_sound() { @is_sound() }

  @missing_ttl.forget_before(time)
  for _, edit node in @nodes { node.forget_before(time) }

  spec trimmed = self
  prove every name: Name { @nodes.has(name) == (old @nodes).has(name) }
  prove every name, node in @nodes { node.is_trimmed((old @nodes)[name], time) }
  @nodes.retain((_, node) => node.ever_exists())
  prove every name: Name {
    count_below(@nodes, name) == count_below(trimmed.nodes, name)
  }

  prove every name: Name {
    every when: Moment {
      @record_at(name, when) == (old self).record_at(name, max(when, time))
    }
  }

  prove every name: Name {
    every when: Moment {
      @is_parent_at(name, when) == (old self).is_parent_at(name, max(when, time))
    }
  }

  prove every name: Name {
    @noted_below(name) == (old self).noted_below(name)
      or (not (old self).is_parent_at(name, end_of_time) and @noted_below(name) == 0)
  }

  proof forgetting_keeps_sound(old self, self, time)
}

fn Node.forget_before(edit self, time: Moment) {
  claim @is_trimmed(old self, time)

  @record.forget_before(time)
  @is_parent.forget_before(time)
}

// Counts the versions of its names that the zone keeps.
pub fn Zone.size(self) -> Int {
  @nodes.map((_, node) => node.record.steps.size).sum() + @missing_ttl.steps.size
}

// Returns about how much memory a copy takes.
pub fn Zone.rough_bytes(self) -> Int {
  var bytes = 16 * @missing_ttl.steps.size
  for name, node in @nodes {
    bytes += 200
      + name.size()
      + node.record.steps.sum(step => 100 + (step.value?.rough_bytes() else 0))
  }

  bytes
}

// What the name server says, from the records alone. As in RFC 4592, a wildcard answers only for
// names that don't exist, and only the one below the nearest name that does.
pub spec fn Zone.reply(self, name: Name, time: Moment) -> Record? {
  if @exists(name, time) { @record_at(name, time) } else { @wildcard_reply(name, time) }
}

spec fn Zone.wildcard_reply(self, name: Name, time: Moment) -> Record? {
  decreases name.size()

  above = try name.parent()
  if @exists(above, time) {
    @record_at(try above.wildcard(), time)
  } else {
    @wildcard_reply(above, time)
  }
}

spec fn Zone.exists(self, name: Name, time: Moment) -> Bool {
  opaque

  name.is_within(@domain) and (@record_at(name, time) is not none or @has_record_below(name, time))
}

// How long the reply may be remembered.
pub spec fn Zone.reply_ttl(self, name: Name, time: Moment) -> Ttl {
  @reply(name, time)?.ttl else @missing_ttl_at(time)
}

// Returns the record that answers for `name` at `time`.
pub fn Zone.answering(self, name: Name, time: Moment) -> Record? {
  claim if @is_sound() { result == @reply(name, time) }

  proof nodes_show_what_exists(self)
  if @nodes.get(name) is some(node) and node.exists_at(time) { return node.record.at(time) }

  ancestors = name.ancestors()
  for done, ancestor in ancestors {
    invariant if @is_sound() {
      @reply(name, time)
        == @wildcard_reply(if done == 0 { name } else { ancestors[done - 1] }, time)
    }

    if @nodes.get(ancestor) is some(node) and node.exists_at(time) {
      return (try @nodes.get(try ancestor.wildcard())).record.at(time)
    }
  }

  none
}

// A span in which the name server gives one reply for a name, to be remembered for `ttl`.
pub data Era { span: Span, record: Record?, ttl: Ttl }

// Says whether these eras cover each time before `end` whose reply may be remembered at `start` or
// later, and each has the reply that's given in it.
pub spec fn Zone.is_told_by(self, name: Name, eras: [Era], start: Moment, end: Moment) -> Bool {
  (every time: Moment {
    if time < end and start <= time + @reply_ttl(name, time) * 1s {
      any era in eras { era.span.covers(time) }
    }
  })
    and every era in eras {
      (era.span.from < era.span.until or era.span.from == end_of_time) and every time: Moment {
        if era.span.covers(time) {
          time < end and era.record == @reply(name, time) and era.ttl == @reply_ttl(name, time)
        }
      }
    }
}

// Returns the eras of `name` in order, with no gaps, from before `start` to the end of time. They
// begin when any reply that it could have had may still be remembered at `start`, so there are none
// for an older past. A later era may be forgotten all the same, if its lifetime was shorter.
pub fn Zone.eras(self, name: Name, start: Moment) -> List<Era> {
  claim if @is_sound() { @is_told_by(name, result, start, end_of_time) }

  since = min(@remembered_since(name, start), start - 1us)
  spans = timelines.spans_between(@times_that_affect(name, since))
  spans.map(span => @era(name, span))
}

// Returns a time before which every reply for `name` is forgotten by `start`. It's at most the
// zone's longest lifetime before `start`.
fn Zone.remembered_since(self, name: Name, start: Moment) -> Moment {
  claim every asked: Moment {
    if asked < result { asked + @reply_ttl(name, asked) * 1s < start }
  } by {
    reply_has_a_source(self, name, asked)
  }

  var since = @missing_ttl.remembered_since(start, ttl => lifetime(ttl))
  since = min(since, @record_remembered_since(name, start))
  ancestors = name.ancestors()
  for done, ancestor in ancestors {
    invariant every asked: Moment {
      if asked < since {
        asked + @missing_ttl_at(asked) * 1s < start
          and @is_forgotten(name, asked, start)
          and every i in 0..done {
            if ancestors[i].wildcard() is some(wildcard) { @is_forgotten(wildcard, asked, start) }
          }
      }
    }

    since = min(since, @record_remembered_since(ancestor.wildcard() else continue, start))
  }

  since
}

fn Zone.record_remembered_since(self, owner: Name, start: Moment) -> Moment {
  claim every asked: Moment {
    if asked < result { @is_forgotten(owner, asked, start) }
  }

  node = @nodes.get(owner) else return start
  node.record.remembered_since(start, record => lifetime(record?.ttl else 0))
}

// Says whether any record that `owner` had at `asked` has run out before `start`.
spec fn Zone.is_forgotten(self, owner: Name, asked: Moment, start: Moment) -> Bool {
  if @record_at(owner, asked) is some(record) { asked + record.ttl * 1s < start }
}

fn Zone.era(self, name: Name, span: Span) -> Era {
  claim result.span == span
  claim if @is_sound() {
    result.record == @reply(name, span.from) and result.ttl == @reply_ttl(name, span.from)
  }

  record = @answering(name, span.from)
  Era { span, record, ttl: record?.ttl else @missing_ttl.at(span.from) }
}

// Returns the eras of `name` in a zone that stopped answering at `end`.
pub fn Zone.eras_before(self, name: Name, start: Moment, end: Moment) -> List<Era> {
  claim if @is_sound() { @is_told_by(name, result, start, end) }

  @eras(name, start)
    .filter_map(era => Era { ..era, span: try era.span.overlap(Span { from: dawn, until: end }) })
}

spec fn Zone.changes_only_at(self, name: Name, since: Moment, times: [Moment]) -> Bool {
  every from: Moment {
    every to: Moment {
      if since <= from and none_between(times, from, to) {
        @reply(name, from) == @reply(name, to) and @missing_ttl_at(from) == @missing_ttl_at(to)
      }
    }
  }
}

fn Zone.times_that_affect(self, name: Name, since: Moment) -> List<Moment> {
  claim result.first() == since and every i in 1..result.size { result[i - 1] < result[i] }
  claim if @is_sound() { @changes_only_at(name, since, result) }

  proof nodes_show_what_exists(self)
  var times = [since] + @missing_ttl.times_after(since)
  levels = name.levels()
  for done, level in levels {
    invariant times.has(since) and every time in times { since <= time }
    invariant if @is_sound() {
      every from: Moment {
        every to: Moment {
          if since <= from and none_between(times, from, to) {
            @missing_ttl_at(from) == @missing_ttl_at(to)
              and (done == 0
                or @reply(name, from) == @reply(name, to)
                or (@reply(name, from) == @wildcard_reply(levels[done - 1], from)
                  and @reply(name, to) == @wildcard_reply(levels[done - 1], to)))
          }
        }
      }
    }

    node = @nodes.get(level) else continue
    if level != name
        and level.wildcard() is some(wildcard)
        and @nodes.get(wildcard) is some(found) {
      times.append(found.record.times_after(since))
    }

    if level == name { times.append(node.record.times_after(since)) }
    if node.always_exists(since) { break }  // Nothing above it can answer.
    times.append(node.record.times_after(since) + node.is_parent.times_after(since))
  }

  prove if @is_sound() { @changes_only_at(name, since, times) }
  spec unsorted = times
  times.sort()
  times.dedup()
  prove every time in unsorted { times.has(time) }
  prove every from: Moment {
    every to: Moment {
      if none_between(times, from, to) { none_between(unsorted, from, to) }
    }
  }

  times
}

// Returns the domain, and each name in it that exists from one longest lifetime before `start` on.
// Older names are nobody's business any more, and may have been another customer's.
pub fn Zone.names(self, start: Moment) -> List<Name> {
  claim if @is_sound() {
    every name: Name {
      if @mentions(name, start) { result.has(name) }
    }
  }

  // A plan's edits come no earlier than `start`, so their lifetimes have no say in this.
  since = start - lifetime(@longest_ttl(by: start - 1us))
  prove every asked: Moment {
    every other: Name {
      if start <= asked + @reply_ttl(other, asked) * 1s { since <= asked }
    }
  } by {
    reply_is_a_record(self, other, asked)
  }

  proof nodes_show_what_exists(self)
  recent = @nodes.filter_map((name, node) => if node.ever_exists(since) { name } else { none })
  Set.of([@domain] + recent).keys()
}

pub fn Zone.names_within(self, domain: Name, start: Moment) -> List<Name> {
  claim every name in result { name.is_within(domain) }
  claim every name: Name {
    if @is_sound() and @mentions(name, start) and name.is_within(domain) { result.has(name) }
  } by {
    // Two domains share a name only if one is inside the other.
    names.domains_of_a_name_nest(name, @domain, domain)
  }

  if not @domain.is_within(domain) and not domain.is_within(@domain) { return [] }
  @names(start).filter(name => name.is_within(domain))
}

// Says whether a name within `domain` has an alias to `target` that a visitor who asks before `end`
// may have at `start` or later.
pub spec fn Zone.has_alias(self, domain: Name, target: Name, start: Moment, end: Moment) -> Bool {
  any name: Name {
    name.is_within(domain) and name.is_within(@domain) and any asked: Moment {
      asked < end and is_live_alias(@record_at(name, asked), target, asked, start)
    }
  }
}

spec fn is_live_alias(given: Record?, target: Name, asked: Moment, start: Moment) -> Bool {
  given is some(record)
    and record.target is :alias(next)
    and next == target
    and start <= asked + record.ttl * 1s
}

pub fn Zone.alias_targets(
  self,
  domain: Name,
  start: Moment,
  end: Moment = end_of_time,
) -> List<Name> {
  claim every target: Name {
    if start < end_of_time and @has_alias(domain, target, start, end) { result.has(target) }
  }

  var found = List<Name>()
  for name, node in @nodes {
    invariant every earlier: Name {
      every target: Name {
        every asked: Moment {
          if start < end_of_time
              and asked < end
              and earlier.is_within(domain)
              and not _rest.has(earlier)
              and is_live_alias(@record_at(earlier, asked), target, asked, start) {
            found.has(target)
          }
        }
      }
    }

    if name.is_within(domain) { found.append(node.alias_targets(start, end)) }
  }

  found
}

fn Node.alias_targets(self, start: Moment, end: Moment) -> List<Name> {
  claim every target: Name {
    every asked: Moment {
      if start < end_of_time
          and asked < end
          and is_live_alias(@record.at(asked), target, asked, start) {
        result.has(target)
      }
    }
  }

  var found = List<Name>()
  for i, step in @record.steps {
    invariant every target: Name {
      every asked: Moment {
        if start < end_of_time
            and asked < min(@record.steps.get(i)?.since else end, end)
            and is_live_alias(@record.at(asked), target, asked, start) {
          found.has(target)
        }
      }
    }

    record = step.value else continue
    :alias(target) = record.target else continue
    until = min(@record.steps.get(i + 1)?.since else end, end)
    if step.since < end and start < until + lifetime(record.ttl) { found.push(target) }
  }

  found
}

// Says whether `name` is the domain, or exists at a time that still matters at `start`.
pub spec fn Zone.mentions(self, name: Name, start: Moment) -> Bool {
  name == @domain or any asked: Moment { @still_matters(asked, start) and @exists(name, asked) }
}

// Says whether some reply that's given at `asked` may be remembered at `start` or later.
pub spec fn Zone.still_matters(self, asked: Moment, start: Moment) -> Bool {
  any name: Name { start <= asked + @reply_ttl(name, asked) * 1s }
}
