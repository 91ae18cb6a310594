// One domain's records over time, and what its name server says about any name at any time.
//
// A zone keeps the records that staff have replaced for as long as visitors may remember them, so a
// rehearsal treats those changes just as it does a plan's edits.
import server/store
import ./names { Name }
import ./records { Record, Ttl, lifetime }
import ./timelines { Span, Timeline, dawn, end_of_time }

// A name that has a record, or has one somewhere below it, at some time.
data Node {
  record: Timeline<Record?> = Timeline<Record?>.new(none),
  is_parent: Timeline<Bool> = Timeline<Bool>.new(false),
  records_below: Int = 0,  // after the latest change
}

fn Node.exists_at(self, time: Moment) -> Bool {
  @record.at(time) is not none or @is_parent.at(time)
}

fn Node.always_exists(self) -> Bool {
  @record.always(record => record is not none) or @is_parent.always(is_parent => is_parent)
}

fn Node.ever_exists(self) -> Bool {
  not @record.always(record => record is none) or not @is_parent.always(is_parent => not is_parent)
}

pub type Zone {
  pub readonly domain: Name,
  missing_ttl: Timeline<Ttl>,  // how long it may be remembered that a name has no record
  nodes: Map<Name, Node> = Map(),
  changed_at: Moment = dawn,
}

pub Zone is store.Row
pub Zone is Equal

// Nothing is known of a new zone's past, so its records are taken to have always been there.
pub fn Zone.new(domain: Name, missing_ttl: Ttl, records: [Record]) -> Zone {
  var zone = Zone { domain, missing_ttl: Timeline<Ttl>.new(missing_ttl) }
  for record in records { zone.put(dawn, record.name, record) }
  zone
}

pub fn Zone.latest_record(self, name: Name) -> Record? { (try @nodes.get(name)).record.latest() }

pub fn Zone.latest_records(self) -> List<Record> {
  @nodes.filter_map((_, node) => node.record.latest()).sorted_by(record => record.name)
}

pub fn Zone.latest_missing_ttl(self) -> Ttl { @missing_ttl.latest() }

// Returns the first time at which the zone can change again. That's `now`, unless the clock has
// stood still or gone back, when a change at `now` would wipe out answers that were really given.
pub fn Zone.next_change(self, now: Moment) -> Moment { max(now, @changed_at + 1ms) }

// Gives `name` this record, or none, from `time` on.
pub fn Zone.put(edit self, time: Moment, name: Name, record: Record?) {
  require name.is_within(@domain) and time >= @changed_at

  added = Int(record is not none) - Int(@latest_record(name) is not none)
  @changed_at = time
  @nodes.get_or_insert(name, Node {}).record.set(time, record)
  for ancestor in name.ancestors() {
    if not ancestor.is_within(@domain) { break }
    edit node = @nodes.get_or_insert(ancestor, Node {})
    node.records_below += added
    node.is_parent.set(time, node.records_below > 0)
  }
}

// Makes these the zone's only records from now on.
pub fn Zone.replace(edit self, now: Moment, missing_ttl: Ttl, records: [Record]) {
  time = @next_change(now)
  kept = Set.of(records.map(record => record.name))
  for record in @latest_records() {
    if not kept.has(record.name) { @put(time, record.name, none) }
  }

  for record in records { @put(time, record.name, record) }
  @missing_ttl.set(time, missing_ttl)
  @changed_at = time
  @forget_before(now - lifetime(@longest_ttl()))
}

// Returns when every answer that the zone has given by `now` is sure to be forgotten.
pub fn Zone.forgotten_at(self, now: Moment) -> Moment {
  @next_change(now) + lifetime(@longest_ttl())
}

fn Zone.longest_ttl(self) -> Ttl {
  var longest: Ttl = 0
  for step in @missing_ttl.steps { longest = max(longest, step.value) }
  for _, node in @nodes {
    for step in node.record.steps {
      if step.value is some(record) { longest = max(longest, record.ttl) }
    }
  }

  longest
}

fn Zone.forget_before(edit self, time: Moment) {
  @missing_ttl.forget_before(time)
  for _, edit node in @nodes {
    node.record.forget_before(time)
    node.is_parent.forget_before(time)
  }

  @nodes.retain((_, node) => node.ever_exists())
}

// Counts the versions of its names that the zone keeps.
pub fn Zone.size(self) -> Int {
  @nodes.map((_, node) => node.record.steps.size).sum() + @missing_ttl.steps.size
}

// Returns the record that answers for `name` at `time`. As in RFC 4592, a wildcard answers only for
// names that don't exist, and only the one below the nearest name that does.
pub fn Zone.answering(self, name: Name, time: Moment) -> Record? {
  if @nodes.get(name) is some(node) and node.exists_at(time) { return node.record.at(time) }

  for ancestor in name.ancestors() {
    if @nodes.get(ancestor) is some(node) and node.exists_at(time) {
      return (try @nodes.get(try ancestor.wildcard())).record.at(time)
    }
  }

  none
}

// A span in which the name server gives one reply for a name, to be remembered for `ttl`.
pub data Era { span: Span, record: Record?, ttl: Ttl }

// Returns the eras of `name`, in order and from dawn to the end of time.
pub fn Zone.eras(self, name: Name) -> List<Era> {
  times = @times_that_affect(name)
  List.filled_by(times.size, i => {
    span = Span { from: times[i], until: times.get(i + 1) else end_of_time }
    record = @answering(name, span.from)
    Era { span, record, ttl: record?.ttl else @missing_ttl.at(span.from) }
  })
}

// Returns the eras of `name` in a zone that stopped answering at `end`.
pub fn Zone.eras_before(self, name: Name, end: Moment) -> List<Era> {
  @eras(name)
    .filter_map(era => Era { ..era, span: try era.span.overlap(Span { from: dawn, until: end }) })
}

fn Zone.times_that_affect(self, name: Name) -> List<Moment> {
  var times = @missing_ttl.times()
  for level in name.levels() {
    node = @nodes.get(level) else continue
    if level != name
        and level.wildcard() is some(wildcard)
        and @nodes.get(wildcard) is some(found) {
      times.append(found.record.times())
    }

    if level == name { times.append(node.record.times()) }
    if node.always_exists() { break }  // Nothing above it can answer.
    times.append(node.record.times() + node.is_parent.times())
  }

  times.sort()
  times.dedup()
  times
}

// Returns the domain, and each name in it that exists at any time.
pub fn Zone.names(self) -> List<Name> { Set.of([@domain] + @nodes.keys()).keys() }
