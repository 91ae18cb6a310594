// One domain's records over time, and what its name server says about any name at any time.
//
// A zone keeps the records that staff have replaced for as long as visitors may remember them, so a
// rehearsal treats those changes just as it does a plan's edits.
//
// This file has what's stored. Its parts are best read in this order:
// - zones/terms defines the words that the claims use.
// - zones/history changes the records, and forgets old ones.
// - zones/answers finds the reply for a name at one time.
// - zones/eras cuts time into the spans in which a name has one reply.
// - zones/listings lists the names and aliases that still matter.
// - lemmas/zones has the proofs' steps.
part zones/terms, zones/history, zones/answers, zones/eras, zones/listings, lemmas/zones

import server/store
import ./names { Name }
import ./records { Record, Ttl, lifetime }
import ./timelines { Span, Timeline, dawn, end_of_time, none_between }

// A name that has a record, or has one somewhere below it, at some time.
data Node {
  record: Timeline<Record?> = Timeline<Record?>.new(none),
  is_parent: Timeline<Bool> = Timeline<Bool>.new(false),
  records_below: Int = 0,  // after the latest change
}

fn Node.exists_at(self, time: Moment) -> Bool {
  @record.at(time) is not none or @is_parent.at(time)
}

fn Node.always_exists(self, since: Moment) -> Bool {
  @record.always(since, record => record is not none)
    or @is_parent.always(since, is_parent => is_parent)
}

fn Node.ever_exists(self, since: Moment = dawn) -> Bool {
  not @record.always(since, record => record is none)
    or not @is_parent.always(since, is_parent => not is_parent)
}

pub type Zone {
  pub readonly domain: Name,
  missing_ttl: Timeline<Ttl>,  // how long it may be remembered that a name has no record
  nodes: Map<Name, Node> = Map(),
  pub readonly changed_at: Moment = dawn,
}

pub Zone is store.Row
pub Zone is Equal

pub fn Zone.latest_record(self, name: Name) -> Record? {
  claim result == @record_at(name, end_of_time)

  (try @nodes.get(name)).record.latest()
}

pub fn Zone.latest_records(self) -> List<Record> {
  claim every name: Name {
    if @record_at(name, end_of_time) is some(record) { result.has(record) }
  }

  @nodes.filter_map((_, node) => node.record.latest()).sorted_by(record => record.name)
}

pub fn Zone.latest_missing_ttl(self) -> Ttl { @missing_ttl.latest() }

// Counts the versions of its names that the zone keeps.
pub fn Zone.size(self) -> Int {
  @nodes.map((_, node) => node.record.steps.size).sum() + @missing_ttl.steps.size
}

// Returns about how much memory a copy takes.
pub fn Zone.rough_bytes(self) -> Int {
  var bytes = 16 * @missing_ttl.steps.size
  for name, node in @nodes {
    bytes += 200
      + name.size()
      + node.record.steps.sum(step => 100 + (step.value?.rough_bytes() else 0))
  }

  bytes
}
