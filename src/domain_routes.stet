// The routes for each domain's owner and current records.
import error
import json { Json }
import server/http { Request, Response, SignedIn, Staff }
import server/members
import server/private_rows { Private }
import server/saved_state { Tx }
import server/verbs { Verbs }
import ./access
import ./memories { Answer, could_remember }
import ./names { Name }
import ./paging { Wanted }
import ./records { PlainName, Record, Ttl }
import ./state { DeletedDomain, State, database, has_given, loses_no_answer, no_owner, zone_in }
import ./timelines { end_of_time }
import ./zones { Zone }

const max_records = 1_000
const max_zone_size = 20_000

pub fn add_routes(edit router: http.Router<Text>) {
  router.read("GET /domains", list)
  router.read("GET /domains/:domain", show)
  router.write("DELETE /domains/:domain", delete)
  router.with(http.Options { max_body: 2 << 20, cpu: 1s }, group => {
    group.write("PUT /domains/:domain", set)
  })

  members.on_removed(edit router, database, access.release_domains)
}

data DomainPage { domains: List<Text>, next: Text? }
DomainPage is Json { writes_null = true }

fn list(caller: SignedIn<Text>, request: Request, wanted: Wanted) -> DomainPage {
  database.read(request, state => {
    page = match access.viewer_for(caller).customer() {
      some(id) => state.domains.all_with_key(it => it.owner, id).page<Text>(
        wanted.from,
        wanted.limit,
        (domain, _) => domain,
      )
      none => state.domains.all().page<Text>(wanted.from, wanted.limit, (domain, _) => domain)
    }

    DomainPage { domains: page.items, next: page.next }
  })
}

// `owner` is the name of a customer's account.
data DomainView is Json { domain: Name, owner: Text?, missing_ttl: Ttl, records: List<Record> }

fn view(zone: Zone, owner: Text?) -> DomainView {
  DomainView {
    domain: zone.domain,
    owner,
    missing_ttl: zone.latest_missing_ttl(),
    records: zone.latest_records(),
  }
}

fn show(caller: SignedIn<Text>, request: Request, domain: PlainName) -> DomainView {
  (zone, owner_id) = database.read(request, state => {
    found = access.zone(state, access.viewer_for(caller), domain)
    (found, error.found(state.domains.get(domain.text())).owner)
  })

  view(zone, database.members().get(owner_id)?.name)
}

type Records = List<Record> where it.size <= max_records, "can have at most 1,000 records"

data NewDomain is Json { owner: Text?, missing_ttl: Ttl, records: Records }

fn set(caller: Staff<Text>, request: Request, domain: PlainName, new: NewDomain) -> Response {
  check_records(domain, new.records)

  database.write(request, caller, (state, tx) => {
    owner =
      new.owner.map(name => error.check_field("owner", tx.members.by_name(name), "has no account"))
    is_new = not state.domains.has(domain.text())
    put_domain(edit state, tx, domain, owner?.id else no_owner, new.missing_ttl, new.records)
    zone = access.zone(state, access.writer_for(tx), domain)
    http.json_of(if is_new { 201 } else { 200 }, view(zone, owner?.name))
  })
}

pub fn put_domain(
  edit state: State,
  tx: Tx,
  domain: PlainName,
  owner_id: Str,
  missing_ttl: Ttl,
  records: [Record],
) {
  require records.all(record => record.name.is_within(domain))
  claim if succeeds and (old state).is_sound() {
    state.is_sound()
      and state.domains.row(domain.text()) is some(stored)
      and stored.owner == owner_id
      and zone_in(stored) is some(zone)
      and zone.has_just(missing_ttl, records, end_of_time)
      and zone.changed_at >= tx.now
  }

  claim if succeeds and (old state).is_sound() { loses_no_answer(old state, state, tx.now) }

  if not state.domains.has(domain.text()) { check_not_nested(state, domain) }

  zone = next_zone(state, tx, domain, missing_ttl, records)
  if zone.size() > max_zone_size {
    fail error.conflict("the domain has too many names and recent changes", code: "too_large")
  }

  state.domains.put(domain.text(), Private(owner_id, zone))
  state.deleted_domains.remove(domain.text())
}

fn next_zone(state: State, tx: Tx, domain: Name, missing_ttl: Ttl, records: [Record]) -> Zone {
  claim if succeeds and state.is_sound() {
    result.is_sound()
      and result.domain == domain
      and result.has_just(missing_ttl, records, end_of_time)
      and result.changed_at >= tx.now
  }

  claim if succeeds and state.is_sound() {
    every name: Name {
      every answer: Answer {
        every time: Moment {
          if tx.now <= time and has_given(state, tx.now, domain.text(), name, answer, time) {
            could_remember(result, name, answer, time, tx.now)
          }
        }
      }
    }
  }

  (earlier, until) = earlier_zone(state, tx, domain) else {
    var first = Zone(domain, missing_ttl, records)
    first.mark_stored(tx.now)
    return first
  }

  spec before = earlier
  var changed = earlier
  changed.replace(min(until, tx.now), missing_ttl, records, not_before: until)
  changed.mark_stored(tx.now)
  proof memories.live_replies_keep_memories(before, changed, min(until, tx.now), tx.now)
  changed
}

// Returns the zone whose answers visitors may still have, if there is one, and when it stops giving
// them.
fn earlier_zone(state: State, tx: Tx, domain: Name) -> (Zone, Moment)? {
  viewer = access.writer_for(tx)
  if state.domains.has(domain.text()) { return (access.zone(state, viewer, domain), tx.now) }

  deleted = try state.deleted_domains.get(domain.text())
  if deleted.forgotten_at <= tx.now { return none }
  (error.found(access.read_zone(viewer, deleted.zone)), deleted.silent_since(tx.now))
}

fn check_records(domain: Name, records: [Record]) {
  var seen = Set<Name>()
  for i, record in records {
    field = "records[{i}].name"
    if not record.name.is_within(domain) {
      fail error.with_field(error.bad_request("the name isn't in this domain"), field)
    }

    if seen.has(record.name) {
      fail error.with_field(error.bad_request("the name already has a record"), field)
    }

    seen.add(record.name)
  }
}

// With one domain inside another, a name would have two owners.
fn check_not_nested(state: State, domain: Name) {
  is_inside = domain.ancestors().any(ancestor => state.domains.has(ancestor.text()))
  if is_inside or state.domains.count_by(it => it.ancestor, domain.text()) > 0 {
    fail error.conflict("a stored domain is above or below this one", code: "nested")
  }
}

fn delete(caller: Staff<Text>, request: Request, domain: PlainName) -> Response {
  database.write(request, caller, (state, tx) => {
    remove_domain(edit state, tx, domain)
    http.empty(204)
  })
}

pub fn remove_domain(edit state: State, tx: Tx, domain: Name) {
  claim if succeeds and (old state).is_sound() {
    state.is_sound() and loses_no_answer(old state, state, tx.now)
  }

  claim if succeeds {
    state.deleted_domains.row(domain.text())?.deleted_at is some(time) and time >= tx.now
  }

  zone = access.zone(state, access.writer_for(tx), domain)
  state.domains.remove(domain.text())

  for key in state.deleted_domains.all().keys() {
    if state.deleted_domains.read(key, earlier => earlier.forgotten_at <= tx.now) == true {
      state.deleted_domains.remove(key)
    }
  }

  state.deleted_domains.put(domain.text(), DeletedDomain {
    zone: Private(no_owner, zone),
    forgotten_at: zone.forgotten_at(tx.now),
    deleted_at: zone.next_change(tx.now),
  })
}
