// The stored data, and the rules that every change to it follows.
import server/private_rows { Private }
import server/saved_state { Tx }
import server/store
import ./house_rules { HouseRules }
import ./memories { Answer, could_remember }
import ./names { Name }
import ./timelines { end_of_time }
import ./zones { Zone }

pub const staff_role = 1
pub const admin_role = 2

// The owner of a domain that no customer has, such as the host's own. No account has this id.
pub const no_owner = "(none)"

pub data DomainIndexes { owner: store.Index<Text>, ancestor: store.Index<Text> }

pub DomainIndexes is store.Indexes<Text, Private<Zone>> {
  fn add_keys(edit self, domain: Text, stored: Private<Zone>) {
    claim every id: Text {
      @owner.has(id) == (id == stored.owner or (old @owner).has(id))
    }

    @owner.add(stored.owner)
    name = Name.read(domain) else panic("a domain's key is its name")
    for ancestor in name.ancestors() { @ancestor.add(ancestor.text()) }
  }
}

// A domain that staff have deleted, kept until its answers are forgotten.
pub data DeletedDomain { zone: Private<Zone>, forgotten_at: Moment, deleted_at: Moment? = none }

// Returns when it stopped answering. If an early release didn't save that, it may have been just
// now.
pub fn DeletedDomain.silent_since(self, now: Moment) -> Moment { @deleted_at else now }

pub data DeletedIndexes { ancestor: store.Index<Text> }

pub DeletedIndexes is store.Indexes<Text, DeletedDomain> {
  fn add_keys(edit self, _domain: Text, deleted: DeletedDomain) {
    claim every above: Name {
      if zone_in(deleted.zone) is some(zone) and zone.domain.is_below(above) {
        @ancestor.has(above.text())
      }
    }

    ancestors = deleted.zone.read_for_index(@ancestor).domain.ancestors()
    for ancestor in ancestors { @ancestor.add(ancestor.text()) }
  }
}

pub type State {
  // By the text of each domain's Name. Only access.stet and hosts.stet can look inside a row.
  pub domains: store.Table<Text, Private<Zone>, store.InMemory, DomainIndexes> = store.Table(),
  pub deleted_domains: store.Table<Text, DeletedDomain, store.InMemory, DeletedIndexes> =
    store.Table(),

  // When each old server stops serving, by the text of its Address.
  pub retirements: store.Table<Text, Moment> = store.Table(),

  pub house_rules: HouseRules = house_rules.usual,

  // The names of closed accounts, by `accounts.name_key`.
  pub closed_names: store.Table<Text, ()> = store.Table(),
}

pub State is store.Tables

pub spec fn zone_in(stored: Private<Zone>) -> Zone? {
  stored.read(private_rows.read_as(stored.owner))
}

pub spec fn State.zone(self, domain: Name) -> Zone? { zone_in(try @domains.row(domain.text())) }

// Says whether each zone is sound, and is kept under its own domain, among the stored or the
// deleted.
pub spec fn State.is_sound(self) -> Bool {
  every key: Text {
    (if @domains.row(key) is some(stored) {
      is_zone_for(stored, key) and @deleted_domains.row(key) is none
    }) and if @deleted_domains.row(key) is some(deleted) { is_zone_for(deleted.zone, key) }
  }
}

spec fn is_zone_for(stored: Private<Zone>, key: Text) -> Bool {
  zone_in(stored) is some(zone)
    and zone.is_sound()
    and zone.domain.text() == key
    and not zone.domain.is_wildcard()
}

pub proof fn new_state_is_sound() { claim State {}.is_sound() }

// Says whether a visitor could have `answer` at `time`, having asked `domain` before `now`.
pub spec fn has_given(
  state: State,
  now: Moment,
  domain: Text,
  name: Name,
  answer: Answer,
  time: Moment,
) -> Bool {
  if state.domains.row(domain) is some(stored) {
    return zone_in(stored) is some(zone) and could_remember(zone, name, answer, time, now)
  }

  state.deleted_domains.row(domain) is some(deleted)
    and now < deleted.forgotten_at
    and zone_in(deleted.zone) is some(zone)
    and could_remember(zone, name, answer, time, min(deleted.silent_since(now), now))
}

// Says whether every answer that visitors may still have is on record after a change, in any
// domain.
pub spec fn loses_no_answer(before: State, after: State, now: Moment) -> Bool {
  every domain: Text {
    every name: Name {
      every answer: Answer {
        every time: Moment {
          if now <= time < end_of_time and has_given(before, now, domain, name, answer, time) {
            has_given(after, now, domain, name, answer, time)
              and (is_forgotten(before, domain, time) or not is_forgotten(after, domain, time))
          }
        }
      }
    }
  }
}

spec fn is_forgotten(state: State, domain: Text, time: Moment) -> Bool {
  state.deleted_domains.row(domain) is some(deleted) and deleted.forgotten_at <= time
}

pub const database = saved_state.Database<State>.new()

pub State is saved_state.Stored {
  keeps_members = true

  fn rules(before: State, after: State, edit tx: Tx) {
    // A new table won't compile until it's listed here.
    State { domains, deleted_domains, retirements, house_rules: rules, closed_names } = after
    is_staff = tx.role >= staff_role

    domains_by_staff = domains.all_changes(before.domains, (_, old_row, new_row) => {
      is_staff
        or (old_row is some(was) and new_row is some(now) and is_released(was, now, tx.user_id))
    })

    kept_domains = tx.keeps_rule("only staff change domains", domains_by_staff)
    proved require kept_domains

    deleted_by_staff = deleted_domains.all_changes(before.deleted_domains, (_, _, _) => is_staff)
    kept_deleted = tx.keeps_rule("only staff change deleted domains", deleted_by_staff)
    proved require kept_deleted

    dates_by_staff = retirements.all_changes(before.retirements, (_, _, _) => is_staff)
    kept_dates = tx.keeps_rule("only staff change retirement dates", dates_by_staff)
    proved require kept_dates

    rules_by_staff = is_staff or rules == before.house_rules
    kept_rules = tx.keeps_rule("only staff change the house rules", rules_by_staff)
    proved require kept_rules

    names_stay = closed_names.all_changes(before.closed_names, (_, _, row) => row is not none)
    kept_names = tx.keeps_rule("a closed account's name is kept for good", names_stay)
    proved require kept_names

    // The proofs about rehearsals rest on these.
    if not tx.skips_proof {
      proved require if before.is_sound() { after.is_sound() }
      proved require if before.is_sound() { loses_no_answer(before, after, tx.now) }
    }
  }
}

// Returns whether `member` has given up a domain of theirs, and left its records as they were.
fn is_released(before: Private<Zone>, after: Private<Zone>, member: Str) -> Bool {
  before.read(private_rows.read_as(member)) is some(zone) and after == Private<Zone>(no_owner, zone)
}
