// Who may see which domain. Handlers open a whole stored zone only through these functions.
import error
import server/http
import server/private_rows { Private }
import server/saved_state { Tx }
import ./names { Name }
import ./state { State, no_owner, staff_role, zone_in }
import ./zones { Zone }

// Who is asking. The fields are private, so that handlers can't make one up.
pub check Viewer { id: Text, is_staff: Bool }

pub fn viewer_for(caller: http.SignedIn<Text>) -> Viewer {
  claim result.id == caller.id and result.is_staff == (caller.role >= staff_role)

  Viewer { id: caller.id, is_staff: caller.role >= staff_role }
}

// Who a change is for, which a handler can't set.
pub fn writer_for(tx: Tx) -> Viewer {
  claim result.id == tx.user_id and result.is_staff == (tx.role >= staff_role)

  Viewer { id: tx.user_id, is_staff: tx.role >= staff_role }
}

// Returns none for staff, who work with every customer's domains.
pub fn Viewer.customer(self) -> Text? {
  if @is_staff { none } else { @id }
}

pub fn read_zone(viewer: Viewer, stored: Private<Zone>) -> read Zone? {
  claim (result is not none) == (viewer.is_staff or stored.owner == viewer.id)

  stored.read(private_rows.read_as(if viewer.is_staff { stored.owner } else { viewer.id }))
}

pub spec fn Viewer.may_open(self, state: State, domain: Name) -> Bool {
  state.domains.row(domain.text()) is some(stored) and (@is_staff or stored.owner == @id)
}

// Someone else's domain gets 404, as if it weren't stored.
pub fn zone(state: State, viewer: Viewer, domain: Name) -> Zone {
  claim succeeds == viewer.may_open(state, domain)
  claim if succeeds {
    state.domains.row(domain.text()) is some(stored) and identical(zone_in(stored), some(result))
  }

  look_at(state, viewer, domain, found => copy found)
}

// This is like `zone`, but doesn't copy it.
pub fn look_at<T: Owned>(state: State, viewer: Viewer, domain: Name, look: fn(Zone) -> T) -> T {
  error.found(state.domains.read(domain.text(), stored => {
    look(read_zone(viewer, stored) else fail error.not_found())
  }))
}

// Returns the stored domain that `name` is in, if `viewer` may open it.
pub fn domain_of(state: State, viewer: Viewer, name: Name) -> Name? {
  name.levels().first_where(level => {
    state.domains.read(level.text(), stored => read_zone(viewer, stored) is not none) == true
  })
}

// Returns the domains that `viewer` may open, or just those of them that are `owner_id`'s.
pub fn domains(state: State, viewer: Viewer, owner_id: Text?) -> List<Name> {
  claim every domain: Name {
    if state.is_sound() {
      result.has(domain)
        == (viewer.may_open(state, domain)
          and (owner_id is none or state.domains.row(domain.text())?.owner == owner_id))
    }
  }

  keys = match owner_id {
    some(id) => state.domains.all_with_key(it => it.owner, id).keys()
    none => state.domains.all().keys()
  }

  prove every key: Text {
    keys.has(key)
      == (state.domains.row(key) is some(stored) and (owner_id is none or owner_id == stored.owner))
  }

  keys.filter_map(key => try state.domains.read(key, stored => read_zone(viewer, stored)?.domain))
}

// A customer who leaves loses their domains, but the records stay, since visitors still get them.
pub fn release_domains(edit state: State, edit tx: Tx, _member_id: Str) {
  viewer = writer_for(tx)
  before = copy state.domains
  for key in before.all_with_key(it => it.owner, tx.user_id).keys() {
    invariant every domain: Text {
      match before.row(domain) {
        some(was) =>
          state.domains.row(domain) is some(now) and identical(zone_in(now), zone_in(was))
        none => state.domains.row(domain) is none
      }
    }

    stored = before.get(key) else panic("the index lists a domain that isn't stored")
    released = read_zone(viewer, stored) else panic("the index lists someone else's domain")
    state.domains.put(key, Private(no_owner, released))
  }
}
