// Who may see which domain. Handlers open a whole stored zone only through these functions.
import error
import server/http
import server/private_rows { Private }
import server/saved_state { Tx }
import ./names { Name }
import ./state { State, no_owner, staff_role, zone_in }
import ./zones { Zone }

// Who is asking. The fields are private, so that handlers can't make one up.
pub check Viewer { id: Text, is_staff: Bool }

pub fn viewer_for(caller: http.SignedIn<Text>) -> Viewer {
  claim result.id == caller.id and result.is_staff == (caller.role >= staff_role)

  Viewer { id: caller.id, is_staff: caller.role >= staff_role }
}

// Who a change is for, which a handler can't set.
pub fn writer_for(tx: Tx) -> Viewer {
  claim result.id == tx.user_id and result.is_staff == (tx.role >= staff_role)

  Viewer { id: tx.user_id, is_staff: tx.role >= staff_role }
}

// Returns none for staff, who work with every customer's domains.
pub fn Viewer.customer(self) -> Text? {
  if @is_staff { none } else { @id }
}

pub fn read_zone(viewer: Viewer, stored: Private<Zone>) -> Zone? {
  claim (result is not none) == (viewer.is_staff or stored.owner == viewer.id)

  stored.read(private_rows.read_as(if viewer.is_staff { stored.owner } else { viewer.id }))
}

pub spec fn Viewer.may_open(self, state: State, domain: Name) -> Bool {
  state.domains.row(domain.text()) is some(stored) and (@is_staff or stored.owner == @id)
}

// Someone else's domain gets 404, as if it weren't stored.
pub fn zone(state: State, viewer: Viewer, domain: Name) -> Zone {
  claim succeeds == viewer.may_open(state, domain)
  claim if succeeds {
    state.domains.row(domain.text()) is some(stored) and identical(zone_in(stored), some(result))
  }

  error.found(read_zone(viewer, error.found(state.domains.get(domain.text()))))
}

// A customer who leaves loses their domains, but the records stay, since visitors still get them.
pub fn release_domains(edit state: State, edit tx: Tx, _member_id: Str) {
  viewer = writer_for(tx)
  before = copy state.domains
  for key in before.all_with_key(it => it.owner, tx.user_id).keys() {
    invariant every domain: Text {
      match before.row(domain) {
        some(was) =>
          state.domains.row(domain) is some(now) and identical(zone_in(now), zone_in(was))
        none => state.domains.row(domain) is none
      }
    }

    stored = before.get(key) else panic("the index lists a domain that isn't stored")
    released = read_zone(viewer, stored) else panic("the index lists someone else's domain")
    state.domains.put(key, Private(no_owner, released))
  }
}
