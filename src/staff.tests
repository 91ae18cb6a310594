// Staff's changes to a `State`, made by the same code as the routes use.
import server/saved_state { Tx }
import ./domain_routes
import ./records { Record, Ttl }
import ./samples { at, name_of }
import ./state { State, staff_role }

fn staff_at(second: Int) -> Tx { saved_state.fake_tx("sam", at(second), role: staff_role) }

pub fn store(
  edit state: State,
  second: Int,
  domain: Str,
  records: [Record],
  missing_ttl: Ttl = 30,
  owner: Str = "ann",
) {
  tx = staff_at(second)
  domain_routes.put_domain(edit state, tx, name_of(domain), owner, missing_ttl, records)
}

pub fn delete(edit state: State, second: Int, domain: Str) {
  domain_routes.remove_domain(edit state, staff_at(second), name_of(domain))
}

// Makes these the only stored domains, each with those of the records that are in it. They're
// Ann's, apart from `bos_domain`.
pub fn store_only(
  edit state: State,
  second: Int,
  domains: [Text],
  records: [Record],
  missing_ttl: Ttl,
  bos_domain: Str? = none,
) {
  for domain in state.domains.all().keys() {
    if not domains.has(domain) { delete(edit state, second, domain) }
  }

  for domain in domains {
    own = records.filter(record => record.name.is_within(name_of(domain)))
    owner = if bos_domain == domain { "bo" } else { "ann" }
    store(edit state, second, domain, own, missing_ttl, owner)
  }
}
