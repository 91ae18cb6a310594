// The host's own rules for proposed records.
import addr
import json { Json }
import ./names { Name }
import ./plans { Plan }
import ./problems { Kind, Problem }
import ./records { Record, Ttl }
import ./timelines { Span }
import ./journeys

pub type AliasLimit = Int where 0 <= it <= journeys.max_aliases
pub type Networks = List<addr.Net> where it.size <= 100, "can have at most 100 networks"

// No field has a default, so that a request that leaves one out can't loosen it by accident.
pub data HouseRules {
  min_ttl: Ttl,
  max_ttl: Ttl,
  max_aliases: AliasLimit,  // in a row
  allows_wildcards: Bool,
  allows_apex_alias: Bool,  // at the domain's own name
  forbidden_networks: Networks,
} where min_ttl <= max_ttl, "min_ttl can't be more than max_ttl"

pub HouseRules is Json

// These apply until staff store others.
pub const usual = HouseRules {
  min_ttl: 60,
  max_ttl: 86_400,
  max_aliases: 8,
  allows_wildcards: true,
  allows_apex_alias: false,
  forbidden_networks: [],
}

// Returns the rules that the plan's edits to `domain` break. Aliases in a row are counted as
// they're followed.
pub fn HouseRules.broken_by(self, plan: Plan, domain: Name) -> List<Problem> {
  current = plan.current.get(domain) else return []
  var found = List<Problem>(), moved = Set<Name>()
  for planned in plan.edits {
    name = planned.change.name()
    if not name.is_within(domain) { continue }
    if planned.change.record()?.target != current.latest_record(name)?.target { moved.add(name) }

    record = planned.change.record() else continue
    span = Span { from: planned.at }
    if not @min_ttl <= record.ttl <= @max_ttl {
      found.push(Problem { kind: :ttl_out_of_range, name, span })
    }

    // A record that's older than a rule can still be given a short lifetime, ready to be replaced.
    if moved.has(name) { found.append(@broken_by_target(record, domain, span)) }
  }

  found
}

fn HouseRules.broken_by_target(self, record: Record, domain: Name, span: Span) -> List<Problem> {
  name = record.name
  var found = List<Problem>()
  if name.is_wildcard() and not @allows_wildcards {
    found.push(Problem { kind: :wildcard_forbidden, name, span })
  }

  match record.target {
    :alias(_) => if name == domain and not @allows_apex_alias {
      found.push(Problem { kind: :apex_alias_forbidden, name, span })
    }
    :addresses(addresses) => for address in addresses {
      if address.is_in(@forbidden_networks) {
        found.push(Problem { kind: :address_forbidden, name, span, address })
      }
    }
  }

  found
}
