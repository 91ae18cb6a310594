import ./plans { Edit }
import ./samples { at, name_of, plan_of, record_of, remove, set }

fn stored() -> List<Record> { [record_of("*.a.test", 3600, "10.0.0.1")] }

fn broken(planned: Edit, rules: HouseRules = usual) -> List<Kind> {
  rules.broken_by(plan_of(stored(), [planned]), name_of("a.test")).map(problem => problem.kind)
}

fn strict() -> HouseRules {
  HouseRules {
    ..usual,
    allows_wildcards: false,
    forbidden_networks: addr.parse_nets("10.0.0.0/8 fc00::/7"),
  }
}

test "a lifetime has to be within the limits" {
  expect broken(set(0, "a.test", each(60, 86_400), "192.0.2.1")).is_empty()
  expect broken(set(0, "a.test", each(59, 86_401), "192.0.2.1")) == [Kind.ttl_out_of_range]
}

test "an alias at the domain's own name has to be allowed" {
  alias = set(0, "a.test", 60, "www.a.test")
  expect broken(alias) == [Kind.apex_alias_forbidden]
  expect broken(alias, HouseRules { ..usual, allows_apex_alias: true }).is_empty()
  expect broken(set(0, "www.a.test", 60, "a.test")).is_empty()
}

test "wildcards and networks can be forbidden" {
  wildcard = set(0, "*.a.test", 60, "192.0.2.1")
  expect broken(wildcard).is_empty() and broken(wildcard, strict()) == [Kind.wildcard_forbidden]

  to = each("192.0.2.1 10.9.9.9", "::ffff:10.0.0.2", "fd00::1")
  expect broken(set(0, "a.test", 60, to), strict()) == [Kind.address_forbidden]
}

test "a record that's older than a rule can be removed, or given another lifetime" {
  expect broken(each(remove(0, "*.a.test"), set(0, "*.a.test", 60, "10.0.0.1")), strict())
    .is_empty()
  expect broken(set(0, "*.a.test", 5, "10.0.0.1"), strict()) == [Kind.ttl_out_of_range]
}

test "a name that has left a forbidden address can't go back to it" {
  plan =
    plan_of(stored(), [set(0, "*.a.test", 60, "192.0.2.1"), set(9000, "*.a.test", 60, "10.0.0.1")])
  rules = HouseRules { ..strict(), allows_wildcards: true }
  expect rules.broken_by(plan, name_of("a.test")).map(problem => (problem.kind, problem.span.from))
    == [(Kind.address_forbidden, at(9000))]
}

type Pick = Int where 0 <= it < 3
type Choice = Int where 0 <= it < 5

const some_names: [Str; 3] = ["a.test", "*.a.test", "w.a.test"]
const some_targets: [Str; 5] = ["10.0.0.1", "h.test", "10.0.0.2", "192.0.2.1", ""]

// Returns the strict rules that stand against pointing `name` to `to`.
fn rules_against(name: Str, to: Str) -> List<Kind> {
  var kinds = List<Kind>()
  if to != "" and name == "*.a.test" { kinds.push(:wildcard_forbidden) }
  if to == "h.test" and name == "a.test" { kinds.push(:apex_alias_forbidden) }
  if to.starts_with("10.") { kinds.push(:address_forbidden) }
  kinds
}

test "a record is let off only if its name has pointed there all along" (
  name: Pick,
  choices: [Choice; 5],
) {
  // The first is what's stored, and the plan has one of the rest in each second.
  (owner, history) = (some_names[name], choices.map(choice => some_targets[choice]))
  records: List<Record> = if history[0] == "" { [] } else { [record_of(owner, 60, history[0])] }
  var edits = List<Edit>(), expected = List<(Moment, Kind)>()
  for second in 1..history.size {
    to = history[second]
    if to != "" {
      edits.push(set(second, owner, 60, to))
    } else if history[second - 1] != "" {
      edits.push(remove(second, owner))
    }

    if history[..second].any(earlier => earlier != to) {
      expected.append(rules_against(owner, to).map(kind => (at(second), kind)))
    }
  }

  plan = plan_of(records, edits)
  expect strict()
      .broken_by(plan, name_of("a.test"))
      .map(problem => (problem.span.from, problem.kind))
    == expected
}
