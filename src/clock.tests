// Compares the refusals for a clock that's behind with a plain model. Staff's changes come at any
// times, in any order, and their lifetimes are so long that nothing is forgotten.
import error
import ./model { is_in }
import ./replies { Edit, edit_of, reply_to }
import ./samples { at, record_of, state_with }
import ./staff

type Second = Int where 0 <= it <= 6
type Pick = Int where 0 <= it < 5

// Each has one record, for www.
const domains: [Str; 5] = ["a.test", "b.test", "c.test", "w.a.test", "w.b.test"]

type Action = address | alias(Pick) | delete
data Step { second: Second, domain: Pick, action: Action }

// Returns the names in `domain`, and all that their aliases lead to.
fn names_needed(domain: Str, known: [Text], aliases: [(Text, Text)]) -> Set<Text> {
  var names = Set.of(known.map(each => "www.{each}").filter(name => is_in(name, domain)))
  for _ in domains {
    for (from, to) in aliases {
      if names.has(from) { names.add(to) }
    }
  }

  names
}

test "a plan gets a verdict unless the clock is a second behind a domain that it needs" (
  steps: [Step; 8],
  planned_alias: Pick?,
) {
  var state = state_with([]), changed = Map<Text, Int>(), aliases = List<(Text, Text)>()
  for step in steps {
    domain = domains[step.domain]
    others = state.domains.all().keys().filter(other => other != domain)
    if step.action is :delete {
      if not state.domains.has(domain) { continue }
      staff.delete(edit state, step.second, domain)
    } else {
      if others.any(other => is_in(other, domain) or is_in(domain, other)) { continue }
      to: Text = if step.action is :alias(pick) { "www.{domains[pick]}" } else { "192.0.2.2" }
      staff.store(edit state, step.second, domain, [record_of("www.{domain}", 3600, to)], 3600)
      if step.action is :alias(_) { aliases.push(("www.{domain}", to)) }
    }

    changed[domain] = max(changed.get(domain) else 0, step.second)
  }

  for domain in state.domains.all().keys() {
    var edits = List<Edit>(), with_plan = copy aliases
    if planned_alias is some(pick) {
      edits.push(edit_of(at(100), "www.{domain}", 60, "www.{domains[pick]}"))
      with_plan.push(("www.{domain}", "www.{domains[pick]}"))
    }

    needed = names_needed(domain, changed.keys(), with_plan)
    var latest = 0
    for other, second in changed {
      if needed.any(name => is_in(name, other)) { latest = max(latest, second) }
    }

    expect reply_to(state, domain, at(latest - 1), edits) fails error.Error { status: 409, .. }
    expect reply_to(state, domain, at(latest) - 900ms, edits).domain == domain
  }
}
