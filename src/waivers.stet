// Which problems a customer's list of names to ignore waives.
import ./journeys { World }
import ./memories { Answer }
import ./names { Name }
import ./problems { Problem }
import ./timelines { Span }

pub type IgnoreList = List<Name> where it.size <= 100, "can have at most 100 names"

// Returns the same problems, with those that are waived marked as ignored.
//
// A joint plan is never called safe if its own edits lead to a loop or a dead end. So it gives
// `unplanned`, which is what the names in `broken_chains` would answer if it made no edits.
pub fn mark(
  take problems: List<Problem>,
  ignore: [Name],
  unplanned: World? = none,
) -> List<Problem> {
  for edit problem in problems {
    is_new =
      unplanned is some(world) and problem.is_broken_chain() and not is_met_in(world, problem)
    problem.is_ignored = problem.kind.can_be_ignored and ignore.has(problem.name) and not is_new
  }

  problems
}

// Returns the names on the way from those that are ignored to a loop or a dead end.
pub fn broken_chains(problems: [Problem], ignore: [Name]) -> List<Name> {
  var found = Set<Name>()
  for problem in problems {
    if problem.is_broken_chain() and ignore.has(problem.name) { found.extend(problem.path()) }
  }

  found.keys()
}

// Says whether `world` has this very loop or dead end, for as long.
fn is_met_in(world: World, problem: Problem) -> Bool {
  path = problem.path()
  last = path.size - 1
  for i in 0..last {
    if not lasts(world, path[i], :alias(path[i + 1]), problem.span) { return false }
  }

  path[..last].has(path[last]) or (last > 0 and lasts(world, path[last], :no_record, problem.span))
}

fn lasts(world: World, name: Name, answer: Answer, span: Span) -> Bool {
  world.get(name) is some(memory)
    and memory.spans.get(answer) is some(spans)
    and spans.any(known => known.from <= span.from and span.until <= known.until)
}
