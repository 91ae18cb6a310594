// Which problems a customer's list of names to ignore waives.
import ./journeys { World, strands }
import ./memories { Answer }
import ./names { Name }
import ./problems { Problem }
import ./timelines { Span }

pub type IgnoreList = List<Name> where it.size <= 100, "can have at most 100 names"

// Returns the same problems, with those that are waived marked as ignored.
//
// A joint plan is never called safe if its own edits lead to a loop or a dead end. So it gives
// `unplanned`, which is what the names in `broken_chains` would answer if it made no edits.
pub fn mark(
  take problems: List<Problem>,
  ignore: [Name],
  unplanned: World? = none,
) -> List<Problem> {
  // Nothing is hidden, and no other name's problem is excused.
  claim result.size == (old problems).size and every i, problem in result {
    problem == Problem { ..(old problems)[i], is_ignored: problem.is_ignored }
  }

  claim every problem in result {
    if problem.is_ignored { problem.kind.can_be_ignored and ignore.has(problem.name) }
  }

  claim every problem in result {
    if problem.is_ignored and problem.is_broken_chain() and unplanned is some(world) {
      is_stranded_in(world, problem.name, problem.span)
    }
  }

  for edit problem in problems {
    is_new =
      unplanned is some(world) and problem.is_broken_chain() and not is_met_in(world, problem)
    problem.is_ignored = problem.kind.can_be_ignored and ignore.has(problem.name) and not is_new
  }

  problems
}

// Returns the names on the way from those that are ignored to a loop or a dead end.
pub fn broken_chains(problems: [Problem], ignore: [Name]) -> List<Name> {
  var found = Set<Name>()
  for problem in problems {
    if problem.is_broken_chain() and ignore.has(problem.name) { found.extend(problem.path()) }
  }

  found.keys()
}

// Says whether `world` has this very loop or dead end, for as long.
fn is_met_in(world: World, problem: Problem) -> Bool {
  claim if result { is_stranded_in(world, problem.name, problem.span) }

  path = problem.path()
  last = path.size - 1
  for i in 0..last {
    if not lasts(world, path[i], :alias(path[i + 1]), problem.span) { return false }
  }

  is_loop = path[..last].has(path[last])
  if not is_loop and not (last > 0 and lasts(world, path[last], :no_record, problem.span)) {
    return false
  }

  prove every time: Moment {
    if problem.span.covers(time) { strands(world, path[0], time, 0) }
  } by {
    broken_path_strands(world, path, time, 0, 0)
  }

  true
}

spec fn is_stranded_in(world: World, name: Name, span: Span) -> Bool {
  every time: Moment {
    if span.covers(time) { strands(world, name, time, 0) }
  }
}

spec fn holds(world: World, name: Name, answer: Answer, time: Moment) -> Bool {
  world.get(name) is some(memory) and memory.holds(answer, time)
}

proof fn broken_path_strands(world: World, path: [Name], time: Moment, at: Int, followed: Int) {
  require 0 <= at < path.size and at <= followed
  require every i in 0..path.size - 1 { holds(world, path[i], :alias(path[i + 1]), time) }
  require path[..path.size - 1].has(path[path.size - 1])
    or (path.size > 1 and holds(world, path[path.size - 1], :no_record, time))
  claim strands(world, path[at], time, followed)
  decreases 33 - followed

  if followed > 32 { return }
  if at < path.size - 1 {
    broken_path_strands(world, path, time, at + 1, followed + 1)
  } else if path[..at].find(path[at]) is some(earlier) {
    broken_path_strands(world, path, time, earlier + 1, followed + 1)
  }
}

fn lasts(world: World, name: Name, answer: Answer, span: Span) -> Bool {
  claim every time: Moment {
    if result and span.covers(time) { holds(world, name, answer, time) }
  }

  world.get(name) is some(memory)
    and memory.spans.get(answer) is some(spans)
    and spans.any(known => known.from <= span.from and span.until <= known.until)
}
