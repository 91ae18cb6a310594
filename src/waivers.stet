// Which problems a customer's list of names to ignore waives.
import ./names { Name }
import ./problems { Problem }

pub type IgnoreList = List<Name> where it.size <= 100, "can have at most 100 names"

// Returns the same problems, with those that are waived marked as ignored.
pub fn mark(take problems: List<Problem>, ignore: [Name]) -> List<Problem> {
  for edit problem in problems {
    problem.is_ignored = problem.kind.can_be_ignored and ignore.has(problem.name)
  }

  problems
}
