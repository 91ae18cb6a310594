// What can be wrong with a plan, and the verdict that follows.
import ./addresses { Address }
import ./names { Name }
import ./timelines { Span }

pub type Verdict = safe | unverified | unsafe

// `verdict` is the best that a plan with such a problem can get, unless the problem is ignored. A
// house rule isn't the customer's to waive, and no plan is safe that leads to a retired server.
pub table Kind         | verdict: Verdict | can_be_ignored: Bool | message: Str {
  retired_server       | :unsafe          | false                | "Visitors could be sent to a server that has retired."
  alias_loop           | :unsafe          | true                 | "The aliases could go round in a circle."
  dead_end             | :unsafe          | true                 | "An alias could lead to a name that has no record."
  gap                  | :unsafe          | true                 | "The name could have no answer between its old record and its new one."
  too_many_aliases     | :unsafe          | false                | "There could be more aliases in a row than the host allows."
  ttl_out_of_range     | :unsafe          | false                | "The record's lifetime is outside the host's limits."
  wildcard_forbidden   | :unsafe          | false                | "The host doesn't allow wildcards."
  apex_alias_forbidden | :unsafe          | false                | "The host doesn't allow an alias at the domain's own name."
  address_forbidden    | :unsafe          | false                | "The host doesn't allow addresses in this network."
  outside              | :unverified      | false                | "An alias leads outside the stored domains, where it can't be followed."
  goes_missing         | :safe            | true                 | "The name stops having an answer."
}

// `via` is the aliases' targets on the way from `name`, and `address` is the one at fault.
pub data Problem {
  kind: Kind,
  name: Name,
  span: Span,
  via: List<Name> = [],
  address: Address? = none,
  is_ignored: Bool = false,
}

pub fn Problem.path(self) -> List<Name> { [@name] + @via }

pub fn Problem.is_broken_chain(self) -> Bool { @kind is :alias_loop | :dead_end }

// Returns what it counts as toward its domain's verdict.
pub fn Problem.counts_as(self) -> Verdict {
  if @is_ignored { :safe } else { @kind.verdict }
}

pub fn verdict_for(problems: [Problem]) -> Verdict {
  claim (result is :safe) == problems.all(problem => problem.counts_as() is :safe)
  claim (result is :unsafe) == problems.any(problem => problem.counts_as() is :unsafe)

  worst(problems.map(problem => problem.counts_as()))
}

pub fn worst(verdicts: [Verdict]) -> Verdict {
  if verdicts.has(:unsafe) {
    :unsafe
  } else if verdicts.has(:unverified) {
    :unverified
  } else {
    :safe
  }
}
