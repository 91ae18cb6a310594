// What the slow model's small world leaves out of a reply.
import ./replies { edit_of, reply_to }
import ./samples { at, name_of, record_of, state_with }
import ./zones { Zone }
import ./state

fn state_of(records: [Record]) -> state.State {
  state_with([("192.0.2.1", 50)], [Zone(name_of("a.test"), 30, records)])
}

test "each problem has its own verdict and message" {
  stored =
    state_of([record_of("a.test", 60, "192.0.2.1"), record_of("www.a.test", 60, "cdn.example")])
  reply = reply_to(stored, "a.test", at(0), [edit_of(at(0), "a.test", 0, "")])
  expect reply.problems.map(problem => "{problem.kind} {problem.verdict}: {problem.message}") == [
    "retired_server unsafe: Visitors could be sent to a server that has retired.",
    "outside unverified: An alias leads outside the stored domains, where it can't be followed.",
    "goes_missing safe: The name stops having an answer.",
  ]
}

test "a chain that's too long to follow isn't called a loop" {
  chain = List.filled_by(33, i => record_of("n{i}.a.test", 60, "n{i + 1}.a.test"))
  reply = reply_to(state_of(chain), "a.test", at(0), [])
  expect reply.listing_for("n0.a.test")?.destinations.map(shown => shown.kind)
    == ["too_many_aliases"]
  expect reply.problems.filter(it => it.name == "n0.a.test").map(it => it.kind)
    == ["too_many_aliases"]
}

test "a name's destinations are in order of time" {
  edits = [edit_of(at(100), "a.test", 60, "192.0.2.3"), edit_of(at(200), "a.test", 60, "192.0.2.2")]
  reply = reply_to(state_of([record_of("a.test", 60, "192.0.2.2")]), "a.test", at(0), edits)
  expect reply.names[0].destinations.map(shown => shown.from) == [at(0), at(100), at(200)]
}
