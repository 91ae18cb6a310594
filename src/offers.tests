// What an offer may cost the customer. These tests judge it from the replies alone, at both routes.
import ./records { Record }
import ./replies { Edit, Offer, Problem, edit_of, joint_reply_to, reply_to }
import ./samples { at, name_of, record_of, state_with }
import ./zones { Zone }

const old_server = "192.0.2.1"  // It retires at 12:00.
const new_server = "192.0.2.2"

// The clock says 09:00.
fn today(hour: Int, minute: Int = 0) -> Moment { at(0) + (hour - 9) * 1h + minute * 1m }

// Ann has these domains. A plan that isn't joint is for the first.
data Move {
  domains: List<Text>,
  missing_ttl: records.Ttl = 300,
  records: List<Record>,
  edits: List<Edit>,
  ignore: List<Text> = [],
  is_joint: Bool,
}

data Outcome { verdict: Text, problems: List<Problem>, offer: Offer? }

fn Move.outcome_of(self, edits: List<Edit>) -> Outcome {
  zones = @domains.map(name_of).map(domain => {
    Zone(domain, @missing_ttl, @records.filter(record => record.name.is_within(domain)))
  })

  state = state_with([(old_server, 3 * 3600)], zones)
  if @is_joint {
    whole = joint_reply_to(state, today(9), edits, ignore: @ignore)
    problems = whole.domains.flat_map(domain => domain.problems)
    return Outcome { verdict: whole.verdict, problems, offer: whole.safer_timings }
  }

  reply = reply_to(state, @domains[0], today(9), edits, @ignore)
  Outcome { verdict: reply.verdict, problems: reply.problems, offer: reply.safer_timings }
}

// Returns the edits that an unsafe plan is offered, which have to be safe.
fn Move.offered(self) -> List<Edit> {
  planned = @outcome_of(@edits)
  offer = planned.offer else panic("no timings were offered")
  expect (planned.verdict, offer.verdict) == ("unsafe", "safe")
  expect @outcome_of(offer.edits).verdict == "safe"
  offer.edits
}

test "ignoring a name that's only on a retired server doesn't let an offer break it" {
  move = Move {
    domains: ["c.test"],
    missing_ttl: 3600,
    records: [record_of("www.c.test", 7200, old_server)],
    edits: [
      edit_of(today(13), "new.c.test", 3600, new_server),
      edit_of(today(14), "www.c.test", 3600, "new.c.test"),
    ],
    ignore: ["www.c.test"],
    is_joint: each(false, true),
  }

  offered = move.offered()
  expect move.outcome_of(offered).problems == []
  for planned in move.edits {
    expect offered.any(made => made.set == planned.set and made.at < planned.at)
  }
}
