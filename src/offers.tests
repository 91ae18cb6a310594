// What an offer may cost the customer: no name that their plan didn't break, and no other records.
import ./moves { Move, draw_moves }
import ./replies { edit_of }
import ./safer_timings { suggested }
import ./samples { hourly, new_server, old_server, record_of, set, today }

test "ignoring a name that's only on a retired server doesn't let an offer break it" {
  move = Move {
    domains: ["c.test"],
    missing_ttl: 3600,
    records: [record_of("www.c.test", 7200, old_server)],
    edits: [
      edit_of(today("13:00"), "new.c.test", 3600, new_server),
      edit_of(today("14:00"), "www.c.test", 3600, "new.c.test"),
    ],
    ignore: ["www.c.test"],
    is_joint: each(false, true),
  }

  offered = move.offered()
  expect move.outcome_of(offered).problems == []
  for planned in move.edits {
    expect offered.any(made => made.set == planned.set and made.time() < planned.time())
  }
}

test "ignoring a name that has no problem doesn't let an offer break it" {
  (records, late) = ([hourly("a.test", old_server)], set(20_000, "a.test", 3600, new_server))
  edits = [set(400, "new.a.test", 60, new_server), set(500, "www.a.test", 60, "new.a.test"), late]
  expect suggested(records, edits) is not none
  expect suggested(records, edits, ["www.a.test"]) == suggested(records, edits)
}

test "an offer breaks only names whose breaks the plan has ignored" (seed: u64) {
  set_time_limit(120s)
  for move in draw_moves(seed) {
    planned = move.outcome_of(move.edits)
    offer = planned.offer else continue
    expect move.can_offer(offer.edits, planned.problems)
  }
}

test "an offer doesn't leave the lifetime cut on a wildcard that the plan never edits" {
  move = Move {
    domains: ["w.test"],
    records: [record_of("w.test", 1200, old_server), record_of("*.a.w.test", 600, "w.test")],
    edits: [
      edit_of(today("11:30"), "c.b.a.w.test", 600, "w.test"),
      edit_of(today("11:49"), "w.test", 1200, new_server),
    ],
    is_joint: each(false, true),
  }

  expect move.records_after(move.offered())["*.a.w.test"].ttl == 600
}

test "an offer leaves the records just as the plan would" (seed: u64) {
  set_time_limit(120s)
  for move in draw_moves(seed) {
    offer = move.outcome_of(move.edits).offer else continue
    expect move.records_after(offer.edits) == move.records_after(move.edits)
  }
}
