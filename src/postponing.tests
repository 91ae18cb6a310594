// An offer brings no edit forward for nothing, at either route.
import ./moves { Move, draw_moves, name_in }
import ./records { Record }
import ./replies { Edit, Problem, edit_of }
import ./samples { new_server, old_server, record_of, today }

fn in_days(days: Int) -> Moment { today("09:00") + days * 24h }

// The plan removes these names in 29 days, moves n.test in 30, and moves mail.n.test in 31.
fn late_move(removed: [Record], is_joint: Bool) -> Move {
  kept = [record_of("n.test", 3600, old_server), record_of("mail.n.test", 3600, new_server)]
  edits = removed.map(record => edit_of(in_days(29), record.name.text(), 0, "")) + [
    edit_of(in_days(30), "n.test", 3600, new_server),
    edit_of(in_days(31), "mail.n.test", 3600, "192.0.2.3"),
  ]

  Move { domains: ["n.test"], records: removed + kept, edits, is_joint }
}

fn times_in(edits: [Edit]) -> Map<Text, Moment> {
  Map.of(edits, made => (name_in(made), made.time()))
}

test "edits that have no part in the problem keep their times" {
  set_time_limit(120s)
  (shop, more) = each((new_server, 0), ("n.test", 0), (new_server, 400))
  removed = [record_of("shop.n.test", 3600, shop)]
    + List.filled_by(more, i => record_of("h{i}.n.test", 3600, new_server))
  move = late_move(removed, each(false, true))
  expect move.offered()
    == [edit_of(today("11:00"), "n.test", 3600, new_server)]
      + move.edits.filter(made => name_in(made) != "n.test")
}

test "a name on a retiring server is removed no sooner than its lifetime needs" {
  move = late_move([record_of("shop.n.test", 3600, old_server)], each(false, true))
  expect times_in(move.offered()) == Map.of_pairs([
    ("shop.n.test", today("11:00")),
    ("n.test", today("11:00")),
    ("mail.n.test", in_days(31)),
  ])
}

test "each of the most edits that a plan can have gets its own time, even beside a wildcard" {
  set_time_limit(120s)
  removed = List.filled_by(498, i => {
    record_of("h{i}.eu.n.test", 600 + i, if i % 2 == 0 { old_server } else { new_server })
  })

  plain = late_move(removed, each(false, true))
  kept = ["*.n.test", "eu.n.test"].map(name => record_of(name, 60, new_server))
  move = Move { ..plain, records: plain.records + kept }
  times = times_in(move.offered())
  for i, record in removed {
    expect times[record.name.text()]
      == if i % 2 == 0 { today("12:00") - record.ttl * 1s } else { in_days(29) }
  }
}

test "removals that would leave a gap if they were apart are put off together" {
  plain = late_move(
    [record_of("x.eu.n.test", 3600, old_server), record_of("y.eu.n.test", 3600, new_server)],
    each(false, true),
  )
  move = Move { ..plain, records: plain.records + [record_of("*.n.test", 60, new_server)] }
  times = times_in(move.offered())
  expect (times["x.eu.n.test"], times["y.eu.n.test"]) == (today("11:00"), today("11:00"))
}

test "an alias comes forward only as far as the name that it leads to needs" {
  move = late_move(
    [record_of("www.n.test", 600, "shop.n.test"), record_of("shop.n.test", 3600, old_server)],
    each(false, true),
  )
  times = times_in(move.offered())
  expect (times["www.n.test"], times["shop.n.test"]) == (today("10:50"), today("11:00"))
}

test "a wildcard comes forward with the removal that would otherwise leave a gap" {
  move = Move {
    domains: ["f.test"],
    records: [record_of("f.test", 3600, new_server), record_of("www.f.test", 3600, old_server)],
    edits: [
      edit_of(today("14:00"), "*.f.test", 3600, new_server),
      edit_of(today("14:00"), "www.f.test", 0, ""),
    ],
    is_joint: each(false, true),
  }

  expect move.offered() == move.edits.map(made => Edit { ..made, at: today("11:00") })
}

// Returns the place in `offered` of each edit that comes early, and its planned time. A name's cut
// comes before the plan's edits to it.
fn Move.early_edits(self, offered: [Edit]) -> List<(Int, Moment)> {
  var found = List<(Int, Moment)>()
  for name in Set.of(@edits.map(name_in)) {
    planned = @edits.filter(made => name_in(made) == name).sorted_by(made => made.time())
    places = List.filled_by(offered.size, i => i).filter(i => name_in(offered[i]) == name)
    for i, place in places.last_items(planned.size) {
      expect Edit { ..offered[place], at: planned[i].at } == planned[i]
      if offered[place].time() < planned[i].time() { found.push((place, planned[i].time())) }
    }
  }

  found
}

// Says whether an offer would still stand with the edit in this place put off until `time`.
fn Move.could_wait(self, offered: [Edit], place: Int, time: Moment, planned: [Problem]) -> Bool {
  name = name_in(offered[place])
  if offered[place + 1..].any(later => name_in(later) == name and later.time() <= time) {
    return false
  }

  var edits = copy offered
  edits[place].at = time
  @can_offer(edits, planned)
}

test "no edit comes forward for nothing, or leaves a retiring server too soon" (seed: u64) {
  set_time_limit(120s)
  for move in draw_moves(seed) {
    planned = move.outcome_of(move.edits)
    offered = planned.offer?.edits else continue
    retiring = planned.problems.filter(it => it.kind == "retired_server").map(it => it.name)
    for (place, planned_at) in move.early_edits(offered) {
      expect not move.could_wait(offered, place, planned_at, planned.problems)

      // Only its lifetime, or an edit that waits for it, may keep it from coming later.
      name = name_in(offered[place])
      if retiring.has(name) and move.records_after(offered[..place]).has(name) {
        expect not move.could_wait(offered, place, offered[place].time() + 1s, planned.problems)
      }
    }
  }
}
