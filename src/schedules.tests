import ./samples { at, plan_of, set }

fn plan_at(seconds: [Int]) -> Plan {
  plan_of([], seconds.map(second => set(second, "a.test", 60, "192.0.2.2")))
}

fn times_in(schedule: Schedule) -> List<Moment> { schedule.edits.map(made => made.at) }

test "a name's edits go back to their planned times, and a cut before them stays" {
  offered = Schedule(plan_at([10, 20, 30]))
  early = offered.early_edits(plan_at([100, 200]))
  expect times_in(offered.put_off(early)) == [10, 100, 200].map(at)
}

test "an edit that's put off doesn't pass the next one to its name, or come sooner" {
  (offered, first) = (Schedule(plan_at([10, 20])), EditId { index: 0 })
  expect times_in(offered.put_off(Map.of_pairs([(first, at(50))]))) == [19, 20].map(at)
  expect offered.put_off(Map.of_pairs([(first, at(5))])) == offered
}
