import ./samples { at, name_of, record_of, remove, set }
import ./zones { Zone }

fn plan_of(records: [Record], edits: [Edit]) -> Plan {
  Plan(Zone(name_of("a.test"), 30, records), at(0), edits)
}

test "edits that are shifted too far keep their order for each name" {
  plan = plan_of(
    [],
    [
      set(100, "a.test", 60, "192.0.2.1"),
      remove(200, "a.test"),
      set(900, "a.test", 60, "192.0.2.2"),
    ],
  )
  expect shifted(plan, -500s, at(10))?.edits.map(each => each.at) == [at(10), at(11), at(400)]
}

test "a lifetime is cut one lifetime ahead, or as soon as it can be" {
  edits = [set(5000, "www.a.test", 3600, "192.0.2.2")]
  plan = plan_of([record_of("*.a.test", 3600, "192.0.2.1")], edits)
  names = Set.of([name_of("www.a.test")])
  expect shortened(plan, names, 60, at(0))?.edits
    == [set(1400, "*.a.test", 60, "192.0.2.1"), edits[0]]
  expect shortened(plan, names, 60, at(2000))?.edits
    == [set(2000, "*.a.test", 60, "192.0.2.1"), edits[0]]
  expect shortened(plan, names, 60, at(5000))?.edits == edits
  expect shortened(plan, Set(), 60, at(0))?.edits == edits
}

test "a new name comes first, then the alias to it, and then the old name's removal" {
  records = [record_of("www.a.test", 600, "old.a.test"), record_of("old.a.test", 60, "192.0.2.1")]
  plan = plan_of(records, [
    remove(0, "old.a.test"),
    set(0, "www.a.test", 60, "new.a.test"),
    set(0, "new.a.test", 60, "192.0.2.2"),
  ])
  expect ordered(plan)?.edits == [
    set(0, "new.a.test", 60, "192.0.2.2"),
    set(30, "www.a.test", 60, "new.a.test"),
    remove(630, "old.a.test"),
  ]
}

test "an alias is removed before its target" {
  records = [record_of("www.a.test", 600, "a.test"), record_of("a.test", 60, "192.0.2.1")]
  plan = plan_of(records, [remove(0, "a.test"), remove(0, "www.a.test")])
  expect ordered(plan)?.edits == [remove(0, "www.a.test"), remove(600, "a.test")]
}

test "edits that would be delayed past the year 9999 aren't proposed" {
  names = List.filled_by(300, i => "n{i}.a.test")
  records = names.map(name => record_of(name, 2_147_483_647, "192.0.2.1"))
  edits = List.filled_by(299, i => set(0, names[i + 1], 60, names[i]))
  expect ordered(plan_of(records, edits)) is none
}
