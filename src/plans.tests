import ./samples { at, name_of, plan_of, record_of, remove, set }

fn stored() -> List<Record> { [record_of("a.test", 60, "192.0.2.1")] }

test "edits are made in order of time" {
  (first, second) = (set(0, "www.a.test", 60, "a.test"), remove(10, "www.a.test"))
  plan = plan_of(stored(), [second, first])
  expect plan.edits == [first, second]
  zone = plan.zones.get(name_of("a.test")) else panic("the plan has no zone")
  expect zone.answering(name_of("www.a.test"), at(9)) == first.change.record()
  expect zone.answering(name_of("www.a.test"), at(10)) is none
}

test "an edit that can't be made is named by its place in the request" {
  (bad, mistake) = each(
    (set(5, "b.test", 60, "a.test"), Mistake.other_domain),
    (set(5, "bada.test", 60, "a.test"), Mistake.other_domain),
    (remove(-1, "a.test"), Mistake.in_the_past),
    (remove(253_402_300_800, "a.test"), Mistake.too_late),
    (set(10, "A.test.", 60, "192.0.2.2"), Mistake.same_time),
    (remove(5, "www.a.test"), Mistake.nothing_to_remove),
    (remove(20, "a.test"), Mistake.nothing_to_remove),
  )
  expect plan_of(stored(), [remove(10, "a.test"), bad]) fails BadEdit { index: 1, mistake }
}

test "a plan has at most 500 edits" {
  edits = List.filled_by(501, i => set(i, "a.test", 60, "192.0.2.2"))
  expect plan_of(stored(), edits[..500]).edits.size == 500
  expect plan_of(stored(), edits) fails BadEdit { mistake: :too_many, .. }
}

test "each edit is made in its own domain, once all of them can change" {
  var recent = Zone(name_of("b.test"), 30, [])
  recent.mark_stored(at(0))
  current = ZoneSet([Zone(name_of("a.test"), 30, []), recent])
  edits = [set(9, "www.b.test", 60, "a.test"), set(5, "a.test", 60, "192.0.2.1")]
  plan = Plan(current, at(0), edits)
  expect plan.start == at(0) + 1ms
  for made in edits {
    expect plan.zones.holding(made.change.name())?.latest_records().map(it => Change.set(it))
      == [made.change]
  }

  expect Plan(current, at(0), edits + [remove(1, "b.test")]) fails BadEdit {
    index: 2,
    mistake: :nothing_to_remove,
  }
}
