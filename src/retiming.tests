import ./house_rules { usual }
import ./samples { at, name_of, plan_of, record_of, remove, set, state_with }

test "edits that are shifted too far keep their order for each name" {
  plan = plan_of(
    [],
    [
      set(100, "a.test", 60, "192.0.2.1"),
      remove(200, "a.test"),
      set(900, "a.test", 60, "192.0.2.2"),
    ],
  )
  expect shifted(plan, -500s, at(10))?.edits.map(each => each.at) == [at(10), at(11), at(400)]
}

test "a lifetime is cut one lifetime ahead, or as soon as it can be" {
  edits = [set(5000, "www.a.test", 3600, "192.0.2.2")]
  plan = plan_of([record_of("*.a.test", 3600, "192.0.2.1")], edits)
  names = Set.of([name_of("www.a.test")])
  expect shortened(plan, names, usual, at(0))?.edits
    == [set(1400, "*.a.test", 60, "192.0.2.1"), edits[0]]
  expect shortened(plan, names, usual, at(2000))?.edits
    == [set(2000, "*.a.test", 60, "192.0.2.1"), edits[0]]
  expect shortened(plan, names, usual, at(5000))?.edits == edits
  expect shortened(plan, Set(), usual, at(0))?.edits == edits
}

test "a wildcard's lifetime is put back once the last name has left it" {
  edits = [
    set(5000, "www.a.test", 60, "192.0.2.2"),
    set(6000, "shop.a.test", 60, "192.0.2.2"),
    set(9000, "www.a.test", 60, "192.0.2.3"),
  ]
  plan = plan_of([record_of("*.a.test", 3600, "192.0.2.1")], edits)
  cut = shortened(plan, plan.edited_names(), usual, at(0)) else panic("it wasn't shortened")
  expect restored(cut, plan)?.edits
    == cut.edits[..3] + [set(6000, "*.a.test", 3600, "192.0.2.1"), edits[2]]
}

test "no remedy leaves a wildcard cut" {
  plan =
    plan_of([record_of("*.a.test", 3600, "192.0.2.1")], [set(5000, "www.a.test", 60, "192.0.2.2")])
  (state, focus) = (state_with([]), Focus { involved: plan.edited_names(), unheeded: Set() })
  host = Host(state, at(0))
  ordering = if each(false, true) { some(each(Ordering.all)) } else { none }
  retimer = Retimer { plan, host, focus, earliest: at(0) }
  retimed = retimer.retimed(0s, Remedy { shortens: true, ordering }) else panic("it wasn't retimed")
  expect retimed.edits.size == 3 and retimed.has_outcome_of(plan)
}

test "a wildcard is left alone if a house rule or the limit on edits would keep it cut" {
  (ttl, count, added) = each((86_400, 498, 2), (86_401, 498, 0), (86_400, 499, 0))
  edits = List.filled_by(count, i => set(5000, "n{i}.a.test", 60, "192.0.2.2"))
  plan = plan_of([record_of("*.a.test", ttl, "192.0.2.1")], edits)
  cut = shortened(plan, plan.edited_names(), usual, at(0)) else panic("it wasn't shortened")
  expect restored(cut, plan)?.edits.size == count + added
}

test "a new name comes first, then the alias to it, and then the old name's removal" {
  records = [record_of("www.a.test", 600, "old.a.test"), record_of("old.a.test", 60, "192.0.2.1")]
  plan = plan_of(records, [
    remove(0, "old.a.test"),
    set(0, "www.a.test", 60, "new.a.test"),
    set(0, "new.a.test", 60, "192.0.2.2"),
  ])
  expect ordered(plan)?.edits == [
    set(0, "new.a.test", 60, "192.0.2.2"),
    set(30, "www.a.test", 60, "new.a.test"),
    remove(630, "old.a.test"),
  ]
}

test "an alias is removed before its target" {
  records = [record_of("www.a.test", 600, "a.test"), record_of("a.test", 60, "192.0.2.1")]
  plan = plan_of(records, [remove(0, "a.test"), remove(0, "www.a.test")])
  expect ordered(plan)?.edits == [remove(0, "www.a.test"), remove(600, "a.test")]
}

test "edits that would be delayed past the year 9999 aren't proposed" {
  names = List.filled_by(300, i => "n{i}.a.test")
  records = names.map(name => record_of(name, 2_147_483_647, "192.0.2.1"))
  edits = List.filled_by(299, i => set(0, names[i + 1], 60, names[i]))
  expect ordered(plan_of(records, edits)) is none
}

type Pick = Int where 0 <= it < 5
data Row { name: Pick, ttl: Pick, to: Pick }

const some_names: [Str; 5] = ["a.test", "w.a.test", "*.a.test", "x.w.a.test", "y.a.test"]
const some_targets: [Str; 5] = ["192.0.2.1", "w.a.test", "y.a.test", "z.a.test", "a.test"]

fn Row.record(self) -> Record { record_of(some_names[@name], @ttl * 100, some_targets[@to]) }

fn changes_to(plan: Plan, name: Name) -> List<plans.Change> {
  plan.edits.map(each => each.change).filter(change => change.name() == name)
}

test "however a plan is retimed, each name gets the same edits in the same order" (
  rows: [Row; 3],
  steps: List<(Pick, Row, Bool)>,
  shift: Pick,
) {
  records = rows.map(row => row.record())
  var edits = List<Edit>()
  for i, (pause, row, removes) in steps.first_items(20) {
    (time, record) = ((edits.last()?.at else at(0)) + pause * 50s + i * 1us, row.record())
    has_record =
      zone_of(plan_of(records, edits).zones, record.name).latest_record(record.name) is not none
    edits.push(Edit {
      at: time,
      change: if removes and has_record { :remove(record.name) } else { :set(record) },
    })
  }

  (plan, names) = (plan_of(records, edits), some_names.map(name_of))
  moved = shifted(plan, (shift - 2) * 150s, at(10)) else panic("it wasn't shifted")
  cut = shortened(moved, Set.of(names), usual, at(10)) else panic("it wasn't shortened")
  retimed = ordered(cut) else panic("it wasn't ordered")
  expect retimed.current == plan.current and retimed.edits.all(each => each.at >= at(10))
  for name in names {
    (wanted, made) = (changes_to(plan, name), changes_to(retimed, name))
    expect changes_to(moved, name) == wanted and changes_to(cut, name) == made
    if made == wanted { continue }

    current =
      zone_of(plan.current, name).latest_record(name) else panic("an edit was added or lost")
    expect current.ttl > 60
      and made[0] == :set(Record { ..current, ttl: 60 })
      and made[1..] == wanted
  }
}
