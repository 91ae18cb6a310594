import ./samples { at, name_of, record_of, state_with, zone_of }
import ./staff

const www = "www.a.test"

test "a lookup costs a step for each level of the name, in each era" {
  var zone = zone_of("a.test", [record_of(www, 60, "192.0.2.1 192.0.2.2")])
  zone.put(at(10), name_of(www), none)
  state = state_with([], [zone])

  var once = Effort(), own = Effort(), public = Effort()
  _ = answering(zone, name_of(www), at(0), edit once)
  _ = eras(zone, name_of(www), at(0), edit own)
  _ = public_eras(Host(state, at(0)), name_of(www), at(0), edit public)
  expect (once.spent(), own.spent(), public.spent()) == (3, 6, 6)
}

test "a forgotten era after a remembered one is paid for, and then left out" {
  (purpose, steps) = each((Purpose.follow_aliases, 9), (Purpose.keep_every_answer, 12))
  lasting = record_of(www, 3600, "192.0.2.1 192.0.2.2")
  var state = state_with([]), effort = Effort()
  staff.store(edit state, 0, "a.test", [lasting])
  staff.store(edit state, 10, "a.test", [record_of(www, 5, "192.0.2.3 192.0.2.4 192.0.2.5")])
  staff.store(edit state, 20, "a.test", [])

  found = history(name_of(www), none, Host(state, at(100)), at(100), purpose, edit effort)
  expect found?.eras.map(era => era.record) == [lasting, none] and effort.spent() == steps
}

test "a name that was never stored has no history, and costs nothing" {
  var effort = Effort()
  host = Host(state_with([]), at(0))
  expect history(name_of(www), none, host, at(0), each(Purpose.all), edit effort) is none
  expect effort.spent() == 0
}
