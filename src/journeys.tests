import ./effort { TooTangled }
import ./records { Record }
import ./samples { address_of, at, name_of, record_of, state_with }

// Returns where a.test could lead, from time 0 on.
fn journeys_in(records: [Record], changes: [(Int, Record)] = []) -> List<Journey> {
  domain = name_of("a.test")
  var zone = Zone(domain, 30, records), effort = Effort()
  for (time, record) in changes { zone.put(at(time), record.name, record) }
  world = gather(zone, Host(state_with([]), at(0)), at(0), edit effort)
  follow(world, [], domain, Span { from: at(0) }, edit effort)
}

fn alias(from: Str, to: Str) -> Record { record_of(from, 60, to) }

test "an old alias can meet its target's new address" {
  found = journeys_in(
    [alias("a.test", "old.a.test"), record_of("old.a.test", 5, "192.0.2.1")],
    [(100, record_of("a.test", 60, "192.0.2.2")), (120, record_of("old.a.test", 5, "192.0.2.3"))],
  )

  (old_way, to) = ([name_of("old.a.test")], ["192.0.2.1", "192.0.2.2", "192.0.2.3"].map(address_of))
  expect found == [
    Journey { via: old_way, end: :address(to[0]), span: Span { from: at(0), until: at(125) } },
    Journey { via: old_way, end: :address(to[2]), span: Span { from: at(120), until: at(160) } },
    Journey { via: [], end: :address(to[1]), span: Span { from: at(100) } },
  ]
}

test "turning an alias around makes a loop, until the old one is forgotten" {
  found = journeys_in(
    [alias("a.test", "www.a.test"), record_of("www.a.test", 60, "192.0.2.1")],
    [(100, record_of("a.test", 60, "192.0.2.1")), (100, alias("www.a.test", "a.test"))],
  )

  expect found.filter(journey => journey.end is :circle) == [
    Journey {
      via: [name_of("www.a.test"), name_of("a.test")],
      end: :circle,
      span: Span { from: at(100), until: at(160) },
    },
  ]
}

test "an alias can end nowhere, or outside" {
  expect journeys_in([alias("a.test", "gone.a.test")]).map(journey => journey.end)
    == [End.no_record]
  expect journeys_in([alias("a.test", "cdn.example")]).map(journey => journey.end) == [End.outside]
}

fn chain(aliases: Int) -> List<Record> {
  names = List.filled_by(aliases + 1, i => if i == 0 { "a.test" } else { "n{i}.a.test" })
  List.filled_by(names.size, i => record_of(names[i], 60, names.get(i + 1) else "192.0.2.1"))
}

test "a chain is followed for 32 aliases" {
  expect journeys_in(chain(32))[0].end is :address(_)
  expect journeys_in(chain(33))[0].end is :too_far
}

test "aliases that combine in too many ways are refused" {
  var changes = List<(Int, Record)>()
  for to in 1..=12 {
    for from in 1..=12 { changes.push((to, alias("n{from}.a.test", "n{to}.a.test"))) }
  }

  expect journeys_in(chain(12), changes) fails TooTangled {}
}

test "parents and aliases' targets are gathered, with a wildcard below each" {
  var effort = Effort()
  zone = Zone(name_of("a.test"), 30, [alias("app.eu.a.test", "x.a.test")])
  expect gather(zone, Host(state_with([]), at(0)), at(0), edit effort)
      .keys()
      .sorted()
      .map(name => name.text())
      .join(" ")
    == "*.a.test *.app.eu.a.test *.eu.a.test *.x.a.test a.test app.eu.a.test eu.a.test x.a.test"
}
