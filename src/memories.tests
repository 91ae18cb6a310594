import ./samples { address_of, at, name_of, record_of }
import ./records { Ttl }
import ./zones { Zone }

// Each change is a time, a lifetime and an address, or "" to remove the record.
fn memory_after(changes: [(Int, Ttl, Str)]) -> Memory {
  name = name_of("a.test")
  var zone = Zone(name, 30, [record_of("a.test", 3600, "192.0.2.1")])
  for (time, ttl, to) in changes {
    zone.put(at(time), name, if to == "" { none } else { record_of("a.test", ttl, to) })
  }

  remember(zone.eras(name, dawn))
}

fn spans_of(memory: Memory, address: Str) -> List<Span> {
  memory.spans[:address(address_of(address))]
}

test "an old answer lasts for its own lifetime, and not the new one's" {
  memory = memory_after([(100, 60, "192.0.2.2")])
  expect spans_of(memory, "192.0.2.1") == [Span { from: dawn, until: at(3700) }]
  expect spans_of(memory, "192.0.2.2") == [Span { from: at(100) }]
}

test "a shorter lifetime doesn't reach those who already have the longer one" {
  late = memory_after([(0, 60, "192.0.2.1"), (100, 60, "192.0.2.2")])
  expect spans_of(late, "192.0.2.1") == [Span { from: dawn, until: at(3600) }]

  in_time = memory_after([(0, 60, "192.0.2.1"), (3600, 60, "192.0.2.2")])
  expect spans_of(in_time, "192.0.2.1") == [Span { from: dawn, until: at(3660) }]
}

test "it's remembered that a name had no record" {
  memory = memory_after([(0, 0, ""), (5000, 60, "192.0.2.1")])
  expect memory.spans[:no_record] == [Span { from: at(0), until: at(5030) }]
  expect spans_of(memory, "192.0.2.1")
    == [Span { from: dawn, until: at(3600) }, Span { from: at(5000) }]
}
