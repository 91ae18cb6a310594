import ./samples { at, name_of, record_of, zone_of }

// Returns the name of the record that answers.
fn answerer(zone: Zone, name: Str, seconds: Int = 0) -> Text? {
  zone.answering(name_of(name), at(seconds))?.name.text()
}

test "a wildcard answers only below the nearest name that exists" {
  zone = zone_of("a.test", [
    record_of("*.a.test", 60, "192.0.2.1"),
    record_of("www.a.test", 60, "192.0.2.2"),
    record_of("app.eu.a.test", 60, "192.0.2.3"),
  ])

  expect answerer(zone, each("shop.a.test", "x.shop.a.test")) == "*.a.test"
  expect answerer(zone, "www.a.test") == "www.a.test"
  expect answerer(zone, each("a.test", "x.www.a.test", "eu.a.test", "x.eu.a.test")) is none
}

test "a record hides a wildcard from its parent for as long as it's there" {
  wildcard = record_of("*.a.test", 60, "192.0.2.1")
  var zone = zone_of("a.test", [wildcard])
  zone.put(at(10), name_of("app.eu.a.test"), record_of("app.eu.a.test", 60, "192.0.2.3"))
  zone.put(at(20), name_of("app.eu.a.test"), none)

  expect zone.eras(name_of("eu.a.test"), dawn) == [
    Era { span: Span { from: dawn, until: at(10) }, record: wildcard, ttl: 60 },
    Era { span: Span { from: at(10), until: at(20) }, record: none, ttl: 30 },
    Era { span: Span { from: at(20) }, record: wildcard, ttl: 60 },
  ]
}

test "a replaced record is kept until its lifetime has passed" {
  var zone = zone_of("a.test", [record_of("old.a.test", 3600, "192.0.2.1")])
  current = [record_of("www.a.test", 60, "192.0.2.2")]
  zone.replace(at(100), 30, current)
  zone.replace(at(3699), 30, current)
  expect zone.latest_records() == current
  expect answerer(zone, "old.a.test", 99) == "old.a.test"
    and answerer(zone, "old.a.test", 100) is none

  zone.replace(at(3700), 30, current)
  expect zone.size() == zone_of("a.test", current).size()
}

test "no version is lost if the clock stands still or goes back" {
  var zone = zone_of("a.test", [])
  for i, now in [100, 100, 50] {
    zone.replace(at(now), 30, [record_of("a.test", 60, "192.0.2.{i}")])
  }

  expect zone.eras(name_of("a.test"), dawn).count(era => era.record is not none) == 3
}

test "an absence keeps the lifetime that it was given with" {
  var zone = zone_of("a.test", [])
  zone.replace(at(10), 5, [])
  expect zone.eras(name_of("www.a.test"), dawn).map(era => Int(era.ttl)) == [30, 5]
}
