import ./samples { record_of }

test "a record reads back as it's written" {
  text = each(
    `{"name":"a.test","ttl":60,"addresses":["192.0.2.1","2001:db8::1"]}`,
    `{"name":"*.a.test","ttl":0,"alias":"b.test"}`,
  )
  expect json.encode(json.decode<Record>(text)) == text
}

test "addresses are sorted, and each is kept once" {
  text = `{"name":"a.test","ttl":60,"addresses":["192.0.2.2","192.0.2.1","::ffff:192.0.2.2"]}`
  expect json.decode<Record>(text) == record_of("a.test", 60, "192.0.2.1 192.0.2.2")
}

test "a record needs just one kind of target, and a lifetime that DNS allows" {
  rest = each(
    `"ttl":60`,
    `"ttl":60,"addresses":[]`,
    `"ttl":60,"addresses":["192.0.2.1"],"alias":"b.test"`,
    `"ttl":60,"alias":"*.b.test"`,
    `"ttl":-1,"alias":"b.test"`,
    `"ttl":2147483648,"alias":"b.test"`,
  )
  expect json.try_decode<Record>(`{"name":"a.test",` + rest + "}") is none
}
