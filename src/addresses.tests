fn spelled(text: Str) -> Text? { Address.read(text).map(address => address.text()) }

expect spelled("192.0.2.1") == "192.0.2.1"
expect spelled("::ffff:c000:201") == "192.0.2.1"
expect spelled("2001:DB8:0:0::0001") == "2001:db8::1"

test "other text isn't an address" {
  expect spelled(each("", "192.0.2", "192.0.2.01", "192.0.2.256", "example.com")) is none
}
