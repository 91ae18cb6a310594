import ./samples { name_of }

expect name_of("WWW.Example.COM.") == name_of("www.example.com")
expect name_of("*.example.com").is_wildcard()
expect name_of("a.b.test").ancestors() == [name_of("b.test"), name_of("test")]

test "a malformed name is refused" {
  expect Name.read(each("", ".", "*", "*.", "a..test", ".test", "a.test..", "a b.test")) is none
  expect Name.read(each("a.*.test", "*a.test", "*.*.test", "müller.de", "192.0.2.1")) is none
}

test "names and labels have DNS's limits" {
  label = "a".repeat(63)
  expect Name.read("{label}.test") is not none and Name.read("a{label}.test") is none

  front = "{label}.".repeat(3)
  expect Name.read(front + "a".repeat(62)) is none
  expect name_of(front + "a".repeat(61)).wildcard() is none
  expect name_of(front + "a".repeat(59)).wildcard() == name_of("*.{front}{"a".repeat(59)}")
}

test "a name is within a domain only by whole labels" {
  domain = name_of("example.com")
  expect name_of(each("example.com", "a.b.example.com", "*.example.com")).is_within(domain)
  expect not name_of(each("badexample.com", "com", "example.com.test")).is_within(domain)
}
