import ./samples { id_of, numbers_of, peer }

test "spellings of one origin are one address" {
  text = each("http://a.example", "http://A.Example:80", "HTTP://a.example/")
  expect Address.parse(text)?.origin == "http://a.example:80"
}

test "an address keeps its scheme, port and IPv6 brackets" {
  expect Address.parse("https://a.example")?.origin == "https://a.example:443"
  expect Address.parse("http://[2001:DB8::1]:7000")?.origin == "http://[2001:db8::1]:7000"
}

test "anything but a bare origin is refused" {
  text = each(
    "",
    "a.example:80",
    "ftp://a.example",
    "http://",
    "http://a.example/admin",
    "http://a.example?x=1",
    "http://user@a.example",
    "http://a.example:65536",
    "http://a b",
    "http://::1",
  )
  expect Address.parse(text) is none
}

test "contacts are ranked by XOR distance" (key: u8, numbers: List<u8>) {
  var contacts = numbers.map(number => peer(number))
  rank(edit contacts, id_of(key))
  expect numbers_of(contacts)
    == numbers.sorted_by(number => number ^ key).map(number => Int(number))
}
