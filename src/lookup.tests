import ./samples { address_of, id_of, numbers_of, only_leaver, peer }

// Peer 255 is leaving, and looks for key 0, so that a peer's number is its distance.
fn lookup_from(known: [Int], width: Size = 20, max_questions: Count = 100) -> Lookup {
  Lookup.new(id_of(0), only_leaver(255), width, max_questions, known.map(number => peer(number)))
}

fn referral(speaker: Int, mentioned: [Int]) -> Referral {
  Referral { id: id_of(speaker), contacts: mentioned.map(number => peer(number)) }
}

// Runs a lookup to its end, among peers that each know some others. The rest are silent.
fn Lookup.run(edit self, tables: [(Int, List<Int>)]) {
  while @next() is :ask(address) {
    table_there = tables.first_where(((number, _)) => address_of(number) == address)
    @hear(address, table_there.map(((number, known)) => referral(number, known)))
  }
}

test "the nearest is asked first, and the lookup waits for what it has asked" {
  var lookup = lookup_from([9, 4])
  expect lookup.next() == :ask(address_of(4))
  expect lookup.next() == :ask(address_of(9))
  expect lookup.next() == :wait

  lookup.hear(address_of(9), referral(9, []))
  expect lookup.next() == :wait and not lookup.is_complete()

  lookup.hear(address_of(4), none)
  expect lookup.next() == :stop and lookup.is_complete()
}

test "a peer that was only mentioned isn't alive" {
  var lookup = lookup_from([9])
  lookup.run([(9, [1, 2]), (2, [1])])
  expect numbers_of(lookup.living()) == [2, 9]
}

test "a circle of referrals is followed once" {
  var lookup = lookup_from([1])
  lookup.run([(1, [1, 2]), (2, [3]), (3, [1])])
  expect lookup.asked.size == 3 and lookup.is_complete()
}

test "an endless chain of new peers stops at the limit, and is incomplete" {
  var lookup = lookup_from([200], max_questions: 10)
  var number = 200
  while lookup.next() is :ask(address) {
    lookup.hear(address, referral(number, [number - 1]))
    number -= 1
  }

  expect number == 190 and not lookup.is_complete()
}

test "peers that fall out of the window aren't asked" {
  var lookup = lookup_from([8, 9], width: 2)
  lookup.run([(8, [1, 2]), (9, []), (1, []), (2, [])])
  expect lookup.asked == [address_of(8), address_of(1), address_of(2)]
  expect numbers_of(lookup.living()) == [1, 2]
}

test "the leaver gives referrals but doesn't count, even at another's address" {
  var lookup = lookup_from([255])
  expect lookup.next() == :ask(address_of(255))
  lookup.hear(address_of(255), referral(255, [7]))
  expect lookup.next() == :ask(address_of(7))
  lookup.hear(address_of(7), referral(255, []))
  expect lookup.next() == :stop and lookup.living().is_empty()
}

test "a peer is ranked by the identifier that it gives itself" {
  var lookup = lookup_from([1])
  expect lookup.next() == :ask(address_of(1))
  lookup.hear(address_of(1), referral(77, []))
  expect lookup.living() == [Contact { id: id_of(77), address: address_of(1) }]
}

test "a stale address for a peer doesn't hide its real one" {
  stale = Contact { id: id_of(1), address: address_of(50) }
  var lookup = Lookup.new(id_of(0), only_leaver(255), 20, 100, [stale, peer(9)])
  lookup.run([(9, [1]), (1, [])])
  expect lookup.living() == [peer(1), peer(9)]
}

type Few = Int where 0 <= it < 8

test "a wide lookup finds just the living peers that can be reached" (
  links: List<(Few, Few)>,
  dead: Few,
) {
  var tables = List<(Int, List<Int>)>()
  for from in 0..8 {
    if from != dead {
      tables.push((from, links.filter(link => link.0 == from).map(link => Int(link.1))))
    }
  }

  var reached = Set.of([7])
  for _ in 0..8 {
    for (from, to) in links {
      if reached.has(from) and from != dead { reached.add(to) }
    }
  }

  var lookup = lookup_from([7])
  lookup.run(tables)
  expect numbers_of(lookup.living()) == reached.keys().filter(number => number != dead).sorted()
}
