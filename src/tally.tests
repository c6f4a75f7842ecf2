import ./samples { address_of, id_of, numbers_of, only_leaver, peer }

const file = Content { key: id_of(200), size: 5 }

fn receipt_from(number: Int) -> Receipt { Receipt { id: id_of(number), key: file.key, size: 5 } }

// Peer 0 is leaving, and needs two copies.
fn tally_with(numbers: [Int]) -> Tally {
  var tally = Tally.new(file, Frozen.of(only_leaver(0)), 2)
  for number in numbers { tally.count(peer(number), receipt_from(number)) }
  tally
}

test "a file is safe once enough other peers confirm it" {
  expect not tally_with([]).is_safe()
  expect not tally_with([1]).is_safe()
  expect not tally_with([1, 1]).is_safe()
  expect not tally_with([1, 0]).is_safe()
  expect tally_with([1, 2]).is_safe()
}

test "a peer counts once, under any address or identifier" {
  var tally = tally_with([1])
  tally.count(Contact { id: id_of(1), address: address_of(2) }, receipt_from(1))
  tally.count(Contact { id: id_of(2), address: address_of(1) }, receipt_from(2))
  expect tally.holders == [peer(1)]
}

test "a receipt for another peer, file or size confirms nothing" {
  var tally = tally_with([])
  good = receipt_from(1)
  tally.count(
    peer(1),
    each(
      receipt_from(2),
      Receipt { ..good, key: id_of(201) },
      Receipt { ..good, size: 4 },
      Receipt { ..good, size: none },
    ),
  )
  expect tally.holders.is_empty()
}

test "a holder that has gone no longer counts" {
  var tally = tally_with([1, 2])
  tally.keep_holders(Set.of([peer(2), peer(3)]))
  expect numbers_of(tally.holders) == [2]
  expect not tally.is_safe()
}
