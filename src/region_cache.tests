import ./directory { Directory }
import ./leavers { KnownLeavers, Leaving }
import ./lookup { Lookup, Referral }
import ./samples { address_of, id_of, numbers_of, only_leaver, peer }

with Leaving = KnownLeavers.new(only_leaver(255)),
  Known = Directory.new(only_leaver(255)),
  Regions = RegionCache.new()

// What a lookup for key 0 settles if it asks these peers, who all answer.
fn region_of(numbers: [Int], width: Size) -> Region {
  var lookup =
    Lookup.new(id_of(0), only_leaver(255), width, 100, numbers.map(number => peer(number)))
  for number in numbers.first_items(width) {
    expect lookup.next() == :ask(address_of(number))
    lookup.hear(address_of(number), Referral { id: id_of(number), contacts: [] })
  }

  Region.settled_by(lookup)
}

test "of two lookups around a key, the wider one is reused, whichever came first" {
  narrow = region_of([1, 2, 4, 8], width: 3)
  wide = region_of([1, 2, 4, 8], width: 4)
  for region in each([narrow, wide], [wide, narrow]) { Regions.add(region) }

  expect numbers_of(Regions.settled_near(id_of(3))) == [2, 1, 4]
  expect Regions.settled_near(id_of(8)).is_empty()
}

test "a lookup that missed a peer gives way to one that didn't, even a narrower one" {
  Regions.add(region_of([1, 2, 4, 8], width: 4))
  Known.note_mentions([peer(3)])
  expect Regions.settled_near(id_of(3)).is_empty()

  Regions.add(region_of([1, 2, 3, 4], width: 4))
  expect numbers_of(Regions.settled_near(id_of(3))) == [3, 2, 1]
}

test "a lookup hasn't missed the leaver, the silent or the replaced" {
  Regions.add(region_of([1, 2], width: 20))
  Known.note_mentions([peer(3), Contact { id: id_of(4), address: address_of(1) }])
  Known.note_silence(address_of(3))
  for number in [1, 255] { Known.note_answer(peer(number)) }
  Known.note_answer(Contact { id: id_of(5), address: address_of(255) })
  expect numbers_of(Regions.settled_near(id_of(3))) == [2, 1]
}
