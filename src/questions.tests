import sim
import ./directory { Directory }
import ./fake_network { FakeNetwork, seconds_for }
import ./leavers { KnownLeavers, Leaving, NamedLeavers }
import ./samples { address_of, id_of, only_leaver, peer }

with Network = FakeNetwork {},
  Leaving = KnownLeavers.new(only_leaver(255)),
  Known = Directory.new(only_leaver(255))

test "whoever answers is alive, and those that it mentions are only known" {
  Network.add(1, [2, 3])
  expect ask_nearest(address_of(1), id_of(0), 20)?.contacts == [peer(2), peer(3)]
  expect Known.contacts() == [peer(1), peer(2), peer(3)]
  expect Known.living() == Set.of([peer(1)])
}

test "a silent address is tried twice, and never waited for again" {
  expect ask_nearest(address_of(1), id_of(0), 20) is none
  expect ask_nearest(address_of(1), id_of(9), 20) is none
  expect ask_holds(address_of(1), id_of(9)) is none
  expect Network.nearest.calls.size == 2
  expect Network.holds never called
}

test "a peer that has answered may miss four questions in a row, but not five" {
  Network.add(1, [])
  _ = ask_holds(address_of(1), id_of(0))

  Network.peers[address_of(1)].misses = 4
  expect ask_holds(address_of(1), id_of(0)) is not none

  Network.peers[address_of(1)].misses = 5
  expect ask_holds(address_of(1), id_of(0)) is none
  expect Known.living().is_empty()
}

test "the tries are spread over three seconds, so a short outage doesn't silence a peer" {
  sim.set_max_delay(0ms)
  Network.add(1, [])
  _ = ask_holds(address_of(1), id_of(0))

  Network.peers[address_of(1)].misses = 4
  expect seconds_for(() => { _ = ask_holds(address_of(1), id_of(0)) }) == 3
}

test "a machine that's asked who it is gets two tries" {
  Network.add(1, [])
  (misses, answer) = each((1, some(id_of(1))), (2, none))
  Network.peers[address_of(1)].misses = misses
  expect ask_identity(address_of(1)) == answer
}

test "a named leaver has answered before, so it may miss four questions" {
  Network.add(1, [])
  Network.peers[address_of(1)].misses = 4
  with Known = Directory.new(NamedLeavers { own_id: id_of(1), machines: [peer(1)] }) {
    expect ask_nearest(address_of(1), id_of(0), 20) is not none
  }
}

test "a mention doesn't bring a silent peer back" {
  Network.add(1, [2])
  _ = ask_holds(address_of(2), id_of(0))
  _ = ask_nearest(address_of(1), id_of(0), 20)
  expect Known.standing(address_of(2)) == :silent
}

test "a peer that another has replaced is no longer alive" {
  Network.add(1, [])
  _ = ask_holds(address_of(1), id_of(0))
  Network.peers[address_of(1)].id = id_of(2)
  _ = ask_holds(address_of(1), id_of(0))
  expect Known.living() == Set.of([Contact { id: id_of(2), address: address_of(1) }])
}
