import sim
import ./directory { Directory, Known }
import ./fake_network { FakeNetwork, Slow, seconds_for }
import ./leavers { KnownLeavers, NamedLeavers }
import ./network { Network }
import ./samples { address_of, id_of, one_to, only_leaver, usual_policy }

with Network = FakeNetwork {},
  Leaving = KnownLeavers.new(only_leaver(255)),
  Known = Directory.new(only_leaver(255))

test "the roll call reaches every address, as many at a time as there are jobs" {
  sim.set_max_delay(0ms)
  numbers = one_to(120)
  for number in numbers { Network.add(number, []) }
  jobs = each(1, 8)

  with Network = Slow {} {
    addresses = Set.of(numbers.map(number => address_of(number)))
    expect seconds_for(() => call_roll(addresses, Policy { ..usual_policy, jobs })) == 120 / jobs
    expect Known.living().size == 120
  }
}

test "a leaver that was given up on is asked again at the end, with five tries" {
  Network.add(1, [])
  Known.note_silence(address_of(1))
  misses = each(4, 5)
  Network.peers[address_of(1)].misses = misses

  // It was named while it was peer 9.
  named = NamedLeavers {
    own_id: id_of(255),
    machines: [Contact { id: id_of(9), address: address_of(1) }],
  }

  with Leaving = KnownLeavers.new(named) {
    identify_leaver(address_of(1))
    expect Leaving.has(Contact { id: id_of(1), address: address_of(2) }) == (misses == 4)
  }
}
